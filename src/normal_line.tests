import ./samples

// Also expects the result to be the same order.
fn normalized(line: Str) -> Text {
  normal = of_order(samples.diner(), samples.order_of(line))
  expect samples.order_of(normal) == samples.order_of(line)
  normal
}

test "every way of typing the spec's order comes to the spec's line" {
  line = each(
    "3 bgr mr -on (1 +ch sub sal)",
    "3BGR(1 sal add ch)no on mr",
    "bgr mr -on, bgr -on +ch sub sal mr, bgr mr sub ff -on",
    "3 bgr mr -on +ch sub sal (2 -ch ff)",
  )
  expect normalized(line) == "3 bgr mr -on (1 +ch sub sal)"
}

test "dishes follow the menu's order, after the table" {
  expect normalized("cola stk r ff #7 club rye cola") == "#7 1 stk r sub ff, 1 club sub rye, 2 cola"
  expect normalized("3 bgr mr (2 wd)") == "3 bgr (2 wd) (1 mr)"
}

test "allergies keep their plates, whether or not the menu lists them" {
  expect normalized("2 cae !NUTS (1 !\"Sea Bass\" !kiwi !on)")
    == "2 cae !nut (1 !kiwi !on !\"sea bass\")"
  expect normalized("#İ cola !मूंगफली").ends_with(" 1 cola !मूंगफली")
}

test "the largest orders come back too, though their normalized lines have more numbers" {
  expect normalized("9223372036854775800 bgr mr (1 wd)")
    == "9223372036854775800 bgr (9223372036854775799 mr) (1 wd)"
  expect normalized("9223372036854775806 cola, ff") == "1 ff, 9223372036854775806 cola"
}

test "an allergy is quoted if it would be taken for a code that means something else" {
  expect normalized("cola !\"nut\" !\"on\" !nut") == "1 cola !\"nut\" !nut !\"on\""
  expect normalized("cola !\"ice\" !\"kiwi\" !\"onion\" !vin") == "1 cola !ice !kiwi !on !vin"
}
