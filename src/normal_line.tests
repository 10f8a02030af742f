import ./samples

// Also expects the result to be the same order.
fn normalized(line: Str, menu: Menu = samples.diner()) -> Text {
  normal = of_order(menu, samples.order_of(line, menu))
  expect samples.order_of(normal, menu) == samples.order_of(line, menu)
  normal
}

test "every way of typing the spec's order comes to the spec's line" {
  line = each(
    "3 bgr mr -on (1 +ch sub sal)",
    "3BGR(1 sal add ch)no on mr",
    "bgr mr -on, bgr -on +ch sub sal mr, bgr mr sub ff -on",
    "3 bgr mr -on +ch sub sal (2 -ch ff)",
  )
  expect normalized(line) == "3 bgr mr -on (1 +ch sub sal)"
}

test "a normalized line's dishes follow the menu's order, after the table" {
  expect normalized("cola stk r ff #7 club rye cola") == "#7 1 stk r sub ff, 1 club sub rye, 2 cola"
  expect normalized("3 bgr mr (2 wd)") == "3 bgr (2 wd) (1 mr)"
}

test "allergies keep their plates, whether or not the menu lists them" {
  expect normalized("2 cae !NUTS (1 !\"Sea Bass\" !kiwi !on)")
    == "2 cae !nut (1 !kiwi !on !\"sea bass\")"
  expect normalized("#İ cola !मूंगफली").ends_with(" 1 cola !मूंगफली")
}

test "the largest orders can be typed in again, though their normalized lines have more numbers" {
  expect normalized("9223372036854775800 bgr mr (1 wd)")
    == "9223372036854775800 bgr (9223372036854775799 mr) (1 wd)"
  expect normalized("9223372036854775806 cola, ff") == "1 ff, 9223372036854775806 cola"
}

test "an allergy is quoted if it would be taken for a code that means something else" {
  expect normalized("cola !\"nut\" !\"on\" !nut") == "1 cola !\"nut\" !nut !\"on\""
  expect normalized("cola !\"ice\" !\"kiwi\" !\"onion\" !vin") == "1 cola !ice !kiwi !on !vin"
}

test "a side's changes follow it, and a changed standard side goes where a substitution would" {
  tavern = samples.tavern()
  expect normalized("bgr sal [-tom ranch] -on mr", tavern) == "1 bgr mr -on sub sal [ranch -tom]"
  expect normalized("bgr ff [+gravy] +ch mr", tavern) == "1 bgr mr +ch sub ff [+gravy]"
}

test "a side is given once only if it's identical on all of the plates" {
  tavern = samples.tavern()
  expect normalized("2 bgr mr sal [vin] (1 -on)", tavern) == "2 bgr mr sub sal [vin] (1 -on)"
  expect normalized("2 bgr mr sal [vin -crou] (1 sal [ranch])", tavern)
    == "2 bgr mr (1 sub sal [ranch -crou]) (1 sub sal [vin -crou])"
  expect normalized("2 bgr mr (1 ff [+ch])", tavern) == "2 bgr mr (1 sub ff [+ch])"
}

test "empty brackets are written only where the side could take a later modifier" {
  for line in [
    "1 stk ff [] +ch",
    "1 stk ff +on",
    "1 stk ff sub sal [+ch sub ranch]",
    "1 stk nil +ch sub sal",
    "2 stk ff sub sal [] (1 ++on)",
    "2 stk ff sub sal (1 +on)",
    "2 stk +ch (1 ff) (1 nil)",
    "2 stk sub sal [] (1 ff) (1 nil)",
  ] {
    expect normalized(line, samples.inn()) == line
  }

  expect normalized("stk sub sal [] ff [] +on", samples.inn()) == "1 stk ff +on sub sal"
}
