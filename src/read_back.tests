import ./samples

fn said(line: Str) -> Text { sentence(samples.order_of(line)) }

test "the spec's order is read back as one sentence" {
  expect said("3 bgr mr -on (1 +ch sub sal)")
    == "Three burgers medium rare with no onion, one of them with cheese and salad instead of fries."
}

test "simple dishes are read back as a plain list" {
  expect said("cola") == "One cola."
  expect said("13 cola, 2 ff, sal vin")
    == "One house salad with vinaigrette, two baskets of fries and 13 colas."
}

test "dishes with longer descriptions are read back with semicolons between them" {
  expect said("club rye -let -mayo ++bac, 3 stk sub ff (2 r) (1 wd !nut !gf)")
    == "Three steaks with fries, two of them rare, another one well done (allergy to gluten and nuts);"
      + " and one club sandwich on rye instead of white with extra bacon, no lettuce and no mayo."
}

test "an option such as \"no side\" is said last, like anything else that's left off" {
  expect said("stk mr ns +mush") == "One steak medium rare with mushrooms and no side."
}

test "nothing that's on the plate is said after a \"no\"" {
  dish = each("stk mr", "bgr mr", "bgr mr -tom", "bgr mr -tom ++pk", "club rye -mayo +ch")
  side = each("sub ff", "rings", "ns")
  topping = if dish.starts_with("club") { each("", "+avo") } else { each("", "+mush", "++on") }
  (_, some(list)) = said("{dish} {side} {topping}").cut_text(" with ") else return
  parts = list.replace(" and ", ", ").split_text(", ")
  expect parts.map(part => part.starts_with("no ")).is_sorted()
}

test "a side's changes follow its name" {
  tavern = samples.tavern()
  expect sentence(samples.order_of("bgr mr -tom sal [-tom +bac ranch]", tavern))
    == "One burger medium rare with salad (with ranch, bacon and no tomato) instead of fries"
      + " and no tomato."
  expect sentence(samples.order_of("bgr mr ff [+gravy] +ch", tavern))
    == "One burger medium rare with cheese and fries (with gravy)."
}

test "a side's changes are worded like a dish's" {
  expect sentence(samples.order_of("stk pot [btr -on] sal [ranch]", samples.inn()))
    == "One steak after salad (with ranch instead of vinaigrette) instead of soup"
      + " with potato (buttered with no onion)."
}
