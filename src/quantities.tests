// Whatever the server answers, the order has each dish that was typed, in its quantity.
import ./dialogs
import ./menu_file
import ./samples

table Sign | written: Str {
  absent   | ""
  minus    | "-"
  plus     | "+"
  pluses   | "++"
  dash     | "- "
  and_sign | "+ "
  no       | "no "
  add      | "ADD "
  extra    | "extra  "
  sub      | "sub "
}

type Small = Int where 1 <= it <= 12

test "a stray sign before a quantity or a count doesn't change the order" (
  signs: [Sign; 4],
  counts: [Small; 3],
  has_comma: Bool,
) {
  [cheese, nuts, colas] = counts
  pieces = [
    "{cheese + nuts + 1} bgr mr (",
    "{cheese} +ch ",
    "{nuts} !nut){if has_comma { "," } else { "" }} ",
    "{colas} cola",
  ]

  var line = "#12 "
  for at, piece in pieces { line.add("{signs[at].written}{piece}") }
  expect dialogs.endings(line) == [
    dialogs.Ending {
      order: samples.order_of("#12 {pieces.join("")}"),
      labels: List.filled(signs.count(sign => sign is not :absent), "Leave it out"),
    },
  ]
}

test "a number that's joined to an allergy is a quantity, unless it may be a part of the name" {
  expect dialogs.outcome(each("bgr mr !nut+2 cola", "bgr mr !nut- 2 cola"), "1")
    == "1 bgr mr !nut, 2 cola"
  expect dialogs.outcome("bgr mr !red-40 cola", "1") == "1 bgr mr !\"red 40\", 1 cola"
  expect dialogs.outcome("bgr mr !nut, red-40", "2 1") == "1 bgr mr !nut !\"red 40\""
  expect dialogs.outcome("bgr mr !nut+5spice", "2") == "1 bgr mr !5spice !nut"
  expect dialogs.outcome("bgr mr !nut-2 cola", "3") == "1 bgr mr !nut, 2 cola"
}

// An answer gives a baked potato to a dish before the bowl of chili, which takes the star's place.
table Layout    | written: Str {
  missing       | "stk mr *"
  for_several   | "3 stk mr (1 +mush) *"
  further_back  | "stk mr cola *"
  from_behind   | "bgr mr *, sub bp"
  from_ahead    | "sub bp, bgr mr *"
  with_brackets | "bgr mr *, bp []"
  clashing      | "bgr mr rings * sub bp"
  like_a_dish   | "bgr mr * bp"
}

test "a dish whose code is also a topping stays a dish, with what was written on it" {
  menu = menu_file.parse(samples.chili_file() + "\n[dish bp]\nname = big potato\nstation = Fryer")
  bowl = each("chili", "chili +on", "chili (+ch)", "chili !nut")
  [expected] = samples.order_of(bowl, menu).batches else panic("there's one dish")

  // The server may also say that the allergy is another dish's.
  endings = dialogs.endings(each(Layout.all).written.replace("*", bowl), menu).filter(ending => {
    ending.labels.all(label => not label.starts_with("Only") or label.contains("bowl"))
  })

  expect not endings.is_empty()
  for ending in endings { expect ending.order.batches.has(expected) }
}
