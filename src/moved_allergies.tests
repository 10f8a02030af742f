// A modifier is written on a drink that has an allergy, and has to move to some other dish.
import ./dialogs
import ./order { Batch }

table Stray | written: Str      | code: Str {
  side      | "sub sal"         | "sal"
  dressed   | "sub sal [ranch]" | "sal"
  option    | "sub rings"       | "rings"
  removal   | "-on"             | "on"
  addition  | "+chk"            | "chk"
  for_many  | "+avo"            | "avo"
  clashing  | "wd"              | "wd"
}

// The stray takes the place of the star.
table Drink  | written: Str {
  after      | "cola * !nut"
  before     | "cola !nut *"
  one_plate  | "2 cola * (1 !nut)"
  with_other | "cola !\"sea bass\" * !nut"
}

table Food | written: Str {
  burger   | "bgr mr"
  club     | "2 club"
  caesar   | "cae"
}

type Position = Int where 0 <= it <= 3

fn has_nuts(batch: Batch) -> Bool {
  batch.portions.any(portion => portion.plate.allergies.has("nuts"))
}

test "a dish that gets a moved modifier has the allergy too, unless the server said whose that is" (
  stray: Stray,
  drink: Drink,
  position: Position,
  first_food: Food,
  has_comma_after: [Bool; 3],
) {
  var parts = Food.all.sorted_by(food => food != first_food).map(food => copy food.written)
  parts.insert(position, drink.written.replace("*", stray.written))
  for at, has_comma in has_comma_after {
    if has_comma { parts[at].add(",") }
  }

  endings = dialogs.endings(parts.join(" "))
  var moves = 0
  for ending in endings {
    taker = ending.order.batches.first_where(batch => {
      batch.changes(batch.portions[0].plate)
        .any(change => change.setting.modifier.code == stray.code)
    }) else continue

    moves += 1
    was_moved_by_answer = ending.labels.any(label => label.starts_with("It's for"))
    was_answered_for = ending.labels.any(label => label.starts_with("Only"))
    expect has_nuts(taker) or (was_answered_for and not was_moved_by_answer)
  }

  expect moves > 0
}

test "the answer that moves a modifier names the allergies that go along" {
  expect dialogs.outcome("cola !nut -on !on !nut bgr mr !gf")
    == "The menu doesn't allow \"-on\" on the cola. What did you mean?"
      + " | It's for the burger (dish 2), along with the allergy to nuts and onion | Leave it out"
  expect dialogs.outcome("cola -on !on bgr mr", "2") == "1 bgr mr, 1 cola !on"
}

test "a modifier moves unasked if some plate of its new dish has the allergy" {
  expect dialogs.outcome("cola -on !nut 2 bgr mr (1 !nut)") == "2 bgr mr -on (1 !nut), 1 cola !nut"
}

test "an allergy that has been answered for stays as answered when a modifier moves" {
  expect dialogs.outcome("bgr mr cola -on !nut", "2") == "1 bgr mr -on, 1 cola !nut"
  expect dialogs.outcome("!nut cola -on bgr mr", "1") == "1 bgr mr -on, 1 cola !nut"
  expect dialogs.outcome("cola -on !nut cae bgr mr !nut", "2")
    == "1 bgr mr -on, 1 cae !nut, 1 cola !nut"
}

test "an allergy that went along raises no doubt about the dishes between, and settles none" {
  expect dialogs.outcome("cola -on !nut cae bgr mr", "1") == "1 bgr mr -on !nut, 1 cae, 1 cola !nut"
  expect dialogs.outcome("bgr mr club cola -tom !nut", "2").starts_with("Which plates")
  expect dialogs.outcome("bgr mr club 2 cola -tom (1 !nut)", "2").ends_with("| Also the burger")
}

test "an allergy that went along goes on with a modifier that moves from its new dish" {
  line = each("cola -on !nut bgr mr +chk cae", "cola -on !nut cae bgr mr +chk")
  expect dialogs.outcome(line, "1 1") == "1 bgr mr -on !nut, 1 cae +chk !nut, 1 cola !nut"
}
