import ./samples

const medium_rare = Modifier { action: :choose, code: "mr" }
const well_done = Modifier { action: :choose, code: "wd" }
const no_onion = Modifier { action: :remove, code: "on" }
const cheese = Modifier { action: :add, code: "ch" }

fn burgers(quantity: Count, shared: Wishes, subgroups: List<Subgroup> = []) -> Item {
  Item { dish: samples.dish("bgr"), quantity, shared, subgroups }
}

fn described(portions: [Portion]) -> List<Text> {
  portions.map(portion => {
    codes = portion.plate.parts().map(setting => setting.modifier.written())
    "{portion.count} {(codes + portion.plate.allergies).join(" ")}"
  })
}

test "a subgroup adds to what's shared, or overrides it" {
  own = Wishes { modifiers: [well_done, cheese], allergies: ["egg", "nuts"] }
  shared = Wishes { modifiers: [medium_rare, no_onion], allergies: ["nuts"] }
  expect described(burgers(3, shared, [Subgroup { count: 1, wishes: own }]).split() else []) == [
    "1 wd ff +let +tom -on +pk +ch -bac -avo -mush egg nuts",
    "2 mr ff +let +tom -on +pk -ch -bac -avo -mush nuts",
  ]
}

test "every plate needs its required choices, and subgroups can't exceed the quantity" {
  two_done = Subgroup { count: 2, wishes: Wishes { modifiers: [well_done] } }
  expect burgers(2, Wishes {}, [two_done]).split()?.size == 1
  expect burgers(3, Wishes {}, [two_done]).split() is none
  expect burgers(1, Wishes {}, [two_done]).split() is none
}

test "plates are combined however they were written, unless an allergy tells them apart" {
  portions = [
    burgers(1, Wishes { modifiers: [medium_rare, cheese], allergies: ["a", "b"] }),
    burgers(2, Wishes { modifiers: [medium_rare, cheese] }),
    burgers(4, Wishes { modifiers: [cheese, medium_rare], allergies: ["b", "a", "b"] }),
  ].flat_map(item => item.split() else [])
  expect described(combine(portions)) == [
    "5 mr ff +let +tom +on +pk +ch -bac -avo -mush a b",
    "2 mr ff +let +tom +on +pk +ch -bac -avo -mush",
  ]
}

test "a subgroup with the same side adds to its modifiers, and one with another gets none" {
  dish = samples.tavern().dish("bgr") else panic("the tavern has burgers")
  ranch = Modifier { action: :choose, code: "ranch", side: "sal" }
  vinaigrette = Modifier { ..ranch, code: "vin" }
  no_croutons = Modifier { ..ranch, action: :remove, code: "crou" }
  subgroups = [vinaigrette, menu.option("ff")].map(modifier => Subgroup {
    count: 1,
    wishes: Wishes { modifiers: [modifier] },
  })

  shared = Wishes { modifiers: [medium_rare, menu.option("sal"), ranch, no_croutons] }
  expect described(Item { dish, quantity: 3, shared, subgroups }.split() else []) == [
    "1 mr sal vin +tom -crou -bac +tom +on -ch",
    "1 mr ff -ch -gravy +tom +on -ch",
    "1 mr sal ranch +tom -crou -bac +tom +on -ch",
  ]

  undressed = Wishes { modifiers: [medium_rare, menu.option("sal")] }
  expect Item { dish, quantity: 1, shared: undressed }.split() is none
}
