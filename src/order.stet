// A finished order, in a form that doesn't depend on how it was written.
import ./menu { Dish, Menu, Setting }
import ./plates {
  Count, Item, Plate, Portion, asked_count, count_of, is_complete, is_on_menu, total,
}

// All the plates of one dish, with the largest portion first.
pub data Batch { dish: Dish, portions: List<Portion> }

pub fn Batch.quantity(self) -> Int { @portions.sum(portion => Int(portion.count)) }

// A required choice, or something that isn't as it comes. A side's own are listed with it.
pub data Change { setting: Setting, of_side: List<Change> = [] }

fn Change.written(self) -> Text {
  @setting.modifier.written() + @of_side.map(change => " {change.written()}").join("")
}

// The changes to the plate's dish, or else to one of its sides. Substitutions are last, and a
// standard side that has changes is among them.
pub fn Batch.changes(self, plate: Plate, side: Text? = none) -> List<Change> {
  var changes = List<Change>()
  for at, slot in @dish.slots {
    if slot.side != side { continue }
    setting = plate.settings[at] else panic("the plate has this side")
    of_side = if @dish.is_side(setting.modifier) {
      @changes(plate, setting.modifier.code)
    } else {
      []
    }

    if slot.standard != setting or not of_side.is_empty() {
      changes.push(Change { setting, of_side })
    }
  }

  changes.sorted_by(change => @dish.replaced_by(change.setting) is not none)
}

// What sets some plates apart, from the menu's dish or from the rest of their batch.
pub data Traits { changes: List<Change>, allergies: List<Text> }

pub data Variant { count: Count, traits: Traits }

// Returns the changes and allergies that all of the plates share, and then what each portion has
// besides. A portion that has nothing besides is left out.
pub fn Batch.outline(self) -> (Traits, List<Variant>) {
  all_changes = @portions.map(portion => @changes(portion.plate))
  shared = Traits {
    changes: all_changes[0].filter(change => all_changes.all(changes => changes.has(change))),
    allergies: @portions[0].plate.allergies.filter(
      allergy => @portions.all(portion => portion.plate.allergies.has(allergy))
    ),
  }

  var variants = List<Variant>()
  for at, portion in @portions {
    changes = all_changes[at].filter(change => not shared.changes.has(change))
    allergies = portion.plate.allergies.filter(allergy => not shared.allergies.has(allergy))
    if changes.is_empty() and allergies.is_empty() { continue }
    variants.push(Variant { count: portion.count, traits: Traits { changes, allergies } })
  }

  (shared, variants)
}

// The batches are in the menu's order.
pub data Order { table_name: Text?, batches: List<Batch> }

pub spec fn is_from(order: Order, menu: Menu) -> Bool {
  every batch in order.batches {
    menu.dishes.has(batch.dish)
      and every portion in batch.portions { is_on_menu(portion.plate, batch.dish) }
  }
}

pub spec fn plates_of(dish: Dish, batches: [Batch]) -> Int {
  batches.sum(batch => if batch.dish == dish { total(batch.portions) } else { 0 })
}

// The batch has as many plates as were ordered of its dish, and each kind of plate, allergies
// included, as often as it was asked for. The menu allows each of them, and no two portions are
// alike.
pub spec fn is_sound(batch: Batch, items: [Item]) -> Bool {
  opaque
  total(batch.portions) == ordered(batch.dish, items)
    and every plate: Plate {
      count_of(plate, batch.portions) == asked_of(plate, batch.dish, items)
    }
    and every portion in batch.portions { is_on_menu(portion.plate, batch.dish) }
    and every i in 0..batch.portions.size {
      every j in 0..i { batch.portions[i].plate != batch.portions[j].plate }
    }
}

pub spec fn ordered(dish: Dish, items: [Item]) -> Int {
  items.sum(item => if item.dish == dish { Int(item.quantity) } else { 0 })
}

pub spec fn asked_of(plate: Plate, dish: Dish, items: [Item]) -> Int {
  items.sum(item => if item.dish == dish { asked_count(plate, item) } else { 0 })
}

fn make_batch(dish: Dish, items: [Item]) -> Batch? {
  claim if result is some(batch) { batch.dish == dish and is_sound(batch, items) }
  claim (result is not none) == every item in items { item.dish != dish or is_complete(item) }

  var portions = List<Portion>()
  for item in items {
    if item.dish == dish { portions.append(try item.split()) }
  }

  prove every portion in portions { is_on_menu(portion.plate, dish) }
  batch = Batch { dish, portions: plates.combine(portions) }
  sorted = batch.portions.sorted_by(
    portion => (
      -portion.count,
      portion.plate.allergies,
      batch.changes(portion.plate).map(change => change.written()),
    )
  )
  prove every plate: Plate { count_of(plate, sorted) == asked_of(plate, dish, items) }

  Batch { dish, portions: sorted }
}

// There's one sound batch for each dish among the items, and no other.
pub spec fn are_gathered(batches: [Batch], items: [Item]) -> Bool {
  every item in items { batches.any(batch => batch.dish == item.dish) }
    and every batch in batches {
      is_sound(batch, items) and items.any(item => item.dish == batch.dish)
    }
    and every i in 0..batches.size {
      every j in 0..i { batches[i].dish != batches[j].dish }
    }
}

proof fn one_batch_counts(batches: [Batch], dish: Dish, quantity: Int) {
  require every batch in batches {
    if batch.dish == dish { total(batch.portions) == quantity }
  }

  require every i in 0..batches.size {
    every j in 0..i { batches[i].dish != batches[j].dish }
  }

  claim plates_of(dish, batches)
    == if batches.any(batch => batch.dish == dish) { quantity } else { 0 }

  if batches.size > 0 {
    one_batch_counts(batches[..batches.size - 1], dish, quantity)
  }
}

// Returns none if one of the items can't be split into plates.
pub fn gather(menu: Menu, items: [Item]) -> List<Batch>? {
  claim (result is not none) == every item in items { is_complete(item) }
  claim if result is some(batches) { are_gathered(batches, items) }
  claim if result is some(batches) {
    every dish: Dish { plates_of(dish, batches) == ordered(dish, items) }
  }

  var batches = List<Batch>()
  for item in items {
    invariant every batch in batches {
      every other in items { other.dish != batch.dish or is_complete(other) }
    }

    if not batches.any(batch => batch.dish == item.dish) {
      batches.push(try make_batch(item.dish, items))
    }
  }

  prove every dish: Dish { plates_of(dish, batches) == ordered(dish, items) } by {
    one_batch_counts(batches, dish, ordered(dish, items))
  }

  batches.sorted_by(batch => menu.dishes.find(batch.dish) else panic("the dish is on the menu"))
}
