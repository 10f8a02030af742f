// Works out the individual plates of an order, and combines those that are identical.
import ./menu {
  Dish, Modifier, Setting, Slot, are_allowed, are_served, is_servable, is_served, offers,
}

pub type Count = Int where it >= 1

// What was asked for on some plates.
pub data Wishes { modifiers: List<Modifier> = [], allergies: List<Text> = [] }

pub data Subgroup { count: Count, wishes: Wishes }

// A dish as it was ordered once: `3 bgr mr (1 +ch)` shares `mr`, and has one subgroup.
pub data Item {
  dish: Dish,
  quantity: Count,
  shared: Wishes = Wishes {},
  subgroups: List<Subgroup> = [],
}

// One plate of a dish. It has a setting for each of the dish's slots, which is none for those of a
// side that it doesn't have, and its allergies are sorted. So two plates are equal exactly when the
// kitchen would treat them alike.
pub data Plate {
  allergies: List<Text>,  // First, since they're quicker to compare.
  settings: List<Setting?>,
}

pub fn Plate.parts(self) -> List<Setting> { @settings.filter_map(setting => setting) }

pub data Portion { count: Count, plate: Plate }

pub fn Wishes.setting(self, slot: Slot) -> Setting? {
  slot.settings.first_where(setting => @modifiers.has(setting.modifier))
}

// A subgroup's own wish comes before a shared one, and that comes before the menu's standard.
pub fn setting_for(slot: Slot, shared: Wishes, own: Wishes) -> Setting? {
  claim (result is none)
    == (slot.standard is none and not names_any(shared, slot) and not names_any(own, slot))
  claim if result is some(setting) { is_wanted(setting, slot, shared, own) }

  own.setting(slot) else shared.setting(slot) else slot.standard
}

// How many plates no subgroup names. It's negative if the subgroups name too many.
pub fn Item.rest(self) -> Int { @quantity - @subgroups.sum(subgroup => Int(subgroup.count)) }

pub spec fn total(portions: [Portion]) -> Int { portions.sum(portion => Int(portion.count)) }

pub spec fn count_of(plate: Plate, portions: [Portion]) -> Int {
  portions.sum(portion => if portion.plate == plate { Int(portion.count) } else { 0 })
}

// The plate has one setting for each slot, unless that's a side's, and the menu offers it there.
pub spec fn is_on_menu(plate: Plate, dish: Dish) -> Bool {
  opaque
  plate.settings.size == dish.slots.size and every at, slot in dish.slots {
    if plate.settings[at] is some(setting) {
      slot.settings.has(setting) or slot.standard == setting
    } else {
      slot.side is not none
    }
  }
}

// The setting is the one that the subgroup names. If it names none of the slot's, it's the one
// that's named outside the parentheses, and if there's none there either, it's the standard one.
pub spec fn is_wanted(setting: Setting, slot: Slot, shared: Wishes, own: Wishes) -> Bool {
  if names_any(own, slot) {
    is_first_named(setting, slot, own)
  } else if names_any(shared, slot) {
    is_first_named(setting, slot, shared)
  } else {
    slot.standard == setting
  }
}

pub spec fn names_any(wishes: Wishes, slot: Slot) -> Bool {
  any setting in slot.settings { wishes.modifiers.has(setting.modifier) }
}

pub spec fn is_first_named(setting: Setting, slot: Slot, wishes: Wishes) -> Bool {
  slot.settings.find_where(other => wishes.modifiers.has(other.modifier)) is some(at)
    and slot.settings[at] == setting
}

// The plate has the wanted setting in every slot, except those of the sides that it lacks. It has
// the allergies that were written for it and no others, in order and without repeats, so that those
// can't make two plates differ.
pub spec fn is_as_asked(plate: Plate, dish: Dish, shared: Wishes, own: Wishes) -> Bool {
  plate.settings.size == dish.slots.size
    and every at, slot in dish.slots {
      if is_served(dish, slot.side, shared.modifiers, own.modifiers) {
        plate.settings[at] is some(setting) and is_wanted(setting, slot, shared, own)
      } else {
        plate.settings[at] is none
      }
    }
    and every allergy in shared.allergies { plate.allergies.has(allergy) }
    and every allergy in own.allergies { plate.allergies.has(allergy) }
    and every allergy in plate.allergies {
      shared.allergies.has(allergy) or own.allergies.has(allergy)
    }
    and every at in 1..plate.allergies.size { plate.allergies[at - 1] < plate.allergies[at] }
}

pub spec fn has_required_choices(dish: Dish, shared: Wishes, own: Wishes) -> Bool {
  every slot in dish.slots {
    if is_served(dish, slot.side, shared.modifiers, own.modifiers) {
      slot.standard is not none or names_any(shared, slot) or names_any(own, slot)
    }
  }
}

pub spec fn named_count(item: Item) -> Int { item.subgroups.sum(subgroup => Int(subgroup.count)) }

// The subgroups fit in the quantity, and no plate lacks a required choice.
pub spec fn is_complete(item: Item) -> Bool {
  opaque
  named_count(item) <= item.quantity
    and every subgroup in item.subgroups {
      has_required_choices(item.dish, item.shared, subgroup.wishes)
    }
    and (named_count(item) == item.quantity
      or has_required_choices(item.dish, item.shared, Wishes {}))
}

// How many of the item's plates should be exactly this one.
pub spec fn asked_count(plate: Plate, item: Item) -> Int {
  opaque
  in_subgroups = item.subgroups.sum(subgroup => {
    if is_as_asked(plate, item.dish, item.shared, subgroup.wishes) {
      Int(subgroup.count)
    } else {
      0
    }
  })

  is_like_rest = is_as_asked(plate, item.dish, item.shared, Wishes {})
  in_subgroups + if is_like_rest { item.quantity - named_count(item) } else { 0 }
}

spec fn carries(plate: Plate, modifier: Modifier) -> Bool {
  any setting in plate.settings { setting?.modifier == modifier }
}

// No modifier drops off a plate, unless it's a shared one and the subgroup says otherwise or has
// another side. And
// nothing on the plate differs from the standard unless it was asked for.
pub proof fn no_modifier_is_lost_or_invented(
  plate: Plate,
  dish: Dish,
  shared: Wishes,
  own: Wishes,
) {
  require is_as_asked(plate, dish, shared, own)
  require are_allowed(shared.modifiers, dish), are_allowed(own.modifiers, dish)
  require are_served(own.modifiers, dish, shared.modifiers, own.modifiers)
  require any stations: List<Text> { is_servable(dish, stations) }

  claim every modifier in own.modifiers { carries(plate, modifier) }
  claim every modifier in shared.modifiers {
    carries(plate, modifier)
      or any slot in dish.slots { offers(slot, modifier) and names_any(own, slot) }
      or not is_served(dish, modifier.side, shared.modifiers, own.modifiers)
  }

  // A plate has a side's parts exactly when it has that side.
  claim every at, slot in dish.slots {
    if slot.side is some(code) {
      (plate.settings[at] is not none) == carries(plate, Modifier { action: :choose, code })
    }
  }

  claim every at, part in plate.settings {
    if part is some(setting) {
      dish.slots[at].standard == setting or (shared.modifiers + own.modifiers).has(setting.modifier)
    }
  }
}

proof fn one_plate_is_as_asked(a: Plate, b: Plate, dish: Dish, shared: Wishes, own: Wishes) {
  require is_as_asked(a, dish, shared, own), is_as_asked(b, dish, shared, own)
  claim a == b

  same_members_sorted(a.allergies, b.allergies, (x, y) => x < y)
}

// Returns none if a required choice is missing.
fn make_plate(dish: Dish, shared: Wishes, own: Wishes) -> Plate? {
  claim (result is not none) == has_required_choices(dish, shared, own)
  claim if result is some(plate) {
    every other: Plate { is_as_asked(other, dish, shared, own) == (other == plate) }
  }

  claim if result is some(plate) { is_on_menu(plate, dish) }

  var settings = List<Setting?>()
  for slot in dish.slots {
    if dish.serves(slot.side, shared.modifiers, own.modifiers) {
      settings.push(try setting_for(slot, shared, own))
    } else {
      settings.push(none)
    }
  }

  var allergies = (shared.allergies + own.allergies).sorted()
  allergies.dedup()
  plate = Plate { settings, allergies }
  prove is_as_asked(plate, dish, shared, own)
  prove every other: Plate {
    if is_as_asked(other, dish, shared, own) { other == plate }
  } by {
    one_plate_is_as_asked(other, plate, dish, shared, own)
  }

  plate
}

// Returns a portion for each subgroup, and then one for the rest. Returns none if the subgroups
// have too many plates, or a plate lacks a required choice.
pub fn Item.split(self) -> List<Portion>? {
  claim (result is not none) == is_complete(self)
  claim if result is some(portions) { total(portions) == @quantity }
  claim if result is some(portions) {
    every portion in portions { is_on_menu(portion.plate, @dish) }
  }

  claim if result is some(portions) {
    portions.size >= @subgroups.size and every at, subgroup in @subgroups {
      portions[at].count == subgroup.count
        and is_as_asked(portions[at].plate, @dish, @shared, subgroup.wishes)
    }
  }

  claim if result is some(portions) {
    every plate: Plate { count_of(plate, portions) == asked_count(plate, self) }
  }

  var portions = List<Portion>()
  for subgroup in @subgroups {
    plate = try make_plate(@dish, @shared, subgroup.wishes)
    portions.push(Portion { count: subgroup.count, plate })
  }

  rest = @rest()
  if rest < 0 { return none }
  if rest > 0 {
    portions.push(Portion { count: rest, plate: try make_plate(@dish, @shared, Wishes {}) })
  }

  portions
}

pub fn combine(portions: [Portion]) -> List<Portion> {
  // No plate is lost, added or turned into another, and no two portions are left that are alike.
  claim every plate: Plate { count_of(plate, result) == count_of(plate, portions) }
  claim total(result) == total(portions)
  claim every portion in result { portions.any(other => other.plate == portion.plate) }
  claim every i in 0..result.size {
    every j in 0..i { result[i].plate != result[j].plate }
  }

  var combined = List<Portion>()
  for portion in portions {
    if combined.find_where(other => other.plate == portion.plate) is some(at) {
      combined[at].count += portion.count
    } else {
      combined.push(portion)
    }
  }

  combined
}
