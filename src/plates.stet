// Works out the individual plates of an order, and combines those that are identical.
import ./menu { Dish, Modifier, Setting, Slot }

pub type Count = Int where it >= 1

// What was asked for on some plates.
pub data Wishes { modifiers: List<Modifier> = [], allergies: List<Text> = [] }

pub data Subgroup { count: Count, wishes: Wishes }

// A dish as it was ordered once: `3 bgr mr (1 +ch)` shares `mr`, and has one subgroup.
pub data Item {
  dish: Dish,
  quantity: Count,
  shared: Wishes = Wishes {},
  subgroups: List<Subgroup> = [],
}

// One plate of a dish. It has a setting for each of the dish's slots, and its allergies are sorted,
// so two plates are equal exactly when the kitchen would treat them alike.
pub data Plate { settings: List<Setting>, allergies: List<Text> }

pub data Portion { count: Count, plate: Plate }

pub fn Wishes.setting(self, slot: Slot) -> Setting? {
  slot.settings.first_where(setting => @modifiers.has(setting.modifier))
}

// A subgroup's own wish comes before a shared one, and that comes before the menu's standard.
pub fn setting_for(slot: Slot, shared: Wishes, own: Wishes) -> Setting? {
  own.setting(slot) else shared.setting(slot) else slot.standard
}

// How many plates no subgroup names. It's negative if the subgroups name too many.
pub fn Item.rest(self) -> Int { @quantity - @subgroups.sum(subgroup => Int(subgroup.count)) }

pub spec fn total(portions: [Portion]) -> Int { portions.sum(portion => Int(portion.count)) }

pub spec fn count_of(plate: Plate, portions: [Portion]) -> Int {
  portions.sum(portion => if portion.plate == plate { Int(portion.count) } else { 0 })
}

// The plate has one setting for each slot, and the menu offers it there.
pub spec fn is_on_menu(plate: Plate, dish: Dish) -> Bool {
  plate.settings.size == dish.slots.size and every at, slot in dish.slots {
    slot.settings.has(plate.settings[at]) or slot.standard == plate.settings[at]
  }
}

pub spec fn has_allergies(plate: Plate, wishes: Wishes) -> Bool {
  every allergy in wishes.allergies { plate.allergies.has(allergy) }
}

// Returns none if a required choice is missing.
fn make_plate(dish: Dish, shared: Wishes, own: Wishes) -> Plate? {
  claim if result is some(plate) { is_on_menu(plate, dish) }
  claim if result is some(plate) { has_allergies(plate, shared) and has_allergies(plate, own) }

  // Neither the order of the allergies nor a repeat of one can make two plates differ.
  claim if result is some(plate) {
    every at in 1..plate.allergies.size { plate.allergies[at - 1] < plate.allergies[at] }
  }

  var settings = List<Setting>()
  for slot in dish.slots { settings.push(try setting_for(slot, shared, own)) }

  var allergies = (shared.allergies + own.allergies).sorted()
  allergies.dedup()
  Plate { settings, allergies }
}

// Returns a portion for each subgroup, and then one for the rest. Returns none if the subgroups
// have too many plates, or a plate lacks a required choice.
pub fn Item.split(self) -> List<Portion>? {
  claim if result is some(portions) { total(portions) == @quantity }
  claim if result is some(portions) {
    every portion in portions {
      is_on_menu(portion.plate, @dish) and has_allergies(portion.plate, @shared)
    }
  }

  claim if result is some(portions) {
    portions.size >= @subgroups.size and every at, subgroup in @subgroups {
      portions[at].count == subgroup.count and has_allergies(portions[at].plate, subgroup.wishes)
    }
  }

  var portions = List<Portion>()
  for subgroup in @subgroups {
    plate = try make_plate(@dish, @shared, subgroup.wishes)
    portions.push(Portion { count: subgroup.count, plate })
  }

  rest = @rest()
  if rest < 0 { return none }
  if rest > 0 {
    portions.push(Portion { count: rest, plate: try make_plate(@dish, @shared, Wishes {}) })
  }

  portions
}

pub fn combine(portions: [Portion]) -> List<Portion> {
  // No plate is lost, added or turned into another, and no two portions are left that are alike.
  claim every plate: Plate { count_of(plate, result) == count_of(plate, portions) }
  claim total(result) == total(portions)
  claim every i in 0..result.size {
    every j in 0..i { result[i].plate != result[j].plate }
  }

  var combined = List<Portion>()
  for portion in portions {
    if combined.find_where(other => other.plate == portion.plate) is some(at) {
      combined[at].count += portion.count
    } else {
      combined.push(portion)
    }
  }

  combined
}
