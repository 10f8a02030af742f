// What a restaurant serves, and what may be changed about each dish.
import unicode

pub table Action | sign: Str {
  remove         | "-"
  add            | "+"
  extra          | "++"
  choose         | ""
}

// What a server writes about a dish, such as `-on` or `mr`. One that's for a side has that side's
// code, so the salad's `-tom` and the burger's are different modifiers.
pub data Modifier { action: Action, code: Text, side: Text? = none }

pub fn option(code: Str) -> Modifier { Modifier { action: :choose, code } }

// Whether the two are written alike, whoever they're for.
pub fn Modifier.reads_as(self, other: Modifier) -> Bool {
  @action == other.action and @code == other.code
}

pub fn Modifier.written(self) -> Text { "{@action.sign}{@code}" }

// One way for a part of a dish to be, such as "without onion" or "medium rare".
pub data Setting {
  modifier: Modifier,
  name: Text,
  station: Text,
  lead: Text = "",  // The word that comes before an option's name in speech, as in "on rye".
  is_kept_ready: Bool = false,  // The menu lists this option as made ahead of any order.
}

// A part of a dish that has exactly one setting on each plate. It's either a choice, or an
// ingredient, whose settings are without it, with it and with extra. A slot that has no standard
// setting is a required choice. A side's slot is only on the plates that have that side.
pub data Slot { name: Text, settings: List<Setting>, standard: Setting?, side: Text? = none }

pub fn Slot.has(self, modifier: Modifier) -> Bool {
  @settings.any(setting => setting.modifier == modifier)
}

// Whether one of the slot's modifiers makes sense `instead_of` another, or else of the standard.
// Naming the same option is harmless, but `+on` on a dish with onion may well mean extra.
pub fn Slot.takes(self, modifier: Modifier, instead_of: Modifier? = none) -> Bool {
  modifier.action is :choose or (instead_of else @standard?.modifier) != modifier
}

// The sides are the options that can have slots of their own, which follow their choice's slot.
pub data Dish {
  code: Text,
  name: Text,
  plural: Text,
  station: Text,
  // These two are shared, since a dish is copied each time that it's ordered.
  slots: Frozen<List<Slot>>,
  sides: Frozen<List<Setting>>,
}

pub fn Dish.side(self, code: Str) -> read Setting? {
  @sides.first_where(side => side.modifier.code == code)
}

pub fn Dish.is_side(self, modifier: Modifier) -> Bool {
  @sides.any(side => side.modifier == modifier)
}

pub fn Dish.slot_for(self, modifier: Modifier) -> read Slot? {
  @slots.first_where(slot => slot.has(modifier))
}

pub fn Dish.allows(self, modifier: Modifier) -> Bool { @slots.any(slot => slot.has(modifier)) }

// Whether the dish as it comes allows the modifier and, for an ingredient, would be changed by it.
pub fn Dish.takes(self, modifier: Modifier) -> Bool {
  claim if are_distinct(@slots) { result == can_take(self, modifier, []) }

  @slot_for(modifier) is some(slot) and slot.takes(modifier)
}

// What the modifier could be on this dish: the dish's own first, and then each side's. One that's
// already for a side can only be that side's.
pub fn Dish.readings(self, written: Modifier) -> List<Modifier> {
  claim every modifier: Modifier {
    result.has(modifier) == (is_offered(self, modifier) and is_reading(modifier, written))
  }

  readings = @slots.flat_map(slot => {
    slot.settings.filter_map(setting => {
      modifier = setting.modifier
      is_match =
        modifier.reads_as(written) and (written.side is none or modifier.side == written.side)
      if is_match { copy modifier } else { none }
    })
  })

  readings.sorted_by(reading => reading.side is not none)
}

// Whether plates come with the side, given the modifiers outside the parentheses and their own.
// None stands for the dish itself.
pub fn Dish.serves(self, side: Text?, shared: [Modifier], own: [Modifier]) -> Bool {
  claim result == is_served(self, side, shared, own)

  code = side else return true
  wanted = option(code)
  @slots.any(
    slot => slot.has(wanted)
      and if own.any(modifier => slot.has(modifier)) {
        own.has(wanted)
      } else if shared.any(modifier => slot.has(modifier)) {
        shared.has(wanted)
      } else {
        slot.standard?.modifier == wanted
      }
  )
}

// The standard option that this one takes the place of, as a salad does of fries.
pub fn Dish.replaced_by(self, setting: Setting) -> Setting? {
  if setting.modifier.action is :choose { @slot_for(setting.modifier)?.standard } else { none }
}

// Returns "the burger" or "the 3 burgers".
pub fn Dish.the(self, count: Int) -> Text {
  if count == 1 { "the {@name}" } else { "the {count} {@plural}" }
}

// Returns "the salad" for one of the salad's modifiers, and otherwise the dish.
pub fn Dish.the_owner(self, modifier: Modifier, count: Int) -> Text {
  if modifier.side is some(code) and @side(code) is some(side) {
    "the {side.name}"
  } else {
    @the(count)
  }
}

// Returns "the salad with the burger", or with no side just the plates.
pub fn Dish.side_with(self, side: Text?, plates: Str) -> Text {
  if side is some(code) and @side(code) is some(named) {
    "the {named.name} with {plates}"
  } else {
    plates
  }
}

pub spec fn offers(slot: Slot, modifier: Modifier) -> Bool {
  any setting in slot.settings { setting.modifier == modifier }
}

pub spec fn is_offered(dish: Dish, modifier: Modifier) -> Bool {
  any slot in dish.slots { offers(slot, modifier) }
}

// The modifier is what was written, or if that didn't say whose it is, the same for a side.
pub spec fn is_reading(modifier: Modifier, written: Modifier) -> Bool {
  modifier.action == written.action
    and modifier.code == written.code
    and (written.side is none or modifier.side == written.side)
}

pub spec fn are_for(modifiers: [Modifier], slot: Slot) -> Bool {
  any modifier in modifiers { offers(slot, modifier) }
}

// The dish allows the modifier, for itself or for that side. And it's either an option, or it
// changes an ingredient from how the `shared` modifiers leave it.
pub spec fn can_take(dish: Dish, modifier: Modifier, shared: [Modifier]) -> Bool {
  any slot in dish.slots {
    offers(slot, modifier)
      and (modifier.action is :choose
        or if are_for(shared, slot) {
          not shared.has(modifier)
        } else {
          slot.standard?.modifier != modifier
        })
  }
}

// The side is the option that the subgroup names, or else the shared one, or else the standard.
pub spec fn is_served(dish: Dish, side: Text?, shared: [Modifier], own: [Modifier]) -> Bool {
  code = side else return true
  wanted = Modifier { action: :choose, code }
  any slot in dish.slots {
    offers(slot, wanted)
      and if are_for(own, slot) {
        own.has(wanted)
      } else if are_for(shared, slot) {
        shared.has(wanted)
      } else {
        slot.standard?.modifier == wanted
      }
  }
}

// Each of the modifiers is for the dish, or for a side that these plates have.
pub spec fn are_served(
  modifiers: [Modifier],
  dish: Dish,
  shared: [Modifier],
  own: [Modifier],
) -> Bool {
  every modifier in modifiers { is_served(dish, modifier.side, shared, own) }
}

// The dish allows each of the modifiers, and no two of them are for the same slot.
pub spec fn are_allowed(modifiers: [Modifier], dish: Dish) -> Bool {
  every modifier in modifiers { is_offered(dish, modifier) } and every slot in dish.slots {
    every a in modifiers {
      every b in modifiers {
        if offers(slot, a) and offers(slot, b) { a == b }
      }
    }
  }
}

// However it's set, the slot is made at one of these stations.
pub spec fn is_made_at(slot: Slot, stations: [Text]) -> Bool {
  every setting in slot.settings { stations.has(setting.station) }
    and if slot.standard is some(standard) { slot.settings.has(standard) }
}

// A side's slot takes only that side's modifiers, and a dish's only the dish's.
pub spec fn has_one_owner(slot: Slot) -> Bool {
  every setting in slot.settings { setting.modifier.side == slot.side }
}

// No modifier is in two of the slots.
pub spec fn are_distinct(slots: [Slot]) -> Bool {
  every i in 0..slots.size {
    every j in 0..i {
      every setting in slots[i].settings { not offers(slots[j], setting.modifier) }
    }
  }
}

pub spec fn is_servable(dish: Dish, stations: [Text]) -> Bool {
  stations.has(dish.station)
    and every slot in dish.slots { is_made_at(slot, stations) and has_one_owner(slot) }
    and are_distinct(dish.slots)
}

pub spec fn has_no_repeat(stations: [Text]) -> Bool {
  every i in 0..stations.size {
    every j in 0..i { stations[i] != stations[j] }
  }
}

pub type Menu {
  pub readonly stations: List<Text>,
  pub readonly dishes: List<Dish>,
  pub readonly allergies: Map<Text, Text>,  // What each code means after a `!`, in lower case.
}
  // Tickets are printed for these stations alone, so work for any other would be lost, and one that
  // was listed twice would cook everything twice.
  claim every dish in @dishes { is_servable(dish, @stations) }
  claim has_no_repeat(@stations)

pub fn Menu.new(
  take stations: List<Text>,
  take dishes: List<Dish>,
  take allergies: Map<Text, Text>,
) -> Menu {
  proved require has_no_repeat(stations)
  proved require every dish in dishes { is_servable(dish, stations) }

  Menu { stations, dishes, allergies }
}

pub fn Menu.dish(self, code: Str) -> read Dish? { @dishes.first_where(dish => dish.code == code) }

// Whether some dish or side allows a modifier that's written this way.
pub fn Menu.knows(self, modifier: Modifier) -> Bool {
  @dishes.any(dish => dish.slots.any(slot => {
    slot.settings.any(setting => setting.modifier.reads_as(modifier))
  }))
}

// How to write a modifier so that it can't be taken for a dish.
pub fn Menu.spell(self, modifier: Modifier) -> Text {
  is_ambiguous = modifier.action is :choose and @dish(modifier.code) is not none
  if is_ambiguous { "sub {modifier.code}" } else { modifier.written() }
}

// What an unquoted word means after a `!`. One that the menu doesn't list stays as it's written.
pub fn Menu.allergy_name(self, word: Str) -> Text { @allergies.get(word) else word }

// How to write an allergy so that it's read back under the same name.
pub fn Menu.spell_allergy(self, name: Str) -> Text {
  for code, meaning in @allergies {
    if meaning == name { return "!{code}" }
  }

  is_plain = name.char_list().all(char => is_code_char(char)) and not @allergies.has(name)
  if is_plain { "!{name}" } else { "!\"{name}\"" }
}

// Words of the shorthand itself, which can't be codes.
pub table Keyword | action: Action {
  no              | :remove
  add             | :add
  extra           | :extra
  sub             | :choose
}

pub fn is_code_char(char: Char) -> Bool {
  unicode.is_letter(char)
    or char.is_digit()
    or unicode.category(char) is :nonspacing_mark | :spacing_mark
}

// Whether this word, in lower case, is a whole word of the name.
pub fn has_word(name: Str, word: Str) -> Bool {
  unicode.split_where(unicode.lower(name), char => not is_code_char(char)).any(part => part == word)
}
