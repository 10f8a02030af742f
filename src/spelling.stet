// How an answer writes a modifier into the line, so that it's read back as its owner's, and leaves
// the other modifiers as they were.
import ./draft { Entry }
import ./menu { Dish, Menu, Modifier }
import ./side_tracker { SidesBefore }
import ./tokens

// The brackets keep the modifiers after the side from seeming to be its own.
pub fn side_with_brackets(menu: Menu, side: Modifier, inside: [Text]) -> Text {
  "{menu.spell(side)} [{inside.join(" ")}]"
}

// The option for a choice that was missing. It may come after any of the dish's sides.
pub fn chosen_option(menu: Menu, dish: Dish, option: Modifier, before: SidesBefore) -> Text {
  if dish.is_side(option) { return side_with_brackets(menu, option, []) }
  is_clear = option.side is none and before.moved.is_empty() and not suits_a_side(dish, option)
  if is_clear { menu.spell(option) } else { tokens.spell_settled(option) }
}

// A modifier that's written right after the entry's head, where only an earlier side can be open.
pub fn after_head(menu: Menu, entry: Entry, modifier: Modifier) -> Text {
  is_clear = modifier.side is none
    and (entry.sides_before.open.is_empty() or not suits_a_side(entry.dish, modifier))
  if is_clear { menu.spell(modifier) } else { tokens.spell_settled(modifier) }
}

// Whether one of the dish's sides allows a modifier that's written like this one of the dish's.
fn suits_a_side(dish: Dish, modifier: Modifier) -> Bool { dish.readings(modifier).size > 1 }
