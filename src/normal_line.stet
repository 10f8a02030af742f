// Writes an order back as shorthand, in the one spelling that all ways of typing it come to.
import ./menu { Dish, Menu, Modifier }
import ./order { Batch, Change, Order, Traits }

pub fn of_order(menu: Menu, order: Order) -> Text {
  dishes = order.batches.map(batch => of_batch(menu, batch)).join(", ")
  if order.table_name is some(name) { "#{name} {dishes}" } else { dishes }
}

fn of_batch(menu: Menu, batch: Batch) -> Text {
  (shared, variants) = batch.outline()
  var groups = "", in_groups = List<Modifier>()
  for variant in variants {
    (text, bare) = of_traits(menu, batch.dish, variant.traits, later: [])
    groups.add(" ({variant.count}{text})")
    in_groups.append(bare)
  }

  (text, _) = of_traits(menu, batch.dish, shared, later: in_groups)
  "{batch.quantity()} {batch.dish.code}{text}{groups}"
}

// It works backward, since a side needs empty brackets if it could take a `later` modifier. Also
// returns the modifiers that an earlier side might take, which are those with no brackets.
fn of_traits(
  menu: Menu,
  dish: Dish,
  traits: Traits,
  take later: List<Modifier>,
) -> (Text, List<Modifier>) {
  var words = List<Text>()
  for change in reverse traits.changes {
    modifier = change.setting.modifier
    needs_brackets = not change.of_side.is_empty()
      or (dish.is_side(modifier)
        and later.any(other => dish.takes(Modifier { ..other, side: modifier.code })))
    if needs_brackets {
      inside = change.of_side.map(part => spell(menu, dish, part)).join(" ")
      words.push(" {spell(menu, dish, change)} [{inside}]")
    } else {
      words.push(" {spell(menu, dish, change)}")
      later.push(modifier)
    }
  }

  words.reverse()
  for allergy in traits.allergies { words.push(" {menu.spell_allergy(allergy)}") }
  (words.join(""), later)
}

fn spell(menu: Menu, dish: Dish, change: Change) -> Text {
  modifier = change.setting.modifier
  if dish.replaced_by(change.setting) is none {
    menu.spell(modifier)
  } else {
    "sub {modifier.code}"
  }
}
