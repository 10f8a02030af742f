// Writes an order back as shorthand, in the one spelling that all ways of typing it come to.
import ./menu { Dish, Menu }
import ./order { Batch, Order, Traits }

pub fn of_order(menu: Menu, order: Order) -> Text {
  dishes = order.batches.map(batch => of_batch(menu, batch)).join(", ")
  if order.table_name is some(name) { "#{name} {dishes}" } else { dishes }
}

fn of_batch(menu: Menu, batch: Batch) -> Text {
  (shared, variants) = batch.outline()
  var line = "{batch.quantity()} {batch.dish.code}{of_traits(menu, batch.dish, shared)}"
  for variant in variants {
    line.add(" ({variant.count}{of_traits(menu, batch.dish, variant.traits)})")
  }

  line
}

fn of_traits(menu: Menu, dish: Dish, traits: Traits) -> Text {
  var text = ""
  for setting in traits.settings {
    modifier = setting.modifier
    text.add(
      if dish.replaced_by(setting) is none {
        " {menu.spell(modifier)}"
      } else {
        " sub {modifier.code}"
      }
    )
  }

  for allergy in traits.allergies { text.add(" {menu.spell_allergy(allergy)}") }
  text
}
