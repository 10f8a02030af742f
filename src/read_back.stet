// The sentence that the server reads back to the table.
import unicode
import ./menu { Dish }
import ./order { Batch, Change, Order, Traits }

const number_words: List<Text> = [
  "one", "two", "three", "four", "five", "six", "seven", "eight", "nine", "ten", "eleven", "twelve",
]

fn in_words(count: Int) -> Text { number_words.get(count - 1) else "{count}" }

pub fn sentence(order: Order) -> Text {
  dishes = order.batches.map(batch => of_batch(batch))
  has_commas = dishes.any(dish => dish.contains(",") or dish.contains(" and "))
  text = if has_commas { listed(dishes, "; ", "; and ") } else { listed(dishes) }
  initial = text.first_chars(1)
  "{unicode.upper(initial)}{text[initial.size..]}."
}

fn listed(parts: [Text], between: Str = ", ", before_last: Str = " and ") -> Text {
  if parts.size <= 1 { return parts.join("") }
  "{parts[..parts.size - 1].join(between)}{before_last}{parts[parts.size - 1]}"
}

fn of_batch(batch: Batch) -> Text {
  (shared, variants) = batch.outline()
  quantity = batch.quantity()
  name = if quantity == 1 { batch.dish.name } else { batch.dish.plural }
  var text = "{in_words(quantity)} {name}{of_traits(batch.dish, shared)}"
  for at, variant in variants {
    count = in_words(variant.count)
    text.add(if at == 0 { ", {count} of them" } else { ", another {count}" })
    text.add(of_traits(batch.dish, variant.traits))
  }

  text
}

// As in " medium rare on rye with cheese and no onion".
fn of_traits(dish: Dish, traits: Traits) -> Text {
  var text = "", with_parts = List<Text>()
  for change in traits.changes {
    setting = change.setting
    if setting.modifier.action is not :choose or setting.lead == "with" {
      with_parts.push(phrase(dish, change))
    } else if setting.lead.is_empty() {
      text.add(" {phrase(dish, change)}")
    } else {
      text.add(" {setting.lead} {phrase(dish, change)}")
    }
  }

  // What's added comes before what's left off, or "no onion and cheese" would sound like neither.
  // It goes by the words, since an option may be called "no side".
  with_parts.sort_by(part => unicode.lower(part).starts_with("no "))
  if not with_parts.is_empty() { text.add(" with {listed(with_parts)}") }
  if not traits.allergies.is_empty() { text.add(" (allergy to {listed(traits.allergies)})") }
  text
}

fn phrase(dish: Dish, change: Change) -> Text {
  Change { setting, of_side } = change
  var name = copy setting.name
  if not of_side.is_empty() {
    name.add(" ({of_traits(dish, Traits { changes: of_side, allergies: [] }).trim()})")
  }

  match setting.modifier.action {
    :remove => "no {name}"
    :extra => "extra {name}"
    :choose if dish.replaced_by(setting) is some(standard) and standard != setting =>
      "{name} instead of {standard.name}"
    :add | :choose => name
  }
}
