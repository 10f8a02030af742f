import ./menu { Modifier }
import ./plates { Count, Wishes }
import ./samples

fn item(quantity: Count, code: Str, options: [Text] = []) -> Item {
  modifiers = options.map(option => Modifier { action: :choose, code: option })
  Item { dish: samples.dish(code), quantity, shared: Wishes { modifiers } }
}

test "an order comes out the same whichever way round it's written" {
  items = [
    item(1, "cola"),
    item(1, "bgr", ["mr", "sal"]),
    item(1, "bgr", ["wd"]),
    item(2, "bgr", ["wd", "ff"]),
  ]
  batches = gather(samples.diner(), items) else []
  expect batches.map(batch => (batch.dish.code, batch.quantity())) == [("bgr", 4), ("cola", 1)]
  expect batches[0].portions.map(portion => {
    "{portion.count} {batches[0].changes(portion.plate).map(change => change.setting.name).join(", ")}"
  }) == ["3 well done", "1 medium rare, salad"]

  expect gather(samples.diner(), items.reversed()) == batches
}

test "one unfinished dish holds back the whole order" {
  expect gather(samples.diner(), [item(1, "cola"), item(1, "bgr")]) is none
}
