import ./menu { Action, Modifier }
import ./menu_file
import ./order as orders
import ./plates { Count, Item, Wishes }
import ./samples

fn item(quantity: Count, code: Str, wanted: [(Action, Str)], allergies: List<Text> = []) -> Item {
  modifiers = wanted.map(((action, name)) => Modifier { action, code: name })
  Item { dish: samples.dish(code), quantity, shared: Wishes { modifiers, allergies } }
}

fn printed(items: [Item], table_name: Text? = none) -> Text {
  diner = samples.diner()
  batches = orders.gather(diner, items) else panic("the items are complete")
  rows(diner, Order { table_name, batches }).join("\n")
}

test "each station gets its part of a plate, with the plate's allergies" {
  expect printed([
    item(2, "bgr", [(:choose, "mr"), (:remove, "on"), (:extra, "pk"), (:extra, "bac")]),
    item(1, "bgr", [(:choose, "wd"), (:choose, "sal"), (:add, "ch")], ["nuts", "egg"]),
  ]) == """
    == GRILL =======================
    A  2 x BURGER
         medium rare
         fries (from Fryer)
         NO onion
         EXTRA pickles
         ADD EXTRA bacon
    B  1 x BURGER
         *** ALLERGY: EGG ***
         *** ALLERGY: NUTS ***
         well done
         SUB salad for fries (from Pantry)
         salad: vinaigrette
         ADD cheese

    == FRYER =======================
    A  2 x FRIES
         for burger (Grill)

    == PANTRY ======================
    B  1 x SALAD
         *** ALLERGY: EGG ***
         *** ALLERGY: NUTS ***
         salad: vinaigrette
         for burger (Grill)

    """
}

test "an ingredient brings in its own station only when it's on the plate" {
  expect printed([item(1, "cae", [(:extra, "chk")], ["dairy"]), item(3, "cae", [])], "12") == """
    == GRILL / TABLE 12 ============
    B  1 x EXTRA GRILLED CHICKEN
         *** ALLERGY: DAIRY ***
         for Caesar salad (Pantry)

    == PANTRY / TABLE 12 ===========
    A  3 x CAESAR SALAD
    B  1 x CAESAR SALAD
         *** ALLERGY: DAIRY ***
         ADD EXTRA grilled chicken (from Grill)

    """
}

fn at_bistro(line: Str) -> Text {
  bistro = samples.bistro()
  rows(bistro, samples.order_of(line, bistro)).join("\n")
}

test "a standard ingredient goes to its station, and a station's parts share an entry" {
  expect at_bistro("3 bowl !nut (1 -chk sub egg) (1 ++chk +egg +on !kiwi)") == """
    == PANTRY ======================
    A  1 x BOWL
         *** ALLERGY: KIWI ***
         *** ALLERGY: NUTS ***
         regular
         fries (from Fryer)
         EXTRA grilled chicken (from Grill)
         ADD fried egg (from Grill)
         ADD crispy onions (from Fryer)
    B  1 x BOWL
         *** ALLERGY: NUTS ***
         regular
         fries (from Fryer)
         grilled chicken (from Grill)
    C  1 x BOWL
         *** ALLERGY: NUTS ***
         regular
         SUB egg salad for fries
         NO grilled chicken

    == FRYER =======================
    A  1 x FRIES + CRISPY ONIONS
         *** ALLERGY: KIWI ***
         *** ALLERGY: NUTS ***
         for bowl (Pantry)
    B  1 x FRIES
         *** ALLERGY: NUTS ***
         for bowl (Pantry)

    == GRILL =======================
    A  1 x EXTRA GRILLED CHICKEN + FRIED EGG
         *** ALLERGY: KIWI ***
         *** ALLERGY: NUTS ***
         for bowl (Pantry)
    B  1 x GRILLED CHICKEN
         *** ALLERGY: NUTS ***
         for bowl (Pantry)

    """
}

test "a side's rows go to its station and the dish's, and a third station gets just its part" {
  tavern = samples.tavern()
  order = samples.order_of("2 bgr mr -on (1 sal [++bac -tom vin] !nut) (1 ff [+gravy])", tavern)
  expect rows(tavern, order).join("\n") == """
    == GRILL =======================
    A  1 x BURGER
         medium rare
         fries (from Fryer)
         fries: ADD gravy
         NO onion
    B  1 x BURGER
         *** ALLERGY: NUTS ***
         medium rare
         SUB salad for fries (from Pantry)
         salad: vinaigrette
         salad: NO tomato
         salad: ADD EXTRA bacon (from Fryer)
         NO onion

    == FRYER =======================
    A  1 x FRIES
         fries: ADD gravy
         for burger (Grill)
    B  1 x EXTRA BACON FOR SALAD
         *** ALLERGY: NUTS ***
         for burger (Grill)

    == PANTRY ======================
    B  1 x SALAD
         *** ALLERGY: NUTS ***
         salad: vinaigrette
         salad: NO tomato
         salad: ADD EXTRA bacon (from Fryer)
         for burger (Grill)

    """
}

test "a plate with an allergy has all of its entries, even for what's kept ready" {
  canteen = menu_file.parse(samples.canteen_file)
  order = samples.order_of("3 bgr mr (1 !nut) (1 sub ff [aioli] !egg)", canteen)
  expect rows(canteen, order).join("\n") == """
    == GRILL =======================
    A  1 x BURGER
         medium rare
         fries (from Fryer)
         fries: ketchup
    B  1 x BURGER
         *** ALLERGY: EGG ***
         medium rare
         fries (from Fryer)
         fries: SUB aioli for ketchup (from Pantry)
    C  1 x BURGER
         *** ALLERGY: NUT ***
         medium rare
         fries (from Fryer)
         fries: ketchup

    == FRYER =======================
    B  1 x FRIES
         *** ALLERGY: EGG ***
         fries: SUB aioli for ketchup (from Pantry)
         for burger (Grill)
    C  1 x FRIES
         *** ALLERGY: NUT ***
         fries: ketchup
         for burger (Grill)

    == PANTRY ======================
    B  1 x AIOLI FOR FRIES
         *** ALLERGY: EGG ***
         for burger (Grill)

    """
}

test "the diner has coleslaw ready, and makes its fries to order" {
  expect rows(samples.diner(), samples.order_of("3 bgr mr (1 sub slaw)")).join("\n") == """
    == GRILL =======================
    A  2 x BURGER
         medium rare
         fries (from Fryer)
    B  1 x BURGER
         medium rare
         SUB coleslaw for fries (from Pantry)

    == FRYER =======================
    A  2 x FRIES
         for burger (Grill)

    """
}

// The first rows of the entries, and the stations' headings.
fn titles(menu_text: Str, line: Str) -> List<Text> {
  menu = menu_file.parse(menu_text)
  rows(menu, samples.order_of(line, menu))
    .filter(row => not row.is_empty() and not row.starts_with(" "))
    .map(row => copy row.trim_chars("=").trim())
}

test "a side is made to order for a dip that its own station has ready" {
  expect titles(samples.canteen_file.replace("aioli @ Pantry", "aioli"), "bgr mr sub ff [aioli]")
    == ["GRILL", "A  1 x BURGER", "FRYER", "A  1 x FRIES"]
}

test "a dip that's kept ready isn't taken for the side that has the same code" {
  menu_text = samples.canteen_file.replace("aioli =", "pot =").replace("= aioli\n", "= pot\n")
  expect titles(menu_text, "bgr mr sub ff [pot]")
    == ["GRILL", "A  1 x BURGER", "FRYER", "A  1 x FRIES"]
}

expect [0, 25, 26, 701, 702].map(index => letter(index)) == ["A", "Z", "AA", "ZZ", "AAA"]
