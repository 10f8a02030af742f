// Compares the tickets with a plain model's, on generated menus. The model writes the menu's file
// and the order line, and calls none of the program's code.
import ./interpret
import ./menu_file
import ./normal_line
import ./tickets

type Station = grill | fryer | pantry

// `nil` is in two choices, and `egg` is both an option and an ingredient.
table Food | code: Str | section: Str {
  fries    | "ff"      | "choice side"
  bread    | "nil"     | "choice side"
  water    | "nil"     | "choice drink"
  lassi    | "las"     | "choice drink"
  noodles  | "egg"     | "choice base"
  rice     | "rice"    | "choice base"
  egg      | "egg"     | "ingredients"
  kale     | "kale"    | "ingredients"
  tofu     | "tofu"    | "ingredients"
}

const ingredients: [Food; 3] = [:egg, :kale, :tofu]

// An optional choice has to be made, and an optional ingredient may be added.
type Offer = standard | optional | absent

data Recipe { station: Station, has_drink: Bool, choices: [Offer; 2], toppings: [Offer; 3] }

// A food with no station is made where its dish is.
data Kitchen { recipes: [Recipe; 2], stations: [Station?; 9] }

fn Recipe.choice_names(self) -> List<Text> {
  [if @has_drink { "drink" } else { "side" }, "base"]
}

fn options(choice: Str) -> List<Food> { Food.all.filter(food => food.section == "choice {choice}") }

fn menu_text(kitchen: Kitchen) -> Text {
  var text = "stations = grill, fryer, pantry\n", section = ""
  for food in Food.all {
    if food.section != section { text.add("[{food.section}]\n") }
    section = food.section
    place = kitchen.stations[Int(food)].map(station => " @ {station.name}") else ""
    text.add("{food.code} = {food.name}{place}\n")
  }

  for number, recipe in kitchen.recipes {
    text.add("[dish d{number}]\nname = dish{number}\nstation = {recipe.station.name}\n")
    var choices = List<Text>()
    for at, name in recipe.choice_names() {
      if recipe.choices[at] is :standard { choices.push("{name} ({options(name)[0].code})") }
      if recipe.choices[at] is :optional { choices.push(name) }
    }

    if not choices.is_empty() { text.add("choose = {choices.join(", ")}\n") }
    for (key, offer) in [("comes with", Offer.standard), ("may add", Offer.optional)] {
      codes = [0, 1, 2].filter(at => recipe.toppings[at] == offer).map(at => ingredients[at].code)
      if not codes.is_empty() { text.add("{key} = {codes.join(" ")}\n") }
    }
  }

  text
}

// One way to have a part of a dish: what the server writes, what the dish's own station is told,
// and what another station has to make for it.
data Way { written: Text, told: Text, is_standard: Bool, errand: (Station, Text)? = none }

fn Way.made_at(self, station: Station?, home: Station, title: Str) -> Way {
  some(other) = station else return self
  if other == home { return self }
  told = if @told.is_empty() { title } else { @told }
  Way { ..self, told: "{told} (from {other.name})", errand: (other, title) }
}

// Each part of the dish, as a list of the ways to have it.
fn parts_of(kitchen: Kitchen, recipe: Recipe) -> List<List<Way>> {
  var parts = List<List<Way>>()
  for at, name in recipe.choice_names() {
    if recipe.choices[at] is :absent { continue }
    has_standard = recipe.choices[at] is :standard
    first = options(name)[0]
    parts.push(options(name).map(food => {
      told = if has_standard and food != first {
        "SUB {food.name} for {first.name}"
      } else {
        copy food.name
      }

      Way { written: food.code, told, is_standard: has_standard and food == first }.made_at(
        kitchen.stations[Int(food)],
        recipe.station,
        food.name,
      )
    }))
  }

  for comes_with in [true, false] {
    for at, food in ingredients {
      if recipe.toppings[at] != if comes_with { Offer.standard } else { Offer.optional } {
        continue
      }

      name = food.name
      station = kitchen.stations[Int(food)]
      told: List<Text> = if comes_with {
        ["NO {name}", "", "EXTRA {name}"]
      } else {
        ["", "ADD {name}", "ADD EXTRA {name}"]
      }

      parts.push([
        Way { written: "-{food.code}", told: told[0], is_standard: not comes_with },
        Way { written: "+{food.code}", told: told[1], is_standard: comes_with }.made_at(
          station, recipe.station, name,
        ),
        Way { written: "++{food.code}", told: told[2], is_standard: false }.made_at(
          station,
          recipe.station,
          "extra {name}",
        ),
      ])
    }
  }

  parts
}

type Few = Int where 1 <= it <= 3
type Pick = Int where 0 <= it <= 2

// What a guest wants. Where there's no pick, it's the same as the rest of the table.
data Guest { picks: [Pick?; 5], kiwi: Bool, soy: Bool }

type Subgroups = List<(Few, Guest)> where it.size <= 4

data Round { is_second_dish: Bool, shared: Guest, rest: Few?, subgroups: Subgroups }

data Meal { dish: Int, ways: List<Way>, kiwi: Bool, soy: Bool }

fn allergy_marks(guest: Guest) -> Text {
  "{if guest.soy { " !soy" } else { "" }}{if guest.kiwi { " !kiwi" } else { "" }}"
}

// Returns the round's shorthand, and adds a meal for each of its plates.
fn serve(kitchen: Kitchen, round: Round, edit meals: List<Meal>) -> Text {
  dish = if round.is_second_dish { 1 } else { 0 }
  parts = parts_of(kitchen, kitchen.recipes[dish])
  rest: Int = round.rest else if round.subgroups.is_empty() { 1 } else { 0 }
  var quantity = rest, marks = allergy_marks(round.shared), usual = List<Way>()

  // With no plate outside the subgroups, they could override a shared modifier on every plate, and
  // the server would be asked. So then nothing is shared but allergies.
  for at, ways in parts {
    standard = ways.first_where(way => way.is_standard) else ways[0]
    way = if rest > 0 and round.shared.picks[at] is some(pick) {
      ways[pick % ways.size]
    } else {
      standard
    }

    if rest > 0 and not way.is_standard { marks.add(" {way.written}") }
    usual.push(way)
  }

  meal = Meal { dish, ways: usual, kiwi: round.shared.kiwi, soy: round.shared.soy }
  meals.grow_by(rest, meal)
  for (count, guest) in round.subgroups {
    var own = Meal { ..meal, kiwi: meal.kiwi or guest.kiwi, soy: meal.soy or guest.soy }
    marks.add(" ({count}{allergy_marks(guest)}")
    for at, ways in parts {
      if guest.picks[at] is some(pick) { own.ways[at] = ways[pick % ways.size] }
      way = own.ways[at]
      if way != usual[at] or (rest == 0 and not way.is_standard) { marks.add(" {way.written}") }
    }

    marks.add(")")
    meals.grow_by(count, own)
    quantity += count
  }

  "{quantity} d{dish}{marks}"
}

// For each kind of plate, its entry at every station that works on it.
fn expected_jobs(kitchen: Kitchen, meals: [Meal]) -> List<Text> {
  var jobs = List<Text>()
  for at, meal in meals {
    if meals[..at].has(meal) { continue }
    count = meals.count(other => other == meal)
    home = kitchen.recipes[meal.dish].station
    kiwi = if meal.kiwi { "/*** ALLERGY: KIWI ***" } else { "" }
    soy = if meal.soy { "/*** ALLERGY: SOY ***" } else { "" }
    var job = ""
    for station in Station.all {
      start = "[{station.name.upper_ascii()}] {count} x"
      errands = meal.ways.filter(way => way.errand?.0 == station).filter_map(way => way.errand?.1)
      if station == home {
        job.add("{start} DISH{meal.dish}{kiwi}{soy}")
        for way in meal.ways {
          if not way.told.is_empty() { job.add("/{way.told}") }
        }
      } else if not errands.is_empty() {
        job.add("{start} {errands.join(" + ").upper_ascii()}{kiwi}{soy}")
        job.add("/for dish{meal.dish} ({home.name})")
      }
    }

    jobs.push(job)
  }

  jobs.sorted()
}

// Matches up the tickets' entries by their letters, as the stations do.
fn printed_jobs(rows: [Text]) -> List<Text> {
  var jobs = Map<Text, Text>(), station = "", letter = ""
  for row in rows {
    if row.starts_with("==") {
      station = row.trim_chars("=").trim()
    } else if row.starts_with(" ") {
      jobs.get_or_insert(letter, "").add("/{row.trim()}")
    } else if row.cut(' ') is (first, some(title)) {
      letter = first
      jobs.get_or_insert(letter, "").add("[{station}] {title.trim()}")
    }
  }

  jobs.values().sorted()
}

type Rounds = List<Round> where it.size <= 12

test "on any menu, the tickets hold exactly the plates that the guests want" (
  kitchen: Kitchen,
  first: Round,
  more: Rounds,
) {
  menu = menu_file.parse(menu_text(kitchen))
  var meals = List<Meal>(), clauses = List<Text>()
  for round in [first].list() + more { clauses.push(serve(kitchen, round, edit meals)) }

  understood = interpret.interpret(menu, clauses.join(", "))
  expect understood.notes == []
  expect printed_jobs(tickets.rows(menu, understood.order)) == expected_jobs(kitchen, meals)
  expect interpret.interpret(menu, normal_line.of_order(menu, understood.order)) == understood
}
