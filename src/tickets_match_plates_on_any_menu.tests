// Compares the tickets with a plain model's, on generated menus. The model writes the menu's file
// and the order line, and calls none of the program's code.
import ./interpret
import ./menu_file
import ./normal_line
import ./order_line { OrderLine }
import ./tickets

type Station = grill | fryer | pantry

// `nil` is in two choices, and `egg` is both an option and an ingredient.
table Food | code: Str | section: Str {
  fries    | "ff"      | "choice side"
  bread    | "nil"     | "choice side"
  water    | "nil"     | "choice drink"
  lassi    | "las"     | "choice drink"
  noodles  | "egg"     | "choice base"
  rice     | "rice"    | "choice base"
  mild     | "mild"    | "choice sauce"
  hot      | "hot"     | "choice sauce"
  egg      | "egg"     | "ingredients"
  kale     | "kale"    | "ingredients"
  tofu     | "tofu"    | "ingredients"
}

const ingredients: [Food; 3] = [:egg, :kale, :tofu]

// An optional choice has to be made, and an optional ingredient may be added.
type Offer = standard | optional | absent

data Recipe { station: Station, has_drink: Bool, choices: [Offer; 2], toppings: [Offer; 3] }

// These options are sides if they have a recipe.
const side_foods: [Food; 3] = [:fries, :noodles, :rice]

data SideRecipe { sauce: Offer, toppings: [Offer; 3] }

data Kitchen {
  recipes: [Recipe; 2],
  sides: [SideRecipe?; 3],
  stations: [Station?; 11],  // A food with none is made where its dish or side is.
  kept_ready: [Bool; 8],     // For the options, which are the first foods.
}

fn Kitchen.keeps_ready(self, food: Food) -> Bool { @kept_ready.get(Int(food)) == true }

fn Kitchen.side(self, food: Food) -> SideRecipe? { @sides[try side_foods.find(food)] }

fn Recipe.named_choices(self) -> List<(Text, Offer)> {
  [(if @has_drink { "drink" } else { "side" }, @choices[0]), ("base", @choices[1])]
}

fn options(choice: Str) -> List<Food> { Food.all.filter(food => food.section == "choice {choice}") }

fn menu_text(kitchen: Kitchen) -> Text {
  var text = "stations = grill, fryer, pantry\n", section = ""
  for food in Food.all {
    if food.section != section {
      text.add("[{food.section}]\n")
      ready = Food.all.filter(other => other.section == food.section and kitchen.keeps_ready(other))
      codes = ready.map(other => copy other.code)
      if not codes.is_empty() { text.add("kept ready = {codes.join(" ")}\n") }
    }

    section = food.section
    place = kitchen.stations[Int(food)].map(station => " @ {station.name}") else ""
    text.add("{food.code} = {food.name}{place}\n")
  }

  for number, recipe in kitchen.recipes {
    text.add("[dish d{number}]\nname = dish{number}\nstation = {recipe.station.name}\n")
    text.add(parts_text(recipe.named_choices(), recipe.toppings))
  }

  for food in side_foods {
    side = kitchen.side(food) else continue
    text.add("[{food.section.replace("choice", "option")} {food.code}]\n")
    text.add(parts_text([("sauce", side.sauce)], side.toppings))
  }

  text
}

fn parts_text(named_choices: [(Text, Offer)], toppings: [Offer; 3]) -> Text {
  var text = "", choices = List<Text>()
  for (name, offer) in named_choices {
    if offer is :standard { choices.push("{name} ({options(name)[0].code})") }
    if offer is :optional { choices.push(name) }
  }

  if not choices.is_empty() { text.add("choose = {choices.join(", ")}\n") }
  for (key, offer) in [("comes with", Offer.standard), ("may add", Offer.optional)] {
    codes = [0, 1, 2].filter(at => toppings[at] == offer).map(at => ingredients[at].code)
    if not codes.is_empty() { text.add("{key} = {codes.join(" ")}\n") }
  }

  text
}

// One way to have a part of a dish or a side: what the server writes, what its own station is told,
// and what another station has to make for it.
data Way {
  written: Text,
  told: Text,
  is_standard: Bool,
  is_kept_ready: Bool = false,
  errand: (Station, Text)? = none,
  side: Side? = none,
}

// It has a way for each of its parts.
data Side { name: Text, station: Station, parts: List<List<Way>>, ways: List<Way> }

fn Way.made_at(self, station: Station?, home: Station, title: Str) -> Way {
  some(other) = station else return self
  if other == home { return self }
  told = if @told.is_empty() { title } else { @told }
  Way { ..self, told: "{told} (from {other.name})", errand: (other, title) }
}

fn usual_way(ways: [Way]) -> Way { ways.first_where(way => way.is_standard) else ways[0] }

fn side_for(kitchen: Kitchen, food: Food, home: Station) -> Side? {
  recipe = try kitchen.side(food)
  station = kitchen.stations[Int(food)] else home
  parts = parts_of(kitchen, station, [("sauce", recipe.sauce)], recipe.toppings)
  Side { name: food.name, station, parts, ways: parts.map(ways => usual_way(ways)) }
}

// Each part of a dish or a side, as a list of the ways to have it.
fn parts_of(
  kitchen: Kitchen,
  home: Station,
  choices: [(Text, Offer)],
  toppings: [Offer; 3],
) -> List<List<Way>> {
  var parts = List<List<Way>>()
  for (name, offer) in choices {
    if offer is :absent { continue }
    has_standard = offer is :standard
    first = options(name)[0]
    parts.push(options(name).map(food => {
      told = if has_standard and food != first {
        "SUB {food.name} for {first.name}"
      } else {
        copy food.name
      }

      is_standard = has_standard and food == first
      way = Way {
        written: food.code,
        told,
        is_standard,
        is_kept_ready: kitchen.keeps_ready(food),
        side: side_for(kitchen, food, home),
      }

      way.made_at(kitchen.stations[Int(food)], home, food.name)
    }))
  }

  for comes_with in [true, false] {
    for at, food in ingredients {
      if toppings[at] != if comes_with { Offer.standard } else { Offer.optional } { continue }

      name = food.name
      station = kitchen.stations[Int(food)]
      told: List<Text> = if comes_with {
        ["NO {name}", "", "EXTRA {name}"]
      } else {
        ["", "ADD {name}", "ADD EXTRA {name}"]
      }

      parts.push([
        Way { written: "-{food.code}", told: told[0], is_standard: not comes_with },
        Way { written: "+{food.code}", told: told[1], is_standard: comes_with }.made_at(
          station, home, name,
        ),
        Way { written: "++{food.code}", told: told[2], is_standard: false }.made_at(
          station,
          home,
          "extra {name}",
        ),
      ])
    }
  }

  parts
}

type Few = Int where 1 <= it <= 3
type Pick = Int where 0 <= it <= 2

// What a guest wants. Where there's no pick, it's the same as the rest of the table.
data Guest { picks: [Pick?; 5], side_picks: [[Pick?; 4]; 2], kiwi: Bool, soy: Bool }

type Subgroups = List<(Few, Guest)> where it.size <= 4

data Round { is_second_dish: Bool, shared: Guest, rest: Few?, subgroups: Subgroups }

data Meal { dish: Int, ways: List<Way>, kiwi: Bool, soy: Bool }

fn allergy_marks(guest: Guest) -> Text {
  "{if guest.soy { " !soy" } else { "" }}{if guest.kiwi { " !kiwi" } else { "" }}"
}

// The guest's way to have the part at this position, and what to write for it. A subgroup's guest
// starts from what's `shared`.
fn choose(ways: [Way], at: Int, guest: Guest, shared: Way?) -> (Way, Text) {
  var way = shared else usual_way(ways)
  var is_new = shared is none and not way.is_standard
  var is_inherited = shared is not none
  if guest.picks[at] is some(pick) and ways[pick % ways.size].written != way.written {
    way = ways[pick % ways.size]
    is_new = true
    is_inherited = false
  }

  var inside = ""
  if edit way.side is some(side) {
    for part, own_ways in side.parts {
      before = side.ways[part]
      if guest.side_picks[at][part] is some(pick) {
        side.ways[part] = own_ways[pick % own_ways.size]
      }

      own = side.ways[part]
      if own != before or not (is_inherited or own.is_standard) { inside.add(" {own.written}") }
    }
  }

  if not is_new and inside.is_empty() { return (way, "") }
  (way, if way.side is none { " {way.written}" } else { " {way.written} [{inside}]" })
}

// Returns the round's shorthand, and adds a meal for each of its plates.
fn serve(kitchen: Kitchen, round: Round, edit meals: List<Meal>) -> Text {
  dish = if round.is_second_dish { 1 } else { 0 }
  recipe = kitchen.recipes[dish]
  parts = parts_of(kitchen, recipe.station, recipe.named_choices(), recipe.toppings)
  rest: Int = round.rest else if round.subgroups.is_empty() { 1 } else { 0 }
  var quantity = rest, marks = allergy_marks(round.shared), usual = List<Way>()

  // With no plate outside the subgroups, they could override a shared modifier on every plate, and
  // the server would be asked. So then nothing is shared but allergies.
  for at, ways in parts {
    if rest == 0 { break }
    (way, written) = choose(ways, at, round.shared, none)
    marks.add(written)
    usual.push(way)
  }

  meal = Meal { dish, ways: usual, kiwi: round.shared.kiwi, soy: round.shared.soy }
  meals.grow_by(rest, meal)
  for (count, guest) in round.subgroups {
    var own = Meal { dish, ways: [], kiwi: meal.kiwi or guest.kiwi, soy: meal.soy or guest.soy }
    marks.add(" ({count}{allergy_marks(guest)}")
    for at, ways in parts {
      (way, written) = choose(ways, at, guest, usual.get(at))
      marks.add(written)
      own.ways.push(way)
    }

    marks.add(")")
    meals.grow_by(count, own)
    quantity += count
  }

  "{quantity} d{dish}{marks}"
}

fn Way.side_rows(self) -> Text {
  side = @side else return ""
  side.ways.filter(way => not way.told.is_empty()).map(way => "/{side.name}: {way.told}").join("")
}

// A part that's named in the first row of an entry.
data Errand { title: Text, is_ready: Bool }

fn Way.errands(self, station: Station) -> List<Errand> {
  var errands = List<Errand>()
  if @errand is some((maker, title)) and maker == station {
    is_as_it_comes = @side?.ways.all(way => way.is_standard) else true
    errands.push(Errand { title, is_ready: @is_kept_ready and is_as_it_comes })
  }

  side = @side else return errands
  for errand in side.ways.flat_map(way => way.errands(station)) {
    errands.push(Errand { ..errand, title: "{errand.title} for {side.name}" })
  }

  errands
}

// For each kind of plate, its entry at every station that has something to make for it, or that has
// a part of it ready and must hear of an allergy.
fn expected_jobs(kitchen: Kitchen, meals: [Meal]) -> List<Text> {
  var jobs = List<Text>()
  for at, meal in meals {
    if meals[..at].has(meal) { continue }
    count = meals.count(other => other == meal)
    home = kitchen.recipes[meal.dish].station
    kiwi = if meal.kiwi { "/*** ALLERGY: KIWI ***" } else { "" }
    soy = if meal.soy { "/*** ALLERGY: SOY ***" } else { "" }
    var job = ""
    for station in Station.all {
      start = "[{station.name.upper_ascii()}] {count} x"
      errands = meal.ways.flat_map(way => way.errands(station))
      if station == home {
        job.add("{start} DISH{meal.dish}{kiwi}{soy}")
        for way in meal.ways {
          if not way.told.is_empty() { job.add("/{way.told}") }
          job.add(way.side_rows())
        }
      } else if errands.any(errand => not errand.is_ready or meal.kiwi or meal.soy) {
        titles = errands.map(errand => errand.title)
        job.add("{start} {titles.join(" + ").upper_ascii()}{kiwi}{soy}")
        for way in meal.ways {
          if way.side?.station == station { job.add(way.side_rows()) }
        }

        job.add("/for dish{meal.dish} ({home.name})")
      }
    }

    jobs.push(job)
  }

  jobs.sorted()
}

// Matches up the tickets' entries by their letters, as the stations do.
fn printed_jobs(rows: [Text]) -> List<Text> {
  var jobs = Map<Text, Text>(), station = "", letter = ""
  for row in rows {
    if row.starts_with("==") {
      station = row.trim_chars("=").trim()
    } else if row.starts_with(" ") {
      jobs.get_or_insert(letter, "").add("/{row.trim()}")
    } else if row.cut(' ') is (first, some(title)) {
      letter = first
      jobs.get_or_insert(letter, "").add("[{station}] {title.trim()}")
    }
  }

  jobs.values().sorted()
}

type Rounds = List<Round> where it.size <= 12

test "on any menu, the tickets hold exactly the plates that the guests want" (
  kitchen: Kitchen,
  first: Round,
  more: Rounds,
) {
  menu = menu_file.parse(menu_text(kitchen))
  var meals = List<Meal>(), clauses = List<Text>()
  for round in [first].list() + more { clauses.push(serve(kitchen, round, edit meals)) }

  understood = interpret.interpret(menu, OrderLine(clauses.join(", ")))
  expect understood.notes == []
  expect printed_jobs(tickets.rows(menu, understood.order)) == expected_jobs(kitchen, meals)
  normalized = OrderLine(normal_line.of_order(menu, understood.order))
  expect interpret.interpret(menu, normalized) == understood
}
