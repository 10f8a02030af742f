// Compares the tickets with a plain model's. The model knows the sample menu by heart, and calls
// none of the program's code.
import ./normal_line
import ./samples
import ./tickets

table Temperature | code: Str | words: Str {
  rare            | "r"       | "rare"
  well_done       | "wd"      | "well done"
}

// The brackets say that the onion after a salad is the burger's.
table Side | code: Str    | station: Str | on_grill: Str                       | rows: Str {
  fries    | "sub ff"     | "FRYER"      | "fries (from Fryer)"                | ""
  salad    | "sub sal []" | "PANTRY"     | "SUB salad for fries (from Pantry)" | "/salad: vinaigrette"
}

table Amount | sign: Str | onion: Str    | cheese: Str {
  without    | "-"       | "NO onion"    | ""
  regular    | "+"       | ""            | "ADD cheese"
  extra      | "++"      | "EXTRA onion" | "ADD EXTRA cheese"
}

data Burger {
  temperature: Temperature,
  side: Side,
  onion: Amount,
  cheese: Amount,
  kiwi: Bool,
  nuts: Bool,
}

type Few = Int where 1 <= it <= 3

// The subgroups are given as the burgers that the guests want. The line says only how they differ.
data Round { shared: Burger, rest: Few, subgroups: List<(Few, Burger)> }

fn differences(burger: Burger, from: Burger, needs_temperature: Bool) -> Text {
  var text = ""
  if burger.nuts { text.add(" !nut") }
  if burger.cheese != from.cheese { text.add(" {burger.cheese.sign}ch") }
  if burger.side != from.side { text.add(" {burger.side.code}") }
  if needs_temperature or burger.temperature != from.temperature {
    text.add(" {burger.temperature.code}")
  }

  if burger.onion != from.onion { text.add(" {burger.onion.sign}on") }
  if burger.kiwi { text.add(" !kiwi") }
  text
}

fn written(round: Round) -> Text {
  as_it_comes = Burger { ..round.shared, side: :fries, onion: :regular, cheese: :without }
  quantity = round.rest + round.subgroups.sum(((count, _)) => Int(count))
  groups =
    round.subgroups.map(((count, burger)) => " ({count}{differences(burger, round.shared, false)})")
  "{quantity} bgr{differences(round.shared, as_it_comes, true)}{groups.join("")}"
}

// One item for each plate. An allergy outside the parentheses holds for all of them.
fn plates_of(round: Round) -> List<Burger> {
  var all = List.filled(round.rest, round.shared)
  for (count, burger) in round.subgroups {
    all.grow_by(count, Burger {
      ..burger,
      kiwi: burger.kiwi or round.shared.kiwi,
      nuts: burger.nuts or round.shared.nuts,
    })
  }

  all
}

fn expected_entries(burgers: [Burger]) -> List<Text> {
  var entries = List<Text>()
  for at, burger in burgers {
    if burgers[..at].has(burger) { continue }
    count = burgers.count(other => other == burger)
    kiwi = if burger.kiwi { "/*** ALLERGY: KIWI ***" } else { "" }
    nuts = if burger.nuts { "/*** ALLERGY: NUTS ***" } else { "" }
    details = [
      copy burger.temperature.words,
      "{burger.side.on_grill}{burger.side.rows}",
      burger.onion.onion,
      burger.cheese.cheese,
    ].filter(detail => not detail.is_empty())
    entries.push("GRILL {count} x BURGER{kiwi}{nuts}/{details.join("/")}")
    entries.push(
      "{burger.side.station} {count} x {burger.side.name.upper_ascii()}{kiwi}{nuts}{burger.side.rows}/for burger (Grill)"
    )
  }

  entries.sorted()
}

// Each entry of each ticket on one line, with its station in place of its letter.
fn printed_entries(rows: [Text]) -> List<Text> {
  var entries = List<Text>(), station = ""
  for row in rows {
    if row.starts_with("==") {
      station = row.trim_chars("=").trim()
    } else if row.starts_with(" ") {
      entries[entries.size - 1].add("/{row.trim()}")
    } else if row.cut(' ') is (_, some(title)) {
      entries.push("{station} {title.trim()}")
    }
  }

  entries.sorted()
}

test "on the sample menu, the tickets hold exactly the plates that the guests want" (
  first: Round,
  more: List<Round>,
) {
  rounds = [first].list() + more
  order = samples.order_of(rounds.map(round => written(round)).join(", "))
  expect printed_entries(tickets.rows(samples.diner(), order))
    == expected_entries(rounds.flat_map(round => plates_of(round)))
  expect samples.order_of(normal_line.of_order(samples.diner(), order)) == order
}
