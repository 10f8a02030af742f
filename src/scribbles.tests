// Careless lines, with random answers to whatever is asked.
import random
import unicode
import ./draft
import ./interpret
import ./menu { Menu }
import ./normal_line
import ./order_line { OrderLine }
import ./question { Answer }
import ./read_back
import ./samples
import ./tickets

// A menu, and what a server might type there.
data Restaurant { menu: Menu, dishes: List<Text>, marks: List<Text> }

fn diner() -> Restaurant {
  Restaurant {
    menu: samples.diner(),
    dishes: ["bgr", "3 bgr", "2 stk", "club", "2 cae", "sal", "ff", "cola", "2 brg"],
    marks: [
      "mr", "wd", "rye", "sub sal", "sub ff", "ff", "-on", "+on", "++on", "+ch", "-ch", "-tom",
      "-bac", "+chk", "!nut", "!kiwi", "!\"sea bass\"", "on", "xyz", "ranch", "-crou",
      "sal [ranch !nut]",
    ],
  }
}

fn inn() -> Restaurant {
  Restaurant {
    menu: samples.inn(),
    dishes: ["stk", "3 stk", "2 stk", "club", "2 club", "chili", "sal", "2 sal"],
    marks: [
      "ff",
      "pot",
      "nil",
      "soup",
      "sub sal",
      "sal",
      "ranch",
      "vin",
      "chili",
      "btr",
      "+ch",
      "-ch",
      "++ch",
      "+on",
      "-on",
      "++on",
      "+bac",
      "-bac",
      "+chk",
      "ff []",
      "ff [+ch]",
      "pot [chili, !kiwi -on]",
      "sal [nil !nut]",
      "sal [+on]",
      "!nut",
      "xyz",
    ],
  }
}

fn bistro() -> Restaurant {
  Restaurant {
    menu: samples.bistro(),
    dishes: ["bowl", "3 bowl", "stk", "2 stk", "egg", "2 egg", "ff", "2 ff", "2 bwl"],
    marks: [
      "m", "r", "lg", "egg", "sub egg", "+egg", "++egg", "ff", "sub ff", "-chk", "+chk", "++chk",
      "-on", "+on", "-nut", "!nut", "!kiwi", "!\"sea bass\"", "xyz",
    ],
  }
}

const signs: List<Text> = ["(", ")", "[", "]", "2", "#4", "#5", "-", "!", "é"]

type Piece = dish(u8) | mark(u8) | group(count: u8, u8, u8) | comma

fn pick(words: [Text], at: u8) -> Text { words[Int(at) % words.size] }

fn written(restaurant: Restaurant, piece: Piece) -> Text {
  Restaurant { dishes, marks, .. } = restaurant
  match piece {
    :dish(at) => pick(dishes, at)
    :mark(at) => pick(marks, at)
    :group(count, a, b) => "({pick(["1", "2", ""], count)} {pick(marks, a)} {pick(marks, b)})"
    :comma => ","
  }
}

// Each as it's typed, without its sign, and by its name.
const watched: [(Str, Str, Str); 3] = [
  ("!nut", "nut", "nuts"),
  ("!kiwi", "kiwi", "kiwi"),
  ("!\"sea bass\"", "sea bass", "sea bass"),
]

data Allergy { words: Text, name: Text }

// If the answer adds a word to one of the allergies, the kitchen has to hear the longer one.
fn lengthen(edit allergies: List<Allergy>, answer: Answer) {
  joined = answer.label.strip_prefix("One allergy, to ") else return
  (start, _) = joined.cut_last(' ')
  if allergies.find_where(allergy => allergy.words == start) is some(at) {
    _ = allergies.remove(at)
  }

  allergies.push(Allergy { words: joined, name: joined })
}

// How many plates of each dish the line has. It has none while it can't be read.
fn quantities(menu: Menu, line: OrderLine) -> Map<Text, Int> {
  var found = Map<Text, Int>()
  parsed = draft.parse(menu, line) catch _ { return found }
  for entry in parsed.entries { found.get_or_insert(entry.dish.code, 0) += entry.quantity }
  found
}

// Answers until the line is understood, or has to be typed again.
fn check(menu: Menu, typed: Str, seed: u64) {
  var line = OrderLine(typed), rng = random.new(seed)
  var allergies = watched.flat_map(((code, words, name)) => List.filled(typed.count(code), Allergy {
    words,
    name,
  }))

  var ordered = Map<Text, Int>()
  for _ in 0..20 * typed.size + 1 {
    now = quantities(menu, line)
    if not now.is_empty() {
      for code, quantity in ordered { expect (now.get(code) else 0) >= quantity }
      ordered = now
    }

    understood = interpret.interpret(menu, line) catch unclear {
      for question in unclear.questions { expect question.rows(line.text).size >= 3 }
      answer = rng.choice(unclear.questions[0].answers) else return
      line = line.after(answer)
      lengthen(edit allergies, answer)
      continue
    }

    rows = tickets.rows(menu, understood.order)
    sentence = read_back.sentence(understood.order)
    names = allergies.map(allergy => copy allergy.name)
    for name in names + watched.map(allergy => copy allergy.2) {
      expect names.has(name) == rows.has("     *** ALLERGY: {unicode.upper(name)} ***")
      expect names.any(other => other.contains(name)) == sentence.contains(name)
    }

    again = interpret.interpret(menu, OrderLine(normal_line.of_order(menu, understood.order)))
    expect again == interpret.Understood { order: understood.order, notes: [] }
    return
  }

  panic("the questions never end")
}

fn check_pieces(restaurant: Restaurant, first: u8, pieces: [Piece], seed: u64) {
  rest = pieces.map(piece => written(restaurant, piece)).join(" ")
  check(restaurant.menu, "{pick(restaurant.dishes, first)} {rest}", seed)
}

fn check_words(restaurant: Restaurant, picks: [u8], seed: u64) {
  words = restaurant.dishes + restaurant.marks + signs
  check(restaurant.menu, picks.map(at => pick(words, at)).join(" "), seed)
}

// Each answer has the whole line read again, so hundreds of unfinished dishes would take minutes
// here. test/run.sh tries such a line on the built program.
type Pieces = List<Piece> where it.size <= 80
type Picks = List<u8> where it.size <= 80

test "at the diner, the questions end, nothing is lost, and the normalized line is the same order" (
  first: u8,
  pieces: Pieces,
  seed: u64,
) {
  check_pieces(diner(), first, pieces, seed)
}

test "the questions end and nothing is lost even if the diner's words come in any order" (
  picks: Picks,
  seed: u64,
) {
  check_words(diner(), picks, seed)
}

test "the questions end and nothing is lost at the bistro, whose codes have several meanings" (
  first: u8,
  pieces: Pieces,
  picks: Picks,
  seed: u64,
) {
  check_pieces(bistro(), first, pieces, seed)
  check_words(bistro(), picks, seed)
}

test "the questions end and nothing is lost at the inn, with its many sides" (
  first: u8,
  pieces: Pieces,
  picks: Picks,
  seed: u64,
) {
  check_pieces(inn(), first, pieces, seed)
  check_words(inn(), picks, seed)
}
