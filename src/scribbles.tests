// Careless lines, with random answers to whatever is asked.
import random
import ./interpret
import ./normal_line
import ./read_back
import ./samples
import ./tickets

const dishes: List<Text> = ["bgr", "3 bgr", "2 stk", "club", "2 cae", "sal", "ff", "cola", "2 brg"]

const marks: List<Text> = [
  "mr", "wd", "rye", "sub sal", "sub ff", "ff", "-on", "+on", "++on", "+ch", "-ch", "-tom", "-bac",
  "+chk", "!nut", "!kiwi", "!\"sea bass\"", "on", "xyz",
]

const signs: List<Text> = ["(", ")", "2", "#4", "#5", "-", "!", "é"]

type Piece = dish(u8) | mark(u8) | group(count: u8, u8, u8) | comma

fn pick(words: [Text], at: u8) -> Text { words[Int(at) % words.size] }

fn written(piece: Piece) -> Text {
  match piece {
    :dish(at) => pick(dishes, at)
    :mark(at) => pick(marks, at)
    :group(count, a, b) => "({pick(["1", "2", ""], count)} {pick(marks, a)} {pick(marks, b)})"
    :comma => ","
  }
}

// Answers until the line is understood, or has to be typed again.
fn check(typed: Str, seed: u64) {
  diner = samples.diner()
  var line = copy typed, rng = random.new(seed)
  for _ in 0..20 * typed.size + 1 {
    understood = interpret.interpret(diner, line) catch unclear {
      for question in unclear.questions { expect question.rows(line).size >= 3 }
      answer = rng.choice(unclear.questions[0].answers) else return
      line = answer.apply(line)
      continue
    }

    rows = tickets.rows(diner.stations, understood.order)
    sentence = read_back.sentence(understood.order)
    for (code, name) in [("!nut", "nuts"), ("!kiwi", "kiwi"), ("!\"sea bass\"", "sea bass")] {
      expect typed.contains(code) == rows.has("     *** ALLERGY: {name.upper_ascii()} ***")
      expect typed.contains(code) == sentence.contains(name)
    }

    again = interpret.interpret(diner, normal_line.of_order(diner, understood.order))
    expect again == interpret.Understood { order: understood.order, notes: [] }
    return
  }

  panic("the questions never end")
}

test "the questions end, no allergy is lost, and the normalized line is the same order" (
  first: u8,
  pieces: List<Piece>,
  seed: u64,
) {
  check("{pick(dishes, first)} {pieces.map(piece => written(piece)).join(" ")}", seed)
}

test "so too if the words come in any order" (picks: List<u8>, seed: u64) {
  words = dishes + marks + signs
  check(picks.map(at => pick(words, at)).join(" "), seed)
}
