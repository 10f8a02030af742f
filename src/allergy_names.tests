// What the kitchen hears of an allergy, whatever else the menu uses its word for.
import ./dialogs
import ./interpret
import ./menu { Menu }
import ./menu_file
import ./normal_line
import ./order { Order }
import ./order_line { OrderLine }
import ./samples
import ./tickets

// Each row gives a line of the menu, and what `!egg` then means.
table Ingredient | line: Str                 | heard: Str {
  absent         | ""                        | "egg"
  same           | "egg = egg"               | "egg"
  last_word      | "egg = fried egg"         | "egg"
  first_word     | "egg = Egg salad @ Fryer" | "egg"
  hyphenated     | "egg = duck-egg, boiled"  | "egg"
  start_of_word  | "egg = Eggplant"          | "eggplant"
  plural         | "egg = quail eggs"        | "quail eggs"
  unrelated      | "egg = omelet"            | "omelet"
}

fn menu_with(ingredient: Ingredient, allergy_line: Str) -> Menu {
  text = """
    stations = Grill, Fryer
    [ingredients]
    {ingredient.line}
    [allergies]
    {allergy_line}
    [choice side]
    egg = egg roll @ Fryer
    [dish bgr]
    name = burger
    station = Grill
    choose = side (egg)
    """
  menu_file.parse(text) catch e { panic("{e.message}") }
}

// Both stations warn of just this allergy, and the normalized line is the same order.
fn expect_heard(menu: Menu, order: Order, name: Str) {
  row = "     *** ALLERGY: {name.upper_ascii()} ***"
  expect tickets.rows(menu, order).filter(other => other.contains("ALLERGY")) == [row, row]
  expect samples.order_of(normal_line.of_order(menu, order), menu) == order
}

test "an unquoted code is expanded by [allergies], or if it isn't a word of its ingredient" {
  ingredient = each(Ingredient.all)
  (allergy_line, name) =
    each(("", ingredient.heard), ("ov = egg", ingredient.heard), ("egg = Egg yolk", "egg yolk"))
  menu = menu_with(ingredient, allergy_line)
  expect_heard(menu, samples.order_of(each("bgr !egg", "2 bgr (1 !EGG)"), menu), name)
}

test "a quoted allergy reaches every station as it's written, even if an answer moves it" {
  menu =
    menu_with(each(Ingredient.all), each("", "ov = egg", "egg = egg yolk", "egg = ov\nov = egg"))
  for name in ["egg", "ov", "fried egg", "eggplant", "egg yolk", "egg roll", "bgr"] {
    expect_heard(menu, samples.order_of("2 bgr (1 !\"{name}\")", menu), name)

    line = dialogs.answered("!\"{name}\" bgr, bgr", "1", menu)
    expect_heard(menu, interpret.interpret(menu, line).order, name)
  }
}

// None of these is near a code on the diner's menu, so nothing else is suggested for them.
const later_words: [Str; 3] = ["fruit", "juice", "pulp"]

table Gap        | text: Str {
  space          | " "
  hyphen         | "-"
  plus           | "+"
  two_pluses     | "++"
  plus_and_space | "+ "
  comma          | ", "
  semicolon      | " ;"
  two_commas     | ",,"
}

// A further word of an allergy, and whether the server takes the first answer or the last.
data Word { gap: Gap, takes_first: Bool }

type Words = List<Word> where it.size <= 3

test "no answer drops a word of an allergy" (words: Words) {
  diner = samples.diner()
  (start, first) = each(("!star", "star"), ("!\"red star\"", "red star"))
  var typed = copy start, expected: List<Text> = [first]
  for at, word in words {
    typed.add("{word.gap.text}{later_words[at]}")
    if word.takes_first {
      expected[expected.size - 1].add(" {later_words[at]}")
    } else {
      expected.push(later_words[at])
    }
  }

  var line =
    OrderLine(each("bgr mr {typed}", "{typed} bgr mr", "bgr {typed} mr", "bgr mr (1 {typed})"))
  for word in words {
    answers = dialogs.next_question(line, diner)?.answers else panic("a word wasn't asked about")
    line = line.after(answers[if word.takes_first { 0 } else { answers.size - 1 }])
  }

  order = interpret.interpret(diner, line).order
  expect order.batches[0].portions[0].plate.allergies == expected.sorted()
}

// Each can follow some sign on the diner's menu, but none is a code by itself.
const foods: [Str; 3] = ["mush", "on", "avo"]

test "an ingredient in a list of allergies never gets into the food" (gaps: [Gap; 3]) {
  var typed = "!nut"
  for at, gap in gaps { typed.add("{gap.text}{foods[at]}") }
  frame = each("bgr mr *", "cola, bgr mr * cae", "2 bgr mr (1 *)", "bgr mr sub sal [*]")
  expect dialogs.outcome(frame.replace("*", typed), "2 2 2")
    == dialogs.outcome(frame.replace("*", "!nut !mush !on !avo"))
  expect dialogs.outcome(frame.replace("*", typed), "1 1 1")
    == dialogs.outcome(frame.replace("*", "!\"nut mush on avo\""))
}

test "a list of allergies may go on past the end of the parentheses or brackets" {
  frame = each("bgr mr (*)", "bgr mr sub sal [*]", "bgr mr (sub sal [*],)")
  line =
    "{frame.replace("*", "!nut")}, kiwi{each(Gap.all.filter(gap => gap is not :space)).text}peel"
  expect dialogs.outcome(line, "2 2") == dialogs.outcome(frame.replace("*", "!nut !kiwi !peel"))
  expect dialogs.outcome(line, "1 1") == dialogs.outcome(frame.replace("*", "!\"nut kiwi peel\""))
}
