import ./dialogs
import ./order_line { OrderLine }
import ./samples

fn offered(line: Str) -> List<Text> {
  question = dialogs.next_question(OrderLine(line)) else return []
  question.answers.map(answer => answer.label)
}

test "a code is suggested for a slip of one character, or for its name" {
  expect offered(each("2 brg", "2 bg", "2 bgrr", "2 bfr", "2 burger", "2 burgers"))
    == ["bgr (burger)"]
  expect offered("burger") == ["1 bgr (burger)", "Leave it out"]
  expect offered("bgr +cheese") == ["+ch (cheese)", "Leave it out"]
  expect offered("bgr (burger)") == ["Leave it out"]
  expect offered("2 pizza") == []
}

test "a modifier is suggested for a sign that's missing or wrong" {
  expect offered("bgr on")
    == ["-on (onion)", "+on (onion)", "++on (onion)", "!on (allergy to onion)", "Leave it out"]
  expect offered("bgr +sal") == ["sub sal (salad)", "Leave it out"]
  expect offered(each("bgr nut", "bgr no nuts")) == ["!nut (allergy to nuts)", "Leave it out"]
}

test "a word after an allergy can't be left out, and the suggestions come after its two answers" {
  expect offered(each("bgr !star fruit", "bgr !Star-fruit", "2 bgr (1 !\"star\" fruit)"))
    == ["One allergy, to star fruit", "A further allergy, to fruit"]
  expect offered(each("bgr !nut cheese", "bgr !nut-cheese")) == [
    "One allergy, to nut cheese",
    "A further allergy, to cheese",
    "-ch (cheese)",
    "+ch (cheese)",
    "++ch (cheese)",
    "!ch (allergy to cheese)",
  ]
  expect offered("bgr !nut gf") == ["One allergy, to nut gf", "A further allergy, to gluten"]
}

test "a modifier after an allergy is still a modifier, unless its sign joins the two" {
  expect offered(each("bgr mr !nut -on", "bgr mr !nut +mush", "bgr mr (!nut,+mush)")) == []
  expect offered(each("bgr !nut -fruit", "bgr !nut +fruit", "bgr !\"nut\"no fruit"))
    == ["Leave it out"]
  expect offered(each("bgr !nut-on", "bgr !nut+on", "bgr !\"nut\"++on")) == [
    "One allergy, to nut on",
    "A further allergy, to onion",
    "-on (onion)",
    "+on (onion)",
    "++on (onion)",
  ]
  expect dialogs.outcome("bgr mr !nut-on", "3") == "1 bgr mr -on !nut"
}

test "after an allergy and a comma, a dish is still suggested, and keeps the comma" {
  expect offered("cola !nut, fries")[2..] == ["sub ff (fries)", "1 ff (basket of fries)"]
  expect dialogs.outcome("cola !nut, fries !gf", "4") == "1 ff !gf, 1 cola !nut"
  expect offered("bgr !nut, gf") == ["One allergy, to nut gf", "A further allergy, to gluten"]
  expect offered(each("bgr mr !nut, cola", "cola !nut, mr bgr", "bgr (!nut, mr)")) == []
}

test "where a dish would start, each word of a dish's name suggests that dish once" {
  dish = each(samples.diner().dishes)
  for word in dish.name.words().filter(word => word != dish.code) {
    for line in [word, "cola, {word}", "bgr mr;{word} -on"] {
      expect offered(line).count(label => label == "1 {dish.code} ({dish.name})") == 1
    }
  }
}

test "a dish that's suggested by a word of its name comes last, and only where a dish would start" {
  expect offered("cola, fries") == ["sub ff (fries)", "1 ff (basket of fries)", "Leave it out"]
  expect offered(each("cola fries", "bgr (+ch, fries)", "cola, +fries"))
    == ["sub ff (fries)", "Leave it out"]
}
