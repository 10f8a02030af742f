import ./dialogs { answered }
import ./samples

fn asked(line: Str, menu: Menu = samples.diner()) -> List<Text> {
  _ = interpret(menu, OrderLine(line)) catch unclear {
    return unclear.questions.map(each_question => each_question.text)
  }

  []
}

test "the spec's line is three burgers, and one of them differs" {
  [batch] = interpret(samples.diner(), OrderLine("3 bgr mr -on (1 +ch sub sal)")).order.batches
    else panic("there's one dish")
  expect batch.portions.map(portion => {
    codes = batch.changes(portion.plate).map(change => change.setting.modifier.written())
    "{portion.count} {codes.join(" ")}"
  }) == ["2 mr -on", "1 mr -on +ch sal"]
}

test "every missing choice is asked for, and no other" {
  expect asked("4 bgr (1 +ch) (1 wd) stk r, sal") == [
    "Which temperature for the burger?",
    "Which temperature for the other 2 burgers?",
    "Which side for the steak?",
    "Which dressing for the house salad?",
  ]
  expect asked("2 bgr (1 r) (1 wd) club") == []
}

test "an answer reaches just the plates that were asked about" {
  expect answered("3 bgr (1 +ch)", "wd mr").text == "3 bgr mr (1 +ch wd)"
  expect answered("stk", "r sal").text == "stk sub sal [] r"
}

test "plates that differ are asked about one at a time, and keep their modifiers" {
  expect answered("3 bgr -on", "1 r wd").text == "3 bgr wd (1 r) -on"
  expect answered("3 bgr (3 !nut)", "1 r wd").text == "3 bgr (1 !nut r, 2 !nut wd)"
  expect answered("bgr", "1") fails dialogs.BadReply.no_such_answer
}

test "a doubt is raised before the missing choices" {
  expect asked("bgr cae !nut") == ["Which plates does the allergy to nuts apply to?"]
}

test "a side's missing choices are asked for, on just the plates that have it" {
  tavern = samples.tavern()
  expect asked("4 bgr mr sal (1 ff) (1 sal [vin]) (1 -on)", tavern) == [
    "Which dressing for the salad with the burger?",
    "Which dressing for the salad with the other burger?",
  ]
  expect answered("3 bgr mr (3 sal [-tom])", "1 vin ranch", tavern).text
    == "3 bgr mr (1 sal [-tom] <vin for sal>, 2 sal [-tom] <ranch for sal>)"
}

test "what only an answer writes can't be typed" {
  tavern = samples.tavern()
  line = answered("bgr mr sal", "vin", tavern)
  expect interpret(tavern, line) == interpret(tavern, OrderLine("bgr mr sal [vin]"))
  expect asked(line.text, tavern) == ["This sign isn't part of the shorthand."]
}

// Expects the replies to leave the same order as a line that needs none, with the same notes.
fn expect_answered(line: Str, replies: Str, clear: Str, menu: Menu = samples.tavern()) {
  expect interpret(menu, answered(line, replies, menu)) == interpret(menu, OrderLine(clear))
}

test "an answer about one modifier doesn't decide about the next" {
  inn = samples.inn()
  expect_answered("stk ff sub sal ranch ++on nil", "2 2 1", "stk ff sal [++on nil]", inn)
  expect_answered("stk ff sal [] +ch", "3", "stk +ch ff [+ch] sal []", inn)
  expect_answered("stk pot btr ++on +ch", "2 1", "stk +ch pot [btr ++on]", inn)
  expect_answered("stk pot btr ++on +ch", "1 2", "stk ++on pot [btr +ch]", inn)
  expect_answered("2 bgr mr sal vin (1 -tom)", "1", "2 bgr mr sal [vin] (1 -tom)")
  expect_answered("2 bgr mr sal vin (1 -tom)", "2", "2 bgr mr sal [vin] (1 sal [-tom])")
}

test "an answer about whose a modifier is lasts through the answers after it" {
  expect_answered("2 bgr sal vin (2 -tom)", "2 1 mr wd", "2 bgr sal [vin -tom] (1 mr) (1 wd)")
  expect_answered("bgr mr ff +ch +ch", "2 2 1", "bgr mr ff [++ch]")
  expect answered("bgr mr sal -tom ff", "2 1 1", samples.tavern()).text == "bgr mr ff"
}

test "a side that an answer names doesn't put the modifiers before it in doubt" {
  inn = samples.inn()
  expect_answered("stk +ch", "ff", "stk +ch ff", inn)
  expect_answered("stk nil +ch sal -on", "1", "stk nil +ch sal [-on]", inn)
  expect_answered("stk nil +ch club sal", "1", "stk nil +ch sal [], club", inn)
  expect_answered("bgr mr -tom, sal", "1 vin", "bgr mr -tom sal [vin]")
  expect_answered("sal, bgr mr -tom", "1 2 vin", "bgr mr sal [vin -tom]")
}

test "a side never moves away from the allergy in its brackets without a question" {
  expect_answered("cola sal [vin !nut] bgr mr", "1", "cola !nut, bgr mr sal [vin] !nut")
  expect_answered("bgr mr, cola sal [vin !nut]", "1", "cola !nut, bgr mr sal [vin] !nut")
  expect asked(each("bgr mr cola sal [vin !nut]", "sal [vin !nut] bgr mr cola"), samples.tavern())
    == ["Which plates does the allergy to nuts apply to?"]
}
