import ./samples

fn asked(line: Str, menu: Menu = samples.diner()) -> List<Text> {
  _ = interpret(menu, line) catch unclear {
    return unclear.questions.map(each_question => each_question.text)
  }

  []
}

// The line after these replies, each to the first question that's open.
fn answered(line: Str, replies: [Str], menu: Menu = samples.diner()) -> Text {
  var current = copy line
  for reply in replies {
    _ = interpret(menu, current, is_answered: true) catch unclear {
      current = unclear.questions[0].answer_for(reply)?.apply(current) else "no such answer"
      continue
    }

    return "no question"
  }

  current
}

test "the spec's line is three burgers, and one of them differs" {
  [batch] = interpret(samples.diner(), "3 bgr mr -on (1 +ch sub sal)").order.batches
    else panic("there's one dish")
  expect batch.portions.map(portion => {
    codes = batch.changes(portion.plate).map(change => change.setting.modifier.written())
    "{portion.count} {codes.join(" ")}"
  }) == ["2 mr -on", "1 mr -on +ch sal"]
}

test "every missing choice is asked for, and no other" {
  expect asked("4 bgr (1 +ch) (1 wd) stk r, sal") == [
    "Which temperature for the burger?",
    "Which temperature for the other 2 burgers?",
    "Which side for the steak?",
    "Which dressing for the house salad?",
  ]
  expect asked("2 bgr (1 r) (1 wd) club") == []
}

test "an answer reaches just the plates that were asked about" {
  expect answered("3 bgr (1 +ch)", ["wd", "mr"]) == "3 bgr mr (1 +ch wd)"
  expect answered("stk", ["r", "sal"]) == "stk sub sal r"
}

test "plates that differ are asked about one at a time, and keep their modifiers" {
  expect answered("3 bgr -on", ["1", "r", "wd"]) == "3 bgr wd (1 r) -on"
  expect answered("3 bgr (3 !nut)", ["1", "r", "wd"]) == "3 bgr (1 !nut r, 2 !nut wd)"
  expect answered("bgr", ["1"]) == "no such answer"
}

test "a doubt is raised before the missing choices" {
  expect asked("bgr cae !nut") == ["Which plates does the allergy to nuts apply to?"]
}

test "a side's missing choices are asked for, on just the plates that have it" {
  tavern = samples.tavern()
  expect asked("4 bgr mr sal (1 ff) (1 sal [vin]) (1 -on)", tavern) == [
    "Which dressing for the salad with the burger?",
    "Which dressing for the salad with the other burger?",
  ]
  expect answered("3 bgr mr (3 sal [-tom])", ["1", "vin", "ranch"], tavern)
    == "3 bgr mr (1 sal [-tom] <vin for sal>, 2 sal [-tom] <ranch for sal>)"
}

test "what only an answer writes can't be typed" {
  tavern = samples.tavern()
  line = answered("bgr mr sal", ["vin"], tavern)
  expect interpret(tavern, line, is_answered: true) == interpret(tavern, "bgr mr sal [vin]")
  expect asked(line, tavern) == ["This sign isn't part of the shorthand."]
}
