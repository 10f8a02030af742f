import ./samples

fn marks_text(marks: [Mark]) -> Text {
  marks
    .map(mark => match mark.wish {
      :modifier(modifier) => " {modifier.written()}"
      :allergy(name) => " !{name}"
    })
    .join("")
}

// The draft's dishes, or else its question.
fn outline(line: Str, menu: Menu = samples.diner()) -> Text {
  draft = parse(menu, OrderLine(line)) catch question { return samples.summary(question, line) }
  draft.entries
    .map(entry => {
      groups = entry.groups.map(group => " ({group.count}{marks_text(group.marks)})")
      "{entry.quantity} {entry.dish.code}{marks_text(entry.marks)}{groups.join("")}"
    })
    .join(" / ")
}

test "a draft has the line's dishes and subgroups, with what's written after each" {
  expect outline("3 bgr mr -on (1 +ch sub sal) cola") == "3 bgr mr -on (1 +ch sal) / 1 cola"
  expect outline("4 bgr (1 mr, sal, 2 wd) () (1) -on") == "4 bgr -on (1 mr sal) (2 wd) (1)"
  expect outline("bgr !vin !\"nut\"") == "1 bgr !vin !nut"
  expect outline("bgr (+ch) !nut !on !kiwi") == "1 bgr !nuts !onion !kiwi (1 +ch)"
}

test "a draft has one table, and the marks that come before any dish" {
  draft = parse(samples.diner(), OrderLine("#12 mr bgr, -ice cola #12"))
  expect draft.table_name == "12"
  expect draft.loose.map(mark => mark.clause) == [0, 1]
  expect outline("#1 cola #2") == "[#2] This order already has a table. | #1 cola"
}

test "a code that's both a dish and an option is questioned, unless its place decides" {
  expect outline("bgr mr sal")
    == "[sal] Is this the side for the burger, or a dish of its own? | bgr mr sub sal | bgr mr 1 sal"
  expect outline(each("bgr mr, ff", "bgr mr 1 ff")) == "1 bgr mr / 1 ff"
  expect outline("cola ff") == "1 cola / 1 ff"
  expect outline("stk mr ff") == "1 stk mr ff"
  expect outline(each("stk sal ff", "stk (1 sal) ff", "stk cola ff"))
    .starts_with("[ff] Is this the side")
}

test "subgroups need counts that fit the quantity" {
  expect outline("3 bgr (2 +ch) (2 +bac)")
    == "[3 bgr] The subgroups add up to 4 plates, but the quantity is 3. | 4 bgr (2 +ch) (2 +bac)"
  expect outline("3 bgr (+ch) (1 wd)")
    == "[+ch] How many of the 3 burgers is this for? | 3 bgr (1 +ch) (1 wd) | 3 bgr (2 +ch) (1 wd)"
}

test "the plates of a line, and of a dish's subgroups, have to fit in 64 bits" {
  for (line, part) in [
    ("5000000000000000000 bgr 5000000000000000001 bgr", "5000000000000000001 bgr"),
    ("9223372036854775807 bgr, cola", "cola"),
    ("2 bgr (9223372036854775807 mr) (1 wd)", "1 wd"),
  ] {
    expect outline(line) == "[{part}] That's too many plates to count."
  }
}

test "a line that's malformed has to be typed again" {
  for (line, start) in [
    ("", "[] There's no dish"),
    ("!nut", "[!nut] There's no dish"),
    ("3 bgr 1 +ch", "[1] A dish has to follow"),
    ("3 bgr 1 mr", "[1] A dish has to follow"),
    ("bgr 2", "[2] A dish has to follow"),
    ("2 pizza", "[pizza] The menu has no such dish."),
    ("bgr, (1 +ch)", "[(] A dish has to come before"),
    ("bgr (1 +ch", "[(] This \"(\" is never closed."),
    ("bgr +ch)", "[)] This \")\" has no"),
    ("3 bgr (2 +ch (1 wd))", "[(] This can't stand inside"),
    ("3 bgr (1 cola)", "[cola] A dish can't stand inside"),
  ] {
    expect outline(line).starts_with(start) and not outline(line).contains("|")
  }
}

expect outline("bgr +truffle mr")
  == "[+truffle] The menu has nothing that's written this way. What did you mean? | bgr mr"

test "an allergy in a side's brackets counts as written just after them" {
  expect outline("2 bgr sal [!nut vin] (1 ff [!kiwi])", samples.tavern())
    == "2 bgr sal !nuts vin (1 ff !kiwi)"
}

test "misplaced brackets have to be typed again" {
  for (line, start) in [
    ("bgr mr [ranch]", "[[] Square brackets have to come right after a side."),
    ("[] bgr", "[[] Square brackets have to"),
    ("bgr cola []", "[[] Square brackets have to"),
    ("bgr sal !nut [vin]", "[[] Square brackets have to"),
    ("bgr sal [vin] [-tom]", "[[] Square brackets have to"),
    ("2 bgr sal (1 [vin])", "[[] Square brackets have to"),
    ("bgr sal [vin", "[[] This \"[\" is never closed."),
    ("bgr sal vin]", "[]] This \"]\" has no"),
    ("bgr sal [vin []]", "[[] This can't stand inside square brackets."),
    ("2 bgr (1 sal [vin)", "[)] This can't stand inside square brackets."),
    ("bgr sal [cola]", "[cola] A dish can't stand inside square brackets."),
  ] {
    said = outline(line, samples.tavern())
    expect said.starts_with(start) and not said.contains("|")
  }
}

test "a modifier that the side doesn't allow is questioned, and an unknown side can't be left out" {
  tavern = samples.tavern()
  expect outline("bgr sal [vin -on]", tavern)
    == "[-on] The menu doesn't allow \"-on\" on the salad. What did you mean? | bgr sal [vin]"
  expect outline("bgr sal [rnch]", tavern).ends_with("? | bgr sal [ranch] | bgr sal []")
  expect outline("bgr ff sub sla [+ch]", tavern).ends_with("? | bgr ff sal [+ch]")
}

test "a code before brackets is never a dish" {
  inn = samples.inn()
  expect outline("stk sal [ranch]", inn) == "1 stk sal ranch"
  expect outline(each("sal [ranch]", "stk, 2 sal [ranch]"), inn).starts_with("[")
}

test "a code that's both a dish and a side's option is treated like one that's a dish's" {
  inn = samples.inn()
  expect outline("stk pot chili", inn) == "1 stk pot chili"
  expect outline("stk pot [btr] chili", inn)
    == "[chili] Is this the topping for the potato with the steak, or a dish of its own?"
      + " | stk <chili for pot> pot [btr] | stk pot [btr] 1 chili"
  expect outline(each("stk pot club chili", "pot stk btr chili"), inn)
    .starts_with("[chili] Is this")
  expect outline("club chili", inn) == "1 club / 1 chili"
  expect outline("stk pot, chili", inn) == "1 stk pot / 1 chili"
}

test "before a number, just the sign or its word is questioned" {
  sign = each("-", "+", "++", "no", "Add", "extra", "sub")
  expect outline("bgr {sign}  2 cola")
    == "[{sign}] This can't come right before a number. | bgr 2 cola"
}
