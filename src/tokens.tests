import ./question { Answer }

fn kinds(line: Str) -> List<Kind> { split(OrderLine(line)).map(token => token.kind) }

fn change(action: Action, code: Str) -> Kind { :modifier(Modifier { action, code }) }

fn questioned_part(line: Str) -> Text {
  _ = split(OrderLine(line)) catch question { return question.span.of_line(line) }
  "nothing"
}

test "the spec's line has the same tokens, however it's spaced or spelled" {
  line = each(
    "3 bgr mr -on (1 +ch sub sal)",
    "3BGR\tMr-on(1+ch SUB  sal)",
    "3 bgr mr no on ( 1 add ch sub sal )",
  )
  expect kinds(line) == [
    :number(3),
    :word("bgr"),
    :word("mr"),
    change(:remove, "on"),
    :open,
    :number(1),
    change(:add, "ch"),
    change(:choose, "sal"),
    :close,
  ]
}

test "tables, extras and allergies are read as tokens" {
  expect kinds("#B4 ++pk extra on; !Nut!\" Sea  bass\" !céleri") == [
    :table_name("b4"),
    change(:extra, "pk"),
    change(:extra, "on"),
    :comma,
    :allergy("nut", is_quoted: false, is_carried: false),
    :allergy("sea bass", is_quoted: true, is_carried: false),
    :allergy("céleri", is_quoted: false, is_carried: false),
  ]
}

test "what can't be read is pointed out" {
  for (line, part) in [
    ("0 bgr", "0"),
    ("1.5 bgr", "."),
    ("bgr –on", "–"),
    ("bgr sub (1)", "sub"),
    ("bgr +++ch", "++"),
    ("bgr nut! mr", "!"),
    ("bgr !\"\"", "!\"\""),
    ("bgr !\"sea bass", "!\"sea bass"),
    ("# 12", "#"),
    ("9223372036854775808 bgr", "9223372036854775808"),
  ] {
    expect questioned_part(line) == part
  }
}

test "any text is read or questioned" (line: Text) { _ = questioned_part(line) }

test "a settled modifier is read back as it was" {
  modifier = Modifier { action: each(Action.all), code: each("on", "for"), side: each(none, "for") }
  answer = Answer { label: "", edits: [Span { start: 0, end: 0 }.replace(spell_settled(modifier))] }
  expect split(OrderLine("").after(answer)).map(token => token.kind) == [:settled(modifier)]
}

test "a sign or a keyword before a number is no modifier" {
  sign = each("-", "++", "Add")
  expect kinds("{sign} 40") == [:stray_sign(Span { start: 0, end: sign.size }, number: "40")]
}

fn may_end_with_more_of_an_allergy(line: Str) -> Bool {
  split(OrderLine(line)).last()?.may_continue_allergy == true
}

test "a word may continue an allergy after a space or a comma, and a sign only if it touches it" {
  for line in ["!sea bass", "!nut, kiwi", "(!nut); kiwi", "!nut+mush", "!nut+ mush", "!red-40"] {
    expect may_end_with_more_of_an_allergy(line)
  }

  for line in ["bass", "(!nut) kiwi", "!nut mr kiwi", "!nut +mush", "!nut,+mush", "!\"nut\"no on"] {
    expect not may_end_with_more_of_an_allergy(line)
  }
}
