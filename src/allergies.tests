import ./draft as drafts
import ./order_line { OrderLine }
import ./samples

// The question about whose an allergy is, or else "clear".
fn doubt_about(line: Str, cutoffs: [Cutoff] = []) -> Text {
  diner = samples.diner()
  check_owners(diner, drafts.parse(diner, OrderLine(line)), cutoffs) catch question {
    return samples.summary(question, line)
  }

  "clear"
}

test "an allergy is clear on a lone dish, after a comma, or if the earlier dishes have it too" {
  line = each(
    "!nut bgr",
    "bgr, cae !nut",
    "bgr !nut cae",
    "bgr, 2 cae (1 !nut)",
    "bgr !nut 2 cae (1 !nut)",
    "2 bgr (1 !nut) 2 cae (1 !nut)",
    "bgr !nuts cae !nut",
    "bgr (!nut) cae !nut",
  )
  expect doubt_about(line) == "clear"
}

test "an allergy before or after several dishes is questioned" {
  expect doubt_about("bgr cae !nut")
    == "[!nut] Which plates does the allergy to nuts apply to?"
      + " | bgr !nut cae <nuts from dish 1> | bgr cae !nut <nuts from dish 2> | bgr !nut cae !nut"
  expect doubt_about("!\"sea bass\" bgr, cae").ends_with(" | bgr !\"sea bass\", cae !\"sea bass\"")
  expect doubt_about("bgr, cae, !kiwi").ends_with(
    "? | bgr !kiwi, cae, <kiwi from dish 1> | bgr, cae !kiwi, <kiwi from dish 2>"
      + " | bgr !kiwi, cae !kiwi,"
  )
}

test "an allergy between two dishes is questioned, since a drink may come before a guest's allergy" {
  expect doubt_about("bgr cola !nut cae").ends_with(
    "? | bgr !nut cola cae <nuts from dish 1> | bgr cola !nut cae <nuts from dish 2>"
      + " | bgr cola cae !nut <nuts from dish 3> | bgr !nut cola !nut cae !nut"
  )
}

test "an answer leaves the other allergies in doubt, or clear, as they were" {
  expect doubt_about("bgr !gf cola !gf !nut !soy").ends_with(
    "? | bgr !nut !gf cola !gf !soy <nuts from dish 1>"
      + " | bgr !gf cola !nut !gf !soy <nuts from dish 2> | bgr !nut !gf cola !nut !gf !soy"
  )
  expect doubt_about("bgr !gf cola !nut !gf !soy", [Cutoff { allergy: "nuts", dish: 1 }])
    .starts_with("[!soy] Which plates")
}

test "parentheses around all of a dish's plates don't say whose an allergy is" {
  expect doubt_about("bgr cola (!nut)")
    == "[!nut] Which plates does the allergy to nuts apply to?"
      + " | bgr !nut cola () <nuts from dish 1> | bgr cola !nut () <nuts from dish 2>"
      + " | bgr !nut cola !nut ()"
  expect doubt_about(each("bgr cae (+chk !nut)", "bgr cola (1 !nut)", "2 bgr 2 cola (2 !nut)"))
    .starts_with("[!nut] Which plates")
}

test "an allergy on some plates may also be for the earlier dishes that have it on none" {
  expect doubt_about("stk, 2 bgr (1 !nut) club cae 2 cola (1 !nut) stk").ends_with(
    " | stk, 2 bgr (1 !nut) club cae 2 cola (1 !nut) stk <nuts from dish 5>"
      + " | stk, 2 bgr (1 !nut) club !nut cae !nut 2 cola (1 !nut) stk <nuts from dish 3>"
  )
  expect doubt_about(each("bgr 2 cae (1 !nut)", "bgr 2 cae (1 !nut) (1 !nut +chk)"))
    .starts_with("[!nut] Does the allergy to nuts apply to an earlier dish too?")
}

test "the dishes that have been answered for aren't asked about again for that allergy" {
  answered: List<Cutoff> = [Cutoff { allergy: "nuts", dish: 1 }]
  expect doubt_about("bgr 2 cola (1 !nut) 2 cae (1 !nut)", answered) == "clear"
  expect doubt_about("bgr 2 cola (1 !nut) club 2 cae (1 !nut)", answered)
    .ends_with(" | bgr 2 cola (1 !nut) club !nut 2 cae (1 !nut) <nuts from dish 3>")
}
