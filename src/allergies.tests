import ./draft as drafts
import ./samples

fn outcome(line: Str) -> Text {
  diner = samples.diner()
  check_owners(diner, drafts.parse(diner, line)) catch question {
    return samples.summary(question, line)
  }

  "clear"
}

test "an allergy is clear on a lone dish, after a comma, on the first dish or on some plates" {
  line = each(
    "!nut bgr",
    "bgr, cae !nut",
    "bgr !nut cae",
    "bgr 2 cae (1 !nut)",
    "bgr !nuts cae !nut",
    "bgr (!nut) cae !nut",
  )
  expect outcome(line) == "clear"
}

test "an allergy before or after several dishes is questioned" {
  expect outcome("bgr cae !nut")
    == "[!nut] Which plates does the allergy to nuts apply to?"
      + " | bgr !nut cae | bgr, cae !nut | bgr !nut cae !nut"
  expect outcome("!\"sea bass\" bgr, cae").ends_with(" | bgr !\"sea bass\", cae !\"sea bass\"")
  expect outcome("bgr, cae, !kiwi")
    .ends_with("? | bgr !kiwi, cae, | bgr, cae !kiwi, | bgr !kiwi, cae !kiwi,")
}

test "so is one in the middle, since a guest's drink may come between their dish and their allergy" {
  expect outcome("bgr cola !nut cae").ends_with(
    "? | bgr !nut cola cae | bgr, cola !nut cae | bgr cola, cae !nut | bgr !nut cola !nut cae !nut"
  )
}

test "an answer leaves the other allergies in doubt, or clear, as they were" {
  expect outcome("bgr !gf cola !gf !nut !soy").ends_with(
    "? | bgr !nut !gf cola !gf !soy | bgr !gf, !soy cola !nut !gf | bgr !nut !gf cola !nut !gf !soy"
  )
}

test "parentheses around all of a dish's plates don't say whose an allergy is" {
  expect outcome("bgr cola (!nut)")
    == "[!nut] Which plates does the allergy to nuts apply to?"
      + " | bgr !nut cola () | bgr, cola !nut () | bgr !nut cola !nut ()"
  expect outcome(each("bgr cae (+chk !nut)", "bgr cola (1 !nut)", "2 bgr 2 cola (2 !nut)"))
    .starts_with("[!nut] Which plates")
}
