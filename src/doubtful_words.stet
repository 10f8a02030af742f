// Asks about a word that can't be taken as it's written. There are three such questions: about a
// code that the menu doesn't have, a sign before a number, and what may be more of an allergy.
part of draft

// Checks the word or the modifier at this position.
fn Parser.check_code(self, at: Int, modifier: Modifier, place: Place) {
  token = @tokens[at]
  is_known = @menu.knows(modifier)
  if token.kind is :word(code) {
    // An option stays an option, even right after an allergy.
    if is_known { return }
    if @menu.dish(code) is not none {
      fail Question { span: token.span, text: "A dish can't stand inside {place.walls}." }
    }
  }

  if token.may_continue_allergy {
    fail @rest_of_allergy(at, modifier.code, @guesses_for_word(at, modifier.code, place))
  }

  if not is_known { fail @unknown_code(at, modifier, place) }
}

fn Parser.unknown_code(self, at: Int, modifier: Modifier, place: Place) -> Question {
  Token { kind, span, .. } = @tokens[at]
  is_word = kind is :word(_)
  guesses = if is_word {
    @guesses_for_word(at, modifier.code, place)
  } else {
    suggestions.answers(modifier.code, span, suggestions.marks(@menu, modifier.action))
  }

  // If the word is a side or a dish, leaving it out would pass its modifiers to another.
  has_modifiers = @is_before_brackets(at)
    or (is_word and @may_be_dish(at, place) and @is_followed_by_modifier(at))
  answers = if has_modifiers { guesses } else { guesses + [leave_out(span)] }
  request = if answers.is_empty() { "Please retype the line." } else { "What did you mean?" }
  Question { span, text: "The menu has nothing that's written this way. {request}", answers }
}

fn Parser.may_be_dish(self, at: Int, place: Place) -> Bool {
  place is :outside and not @is_before_brackets(at)
}

// What the token at this position may have meant, if it's taken as a word with no sign.
fn Parser.guesses_for_word(self, at: Int, word: Str, place: Place) -> List<Answer> {
  span = @tokens[at].span
  marks = suggestions.marks(@menu, none)
  if not @may_be_dish(at, place) { return suggestions.answers(word, span, marks) }
  var guesses = suggestions.answers(word, span, suggestions.dishes(@menu, "1 ") + marks)
  if at == 0 or @tokens[at - 1].kind is :comma {
    for guess in suggestions.dishes_with_word(@menu, word, span) { guesses.push_unique(guess) }
  }

  guesses
}

// Whether a modifier, an option or a subgroup comes between this token and the next dish or comma.
fn Parser.is_followed_by_modifier(self, at: Int) -> Bool {
  for next in at + 1..@tokens.size {
    token = @tokens[next]
    match token.kind {
      :comma | :number(_) => return false
      :open | :open_bracket => return true
      :modifier(modifier) if @menu.knows(modifier) or not token.may_continue_allergy => return true
      :stray_sign(_, _) if not token.may_continue_allergy => return true
      :word(code) if @menu.dish(code) is not none =>
        return @offering(code) is not none or @is_before_brackets(next)
      :word(code) if @menu.knows(option(code)) => return true
      else => {}
    }
  }

  false
}

// Questions just the sign, so that leaving it out keeps the number.
fn Parser.stray_sign(self, at: Int, sign: Span, number: Str) -> Question {
  Token { span, may_continue_allergy, .. } = @tokens[at]

  // But leaving the sign out of `!red-40` or `!nut+5spice` would shorten the allergy.
  is_like_a_name =
    span.of_line(@line) == "-{number}" or not number.bytes.all(byte => byte.is_digit())
  if may_continue_allergy and is_like_a_name {
    as_count = Answer { label: "A number of plates", edits: [span.replace(number)] }
    return @rest_of_allergy(at, number, [as_count])
  }

  Question {
    span: sign,
    text: "This can't come right before a number.",
    answers: [leave_out(sign)],
  }
}

// Asks about the token at this position, which may continue an allergy. Leaving it out isn't
// offered, since the kitchen would hear only a part of the allergy.
fn Parser.rest_of_allergy(self, at: Int, word: Str, guesses: [Answer]) -> Question {
  span = @tokens[at].span
  some(Token { kind: :allergy(words, _, _), span: allergy, .. }) = @tokens[..at].last_where(
    token => token.kind is :allergy(_, _, _)
  ) else panic("the token follows an allergy")

  // The first two answers drop any commas after the allergy, but have to keep each `]` or `)`.
  between = @line[allergy.end..span.start].replace(",", "").replace(";", "")
  closers = between.trim()

  // An edit is followed by a space, which would part `-juice` from the rest of `!star-fruit-juice`.
  var end = span.end
  for token in @tokens[at + 1..] {
    if token.span.start != end or not (token.kind is :modifier(_) | :stray_sign(_, _)) { break }
    end = token.span.end
  }

  tail = @line[span.end..end]
  rest = Span { start: allergy.end, end }
  joined = "{words} {word}"
  var answers: List<Answer> = [
    Answer {
      label: "One allergy, to {joined}",
      edits: [allergy.through(rest).replace("!\"{joined}\"{tail}{closers}")],
    },
    Answer {
      label: "A further allergy, to {@menu.allergy_name(word)}",
      edits: [rest.replace("{closers} !{word}{tail}")],
    },
  ]

  for guess in guesses {
    if guess.edits == [span.replace("!{word}")] { continue }
    edits = guess.edits.map(change => change.span.through(rest).replace("{change.text}{tail}"))
    answers.push(Answer { label: guess.label, edits })
  }

  Question { span, text: "Is this a part of the allergy before it?", answers }
}
