// Asks about a word or a modifier that the menu doesn't have, or that may be more of an allergy.
part of draft

// The question about the token at this position.
fn Parser.unknown(self, at: Int, modifier: Modifier, is_enclosed: Bool) -> Question {
  Token { kind, span } = @tokens[at]
  code = modifier.code
  allergy = @continued_allergy(at)
  if kind is :modifier(_) and code[0].is_digit() { return @sign_before_number(code, span, allergy) }
  is_bare = kind is :word(_) or allergy is not none
  var candidates = suggestions.marks(@menu, if is_bare { none } else { modifier.action })
  may_be_dish = is_bare and not is_enclosed and not @is_before_brackets(at)
  if may_be_dish { candidates = suggestions.dishes(@menu, "1 ") + candidates }
  var guesses = suggestions.answers(code, span, candidates)
  if may_be_dish and (at == 0 or @tokens[at - 1].kind is :comma) {
    for guess in suggestions.dishes_with_word(@menu, code, span) { guesses.push_unique(guess) }
  }

  if allergy is some(start) { return @rest_of_allergy(start, code, span, guesses) }

  // If the word is a dish or a side, leaving it out would pass its modifiers to another.
  can_leave_out = not (@is_before_brackets(at) or (may_be_dish and @is_followed_by_modifier(at)))
  answers = if can_leave_out { guesses + [leave_out(span)] } else { guesses }
  request = if answers.is_empty() { "Please retype the line." } else { "What did you mean?" }
  Question { span, text: "The menu has nothing that's written this way. {request}", answers }
}

// No code starts with a digit, so the modifier with this span is a stray sign and then a number.
fn Parser.sign_before_number(self, code: Str, span: Span, allergy: TypedAllergy?) -> Question {
  (sign, _) = unicode.split_prefix_where(span.of_line(@line), char => not char.is_digit())

  // But leaving the sign out of `!red-40` or `!nut+5spice` would shorten the allergy.
  if allergy is some(start) and (sign == "-" or not code.bytes.all(byte => byte.is_digit())) {
    as_count = Answer { label: "A number of plates", edits: [span.replace(code)] }
    return @rest_of_allergy(start, code, span, [as_count])
  }

  sign_span = Span { start: span.start, end: span.start + unicode.trim(sign).size }
  Question {
    span: sign_span,
    text: "This can't come right before a number.",
    answers: [leave_out(sign_span)],
  }
}

// Whether a modifier, an option or a subgroup comes between this token and the next dish or comma.
fn Parser.is_followed_by_modifier(self, at: Int) -> Bool {
  for next in at + 1..@tokens.size {
    match @tokens[next].kind {
      :comma | :number(_) => return false
      :open | :open_bracket => return true
      :modifier(modifier) if @menu.knows(modifier) or @continued_allergy(next) is none =>
        return true
      :word(code) if @menu.dish(code) is not none =>
        return @offering(code) is not none or @is_before_brackets(next)
      :word(code) if @menu.knows(Modifier { action: :choose, code }) => return true
      else => {}
    }
  }

  false
}

// An allergy as it was typed, without its `!` or its quotes, and each `]` or `)` that follows it.
data TypedAllergy { words: Text, span: Span, closers: Text }

// The allergy that the token at this position may be more of, as in `!sea bass`, `!nut, kiwi`,
// `!star-fruit` or `!nut+mush`.
fn Parser.continued_allergy(self, at: Int) -> TypedAllergy? {
  previous =
    try @tokens[..at].last_where(token => not (token.kind is :comma | :close | :close_bracket))
  Token { kind: :allergy(words, _, _), span } = previous else return none
  between = @line[span.end..@tokens[at].span.start]
  may_continue = match @tokens[at].kind {
    :word(code) => (unicode.trim(between).is_empty() or between.has(',') or between.has(';'))
      and not @menu.knows(option(code))
    :modifier(_) => @line[span.end] is '-' | '+'
    else => false
  }

  if not may_continue { return none }
  TypedAllergy { words, span, closers: between.replace(",", "").replace(";", "").trim() }
}

// Leaving the word out isn't offered, since the kitchen would hear only a part of the allergy.
fn Parser.rest_of_allergy(
  self,
  start: TypedAllergy,
  word: Str,
  span: Span,
  guesses: [Answer],
) -> Question {
  // An edit is followed by a space, which would part `-juice` from the rest of `!star-fruit-juice`.
  var end = span.end
  for token in @tokens[@at..] {
    if token.span.start != end or token.kind is not :modifier(_) { break }
    end = token.span.end
  }

  tail = @line[span.end..end]
  rest = Span { start: start.span.end, end }
  joined = "{start.words} {word}"
  var answers: List<Answer> = [
    Answer {
      label: "One allergy, to {joined}",
      edits: [start.span.through(rest).replace("!\"{joined}\"{tail}{start.closers}")],
    },
    Answer {
      label: "A further allergy, to {@menu.allergy_name(word)}",
      edits: [rest.replace("{start.closers} !{word}{tail}")],
    },
  ]

  for guess in guesses {
    if guess.edits == [span.replace("!{word}")] { continue }
    edits = guess.edits.map(change => change.span.through(rest).replace("{change.text}{tail}"))
    answers.push(Answer { label: guess.label, edits })
  }

  Question { span, text: "Is this a part of the allergy before it?", answers }
}
