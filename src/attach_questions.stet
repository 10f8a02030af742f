// Words the questions about a modifier that can't be placed.
part of attach

fn no_plate_left(placed: Placed, reason: Str) -> Question {
  Question {
    span: placed.span,
    text: "No plate is left for this, since {reason}.",
    answers: [placed.leave_out()],
  }
}

// Asks where a stray belongs, and offers each dish or side on the line that can take it.
fn Progress.stray_question(self, stray: Stray, stray_set: StraySet) -> Question {
  modifier = stray.placed.modifier
  var moves = List<Answer>()
  for at, entry in @entries {
    shared = @placements[at].shared
    if modifier.side is none {
      for reading in takers(entry, modifier, stray_set) {
        if at == stray.home and reading == modifier { continue }
        if modifiers_in(shared).has(reading) { continue }
        moves.push(@move_to(stray.placed, stray.home, reading, at))
      }
    } else if stray.may_move() and entry.clause == stray.clause and entry.dish.allows(modifier) {
      // It's in the brackets of a side that has moved here, and is for that side alone.
      reason = objection(entry.dish, modifier, shared) else continue
      return question_for(stray.placed, reason, entry.dish, entry.quantity, moves: [])
    }
  }

  at = stray.home else return which_dish(stray.placed, moves)
  home = @entries[at]
  var question = question_for(stray.placed, stray.objection, home.dish, home.quantity, moves)
  if stray.objection is :is_any_of(_) {
    question.answers.append(@moves_to_sides(stray.placed, at, at))
  }

  question
}

// Asks about a modifier that follows no dish.
fn which_dish(placed: Placed, take moves: List<Answer>) -> Question {
  Question {
    span: placed.span,
    text: "Which dish is \"{placed.modifier.written()}\" for?",
    answers: moves + [placed.leave_out()],
  }
}

// Asks about a modifier that both the dish and a side, or several sides, can take.
fn whose(placed: Placed, readings: [Modifier], dish: Dish, count: Int) -> Question {
  span = placed.span
  owners = readings.map(reading => dish.the_owner(reading, count))
  settled = readings.map(reading => tokens.spell_settled(reading))
  var answers = List<Answer>()
  for at, owner in owners {
    answers.push(Answer { label: "Only {owner}", edits: [span.replace(settled[at])] })
  }

  answers.push(Answer {
    label: if owners.size == 2 { "Both" } else { "All of them" },
    edits: [span.replace(settled.join(" "))],
  })

  Question { span, text: "Is \"{placed.modifier.written()}\" for {owners.join(" or ")}?", answers }
}

// Puts the objection to the server. The answers that move the modifier come first.
fn question_for(
  placed: Placed,
  reason: Objection,
  dish: Dish,
  count: Int,
  moves: [Answer],
) -> Question {
  Placed { modifier, span, .. } = placed
  written = modifier.written()
  owner = dish.the_owner(modifier, count)
  text = match reason {
    :is_any_of(readings) => return whose(placed, readings, dish, count)
    :not_allowed => "The menu doesn't allow \"{written}\" on {owner}. What did you mean?"
    :changes_nothing => "\"{written}\" would change nothing on {owner}. What did you mean?"
    :clashes(other) =>
      "There's already \"{other.modifier.written()}\" on {owner}. What did you mean?"
  }

  // If a side that moved is among the answers, the others say that the modifier isn't that side's.
  settles = not placed.moved_sides.is_empty() and not moves.is_empty()
  extra = Modifier { ..modifier, action: :extra }
  make_extra = span.replace(
    if extra.side is none and not settles { extra.written() } else { tokens.spell_settled(extra) }
  )
  var answers = copy moves
  if reason is :clashes(other) and other.modifier != modifier {
    answers.push(Answer {
      label: "Use it in place of \"{other.modifier.written()}\"",
      edits: if settles {
        [other.erase(), span.replace(tokens.spell_settled(modifier))]
      } else {
        [other.erase()]
      },
    })
  } else if reason is :clashes(other) and modifier.action is :add {
    answers.push(Answer { label: "Make it extra", edits: [other.erase(), make_extra] })
  } else if reason is :changes_nothing and modifier.action is :add {
    answers.push(Answer { label: "Make it extra", edits: [make_extra] })
  }

  answers.push(placed.leave_out())
  Question { span, text, answers }
}
