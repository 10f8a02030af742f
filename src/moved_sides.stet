// Asks about a modifier that was written after a side that has moved to another dish, as in
// `bgr mr cae sub sal -crou`. That can only be judged once the side has been placed.
part of attach

// The first such doubt about the modifiers that have been placed.
fn Progress.first_side_doubt(self, before: Span? = none) -> Question? {
  for at, placement in @placements {
    followers =
      after_moved_sides(placement.shared) + placement.groups.flat_map(own => after_moved_sides(own))
    for placed in followers.sorted_by(placed => placed.span.start) {
      if before is some(limit) and placed.span.start >= limit.start { break }
      if @side_doubt(placed, at, at) is some(question) { return question }
    }
  }

  none
}

fn after_moved_sides(all_placed: [Placed]) -> List<Placed> {
  all_placed.filter(placed => not placed.moved_sides.is_empty())
}

// The question, if any, that has to be asked before a modifier goes to the entry at this position.
fn Progress.side_doubt(self, placed: Placed, home: Int?, at: Int) -> Question? {
  to_sides = @moves_to_sides(placed, home, at)
  if to_sides.is_empty() { return none }
  Placed { modifier, span, .. } = placed
  entry = @entries[at]
  to_entry = if home == at {
    Answer {
      label: owner_label(modifier, entry, at),
      edits: [span.replace(tokens.spell_settled(modifier))],
    }
  } else {
    @move_to(placed, home, modifier, at)
  }

  owner = entry.dish.side_with(modifier.side, entry.the())
  Question {
    span,
    text: "Is \"{modifier.written()}\" for {owner}, or for the side that it follows?",
    answers: [to_entry].list() + to_sides,
  }
}

// An answer for each moved side that can take the modifier, unless it's going there anyway.
fn Progress.moves_to_sides(self, placed: Placed, home: Int?, at: Int) -> List<Answer> {
  var answers = List<Answer>()
  for side in placed.moved_sides {
    owner = @dish_with(side) else continue
    reading = Modifier { ..placed.modifier, side: side.code }
    if @entries[owner].dish.takes(reading) and (owner != at or reading != placed.modifier) {
      answers.push(@move_to(placed, home, reading, owner))
    }
  }

  answers
}

// Returns none if a later answer has taken the side away.
fn Progress.dish_with(self, side: MovedSide) -> Int? {
  wanted = option(side.code)
  @placements[side.search_from..]
    .find_where(placement => placement.shared.any(placed => placed.modifier == wanted))
    .map(offset => side.search_from + offset)
}
