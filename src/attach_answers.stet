// Writes the answers that move a modifier or leave it out, as edits to the line.
part of attach

// A side's brackets go with it, but an allergy in them is never erased.
fn Placed.erase(self) -> Edit {
  some(brackets) = @brackets else return @span.erase()
  @span.through(brackets.span).replace(brackets.allergies.join(" "))
}

fn Placed.leave_out(self) -> Answer { Answer { label: "Leave it out", edits: [@erase()] } }

// The answer that moves a modifier from its home to the entry at this position.
fn Progress.move_to(self, placed: Placed, home: Int?, reading: Modifier, at: Int) -> Answer {
  entry = @entries[at]

  // A side with no brackets stays open to a dish that it came before.
  stays_open = placed.brackets is none and placed.span.start < entry.head.start
  is_side = entry.dish.is_side(reading)
  written = if is_side and not stays_open {
    inside = placed.brackets.map(typed => typed.modifiers + typed.allergies) else []
    spelling.side_with_brackets(@menu, reading, inside)
  } else {
    spelling.after_head(@menu, entry, reading)
  }

  // The modifiers that follow a side with no brackets may still be its own.
  removal = if placed.brackets is none and is_side {
    placed.span.replace(tokens.spell_moved(reading.code, at))
  } else {
    placed.erase()
  }

  var move = Answer {
    label: owner_label(reading, entry, at),
    edits: [removal, entry.head.append(written)],
  }

  if objection(entry.dish, reading, @placements[at].shared) is some(:clashes(other)) {
    move.label.add(", in place of \"{other.modifier.written()}\"")
    move.edits.push(other.erase())
  }

  carried = home.map(from => moved_allergies.left_behind(@entries, from, at, @cutoffs)) else []
  if not carried.is_empty() {
    move.label.add(", along with the allergy to {carried.join(" and ")}")
  }

  for name in carried {
    move.edits.push(entry.head.append(tokens.spell_carried(@menu, name)))
  }

  move
}

fn owner_label(modifier: Modifier, entry: Entry, at: Int) -> Text {
  "It's for {entry.dish.side_with(modifier.side, entry.the())} (dish {at + 1})"
}
