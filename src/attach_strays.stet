// Places the strays: the modifiers that can't stay with the dish that they follow.
part of attach

// Strays wait until every dish has its own modifiers, so that they never displace one.
fn place_strays(
  menu: Menu,
  draft: Draft,
  cutoffs: [Cutoff],
  strays: [Stray],
  edit placements: List<Placement>,
) {
  proved require placements.size == draft.entries.size and are_strays_of(strays, draft)
  proved require every at, entry in draft.entries {
    are_distinct(entry.dish.slots) and suit(placements[at].shared, entry.dish)
  }

  claim placements.size == draft.entries.size
  claim every at, entry in draft.entries { suit(placements[at].shared, entry.dish) }
  claim if succeeds {
    every stray in strays {
      stray.may_move()
        and has_one_taker(stray.placed.modifier, stray.clause, draft)
        and is_free(stray, draft, cutoffs)
    }
  }

  claim if succeeds {
    every at, entry in draft.entries {
      every modifier: Modifier {
        holds(placements[at].shared, modifier)
          == (holds((old placements)[at].shared, modifier) or bring(strays, modifier, entry, draft))
      }
    }
  }

  stray_set = Set.of(
    strays.filter(stray => stray.may_move()).map(stray => (stray.clause, stray.placed.modifier))
  )
  prove is_stray_set_of(stray_set, draft)
  in_order = strays.sorted_by(stray => stray.placed.span.start)
  prove every entry in draft.entries {
    every modifier: Modifier {
      bring(in_order, modifier, entry, draft) == bring(strays, modifier, entry, draft)
    }
  }

  for done, stray in in_order {
    // Stated so that the proof needs no long search.
    invariant every earlier in in_order[..done] {
      earlier.may_move()
        and has_one_taker(earlier.placed.modifier, earlier.clause, draft)
        and is_free(earlier, draft, cutoffs)
    }

    invariant every at, entry in draft.entries {
      every modifier: Modifier {
        holds(placements[at].shared, modifier)
          == (holds((old placements)[at].shared, modifier)
            or bring(in_order[..done], modifier, entry, draft))
      }
    }

    so_far = Progress { menu, entries: draft.entries, cutoffs, placements }
    (at, placed) = sole_taker(stray, stray_set, draft, placements)
      else fail so_far.stray_question(stray, stray_set)
    if so_far.side_doubt(placed, stray.home, at) is some(question) { fail question }
    if stray.home is some(home)
        and moved_allergies.needs_question(draft.entries, home, at, placed.brackets, cutoffs) {
      fail so_far.stray_question(stray, stray_set)
    }

    placements[at].shared.push(placed)
  }
}

// The readings of a stray that the entry's dish, or a side that it has outside parentheses, can
// take.
fn takers(entry: Entry, written: Modifier, stray_set: StraySet) -> List<Modifier> {
  claim every draft: Draft {
    if are_distinct(entry.dish.slots) and is_stray_set_of(stray_set, draft) {
      every modifier: Modifier {
        result.has(modifier) == can_move_as(written, modifier, entry, draft)
      }
    }
  }

  entry.dish.readings(written)
    .filter(reading => entry.dish.takes(reading) and is_shared_side(reading.side, entry, stray_set))
}

// None stands for the dish itself. The side may be a stray too.
fn is_shared_side(side: Text?, entry: Entry, stray_set: StraySet) -> Bool {
  claim every draft: Draft {
    if is_stray_set_of(stray_set, draft) {
      result == if side is some(code) { has_side(entry, code, draft) }
    }
  }

  if side is none { return true }
  allowed = entry.dish.slots.flat_map(slot => slot.settings.map(setting => setting.modifier))
  named =
    written_in(entry.marks) + allowed.filter(modifier => stray_set.has((entry.clause, modifier)))
  prove every modifier: Modifier {
    if is_offered(entry.dish, modifier) {
      named.has(modifier)
        == (writes(entry.marks, modifier) or stray_set.has((entry.clause, modifier)))
    }
  }

  entry.dish.serves(side, named, [])
}

fn sole_taker(
  stray: Stray,
  stray_set: StraySet,
  draft: Draft,
  placements: [Placement],
) -> (Int, Placed)? {
  proved require placements.size == draft.entries.size and is_stray_set_of(stray_set, draft)
  proved require every entry in draft.entries { are_distinct(entry.dish.slots) }
  claim if result is some((at, placed)) {
    stray.may_move()
      and is_sole_taker(stray.placed.modifier, stray.clause, at, placed.modifier, draft)
      and has_one_taker(stray.placed.modifier, stray.clause, draft)
  }

  claim if result is some((at, placed)) and suit(placements[at].shared, draft.entries[at].dish) {
    suit(placements[at].shared + [placed], draft.entries[at].dish)
  }

  if not stray.may_move() { return none }
  written = stray.placed.modifier
  var found: (Int, Modifier)? = none
  for done, entry in draft.entries {
    invariant if found is some((at, _)) { 0 <= at < done }
    invariant every at, earlier in draft.entries[..done] {
      every modifier: Modifier {
        (earlier.clause == stray.clause and can_move_as(written, modifier, earlier, draft))
          == (found == (at, modifier))
      }
    }

    if entry.clause != stray.clause { continue }
    readings = takers(entry, written, stray_set)
    reading = readings.first() else continue
    if found is not none or readings.size > 1 { return none }
    found = (done, reading)
  }

  (at, modifier) = try found
  if objection(draft.entries[at].dish, modifier, placements[at].shared) is not none { return none }

  // The note about a side is enough for what's in its brackets.
  (at, Placed { ..stray.placed, modifier, needs_note: written.side is none })
}
