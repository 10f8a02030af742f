// Keeps a modifier from moving away from an allergy unasked, as in `cola sub sal !nut bgr mr`.
//
// A move *leaves an allergy behind* if the dish that the modifier follows, its home, has that
// allergy, the dish that takes the modifier has it on none of its plates, and the server hasn't
// answered for it.
// - A move to a later dish is asked about if it leaves an allergy behind. So is that of any side
//   with an allergy in its brackets, since that has to reach every plate that gets the side.
// - For a move to an earlier dish, the one question is whose the allergy is, which
//   allergies.check_owners asks whether or not anything moves. It never asks about an allergy that
//   was carried, so leaving one of those behind is asked about here.
//
// An answer that moves a modifier carries along the allergies that would be left behind.
import ./allergies { was_carried }
import ./draft { Brackets, Entry }
import ./meaning { is_carried_to, is_left_behind }
import ./question { Cutoff }

// Whether a move between the dishes at these positions, in one clause, needs a question of its own.
// The brackets are those of a side that moves.
pub fn needs_question(
  entries: [Entry],
  home: Int,
  taker: Int,
  brackets: Brackets?,
  cutoffs: [Cutoff],
) -> Bool {
  claim result or may_move_unasked(entries, home, taker, cutoffs)

  if home < taker {
    (brackets is some(inside) and not inside.allergies.is_empty())
      or not left_behind(entries, home, taker, cutoffs).is_empty()
  } else {
    left_behind(entries, home, taker, cutoffs).any(name => was_carried(entries[home], name))
  }
}

// The allergies that a modifier would leave behind by moving between the dishes at these positions,
// except those that the server has answered for.
pub fn left_behind(entries: [Entry], home: Int, taker: Int, cutoffs: [Cutoff]) -> List<Text> {
  claim every name: Text {
    result.has(name) == is_left_behind(name, entries, home, taker, cutoffs)
  }

  var names = List<Text>()
  for name in allergies.among(entries[home].marks_on(:some_plate)) {
    is_answered = cutoffs.any(cutoff => {
      cutoff.allergy == name and entries.get(cutoff.dish)?.clause == entries[home].clause
    })

    if not is_answered and not entries[taker].has_allergy_on(:some_plate, name) {
      names.push_unique(name)
    }
  }

  names
}

// Whatever the move leaves behind is something that allergies.check_owners asks about.
pub spec fn may_move_unasked(entries: [Entry], home: Int, taker: Int, cutoffs: [Cutoff]) -> Bool {
  opaque
  every name: Text {
    if is_left_behind(name, entries, home, taker, cutoffs) {
      taker < home and not is_carried_to(entries[home], name)
    }
  }
}
