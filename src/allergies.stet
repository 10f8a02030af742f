// Makes sure whose allergy each one is. An allergy belongs to the plates that it's written on, and
// no answer to a question about one leaves it out. moved_allergies.stet has the rule for a modifier
// that moves away from one.
import ./draft { Draft, Entry, Extent, Mark, are_in_order }
import ./meaning {
  has_clear_allergies, is_carried_to, is_clear_of, is_cut_off, warns, warns_of, warns_of_a_plate,
  warns_of_dish,
}
import ./menu { Menu }
import ./question { Answer, Cutoff, Question, Span }

pub fn among(marks: [Mark]) -> List<Text> {
  claim every name: Text { result.has(name) == warns(marks, name) }

  marks.filter_map(mark => if mark.wish is :allergy(name) { copy name } else { none })
}

pub fn was_carried(entry: Entry, name: Text) -> Bool {
  claim result == is_carried_to(entry, name)
  claim if result { warns_of_dish(entry, name) and warns_of_a_plate(entry, name) }

  entry.marks.any(mark => mark.is_carried and mark.wish is :allergy(written) and written == name)
}

// An allergy that comes before several dishes may be meant for all of them, and so may one that
// follows several with no comma between them, as in `bgr cola !nut` or `2 bgr 2 cola (1 !nut)`.
pub fn check_owners(menu: Menu, draft: Draft, cutoffs: [Cutoff] = []) {
  proved require are_in_order(draft.entries)
  claim succeeds == has_clear_allergies(draft, cutoffs)

  for mark in draft.loose {
    if mark.wish is :allergy(name) and draft.entries.size > 1 {
      prove warns(draft.loose, name)
      fail whose(menu, draft.entries, name, mark.span)
    }
  }

  for at in 0..draft.entries.size {
    // So every pair of dishes so far is clear, though each was compared with just one other.
    invariant are_clear_before(at, draft.entries, cutoffs)

    check_against_earlier(menu, draft.entries, at, cutoffs)
  }
}

spec fn are_clear_before(end: Int, entries: [Entry], cutoffs: [Cutoff]) -> Bool {
  every name: Text {
    every later in 0..end {
      every earlier in 0..later { is_clear_of(name, entries, earlier, later, cutoffs) }
    }
  }
}

fn check_against_earlier(menu: Menu, entries: [Entry], at: Int, cutoffs: [Cutoff]) {
  proved require 0 <= at < entries.size and are_in_order(entries)
  proved require are_clear_before(at, entries, cutoffs)
  claim succeeds == every name: Text {
    every earlier in 0..at { is_clear_of(name, entries, earlier, at, cutoffs) }
  }

  entry = entries[at]
  if entries.get(at - 1)?.clause != entry.clause { return }
  for mark in entry.marks_on(:whole_dish) {
    if mark.wish is :allergy(name) and is_in_doubt(name, :whole_dish, entries, at, cutoffs) {
      fail whose(menu, entries, name, mark.span)
    }
  }

  for mark in entry.marks_on(:some_plate) {
    if mark.wish is :allergy(name) and is_in_doubt(name, :some_plate, entries, at, cutoffs) {
      fail how_far(menu, entries, at, name, mark.span, cutoffs)
    }
  }
}

// Whether an earlier dish lacks an allergy that this one has, and hasn't been answered for.
fn is_in_doubt(name: Text, extent: Extent, entries: [Entry], at: Int, cutoffs: [Cutoff]) -> Bool {
  proved require 0 <= at < entries.size and are_in_order(entries)
  proved require are_clear_before(at, entries, cutoffs)
  claim result
    == (not is_carried_to(entries[at], name) and any earlier in 0..at {
      entries[earlier].clause == entries[at].clause
        and not is_cut_off(name, earlier, at, cutoffs)
        and not warns_of(extent, entries[earlier], name)
    })

  if was_carried(entries[at], name) { return false }
  start = start_of_doubt(name, extent, entries, at, cutoffs)
  entries[start..at].any(earlier => not was_carried(earlier, name))
}

// Walks back from the dish at this position, over those that its allergy may also be meant for, and
// returns the position of the earliest. It stops at a comma, a cutoff or a dish that has the
// allergy. Once that dish is clear, what it has is on those before it too, so it can stand for
// them. That isn't so of what was carried to it, so such a dish is passed over.
fn start_of_doubt(name: Text, extent: Extent, entries: [Entry], at: Int, cutoffs: [Cutoff]) -> Int {
  proved require 0 <= at < entries.size
  claim 0 <= result <= at
    and every earlier in result..at { is_passed(name, extent, entries, earlier, at, cutoffs) }
  claim result == 0 or not is_passed(name, extent, entries, result - 1, at, cutoffs)

  var start = at
  while start > 0
      and entries[start - 1].clause == entries[at].clause
      and (not entries[start - 1].has_allergy_on(extent, name)
        or was_carried(entries[start - 1], name))
      and not cutoffs.any(cutoff => cutoff.allergy == name and cutoff.dish == start) {
    start -= 1
  }

  start
}

// The walk back from `at` doesn't stop at the earlier dish.
spec fn is_passed(
  name: Text,
  extent: Extent,
  entries: [Entry],
  earlier: Int,
  at: Int,
  cutoffs: [Cutoff],
) -> Bool {
  entries[earlier].clause == entries[at].clause
    and not is_cut_off(name, earlier, at, cutoffs)
    and (not warns_of(extent, entries[earlier], name) or is_carried_to(entries[earlier], name))
}

fn whose(menu: Menu, entries: [Entry], name: Str, span: Span) -> Question {
  written = menu.spell_allergy(name)
  var answers = List<Answer>()
  for at, entry in entries {
    answers.push(Answer {
      label: "Only {entry.the()} (dish {at + 1})",
      edits: [span.erase(), entry.head.append(written)],
      cutoff: Cutoff { allergy: name, dish: at },
    })
  }

  answers.push(Answer {
    label: "Every dish on the line",
    edits: [span.erase()] + entries.map(entry => entry.head.append(written)),
  })

  Question { span, text: "Which plates does the allergy to {name} apply to?", answers }
}

// Asks about an allergy that's on just some plates of the dish at this position.
fn how_far(
  menu: Menu,
  entries: [Entry],
  at: Int,
  name: Text,
  span: Span,
  cutoffs: [Cutoff],
) -> Question {
  proved require 0 <= at < entries.size

  first = start_of_doubt(name, :some_plate, entries, at, cutoffs)
  lacking = entries[first..at].filter(entry => not was_carried(entry, name))
  Question {
    span,
    text: "Does the allergy to {name} apply to an earlier dish too? To pick one plate, retype the line.",
    answers: [
      Answer {
        label: "Only where it's written",
        edits: [],
        cutoff: Cutoff { allergy: name, dish: at },
      },
      Answer {
        label: "Also {lacking.map(entry => entry.the()).join(" and ")}",
        edits: lacking.map(entry => entry.head.append(menu.spell_allergy(name))),
        cutoff: Cutoff { allergy: name, dish: first },
      },
    ],
  }
}
