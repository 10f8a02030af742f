// Makes sure whose allergy each one is. An allergy belongs to the plates that it's written on, and
// no answer to a question about one leaves it out.
import ./draft { Draft, Entry, Mark, are_in_order }
import ./meaning { has_clear_allergies, is_clear_of, is_cut_off, warns, warns_of_dish }
import ./menu { Menu }
import ./question { Answer, Cutoff, Question, Span }

pub fn among(marks: [Mark]) -> List<Text> {
  claim every name: Text { result.has(name) == warns(marks, name) }

  marks.filter_map(mark => if mark.wish is :allergy(name) { copy name } else { none })
}

// A subgroup that has all of the plates picks out none, so `cola (!nut)` is just `cola !nut`.
fn marks_of_dish(entry: Entry) -> List<Mark> {
  claim every name: Text { warns(result, name) == warns_of_dish(entry, name) }

  var marks = copy entry.marks
  for group in entry.groups {
    if group.count == entry.quantity { marks.extend(group.marks) }
  }

  marks
}

// An allergy that comes before several dishes may be meant for all of them, and so may one that
// follows several with no comma between them, as in `bgr cola !nut` or `2 bgr 2 cola (1 !nut)`.
pub fn check_owners(menu: Menu, draft: Draft, cutoffs: [Cutoff] = []) {
  proved require are_in_order(draft.entries)
  claim succeeds == has_clear_allergies(draft, cutoffs)

  for mark in draft.loose {
    if mark.wish is :allergy(name) and draft.entries.size > 1 {
      prove warns(draft.loose, name)
      fail whose(menu, draft.entries, name, mark.span)
    }
  }

  // Once a dish is clear, what it has is on those before it too, so it can stand for them.
  for at in 0..draft.entries.size {
    // So every pair of dishes so far is clear, though only neighbors were compared.
    invariant every name: Text {
      every later in 0..at {
        every earlier in 0..later { is_clear_of(name, draft.entries, earlier, later, cutoffs) }
      }
    }

    check_against_previous(menu, draft.entries, at, cutoffs)
  }
}

fn check_against_previous(menu: Menu, entries: [Entry], at: Int, cutoffs: [Cutoff]) {
  proved require 0 <= at < entries.size
  claim succeeds == every name: Text { at == 0 or is_clear_of(name, entries, at - 1, at, cutoffs) }

  entry = entries[at]
  previous = entries.get(at - 1) else return
  if previous.clause != entry.clause { return }
  if unmatched(marks_of_dish(entry), marks_of_dish(previous), at, cutoffs) is some((name, span)) {
    fail whose(menu, entries, name, span)
  }

  if unmatched(entry.all_marks(), previous.all_marks(), at, cutoffs) is some((name, span)) {
    fail how_far(menu, entries, at, name, span, cutoffs)
  }
}

// The first of a dish's allergies that the previous dish lacks, and that hasn't been answered for.
fn unmatched(marks: [Mark], previous: [Mark], dish: Int, cutoffs: [Cutoff]) -> (Text, Span)? {
  claim if result is some((name, _)) {
    warns(marks, name)
      and not warns(previous, name)
      and not is_cut_off(name, dish - 1, dish, cutoffs)
  }

  claim if result is none {
    every name: Text {
      if warns(marks, name) {
        warns(previous, name) or is_cut_off(name, dish - 1, dish, cutoffs)
      }
    }
  }

  matched = among(previous)
  for mark in marks {
    :allergy(name) = mark.wish else continue
    if not matched.has(name) and not cutoffs.has(Cutoff { allergy: name, dish }) {
      return (name, mark.span)
    }
  }

  none
}

fn whose(menu: Menu, entries: [Entry], name: Str, span: Span) -> Question {
  written = menu.spell_allergy(name)
  var answers = List<Answer>()
  for at, entry in entries {
    answers.push(Answer {
      label: "Only {entry.the()} (dish {at + 1})",
      edits: [span.erase(), entry.head.append(written)],
      cutoff: Cutoff { allergy: name, dish: at },
    })
  }

  answers.push(Answer {
    label: "Every dish on the line",
    edits: [span.erase()] + entries.map(entry => entry.head.append(written)),
  })

  Question { span, text: "Which plates does the allergy to {name} apply to?", answers }
}

// Asks about an allergy that's on just some plates of the dish at this position.
fn how_far(
  menu: Menu,
  entries: [Entry],
  at: Int,
  name: Text,
  span: Span,
  cutoffs: [Cutoff],
) -> Question {
  var first = at
  while first > 0
      and entries[first - 1].clause == entries[at].clause
      and not among(entries[first - 1].all_marks()).has(name)
      and not cutoffs.has(Cutoff { allergy: name, dish: first }) {
    first -= 1
  }

  lacking = entries[first..at]
  Question {
    span,
    text: "Does the allergy to {name} apply to an earlier dish too? To pick one plate, retype the line.",
    answers: [
      Answer {
        label: "Only where it's written",
        edits: [],
        cutoff: Cutoff { allergy: name, dish: at },
      },
      Answer {
        label: "Also {lacking.map(entry => entry.the()).join(" and ")}",
        edits: lacking.map(entry => entry.head.append(menu.spell_allergy(name))),
        cutoff: Cutoff { allergy: name, dish: first },
      },
    ],
  }
}
