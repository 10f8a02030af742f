// Makes sure whose allergy each one is. An allergy belongs to the plates that it's written on, and
// no answer to a question about one leaves it out.
import ./draft { Draft, Entry, Mark }
import ./meaning { has_clear_allergies, warns, warns_of_dish }
import ./menu { Menu }
import ./question { Answer, Edit, Question, Span }

pub fn among(marks: [Mark]) -> List<Text> {
  claim every name: Text { result.has(name) == warns(marks, name) }

  marks.filter_map(mark => if mark.wish is :allergy(name) { copy name } else { none })
}

// A subgroup that has all of the plates picks out none, so `cola (!nut)` is just `cola !nut`.
fn marks_of_dish(entry: Entry) -> List<Mark> {
  claim every name: Text { warns(result, name) == warns_of_dish(entry, name) }

  var marks = copy entry.marks
  for group in entry.groups {
    if group.count == entry.quantity { marks.extend(group.marks) }
  }

  marks
}

// An allergy that comes before several dishes may be meant for all of them, and so may one that
// follows several with no comma between them, as in `bgr cola !nut`.
pub fn check_owners(menu: Menu, draft: Draft) {
  claim succeeds == has_clear_allergies(draft)

  for mark in draft.loose {
    if mark.wish is :allergy(name) and draft.entries.size > 1 {
      prove warns(draft.loose, name)
      fail whose(menu, draft.entries, name, mark.span)
    }
  }

  for at, entry in draft.entries {
    for mark in marks_of_dish(entry) {
      :allergy(name) = mark.wish else continue
      if is_in_doubt(name, entry, draft.entries[..at]) {
        fail whose(menu, draft.entries, name, mark.span)
      }
    }
  }
}

fn is_in_doubt(name: Text, entry: Entry, before: [Entry]) -> Bool {
  claim result == any earlier in before {
    earlier.clause == entry.clause and not warns_of_dish(earlier, name)
  }

  before.any(
    earlier => earlier.clause == entry.clause and not among(marks_of_dish(earlier)).has(name)
  )
}

fn whose(menu: Menu, entries: [Entry], name: Str, span: Span) -> Question {
  written = menu.spell_allergy(name)
  var answers = List<Answer>()
  for at, entry in entries {
    var edits: List<Edit> = [span.erase(), entry.head.append(written)]

    // Without the comma, the answer would raise the same question again.
    if entries.get(at - 1)?.clause == entry.clause {
      edits.append(comma_before(menu, entries, at, name))
    }

    answers.push(Answer { label: "Only {entry.the()} (dish {at + 1})", edits })
  }

  answers.push(Answer {
    label: "Every dish on the line",
    edits: [span.erase()] + entries.map(entry => entry.head.append(written)),
  })

  Question { span, text: "Which plates does the allergy to {name} apply to?", answers }
}

// The comma would also settle the other allergies that are in doubt behind it, though nobody has
// been asked about them. So they move next to it, where they follow no dish.
fn comma_before(menu: Menu, entries: [Entry], first: Int, settled: Str) -> List<Edit> {
  var edits = List<Edit>(), comma = ","
  for at in first..entries.size {
    entry = entries[at]
    if entry.clause != entries[first].clause { break }
    for mark in marks_of_dish(entry) {
      :allergy(name) = mark.wish else continue
      if name != settled and is_in_doubt(name, entry, entries[..at]) {
        edits.push(mark.span.erase())
        comma.add(" {menu.spell_allergy(name)}")
      }
    }
  }

  edits + [entries[first].head.prepend(comma)]
}
