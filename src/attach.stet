// Decides which dish each modifier belongs to. It belongs to the dish that it follows, if that dish
// allows it, and otherwise to the only dish of its clause that does. Any other case is a question.
import ./draft { Draft, Entry, Group, Mark }
import ./menu { Dish, Menu, Modifier, Slot }
import ./question { Answer, Question, Span, leave_out }

pub data Placed { modifier: Modifier, span: Span }

// The modifiers of one of the draft's entries, with a list for each of its groups.
pub data Placement { shared: List<Placed> = [], groups: List<List<Placed>> = [] }

// There's a placement for each entry, and a note for each modifier that went to another dish.
pub data Attached { placements: List<Placement>, notes: List<Text> = [] }

type Objection = no_dish | not_allowed | changes_nothing | clashes(Placed)

// A modifier that can't stay where it was written. Its home is the entry that it follows.
type Stray { placed: Placed, clause: Int, home: Int?, objection: Objection }

fn in_slot(slot: Slot, all_placed: [Placed]) -> Placed? {
  all_placed.first_where(placed => slot.has(placed.modifier))
}

// Why the dish can't take a modifier `beside` those that it has. A subgroup may override the ones
// that it `inherits`.
fn objection(
  dish: Dish,
  modifier: Modifier,
  beside: [Placed] = [],
  inherits: [Placed] = [],
) -> Objection? {
  slot = dish.slot_for(modifier) else return :not_allowed
  if in_slot(slot, beside) is some(other) { return :clashes(other) }

  // Naming the standard option is harmless, but `+on` on a dish with onion may well mean extra.
  current = in_slot(slot, inherits)?.modifier else slot.standard?.modifier
  if current == modifier and modifier.action is not :choose { :changes_nothing } else { none }
}

fn modifier_of(mark: Mark) -> Placed? {
  if mark.wish is :modifier(modifier) { Placed { modifier, span: mark.span } } else { none }
}

pub fn modifiers(menu: Menu, draft: Draft) -> Attached {
  var attached = Attached { placements: [] }, strays = List<Stray>()
  for mark in draft.loose {
    placed = modifier_of(mark) else continue
    strays.push(Stray { placed, clause: mark.clause, home: none, objection: :no_dish })
  }

  for at, entry in draft.entries {
    var shared = List<Placed>()
    for placed in entry.marks.filter_map(mark => modifier_of(mark)) {
      if objection(entry.dish, placed.modifier, shared) is some(reason) {
        strays.push(Stray { placed, clause: entry.clause, home: at, objection: reason })
      } else {
        shared.push(placed)
      }
    }

    attached.placements.push(Placement { shared })
  }

  // Strays wait until every dish has its own modifiers, so that they never displace one.
  for stray in strays.sorted_by(each_stray => each_stray.placed.span.start) {
    at = sole_taker(stray, draft.entries, attached.placements)
      else fail stray_question(menu, stray, draft.entries, attached.placements)
    attached.placements[at].shared.push(stray.placed)
    attached.notes.push("\"{stray.placed.modifier.written()}\" went to {draft.entries[at].the()}.")
  }

  for at, entry in draft.entries {
    edit placement = attached.placements[at]
    placement.groups =
      entry.groups.map(group => place_in_group(entry.dish, group, placement.shared))
    check_reach(entry, placement)
  }

  attached
}

fn sole_taker(stray: Stray, entries: [Entry], placements: [Placement]) -> Int? {
  if stray.objection is :changes_nothing | :clashes(_) { return none }
  modifier = stray.placed.modifier
  var takers = List<Int>()
  for at, entry in entries {
    if entry.clause == stray.clause and objection(entry.dish, modifier) is none { takers.push(at) }
  }

  [at] = takers else return none
  if objection(entries[at].dish, modifier, placements[at].shared) is none { at } else { none }
}

// A modifier in parentheses never moves to another dish, since the count wouldn't go with it.
fn place_in_group(dish: Dish, group: Group, shared: [Placed]) -> List<Placed> {
  var own = List<Placed>()
  for placed in group.marks.filter_map(mark => modifier_of(mark)) {
    if objection(dish, placed.modifier, own, shared) is some(reason) {
      fail question_for(placed, reason, dish.the(group.count), moves: [])
    }

    own.push(placed)
  }

  own
}

// A shared modifier that every subgroup overrides would vanish from the order.
fn check_reach(entry: Entry, placement: Placement) {
  if entry.groups.sum(group => Int(group.count)) < entry.quantity { return }
  for placed in placement.shared {
    slot = entry.dish.slot_for(placed.modifier) else panic("a placed modifier is allowed")
    if placement.groups.all(
      own => in_slot(slot, own) is some(other) and other.modifier != placed.modifier
    ) {
      fail Question {
        span: placed.span,
        text: "No plate is left for this, since every subgroup says otherwise.",
        answers: [leave_out(placed.span)],
      }
    }
  }
}

fn stray_question(menu: Menu, stray: Stray, entries: [Entry], placements: [Placement]) -> Question {
  Placed { modifier, span } = stray.placed
  var moves = List<Answer>()
  for at, entry in entries {
    if at == stray.home or objection(entry.dish, modifier) is not none { continue }
    var move = Answer {
      label: "It's for {entry.the()} (dish {at + 1})",
      edits: [span.erase(), entry.head.append(menu.spell(modifier))],
    }

    if objection(entry.dish, modifier, placements[at].shared) is some(:clashes(other)) {
      if other.modifier == modifier { continue }
      move.label.add(", in place of \"{other.modifier.written()}\"")
      move.edits.push(other.span.erase())
    }

    moves.push(move)
  }

  question_for(
    stray.placed,
    stray.objection,
    stray.home.map(at => entries[at].the()) else "",
    moves,
  )
}

fn question_for(placed: Placed, reason: Objection, the_dish: Str, moves: [Answer]) -> Question {
  Placed { modifier, span } = placed
  written = modifier.written()
  var answers = copy moves
  if reason is :clashes(other) and other.modifier != modifier {
    answers.push(Answer {
      label: "Use it in place of \"{other.modifier.written()}\"",
      edits: [other.span.erase()],
    })
  } else if reason is :clashes(other) and modifier.action is :add {
    answers.push(Answer {
      label: "Make it extra",
      edits: [other.span.erase(), span.replace("+{written}")],
    })
  } else if reason is :changes_nothing and modifier.action is :add {
    answers.push(Answer { label: "Make it extra", edits: [span.replace("+{written}")] })
  }

  answers.push(leave_out(span))
  text = match reason {
    :no_dish => "Which dish is \"{written}\" for?"
    :not_allowed => "The menu doesn't allow \"{written}\" on {the_dish}. What did you mean?"
    :changes_nothing => "\"{written}\" would change nothing on {the_dish}. What did you mean?"
    :clashes(other) =>
      "There's already \"{other.modifier.written()}\" on {the_dish}. What did you mean?"
  }

  Question { span, text, answers }
}
