// Decides which dish or side each modifier belongs to. It belongs to the dish that it follows, or
// to a side that was named there with no brackets. If none of those allows it, it belongs to the
// only dish or side of its clause that can take it. Any other case is a question.
//
// This file places the modifiers that stay with their dish, and attach_strays.stet those that move.
// The other parts hold the terms that the claims use, the questions and their answers.
part attach_answers, attach_questions, attach_rules, attach_strays, moved_sides

import ./draft { Brackets, Draft, Entry, Group, Mark, are_from, written_in }
import ./meaning {
  all_written, are_of_group, belongs, can_move_as, goes_as, has_clear_modifiers, has_one_taker,
  has_one_way, has_side, has_to_move, is_at_hand, is_loose, is_refused, is_settled, is_sole_taker,
  is_stray, keeps, may_mean, passes_modifier, refuses, stays_as, writes,
}
import ./menu {
  Dish, Menu, Modifier, Slot, are_allowed, are_distinct, are_served, can_take, is_offered,
  is_reading, offers, option,
}
import ./moved_allergies { may_move_unasked }
import ./question { Answer, Cutoff, Edit, Question, Span }
import ./side_tracker { MovedSide }
import ./spelling
import ./tokens

pub data Placed {
  modifier: Modifier,
  span: Span,
  brackets: Brackets?,
  moved_sides: List<MovedSide>,  // Those of its mark's `sides_before`.
  needs_note: Bool = false,      // It went to a dish or a side that it wasn't written on.
}

pub fn modifiers_in(all_placed: [Placed]) -> List<Modifier> {
  claim result == listed(all_placed)

  all_placed.map(placed => placed.modifier)
}

// The modifiers of one of the draft's entries, with a list for each of its groups.
pub data Placement { shared: List<Placed> = [], groups: List<List<Placed>> = [] }

// There's a placement for each entry, and a note for each modifier that had to move.
pub data Attached { placements: List<Placement>, notes: List<Text> }

type Objection = not_allowed | changes_nothing | clashes(Placed) | is_any_of(List<Modifier>)

// A modifier that can't stay where it was written. Its home is the entry that it follows. One
// that follows no dish has no home, and is placed like one that its dish doesn't allow.
type Stray { placed: Placed, clause: Int, home: Int?, objection: Objection }

// The strays that may move, each with its clause.
type StraySet = Set<(Int, Modifier)>

// The line's dishes, with the modifiers that they have so far.
type Progress { menu: read Menu, entries: [Entry], cutoffs: [Cutoff], placements: [Placement] }

fn Stray.may_move(self) -> Bool { @objection is :not_allowed }

fn in_slot(slot: Slot, all_placed: [Placed]) -> Placed? {
  all_placed.first_where(placed => slot.has(placed.modifier))
}

// Why the dish can't take a modifier `beside` those that it has. A subgroup may override the ones
// that it `inherits`.
fn objection(
  dish: Dish,
  modifier: Modifier,
  beside: [Placed] = [],
  inherits: [Placed] = [],
) -> Objection? {
  claim (result is some(:not_allowed)) == not is_offered(dish, modifier)
  claim if are_distinct(dish.slots) and suit(inherits, dish) and beside.is_empty() {
    (result is none) == can_take(dish, modifier, listed(inherits))
  }

  claim if are_distinct(dish.slots) and suit(inherits, dish) and result is none {
    can_take(dish, modifier, listed(inherits)) and fits_beside(modifier, beside, dish)
  }

  slot = dish.slot_for(modifier) else return :not_allowed
  if in_slot(slot, beside) is some(other) { return :clashes(other) }
  if slot.takes(modifier, in_slot(slot, inherits)?.modifier) { none } else { :changes_nothing }
}

// The readings that need no move: as it's written, or for one of the mark's open sides.
fn near(readings: [Modifier], written: Modifier, mark: Mark) -> List<Modifier> {
  proved require mark.wish == :modifier(written)
  proved require every reading in readings { is_reading(reading, written) }
  claim every modifier: Modifier {
    result.has(modifier) == (readings.has(modifier) and may_mean(mark, modifier))
  }

  readings.filter(
    reading => reading == written
      or (reading.side is some(side) and mark.sides_before.open.has(side))
  )
}

// Puts the modifier with whichever of its readings can be taken. If that can't be done, it also
// returns why.
fn settle(
  dish: Dish,
  written: Placed,
  readings: [Modifier],
  beside: [Placed],
  inherits: [Placed] = [],
) -> (Placed, Objection?) {
  proved require are_distinct(dish.slots) and suit(inherits, dish)
  proved require every reading in readings { is_offered(dish, reading) }
  claim (result.1 is some(:not_allowed)) == readings.is_empty()
  claim if readings.is_empty() { result.0 == written }
  claim if result.1 is none {
    fits_beside(result.0.modifier, beside, dish) and every modifier: Modifier {
      (readings.has(modifier) and can_take(dish, modifier, listed(inherits)))
        == (modifier == result.0.modifier)
    }
  }

  first = readings.first() else return (written, :not_allowed)
  takers = readings.filter(reading => objection(dish, reading, inherits: inherits) is none)
  if takers.size > 1 { return (written, :is_any_of(takers)) }
  modifier = takers.first() else first
  (Placed { ..written, modifier }, objection(dish, modifier, beside, inherits))
}

fn modifier_of(mark: Mark) -> Placed? {
  :modifier(modifier) = mark.wish else return none
  Placed {
    modifier,
    span: mark.span,
    brackets: mark.brackets,
    moved_sides: mark.sides_before.moved,
  }
}

pub fn modifiers(menu: Menu, draft: Draft, cutoffs: [Cutoff] = []) -> Attached {
  proved require are_from(draft.entries, menu)

  claim if succeeds {
    result.placements.size == draft.entries.size
      and every at, entry in draft.entries { is_right(result.placements[at], entry, draft) }
  }

  // A modifier is neither lost nor put on two dishes or sides.
  claim if succeeds { has_clear_modifiers(draft) }
  claim if succeeds { are_moves_free(draft, cutoffs) }

  var (placements, strays) = keep_at_home(draft)
  _ = {
    place_strays(menu, draft, cutoffs, strays, edit placements)
    for at, entry in draft.entries {
      edit placement = placements[at]
      placement.groups = entry.groups.map(group => place_group(entry.dish, group, placement.shared))
      check_sides(entry.dish, placement)
      check_reach(entry, placement)
    }
  } catch question {
    // Of two doubts, the one that's earlier on the line comes first.
    so_far = Progress { menu, entries: draft.entries, cutoffs, placements }
    fail so_far.first_side_doubt(before: question.span) else question
  }

  finished = Progress { menu, entries: draft.entries, cutoffs, placements }
  if finished.first_side_doubt() is some(question) { fail question }
  Attached { placements, notes: notes(draft.entries, placements) }
}

fn notes(entries: [Entry], placements: [Placement]) -> List<Text> {
  var found = List<(Size, Text)>()
  for at, entry in entries {
    for placed in placements[at].shared + placements[at].groups.flatten() {
      if not placed.needs_note { continue }
      owner = entry.dish.the_owner(placed.modifier, entry.quantity)
      found.push((placed.span.start, "\"{placed.modifier.written()}\" went to {owner}."))
    }
  }

  found.sorted().map(((_, note)) => copy note)
}

// Gives each dish the modifiers after it that it can take, and returns the others.
fn keep_at_home(draft: Draft) -> (List<Placement>, List<Stray>) {
  proved require every entry in draft.entries { are_distinct(entry.dish.slots) }
  claim result.0.size == draft.entries.size
  claim every at, entry in draft.entries { suit(result.0[at].shared, entry.dish) }
  claim if result.1.all(stray => stray.may_move()) {
    every at, entry in draft.entries { has_own(result.0[at].shared, entry.dish, entry.marks) }
  }

  claim are_strays_of(result.1, draft)
  claim every at, entry in draft.entries { lists_all_from(result.1, entry, at) }

  var placements = List<Placement>(), strays = List<Stray>()
  for at, mark in draft.loose {
    invariant every modifier: Modifier {
      every clause: Int {
        lists(strays, modifier, clause) == is_loose(modifier, clause, draft.loose[..at])
      }
    }

    placed = modifier_of(mark) else continue
    strays.push(Stray { placed, clause: mark.clause, home: none, objection: :not_allowed })
  }

  for at, entry in draft.entries {
    invariant every modifier: Modifier {
      every clause: Int {
        lists(strays, modifier, clause)
          == (is_loose(modifier, clause, draft.loose)
            or is_refused(modifier, clause, draft.entries[..at]))
      }
    }

    (shared, refused) = sort_marks(entry, at)
    prove every modifier: Modifier {
      if refuses(entry.dish, entry.marks, modifier) { lists(refused, modifier, entry.clause) }
    }

    placements.push(Placement { shared })
    strays.append(refused)
  }

  (placements, strays)
}

fn sort_marks(entry: Entry, at: Int) -> (List<Placed>, List<Stray>) {
  proved require are_distinct(entry.dish.slots)
  claim suit(result.0, entry.dish)
  claim every stray in result.1 { stray.home == at }
  claim if result.1.all(stray => stray.may_move()) { has_own(result.0, entry.dish, entry.marks) }
  claim every modifier: Modifier {
    every clause: Int {
      lists(result.1, modifier, clause)
        == (entry.clause == clause and refuses(entry.dish, entry.marks, modifier))
    }
  }

  var shared = List<Placed>(), strays = List<Stray>()
  for done, mark in entry.marks {
    invariant suit(shared, entry.dish)
    invariant if strays.all(stray => stray.may_move()) {
      has_own(shared, entry.dish, entry.marks[..done])
    }

    invariant every modifier: Modifier {
      every clause: Int {
        lists(strays, modifier, clause)
          == (entry.clause == clause and refuses(entry.dish, entry.marks[..done], modifier))
      }
    }

    (placed, doubt) = place_at_home(entry.dish, mark, shared) else continue
    if doubt is some(reason) {
      strays.push(Stray { placed, clause: entry.clause, home: at, objection: reason })
    } else {
      shared.push(placed)
    }
  }

  (shared, strays)
}

// Returns none for an allergy.
fn place_at_home(dish: Dish, mark: Mark, shared: [Placed]) -> (Placed, Objection?)? {
  proved require are_distinct(dish.slots)
  claim if result is none { mark.wish is :allergy(_) and is_settled(mark, dish) }
  claim if result is some((placed, doubt)) {
    (doubt is some(:not_allowed)) == has_to_move(mark, dish)
      and if has_to_move(mark, dish) {
        mark.wish == :modifier(placed.modifier) and is_settled(mark, dish)
      }
  }

  claim if result is some((placed, none)) {
    fits_beside(placed.modifier, shared, dish)
      and every modifier: Modifier {
        stays_as(mark, modifier, dish) == (modifier == placed.modifier)
      }
      and is_settled(mark, dish)
  }

  written = try modifier_of(mark)
  settle(dish, written, near(dish.readings(written.modifier), written.modifier, mark), shared)
}

fn place_group(dish: Dish, group: Group, shared: [Placed]) -> List<Placed> {
  proved require are_distinct(dish.slots) and suit(shared, dish)
  claim if succeeds {
    suit(result, dish) and are_of_group(listed(result), group, dish, listed(shared))
  }

  var own = List<Placed>()
  outside = modifiers_in(shared)
  inside = written_in(group.marks)
  for done, mark in group.marks {
    invariant every earlier in group.marks[..done] { has_one_way(earlier, group, dish, outside) }
    invariant every modifier: Modifier {
      holds(own, modifier)
        == any earlier in group.marks[..done] { goes_as(earlier, modifier, group, dish, outside) }
    }

    if place_in_group(dish, group, mark, inside, own, shared) is some(placed) { own.push(placed) }
  }

  own
}

// A modifier in parentheses moves only to its own plates' side, since the count wouldn't go with it
// to another dish. Returns none for an allergy.
fn place_in_group(
  dish: Dish,
  group: Group,
  mark: Mark,
  inside: [Modifier],
  own: [Placed],
  shared: [Placed],
) -> Placed? {
  proved require are_distinct(dish.slots)
    and suit(shared, dish)
    and inside == all_written(group.marks)
  claim if succeeds {
    every modifier: Modifier {
      goes_as(mark, modifier, group, dish, listed(shared)) == (result?.modifier == modifier)
    }
  }

  claim if succeeds { has_one_way(mark, group, dish, listed(shared)) }
  claim if succeeds and result is some(placed) { fits_beside(placed.modifier, own, dish) }

  written = try modifier_of(mark)
  outside = modifiers_in(shared)
  at_hand = dish.readings(written.modifier)
    .filter(reading => reading == written.modifier or dish.serves(reading.side, outside, inside))
  prove every modifier: Modifier {
    at_hand.has(modifier) == is_at_hand(mark, modifier, group, dish, outside)
  }

  in_place = near(at_hand, written.modifier, mark)
  readings = if in_place.is_empty() { at_hand } else { in_place }
  (placed, doubt) =
    settle(dish, Placed { ..written, needs_note: in_place.is_empty() }, readings, own, shared)
  if doubt is some(reason) {
    fail question_for(placed, reason, dish, group.count, moves: [])
  }

  placed
}

// An answer may have taken away a side that an earlier answer gave a modifier to.
fn check_sides(dish: Dish, placement: Placement) {
  claim if succeeds { has_sides(placement, dish) }

  shared = modifiers_in(placement.shared)
  check_served(placement.shared, dish, shared, [])
  for own in placement.groups { check_served(own, dish, shared, modifiers_in(own)) }
}

fn check_served(all_placed: [Placed], dish: Dish, shared: [Modifier], own: [Modifier]) {
  claim if succeeds { are_served(listed(all_placed), dish, shared, own) }

  for placed in all_placed {
    if not dish.serves(placed.modifier.side, shared, own) {
      fail no_plate_left(placed, "its side is gone")
    }
  }
}

// A shared modifier that every subgroup overrides would vanish from the order.
fn check_reach(entry: Entry, placement: Placement) {
  if entry.groups.sum(group => Int(group.count)) < entry.quantity { return }
  shared = modifiers_in(placement.shared)
  for placed in placement.shared {
    slot = entry.dish.slot_for(placed.modifier) else panic("a placed modifier is allowed")
    if placement.groups.all(own => {
      (in_slot(slot, own) is some(other) and other.modifier != placed.modifier)
        or not entry.dish.serves(slot.side, shared, modifiers_in(own))
    }) {
      fail no_plate_left(placed, "every subgroup says otherwise")
    }
  }
}
