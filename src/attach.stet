// Decides which dish or side each modifier belongs to. It belongs to the dish that it follows, or
// to a side that was named there with no brackets. If none of those allows it, it belongs to the
// only dish or side of its clause that can take it. Any other case is a question.
part moved_sides

import ./allergies { may_move_unasked }
import ./draft { Brackets, Draft, Entry, Group, Mark, are_from, written_in }
import ./meaning {
  all_written, are_of_group, belongs, can_move_as, can_take, goes_as, has_clear_modifiers,
  has_one_taker, has_one_way, has_side, has_to_move, is_at_hand, is_loose, is_refused, is_settled,
  is_sole_taker, is_stray, keeps, may_mean, passes_modifier, refuses, stays_as, writes,
}
import ./menu {
  Dish, Menu, Modifier, Slot, are_allowed, are_distinct, are_served, is_offered, is_reading, offers,
  option,
}
import ./question { Answer, Cutoff, Edit, Question, Span }
import ./tokens { MovedSide }

pub data Placed {
  modifier: Modifier,
  span: Span,
  brackets: Brackets?,
  moved_sides: List<MovedSide>,
  has_moved: Bool = false,
}

// A side's brackets go with it, but an allergy in them is never erased.
fn Placed.erase(self) -> Edit {
  some(brackets) = @brackets else return @span.erase()
  @span.through(brackets.span).replace(brackets.allergies.join(" "))
}

fn Placed.leave_out(self) -> Answer { Answer { label: "Leave it out", edits: [@erase()] } }

pub fn modifiers_in(all_placed: [Placed]) -> List<Modifier> {
  claim result == listed(all_placed)

  all_placed.map(placed => placed.modifier)
}

// The modifiers of one of the draft's entries, with a list for each of its groups.
pub data Placement { shared: List<Placed> = [], groups: List<List<Placed>> = [] }

// There's a placement for each entry, and a note for each modifier that had to move.
pub data Attached { placements: List<Placement>, notes: List<Text> }

type Objection =
  | no_dish
  | not_allowed
  | changes_nothing
  | clashes(Placed)
  | is_any_of(List<Modifier>)

// A modifier that can't stay where it was written. Its home is the entry that it follows.
type Stray { placed: Placed, clause: Int, home: Int?, objection: Objection }

// The strays that may move, each with its clause.
type Moving = Set<(Int, Modifier)>

// The line's dishes, with the modifiers that they have so far.
type Progress { menu: read Menu, entries: [Entry], cutoffs: [Cutoff], placements: [Placement] }

pub spec fn holds(all_placed: [Placed], modifier: Modifier) -> Bool {
  any placed in all_placed { placed.modifier == modifier }
}

pub spec fn listed(all_placed: [Placed]) -> [Modifier] { all_placed.map(placed => placed.modifier) }

pub spec fn suit(all_placed: [Placed], dish: Dish) -> Bool { are_allowed(listed(all_placed), dish) }

// No side's modifier is on plates that lack that side.
pub spec fn has_sides(placement: Placement, dish: Dish) -> Bool {
  shared = listed(placement.shared)
  are_served(shared, dish, shared, [])
    and every own in placement.groups { are_served(listed(own), dish, shared, listed(own)) }
}

pub spec fn is_right(placement: Placement, entry: Entry, draft: Draft) -> Bool {
  suit(placement.shared, entry.dish)
    and every modifier: Modifier {
      holds(placement.shared, modifier) == belongs(modifier, entry, draft)
    }
    and placement.groups.size == entry.groups.size
    and every at, group in entry.groups {
      suit(placement.groups[at], entry.dish)
        and are_of_group(listed(placement.groups[at]), group, entry.dish, listed(placement.shared))
    }
    and has_sides(placement, entry.dish)
}

fn Stray.may_move(self) -> Bool { @objection is :no_dish | :not_allowed }

spec fn lists(strays: [Stray], modifier: Modifier, clause: Int) -> Bool {
  any stray in strays {
    stray.may_move() and stray.placed.modifier == modifier and stray.clause == clause
  }
}

spec fn are_strays_of(strays: [Stray], draft: Draft) -> Bool {
  every modifier: Modifier {
    every clause: Int {
      lists(strays, modifier, clause) == is_stray(modifier, clause, draft)
    }
  }
}

// Each modifier that the entry at this position refuses is among the strays, with that home.
spec fn lists_all_from(strays: [Stray], entry: Entry, home: Int) -> Bool {
  every modifier: Modifier {
    if refuses(entry.dish, entry.marks, modifier) {
      any stray in strays {
        stray.placed.modifier == modifier and stray.clause == entry.clause and stray.home == home
      }
    }
  }
}

// No allergy holds the stray back from a dish that can take it.
spec fn is_free(stray: Stray, draft: Draft, cutoffs: [Cutoff]) -> Bool {
  opaque
  home = stray.home else return true
  every at, entry in draft.entries {
    every modifier: Modifier {
      if entry.clause == stray.clause
          and can_move_as(stray.placed.modifier, modifier, entry, draft) {
        may_move_unasked(draft.entries, home, at, cutoffs)
      }
    }
  }
}

pub spec fn are_moves_free(draft: Draft, cutoffs: [Cutoff]) -> Bool {
  every home, from in draft.entries {
    every taker, to in draft.entries {
      if passes_modifier(from, to, draft) { may_move_unasked(draft.entries, home, taker, cutoffs) }
    }
  }
}

spec fn are_moving_in(moving: Moving, draft: Draft) -> Bool {
  every modifier: Modifier {
    every clause: Int {
      moving.has((clause, modifier)) == is_stray(modifier, clause, draft)
    }
  }
}

spec fn has_own(shared: [Placed], dish: Dish, marks: [Mark]) -> Bool {
  every modifier: Modifier { holds(shared, modifier) == keeps(dish, marks, modifier) }
    and every mark in marks { is_settled(mark, dish) }
}

spec fn bring(strays: [Stray], modifier: Modifier, entry: Entry, draft: Draft) -> Bool {
  any stray in strays {
    stray.clause == entry.clause and can_move_as(stray.placed.modifier, modifier, entry, draft)
  }
}

// It's for a slot that none of the others is for.
spec fn fits_beside(modifier: Modifier, beside: [Placed], dish: Dish) -> Bool {
  is_offered(dish, modifier) and every slot in dish.slots {
    every other in beside {
      not (offers(slot, modifier) and offers(slot, other.modifier))
    }
  }
}

fn in_slot(slot: Slot, all_placed: [Placed]) -> Placed? {
  all_placed.first_where(placed => slot.has(placed.modifier))
}

// Why the dish can't take a modifier `beside` those that it has. A subgroup may override the ones
// that it `inherits`.
fn objection(
  dish: Dish,
  modifier: Modifier,
  beside: [Placed] = [],
  inherits: [Placed] = [],
) -> Objection? {
  claim (result is some(:not_allowed)) == not is_offered(dish, modifier)
  claim result is not some(:no_dish)
  claim if are_distinct(dish.slots) and suit(inherits, dish) and beside.is_empty() {
    (result is none) == can_take(dish, modifier, listed(inherits))
  }

  claim if are_distinct(dish.slots) and suit(inherits, dish) and result is none {
    can_take(dish, modifier, listed(inherits)) and fits_beside(modifier, beside, dish)
  }

  slot = dish.slot_for(modifier) else return :not_allowed
  if in_slot(slot, beside) is some(other) { return :clashes(other) }

  // Naming the standard option is harmless, but `+on` on a dish with onion may well mean extra.
  current = in_slot(slot, inherits)?.modifier else slot.standard?.modifier
  if current == modifier and modifier.action is not :choose { :changes_nothing } else { none }
}

pub fn takes(dish: Dish, modifier: Modifier) -> Bool {
  claim if are_distinct(dish.slots) { result == can_take(dish, modifier, []) }

  objection(dish, modifier) is none
}

// How an answer writes the modifier, so that it goes to its owner. If it names a side, the brackets
// keep the modifiers after it from seeming to be that side's.
pub fn spell_for(
  menu: Menu,
  dish: Dish,
  modifier: Modifier,
  brackets: List<Text>? = [],
  may_follow_open_side: Bool = true,
  follows_moved_side: Bool = false,
) -> Text {
  if dish.is_side(modifier) and brackets is some(inside) {
    "{menu.spell(modifier)} [{inside.join(" ")}]"
  } else if modifier.side is not none
      or follows_moved_side
      or (may_follow_open_side and dish.readings(modifier).size > 1) {
    tokens.spell_settled(modifier)
  } else {
    menu.spell(modifier)
  }
}

// The readings that need no move: as it's written, or for one of the mark's open sides.
fn near(readings: [Modifier], written: Modifier, mark: Mark) -> List<Modifier> {
  proved require mark.wish == :modifier(written)
  proved require every reading in readings { is_reading(reading, written) }
  claim every modifier: Modifier {
    result.has(modifier) == (readings.has(modifier) and may_mean(mark, modifier))
  }

  readings.filter(
    reading => reading == written or (reading.side is some(side) and mark.open_sides.has(side))
  )
}

// Puts the modifier with whichever of its readings can be taken. If that can't be done, it also
// returns why.
fn settle(
  dish: Dish,
  written: Placed,
  readings: [Modifier],
  beside: [Placed],
  inherits: [Placed] = [],
) -> (Placed, Objection?) {
  proved require are_distinct(dish.slots) and suit(inherits, dish)
  proved require every reading in readings { is_offered(dish, reading) }
  claim (result.1 is some(:no_dish | :not_allowed)) == readings.is_empty()
  claim if readings.is_empty() { result.0 == written }
  claim if result.1 is none {
    fits_beside(result.0.modifier, beside, dish) and every modifier: Modifier {
      (readings.has(modifier) and can_take(dish, modifier, listed(inherits)))
        == (modifier == result.0.modifier)
    }
  }

  first = readings.first() else return (written, :not_allowed)
  takers = readings.filter(reading => objection(dish, reading, inherits: inherits) is none)
  if takers.size > 1 { return (written, :is_any_of(takers)) }
  modifier = takers.first() else first
  (Placed { ..written, modifier }, objection(dish, modifier, beside, inherits))
}

fn modifier_of(mark: Mark) -> Placed? {
  :modifier(modifier) = mark.wish else return none
  Placed { modifier, span: mark.span, brackets: mark.brackets, moved_sides: mark.moved_sides }
}

pub fn modifiers(menu: Menu, draft: Draft, cutoffs: [Cutoff] = []) -> Attached {
  proved require are_from(draft.entries, menu)

  claim if succeeds {
    result.placements.size == draft.entries.size
      and every at, entry in draft.entries { is_right(result.placements[at], entry, draft) }
  }

  // A modifier is neither lost nor put on two dishes or sides.
  claim if succeeds { has_clear_modifiers(draft) }
  claim if succeeds { are_moves_free(draft, cutoffs) }

  var (placements, strays) = keep_at_home(draft)
  _ = {
    place_strays(menu, draft, cutoffs, strays, edit placements)
    for at, entry in draft.entries {
      edit placement = placements[at]
      placement.groups = entry.groups.map(group => place_group(entry.dish, group, placement.shared))
      check_sides(entry.dish, placement)
      check_reach(entry, placement)
    }
  } catch question {
    // Of two doubts, the one that's earlier on the line comes first.
    so_far = Progress { menu, entries: draft.entries, cutoffs, placements }
    fail so_far.first_side_doubt(before: question.span) else question
  }

  finished = Progress { menu, entries: draft.entries, cutoffs, placements }
  if finished.first_side_doubt() is some(question) { fail question }
  Attached { placements, notes: notes(draft.entries, placements) }
}

fn notes(entries: [Entry], placements: [Placement]) -> List<Text> {
  var found = List<(Size, Text)>()
  for at, entry in entries {
    for placed in placements[at].shared + placements[at].groups.flatten() {
      if not placed.has_moved { continue }
      owner = entry.dish.the_owner(placed.modifier, entry.quantity)
      found.push((placed.span.start, "\"{placed.modifier.written()}\" went to {owner}."))
    }
  }

  found.sorted().map(((_, note)) => copy note)
}

// Gives each dish the modifiers after it that it can take, and returns the others.
fn keep_at_home(draft: Draft) -> (List<Placement>, List<Stray>) {
  proved require every entry in draft.entries { are_distinct(entry.dish.slots) }
  claim result.0.size == draft.entries.size
  claim every at, entry in draft.entries { suit(result.0[at].shared, entry.dish) }
  claim if result.1.all(stray => stray.may_move()) {
    every at, entry in draft.entries { has_own(result.0[at].shared, entry.dish, entry.marks) }
  }

  claim are_strays_of(result.1, draft)
  claim every at, entry in draft.entries { lists_all_from(result.1, entry, at) }

  var placements = List<Placement>(), strays = List<Stray>()
  for at, mark in draft.loose {
    invariant every modifier: Modifier {
      every clause: Int {
        lists(strays, modifier, clause) == is_loose(modifier, clause, draft.loose[..at])
      }
    }

    placed = modifier_of(mark) else continue
    strays.push(Stray { placed, clause: mark.clause, home: none, objection: :no_dish })
  }

  for at, entry in draft.entries {
    invariant every modifier: Modifier {
      every clause: Int {
        lists(strays, modifier, clause)
          == (is_loose(modifier, clause, draft.loose)
            or is_refused(modifier, clause, draft.entries[..at]))
      }
    }

    (shared, refused) = sort_marks(entry, at)
    prove every modifier: Modifier {
      if refuses(entry.dish, entry.marks, modifier) { lists(refused, modifier, entry.clause) }
    }

    placements.push(Placement { shared })
    strays.append(refused)
  }

  (placements, strays)
}

fn sort_marks(entry: Entry, at: Int) -> (List<Placed>, List<Stray>) {
  proved require are_distinct(entry.dish.slots)
  claim suit(result.0, entry.dish)
  claim every stray in result.1 { stray.home == at }
  claim if result.1.all(stray => stray.may_move()) { has_own(result.0, entry.dish, entry.marks) }
  claim every modifier: Modifier {
    every clause: Int {
      lists(result.1, modifier, clause)
        == (entry.clause == clause and refuses(entry.dish, entry.marks, modifier))
    }
  }

  var shared = List<Placed>(), strays = List<Stray>()
  for done, mark in entry.marks {
    invariant suit(shared, entry.dish)
    invariant if strays.all(stray => stray.may_move()) {
      has_own(shared, entry.dish, entry.marks[..done])
    }

    invariant every modifier: Modifier {
      every clause: Int {
        lists(strays, modifier, clause)
          == (entry.clause == clause and refuses(entry.dish, entry.marks[..done], modifier))
      }
    }

    (placed, doubt) = place_at_home(entry.dish, mark, shared) else continue
    if doubt is some(reason) {
      strays.push(Stray { placed, clause: entry.clause, home: at, objection: reason })
    } else {
      shared.push(placed)
    }
  }

  (shared, strays)
}

// Returns none for an allergy.
fn place_at_home(dish: Dish, mark: Mark, shared: [Placed]) -> (Placed, Objection?)? {
  proved require are_distinct(dish.slots)
  claim if result is none { mark.wish is :allergy(_) and is_settled(mark, dish) }
  claim if result is some((placed, doubt)) {
    (doubt is some(:no_dish | :not_allowed)) == has_to_move(mark, dish)
      and if has_to_move(mark, dish) {
        mark.wish == :modifier(placed.modifier) and is_settled(mark, dish)
      }
  }

  claim if result is some((placed, none)) {
    fits_beside(placed.modifier, shared, dish)
      and every modifier: Modifier {
        stays_as(mark, modifier, dish) == (modifier == placed.modifier)
      }
      and is_settled(mark, dish)
  }

  written = try modifier_of(mark)
  settle(dish, written, near(dish.readings(written.modifier), written.modifier, mark), shared)
}

// Strays wait until every dish has its own modifiers, so that they never displace one.
fn place_strays(
  menu: Menu,
  draft: Draft,
  cutoffs: [Cutoff],
  strays: [Stray],
  edit placements: List<Placement>,
) {
  proved require placements.size == draft.entries.size and are_strays_of(strays, draft)
  proved require every at, entry in draft.entries {
    are_distinct(entry.dish.slots) and suit(placements[at].shared, entry.dish)
  }

  claim placements.size == draft.entries.size
  claim every at, entry in draft.entries { suit(placements[at].shared, entry.dish) }
  claim if succeeds {
    every stray in strays {
      stray.may_move()
        and has_one_taker(stray.placed.modifier, stray.clause, draft)
        and is_free(stray, draft, cutoffs)
    }
  }

  claim if succeeds {
    every at, entry in draft.entries {
      every modifier: Modifier {
        holds(placements[at].shared, modifier)
          == (holds((old placements)[at].shared, modifier) or bring(strays, modifier, entry, draft))
      }
    }
  }

  moving = Set.of(
    strays.filter(stray => stray.may_move()).map(stray => (stray.clause, stray.placed.modifier))
  )
  prove are_moving_in(moving, draft)
  in_order = strays.sorted_by(stray => stray.placed.span.start)
  prove every entry in draft.entries {
    every modifier: Modifier {
      bring(in_order, modifier, entry, draft) == bring(strays, modifier, entry, draft)
    }
  }

  for done, stray in in_order {
    // Stated so that the proof needs no long search.
    invariant every earlier in in_order[..done] {
      earlier.may_move()
        and has_one_taker(earlier.placed.modifier, earlier.clause, draft)
        and is_free(earlier, draft, cutoffs)
    }

    invariant every at, entry in draft.entries {
      every modifier: Modifier {
        holds(placements[at].shared, modifier)
          == (holds((old placements)[at].shared, modifier)
            or bring(in_order[..done], modifier, entry, draft))
      }
    }

    so_far = Progress { menu, entries: draft.entries, cutoffs, placements }
    (at, placed) =
      sole_taker(stray, moving, draft, placements) else fail so_far.stray_question(stray, moving)
    if so_far.side_doubt(placed, stray.home, at) is some(question) { fail question }
    if leaves_allergy(stray, at, draft.entries, cutoffs) {
      fail so_far.stray_question(stray, moving)
    }

    placements[at].shared.push(placed)
  }
}

// The readings of a stray that the entry's dish, or a side that it has outside parentheses, can
// take.
fn takers(entry: Entry, written: Modifier, moving: Moving) -> List<Modifier> {
  claim every draft: Draft {
    if are_distinct(entry.dish.slots) and are_moving_in(moving, draft) {
      every modifier: Modifier {
        result.has(modifier) == can_move_as(written, modifier, entry, draft)
      }
    }
  }

  entry.dish.readings(written)
    .filter(reading => takes(entry.dish, reading) and is_shared_side(reading.side, entry, moving))
}

// None stands for the dish itself. The side may be a stray too.
fn is_shared_side(side: Text?, entry: Entry, moving: Moving) -> Bool {
  claim every draft: Draft {
    if are_moving_in(moving, draft) {
      result == if side is some(code) { has_side(entry, code, draft) }
    }
  }

  if side is none { return true }
  allowed = entry.dish.slots.flat_map(slot => slot.settings.map(setting => setting.modifier))
  named = written_in(entry.marks) + allowed.filter(modifier => moving.has((entry.clause, modifier)))
  prove every modifier: Modifier {
    if is_offered(entry.dish, modifier) {
      named.has(modifier) == (writes(entry.marks, modifier) or moving.has((entry.clause, modifier)))
    }
  }

  entry.dish.serves(side, named, [])
}

fn sole_taker(
  stray: Stray,
  moving: Moving,
  draft: Draft,
  placements: [Placement],
) -> (Int, Placed)? {
  proved require placements.size == draft.entries.size and are_moving_in(moving, draft)
  proved require every entry in draft.entries { are_distinct(entry.dish.slots) }
  claim if result is some((at, placed)) {
    stray.may_move()
      and is_sole_taker(stray.placed.modifier, stray.clause, at, placed.modifier, draft)
      and has_one_taker(stray.placed.modifier, stray.clause, draft)
  }

  claim if result is some((at, placed)) and suit(placements[at].shared, draft.entries[at].dish) {
    suit(placements[at].shared + [placed], draft.entries[at].dish)
  }

  if not stray.may_move() { return none }
  written = stray.placed.modifier
  var found: (Int, Modifier)? = none
  for done, entry in draft.entries {
    invariant if found is some((at, _)) { 0 <= at < done }
    invariant every at, earlier in draft.entries[..done] {
      every modifier: Modifier {
        (earlier.clause == stray.clause and can_move_as(written, modifier, earlier, draft))
          == (found == (at, modifier))
      }
    }

    if entry.clause != stray.clause { continue }
    readings = takers(entry, written, moving)
    reading = readings.first() else continue
    if found is not none or readings.size > 1 { return none }
    found = (done, reading)
  }

  (at, modifier) = try found
  if objection(draft.entries[at].dish, modifier, placements[at].shared) is not none { return none }

  // The note about a side is enough for what's in its brackets.
  (at, Placed { ..stray.placed, modifier, has_moved: written.side is none })
}

// Whether the stray can't go to the entry at this position unasked, because of an allergy.
fn leaves_allergy(stray: Stray, at: Int, entries: [Entry], cutoffs: [Cutoff]) -> Bool {
  home = stray.home else return false

  // An allergy in a side's brackets has to reach every plate that gets the side.
  is_in_brackets = stray.placed.brackets is some(brackets) and not brackets.allergies.is_empty()
  (is_in_brackets and home < at) or allergies.hold_back_move(entries, home, at, cutoffs)
}

fn place_group(dish: Dish, group: Group, shared: [Placed]) -> List<Placed> {
  proved require are_distinct(dish.slots) and suit(shared, dish)
  claim if succeeds {
    suit(result, dish) and are_of_group(listed(result), group, dish, listed(shared))
  }

  var own = List<Placed>()
  outside = modifiers_in(shared)
  inside = written_in(group.marks)
  for done, mark in group.marks {
    invariant every earlier in group.marks[..done] { has_one_way(earlier, group, dish, outside) }
    invariant every modifier: Modifier {
      holds(own, modifier)
        == any earlier in group.marks[..done] { goes_as(earlier, modifier, group, dish, outside) }
    }

    if place_in_group(dish, group, mark, inside, own, shared) is some(placed) { own.push(placed) }
  }

  own
}

// A modifier in parentheses moves only to its own plates' side, since the count wouldn't go with it
// to another dish. Returns none for an allergy.
fn place_in_group(
  dish: Dish,
  group: Group,
  mark: Mark,
  inside: [Modifier],
  own: [Placed],
  shared: [Placed],
) -> Placed? {
  proved require are_distinct(dish.slots)
    and suit(shared, dish)
    and inside == all_written(group.marks)
  claim if succeeds {
    every modifier: Modifier {
      goes_as(mark, modifier, group, dish, listed(shared)) == (result?.modifier == modifier)
    }
  }

  claim if succeeds { has_one_way(mark, group, dish, listed(shared)) }
  claim if succeeds and result is some(placed) { fits_beside(placed.modifier, own, dish) }

  written = try modifier_of(mark)
  outside = modifiers_in(shared)
  at_hand = dish.readings(written.modifier)
    .filter(reading => reading == written.modifier or dish.serves(reading.side, outside, inside))
  prove every modifier: Modifier {
    at_hand.has(modifier) == is_at_hand(mark, modifier, group, dish, outside)
  }

  in_place = near(at_hand, written.modifier, mark)
  has_moved = in_place.is_empty()
  readings = if has_moved { at_hand } else { in_place }
  (placed, doubt) = settle(dish, Placed { ..written, has_moved }, readings, own, shared)
  if doubt is some(reason) {
    fail question_for(placed, reason, dish, group.count, moves: [])
  }

  placed
}

// An answer may have taken away a side that an earlier answer gave a modifier to.
fn check_sides(dish: Dish, placement: Placement) {
  claim if succeeds { has_sides(placement, dish) }

  shared = modifiers_in(placement.shared)
  check_served(placement.shared, dish, shared, [])
  for own in placement.groups { check_served(own, dish, shared, modifiers_in(own)) }
}

fn check_served(all_placed: [Placed], dish: Dish, shared: [Modifier], own: [Modifier]) {
  claim if succeeds { are_served(listed(all_placed), dish, shared, own) }

  for placed in all_placed {
    if not dish.serves(placed.modifier.side, shared, own) {
      fail no_plate_left(placed, "its side is gone")
    }
  }
}

// A shared modifier that every subgroup overrides would vanish from the order.
fn check_reach(entry: Entry, placement: Placement) {
  if entry.groups.sum(group => Int(group.count)) < entry.quantity { return }
  shared = modifiers_in(placement.shared)
  for placed in placement.shared {
    slot = entry.dish.slot_for(placed.modifier) else panic("a placed modifier is allowed")
    if placement.groups.all(own => {
      (in_slot(slot, own) is some(other) and other.modifier != placed.modifier)
        or not entry.dish.serves(slot.side, shared, modifiers_in(own))
    }) {
      fail no_plate_left(placed, "every subgroup says otherwise")
    }
  }
}

fn no_plate_left(placed: Placed, reason: Str) -> Question {
  Question {
    span: placed.span,
    text: "No plate is left for this, since {reason}.",
    answers: [placed.leave_out()],
  }
}

fn Progress.stray_question(self, stray: Stray, moving: Moving) -> Question {
  modifier = stray.placed.modifier
  var moves = List<Answer>()
  for at, entry in @entries {
    shared = @placements[at].shared
    if modifier.side is none {
      for reading in takers(entry, modifier, moving) {
        if at == stray.home and reading == modifier { continue }
        if modifiers_in(shared).has(reading) { continue }
        moves.push(@move_to(stray.placed, stray.home, reading, at))
      }
    } else if stray.may_move() and entry.clause == stray.clause and entry.dish.allows(modifier) {
      // It's in the brackets of a side that has moved here, and is for that side alone.
      reason = objection(entry.dish, modifier, shared) else continue
      return question_for(stray.placed, reason, entry.dish, entry.quantity, moves: [])
    }
  }

  // With no home, the question doesn't name a dish.
  home = @entries[stray.home else 0]
  var question = question_for(stray.placed, stray.objection, home.dish, home.quantity, moves)
  if stray.objection is :is_any_of(_) and stray.home is some(at) {
    question.answers.append(@moves_to_sides(stray.placed, at, at))
  }

  question
}

// The answer that moves a modifier from its home to the entry at this position.
fn Progress.move_to(self, placed: Placed, home: Int?, reading: Modifier, at: Int) -> Answer {
  entry = @entries[at]

  // A side with no brackets stays open to a dish that it came before.
  stays_open = placed.brackets is none and placed.span.start < entry.head.start
  inside: List<Text>? = if stays_open {
    none
  } else {
    placed.brackets.map(typed => typed.modifiers + typed.allergies) else []
  }

  written = spell_for(@menu, entry.dish, reading, inside, entry.follows_open_side)

  // The modifiers that follow a side with no brackets may still be its own.
  removal = if placed.brackets is none and entry.dish.is_side(reading) {
    placed.span.replace(MovedSide { code: reading.code, dish: at }.written())
  } else {
    placed.erase()
  }

  var move = Answer {
    label: owner_label(reading, entry, at),
    edits: [removal, entry.head.append(written)],
  }

  if objection(entry.dish, reading, @placements[at].shared) is some(:clashes(other)) {
    move.label.add(", in place of \"{other.modifier.written()}\"")
    move.edits.push(other.erase())
  }

  carried = home.map(from => allergies.left_behind(@entries, from, at, @cutoffs)) else []
  if not carried.is_empty() {
    move.label.add(", along with the allergy to {carried.join(" and ")}")
  }

  for name in carried {
    move.edits.push(entry.head.append(tokens.spell_carried(@menu, name)))
  }

  move
}

fn owner_label(modifier: Modifier, entry: Entry, at: Int) -> Text {
  "It's for {entry.dish.side_with(modifier.side, entry.the())} (dish {at + 1})"
}

fn whose(placed: Placed, readings: [Modifier], dish: Dish, count: Int) -> Question {
  span = placed.span
  owners = readings.map(reading => dish.the_owner(reading, count))
  settled = readings.map(reading => tokens.spell_settled(reading))
  var answers = List<Answer>()
  for at, owner in owners {
    answers.push(Answer { label: "Only {owner}", edits: [span.replace(settled[at])] })
  }

  answers.push(Answer {
    label: if owners.size == 2 { "Both" } else { "All of them" },
    edits: [span.replace(settled.join(" "))],
  })

  Question { span, text: "Is \"{placed.modifier.written()}\" for {owners.join(" or ")}?", answers }
}

fn question_for(
  placed: Placed,
  reason: Objection,
  dish: Dish,
  count: Int,
  moves: [Answer],
) -> Question {
  Placed { modifier, span, .. } = placed
  written = modifier.written()
  owner = dish.the_owner(modifier, count)
  text = match reason {
    :is_any_of(readings) => return whose(placed, readings, dish, count)
    :no_dish => "Which dish is \"{written}\" for?"
    :not_allowed => "The menu doesn't allow \"{written}\" on {owner}. What did you mean?"
    :changes_nothing => "\"{written}\" would change nothing on {owner}. What did you mean?"
    :clashes(other) =>
      "There's already \"{other.modifier.written()}\" on {owner}. What did you mean?"
  }

  // If a side that moved is among the answers, the others say that the modifier isn't that side's.
  settles = not placed.moved_sides.is_empty() and not moves.is_empty()
  extra = Modifier { ..modifier, action: :extra }
  make_extra = span.replace(
    if extra.side is none and not settles { extra.written() } else { tokens.spell_settled(extra) }
  )
  var answers = copy moves
  if reason is :clashes(other) and other.modifier != modifier {
    answers.push(Answer {
      label: "Use it in place of \"{other.modifier.written()}\"",
      edits: if settles {
        [other.erase(), span.replace(tokens.spell_settled(modifier))]
      } else {
        [other.erase()]
      },
    })
  } else if reason is :clashes(other) and modifier.action is :add {
    answers.push(Answer { label: "Make it extra", edits: [other.erase(), make_extra] })
  } else if reason is :changes_nothing and modifier.action is :add {
    answers.push(Answer { label: "Make it extra", edits: [make_extra] })
  }

  answers.push(placed.leave_out())
  Question { span, text, answers }
}
