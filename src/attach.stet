// Decides which dish or side each modifier belongs to. It belongs to the dish that it follows, or
// to a side that was named there with no brackets. If none of those allows it, it belongs to the
// only dish or side of its clause that can take it. Any other case is a question.
import ./draft { Brackets, Draft, Entry, Group, Mark, are_from, written_in }
import ./meaning {
  belongs, can_take, has_one_taker_for_each_stray, is_loose, is_refused, is_stray, taker_count,
  writes,
}
import ./menu { Dish, Menu, Modifier, Slot, are_allowed, are_distinct, is_offered, offers }
import ./tokens
import ./question { Answer, Edit, Question, Span }

pub data Placed { modifier: Modifier, span: Span, brackets: Brackets?, has_moved: Bool = false }

// A side takes its brackets along, but an allergy in them stays where it is.
fn Placed.erase(self) -> Edit {
  some(brackets) = @brackets else return @span.erase()
  @span.through(brackets.span).replace(brackets.allergies.join(" "))
}

fn Placed.leave_out(self) -> Answer { Answer { label: "Leave it out", edits: [@erase()] } }

pub fn modifiers_in(all_placed: [Placed]) -> List<Modifier> {
  all_placed.map(placed => placed.modifier)
}

// The modifiers of one of the draft's entries, with a list for each of its groups.
pub data Placement { shared: List<Placed> = [], groups: List<List<Placed>> = [] }

// There's a placement for each entry, and a note for each modifier that had to move.
pub data Attached { placements: List<Placement>, notes: List<Text> }

type Objection =
  | no_dish
  | not_allowed
  | changes_nothing
  | clashes(Placed)
  | is_any_of(List<Modifier>)

// A modifier that can't stay where it was written. Its home is the entry that it follows.
type Stray { placed: Placed, clause: Int, home: Int?, objection: Objection }

pub spec fn holds(all_placed: [Placed], modifier: Modifier) -> Bool {
  any placed in all_placed { placed.modifier == modifier }
}

pub spec fn suit(all_placed: [Placed], dish: Dish) -> Bool {
  are_allowed(all_placed.map(placed => placed.modifier), dish)
}

pub spec fn has_just(all_placed: [Placed], marks: [Mark]) -> Bool {
  every modifier: Modifier { holds(all_placed, modifier) == writes(marks, modifier) }
}

pub spec fn is_right(placement: Placement, entry: Entry, draft: Draft) -> Bool {
  suit(placement.shared, entry.dish)
    and every modifier: Modifier {
      holds(placement.shared, modifier) == belongs(modifier, entry, draft)
    }
    and placement.groups.size == entry.groups.size
    and every at, group in entry.groups {
      suit(placement.groups[at], entry.dish) and has_just(placement.groups[at], group.marks)
    }
}

fn Stray.may_move(self) -> Bool { @objection is :no_dish | :not_allowed }

spec fn lists(strays: [Stray], modifier: Modifier, clause: Int) -> Bool {
  any stray in strays { stray.placed.modifier == modifier and stray.clause == clause }
}

spec fn has_own(shared: [Placed], entry: Entry) -> Bool {
  every modifier: Modifier {
    holds(shared, modifier) == (writes(entry.marks, modifier) and is_offered(entry.dish, modifier))
  }
}

fn in_slot(slot: Slot, all_placed: [Placed]) -> Placed? {
  all_placed.first_where(placed => slot.has(placed.modifier))
}

// Why the dish can't take a modifier `beside` those that it has. A subgroup may override the ones
// that it `inherits`.
fn objection(
  dish: Dish,
  modifier: Modifier,
  beside: [Placed] = [],
  inherits: [Placed] = [],
) -> Objection? {
  claim (result is some(:not_allowed)) == not is_offered(dish, modifier)
  claim result is not some(:no_dish)
  claim if are_distinct(dish.slots) and beside.is_empty() and inherits.is_empty() {
    (result is none) == can_take(dish, modifier)
  }

  claim if are_distinct(dish.slots) and result is none {
    every slot in dish.slots {
      every other in beside {
        not (offers(slot, modifier) and offers(slot, other.modifier))
      }
    }
  }

  slot = dish.slot_for(modifier) else return :not_allowed
  if in_slot(slot, beside) is some(other) { return :clashes(other) }

  // Naming the standard option is harmless, but `+on` on a dish with onion may well mean extra.
  current = in_slot(slot, inherits)?.modifier else slot.standard?.modifier
  if current == modifier and modifier.action is not :choose { :changes_nothing } else { none }
}

pub fn takes(dish: Dish, modifier: Modifier) -> Bool { objection(dish, modifier) is none }

// How an answer writes the modifier, so that it goes to its owner. If it names a side, the brackets
// keep the modifiers after it from seeming to be that side's.
pub fn spell_for(
  menu: Menu,
  dish: Dish,
  modifier: Modifier,
  brackets: List<Text>? = [],
  may_follow_open_side: Bool = true,
) -> Text {
  if dish.is_side(modifier) and brackets is some(inside) {
    "{menu.spell(modifier)} [{inside.join(" ")}]"
  } else if modifier.side is not none
      or (may_follow_open_side and dish.readings(modifier).size > 1) {
    tokens.spell_settled(modifier)
  } else {
    menu.spell(modifier)
  }
}

// The readings that need no move: as it's written, or for one of the mark's open sides.
fn near(readings: [Modifier], written: Modifier, mark: Mark) -> List<Modifier> {
  readings.filter(
    reading => reading == written or (reading.side is some(side) and mark.open_sides.has(side))
  )
}

// Puts the modifier with whichever of its readings can be taken. If that can't be done, it also
// returns why.
fn settle(
  dish: Dish,
  written: Placed,
  readings: [Modifier],
  beside: [Placed],
  inherits: [Placed] = [],
) -> (Placed, Objection?) {
  first = readings.first() else return (written, :not_allowed)
  takers = readings.filter(reading => objection(dish, reading, inherits: inherits) is none)
  if takers.size > 1 { return (written, :is_any_of(takers)) }
  modifier = takers.first() else first
  (Placed { ..written, modifier }, objection(dish, modifier, beside, inherits))
}

fn modifier_of(mark: Mark) -> Placed? {
  :modifier(modifier) = mark.wish else return none
  Placed { modifier, span: mark.span, brackets: mark.brackets }
}

pub fn modifiers(menu: Menu, draft: Draft) -> Attached {
  proved require are_from(draft.entries, menu)

  claim if succeeds {
    result.placements.size == draft.entries.size
      and every at, entry in draft.entries { is_right(result.placements[at], entry, draft) }
  }

  // A modifier that has to move is neither lost nor put on two dishes.
  claim if succeeds { has_one_taker_for_each_stray(draft) }

  var (placements, strays) = keep_at_home(draft)
  place_strays(menu, draft.entries, strays, edit placements)
  for at, entry in draft.entries {
    edit placement = placements[at]
    placement.groups =
      entry.groups.map(group => place_in_group(entry.dish, group, placement.shared))
    check_reach(entry, placement)
  }

  Attached { placements, notes: notes(draft.entries, placements) }
}

fn notes(entries: [Entry], placements: [Placement]) -> List<Text> {
  var found = List<(Size, Text)>()
  for at, entry in entries {
    for placed in placements[at].shared + placements[at].groups.flatten() {
      if not placed.has_moved { continue }
      owner = entry.dish.the_owner(placed.modifier, entry.quantity)
      found.push((placed.span.start, "\"{placed.modifier.written()}\" went to {owner}."))
    }
  }

  found.sorted().map(((_, note)) => copy note)
}

// Gives each dish the modifiers after it that it can take, and returns the others.
fn keep_at_home(draft: Draft) -> (List<Placement>, List<Stray>) {
  proved require every entry in draft.entries { are_distinct(entry.dish.slots) }
  claim result.0.size == draft.entries.size
  claim every at, entry in draft.entries { suit(result.0[at].shared, entry.dish) }
  claim if result.1.all(stray => stray.may_move()) {
    every at, entry in draft.entries { has_own(result.0[at].shared, entry) }
  }

  claim if result.1.all(stray => stray.may_move()) {
    every modifier: Modifier {
      every clause: Int {
        lists(result.1, modifier, clause) == is_stray(modifier, clause, draft)
      }
    }
  }

  var placements = List<Placement>(), strays = List<Stray>()
  for at, mark in draft.loose {
    invariant every modifier: Modifier {
      every clause: Int {
        lists(strays, modifier, clause) == is_loose(modifier, clause, draft.loose[..at])
      }
    }

    placed = modifier_of(mark) else continue
    strays.push(Stray { placed, clause: mark.clause, home: none, objection: :no_dish })
  }

  for at, entry in draft.entries {
    invariant if strays.all(stray => stray.may_move()) {
      every modifier: Modifier {
        every clause: Int {
          lists(strays, modifier, clause)
            == (is_loose(modifier, clause, draft.loose)
              or is_refused(modifier, clause, draft.entries[..at]))
        }
      }
    }

    (shared, refused) = sort_marks(entry, at)
    placements.push(Placement { shared })
    strays.append(refused)
  }

  (placements, strays)
}

fn sort_marks(entry: Entry, at: Int) -> (List<Placed>, List<Stray>) {
  proved require are_distinct(entry.dish.slots)
  claim suit(result.0, entry.dish)
  claim if result.1.all(stray => stray.may_move()) { has_own(result.0, entry) }
  claim if result.1.all(stray => stray.may_move()) {
    every modifier: Modifier {
      every clause: Int {
        lists(result.1, modifier, clause)
          == (entry.clause == clause
            and writes(entry.marks, modifier)
            and not is_offered(entry.dish, modifier))
      }
    }
  }

  var shared = List<Placed>(), strays = List<Stray>()
  for mark in entry.marks {
    written = modifier_of(mark) else continue
    readings = near(entry.dish.readings(written.modifier), written.modifier, mark)
    (placed, doubt) = settle(entry.dish, written, readings, shared)
    if doubt is some(reason) {
      strays.push(Stray { placed, clause: entry.clause, home: at, objection: reason })
    } else {
      shared.push(placed)
    }
  }

  (shared, strays)
}

// Strays wait until every dish has its own modifiers, so that they never displace one.
fn place_strays(menu: Menu, entries: [Entry], strays: [Stray], edit placements: List<Placement>) {
  proved require placements.size == entries.size
  proved require every at, entry in entries {
    are_distinct(entry.dish.slots) and suit(placements[at].shared, entry.dish)
  }

  claim placements.size == entries.size
  claim every at, entry in entries { suit(placements[at].shared, entry.dish) }
  claim if succeeds {
    every stray in strays {
      stray.may_move() and taker_count(stray.placed.modifier, stray.clause, entries) == 1
    }
  }

  claim if succeeds {
    every at, entry in entries {
      every modifier: Modifier {
        holds(placements[at].shared, modifier)
          == (holds((old placements)[at].shared, modifier)
            or (lists(strays, modifier, entry.clause) and can_take(entry.dish, modifier)))
      }
    }
  }

  in_order = strays.sorted_by(stray => stray.placed.span.start)
  prove every modifier: Modifier {
    every clause: Int {
      lists(in_order, modifier, clause) == lists(strays, modifier, clause)
    }
  }

  for done, stray in in_order {
    invariant every at, entry in entries {
      every modifier: Modifier {
        holds(placements[at].shared, modifier)
          == (holds((old placements)[at].shared, modifier)
            or (lists(in_order[..done], modifier, entry.clause) and can_take(entry.dish, modifier)))
      }
    }

    (at, placed) = sole_taker(stray, strays, entries, placements)
      else fail stray_question(menu, stray, strays, entries, placements)
    placements[at].shared.push(placed)
  }
}

// The readings of a stray that the entry's dish, or a side that it has outside parentheses, can
// take.
fn takers(entry: Entry, written: Modifier, strays: [Stray]) -> List<Modifier> {
  entry.dish.readings(written).filter(reading => {
    takes(entry.dish, reading)
      and (reading.side is none or entry.dish.serves(reading.side, in_reach(entry, strays), []))
  })
}

// The modifiers that may name the entry's sides, since a side can be a stray too.
fn in_reach(entry: Entry, strays: [Stray]) -> List<Modifier> {
  moving = strays.filter(stray => stray.clause == entry.clause and stray.may_move())
  written_in(entry.marks) + moving.map(stray => stray.placed.modifier)
}

fn sole_taker(
  stray: Stray,
  strays: [Stray],
  entries: [Entry],
  placements: [Placement],
) -> (Int, Placed)? {
  proved require placements.size == entries.size
  proved require every entry in entries { are_distinct(entry.dish.slots) }

  if not stray.may_move() { return none }
  written = stray.placed.modifier
  var found = List<(Int, Modifier)>()
  for at, entry in entries {
    if entry.clause != stray.clause { continue }
    for reading in takers(entry, written, strays) { found.push((at, reading)) }
  }

  [(at, modifier)] = found else return none
  if objection(entries[at].dish, modifier, placements[at].shared) is not none { return none }

  // The note about a side is enough for what's in its brackets.
  (at, Placed { ..stray.placed, modifier, has_moved: written.side is none })
}

// A modifier in parentheses moves only to its own plates' side, since the count wouldn't go with it
// to another dish.
fn place_in_group(dish: Dish, group: Group, shared: [Placed]) -> List<Placed> {
  proved require are_distinct(dish.slots)
  claim if succeeds { suit(result, dish) and has_just(result, group.marks) }

  var own = List<Placed>()
  outside = modifiers_in(shared)
  inside = written_in(group.marks)
  for mark in group.marks {
    written = modifier_of(mark) else continue
    served =
      dish.readings(written.modifier).filter(reading => dish.serves(reading.side, outside, inside))
    in_place = near(served, written.modifier, mark)
    has_moved = in_place.is_empty()
    readings = if has_moved { served } else { in_place }
    (placed, doubt) = settle(dish, Placed { ..written, has_moved }, readings, own, shared)
    if doubt is some(reason) {
      fail question_for(placed, reason, dish, group.count, moves: [])
    }

    own.push(placed)
  }

  own
}

// A shared modifier that every subgroup overrides would vanish from the order.
fn check_reach(entry: Entry, placement: Placement) {
  shared = modifiers_in(placement.shared)
  for placed in placement.shared {
    if not entry.dish.serves(placed.modifier.side, shared, []) {
      fail no_plate_left(placed, "its side is gone")
    }
  }

  if entry.groups.sum(group => Int(group.count)) < entry.quantity { return }
  for placed in placement.shared {
    slot = entry.dish.slot_for(placed.modifier) else panic("a placed modifier is allowed")
    if placement.groups.all(own => {
      (in_slot(slot, own) is some(other) and other.modifier != placed.modifier)
        or not entry.dish.serves(slot.side, shared, modifiers_in(own))
    }) {
      fail no_plate_left(placed, "every subgroup says otherwise")
    }
  }
}

fn no_plate_left(placed: Placed, reason: Str) -> Question {
  Question {
    span: placed.span,
    text: "No plate is left for this, since {reason}.",
    answers: [placed.leave_out()],
  }
}

fn stray_question(
  menu: Menu,
  stray: Stray,
  strays: [Stray],
  entries: [Entry],
  placements: [Placement],
) -> Question {
  modifier = stray.placed.modifier
  var moves = List<Answer>()
  for at, entry in entries {
    shared = placements[at].shared
    if modifier.side is none {
      for reading in takers(entry, modifier, strays) {
        if at == stray.home and reading == modifier { continue }
        if move_to(menu, stray.placed, reading, at, entry, shared) is some(move) {
          moves.push(move)
        }
      }
    } else if stray.may_move() and entry.clause == stray.clause and entry.dish.allows(modifier) {
      // It's in the brackets of a side that has moved here, and is for that side alone.
      reason = objection(entry.dish, modifier, shared) else continue
      return question_for(stray.placed, reason, entry.dish, entry.quantity, moves: [])
    }
  }

  // With no home, the question doesn't name a dish.
  home = entries[stray.home else 0]
  question_for(stray.placed, stray.objection, home.dish, home.quantity, moves)
}

// The answer that gives a stray to the entry at this position, unless that has it already.
fn move_to(
  menu: Menu,
  placed: Placed,
  reading: Modifier,
  at: Int,
  entry: Entry,
  shared: [Placed],
) -> Answer? {
  // A side with no brackets stays open to a dish that it came before.
  stays_open = placed.brackets is none and placed.span.start < entry.head.start
  inside: List<Text>? = if stays_open { none } else { placed.brackets?.modifiers else [] }
  written = spell_for(menu, entry.dish, reading, inside, entry.follows_open_side)
  var move = Answer {
    label: "It's for {entry.dish.side_with(reading.side, entry.the())} (dish {at + 1})",
    edits: [placed.erase(), entry.head.append(written)],
  }

  if objection(entry.dish, reading, shared) is some(:clashes(other)) {
    if other.modifier == reading { return none }
    move.label.add(", in place of \"{other.modifier.written()}\"")
    move.edits.push(other.erase())
  }

  move
}

fn whose(placed: Placed, readings: [Modifier], dish: Dish, count: Int) -> Question {
  span = placed.span
  owners = readings.map(reading => dish.the_owner(reading, count))
  settled = readings.map(reading => tokens.spell_settled(reading))
  var answers = List<Answer>()
  for at, owner in owners {
    answers.push(Answer { label: "Only {owner}", edits: [span.replace(settled[at])] })
  }

  answers.push(Answer {
    label: if owners.size == 2 { "Both" } else { "All of them" },
    edits: [span.replace(settled.join(" "))],
  })

  Question { span, text: "Is \"{placed.modifier.written()}\" for {owners.join(" or ")}?", answers }
}

fn question_for(
  placed: Placed,
  reason: Objection,
  dish: Dish,
  count: Int,
  moves: [Answer],
) -> Question {
  Placed { modifier, span, .. } = placed
  written = modifier.written()
  owner = dish.the_owner(modifier, count)
  text = match reason {
    :is_any_of(readings) => return whose(placed, readings, dish, count)
    :no_dish => "Which dish is \"{written}\" for?"
    :not_allowed => "The menu doesn't allow \"{written}\" on {owner}. What did you mean?"
    :changes_nothing => "\"{written}\" would change nothing on {owner}. What did you mean?"
    :clashes(other) =>
      "There's already \"{other.modifier.written()}\" on {owner}. What did you mean?"
  }

  extra = Modifier { ..modifier, action: :extra }
  make_extra =
    span.replace(if extra.side is none { extra.written() } else { tokens.spell_settled(extra) })
  var answers = copy moves
  if reason is :clashes(other) and other.modifier != modifier {
    answers.push(Answer {
      label: "Use it in place of \"{other.modifier.written()}\"",
      edits: [other.erase()],
    })
  } else if reason is :clashes(other) and modifier.action is :add {
    answers.push(Answer { label: "Make it extra", edits: [other.erase(), make_extra] })
  } else if reason is :changes_nothing and modifier.action is :add {
    answers.push(Answer { label: "Make it extra", edits: [make_extra] })
  }

  answers.push(placed.leave_out())
  Question { span, text, answers }
}
