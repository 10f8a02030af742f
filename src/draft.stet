// Finds the dishes and subgroups of an order line, and notes where each modifier was written.
// Which dish a modifier belongs to is decided later, in attach.stet.
part brackets, doubtful_words

import ./meaning { all_written, warns, warns_of }
import ./menu { Dish, Menu, Modifier, Setting, option }
import ./order_line { OrderLine }
import ./plates { Count }
import ./question { Answer, Edit, Question, Span, leave_out }
import ./side_tracker { MovedSide, SideTracker, SidesBefore }
import ./suggestions
import ./tokens { Token }

pub type Wish = modifier(Modifier) | allergy(Text)

// A side's square brackets, with what's in them as it was typed.
pub data Brackets { span: Span, modifiers: List<Text> = [], allergies: List<Text> = [] }

// Commas cut a line into clauses, which are numbered from 0. What's in a side's brackets has marks
// of its own, which follow the side's.
pub data Mark {
  wish: Wish,
  span: Span,
  clause: Int,
  brackets: Brackets? = none,
  sides_before: SidesBefore = SidesBefore {},
  is_carried: Bool = false,  // An answer brought this allergy here, along with a modifier.
}

pub fn written_in(marks: [Mark]) -> List<Modifier> {
  claim result == all_written(marks)

  marks.filter_map(mark => if mark.wish is :modifier(modifier) { copy modifier } else { none })
}

table Place      | walls: Str {
  outside        | ""
  in_parentheses | "parentheses"
  in_brackets    | "square brackets"
}

// The span starts at the count, and leaves out the parentheses.
pub data Group {
  count: Count,
  count_span: Span?,
  span: Span,
  marks: List<Mark> = [],
  sides_before: SidesBefore,
}

// A dish with all that was written after it. Its head is the quantity and the code.
pub data Entry {
  dish: Dish,
  quantity: Count,
  head: Span,
  clause: Int,
  marks: List<Mark> = [],
  groups: List<Group> = [],
  sides_before: SidesBefore,
}

pub fn Entry.the(self) -> Text { @dish.the(@quantity) }

// How much of a dish something is written on: all of its plates at once, or at least one of them.
pub type Extent = whole_dish | some_plate

// A subgroup that has all of the plates picks out none, so `cola (!nut)` is just `cola !nut`.
fn Entry.group_covers(self, group: Group, extent: Extent) -> Bool {
  extent is :some_plate or group.count == @quantity
}

pub fn Entry.marks_on(self, extent: Extent) -> List<Mark> {
  claim every name: Text { warns(result, name) == warns_of(extent, self, name) }

  var marks = copy @marks
  for group in @groups {
    if @group_covers(group, extent) { marks.extend(group.marks) }
  }

  marks
}

// Whether the allergy is among those marks, without copying them.
pub fn Entry.has_allergy_on(self, extent: Extent, name: Text) -> Bool {
  claim result == warns_of(extent, self, name)

  has_allergy_in(@marks, name)
    or @groups.any(group => @group_covers(group, extent) and has_allergy_in(group.marks, name))
}

fn has_allergy_in(marks: [Mark], name: Text) -> Bool {
  claim result == warns(marks, name)

  marks.any(mark => mark.wish is :allergy(written) and written == name)
}

// The loose marks are those that come before the first dish of their clause.
pub data Draft { table_name: Text? = none, entries: List<Entry> = [], loose: List<Mark> = [] }

// The edits that write a `1` before each dish that could be taken for an option, if an answer gave
// an earlier dish a side that offers it.
pub fn Draft.keep_dishes(self, menu: Menu, line: Str) -> List<Edit> {
  @entries.filter_map(entry => {
    is_bare = not line[entry.head.start].is_digit()
    if is_bare and menu.knows(option(entry.dish.code)) { entry.head.prepend("1") } else { none }
  })
}

pub spec fn are_from(entries: [Entry], menu: Menu) -> Bool {
  every entry in entries { menu.dishes.has(entry.dish) }
}

pub spec fn are_in_order(entries: [Entry]) -> Bool {
  every at, entry in entries {
    every earlier in entries[..at] { earlier.clause <= entry.clause }
  }
}

// The subgroups have no more plates than were ordered.
pub spec fn counts_fit(entry: Entry) -> Bool {
  entry.groups.sum(group => Int(group.count)) <= entry.quantity
}

pub spec fn groups_warn(groups: [Group], name: Text) -> Bool {
  any group in groups { warns(group.marks, name) }
}

pub spec fn has_allergy(draft: Draft, name: Text) -> Bool {
  warns(draft.loose, name)
    or any entry in draft.entries { warns(entry.marks, name) or groups_warn(entry.groups, name) }
}

pub spec fn is_allergy(token: Token, name: Text, menu: Menu) -> Bool {
  token.kind is :allergy(typed, is_quoted, _)
    and name == if is_quoted { typed } else { menu.allergies.get(typed) else typed }
}

pub spec fn mention_allergy(some_tokens: [Token], name: Text, menu: Menu) -> Bool {
  any token in some_tokens { is_allergy(token, name, menu) }
}

// The parser has only moved on, and its draft has gained the allergies of the tokens that it
// passed.
spec fn has_noted(now: Parser, then: Parser) -> Bool {
  now.tokens == then.tokens
    and identical(now.menu, then.menu)
    and then.at <= now.at <= now.tokens.size
    and every name: Text {
      has_allergy(now.draft, name)
        == (has_allergy(then.draft, name)
          or mention_allergy(now.tokens[then.at..now.at], name, now.menu))
    }
}

type Parser {
  menu: read Menu,
  line: Str,
  tokens: [Token],
  at: Size = 0,
  clause: Int = 0,
  draft: Draft = Draft {},
  last_to_offer: Map<Text, Int> = Map(),  // For each option's code, the position of an entry.
  side_options: Set<Text> = Set(),  // The codes that a side of one of the entries might offer.
  sides: SideTracker = SideTracker(),
}
  claim are_from(@draft.entries, @menu)
  claim are_in_order(@draft.entries) and every entry in @draft.entries { entry.clause <= @clause }

pub fn parse(menu: Menu, line: OrderLine) -> Draft {
  claim if succeeds { result.entries.size > 0 and are_from(result.entries, menu) }
  claim if succeeds { are_in_order(result.entries) }
  claim if succeeds {
    every entry in result.entries { counts_fit(entry) }
  }

  // No allergy is lost or made up.
  claim if succeeds {
    tokens.split(line) returns typed and every name: Text {
      has_allergy(result, name) == mention_allergy(typed, name, menu)
    }
  }

  all_tokens = tokens.split(line)
  var parser = Parser { menu, line: line.text, tokens: all_tokens }
  while parser.next() is some(token) {
    invariant every name: Text {
      has_allergy(parser.draft, name) == mention_allergy(all_tokens[..parser.at], name, menu)
    }

    parser.read_token(token)
  }

  if parser.draft.entries.is_empty() {
    span = Span { start: 0, end: line.text.size }
    fail Question { span, text: "There's no dish on this line." }
  }

  // Since all of the line's plates fit in one sum, so does any count that's made from them.
  var plate_count = 0
  for entry in parser.draft.entries {
    plate_count = add_plates(plate_count, entry.quantity, entry.head)
    check_counts(entry)
  }

  parser.draft
}

fn Parser.next(edit self) -> Token? {
  token: Token = try @tokens.get(@at)
  @at += 1
  token
}

// The position of the dish that's being written, if this clause has one yet.
fn Parser.current(self) -> Int? {
  if @draft.entries.last()?.clause == @clause { @draft.entries.size - 1 } else { none }
}

fn Parser.read_token(edit self, token: Token) {
  proved require 0 < @at <= @tokens.size and @tokens[@at - 1] == token
  claim if succeeds {
    @tokens == old @tokens and identical(@menu, old @menu) and old @at <= @at <= @tokens.size
  }

  claim if succeeds {
    every name: Text {
      has_allergy(@draft, name)
        == (has_allergy(old @draft, name)
          or mention_allergy(@tokens[old @at - 1..@at], name, @menu))
    }
  }

  span = token.span
  match token.kind {
    :number(quantity) => @read_counted_dish(quantity, span)
    :word(code) if @menu.dish(code) is some(dish) and not @is_option(code, span) => {
      @add_entry(dish, 1, span)
    }
    :word(_)
        | :modifier(_)
        | :settled(_)
        | :stray_sign(_, _)
        | :allergy(_, _, _)
        | :open_bracket
        | :close_bracket => {
      marks = @read_marks(token, :outside)
      if @current() is some(at) {
        @draft.entries[at].marks.append(marks)
      } else {
        @draft.loose.append(marks)
      }
    }
    :moved(side) => @sides.note_moved_by_answer(side)
    :table_name(name) => {
      if @draft.table_name is some(earlier) and earlier != name {
        fail Question { span, text: "This order already has a table.", answers: [leave_out(span)] }
      }

      @draft.table_name = name
    }
    :open => @read_groups(span)
    :close => fail Question { span, text: "This \")\" has no \"(\" before it." }
    :comma => {
      @clause += 1
      @sides = SideTracker()
    }
  }
}

fn Parser.read_counted_dish(edit self, quantity: Count, span: Span) {
  claim if succeeds { has_noted(self, old self) }

  some(Token { kind: :word(code), span: code_span, .. }) = @next() else fail lone_number(span)
  dish = @menu.dish(code) else {
    if @menu.knows(option(code)) { fail lone_number(span) }

    // Leaving the word out isn't offered, since the number would pass to the next dish.
    answers = suggestions.answers(code, code_span, suggestions.dishes(@menu))
    fail Question { span: code_span, text: "The menu has no such dish.", answers }
  }

  @add_entry(dish, quantity, span.through(code_span))
}

fn Parser.add_entry(edit self, take dish: Dish, quantity: Count, head: Span) {
  proved require @menu.dishes.has(dish)
  claim every name: Text { has_allergy(@draft, name) == has_allergy(old @draft, name) }

  for slot in dish.slots {
    for setting in slot.settings {
      if setting.modifier.action is not :choose { continue }
      if slot.side is none {
        @last_to_offer[setting.modifier.code] = @draft.entries.size
      } else {
        @side_options.add(setting.modifier.code)
      }
    }
  }

  @sides.start_dish()
  @draft.entries.push(Entry { dish, quantity, head, clause: @clause, sides_before: @sides.here })
}

fn lone_number(span: Span) -> Question {
  Question {
    span,
    text: "A dish has to follow this number. For some of a dish's plates, write it as in \"3 bgr (1 +ch)\".",
  }
}

fn Parser.last_in_clause_to_offer(self, code: Str) -> Int? {
  at = try @last_to_offer.get(code)
  if @draft.entries[at].clause == @clause { at } else { none }
}

// The position of the last dish in the current clause that offers this option, or else of the last
// one whose side does, and the option as it's offered there.
fn Parser.offering(self, code: Str) -> (Int, Modifier)? {
  if @last_in_clause_to_offer(code) is some(at) { return (at, option(code)) }
  if not @side_options.has(code) { return none }
  for at, entry in reverse @draft.entries {
    // Once the code has been a dish, it's clear that it isn't for the sides before that.
    if entry.clause != @clause or entry.dish.code == code { break }
    named = written_in(entry.marks) + @sides.for_later_dishes.map(side => option(side))
    for reading in entry.dish.readings(option(code)) {
      if entry.dish.serves(reading.side, named, []) { return (at, reading) }
    }
  }

  none
}

// Decides about a bare code that names a dish, and may also be an option, as fries are.
fn Parser.is_option(self, code: Str, span: Span) -> Bool {
  if @is_before_brackets(@at - 1) { return @menu.knows(option(code)) }
  (at, offered) = @offering(code) else return false
  entry = @draft.entries[at]
  slot = entry.dish.slot_for(offered) else panic("the dish allows the option")
  is_chosen = written_in(entry.marks_on(:some_plate))
    .any(written => slot.has(Modifier { ..written, side: written.side else slot.side }))
  is_current = at == @draft.entries.size - 1
  if slot.standard is none and not is_chosen and is_current { return true }

  // Where a side is written says which modifiers may be its own.
  edits: List<Edit> = if offered.side is not none {
    [span.erase(), entry.head.append(tokens.spell_settled(offered))]
  } else if not entry.dish.is_side(offered) {
    [span.erase(), entry.head.append("sub {code}")]
  } else if is_current {
    [span.prepend("sub")]
  } else {
    [span.replace(tokens.spell_moved(code, at)), entry.head.append("sub {code} []")]
      + @draft.keep_dishes(@menu, @line)
  }

  owner = entry.dish.side_with(slot.side, entry.the())
  fail Question {
    span,
    text: "Is this the {slot.name} for {owner}, or a dish of its own?",
    answers: [
      Answer { label: "The {slot.name}", edits },
      Answer { label: "A dish of its own", edits: [span.prepend("1")] },
    ],
  }
}

// The token is the one that has just been read.
fn Parser.mark(self, token: Token, place: Place) -> Mark {
  claim if succeeds {
    every name: Text {
      (result.wish == :allergy(name)) == is_allergy(token, name, @menu)
    }
  }

  span = token.span
  wish: Wish = match token.kind {
    :word(code) => :modifier(option(code))
    :modifier(modifier) | :settled(modifier) => :modifier(modifier)
    :allergy(typed, is_quoted, _) =>
      :allergy(if is_quoted { typed } else { @menu.allergy_name(typed) })
    :stray_sign(sign, number) => fail @stray_sign(@at - 1, sign, number)
    :open_bracket if place is not :in_brackets => fail misplaced_brackets(span)
    :close_bracket => fail Question { span, text: "This \"]\" has no \"[\" before it." }
    else => fail Question { span, text: "This can't stand inside {place.walls}." }
  }

  if wish is :modifier(modifier) { @check_code(@at - 1, modifier, place) }
  Mark { wish, span, clause: @clause, is_carried: token.kind is :allergy(_, _, true) }
}

// Reads up to the closing parenthesis. Each number starts a subgroup, as in `(1 mr, 2 wd)`.
fn Parser.read_groups(edit self, open: Span) {
  proved require @at <= @tokens.size
  claim if succeeds { has_noted(self, old self) }

  at = @current() else fail Question { span: open, text: "A dish has to come before this \"(\"." }
  var groups = List<Group>()
  sides_before = @sides.here
  loop {
    // The subgroups have just the allergies that have been read since the parenthesis.
    invariant @at <= @tokens.size and every name: Text {
      groups_warn(groups, name) == mention_allergy(@tokens[old @at..@at], name, @menu)
    }

    token = @next() else fail Question { span: open, text: "This \"(\" is never closed." }
    match token.kind {
      :close => break
      :comma => {}
      :number(count) => {
        @sides.end_subgroup(outside: sides_before)
        groups.push(Group { count, count_span: token.span, span: token.span, sides_before })
      }
      else => {
        if groups.is_empty() {
          groups.push(Group { count: 1, count_span: none, span: token.span, sides_before })
        }

        edit group = groups[groups.size - 1]
        group.marks.append(@read_marks(token, :in_parentheses))
        group.span = group.span.through(@tokens[@at - 1].span)
      }
    }
  }

  @sides.end_subgroup(outside: sides_before)
  @draft.entries[at].groups.append(groups)
}

fn add_plates(so_far: Int, count: Count, span: Span) -> Int {
  so_far.checked_add(count) else fail Question { span, text: "That's too many plates to count." }
}

// A longer list of counts would be slower to read than the line is to retype.
const most_counts_offered = 9

fn check_counts(entry: Entry) {
  claim if succeeds { counts_fit(entry) }

  var named = 0
  for group in entry.groups { named = add_plates(named, group.count, group.span) }
  if entry.quantity > 1
      and entry.groups.first_where(group => group.count_span is none) is some(group) {
    most = (entry.quantity - named + 1).clamp(1, most_counts_offered)
    fail Question {
      span: group.span,
      text: "How many of {entry.the()} is this for?",
      answers: List.filled_by(most, at => Answer {
        label: "{at + 1} of them",
        edits: [group.span.prepend("{at + 1}")],
      }),
    }
  }

  if named > entry.quantity {
    fail Question {
      span: entry.head,
      text: "The subgroups add up to {named} plates, but the quantity is {entry.quantity}.",
      answers: [
        Answer {
          label: "Make it {named} {entry.dish.plural}",
          edits: [entry.head.replace("{named} {entry.dish.code}")],
        },
      ],
    }
  }
}
