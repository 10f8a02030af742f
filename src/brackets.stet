// Reads a side's square brackets, as in `sub sal [ranch -tom]`, and tells the tracker in
// side_tracker.stet of the sides that have none.
part of draft

fn Parser.is_before_brackets(self, at: Int) -> Bool { @tokens.get(at + 1)?.kind == :open_bracket }

// The mark of the token that has just been read, and then those in any brackets after it.
fn Parser.read_marks(edit self, token: Token, place: Place) -> List<Mark> {
  proved require 0 < @at <= @tokens.size and @tokens[@at - 1] == token
  claim @tokens == old @tokens and identical(@menu, old @menu) and identical(@draft, old @draft)
  claim old @at <= @at <= @tokens.size and @clause == old @clause
  claim if succeeds {
    every name: Text {
      warns(result, name) == mention_allergy(@tokens[old @at - 1..@at], name, @menu)
    }
  }

  mark = @mark(token, place)
  if not @is_before_brackets(@at - 1) {
    // An answer has already said whose a settled modifier is.
    sides_before = if token.kind is :settled(_) { SidesBefore {} } else { @sides.here }
    if mark.wish is :modifier(modifier) { @leave_open(modifier, place) }
    return [Mark { ..mark, sides_before }]
  }

  open = @tokens[@at].span
  @at += 1
  side = @side_named(mark) else fail misplaced_brackets(open)
  @sides.close(side.modifier.code)
  var inside = List<Mark>(), brackets = Brackets { span: open }
  loop {
    invariant old @at <= @at <= @tokens.size and every name: Text {
      warns(inside, name) == mention_allergy(@tokens[old @at - 1..@at], name, @menu)
    }

    next = @next() else fail Question { span: open, text: "This \"[\" is never closed." }
    brackets.span = open.through(next.span)
    match next.kind {
      :close_bracket => break
      :comma => {}
      else => {
        var inner = @mark(next, :in_brackets)
        typed = next.span.of_line(@line)
        if inner.wish is :modifier(modifier) {
          inner.wish = :modifier(@for_side(side, modifier, next.span))
          brackets.modifiers.push(typed)
        } else {
          brackets.allergies.push(typed)
        }

        inside.push(inner)
      }
    }
  }

  [Mark { ..mark, brackets }].list() + inside
}

// If the modifier names a side, the ones after it may be that side's.
fn Parser.leave_open(edit self, modifier: Modifier, place: Place) {
  if not @menu.dishes.any(dish => dish.is_side(modifier)) { return }
  @sides.open(modifier.code)
  stays = @current() is some(at) and @draft.entries[at].dish.allows(modifier)
  if place is not :outside or stays { return }
  search_from = @last_in_clause_to_offer(modifier.code) else @draft.entries.size
  @sides.note_stray(MovedSide { code: modifier.code, search_from })
}

fn misplaced_brackets(open: Span) -> Question {
  Question { span: open, text: "Square brackets have to come right after a side." }
}

// The dishes that an option may be for. It only moves if the dish that it follows doesn't offer it.
fn Parser.possible_dishes(self, code: Str) -> [Dish] {
  at = @current() else return @menu.dishes
  dish = @draft.entries[at].dish
  if not dish.allows(option(code)) { return @menu.dishes }
  position =
    @menu.dishes.find_where(other => other.code == dish.code) else panic("the dish is on the menu")
  @menu.dishes[position..position + 1]
}

fn Parser.side_named(self, mark: Mark) -> Setting? {
  :modifier(Modifier { action: :choose, code, side: none }) = mark.wish else return none
  for dish in @possible_dishes(code) {
    if dish.side(code) is some(side) { return side }
  }

  none
}

fn Parser.for_side(self, side: Setting, written: Modifier, span: Span) -> Modifier {
  code = side.modifier.code
  modifier = Modifier { ..written, side: code }
  if @possible_dishes(code).any(dish => dish.allows(modifier)) { return modifier }
  fail Question {
    span,
    text: "The menu doesn't allow \"{written.written()}\" on the {side.name}. What did you mean?",
    answers: [leave_out(span)],
  }
}
