// Keeps track of the sides that were named with no brackets, as a line is read from left to right.
//
// Brackets say which modifiers are a side's. Without them, a later modifier may be the side's or
// the dish's, so each place on the line has to know the sides before it. They matter in two ways:
// - An *open* side may come with the dish that's being written, as in `bgr sub sal -tom` or
//   `sub sal bgr -tom`. attach.stet offers the modifier to both.
// - A *moved* side goes to some other dish, as in `bgr cae sub sal -crou`. Which dish isn't known
//   until the modifiers are placed, so moved_sides.stet asks about it then.

// The side is with the first dish that has it, at this position or after it.
pub data MovedSide { code: Text, search_from: Int }

// The sides with no brackets that a modifier at some place on the line may be meant for.
pub data SidesBefore {
  open: List<Text> = [],
  moved: List<MovedSide> = [],  // Just those since the last dish or comma.
}

pub type SideTracker {
  pub readonly here: SidesBefore,

  // The codes of the stray sides since the last comma. Each is open again at every later dish.
  pub readonly for_later_dishes: List<Text>,
}

// No side crosses a comma unasked, so each clause starts with a new tracker.
pub fn SideTracker.new() -> SideTracker {
  SideTracker { here: SidesBefore {}, for_later_dishes: [] }
}

pub fn SideTracker.start_dish(edit self) { @here = SidesBefore { open: @for_later_dishes } }

// The side is named with no brackets.
pub fn SideTracker.open(edit self, code: Text) { @here.open.push_unique(code) }

// The side is named with brackets, so what follows isn't its own.
pub fn SideTracker.close(edit self, code: Str) { @here.open.retain(other => other != code) }

// The side that has just been opened is a stray: it has to move, as it follows no dish that offers
// it.
pub fn SideTracker.note_stray(edit self, side: MovedSide) {
  @for_later_dishes.push_unique(side.code)
  @here.moved.push_unique(side)
}

// An answer has taken the side from here, and written it on its dish.
pub fn SideTracker.note_moved_by_answer(edit self, side: MovedSide) {
  @here.moved.push_unique(side)
}

// What a subgroup opens or closes holds only for that subgroup.
pub fn SideTracker.end_subgroup(edit self, outside: SidesBefore) { @here = outside }
