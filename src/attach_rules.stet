// What placing the modifiers has to achieve, in terms that only claims use.
part of attach

pub spec fn holds(all_placed: [Placed], modifier: Modifier) -> Bool {
  any placed in all_placed { placed.modifier == modifier }
}

pub spec fn listed(all_placed: [Placed]) -> [Modifier] { all_placed.map(placed => placed.modifier) }

pub spec fn suit(all_placed: [Placed], dish: Dish) -> Bool { are_allowed(listed(all_placed), dish) }

// No side's modifier is on plates that lack that side.
pub spec fn has_sides(placement: Placement, dish: Dish) -> Bool {
  shared = listed(placement.shared)
  are_served(shared, dish, shared, [])
    and every own in placement.groups { are_served(listed(own), dish, shared, listed(own)) }
}

pub spec fn is_right(placement: Placement, entry: Entry, draft: Draft) -> Bool {
  suit(placement.shared, entry.dish)
    and every modifier: Modifier {
      holds(placement.shared, modifier) == belongs(modifier, entry, draft)
    }
    and placement.groups.size == entry.groups.size
    and every at, group in entry.groups {
      suit(placement.groups[at], entry.dish)
        and are_of_group(listed(placement.groups[at]), group, entry.dish, listed(placement.shared))
    }
    and has_sides(placement, entry.dish)
}

spec fn lists(strays: [Stray], modifier: Modifier, clause: Int) -> Bool {
  any stray in strays {
    stray.may_move() and stray.placed.modifier == modifier and stray.clause == clause
  }
}

spec fn are_strays_of(strays: [Stray], draft: Draft) -> Bool {
  every modifier: Modifier {
    every clause: Int {
      lists(strays, modifier, clause) == is_stray(modifier, clause, draft)
    }
  }
}

// Each modifier that the entry at this position refuses is among the strays, with that home.
spec fn lists_all_from(strays: [Stray], entry: Entry, home: Int) -> Bool {
  every modifier: Modifier {
    if refuses(entry.dish, entry.marks, modifier) {
      any stray in strays {
        stray.placed.modifier == modifier and stray.clause == entry.clause and stray.home == home
      }
    }
  }
}

// No allergy holds the stray back from a dish that can take it.
spec fn is_free(stray: Stray, draft: Draft, cutoffs: [Cutoff]) -> Bool {
  opaque
  home = stray.home else return true
  every at, entry in draft.entries {
    every modifier: Modifier {
      if entry.clause == stray.clause
          and can_move_as(stray.placed.modifier, modifier, entry, draft) {
        may_move_unasked(draft.entries, home, at, cutoffs)
      }
    }
  }
}

pub spec fn are_moves_free(draft: Draft, cutoffs: [Cutoff]) -> Bool {
  every home, from in draft.entries {
    every taker, to in draft.entries {
      if passes_modifier(from, to, draft) { may_move_unasked(draft.entries, home, taker, cutoffs) }
    }
  }
}

spec fn is_stray_set_of(stray_set: StraySet, draft: Draft) -> Bool {
  every modifier: Modifier {
    every clause: Int {
      stray_set.has((clause, modifier)) == is_stray(modifier, clause, draft)
    }
  }
}

spec fn has_own(shared: [Placed], dish: Dish, marks: [Mark]) -> Bool {
  every modifier: Modifier { holds(shared, modifier) == keeps(dish, marks, modifier) }
    and every mark in marks { is_settled(mark, dish) }
}

spec fn bring(strays: [Stray], modifier: Modifier, entry: Entry, draft: Draft) -> Bool {
  any stray in strays {
    stray.clause == entry.clause and can_move_as(stray.placed.modifier, modifier, entry, draft)
  }
}

// It's for a slot that none of the others is for.
spec fn fits_beside(modifier: Modifier, beside: [Placed], dish: Dish) -> Bool {
  is_offered(dish, modifier) and every slot in dish.slots {
    every other in beside {
      not (offers(slot, modifier) and offers(slot, other.modifier))
    }
  }
}
