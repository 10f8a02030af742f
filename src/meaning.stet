// What a draft asks for, in terms that only claims use. Nothing here calls the code that it judges.
import ./draft { Draft, Entry, Mark }
import ./menu { Dish, Modifier, is_offered, offers }

pub spec fn writes(marks: [Mark], modifier: Modifier) -> Bool {
  any mark in marks { mark.wish is :modifier(written) and written == modifier }
}

// The dish allows the modifier, and it's either an option or a change to an ingredient.
pub spec fn can_take(dish: Dish, modifier: Modifier) -> Bool {
  any slot in dish.slots {
    offers(slot, modifier) and (modifier.action is :choose or slot.standard?.modifier != modifier)
  }
}

// It was written in this clause, either before any dish or after one that doesn't allow it.
pub spec fn is_stray(modifier: Modifier, clause: Int, draft: Draft) -> Bool {
  is_loose(modifier, clause, draft.loose) or is_refused(modifier, clause, draft.entries)
}

pub spec fn is_loose(modifier: Modifier, clause: Int, loose: [Mark]) -> Bool {
  any mark in loose {
    mark.clause == clause and mark.wish is :modifier(written) and written == modifier
  }
}

pub spec fn is_refused(modifier: Modifier, clause: Int, entries: [Entry]) -> Bool {
  any entry in entries {
    entry.clause == clause
      and writes(entry.marks, modifier)
      and not is_offered(entry.dish, modifier)
  }
}

// Whether the modifier is for all of the entry's plates.
pub spec fn belongs(modifier: Modifier, entry: Entry, draft: Draft) -> Bool {
  (writes(entry.marks, modifier) and is_offered(entry.dish, modifier))
    or (is_stray(modifier, entry.clause, draft) and can_take(entry.dish, modifier))
}

pub spec fn taker_count(modifier: Modifier, clause: Int, entries: [Entry]) -> Int {
  entries.count(entry => entry.clause == clause and can_take(entry.dish, modifier))
}

pub spec fn has_one_taker_for_each_stray(draft: Draft) -> Bool {
  every modifier: Modifier {
    every clause: Int {
      if is_stray(modifier, clause, draft) { taker_count(modifier, clause, draft.entries) == 1 }
    }
  }
}
