// What a draft asks for, in terms that only claims use. Nothing here calls the code that it judges.
import ./draft { Draft, Entry, Extent, Group, Mark }
import ./menu {
  Dish, Modifier, are_allowed, are_served, can_take, is_offered, is_reading, is_served, offers,
}
import ./order { Order, are_gathered }
import ./plates { Item, Wishes, is_complete }
import ./question { Cutoff }

pub spec fn writes(marks: [Mark], modifier: Modifier) -> Bool {
  any mark in marks { mark.wish is :modifier(written) and written == modifier }
}

pub spec fn all_written(marks: [Mark]) -> [Modifier] {
  marks.filter_map(mark => if mark.wish is :modifier(written) { written } else { none })
}

// It's the mark's modifier as it's written, which in brackets is the side's and otherwise the
// dish's. Or it's the same for a side that was named before the mark with no brackets.
pub spec fn may_mean(mark: Mark, modifier: Modifier) -> Bool {
  mark.wish is :modifier(written)
    and is_reading(modifier, written)
    and (modifier == written or (modifier.side is some(side) and mark.sides_before.open.has(side)))
}

pub spec fn stays_as(mark: Mark, modifier: Modifier, dish: Dish) -> Bool {
  may_mean(mark, modifier) and can_take(dish, modifier, [])
}

pub spec fn has_to_move(mark: Mark, dish: Dish) -> Bool {
  every modifier: Modifier {
    not (may_mean(mark, modifier) and is_offered(dish, modifier))
  }
}

// Unless the mark has to move, just one of the dish and its open sides can take it.
pub spec fn is_settled(mark: Mark, dish: Dish) -> Bool {
  opaque
  has_to_move(mark, dish) or any modifier: Modifier {
    every other: Modifier { stays_as(mark, other, dish) == (other == modifier) }
  }
}

// It was written in this clause, either before any dish or after one that doesn't allow it.
pub spec fn is_stray(modifier: Modifier, clause: Int, draft: Draft) -> Bool {
  is_loose(modifier, clause, draft.loose) or is_refused(modifier, clause, draft.entries)
}

pub spec fn is_loose(modifier: Modifier, clause: Int, loose: [Mark]) -> Bool {
  any mark in loose {
    mark.clause == clause and mark.wish is :modifier(written) and written == modifier
  }
}

pub spec fn refuses(dish: Dish, marks: [Mark], modifier: Modifier) -> Bool {
  any mark in marks {
    mark.wish is :modifier(written) and written == modifier and has_to_move(mark, dish)
  }
}

pub spec fn is_refused(modifier: Modifier, clause: Int, entries: [Entry]) -> Bool {
  any entry in entries {
    entry.clause == clause and refuses(entry.dish, entry.marks, modifier)
  }
}

pub spec fn is_within_reach(modifier: Modifier, entry: Entry, draft: Draft) -> Bool {
  writes(entry.marks, modifier) or is_stray(modifier, entry.clause, draft)
}

// The side is named outside the entry's parentheses, or it's the standard and no other is named.
pub spec fn has_side(entry: Entry, code: Text, draft: Draft) -> Bool {
  wanted = Modifier { action: :choose, code }
  any slot in entry.dish.slots {
    is_named = any setting in slot.settings { is_within_reach(setting.modifier, entry, draft) }
    offers(slot, wanted)
      and if is_named {
        is_within_reach(wanted, entry, draft)
      } else {
        slot.standard?.modifier == wanted
      }
  }
}

// A stray could go to the entry as this modifier of its dish, or of a side that it has.
pub spec fn can_move_as(stray: Modifier, modifier: Modifier, entry: Entry, draft: Draft) -> Bool {
  opaque
  is_reading(modifier, stray)
    and can_take(entry.dish, modifier, [])
    and if modifier.side is some(code) { has_side(entry, code, draft) }
}

pub spec fn keeps(dish: Dish, marks: [Mark], modifier: Modifier) -> Bool {
  any mark in marks { stays_as(mark, modifier, dish) }
}

// Whether the modifier is for all of the entry's plates, or for the side that they share.
pub spec fn belongs(modifier: Modifier, entry: Entry, draft: Draft) -> Bool {
  keeps(entry.dish, entry.marks, modifier) or any stray: Modifier {
    is_stray(stray, entry.clause, draft) and can_move_as(stray, modifier, entry, draft)
  }
}

// The stray can go to the entry at this position as this modifier, and nowhere else in its clause.
pub spec fn is_sole_taker(
  stray: Modifier,
  clause: Int,
  at: Int,
  modifier: Modifier,
  draft: Draft,
) -> Bool {
  0 <= at < draft.entries.size and every position, entry in draft.entries {
    every other: Modifier {
      (entry.clause == clause and can_move_as(stray, other, entry, draft))
        == (position == at and other == modifier)
    }
  }
}

pub spec fn has_one_taker(stray: Modifier, clause: Int, draft: Draft) -> Bool {
  opaque
  any at in 0..draft.entries.size {
    any modifier: Modifier { is_sole_taker(stray, clause, at, modifier, draft) }
  }
}

// Each modifier outside parentheses has just one dish or side that it can go to.
pub spec fn has_clear_modifiers(draft: Draft) -> Bool {
  every entry in draft.entries {
    every mark in entry.marks { is_settled(mark, entry.dish) }
  }
    and every modifier: Modifier {
      every clause: Int {
        if is_stray(modifier, clause, draft) { has_one_taker(modifier, clause, draft) }
      }
    }
}

// It's a way to read the subgroup's mark that the dish allows, as written or for the plates' side.
pub spec fn is_at_hand(
  mark: Mark,
  modifier: Modifier,
  group: Group,
  dish: Dish,
  shared: [Modifier],
) -> Bool {
  mark.wish is :modifier(written)
    and is_reading(modifier, written)
    and is_offered(dish, modifier)
    and (modifier == written or is_served(dish, modifier.side, shared, all_written(group.marks)))
}

// A subgroup's mark goes to a side that isn't open only if neither the dish nor an open side allows
// it.
pub spec fn goes_as(
  mark: Mark,
  modifier: Modifier,
  group: Group,
  dish: Dish,
  shared: [Modifier],
) -> Bool {
  opaque
  is_at_hand(mark, modifier, group, dish, shared)
    and can_take(dish, modifier, shared)
    and (may_mean(mark, modifier) or every other: Modifier {
      not (is_at_hand(mark, other, group, dish, shared) and may_mean(mark, other))
    })
}

pub spec fn has_one_way(mark: Mark, group: Group, dish: Dish, shared: [Modifier]) -> Bool {
  opaque
  mark.wish is :allergy(_) or any modifier: Modifier {
    every other: Modifier {
      goes_as(mark, other, group, dish, shared) == (other == modifier)
    }
  }
}

// Each modifier in the parentheses has just one way to go, and the subgroup has those and no other.
pub spec fn are_of_group(own: [Modifier], group: Group, dish: Dish, shared: [Modifier]) -> Bool {
  opaque
  every mark in group.marks { has_one_way(mark, group, dish, shared) }
    and every modifier: Modifier {
      own.has(modifier) == any mark in group.marks { goes_as(mark, modifier, group, dish, shared) }
    }
}

pub spec fn warns(marks: [Mark], name: Text) -> Bool {
  any mark in marks { mark.wish is :allergy(written) and written == name }
}

// The allergy is written after the dish, or in a subgroup that has all of its plates.
pub spec fn warns_of_dish(entry: Entry, name: Text) -> Bool {
  opaque
  warns(entry.marks, name)
    or any group in entry.groups { group.count == entry.quantity and warns(group.marks, name) }
}

// The allergy is written on at least one of the dish's plates.
pub spec fn warns_of_a_plate(entry: Entry, name: Text) -> Bool {
  opaque
  warns(entry.marks, name) or any group in entry.groups { warns(group.marks, name) }
}

pub spec fn warns_of(extent: Extent, entry: Entry, name: Text) -> Bool {
  if extent is :whole_dish { warns_of_dish(entry, name) } else { warns_of_a_plate(entry, name) }
}

// An answer gave the allergy to all of the dish's plates, along with a modifier.
pub spec fn is_carried_to(entry: Entry, name: Text) -> Bool {
  any mark in entry.marks {
    mark.is_carried and mark.wish is :allergy(written) and written == name
  }
}

// The earlier dish has the allergy as widely as this one: on the whole dish, or on some plate.
pub spec fn is_matched(name: Text, entry: Entry, earlier: Entry) -> Bool {
  (not warns_of_dish(entry, name) or warns_of_dish(earlier, name))
    and (not warns_of_a_plate(entry, name) or warns_of_a_plate(earlier, name))
}

pub spec fn is_cut_off(name: Text, earlier: Int, later: Int, cutoffs: [Cutoff]) -> Bool {
  any cutoff in cutoffs { cutoff.allergy == name and earlier < cutoff.dish <= later }
}

// An allergy on the later of two dishes of a clause is written on the earlier one too, unless the
// server has said that it isn't for that one, or an answer carried it to the later one.
pub spec fn is_clear_of(
  name: Text,
  entries: [Entry],
  earlier: Int,
  later: Int,
  cutoffs: [Cutoff],
) -> Bool {
  if entries[earlier].clause == entries[later].clause
      and not is_cut_off(name, earlier, later, cutoffs)
      and not is_carried_to(entries[later], name) {
    is_matched(name, entries[later], entries[earlier])
  }
}

// No allergy comes before the dishes of a line that has several, or is in doubt between two dishes.
pub spec fn has_clear_allergies(draft: Draft, cutoffs: [Cutoff]) -> Bool {
  every name: Text {
    (draft.entries.size <= 1 or not warns(draft.loose, name))
      and every later in 0..draft.entries.size {
        every earlier in 0..later { is_clear_of(name, draft.entries, earlier, later, cutoffs) }
      }
  }
}

// A modifier that's written after the first of these dishes goes to the second, or to its side.
pub spec fn passes_modifier(home: Entry, taker: Entry, draft: Draft) -> Bool {
  home.clause == taker.clause and any stray: Modifier {
    refuses(home.dish, home.marks, stray)
      and any modifier: Modifier { can_move_as(stray, modifier, taker, draft) }
  }
}

// The server has been asked whose the allergy is, and has named a dish of this clause.
pub spec fn is_answered_for(name: Text, clause: Int, entries: [Entry], cutoffs: [Cutoff]) -> Bool {
  any cutoff in cutoffs {
    cutoff.allergy == name and entries.get(cutoff.dish)?.clause == clause
  }
}

// Of the dishes at these positions, just the first has the allergy, and it hasn't been answered
// for.
pub spec fn is_left_behind(
  name: Text,
  entries: [Entry],
  home: Int,
  taker: Int,
  cutoffs: [Cutoff],
) -> Bool {
  0 <= home < entries.size
    and 0 <= taker < entries.size
    and warns_of_a_plate(entries[home], name)
    and not warns_of_a_plate(entries[taker], name)
    and not is_answered_for(name, entries[home].clause, entries, cutoffs)
}

// A dish that gets a modifier from another has that one's allergies, unless the server was asked.
pub spec fn leaves_no_allergy_behind(draft: Draft, cutoffs: [Cutoff]) -> Bool {
  every home, from in draft.entries {
    every taker, to in draft.entries {
      every name: Text {
        not (passes_modifier(from, to, draft)
          and is_left_behind(name, draft.entries, home, taker, cutoffs))
      }
    }
  }
}

// A subgroup's own wishes are those in its parentheses.
pub spec fn is_in_group(own: Wishes, group: Group, dish: Dish, shared: [Modifier]) -> Bool {
  are_of_group(own.modifiers, group, dish, shared)
    and are_served(own.modifiers, dish, shared, own.modifiers)
    and every name: Text { own.allergies.has(name) == warns(group.marks, name) }
}

// An allergy that follows no dish counts only if the line has just one.
pub spec fn is_shared_by(shared: Wishes, entry: Entry, draft: Draft) -> Bool {
  every modifier: Modifier {
    shared.modifiers.has(modifier) == belongs(modifier, entry, draft)
  }
    and every name: Text {
      shared.allergies.has(name)
        == (warns(entry.marks, name) or (draft.entries.size == 1 and warns(draft.loose, name)))
    }
}

// The item has all that the draft asks for on this entry and nothing else, and its dish allows it.
pub spec fn stands_for(item: Item, entry: Entry, draft: Draft) -> Bool {
  opaque
  item.dish == entry.dish
    and item.quantity == entry.quantity
    and is_shared_by(item.shared, entry, draft)
    and are_allowed(item.shared.modifiers, item.dish)
    and are_served(item.shared.modifiers, item.dish, item.shared.modifiers, [])
    and item.subgroups.size == entry.groups.size
    and every at, subgroup in item.subgroups {
      subgroup.count == entry.groups[at].count
        and is_in_group(subgroup.wishes, entry.groups[at], item.dish, item.shared.modifiers)
        and are_allowed(subgroup.wishes.modifiers, item.dish)
    }
}

pub spec fn are_items_of(items: [Item], draft: Draft) -> Bool {
  items.size == draft.entries.size and every at, item in items {
    stands_for(item, draft.entries[at], draft) and is_complete(item)
  }
}

// The order has each kind of plate exactly as often as the draft asks for it.
pub spec fn is_order_for(order: Order, draft: Draft) -> Bool {
  order.table_name == draft.table_name and any items: List<Item> {
    are_items_of(items, draft) and are_gathered(order.batches, items)
  }
}

pub spec fn quantity_of(dish: Dish, draft: Draft) -> Int {
  draft.entries.sum(entry => if entry.dish == dish { Int(entry.quantity) } else { 0 })
}
