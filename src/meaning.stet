// What a draft asks for, in terms that only claims use. Nothing here calls the code that it judges.
import ./draft { Draft, Entry, Group, Mark }
import ./menu { Dish, Modifier, are_allowed, is_offered, offers }
import ./order { Order, are_gathered }
import ./plates { Item, Wishes, is_complete }
import ./question { Cutoff }

pub spec fn writes(marks: [Mark], modifier: Modifier) -> Bool {
  any mark in marks { mark.wish is :modifier(written) and written == modifier }
}

// The dish allows the modifier, and it's either an option or a change to an ingredient.
pub spec fn can_take(dish: Dish, modifier: Modifier) -> Bool {
  any slot in dish.slots {
    offers(slot, modifier) and (modifier.action is :choose or slot.standard?.modifier != modifier)
  }
}

// It was written in this clause, either before any dish or after one that doesn't allow it.
pub spec fn is_stray(modifier: Modifier, clause: Int, draft: Draft) -> Bool {
  is_loose(modifier, clause, draft.loose) or is_refused(modifier, clause, draft.entries)
}

pub spec fn is_loose(modifier: Modifier, clause: Int, loose: [Mark]) -> Bool {
  any mark in loose {
    mark.clause == clause and mark.wish is :modifier(written) and written == modifier
  }
}

pub spec fn is_refused(modifier: Modifier, clause: Int, entries: [Entry]) -> Bool {
  any entry in entries {
    entry.clause == clause
      and writes(entry.marks, modifier)
      and not is_offered(entry.dish, modifier)
  }
}

// Whether the modifier is for all of the entry's plates.
pub spec fn belongs(modifier: Modifier, entry: Entry, draft: Draft) -> Bool {
  (writes(entry.marks, modifier) and is_offered(entry.dish, modifier))
    or (is_stray(modifier, entry.clause, draft) and can_take(entry.dish, modifier))
}

pub spec fn taker_count(modifier: Modifier, clause: Int, entries: [Entry]) -> Int {
  entries.count(entry => entry.clause == clause and can_take(entry.dish, modifier))
}

pub spec fn has_one_taker_for_each_stray(draft: Draft) -> Bool {
  every modifier: Modifier {
    every clause: Int {
      if is_stray(modifier, clause, draft) { taker_count(modifier, clause, draft.entries) == 1 }
    }
  }
}

pub spec fn warns(marks: [Mark], name: Text) -> Bool {
  any mark in marks { mark.wish is :allergy(written) and written == name }
}

// The allergy is written after the dish, or in a subgroup that has all of its plates.
pub spec fn warns_of_dish(entry: Entry, name: Text) -> Bool {
  opaque
  warns(entry.marks, name)
    or any group in entry.groups { group.count == entry.quantity and warns(group.marks, name) }
}

// The allergy is written on at least one of the dish's plates.
pub spec fn warns_of_a_plate(entry: Entry, name: Text) -> Bool {
  opaque
  warns(entry.marks, name) or any group in entry.groups { warns(group.marks, name) }
}

// The earlier dish has the allergy as widely as this one: on the whole dish, or on some plate.
pub spec fn is_matched(name: Text, entry: Entry, earlier: Entry) -> Bool {
  (not warns_of_dish(entry, name) or warns_of_dish(earlier, name))
    and (not warns_of_a_plate(entry, name) or warns_of_a_plate(earlier, name))
}

pub spec fn is_cut_off(name: Text, earlier: Int, later: Int, cutoffs: [Cutoff]) -> Bool {
  any cutoff in cutoffs { cutoff.allergy == name and earlier < cutoff.dish <= later }
}

// An allergy on the later of two dishes of a clause is written on the earlier one too, unless the
// server has said that it isn't for that one.
pub spec fn is_clear_of(
  name: Text,
  entries: [Entry],
  earlier: Int,
  later: Int,
  cutoffs: [Cutoff],
) -> Bool {
  if entries[earlier].clause == entries[later].clause
      and not is_cut_off(name, earlier, later, cutoffs) {
    is_matched(name, entries[later], entries[earlier])
  }
}

// No allergy comes before the dishes of a line that has several, or is in doubt between two dishes.
pub spec fn has_clear_allergies(draft: Draft, cutoffs: [Cutoff]) -> Bool {
  every name: Text {
    (draft.entries.size <= 1 or not warns(draft.loose, name))
      and every later in 0..draft.entries.size {
        every earlier in 0..later { is_clear_of(name, draft.entries, earlier, later, cutoffs) }
      }
  }
}

// A subgroup's own wishes are those in its parentheses.
pub spec fn is_in_group(own: Wishes, group: Group) -> Bool {
  every modifier: Modifier { own.modifiers.has(modifier) == writes(group.marks, modifier) }
    and every name: Text { own.allergies.has(name) == warns(group.marks, name) }
}

// An allergy that follows no dish counts only if the line has just one.
pub spec fn is_shared_by(shared: Wishes, entry: Entry, draft: Draft) -> Bool {
  every modifier: Modifier {
    shared.modifiers.has(modifier) == belongs(modifier, entry, draft)
  }
    and every name: Text {
      shared.allergies.has(name)
        == (warns(entry.marks, name) or (draft.entries.size == 1 and warns(draft.loose, name)))
    }
}

// The item has all that the draft asks for on this entry and nothing else, and its dish allows it.
pub spec fn stands_for(item: Item, entry: Entry, draft: Draft) -> Bool {
  opaque
  item.dish == entry.dish
    and item.quantity == entry.quantity
    and is_shared_by(item.shared, entry, draft)
    and are_allowed(item.shared.modifiers, item.dish)
    and item.subgroups.size == entry.groups.size
    and every at, subgroup in item.subgroups {
      subgroup.count == entry.groups[at].count
        and is_in_group(subgroup.wishes, entry.groups[at])
        and are_allowed(subgroup.wishes.modifiers, item.dish)
    }
}

pub spec fn are_items_of(items: [Item], draft: Draft) -> Bool {
  items.size == draft.entries.size and every at, item in items {
    stands_for(item, draft.entries[at], draft) and is_complete(item)
  }
}

// The order has each kind of plate exactly as often as the draft asks for it.
pub spec fn is_order_for(order: Order, draft: Draft) -> Bool {
  order.table_name == draft.table_name and any items: List<Item> {
    are_items_of(items, draft) and are_gathered(order.batches, items)
  }
}

pub spec fn quantity_of(dish: Dish, draft: Draft) -> Int {
  draft.entries.sum(entry => if entry.dish == dish { Int(entry.quantity) } else { 0 })
}
