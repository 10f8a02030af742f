// Turns an order line into an order, or else into questions.
import ./allergies
import ./attach { Placed, Placement, holds, is_right, listed, suit }
import ./draft { Draft, Entry, Group, Mark, counts_fit }
import ./meaning {
  are_items_of, has_clear_allergies, has_clear_modifiers, is_in_group, is_order_for,
  leaves_no_allergy_behind, quantity_of, stands_for, warns,
}
import ./menu { Dish, Menu, Modifier, Slot, are_allowed }
import ./order { Order, is_from, ordered, plates_of }
import ./order_line { OrderLine }
import ./plates { Item, Subgroup, Wishes, has_required_choices, is_complete, named_count }
import ./question { Answer, Question, Span }
import ./side_tracker { SidesBefore }
import ./spelling

// The notes tell of decisions that the server should know about.
pub data Understood { order: Order, notes: List<Text> }

// Only the first question can be answered, since its answer may change the others.
pub data Unclear { questions: List<Question> } where questions.size > 0

pub fn interpret(menu: Menu, line: OrderLine) -> Understood {
  claim if succeeds { is_from(result.order, menu) }
  claim if succeeds {
    draft.parse(menu, line) returns parsed and is_order_for(result.order, parsed)
  }

  // A line is never understood while it's in doubt whose a modifier or an allergy is.
  claim if succeeds {
    draft.parse(menu, line) returns parsed
      and has_clear_modifiers(parsed)
      and has_clear_allergies(parsed, line.cutoffs)
  }

  // Nor while a modifier would move away from an allergy that the server hasn't been asked about.
  claim if succeeds {
    draft.parse(menu, line) returns parsed and leaves_no_allergy_behind(parsed, line.cutoffs)
  }

  // There are as many of each dish as were ordered, whatever the subgroups and modifiers are.
  claim if succeeds {
    draft.parse(menu, line) returns parsed and every dish: Dish {
      plates_of(dish, result.order.batches) == quantity_of(dish, parsed)
    }
  }

  written = draft.parse(menu, line) catch doubt { fail Unclear { questions: [doubt] } }
  attached = {
    placed = attach.modifiers(menu, written, line.cutoffs)
    allergies.check_owners(menu, written, line.cutoffs)
    placed
  } catch doubt {
    fail unclear(menu, line.text, written, [doubt])
  }

  var items = List<Item>(), questions = List<Question>()
  for at, entry in written.entries {
    invariant items.size == at and every done, item in items {
      stands_for(item, written.entries[done], written)
        and if questions.is_empty() { is_complete(item) }
    }

    item = make_item(entry, written, attached.placements[at])
    questions.append(missing_choices(menu, line.text, entry, item))
    items.push(item)
  }

  if not questions.is_empty() { fail unclear(menu, line.text, written, questions) }

  // So a missing choice is always a question, and never the panic below.
  prove are_items_of(items, written)
  prove every dish: Dish { ordered(dish, items) == quantity_of(dish, written) }
  batches = order.gather(menu, items) else panic("the counts and choices have been checked")
  Understood { order: Order { table_name: written.table_name, batches }, notes: attached.notes }
}

// Once the line's dishes are known, they stay dishes, whatever the answer is.
fn unclear(menu: Menu, line: Str, written: Draft, take questions: List<Question>) -> Unclear {
  edits = Frozen.of(written.keep_dishes(menu, line))
  for edit answer in questions[0].answers { answer.common_edits = edits }
  Unclear { questions }
}

// A loose allergy only gets this far on a line with one dish.
fn make_item(entry: Entry, written: Draft, placement: Placement) -> Item {
  proved require is_right(placement, entry, written)
  proved require written.entries.size == 1 or every name: Text { not warns(written.loose, name) }
  claim stands_for(result, entry, written)
  claim if counts_fit(entry) { named_count(result) <= result.quantity }

  shared = wishes(placement.shared, written.loose + entry.marks)
  var subgroups = List<Subgroup>()
  for at, group in entry.groups {
    invariant subgroups.size == at and every done, subgroup in subgroups {
      subgroup.count == entry.groups[done].count
        and is_in_group(subgroup.wishes, entry.groups[done], entry.dish, shared.modifiers)
        and are_allowed(subgroup.wishes.modifiers, entry.dish)
    }

    subgroups.push(Subgroup {
      count: group.count,
      wishes: wishes(placement.groups[at], group.marks),
    })
  }

  Item { dish: entry.dish, quantity: entry.quantity, shared, subgroups }
}

fn wishes(all_placed: [Placed], marks: [Mark]) -> Wishes {
  claim result.modifiers == listed(all_placed)
  claim every modifier: Modifier {
    result.modifiers.has(modifier) == holds(all_placed, modifier)
  }

  claim every name: Text { result.allergies.has(name) == warns(marks, name) }
  claim every dish: Dish {
    if suit(all_placed, dish) { are_allowed(result.modifiers, dish) }
  }

  Wishes { modifiers: attach.modifiers_in(all_placed), allergies: allergies.among(marks) }
}

// The subgroups come first. The answer for the rest goes outside the parentheses, where it would
// also reach any subgroup that hadn't been asked yet.
fn missing_choices(menu: Menu, line: Str, entry: Entry, item: Item) -> List<Question> {
  proved require item.subgroups.size == entry.groups.size and named_count(item) <= item.quantity
  claim result.is_empty() == is_complete(item)

  var questions = List<Question>()
  for at, group in entry.groups {
    for slot in unfilled(item, item.subgroups[at].wishes) {
      var asked = choice_question(
        menu,
        item.dish,
        slot,
        group.span,
        item.dish.the(group.count),
        group.sides_before,
      )
      if group.count > 1 { asked.answers.push(one_at_a_time(split_group(line, group))) }
      questions.push(asked)
    }
  }

  rest = item.rest()
  if rest == 0 { return questions }
  the_rest = item.dish.the(rest)
  for slot in unfilled(item, Wishes {}) {
    who = if entry.groups.is_empty() {
      copy the_rest
    } else {
      the_rest.replace_first("the", "the other")
    }

    var asked = choice_question(menu, item.dish, slot, entry.head, who, entry.sides_before)
    if rest > 1 { asked.answers.push(one_at_a_time(entry.head.append("(1)"))) }
    questions.push(asked)
  }

  questions
}

fn unfilled(item: Item, own: Wishes) -> List<Slot> {
  claim result.is_empty() == has_required_choices(item.dish, item.shared, own)

  item.dish.slots.filter(slot => {
    plates.setting_for(slot, item.shared, own) is none
      and item.dish.serves(slot.side, item.shared.modifiers, own.modifiers)
  })
}

fn choice_question(
  menu: Menu,
  dish: Dish,
  slot: Slot,
  span: Span,
  who: Str,
  sides_before: SidesBefore,
) -> Question {
  answers = slot.settings.map(setting => Answer {
    label: setting.name,
    edits: [span.append(spelling.chosen_option(menu, dish, setting.modifier, sides_before))],
    code: setting.modifier.code,
  })

  Question { span, text: "Which {slot.name} for {dish.side_with(slot.side, who)}?", answers }
}

// No option's code starts with a digit, so this one is always free.
fn one_at_a_time(change: question.Edit) -> Answer {
  Answer { label: "They differ, so ask one at a time", edits: [change], code: "1" }
}

// Rewrites `3 +ch` as `1 +ch, 2 +ch`.
fn split_group(line: Str, group: Group) -> question.Edit {
  count_span = group.count_span else panic("a count above 1 was written")
  marks = line[count_span.end..group.span.end]
  group.span.replace("1{marks}, {group.count - 1}{marks}")
}
