// What the tickets have to hold, in terms that only claims use.
part of tickets

spec fn works_on(station: Text, dish: Dish, plate: Plate) -> Bool {
  dish.station == station or any setting in plate.settings { setting?.station == station }
}

// The plate has one of this side's ingredients changed, or makes a choice for it that's required or
// isn't the standard.
spec fn alters(plate: Plate, dish: Dish, side: Setting) -> Bool {
  any at, slot in dish.slots {
    slot.side == side.modifier.code and (plate.settings.get(at) else none) != slot.standard
  }
}

spec fn is_made_to_order(part: Setting, dish: Dish, plate: Plate) -> Bool {
  not part.is_kept_ready
    or (any side in dish.sides { side.modifier == part.modifier } and alters(plate, dish, part))
}

// What stands for the part in its entry's first row. That's its side, if one station makes both.
spec fn named_for(part: Setting, dish: Dish) -> Setting {
  side = dish.sides.first_where(each_side => each_side.modifier.code == part.modifier.side)
    else return part
  if side.station == part.station { side } else { part }
}

// The entry isn't the dish's own and has no allergy, and all that its first row names is ready.
spec fn is_left_out(station: Text, dish: Dish, plate: Plate) -> Bool {
  station != dish.station and plate.allergies.size == 0 and every setting in plate.settings {
    if setting is some(part) and part.station == station {
      not is_made_to_order(named_for(part, dish), dish, plate)
    }
  }
}

spec fn gets_entry(station: Text, dish: Dish, plate: Plate) -> Bool {
  works_on(station, dish, plate) and not is_left_out(station, dish, plate)
}

// What keeping things ready must never cost the kitchen.
pub proof fn nothing_needed_is_left_out(dish: Dish, plate: Plate) {
  require is_on_menu(plate, dish), any stations: List<Text> { is_servable(dish, stations) }

  claim gets_entry(dish.station, dish, plate)

  // A part that isn't kept ready reaches its station, unless it's a standard part of a side that
  // the same station keeps ready.
  claim every at, slot in dish.slots {
    if plate.settings[at] is some(part) and not part.is_kept_ready {
      gets_entry(part.station, dish, plate)
        or (slot.standard == part and any side in dish.sides {
          slot.side == side.modifier.code and side.station == part.station and side.is_kept_ready
        })
    }
  }

  // A side reaches its station if anything about it isn't the standard, wherever that's made.
  claim every setting in plate.settings {
    if setting is some(side) and side.modifier.side is none and dish.sides.has(side) {
      every at, slot in dish.slots {
        if slot.side == side.modifier.code and plate.settings[at] != slot.standard {
          gets_entry(side.station, dish, plate)
        }
      }
    }
  }

  // An allergy reaches the station of every part, kept ready or not.
  claim every setting in plate.settings {
    if setting is some(part) and plate.allergies.size > 0 { gets_entry(part.station, dish, plate) }
  }
}

// If a dish has nothing that's kept ready, its plates go to every station that works on them.
pub proof fn only_kept_ready_is_left_out(station: Text, dish: Dish, plate: Plate) {
  require every setting in plate.settings { setting?.is_kept_ready != true }
  require every side in dish.sides { not side.is_kept_ready }

  claim gets_entry(station, dish, plate) == works_on(station, dish, plate)
}

spec fn count_in_batches(dish: Dish, plate: Plate, batches: [Batch]) -> Int {
  batches.sum(batch => if batch.dish == dish { count_of(plate, batch.portions) } else { 0 })
}

spec fn count_in_jobs(dish: Dish, plate: Plate, jobs: [Job]) -> Int {
  jobs.sum(job => if job.dish == dish and job.portion.plate == plate {
    Int(job.portion.count)
  } else {
    0
  })
}

spec fn total_in_jobs(dish: Dish, jobs: [Job]) -> Int {
  jobs.sum(job => if job.dish == dish { Int(job.portion.count) } else { 0 })
}

// The jobs that the station gets, which are none if it has no ticket.
spec fn jobs_at(station: Text, tickets: [Ticket]) -> [Job] {
  tickets.flat_map(ticket => if ticket.station == station { ticket.jobs } else { [] })
}

// The station gets each kind of plate that it's due an entry for exactly as often as the order has
// it, and gets no other.
spec fn is_share(jobs: [Job], station: Text, order: Order) -> Bool {
  every dish: Dish {
    every plate: Plate {
      in_order = count_in_batches(dish, plate, order.batches)
      count_in_jobs(dish, plate, jobs)
        == if gets_entry(station, dish, plate) { in_order } else { 0 }
    }
  }
}

// Every station gets its share, so none that has work can be missing from the menu's list. And the
// counts at a dish's own station add up to its quantity.
spec fn are_tickets_for(tickets: [Ticket], order: Order) -> Bool {
  every station: Text { is_share(jobs_at(station, tickets), station, order) } and every dish: Dish {
    total_in_jobs(dish, jobs_at(dish.station, tickets)) == plates_of(dish, order.batches)
  }
}

// The first row has the count, and at the dish's own station the dish. Right below it are the
// plate's allergies. The other rows are indented too, so none can be taken for another entry.
spec fn shows_job(rows: [Text], station: Text, job: Job) -> Bool {
  allergies = job.portion.plate.allergies
  rows.size > allergies.size
    and rows[0].starts_with("{job.letter.pad_end(2)} {job.portion.count} x ")
    and (job.dish.station != station or rows[0].ends_with(" x {unicode.upper(job.dish.name)}"))
    and every at, allergy in allergies {
      rows[at + 1] == "     *** ALLERGY: {unicode.upper(allergy)} ***"
    }
    and every row in rows[1..] { row.starts_with("     ") }
    and shows_sides(rows, station, job.dish, job.portion.plate)
}

// A side's station and the dish's both get a row, under the side's name, for each of its choices
// and changes.
spec fn shows_sides(rows: [Text], station: Text, dish: Dish, plate: Plate) -> Bool {
  opaque
  every at, slot in dish.slots {
    if side_to_tell(station, dish, slot, plate.settings.get(at) else none)
        is some((side, setting)) {
      any words: Text {
        words.contains(setting.name) and rows.has("     {side.name}: {words}")
      }
    }
  }
}

spec fn side_to_tell(station: Text, dish: Dish, slot: Slot, part: Setting?) -> (Setting, Setting)? {
  setting = try part
  side = try dish.sides.first_where(each_side => each_side.modifier.code == setting.modifier.side)
  is_news =
    setting.modifier.action is :choose or (slot.standard is some(usual) and usual != setting)
  if is_news and (station == side.station or station == dish.station) {
    (side, setting)
  } else {
    none
  }
}

spec fn shows_ticket(rows: [Text], ticket: Ticket) -> Bool {
  rows.size > 0
    and rows[0].starts_with("== {unicode.upper(ticket.station)} ")
    and any entries: List<List<Text>> {
      entries.size == ticket.jobs.size
        and every at, job in ticket.jobs { shows_job(entries[at], ticket.station, job) }
        and rows[1..] == entries.flat_map(entry => entry) + [""]
    }
}

// The rows are the order's tickets, one after another, and nothing else.
pub spec fn show_order(rows: [Text], order: Order) -> Bool {
  any tickets: List<Ticket> {
    are_tickets_for(tickets, order) and any slips: List<List<Text>> {
      slips.size == tickets.size
        and every at, ticket in tickets { shows_ticket(slips[at], ticket) }
        and rows == slips.flat_map(slip => slip)
    }
  }
}

spec fn share_of(station: Text, jobs: [Job]) -> [Job] {
  jobs.filter(job => gets_entry(station, job.dish, job.portion.plate))
}

proof fn workers_are_listed(station: Text, dish: Dish, plate: Plate, stations: [Text]) {
  require is_servable(dish, stations), is_on_menu(plate, dish)
  claim if works_on(station, dish, plate) { stations.has(station) }
}

// As `shows_sides` says, for the first slots, and before the rows are indented.
spec fn tells_of_sides(lines: [Text], done: Int, station: Text, dish: Dish, plate: Plate) -> Bool {
  every at, slot in dish.slots {
    if at < done
        and side_to_tell(station, dish, slot, plate.settings.get(at) else none)
          is some((side, setting)) {
      any words: Text {
        words.contains(setting.name) and lines.has("{side.name}: {words}")
      }
    }
  }
}
