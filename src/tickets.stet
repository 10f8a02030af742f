// The ticket that each kitchen station gets.
part ticket_rules

import unicode
import ./menu { Dish, Menu, Setting, Slot, is_servable }
import ./order { Batch, Order, is_from, plates_of }
import ./plates { Plate, Portion, count_of, is_on_menu, total }

const heading_width = 32

// A portion, with the letter by which the stations match up its parts.
data Job { letter: Text, dish: Frozen<Dish>, portion: Portion }

data Ticket { station: Text, jobs: List<Job> }

// Counts A to Z, then AA, AB and so on.
fn letter(index: Int) -> Text {
  last = Char(u8('A' + index % 26))
  if index < 26 { "{last}" } else { "{letter(index / 26 - 1)}{last}" }
}

fn jobs_of(order: Order) -> List<Job> {
  claim every dish: Dish {
    every plate: Plate {
      count_in_jobs(dish, plate, result) == count_in_batches(dish, plate, order.batches)
    }
  }

  claim every dish: Dish {
    total_in_jobs(dish, result) == plates_of(dish, order.batches)
  }

  claim every job in result {
    any batch in order.batches { batch.dish == job.dish and batch.portions.has(job.portion) }
  }

  var jobs = List<Job>()
  for batch in order.batches {
    shared_dish = Frozen.of(batch.dish)  // A dish is large, and every station copies its jobs.
    spec earlier = jobs
    for done, portion in batch.portions {
      invariant every dish: Dish {
        total_in_jobs(dish, jobs)
          == total_in_jobs(dish, earlier)
            + if batch.dish == dish { total(batch.portions[..done]) } else { 0 }
      }

      invariant every dish: Dish {
        every plate: Plate {
          count_in_jobs(dish, plate, jobs)
            == count_in_jobs(dish, plate, earlier)
              + if batch.dish == dish { count_of(plate, batch.portions[..done]) } else { 0 }
        }
      }

      jobs.push(Job { letter: letter(jobs.size), dish: shared_dish, portion })
    }
  }

  jobs
}

// Whether the station gets an entry. It has to hear of an allergy even if it has nothing to make.
fn Job.involves(self, station: Text) -> Bool {
  claim result == gets_entry(station, @dish, @portion.plate)

  plate = @portion.plate
  @dish.station == station or plate.settings.any(setting => {
    setting is some(part)
      and part.station == station
      and not (plate.allergies.is_empty() and is_ready(@dish, plate, part))
  })
}

// Whether the part's station has nothing to do for it. At a side's own station, its parts are ready
// if the side is.
fn is_ready(dish: Dish, plate: Plate, part: Setting) -> Bool {
  named = if side_of(dish, part) is some(side) and side.station == part.station {
    side
  } else {
    part
  }

  named.is_kept_ready and not (dish.is_side(named.modifier) and is_changed(dish, plate, named))
}

// A required choice has no standard, so it counts as a change.
fn is_changed(dish: Dish, plate: Plate, side: Setting) -> Bool {
  for at, slot in dish.slots {
    if slot.side == side.modifier.code and plate.settings[at] != slot.standard { return true }
  }

  false
}

// A ticket for each station that has work to do.
fn tickets_for(menu: Menu, order: Order) -> List<Ticket> {
  proved require is_from(order, menu)
  claim are_tickets_for(result, order)

  all_jobs = jobs_of(order)
  var tickets = List<Ticket>()
  for at, station in menu.stations {
    invariant every other: Text {
      jobs_at(other, tickets)
        == if menu.stations[..at].has(other) { share_of(other, all_jobs) } else { [] }
    }

    jobs = all_jobs.filter(job => job.involves(station))
    if not jobs.is_empty() { tickets.push(Ticket { station, jobs }) }
  }

  prove every station: Text { jobs_at(station, tickets) == share_of(station, all_jobs) } by {
    prove every job in all_jobs {
      if works_on(station, job.dish, job.portion.plate) { menu.stations.has(station) }
    } by {
      workers_are_listed(station, job.dish, job.portion.plate, menu.stations)
    }
  }

  tickets
}

fn allergy_row(allergy: Str) -> Text { "     *** ALLERGY: {unicode.upper(allergy)} ***" }

// What the station is told about one portion.
fn job_rows(station: Str, job: Job) -> List<Text> {
  claim shows_job(result, station, job)

  plate = job.portion.plate
  (title, details) = if job.dish.station == station {
    (copy job.dish.name, instructions(job.dish, plate, station))
  } else {
    (
      plate.parts().filter_map(part => part_name(job.dish, part, station)).join(" + "),
      instructions(job.dish, plate, station) + ["for {job.dish.name} ({job.dish.station})"],
    )
  }

  var rows: List<Text> = ["{job.letter.pad_end(2)} {job.portion.count} x {unicode.upper(title)}"]
  rows.append(plate.allergies.map(allergy => allergy_row(allergy)))
  rows.append(details.map(detail => "     {detail}"))
  rows
}

fn side_of(dish: Dish, setting: Setting) -> read Setting? { dish.side(try setting.modifier.side) }

// What the station's entry calls the part, if it's made there. A side's station has the side's own
// name for the parts of it.
fn part_name(dish: Dish, part: Setting, station: Str) -> Text? {
  if part.station != station { return none }
  name = if part.modifier.action is :extra { "extra {part.name}" } else { copy part.name }
  side = side_of(dish, part) else return name
  if side.station == station { none } else { "{name} for {side.name}" }
}

// The dish's own station puts the plate together, so it gets every row. Another station gets those
// of the sides that it makes.
fn instructions(dish: Dish, plate: Plate, station: Str) -> List<Text> {
  claim tells_of_sides(result, dish.slots.size, station, dish, plate)

  var lines = List<Text>()
  for at, slot in dish.slots {
    invariant tells_of_sides(lines, at, station, dish, plate)

    setting = plate.settings[at] else continue
    if side_of(dish, setting) is some(side) {
      if station != dish.station and station != side.station { continue }
      if instruction(slot, setting, side.station) is some(line) {
        lines.push("{side.name}: {line}")
      }
    } else if station == dish.station and instruction(slot, setting, station) is some(line) {
      lines.push(line)
    }
  }

  lines
}

// Whoever makes a dish or a side hears of every choice, every change, and all that comes from
// another station.
fn instruction(slot: Slot, setting: Setting, maker: Str) -> Text? {
  claim if result is some(words) { words.contains(setting.name) }

  source = if setting.station == maker { "" } else { " (from {setting.station})" }
  if slot.standard is some(standard) and standard != setting {
    "{change(setting, standard)}{source}"
  } else if setting.modifier.action is :choose or not source.is_empty() {
    "{setting.name}{source}"
  } else {
    none
  }
}

fn change(setting: Setting, standard: Setting) -> Text {
  claim result.contains(setting.name)

  match setting.modifier.action {
    :remove => "NO {setting.name}"
    :add => "ADD {setting.name}"
    :extra if standard.modifier.action is :remove => "ADD EXTRA {setting.name}"
    :extra => "EXTRA {setting.name}"
    :choose => "SUB {setting.name} for {standard.name}"
  }
}

fn heading(station: Str, table_name: Text?) -> Text {
  claim result.starts_with("== {unicode.upper(station)} ")

  place = if table_name is some(name) { " / TABLE {unicode.upper(name)}" } else { "" }
  title = "== {unicode.upper(station)}{place} =="
  title + "=".repeat(max(heading_width - unicode.display_width(title), 0))
}

fn Ticket.rows(self, table_name: Text?) -> List<Text> {
  claim shows_ticket(result, self)

  entries = @jobs.map(job => job_rows(@station, job))
  [heading(@station, table_name)].list() + entries.flatten() + [""]
}

// Each ticket is followed by a blank line.
pub fn rows(menu: Menu, order: Order) -> List<Text> {
  proved require is_from(order, menu)
  claim show_order(result, order)

  tickets = tickets_for(menu, order)
  tickets.map(ticket => ticket.rows(order.table_name)).flatten()
}
