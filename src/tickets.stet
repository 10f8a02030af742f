// The ticket that each kitchen station gets.
import unicode
import ./menu { Dish, Setting }
import ./order { Order }
import ./plates { Plate, Portion }

const heading_width = 32

// A portion, with the letter by which the stations match up its parts.
data Job { letter: Text, dish: Dish, portion: Portion }

// Counts A to Z, then AA, AB and so on.
fn letter(index: Int) -> Text {
  last = Char(u8('A' + index % 26))
  if index < 26 { "{last}" } else { "{letter(index / 26 - 1)}{last}" }
}

fn jobs_of(order: Order) -> List<Job> {
  claim every batch in order.batches {
    every portion in batch.portions {
      result.any(job => job.dish == batch.dish and job.portion == portion)
    }
  }

  var jobs = List<Job>()
  for batch in order.batches {
    for portion in batch.portions {
      jobs.push(Job { letter: letter(jobs.size), dish: batch.dish, portion })
    }
  }

  jobs
}

spec fn works_on(station: Str, dish: Dish, plate: Plate) -> Bool {
  dish.station == station or any setting in plate.settings { setting.station == station }
}

fn allergy_row(allergy: Str) -> Text { "     *** ALLERGY: {unicode.upper(allergy)} ***" }

// What the station is told about one portion. It's empty if the station has no part in it.
fn job_rows(station: Str, job: Job) -> List<Text> {
  claim result.is_empty() == not works_on(station, job.dish, job.portion.plate)
  claim result.is_empty()
    or every allergy in job.portion.plate.allergies { result.has(allergy_row(allergy)) }

  plate = job.portion.plate
  parts = plate.settings.filter(setting => setting.station == station)
  (title, details) = if job.dish.station == station {
    (copy job.dish.name, instructions(job.dish, plate))
  } else if parts.is_empty() {
    return []
  } else {
    (
      parts.map(part => part_name(part)).join(" + "),
      ["for {job.dish.name} ({job.dish.station})"].list(),
    )
  }

  var rows: List<Text> = ["{job.letter.pad_end(2)} {job.portion.count} x {unicode.upper(title)}"]
  rows.append(plate.allergies.map(allergy => allergy_row(allergy)))
  rows.append(details.map(detail => "     {detail}"))
  rows
}

fn part_name(setting: Setting) -> Text {
  if setting.modifier.action is :extra { "extra {setting.name}" } else { setting.name }
}

// The dish's own station puts the plate together, so it hears of every choice, every change, and
// all that comes from another station.
fn instructions(dish: Dish, plate: Plate) -> List<Text> {
  var lines = List<Text>()
  for at, slot in dish.slots {
    setting = plate.settings[at]
    source = if setting.station == dish.station { "" } else { " (from {setting.station})" }
    if slot.standard is some(standard) and standard != setting {
      lines.push("{change(setting, standard)}{source}")
    } else if setting.modifier.action is :choose or not source.is_empty() {
      lines.push("{setting.name}{source}")
    }
  }

  lines
}

fn change(setting: Setting, standard: Setting) -> Text {
  match setting.modifier.action {
    :remove => "NO {setting.name}"
    :add => "ADD {setting.name}"
    :extra if standard.modifier.action is :remove => "ADD EXTRA {setting.name}"
    :extra => "EXTRA {setting.name}"
    :choose => "SUB {setting.name} for {standard.name}"
  }
}

fn heading(station: Str, table_name: Text?) -> Text {
  place = if table_name is some(name) { " / TABLE {name}" } else { "" }
  unicode.pad_end(unicode.upper("== {station}{place} =="), heading_width, '=')
}

// The rows of the station's ticket, below its heading.
fn ticket_rows(station: Str, order: Order) -> List<Text> {
  // No station works on a plate without being told of its allergies.
  claim every batch in order.batches {
    every portion in batch.portions {
      if works_on(station, batch.dish, portion.plate) {
        every allergy in portion.plate.allergies { result.has(allergy_row(allergy)) }
      }
    }
  }

  jobs_of(order).flat_map(job => job_rows(station, job))
}

// A ticket for each station that has work to do, each followed by a blank line.
pub fn rows(stations: [Text], order: Order) -> List<Text> {
  var all_rows = List<Text>()
  for station in stations {
    ticket = ticket_rows(station, order)
    if ticket.is_empty() { continue }
    all_rows.push(heading(station, order.table_name))
    all_rows.append(ticket)
    all_rows.push("")
  }

  all_rows
}
