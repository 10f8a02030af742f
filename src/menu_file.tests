import ./samples

const start =
  "stations = Grill, Fryer\n[ingredients]\non = onion\n[choice side]\nff = fries @ fryer\n"

const burger = "[dish bgr]\nname = burger\nstation = grill\n"

fn complaint(text: Str) -> Text {
  _ = parse(text) catch e { return "{e.line_number}: {e.message}" }
  "none"
}

test "a dish has its choices and then its ingredients" {
  dish = samples.dish("cae")
  expect dish.slots.map(slot => slot.standard?.modifier.written() else "?")
    == ["+parm", "+crou", "-chk", "-avo"]
  expect dish.slots[2].settings.map(setting => setting.station) == ["Pantry", "Grill", "Grill"]
  expect samples.dish("bgr").slots[..3].map(slot => slot.standard?.name else "?")
    == ["?", "fries", "lettuce"]
}

test "the plural is optional, and a dish may come before its ingredients" {
  dish = parse("stations = Grill\n{burger}may add = ON\n[ingredients]\non = onion").dishes[0]
  expect (dish.plural, dish.station, dish.slots.size) == ("burgers", "Grill", 1)
}

test "a mistake in a dish is refused with its line" {
  for (line, message) in [
    ("may add = ch", "\"ch\" isn't one of the ingredients"),
    ("may add = on, on", "this dish has \"on\" twice"),
    ("choose = side, side", "this dish has \"ff\" twice"),
    ("choose = size", "there's no [choice size]"),
    ("choose = side (sal)", "\"sal\" isn't an option of [choice side]"),
    ("choose = side (ff", "a \")\" is missing"),
    ("price = 9", "\"price\" isn't one of: name, plural, station, comes with, may add, choose"),
    ("[dish x]", "a line that starts with \"name =\" is missing"),
    ("[dish 7up]", "the code \"7up\" has to be a letter, and then letters or digits"),
    ("[dish a-b]", "the code \"a-b\" has to be a letter, and then letters or digits"),
    ("[dish sub]", "\"sub\" is a word of the shorthand, so it can't be a code"),
    ("[choice size]", "the choice has no options"),
    ("[drinks]", "expected [ingredients], [choice NAME], [allergies] or [dish CODE]"),
  ] {
    expect complaint("{start}{burger}{line}") == "9: {message}"
  }
}

test "everything is made at one of the stations" {
  expect complaint("{start}sal = salad @ Pantry") == "6: \"Pantry\" isn't one of the stations"
  expect complaint("stations = Bar\n{burger}") == "4: \"grill\" isn't one of the stations"
  expect complaint("stations = Bar, bar") == "1: each station needs a name of its own"
  expect complaint("") == "1: a line that starts with \"stations =\" is missing"
  expect complaint(start) == "1: the menu has no dish"
}

test "a damaged menu is read or refused, without a panic" (position: u16, new_byte: u8?) {
  var bytes = copy samples.diner_file
  index = Int(position) % bytes.size
  if new_byte is some(byte) { bytes[index] = byte } else { bytes.truncate(index) }
  _ = complaint(bytes.utf8_lossy())
}
