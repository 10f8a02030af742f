import ./samples

const start =
  "stations = Grill, Fryer\n[ingredients]\non = onion\n[choice side]\nff = fries @ fryer\n"

const burger = "[dish bgr]\nname = burger\nstation = grill\n"

fn complaint(text: Str) -> Text {
  _ = parse(text) catch e { return "{e.line_number}: {e.message}" }
  "none"
}

test "a dish has its choices and then its ingredients" {
  dish = samples.dish("cae")
  expect dish.slots.map(slot => slot.standard?.modifier.written() else "?")
    == ["+parm", "+crou", "-chk", "-avo"]
  expect dish.slots[2].settings.map(setting => setting.station) == ["Pantry", "Grill", "Grill"]
  expect samples.dish("bgr").slots[..9].map(slot => slot.standard?.name else "?") == [
    "?", "fries", "vinaigrette", "tomato", "onion", "croutons", "grilled chicken", "avocado",
    "lettuce",
  ]
}

test "the plural is optional, and a dish may come before its ingredients" {
  dish = parse("stations = Grill\n{burger}may add = ON\n[ingredients]\non = onion").dishes[0]
  expect (dish.plural, dish.station, dish.slots.size) == ("burgers", "Grill", 1)
}

test "a mistake in a dish is refused with its line" {
  for (line, message) in [
    ("may add = ch", "\"ch\" isn't one of the ingredients"),
    ("may add = on, on", "this dish has \"on\" twice"),
    ("choose = side, side", "this dish has \"ff\" twice"),
    ("choose = size", "there's no [choice size]"),
    ("choose = side (sal)", "\"sal\" isn't an option of [choice side]"),
    ("choose = side (ff", "a \")\" is missing"),
    ("price = 9", "\"price\" isn't one of: name, plural, station, comes with, may add, choose"),
    ("[dish x]", "a line that starts with \"name =\" is missing"),
    ("[dish 7up]", "the code \"7up\" has to be a letter, and then letters or digits"),
    ("[dish a-b]", "the code \"a-b\" has to be a letter, and then letters or digits"),
    ("[dish sub]", "\"sub\" is a word of the shorthand, so it can't be a code"),
    ("[choice size]", "the choice has no options"),
    (
      "[drinks]",
      "expected [ingredients], [choice NAME], [option CHOICE CODE], [allergies] or [dish CODE]",
    ),
  ] {
    expect complaint("{start}{burger}{line}") == "9: {message}"
  }
}

test "a side's slots follow its choice, and are made at its station unless they have their own" {
  dish = samples.tavern().dishes[0]
  expect dish.sides.map(side => side.name) == ["fries", "salad"]
  expect dish.slots.map(slot => "{slot.side else "bgr"} {slot.name} {slot.settings[1].station}")
    == [
      "bgr temperature Grill",
      "bgr side Pantry",
      "ff cheese Fryer",
      "ff gravy Fryer",
      "sal dressing Pantry",
      "sal tomato Pantry",
      "sal croutons Pantry",
      "sal bacon Fryer",
      "bgr tomato Grill",
      "bgr onion Grill",
      "bgr cheese Grill",
    ]
}

test "a side with no station is made where its dish is, and may come before its choice" {
  side = "[option Hot Side pot]\nmay add = on\n[choice hot side]\npot = potato\n"
  dish = parse("{start}{side}[dish cod]\nname = cod\nstation = Fryer\nchoose = hot side").dishes[0]
  expect dish.slots[1].settings.all(setting => setting.station == "Fryer")
}

test "a mistake in a side is refused, even if no dish has it" {
  for (lines, message) in [
    ("[option side slaw]", "9: \"slaw\" isn't an option of [choice side]"),
    ("[option size ff]", "9: there's no [choice size]"),
    ("[option ff]", "9: expected a choice and one of its options, as in [option side sal]"),
    ("[option side ff]\nchoose = side", "9: a side can't have sides, but [choice side] has some"),
    ("[option side ff]\nname = x", "10: \"name\" isn't one of: comes with, may add, choose"),
    ("[option side ff]\nmay add = ch", "10: \"ch\" isn't one of the ingredients"),
    ("[option side ff]\nmay add = on on", "10: this side has \"on\" twice"),
    (
      "[option side ff]\nchoose = dip\n[choice dip]\nmayo = mayo\n[option dip mayo]",
      "9: a side can't have sides, but [choice dip] has some",
    ),
  ] {
    expect complaint("{start}{burger}{lines}") == message
  }
}

// The parts of the burger that are kept ready, given these lines in and after [choice side].
fn kept_ready(lines: Str) -> List<Text> {
  dish = parse("{start}{lines}\n{burger}choose = side\nmay add = on").dishes[0]
  settings = dish.slots.flat_map(slot => slot.settings)
  settings.filter(setting => setting.is_kept_ready).map(setting => setting.name)
}

test "a choice may say, anywhere in its section, which of its options are kept ready" {
  expect kept_ready("slaw = coleslaw") == []
  expect kept_ready("kept ready = slaw\nslaw = coleslaw") == ["coleslaw"]
  expect kept_ready("slaw = coleslaw\nKept  Ready = SLAW,ff ff") == ["fries", "coleslaw"]
}

test "a part isn't kept ready just because an option with the same code is" {
  expect kept_ready("on = onion rings\nkept ready = on") == ["onion rings"]
  expect kept_ready("[choice snack]\nff = chips\nkept ready = ff") == []
}

test "only a choice's own options can be kept ready, even if no dish has the choice" {
  code = each("slaw", "on", "bgr", "ket", "+ff")
  expect complaint("{start}kept ready = ff {code}\n[choice dip]\nket = ketchup\n{burger}")
    == "6: \"{code}\" isn't an option of [choice side]"
}

test "everything is made at one of the stations" {
  expect complaint("{start}sal = salad @ Pantry") == "6: \"Pantry\" isn't one of the stations"
  expect complaint("stations = Bar\n{burger}") == "4: \"grill\" isn't one of the stations"
  expect complaint("stations = Bar, bar") == "1: each station needs a name of its own"
  expect complaint("") == "1: a line that starts with \"stations =\" is missing"
  expect complaint(start) == "1: the menu has no dish"
}

test "a damaged menu is read or refused, without a panic" (position: u16, new_byte: u8?) {
  var bytes = copy samples.diner_file
  index = Int(position) % bytes.size
  if new_byte is some(byte) { bytes[index] = byte } else { bytes.truncate(index) }
  _ = complaint(bytes.utf8_lossy())
}
