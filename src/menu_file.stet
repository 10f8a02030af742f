// Reads a menu file, such as diner.menu, and checks that its parts fit together.
import unicode
import ./menu {
  Action, Dish, Keyword, Menu, Modifier, Setting, Slot, are_distinct, has_no_repeat, has_one_owner,
  has_word, is_code_char, is_made_at, is_servable,
}
import ./menu_sections { Entry, Section }

// An ingredient or an option. If it has no station, it's made where its dish is.
type Food { code: Text, name: Text, station: Text? }
type Choice { name: Text, lead: Text, options: List<Food>, kept_ready: List<Text> }

// `[option side sal]` says what the option `sal` of the choice `side` is made of.
type Side { choice: Text, code: Text, section: Section }

// Whose slots are being read: a dish's own, or those of the side with this code.
type Owner { station: Text, side: Text? = none }

// All that a dish can refer to.
type Stock {
  stations: List<Text>,
  ingredients: List<Food> = [],
  choices: List<Choice> = [],
  sides: List<Side> = [],
}

spec fn is_placed(food: Food, stations: [Text]) -> Bool {
  if food.station is some(station) { stations.has(station) }
}

spec fn are_placed(foods: [Food], stations: [Text]) -> Bool {
  every food in foods { is_placed(food, stations) }
}

spec fn is_stocked(stock: Stock) -> Bool {
  are_placed(stock.ingredients, stock.stations)
    and every choice in stock.choices { are_placed(choice.options, stock.stations) }
}

pub fn parse(text: Str) -> Menu {
  sections = menu_sections.split(text)
  var stock = Stock { stations: read_stations(sections[0]) }, allergies = Map<Text, Text>()
  for section in sections[1..] {
    match (section.kind[..], section.name.is_empty()) {
      ("ingredients", true) => stock.ingredients = section.entries.map(entry => stock.food(entry))
      ("choice", false) => stock.choices.push(stock.choice(section))
      ("allergies", true) => for entry in section.entries {
        check_code(entry.key, entry.line_number)
        allergies[entry.key] = unicode.lower(entry.value)
      }
      ("option", false) => stock.sides.push(read_side(section))
      ("dish", false) => {}
      else => fail section.error(
        "expected [ingredients], [choice NAME], [option CHOICE CODE], [allergies] or [dish CODE]"
      )
    }
  }

  // A guest can be allergic to any ingredient.
  for food in stock.ingredients {
    if not allergies.has(food.code) { allergies[food.code] = food.as_allergy() }
  }

  for side in stock.sides { stock.check_side(side) }

  dishes = sections.filter(section => section.kind == "dish").map(section => stock.dish(section))
  if dishes.is_empty() { fail sections[0].error("the menu has no dish") }
  Menu(stock.stations, dishes, allergies)
}

// A code that's a word of the name is kept, since an allergy to "egg" isn't just to "fried egg".
fn Food.as_allergy(self) -> Text {
  if has_word(@name, @code) { @code } else { unicode.lower(@name) }
}

fn check_code(code: Str, line_number: Int) {
  chars = code.char_list()
  if not chars.all(char => is_code_char(char)) or chars.first()?.is_digit() != false {
    message = "the code \"{code}\" has to be a letter, and then letters or digits"
    fail menu_sections.MenuError { line_number, message }
  }

  if Keyword.from_name(code) is not none {
    message = "\"{code}\" is a word of the shorthand, so it can't be a code"
    fail menu_sections.MenuError { line_number, message }
  }
}

fn read_stations(top: Section) -> List<Text> {
  claim if succeeds { has_no_repeat(result) }

  top.allow_only(["stations"])
  entry = top.required("stations")
  var stations = List<Text>()
  for part in entry.value.split(',') {
    name = part.trim()
    if name.is_empty() or stations.any(other => unicode.equals_no_case(other, name)) {
      fail entry.error("each station needs a name of its own")
    }

    stations.push(name)
  }

  stations
}

fn Stock.station(self, name: Str, entry: Entry) -> Text {
  claim if succeeds { @stations.has(result) }

  @stations.first_where(station => unicode.equals_no_case(station, name))
    else fail entry.error("\"{name}\" isn't one of the stations")
}

// Reads `ff = fries @ Fryer`.
fn Stock.food(self, entry: Entry) -> Food {
  claim if succeeds { is_placed(result, @stations) }

  check_code(entry.key, entry.line_number)
  (name, place) = entry.value.cut('@')
  if name.is_blank() { fail entry.error("\"{entry.key}\" needs a name") }
  Food { code: entry.key, name: name.trim(), station: place.map(at => @station(at.trim(), entry)) }
}

fn Stock.choice(self, section: Section) -> Choice {
  claim if succeeds { are_placed(result.options, @stations) }

  options = section.entries
    .filter(entry => entry.key != "read as" and entry.key != "kept ready")
    .map(entry => @food(entry))
  kept_ready = read_kept_ready(section, options)
  if options.is_empty() { fail section.error("the choice has no options") }
  Choice { name: section.name, lead: section.entry("read as")?.value else "", options, kept_ready }
}

// Reads `kept ready = ff slaw`, if the choice has such a line.
fn read_kept_ready(section: Section, options: [Food]) -> List<Text> {
  entry = section.entry("kept ready") else return []
  codes = codes_in(entry)
  for code in codes {
    if not options.any(food => food.code == code) {
      fail entry.error("\"{code}\" isn't an option of [choice {section.name}]")
    }
  }

  codes
}

fn codes_in(entry: Entry) -> List<Text> {
  unicode.lower(entry.value).replace(",", " ").words().map(code => copy code)
}

fn read_side(section: Section) -> Side {
  (choice, some(code)) = section.name.cut_last(' ')
    else fail section.error("expected a choice and one of its options, as in [option side sal]")
  section.allow_only(["comes with", "may add", "choose"])
  Side { choice, code, section }
}

// A side's mistakes are reported even if no dish has it, so any station will do here.
fn Stock.check_side(self, side: Side) {
  proved require is_stocked(self)

  choice = @choices.first_where(each_choice => each_choice.name == side.choice)
    else fail side.section.error("there's no [choice {side.choice}]")
  if not choice.options.any(food => food.code == side.code) {
    fail side.section.error("\"{side.code}\" isn't an option of [choice {choice.name}]")
  }

  for slot in @slots(side.section, Owner { station: @stations[0], side: side.code }) {
    if slot.settings.any(setting => @side(slot, setting) is not none) {
      fail side.section.error("a side can't have sides, but [choice {slot.name}] has some")
    }
  }
}

fn Stock.side(self, slot: Slot, setting: Setting) -> read Side? {
  if setting.modifier.action is not :choose { return none }
  @sides.first_where(side => side.choice == slot.name and side.code == setting.modifier.code)
}

fn Stock.dish(self, section: Section) -> Dish {
  proved require is_stocked(self)
  claim if succeeds { is_servable(result, @stations) }

  check_code(section.name, section.line_number)
  section.allow_only(["name", "plural", "station", "comes with", "may add", "choose"])
  name = section.required("name").value
  station = section.required("station")
  home = @station(station.value, station)
  var slots = List<Slot>(), sides = List<Setting>()
  for slot in @slots(section, Owner { station: home }) {
    add_slot(edit slots, slot, section.line_number)
    for setting in slot.settings {
      side = @side(slot, setting) else continue
      sides.push(setting)
      for part in @slots(side.section, Owner { station: setting.station, side: side.code }) {
        add_slot(edit slots, part, section.line_number)
      }
    }
  }

  plural = section.entry("plural")?.value else "{name}s"
  Dish {
    code: section.name,
    name,
    plural,
    station: home,
    slots: Frozen.of(slots),
    sides: Frozen.of(sides),
  }
}

// The choices and then the ingredients of a dish's or a side's section.
fn Stock.slots(self, section: Section, owner: Owner) -> List<Slot> {
  proved require is_stocked(self), @stations.has(owner.station)
  claim if succeeds {
    every slot in result { is_made_at(slot, @stations) and has_one_owner(slot) }
  }

  var slots = List<Slot>()
  if section.entry("choose") is some(entry) {
    for part in unicode.lower(entry.value).split(',') {
      add_slot(edit slots, @choice_slot(part, owner, entry), entry.line_number)
    }
  }

  for (key, standard) in [("comes with", Action.add), ("may add", Action.remove)] {
    entry = section.entry(key) else continue
    for code in codes_in(entry) {
      food = @ingredients.first_where(each_food => each_food.code == code)
        else fail entry.error("\"{code}\" isn't one of the ingredients")
      add_slot(edit slots, ingredient_slot(food, standard, owner), entry.line_number)
    }
  }

  slots
}

// A modifier has to mean one thing on a dish, though it may mean another on the next dish.
fn add_slot(edit slots: List<Slot>, take slot: Slot, line_number: Int) {
  claim if succeeds { slots == old slots + [slot] }
  claim if succeeds and are_distinct(old slots) { are_distinct(slots) }

  for setting in slot.settings {
    if slots.any(other => other.has(setting.modifier)) {
      owner = if slot.side is none { "dish" } else { "side" }
      message = "this {owner} has \"{setting.modifier.code}\" twice"
      fail menu_sections.MenuError { line_number, message }
    }
  }

  slots.push(slot)
}

// Reads `temperature`, which is required, or `side (ff)`, which has a standard option.
fn Stock.choice_slot(self, text: Str, owner: Owner, entry: Entry) -> Slot {
  proved require is_stocked(self), @stations.has(owner.station)
  claim if succeeds { is_made_at(result, @stations) and has_one_owner(result) }

  (name, rest) = text.cut('(')
  choice = @choices.first_where(each_choice => each_choice.name == name.trim())
    else fail entry.error("there's no [choice {name.trim()}]")
  settings = choice.options.map(food => Setting {
    modifier: Modifier { action: :choose, code: food.code, side: owner.side },
    name: food.name,
    station: food.station else owner.station,
    lead: choice.lead,
    is_kept_ready: choice.kept_ready.has(food.code),
  })

  some(standard_text) = rest
    else return Slot { name: choice.name, settings, standard: none, side: owner.side }
  code = standard_text.trim().strip_suffix(")") else fail entry.error("a \")\" is missing")
  standard: Setting = settings.first_where(setting => setting.modifier.code == code.trim())
    else fail entry.error("\"{code.trim()}\" isn't an option of [choice {choice.name}]")
  Slot { name: choice.name, settings, standard, side: owner.side }
}

fn ingredient_slot(food: Food, standard: Action, owner: Owner) -> Slot {
  proved require standard is not :choose
  claim has_one_owner(result)
  claim every stations: List<Text> {
    if is_placed(food, stations) and stations.has(owner.station) { is_made_at(result, stations) }
  }

  Slot {
    name: food.name,
    settings: [Action.remove, Action.add, Action.extra].map(action => food.setting(action, owner)),
    standard: food.setting(standard, owner),
    side: owner.side,
  }
}

// An ingredient that's left off gives its own station nothing to do.
fn Food.setting(self, action: Action, owner: Owner) -> Setting {
  Setting {
    modifier: Modifier { action, code: @code, side: owner.side },
    name: @name,
    station: if action is :remove { owner.station } else { @station else owner.station },
  }
}
