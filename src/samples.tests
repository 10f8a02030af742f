// The sample menus and a few helpers, for the other tests.
import ./interpret
import ./menu { Dish, Menu }
import ./menu_file
import ./order { Order }
import ./order_line { OrderLine }
import ./question { Question }

pub const diner_file: [u8] = embed "../diner.menu"

pub fn diner() -> Menu {
  menu_file.parse(diner_file.utf8_lossy()) catch e { panic("diner.menu: {e.message}") }
}

// The diner with a baked potato, whose topping `chili` is also a dish.
pub fn chili_file() -> Text {
  diner_file.utf8_lossy().replace("\nns = ", "\nbp = baked potato @ Fryer\nns = ") + """
    [choice topping]
    but = butter
    chili = chili
    [option side bp]
    choose = topping
    [dish chili]
    name = bowl of chili
    station = Pantry
    may add = on ch
    """
}

// What the diner lacks. The bowl comes with chicken from the grill, and can get a second part from
// there or two from the fryer. `m` is in two choices, `egg` is an ingredient, an option and a dish,
// and `nut` means two things.
const bistro_file = """
  stations = Pantry, Pastry, Fryer, Grill
  [ingredients]
  chk = grilled chicken @ Grill
  egg = fried egg @ Grill
  on = crispy onions @ Fryer
  nut = almonds
  [allergies]
  nut = nuts
  [choice temperature]
  r = rare
  m = medium
  [choice size]
  m = regular
  lg = large
  [choice side]
  read as = with
  ff = fries @ Fryer
  egg = egg salad @ Pantry
  [dish bowl]
  name = bowl
  station = Pantry
  comes with = chk nut
  may add = egg on
  choose = size (m), side (ff)
  [dish stk]
  name = steak
  station = Grill
  comes with = on
  may add = egg
  choose = temperature, side
  [dish egg]
  name = omelet
  station = Grill
  may add = chk
  [dish ff]
  name = cone
  station = Fryer
  choose = size
  """

pub fn bistro() -> Menu {
  menu_file.parse(bistro_file) catch e { panic("bistro: {e.message}") }
}

// `egg` is a whole word of its ingredient's name, and `pea` is only a part of one.
pub const cafe_file = """
  stations = Grill, Fryer, Bar
  [ingredients]
  on = onion
  mush = mushrooms
  egg = fried egg
  pea = snow peas
  [choice temperature]
  mr = medium rare
  wd = well done
  [choice side]
  read as = with
  ff = fries @ Fryer
  [allergies]
  nut = nuts
  [dish bgr]
  name = burger
  plural = burgers
  station = Grill
  comes with = on
  may add = mush egg pea
  choose = temperature, side (ff)
  [dish ff]
  name = basket of fries
  plural = baskets of fries
  station = Fryer
  [dish cola]
  name = cola
  plural = colas
  station = Bar
  """

// Both sides have parts of their own. Each shares one with the burger, and the salad's bacon comes
// from a third station.
pub const tavern_file = """
  stations = Grill, Fryer, Pantry, Bar
  [ingredients]
  tom = tomato
  on = onion
  ch = cheese
  crou = croutons
  gravy = gravy
  bac = bacon @ Fryer
  [choice temperature]
  mr = medium rare
  wd = well done
  [choice side]
  read as = with
  ff = fries @ Fryer
  sal = salad @ Pantry
  [choice dressing]
  read as = with
  ranch = ranch
  vin = vinaigrette
  [option side sal]
  comes with = tom crou
  may add = bac
  choose = dressing
  [option side ff]
  may add = ch gravy
  [allergies]
  nut = nuts
  [dish bgr]
  name = burger
  plural = burgers
  station = Grill
  comes with = tom on
  may add = ch
  choose = temperature, side (ff)
  [dish cola]
  name = cola
  plural = colas
  station = Bar
  """

pub fn tavern() -> Menu {
  menu_file.parse(tavern_file) catch e { panic("tavern: {e.message}") }
}

// The steak can have two sides, of which one is required. The potato is made where its dish is, and
// its `chili` is also a dish. `nil` is an option of both the steak and its salad.
const inn_file = """
  stations = Grill, Fryer, Pantry
  [ingredients]
  on = onion
  ch = cheese
  bac = bacon @ Fryer
  chk = chicken @ Grill
  [allergies]
  nut = nuts
  [choice side]
  read as = with
  ff = fries @ Fryer
  pot = potato
  nil = no side
  [choice first course]
  read as = after
  soup = soup @ Pantry
  sal = salad @ Pantry
  [choice dressing]
  read as = with
  vin = vinaigrette
  ranch = ranch
  nil = no dressing
  [choice topping]
  chili = chili @ Pantry
  btr = buttered
  [option side ff]
  may add = ch
  [option side pot]
  comes with = on
  may add = ch bac
  choose = topping
  [option first course sal]
  comes with = on
  may add = ch chk
  choose = dressing (vin)
  [dish stk]
  name = steak
  station = Grill
  may add = on ch
  choose = side, first course (soup)
  [dish club]
  name = club
  station = Pantry
  comes with = bac
  choose = side (ff)
  [dish chili]
  name = chili
  station = Pantry
  may add = ch
  [dish sal]
  name = house salad
  station = Pantry
  comes with = on
  choose = dressing
  """

pub fn inn() -> Menu {
  menu_file.parse(inn_file) catch e { panic("inn: {e.message}") }
}

// Much here is kept ready. The fries have a standard dip, the potato has a part from a third
// station, and the salad has a required choice.
pub const canteen_file = """
  stations = Grill, Fryer, Pantry, Bar
  [ingredients]
  on = onion
  ch = cheese
  gravy = gravy
  bac = bacon @ Fryer
  sc = sour cream @ Pantry
  [choice temperature]
  mr = medium rare
  wd = well done
  [choice side]
  read as = with
  kept ready = ff slaw sal pot
  ff = fries @ Fryer
  rings = onion rings @ Fryer
  pot = baked potato @ Fryer
  slaw = coleslaw @ Pantry
  sal = salad @ Pantry
  [choice dip]
  read as = with
  ket = ketchup
  aioli = aioli @ Pantry
  kept ready = aioli
  [choice dressing]
  read as = with
  ranch = ranch
  vin = vinaigrette
  [option side ff]
  may add = gravy
  choose = dip (ket)
  [option side pot]
  comes with = sc
  [option side sal]
  choose = dressing
  [dish bgr]
  name = burger
  plural = burgers
  station = Grill
  comes with = on
  may add = ch bac
  choose = temperature, side (ff)
  [dish club]
  name = club sandwich
  plural = club sandwiches
  station = Pantry
  choose = side (slaw)
  [dish ff]
  name = basket of fries
  plural = baskets of fries
  station = Fryer
  [dish cola]
  name = cola
  plural = colas
  station = Bar
  """

pub fn dish(code: Str) -> Dish { diner().dish(code) else panic("the diner has no {code}") }

// The part in question, the question, and the line that each answer leads to, with its cutoff.
pub fn summary(question: Question, line: Str) -> Text {
  outcomes = question.answers.map(answer => {
    cutoff = answer.cutoff.map(cut => " <{cut.allergy} from dish {cut.dish + 1}>") else ""
    " | {answer.apply(line)}{cutoff}"
  })

  "[{question.span.of_line(line)}] {question.text}{outcomes.join("")}"
}

pub fn order_of(line: Str, menu: Menu = diner()) -> Order {
  understood = interpret.interpret(menu, OrderLine(line)) catch unclear {
    panic("{summary(unclear.questions[0], line)}")
  }

  understood.order
}
