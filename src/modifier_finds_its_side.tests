// A model server, who knows whose each modifier is, writes it anywhere after the sides that it's
// for are named, and answers truthfully.
import ./dialogs
import ./interpret
import ./order_line { OrderLine }
import ./samples

// At the inn. The steak may have onion added, and both sides come with it.
table Owner | name: Str | takes: Str {
  steak     | "steak"   | "+ch ++ch +on ++on"
  potato    | "potato"  | "+ch ++ch -on ++on +bac"
  salad     | "salad"   | "+ch ++ch -on ++on +chk"
}

table Change   | written: Str | food: Str {
  cheese       | "+ch"        | "cheese"
  extra_cheese | "++ch"       | "cheese"
  onion        | "+on"        | "onion"
  no_onion     | "-on"        | "onion"
  extra_onion  | "++on"       | "onion"
  bacon        | "+bac"       | "bacon"
  chicken      | "+chk"       | "chicken"
}

// A change to the steak may also be written before the sides.
data Wish { owner: Owner, change: Change, is_early: Bool, is_for_one_plate: Bool }

type Wishes = List<Wish> where it.size <= 10

// Keeps those that their owner can take, and no two for the same food of the same owner.
fn sensible(wishes: [Wish]) -> List<Wish> {
  var kept = List<Wish>()
  for wish in wishes {
    if wish.owner.takes.words().has(wish.change.written)
        and not kept.any(
          other => other.owner == wish.owner and other.change.food == wish.change.food
        ) {
      kept.push(Wish {
        ..wish,
        is_early: wish.is_early and wish.owner is :steak and not wish.is_for_one_plate,
      })
    }
  }

  kept
}

fn written(wishes: [Wish], is_included: fn(Wish) -> Bool) -> Text {
  wishes.filter(is_included).map(wish => " {wish.change.written}").join("")
}

// Every side has its brackets, so nothing is in doubt.
fn in_full(wishes: [Wish]) -> Text {
  "stk pot [btr{written(wishes, wish => wish.owner is :potato)}]"
    + " sal [{written(wishes, wish => wish.owner is :salad)}]"
    + written(wishes, wish => wish.owner is :steak)
}

test "each modifier ends up on the dish or the side that the server means" (drawn: Wishes) {
  inn = samples.inn()
  wishes = sensible(drawn)
  late = wishes.filter(wish => not wish.is_early and not wish.is_for_one_plate)
  own = wishes.filter(wish => wish.is_for_one_plate)
  var typed = "2 stk{written(wishes, wish => wish.is_early)} pot sub sal btr"
  typed.add("{written(late, _ => true)} (1{written(own, _ => true)})")
  meant = "{in_full(wishes)}, {in_full(wishes.filter(wish => not wish.is_for_one_plate))}"
  understood = dialogs.settled_by(inn, typed, wishes.size, (question, line) => {
    // Only the wishes have signs, so those before it say which one is in question.
    position = line.text[..question.span.start].words()
      .list()
      .count(word => word.contains("+") or word.contains("-"))
    wish = (wishes.filter(wish => wish.is_early) + late + own)[position]
    question.answers.first_where(answer => answer.label.contains(wish.owner.name))
      else panic("{samples.summary(question, line.text)}")
  })

  expect understood == interpret.interpret(inn, OrderLine(meant))
}
