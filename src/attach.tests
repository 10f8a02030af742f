import ./draft as drafts
import ./order_line { OrderLine }
import ./samples

fn written(all_placed: [Placed]) -> Text {
  modifiers_in(all_placed)
    .map(modifier => " {modifier.side.map(side => "{side}:") else ""}{modifier.written()}")
    .join("")
}

// Each dish with its modifiers, and then the notes, or else the question.
fn placing(line: Str, menu: Menu = samples.diner()) -> Text {
  parsed = drafts.parse(menu, OrderLine(line)) catch question { panic("{question.text}") }
  attached = modifiers(menu, parsed) catch question { return samples.summary(question, line) }
  var parts = List<Text>()
  for at, placement in attached.placements {
    groups = placement.groups.map(own => " ({written(own).trim()})").join("")
    parts.push("{parsed.entries[at].dish.code}{written(placement.shared)}{groups}")
  }

  (parts + attached.notes).join(" / ")
}

test "a modifier belongs to the dish that it follows" {
  expect placing("bgr mr club -tom") == "bgr mr / club -tom"
  expect placing("3 bgr mr -on (1 wd +on) +ch sub ff") == "bgr mr -on +ch ff (wd +on)"
}

test "a stray modifier goes to the only dish of its clause that can take it, with a note" {
  expect placing("2 bgr cola -on") == "bgr -on / cola / \"-on\" went to the 2 burgers."
  expect placing("bgr, wd stk") == "bgr / stk wd / \"wd\" went to the steak."
  expect placing("club bgr cola -bac")
    == "club -bac / bgr / cola / \"-bac\" went to the club sandwich."
}

test "a stray modifier is questioned if two dishes or none can take it, or a comma is in the way" {
  expect placing("bgr club cola -tom")
    == "[-tom] The menu doesn't allow \"-tom\" on the cola. What did you mean?"
      + " | bgr -tom club cola | bgr club -tom cola | bgr club cola"
  expect placing("cola +ch")
    == "[+ch] The menu doesn't allow \"+ch\" on the cola. What did you mean? | cola"
  expect placing("bgr, sub sal")
    == "[sub sal] Which dish is \"sal\" for? | bgr sub sal [], <sal to dish 1> | bgr,"
  expect placing("bgr, cola mr").ends_with("? | bgr mr, cola | bgr, cola")
}

test "a stray modifier never leaves its parentheses, or displaces another without a question" {
  expect placing("bgr 2 cola (1 +ch)").ends_with("? | bgr 2 cola (1)")
  expect placing("bgr mr cola wd").ends_with("? | bgr wd cola | bgr mr cola")
}

test "modifiers that clash or repeat are questioned" {
  expect placing("bgr stk mr wd")
    == "[wd] There's already \"mr\" on the steak. What did you mean?"
      + " | bgr wd stk mr | bgr stk wd | bgr stk mr"
  expect placing("bgr +ch +ch").ends_with("? | bgr ++ch | bgr +ch")
  expect placing("2 bgr (1 -on ++on)").ends_with("? | 2 bgr (1 ++on) | 2 bgr (1 -on)")
}

test "a modifier that would have no effect is questioned" {
  expect placing("bgr +on")
    == "[+on] \"+on\" would change nothing on the burger. What did you mean? | bgr ++on | bgr"
  expect placing("club bgr -bac").ends_with("? | club -bac bgr | club bgr")
  expect placing("2 bgr +ch (1 +ch)").ends_with("? | 2 bgr +ch (1 ++ch) | 2 bgr +ch (1)")
  expect placing("2 bgr mr (1 wd) (1 m)")
    == "[mr] No plate is left for this, since every subgroup says otherwise. | 2 bgr (1 wd) (1 m)"
  expect placing("2 bgr mr (1 wd) (1 +ch)") == "bgr mr (wd) (+ch)"
}

test "a code that's in two choices stays with its dish, and is questioned if either could take it" {
  bistro = samples.bistro()
  expect placing("stk m 1 ff m", bistro) == "stk m / ff m"
  expect placing("stk 1 egg m, ff", bistro) == "stk m / egg / ff / \"m\" went to the steak."
  expect placing("stk 1 ff 1 egg m", bistro)
    .ends_with("? | stk m 1 ff 1 egg | stk 1 ff m 1 egg | stk 1 ff 1 egg")
  expect placing("stk 1 ff lg m", bistro).ends_with("? | stk m 1 ff lg | stk 1 ff m | stk 1 ff lg")
}

fn at_tavern(line: Str) -> Text { placing(line, samples.tavern()) }

test "what's in a side's brackets is for that side alone" {
  expect at_tavern("bgr sub sal [ranch, -tom] -tom") == "bgr sal sal:ranch sal:-tom -tom"
  expect at_tavern("2 bgr ff [] +ch (1 ff[add ch])") == "bgr ff +ch (ff ff:+ch)"
}

test "a side that moves takes its brackets along, and their allergies also stay where they were" {
  expect at_tavern("bgr cola sal [ranch]")
    == "bgr sal sal:ranch / cola / \"sal\" went to the burger."
  expect at_tavern("bgr, cola sal [ranch, !nut no tom]")
    .ends_with("? | bgr sal [ranch no tom !nut] <!nut>, cola !nut | bgr, cola !nut")
  expect at_tavern("bgr sal [!nut vin] ff [+ch]")
    .ends_with("? | bgr !nut ff [+ch] | bgr sal [!nut vin]")
}

test "a side's modifiers that clash, change nothing or reach no plate are questioned" {
  expect at_tavern("bgr sal [ranch vin]")
    == "[vin] There's already \"ranch\" on the salad. What did you mean?"
      + " | bgr sal [vin] | bgr sal [ranch]"
  expect at_tavern("bgr sal [+tom]")
    .starts_with("[+tom] \"+tom\" would change nothing on the salad.")
  expect at_tavern("2 bgr sal [-tom] (1 sal [-tom])").ends_with("? | 2 bgr sal [-tom] (1 sal [])")
  expect at_tavern("2 bgr sal [ranch] (1 ff) (1 sal [vin])")
    == "[ranch] No plate is left for this, since every subgroup says otherwise."
      + " | 2 bgr sal [] (1 ff) (1 sal [vin])"
  expect at_tavern("2 bgr ff [+gravy] (2 sal [vin])").ends_with(". | 2 bgr (2 sal [vin])")
}

test "after a side with no brackets, a modifier goes to whichever can take it, with no note" {
  expect at_tavern("bgr sub sal ranch -on -crou mr") == "bgr sal sal:ranch -on sal:-crou mr"
  expect at_tavern("2 bgr sal (1 vin +ch)") == "bgr sal (sal:vin +ch)"
  expect at_tavern("2 bgr -tom sal (1 +tom) (1 -tom)") == "bgr -tom sal (+tom) (sal:-tom)"
  expect at_tavern("bgr sal +crou")
    .starts_with("[+crou] \"+crou\" would change nothing on the salad.")
}

test "if a dish and its sides can take a modifier, the server is offered each, and then all of them" {
  expect at_tavern("bgr sal -tom")
    == "[-tom] Is \"-tom\" for the burger or the salad?"
      + " | bgr sal <-tom> | bgr sal <-tom for sal> | bgr sal <-tom> <-tom for sal>"
  expect placing("stk sub sal ff +ch", samples.inn())
    .starts_with("[+ch] Is \"+ch\" for the steak or the fries or the salad?")
  for line in [
    "2 bgr sal (1 -tom)",
    "2 bgr sal [] (1 sal -tom)",
    "2 bgr sal (1 -tom sal)",
    "2 bgr sal (1 sal []) (1 -tom)",
    "2 bgr sal (1 sal []) -tom",
    "bgr -tom sal -tom",
    "sal bgr -tom",
    "cola sal bgr -tom",
  ] {
    expect at_tavern(line).starts_with("[-tom] Is \"-tom\" for")
  }
}

test "a modifier that follows no open side is the dish's" {
  expect at_tavern("bgr -tom +ch sal") == "bgr -tom +ch sal"
  expect at_tavern("2 bgr (1 -tom) sal") == "bgr sal (-tom)"
  expect at_tavern("2 bgr (1 sal) -tom") == "bgr -tom (sal)"
  expect at_tavern("2 bgr sal (1 sal [] -tom)") == "bgr sal (sal -tom)"
  expect at_tavern("2 bgr sal (1 -tom ff)") == "bgr sal (-tom ff)"
  expect at_tavern("2 bgr (1 ff) (1 +ch)") == "bgr (ff) (+ch)"
  expect at_tavern("bgr sal bgr -tom sal") == "bgr sal / bgr -tom sal"
}

test "when a modifier has to move, sides count as dishes, standard ones included" {
  expect at_tavern("2 bgr +gravy") == "bgr ff:+gravy / \"+gravy\" went to the fries."
  expect at_tavern("bgr ranch sal") == "bgr sal sal:ranch / \"ranch\" went to the salad."
  expect at_tavern("ranch bgr cola sal")
    == "bgr sal:ranch sal / cola / \"ranch\" went to the salad. / \"sal\" went to the burger."
  expect at_tavern("bgr bgr sal [] +gravy")
    == "bgr ff:+gravy / bgr sal / \"+gravy\" went to the fries."
  expect at_tavern("bgr sal [] cola -tom")
    .ends_with("? | bgr -tom sal [] cola | bgr <-tom for sal> sal [] cola | bgr sal [] cola")
  expect at_tavern("sal bgr cola -tom").contains("? | sal bgr <-tom> cola |")
  expect at_tavern("bgr, +gravy").ends_with("? | bgr <+gravy for ff>, | bgr,")
  expect at_tavern("bgr sal [vin] ranch")
    .ends_with("? | bgr <ranch for sal> sal [] | bgr sal [vin]")
}

test "a stray modifier doesn't reach a side that's been replaced, or that only a subgroup has" {
  expect at_tavern("bgr sal +gravy").ends_with("? | bgr sal")
  expect at_tavern("bgr cola +gravy sal").ends_with("? | bgr cola sal")
  expect at_tavern("2 bgr ranch (1 sal)").ends_with("? | 2 bgr (1 sal)")
  expect at_tavern("bgr (sal) ranch").ends_with("? | bgr (sal)")
  expect at_tavern("2 bgr +gravy (2 sal)").starts_with("[+gravy] No plate is left for this")
}

test "a modifier in parentheses moves only to its own plates' side" {
  expect at_tavern("2 bgr (1 ranch) sal [] -crou")
    == "bgr sal sal:-crou (sal:ranch) / \"ranch\" went to the salad. / \"-crou\" went to the salad."
  expect at_tavern("2 bgr (1 +gravy sal)").ends_with("? | 2 bgr (1 sal)")
  expect at_tavern("bgr 2 cola (1 +gravy)").ends_with("? | bgr 2 cola (1)")
}

test "what's wrong in the brackets of a side that has moved is said of that side" {
  expect at_tavern("bgr cola sal [vin ranch]")
    .starts_with("[ranch] There's already \"vin\" on the salad.")
}
