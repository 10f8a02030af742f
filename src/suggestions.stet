// Guesses at a code that the menu doesn't have. A guess is only ever offered as an answer.
import unicode
import ./menu { Action, Menu, Modifier, has_word }
import ./question { Answer, Span }

// Shorter words begin too many names to be worth matching.
const shortest_prefix = 3

pub data Candidate { code: Text, name: Text, written: Text }

// With no number before it, a dish needs its `1`, or it could be taken for a side.
pub fn dishes(menu: Menu, prefix: Str = "") -> List<Candidate> {
  menu.dishes.map(dish => Candidate {
    code: dish.code,
    name: dish.name,
    written: "{prefix}{dish.code}",
  })
}

// What a server may have meant who wrote this action. A bare word has none.
pub fn marks(menu: Menu, typed: Action?) -> List<Candidate> {
  var found = List<Candidate>()
  for dish in menu.dishes {
    for setting in dish.slots.flat_map(slot => slot.settings) {
      Modifier { action, code, side: _ } = setting.modifier
      if typed is none or (typed is some(written) and is_mistaken_for(written, action)) {
        found.push_unique(Candidate {
          code,
          name: setting.name,
          written: menu.spell(setting.modifier),
        })
      }
    }
  }

  if typed is none | some(:remove) {
    for code, name in menu.allergies { found.push(Candidate { code, name, written: "!{code}" }) }
  }

  found
}

table is_mistaken_for(written: Action, meant: Action) -> Bool {
  :remove         | :remove         => true
  :extra          | :extra          => true
  :add or :choose | :add or :choose => true
  _               | _               => false
}

// Offers the candidates that the word names exactly, or else those that it's close to.
pub fn answers(word: Str, span: Span, candidates: [Candidate]) -> List<Answer> {
  exact =
    candidates.filter(candidate => candidate.code == word or unicode.lower(candidate.name) == word)
  best = if exact.is_empty() {
    candidates.filter(candidate => is_close(word, candidate))
  } else {
    exact
  }

  best.map(candidate => candidate.answer(span))
}

// Offers each dish that has the word in its name.
pub fn dishes_with_word(menu: Menu, word: Str, span: Span) -> List<Answer> {
  dishes(menu, "1 ").filter(dish => has_word(dish.name, word)).map(dish => dish.answer(span))
}

fn Candidate.answer(self, span: Span) -> Answer {
  Answer {
    label: "{@written} ({if @written.starts_with("!") { "allergy to " } else { "" }}{@name})",
    edits: [span.replace(@written)],
  }
}

fn is_close(word: Str, candidate: Candidate) -> Bool {
  is_one_slip(word.char_list(), candidate.code.char_list())
    or unicode.lower(candidate.name).words().any(part => {
      min(word.size, part.size) >= shortest_prefix
        and (part.starts_with(word) or word.starts_with(part))
    })
}

// Whether one character was added, dropped or mistyped, or two neighbors were swapped.
fn is_one_slip(a: [Char], b: [Char]) -> Bool {
  start = a.common_prefix(b).size
  end = a[start..].common_suffix(b[start..]).size
  left = a[start..a.size - end]
  right = b[start..b.size - end]
  max(left.size, right.size) == 1 or (left.size == 2 and left.reversed() == right)
}
