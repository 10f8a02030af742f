// Cuts an order line into its words and signs. Case makes no difference, but spacing can, next to
// an allergy: `!nut +mush` adds mushrooms, while `!nut+mush` may be two allergies.
import unicode
import ./menu { Action, Keyword, Menu, Modifier, is_code_char }
import ./order_line { OrderLine }
import ./plates { Count }
import ./question { Question, Span }
import ./side_tracker { MovedSide }

pub type Kind =
  | number(Count)
  | word(Text)          // A dish or an option, which only the menu can tell apart.
  | modifier(Modifier)  // `-on`, `no on` or `sub sal`
  | settled(Modifier)   // `<-on>` or `<-on for sal>`, by which an answer says whose a modifier is
  | moved(MovedSide)    // `<sal to dish 1>`, which an answer leaves in a side's place
  | allergy(Text, is_quoted: Bool, is_carried: Bool)
  // `- 3`, `add 2` or `+5spice`, since no code starts with a digit
  | stray_sign(sign: Span, number: Text)
  | table_name(Text)
  | open
  | close
  | open_bracket
  | close_bracket
  | comma

pub data Token {
  kind: Kind,
  span: Span,
  may_continue_allergy: Bool,  // As in `!sea bass`, `!nut, kiwi`, `!star-fruit` or `!nut+mush`.
}

type Scanner { line: Str, is_answered: Bool, at: Size = 0, token_start: Size = 0 }

pub fn split(line: OrderLine) -> List<Token> {
  var scanner = Scanner { line: line.text, is_answered: line.is_answered }
  var tokens = List<Token>()
  loop {
    scanner.skip_spaces()
    scanner.token_start = scanner.at
    kind = scanner.next_kind() else return tokens
    may_continue_allergy = match kind {
      :word(_) => is_in_allergy_list(tokens)
      :modifier(_) | :stray_sign(_, _) => scanner.is_joined_to_allergy(tokens)
      else => false
    }

    tokens.push(Token { kind, span: scanner.span(), may_continue_allergy })
  }
}

// Whether the tokens end with an allergy, or with one and a comma, which may come after the end of
// its brackets or parentheses.
fn is_in_allergy_list(earlier: [Token]) -> Bool {
  at = earlier.find_last_where(token => not (token.kind is :comma | :close | :close_bracket))
    else return false
  between = earlier[at + 1..]
  earlier[at].kind is :allergy(_, _, _)
    and (between.is_empty() or between.any(token => token.kind is :comma))
}

// Whether the token that has just been read starts with a sign that touches an allergy.
fn Scanner.is_joined_to_allergy(self, earlier: [Token]) -> Bool {
  earlier.last() is some(previous)
    and previous.kind is :allergy(_, _, _)
    and @line[previous.span.end] is '-' | '+'
}

fn Scanner.span(self) -> Span { Span { start: @token_start, end: @at } }

fn Scanner.problem(self, text: Str) -> Question { Question { span: @span(), text } }

fn Scanner.take_while(edit self, is_wanted: fn(Char) -> Bool) -> Text {
  (run, _) = unicode.split_prefix_where(@line[@at..], is_wanted)
  @at += run.size
  run
}

fn Scanner.skip_spaces(edit self) { _ = @take_while(char => char.is_space()) }

fn Scanner.skip(edit self, sign: Str) -> Bool {
  if not @line[@at..].starts_with(sign) { return false }
  @at += sign.size
  true
}

fn Scanner.word(edit self) -> Text { unicode.lower(@take_while(char => is_code_char(char))) }

fn Scanner.next_kind(edit self) -> Kind? {
  var rest = @line[@at..]
  first = try rest.next_char()
  if first.is_digit() { return :number(@number()) }
  if is_code_char(first) {
    word = @word()
    keyword = Keyword.from_name(word) else return :word(word)
    return @modifier(keyword.action)
  }

  @at += first.utf8_size()
  match first {
    '(' => :open
    ')' => :close
    '[' => :open_bracket
    ']' => :close_bracket
    ',' | ';' => :comma
    '-' => @modifier(:remove)
    '+' => @modifier(if @skip("+") { :extra } else { :add })
    '<' if @is_answered => @decision()
    '!' => @allergy(is_carried: false)
    '#' => :table_name(@table_name())
    else => fail @unknown_sign()
  }
}

fn Scanner.unknown_sign(self) -> Question { @problem("This sign isn't part of the shorthand.") }

fn Scanner.number(edit self) -> Count {
  number = @take_while(char => char.is_digit()).to_int()
    else fail @problem("That's too many plates to count.")
  Count.of(number) else fail @problem("A quantity has to be 1 or more.")
}

// Reads what follows a modifier's sign or keyword.
fn Scanner.modifier(edit self, action: Action) -> Kind {
  sign = @span()
  @skip_spaces()
  code = @word()
  if code.is_empty() {
    fail Question { span: sign, text: "A code has to follow this, as in \"-on\" or \"sub sal\"." }
  }

  if code[0].is_digit() {
    :stray_sign(sign, number: code)
  } else {
    :modifier(Modifier { action, code })
  }
}

// An answer has to decide about one modifier and no other, which the shorthand has no way to do:
// brackets after a side also say that the modifiers after them aren't the side's.
pub fn spell_settled(modifier: Modifier) -> Text {
  "<{modifier.written()}{modifier.side.map(side => " for {side}") else ""}>"
}

// An allergy is carried if an answer has brought it to a dish along with a modifier. Written
// plainly, it would be in doubt again wherever an earlier dish lacks it.
pub fn spell_carried(menu: Menu, name: Str) -> Text { "<{menu.spell_allergy(name)}>" }

// It's left in the place of a side that an answer moves to the dish at this position, since the
// modifiers after it may still be that side's.
pub fn spell_moved(code: Str, dish: Int) -> Text { "<{code} to dish {dish + 1}>" }

// Reads what an answer has written between `<` and `>`.
fn Scanner.decision(edit self) -> Kind {
  kind = if @skip("!") { @allergy(is_carried: true) } else { @settled_or_moved() }
  if not @skip(">") { fail @unknown_sign() }
  kind
}

fn Scanner.settled_or_moved(edit self) -> Kind {
  sign = @take_while(char => char is '-' | '+')
  action = Action.all.first_where(each_action => each_action.sign == sign) else fail @unknown_sign()
  code = @word()
  if @skip(" to dish ") {
    return :moved(MovedSide { code, search_from: @number() - 1 })
  }

  side: Text? = if @skip(" for ") { @word() } else { none }
  :settled(Modifier { action, code, side })
}

// No space may follow the `!`, or `nut! mr` would be an allergy to "mr".
fn Scanner.allergy(edit self, is_carried: Bool) -> Kind {
  is_quoted = @skip("\"")
  name = if is_quoted { @quoted() } else { @word() }
  if name.is_empty() {
    fail @problem(
      "What's the allergy? Write it right after the \"!\", as in !nut or !\"sea bass\"."
    )
  }

  :allergy(name, is_quoted, is_carried)
}

fn Scanner.quoted(edit self) -> Text {
  text = @take_while(char => char != '"' and not char.is_unsafe_to_print())
  if not @skip("\"") { fail @problem("The closing quote is missing.") }
  unicode.lower(unicode.words(text).join(" "))
}

fn Scanner.table_name(edit self) -> Text {
  name = @word()
  if name.is_empty() {
    fail @problem("Which table? Write it right after the \"#\", as in #12.")
  }

  name
}
