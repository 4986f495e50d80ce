// Splits a line into its words and its bracketed slots.
import scan
import unicode

pub type Piece =
  | word(Text)
  | square(Text)           // Typed text, or a choice from a menu.
  | literal(Text)          // Typed text whose last v has a backslash, and so isn't a menu's arrow.
  | round(List<Piece>)     // A number, a variable or a calculation.
  | list(List<Piece>)      // A list's name. Only its color tells it from a variable's.
  | variable(List<Piece>)  // A name that's marked as a variable's, whatever else it looks like.
  | angle(List<Piece>)     // A test.

pub type BracketError = unclosed(Text) | unopened(Text)

// Everything after // is a comment, unless it's in square brackets. A backslash makes the next
// character part of a word or a text.
pub fn split(line: Str) -> List<Piece> {
  var input = scan.new(line)
  uncolored(read_group(edit input, none))
}

// Reads up to the closing bracket, or to the end of the line if none is expected.
fn read_group(edit input: scan.Scanner, closer: Str?) -> List<Piece> {
  max_depth 1000

  var group = List<Piece>()
  loop {
    _ = input.eat_chars_while(c => c.is_space())
    if input.is_at_end() or input.eat("//") {
      if closer is some(missing) { fail BracketError.unclosed(missing) }
      break
    }

    if closer == ">"
        and group is [:round(_) | :list(_) | :variable(_) | :square(_) | :literal(_)]
        and is_at_comparison(input) {
      group.push(:word(read_word(edit input)))
    } else if closer is some(expected) and input.eat(expected) {
      break
    } else if input.eat("[") {
      group.push(read_text(edit input))
    } else if input.eat("(") {
      group.push(round_slot(read_group(edit input, ")")))
    } else if input.eat("<") {
      group.push(:angle(uncolored(read_group(edit input, ">"))))
    } else if input.peek() is some(c) and c is ')' | ']' {
      if closer is some(missing) { fail BracketError.unclosed(missing) }
      fail BracketError.unopened("{c}")
    } else {
      group.push(:word(read_word(edit input)))
    }
  }

  group
}

fn round_slot(take group: List<Piece>) -> Piece {
  match group {
    [.., :word("::"), :word("list")] => :list(uncolored(group))
    [.., :word("::"), :word("variables")] if group.all(piece => piece is :word(_)) =>
      :variable(uncolored(group))
    else => :round(uncolored(group))
  }
}

// What follows :: chooses the color that a block is drawn in.
fn uncolored(take group: List<Piece>) -> List<Piece> {
  if group.find(:word("::")) is some(at) { group.truncate(at) }
  group
}

// After a test's first value, < and > are signs and not brackets if a second value follows.
fn is_at_comparison(input: scan.Scanner) -> Bool {
  var ahead = copy input
  (ahead.eat("<") or ahead.eat(">")) and ahead.skip_to_token() is some('(' | '[' | '<')
}

fn read_word(edit input: scan.Scanner) -> Text {
  for sign in ["<", ">", "::"] {
    if input.eat(sign) { return sign }
  }

  var word = ""
  while input.peek() is some(c) and not ends_word(c) and not input.rest.starts_with("::") {
    _ = input.eat("\\")
    word.push_char(input.next() else break)
  }

  word
}

fn ends_word(c: Char) -> Bool { c.is_space() or c is '(' | ')' | '[' | ']' | '<' | '>' }

fn read_text(edit input: scan.Scanner) -> Piece {
  var text = "", is_literal = false
  while not input.eat("]") {
    is_escaped = input.eat("\\")
    c = input.next() else fail BracketError.unclosed("]")
    if c != ' ' { is_literal = is_escaped and c == 'v' }
    text.push_char(c)
  }

  if is_literal { :literal(text) } else { :square(text) }
}

// A block's words in lower case and without punctuation, with _ for each slot: "move _ steps".
pub fn shape(group: [Piece]) -> Text {
  words = group.map(piece => if piece is :word(word) {
    unicode.lower(word.trim_chars(punctuation))
  } else {
    "_"
  })

  words.filter(word => not word.is_empty()).join(" ")
}

const punctuation = ascii_set("?:%,")

pub fn slots(group: [Piece]) -> List<Piece> { group.filter(piece => piece is not :word(_)) }

// The words in a slot, with single spaces. Returns none if the slot holds another block.
pub fn Piece.label(self) -> Text? {
  match self {
    :square(text) | :literal(text) => text.words().list().join(" ")
    :round(group) | :list(group) | :variable(group) => {
      var words = List<Text>()
      for piece in group {
        :word(word) = piece else return none
        words.push(word)
      }

      words.join(" ")
    }
    :word(_) | :angle(_) => none
  }
}

// The name in a slot, without the v that stands for a menu's arrow.
pub fn Piece.choice(self) -> Text? {
  label = try @label()
  if self is :literal(_) { label } else { label.trim_suffix(" v") }
}

// Where a value belongs, a marked name's last v is part of the name.
pub fn Piece.is_menu(self) -> Bool {
  self is not :variable(_) | :list(_) and @label() != @choice()
}
