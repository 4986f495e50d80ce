// Writes names and values so that they're read back as they were meant.
import printf
import unicode
import ./expressions { read_input, sensors }
import ./parse
import ./pieces
import ./values

// What's left of a text once it has been printed safely and read. Returns none if it would take
// more than one line.
pub fn plain_text(text: Str) -> Text? {
  if text.chars.any(c => c == '\n' or parse.is_line_break(c)) { return none }
  printf.replace_control_chars(parse.with_plain_spaces(unicode.nfc(text)))
}

// A name also has single spaces, and none at its ends.
pub fn plain_name(name: Str) -> Text? { single_spaced(try plain_text(name)) }

fn single_spaced(text: Str) -> Text { text.words().list().join(" ") }

// The rest of these take plain texts and names.
pub fn value(text: Str) -> Text {
  if values.parse_number(text) is not none and text == text.trim() { return "({text})" }
  written = escaped(text, "\\]")
  if single_spaced(text).ends_with(" v") and written.cut_last('v') is (before, some(after)) {
    return "[{before}\\v{after}]"
  }

  "[{written}]"
}

pub fn menu(name: Str) -> Text {
  if name.is_empty() { "[]" } else { "[{escaped(name, "\\]")} v]" }
}

pub fn list(name: Str) -> Text { "({as_words(name)} :: list)" }

// It's marked only if it might be taken for something else. Returns none if even that isn't enough.
pub fn variable(name: Str) -> Text? {
  unmarked = "({as_words(name)})"
  if name.starts_with("☁") { return unmarked }
  if not sensors.has(name.lower_ascii()) and reads_as(unmarked, name) { return unmarked }
  marked = "({as_words(name)} :: variables)"
  if reads_as(marked, name) { marked } else { none }
}

fn reads_as(written: Str, name: Str) -> Bool {
  group = pieces.split(written) catch _ { return false }
  group is [slot] and read_input(slot) == :variable(name)
}

// A name with :: or // is made into one word, so that no part of it begins a color or a comment.
fn as_words(name: Str) -> Text {
  escaped(name, if name.contains("::") or name.contains("//") { "\\()[]<>:/ " } else { "\\()[]<>" })
}

fn escaped(text: Str, special: Str) -> Text {
  var written = ""
  for c in text.chars {
    if special.chars.any(sign => sign == c) { written.push('\\') }
    written.push_char(c)
  }

  written
}

// Returns none if no heading gives this name. A last colon is doubled, since one is dropped.
pub fn heading(sprite: Str) -> Text? {
  line = if sprite.ends_with(":") { "sprite {sprite}:" } else { "sprite {sprite}" }
  if parse.heading(line) == :sprite(sprite) { line } else { none }
}
