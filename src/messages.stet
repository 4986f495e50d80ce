// Which messages are the same, and which ones a calculation can spell.
import unicode

// Two messages are the same if their keys are.
pub fn message_key(message: Str) -> Text { unicode.name_key(message.words().list().join(" ")) }

// All that's known of a message that's sent.
pub type Pattern =
  | named(key: Text)
  | number
  | joined(written: List<Text>)  // Between each of these and the next comes anything, or nothing.
  | unknown

pub fn Pattern.fits(self, key: Str) -> Bool {
  match self {
    :named(own) => own == key
    :number => spells_number(key)
    :joined(written) => fits_join(written, key)
    :unknown => true
  }
}

fn spells_number(key: Str) -> Bool {
  key.to_float() is not none or key is "infinity" | "-infinity"
}

// A key has no spaces at its ends, and one where the message had several. So here it gets one at
// each end, and two neighboring parts can share a space.
fn fits_join(written: [Text], key: Str) -> Bool {
  [first, .., last] = written else return message_key(written.join("")) == key
  whole = " {key} "
  start = spaced_key(" {first}")
  if not whole.starts_with(start) { return false }

  var at = start.trim_end().size
  for words in written[1..written.size - 1] {
    middle = spaced_key(words)
    gap = whole[at..].find_bytes(middle) else return false
    at += gap + middle.trim_end().size
  }

  whole[at..].ends_with(spaced_key("{last} "))
}

// The key for a part of a message, which keeps one space at each end that has any.
fn spaced_key(words: Str) -> Text {
  var key = message_key(words)
  if words.starts_with(" ") { key = " {key}" }
  if words.ends_with(" ") and not key.ends_with(" ") { key += " " }
  key
}
