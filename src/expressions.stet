// What the slots of a block mean: the values that it's given, and the tests that it makes.
import ./pieces { Piece }
import ./values { Comparison, Value }
import ./variables

pub type Input = given(Value) | variable(Text)

// If just one side is a variable, it's the left.
pub data Test { left: Input, comparison: Comparison, right: Input }

pub fn Test.variables(self) -> List<Text> {
  [@left, @right].filter_map(side => if side is :variable(key) { key } else { none })
}

pub type Condition =
  | compare(Test)
  | both(Condition, Condition)
  | either(Condition, Condition)
  | opposite(Condition)
  | sensed  // It depends on the player or the stage, so it can be true or false.
  | empty   // Nothing was put in the slot, which counts as false.

pub const sensors: List<Text> = [
  "x position", "y position", "direction", "size", "volume", "tempo", "answer", "mouse x",
  "mouse y", "loudness", "timer", "days since 2000", "username", "language", "costume number",
  "costume name", "backdrop number", "backdrop name", "costume #", "backdrop #",
]

const sensed_shapes: List<Text> = [
  "touching _",
  "touching color _",
  "touching colour _",
  "color _ is touching _",
  "colour _ is touching _",
  "key _ pressed",
  "mouse down",
  "loud",
  "online",
  "_ contains _",
]

// These are the only round blocks that Scratch lets a test's slot hold.
const list_item_shapes: List<Text> = ["item _ of _", "item # of _ in _"]

pub fn read_input(slot: Piece) -> Input {
  if slot.is_menu() and slot.choice() is some(name) { return :given(:exactly(name)) }
  match slot {
    :square(text) | :literal(text) => :given(:exactly(text))
    :round(group) | :variable(group) => if slot.label() is some(label) {
      read_label(label, is_marked: slot is :variable(_))
    } else {
      :given(calculated(group))
    }
    :list(_) | :angle(_) | :word(_) => :given(:anything)
  }
}

fn read_label(label: Str, is_marked: Bool) -> Input {
  if variables.short_name(label).starts_with("☁") { return :given(:anything) }
  if is_marked { return :variable(label) }
  if label.is_empty() or values.parse_number(label) is not none { return :given(:exactly(label)) }

  if sensors.has(label) or is_bare_calculation(label) {
    :given(:anything)
  } else {
    :variable(label)
  }
}

// (score + 1) lacks its inner brackets, but it would be wrong to take it for a variable's name.
fn is_bare_calculation(label: Str) -> Bool {
  ["+", " - ", "*", "/", "<", ">", " mod ", "pick random "].any(sign => label.contains(sign))
}

fn calculated(group: [Piece]) -> Value {
  if pieces.shape(group) != "pick random _ to _" { return :anything }
  match pieces.slots(group).map(slot => read_input(slot)) {
    [:given(first), :given(second)] => values.random_between(first, second)
    else => :fitting(:number)
  }
}

// A `join` is followed only where it's written in the broadcast itself.
pub fn read_message(slot: Piece) -> Input {
  if joined_slots(slot) is none { return read_input(slot) }
  var written: List<Text> = [""]
  add_written(edit written, slot)
  :given(:fitting(:joined(written)))
}

fn joined_slots(slot: Piece) -> List<Piece>? {
  :round(group) = slot else return none
  slots = pieces.slots(group)
  if pieces.shape(group) == "join _ _" and slots.size == 2 { slots } else { none }
}

// Written words go on the end of the last text, and any other part begins a new one.
fn add_written(edit written: List<Text>, slot: Piece) {
  if joined_slots(slot) is some(slots) {
    for inner in slots { add_written(edit written, inner) }
  } else if read_input(slot) is :given(:exactly(words)) {
    written[written.size - 1] += words
  } else {
    written.push("")
  }
}

// Returns none if the slot doesn't hold a test.
pub fn read_condition(slot: Piece) -> Condition? {
  :angle(group) = slot else return none
  shape = pieces.shape(group)
  match (shape, pieces.slots(group)) {
    ("", []) => :empty
    ("_", [:round(inner)]) if list_item_shapes.has(pieces.shape(inner)) => :sensed
    ("_", [inner]) => read_condition(inner)
    ("not _", [inner]) => :opposite(try read_condition(inner))
    ("_ and _", [a, b]) => :both(try read_condition(a), try read_condition(b))
    ("_ or _", [a, b]) => :either(try read_condition(a), try read_condition(b))
    ("_ < _", [a, b]) => :compare(read_test(a, :less, b))
    ("_ = _", [a, b]) => :compare(read_test(a, :equal, b))
    ("_ > _", [a, b]) => :compare(read_test(a, :greater, b))
    else => if sensed_shapes.has(shape) { :sensed } else { none }
  }
}

fn read_test(first: Piece, comparison: Comparison, second: Piece) -> Test {
  left = read_input(first)
  right = read_input(second)
  if left is :given(_) and right is :variable(_) {
    return Test { left: right, comparison: values.mirrored(comparison), right: left }
  }

  Test { left, comparison, right }
}

// What has to be true for a `repeat` to run its blocks.
pub fn is_positive(count: Input) -> Condition {
  :compare(Test { left: count, comparison: :greater, right: :given(:exactly("0")) })
}

// The variables in these slots, including those inside calculations.
pub fn variables_in(slots: [Piece]) -> List<Text> {
  var names = List<Text>()
  for slot in slots {
    if read_input(slot) is :variable(name) {
      names.push(name)
    } else if slot is :round(group) | :angle(group) {
      names += variables_in(group)
    }
  }

  names
}
