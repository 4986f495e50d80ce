// What the checker knows about a value, and how two such values can compare.
import unicode
import ./messages { Pattern }

pub type Value =
  | exactly(Text)
  | between(low: Int?, high: Int?)  // Any number in this range. A missing end is unlimited.
  | fitting(Pattern)                // A calculation. Except as a message, it counts as anything.
  | anything

pub type Comparison = less | equal | greater

// The comparison that means the same once its two sides are swapped.
pub table mirrored(comparison: Comparison) -> Comparison {
  :less    => :greater
  :equal   => :equal
  :greater => :less
}

// Scratch treats any text that spells a number as that number.
pub fn parse_number(text: Str) -> F64? {
  match text.trim() {
    "Infinity" => F64.infinity()
    "-Infinity" => -F64.infinity()
    else => text.trim().to_float()
  }
}

// Scratch also takes 0x10, 0o20 and 0b10000 for 16, and 1e999 for Infinity.
fn parse_unusual_number(text: Str) -> F64? {
  written = text.trim().lower_ascii()
  radix = match written.bytes {
    ['0', 'x', _, ..] => 16
    ['0', 'o', _, ..] => 8
    ['0', 'b', _, ..] => 2
    else => return written.parse_float() catch e {
      if e is not :too_large { return none }
      if written.starts_with("-") { -F64.infinity() } else { F64.infinity() }
    }
  }

  var number = 0.0
  for digit in written.bytes[2..] {
    number = number * F64(radix) + F64(try digit.to_digit(radix))
  }

  number
}

data Range { low: F64, high: F64 }

// Returns none if the value may be something other than a number.
fn Value.range(self) -> Range? {
  match self {
    :exactly(text) => (parse_number(text) else parse_unusual_number(text)).map(number => Range {
      low: number,
      high: number,
    })
    :between(low, high) => Range {
      low: low.map(end => F64(end)) else -F64.infinity(),
      high: high.map(end => F64(end)) else F64.infinity(),
    }
    :fitting(_) | :anything => none
  }
}

// Where a number is needed, a word counts as 0.
fn Value.range_as_number(self) -> Range {
  if self is :fitting(_) | :anything { return Range { low: -F64.infinity(), high: F64.infinity() } }
  @range() else Range { low: 0.0, high: 0.0 }
}

fn covering(low: F64, high: F64) -> Value { :between(low.floor().to_int(), high.ceil().to_int()) }

// The result of `pick random`, whose ends may come in either order.
pub fn random_between(first: Value, second: Value) -> Value {
  a = first.range_as_number()
  b = second.range_as_number()
  covering(min(a.low, b.low), max(a.high, b.high))
}

// All that matters about the amount in a `change`.
pub data Direction { can_fall: Bool, can_rise: Bool }

pub fn Value.direction(self) -> Direction {
  step = @range_as_number()
  Direction { can_fall: step.low < 0.0, can_rise: step.high > 0.0 }
}

// The ends of the range never move a step at a time, so repeating this soon stops giving new
// values.
pub fn Value.moved(self, direction: Direction) -> Value {
  start = @range_as_number()
  covering(
    if direction.can_fall { -F64.infinity() } else { start.low },
    if direction.can_rise { F64.infinity() } else { start.high },
  )
}

// What this value can become when it's changed by `amount` any number of times.
pub fn Value.changed_by(self, amount: Value) -> Value { @moved(amount.direction()) }

// Whether `repeat` with this count is sure to run its blocks. The count is rounded.
pub fn Value.repeats_at_least_once(self) -> Bool { @range_as_number().low >= 0.5 }

pub fn Value.repeats_endlessly(self) -> Bool { @range_as_number().low == F64.infinity() }

// Whether the test `left comparison right` can come out as `outcome`.
pub fn can_compare(left: Value, comparison: Comparison, right: Value, outcome: Bool) -> Bool {
  // Two numbers that are written out give the right answer, and only that.
  claim if left is :exactly(a)
      and right is :exactly(b)
      and parse_number(a) is some(x)
      and parse_number(b) is some(y)
      and not x.is_nan()
      and not y.is_nan() {
    result
      == (outcome == match comparison {
        :less => x < y
        :equal => x == y
        :greater => x > y
      })
  }

  Comparison.all.any(order => (order == comparison) == outcome and can_order(left, order, right))
}

fn can_order(left: Value, order: Comparison, right: Value) -> Bool {
  if left.range() is some(a) and right.range() is some(b) {
    return match order {
      :less => a.low < b.high
      :equal => a.low <= b.high and b.low <= a.high
      :greater => a.high > b.low
    }
  }

  match (left, right) {
    (:exactly(a), :exactly(b)) => order == text_order(a, b)
    (:fitting(_) | :anything, _) | (_, :fitting(_) | :anything) => true
    else => order != :equal  // A number never equals a word, but may sort on either side of it.
  }
}

fn text_order(left: Str, right: Str) -> Comparison {
  a = unicode.lower(left)
  b = unicode.lower(right)
  if a < b { :less } else if a == b { :equal } else { :greater }
}

// Whether both are numbers, and this range holds all of the other.
pub fn Value.covers(self, other: Value) -> Bool {
  @range() is some(outer)
    and other.range() is some(inner)
    and outer.low <= inner.low
    and inner.high <= outer.high
}
