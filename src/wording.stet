// Small phrases for explanations.
import ./expressions { Input }
import ./project { Block }
import ./values { Comparison, Value }
import ./variables { full_name }

pub fn quoted(name: Str) -> Text { "\"{name}\"" }

pub fn quoted_variable(key: Str) -> Text { quoted(full_name(key)) }

// Joins items as in "a, b or c".
pub fn listed(items: [Text], conjunction: Str) -> Text {
  if items.size <= 1 { return items.join("") }
  "{items[..items.size - 1].join(", ")} {conjunction} {items[items.size - 1]}"
}

pub fn location(block: Block) -> Text {
  if block.sprite is some(sprite) { "line {block.line} ({sprite})" } else { "line {block.line}" }
}

pub fn describe_value(value: Value) -> Text {
  match value {
    :exactly(text) => if values.parse_number(text) is none { quoted(text) } else { text.trim() }
    :between(some(low), some(high)) => if low == high {
      "{low}"
    } else {
      "a number from {low} to {high}"
    }
    :between(some(low), none) => "a number from {low} up"
    :between(none, some(high)) => "a number from {high} down"
    :between(none, none) => "a number"
    :fitting(_) | :anything => "anything"
  }
}

// Leaves out a value that one of the ranges already covers.
pub fn describe_values(possible: [Value]) -> Text {
  ranges = possible.filter(value => value is :between(_, _))
  widest = possible.filter(value => not ranges.any(range => range != value and range.covers(value)))
  listed(Set.of(widest.map(value => describe_value(value))).keys(), "or")
}

pub fn describe_input(input: Input) -> Text {
  match input {
    :given(value) => describe_value(value)
    :variable(name) => "the value of {quoted_variable(name)}"
  }
}

pub table to_be(comparison: Comparison, is_true: Bool) -> Str {
  :equal   | true  => "to be"
  :equal   | false => "to be something other than"
  :less    | true  => "to be less than"
  :less    | false => "to be at least"
  :greater | true  => "to be more than"
  :greater | false => "to be at most"
}

expect describe_values([:exactly("0"), :exactly("up"), :exactly("2")]) == `0, "up" or 2`

expect describe_values([:exactly("-1"), :exactly("3"), :between(3, none), :between(0, none)])
  == "-1 or a number from 0 up"
