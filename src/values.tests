fn is_surely(left: Value, comparison: Comparison, right: Value) -> Bool {
  can_compare(left, comparison, right, true) and not can_compare(left, comparison, right, false)
}

test "numbers compare as numbers, and words ignore case" {
  expect is_surely(:exactly("9"), :less, :exactly("10"))
  expect is_surely(:exactly("1.0"), :equal, :exactly(" 1"))
  expect is_surely(:exactly("Infinity"), :greater, :exactly("1e300"))
  expect is_surely(:exactly("TŪĪ"), :equal, :exactly("tūī"))
  expect is_surely(:exactly(""), :less, :exactly("0"))
}

test "a counter only goes the way that it's changed" {
  rising = Value.exactly("3").changed_by(:exactly("1"))
  expect rising == :between(3, none)
  expect is_surely(rising, :greater, :exactly("2.5"))
  expect not can_compare(rising, :equal, :exactly("ten"), true)
  expect rising.changed_by(:exactly("7")) == rising
  expect rising.changed_by(:exactly("-1")) == :between(none, none)
  expect Value.exactly("kiwi").changed_by(:exactly("-1")) == :between(none, 0)
  expect Value.exactly("1e300").changed_by(:exactly("1")) == :between(none, none)
}

test "a counter may sort on either side of a word" {
  expect can_compare(:between(0, none), :greater, :exactly(""), true)
  expect can_compare(:between(0, none), :less, :exactly("kiwi"), true)
}

expect random_between(:exactly("6"), :exactly("1.5")) == :between(1, 6)
expect random_between(:exactly("1"), :anything) == :between(none, none)
expect Value.exactly("0.5").repeats_at_least_once()
expect not Value.between(0, 9).repeats_at_least_once()

test "a counter covers each number that it really reaches" (
  start: i8,
  step: i8,
  times: u8,
  other: i8,
) {
  counter = Value.exactly("{F64(start) / 4.0}").changed_by(:exactly("{F64(step) / 4.0}"))
  real = Int(start) + Int(step) * Int(times)
  order: Comparison = if real < other { :less } else if real == other { :equal } else { :greater }
  for comparison in Comparison.all {
    expect can_compare(counter, comparison, :exactly("{F64(other) / 4.0}"), comparison == order)
    expect can_compare(
      :exactly("{F64(other) / 4.0}"),
      mirrored(comparison),
      counter,
      comparison == order,
    )
  }
}

test "each way that Scratch spells a number compares as that number" {
  expect is_surely(:exactly(each("0x10", " 0X10", "0o20", "0b10000")), :equal, :exactly("16"))
  expect is_surely(:exactly("-1e999"), :equal, :exactly("-Infinity"))
  expect not can_compare(:exactly(each("0x", "0b2", "-0x0")), :equal, :between(none, none), true)
}
