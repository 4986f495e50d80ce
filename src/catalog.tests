import ./helpers { filled }
import ./opcodes { forms }

test "each block that can be typed has an opcode" {
  shapes = Set.of(forms.values().map(form => pieces.shape(pieces.split(filled(form)))))
  unmatched = by_shape.keys().filter(shape => not shapes.has(shape))

  // These are other spellings of blocks that have one, and lines that aren't blocks.
  others = ["when ", "turn ", "variable ", "else", "end", "set pen colour"]
  expect unmatched.filter(shape => not others.any(start => shape.starts_with(start)))
    == ["wait _ secs", "say _ for _ secs", "think _ for _ secs", "play sound _"]
}
