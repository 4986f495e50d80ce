import ./expressions { read_condition, read_input }
import ./helpers { filled }
import ./parse { parse }
import ./pieces

test "each block is read as the shape that it has in Scratch" {
  for _, form in forms {
    ending = if form.shape is :around(_) { "\nend" } else { "" }
    if form.shape is :reporter { continue }
    expect (parse(filled(form) + ending).blocks[0].action is :start(_)) == (form.shape is :hat)
  }
}

test "no reporter is taken for a variable or a fixed value" {
  for _, form in forms {
    if form.shape is not :reporter { continue }
    slot = pieces.split(filled(form))[0]
    expect read_input(slot) is :given(:anything | :fitting(_))
    expect (read_condition(slot) is not none) == form.template.starts_with("<")
  }
}
