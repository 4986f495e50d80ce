import ./analysis { analyze }
import ./helpers { analyze_after_flag, project_of }

// Where the block `show` stands in the opening of a green flag script.
fn context_of_show(text: Str) -> Context? {
  (project, analysis) = analyze_after_flag(text)
  opening = Startup(project, analysis).openings[Start { script: 0 }]
  opening.first_where(step => project.blocks[step.block].text == "show")?.context
}

test "an opening lasts until the script is sure to pause" {
  expect context_of_show("broadcast [a v]; if <mouse down?> then; wait (1) secs; end; show")
    == :always
  expect context_of_show("if <mouse down?> then; else; show; end") == :in_branch
  expect context_of_show("forever; if <mouse down?> then; hide; else; hide; end; show; end")
    == :in_loop
  expect context_of_show(
    each(
      "wait (1) secs; show",
      "broadcast [a v] and wait; show",
      "repeat (2); end; show",
      "if <> then; show; end",
      "forever; if <mouse down?> then; show; end; end",
      "if <mouse down?> then; wait (1) secs; else; wait (2) secs; end; show",
    )
  ) is none
}

test "a script comes after its only sender, but not after one of two" {
  project = project_of("""
    when flag clicked; broadcast [a v]; broadcast [b v]
    when flag clicked; broadcast [b v]
    when I receive [a v]
    when I receive [b v]
    """)
  analysis = analyze(project)
  var launches = List<Launch>()
  Startup(project, analysis).each_launch(project, found => launches.push(found))
  expect launches.map(found => found.starts.map(start => start.script)) == [[0, 3, 5, 6], [5], [6]]
  flag = launches[0]
  expect flag.can_swap(0, 3) and flag.can_swap(3, 5) and flag.can_swap(0, 6)
  expect not flag.can_swap(0, 5) and not flag.can_swap(5, 0) and not flag.can_swap(0, 0)
}
