// What's listed as stuck.
import ./analysis { analyze }
import ./helpers { causes_in, project_of, step_of, symptoms_by_cause }
import ./model { Model }
import ./player { Game }
import ./stuck { find_stuck }

test "a wait for the end of the game isn't endless, even if a variable holds its message" {
  waiter = "broadcast (a) and wait; when I receive [over v]; stop [all v]"
  spinner = "when I receive [spin v]; forever; end"
  expect causes_in("set [a v] to [Over]; {waiter}") == []
  expect causes_in("set [a v] to [spin]; broadcast [over v]; {waiter}; {spinner}")
    == [:endless_loop(7)]
}

test "a wait for a script that waits for the end of the game isn't endless" {
  expect causes_in("""
    broadcast [play v] and wait
    when I receive [play v]; move (10) steps; broadcast [over v] and wait
    when I receive [over v]; stop [all v]
    """)
    == []
}

test "a wait for the end of the game that can't be reached excuses nothing" {
  expect symptoms_by_cause("""
    broadcast [play v] and wait
    when I receive [play v]; forever; end; broadcast [over v] and wait
    when I receive [over v]; stop [all v]
    when stage clicked; broadcast [over v]
    """)
    == [(:endless_loop(3), [:never_ends(1), :never_runs(4)])]
}

test "a script that waits for itself isn't reported, since its other sender may restart it" {
  expect causes_in("broadcast [a v]; when I receive [a v]; broadcast [a v] and wait") == []
}

test "each stuck script, wait and block is listed just once, and nothing else is" {
  set_time_limit(120s)
  for seed in 0..3000 {
    game = Game(seed)
    project = project_of(game.text())
    allowed = Model(game)
    var expected = Set<Symptom>()
    for id, block in project.blocks {
      at = step_of(block)
      is_wait = block.text.contains("until") or block.text.ends_with("and wait")
      if allowed.runs(at) {
        if is_wait and not allowed.ends_wait(at) and not allowed.waits_for_game_over(at) {
          expected.add(:never_ends(id))
        }
      } else if block.text.starts_with("when") {
        expected.add(:never_starts(id))
      } else if block.previous() is some(above) and allowed.runs(step_of(project.blocks[above])) {
        expected.add(:never_runs(id))
      }
    }

    listed = find_stuck(project, analyze(project)).values().flat_map(trouble => trouble.symptoms)
    expect Set.of(listed) == expected
    expect listed.size == expected.size
  }
}
