import server/scenarios { CommandResult, run_command, write_file }

const hemi: [u8] = embed "../examples/hemi.json"
const maia: [u8] = embed "../examples/maia.txt"
const blocks_in_a_ring: [u8] = embed "../test/blocks_in_a_ring.json"
const my_blocks: [u8] = embed "../test/my_blocks.json"
const odd_name_and_value: [u8] = embed "../test/odd_name_and_value.json"
const one_spare_stack: [u8] = embed "../test/one_spare_stack.json"
const spare_and_unsent: [u8] = embed "../test/spare_and_unsent.json"

const maia_report = """
  maia.txt: I found 1 thing to fix.

  1. A "forever" loop never ends, so the blocks under it never get a turn.
       line 4 (Kiwi): forever
     Because of this:
     - "broadcast [go v]" on line 7 (Kiwi) never runs.
     - The script on line 11 (Tūī) never starts.
     - The wait on line 15 (Tūī) never ends.
     - "move (10) steps" on line 16 (Tūī) never runs.
     Try this: Move those blocks above the loop, or inside it.

  """

fn with_tool(scene: fn()) {
  scenarios.run(main, autostart: false, files: [("good.txt", "when flag clicked\nshow")], () => {
    write_file("maia.txt", maia)
    scene()
  })
}

test "each project gets its report, and the worst sets the exit code" with scenarios {
  with_tool(() => {
    good = "good.txt: Ka pai! I found nothing to fix.\n"
    expect run_command("good.txt") == CommandResult { stdout: good }
    expect run_command("maia.txt good.txt")
      == CommandResult { exit_code: 1, stdout: "{maia_report}\n{good}" }
    expect run_command("lost.txt maia.txt") == CommandResult {
      exit_code: 2,
      stdout: "\n{maia_report}",
      stderr: "I can't read \"lost.txt\": no such file or folder\n",
    }

    expect run_command("-", input: "")
      == CommandResult { stdout: "Your project: There are no scripts here yet.\n" }
    expect run_command("").exit_code == 2
  })
}

test "a project that can't be read isn't judged" with scenarios {
  with_tool(() => {
    complaint = """
      Your project: I can't read line 2, so I haven't checked this project.
           brodcast [go v]
         I don't know this block. Is it like this one? broadcast [go v]

      """
    expect run_command("-", input: "when I receive [go v]\nbrodcast [go v]")
      == CommandResult { exit_code: 2, stderr: complaint }

    zipped: List<u8> = ['P', 'K', 255]
    write_file("a.sb3", zipped)
    expect run_command("a.sb3") == CommandResult {
      exit_code: 2,
      stderr: "a.sb3: This isn't a UTF-8 text file. I need a Scratch file, or the scripts written out as text.\n",
    }
  })
}

test "a loop with no end is refused, and the next project is still checked" with scenarios {
  with_tool(() => {
    write_file("open.txt", "when green flag clicked\nforever\n  move (10) steps\n")
    write_file(
      "slider.txt",
      "variable [speed v] is a slider\n\nwhen green flag clicked\nwait until <(speed) > (5)>\nshow\n",
    )
    complaint = """
      open.txt: I can't read line 2, so I haven't checked this project.
           forever
         It needs an "end" after the blocks that are inside it.

      """
    expect run_command("open.txt slider.txt") == CommandResult {
      exit_code: 2,
      stdout: "\nslider.txt: Ka pai! I found nothing to fix.\n",
      stderr: complaint,
    }
  })
}

test "--show prints one Scratch file, whatever it's called" with scenarios {
  with_tool(() => {
    write_file("hemi.txt", hemi)
    shown = CommandResult { stdout: scratch.show(hemi) }
    expect run_command("--show hemi.txt") == shown
    expect run_command("--show -", input: hemi) == shown
    expect run_command("--show hemi.txt hemi.txt") is CommandResult { exit_code: 2, stdout: "", .. }
    expect run_command("--show maia.txt") == CommandResult {
      exit_code: 2,
      stderr: "maia.txt: This isn't a Scratch file, so there's nothing for --show to write out.\n",
    }
  })
}

test "a refused Scratch file is named, and the others are still checked" with scenarios {
  with_tool(() => {
    write_file("my_blocks.json", my_blocks)
    write_file("odd_name_and_value.json", odd_name_and_value)
    write_file("blocks_in_a_ring.json", blocks_in_a_ring)
    expect run_command("my_blocks.json odd_name_and_value.json") == CommandResult {
      exit_code: 2,
      stdout: "\nodd_name_and_value.json: Ka pai! I found nothing to fix.\n",
      stderr: "my_blocks.json: \"Weka\" uses My Blocks, which I can't check.\n",
    }

    expect run_command(each("blocks_in_a_ring.json", "--show blocks_in_a_ring.json"))
      == CommandResult {
        exit_code: 2,
        stderr: "blocks_in_a_ring.json: This file is damaged: in \"Kea\", blocks link in a ring, or to one block twice.\n",
      }
  })
}

test "--skip-spare covers every file, and the exit code goes by what's left" with scenarios {
  with_tool(() => {
    write_file("bare.txt", "sprite Kea\n\nmove (10) steps\nnext costume\n")
    write_file("neat.txt", "when green flag clicked\nmove (10) steps\n")
    write_file("one_spare_stack.json", one_spare_stack)
    reports = """
      bare.txt: There are no scripts here yet.
      I skipped 1 stack of spare blocks.

      neat.txt: Ka pai! I found nothing to fix.

      one_spare_stack.json: Ka pai! I found nothing to fix.
      I skipped 1 stack of spare blocks.

      """
    expect run_command("--skip-spare bare.txt neat.txt one_spare_stack.json")
      == CommandResult { stdout: reports }
    expect run_command("bare.txt neat.txt one_spare_stack.json maia.txt --skip-spare")
      == CommandResult { exit_code: 1, stdout: "{reports}\n{maia_report}" }
    expect run_command("--skip-spare -", input: spare_and_unsent).exit_code == 1
    expect run_command("--skip-spare -", input: "brodcast [go v]").exit_code == 2
    expect run_command(each("bare.txt", "one_spare_stack.json")).exit_code == 1
  })
}

test "--show refuses --skip-spare" with scenarios {
  with_tool(() => {
    write_file("spare_and_unsent.json", spare_and_unsent)
    expect run_command(
      each(
        "--show --skip-spare spare_and_unsent.json",
        "--skip-spare --show spare_and_unsent.json spare_and_unsent.json",
      )
    )
      == CommandResult {
        exit_code: 2,
        stderr: "sprite-check: --show can't be used with --skip-spare (see --help)\n",
      }
  })
}
