// sprite-check [--skip-spare] FILE...
// sprite-check --show FILE
import cli
import io
import tasks
import ./parse { parse }
import ./refusals { Refusal, render_refusal }
import ./report { Report }
import ./saved { is_scratch_file }
import ./scratch

// Finds scripts that never start, waits that never end and races at start-up.
data Options {
  show: Bool,  // print one Scratch file as text, and don't check it
  skip_spare: Bool,  // skip stacks of blocks whose only fault is having no "when" block on top
  files: Files,  // .sb3 files, their project.json or scratchblocks text, or - for standard input
}
  where not (show and skip_spare), "--show can't be used with --skip-spare",
    not show or files.size == 1, "--show takes just one file"

type Files = List<cli.FileOrDash> where it.size > 0

Options is cli.Cli { files as "FILE" }

table Verdict    | exit_code: u8 {
  nothing_to_fix | 0
  needs_fixing   | 1
  unreadable     | 2
}

fn name_of(file: cli.FileOrDash) -> Text {
  if file.path() is some(path) { "{path}" } else { "Your project" }
}

// Returns none once it has said why it can't.
fn contents_of(file: cli.FileOrDash) -> List<u8>? {
  io.reader_or_stdin(file.path()).read_all() catch e {
    io.print_error("I can't read {e}")
    return none
  }
}

fn refuse(complaint: Str) -> Verdict {
  io.print_error(complaint)
  :unreadable
}

// A small zip can hold a project that would take hours, or all of the memory. One of 20 MB usually
// takes under two seconds and half of this memory.
fn within_limits<R: Copy + Owned>(work: concurrent fn() -> R fails Refusal) -> R fails Refusal {
  limits = tasks.Limits { cpu: :total(10s), memory: 1 << 30 }
  tasks.isolated(limits, f: work) catch tasks.StopReport(stop) {
    fail if stop.reason is :cpu | :memory { Refusal.too_much_work } else { Refusal.stopped }
  }
}

fn check_file(file: cli.FileOrDash, skip_spare: Bool) -> Verdict {
  name = name_of(file)
  contents = contents_of(file) else return :unreadable
  if is_scratch_file(contents) {
    return print_report(within_limits(() => scratch.check(name, contents, skip_spare)) catch e {
      return refuse(render_refusal(name, e))
    })
  }

  source = contents.utf8() else return refuse(
    "{name}: This isn't a UTF-8 text file. I need a Scratch file, or the scripts written out as text."
  )
  project = parse(source) catch bad { return refuse(report.render_bad_line(name, bad)) }
  print_report(Report(name, project, skip_spare))
}

fn print_report(found: Report) -> Verdict {
  io.write_stdout("{found.text}\n")
  if found.has_things { :needs_fixing } else { :nothing_to_fix }
}

fn show_file(file: cli.FileOrDash) -> Verdict {
  name = name_of(file)
  contents = contents_of(file) else return :unreadable
  if not is_scratch_file(contents) {
    return refuse("{name}: This isn't a Scratch file, so there's nothing for --show to write out.")
  }

  io.write_stdout(within_limits(() => scratch.show(contents)) catch e {
    return refuse(render_refusal(name, e))
  })

  :nothing_to_fix
}

// Fails only if the reports can't be written.
fn check_files(files: Files, skip_spare: Bool) -> u8 {
  var worst: u8 = 0
  for index, file in files {
    if index > 0 { io.write_stdout("\n") }
    worst = max(worst, check_file(file, skip_spare).exit_code)
  }

  worst
}

fn main() -> u8 {
  options = cli.read<Options>("sprite-check") catch e { return cli.report(e) }
  (if options.show {
    show_file(options.files[0]).exit_code
  } else {
    check_files(options.files, options.skip_spare)
  }) catch e {
    if e.reason is :closed { return 141 }  // As other tools do after `| head`.
    io.report(2, "I can't write the report: {e}")
  }
}
