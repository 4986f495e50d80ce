// sprite-check FILE...
import cli
import io
import ./parse { parse }
import ./report

// Finds scripts that never start, waits that never end and races at start-up.
data Options {
  files: Files,  // projects written as scratchblocks text, or - for standard input
}

type Files = List<cli.FileOrDash> where it.size > 0

Options is cli.Cli { files as "FILE" }

table Verdict    | exit_code: u8 {
  nothing_to_fix | 0
  needs_fixing   | 1
  unreadable     | 2
}

fn check_file(file: cli.FileOrDash) -> Verdict {
  name = if file.path() is some(path) { "{path}" } else { "Your project" }
  contents = io.reader_or_stdin(file.path()).read_all() catch e {
    io.print_error("I can't read {e}")
    return :unreadable
  }

  source = contents.utf8() else {
    io.print_error("{name}: This isn't a UTF-8 text file. I need the scripts written out as text.")
    return :unreadable
  }

  project = parse(source) catch bad {
    io.print_error(report.render_bad_line(name, bad))
    return :unreadable
  }

  things = report.things_to_fix(project)
  io.write_stdout("{report.render(name, project, things)}\n")
  if things.is_empty() { :nothing_to_fix } else { :needs_fixing }
}

// Fails only if the reports can't be written.
fn check_files(files: Files) -> u8 {
  var worst: u8 = 0
  for index, file in files {
    if index > 0 { io.write_stdout("\n") }
    worst = max(worst, check_file(file).exit_code)
  }

  worst
}

fn main() -> u8 {
  options = cli.read<Options>("sprite-check") catch e { return cli.report(e) }
  check_files(options.files) catch e {
    if e.reason is :closed { return 141 }  // As other tools do after `| head`.
    io.report(2, "I can't write the report: {e}")
  }
}
