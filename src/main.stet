// The command, which is the only code that touches a file.
import cli
import io
import ./editions { Edition }
import ./mistake { Mistake }
import ./outcome { Outcome }
import ./printing

// Renumbers the clues in a crossword's file to match its grid.
data Options {
  file: cli.File,
  dry_run: Bool,   // print the new file, and leave the old one as it is
  puzzle: Bool,    // print the puzzle for the solver, and leave the file as it is
  solution: Bool,  // print the solution with its notes, and leave the file as it is
  draft: Bool,     // print the puzzle or the solution even if it's unfinished
}

Options is cli.Cli { file as "FILE", dry_run as "-n --dry-run" }

data Unfinished { report: Text }

// Returns the report.
fn update_file(path: Path) -> Text {
  var report = ""
  io.update(path, contents => {
    outcome = Outcome(contents else fail io.error(path, :missing))
    report = outcome.report()
    outcome.file_text().into_bytes()
  })

  report
}

// Returns the report.
fn print_file(path: Path) -> Text {
  outcome = Outcome(io.read(path))
  io.write_stdout(outcome.file_text())
  outcome.report()
}

// Returns the report.
fn print_copy(path: Path, edition: Edition, allows_draft: Bool) -> Text {
  proved require edition != :file

  claim before io.write_stdout(_) { allows_draft or printing.is_unfinished returned false }

  outcome = Outcome(io.read(path))
  report = outcome.report()
  if printing.is_unfinished(outcome.layout) and not allows_draft { fail Unfinished { report } }

  io.write_stdout(outcome.copy_text(edition))
  report
}

// With these rules in a `where` on Options, `stet needs` can't tell that only FILE is touched.
fn Options.check(self) {
  if @puzzle and @solution {
    fail cli.invalid("renumber", "give --puzzle or --solution, not both")
  }

  if @draft and not (@puzzle or @solution) {
    fail cli.invalid("renumber", "--draft needs --puzzle or --solution")
  }
}

fn run(options: Options) {
  claim if options.dry_run or options.puzzle or options.solution or options.draft {
    update_file never called
  }

  claim never uses files except [files.read, update_file]

  options.check()
  path = options.file.path()
  report = if options.puzzle or options.solution {
    print_copy(path, if options.puzzle { :puzzle } else { :solution }, options.draft)
  } else if options.dry_run {
    print_file(path)
  } else {
    update_file(path)
  }

  io.print_error(report)
}

fn main() -> u8 {
  claim never uses files except [run]

  options = cli.read<Options>("renumber") catch e { return cli.report(e) }
  run(options) catch e {
    match e {
      cli.Error(reason) => return cli.report(reason)
      Mistake(mistake) => {
        io.print_error("renumber: line {mistake.line}: {mistake.problem.message()}")
        return 1
      }
      Unfinished(unfinished) => {
        io.print_error(unfinished.report)
        return io.report(3, "renumber: the puzzle is not ready, so finish its clues or add --draft")
      }
      io.Error(reason) => return io.report(2, "renumber: {reason}")
    }
  }

  0
}
