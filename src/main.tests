// These tests run the real main on a simulated machine, to try its options and how it treats the
// file. The helpers here also serve updates.tests, preamble.tests, copies.tests, slips.tests and
// mistake.tests, which each try one subject in the same way.
import server/scenarios {
  CommandResult, check_all_or_nothing, check_concurrent, read_file, read_file_bytes, run_command,
  write_file,
}
import ./samples { cat_and_dog, lone_cat, stale }

// What becomes of `stale`, and the report on that.
const fresh = cat_and_dog + "1. (3) = CAT\n2. Hound (3) = DOG\n"
const stale_report = """
  2 across (DOG): count changed from (4) to (3)
  1 across (CAT): needs a clue
  1 clue renumbered, 0 references corrected

  """

pub const not_ready = "renumber: the puzzle is not ready, so finish its clues or add --draft\n"

pub fn with_tool(scene: fn()) {
  scenarios.run(main, autostart: false, files: [("in", stale)], scene)
}

// Runs the command twice, since the second run mustn't change anything.
pub fn expect_updated(before: Str, after: Str) {
  write_file("in", before)
  for _ in 0..2 {
    expect run_command("in").exit_code == 0
    expect read_file("in") == after
  }
}

pub fn expect_dry_run(contents: Str, stdout: Str, stderr: Str) {
  write_file("in", contents)
  expect run_command("-n in") == CommandResult { stdout, stderr }
}

// A dry run has to be refused in the same way, and the file has to be left alone.
pub fn expect_refused(contents: [u8], message: Str, options: Str = "") {
  write_file("in", contents)
  expect run_command("{options} {each("in", "-n in")}")
    == CommandResult { exit_code: 1, stderr: "renumber: {message}\n" }
  expect read_file_bytes("in") == contents
}

// The report has to be a dry run's, and the file has to be left alone.
pub fn expect_printed(options: Str, contents: Str, stdout: Str) {
  write_file("in", contents)
  stderr = run_command("-n in").stderr
  expect run_command("{options} {each("in", "-n in")}") == CommandResult { stdout, stderr }
  expect read_file("in") == contents
}

test "the file is updated in place" with scenarios {
  with_tool(() => {
    expect run_command("in") == CommandResult { stderr: stale_report }
    expect read_file("in") == fresh
  })
}

test "a dry run prints the new file and leaves the old one" with scenarios {
  with_tool(() => {
    expect run_command("-n in") == CommandResult { stdout: fresh, stderr: stale_report }
    expect read_file("in") == stale
  })
}

test "a wrong option changes nothing" with scenarios {
  with_tool(() => {
    expect run_command("--dryrun in").exit_code == 2
    expect read_file("in") == stale
  })
}

test "both copies at once, or a draft of neither, is a wrong option" with scenarios {
  (options, message) = each(
    ("--puzzle --solution", "give --puzzle or --solution, not both"),
    ("--puzzle --solution --draft", "give --puzzle or --solution, not both"),
    ("--draft", "--draft needs --puzzle or --solution"),
    ("--draft -n", "--draft needs --puzzle or --solution"),
  )
  contents = each(stale, lone_cat)
  with_tool(() => {
    write_file("in", contents)
    expect run_command("{options} in")
      == CommandResult { exit_code: 2, stderr: "renumber: {message} (see --help)\n" }
    expect read_file("in") == contents
  })
}

test "a missing file isn't created" with scenarios {
  with_tool(() => {
    expect run_command(each("x", "-n x", "--puzzle x", "--solution x"))
      == CommandResult { exit_code: 2, stderr: "renumber: \"x\": no such file or folder\n" }
    expect read_file("x") is none
  })
}

test "whatever fails, the file is the old one or the new one" with scenarios {
  with_tool(() => check_all_or_nothing("in"))
}

test "two runs at once act as if one ran after the other" with scenarios {
  with_tool(() => check_concurrent(each("in", "-n in"), each("in", "-n in")))
}
