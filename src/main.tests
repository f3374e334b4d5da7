// These tests run the real main on a simulated machine.
import server/scenarios {
  CommandResult, check_all_or_nothing, check_concurrent, read_file, read_file_bytes, run_command,
  write_file,
}
import ./samples { stale, cat_and_dog, lone_cat, pets_after, pets_before, pets_grid }

// What becomes of `stale`, and the report on that.
const fresh = cat_and_dog + "1. (3) = CAT\n2. Hound (3) = DOG\n"
const stale_report = """
  2 across (DOG): count changed from (4) to (3)
  1 across (CAT): needs a clue
  1 clue renumbered, 0 references corrected

  """

pub const not_ready = "renumber: the puzzle is not ready, so finish its clues or add --draft\n"

pub fn with_tool(scene: fn()) {
  scenarios.run(main, autostart: false, files: [("in", stale)], scene)
}

// Runs the command twice, since the second run mustn't change anything.
pub fn expect_updated(before: Str, after: Str) {
  write_file("in", before)
  for _ in 0..2 {
    expect run_command("in").exit_code == 0
    expect read_file("in") == after
  }
}

// A dry run has to be refused in the same way, and the file has to be left alone.
pub fn expect_refused(contents: [u8], message: Str, options: Str = "") {
  write_file("in", contents)
  expect run_command("{options} {each("in", "-n in")}")
    == CommandResult { exit_code: 1, stderr: "renumber: {message}\n" }
  expect read_file_bytes("in") == contents
}

// The report has to be a dry run's, and the file has to be left alone.
pub fn expect_printed(options: Str, contents: Str, stdout: Str) {
  write_file("in", contents)
  stderr = run_command("-n in").stderr
  expect run_command("{options} {each("in", "-n in")}") == CommandResult { stdout, stderr }
  expect read_file("in") == contents
}

test "the file is updated in place" with scenarios {
  with_tool(() => {
    expect run_command("in") == CommandResult { stderr: stale_report }
    expect read_file("in") == fresh
  })
}

test "a dry run prints the new file and leaves the old one" with scenarios {
  with_tool(() => {
    expect run_command("-n in") == CommandResult { stdout: fresh, stderr: stale_report }
    expect read_file("in") == stale
  })
}

test "a wrong option changes nothing" with scenarios {
  with_tool(() => {
    expect run_command("--dryrun in").exit_code == 2
    expect read_file("in") == stale
  })
}

test "a missing file isn't created" with scenarios {
  with_tool(() => {
    expect run_command(each("x", "-n x", "--puzzle x", "--solution x"))
      == CommandResult { exit_code: 2, stderr: "renumber: \"x\": no such file or folder\n" }
    expect read_file("x") is none
  })
}

test "whatever fails, the file is the old one or the new one" with scenarios {
  with_tool(() => check_all_or_nothing("in"))
}

test "two runs at once act as if one ran after the other" with scenarios {
  with_tool(() => check_concurrent(each("in", "-n in"), each("in", "-n in")))
}

test "the README's example" with scenarios {
  start = "Pets, by Ada\n" + pets_grid
  with_tool(() => {
    write_file("pets.txt", start + pets_before)
    expect run_command("pets.txt").exit_code == 0
    expect read_file("pets.txt") == start + pets_after
  })
}

// The report is made too, as in a real run, to show that odd input can't make it panic.
fn updated(contents: [u8]) -> Text {
  outcome = Outcome(contents)
  _ = outcome.report()
  outcome.file_text()
}

test "a damaged file is refused, or else settles after one run" (position: u16, new_byte: u8?) {
  var input = ("Pets, by Ada\n" + pets_grid + each(pets_before, pets_after)).into_bytes()
  index = Int(position) % input.size
  if new_byte is some(byte) { input[index] = byte } else { input.truncate(index) }

  once = updated(input) catch _ { return }
  expect updated(once) == once
}

test "a stray CR doesn't change the top, or unsettle the file" {
  (top, once) = ("Prize\nGrid:\nCAT\n", "\nAcross:\n1. Pet (3) = CAT // a\n")
  expect updated("{top}Across:\n1. Pet = CAT // a{each("\r", "\r\n")}") == top + once
}

table Ending | text: Str {
  lf         | "\n"
  cr_lf      | "\r\n"
  cr_cr_lf   | "\r\r\n"
}

test "however its lines end, the top is kept and the file settles" (ends: [Ending; 5]) {
  top = "Prize{ends[0].text}Grid:{ends[1].text}CAT"
  lists = each("", "{ends[2].text}Across:{ends[3].text}1. Pet = CAT // a")
  once = updated(top + lists + ends[4].text.trim_suffix(each("", "\n")))
  expect once.starts_with(top) and updated(once) == once
}

test "a reference in a note follows its answer" with scenarios {
  with_tool(
    () => expect_updated(
      cat_and_dog + "1. Hound (3) = DOG // pairs with \{2}\n2. Pet (3) = CAT\n",
      cat_and_dog + "1. Pet (3) = CAT\n2. Hound (3) = DOG // pairs with \{1}\n",
    )
  )
}

test "notes are corrected in every list and on blanks, and keep their other braces" with scenarios {
  top = "Grid:\nCAT\nO##\nW##\n\n"
  before = """
    Across:
    4. Pet (3) = CAT // \{s}CAT, not \{cow}; see \{7} and \{5d} :-}

    Down:
    5. (3) = COW // after \{CAT}
    7. Hound (3) = DOG // chases \{4}

    """
  after = """
    Across:
    1. Pet (3) = CAT // \{s}CAT, not \{cow}; see \{DOG} and \{1 down} :-}

    Down:
    1. (3) = COW // after \{1 across}

    Shelf:
    ?. Hound (3) = DOG // chases \{1 across}

    """
  with_tool(() => expect_updated(top + before, top + after))
}

const red_and_setter = "Grid:\nRED#SETTER\n\nAcross:\n"

test "a new linked blank replaces the blanks for its words" with scenarios {
  before = red_and_setter + "1. (3) = RED\n2. (6) = SETTER\n?. = RED SETTER\n"
  with_tool(() => expect_updated(before, red_and_setter + "1, 2. (3,6) = RED SETTER\n2. See 1\n"))
}

test "a new blank gives way to a written clue, and she's told" with scenarios {
  lines = "1. Embarrassed (3) = RED\n2. (6) = SETTER\n"
  with_tool(() => {
    write_file("in", red_and_setter + "?. = RED SETTER\n" + lines)
    expect run_command("-n in") == CommandResult {
      stdout: red_and_setter + lines,
      stderr: """
        RED SETTER: dropped, since no place was found for this new blank
        2 across (SETTER): needs a clue
        0 clues renumbered, 0 references corrected

        """,
    }
  })
}

test "both copies at once, or a draft of neither, is a wrong option" with scenarios {
  (options, message) = each(
    ("--puzzle --solution", "give --puzzle or --solution, not both"),
    ("--puzzle --solution --draft", "give --puzzle or --solution, not both"),
    ("--draft", "--draft needs --puzzle or --solution"),
    ("--draft -n", "--draft needs --puzzle or --solution"),
  )
  contents = each(stale, lone_cat)
  with_tool(() => {
    write_file("in", contents)
    expect run_command("{options} in")
      == CommandResult { exit_code: 2, stderr: "renumber: {message} (see --help)\n" }
    expect read_file("in") == contents
  })
}

test "a sharp s matches the grid in either case" with scenarios {
  (squares, spelling) = each(("STRAẞE", "Straße"), ("Straße", "STRAẞE"))
  contents = "Grid:\n{squares}\n\nAcross:\n1. Weg (6) = {spelling}\n"
  with_tool(() => expect_updated(contents, contents))
}

test "an accent with no character of its own is kept, and isn't counted" with scenarios {
  top = "Grid:\nOYO#STRAẞE#SPINALTAP\n\nAcross:\n"
  (band, empire) = ("Spin\u{308}al Tap", "\u{1ecc}\u{300}y\u{1ecd}\u{301}")
  with_tool(
    () => expect_updated(
      "{top}1. Weg (6) = Straße\n2. Band (9) = {band}\n3. Empire = {empire}\n",
      "{top}1. Empire (3) = {empire}\n2. Weg (6) = Straße\n3. Band (6,3) = {band}\n",
    )
  )
}

test "such an accent in the grid stays in its letter's square" with scenarios {
  top = "Grid:\nTAP#SPIN\u{308}\n\nAcross:\n"
  solution = """
    DRAFT

    +---+---+---+---+---+---+---+---+
    |1  |   |   |###|2  |   |   |   |
    | T | A | P |###| S | P | I | N\u{308} |
    +---+---+---+---+---+---+---+---+

    Across
    1. TAP
    2. SPIN\u{308}

    """
  with_tool(() => {
    expect_updated(top, "{top}1. (3) = TAP\n2. (4) = SPIN\u{308}\n")
    expect_printed("--solution --draft", top, solution)
  })
}
