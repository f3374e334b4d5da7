// Runs the command on files with slips that it points out. proofreading.tests generates many more.
import server/scenarios { CommandResult, run_command, write_file }
import ./main { with_tool }
import ./samples { cat_and_dog, shelved_dog }

test "slashes that the solver would see are printed, and pointed out" with scenarios {
  preamble = "Pets // No. 3 :-}\n  // was \{DOG}, a \{kind} of pet\nStart at \{CAT}.\n"
  stdout = """
    Pets // No. 3 :-}
    Start at 1.

    +---+---+---+
    |1  |   |   |
    |   |   |   |
    +---+---+---+

    Across
    1. Pet (3)

    """
  stderr = """
    line 1: what follows "//" looks like a note, but the puzzle prints it
    0 clues renumbered, 1 reference corrected

    """
  with_tool(() => {
    write_file("in", "{preamble}Grid:\nCAT\n\nAcross:\n1. Pet (3) = CAT // \{s}CAT\n{shelved_dog}")
    expect run_command("--puzzle in") == CommandResult { stdout, stderr }
  })
}

test "a direction outside the braces is left as it is, and pointed out" with scenarios {
  start = "Grid:\nC#DOG\nA####\nT####\n\nAcross:\n"
  stdout = "{start}2. Chaser of \{1} across (3) = DOG\n\nDown:\n1. Pet (3) = CAT\n"
  stderr = """
    2 across (DOG): "across" is outside the braces of \{1}, so it isn't kept up to date
    2 clues renumbered, 1 reference corrected

    """
  with_tool(() => {
    write_file("in", "{start}2. Pet (3) = CAT\n1. Chaser of \{2} across (3) = DOG\n")
    expect run_command("-n in") == CommandResult { stdout, stderr }
    expect run_command("--puzzle in").exit_code == 0
  })
}

test "the solution points out a direction in a note above the grid" with scenarios {
  lists = "Across:\n1. Turn (4) = spin // S + PIN\n2. Knock (3) = TAP\n"
  stdout = """
    // start at 2 down

    +---+---+---+---+---+---+---+---+
    |1  |   |   |###|2  |   |   |   |
    | T | A | P |###| S | P | I | N\u{308} |
    +---+---+---+---+---+---+---+---+

    Across
    1. TAP
    2. spin: S + PIN

    """
  stderr = """
    line 1: "down" is outside the braces of \{2}, so it isn't kept up to date
    2 clues renumbered, 1 reference corrected

    """
  with_tool(() => {
    write_file("in", "// start at \{1} down\nGrid:\nTAP#SPIN\u{308}\n\n{lists}")
    expect run_command("--solution in") == CommandResult { stdout, stderr }
  })
}

test "brackets that look like a count are kept as wording, and pointed out" with scenarios {
  (brackets, quoted) = each(
    ("(4 letters)", "(4 letters)"),
    ("(4).", "(4)"),
    ("(3/6)", "(3/6)"),
    ("(9) (two words)", "(9)"),
  )
  stdout = """
    +---+---+---+---+---+---+---+
    |1  |   |   |###|2  |   |   |
    |   |   |   |###|   |   |   |
    +---+---+---+---+---+---+---+

    Across
    1. Pet {brackets} (3)
    2. Hound (1984) (3)

    """
  stderr = """
    1 across (CAT): {quoted} looks like a count, but is kept as wording
    0 clues renumbered, 0 references corrected

    """
  with_tool(() => {
    write_file("in", "{cat_and_dog}1. Pet {brackets} = CAT\n2. Hound (1984) (3) = DOG\n")
    expect run_command("--puzzle in") == CommandResult { stdout, stderr }
  })
}
