// Runs the command with --puzzle and --solution.
import server/scenarios { CommandResult, read_file, run_command, write_file }
import ./main { expect_printed, not_ready, with_tool }
import ./samples { pets_before, pets_draft, pets_grid }

const pets_preamble = "Pets, by Ada\n  // theme: RED SETTER\nOne answer is a kind of dog.\n"

const finished_pets = pets_preamble + pets_grid + """
  Across:
  1. Pet chased by \{2} (4) = CAT //  \{s}CAT, pairs with \{3}; was \{1 down}
  3. Little one of 2 or so (3) = TOT //

  Down:
  1. Big beast, unlike \{MOUSE} (8) = ELEPHANT // too easy?
  2. Embarrassed compiler's dog (9) = Red Setter // RED + SETTER, see \{SAC}

  Shelf:
  ?. Pouch for \{3}, we hear (3) = SAC

  """

test "the puzzle is printed for the solver" with scenarios {
  expected = """
    Pets, by Ada
    One answer is a kind of dog.

    +---+---+---+---+---+---+
    |1  |   |2  |   |   |3  |
    |   |   |   |   |   |   |
    +---+---+---+---+---+---+
    |   |###|   |###|###|   |
    |   |###|   |###|###|   |
    +---+---+---+---+---+---+
    |4  |   |   |###|###|   |
    |   |   |   |###|###|   |
    +---+---+---+---+---+---+

    Across
    1. See 3
    4. Pet chased by 3, 1 across (3)

    Down
    1. Pouch for 2, we hear (3)
    2. Little one of 2 or so (3)
    3, 1 across. Embarrassed compiler's dog (3,6)

    """
  with_tool(() => {
    expect_printed(each("--puzzle", "--puzzle --draft"), finished_pets, expected)
    expect_printed(
      "--puzzle --draft",
      finished_pets.replace("kind", "\{kind}"),
      "DRAFT\n\n" + expected.replace("kind", "[?]"),
    )
  })
}

test "the solution is printed with its notes" with scenarios {
  expected = """
    Pets, by Ada
      // theme: RED SETTER
    One answer is a kind of dog.

    +---+---+---+---+---+---+
    |1  |   |2  |   |   |3  |
    | S | E | T | T | E | R |
    +---+---+---+---+---+---+
    |   |###|   |###|###|   |
    | A |###| O |###|###| E |
    +---+---+---+---+---+---+
    |4  |   |   |###|###|   |
    | C | A | T |###|###| D |
    +---+---+---+---+---+---+

    Across
    1. See 3
    4. CAT: \{s}CAT, pairs with 2; was \{ELEPHANT}

    Down
    1. SAC
    2. TOT
    3, 1 across. Red Setter: RED + SETTER, see 1 down

    """
  with_tool(() => {
    expect_printed(each("--solution", "--solution --draft"), finished_pets, expected)
    expect_printed(
      "--solution --draft",
      finished_pets.replace("kind", "\{kind}"),
      "DRAFT\n\n" + expected.replace("kind", "\{kind}"),
    )
  })
}

test "a copy of a file from Windows has plain lines" with scenarios {
  start = "\u{feff}\r\nTiny\r\n\r\nby Ada\r\nGrid:\r\nc a f é # x\r\n\r\n"
  lists = "Across:\r\n?. Face about for a snack bar = café // anagram\r\n"
  expected = """
    Tiny

    by Ada

    +---+---+---+---+---+---+
    |1  |   |   |   |###|   |
    | c | a | f | é |###| x |
    +---+---+---+---+---+---+

    Across
    1. café: anagram

    """
  with_tool(() => expect_printed("--solution --draft", start + lists, expected))
}

test "a draft hides what's unfinished" with scenarios {
  contents = "// ask about TOT\n" + pets_grid + pets_before
  with_tool(() => expect_printed("--puzzle --draft", contents, "DRAFT\n\n" + pets_draft))
}

test "an unfinished puzzle isn't printed by accident" with scenarios {
  (lines, remark) = each(
    ("1. Pet chased by \{2} (3) = CAT\n2. Hound (3) = DOG\n", "refers to \{DOG}"),
    ("1. (3) = CAT // try a hidden word\n", "needs a clue"),
  )
  contents = "Grid:\nCAT\n\nAcross:\n{lines}"
  with_tool(() => {
    write_file("in", contents)
    stderr = run_command("-n in").stderr + not_ready
    expect stderr.contains(remark)
    expect run_command("{each("--puzzle", "--solution")} {each("in", "-n in")}")
      == CommandResult { exit_code: 3, stderr }
    expect read_file("in") == contents
  })
}
