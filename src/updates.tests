// Runs the command on files whose lists need updating.
import server/scenarios { CommandResult, read_file, run_command, write_file }
import ./main { expect_printed, expect_updated, with_tool }
import ./samples { cat_and_dog, pets_after, pets_before, pets_grid }

const red_and_setter = "Grid:\nRED#SETTER\n\nAcross:\n"

test "the README's example" with scenarios {
  start = "Pets, by Ada\n" + pets_grid
  with_tool(() => {
    write_file("pets.txt", start + pets_before)
    expect run_command("pets.txt").exit_code == 0
    expect read_file("pets.txt") == start + pets_after
  })
}

test "a reference in a note follows its answer" with scenarios {
  with_tool(
    () => expect_updated(
      cat_and_dog + "1. Hound (3) = DOG // pairs with \{2}\n2. Pet (3) = CAT\n",
      cat_and_dog + "1. Pet (3) = CAT\n2. Hound (3) = DOG // pairs with \{1}\n",
    )
  )
}

test "notes are corrected in every list and on blanks, and keep their other braces" with scenarios {
  start = "Grid:\nCAT\nO##\nW##\n\n"
  before = """
    Across:
    4. Pet (3) = CAT // \{s}CAT, not \{cow}; see \{7} and \{5d} :-}

    Down:
    5. (3) = COW // after \{CAT}
    7. Hound (3) = DOG // chases \{4}

    """
  after = """
    Across:
    1. Pet (3) = CAT // \{s}CAT, not \{cow}; see \{DOG} and \{1 down} :-}

    Down:
    1. (3) = COW // after \{1 across}

    Shelf:
    ?. Hound (3) = DOG // chases \{1 across}

    """
  with_tool(() => expect_updated(start + before, start + after))
}

test "a new linked blank replaces the blanks for its words" with scenarios {
  before = red_and_setter + "1. (3) = RED\n2. (6) = SETTER\n?. = RED SETTER\n"
  with_tool(() => expect_updated(before, red_and_setter + "1, 2. (3,6) = RED SETTER\n2. See 1\n"))
}

test "a new blank gives way to a written clue, and she's told" with scenarios {
  lines = "1. Embarrassed (3) = RED\n2. (6) = SETTER\n"
  with_tool(() => {
    write_file("in", red_and_setter + "?. = RED SETTER\n" + lines)
    expect run_command("-n in") == CommandResult {
      stdout: red_and_setter + lines,
      stderr: """
        RED SETTER: dropped, since no place was found for this new blank
        2 across (SETTER): needs a clue
        0 clues renumbered, 0 references corrected

        """,
    }
  })
}

test "a sharp s matches the grid in either case" with scenarios {
  (squares, spelling) = each(("STRAẞE", "Straße"), ("Straße", "STRAẞE"))
  contents = "Grid:\n{squares}\n\nAcross:\n1. Weg (6) = {spelling}\n"
  with_tool(() => expect_updated(contents, contents))
}

test "an accent with no character of its own is kept, and isn't counted" with scenarios {
  start = "Grid:\nOYO#STRAẞE#SPINALTAP\n\nAcross:\n"
  (band, empire) = ("Spin\u{308}al Tap", "\u{1ecc}\u{300}y\u{1ecd}\u{301}")
  with_tool(
    () => expect_updated(
      "{start}1. Weg (6) = Straße\n2. Band (9) = {band}\n3. Empire = {empire}\n",
      "{start}1. Empire (3) = {empire}\n2. Weg (6) = Straße\n3. Band (6,3) = {band}\n",
    )
  )
}

test "such an accent in the grid stays in its letter's square" with scenarios {
  start = "Grid:\nTAP#SPIN\u{308}\n\nAcross:\n"
  solution = """
    DRAFT

    +---+---+---+---+---+---+---+---+
    |1  |   |   |###|2  |   |   |   |
    | T | A | P |###| S | P | I | N\u{308} |
    +---+---+---+---+---+---+---+---+

    Across
    1. TAP
    2. SPIN\u{308}

    """
  with_tool(() => {
    expect_updated(start, "{start}1. (3) = TAP\n2. (4) = SPIN\u{308}\n")
    expect_printed("--solution --draft", start, solution)
  })
}
