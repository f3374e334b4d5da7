// Runs the command on files with references above the grid.
import server/scenarios { CommandResult, read_file, run_command, write_file }
import ./main { expect_printed, expect_updated, not_ready, with_tool }
import ./samples { cat_and_dog, lone_cat, moved_pets, pets_grid, settled_pets, shelved_dog }

test "references above the grid follow their answers, and other numbers stay" with scenarios {
  before = "Pets No. 3, by Ada\nThe answers to \{1} and \{2d} are pets, and 2 others aren't.\n"
  after = before.replace("\{1} and \{2d}", "\{4} and \{3, 1 across}")
  with_tool(() => {
    write_file("in", before + pets_grid + moved_pets)
    expect run_command("-n in").stderr.ends_with(" 2 references corrected\n")
    expect_updated(before + pets_grid + moved_pets, after + pets_grid + settled_pets)
  })
}

test "references above the grid follow answers that swap numbers" with scenarios {
  with_tool(
    () => expect_updated(
      "\{1} is chased by \{2}.\nGrid:\nDOG#CAT\n\nAcross:\n1. Pet (3) = CAT\n2. Hound (3) = DOG\n",
      "\{2} is chased by \{1}.\nGrid:\nDOG#CAT\n\nAcross:\n1. Hound (3) = DOG\n2. Pet (3) = CAT\n",
    )
  )
}

test "a reference above the grid is spelled out while its answer is away" with scenarios {
  with_tool(
    () => expect_updated(
      "Tiny\n// \{2} is the theme\n{lone_cat}2. Hound (3) = DOG\n",
      "Tiny\n// \{DOG} is the theme\n{lone_cat}{shelved_dog}",
    )
  )
}

test "only an exact answer above the grid becomes a number, and other bytes stay" with scenarios {
  rest =
    " is no \{dog}, \{s}CAT or \{ DOG }  \n\n\nSee \{1\n} too\t\n{cat_and_dog}1. Pet (3) = CAT\n"
  with_tool(
    () => expect_updated(
      "\u{feff}  \{DOG}{rest}{shelved_dog}".replace("\n", "\r\n"),
      "\u{feff}  \{2}{rest}2. Hound (3) = DOG\n".replace("\n", "\r\n"),
    )
  )
}

test "references above the grid are counted and remarked on, by their lines" with scenarios {
  preamble = "\{1, 2} stays, as do \{COW} and \{s}.\n\n// \{4} and \{2}\n\{CAT}\n"
  lists = "1, 2. a (3,6) = RED SETTER\n3. Flees \{4} (3) = CAT\n4. c (3) = DOG\n"
  with_tool(() => {
    write_file("in", "{preamble}Grid:\nRED#SETTER#CAT\nAcross:\n{lists}")
    expect run_command("in").stderr == """
      line 1: \{COW} is left in braces, so the puzzle is unfinished
      line 1: \{s} is left in braces, so the puzzle is unfinished
      line 3: \{2} was part of RED SETTER, and now means all of it
      line 3: refers to \{DOG}, which isn't an answer in the grid
      3 across (CAT): refers to \{DOG}, which isn't an answer in the grid
      DOG: shelved
      0 clues renumbered, 4 references corrected

      """

    // As in a note, the {DOG} above the grid is now just words.
    expect run_command("in").stderr == """
      line 1: \{COW} is left in braces, so the puzzle is unfinished
      line 1: \{s} is left in braces, so the puzzle is unfinished
      3 across (CAT): refers to \{DOG}, which isn't an answer in the grid
      0 clues renumbered, 0 references corrected

      """
  })
}

test "a copy has the corrected lines above the grid, with no braces on numbers" with scenarios {
  preamble =
    "Pets No. 3, by Ada\n// hardest: \{3}\n\{1} and \{2d} are a \{kind} of pet, unlike \{SAC}.\n"
  (option, note, kind) = each(("--puzzle", "", "[?]"), ("--solution", "// hardest: 2\n", "\{kind}"))
  printed = "Pets No. 3, by Ada\n{note}4 and 3, 1 across are a {kind} of pet, unlike 1 down.\n\n"
  with_tool(() => {
    write_file("bare", pets_grid + moved_pets)
    rest = run_command("{option} bare").stdout
    expect_printed(
      "{option} --draft",
      preamble + pets_grid + moved_pets,
      "DRAFT\n\n" + printed + rest,
    )
  })
}

test "an answer that was spelled out above the grid never reaches the solver" with scenarios {
  rest = each(
    "Grid:\nDOGS\n\nAcross:\n1. Hounds (4) = DOGS\n",  // She has changed the shelved answer.
    lone_cat,                                          // It was a blank's, which has been dropped.
    lone_cat + shelved_dog,
  )
  stderr = """
    line 2: \{DOG} is left in braces, so the puzzle is unfinished
    0 clues renumbered, 0 references corrected

    """
  with_tool(() => {
    write_file("in", "Tiny\nTheme: \{DOG}.\n{rest}")
    expect run_command(each("--puzzle in", "--solution in"))
      == CommandResult { exit_code: 3, stderr: stderr + not_ready }
    expect run_command("--puzzle --draft in").stdout.starts_with("DRAFT\n\nTiny\nTheme: [?].\n\n+")
    expect run_command("in") == CommandResult { stderr }
    expect read_file("in") == "Tiny\nTheme: \{DOG}.\n{rest}"
  })
}

test "a draft puzzle hides whatever is left in braces above the grid" with scenarios {
  preamble = "// was \{COW}\n\{1} meets \{RED SETTER}, \{3} and \{ELK}; see \{1 and 2} :-}\n"
  lists = "1. Pet (3) = CAT\n2. Hound (3) = DOG\n3. Lower (3) = COW\n\nShelf:\n?. Deer (3) = ELK\n"
  stdout = """
    DRAFT

    2 meets [?], [?] and [?]; see [?] :-}

    +---+---+---+---+---+---+---+
    |1  |   |   |###|2  |   |   |
    |   |   |   |###|   |   |   |
    +---+---+---+---+---+---+---+

    Across
    1. Hound (3)
    2. Pet (3)

    """
  stderr = """
    line 2: refers to \{COW}, which isn't an answer in the grid
    line 2: \{RED SETTER} is left in braces, so the puzzle is unfinished
    line 2: \{COW} is left in braces, so the puzzle is unfinished
    line 2: \{ELK} is left in braces, so the puzzle is unfinished
    line 2: \{1 and 2} is left in braces, so the puzzle is unfinished
    COW: shelved
    2 clues renumbered, 2 references corrected

    """
  with_tool(() => {
    write_file("in", "{preamble}Grid:\nDOG#CAT\n\nAcross:\n{lists}")
    expect run_command("--puzzle --draft in") == CommandResult { stdout, stderr }
  })
}
