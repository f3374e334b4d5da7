// Runs the command on files whose lists need updating.
import server/scenarios { CommandResult, read_file, run_command, write_file }
import ./main { expect_dry_run, expect_printed, expect_updated, with_tool }
import ./samples { cat_and_dog, cat_square, pets_after, pets_before, pets_draft, pets_grid }

const red_and_setter = "Grid:\nRED#SETTER\n\nAcross:\n"

test "the README's example" with scenarios {
  start = "Pets, by Ada\n" + pets_grid
  stderr = """
    4 across (CAT): count changed from (4) to (3)
    2 down (TOT): refers to \{ELEPHANT}, which isn't an answer in the grid
    ELEPHANT: shelved
    3 down, 1 across (RED SETTER): now spread over 2 entries
    3 down, 1 across (RED SETTER): count changed from (9) to (3,6)
    1 down (SAC): needs a clue
    3 clues renumbered, 2 references corrected

    """
  with_tool(() => {
    write_file("pets.txt", start + pets_before)
    expect run_command("pets.txt") == CommandResult { stderr }
    expect read_file("pets.txt") == start + pets_after
    expect_printed("--puzzle --draft", start + pets_after, "DRAFT\n\nPets, by Ada\n\n" + pets_draft)
  })
}

test "a word that's cut in two is linked, and references gain its numbers" with scenarios {
  start = "Grid:\nCAR#PET#DOG\n\nAcross:\n"
  before = "1. Rug (6) = CARPET\n2. Hound on \{1} (3) = DOG\n"
  after = "1, 2. Rug (6) = CARPET\n2. See 1\n3. Hound on \{1, 2} (3) = DOG\n"
  report = """
    1 across, 2 (CARPET): now spread over 2 entries
    2 clues renumbered, 1 reference corrected

    """
  with_tool(() => expect_dry_run(start + before, start + after, report))
}

test "a linked answer takes other entries to make room for another" with scenarios {
  start = "Grid:\nCARPET#BAG#CAR#PETBAG#RED\n\nAcross:\n"
  before = "9. Luggage (6,3) = CARPET BAG\n8. Welcome (3,6) = RED CARPET\n"
  after = """
    1. See 5
    2. (3) = BAG
    3, 4. Luggage (6,3) = CARPET BAG
    4. See 3
    5, 1. Welcome (3,6) = RED CARPET

    """
  report = """
    3 across, 4 (CARPET BAG): now spread over 2 entries
    5 across, 1 (RED CARPET): now spread over 2 entries
    2 across (BAG): needs a clue
    2 clues renumbered, 0 references corrected

    """
  with_tool(() => expect_dry_run(start + before, start + after, report))
}

test "clues for a repeated word go in the file's order, and spare ones are shelved" with scenarios {
  start = "Grid:\nCAT#CAT#DOG\n\nAcross:\n"
  before = """
    8. Pet (3) = CAT
    9. Whip (3) = CAT
    ?. Jazz fan (3) = CAT
    4. Chaser of \{9} (3) = DOG
    5. (3) = HEN
    6. (3) = COW // bully?

    """
  after = """
    1. Pet (3) = CAT
    2. Whip (3) = CAT
    3. Chaser of \{2} (3) = DOG

    Shelf:
    ?. Jazz fan (3) = CAT
    ?. (3) = COW // bully?

    """
  report = "CAT: shelved\nCOW: shelved\n3 clues renumbered, 1 reference corrected\n"
  with_tool(() => expect_dry_run(start + before, start + after, report))
}

test "counts are corrected however they were typed, and a year is kept" with scenarios {
  start = "Grid:\nADULT#NOVEL#OCLOCK#YOYO#REDSETTER\n\nAcross:\n"
  before = """
    1. Film rating (18) = ADULT
    2. Book (1984) = NOVEL
    3. On the hour (1'5) = O'CLOCK
    4. Toy (4, hyphenated) = YO-YO
    5. Dog (9, two words) = RED SETTER

    """
  after = """
    1. Film rating (5) = ADULT
    2. Book (1984) (5) = NOVEL
    3. On the hour (6) = O'CLOCK
    4. Toy (2-2) = YO-YO
    5. Dog (3,6) = RED SETTER

    """
  report = """
    1 across (ADULT): count changed from (18) to (5)
    3 across (O'CLOCK): count changed from (1'5) to (6)
    4 across (YO-YO): count changed from (4, hyphenated) to (2-2)
    5 across (RED SETTER): count changed from (9, two words) to (3,6)
    0 clues renumbered, 0 references corrected

    """
  with_tool(() => expect_dry_run(start + before, start + after, report))
}

test "a reference to a See line's entry becomes the whole answer's" with scenarios {
  before = """
    7. Odd phrase (3,3) = WAY COW
    8. Pet, unlike \{8 down} (3) = CAT

    Down:
    8. See 7
    9. Plaything of \{8a} (3) = TOY

    """
  after = """
    1. Pet, unlike \{3, 1 down} (3) = CAT
    3, 1 down. Odd phrase (3,3) = WAY COW

    Down:
    1. See 3
    2. Plaything of \{1 across} (3) = TOY

    """
  report = """
    1 across (CAT): \{8 down} was part of WAY COW, and now means all of it
    3 clues renumbered, 2 references corrected

    """
  with_tool(() => expect_dry_run(cat_square + before, cat_square + after, report))
}

test "a reference in a note follows its answer" with scenarios {
  with_tool(
    () => expect_updated(
      cat_and_dog + "1. Hound (3) = DOG // pairs with \{2}\n2. Pet (3) = CAT\n",
      cat_and_dog + "1. Pet (3) = CAT\n2. Hound (3) = DOG // pairs with \{1}\n",
    )
  )
}

test "notes are corrected in every list and on blanks, and keep their other braces" with scenarios {
  start = "Grid:\nCAT\nO##\nW##\n\n"
  before = """
    Across:
    4. Pet (3) = CAT // \{s}CAT, not \{cow}; see \{7} and \{5d} :-}

    Down:
    5. (3) = COW // after \{CAT}
    7. Hound (3) = DOG // chases \{4}

    """
  after = """
    Across:
    1. Pet (3) = CAT // \{s}CAT, not \{cow}; see \{DOG} and \{1 down} :-}

    Down:
    1. (3) = COW // after \{1 across}

    Shelf:
    ?. Hound (3) = DOG // chases \{1 across}

    """
  with_tool(() => expect_updated(start + before, start + after))
}

test "a new linked blank replaces the blanks for its words" with scenarios {
  before = red_and_setter + "1. (3) = RED\n2. (6) = SETTER\n?. = RED SETTER\n"
  with_tool(() => expect_updated(before, red_and_setter + "1, 2. (3,6) = RED SETTER\n2. See 1\n"))
}

test "a new blank gives way to a written clue, and she's told" with scenarios {
  lines = "1. Embarrassed (3) = RED\n2. (6) = SETTER\n"
  with_tool(() => {
    write_file("in", red_and_setter + "?. = RED SETTER\n" + lines)
    expect run_command("-n in") == CommandResult {
      stdout: red_and_setter + lines,
      stderr: """
        RED SETTER: dropped, since no place was found for this new blank
        2 across (SETTER): needs a clue
        0 clues renumbered, 0 references corrected

        """,
    }
  })
}

test "a sharp s matches the grid in either case" with scenarios {
  (squares, spelling) = each(("STRAẞE", "Straße"), ("Straße", "STRAẞE"))
  contents = "Grid:\n{squares}\n\nAcross:\n1. Weg (6) = {spelling}\n"
  with_tool(() => expect_updated(contents, contents))
}

test "an accent with no character of its own is kept, and isn't counted" with scenarios {
  start = "Grid:\nOYO#STRAẞE#SPINALTAP\n\nAcross:\n"
  (band, empire) = ("Spin\u{308}al Tap", "\u{1ecc}\u{300}y\u{1ecd}\u{301}")
  with_tool(
    () => expect_updated(
      "{start}1. Weg (6) = Straße\n2. Band (9) = {band}\n3. Empire = {empire}\n",
      "{start}1. Empire (3) = {empire}\n2. Weg (6) = Straße\n3. Band (6,3) = {band}\n",
    )
  )
}

test "such an accent in the grid stays in its letter's square" with scenarios {
  start = "Grid:\nTAP#SPIN\u{308}\n\nAcross:\n"
  solution = """
    DRAFT

    +---+---+---+---+---+---+---+---+
    |1  |   |   |###|2  |   |   |   |
    | T | A | P |###| S | P | I | N\u{308} |
    +---+---+---+---+---+---+---+---+

    Across
    1. TAP
    2. SPIN\u{308}

    """
  with_tool(() => {
    expect_updated(start, "{start}1. (3) = TAP\n2. (4) = SPIN\u{308}\n")
    expect_printed("--solution --draft", start, solution)
  })
}
