import ./helpers { renumbered, reported }

test "a file that's up to date gets only the summary" {
  expect reported(
    "RED#SETTER#DOG",
    "1, 2. a (3,6) = RED SETTER; 3. \{1, 2} (3) = DOG; Shelf:; ?. \{COW} = CAT",
  ) == "0 clues renumbered, 0 references corrected"
}

test "moves to and from the shelf are reported, with the references that they break" {
  expect reported("DOG#COW", "1. Pet = CAT; 2. Chases \{1} = DOG; 3. = HEN; Shelf:; ?. Bully = COW")
    == """
      CAT: shelved
      1 across (DOG): refers to \{CAT}, which isn't an answer in the grid
      2 across (COW): back from the shelf
      2 clues renumbered, 1 reference corrected
      """
}

test "brackets that are overwritten are quoted, even if they were the whole clue" {
  expect reported("ADULT", "1. {each("Rated ", "")}(18) = ADULT")
    .starts_with("1 across (ADULT): count changed from (18) to (5)\n")
  expect reported("CAT", "1. (18) = ADULT")
    .starts_with("ADULT: dropped, since (18) was read as its count\n")
}

test "only the references that change are counted" {
  expect reported("CAT#DOG", "1. \{1}, \{2}, \{DOG} = CAT; 2. a = DOG")
    == "0 clues renumbered, 1 reference corrected"
}

test "a newly linked answer is pointed out, since it may be a coincidence" {
  expect reported("CAR#PET", "1. Rug = CARPET")
    .starts_with("1 across, 2 (CARPET): now spread over 2 entries\n")
}

test "a reference to the end of a linked answer is pointed out" {
  expect reported("RED#SETTER#ME", "1, 2. a = RED SETTER; 3. The \{2} = ME")
    .starts_with("3 across (ME): \{2} was part of RED SETTER, and now means all of it\n")
}

test "a reference to the end of a linked answer is pointed out, even if the start has its number" {
  expect reported("CAT/O#O/WAY", "1, 1 down. a = CAT COW; 3. The \{1 down} = WAY")
    .starts_with("3 across (WAY): \{1 down} was part of CAT COW, and now means all of it\n")
}

test "a clue isn't counted as renumbered when its label is only tidied" {
  expect reported("CAT/O#O/WAY", each("3, 1. a = WAY COW", "3, 2 down. a = WAY TOY"))
    .ends_with("\n0 clues renumbered, 0 references corrected")
}

test "a search that gave up isn't passed off as a missing word" {
  picture = [2, 3, 4, 5, 6, 7, 8, 9, 10, 11].map(size => "A".repeat(size)).join("#")
  expect reported(picture, "?. a = {"A".repeat(60)}B").contains("AB: gave up looking")
}

test "a line's last brackets always end up in the new file or the report" (number: u8) {
  (picture, list) = (each("ADULT", "CAT"), each("", "Shelf:; "))
  line = "{list}1. {each("", "Rated ")}({number}) = ADULT{each("", " // a")}"
  if number != 5 {
    expect (renumbered(picture, line) + reported(picture, line)).contains("({number})")
  }
}
