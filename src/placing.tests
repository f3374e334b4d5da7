import ./helpers { puzzle_of }

// Returns where each clue goes, with "-" for one that isn't placed.
fn places(picture: Str, lines: Str) -> Text {
  puzzle = puzzle_of(picture, lines)
  runs = place(puzzle.grid, puzzle.clues).seating.runs
  labels = runs.map(run => grid.names_text(run.map(entry => puzzle.grid.name(entry))))
  labels.map(label => if label.is_empty() { "-" } else { label }).join("; ")
}

test "an answer is found wherever it has moved, and only as a whole entry" {
  expect places("CAT/O#O/WAY", "7. a = COW; 8. b = way; 1. c = DOG; 2. d = CA") == "1 down; 3; -; -"
}

test "an answer can be spread over entries in any order, even from inside a word" {
  expect places("SETTER#RED", "1. a = RED SETTER") == "2, 1"
  expect places("CAR#PET", "1. a = CARPET") == "1, 2"
  expect places("THE#BOX#JACKIN", "?. a = JACK-IN-THE-BOX") == "3, 1, 2"
}

test "one entry is best, and then breaks between words" {
  expect places("RED#SETTER#REDSETTER", "?. a = RED SETTER") == "3"
  expect places("REDS#ETTER#RED#SETTER", "?. a = RED SETTER") == "3, 4"
}

test "a start that leads nowhere is given up" {
  expect places("CARP#CAR#PET", "?. a = CARPET") == "2, 3"
}

test "an entry isn't used twice, even by one answer" {
  expect places("CAN", "?. a = CAN-CAN") == "-"
  expect places("CAN#CAN", "?. a = CAN-CAN") == "1, 2"
}

test "a clue that still fits its numbers stays there" {
  expect places("CAT#CAT", "?. a = CAT; 2. b = CAT; 1. c = CAT") == "-; 2; 1"
  expect places("RED#SETTER#REDSETTER", "1, 2. a = RED SETTER") == "1, 2"
  expect places("RED#SETTER", each("1. a = RED SETTER", "1, 2, 3. a = RED SETTER")) == "1, 2"
}

test "a word that's in the grid twice keeps its direction" {
  expect places("CAT/A##/T##", "Down:; 9. a = CAT") == "1 down"
}

test "a whole entry goes to its own clue before a linked one" {
  expect places("CAR#PET", "9. a = CARPET; 8. b = PET") == "-; 2"
}

test "a listed clue beats a shelved one, which beats a blank" {
  expect places("CAT", "Shelf:; ?. a = CAT; Across:; 9. b = CAT") == "-; 1"
  expect places("CAT", "1. = CAT; Shelf:; ?. a = CAT") == "-; 1"
}

test "a blank is only spread if the setter has touched it" {
  expect places("CAR#PET", "1. = CARPET") == "-"
  expect places("CAR#PET", each("1. = CAR PET", "8, 9. = CARPET", "1. = CARPET // a")) == "1, 2"
}

test "a hopeless search ends, and says that it gave up" {
  picture = [2, 3, 4, 5, 6, 7, 8, 9, 10, 11].map(size => "A".repeat(size)).join("#")
  puzzle = puzzle_of(picture, "?. a = {"A".repeat(60)}B; ?. b = AB")
  expect place(puzzle.grid, puzzle.clues).abandoned.keys() == [0]
}
