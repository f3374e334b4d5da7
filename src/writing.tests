import ./helpers { renumbered }
import ./outcome { Outcome }

test "clues move to their new lists, in order, and new words get blanks" {
  expect renumbered("CAT/O#O/WAY", "1. Road (4) = WAY; 2. Bully = COW; Down:; 9. Pet (3) = CAT")
    == "1. Pet (3) = CAT; 3. Road (3) = WAY; Down:; 1. Bully (3) = COW; 2. (3) = TOY"
}

test "a linked answer's other entries point to its first" {
  expect renumbered("CAT/O#O/WAY", "4. a = CAT TOY; 5. b = WAY COW")
    == "1, 2. a (3,3) = CAT TOY; 3, 1 down. b (3,3) = WAY COW; Down:; 1. See 3; 2. See 1 across"
}

test "an answer that's joined up again loses its pointer" {
  expect renumbered("REDSETTER", "1, 2. Dog = RED SETTER; 2. See 1") == "1. Dog (3,6) = RED SETTER"
}

test "a displaced clue is shelved, and comes back with its word" {
  shelved = renumbered("DOG", "1. Pet (4) = CAT // easy")
  expect shelved == "1. (3) = DOG; Shelf:; ?. Pet (3) = CAT // easy"
  expect renumbered("CAT", shelved) == "1. Pet (3) = CAT // easy"
}

test "a second clue for one word waits on the shelf" {
  expect renumbered("CAT", "1. Pet = CAT; ?. Whip = CAT")
    == "1. Pet (3) = CAT; Shelf:; ?. Whip (3) = CAT"
}

test "a displaced blank is only kept if it has a note" {
  expect renumbered("DOG", "1. = CAT; 2. = COW // bully?")
    == "1. (3) = DOG; Shelf:; ?. (3) = COW // bully?"
}

test "the preamble, the grid and the line endings are kept" {
  outcome = Outcome("\u{feff}Prize 12  \r\n\r\ngrid:\r\n c a t\r\n\r\n\r\n")
  expect outcome.file_text()
    == "\u{feff}Prize 12  \r\n\r\ngrid:\r\n c a t\r\n\r\nAcross:\r\n1. (3) = cat\r\n"
}
