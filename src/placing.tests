import ./helpers { puzzle_of, renumbered, reported }
import ./solver { can_spell }

// Returns where each clue goes, with "-" for one that isn't placed.
fn places(picture: Str, lines: Str) -> Text {
  puzzle = puzzle_of(picture, lines)
  runs = place(puzzle.grid, puzzle.clues).seating.runs
  labels = runs.map(run => grid.names_text(run.map(entry => puzzle.grid.name(entry))))
  labels.map(label => if label.is_empty() { "-" } else { label }).join("; ")
}

test "an answer is found wherever it has moved, and only as a whole entry" {
  expect places("CAT/O#O/WAY", "7. a = COW; 8. b = way; 1. c = DOG; 2. d = CA") == "1 down; 3; -; -"
}

test "an answer can be spread over entries in any order, even from inside a word" {
  expect places("SETTER#RED", "1. a = RED SETTER") == "2, 1"
  expect places("CAR#PET", "1. a = CARPET") == "1, 2"
  expect places("THE#BOX#JACKIN", "?. a = JACK-IN-THE-BOX") == "3, 1, 2"
}

test "one entry is best, and then breaks between words" {
  expect places("RED#SETTER#REDSETTER", "?. a = RED SETTER") == "3"
  expect places("REDS#ETTER#RED#SETTER", "?. a = RED SETTER") == "3, 4"
}

test "a long first entry isn't worth a break inside a later word" {
  expect places("REDHOT#PO#KER#RED#HOTPOKER", "?. a = RED HOT POKER") == "4, 5"
}

test "a word that has gone isn't pieced together from a linked answer's entries" {
  expect places("CAR#PET#SHOP", "5. a = CARPET; 7, 8. b = PET SHOP") == "-; 2, 3"
}

test "a start that leads nowhere is given up" {
  expect places("CARP#CAR#PET", "?. a = CARPET") == "2, 3"
}

test "an entry isn't used twice, even by one answer" {
  expect places("CAN", "?. a = CAN-CAN") == "-"
  expect places("CAN#CAN", "?. a = CAN-CAN") == "1, 2"
}

test "a clue that still fits its numbers stays there" {
  expect places("CAT#CAT", "?. a = CAT; 2. b = CAT; 1. c = CAT") == "-; 2; 1"
  expect places("RED#SETTER#REDSETTER", "1, 2. a = RED SETTER") == "1, 2"
  expect places("RED#SETTER", each("1. a = RED SETTER", "1, 2, 3. a = RED SETTER")) == "1, 2"
}

test "a label's later number leaves alone the entry that another label names" {
  expect places(
    "CAT/A#O/T#Y",
    each("2 down, 1. a = TOY CAT; 1. b = CAT", "2d, 1. a = TOY CAT; 1. = CAT"),
  ) == "2, 1 down; 1 across"
}

test "a word that's in the grid twice keeps its direction" {
  expect places("CAT/A##/T##", "Down:; 9. a = CAT") == "1 down"
}

test "a whole entry goes to its own clue before a linked one" {
  expect places("CAR#PET", "9. a = CARPET; 8. b = PET") == "-; 2"
}

test "a listed clue beats a shelved one, which beats a blank" {
  expect places("CAT", "Shelf:; ?. a = CAT; Across:; 9. b = CAT") == "-; 1"
  expect places("CAT", "1. = CAT; Shelf:; ?. a = CAT") == "-; 1"
}

test "a blank with a note beats one with none, even from the shelf" {
  expect places("RED#SETTER", "1. = RED; Shelf:; ?. = RED SETTER // dog?") == "-; 1, 2"
  expect places("CAT", "1. = CAT; ?. = CAT // whip?") == "-; 1"
  expect places("CAT", "Shelf:; ?. = CAT // a; ?. = CAT; Across:; 9. = CAT // b") == "-; -; 1"
  expect places("CAT", "1. = CAT // a; Shelf:; ?. b = CAT") == "-; 1"
}

test "a blank is only spread if the setter has touched it" {
  expect places("CAR#PET", "1. = CARPET") == "-"
  expect places("CAR#PET", each("1. = CAR PET", "8, 9. = CARPET", "1. = CARPET // a")) == "1, 2"
}

test "a hopeless search ends, and says that it gave up" {
  picture = [2, 3, 4, 5, 6, 7, 8, 9, 10, 11].map(size => "A".repeat(size)).join("#")
  puzzle = puzzle_of(picture, "?. a = {"A".repeat(60)}B; ?. b = AB")
  expect place(puzzle.grid, puzzle.clues).abandoned.keys() == [0]
}

test "a clue moves to other entries if that saves another from the shelf" {
  picture = "CARPET#BAG#CAR#PETBAG#RED"
  expect places(picture, "9. a = CARPET BAG") == "1, 2"
  expect places(picture, "9. a = CARPET BAG; 8. b = RED CARPET; 7. c = RED BAG") == "3, 4; 5, 1; -"
}

test "a clue that makes way can move a third in turn" {
  picture = "CARPET#CAR#PET#CARPETBAG#GER#BAGGER#MEN"
  clues = "9. a = CARPET; 8. b = CARPETBAG GER"
  expect places(picture, clues) == "1; 4, 5"
  expect places(picture, clues + "; 7. c = CARPETBAG MEN") == "2, 3; 1, 6; 4, 7"
}

test "a clue doesn't move for a shelved one, or to no purpose" {
  picture = "CARPET#BAG#CAR#PETBAG#RED"
  expect places(picture, "9. a = CARPET BAG; Shelf:; ?. b = RED CARPET") == "1, 2; -"
  expect places(picture, "9. a = CARPET BAG; 8. b = CARPET SLIPPER") == "1, 2; -"
}

test "many clues for one word don't exhaust the search" {
  puzzle = puzzle_of("CAT#".repeat(20), "?. a = CAT; ".repeat(21))
  expect place(puzzle.grid, puzzle.clues).abandoned.is_empty()
}

// These are alike, so that answers can often be split in several ways.
table Word | text: Str {
  aa       | "AA"
  bb       | "BB"
  aab      | "AAB"
  baa      | "BAA"
  aabb     | "AABB"
  bbaa     | "BBAA"
  aabbaa   | "AABBAA"
}

type Words = List<Word> where 1 <= it.size <= 6
type Phrases = List<(Word, Word?)> where it.size <= 4

test "a listed clue is only left out if there's no way to add it" (words: Words, phrases: Phrases) {
  entries = words.map(word => "{word.text}")
  answers = phrases.map(((first, second)) => "{first.text}{second?.text else ""}")
  puzzle = puzzle_of(entries.join("#"), answers.map(answer => "1. a = {answer}").join("; "))
  runs = place(puzzle.grid, puzzle.clues).seating.runs

  var placed = List<Text>(), left_out = List<Text>()
  for at, answer in answers {
    if runs[at].is_empty() { left_out.push(answer) } else { placed.push(answer) }
  }

  expect can_spell(placed, entries)
  for answer in left_out { expect not can_spell(placed + [answer], entries) }
}

test "an answer that fits between its words is split there, and isn't lost to a word's pieces" (
  parts: [(Word, Word?); 2],
  others: Words,
) {
  phrases = parts.map(((first, second)) => "{first.text} {second?.text else ""}")
  picture = "{others.map(word => word.text).join("#")}#CC#{phrases.join("#").replace(" ", "")}"
  line = "?. a = {phrases.join(" ")}"
  puzzle = puzzle_of(picture, line)

  // Each entry has to use up whole words.
  var words_left = phrases.join(" ").words().map(word => word.size)
  for entry in place(puzzle.grid, puzzle.clues).seating.runs[0] {
    var room = puzzle.grid.entries[entry].word.letters.size
    while room > 0 { room -= words_left.remove(0) }
    expect room == 0
  }

  expect words_left.is_empty()
  expect not places(picture, "?. b = CC{phrases[0].replace(" ", "")}; {line}").ends_with("-")
}

// What the file already has for an entry, with # for its number and @ for its word.
table Rival     | line: Str              | is_written: Bool {
  nothing       | ""                     | false
  blank         | "Across:; #. = @"      | false
  shelved_blank | "Shelf:; #. = @"       | false
  note          | "Across:; #. = @ // a" | true
  shelved_note  | "Shelf:; ?. = @ // a"  | true
  clue          | "Across:; #. a = @"    | true
  shelved_clue  | "Shelf:; ?. a = @"     | true
}

test "a new blank gets its entries unless something's written for one, or else is reported" (
  rivals: [Rival; 3],
  is_first: Bool,
) {
  set_time_limit(120s)
  picture = "RED#SETTER#DOG"
  var lines = ""
  for at, word in picture.split('#').list() {
    lines.add(rivals[at].line.replace("#", "{at + 1}").replace("@", word) + "; ")
  }

  (answer, wanted, can_fit) = each(
    ("dog", rivals[2..], true),
    ("red setter", rivals[..2], true),
    ("dog-red setter", rivals[..], true),
    ("redsetter", rivals[..2], false),
    ("red hen", rivals[..1], false),
  )
  blank = "{each("Across", "Down", "Shelf")}:; ?. = {answer}; "
  with_blank = if is_first { blank + lines } else { lines + blank }
  lists = renumbered(picture, with_blank)
  is_placed = can_fit and not wanted.any(rival => rival.is_written)
  expect lists.contains("= {answer}") == is_placed
  expect reported(picture, with_blank).contains("{answer}: dropped") != is_placed
  expect is_placed or lists == renumbered(picture, lines)
  expect not lists.contains("Shelf")
  expect renumbered(picture, lists) == lists
}
