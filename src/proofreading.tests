import ./layout { renumber }
import ./puzzle { Puzzle }
import ./report
import ./writing

// Where she might write something. CAT moves from 2 across to 1 down, and HEN leaves the grid.
table Place    | above: Str | in_lists: Str               | name: Str {
  title        | "Pets @"   | "1. a = DOG"                | "line 1"
  title_note   | " // @"    | "1. a = DOG"                | "line 1"
  wording      | ""         | "1. a @ (3) = DOG"          | "2 across (DOG)"
  note         | ""         | "1. a (3) = DOG // @"       | "2 across (DOG)"
  blanks_note  | ""         | "1. (3) = DOG // @"         | "2 across (DOG)"
  coming_back  | ""         | "Shelf:\n?. a @ (3) = DOG"  | "2 across (DOG)"
  leaving      | ""         | "1. a @ (3) = COW"          | "COW"
  shelved_note | ""         | "Shelf:\n?. (3) = COW // @" | "COW"
}

fn puzzle_with(text: Str, place: Place) -> Puzzle {
  lists = "Across:\n2. Pet = CAT\n3. Layer = HEN\n{place.in_lists}"
  Puzzle.parse("{place.above}\nGrid:\nC#DOG\nA####\nT####\n{lists}".replace("@", text))
}

// Returns how many remarks have this phrase. Each has to name the place, and a run on the updated
// file has to make the same ones.
fn count_remarks(phrase: Str, text: Str, place: Place) -> Int {
  puzzle = puzzle_with(text, place)
  updated = Puzzle.parse(writing.file_text(puzzle, renumber(puzzle)))
  remarks = remarks_with(phrase, puzzle)
  expect remarks.all(remark => remark.starts_with("{place.name}: "))
  expect remarks_with(phrase, updated) == remarks
  remarks.size
}

fn remarks_with(phrase: Str, puzzle: Puzzle) -> List<Text> {
  remarks = report.describe(puzzle, renumber(puzzle))
  remarks.lines().filter(remark => remark.contains(phrase)).map(remark => copy remark)
}

table Stroke | text: Str {
  word       | "a"
  space      | " "
  slash      | "/"
  slashes    | "//"
  number     | `{2}`
  answer     | `{3}`
  aside      | `{a//b}`
}

test "slashes are pointed out just when the puzzle prints them" (strokes: List<Stroke>) {
  set_time_limit(120s)
  place = each(Place.all)
  is_wording = place is :wording | :coming_back | :leaving

  // Wording is refused if it has braces that aren't a reference.
  text =
    strokes.filter(stroke => stroke != :aside or not is_wording).map(stroke => stroke.text).join("")
  puzzle = puzzle_with(text, place)
  is_printed = printing.copy_text(puzzle, renumber(puzzle), :puzzle).contains("//")
  expect count_remarks("looks like a note", text, place) == if is_printed { 1 } else { 0 }
}
