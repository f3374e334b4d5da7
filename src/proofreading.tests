import ./outcome { Outcome }

// Where she might write something. CAT moves from 2 across to 1 down, and HEN leaves the grid.
table Place     | above: Str | in_lists: Str               | name: Str {
  preamble      | "Pets @"   | "1. a = DOG"                | "line 1"
  preamble_note | " // @"    | "1. a = DOG"                | "line 1"
  wording       | ""         | "1. a @ (3) = DOG"          | "2 across (DOG)"
  note          | ""         | "1. a (3) = DOG // @"       | "2 across (DOG)"
  blanks_note   | ""         | "1. (3) = DOG // @"         | "2 across (DOG)"
  coming_back   | ""         | "Shelf:\n?. a @ (3) = DOG"  | "2 across (DOG)"
  leaving       | ""         | "1. a @ (3) = COW"          | "COW"
  shelved_note  | ""         | "Shelf:\n?. (3) = COW // @" | "COW"
}

fn Place.is_shelved(self) -> Bool { self is :leaving | :shelved_note }

fn outcome_with(text: Str, place: Place) -> Outcome {
  lists = "Across:\n2. Pet = CAT\n3. Layer = HEN\n{place.in_lists}"
  Outcome("{place.above}\nGrid:\nC#DOG\nA####\nT####\n{lists}".replace("@", text))
}

// Returns how many remarks have this phrase. Each has to name the place, and a run on the updated
// file has to make the same ones.
fn count_remarks(phrase: Str, text: Str, place: Place) -> Int {
  outcome = outcome_with(text, place)
  updated = Outcome(outcome.file_text())
  remarks = remarks_with(phrase, outcome)
  expect remarks.all(remark => remark.starts_with("{place.name}: "))
  expect remarks_with(phrase, updated) == remarks
  remarks.size
}

fn remarks_with(phrase: Str, outcome: Outcome) -> List<Text> {
  outcome.report().lines().filter(remark => remark.contains(phrase)).map(remark => copy remark)
}

table Stroke | text: Str {
  word       | "a"
  space      | " "
  slash      | "/"
  slashes    | "//"
  number     | `{2}`
  answer     | `{3}`
  aside      | `{a//b}`
}

test "slashes are pointed out just when the puzzle prints them" (strokes: List<Stroke>) {
  set_time_limit(120s)
  place = each(Place.all)
  is_wording = place is :wording | :coming_back | :leaving

  // Wording is refused if it has braces that aren't a reference.
  text =
    strokes.filter(stroke => stroke != :aside or not is_wording).map(stroke => stroke.text).join("")
  is_printed = outcome_with(text, place).copy_text(:puzzle).contains("//")
  expect count_remarks("looks like a note", text, place) == if is_printed { 1 } else { 0 }
}

// What's in a pair of braces, and whether it's a number afterwards.
table Cited | text: Str    | is_number: Bool {
  number    | `{2}`        | true
  with_way  | `{2 across}` | true
  answer    | `{CAT}`      | true
  displaced | `{3}`        | false
  unknown   | `{ELK}`      | false
  unmarked  | "2"          | false
}

table Between | text: Str   | is_blank: Bool {
  nothing     | ""          | true
  space       | " "         | true
  spaces      | " \t\u{a0}" | true
  comma       | ", "        | false
  word        | " or "      | false
}

table Sequel | text: Str      | is_direction: Bool {
  across     | "across"       | true
  down       | "down"         | true
  capitals   | "ACROSS"       | true
  mixed      | "dOwN"         | true
  stop       | "Down."        | true
  hyphen     | "down-at-heel" | true
  possessive | "across’s"     | true
  longer     | "downs"        | false
  foreign    | "acrossé"      | false
  accented   | "down\u{308}"  | false
  with_digit | "down2"        | false
  shorter    | "d"            | false
  other      | "up"           | false
}

test "each number that's followed by a direction is pointed out, except on the shelf" (
  phrases: [(Cited, Between, Sequel); 3],
) {
  set_time_limit(120s)
  place = each(Place.all)
  text =
    phrases.map(((cited, between, sequel)) => cited.text + between.text + sequel.text).join(" ")
  stray = phrases.count(((cited, between, sequel)) => {
    cited.is_number and between.is_blank and sequel.is_direction
  })

  expect count_remarks("outside the braces", text, place)
    == if place.is_shelved() { 0 } else { stray }
}

table Opening | text: Str | is_short_number: Bool {
  one_digit   | "4"       | true
  two_digits  | "12"      | true
  nought      | "0"       | true
  padded      | " 4"      | true
  three       | "007"     | false
  year        | "1984"    | false
  word        | "a 4"     | false
  reference   | `{2}`     | false
  empty       | ""        | false
}

table Closing | text: Str {
  plain       | ")"
  stop        | ")."
  letters     | " letters)"
  slash       | "/a)"
  ordinal     | "th)"
  remark      | ") (two words)"
  nested      | " (or so))"
  unclosed    | ""
}

test "each bracket in listed wording that begins with a short number is pointed out" (
  brackets: [(Opening, Closing); 3],
) {
  set_time_limit(120s)
  place = each(Place.all)
  text = brackets.map(((opening, closing)) => "({opening.text}{closing.text}").join(" b ")
  stale = brackets.count(((opening, _)) => opening.is_short_number)
  expect count_remarks("looks like a count", text, place)
    == if place is :wording | :coming_back { stale } else { 0 }
}

test "a count that's corrected isn't also pointed out" {
  outcome = Outcome("Grid:\nCAT\nAcross:\n1. Pet {each("(3)", "(4)", "(9, two words)")} = CAT")
  expect remarks_with("looks like a count", outcome).is_empty()
}
