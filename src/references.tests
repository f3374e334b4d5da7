import ./helpers { renumbered, reported }
import ./mistake { Mistake }
import ./outcome { Outcome }

const square = "CAT/O#O/WAY"

// Returns what a reference becomes, in a clue that's added on the shelf.
fn followed(picture: Str, lines: Str, reference: Str) -> Text {
  lists = renumbered(picture, "{lines}; Shelf:; ?. \{{reference}} = ZZZ")
  (_, marked) = lists.cut_last('{')
  (marked else panic("the reference is gone")).cut('}').0
}

test "references follow answers that swap numbers" {
  expect renumbered("CAT#DOG", "1. Chases \{2}, not \{1} = DOG; 2. Flees \{1}'s bark = CAT")
    == "1. Flees \{2}'s bark (3) = CAT; 2. Chases \{1}, not \{2} (3) = DOG"
}

test "a direction is given just when the new number is ambiguous" {
  lines = "4. a = COW; 5. b = CAT; 6. c = TOY; Down:; 6. = WAY"
  expect followed(square, lines, "4") == "1 down"
  expect followed(square, lines, "5") == "1 across"
  expect followed(square, lines, "6 across") == "2"
  expect followed(square, lines, "6d") == "3"
}

test "a number is ambiguous even if its other entry only continues an answer" {
  expect followed(square, "4. a = CAT; 5. b = WAY COW", "4") == "1 across"
}

test "any number of a linked answer means all of it" {
  expect followed(square, "7, 8. a = WAY COW", each("7", "8", "7, 8", "8 down")) == "3, 1 down"
  expect followed("WAYCOW", "7, 8. a = WAY COW", "7, 8") == "1"
}

test "a label's later number goes the way that's left" {
  lines = "7, 8. a = WAY TOY; 8. b = CAT"
  expect followed(square, lines, each("8 down", "7, 8")) == "3, 2"
  expect followed(square, lines, "8 across") == "1 across"
}

test "a label's later number goes the way of its See line" {
  lines = "7, 8. a = WAY COW; 8. See 9; Down:; 8. See 7; 9, 8. b = TOY CAT"
  expect followed(square, lines, "8 down") == "3, 1 down"
  expect followed(square, lines, "8 across") == "2, 1 across"
}

test "an entry with no line isn't taken for the one that goes the other way" {
  expect followed(square, "7, 8. a = WAY COW; Down:; 8. See 7", "8 across") fails Mistake {
    line: 10,
    problem: :unknown_reference(_),
  }
}

test "a number that's only on a See line still belongs to its answer" {
  lines = "7. a = WAY COW; 8. b = CAT; Down:; 8. See 7"
  expect followed(square, lines, "8") fails Mistake { line: 11, problem: :ambiguous_reference(_) }
  expect followed(square, lines, "8 down") == "3, 1 down"
}

test "a reference to a shelved answer waits for it, whatever takes its number" {
  shelved = renumbered("COW#DOG", "1. Pet = CAT; 2. Chases \{1} = DOG")
  expect shelved == "1. (3) = COW; 2. Chases \{CAT} (3) = DOG; Shelf:; ?. Pet (3) = CAT"
  expect renumbered("DOG#CAT", shelved) == "1. Chases \{2} (3) = DOG; 2. Pet (3) = CAT"
}

test "a reference to a dropped blank keeps its answer" {
  expect followed("DOG", "1. = CAT", "1") == "CAT"
}

test "an answer in braces becomes a number, even a new blank's" {
  expect followed(square, "", "toy") == "2"
}

test "a reference stays with its own clue when the word is in the grid twice" {
  expect followed("CAT#CAT", "8. a = CAT; 9. b = CAT", "9") == "2"
}

test "an answer in braces isn't taken for another with the same letters" {
  expect followed("RESIGN#RESIGN", "1. Quit = RESIGN; 2. Renew = RE-SIGN", "RE-SIGN") == "2"
}

test "a reference to a spare clue goes to the one that's in use" {
  expect followed("CAT", "8. a = CAT; 9. b = CAT", "9") == "1"
}

test "a reference that can't be followed is refused, not guessed" {
  lines = "1. a = CAT; 3. b = WAY; Down:; 1. c = COW"
  expect followed(square, lines, "1") fails Mistake { line: 11, problem: :ambiguous_reference(_) }
  expect followed(square, lines, each("2", "3 down", "1, 3")) fails Mistake {
    line: 11,
    problem: :unknown_reference(_),
  }
}

// What a part of a note becomes when CAT and DOG swap places, HEN goes and OWL arrives.
table Jotting  | before: Str   | after: Str {
  number       | `{1}`         | `{2}`
  with_way     | `{ 2A }`      | `{1}`
  unmoved      | `{4}`         | `{4}`
  displaced    | `{3}`         | `{HEN}`
  answer       | `{CAT}`       | `{1}`
  phrase       | `{Re-sign}`   | `{4}`
  new_word     | `{OWL}`       | `{3}`
  shelved      | `{HEN}`       | `{HEN}`
  other_case   | `{cat}`       | `{cat}`
  other_breaks | `{Resign}`    | `{Resign}`
  other_accent | `{CÀT}`       | `{CÀT}`
  padded       | `{ CAT }`     | `{ CAT }`
  letter       | `{s}`         | `{s}`
  no_name      | `{1 up}`      | `{1 up}`
  empty        | `{}`          | `{}`
  open         | `{`           | `{`
  close        | `}`           | `}`
  prose        | " 1 = CAT //" | " 1 = CAT //"
}

test "just a note's references are corrected and counted, on any line" (jottings: List<Jotting>) {
  set_time_limit(120s)
  picture = "CAT#DOG#OWL#RESIGN#EMU"
  lines = "1. a = DOG; 2. b = CAT; 3. c = HEN; 4. d = Re-sign; "
    + each("5. e = EMU", "5. = EMU", "Down:; 5. e = YAK", "Shelf:; ?. = YAK").replace("=", "(3) =")
  noted = "{lines} //{jottings.map(jotting => jotting.before).join("")}"
  (_, some(note)) = renumbered(picture, noted).cut_text("//") else panic("the note is gone")
  expect note.cut(';').0 == jottings.map(jotting => jotting.after).join("")

  corrected = jottings.count(jotting => jotting.before != jotting.after)
  broken = if lines.ends_with("EMU") { jottings.count(jotting => jotting == :displaced) } else { 0 }
  report = reported(picture, noted)
  expect report.contains("renumbered, {corrected} reference")
  expect report.count("\{") == broken and report.count("refers to \{HEN}") == broken
}

// What may come between two jottings above the grid. No reference runs over a line's end.
table Filler | text: Str {
  nothing    | ""
  spaces     | " \t\u{a0}"
  mark       | "\u{feff}"
  cr         | "\r"
  lf         | "\n"
  cr_lf      | "\r\n"
  note       | "\n// "
  cut_number | "\{1\n}"
  cut_answer | "\{CAT\r\n}"
}

test "above the grid, just the references are corrected, and every other byte stays" (
  parts: List<(Filler, Jotting)>,
) {
  set_time_limit(120s)
  grid = "\nGrid:\nCAT#DOG#OWL#RESIGN\n"
  lists = "Across:\n1. a = DOG\n2. b = CAT\n3. c = HEN\n4. d = Re-sign\n"
  var before = "", after = "", broken = List<Text>()
  for (filler, jotting) in parts {
    before.add(filler.text + jotting.before)
    after.add(filler.text + jotting.after)
    if jotting == :displaced {
      broken.push(
        "line {before.count("\n") + 1}: refers to \{HEN}, which isn't an answer in the grid"
      )
    }
  }

  outcome = Outcome(before + grid + lists)
  text = outcome.file_text()
  expect text.starts_with(after + grid)

  corrected = parts.count(((_, jotting)) => jotting.before != jotting.after)
  report = outcome.report()
  expect report.contains("renumbered, {corrected} reference")
  expect report.lines()
      .filter(line => line.starts_with("line "))
      .filter(
        line => not line.contains("left in braces") and not line.contains("looks like a note")
      )
      .map(line => copy line)
    == broken

  expect Outcome(text).file_text() == text
}
