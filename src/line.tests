import ./editions { clue_line, pieces_text }

pub fn parsed(text: Str, list: Direction = :across) -> Clue {
  :clue(clue) = Line.parse(text, 1, list) else panic("it's only a pointer")
  clue
}

pub fn tidied(text: Str) -> Text { clue_line(parsed(text), :file) }

test "a tidy line is written as it was read" {
  line = each(
    "1. Pet (3) = CAT",
    "1. (3) = CAT",
    "?. Pet (3) = cat",
    "5, 12 down. Dog after \{3} and \{4 across, 9} (3,6) = RED SETTER",
    "1. Down payment for \{RED SETTER} (7) = DEPOSIT",
    "1. ...E = mc² (said Dr. E) (6) = ENERGY // a = b // c (2)",
    "1. Either // or (6) = CHOICE",
    "1. Strokes (2)/ / (7) = SLASHES",
    "1. See 5 (3) = ELY",
  )
  expect tidied(line) == line
}

test "numbers can be written in several ways" {
  expect tidied("  5A/12dn .Dog, \{ 3 Down/4ac }(3,6)=RED SETTER")
    == "5, 12 down. Dog, \{3 down, 4 across} (3,6) = RED SETTER"
}

test "a pointer isn't a clue" {
  expect Line.parse(each("12. See 5", "12. see 5 down", "12. See \{5}"), 1, :down) is :pointer(_)
}

test "a clue that starts like a pointer is kept" {
  wording = each("See 5", "See \{5}", "See \{5} again")
  expect tidied("1. {wording} = ELY") == "1. {wording} (3) = ELY"
}

test "a blank counts as written once it has a note" {
  expect not parsed("1. (3) = CAT").is_written()
  expect parsed("1. (3) = CAT // anagram of ACT?").is_written()
}

test "a line that can't be understood is refused" {
  expect parsed(
    each("Pet = CAT", "1 Dr. Who = CAT", "99999999999999999999. Pet = CAT")
  ) fails :no_label
  expect parsed(each("1. Pet (3)", "1. See you (3)", "1. See 5 // why")) fails :no_answer
  expect parsed(each("1. Pet =", "1. 2+2=4")) fails :bad_answer(_)
  expect parsed(each("1. \{5 = CAT", "1. 5} = CAT")) fails :unmatched_brace
  expect parsed(each("1. \{} = CAT", "1. \{5 up} = CAT")) fails :bad_reference(_)
  expect parsed("1. Pet = CAT // \{99999999999999999999}") fails :bad_reference(_)
}

table Token | text: Str {
  word      | "a"
  space     | " "
  digit     | "3"
  stop      | "."
  equals    | "="
  slash     | "/"
  open      | "("
  close     | ")"
  count     | "(3)"
  reference | "\{3d}"
  answer    | "= CAT"
}

test "any line that's accepted reads back with the same wording" (
  before: List<Token>,
  after: List<Token>,
) {
  line =
    "1. {before.map(token => token.text).join("")}= CAT{after.map(token => token.text).join("")}"
  clue = parsed(line) catch _ { return }
  expect parsed(clue_line(clue, :file)) == Clue { ..clue, count: clue.answer.count() }
}

table Fragment | text: Str {
  see          | "See"
  space        | " "
  number       | "5"
  brackets     | "(5)"
  stop         | "."
  equals       | "="
  accent       | "e\u{301}"
  by_number    | "\{5 down, 7}"
  by_answer    | "\{red setter}"
}

fn text_of(fragments: [Fragment]) -> Text { fragments.map(fragment => fragment.text).join("") }

fn has_count_and_equals(text: Str) -> Bool { text.replace(" ", "").contains("(5)=") }

test "wording is written just as it was read" (fragments: List<Fragment>) {
  wording = text_of(fragments)
  line = "1. {wording.trim()} (3) = CAT"
  if has_count_and_equals(wording) {
    expect parsed(line) fails :wording_after_count
  } else if not wording.is_blank() {
    expect tidied(line) == line
  }
}

test "wording with slashes is kept whole or refused" (parts: [List<Fragment>; 3]) {
  wording =
    "a{text_of(parts[0])}{each("", "= b")}//{text_of(parts[1])}{each("", "//")}{text_of(parts[2])}c"

  // Such a line may read just like a whole clue with a note.
  if has_count_and_equals(wording) { return }

  for count in ["(3)", " (3) ", " (2-1, two words)\u{a0}"] {
    line = tidied("1. {wording}{count}= CAT") catch _ { continue }
    expect line == "1. {wording} (3) = CAT"
  }
}

test "a note is only refused if it has the line's one count, before an equals sign" (
  before: List<Fragment>,
  after: List<Fragment>,
) {
  set_time_limit(120s)
  note = "{text_of(before)}{each("", "(5) =", "(1984) =")}{text_of(after)}."
  count = each("", "(3)", "(9)")
  line = "1. Pet {count} = CAT //{note}"
  if count.is_empty() and has_count_and_equals(note) {
    expect parsed(line) fails _
  } else {
    expect tidied(line) == "1. Pet (3) = CAT //{note}"
  }
}

// In a shape, "C" stands for any count, and "x" for anything else that isn't a space.
table Typed   | text: Str               | shape: Str {
  word        | "a"                     | "x"
  space       | " "                     | " "
  other_space | "\t\u{a0}"              | " "
  slash       | "/"                     | "/"
  slashes     | "//"                    | "//"
  equals      | "="                     | "="
  count       | "(3)"                   | "C"
  long_count  | "( 12, 4-1, two words)" | "C"
  year        | "(1984)"                | "x"
  remark      | "(4 letters)"           | "x"
  reference   | `{5}`                   | "x"
}

test "wording is refused just when it has a count and then an equals sign or two slashes" (
  parts: List<Typed>,
) {
  shape = parts.map(part => part.shape).join("")

  // A note would start there.
  if shape.cut('=').1 is some(rest) and rest.contains("//") { return }

  wording = "a{parts.map(part => part.text).join("")}{each("", " b")}"
  line = "1. {wording} (3) = CAT{each("", " // a (3) = b")}"
  after_counts = shape.split('C').map(rest => rest.trim_start())
  if after_counts[1..].any(rest => rest.starts_with("=") or rest.starts_with("//")) {
    expect parsed(line) fails :wording_after_count
  } else {
    expect pieces_text(parsed(line).wording, :file) == unicode.trim(wording)
  }
}
