// One line of a clue list, such as `5, 12 down. Dog after {3} (3,6) = RED SETTER // a note`.
import unicode
import ./answer { Answer, is_apostrophe, is_hyphen }
import ./grid { Direction, Name }
import ./mistake { Problem }

// A reference names a clue by its numbers, or else by its answer. Braces have other uses in a note,
// as in {s}CAT, so words there only name an answer that's listed with the very same spelling.
pub type Reference = by_number(List<Name>) | by_answer(Answer) | by_spelling(Answer)

// In a note or above the grid, a pair of braces may hold something that can't be a reference, such
// as {1 and 2}. That's an aside, and its text includes the braces.
pub type Piece = words(Text) | reference(Reference) | aside(Text)

pub data Clue {
  line: Int,
  list: Direction?,   // This is none on the shelf.
  label: List<Name>,  // This is empty for "?".
  wording: List<Piece>,
  count: Text?,
  answer: Answer,
  note: List<Piece>?,
}

// A line such as "12. See 5".
pub data Pointer { from: Name, to: Name }

// "?. See 5" is a pointer from nowhere.
pub type Line = clue(Clue) | pointer(Pointer?)

pub fn Clue.is_blank(self) -> Bool { @wording.is_empty() }

// Only a blank with no note can be dropped without losing some of the setter's work.
pub fn Clue.is_written(self) -> Bool { not @is_blank() or @note is not none }

// The command never writes such a line, so the setter has just added it.
pub fn Clue.is_new_blank(self) -> Bool { not @is_written() and @label.is_empty() }

pub fn Clue.note_pieces(self) -> [Piece] { @note else [] }

// Says whether the puzzle has "[?]" in its place.
pub fn Piece.is_hidden(self) -> Bool { self is not :words(_) | :reference(:by_number(_)) }

// The puzzle has no "[?]" in place of any of these.
pub spec fn hides_nothing(pieces: [Piece]) -> Bool {
  every piece in pieces { piece is :words(_) | :reference(:by_number(_)) }
}

pub fn references_in(pieces: [Piece]) -> List<Reference> {
  pieces.filter_map(piece => if piece is :reference(reference) { reference } else { none })
}

pub fn Clue.references(self) -> List<Reference> {
  references_in(@wording) + references_in(@note_pieces())
}

fn parse_name(text: Str) -> Name? {
  (digits, rest) = unicode.split_prefix_where(unicode.trim(text), c => c.is_digit())
  number = try digits.to_int()
  match unicode.trim(rest).lower_ascii() {
    "" => Name { number, direction: none }
    "a" | "ac" | "across" => Name { number, direction: :across }
    "d" | "dn" | "down" => Name { number, direction: :down }
    else => none
  }
}

const name_separators = ascii_set(",/")

fn parse_names(text: Str) -> List<Name>? {
  var names = List<Name>()
  for part in text.split_in(name_separators) { names.push(try parse_name(part)) }
  names
}

// A label's first number goes in its list's direction, unless it says otherwise.
fn parse_label(text: Str, list: Direction?) -> List<Name>? {
  if unicode.trim(text) == "?" { return List<Name>() }
  var names = try parse_names(text)
  if names[0].direction is none { names[0].direction = list }
  names
}

fn parse_reference(text: Str) -> Reference {
  if parse_names(text) is some(names) { return :by_number(names) }
  :by_answer(Answer.parse(unicode.trim(text)) else fail Problem.bad_reference(text))
}

fn parse_wording(text: Str) -> List<Piece> {
  var pieces = List<Piece>(), rest = text
  loop {
    (words, opened) = rest.cut('{')
    if words.has('}') { fail Problem.unmatched_brace }
    if not words.is_empty() { pieces.push(:words(words)) }

    marked = opened else return pieces
    (inside, some(after)) = marked.cut('}') else fail Problem.unmatched_brace
    pieces.push(:reference(parse_reference(inside)))
    rest = after
  }
}

fn parse_note_reference(text: Str) -> Reference? {
  // With noughts for its digits, a number that's too big to read is refused as it is in wording.
  zeroed = text.split_in(ascii_set("123456789")).join("0")
  if parse_names(zeroed) is not none { return parse_reference(text) }
  :by_spelling(try Answer.parse(text))
}

spec fn has_pair_of_braces(text: [u8]) -> Bool {
  any close in 0..text.size {
    text[close] == '}' and any open in 0..close { text[open] == '{' }
  }
}

// A brace that isn't one of an innermost pair is kept among the words.
pub fn parse_note(text: Str) -> List<Piece> {
  // The puzzle prints words as they are, and any pair of braces may hold what was once an answer.
  claim if succeeds {
    every piece in result {
      not (piece is :words(words) and has_pair_of_braces(words.bytes))
    }
  }

  var pieces = List<Piece>(), done = 0, opened: Int? = none
  for at, byte in text.bytes {
    // The bytes from `done` on become words, unless a pair closes and is cut out of them.
    invariant done <= at and not has_pair_of_braces(text.bytes[done..at])
    invariant if opened is some(start) {
      done <= start < at
    } else {
      every i in done..at { text.bytes[i] != '{' }
    }

    if byte == '{' { opened = at }
    if byte == '}' and opened.take() is some(start) {
      pieces.push(:words(text[done..start]))
      pieces.push(match parse_note_reference(text[start + 1..at]) {
        some(reference) => :reference(reference)
        none => :aside(text[start..at + 1])
      })

      done = at + 1
    }
  }

  pieces.push(:words(text[done..]))
  pieces
}

fn is_count_mark(c: Char) -> Bool {
  c is ',' | '.' or c.is_space() or is_hyphen(c) or is_apostrophe(c)
}

const number_words = ["two", "three", "four", "five", "six", "seven", "eight", "nine", "ten"]

// Drops what may follow a count's numbers, as in "9, two words" or "9, hyphenated".
fn without_remarks(count: Str) -> Str {
  unhyphenated = unicode.trim(count).trim_suffix("hyphenated")
  rest = unicode.trim_where(unhyphenated, is_count_mark)
  before = (rest.strip_suffix("words") else rest.strip_suffix("wds")) else return rest
  for number in number_words {
    if unicode.trim(before).strip_suffix(number) is some(sizes) { return sizes }
  }

  before
}

// Brackets such as (1984), (007) and (1-0) are part of the wording, which mustn't be lost.
fn looks_like_count(text: Str) -> Bool {
  lowered = text.lower_ascii()
  sizes =
    unicode.split_where(without_remarks(lowered), is_count_mark).filter(size => not size.is_empty())
  not sizes.is_empty()
    and sizes.all(size => size.size <= 2 and size.parse_digits(10) is some(1..=99))
}

fn split_count(text: Str, right_count: Str) -> (Str, Str?) {
  if text.strip_suffix(")") is some(opened) and opened.cut_last('(') is (wording, some(count)) {
    if count == right_count or looks_like_count(count) { return (unicode.trim(wording), count) }
  }

  (text, none)
}

// A note can only follow the answer, so "//" may come before any "=" in a clue.
fn split_note(text: Str) -> (Str, Str?) {
  equals_at = text.find_or_end('=')
  (before, note) = text[equals_at..].cut_text("//")
  (text[..equals_at + before.size], note)
}

// Says whether the text holds what looks like the end of a clue: a count, and then this mark.
fn has_count_before(mark: Str, text: Str, right_count: Str) -> Bool {
  parts = text.split_text(mark).list()
  parts[..parts.size - 1].any(part => split_count(unicode.trim(part), right_count).1 is not none)
}

// Returns the first name after "See", if the text has nothing but names there.
fn parse_see(text: Str) -> Name? {
  lowered = unicode.trim(text).lower_ascii()
  marked = try lowered.strip_prefix("see ")
  names = try parse_names(marked.trim_prefix("\{").trim_suffix("}"))
  names[0]
}

pub fn Line.parse(text: Str, line: Int, list: Direction?) -> Line {
  // A line with an answer is read or refused, and never passed over.
  claim if succeeds and text.cut('.') is (_, some(rest)) and rest.has('=') { result is :clue(_) }

  if unicode.trim(text).has('\r') { fail Problem.carriage_return }
  (numbers, some(rest)) = text.cut('.') else fail Problem.no_label
  label = parse_label(numbers, list) else fail Problem.no_label
  if not rest.has('=') and parse_see(rest) is some(to) {
    return :pointer(label.first().map(from => Pointer { from, to }))
  }

  (body, note_text) = split_note(rest.trim_end())
  (surface, some(padded)) = body.cut_last('=') else fail Problem.no_answer
  spelling = unicode.trim(padded)
  answer = Answer.parse(spelling) else fail Problem.bad_answer(spelling)
  right_count = answer.count()
  (wording, count) = split_count(unicode.trim(surface), right_count)
  if count is none and note_text is some(written) and has_count_before("=", written, right_count) {
    fail Problem.split_wording
  }

  if has_count_before("=", wording, right_count) or has_count_before("//", wording, right_count) {
    fail Problem.note_in_wording
  }

  note = if note_text is some(written) { parse_note(written) } else { none }
  :clue(Clue { line, list, label, wording: parse_wording(wording), count, answer, note })
}
