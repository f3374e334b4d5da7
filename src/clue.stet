// One line of a clue list, such as `5, 12 down. Dog after {3} (3,6) = RED SETTER // a note`.
import unicode
import ./answer { Answer, is_apostrophe, is_hyphen, written_count }
import ./grid { Direction, Name, names_text, written_names }
import ./mistake { Problem }

// A reference names a clue by its numbers, or else by its answer. Braces have other uses in a note,
// as in {s}CAT, so words there only name an answer that's listed with the very same spelling.
pub type Reference = by_number(List<Name>) | by_answer(Answer) | by_spelling(Answer)

// In a note or above the grid, a pair of braces may hold something that can't be a reference, such
// as {1 and 2}. That's an aside, and its text includes the braces.
pub type Piece = words(Text) | reference(Reference) | aside(Text)

pub data Clue {
  line: Int,
  list: Direction?,   // This is none on the shelf.
  label: List<Name>,  // This is empty for "?".
  wording: List<Piece>,
  count: Text?,
  answer: Answer,
  note: List<Piece>?,
}

// A line such as "12. See 5".
pub data Pointer { from: Name, to: Name }

// "?. See 5" is a pointer from nowhere.
pub type Line = clue(Clue) | pointer(Pointer?)

// What a line is written for: the setter's own file, or one of the copies that she sends out.
pub type Edition = file | puzzle | solution

pub fn Clue.is_blank(self) -> Bool { @wording.is_empty() }

// Only a blank with no note can be dropped without losing some of the setter's work.
pub fn Clue.is_written(self) -> Bool { not @is_blank() or @note is not none }

// The command never writes such a line, so the setter has just added it.
pub fn Clue.is_new_blank(self) -> Bool { not @is_written() and @label.is_empty() }

pub fn Clue.note_pieces(self) -> [Piece] { @note else [] }

// Says whether the puzzle has "[?]" in its place.
pub fn Piece.is_hidden(self) -> Bool { self is not :words(_) | :reference(:by_number(_)) }

pub fn references_in(pieces: [Piece]) -> List<Reference> {
  pieces.filter_map(piece => if piece is :reference(reference) { reference } else { none })
}

pub fn Clue.references(self) -> List<Reference> {
  references_in(@wording) + references_in(@note_pieces())
}

fn parse_name(text: Str) -> Name? {
  (digits, rest) = unicode.split_prefix_where(unicode.trim(text), c => c.is_digit())
  number = try digits.to_int()
  match unicode.trim(rest).lower_ascii() {
    "" => Name { number, direction: none }
    "a" | "ac" | "across" => Name { number, direction: :across }
    "d" | "dn" | "down" => Name { number, direction: :down }
    else => none
  }
}

const name_separators = ascii_set(",/")

fn parse_names(text: Str) -> List<Name>? {
  var names = List<Name>()
  for part in text.split_in(name_separators) { names.push(try parse_name(part)) }
  names
}

// A label's first number goes in its list's direction, unless it says otherwise.
fn parse_label(text: Str, list: Direction?) -> List<Name>? {
  if unicode.trim(text) == "?" { return List<Name>() }
  var names = try parse_names(text)
  if names[0].direction is none { names[0].direction = list }
  names
}

fn parse_reference(text: Str) -> Reference {
  if parse_names(text) is some(names) { return :by_number(names) }
  :by_answer(Answer.parse(unicode.trim(text)) else fail Problem.bad_reference(text))
}

fn parse_wording(text: Str) -> List<Piece> {
  var pieces = List<Piece>(), rest = text
  loop {
    (words, opened) = rest.cut('{')
    if words.has('}') { fail Problem.unmatched_brace }
    if not words.is_empty() { pieces.push(:words(words)) }

    marked = opened else return pieces
    (inside, some(after)) = marked.cut('}') else fail Problem.unmatched_brace
    pieces.push(:reference(parse_reference(inside)))
    rest = after
  }
}

fn parse_note_reference(text: Str) -> Reference? {
  // With noughts for its digits, a number that's too big to read is refused as it is in wording.
  zeroed = text.split_in(ascii_set("123456789")).join("0")
  if parse_names(zeroed) is not none { return parse_reference(text) }
  :by_spelling(try Answer.parse(text))
}

spec fn has_pair_of_braces(text: [u8]) -> Bool {
  any close in 0..text.size {
    text[close] == '}' and any open in 0..close { text[open] == '{' }
  }
}

// A brace that isn't one of an innermost pair is kept among the words.
pub fn parse_note(text: Str) -> List<Piece> {
  // The puzzle prints words as they are, and any pair of braces may hold what was once an answer.
  claim if succeeds {
    every piece in result {
      not (piece is :words(words) and has_pair_of_braces(words.bytes))
    }
  }

  var pieces = List<Piece>(), done = 0, opened: Int? = none
  for at, byte in text.bytes {
    // The bytes from `done` on become words, unless a pair closes and is cut out of them.
    invariant done <= at and not has_pair_of_braces(text.bytes[done..at])
    invariant if opened is some(start) {
      done <= start < at
    } else {
      every i in done..at { text.bytes[i] != '{' }
    }

    if byte == '{' { opened = at }
    if byte == '}' and opened.take() is some(start) {
      pieces.push(:words(text[done..start]))
      pieces.push(match parse_note_reference(text[start + 1..at]) {
        some(reference) => :reference(reference)
        none => :aside(text[start..at + 1])
      })

      done = at + 1
    }
  }

  pieces.push(:words(text[done..]))
  pieces
}

fn is_count_mark(c: Char) -> Bool {
  c is ',' | '.' or c.is_space() or is_hyphen(c) or is_apostrophe(c)
}

const number_words = ["two", "three", "four", "five", "six", "seven", "eight", "nine", "ten"]

// Drops what may follow a count's numbers, as in "9, two words" or "9, hyphenated".
fn without_remarks(count: Str) -> Str {
  unhyphenated = unicode.trim(count).trim_suffix("hyphenated")
  rest = unicode.trim_where(unhyphenated, is_count_mark)
  before = (rest.strip_suffix("words") else rest.strip_suffix("wds")) else return rest
  for number in number_words {
    if unicode.trim(before).strip_suffix(number) is some(sizes) { return sizes }
  }

  before
}

// Brackets such as (1984), (007) and (1-0) are part of the wording, which mustn't be lost.
fn looks_like_count(text: Str) -> Bool {
  lowered = text.lower_ascii()
  sizes =
    unicode.split_where(without_remarks(lowered), is_count_mark).filter(size => not size.is_empty())
  not sizes.is_empty()
    and sizes.all(size => size.size <= 2 and size.parse_digits(10) is some(1..=99))
}

fn split_count(text: Str, right_count: Str) -> (Str, Str?) {
  if text.strip_suffix(")") is some(opened) and opened.cut_last('(') is (wording, some(count)) {
    if count == right_count or looks_like_count(count) { return (unicode.trim(wording), count) }
  }

  (text, none)
}

// A note can only follow the answer, so "//" may come before any "=" in a clue.
fn split_note(text: Str) -> (Str, Str?) {
  equals_at = text.find_or_end('=')
  (before, note) = text[equals_at..].cut_text("//")
  (text[..equals_at + before.size], note)
}

// Says whether the text holds what looks like the end of a clue: a count, and then this mark.
fn has_count_before(mark: Str, text: Str, right_count: Str) -> Bool {
  parts = text.split_text(mark).list()
  parts[..parts.size - 1].any(part => split_count(unicode.trim(part), right_count).1 is not none)
}

// Returns the first name after "See", if the text has nothing but names there.
fn parse_see(text: Str) -> Name? {
  lowered = unicode.trim(text).lower_ascii()
  marked = try lowered.strip_prefix("see ")
  names = try parse_names(marked.trim_prefix("\{").trim_suffix("}"))
  names[0]
}

pub fn Line.parse(text: Str, line: Int, list: Direction?) -> Line {
  // A line with an answer is read or refused, and never passed over.
  claim if succeeds and text.cut('.') is (_, some(rest)) and rest.has('=') { result is :clue(_) }

  if unicode.trim(text).has('\r') { fail Problem.carriage_return }
  (numbers, some(rest)) = text.cut('.') else fail Problem.no_label
  label = parse_label(numbers, list) else fail Problem.no_label
  if not rest.has('=') and parse_see(rest) is some(to) {
    return :pointer(label.first().map(from => Pointer { from, to }))
  }

  (body, note_text) = split_note(rest.trim_end())
  (surface, some(padded)) = body.cut_last('=') else fail Problem.no_answer
  spelling = unicode.trim(padded)
  answer = Answer.parse(spelling) else fail Problem.bad_answer(spelling)
  right_count = answer.count()
  (wording, count) = split_count(unicode.trim(surface), right_count)
  if count is none and note_text is some(written) and has_count_before("=", written, right_count) {
    fail Problem.split_wording
  }

  if has_count_before("=", wording, right_count) or has_count_before("//", wording, right_count) {
    fail Problem.note_in_wording
  }

  note = if note_text is some(written) { parse_note(written) } else { none }
  :clue(Clue { line, list, label, wording: parse_wording(wording), count, answer, note })
}

pub spec fn written_piece(piece: Piece) -> [u8] {
  match piece {
    :words(words) | :aside(words) => words.bytes
    :reference(:by_number(names)) => ['{'] + written_names(names) + ['}']
    :reference(:by_answer(answer) | :by_spelling(answer)) => ['{'] + answer.spelling.bytes + ['}']
  }
}

// In a copy, numbers lose their braces. The puzzle hides anything else that's in braces.
pub spec fn shown_piece(piece: Piece, edition: Edition) -> [u8] {
  match (piece, edition) {
    (:reference(:by_number(names)), :puzzle | :solution) => written_names(names)
    (:reference(_) | :aside(_), :puzzle) => "[?]"
    else => written_piece(piece)
  }
}

// The puzzle has no "[?]" in place of any of these.
pub spec fn hides_nothing(pieces: [Piece]) -> Bool {
  every piece in pieces { piece is :words(_) | :reference(:by_number(_)) }
}

pub spec fn written_pieces(pieces: [Piece], edition: Edition) -> [u8] {
  pieces.flat_map(piece => shown_piece(piece, edition))
}

// The first number leaves its direction to the list's heading.
spec fn written_label(clue: Clue) -> [u8] {
  first = clue.label.first() else return "?"
  if first.direction != clue.list { return written_names(clue.label) }
  written_names(clue.label.with_item_at(0, Name { number: first.number, direction: none }))
}

// The line that README.md describes: `NUMBER. Wording (count) = ANSWER // note`.
spec fn written_in_file(clue: Clue) -> [u8] {
  var line = written_label(clue) + ". "
  if clue.wording.size > 0 { line = line + written_pieces(clue.wording, :file) + " " }

  line = line + "(" + written_count(clue.answer.words) + ") = " + clue.answer.spelling
  note = clue.note else return line
  line + " //" + written_pieces(note, :file)
}

spec fn written_in_puzzle(clue: Clue) -> [u8] {
  wording = if clue.wording.size == 0 {
    "[no clue]".bytes
  } else {
    written_pieces(clue.wording, :puzzle)
  }

  written_label(clue) + ". " + wording + " (" + written_count(clue.answer.words) + ")"
}

spec fn written_in_solution(clue: Clue) -> [u8] {
  written_label(clue) + ". " + clue.answer.spelling + clue.explanation()
}

pub spec fn written_line(clue: Clue, edition: Edition) -> [u8] {
  match edition {
    :file => written_in_file(clue)
    :puzzle => written_in_puzzle(clue)
    :solution => written_in_solution(clue)
  }
}

pub fn Reference.text(self) -> Text {
  claim result == written_piece(:reference(self))

  match self {
    :by_number(names) => "\{{names_text(names)}}"
    :by_answer(answer) | :by_spelling(answer) => "\{{answer.spelling}}"
  }
}

pub fn pieces_text(pieces: [Piece], edition: Edition) -> Text {
  claim result == written_pieces(pieces, edition)

  var text = ""
  for piece in pieces {
    match piece {
      :words(words) => text.add(words)
      :reference(:by_number(names)) if edition != :file => text.add(names_text(names))
      :reference(_) | :aside(_) if edition == :puzzle => text.add("[?]")
      :reference(reference) => text.add(reference.text())
      :aside(aside) => text.add(aside)
    }
  }

  text
}

fn Clue.label_text(self) -> Text {
  claim result == written_label(self)

  if @label.is_empty() { return "?" }
  var label = copy @label
  if label[0].direction == @list { label[0].direction = none }
  names_text(label)
}

fn Clue.file_line(self) -> Text {
  claim result == written_in_file(self)

  var text = "{@label_text()}. "
  if not @is_blank() { text.add("{pieces_text(@wording, :file)} ") }
  text.add("({@answer.count()}) = {@answer.spelling}")
  if @note is some(note) { text.add(" //{pieces_text(note, :file)}") }
  text
}

fn Clue.puzzle_line(self) -> Text {
  claim result == written_in_puzzle(self)

  wording = if @is_blank() { "[no clue]" } else { pieces_text(@wording, :puzzle) }
  "{@label_text()}. {wording} ({@answer.count()})"
}

// Returns what follows the answer in the solution.
fn Clue.explanation(self) -> Text {
  note = pieces_text(@note_pieces(), :solution)
  trimmed = unicode.trim(note)
  if trimmed.is_empty() { "" } else { ": {trimmed}" }
}

// Returns the clue's line. Its count always comes from its answer.
pub fn Clue.text(self, edition: Edition = :file) -> Text {
  claim result == written_line(self, edition)

  match edition {
    :file => @file_line()
    :puzzle => @puzzle_line()
    :solution => "{@label_text()}. {@answer.spelling}{@explanation()}"
  }
}

// Two clues look the same in the puzzle whatever their notes are, and whatever letters are in their
// answers and their spelled-out references.
pub proof fn puzzle_hides_secrets(one: Clue, other: Clue) {
  require one.label == other.label and one.list == other.list
  require one.answer.words == other.answer.words
  require one.wording.size == other.wording.size
  require every at, piece in one.wording {
    piece == other.wording[at]
      or (piece, other.wording[at]) is (:reference(:by_answer(_)), :reference(:by_answer(_)))
  }

  claim written_line(one, :puzzle) == written_line(other, :puzzle)
}
