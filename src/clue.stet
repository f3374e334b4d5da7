// One line of a clue list, such as `5, 12 down. Dog after {3} (3,6) = RED SETTER // a note`.
import unicode
import ./answer { Answer }
import ./braces { parse_free_text, parse_wording }
import ./counts { has_count_before, split_count }
import ./grid { Direction, Name }
import ./labels { parse_label, parse_names }
import ./mistake { Problem }

// A reference names a clue by its numbers, or else by its answer. Braces have other uses in a note,
// as in {s}CAT, so words there only name an answer that's listed with the very same spelling.
pub type Reference = by_number(List<Name>) | by_answer(Answer) | by_spelling(Answer)

// In a note or above the grid, a pair of braces may hold something that can't be a reference, such
// as {1 and 2}. That's an aside, and its text includes the braces.
pub type Piece = words(Text) | reference(Reference) | aside(Text)

pub data Clue {
  line: Int,
  list: Direction?,   // This is none on the shelf.
  label: List<Name>,  // This is empty for "?".
  wording: List<Piece>,
  count: Text?,
  answer: Answer,
  note: List<Piece>?,
}

// A line such as "12. See 5".
pub data Pointer { from: Name, to: Name }

// "?. See 5" is a pointer from nowhere.
pub type Line = clue(Clue) | pointer(Pointer?)

pub fn Clue.is_blank(self) -> Bool { @wording.is_empty() }

// Only a blank with no note can be dropped without losing some of the setter's work.
pub fn Clue.is_written(self) -> Bool { not @is_blank() or @note is not none }

// The command never writes such a line, so the setter has just added it.
pub fn Clue.is_new_blank(self) -> Bool { not @is_written() and @label.is_empty() }

pub fn Clue.note_pieces(self) -> [Piece] { @note else [] }

// Says whether the puzzle has "[?]" in its place.
pub fn Piece.is_hidden(self) -> Bool { self is not :words(_) | :reference(:by_number(_)) }

// The puzzle has no "[?]" in place of any of these.
pub spec fn hides_nothing(pieces: [Piece]) -> Bool {
  every piece in pieces { piece is :words(_) | :reference(:by_number(_)) }
}

pub fn references_in(pieces: [Piece]) -> List<Reference> {
  pieces.filter_map(piece => if piece is :reference(reference) { reference } else { none })
}

pub fn Clue.references(self) -> List<Reference> {
  references_in(@wording) + references_in(@note_pieces())
}

// A note can only follow the answer, so "//" may come before any "=" in a clue.
fn split_note(text: Str) -> (Str, Str?) {
  equals_at = text.find_or_end('=')
  (before, note) = text[equals_at..].cut_text("//")
  (text[..equals_at + before.size], note)
}

// Returns the first name after "See", if the text has nothing but names there.
fn parse_see(text: Str) -> Name? {
  lowered = unicode.trim(text).lower_ascii()
  marked = try lowered.strip_prefix("see ")
  names = try parse_names(marked.trim_prefix("\{").trim_suffix("}"))
  names[0]
}

pub fn Line.parse(text: Str, line: Int, list: Direction?) -> Line {
  // A line with an answer is read or refused, and never passed over.
  claim if succeeds and text.cut('.') is (_, some(rest)) and rest.has('=') { result is :clue(_) }

  if unicode.trim(text).has('\r') { fail Problem.carriage_return }
  (numbers, some(rest)) = text.cut('.') else fail Problem.no_label
  label = parse_label(numbers, list) else fail Problem.no_label
  if not rest.has('=') and parse_see(rest) is some(to) {
    return :pointer(label.first().map(from => Pointer { from, to }))
  }

  (body, note_text) = split_note(rest.trim_end())
  (surface, some(padded)) = body.cut_last('=') else fail Problem.no_answer
  spelling = unicode.trim(padded)
  answer = Answer.parse(spelling) else fail Problem.bad_answer(spelling)
  right_count = answer.count()
  (wording, count) = split_count(unicode.trim(surface), right_count)
  if count is none and note_text is some(written) and has_count_before("=", written, right_count) {
    fail Problem.split_wording
  }

  if has_count_before("=", wording, right_count) or has_count_before("//", wording, right_count) {
    fail Problem.note_in_wording
  }

  note = if note_text is some(written) { parse_free_text(written) } else { none }
  :clue(Clue { line, list, label, wording: parse_wording(wording), count, answer, note })
}
