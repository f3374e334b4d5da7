// What a clue is made of. line.stet reads one, and editions.stet writes it.
import ./answer { Answer }
import ./grid { Direction, Name }

// A reference names a clue by its numbers, or else by its answer. Braces have other uses in a note,
// as in {s}CAT, so words there only name an answer that's listed with the very same spelling.
pub type Reference = by_number(List<Name>) | by_answer(Answer) | by_spelling(Answer)

// In a note or the preamble, a pair of braces may hold something that can't be a reference, such
// as {1 and 2}. That's an aside, and its text includes the braces.
pub type Piece = words(Text) | reference(Reference) | aside(Text)

pub data Clue {
  line: Int,
  list: Direction?,   // This is none on the shelf.
  label: List<Name>,  // This is empty for "?".
  wording: List<Piece>,
  count: Text?,
  answer: Answer,
  note: List<Piece>?,
}

pub fn Clue.is_blank(self) -> Bool { @wording.is_empty() }

// Only a blank with no note can be dropped without losing some of the setter's work.
pub fn Clue.is_written(self) -> Bool { not @is_blank() or @note is not none }

// The command never writes such a line, so the setter has just added it.
pub fn Clue.is_new_blank(self) -> Bool { not @is_written() and @label.is_empty() }

pub fn Clue.note_pieces(self) -> [Piece] { @note else [] }

// Says whether the puzzle has "[?]" in its place.
pub fn Piece.is_hidden(self) -> Bool { self is not :words(_) | :reference(:by_number(_)) }

// The puzzle has no "[?]" in place of any of these.
pub spec fn hides_nothing(pieces: [Piece]) -> Bool {
  every piece in pieces { piece is :words(_) | :reference(:by_number(_)) }
}

pub fn references_in(pieces: [Piece]) -> List<Reference> {
  pieces.filter_map(piece => if piece is :reference(reference) { reference } else { none })
}

pub fn Clue.references(self) -> List<Reference> {
  references_in(@wording) + references_in(@note_pieces())
}
