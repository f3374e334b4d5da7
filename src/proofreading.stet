// Points out what may mislead a solver, or give an answer away, once the file is renumbered.
import ./clue { Clue, Piece, pieces_text }
import ./printing { is_for_solver }

fn left_in_braces(line: [Piece]) -> List<Text> {
  line
    .filter(piece => piece.is_hidden())
    .map(piece => "{pieces_text([piece], :file)} is left in braces, so the puzzle is unfinished")
}

fn stray_note(pieces: [Piece]) -> List<Text> {
  if not pieces_text(pieces, :puzzle).contains("//") { return [] }
  ["what follows \"//\" looks like a note, but the puzzle prints it"]
}

// Returns the remarks on a line above the grid.
pub fn line_remarks(line: [Piece]) -> List<Text> {
  if is_for_solver(line) { left_in_braces(line) + stray_note(line) } else { [] }
}

pub fn clue_remarks(clue: Clue) -> List<Text> {
  if clue.list is none { return [] }
  stray_note(clue.wording)
}
