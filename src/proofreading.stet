// Points out what may mislead a solver, or give an answer away, once the file is renumbered.
import ./clue { Piece, pieces_text }
import ./printing { is_for_solver }

fn left_in_braces(line: [Piece]) -> List<Text> {
  line
    .filter(piece => piece.is_hidden())
    .map(piece => "{pieces_text([piece], :file)} is left in braces, so the puzzle is unfinished")
}

// Returns the remarks on a line above the grid.
pub fn line_remarks(line: [Piece]) -> List<Text> {
  if is_for_solver(line) { left_in_braces(line) } else { [] }
}
