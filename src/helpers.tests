// Short ways to write a small puzzle, for the tests of any module.
import ./grid { Grid, Square }
import ./outcome { Outcome }
import ./puzzle { Puzzle }

// Builds a grid from rows with slashes between them.
pub fn grid_of(picture: Str) -> Grid {
  Grid.new(picture.split('/').map(row => row.char_list().map(c => square_of(c))))
}

fn square_of(c: Char) -> Square {
  if c == '#' { none } else { "{c}" }
}

// Writes a file from such a picture, and lines with "; " between them that start under Across.
fn file_of(picture: Str, lines: Str) -> Text {
  "Grid:\n{picture.replace("/", "\n")}\nAcross:\n{lines.replace("; ", "\n")}"
}

pub fn puzzle_of(picture: Str, lines: Str) -> Puzzle { Puzzle.parse(file_of(picture, lines)) }

pub fn outcome_of(picture: Str, lines: Str) -> Outcome { Outcome(file_of(picture, lines)) }

// Returns the lists that are written for that file, in the same form.
pub fn renumbered(picture: Str, lines: Str) -> Text {
  outcome = outcome_of(picture, lines)
  written = outcome.file_text()[outcome.puzzle.grid_text.size..].lines()
  written.filter(line => not line.is_empty()).join("; ").trim_prefix("Across:; ")
}

pub fn reported(picture: Str, lines: Str) -> Text { outcome_of(picture, lines).report() }
