import ./grid { Grid, Square }
import ./layout
import ./puzzle { Puzzle }
import ./report
import ./writing

// Builds a grid from rows with slashes between them.
pub fn grid_of(picture: Str) -> Grid {
  Grid.new(picture.split('/').map(row => row.char_list().map(c => square_of(c))))
}

fn square_of(c: Char) -> Square {
  if c == '#' { none } else { "{c}" }
}

// Builds a puzzle from such a picture, and lines with "; " between them that start under Across.
pub fn puzzle_of(picture: Str, lines: Str) -> Puzzle {
  Puzzle.parse("Grid:\n{picture.replace("/", "\n")}\nAcross:\n{lines.replace("; ", "\n")}")
}

// Returns the lists that are written for that puzzle, in the same form.
pub fn renumbered(picture: Str, lines: Str) -> Text {
  puzzle = puzzle_of(picture, lines)
  written = writing.file_text(puzzle, layout.renumber(puzzle))[puzzle.grid_text.size..].lines()
  written.filter(line => not line.is_empty()).join("; ").trim_prefix("Across:; ")
}

// Returns the report on that puzzle.
pub fn reported(picture: Str, lines: Str) -> Text {
  puzzle = puzzle_of(picture, lines)
  report.describe(puzzle, layout.renumber(puzzle))
}
