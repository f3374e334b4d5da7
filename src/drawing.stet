// Draws a numbered grid in boxes.
import ./grid { Grid, Position, Square }

const min_width = 3

pub spec fn has_no_letters(line: [u8]) -> Bool {
  every byte in line { byte is '+' | '-' | '|' | '#' | ' ' | '0'..='9' }
}

// The last entry has the largest number.
fn square_width(grid: Grid) -> Size {
  last = grid.entries.last() else return min_width
  max(min_width, "{last.number}".size)
}

fn upper_half(square: Square, number: Int?, width: Size) -> Text {
  claim has_no_letters(result)

  if square is none { return "#".repeat(width) }
  if number is some(shown) { "{shown}".pad_end(width) } else { " ".repeat(width) }
}

fn lower_half(square: Square, has_letters: Bool, width: Size) -> Text {
  letter = square else return "#".repeat(width)
  if has_letters { " {letter}" + " ".repeat(width - 2) } else { " ".repeat(width) }
}

pub fn grid_lines(grid: Grid, has_letters: Bool) -> List<Text> {
  claim has_letters or every line in result { has_no_letters(line) }

  width = square_width(grid)
  numbers = Map.of(grid.entries, entry => (entry.start, entry.number))
  border = "+" + ("-".repeat(width) + "+").repeat(grid.rows[0].size)
  var lines: List<Text> = [border]
  for row, squares in grid.rows {
    var upper = "|", lower = "|"
    for column, square in squares {
      upper.add(upper_half(square, numbers.get(Position { row, column }), width) + "|")
      lower.add(lower_half(square, has_letters, width) + "|")
    }

    lines += [upper, lower, border]
  }

  lines
}
