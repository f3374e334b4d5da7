import ./grid { Grid, Square }

// Builds a grid from rows with slashes between them.
pub fn grid_of(picture: Str) -> Grid {
  Grid.new(picture.split('/').map(row => row.char_list().map(c => square_of(c))))
}

fn square_of(c: Char) -> Square {
  if c == '#' { none } else { c }
}
