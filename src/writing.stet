// Writes a renumbered clue file, and the lists that its printed copies share with it.
import ./editions { Edition, clue_line, pieces_text, written_line, written_pieces }
import ./grid { Direction, Grid, written_name }
import ./layout { Layout }
import ./puzzle { Puzzle, Section }

// A clue is listed at its first entry, and its other entries give the first name in its label.
spec fn written_entry(grid: Grid, layout: Layout, at: Int, edition: Edition) -> [u8] {
  entry = grid.entries.get(at) else return []
  some(some(owner)) = layout.seating.owners.get(at) else return []
  clue = layout.clues.get(owner) else return []
  first = clue.label.first() else return []
  if first.fits(entry) { return written_line(clue, edition) }
  signed_decimal(entry.number) + ". See " + written_name(first)
}

// One line for each entry that goes this way, in the grid's order.
pub spec fn written_list(
  grid: Grid,
  layout: Layout,
  direction: Direction,
  edition: Edition,
) -> [[u8]] {
  range_list(0, grid.entries.size)
    .filter(at => grid.entries[at].direction == direction)
    .map(at => written_entry(grid, layout, at, edition))
}

spec fn written_shelf(layout: Layout) -> [[u8]] {
  layout.clues
    .filter(clue => clue.label.size == 0 and (clue.wording.size > 0 or clue.note is not none))
    .map(clue => written_line(clue, :file))
}

spec fn written_section(heading: [u8], body: [[u8]]) -> [[u8]] {
  if body.size == 0 { [] } else { [[], heading] + body }
}

spec fn written_lists(grid: Grid, layout: Layout) -> [[u8]] {
  written_section("Across:", written_list(grid, layout, :across, :file))
    + written_section("Down:", written_list(grid, layout, :down, :file))
    + written_section("Shelf:", written_shelf(layout))
}

fn entry_line(grid: Grid, layout: Layout, entry: Size, edition: Edition) -> Text {
  proved require layout.fits(grid) and entry < grid.entries.size

  claim result == written_entry(grid, layout, entry, edition)

  owner = layout.seating.owners[entry] else panic("every entry has a clue or a blank")
  first = layout.seating.runs[owner][0]
  if first == entry { return clue_line(layout.clues[owner], edition) }
  "{grid.entries[entry].number}. See {grid.name(first).text()}"
}

pub fn list_lines(
  grid: Grid,
  layout: Layout,
  direction: Direction,
  edition: Edition,
) -> List<Text> {
  proved require layout.fits(grid)

  claim result == written_list(grid, layout, direction, edition)
  claim every at, entry in grid.entries {
    if entry.direction == direction { result.has(entry_line(grid, layout, at, edition)) }
  }

  var lines = List<Text>()
  for at, entry in grid.entries {
    if entry.direction == direction { lines.push(entry_line(grid, layout, at, edition)) }
  }

  lines
}

fn shelf_lines(layout: Layout) -> List<Text> {
  proved require layout.seating.runs.size == layout.clues.size
    and every at, clue in layout.clues { clue.label.size == layout.seating.runs[at].size }

  claim result == written_shelf(layout)
  claim every at, clue in layout.clues {
    if clue.is_written() and not layout.seating.is_seated(at) { result.has(clue_line(clue, :file)) }
  }

  var lines = List<Text>()
  for at, clue in layout.clues {
    if clue.is_written() and not layout.seating.is_seated(at) { lines.push(clue_line(clue, :file)) }
  }

  lines
}

fn add_section(edit lines: List<Text>, section: Section, body: [Text]) {
  claim lines == old lines + written_section(section.heading, body)
  claim every line in old lines + body { lines.has(line) }

  if body.is_empty() { return }
  lines.push("")
  lines.push(section.heading)
  lines.extend(body)
}

// Returns the lines that come after the grid.
fn file_lines(puzzle: Puzzle, layout: Layout) -> List<Text> {
  proved require layout.fits(puzzle.grid)

  claim result == written_lists(puzzle.grid, layout)

  // Every clue with wording or a note has a line, in a list or on the shelf.
  claim every clue in layout.clues {
    if clue.wording.size > 0 or clue.note is not none { result.has(clue_line(clue, :file)) }
  }

  var lines = List<Text>()
  add_section(edit lines, :across, list_lines(puzzle.grid, layout, :across, :file))
  add_section(edit lines, :down, list_lines(puzzle.grid, layout, :down, :file))
  add_section(edit lines, :shelf, shelf_lines(layout))

  // A clue that's in the grid is on its first entry's line.
  prove every at, clue in layout.clues {
    if layout.seating.is_seated(at) {
      entry_line(puzzle.grid, layout, layout.seating.runs[at][0], :file) == clue_line(clue, :file)
    }
  }

  lines
}

pub fn file_text(puzzle: Puzzle, layout: Layout) -> Text {
  proved require layout.fits(puzzle.grid)

  claim result
    == layout.preamble.flat_map(pieces => written_pieces(pieces, :file) + "\n")
      + puzzle.grid_text
      + written_lists(puzzle.grid, layout).flat_map(line => line + puzzle.line_ending)

  var text = ""
  for pieces in layout.preamble { text.add(pieces_text(pieces, :file) + "\n") }
  text.add(puzzle.grid_text)
  for line in file_lines(puzzle, layout) { text.add(line + puzzle.line_ending) }
  text
}
