// Writes a renumbered clue file.
import ./grid { Direction, Grid }
import ./layout { Layout }
import ./puzzle { Puzzle, Section }

// A clue is listed at its first entry, and its other entries point there.
fn entry_line(grid: Grid, layout: Layout, entry: Size) -> Text {
  owner = layout.seating.owners[entry] else panic("every entry has a clue or a blank")
  first = layout.seating.runs[owner][0]
  if first == entry { return layout.clues[owner].text() }
  "{grid.entries[entry].number}. See {grid.name(first).text()}"
}

fn list_lines(grid: Grid, layout: Layout, direction: Direction) -> List<Text> {
  claim every at, entry in grid.entries {
    if entry.direction == direction { result.has(entry_line(grid, layout, at)) }
  }

  var lines = List<Text>()
  for at, entry in grid.entries {
    if entry.direction == direction { lines.push(entry_line(grid, layout, at)) }
  }

  lines
}

fn shelf_lines(layout: Layout) -> List<Text> {
  claim every at, clue in layout.clues {
    if clue.is_written() and not layout.seating.is_seated(at) { result.has(clue.text()) }
  }

  var lines = List<Text>()
  for at, clue in layout.clues {
    if clue.is_written() and not layout.seating.is_seated(at) { lines.push(clue.text()) }
  }

  lines
}

fn add_section(edit lines: List<Text>, section: Section, body: [Text]) {
  claim every line in old lines + body { lines.has(line) }

  if body.is_empty() { return }
  lines.push("")
  lines.push(section.heading)
  lines.extend(body)
}

// Returns the lines that come after the grid.
fn file_lines(puzzle: Puzzle, layout: Layout) -> List<Text> {
  require layout.seating.owners.size == puzzle.grid.entries.size
  require layout.seating.runs.size == layout.clues.size

  // Every clue with wording or a note has a line, in a list or on the shelf.
  claim every clue in layout.clues {
    if clue.wording.size > 0 or clue.note is not none { result.has(clue.text()) }
  }

  var lines = List<Text>()
  add_section(edit lines, :across, list_lines(puzzle.grid, layout, :across))
  add_section(edit lines, :down, list_lines(puzzle.grid, layout, :down))
  add_section(edit lines, :shelf, shelf_lines(layout))

  // A clue that's in the grid is on its first entry's line.
  prove every at, clue in layout.clues {
    if layout.seating.is_seated(at) {
      entry_line(puzzle.grid, layout, layout.seating.runs[at][0]) == clue.text()
    }
  }

  lines
}

pub fn file_text(puzzle: Puzzle, layout: Layout) -> Text {
  puzzle.top + file_lines(puzzle, layout).map(line => line + puzzle.line_ending).join("")
}
