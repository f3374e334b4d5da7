// Puts together a copy to send out: the puzzle for the solver, or its solution.
import unicode
import ./clue { Clue, Piece, hides_nothing }
import ./drawing { has_no_letters }
import ./editions { Edition, pieces_text, written_pieces }
import ./layout { Layout }
import ./puzzle { Puzzle }
import ./writing { list_lines, written_list }

fn is_note(line: Str) -> Bool { unicode.trim(line).starts_with("//") }

fn has_text(line: Str) -> Bool { not unicode.trim(line).is_empty() }

// Joining or converting files can leave several byte-order marks and CRs on a line.
fn bare_line(line: Str) -> Text {
  (_, unmarked) = unicode.split_prefix_where(line, c => c == '\u{feff}')
  unicode.split_suffix_where(unmarked, c => c == '\r').0
}

// The puzzle leaves out a line above the grid that's a note.
pub fn is_for_solver(line: [Piece]) -> Bool { not is_note(bare_line(pieces_text(line, :puzzle))) }

fn has_hidden_piece(pieces: [Piece]) -> Bool { pieces.any(piece => piece.is_hidden()) }

fn needs_work(clue: Clue) -> Bool { clue.is_blank() or has_hidden_piece(clue.wording) }

pub fn is_unfinished(layout: Layout) -> Bool {
  layout.clues.any(clue => clue.list is not none and needs_work(clue))
    or layout.preamble.any(line => has_hidden_piece(line) and is_for_solver(line))
}

fn preamble_lines(layout: Layout, edition: Edition) -> List<Text> {
  claim result.size == layout.preamble.size
    and every at, pieces in layout.preamble { result[at] == written_pieces(pieces, edition) }

  layout.preamble.map(pieces => pieces_text(pieces, edition))
}

spec fn is_one_of(line: Str, preamble: [Text]) -> Bool {
  any written in preamble { line == bare_line(written) }
}

fn title_lines(preamble: [Text], edition: Edition) -> List<Text> {
  claim every line in result {
    is_one_of(line, preamble) and (edition == :solution or not is_note(line))
  }

  shown =
    preamble.map(line => bare_line(line)).filter(line => edition == :solution or not is_note(line))
  first = shown.find_where(line => has_text(line)) else return []
  last = shown.find_last_where(line => has_text(line)) else panic("some line has text")
  copy shown[first..last + 1]
}

fn headed(heading: Str, lines: [Text]) -> List<Text> {
  if lines.is_empty() { [] } else { ["{heading}"] + lines }
}

spec fn written_part(heading: [u8], lines: [[u8]]) -> [[u8]] {
  if lines.size == 0 { [] } else { [heading] + lines }
}

// These are the only lines that a solver may see.
spec fn is_public(line: Str, puzzle: Puzzle, layout: Layout) -> Bool {
  line is "DRAFT" | "Across" | "Down"
    or (is_one_of(line, preamble_lines(layout, :puzzle)) and not is_note(line))
    or has_no_letters(line)
    or written_list(puzzle.grid, layout, :across, :puzzle).has(line)
    or written_list(puzzle.grid, layout, :down, :puzzle).has(line)
}

// The line is one of those above the grid, with nothing hidden.
spec fn is_whole(line: Str, layout: Layout) -> Bool {
  any at, pieces in layout.preamble {
    hides_nothing(pieces) and line == bare_line(preamble_lines(layout, :puzzle)[at])
  }
}

fn copy_parts(puzzle: Puzzle, layout: Layout, edition: Edition) -> [List<Text>; 5] {
  proved require layout.fits(puzzle.grid)

  claim result[0].has("DRAFT") == is_unfinished(layout)
  claim result[3] == written_part("Across", written_list(puzzle.grid, layout, :across, edition))
  claim result[4] == written_part("Down", written_list(puzzle.grid, layout, :down, edition))
  claim if edition == :puzzle {
    every lines in result {
      every line in lines { is_public(line, puzzle, layout) }
    }
  }

  // A puzzle with "[?]" in place of a reference never goes out as finished.
  claim if edition == :puzzle and not result[0].has("DRAFT") {
    (every line in result[1] { is_whole(line, layout) })
      and every clue in layout.clues { clue.list is none or hides_nothing(clue.wording) }
  }

  [
    if is_unfinished(layout) { ["DRAFT"] } else { [] },
    title_lines(preamble_lines(layout, edition), edition),
    drawing.grid_lines(puzzle.grid, has_letters: edition == :solution),
    headed("Across", list_lines(puzzle.grid, layout, :across, edition)),
    headed("Down", list_lines(puzzle.grid, layout, :down, edition)),
  ]
}

pub fn copy_text(puzzle: Puzzle, layout: Layout, edition: Edition) -> Text {
  proved require layout.fits(puzzle.grid) and edition != :file

  parts = copy_parts(puzzle, layout, edition)
  parts.filter(lines => not lines.is_empty()).map(lines => lines.join("\n") + "\n").join("\n")
}
