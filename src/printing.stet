// Puts together a copy to send out: the puzzle for the solver, or its solution.
import ./clue { Clue, Piece, hides_nothing }
import ./drawing { has_no_letters }
import ./editions { Edition }
import ./layout { Layout }
import ./preamble {
  is_for_solver, is_from_preamble, is_from_preamble_unhidden, is_note, printed_preamble,
}
import ./puzzle { Puzzle }
import ./writing { list_lines, written_list }

// The lines in each part of a copy. A part that's left out has none.
data Parts {
  draft_mark: List<Text>,
  preamble: List<Text>,
  grid: List<Text>,
  across: List<Text>,
  down: List<Text>,
}

fn Parts.in_order(self) -> [[Text]; 5] { [@draft_mark, @preamble, @grid, @across, @down] }

fn has_hidden_piece(pieces: [Piece]) -> Bool { pieces.any(piece => piece.is_hidden()) }

fn needs_work(clue: Clue) -> Bool { clue.is_blank() or has_hidden_piece(clue.wording) }

pub fn is_unfinished(layout: Layout) -> Bool {
  layout.clues.any(clue => clue.list is not none and needs_work(clue))
    or layout.preamble.any(pieces => has_hidden_piece(pieces) and is_for_solver(pieces))
}

fn headed(heading: Str, lines: [Text]) -> List<Text> {
  if lines.is_empty() { [] } else { ["{heading}"] + lines }
}

spec fn written_part(heading: [u8], lines: [[u8]]) -> [[u8]] {
  if lines.size == 0 { [] } else { [heading] + lines }
}

// These are the only lines that a solver may see.
spec fn is_public(line: Str, puzzle: Puzzle, layout: Layout) -> Bool {
  line is "DRAFT" | "Across" | "Down"
    or (is_from_preamble(line, layout.preamble, :puzzle) and not is_note(line))
    or has_no_letters(line)
    or written_list(puzzle.grid, layout, :across, :puzzle).has(line)
    or written_list(puzzle.grid, layout, :down, :puzzle).has(line)
}

fn copy_parts(puzzle: Puzzle, layout: Layout, edition: Edition) -> Parts {
  proved require layout.fits(puzzle.grid)

  claim result.draft_mark.has("DRAFT") == is_unfinished(layout)
  claim result.across == written_part("Across", written_list(puzzle.grid, layout, :across, edition))
  claim result.down == written_part("Down", written_list(puzzle.grid, layout, :down, edition))
  claim if edition == :puzzle {
    every lines in result.in_order() {
      every line in lines { is_public(line, puzzle, layout) }
    }
  }

  // A puzzle with "[?]" in place of a reference never goes out as finished.
  claim if edition == :puzzle and not result.draft_mark.has("DRAFT") {
    (every line in result.preamble { is_from_preamble_unhidden(line, layout.preamble) })
      and every clue in layout.clues { clue.list is none or hides_nothing(clue.wording) }
  }

  Parts {
    draft_mark: if is_unfinished(layout) { ["DRAFT"] } else { [] },
    preamble: printed_preamble(layout.preamble, edition),
    grid: drawing.grid_lines(puzzle.grid, has_letters: edition == :solution),
    across: headed("Across", list_lines(puzzle.grid, layout, :across, edition)),
    down: headed("Down", list_lines(puzzle.grid, layout, :down, edition)),
  }
}

pub fn copy_text(puzzle: Puzzle, layout: Layout, edition: Edition) -> Text {
  proved require layout.fits(puzzle.grid) and edition != :file

  parts = copy_parts(puzzle, layout, edition)
  parts.in_order()
    .filter(lines => not lines.is_empty())
    .map(lines => lines.join("\n") + "\n")
    .join("\n")
}
