// The one way from a file's bytes to what's written. The new file, its copies and the report all
// come from an Outcome, so they can't disagree.
import ./editions { Edition }
import ./layout { Layout, renumber }
import ./mistake { Mistake }
import ./printing
import ./puzzle { Puzzle }
import ./report { describe }
import ./writing

pub type Outcome { pub readonly puzzle: Puzzle, pub readonly layout: Layout }
  claim @layout.fits(@puzzle.grid)

fn decode(contents: [u8]) -> Str {
  if contents.utf8() is some(text) { return text }
  good_lines = contents.split('\n').list().find_where(line => line.utf8() is none)
  fail Mistake { line: 1 + (good_lines else panic("some line isn't UTF-8")), problem: :not_utf8 }
}

// Reads a clue file, and renumbers it.
pub fn Outcome.new(contents: [u8]) -> Outcome {
  puzzle = Puzzle.parse(decode(contents))
  layout = renumber(puzzle)
  Outcome { puzzle, layout }
}

pub fn Outcome.file_text(self) -> Text { writing.file_text(@puzzle, @layout) }

pub fn Outcome.copy_text(self, edition: Edition) -> Text {
  proved require edition != :file

  printing.copy_text(@puzzle, @layout, edition)
}

pub fn Outcome.report(self) -> Text { describe(@puzzle, @layout) }
