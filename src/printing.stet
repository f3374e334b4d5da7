// Puts together a copy to send out: the puzzle for the solver, or its solution.
import unicode
import ./clue { Clue, Edition }
import ./drawing
import ./layout { Layout }
import ./puzzle { Puzzle }
import ./writing { list_lines }

fn needs_work(clue: Clue) -> Bool {
  clue.is_blank() or clue.wording.any(piece => piece is :reference(:by_answer(_) | :by_spelling(_)))
}

pub fn is_unfinished(layout: Layout) -> Bool {
  layout.clues.any(clue => clue.list is not none and needs_work(clue))
}

fn is_note(line: Str) -> Bool { unicode.trim(line).starts_with("//") }

fn has_text(line: Str) -> Bool { not unicode.trim(line).is_empty() }

fn title_lines(preamble: [Text], edition: Edition) -> List<Text> {
  shown = preamble.filter(line => edition == :solution or not is_note(line))
  first = shown.find_where(line => has_text(line)) else return []
  last = shown.find_last_where(line => has_text(line)) else panic("some line has text")
  copy shown[first..last + 1]
}

fn headed(heading: Str, lines: [Text]) -> List<Text> {
  if lines.is_empty() { [] } else { ["{heading}"] + lines }
}

pub fn copy_text(puzzle: Puzzle, layout: Layout, edition: Edition) -> Text {
  proved require layout.fits(puzzle.grid) and edition != :file

  banner: List<Text> = if is_unfinished(layout) { ["DRAFT"] } else { [] }
  parts = [
    banner,
    title_lines(puzzle.preamble, edition),
    drawing.grid_lines(puzzle.grid, has_letters: edition == :solution),
    headed("Across", list_lines(puzzle.grid, layout, :across, edition)),
    headed("Down", list_lines(puzzle.grid, layout, :down, edition)),
  ]

  parts.filter(lines => not lines.is_empty()).map(lines => lines.join("\n") + "\n").join("\n")
}
