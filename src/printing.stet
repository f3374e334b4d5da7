// Puts together a copy to send out: the puzzle for the solver, or its solution.
import unicode
import ./clue { Clue, Edition, Piece, hides_nothing, pieces_text, shown_piece, written_piece }
import ./drawing { has_no_letters }
import ./layout { Layout }
import ./puzzle { Puzzle }
import ./writing { list_lines, written_list }

fn needs_work(clue: Clue) -> Bool {
  clue.is_blank() or clue.wording.any(piece => piece is :reference(:by_answer(_) | :by_spelling(_)))
}

pub fn is_unfinished(layout: Layout) -> Bool {
  layout.clues.any(clue => clue.list is not none and needs_work(clue))
}

fn is_note(line: Str) -> Bool { unicode.trim(line).starts_with("//") }

fn has_text(line: Str) -> Bool { not unicode.trim(line).is_empty() }

// Joining or converting files can leave several byte-order marks and CRs on a line.
fn bare_line(line: Str) -> Text {
  (_, unmarked) = unicode.split_prefix_where(line, c => c == '\u{feff}')
  unicode.split_suffix_where(unmarked, c => c == '\r').0
}

spec fn is_on_shelf(spelling: Str, clues: [Clue]) -> Bool {
  any clue in clues {
    clue.list is none and clue.is_written() and clue.answer.spelling == spelling
  }
}

fn shelved_spellings(clues: [Clue]) -> Set<Text> {
  claim every spelling: Text { result.has(spelling) == is_on_shelf(spelling, clues) }

  var spellings = Set<Text>()
  for clue in clues {
    if clue.list is none and clue.is_written() { spellings.add(clue.answer.spelling) }
  }

  spellings
}

// Words in braces above the grid are printed as they are, unless they spell an answer on the shelf.
// That's how an earlier run leaves a reference to it, so the puzzle has to hide them.
spec fn shown_above_grid(piece: Piece, clues: [Clue], edition: Edition) -> [u8] {
  if piece is :reference(:by_spelling(answer)) and not is_on_shelf(answer.spelling, clues) {
    return written_piece(piece)
  }

  shown_piece(piece, edition)
}

fn preamble_lines(layout: Layout, edition: Edition) -> List<Text> {
  claim result.size == layout.preamble.size and every at, pieces in layout.preamble {
    result[at] == pieces.flat_map(piece => shown_above_grid(piece, layout.clues, edition))
  }

  shelved = shelved_spellings(layout.clues)
  var lines = List<Text>()
  for pieces in layout.preamble {
    var text = ""
    for at, piece in pieces {
      invariant text == pieces[..at].flat_map(done => shown_above_grid(done, layout.clues, edition))

      is_aside = piece is :reference(:by_spelling(answer)) and not shelved.has(answer.spelling)
      text.add(pieces_text([piece], if is_aside { :file } else { edition }))
    }

    lines.push(text)
  }

  lines
}

spec fn is_one_of(line: Str, preamble: [Text]) -> Bool {
  any written in preamble { line == bare_line(written) }
}

fn title_lines(preamble: [Text], edition: Edition) -> List<Text> {
  claim every line in result {
    is_one_of(line, preamble) and (edition == :solution or not is_note(line))
  }

  shown =
    preamble.map(line => bare_line(line)).filter(line => edition == :solution or not is_note(line))
  first = shown.find_where(line => has_text(line)) else return []
  last = shown.find_last_where(line => has_text(line)) else panic("some line has text")
  copy shown[first..last + 1]
}

fn headed(heading: Str, lines: [Text]) -> List<Text> {
  if lines.is_empty() { [] } else { ["{heading}"] + lines }
}

spec fn written_part(heading: [u8], lines: [[u8]]) -> [[u8]] {
  if lines.size == 0 { [] } else { [heading] + lines }
}

// These are the only lines that a solver may see.
spec fn is_public(line: Str, puzzle: Puzzle, layout: Layout) -> Bool {
  line is "DRAFT" | "Across" | "Down"
    or (is_one_of(line, preamble_lines(layout, :puzzle)) and not is_note(line))
    or has_no_letters(line)
    or written_list(puzzle.grid, layout, :across, :puzzle).has(line)
    or written_list(puzzle.grid, layout, :down, :puzzle).has(line)
}

// The line is one of those above the grid, with nothing hidden.
spec fn is_whole(line: Str, layout: Layout) -> Bool {
  any at, pieces in layout.preamble {
    hides_nothing(pieces) and line == bare_line(preamble_lines(layout, :puzzle)[at])
  }
}

fn copy_parts(puzzle: Puzzle, layout: Layout, edition: Edition) -> [List<Text>; 5] {
  proved require layout.fits(puzzle.grid)

  claim result[0].has("DRAFT") == is_unfinished(layout)
  claim result[3] == written_part("Across", written_list(puzzle.grid, layout, :across, edition))
  claim result[4] == written_part("Down", written_list(puzzle.grid, layout, :down, edition))
  claim if edition == :puzzle {
    every lines in result {
      every line in lines { is_public(line, puzzle, layout) }
    }
  }

  // A puzzle with "[?]" in place of a reference never goes out as finished.
  claim if edition == :puzzle and not result[0].has("DRAFT") {
    (every line in result[1] { is_whole(line, layout) })
      and every clue in layout.clues { clue.list is none or hides_nothing(clue.wording) }
  }

  [
    if is_unfinished(layout) { ["DRAFT"] } else { [] },
    title_lines(preamble_lines(layout, edition), edition),
    drawing.grid_lines(puzzle.grid, has_letters: edition == :solution),
    headed("Across", list_lines(puzzle.grid, layout, :across, edition)),
    headed("Down", list_lines(puzzle.grid, layout, :down, edition)),
  ]
}

pub fn copy_text(puzzle: Puzzle, layout: Layout, edition: Edition) -> Text {
  proved require layout.fits(puzzle.grid) and edition != :file

  parts = copy_parts(puzzle, layout, edition)
  parts.filter(lines => not lines.is_empty()).map(lines => lines.join("\n") + "\n").join("\n")
}
