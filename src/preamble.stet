// The preamble is the lines above "Grid:". This reads them, and decides what a copy shows of them.
import unicode
import ./braces { parse_free_text }
import ./clue { Piece, hides_nothing }
import ./editions { Edition, pieces_text }
import ./mistake { Mistake }

// Each line is read as free text. Its pieces keep every byte but the final LF.
pub type Preamble = List<List<Piece>>

pub fn parse_preamble(lines: [Str]) -> Preamble {
  var preamble = Preamble()
  for index, line in lines {
    preamble.push(parse_free_text(line) catch problem { fail Mistake { line: index + 1, problem } })
  }

  preamble
}

pub fn is_note(line: Str) -> Bool { unicode.trim(line).starts_with("//") }

fn has_text(line: Str) -> Bool { not unicode.trim(line).is_empty() }

// Joining or converting files can leave several byte-order marks and CRs on a line.
fn bare_line(line: Str) -> Text {
  (_, unmarked) = unicode.split_prefix_where(line, c => c == '\u{feff}')
  unicode.split_suffix_where(unmarked, c => c == '\r').0
}

// Returns none if the copy leaves the line out, as the puzzle does with a note.
fn printed_line(pieces: [Piece], edition: Edition) -> Text? {
  line = bare_line(pieces_text(pieces, edition))
  if edition == :solution or not is_note(line) { line } else { none }
}

pub fn is_for_solver(pieces: [Piece]) -> Bool { printed_line(pieces, :puzzle) is not none }

// The line is one of the preamble's, as this edition writes it.
pub spec fn is_from_preamble(line: Str, preamble: Preamble, edition: Edition) -> Bool {
  any pieces in preamble { line == bare_line(pieces_text(pieces, edition)) }
}

// The line is one of the preamble's, in which the puzzle has no "[?]" in place of anything.
pub spec fn is_from_preamble_unhidden(line: Str, preamble: Preamble) -> Bool {
  any pieces in preamble {
    hides_nothing(pieces) and line == bare_line(pieces_text(pieces, :puzzle))
  }
}

// Returns the lines that a copy has, without any blank ones at the start or the end.
pub fn printed_preamble(preamble: Preamble, edition: Edition) -> List<Text> {
  claim every line in result {
    is_from_preamble(line, preamble, edition) and (edition == :solution or not is_note(line))
  }

  shown = preamble.filter_map(pieces => printed_line(pieces, edition))
  first = shown.find_where(line => has_text(line)) else return []
  last = shown.find_last_where(line => has_text(line)) else panic("some line has text")
  copy shown[first..last + 1]
}
