// Points out what may mislead a solver, or give an answer away, once the file is renumbered.
import unicode
import ./answer { is_letter }
import ./clue { Clue, Piece }
import ./editions { pieces_text, reference_text }
import ./preamble { is_for_solver }

fn left_in_braces(line: [Piece]) -> List<Text> {
  line
    .filter(piece => piece.is_hidden())
    .map(piece => "{pieces_text([piece], :file)} is left in braces, so the puzzle is unfinished")
}

fn stray_note(pieces: [Piece]) -> List<Text> {
  if not pieces_text(pieces, :puzzle).contains("//") { return [] }
  ["what follows \"//\" looks like a note, but the puzzle prints it"]
}

fn is_part_of_word(c: Char) -> Bool {
  is_letter(c) or c.is_digit() or unicode.category(c) == :nonspacing_mark
}

// The word may be wordplay, so it's never corrected.
fn stray_directions(pieces: [Piece]) -> List<Text> {
  var remarks = List<Text>()
  for at in 1..pieces.size {
    (:reference(reference), :words(words)) = (pieces[at - 1], pieces[at]) else continue
    (word, _) = unicode.split_prefix_where(unicode.trim(words), is_part_of_word)
    if reference is :by_number(_) and word.lower_ascii() is "across" | "down" {
      remarks.push(
        "\"{word}\" is outside the braces of {reference_text(reference)}, so it isn't kept up to date"
      )
    }
  }

  remarks
}

// References keep their braces here, so the 2 in "({2})" isn't taken for a count.
fn stray_counts(wording: [Piece]) -> List<Text> {
  text = pieces_text(wording, :file)
  var remarks = List<Text>()
  for opened in text.split('(').list()[1..] {
    (digits, _) = unicode.split_prefix_where(unicode.trim(opened), c => c.is_digit())
    if digits.size is 1 | 2 {
      brackets = if opened.cut(')') is (inside, some(_)) { "({inside})" } else { "({digits}" }
      remarks.push("{brackets} looks like a count, but is kept as wording")
    }
  }

  remarks
}

// Returns the remarks on a line of the preamble.
pub fn line_remarks(line: [Piece]) -> List<Text> {
  if not is_for_solver(line) { return stray_directions(line) }
  left_in_braces(line) + stray_note(line) + stray_directions(line)
}

pub fn clue_remarks(clue: Clue) -> List<Text> {
  if clue.list is none { return [] }
  stray_note(clue.wording)
    + stray_counts(clue.wording)
    + stray_directions(clue.wording)
    + stray_directions(clue.note_pieces())
}
