// Writes a clue's line, and any text with references, for the file, the puzzle or the solution.
// Each function follows the spec that it's proved to match. They look alike, but have to stay
// separate, or one slip would change both.
import unicode
import ./answer { written_count }
import ./clue { Clue, Piece, Reference }
import ./grid { Name, names_text, written_names }

// What a line is written for: the setter's own file, or one of the copies that she sends out.
pub type Edition = file | puzzle | solution

spec fn written_piece(piece: Piece) -> [u8] {
  match piece {
    :words(words) | :aside(words) => words.bytes
    :reference(:by_number(names)) => ['{'] + written_names(names) + ['}']
    :reference(:by_answer(answer) | :by_spelling(answer)) => ['{'] + answer.spelling.bytes + ['}']
  }
}

pub fn reference_text(reference: Reference) -> Text {
  claim result == written_piece(:reference(reference))

  match reference {
    :by_number(names) => "\{{names_text(names)}}"
    :by_answer(answer) | :by_spelling(answer) => "\{{answer.spelling}}"
  }
}

// In a copy, numbers lose their braces. The puzzle hides anything else that's in braces.
spec fn shown_piece(piece: Piece, edition: Edition) -> [u8] {
  match (piece, edition) {
    (:reference(:by_number(names)), :puzzle | :solution) => written_names(names)
    (:reference(_) | :aside(_), :puzzle) => "[?]"
    else => written_piece(piece)
  }
}

pub spec fn written_pieces(pieces: [Piece], edition: Edition) -> [u8] {
  pieces.flat_map(piece => shown_piece(piece, edition))
}

pub fn pieces_text(pieces: [Piece], edition: Edition) -> Text {
  claim result == written_pieces(pieces, edition)

  var text = ""
  for piece in pieces {
    match piece {
      :words(words) => text.add(words)
      :reference(:by_number(names)) if edition != :file => text.add(names_text(names))
      :reference(_) | :aside(_) if edition == :puzzle => text.add("[?]")
      :reference(reference) => text.add(reference_text(reference))
      :aside(aside) => text.add(aside)
    }
  }

  text
}

// The first number leaves its direction to the list's heading.
spec fn written_label(clue: Clue) -> [u8] {
  first = clue.label.first() else return "?"
  if first.direction != clue.list { return written_names(clue.label) }
  written_names(clue.label.with_item_at(0, Name { number: first.number, direction: none }))
}

fn label_text(clue: Clue) -> Text {
  claim result == written_label(clue)

  if clue.label.is_empty() { return "?" }
  var label = copy clue.label
  if label[0].direction == clue.list { label[0].direction = none }
  names_text(label)
}

// The line that README.md describes: `NUMBER. Wording (count) = ANSWER // note`.
spec fn written_in_file(clue: Clue) -> [u8] {
  var line = written_label(clue) + ". "
  if clue.wording.size > 0 { line = line + written_pieces(clue.wording, :file) + " " }

  line = line + "(" + written_count(clue.answer.words) + ") = " + clue.answer.spelling
  note = clue.note else return line
  line + " //" + written_pieces(note, :file)
}

fn file_line(clue: Clue) -> Text {
  claim result == written_in_file(clue)

  var text = "{label_text(clue)}. "
  if not clue.is_blank() { text.add("{pieces_text(clue.wording, :file)} ") }
  text.add("({clue.answer.count()}) = {clue.answer.spelling}")
  if clue.note is some(note) { text.add(" //{pieces_text(note, :file)}") }
  text
}

spec fn written_in_puzzle(clue: Clue) -> [u8] {
  wording = if clue.wording.size == 0 {
    "[no clue]".bytes
  } else {
    written_pieces(clue.wording, :puzzle)
  }

  written_label(clue) + ". " + wording + " (" + written_count(clue.answer.words) + ")"
}

fn puzzle_line(clue: Clue) -> Text {
  claim result == written_in_puzzle(clue)

  wording = if clue.is_blank() { "[no clue]" } else { pieces_text(clue.wording, :puzzle) }
  "{label_text(clue)}. {wording} ({clue.answer.count()})"
}

// Returns what follows the answer in the solution.
fn explanation(clue: Clue) -> Text {
  note = pieces_text(clue.note_pieces(), :solution)
  trimmed = unicode.trim(note)
  if trimmed.is_empty() { "" } else { ": {trimmed}" }
}

spec fn written_in_solution(clue: Clue) -> [u8] {
  written_label(clue) + ". " + clue.answer.spelling + explanation(clue)
}

fn solution_line(clue: Clue) -> Text {
  claim result == written_in_solution(clue)

  "{label_text(clue)}. {clue.answer.spelling}{explanation(clue)}"
}

pub spec fn written_line(clue: Clue, edition: Edition) -> [u8] {
  match edition {
    :file => written_in_file(clue)
    :puzzle => written_in_puzzle(clue)
    :solution => written_in_solution(clue)
  }
}

// Returns the clue's line. Its count always comes from its answer.
pub fn clue_line(clue: Clue, edition: Edition) -> Text {
  claim result == written_line(clue, edition)

  match edition {
    :file => file_line(clue)
    :puzzle => puzzle_line(clue)
    :solution => solution_line(clue)
  }
}

// Two clues look the same in the puzzle whatever their notes are, and whatever letters are in their
// answers and their spelled-out references.
pub proof fn puzzle_hides_secrets(one: Clue, other: Clue) {
  require one.label == other.label and one.list == other.list
  require one.answer.words == other.answer.words
  require one.wording.size == other.wording.size
  require every at, piece in one.wording {
    piece == other.wording[at]
      or (piece, other.wording[at]) is (:reference(:by_answer(_)), :reference(:by_answer(_)))
  }

  claim written_line(one, :puzzle) == written_line(other, :puzzle)
}
