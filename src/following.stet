// Follows every reference in the clues and the preamble, and leaves the words around them alone.
// references.stet follows a single one.
import ./clue { Clue, Piece }
import ./mistake { Mistake }
import ./preamble { Preamble }
import ./references { Renumbering, is_unclear, keeps_positions, reference_keeps_answer }

spec fn is_same_piece(before: Piece, after: Piece) -> Bool {
  if before is :reference(_) { after is :reference(_) } else { after == before }
}

spec fn is_same_text(before: [Piece], after: [Piece]) -> Bool {
  after.size == before.size and every at, piece in before { is_same_piece(piece, after[at]) }
}

// Each reference is in its old place, and still points to the answer that it meant.
spec fn pieces_keep_answers(
  before: [Piece],
  after: [Piece],
  old_clues: [Clue],
  new_clues: [Clue],
) -> Bool {
  after.size == before.size and every at, piece in before {
    if piece is :reference(was) {
      after[at] is :reference(now) and reference_keeps_answer(was, now, old_clues, new_clues)
    }
  }
}

spec fn has_unclear_piece(pieces: [Piece], clues: [Clue]) -> Bool {
  any piece in pieces {
    piece is :reference(:by_number(names)) and is_unclear(names, clues)
  }
}

fn follow_in_pieces(pieces: [Piece], numbers: Renumbering) -> List<Piece> {
  claim if succeeds { is_same_text(pieces, result) }
  claim if succeeds {
    pieces_keep_answers(pieces, result, numbers.before.clues, numbers.after.clues)
  }

  claim fails == has_unclear_piece(pieces, numbers.before.clues)

  var new_pieces = List<Piece>()
  for piece in pieces {
    new_pieces.push(match piece {
      :words(_) | :aside(_) => piece
      :reference(reference) => :reference(numbers.follow(reference))
    })
  }

  new_pieces
}

// Only the numbers differ.
pub spec fn is_same_clue(before: Clue, after: Clue) -> Bool {
  after.answer == before.answer
    and is_same_text(before.wording, after.wording)
    and (after.note is none) == (before.note is none)
    and is_same_text(before.note_pieces(), after.note_pieces())
}

pub spec fn clue_keeps_answers(
  before: Clue,
  after: Clue,
  old_clues: [Clue],
  new_clues: [Clue],
) -> Bool {
  pieces_keep_answers(before.wording, after.wording, old_clues, new_clues)
    and pieces_keep_answers(before.note_pieces(), after.note_pieces(), old_clues, new_clues)
}

pub spec fn has_unclear_reference(clue: Clue, clues: [Clue]) -> Bool {
  has_unclear_piece(clue.wording, clues) or has_unclear_piece(clue.note_pieces(), clues)
}

fn follow_in_clue(clue: Clue, numbers: Renumbering) -> Clue {
  claim if succeeds { is_same_clue(clue, result) }
  claim if succeeds { result.label == clue.label and result.list == clue.list }
  claim if succeeds {
    clue_keeps_answers(clue, result, numbers.before.clues, numbers.after.clues)
  }

  claim fails == has_unclear_reference(clue, numbers.before.clues)

  {
    wording = follow_in_pieces(clue.wording, numbers)
    note = if clue.note is some(pieces) { follow_in_pieces(pieces, numbers) } else { none }
    Clue { ..clue, wording, note }
  } catch problem {
    fail Mistake { line: clue.line, problem }
  }
}

// Each line has the same words, and references to the same answers.
pub spec fn keeps_preamble(
  before: Preamble,
  after: Preamble,
  old_clues: [Clue],
  new_clues: [Clue],
) -> Bool {
  after.size == before.size and every at, pieces in before {
    is_same_text(pieces, after[at]) and pieces_keep_answers(pieces, after[at], old_clues, new_clues)
  }
}

pub spec fn has_unclear_line(preamble: Preamble, clues: [Clue]) -> Bool {
  any pieces in preamble { has_unclear_piece(pieces, clues) }
}

fn follow_in_preamble(preamble: Preamble, numbers: Renumbering) -> Preamble {
  claim if succeeds {
    keeps_preamble(preamble, result, numbers.before.clues, numbers.after.clues)
  }

  claim fails == has_unclear_line(preamble, numbers.before.clues)

  var lines = Preamble()
  for index, pieces in preamble {
    lines.push(follow_in_pieces(pieces, numbers) catch problem {
      fail Mistake { line: index + 1, problem }
    })
  }

  lines
}

// The preamble and the clues, once all their references have been followed.
pub data Followed { preamble: Preamble, clues: List<Clue> }

// `clues` are the old clues with their new labels, and then the new blanks.
pub fn follow_all(preamble: Preamble, old_clues: [Clue], clues: [Clue]) -> Followed {
  proved require keeps_positions(old_clues, clues)

  claim if succeeds {
    keeps_preamble(preamble, result.preamble, old_clues, result.clues)
  }

  claim if succeeds {
    result.clues.size == clues.size and every at, clue in clues {
      is_same_clue(clue, result.clues[at])
        and result.clues[at].label == clue.label
        and result.clues[at].list == clue.list
        and clue_keeps_answers(clue, result.clues[at], old_clues, result.clues)
    }
  }

  claim fails
    == (has_unclear_line(preamble, old_clues)
      or any clue in clues { has_unclear_reference(clue, old_clues) })

  numbers = Renumbering.new(old_clues, clues)
  new_preamble = follow_in_preamble(preamble, numbers)
  new_clues = clues.map(clue => follow_in_clue(clue, numbers))

  // The references were looked up among `clues`, but the claim is about `new_clues`.
  prove every at, clue in clues {
    clue_keeps_answers(clue, new_clues[at], old_clues, new_clues)
  } by {
    only_labels_matter(clue, new_clues[at], old_clues, clues, new_clues)
  }

  Followed { preamble: new_preamble, clues: new_clues }
}

// Where a reference points depends only on the clues' labels and answers.
proof fn only_labels_matter(
  before: Clue,
  after: Clue,
  old_clues: [Clue],
  these: [Clue],
  those: [Clue],
) {
  require clue_keeps_answers(before, after, old_clues, these)
  require those.size == these.size
  require every at, clue in these {
    those[at].label == clue.label and those[at].answer == clue.answer
  }

  claim clue_keeps_answers(before, after, old_clues, those)
}
