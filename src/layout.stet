// Gives the clues and their references new numbers, and every entry that's left over a blank.
import ./clue { Clue, Piece }
import ./grid { Grid, Name }
import ./mistake { Mistake }
import ./placing { spells_answers }
import ./preamble { Preamble }
import ./puzzle { Puzzle }
import ./references { Renumbering, is_unclear, keeps_positions, points_to, reference_keeps_answer }
import ./seating { Run, Seating }

pub data Layout {
  preamble: Preamble,
  clues: List<Clue>,  // The puzzle's clues in their old order, and then the new blanks.
  seating: Seating,
  abandoned: Set<Size>,  // The clues whose search ran out of steps.
}

spec fn is_same_piece(before: Piece, after: Piece) -> Bool {
  if before is :reference(_) { after is :reference(_) } else { after == before }
}

spec fn is_same_text(before: [Piece], after: [Piece]) -> Bool {
  after.size == before.size and every at, piece in before { is_same_piece(piece, after[at]) }
}

// Only the numbers differ.
spec fn is_same_clue(before: Clue, after: Clue) -> Bool {
  after.answer == before.answer
    and is_same_text(before.wording, after.wording)
    and (after.note is none) == (before.note is none)
    and is_same_text(before.note_pieces(), after.note_pieces())
}

// Each reference is in its old place, and still points to the answer that it meant.
spec fn pieces_keep_answers(
  before: [Piece],
  after: [Piece],
  old_clues: [Clue],
  new_clues: [Clue],
) -> Bool {
  after.size == before.size and every at, piece in before {
    if piece is :reference(was) {
      after[at] is :reference(now) and reference_keeps_answer(was, now, old_clues, new_clues)
    }
  }
}

spec fn clue_keeps_answers(
  before: Clue,
  after: Clue,
  old_clues: [Clue],
  new_clues: [Clue],
) -> Bool {
  pieces_keep_answers(before.wording, after.wording, old_clues, new_clues)
    and pieces_keep_answers(before.note_pieces(), after.note_pieces(), old_clues, new_clues)
}

// Each line has the same words, and references to the same answers.
spec fn keeps_preamble(
  before: Preamble,
  after: Preamble,
  old_clues: [Clue],
  new_clues: [Clue],
) -> Bool {
  after.size == before.size and every at, pieces in before {
    is_same_text(pieces, after[at]) and pieces_keep_answers(pieces, after[at], old_clues, new_clues)
  }
}

// The label names the run's entries in order, and the clue is in the list of the first. With no
// entries, it has no label and is on the shelf.
spec fn is_labeled(clue: Clue, grid: Grid, run: [Size]) -> Bool {
  clue.label.size == run.size
    and (every place, entry in run { grid.is_name_of(clue.label[place], entry) })
    and if run.size == 0 { clue.list is none } else { clue.list == grid.entries[run[0]].direction }
}

// Every entry has an owner, and Seating's own claims say that it can't have two. Each clue's
// entries spell its answer, and are the ones that its label names.
pub spec fn Layout.fits(self, grid: Grid) -> Bool {
  spells_answers(@seating, grid, @clues)
    and (every owner in @seating.owners { owner is not none })
    and every at, clue in @clues { is_labeled(clue, grid, @seating.runs[at]) }
}

spec fn has_unclear_piece(pieces: [Piece], clues: [Clue]) -> Bool {
  any piece in pieces {
    piece is :reference(:by_number(names)) and is_unclear(names, clues)
  }
}

spec fn has_unclear_reference(clue: Clue, clues: [Clue]) -> Bool {
  has_unclear_piece(clue.wording, clues) or has_unclear_piece(clue.note_pieces(), clues)
}

spec fn has_unclear_line(preamble: Preamble, clues: [Clue]) -> Bool {
  any pieces in preamble { has_unclear_piece(pieces, clues) }
}

fn blank_for(grid: Grid, entry: Size) -> Clue {
  answer = grid.entries[entry].word
  Clue { line: 0, list: none, label: [], wording: [], count: none, answer, note: none }
}

fn relabeled(clue: Clue, grid: Grid, run: Run) -> Clue {
  claim is_labeled(result, grid, run)

  Clue {
    ..clue,
    list: run.first().map(entry => grid.entries[entry].direction),
    label: run.map(entry => grid.name(entry)),
  }
}

fn follow_in_pieces(pieces: [Piece], numbers: Renumbering) -> List<Piece> {
  claim if succeeds { is_same_text(pieces, result) }
  claim if succeeds {
    pieces_keep_answers(pieces, result, numbers.before.clues, numbers.after.clues)
  }

  claim fails == has_unclear_piece(pieces, numbers.before.clues)

  var new_pieces = List<Piece>()
  for piece in pieces {
    new_pieces.push(match piece {
      :words(_) | :aside(_) => piece
      :reference(reference) => :reference(numbers.follow(reference))
    })
  }

  new_pieces
}

fn follow_in_clue(clue: Clue, numbers: Renumbering) -> Clue {
  claim if succeeds { is_same_clue(clue, result) }
  claim if succeeds { result.label == clue.label and result.list == clue.list }
  claim if succeeds {
    clue_keeps_answers(clue, result, numbers.before.clues, numbers.after.clues)
  }

  claim fails == has_unclear_reference(clue, numbers.before.clues)

  {
    wording = follow_in_pieces(clue.wording, numbers)
    note = if clue.note is some(pieces) { follow_in_pieces(pieces, numbers) } else { none }
    Clue { ..clue, wording, note }
  } catch problem {
    fail Mistake { line: clue.line, problem }
  }
}

fn follow_in_preamble(preamble: Preamble, numbers: Renumbering) -> Preamble {
  claim if succeeds {
    keeps_preamble(preamble, result, numbers.before.clues, numbers.after.clues)
  }

  claim fails == has_unclear_line(preamble, numbers.before.clues)

  var lines = Preamble()
  for index, pieces in preamble {
    lines.push(follow_in_pieces(pieces, numbers) catch problem {
      fail Mistake { line: index + 1, problem }
    })
  }

  lines
}

// The preamble and the clues, once all their references have been followed.
data Followed { preamble: Preamble, clues: List<Clue> }

// `clues` are the old clues with their new labels, and then the new blanks.
fn follow_all(preamble: Preamble, old_clues: [Clue], clues: [Clue]) -> Followed {
  proved require keeps_positions(old_clues, clues)

  claim if succeeds {
    keeps_preamble(preamble, result.preamble, old_clues, result.clues)
  }

  claim if succeeds {
    result.clues.size == clues.size and every at, clue in clues {
      is_same_clue(clue, result.clues[at])
        and result.clues[at].label == clue.label
        and result.clues[at].list == clue.list
        and clue_keeps_answers(clue, result.clues[at], old_clues, result.clues)
    }
  }

  claim fails
    == (has_unclear_line(preamble, old_clues)
      or any clue in clues { has_unclear_reference(clue, old_clues) })

  numbers = Renumbering.new(old_clues, clues)
  new_preamble = follow_in_preamble(preamble, numbers)
  new_clues = clues.map(clue => follow_in_clue(clue, numbers))

  // The references were looked up among `clues`, but the claim is about the clues that are
  // returned.
  prove every at, clue in clues {
    clue_keeps_answers(clue, new_clues[at], old_clues, new_clues)
  } by {
    only_labels_matter(clue, new_clues[at], old_clues, clues, new_clues)
  }

  Followed { preamble: new_preamble, clues: new_clues }
}

// Where a reference points depends only on the clues' labels and answers.
proof fn only_labels_matter(
  before: Clue,
  after: Clue,
  old_clues: [Clue],
  these: [Clue],
  those: [Clue],
) {
  require clue_keeps_answers(before, after, old_clues, these)
  require those.size == these.size
  require every at, clue in these {
    those[at].label == clue.label and those[at].answer == clue.answer
  }

  claim clue_keeps_answers(before, after, old_clues, those)
}

pub fn renumber(puzzle: Puzzle) -> Layout {
  claim if succeeds { result.fits(puzzle.grid) }
  claim if succeeds {
    result.clues.size >= puzzle.clues.size
      and every at in 0..puzzle.clues.size { is_same_clue(puzzle.clues[at], result.clues[at]) }
  }

  claim if succeeds {
    result.clues.size >= puzzle.clues.size and every at, clue in puzzle.clues {
      clue_keeps_answers(clue, result.clues[at], puzzle.clues, result.clues)
    }
  }

  claim if succeeds {
    keeps_preamble(puzzle.preamble, result.preamble, puzzle.clues, result.clues)
  }

  // It never guesses, and refuses nothing else.
  claim fails
    == (has_unclear_line(puzzle.preamble, puzzle.clues)
      or any clue in puzzle.clues { has_unclear_reference(clue, puzzle.clues) })

  grid = puzzle.grid
  placed = placing.place(grid, puzzle.clues)
  var seating = copy placed.seating, clues = copy puzzle.clues
  for entry in 0..grid.entries.size {
    invariant spells_answers(seating, grid, clues)

    if seating.owners[entry] is none {
      seating.seat_new(entry)
      clues.push(blank_for(grid, entry))
    }
  }

  for at in 0..clues.size {
    invariant spells_answers(seating, grid, clues)
    invariant every done in 0..at { is_labeled(clues[done], grid, seating.runs[done]) }

    clues[at] = relabeled(clues[at], grid, seating.runs[at])
  }

  // Relabeling left each clue's text alone, so what follow_all claims of the references in `clues`
  // holds of those in the puzzle.
  prove every at, clue in puzzle.clues {
    clues[at].wording == clue.wording and clues[at].note == clue.note
  }

  // The new blanks have no references, so they can't be why follow_all fails.
  prove every at in puzzle.clues.size..clues.size {
    clues[at].wording.size == 0 and clues[at].note is none
  }

  followed = follow_all(puzzle.preamble, puzzle.clues, clues)
  Layout {
    preamble: followed.preamble,
    clues: followed.clues,
    seating,
    abandoned: placed.abandoned,
  }
}

// A solver who looks up a reference's numbers in the grid is never sent to the wrong letters, and
// never has to choose between two entries.
pub proof fn solver_finds_answer(
  layout: Layout,
  grid: Grid,
  names: List<Name>,
  letters: [Char],
  found: [Size],
) {
  require layout.fits(grid) and points_to(:by_number(names), letters, layout.clues)
  require found.size == names.size
  require every place, entry in found {
    entry < grid.entries.size and names[place].fits(grid.entries[entry])
  }

  claim grid.spelled(found) == letters
  claim every place, entry in found { grid.is_name_of(names[place], entry) }
}
