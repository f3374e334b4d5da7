// Gives the clues and their references new numbers, and every entry that's left over a blank.
import ./clue { Clue, Piece }
import ./grid { Grid, Name }
import ./mistake { Mistake }
import ./placing { spells_answers }
import ./preamble { Preamble }
import ./puzzle { Puzzle }
import ./references { NewNumbers, OldNumbers, is_unclear, keeps_answer, points_to }
import ./seating { Run, Seating }

pub data Layout {
  preamble: Preamble,
  clues: List<Clue>,  // The puzzle's clues in their old order, and then the new blanks.
  seating: Seating,
  abandoned: Set<Size>,  // The clues whose search ran out of steps.
}

spec fn is_same_piece(before: Piece, after: Piece) -> Bool {
  if before is :reference(_) { after is :reference(_) } else { after == before }
}

spec fn is_same_text(before: [Piece], after: [Piece]) -> Bool {
  after.size == before.size and every at, piece in before { is_same_piece(piece, after[at]) }
}

// Only the numbers differ.
spec fn is_same_clue(before: Clue, after: Clue) -> Bool {
  after.answer == before.answer
    and is_same_text(before.wording, after.wording)
    and (after.note is none) == (before.note is none)
    and is_same_text(before.note_pieces(), after.note_pieces())
}

// Each reference is in its old place, and still points to the answer that it meant.
spec fn keeps_answers(
  before: [Piece],
  after: [Piece],
  old_clues: [Clue],
  new_clues: [Clue],
) -> Bool {
  after.size == before.size and every at, piece in before {
    if piece is :reference(was) {
      after[at] is :reference(now) and keeps_answer(was, now, old_clues, new_clues)
    }
  }
}

spec fn keeps_references(before: Clue, after: Clue, old_clues: [Clue], new_clues: [Clue]) -> Bool {
  keeps_answers(before.wording, after.wording, old_clues, new_clues)
    and keeps_answers(before.note_pieces(), after.note_pieces(), old_clues, new_clues)
}

// Each line has the same words, and references to the same answers.
spec fn keeps_preamble(
  before: Preamble,
  after: Preamble,
  old_clues: [Clue],
  new_clues: [Clue],
) -> Bool {
  after.size == before.size and every at, pieces in before {
    is_same_text(pieces, after[at]) and keeps_answers(pieces, after[at], old_clues, new_clues)
  }
}

// The label names the run's entries in order, and the clue is in the list of the first. With no
// entries, it has no label and is on the shelf.
spec fn is_labeled(clue: Clue, grid: Grid, run: [Size]) -> Bool {
  clue.label.size == run.size
    and (every place, entry in run { grid.is_name_of(clue.label[place], entry) })
    and if run.size == 0 { clue.list is none } else { clue.list == grid.entries[run[0]].direction }
}

// Every entry has an owner, and Seating's own claims say that it can't have two. Each clue's
// entries spell its answer, and are the ones that its label names.
pub spec fn Layout.fits(self, grid: Grid) -> Bool {
  spells_answers(@seating, grid, @clues)
    and (every owner in @seating.owners { owner is not none })
    and every at, clue in @clues { is_labeled(clue, grid, @seating.runs[at]) }
}

spec fn has_unclear_piece(pieces: [Piece], clues: [Clue]) -> Bool {
  any piece in pieces {
    piece is :reference(:by_number(names)) and is_unclear(names, clues)
  }
}

spec fn has_unclear_reference(clue: Clue, clues: [Clue]) -> Bool {
  has_unclear_piece(clue.wording, clues) or has_unclear_piece(clue.note_pieces(), clues)
}

spec fn has_unclear_line(preamble: Preamble, clues: [Clue]) -> Bool {
  any pieces in preamble { has_unclear_piece(pieces, clues) }
}

fn blank_for(grid: Grid, entry: Size) -> Clue {
  answer = grid.entries[entry].word
  Clue { line: 0, list: none, label: [], wording: [], count: none, answer, note: none }
}

fn relabeled(clue: Clue, grid: Grid, run: Run) -> Clue {
  claim is_labeled(result, grid, run)

  Clue {
    ..clue,
    list: run.first().map(entry => grid.entries[entry].direction),
    label: run.map(entry => grid.name(entry)),
  }
}

fn followed(pieces: [Piece], before: OldNumbers, after: NewNumbers) -> List<Piece> {
  proved require before.clues.size <= after.clues.size
    and every at, old_clue in before.clues { after.clues[at].answer == old_clue.answer }

  claim if succeeds { is_same_text(pieces, result) }
  claim if succeeds { keeps_answers(pieces, result, before.clues, after.clues) }
  claim fails == has_unclear_piece(pieces, before.clues)

  var new_pieces = List<Piece>()
  for piece in pieces {
    new_pieces.push(match piece {
      :words(_) | :aside(_) => piece
      :reference(reference) => :reference(references.follow(reference, before, after))
    })
  }

  new_pieces
}

fn repointed(clue: Clue, before: OldNumbers, after: NewNumbers) -> Clue {
  proved require before.clues.size <= after.clues.size
    and every at, old_clue in before.clues { after.clues[at].answer == old_clue.answer }

  claim if succeeds { is_same_clue(clue, result) }
  claim if succeeds { result.label == clue.label and result.list == clue.list }
  claim if succeeds { keeps_references(clue, result, before.clues, after.clues) }
  claim fails == has_unclear_reference(clue, before.clues)

  {
    wording = followed(clue.wording, before, after)
    note = if clue.note is some(pieces) { followed(pieces, before, after) } else { none }
    Clue { ..clue, wording, note }
  } catch problem {
    fail Mistake { line: clue.line, problem }
  }
}

fn repointed_preamble(preamble: Preamble, before: OldNumbers, after: NewNumbers) -> Preamble {
  proved require before.clues.size <= after.clues.size
    and every at, old_clue in before.clues { after.clues[at].answer == old_clue.answer }

  claim if succeeds { keeps_preamble(preamble, result, before.clues, after.clues) }
  claim fails == has_unclear_line(preamble, before.clues)

  var lines = Preamble()
  for index, pieces in preamble {
    lines.push(followed(pieces, before, after) catch problem {
      fail Mistake { line: index + 1, problem }
    })
  }

  lines
}

// `clues` are the old clues with their new labels, and then the new blanks.
fn all_repointed(preamble: Preamble, old_clues: [Clue], clues: [Clue]) -> (Preamble, List<Clue>) {
  proved require old_clues.size <= clues.size
    and every at, clue in old_clues { clues[at].answer == clue.answer }

  claim if succeeds { keeps_preamble(preamble, result.0, old_clues, result.1) }
  claim if succeeds {
    result.1.size == clues.size and every at, clue in clues {
      is_same_clue(clue, result.1[at])
        and result.1[at].label == clue.label
        and result.1[at].list == clue.list
        and keeps_references(clue, result.1[at], old_clues, result.1)
    }
  }

  claim fails
    == (has_unclear_line(preamble, old_clues)
      or any clue in clues { has_unclear_reference(clue, old_clues) })

  before = OldNumbers.new(old_clues)
  after = NewNumbers.new(clues)
  new_preamble = repointed_preamble(preamble, before, after)
  new_clues = clues.map(clue => repointed(clue, before, after))
  prove every at, clue in clues { keeps_references(clue, new_clues[at], old_clues, new_clues) } by {
    only_labels_matter(clue, new_clues[at], old_clues, clues, new_clues)
  }

  (new_preamble, new_clues)
}

// Where a reference points depends only on the clues' labels and answers.
proof fn only_labels_matter(
  before: Clue,
  after: Clue,
  old_clues: [Clue],
  these: [Clue],
  those: [Clue],
) {
  require keeps_references(before, after, old_clues, these)
  require those.size == these.size
  require every at, clue in these {
    those[at].label == clue.label and those[at].answer == clue.answer
  }

  claim keeps_references(before, after, old_clues, those)
}

pub fn renumber(puzzle: Puzzle) -> Layout {
  claim if succeeds { result.fits(puzzle.grid) }
  claim if succeeds {
    result.clues.size >= puzzle.clues.size
      and every at in 0..puzzle.clues.size { is_same_clue(puzzle.clues[at], result.clues[at]) }
  }

  claim if succeeds {
    result.clues.size >= puzzle.clues.size and every at, clue in puzzle.clues {
      keeps_references(clue, result.clues[at], puzzle.clues, result.clues)
    }
  }

  claim if succeeds {
    keeps_preamble(puzzle.preamble, result.preamble, puzzle.clues, result.clues)
  }

  // It never guesses, and refuses nothing else.
  claim fails
    == (has_unclear_line(puzzle.preamble, puzzle.clues)
      or any clue in puzzle.clues { has_unclear_reference(clue, puzzle.clues) })

  grid = puzzle.grid
  placed = placing.place(grid, puzzle.clues)
  var seating = copy placed.seating, clues = copy puzzle.clues
  for entry in 0..grid.entries.size {
    invariant spells_answers(seating, grid, clues)

    if seating.owners[entry] is none {
      seating.seat_new(entry)
      clues.push(blank_for(grid, entry))
    }
  }

  for at in 0..clues.size {
    invariant spells_answers(seating, grid, clues)
    invariant every done in 0..at { is_labeled(clues[done], grid, seating.runs[done]) }

    clues[at] = relabeled(clues[at], grid, seating.runs[at])
  }

  prove every at, clue in puzzle.clues {
    clues[at].wording == clue.wording and clues[at].note == clue.note
  }

  prove every at in puzzle.clues.size..clues.size {
    clues[at].wording.size == 0 and clues[at].note is none
  }

  (preamble, new_clues) = all_repointed(puzzle.preamble, puzzle.clues, clues)
  Layout { preamble, clues: new_clues, seating, abandoned: placed.abandoned }
}

// A solver who looks up a reference's numbers in the grid is never sent to the wrong letters, and
// never has to choose between two entries.
pub proof fn solver_finds_answer(
  layout: Layout,
  grid: Grid,
  names: List<Name>,
  letters: [Char],
  found: [Size],
) {
  require layout.fits(grid) and points_to(:by_number(names), letters, layout.clues)
  require found.size == names.size
  require every place, entry in found {
    entry < grid.entries.size and names[place].fits(grid.entries[entry])
  }

  claim grid.spelled(found) == letters
  claim every place, entry in found { grid.is_name_of(names[place], entry) }
}
