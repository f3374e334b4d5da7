// Gives the clues and their references new numbers, and every entry that's left over a blank.
import ./clue { Clue, Piece }
import ./grid { Grid }
import ./mistake { Mistake }
import ./placing
import ./puzzle { Puzzle }
import ./references { NewNumbers, OldNumbers }
import ./seating { Run, Seating }

pub data Layout {
  clues: List<Clue>,  // The puzzle's clues in their old order, and then the new blanks.
  seating: Seating,
  abandoned: Set<Size>,  // The clues whose search ran out of steps.
}

spec fn is_same_piece(before: Piece, after: Piece) -> Bool {
  if before is :reference(_) { after is :reference(_) } else { after == before }
}

// Only the numbers differ.
spec fn is_same_clue(before: Clue, after: Clue) -> Bool {
  after.answer == before.answer
    and after.note == before.note
    and after.wording.size == before.wording.size
    and every at in 0..before.wording.size { is_same_piece(before.wording[at], after.wording[at]) }
}

fn blank_for(grid: Grid, entry: Size) -> Clue {
  answer = grid.entries[entry].word
  Clue { line: 0, list: none, label: [], wording: [], count: none, answer, note: none }
}

fn relabeled(clue: Clue, grid: Grid, run: Run) -> Clue {
  Clue {
    ..clue,
    list: run.first().map(entry => grid.entries[entry].direction),
    label: run.map(entry => grid.name(entry)),
  }
}

fn repointed(clue: Clue, before: OldNumbers, after: NewNumbers) -> Clue {
  claim if succeeds { is_same_clue(clue, result) }

  var wording = List<Piece>()
  for piece in clue.wording {
    wording.push(match piece {
      :words(_) => piece
      :reference(reference) => :reference(references.follow(reference, before, after))
    }) catch problem {
      fail Mistake { line: clue.line, problem }
    }
  }

  Clue { ..clue, wording }
}

pub fn renumber(puzzle: Puzzle) -> Layout {
  // Every entry has an owner, and Seating's own claims say that it can't have two.
  claim if succeeds {
    result.seating.owners.size == puzzle.grid.entries.size
      and result.seating.runs.size == result.clues.size
      and every owner in result.seating.owners { owner is not none }
  }

  claim if succeeds {
    result.clues.size >= puzzle.clues.size
      and every at in 0..puzzle.clues.size { is_same_clue(puzzle.clues[at], result.clues[at]) }
  }

  grid = puzzle.grid
  placed = placing.place(grid, puzzle.clues)
  var seating = copy placed.seating, clues = copy puzzle.clues
  for entry in 0..grid.entries.size {
    if seating.owners[entry] is none {
      seating.seat_new(entry)
      clues.push(blank_for(grid, entry))
    }
  }

  for at in 0..clues.size { clues[at] = relabeled(clues[at], grid, seating.runs[at]) }

  before = OldNumbers.new(puzzle.clues)
  after = NewNumbers.new(clues)
  Layout {
    clues: clues.map(clue => repointed(clue, before, after)),
    seating,
    abandoned: placed.abandoned,
  }
}
