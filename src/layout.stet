// Gives the clues and their references new numbers, and every entry that's left over a blank.
import ./clue { Clue }
import ./following {
  clue_keeps_answers, follow_all, has_unclear_line, has_unclear_reference, is_same_clue,
  keeps_preamble,
}
import ./grid { Grid, Name }
import ./placing { spells_answers }
import ./preamble { Preamble }
import ./puzzle { Puzzle }
import ./references { points_to }
import ./seating { Run, Seating }

pub data Layout {
  preamble: Preamble,
  clues: List<Clue>,  // The puzzle's clues in their old order, and then the new blanks.
  seating: Seating,
  abandoned: Set<Size>,  // The clues whose search ran out of steps.
}

// The label names the run's entries in order, and the clue is in the list of the first. With no
// entries, it has no label and is on the shelf.
spec fn is_labeled(clue: Clue, grid: Grid, run: [Size]) -> Bool {
  clue.label.size == run.size
    and (every place, entry in run { grid.is_name_of(clue.label[place], entry) })
    and if run.size == 0 { clue.list is none } else { clue.list == grid.entries[run[0]].direction }
}

// Every entry has an owner, and Seating's own claims say that it can't have two. Each clue's
// entries spell its answer, and are the ones that its label names.
pub spec fn Layout.fits(self, grid: Grid) -> Bool {
  spells_answers(@seating, grid, @clues)
    and (every owner in @seating.owners { owner is not none })
    and every at, clue in @clues { is_labeled(clue, grid, @seating.runs[at]) }
}

fn blank_for(grid: Grid, entry: Size) -> Clue {
  answer = grid.entries[entry].word
  Clue { line: 0, list: none, label: [], wording: [], count: none, answer, note: none }
}

fn relabeled(clue: Clue, grid: Grid, run: Run) -> Clue {
  claim is_labeled(result, grid, run)

  Clue {
    ..clue,
    list: run.first().map(entry => grid.entries[entry].direction),
    label: run.map(entry => grid.name(entry)),
  }
}

pub fn renumber(puzzle: Puzzle) -> Layout {
  claim if succeeds { result.fits(puzzle.grid) }
  claim if succeeds {
    result.clues.size >= puzzle.clues.size
      and every at in 0..puzzle.clues.size { is_same_clue(puzzle.clues[at], result.clues[at]) }
  }

  claim if succeeds {
    result.clues.size >= puzzle.clues.size and every at, clue in puzzle.clues {
      clue_keeps_answers(clue, result.clues[at], puzzle.clues, result.clues)
    }
  }

  claim if succeeds {
    keeps_preamble(puzzle.preamble, result.preamble, puzzle.clues, result.clues)
  }

  // It never guesses, and refuses nothing else.
  claim fails
    == (has_unclear_line(puzzle.preamble, puzzle.clues)
      or any clue in puzzle.clues { has_unclear_reference(clue, puzzle.clues) })

  grid = puzzle.grid
  placed = placing.place(grid, puzzle.clues)
  var seating = copy placed.seating, clues = copy puzzle.clues
  for entry in 0..grid.entries.size {
    // A new blank's answer is its entry's word, so adding one keeps this true.
    invariant spells_answers(seating, grid, clues)

    if seating.owners[entry] is none {
      seating.seat_new(entry)
      clues.push(blank_for(grid, entry))
    }
  }

  for at in 0..clues.size {
    invariant spells_answers(seating, grid, clues)
    invariant every done in 0..at { is_labeled(clues[done], grid, seating.runs[done]) }

    clues[at] = relabeled(clues[at], grid, seating.runs[at])
  }

  // Relabeling left each clue's text alone, so what follow_all claims of the references in `clues`
  // holds of those in the puzzle.
  prove every at, clue in puzzle.clues {
    clues[at].wording == clue.wording and clues[at].note == clue.note
  }

  // The new blanks have no references, so they can't be why follow_all fails.
  prove every at in puzzle.clues.size..clues.size {
    clues[at].wording.size == 0 and clues[at].note is none
  }

  followed = follow_all(puzzle.preamble, puzzle.clues, clues)
  Layout {
    preamble: followed.preamble,
    clues: followed.clues,
    seating,
    abandoned: placed.abandoned,
  }
}

// A solver who looks up a reference's numbers in the grid is never sent to the wrong letters, and
// never has to choose between two entries.
pub proof fn solver_finds_answer(
  layout: Layout,
  grid: Grid,
  names: List<Name>,
  letters: [Char],
  found: [Size],
) {
  require layout.fits(grid) and points_to(:by_number(names), letters, layout.clues)
  require found.size == names.size
  require every place, entry in found {
    entry < grid.entries.size and names[place].fits(grid.entries[entry])
  }

  claim grid.spelled(found) == letters
  claim every place, entry in found { grid.is_name_of(names[place], entry) }
}
