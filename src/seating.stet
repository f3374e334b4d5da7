// Which clue has which entries. Both are given by their positions in the puzzle's lists.

// A clue's entries, in the order that they're read. It's empty if the clue isn't in the grid.
pub type Run = List<Size>

pub type Seating { pub readonly owners: List<Size?>, pub readonly runs: List<Run> }
  // An entry is only in its owner's run, so no two clues share one.
  claim every clue, run in @runs {
    every entry in run { entry < @owners.size and @owners[entry] == clue }
  }
  claim every entry, owner in @owners {
    if owner is some(clue) { clue < @runs.size and @runs[clue].has(entry) }
  }
  claim every run in @runs { has_no_repeats(run) }

fn has_no_repeats(run: [Size]) -> Bool {
  every j in 0..run.size {
    every i in 0..j { run[i] != run[j] }
  }
}

pub fn Seating.new(entry_count: Size, clue_count: Size) -> Seating {
  Seating { owners: List.filled(entry_count, none), runs: List.filled(clue_count, Run()) }
}

pub fn Seating.is_seated(self, clue: Size) -> Bool { not @runs[clue].is_empty() }

pub fn Seating.seat(edit self, clue: Size, run: [Size]) {
  require clue < @runs.size and not @is_seated(clue)
  require has_no_repeats(run)
  require every entry in run { entry < @owners.size and @owners[entry] is none }

  for entry in run { @owners[entry] = clue }
  @runs[clue] = run
}

pub fn Seating.unseat(edit self, clue: Size) {
  require clue < @runs.size

  run = replace(edit @runs[clue], [])
  for entry in run { @owners[entry] = none }
}

// Gives a free entry to a new clue, which comes after all the others.
pub fn Seating.seat_new(edit self, entry: Size) {
  require entry < @owners.size and @owners[entry] is none

  @owners[entry] = @runs.size
  @runs.push([entry])
}
