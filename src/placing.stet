// Finds each clue's answer in the grid, and decides between clues that want the same entry.
import ./answer { Answer }
import ./clue { Clue }
import ./grid { Grid, Name }
import ./seating { Run, Seating }

// Clues choose their entries in this order. A note is the setter's work, so a blank that has one
// comes before those that don't. Of those, one that she has just added comes first.
type Rank = listed | shelved | listed_note | shelved_note | new_blank | listed_blank | shelved_blank

fn rank_of(clue: Clue) -> Rank {
  if clue.is_new_blank() { return :new_blank }
  match (clue.is_blank(), clue.note, clue.list) {
    (false, _, some(_)) => :listed
    (false, _, none) => :shelved
    (true, some(_), some(_)) => :listed_note
    (true, some(_), none) => :shelved_note
    (true, none, some(_)) => :listed_blank
    (true, none, none) => :shelved_blank
  }
}

// All the clues of one rank try each of these before any tries the next. The label comes first so
// that a second run moves nothing.
type Attempt = as_labeled | one_entry | between_words | inside_words | moving_others

fn may_try(clue: Clue, attempt: Attempt) -> Bool {
  match attempt {
    :as_labeled => not clue.label.is_empty()
    :one_entry => true
    :between_words => clue.answer.words.size > 1
    // When an untouched blank's word is cut in two, the halves are new words.
    :inside_words => clue.is_written() or clue.answer.words.size > 1 or clue.label.size > 1
    :moving_others => rank_of(clue) == :listed
  }
}

// A real grid takes a few dozen steps, but one that's filled with a single letter could take years.
const max_steps = 10_000

pub data Placing {
  seating: Seating,
  abandoned: Set<Size>,  // The clues whose search ran out of steps.
}

type Search {
  grid: read Grid,
  clues: [Clue],
  entries_by_word: Map<List<Char>, List<Size>>,
  longest_word: Size,
  label_names: Set<Name>,
  seating: Seating,
  attempt: Attempt = :as_labeled,
  steps_left: Size = 0,
  evicted: List<Size> = [],  // The clues that have made way, and need other entries.
  settled: List<Size> = [],  // The clues that this attempt has seated, which can't move again.
}
  claim every word, entries in @entries_by_word {
    every at in entries {
      at < @grid.entries.size and @grid.entries[at].word.letters == word
    }
  }
  claim spells_answers(@seating, @grid, @clues)
  claim every clue in @evicted { clue < @clues.size }

// Each clue that's in the grid has entries that spell its answer.
pub spec fn spells_answers(seating: Seating, grid: Grid, clues: [Clue]) -> Bool {
  seating.owners.size == grid.entries.size
    and seating.runs.size == clues.size
    and every at, run in seating.runs {
      run.size == 0 or grid.spelled(run) == clues[at].answer.letters
    }
}

// Returns where an entry that begins at `start` might end in the answer, best first: between words
// before inside one, and then the longest.
fn possible_ends(answer: Answer, start: Size, longest_word: Size, attempt: Attempt) -> List<Size> {
  var word_ends = Set<Int>(), letters_so_far = 0
  for word in answer.words {
    letters_so_far += word.size
    word_ends.add(letters_so_far)
  }

  var ends = List<Size>()
  for end in reverse start + 1..=min(answer.letters.size, start + longest_word) { ends.push(end) }
  if attempt == :between_words { ends.retain(end => word_ends.has(end)) }
  ends.sorted_by(end => not word_ends.has(end))
}

// Returns the entries that could come next in a clue's run and spell its letters from start to end.
fn Search.candidates(self, clue: Clue, run: Run, start: Size, end: Size) -> List<Size> {
  claim start <= end <= clue.answer.letters.size and every at in result {
    at < @grid.entries.size and @grid.entries[at].word.letters == clue.answer.letters[start..end]
  }

  is_last = end == clue.answer.letters.size
  matching = @entries_by_word.get(clue.answer.letters[start..end]) else return []
  free = matching.filter(entry => @seating.owners[entry] is none and not run.has(entry))

  if @attempt == :as_labeled {
    if is_last != (run.size + 1 == clue.label.size) { return [] }

    // The 12 in "5, 12" may fit two entries, and means the one that no other label names.
    fitting = free.filter(entry => clue.label[run.size].fits(@grid.entries[entry]))
    return fitting.sorted_by(entry => @label_names.has(@grid.entries[entry].full_name()))
  }

  if @attempt == :one_entry and not is_last { return [] }

  // Free entries with the same word are interchangeable, so only one is worth trying.
  var found = List<Size>()
  if free.min_by(entry => @grid.entries[entry].direction != clue.list) is some(best) {
    found.push(best)
  }

  if @attempt == :moving_others {
    is_whole = start == 0 and is_last
    found.extend(matching.filter(entry => @is_worth_taking(entry, is_whole)))
  }

  found
}

// Nothing is gained by taking the whole answer's entry from another clue for the same answer.
fn Search.is_worth_taking(self, entry: Size, is_whole: Bool) -> Bool {
  owner = @seating.owners[entry] else return false
  not @settled.has(owner) and not (is_whole and @seating.runs[owner].size == 1)
}

// Tries to finish a run that spells the answer up to `start`, to seat the clue there, and to seat
// every clue that's evicted. If it can't, it leaves everything as it was.
fn Search.extend(edit self, clue: Size, edit run: Run, start: Size) -> Bool {
  proved require clue < @clues.size and start <= @clues[clue].answer.letters.size
  proved require @grid.spelled(run) == @clues[clue].answer.letters[..start]

  claim result or run == old run
  claim @grid == old @grid and @clues == old @clues

  answer = @clues[clue].answer

  // allow(slow-guard): checking the spelling costs one pass over an answer.
  if start == answer.letters.size { return @settle(clue, run) }

  for end in possible_ends(answer, start, @longest_word, @attempt) {
    for entry in @candidates(@clues[clue], run, start, end) {
      if @steps_left == 0 { return false }
      @steps_left -= 1

      eviction = @evict_from(entry)
      run.push(entry)
      if @extend(clue, edit run, end) { return true }

      _ = run.pop()
      if eviction is some((owner, old_run)) {
        _ = @evicted.pop()
        @seating.seat(owner, old_run)
      }
    }
  }

  false
}

// Frees an entry, and returns the clue and the run that it was in.
fn Search.evict_from(edit self, entry: Size) -> (Size, Run)? {
  owner = try @seating.owners[entry]
  old_run = copy @seating.runs[owner]
  @seating.unseat(owner)
  @evicted.push(owner)
  (owner, old_run)
}

// Seats a clue and goes on to those that are evicted, or else leaves everything as it was.
fn Search.settle(edit self, clue: Size, run: Run) -> Bool {
  proved require clue < @clues.size and @grid.spelled(run) == @clues[clue].answer.letters

  // This repeats that on purpose. A `proved require` never runs, and `stet build` and `stet test`
  // prove nothing, so there it's only this that keeps a slip in the search from the setter's file.
  require run.flat_map(entry => @grid.entries[entry].word.letters) == @clues[clue].answer.letters

  claim @grid == old @grid and @clues == old @clues

  @seating.seat(clue, run)
  next = @evicted.pop() else return true
  @settled.push(clue)
  var next_run = Run()
  if @extend(next, edit next_run, 0) { return true }

  _ = @settled.pop()
  @evicted.push(next)
  @seating.unseat(clue)
  false
}

pub fn place(grid: Grid, clues: [Clue]) -> Placing {
  claim spells_answers(result.seating, grid, clues)

  var search = Search {
    grid,
    clues,
    entries_by_word: Map(),
    longest_word: 0,
    label_names: Set.of(clues.flat_map(clue => clue.label)),
    seating: Seating.new(grid.entries.size, clues.size),
  }

  for at, entry in grid.entries {
    search.entries_by_word.get_or_insert(entry.word.letters, []).push(at)
    search.longest_word = max(search.longest_word, entry.word.letters.size)
  }

  var abandoned = Set<Size>()
  for rank in Rank.all {
    invariant search.grid == grid and search.clues == clues

    for attempt in Attempt.all {
      for at, clue in clues {
        if rank_of(clue) != rank or search.seating.is_seated(at) or not may_try(clue, attempt) {
          continue
        }

        search.attempt = attempt
        search.steps_left = max_steps
        search.settled.clear()
        var run = Run()
        if not search.extend(at, edit run, 0) and search.steps_left == 0 { abandoned.add(at) }
      }
    }
  }

  Placing { seating: search.seating, abandoned }
}
