// Finds each clue's answer in the grid, and decides between clues that want the same entry.
import ./answer { Answer }
import ./clue { Clue }
import ./grid { Grid }
import ./seating { Run, Seating }

// Clues choose their entries in this order.
type Rank = listed | shelved | listed_blank | shelved_blank

fn rank_of(clue: Clue) -> Rank {
  match (clue.is_blank(), clue.list) {
    (false, some(_)) => :listed
    (false, none) => :shelved
    (true, some(_)) => :listed_blank
    (true, none) => :shelved_blank
  }
}

// All the clues of one rank try each of these before any tries the next. The label comes first so
// that a second run moves nothing.
type Attempt = as_labeled | one_entry | several_entries

fn may_try(clue: Clue, attempt: Attempt) -> Bool {
  match attempt {
    :as_labeled => not clue.label.is_empty()
    :one_entry => true
    // When an untouched blank's word is cut in two, the halves are new words.
    :several_entries => clue.is_written() or clue.answer.words.size > 1 or clue.label.size > 1
  }
}

// A real grid takes a few dozen steps, but one that's filled with a single letter could take years.
const max_steps = 10_000

pub data Placing {
  seating: Seating,
  abandoned: Set<Size>,  // The clues whose search ran out of steps.
}

type Search {
  grid: read Grid,
  clues: [Clue],
  entries_by_word: Map<List<Char>, List<Size>>,
  longest_word: Size,
  seating: Seating,
  attempt: Attempt = :as_labeled,
  steps_left: Size = 0,
}

// Returns where an entry that begins at `start` might end in the answer, best first: between words
// before inside one, and then the longest.
fn possible_ends(answer: Answer, start: Size, longest_word: Size) -> List<Size> {
  var word_ends = Set<Int>(), letters_so_far = 0
  for word in answer.words {
    letters_so_far += word.size
    word_ends.add(letters_so_far)
  }

  var ends = List<Size>()
  for end in reverse start + 1..=min(answer.letters.size, start + longest_word) { ends.push(end) }
  ends.sorted_by(end => not word_ends.has(end))
}

// Returns the entries that could come next in a clue's run and spell its letters from start to end.
fn Search.candidates(self, clue: Clue, run: Run, start: Size, end: Size) -> List<Size> {
  is_last = end == clue.answer.letters.size
  matching = @entries_by_word.get(clue.answer.letters[start..end]) else return []
  free = matching.filter(entry => @seating.owners[entry] is none and not run.has(entry))

  if @attempt == :as_labeled {
    if is_last != (run.size + 1 == clue.label.size) { return [] }
    return free.filter(entry => clue.label[run.size].fits(@grid.entries[entry]))
  }

  if @attempt == :one_entry and not is_last { return [] }

  // Free entries with the same word are interchangeable, so only one is worth trying.
  best = free.min_by(entry => @grid.entries[entry].direction != clue.list) else return []
  [best]
}

// Tries to finish a run that spells the answer up to `start`, and to seat the clue there. If it
// can't, it leaves everything as it was.
fn Search.extend(edit self, clue: Size, edit run: Run, start: Size) -> Bool {
  answer = @clues[clue].answer
  if start == answer.letters.size {
    require_spelling(@grid, run, answer)
    @seating.seat(clue, run)
    return true
  }

  for end in possible_ends(answer, start, @longest_word) {
    for entry in @candidates(@clues[clue], run, start, end) {
      if @steps_left == 0 { return false }
      @steps_left -= 1

      run.push(entry)
      if @extend(clue, edit run, end) { return true }
      _ = run.pop()
    }
  }

  false
}

fn require_spelling(grid: Grid, run: Run, answer: Answer) {
  require run.flat_map(entry => grid.entries[entry].word.letters) == answer.letters
}

pub fn place(grid: Grid, clues: [Clue]) -> Placing {
  var search = Search {
    grid,
    clues,
    entries_by_word: Map(),
    longest_word: 0,
    seating: Seating.new(grid.entries.size, clues.size),
  }

  for at, entry in grid.entries {
    search.entries_by_word.get_or_insert(entry.word.letters, []).push(at)
    search.longest_word = max(search.longest_word, entry.word.letters.size)
  }

  var abandoned = Set<Size>()
  for rank in Rank.all {
    for attempt in Attempt.all {
      for at, clue in clues {
        if rank_of(clue) != rank or search.seating.is_seated(at) or not may_try(clue, attempt) {
          continue
        }

        search.attempt = attempt
        search.steps_left = max_steps
        var run = Run()
        if not search.extend(at, edit run, 0) and search.steps_left == 0 { abandoned.add(at) }
      }
    }
  }

  Placing { seating: search.seating, abandoned }
}
