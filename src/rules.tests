// Changes squares in generated puzzles, and has a separate reader check each new file.
import ./copyist
import ./mistake { Mistake }
import ./outcome { Outcome }
import ./setter { Citation, Habit, Intent, Setter, Shortcut }
import ./solver {
  Light, Line, Page, can_spell, count_for, height, letters_in, lights_of, look_up, spelled,
  split_references, width,
}

// With only two letters, words are often repeated and can often be split.
table Cell | letter: Str {
  a        | "A"
  b        | "B"
  black    | "#"
}

type Cells = [Cell; 20]
type Habits = [Habit; 8]

fn squares_of(cells: Cells) -> Text { cells.map(cell => cell.letter).join("") }

// No letter is used twice, so each answer can only be in one place.
fn distinct_squares(blacks: [u8]) -> Text {
  List
    .filled_by(20, at => if blacks.any(black => black % 20 == at) {
      "#"
    } else {
      "{Char(u8(65 + at))}"
    })
    .join("")
}

fn grid_text_for(squares: Str) -> Text {
  rows = List.filled_by(height, row => squares[row * width..(row + 1) * width])
  "Grid:\n{rows.join("\n")}\n"
}

fn outcome_on(squares: Str, lists: Str) -> Outcome { Outcome(grid_text_for(squares) + lists) }

// Returns the new lists.
fn run_on(squares: Str, lists: Str) -> Text {
  text = outcome_on(squares, lists).file_text()
  text.strip_prefix(grid_text_for(squares)) else panic("the grid has changed")
}

// Every light has one line, in order, and belongs to one clue or blank, whose answer it spells.
fn expect_lights_covered(page: Page, lights: [Light]) {
  expect page.order == lights.sorted_by(light => light.way)

  owned = page.lines.flat_map(line => line.run)
  expect owned.sorted_by(light => (light.number, light.way)) == lights
  for line in page.lines {
    expect line.count == count_for(line.answer)
    if not line.run.is_empty() { expect spelled(line.run) == letters_in(line.answer) }
  }
}

// A "See" line leads straight to the line of the clue that has its light.
fn expect_pointers_lead_home(page: Page) {
  for pointer in page.pointers {
    owner = page.lines.first_where(line => line.run.has(pointer.from)) else panic("no owner")
    expect pointer.to == owner.run[..1]
  }
}

// A line only waits on the shelf if its answer isn't free. A clue may take the lights of any blank,
// and a blank with a note may take those of a blank with none.
fn expect_shelf_needed(page: Page) {
  for shelved in page.lines.filter(line => line.run.is_empty()) {
    free = page.lines
      .filter(line => line.wording.is_empty())
      .filter(blank => blank.note is none or not shelved.wording.is_empty())
      .flat_map(blank => blank.run)
    expect shelved.is_written()
    expect not can_spell([letters_in(shelved.answer)], free.map(light => light.word))
  }
}

// A reference is the whole label of a line with the answer, and is only spelled out if there's
// none.
fn expect_reference(reference: Str, answer: Str, page: Page, lights: [Light]) {
  runs = page.lines
    .filter(line => not line.run.is_empty() and letters_in(line.answer) == letters_in(answer))
    .map(line => line.run)
  if runs.is_empty() {
    expect letters_in(reference) == letters_in(answer)
  } else {
    expect runs.has(look_up(reference, lights))
  }
}

// In a note, it also stays spelled out while no listed answer is spelled the same way.
fn expect_note_reference(reference: Str, answer: Str, page: Page, lights: [Light]) {
  if letters_in(reference) == letters_in(answer) {
    expect page.lines.all(line => line.run.is_empty() or line.answer != reference)
  } else {
    expect_reference(reference, answer, page, lights)
  }
}

fn line_for(intent: Intent, page: Page) -> Line {
  found = page.lines.filter(line => {
    split_references(line.wording).0 == intent.wording
      and line.note.map(note => split_references(note).0) == intent.note
  })

  [line] = found else panic("{found.size} lines for {intent}")
  line
}

fn expect_clues_kept(page: Page, lights: [Light], intents: [Intent]) {
  written = intents.filter(intent => intent.is_written())
  expect page.lines.count(line => line.is_written()) == written.size
  for intent in written {
    line = line_for(intent, page)
    expect line.answer == intent.answer
    for at, reference in split_references(line.wording).1 {
      expect_reference(reference, intent.targets[at], page, lights)
    }

    if (line.note, intent.note_target) is (some(note), some(target)) {
      expect_note_reference(split_references(note).1[0], target, page, lights)
    }
  }
}

// Runs the program, checks every rule, and returns the new lists.
fn checked_run(squares: Str, lists: Str, intents: [Intent]) -> Text {
  new_lists = run_on(squares, lists)
  lights = lights_of(squares)
  page = solver.read_page(new_lists, lights)
  expect_lights_covered(page, lights)
  expect_pointers_lead_home(page)
  expect_shelf_needed(page)
  expect_clues_kept(page, lights, intents)
  expect run_on(squares, new_lists) == new_lists
  new_lists
}

test "the rules hold through two changes of grid, and back again" (
  original: Cells,
  habits: Habits,
  changes: [[(u8, Cell); 3]; 2],
) {
  author = Setter(lights_of(squares_of(original)), habits)
  var cells = original, lists = author.lists()
  for change in changes {
    for (at, cell) in change { cells[at % 20] = cell }
    lists = checked_run(squares_of(cells), lists, author.intents())
  }

  _ = checked_run(squares_of(original), lists, author.intents())
}

test "references above the grid keep their answers through two changes of grid, and back again" (
  original: Cells,
  habits: Habits,
  citations: [Citation; 3],
  changes: [[(u8, Cell); 3]; 2],
) {
  set_time_limit(120s)
  author = Setter(lights_of(squares_of(original)), habits)
  (written, targets) = author.preamble(citations)
  var cells = original, grids = List<Text>()
  for change in changes {
    for (at, cell) in change { cells[at % 20] = cell }
    grids.push(squares_of(cells))
  }

  var preamble = copy written, lists = author.lists()
  for squares in grids + [squares_of(original)] {
    text = Outcome(preamble + grid_text_for(squares) + lists).file_text()
    (new_preamble, some(new_lists)) = text.cut_text(grid_text_for(squares)) else panic("no grid")
    expect new_lists == run_on(squares, lists)

    lights = lights_of(squares)
    page = solver.read_page(new_lists, lights)
    (words, references) = split_references(new_preamble)
    expect words == split_references(written).0
    for at, target in targets { expect_note_reference(references[at], target, page, lights) }

    preamble = new_preamble
    lists = new_lists
  }
}

test "with the same grid, nothing moves and no blank is added" (cells: Cells, habits: Habits) {
  squares = squares_of(cells)
  lights = lights_of(squares)
  author = Setter(lights, habits)
  intents = author.intents()
  page = solver.read_page(checked_run(squares, author.lists(), intents), lights)
  expect page.lines.size == intents.size
  for intent in intents {
    expect page.lines.any(line => line.run == intent.run and line.answer == intent.answer)
  }

  for intent in intents.filter(intent => intent.is_written()) {
    expect line_for(intent, page).run == intent.run
  }
}

test "with the same grid, the report has no moves, and each reference that's widened" (
  cells: Cells,
  habits: Habits,
) {
  author = Setter(lights_of(squares_of(cells)), habits)
  report = outcome_on(squares_of(cells), author.lists()).report()
  expect report.lines().any(line => line.starts_with("0 clues renumbered"))
  expect not report.contains("spread")
  expect report.count("now means all of it") == author.partial_references()
}

test "putting the black squares back restores the file, if no answer has a rival" (
  blacks: [u8; 5],
  habits: Habits,
  moves: [(u8, u8); 3],
) {
  // A blank is dropped when its word goes, unless it has a note.
  author = Setter(
    lights_of(distinct_squares(blacks)),
    habits.map(habit => Habit { ..habit, has_note: habit.has_note or not habit.has_wording }),
  )
  tidy = checked_run(distinct_squares(blacks), author.lists(), author.intents())
  var moved = blacks, lists = copy tidy
  for (which, to) in moves {
    moved[which % 5] = to
    lists = checked_run(distinct_squares(moved), lists, author.intents())
  }

  expect run_on(distinct_squares(blacks), lists) == tidy
}

test "a number means the answer that had its light, and is refused unless there's just one" (
  cells: Cells,
  habits: Habits,
  shortcuts: [Shortcut; 8],
) {
  lights = lights_of(squares_of(cells))
  (lists, intents) = Setter(lights, habits).rough_lists(shortcuts)
  has_way = each(true, false)
  template = each("?. \{N} = ZZZ", "?. = ZZZ // \{N}")

  // With no answer left in the grid, each reference is spelled out.
  all_black = "#".repeat(width * height)
  for light in lights {
    name = if has_way { "{light.number} {light.way}" } else { "{light.number}" }
    with_reference = "{lists}Shelf:\n{template.replace("N", name)}\n"
    meant = intents.filter(intent => {
      intent.run.any(own => if has_way { own == light } else { own.number == light.number })
    })

    if Set.of(meant.map(intent => letters_in(intent.answer))).keys() is [letters] {
      expect letters_in(split_references(run_on(all_black, with_reference)).1[0]) == letters
    } else {
      expect run_on(all_black, with_reference) fails Mistake {
        problem: :unknown_reference(_) | :ambiguous_reference(_),
        ..,
      }
    }
  }
}

test "a copy is what she'd make by hand from the updated file" (
  original: Cells,
  habits: Habits,
  changes: [(u8, Cell)?; 2],
) {
  is_all_clued = each(false, true)
  author = Setter(
    lights_of(squares_of(original)),
    habits.map(habit => Habit { ..habit, has_wording: habit.has_wording or is_all_clued }),
  )
  var cells = original
  for (at, cell) in changes.filter_map(change => change) { cells[at % 20] = cell }

  squares = squares_of(cells)
  updated = run_on(squares, author.lists())
  outcome = outcome_on(squares, author.lists())
  for_solver = outcome.copy_text(:puzzle)
  expect for_solver == copyist.copy_out(squares, updated, is_solution: false)
  expect outcome.copy_text(:solution) == copyist.copy_out(squares, updated, is_solution: true)

  // Answers are made of A and B, every note has an X, and no wording has any of those.
  body = for_solver.trim_prefix("DRAFT\n").replace("\nAcross\n", "")
  expect not body.bytes.any(byte => byte is 'A' | 'B' | 'X')
}

// What she does with the shelf after an update.
type Tidying = leaves_it | clears_it | changes_its_answers

fn tidied(text: Str, tidying: Tidying) -> Text {
  (rest, some(shelf)) = text.cut_text("Shelf:") else return text
  match tidying {
    :leaves_it => text
    :clears_it => rest
    :changes_its_answers => "{rest}Shelf:{shelf.replace(") = ", ") = B")}"
  }
}

test "whatever becomes of an answer, no puzzle spells it out, or hides it and isn't a draft" (
  original: Cells,
  habits: Habits,
  citations: [Citation; 3],
  changes: [(u8, Cell); 2],
  tidying: Tidying,
) {
  set_time_limit(120s)
  author = Setter(lights_of(squares_of(original)), habits)
  var cells = original
  for (at, cell) in changes { cells[at % 20] = cell }

  before = Outcome(author.preamble(citations).0 + grid_text_for(squares_of(cells)) + author.lists())
  updated = before.file_text()

  // She fills in the blanks, so that they aren't what makes it a draft.
  after = Outcome(tidied(updated, tidying).replace(". (", ". Clue ("))
  for outcome in [before, after] {
    sheet = outcome.copy_text(:puzzle)
    body = sheet.trim_prefix("DRAFT\n").replace("\nAcross\n", "")
    expect not body.bytes.any(byte => byte is 'A' | 'B')
    if sheet.contains("[?]") { expect sheet.starts_with("DRAFT\n") }
  }
}
