// Changes squares in generated puzzles, and has a separate reader check each new file.
import ./layout
import ./puzzle { Puzzle }
import ./solver {
  Light, Page, can_spell, count_for, height, letters_in, lights_of, look_up, spelled, width,
}
import ./writing

// With only two letters, words are often repeated and can often be split.
table Cell | letter: Str {
  a        | "A"
  b        | "B"
  black    | "#"
}

type Cells = [Cell; 20]

fn squares_of(cells: Cells) -> Text { cells.map(cell => cell.letter).join("") }

// No letter is used twice, so each answer can only be in one place.
fn distinct_squares(blacks: [u8]) -> Text {
  List
    .filled_by(20, at => if blacks.any(black => black % 20 == at) {
      "#"
    } else {
      "{Char(u8(65 + at))}"
    })
    .join("")
}

// Clue n's wording is "c<n>" and a reference to the clue after it. Returns the lines and answers.
fn clues_for(lights: [Light], links: [Bool; 8]) -> (Text, List<Text>) {
  var groups = List<List<Light>>()
  for at, light in lights {
    if at > 0 and links[at % 8] {
      groups[groups.size - 1].push(light)
    } else {
      groups.push([light])
    }
  }

  answers = groups.map(group => group.map(light => light.word).join(" "))
  labels = groups.map(group => group.map(light => "{light.number} {light.way}").join(", "))
  var lines = "Across:\n"
  for n, label in labels {
    lines.add("{label}. c{n} \{{labels[(n + 1) % labels.size]}} (99) = {answers[n]}\n")
  }

  (lines, answers)
}

// Returns the new lists.
fn run_on(squares: Str, lists: Str) -> Text {
  rows = List.filled_by(height, row => squares[row * width..(row + 1) * width])
  top = "Grid:\n{rows.join("\n")}\n"
  puzzle = Puzzle.parse(top + lists)
  text = writing.file_text(puzzle, layout.renumber(puzzle))
  text.strip_prefix(top) else panic("the grid has changed")
}

// Every light has one line, in order, and belongs to one clue or blank, whose answer it spells.
fn expect_lights_covered(page: Page, lights: [Light]) {
  expect page.order == lights.sorted_by(light => light.way)

  owned = page.lines.flat_map(line => line.run)
  expect owned.sorted_by(light => (light.number, light.way)) == lights
  for line in page.lines {
    expect line.count == count_for(line.answer)
    if not line.run.is_empty() { expect spelled(line.run) == letters_in(line.answer) }
  }
}

// A "See" line leads straight to the line of the clue that has its light.
fn expect_pointers_lead_home(page: Page) {
  for pointer in page.pointers {
    owner = page.lines.first_where(line => line.run.has(pointer.from)) else panic("no owner")
    expect pointer.to == owner.run[..1]
  }
}

// A clue only waits on the shelf if the lights that have no clue can't spell its answer.
fn expect_shelf_needed(page: Page) {
  free = page.lines.filter(line => line.wording.is_empty()).flat_map(line => line.run)
  for line in page.lines.filter(line => line.run.is_empty()) {
    expect not can_spell([letters_in(line.answer)], free.map(light => light.word))
  }
}

fn between(text: Str, open: Str, close: Str) -> Text {
  (text.cut_text(open).1 else panic("no {open} in {text}")).cut_text(close).0
}

fn expect_clues_kept(page: Page, lights: [Light], answers: [Text]) {
  var kept = List<Int>()
  for line in page.lines {
    if line.wording.is_empty() { continue }

    n = between(line.wording, "c", " ").to_int() else panic("no clue in {line.wording}")
    kept.push(n)
    expect line.answer == answers[n]

    reference = between(line.wording, "\{", "}")
    target = if reference[0].is_digit() { spelled(look_up(reference, lights)) } else { reference }
    expect letters_in(target) == letters_in(answers[(n + 1) % answers.size])
  }

  expect kept.sorted() == List.filled_by(answers.size, n => Int(n))
}

fn expect_rules(lists: Str, lights: [Light], answers: [Text]) {
  page = solver.read_page(lists, lights)
  expect_lights_covered(page, lights)
  expect_pointers_lead_home(page)
  expect_shelf_needed(page)
  expect_clues_kept(page, lights, answers)
}

test "the rules hold through two changes of grid, and back again" (
  original: Cells,
  links: [Bool; 8],
  changes: [[(u8, Cell); 3]; 2],
) {
  first_squares = squares_of(original)
  (lines, answers) = clues_for(lights_of(first_squares), links)
  var cells = original, lists = lines
  for change in changes {
    for (at, cell) in change { cells[at % 20] = cell }
    squares = squares_of(cells)
    lists = run_on(squares, lists)
    expect_rules(lists, lights_of(squares), answers)
    expect run_on(squares, lists) == lists
  }

  expect_rules(run_on(first_squares, lists), lights_of(first_squares), answers)
}

test "with the same grid, no clue is shelved and no blank is added" (
  cells: Cells,
  links: [Bool; 8],
) {
  squares = squares_of(cells)
  lists = run_on(squares, clues_for(lights_of(squares), links).0)
  expect not lists.contains("Shelf:") and not lists.contains(". (")
}

test "putting the black squares back restores the file, if no answer has a rival" (
  blacks: [u8; 5],
  links: [Bool; 8],
  moves: [(u8, u8); 3],
) {
  original = distinct_squares(blacks)
  tidy = run_on(original, clues_for(lights_of(original), links).0)
  var moved = blacks, lists = copy tidy
  for (which, to) in moves {
    moved[which % 5] = to
    lists = run_on(distinct_squares(moved), lists)
  }

  expect run_on(original, lists) == tidy
}
