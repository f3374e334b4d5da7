// Changes squares in generated puzzles, and has a separate reader check each new file.
import ./layout
import ./puzzle { Puzzle }
import ./solver { Light, Page, count_for, letters_in, look_up, spelled, width }
import ./writing

// With only two letters, words are often repeated and can often be split.
table Cell | letter: Str {
  a        | "A"
  b        | "B"
  black    | "#"
}

type Cells = [Cell; 20]

fn lights_in(cells: Cells) -> List<Light> {
  solver.lights_of(cells.map(cell => cell.letter).join(""))
}

// Clue n's wording is "c<n>" and a reference to the clue after it. Returns the lines and answers.
fn clues_for(lights: [Light], links: [Bool; 8]) -> (Text, List<Text>) {
  var groups = List<List<Light>>()
  for at, light in lights {
    if at > 0 and links[at % 8] {
      groups[groups.size - 1].push(light)
    } else {
      groups.push([light])
    }
  }

  answers = groups.map(group => group.map(light => light.word).join(" "))
  labels = groups.map(group => group.map(light => "{light.number} {light.way}").join(", "))
  var lines = "Across:\n"
  for n, label in labels {
    lines.add("{label}. c{n} \{{labels[(n + 1) % labels.size]}} (99) = {answers[n]}\n")
  }

  (lines, answers)
}

// Returns the new lists.
fn run_on(cells: Cells, lists: Str) -> Text {
  rows = cells.chunks(width).map(row => row.map(cell => cell.letter).join(""))
  top = "Grid:\n{rows.join("\n")}\n"
  puzzle = Puzzle.parse(top + lists)
  text = writing.file_text(puzzle, layout.renumber(puzzle))
  text.strip_prefix(top) else panic("the grid has changed")
}

// Every light has one line, in order, and belongs to one clue or blank, whose answer it spells.
fn expect_lights_covered(page: Page, lights: [Light]) {
  expect page.order == lights.sorted_by(light => light.way)

  owned = page.lines.flat_map(line => line.run)
  expect owned.sorted_by(light => (light.number, light.way)) == lights
  for line in page.lines {
    expect line.count == count_for(line.answer)
    if not line.run.is_empty() { expect spelled(line.run) == letters_in(line.answer) }
  }
}

// A "See" line leads straight to the line of the clue that has its light.
fn expect_pointers_lead_home(page: Page) {
  for pointer in page.pointers {
    owner = page.lines.first_where(line => line.run.has(pointer.from)) else panic("no owner")
    expect pointer.to == owner.run[..1]
  }
}

fn between(text: Str, open: Str, close: Str) -> Text {
  (text.cut_text(open).1 else panic("no {open} in {text}")).cut_text(close).0
}

fn expect_clues_kept(page: Page, lights: [Light], answers: [Text]) {
  var kept = List<Int>()
  for line in page.lines {
    if line.wording.is_empty() { continue }

    n = between(line.wording, "c", " ").to_int() else panic("no clue in {line.wording}")
    kept.push(n)
    expect line.answer == answers[n]

    reference = between(line.wording, "\{", "}")
    target = if reference[0].is_digit() { spelled(look_up(reference, lights)) } else { reference }
    expect letters_in(target) == letters_in(answers[(n + 1) % answers.size])
  }

  expect kept.sorted() == List.filled_by(answers.size, n => Int(n))
}

fn expect_rules(lists: Str, lights: [Light], answers: [Text]) {
  page = solver.read_page(lists, lights)
  expect_lights_covered(page, lights)
  expect_pointers_lead_home(page)
  expect_clues_kept(page, lights, answers)
}

test "the rules hold through two changes of grid, and back again" (
  original: Cells,
  links: [Bool; 8],
  changes: [[(u8, Cell); 3]; 2],
) {
  (lines, answers) = clues_for(lights_in(original), links)
  var cells = original, lists = lines
  for change in changes {
    for (at, cell) in change { cells[at % 20] = cell }
    lists = run_on(cells, lists)
    expect_rules(lists, lights_in(cells), answers)
    expect run_on(cells, lists) == lists
  }

  expect_rules(run_on(original, lists), lights_in(original), answers)
}

test "with the same grid, no clue is shelved and no blank is added" (
  cells: Cells,
  links: [Bool; 8],
) {
  lists = run_on(cells, clues_for(lights_in(cells), links).0)
  expect not lists.contains("Shelf:") and not lists.contains(". (")
}
