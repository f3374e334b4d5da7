// Changes squares in generated puzzles, and reads each new file as a solver would. Nothing here
// calls the program's own numbering or parsing to judge the result.
import ./layout
import ./puzzle { Puzzle }
import ./writing

const width = 5
const height = 4

// With only two letters, words are often repeated and can often be split.
table Cell | letter: Str {
  a        | "A"
  b        | "B"
  black    | "#"
}

type Cells = [Cell; 20]
data Light { number: Int, way: Text, word: Text }

fn word_at(cells: Cells, at: Int, step: Int, room: Int) -> Text {
  var word = ""
  for n in 0..room { word.add(cells[at + n * step].letter) }
  word.cut('#').0
}

fn lights_of(cells: Cells) -> List<Light> {
  var lights = List<Light>()
  for at in 0..width * height {
    number = (lights.last()?.number else 0) + 1
    across = word_at(cells, at, 1, width - at % width)
    down = word_at(cells, at, width, height - at / width)
    if across.size > 1 and (at % width == 0 or cells[at - 1] == :black) {
      lights.push(Light { number, way: "across", word: across })
    }

    if down.size > 1 and (at < width or cells[at - width] == :black) {
      lights.push(Light { number, way: "down", word: down })
    }
  }

  lights
}

// Clue n's wording is "c<n>" and a reference to the clue after it. Returns the lines and answers.
fn clues_for(lights: [Light], links: [Bool; 8]) -> (Text, List<Text>) {
  var groups = List<List<Light>>()
  for at, light in lights {
    if at > 0 and links[at % 8] {
      groups[groups.size - 1].push(light)
    } else {
      groups.push([light])
    }
  }

  answers = groups.map(group => group.map(light => light.word).join(" "))
  labels = groups.map(group => group.map(light => "{light.number} {light.way}").join(", "))
  var lines = "Across:\n"
  for n, label in labels {
    lines.add("{label}. c{n} \{{labels[(n + 1) % labels.size]}} (99) = {answers[n]}\n")
  }

  (lines, answers)
}

// Returns the new lists.
fn run_on(cells: Cells, lists: Str) -> Text {
  rows = cells.chunks(width).map(row => row.map(cell => cell.letter).join(""))
  top = "Grid:\n{rows.join("\n")}\n"
  puzzle = Puzzle.parse(top + lists)
  text = writing.file_text(puzzle, layout.renumber(puzzle))
  text.strip_prefix(top) else panic("the grid has changed")
}

// Each name has to fit exactly one light.
fn look_up(names: Str, lights: [Light]) -> List<Light> {
  names.split_text(", ").map(name => {
    fitting =
      lights.filter(light => name == "{light.number}" or name == "{light.number} {light.way}")
    [light] = fitting else panic("{name} fits {fitting.size} lights")
    light
  })
}

fn spelled(lights: [Light]) -> Text { lights.map(light => light.word).join("") }

fn between(text: Str, open: Str, close: Str) -> Text {
  (text.cut_text(open).1 else panic("no {open} in {text}")).cut_text(close).0
}

fn expect_rules(lists: Str, lights: [Light], answers: [Text]) {
  var way = "", listed = List<Light>(), owned = List<Light>(), kept = List<Int>()
  for line in lists.lines() {
    if line.is_empty() { continue }
    if line.strip_suffix(":") is some(heading) {
      way = heading.lower_ascii()
      continue
    }

    (label, some(rest)) = line.cut_text(". ") else panic("no label in {line}")
    (first, later) = label.cut(',')
    run = if way == "shelf" {
      []
    } else {
      look_up("{first} {way}{later.map(names => ",{names}") else ""}", lights)
    }

    listed.extend(run.first_items(1))
    if rest.strip_prefix("See ") is some(head) {
      expect look_up(head, lights) != run
      continue
    }

    answer = between(rest, " = ", "\n")
    owned.extend(run)
    expect between(rest, "(", ")") == answer.words().map(word => "{word.size}").join(",")
    if way != "shelf" { expect spelled(run) == answer.replace(" ", "") }
    if not rest.starts_with("c") { continue }

    n = between(rest, "c", " ").to_int() else panic("no clue in {line}")
    kept.push(n)
    expect answer == answers[n]

    reference = between(rest, "\{", "}")
    target = if reference[0].is_digit() { spelled(look_up(reference, lights)) } else { reference }
    expect target.replace(" ", "") == answers[(n + 1) % answers.size].replace(" ", "")
  }

  expect listed == lights.sorted_by(light => light.way)
  expect owned.sorted_by(light => (light.number, light.way)) == lights
  expect kept.sorted() == List.filled_by(answers.size, n => Int(n))
}

test "the rules hold through two changes of grid, and back again" (
  original: Cells,
  links: [Bool; 8],
  changes: [[(u8, Cell); 3]; 2],
) {
  (lines, answers) = clues_for(lights_of(original), links)
  var cells = original, lists = lines
  for change in changes {
    for (at, cell) in change { cells[at % 20] = cell }
    lists = run_on(cells, lists)
    expect_rules(lists, lights_of(cells), answers)
    expect run_on(cells, lists) == lists
  }

  expect_rules(run_on(original, lists), lights_of(original), answers)
}

test "with the same grid, no clue is shelved and no blank is added" (
  cells: Cells,
  links: [Bool; 8],
) {
  lists = run_on(cells, clues_for(lights_of(cells), links).0)
  expect not lists.contains("Shelf:") and not lists.contains(". (")
}
