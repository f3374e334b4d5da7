// Reads a grid and its lists as a solver would, for tests to judge the program's work by. Nothing
// here may call the program's own numbering or parsing.

pub const width = 5
pub const height = 4

pub data Light { number: Int, way: Text, start: Int, word: Text }

// A line of the lists, taken apart.
pub data Line {
  run: List<Light>,  // This is empty on the shelf.
  wording: Text,
  count: Text,
  answer: Text,
  note: Text?,
}

pub fn Line.is_written(self) -> Bool { not @wording.is_empty() or @note is not none }

// A line such as "12. See 5".
pub data Pointer { from: Light, to: List<Light> }

pub data Page {
  order: List<Light> = [],  // The light that each listed line starts with.
  lines: List<Line> = [],
  pointers: List<Pointer> = [],
}

fn word_at(squares: Str, at: Int, step: Int, room: Int) -> Text {
  var word = ""
  for n in 0..room { word.push_char(Char(squares[at + n * step])) }
  word.cut('#').0
}

// `squares` has the grid's rows, one after another.
pub fn lights_of(squares: Str) -> List<Light> {
  var lights = List<Light>()
  for at in 0..width * height {
    number = (lights.last()?.number else 0) + 1
    across = word_at(squares, at, 1, width - at % width)
    down = word_at(squares, at, width, height - at / width)
    if across.size > 1 and (at % width == 0 or squares[at - 1] == '#') {
      lights.push(Light { number, way: "across", start: at, word: across })
    }

    if down.size > 1 and (at < width or squares[at - width] == '#') {
      lights.push(Light { number, way: "down", start: at, word: down })
    }
  }

  lights
}

pub fn Light.shares_number(self, lights: [Light]) -> Bool {
  lights.count(other => other.number == @number) > 1
}

// A name has to give its direction if its number is shared, and mustn't otherwise.
fn look_up_name(name: Str, lights: [Light]) -> Light {
  found = lights.first_where(light => {
    name
      == if light.shares_number(lights) { "{light.number} {light.way}" } else { "{light.number}" }
  })

  found else panic("no light is called {name}")
}

pub fn look_up(names: Str, lights: [Light]) -> List<Light> {
  names.split_text(", ").map(name => look_up_name(name, lights))
}

// A label's first number goes the way of its list, and never says so.
fn look_up_label(label: Str, way: Str, lights: [Light]) -> List<Light> {
  if way == "shelf" {
    expect label == "?"
    return []
  }

  (number, later) = label.cut_text(", ")
  first = lights.first_where(light => "{light.number}" == number and light.way == way)
  var run: List<Light> = [first else panic("there's no {number} {way}")]
  if later is some(names) { run += look_up(names, lights) }
  run
}

pub fn read_line(run: [Light], text: Str) -> Line {
  (body, note) = text.cut_text(" //")
  (surface, some(answer)) = body.cut_text(") = ") else panic("no answer in {text}")
  (wording, some(count)) = surface.cut_last('(') else panic("no count in {text}")
  Line { run, wording: wording.trim_suffix(" "), count, answer, note }
}

pub fn read_page(lists: Str, lights: [Light]) -> Page {
  var page = Page {}, way = ""
  for text in lists.lines() {
    if text.is_empty() { continue }
    if text.strip_suffix(":") is some(heading) {
      way = heading.lower_ascii()
      continue
    }

    (label, some(rest)) = text.cut_text(". ") else panic("no label in {text}")
    run = look_up_label(label, way, lights)
    page.order.extend(run.first_items(1))
    if rest.strip_prefix("See ") is some(names) {
      [from] = run else panic("{text} should have one number")
      page.pointers.push(Pointer { from, to: look_up(names, lights) })
    } else {
      page.lines.push(read_line(run, rest))
    }
  }

  page
}

pub fn spelled(lights: [Light]) -> Text { lights.map(light => light.word).join("") }

pub fn letters_in(answer: Str) -> Text { answer.replace(" ", "").replace("-", "").upper_ascii() }

pub fn count_for(answer: Str) -> Text {
  answer.words().map(word => word.split('-').map(part => "{part.size}").join("-")).join(",")
}

// Returns the wording with its braces emptied, and what was in them.
pub fn split_references(wording: Str) -> (Text, List<Text>) {
  parts = wording.replace("}", "\{").split('{').map(part => "{part}")
  pairs = parts.chunks(2).list()
  (pairs.map(pair => pair[0]).join("\{}"), pairs.filter_map(pair => pair.get(1)))
}

// Says whether the words can be shared out among the answers. It tries each word at every point.
pub fn can_spell(answers: [Text], words: [Text]) -> Bool {
  first = answers.first() else return true
  if first.is_empty() { return can_spell(answers[1..], words) }
  for at, word in words {
    rest = first.strip_prefix(word) else continue
    var answers_left = copy answers, words_left = copy words
    answers_left[0] = rest
    _ = words_left.remove(at)
    if can_spell(answers_left, words_left) { return true }
  }

  false
}
