// Writes the lists for a grid in the many ways that a setter might, and remembers what she meant.
import ./solver { Light }

// A name is only left bare where a solver could still tell which light it is.
table Style | across: Str | down: Str {
  bare      | " across"   | " down"
  short     | "a"         | "d"
  long      | " Across"   | " dn"
}

table Joint | text: Str {
  space     | " "
  hyphen    | "-"
  unbroken  | ""
}

// What a reference gives: its clue's whole label, any one light of it, or its answer.
type Form = label | light(u8) | answer
pub data Citation { target: u8, form: Form, style: Style }

// What she does with one light. The last five only matter if it's the first of its answer.
pub data Habit {
  link: (u8, u8)?,  // The earlier answer that it's part of, and its place there.
  style: Style,
  joint_before: Joint,
  joint_inside: Joint,
  citations: [Citation?; 2],
  note_citation: Citation?,
  has_wording: Bool,
  has_note: Bool,
  has_count: Bool,
}

// A clue or a blank, as she meant it.
pub data Intent {
  run: List<Light>,
  answer: Text,
  wording: Text,        // Each reference is left as a pair of empty braces.
  targets: List<Text>,  // The answers that those refer to.
  note: Text?,          // Its reference is left empty too.
  note_target: Text?,
}

pub fn Intent.is_written(self) -> Bool { not @wording.is_empty() or @note is not none }

pub type Setter { lights: List<Light>, habits: List<Habit>, runs: List<List<Light>> }

pub fn Setter.new(lights: [Light], habits: [Habit]) -> Setter {
  var runs = List<List<Light>>()
  for at, light in lights {
    if habits[at % habits.size].link is some((which, place)) and not runs.is_empty() {
      edit run = runs[Int(which) % runs.size]
      run.insert(Int(place) % (run.size + 1), light)
    } else {
      runs.push([light])
    }
  }

  Setter { lights, habits, runs }
}

fn Setter.position(self, light: Light) -> Size {
  @lights.find(light) else panic("it's in the grid")
}

fn Setter.habit(self, light: Light) -> Habit { @habits[@position(light) % @habits.size] }

fn name_of(light: Light, style: Style, may_be_bare: Bool) -> Text {
  if style == :bare and may_be_bare { return "{light.number}" }
  "{light.number}{if light.way == "across" { style.across } else { style.down }}"
}

// A later light needs no direction if its number's other light starts a line of its own.
fn Setter.label(self, run: [Light]) -> Text {
  names = run.map(light => {
    is_clear =
      not light.shares_number(@lights) or @runs.any(other => other[0].number == light.number)
    name_of(light, @habit(light).style, is_clear)
  })

  names.join(", ")
}

fn Setter.answer(self, run: [Light]) -> Text {
  var answer = ""
  for light in run {
    habit = @habit(light)
    if not answer.is_empty() { answer.add(habit.joint_before.text) }
    answer.add("{light.word[..1]}{habit.joint_inside.text}{light.word[1..]}")
  }

  answer
}

fn Setter.cited_run(self, citation: Citation) -> List<Light> {
  @runs[Int(citation.target) % @runs.size]
}

fn Setter.reference(self, citation: Citation) -> Text {
  run = @cited_run(citation)
  named = match citation.form {
    :label => run[..]
    :light(place) => run[Int(place) % run.size..][..1]
    :answer => return @answer(run).lower_ascii()
  }

  named.map(light => name_of(light, citation.style, not light.shares_number(@lights))).join("/")
}

fn Setter.citations(self, run: [Light]) -> List<Citation> {
  habit = @habit(run[0])
  if habit.has_wording { habit.citations.filter_map(citation => citation) } else { [] }
}

fn Setter.note_citation(self, run: [Light]) -> Citation? {
  habit = @habit(run[0])
  if habit.has_note { habit.note_citation } else { none }
}

// In a note, an answer has to be spelled exactly.
fn Setter.note_reference(self, citation: Citation) -> Text {
  if citation.form == :answer { @answer(@cited_run(citation)) } else { @reference(citation) }
}

// Each wording and note is different, and has numbers and marks that mustn't be touched.
fn Setter.intent(self, run: [Light]) -> Intent {
  habit = @habit(run[0])
  citations = @citations(run)
  title = "{run[0].number} {run[0].way}"
  aside = if habit.note_citation is none { "" } else { ", like \{}" }

  // A count before "=" is only allowed in a note if the line has its own.
  brackets = if habit.has_count { "(9)" } else { "(1984)" }
  Intent {
    run,
    answer: @answer(run),
    wording: if habit.has_wording {
      "Was {title}{", (or \{})".repeat(citations.size)}"
    } else {
      ""
    },
    targets: citations.map(citation => @answer(@cited_run(citation))),
    note: if habit.has_note { " was {title}{aside} {brackets} = X // Y" } else { none },
    note_target: @note_citation(run).map(citation => @answer(@cited_run(citation))),
  }
}

pub fn Setter.intents(self) -> List<Intent> { @runs.map(run => @intent(run)) }

// Counts the references that name only a later light of their answer.
pub fn Setter.partial_references(self) -> Int {
  citations = @runs.flat_map(run => @citations(run)) + @runs.filter_map(run => @note_citation(run))
  citations.count(citation => {
    citation.form is :light(place) and Int(place) % @cited_run(citation).size > 0
  })
}

fn Setter.line(self, run: [Light]) -> Text {
  intent = @intent(run)
  references = @citations(run).map(citation => @reference(citation))
  var line = "{@label(run)}. "
  for at, words in intent.wording.split_text("\{}").list() {
    line.add(words)
    if references.get(at) is some(reference) { line.add("\{{reference}}") }
  }

  if @habit(run[0]).has_count { line.add(" (99)") }
  line.add(" = {intent.answer}")
  if intent.note is some(note) {
    reference = @note_citation(run).map(citation => @note_reference(citation)) else ""
    line.add(" //" + note.replace("\{}", "\{{reference}}"))
  }

  line
}

// Writes a line above the grid for each citation. Returns them with the answers that they refer to.
pub fn Setter.preamble(self, citations: [Citation]) -> (Text, List<Text>) {
  if @runs.is_empty() { return ("", []) }
  lines = citations.map(citation => " Not 1 but \{{@note_reference(citation)}} \r\n")
  ("Prize 12\n" + lines.join(""), citations.map(citation => @answer(@cited_run(citation))))
}

// How much a label says of a later light, and whether a first light's answer has any lines yet.
type Mention = in_full | number_only | left_out
pub data Shortcut { mention: Mention, is_listed: Bool }

// Writes an unfinished file, whose labels rely on its "See" lines. Returns it with the answers that
// it has.
pub fn Setter.rough_lists(self, shortcuts: [Shortcut]) -> (Text, List<Intent>) {
  var lists = "", intents = List<Intent>()
  for run in @runs {
    chosen = run.map(light => shortcuts[@position(light) % shortcuts.size])
    if not chosen[0].is_listed { continue }

    var label = "{run[0].number}"
    first = name_of(run[0], @habit(run[0]).style, not run[0].shares_number(@lights))
    for at in 1..run.size {
      lists.add("{run[at].way}:\n{run[at].number}. See {first}\n")
      if chosen[at].mention != :left_out {
        label.add(", {name_of(run[at], :bare, chosen[at].mention == :number_only)}")
      }
    }

    lists.add("{run[0].way}:\n{label}. Clue = {@answer(run)}\n")
    intents.push(@intent(run))
  }

  (lists, intents)
}

pub fn Setter.lists(self) -> Text {
  var lists = ""
  for way in ["across", "down"] {
    lists.add("{way}:\n")
    for light in @lights.filter(light => light.way == way) {
      run = @runs.first_where(run => run.has(light)) else panic("every light is in a run")
      lists.add(if light == run[0] { @line(run) } else { "{light.number}. See {run[0].number}" })
      lists.add("\n")
    }
  }

  lists
}
