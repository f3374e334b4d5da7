// Reads a clue file: the preamble, then the grid, and then the lists of clues.
import unicode
import ./answer
import ./clue { Clue }
import ./grid { Direction, Grid, Square }
import ./line { Line }
import ./mistake { Mistake, Problem }
import ./pointers { Pointer, complete_labels }
import ./preamble { Preamble, parse_preamble }

pub data Puzzle {
  preamble: Preamble,
  grid_text: Text,  // The lines from "Grid:" to the grid's last row, which are never changed.
  line_ending: Text,
  grid: Grid,
  clues: List<Clue>,
}

pub table Section | heading: Str {
  grid            | "Grid:"
  across          | "Across:"
  down            | "Down:"
  shelf           | "Shelf:"
}

table direction_of(section: Section) -> Direction? {
  :across         => :across
  :down           => :down
  :grid or :shelf => none
}

fn section_opened_by(line: Str) -> Section? {
  heading = unicode.trim(line)
  Section.all.first_where(section => section.heading.equals_no_case_ascii(heading))
}

fn parse_row(line: Str, rows_above: [List<Square>]) -> List<Square> {
  var row = List<Square>(), accents = answer.AccentFinder()
  for c in unicode.nfc(line).chars {
    if accents.next_is_accent(c) {
      edit letter = row[row.size - 1] else panic("a Latin letter has a white square")
      letter.push_char(c)
      continue
    }

    if c == '#' {
      row.push(none)
    } else if answer.is_letter(c) {
      row.push("{c}")
    } else if not c.is_space() {
      fail Problem.bad_square(c)
    }
  }

  if rows_above.first() is some(first) and first.size != row.size {
    fail Problem.uneven_row(row.size, first.size)
  }

  row
}

pub fn Puzzle.parse(text: Str) -> Puzzle {
  lines = text.lines()
  var section: Section? = none, rows = List<List<Square>>(), grid_start = 0, grid_end = 0
  var clues = List<Clue>(), pointers = List<Pointer>()
  for index, line in lines {
    if unicode.trim(line).is_empty() { continue }
    {
      if section_opened_by(line) is some(opened) {
        if (opened == :grid) != rows.is_empty() { fail Problem.no_grid }
        if section is none { grid_start = index }
        section = opened
      } else if section == :grid {
        rows.push(parse_row(line, rows))
        grid_end = index + 1
      } else if section is some(list) {
        match Line.parse(line, index + 1, direction_of(list)) {
          :clue(clue) => clues.push(clue)
          :pointer(some(pointer)) => pointers.push(pointer)
          :pointer(none) => {}
        }
      }
    } catch problem {
      fail Mistake { line: index + 1, problem }
    }
  }

  if rows.is_empty() { fail Mistake { line: max(lines.size, 1), problem: :no_grid } }

  complete_labels(edit clues, pointers)

  line_ending = if text.cut('\n').0.ends_with("\r") { "\r\n" } else { "\n" }

  // The preamble and the grid are cut from the text, since `lines` drops each CR and a byte-order
  // mark.
  raw_lines = text.split('\n').list()
  preamble = parse_preamble(raw_lines[..grid_start])
  grid_text = raw_lines[grid_start..grid_end].join("\n")
    + if grid_end < raw_lines.size { "\n" } else { line_ending }
  Puzzle { preamble, grid_text, line_ending, grid: Grid.new(rows), clues }
}
