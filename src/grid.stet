// Numbers a filled grid, and names its entries as a solver would look them up.
import ./answer { Answer }

pub type Direction = across | down

// A square holds a letter with any accents, or none if it's black.
pub type Square = Text?

pub data Position { row: Size, column: Size }

// A run of two or more white squares.
pub data Entry { number: Int, direction: Direction, start: Position, word: Answer }

// An entry's name, such as "5" or "5 down".
pub data Name { number: Int, direction: Direction? }

pub fn Entry.full_name(self) -> Name { Name { number: @number, direction: @direction } }

pub fn Name.fits(self, entry: Entry) -> Bool {
  @number == entry.number and (@direction is none or @direction == entry.direction)
}

// Says whether two names could be for one entry, as "5" and "5 down" could.
pub fn Name.agrees_with(self, other: Name) -> Bool {
  @number == other.number
    and (@direction is none or other.direction is none or @direction == other.direction)
}

pub spec fn written_name(name: Name) -> [u8] {
  match name.direction {
    none => signed_decimal(name.number)
    some(:across) => signed_decimal(name.number) + " across"
    some(:down) => signed_decimal(name.number) + " down"
  }
}

pub fn Name.text(self) -> Text {
  claim result == written_name(self)

  if @direction is some(direction) { "{@number} {direction.name}" } else { "{@number}" }
}

spec fn comes_before(first: Entry, second: Entry) -> Bool {
  first.number < second.number
    or (first.number == second.number and first.direction == :across and second.direction == :down)
}

pub type Grid { pub readonly rows: List<List<Square>>, pub readonly entries: List<Entry> }
  claim every j in 0..@entries.size {
    every i in 0..j { comes_before(@entries[i], @entries[j]) }
  }

fn square_at(rows: [List<Square>], row: Int, column: Int) -> Str? {
  squares = try rows.get(row)
  square = try squares.get(column)
  letter = try square
  letter[..]
}

// Returns the word that starts at this square, if one does.
fn word_from(rows: [List<Square>], row: Int, column: Int, direction: Direction) -> Answer? {
  (row_step, column_step) = if direction == :across { (0, 1) } else { (1, 0) }
  if square_at(rows, row - row_step, column - column_step) is not none { return none }

  var spelling = "", size = 0
  while square_at(rows, row + size * row_step, column + size * column_step) is some(letter) {
    spelling.add(letter)
    size += 1
  }

  if size < 2 { return none }
  Answer.parse(spelling) else panic("a white square holds a letter")
}

pub fn Grid.new(rows: [List<Square>]) -> Grid {
  var entries = List<Entry>(), number = 1
  for row, squares in rows {
    for column in 0..squares.size {
      start = Position { row, column }
      size_before = entries.size
      if word_from(rows, row, column, :across) is some(word) {
        entries.push(Entry { number, direction: :across, start, word })
      }

      if word_from(rows, row, column, :down) is some(word) {
        entries.push(Entry { number, direction: :down, start, word })
      }

      if entries.size > size_before { number += 1 }
    }
  }

  Grid { rows, entries }
}

// The letters that these entries hold, one entry after another.
pub spec fn Grid.spelled(self, run: [Size]) -> [Char] {
  run.flat_map(at => if at < @entries.size { @entries[at].word.letters } else { [] })
}

// The name fits this entry and no other, and has a direction only if its number alone wouldn't do.
pub spec fn Grid.is_name_of(self, name: Name, at: Size) -> Bool {
  at < @entries.size
    and (every other in 0..@entries.size { name.fits(@entries[other]) == (other == at) })
    and (name.direction is none
      or any other in 0..@entries.size { other != at and @entries[other].number == name.number })
}

// Returns the shortest name that can only mean this entry.
pub fn Grid.name(self, at: Size) -> Name {
  require at < @entries.size

  claim @is_name_of(result, at)

  entry = @entries[at]
  twin = if entry.direction == :across { at + 1 } else { at - 1 }
  is_shared = 0 <= twin < @entries.size and @entries[twin].number == entry.number
  Name { number: entry.number, direction: if is_shared { entry.direction } else { none } }
}

pub spec fn written_names(names: [Name]) -> [u8] {
  names.map(name => written_name(name)).join(", ")
}

pub fn names_text(names: [Name]) -> Text {
  claim result == written_names(names)

  names.map(name => name.text()).join(", ")
}
