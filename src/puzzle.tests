test "a file has a preamble, a grid and lists" {
  puzzle = Puzzle.parse("""
    Prize 12, by Ada

    grid:
    C A T
    o # o
    W A Y

    DOWN:
    1. Bully (3) = COW
    2. See 1
    Shelf:
    ?. Hound = DOG
    Across:
    3. Road = WAY
    """)
  expect puzzle.preamble == [[:words("Prize 12, by Ada")], [:words("")]]
  expect puzzle.grid_text == "grid:\nC A T\no # o\nW A Y\n"
  expect puzzle.grid.entries.size == 4
  expect puzzle.clues.map(clue => clue.line) == [9, 12, 14]
  expect puzzle.clues[0].list == :down and puzzle.clues[1].list is none
}

test "a row that spells a heading's word is still a row" {
  expect Puzzle.parse("Grid:\nDOWN\nGRID").grid.entries.size == 6
}

test "a file from Windows is read" {
  puzzle = Puzzle.parse("\u{feff}Grid:\r\nCAT\r\nAcross:\r\n1. Pet = CAT\r\n")
  expect puzzle.line_ending == "\r\n" and puzzle.clues[0].answer.spelling == "CAT"
}

test "a mistake is reported with its line" {
  expect Puzzle.parse(each("", "CAT", "Grid:", "Across:\nGrid:\nCAT")) fails Mistake {
    line: 1,
    problem: :no_grid,
  }

  expect Puzzle.parse("Grid:\nCAT\nGrid:\nDOG") fails Mistake { line: 3, problem: :no_grid }
  expect Puzzle.parse("Grid:\nC.T") fails Mistake { line: 2, problem: :bad_square('.') }
  expect Puzzle.parse("Grid:\nCAT\nO#") fails Mistake { line: 3, problem: :uneven_row(2, 3) }
  expect Puzzle.parse("Grid:\nCAT\n\nAcross:\n1. Pet") fails Mistake {
    line: 5,
    problem: :no_answer,
  }
}

// What she might paste from a dictionary, and what she'd put in the grid for it.
table Pasted | text: Str        | squares: Str {
  plain      | "Aa"             | "AA"
  accents    | "éÑçůőș"         | "ENCUOS"
  combining  | "e\u{301}"       | "E"
  strokes    | "øØłŁđĐħĦŧŦ"     | "OOLLDDHHTT"
  both       | "ǿ"              | "O"
  quotes     | "'‘’"            | ""
  modifiers  | "\u{2bb}\u{2bc}" | ""
}

test "a pasted answer matches its squares, and is counted by them" (pieces: List<Pasted>) {
  squares = "AB" + pieces.map(piece => piece.squares).join("")
  spelling = "AB" + pieces.map(piece => piece.text).join("")
  puzzle = Puzzle.parse("Grid:\n{squares}\nAcross:\n1. a = {spelling}")
  expect puzzle.clues[0].answer.letters == puzzle.grid.entries[0].word.letters
  expect puzzle.clues[0].answer.count() == "{squares.size}"
}

test "whatever is accepted as a white square is one letter of its entry" {
  for code in 0..0x3000 {
    c = Char.of(u32(code)) else continue
    puzzle = Puzzle.parse("Grid:\n{c}{c}") catch _ { continue }
    for entry in puzzle.grid.entries { expect entry.word.count() == "2" }
  }
}

test "a CR anywhere in a list is refused if it has text on both sides, and is otherwise harmless" {
  start = "Grid:\nCAT\n{each("Across", "Down", "Shelf")}:\n"
  line = each(" 1, 2. Pet \{1 down} (3) = C AT // a b ", "?. = CAT", " 2. See 1 ", "Down:", "  ")
  for at in 0..=line.size {
    text = "{start}{line[..at]}\r{line[at..]}\n"
    if line[..at].is_blank() or line[at..].is_blank() {
      expect Puzzle.parse(text).clues == Puzzle.parse(start + line).clues
    } else {
      expect Puzzle.parse(text) fails Mistake { line: 4, .. }
    }
  }
}

test "a CR may be inside a line that's above the lists" {
  puzzle = Puzzle.parse("Prize\r12\nGrid:\nC\rAT\n")
  expect puzzle.preamble == [[:words("Prize\r12")]] and puzzle.grid_text == "Grid:\nC\rAT\n"
}

// Unicode's block of combining accents.
type Accent = u32 where 0x300 <= it <= 0x36f

data Typed { letter: u8, is_capital: Bool, accents: [Accent?; 2] }

const latin_letters = "abcdefghijklmnopqrstuvwxyzßæœøłđ".char_list()
const latin_capitals = "ABCDEFGHIJKLMNOPQRSTUVWXYZẞÆŒØŁĐ".char_list()

fn Typed.text(self) -> Text {
  letters = if @is_capital { latin_capitals } else { latin_letters }
  accents = @accents.filter_map(accent => Char.of(try accent)).map(accent => "{accent}")
  "{letters[Int(@letter) % letters.size]}{accents.join("")}"
}

test "whatever their case and accents, an answer matches its squares and is counted by them" (
  pairs: [(Typed, Typed); 3],
) {
  spelling = pairs.map(((typed, _)) => typed.text()).join("")
  squares = pairs.map(((typed, square)) => Typed { ..square, letter: typed.letter }.text())
  puzzle = Puzzle.parse("Grid:\n{squares.join(each("", " ", "\n"))}\nAcross:\n1. a = {spelling}")
  (answer, word) = (puzzle.clues[0].answer, puzzle.grid.entries[0].word)
  expect answer.letters == word.letters
  expect answer.count() == "3" and word.count() == "3"
  expect answer.spelling == spelling and word.spelling == unicode.nfc(squares.join(""))
}

test "an accent in the grid is refused unless it's on a Latin letter" {
  row = each("\u{308}A", "A \u{308}B", "A#\u{308}", "Aд\u{308}")
  expect Puzzle.parse("Grid:\n{row}") fails Mistake { line: 2, problem: :bad_square('\u{308}') }
}
