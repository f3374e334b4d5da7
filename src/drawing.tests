import ./helpers { grid_of }

test "a solution has its letters below its numbers" {
  expect grid_lines(grid_of("AT#"), has_letters: true).join("\n") == """
    +---+---+---+
    |1  |   |###|
    | A | T |###|
    +---+---+---+
    """
}

test "an empty grid has a number just where an entry starts" {
  expect grid_lines(grid_of("CAT#I/O#ON#"), has_letters: false).join("\n") == """
    +---+---+---+---+---+
    |1  |   |2  |###|   |
    |   |   |   |###|   |
    +---+---+---+---+---+
    |   |###|3  |   |###|
    |   |###|   |   |###|
    +---+---+---+---+---+
    """
}

test "a letter keeps its case and its accent, even if it's in no entry" {
  expect grid_lines(grid_of("é#Ø"), has_letters: true)
    == ["+---+---+---+", "|   |###|   |", "| é |###| Ø |", "+---+---+---+"]
}

test "every square is widened when a number needs it" {
  narrow = grid_lines(grid_of("#AB".repeat(999)), has_letters: true)
  expect narrow.map(line => line.last_bytes(13))
    == ["+---+---+---+", "|###|999|   |", "|###| A | B |", "+---+---+---+"]

  wide = grid_lines(grid_of("#AB".repeat(1000)), has_letters: true)
  expect wide.map(line => line.first_bytes(16))
    == ["+----+----+----+", "|####|1   |    |", "|####| A  | B  |", "+----+----+----+"]
  expect wide[1].ends_with("|####|1000|    |")
}
