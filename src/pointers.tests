import ./helpers { puzzle_of }

fn labels(lines: Str) -> Text {
  puzzle_of("CAT", lines).clues.map(clue => grid.names_text(clue.label)).join("; ")
}

test "a label gains what only its See lines say" {
  expect labels("{each("5", "5, 12", "5, 12d")}. a = AB; Down:; 12. See {each("5", "5a", "5, 12")}")
    == "5 across, 12 down"
}

test "a See line that could lead to two clues goes to the one that has its number, or to neither" {
  expect labels("5. a = AB; Down:; 5, 12. b = CD; 12. See 5") == "5 across; 5 down, 12 down"
  expect labels("5. a = AB; Down:; 5. b = CD; 12. See 5") == "5 across; 5 down"
  expect labels("5, 12. a = AB; Down:; 5, 12. b = CD; 12. See 5") == "5 across, 12; 5 down, 12"
}

test "a number that's twice in a label isn't put in an order" {
  expect labels("5, 12, 12. a = AB; 12. See 5; Down:; 12. See 5") == "5 across, 12, 12"
}

test "a See line that's left over takes nothing from a label" {
  expect labels("5. a = AB; 12. See 5; 12. b = CD") == "5 across; 12 across"
  expect labels("5, 12. a = AB; 12. See 5; 12. b = CD") == "5 across, 12; 12 across"
  expect labels("5. a = AB; 12. See 5; 7, 12. b = CD") == "5 across; 7 across, 12"
  expect labels("5. a = AB; {each("12. See 6", "12. See 5 down", "?. See 5")}") == "5 across"
}
