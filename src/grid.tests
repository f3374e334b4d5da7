import ./helpers { grid_of }

fn listing(picture: Str) -> Text {
  grid_of(picture).entries
    .map(entry => {
      "{entry.number} {entry.direction.name} {entry.word.spelling}"
    })
    .join(", ")
}

test "squares are numbered in reading order, and two entries can share a number" {
  expect listing("CAT/O#O/WAY") == "1 across CAT, 1 down COW, 2 down TOY, 3 across WAY"
  expect listing("##A#/ODDS/##D#") == "1 down ADD, 2 across ODDS"
  expect listing("RED#SETTER") == "1 across RED, 2 across SETTER"
}

test "a single letter isn't an entry" { expect listing(each("A", "#", "A#B/#C#")) == "" }

test "a name has a direction only if its number is shared" {
  grid = grid_of("CAT/O#O/WAY")
  expect [0, 1, 2, 3].map(at => grid.name(at).text()).join(", ") == "1 across, 1 down, 2, 3"
}
