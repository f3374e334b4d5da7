import ./helpers { outcome_of }
import ./outcome { Outcome }

fn copy_of(contents: Str, edition: Edition) -> Text { Outcome(contents).copy_text(edition) }

// Returns what a copy has above its grid.
fn preamble_of(preamble: Str, edition: Edition) -> Text {
  copy_of("{preamble}Grid:\n#\n", edition).cut_text("+---+").0
}

test "an empty part is left out, with its heading" {
  expect copy_of("Grid:\n#\nAcross:\n1. Pet = CAT", each(:puzzle, :solution))
    == "+---+\n|###|\n|###|\n+---+\n"
  expect copy_of("Grid:\nA\nT\nAcross:\n1. By = AT", :puzzle)
    == "+---+\n|1  |\n|   |\n+---+\n|   |\n|   |\n+---+\n\nDown\n1. By (2)\n"
}

test "the lists have the file's order, labels and pointers" {
  contents = "Grid:\nCAT\nO#O\nWAY\nDown:\n5. b \{4} = WAY COW\n4. a = CAT TOY // \{5}"
  expect copy_of(contents, :puzzle).cut_text("\n\n").1
    == "Across\n1, 2. a (3,3)\n3, 1 down. b 1 across, 2 (3,3)\n\nDown\n1. See 3\n2. See 1 across\n"
  expect copy_of(contents, :solution).cut_text("\n\n").1
    == "Across\n1, 2. CAT TOY: 3, 1 down\n3, 1 down. WAY COW\n\nDown\n1. See 3\n2. See 1 across\n"
}

test "notes above the grid go before blank lines are dropped, and only from the puzzle" {
  preamble = " \n// a\n\t\n Prize \{1st} \n\t\u{a0}// b\n \nhttp://c // d\n\n//\n\n"
  expect preamble_of(preamble, :puzzle) == "DRAFT\n\n Prize [?] \n \nhttp://c // d\n\n"
  expect preamble_of(preamble, :solution) == "DRAFT\n\n" + preamble.trim_prefix(" \n")
  expect preamble_of(each("", "\n \n", "\n// a\n\n"), :puzzle) == ""
}

test "byte-order marks and CRs aren't printed, and don't disguise a note" {
  (mark, end) = (each("", "\u{feff}", "\u{feff}\u{feff}"), each("\n", "\r\n", "\r\r\n"))
  preamble = ["", "// a", "Prize", "// b"].map(line => "{mark}{line}{end}").join("")
  expect preamble_of(preamble, :puzzle) == "Prize\n\n"
  expect preamble_of(preamble, :solution) == "// a\nPrize\n// b\n\n"
}

test "the preamble ends at the first grid heading, however that's written" {
  expect preamble_of("Grid: hard\n GRID: \n", :puzzle) == "Grid: hard\n\n"
}

test "a listed blank, or a spelled-out reference in listed wording, is unfinished" {
  lines = each(
    "",
    "1. = CAT",
    "1. = CAT // hidden?",
    "1. Not \{DOG} = CAT",
    "1. Not \{2} = CAT; 2. Hound = DOG",
    "Shelf:; ?. Not \{DOG} = CAT",
  )
  expect is_unfinished(outcome_of(each("CAT", "C/A/T"), lines).layout)
}

test "notes, the shelf and what renumbering settles don't make a puzzle unfinished" {
  lines = each(
    "1. Pet = CAT // \{2}, \{COW}; 2. Hound = DOG",
    "1. Pet = CAT; 2. Not \{COW} = DOG",
    "1. Pet = CAT; 2. = DOG; 3. = COW // bully?; ?. = HEN",
    "1. Pet, as \{cat} is = CAT",
    "1. = CAT; Shelf:; ?. Pet = CAT",
    "1. [no clue] [?] = CAT",
  )
  expect not is_unfinished(outcome_of("CAT", lines).layout)
}

test "an unfinished copy starts with a part that says so" {
  expect copy_of("Prize\nGrid:\nAT", each(:puzzle, :solution)).starts_with("DRAFT\n\nPrize\n\n+")
  expect copy_of("Grid:\nAT", each(:puzzle, :solution)).starts_with("DRAFT\n\n+")
}

test "above the grid, the puzzle hides an answer that's spelled out, before and after an update" {
  preamble = "\{1}, \{2}, \{DOG}, \{dog}, \{COW}, \{s}CAT, \{\{CAT}}\n"
  first = Outcome("{preamble}Grid:\nCAT\nAcross:\n1. Pet = CAT\n2. Hound = DOG")
  for outcome in [first, Outcome(first.file_text())] {
    expect outcome.copy_text(:puzzle)
      .starts_with("DRAFT\n\n1, [?], [?], [?], [?], [?]CAT, \{1}\n\n+")
    expect outcome.copy_text(:solution)
      .starts_with("DRAFT\n\n1, \{DOG}, \{DOG}, \{dog}, \{COW}, \{s}CAT, \{1}\n\n+")
  }
}

test "above the grid, the puzzle hides a blank's answer as it leaves the grid" {
  blank = "2. = DOG{each("", " // hound?")}"
  expect copy_of("\{2}\nGrid:\nCAT\nAcross:\n1. Pet = CAT\n{blank}", :puzzle)
    .starts_with("DRAFT\n\n[?]\n\n+")
}

table Scrap | text: Str {
  open      | `{`
  close     | `}`
  number    | `{1}`
  listed    | `{CAT}`
  shelved   | `{DOG}`
  letters   | "ELK"
  sign      | "&"
  space     | " "
  slashes   | "//"
}

// Takes a line of the updated file, in which the only reference by number is {1}.
fn copied_by_hand(line: Str, edition: Edition) -> Text {
  parts = line.split('{').list()
  var shown = "{parts[0]}"
  for part in parts[1..] {
    shown.add(match part.cut('}') {
      ("1", some(rest)) => "1{rest}"
      (_, some(rest)) if edition == :puzzle => "[?]{rest}"
      else => "\{{part}"
    })
  }

  shown
}

test "just the braces that the solver would see, and that aren't numbers, are hidden and reported" (
  scraps: List<Scrap>,
) {
  set_time_limit(120s)
  written = scraps.map(scrap => scrap.text).join("") + "."
  outcome = Outcome("Prize\n{written}\nGrid:\nCAT\nAcross:\n1. Pet = CAT\nShelf:\n?. Hound = DOG")
  line = written.replace(`{CAT}`, `{1}`)
  expect outcome.file_text().starts_with("Prize\n{line}\nGrid:")

  for_solver = if line.trim().starts_with("//") { "" } else { copied_by_hand(line, :puzzle) + "\n" }
  hidden = for_solver.count("[?]")
  start = if hidden > 0 { "DRAFT\n\nPrize\n" } else { "Prize\n" }
  expect outcome.copy_text(:puzzle).starts_with("{start}{for_solver}\n+")
  expect outcome.copy_text(:solution).starts_with("{start}{copied_by_hand(line, :solution)}\n\n+")

  remarks = outcome.report().lines()
  expect remarks.count(
    remark => remark.starts_with("line 2: ") and remark.contains("left in braces")
  ) == hidden
}
