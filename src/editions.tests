import ./line { parsed }

fn printed(line: Str, edition: Edition) -> Text { clue_line(parsed(line, :down), edition) }

test "in the puzzle, a clue is its label, wording and count" {
  expect printed("3d, 1a. Dog of \{4}, \{5, 1d} or 2 (9) = Red Setter // see \{4}", :puzzle)
    == "3, 1 across. Dog of 4, 5, 1 down or 2 (3,6)"
}

test "in the puzzle, a blank and a spelled-out reference give nothing away" {
  expect printed("2. = T-BAR{each("", " // lift")}", :puzzle) == "2. [no clue] (1-3)"
  expect printed("2. Unlike \{ELEPHANT} or \{ a yak } = TOT", :puzzle) == "2. Unlike [?] or [?] (3)"
}

test "in the solution, a line is its label and answer, unless its note has text" {
  note = each("", " //", " // \t\u{a0}")
  expect printed("3, 1a. {each("", "Dog of \{CAT}")} = Red Setter{note}", :solution)
    == "3, 1 across. Red Setter"
}

test "in the solution, a note loses the spaces at its ends and the braces around its numbers" {
  expect printed("4. Pet = CAT //\t \{s}CAT,  \{2d} \{\{3}} \{DOG} \{ :-}}\u{a0}", :solution)
    == "4. CAT: \{s}CAT,  2 down \{3} \{DOG} \{ :-}}"
}
