// Runs the command on files that it has to refuse.
import server/scenarios
import ./main { expect_refused, expect_updated, with_tool }
import ./samples { cat_and_dog, cat_square, lone_cat, stale }

test "a mistake in the file changes nothing" with scenarios {
  message = `line 6: a clue ends with its answer, as in "= RED SETTER"`
  with_tool(() => expect_refused(stale + "2. Pet (3)\n", message))
}

test "a file that isn't UTF-8 is refused" with scenarios {
  message = "line 2: this line can't be read, so save the file as UTF-8"
  with_tool(() => expect_refused(concat(["Grid:\nCAF", [0xc9], "\n"]), message))
}

test "a row that's too short is refused" with scenarios {
  message = "line 3: this row is 2 wide, but the first is 3 wide"
  with_tool(() => expect_refused("Grid:\nCAT\nO#\nWAY\n", message))
}

test "two clues with a lone CR between them are refused" with scenarios {
  with_tool(
    () => expect_refused(
      cat_and_dog + "1. Pet (3) = CAT\r2. Hound (3) = DOG\n",
      "line 5: this line has a carriage return inside it, so remove that or start a new line there",
    )
  )
}

test "wording that would be cut in two is refused" with scenarios {
  with_tool(
    () => expect_refused(
      "Grid:\nENERGY\n\nAcross:\n1. E = mc // squared (6) = ENERGY\n",
      `line 5: wording can't have "//" after "=", so reword it, or if that's a note, put a count before the answer`,
    )
  )
}

test "other notes may hold an equals sign" with scenarios {
  rest = "= CAT // pet = cat\n2. Hound (3) = DOG // was: Lower (3) = COW\n"
  with_tool(() => expect_updated("{cat_and_dog}1. Pet {rest}", "{cat_and_dog}1. Pet (3) {rest}"))
}

test "wording that runs on after a count is refused, in any list" with scenarios {
  list = each("", "Shelf:\n")
  line = each("2. Hound (3) = DOG / D + OG = DOG", "2. (3) // try hidden = DOG")
  with_tool(
    () => expect_refused(
      "{cat_and_dog}1. Pet (3) = CAT\n{list}{line}\n",
      "line {6 + list.count("\n")}: wording can't have a count and then \"=\" or \"//\", "
        + "so if that's a note, put it after the answer, as in \"= CAT // note\"",
    )
  )
}

test "a reference that can't be followed changes nothing, and she's told why" with scenarios {
  (reference, message) = each(
    ("\{2}", "no clue is numbered \{2}, so write the answer between the braces"),
    ("\{1}", "\{1} fits more than one clue, so add across or down, or write the answer"),
    ("\{1 up}", "\{1 up} isn't a reference, such as \{5}, \{5 down} or \{ANSWER}"),
    ("\{1", "a reference needs both of its braces, as in \{5}"),
  )
  contents = stale + "Down:\n1. Flees {reference} = CAT\n"
  with_tool(() => expect_refused(contents, "line 7: {message}"))
}

test "a number that's in both lists is refused without its direction" with scenarios {
  lists = """
    1. Pet (3) = CAT
    3. Road for \{1} (3) = WAY

    Down:
    1. Bully (3) = COW
    2. Plaything (3) = TOY

    """
  message = "line 8: \{1} fits more than one clue, so add across or down, or write the answer"
  with_tool(() => expect_refused(cat_square + lists, message))
}

test "a number in a note that fits no clue is refused" with scenarios {
  with_tool(
    () => expect_refused(
      cat_and_dog + "1. Pet (3) = CAT\n2. Hound (3) = DOG // pairs with \{9}\n",
      "line 6: no clue is numbered \{9}, so write the answer between the braces",
    )
  )
}

test "a number above the grid that can't be followed is refused, with its line" with scenarios {
  huge = "9".repeat(20)
  (inside, message) = each(
    ("9", "no clue is numbered \{9}, so write the answer between the braces"),
    ("1", "\{1} fits more than one clue, so add across or down, or write the answer"),
    (huge, "\{{huge}} isn't a reference, such as \{5}, \{5 down} or \{ANSWER}"),
  )
  preamble = "Tiny\n\n{each("", "// ")}Start at \{{inside}}.\n"
  with_tool(
    () => expect_refused("{preamble}{lone_cat}Down:\n1. Bully = COW\n", "line 3: {message}")
  )
}

test "a copy is refused for a mistake in the file, even as a draft" with scenarios {
  contents = "Grid:\nCAT\n\nAcross:\n1. Pet of \{9} (3) = CAT\n"
  message = "line 5: no clue is numbered \{9}, so write the answer between the braces"
  options = each("--puzzle", "--solution") + each("", " --draft")
  with_tool(() => expect_refused(contents, message, options))
}
