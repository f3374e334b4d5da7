import ./answer { Answer }
import ./line { tidied }

test "a wrong or missing count is corrected" {
  count = each("", "(9)", "(4, 2-1)", "(9, 2 words)", "(1'2)")
  expect tidied("1. Dog {count} = RED SETTER") == "1. Dog (3,6) = RED SETTER"
}

test "a count is corrected however it was typed" {
  count = each("(4\u{2011}4)", "(4,\u{a0}4)", "(8, two words)", "(8, 2 Words )", "(8, hyphenated)")
  expect tidied("1. Dog {count} = RED SETTER") == "1. Dog (3,6) = RED SETTER"
}

test "brackets with a nought aren't a count" {
  expect tidied("1. (1-0) = ONE NIL") == "1. (1-0) (3,3) = ONE NIL"
  expect tidied("1. Duck (0) = LOVE") == "1. Duck (0) (4) = LOVE"
}

test "other brackets are kept as wording" {
  brackets = each("(1984)", "(007)", "(anag)", "()", "(-)", "(words)")
  expect tidied("1. Book {brackets} = NOVEL") == "1. Book {brackets} (5) = NOVEL"
}

test "a very long answer's count isn't added twice" {
  line = "1. Scream (120) = {"A".repeat(120)}"
  expect tidied(line) == line
}

type WordSize = Int where 1 <= it <= 99

// These come from asking Answer.parse, so they keep up with it. A CR can't be inside a line.
const word_breaks: List<Char> = List
  .filled_by(0x3001, code => code)
  .filter_map(code => Char.of(u32(code)))
  .filter(c => c != '\r' and Answer.parse("A{c}B")?.words.size == 2)

test "a count may have any mark that splits an answer, but no word without letters" (
  first: WordSize,
  second: WordSize,
) {
  remark = each("", ", 2 words", ", Two Words ", ", 2 wds.", ", hyphenated")
  for mark in word_breaks {
    expect tidied("1. Pet ({first}{mark}{second}{remark}) = CAT") == "1. Pet (3) = CAT"
    for brackets in ["({first}{mark}0{remark})", "(0{mark}{second}{remark})"] {
      expect tidied("1. {brackets} = CAT") == "1. {brackets} (3) = CAT"
    }
  }
}
