fn count_of(spelling: Str) -> Text? { Answer.parse(spelling).map(answer => answer.count()) }

fn letters_of(spelling: Str) -> List<Char>? { Answer.parse(spelling).map(answer => answer.letters) }

test "a count follows the answer's spaces and hyphens" {
  expect count_of("CAT") == "3"
  expect count_of("RED  SETTER") == "3,6"
  expect count_of("JACK-IN-THE-BOX") == "4-2-3-3"
  expect count_of("YO{each("\u{2010}", "\u{2011}")}YO") == "2-2"
  expect count_of("READY, STEADY, GO!") == "5,6,2"
  expect count_of("-TO – DO LIST-") == "2-2,4"
}

test "apostrophes and full stops aren't counted" {
  expect count_of("CAT’S O'CLOCK") == "4,6"
  expect count_of("U.S.A.") == "3"
}

test "case and Latin accents don't matter to the grid" {
  expect letters_of("Café") == "CAFE".char_list()
  expect letters_of("cafe\u{301}") == "CAFE".char_list()
  expect letters_of("чай") == "ЧАЙ".char_list()
}

test "a stroke through a letter doesn't matter either" {
  expect letters_of("Łódź") == "LODZ".char_list()
  expect letters_of("Smørrebrød") == "SMORREBROD".char_list()
}

test "an apostrophe isn't counted, even if Unicode calls it a letter" {
  expect count_of(each("O\u{2bc}CLOCK", "Hawai\u{2bb}i")) == "6"
}

test "what can't go in a grid isn't an answer" {
  expect Answer.parse(each("", " - ", "R2D2", "R&B", "CAT (anag)")) is none
}

test "any answer's count adds up to its letters" (spelling: Text) {
  answer = Answer.parse(spelling) else return
  sizes = answer.count().replace("-", ",").split(',').filter_map(size => size.to_int())
  expect sizes.sum() == answer.letters.size
}

// Every letter that has a case comes before this.
const cased_end = 0x1f000

test "any letter matches itself in every case" {
  for code in 0..cased_end {
    c = Char.of(u32(code)) else continue
    letters = letters_of("{c}") else continue
    for other in [unicode.upper_char(c), unicode.lower_char(c), unicode.title_char(c)] {
      expect letters_of("{other}") == letters
    }
  }
}

test "an accent is only passed over on a Latin letter" {
  expect Answer.parse(each("\u{308}A", "A \u{308}B", "A'\u{308}", "ж\u{301}", "A\u{941}")) is none
  expect letters_of("й") != letters_of("и")
}
