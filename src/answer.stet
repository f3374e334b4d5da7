// An answer as the setter spells it, with the letters that go in the grid and its letter count.
import unicode

// What comes between a word and the one before it, and how a letter count shows that.
pub table Gap | mark: Str {
  start       | ""
  space       | ","
  hyphen      | "-"
}

pub data Word { gap: Gap, size: Int }

pub type Answer {
  pub readonly spelling: Text,
  pub readonly letters: List<Char>,
  pub readonly words: List<Word>,
}
  // The numbers in a letter count add up to the letters that go in the grid.
  claim @words.sum(word => word.size) == @letters.size
  claim @letters.size > 0 and every word in @words { word.size > 0 }

// Returns a letter as it's compared: in capitals, and without its accent if it's Latin, since
// CAFÉ goes in a grid as CAFE.
fn grid_letter(letter: Char) -> Char {
  is_latin = unicode.script(letter) == :latin
  unicode.upper_char(if is_latin { unicode.nfd("{letter}").char_list()[0] } else { letter })
}

// Returns none if the text has no letters, or has something that can't go in a grid.
pub fn Answer.parse(spelling: Str) -> Answer? {
  var letters = List<Char>(), words = List<Word>(), gap: Gap? = :start
  for c in unicode.nfc(spelling).chars {
    if unicode.is_letter(c) {
      letters.push(grid_letter(c))
      if gap.take() is some(before) {
        words.push(Word { gap: before, size: 1 })
      } else {
        words[words.size - 1].size += 1
      }
    } else if c is '-' | '‐' | '‑' | '–' {
      if not words.is_empty() { gap = :hyphen }
    } else if c == ',' or c.is_space() {
      if gap is none { gap = :space }
    } else if c is not '\'' | '‘' | '’' | '"' | '.' | '!' | '?' | ':' {
      return none
    }
  }

  if letters.is_empty() { return none }
  Answer { spelling, letters, words }
}

// Returns the letter count without its brackets, such as "3,6".
pub fn Answer.count(self) -> Text { @words.map(word => "{word.gap.mark}{word.size}").join("") }
