// An answer as the setter spells it, with the letters that go in the grid and its letter count.
import unicode

// What comes between a word and the one before it, and how a letter count shows that.
pub table Gap | mark: Str {
  start       | ""
  space       | ","
  hyphen      | "-"
}

pub data Word { gap: Gap, size: Int }

pub type Answer {
  pub readonly spelling: Text,
  pub readonly letters: List<Char>,
  pub readonly words: List<Word>,
}
  // The numbers in a letter count add up to the letters that go in the grid.
  claim @words.sum(word => word.size) == @letters.size
  claim @letters.size > 0 and every word in @words { word.size > 0 }
  // Every word but the first has a mark before it, so no two numbers run together.
  claim every at, word in @words { (word.gap == :start) == (at == 0) }

pub fn is_hyphen(c: Char) -> Bool { c is '-' | '‐' | '‑' | '–' }

pub fn is_apostrophe(c: Char) -> Bool { c is '\'' | '‘' | '’' | '\u{2bb}' | '\u{2bc}' }

// Unicode classes two of the apostrophes as letters, but they take no square.
pub fn is_letter(c: Char) -> Bool { unicode.is_letter(c) and not is_apostrophe(c) }

// NFC leaves an accent after its letter if Unicode has no one character for the two, as in Spin̈al.
fn is_latin_accent(mark: Char, letter: Char) -> Bool {
  unicode.category(mark) == :nonspacing_mark
    and unicode.script(mark) == :inherited
    and unicode.script(letter) == :latin
}

// Finds the accents in text that's in NFC. An answer and a row of the grid are both read with this,
// since they have to agree on what belongs to a letter.
pub type AccentFinder { previous: Char }

pub fn AccentFinder.new() -> AccentFinder { AccentFinder { previous: ' ' } }

// Takes each character in turn, and says whether it's an accent on the last one that wasn't.
pub fn AccentFinder.next_is_accent(edit self, c: Char) -> Bool {
  if is_latin_accent(c, @previous) { return true }
  @previous = c
  false
}

// NFD splits off every accent but a stroke.
fn without_stroke(capital: Char) -> Char {
  match capital {
    'Ø' => 'O'
    'Ł' => 'L'
    'Đ' => 'D'
    'Ħ' => 'H'
    'Ŧ' => 'T'
    else => capital
  }
}

// Returns a letter as it's compared: in capitals, and without its accent if it's Latin, since
// CAFÉ goes in a grid as CAFE.
fn grid_letter(letter: Char) -> Char {
  is_latin = unicode.script(letter) == :latin
  base = if is_latin { unicode.nfd("{letter}").char_list()[0] } else { letter }

  // Folding comes first, since ẞ is a capital that no small letter is raised to.
  without_stroke(unicode.upper_char(unicode.fold_char(base)))
}

// Returns none if the text has no letters, or has something that can't go in a grid.
pub fn Answer.parse(spelling: Str) -> Answer? {
  var letters = List<Char>(), words = List<Word>(), gap: Gap? = :start, accents = AccentFinder()
  for c in unicode.nfc(spelling).chars {
    invariant (gap == :start) == words.is_empty()

    if accents.next_is_accent(c) { continue }
    if is_letter(c) {
      letters.push(grid_letter(c))
      if gap.take() is some(before) {
        words.push(Word { gap: before, size: 1 })
      } else {
        words[words.size - 1].size += 1
      }
    } else if is_hyphen(c) {
      if not words.is_empty() { gap = :hyphen }
    } else if c == ',' or c.is_space() {
      if gap is none { gap = :space }
    } else if not is_apostrophe(c) and c is not '"' | '.' | '!' | '?' | ':' {
      return none
    }
  }

  if letters.is_empty() { return none }
  Answer { spelling, letters, words }
}

// The words' lengths, with a hyphen between two that are hyphenated, and a comma between others.
pub spec fn written_count(words: [Word]) -> [u8] {
  last = words.last() else return []
  if words.size == 1 { return signed_decimal(last.size) }
  mark: u8 = if last.gap == :hyphen { '-' } else { ',' }
  written_count(words[..words.size - 1]) + [mark] + signed_decimal(last.size)
}

spec fn without_hyphens(count: [u8]) -> [u8] {
  count.map(b => if b == '-' { ',' } else { b })
}

// What a solver gets by adding up the numbers in a count.
spec fn total_of(count: [u8]) -> Int {
  without_hyphens(count).parts(',').sum(number => parsed_int(number) else 0)
}

proof fn count_adds_up(words: [Word]) {
  require words.size > 0 and every word in words { word.size > 0 }

  claim total_of(written_count(words)) == words.sum(word => word.size)

  earlier = words[..words.size - 1]
  size = words[words.size - 1].size
  number = signed_decimal(size)
  parts_one(number, ',')
  if earlier.size > 0 {
    count_adds_up(earlier)
    front = without_hyphens(written_count(earlier))
    prove without_hyphens(written_count(words)) == front + [','] + number

    // So the count's numbers are the earlier ones, and then this one.
    parts_join(front, ',', number)
  }
}

// Returns the letter count without its brackets, such as "3,6".
pub fn Answer.count(self) -> Text {
  claim result == written_count(@words)
  claim total_of(result) == @letters.size by { count_adds_up(@words) }

  @words.map(word => "{word.gap.mark}{word.size}").join("")
}
