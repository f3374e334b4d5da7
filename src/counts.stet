// Tells a clue's letter count, such as (3,6) or (9, two words), from brackets that are wording.
import unicode
import ./answer { is_apostrophe, is_hyphen }

fn is_count_mark(c: Char) -> Bool {
  c is ',' | '.' or c.is_space() or is_hyphen(c) or is_apostrophe(c)
}

const number_words = ["two", "three", "four", "five", "six", "seven", "eight", "nine", "ten"]

// Drops what may follow a count's numbers, as in "9, two words" or "9, hyphenated".
fn without_remarks(count: Str) -> Str {
  unhyphenated = unicode.trim(count).trim_suffix("hyphenated")
  rest = unicode.trim_where(unhyphenated, is_count_mark)
  before = (rest.strip_suffix("words") else rest.strip_suffix("wds")) else return rest
  for number in number_words {
    if unicode.trim(before).strip_suffix(number) is some(sizes) { return sizes }
  }

  before
}

// Brackets such as (1984), (007) and (1-0) are part of the wording, which mustn't be lost.
fn is_count(text: Str) -> Bool {
  lowered = text.lower_ascii()
  sizes =
    unicode.split_where(without_remarks(lowered), is_count_mark).filter(size => not size.is_empty())
  not sizes.is_empty()
    and sizes.all(size => size.size <= 2 and size.parse_digits(10) is some(1..=99))
}

// Returns the wording, and what's in the brackets at its end if they're a count. The answer's right
// count always is one, even if it has a word of more than 99 letters.
pub fn split_count(text: Str, right_count: Str) -> (Str, Str?) {
  if text.strip_suffix(")") is some(opened) and opened.cut_last('(') is (wording, some(count)) {
    if count == right_count or is_count(count) { return (unicode.trim(wording), count) }
  }

  (text, none)
}

// Says whether the text holds what looks like the end of a clue: a count, and then this mark.
pub fn has_count_before(mark: Str, text: Str, right_count: Str) -> Bool {
  parts = text.split_text(mark).list()
  parts[..parts.size - 1].any(part => split_count(unicode.trim(part), right_count).1 is not none)
}
