// Divides text into its words and what's in braces. In wording, every brace has to be part of a
// reference. In free text, which is a note or a line of the preamble, braces have other uses too.
import unicode
import ./answer { Answer }
import ./clue { Piece, Reference }
import ./labels { parse_names }
import ./mistake { Problem }

fn parse_reference(text: Str) -> Reference {
  if parse_names(text) is some(names) { return :by_number(names) }
  :by_answer(Answer.parse(unicode.trim(text)) else fail Problem.bad_reference(text))
}

pub fn parse_wording(text: Str) -> List<Piece> {
  var pieces = List<Piece>(), rest = text
  loop {
    (words, opened) = rest.cut('{')
    if words.has('}') { fail Problem.unmatched_brace }
    if not words.is_empty() { pieces.push(:words(words)) }

    marked = opened else return pieces
    (inside, some(after)) = marked.cut('}') else fail Problem.unmatched_brace
    pieces.push(:reference(parse_reference(inside)))
    rest = after
  }
}

// Returns none if what's between the braces is only an aside.
fn parse_free_reference(text: Str) -> Reference? {
  // With noughts for its digits, a number that's too big to read is refused as it is in wording.
  zeroed = text.split_in(ascii_set("123456789")).join("0")
  if parse_names(zeroed) is not none { return parse_reference(text) }
  :by_spelling(try Answer.parse(text))
}

spec fn has_pair_of_braces(text: [u8]) -> Bool {
  any close in 0..text.size {
    text[close] == '}' and any open in 0..close { text[open] == '{' }
  }
}

// A brace that isn't one of an innermost pair is kept among the words.
pub fn parse_free_text(text: Str) -> List<Piece> {
  // The puzzle prints words as they are, and any pair of braces may hold what was once an answer.
  claim if succeeds {
    every piece in result {
      not (piece is :words(words) and has_pair_of_braces(words.bytes))
    }
  }

  var pieces = List<Piece>(), done = 0, opened: Int? = none
  for at, byte in text.bytes {
    // The bytes from `done` on become words, unless a pair closes and is cut out of them.
    invariant done <= at and not has_pair_of_braces(text.bytes[done..at])
    invariant if opened is some(start) {
      done <= start < at
    } else {
      every i in done..at { text.bytes[i] != '{' }
    }

    if byte == '{' { opened = at }
    if byte == '}' and opened.take() is some(start) {
      pieces.push(:words(text[done..start]))
      pieces.push(match parse_free_reference(text[start + 1..at]) {
        some(reference) => :reference(reference)
        none => :aside(text[start..at + 1])
      })

      done = at + 1
    }
  }

  pieces.push(:words(text[done..]))
  pieces
}
