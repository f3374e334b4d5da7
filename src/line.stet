// Reads one line of a list, such as `5, 12 down. Dog after {3} (3,6) = RED SETTER // a note`.
import unicode
import ./answer { Answer }
import ./braces { parse_free_text, parse_wording }
import ./clue { Clue }
import ./counts { has_count_before, split_count }
import ./grid { Direction, Name }
import ./labels { parse_label, parse_names }
import ./mistake { Problem }
import ./pointers { Pointer }

// "?. See 5" is a pointer from nowhere.
pub type Line = clue(Clue) | pointer(Pointer?)

// Returns the first name after "See", if the text has nothing but names there.
fn parse_see(text: Str) -> Name? {
  lowered = unicode.trim(text).lower_ascii()
  marked = try lowered.strip_prefix("see ")
  names = try parse_names(marked.trim_prefix("\{").trim_suffix("}"))
  names[0]
}

// A note can only follow the answer, so "//" may come before any "=" in a clue.
fn split_note(text: Str) -> (Str, Str?) {
  equals_at = text.find_or_end('=')
  (before, note) = text[equals_at..].cut_text("//")
  (text[..equals_at + before.size], note)
}

// `E = mc // squared (6) = ENERGY` would be read as a clue for MC, with its real count and answer
// lost in a note. A line that has a count before its answer has already ended, so its note is free.
fn has_answer_inside_note(count: Str?, note: Str?, right_count: Str) -> Bool {
  count is none and note is some(written) and has_count_before("=", written, right_count)
}

// `Pet (3) = CAT / C + AT = CAT` and `(3) // try hidden = CAT` have a mistyped note, which would be
// read as wording and so printed for the solver.
fn has_wording_after_count(wording: Str, right_count: Str) -> Bool {
  has_count_before("=", wording, right_count) or has_count_before("//", wording, right_count)
}

// `text` is all that follows the label's full stop.
fn parse_clue(text: Str, line: Int, list: Direction?, take label: List<Name>) -> Clue {
  (body, note_text) = split_note(text.trim_end())
  (surface, some(padded)) = body.cut_last('=') else fail Problem.no_answer
  spelling = unicode.trim(padded)
  answer = Answer.parse(spelling) else fail Problem.bad_answer(spelling)
  right_count = answer.count()
  (wording, count) = split_count(unicode.trim(surface), right_count)

  // Either of these could be read, but not as the setter meant it.
  if has_answer_inside_note(count, note_text, right_count) { fail Problem.answer_inside_note }
  if has_wording_after_count(wording, right_count) { fail Problem.wording_after_count }

  note = if note_text is some(written) { parse_free_text(written) } else { none }
  Clue { line, list, label, wording: parse_wording(wording), count, answer, note }
}

pub fn Line.parse(text: Str, line: Int, list: Direction?) -> Line {
  // A line with an answer is read or refused, and never passed over.
  claim if succeeds and text.cut('.') is (_, some(rest)) and rest.has('=') { result is :clue(_) }

  if unicode.trim(text).has('\r') { fail Problem.carriage_return }
  (numbers, some(rest)) = text.cut('.') else fail Problem.no_label
  label = parse_label(numbers, list) else fail Problem.no_label
  if not rest.has('=') and parse_see(rest) is some(to) {
    return :pointer(label.first().map(from => Pointer { from, to }))
  }

  :clue(parse_clue(rest, line, list, label))
}
