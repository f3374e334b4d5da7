// What can be wrong with a clue file. Any of these stops the command before it changes anything.
import ./grid { Name }

pub type Problem =
  | not_utf8
  | no_grid
  | bad_square(Char)
  | uneven_row(found: Int, expected: Int)
  | carriage_return
  | no_label
  | no_answer
  | bad_answer(Text)
  | answer_inside_note
  | wording_after_count
  | unmatched_brace
  | bad_reference(Text)
  | unknown_reference(List<Name>)
  | ambiguous_reference(List<Name>)

pub data Mistake { line: Int, problem: Problem }

pub fn Problem.message(self) -> Text {
  match self {
    :not_utf8 => "this line can't be read, so save the file as UTF-8"
    :no_grid => "expected one \"Grid:\" and its rows, before any list of clues"
    :bad_square(c) => "a square is a letter or #, but this row has \"{c}\""
    :uneven_row(found, expected) => "this row is {found} wide, but the first is {expected} wide"
    :carriage_return => {
      "this line has a carriage return inside it, so remove that or start a new line there"
    }
    :no_label => "a clue starts with its number and a full stop, as in \"5.\", or with \"?.\""
    :no_answer => "a clue ends with its answer, as in \"= RED SETTER\""
    :bad_answer(text) => "\"{text}\" isn't an answer that could go in a grid"
    :answer_inside_note => {
      "wording can't have \"//\" after \"=\", so reword it, or if that's a note, put a count before the answer"
    }
    :wording_after_count => {
      "wording can't have a count and then \"=\" or \"//\", so if that's a note, put it after the answer, as in \"= CAT // note\""
    }
    :unmatched_brace => "a reference needs both of its braces, as in \{5}"
    :bad_reference(text) => "\{{text}} isn't a reference, such as \{5}, \{5 down} or \{ANSWER}"
    :unknown_reference(names) => {
      "no clue is numbered \{{grid.names_text(names)}}, so write the answer between the braces"
    }
    :ambiguous_reference(names) => {
      "\{{grid.names_text(names)}} fits more than one clue, so add across or down, or write the answer"
    }
  }
}
