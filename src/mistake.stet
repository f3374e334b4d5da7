// What can be wrong with a clue file. Any of these stops the command before it changes anything.

pub type Problem = no_label | no_answer | bad_answer(Text) | unmatched_brace | bad_reference(Text)

pub data Mistake { line: Int, problem: Problem }

pub fn Problem.message(self) -> Text {
  match self {
    :no_label => "a clue starts with its number and a full stop, as in \"5.\", or with \"?.\""
    :no_answer => "a clue ends with its answer, as in \"= RED SETTER\""
    :bad_answer(text) => "\"{text}\" isn't an answer that could go in a grid"
    :unmatched_brace => "a reference needs both of its braces, as in \{5}"
    :bad_reference(text) => "\{{text}} isn't a reference, such as \{5}, \{5 down} or \{ANSWER}"
  }
}
