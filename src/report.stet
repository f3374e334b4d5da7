// Tells the setter what has changed, and what she has left to do.
import ./clue { Clue, Reference, references_in }
import ./editions { reference_text }
import ./grid { names_text }
import ./layout { Layout }
import ./proofreading
import ./puzzle { Puzzle }
import ./references { OldNumbers }

// Returns a title such as "5 down (CAT)", or just the answer if it's on the shelf.
fn title(clue: Clue) -> Text {
  if clue.label.is_empty() { return clue.answer.spelling }
  var label = copy clue.label
  label[0].direction = clue.list
  "{names_text(label)} ({clue.answer.spelling})"
}

// A label that only gains or loses a direction still names the same entries.
fn has_moved(before: Clue, after: Clue) -> Bool {
  before.list != after.list
    or before.label.size != after.label.size
    or any at, name in before.label { not name.agrees_with(after.label[at]) }
}

fn changes(before: Clue, after: Clue) -> List<Text> {
  var remarks = List<Text>()
  if before.list is not none and after.list is none and after.is_written() {
    remarks.push("shelved")
  }

  if before.is_new_blank() and after.list is none {
    remarks.push("dropped, since no place was found for this new blank")
  }

  if before.list is none and after.list is not none { remarks.push("back from the shelf") }
  if after.label.size > 1 and after.label.size != before.label.size {
    remarks.push("now spread over {after.label.size} entries")
  }

  // What looks like a blank with the wrong count may have been a whole clue, such as "(18)".
  if before.count is some(count) and count != after.answer.count() {
    if after.is_written() or after.list is not none {
      remarks.push("count changed from ({count}) to ({after.answer.count()})")
    } else {
      remarks.push("dropped, since ({count}) was read as its count")
    }
  }

  remarks
}

// The setter may have meant only that entry's word, in which case her clue no longer works.
fn widened_references(references: [Reference], clues: [Clue], numbers: OldNumbers) -> List<Text> {
  var remarks = List<Text>()
  for reference in references {
    :by_number(names) = reference else continue
    target = clues[numbers.find(names) catch _ { panic("every reference has been followed") }]
    if not names.any(name => name.agrees_with(target.label[0])) {
      remarks.push(
        "{reference_text(reference)} was part of {target.answer.spelling}, and now means all of it"
      )
    }
  }

  remarks
}

fn broken_references(references: [Reference]) -> List<Text> {
  references
    .filter(reference => reference is :by_answer(_))
    .map(reference => "refers to {reference_text(reference)}, which isn't an answer in the grid")
}

fn count_corrected(before: [Reference], after: [Reference]) -> Int {
  var corrected = 0
  for at, reference in before {
    if reference != after[at] { corrected += 1 }
  }

  corrected
}

fn work_left(clue: Clue) -> List<Text> {
  if clue.list is none { return [] }
  var remarks = broken_references(clue.references())
  if clue.is_blank() { remarks.push("needs a clue") }
  remarks
}

// Returns a line for each remark, and then a summary.
pub fn describe(puzzle: Puzzle, layout: Layout) -> Text {
  numbers = OldNumbers.new(puzzle.clues)
  var report = "", moved = 0, corrected = 0
  for index, pieces in puzzle.preamble {
    line = layout.preamble[index]
    (before, after) = (references_in(pieces), references_in(line))
    corrected += count_corrected(before, after)
    remarks = widened_references(before, puzzle.clues, numbers) + broken_references(after)
    for remark in remarks + proofreading.line_remarks(line) {
      report.add("line {index + 1}: {remark}\n")
    }
  }

  for at, after in layout.clues {
    var remarks = List<Text>()
    if puzzle.clues.get(at) is some(before) {
      old_references = before.references()
      remarks += changes(before, after) + widened_references(old_references, puzzle.clues, numbers)
      if after.list is not none and has_moved(before, after) { moved += 1 }
      corrected += count_corrected(old_references, after.references())
    }

    if after.list is none and layout.abandoned.has(at) {
      remarks.push("gave up looking, so give this clue its new numbers by hand")
    }

    remarks += work_left(after) + proofreading.clue_remarks(after)
    for remark in remarks { report.add("{title(after)}: {remark}\n") }
  }

  report
    + "{moved.with_noun("clue", "clues")} renumbered, "
    + "{corrected.with_noun("reference", "references")} corrected"
}
