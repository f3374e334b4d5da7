// Follows a reference from the old numbers to its answer, and from there to the new numbers. The
// old grid is gone, so the old numbers are only known from the clues' labels.
import ./answer { Answer }
import ./clue { Clue, Reference }
import ./grid { Direction, Name }
import ./mistake { Problem }

// A number in some clue's label.
data Mention { clue: Size, direction: Direction? }

pub type OldNumbers { pub readonly clues: [Clue], mentions: Map<Int, List<Mention>> }
  // The mentions are just the names that are in the labels.
  claim every number, mentions in @mentions {
    every mention in mentions {
      mention.clue < @clues.size
        and @clues[mention.clue].label.has(Name { number, direction: mention.direction })
    }
  }
  claim every at, clue in @clues {
    every name in clue.label {
      @mentions.get(name.number) is some(mentions)
        and mentions.has(Mention { clue: at, direction: name.direction })
    }
  }

// The label has this number, and doesn't give it another direction. If it gives it none, it only
// counts when no label has the very name.
spec fn goes_by(clue: Clue, name: Name, clues: [Clue]) -> Bool {
  if name.direction is none {
    return any own in clue.label { own.number == name.number }
  }

  if any other in clues { other.label.has(name) } { return clue.label.has(name) }
  clue.label.has(Name { number: name.number, direction: none })
}

// A reference with these names could mean this clue.
pub spec fn could_mean(names: [Name], clue: Clue, clues: [Clue]) -> Bool {
  every name in names { goes_by(clue, name, clues) }
}

// The names could mean a clue with these letters, and none with any others.
pub spec fn means(names: [Name], letters: [Char], clues: [Clue]) -> Bool {
  (any clue in clues { could_mean(names, clue, clues) }) and every clue in clues {
    if could_mean(names, clue, clues) { clue.answer.letters == letters }
  }
}

// The names could mean no clue, or two different answers.
pub spec fn is_unclear(names: [Name], clues: [Clue]) -> Bool {
  every clue in clues { not means(names, clue.answer.letters, clues) }
}

pub fn OldNumbers.new(clues: [Clue]) -> OldNumbers {
  claim result.clues == clues

  var mentions = Map<Int, List<Mention>>()
  for at, clue in clues {
    for name in clue.label {
      mentions.get_or_insert(name.number, []).push(Mention { clue: at, direction: name.direction })
    }
  }

  OldNumbers { clues, mentions }
}

// The 12 in a label such as "5, 12" is taken to go whichever way no other label's 12 does.
fn OldNumbers.clues_named(self, name: Name) -> List<Size> {
  claim every at in result { at < @clues.size and goes_by(@clues[at], name, @clues) }
  claim every at, clue in @clues {
    if goes_by(clue, name, @clues) { result.has(at) }
  }

  mentions = @mentions.get(name.number) else return []
  if name.direction is none { return mentions.map(mention => mention.clue) }

  is_stated = mentions.any(mention => mention.direction == name.direction)
  direction = if is_stated { name.direction } else { none }
  mentions.filter(mention => mention.direction == direction).map(mention => mention.clue)
}

// Returns the position of the clue that had all these numbers. It never guesses between answers.
pub fn OldNumbers.find(self, names: [Name]) -> Size {
  claim if succeeds {
    result < @clues.size
      and could_mean(names, @clues[result], @clues)
      and means(names, @clues[result].answer.letters, @clues)
  }

  claim fails == is_unclear(names, @clues)

  // Whatever the other labels are, a reference that copies one never goes to another answer.
  claim every clue in @clues {
    if succeeds and clue.label == names { @clues[result].answer.letters == clue.answer.letters }
  }

  var found = @clues_named(names[0])
  for done in 1..names.size {
    invariant every at in found {
      at < @clues.size and every i in 0..done { goes_by(@clues[at], names[i], @clues) }
    }

    invariant every at, clue in @clues {
      if could_mean(names, clue, @clues) { found.has(at) }
    }

    named = @clues_named(names[done])
    found.retain(clue => named.has(clue))
  }

  first = found.first() else fail Problem.unknown_reference(names)
  if found.any(clue => @clues[clue].answer.letters != @clues[first].answer.letters) {
    fail Problem.ambiguous_reference(names)
  }

  first
}

pub type NewNumbers { pub readonly clues: [Clue], in_grid: Map<List<Char>, List<Size>> }
  claim every letters, listed in @in_grid {
    listed.size > 0 and every at in listed {
      at < @clues.size and @clues[at].answer.letters == letters and not @clues[at].label.is_empty()
    }
  }
  claim every at, clue in @clues {
    clue.label.is_empty() or (@in_grid.get(clue.answer.letters) is some(listed) and listed.has(at))
  }

// The reference is the label of a clue with these letters. Only if there's no such label does it
// spell them out.
pub spec fn points_to(reference: Reference, letters: [Char], clues: [Clue]) -> Bool {
  match reference {
    :by_answer(answer) => {
      answer.letters == letters
        and every clue in clues { clue.label.size == 0 or clue.answer.letters != letters }
    }
    :by_number(names) => {
      names.size > 0
        and any clue in clues { clue.label == names and clue.answer.letters == letters }
    }
    :by_spelling(_) => false
  }
}

pub fn NewNumbers.new(clues: [Clue]) -> NewNumbers {
  claim result.clues == clues

  var in_grid = Map<List<Char>, List<Size>>()
  for at, clue in clues {
    if not clue.label.is_empty() { in_grid.get_or_insert(clue.answer.letters, []).push(at) }
  }

  NewNumbers { clues, in_grid }
}

// RE-SIGN isn't taken for RESIGN while it has a label of its own.
spec fn keeps_words(reference: Reference, answer: Answer, clues: [Clue]) -> Bool {
  (every clue in clues { clue.label.size == 0 or not has_words(clue, answer) })
    or any clue in clues {
      reference == :by_number(clue.label) and has_words(clue, answer)
    }
}

spec fn has_words(clue: Clue, answer: Answer) -> Bool {
  clue.answer.letters == answer.letters and clue.answer.words == answer.words
}

// An answer that isn't in the grid has no number, so it's spelled out until it comes back.
fn NewNumbers.of_answer(self, answer: Answer) -> Reference {
  claim points_to(result, answer.letters, @clues)
  claim keeps_words(result, answer, @clues)

  listed = @in_grid.get(answer.letters) else return :by_answer(answer)
  at = listed.first_where(other => @clues[other].answer.words == answer.words) else listed[0]
  :by_number(@clues[at].label)
}

// The reference is the label of a clue whose answer is spelled just so. Only if there's no such
// label does it stay as it was.
spec fn matches_spelling(reference: Reference, answer: Answer, clues: [Clue]) -> Bool {
  if reference is :by_number(names) {
    return names.size > 0 and any clue in clues { clue.label == names and clue.answer == answer }
  }

  reference == :by_spelling(answer)
    and every clue in clues { clue.label.size == 0 or clue.answer != answer }
}

fn NewNumbers.of_spelling(self, answer: Answer) -> Reference {
  claim matches_spelling(result, answer, @clues)

  listed = @in_grid.get(answer.letters) else return :by_spelling(answer)
  at = listed.first_where(other => @clues[other].answer == answer) else return :by_spelling(answer)
  :by_number(@clues[at].label)
}

// The clue's own label comes first, in case its answer is in the grid twice.
fn NewNumbers.of_clue(self, at: Size) -> Reference {
  require at < @clues.size

  claim points_to(result, @clues[at].answer.letters, @clues)
  claim keeps_words(result, @clues[at].answer, @clues)
  claim @clues[at].label.is_empty() or result == :by_number(@clues[at].label)

  clue = @clues[at]
  if clue.label.is_empty() { @of_answer(clue.answer) } else { :by_number(clue.label) }
}

// `after` points to the answer that `before` meant among the old clues.
pub spec fn reference_keeps_answer(
  before: Reference,
  after: Reference,
  old_clues: [Clue],
  new_clues: [Clue],
) -> Bool {
  match before {
    :by_answer(answer) => points_to(after, answer.letters, new_clues)
    :by_spelling(answer) => matches_spelling(after, answer, new_clues)
    :by_number(names) => any clue in old_clues {
      means(names, clue.answer.letters, old_clues)
        and points_to(after, clue.answer.letters, new_clues)
    }
  }
}

// Each old clue is at the same position among the new ones, which may have more after them. That's
// how a clue that's found by its old numbers leads to its new ones.
pub spec fn keeps_positions(old_clues: [Clue], new_clues: [Clue]) -> Bool {
  old_clues.size <= new_clues.size
    and every at, clue in old_clues { new_clues[at].answer == clue.answer }
}

pub type Renumbering { pub readonly before: OldNumbers, pub readonly after: NewNumbers }
  claim keeps_positions(@before.clues, @after.clues)

pub fn Renumbering.new(old_clues: [Clue], new_clues: [Clue]) -> Renumbering {
  proved require keeps_positions(old_clues, new_clues)

  claim result.before.clues == old_clues and result.after.clues == new_clues

  Renumbering { before: OldNumbers.new(old_clues), after: NewNumbers.new(new_clues) }
}

pub fn Renumbering.follow(self, reference: Reference) -> Reference {
  claim if succeeds {
    reference_keeps_answer(reference, result, @before.clues, @after.clues)
  }

  claim if succeeds and reference is :by_answer(answer) {
    keeps_words(result, answer, @after.clues)
  }

  claim fails == (reference is :by_number(names) and is_unclear(names, @before.clues))

  match reference {
    :by_number(names) => @after.of_clue(@before.find(names))
    :by_answer(answer) => @after.of_answer(answer)
    :by_spelling(answer) => @after.of_spelling(answer)
  }
}
