// A line such as "12. See 5" says that an entry is part of another line's answer. That line's label
// may say less, as "5, 12" or just "5", so it's filled in before any reference is followed.
import ./clue { Clue }
import ./grid { Name }

pub data Pointer { from: Name, to: Name }

spec fn differ_only_in_labels(before: [Clue], after: [Clue]) -> Bool {
  after.size == before.size
    and every at, clue in before { after[at] == Clue { ..clue, label: after[at].label } }
}

// Returns the positions of the clues that a pointer could lead to.
fn targets(pointer: Pointer, clues: [Clue]) -> List<Size> {
  var found = List<Size>()
  for at, clue in clues {
    if clue.label.first() is some(first) and first.agrees_with(pointer.to) { found.push(at) }
  }

  found
}

// Turns "5, 12" into "5, 12 down". In "5, 12, 12", there's no telling which is which.
fn add_direction(edit clues: [Clue], pointer: Pointer) {
  claim differ_only_in_labels(old clues, clues)

  if clues.any(clue => clue.label.has(pointer.from)) { return }

  bare = Name { number: pointer.from.number, direction: none }
  var places = List<(Size, Size)>()
  for at in targets(pointer, clues) {
    for place, name in clues[at].label {
      if place > 0 and name == bare { places.push((at, place)) }
    }
  }

  if places is [(at, place)] { clues[at].label[place] = pointer.from }
}

// Turns "5" into "5, 12 down".
fn add_name(edit clues: [Clue], pointer: Pointer) {
  claim differ_only_in_labels(old clues, clues)

  if clues.any(clue => clue.label.any(name => name.agrees_with(pointer.from))) { return }
  if targets(pointer, clues) is [at] { clues[at].label.push(pointer.from) }
}

// A pointer is ignored if a label already has its entry, since it may be left over from an edit, or
// if it could belong to two clues.
pub fn complete_labels(edit clues: [Clue], pointers: [Pointer]) {
  claim differ_only_in_labels(old clues, clues)

  // Directions come first, so that one label's 12 doesn't hide the other 12.
  for pointer in pointers { add_direction(edit clues, pointer) }
  for pointer in pointers { add_name(edit clues, pointer) }
}
