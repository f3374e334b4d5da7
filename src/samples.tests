// Parts of clue files that several tests share.

// The grid of the README's example, with a blank line on either side.
pub const pets_grid = "\nGrid:\nSETTER\nA#O##E\nCAT##D\n\n"

// The example's lists, before and after an update.
pub const pets_before = """
  Across:
  1. Pet chased by \{2} (4) = CAT
  3. Little one, unlike \{1 down} (3) = TOT // too easy?

  Down:
  1. Big beast (8) = ELEPHANT
  2. Embarrassed compiler's dog (9) = RED SETTER

  """

pub const pets_after = """
  Across:
  1. See 3
  4. Pet chased by \{3, 1 across} (3) = CAT

  Down:
  1. (3) = SAC
  2. Little one, unlike \{ELEPHANT} (3) = TOT // too easy?
  3, 1 across. Embarrassed compiler's dog (3,6) = RED SETTER

  Shelf:
  ?. Big beast (8) = ELEPHANT

  """

// The grid and the lists that the example's draft puzzle has.
pub const pets_draft = """
  +---+---+---+---+---+---+
  |1  |   |2  |   |   |3  |
  |   |   |   |   |   |   |
  +---+---+---+---+---+---+
  |   |###|   |###|###|   |
  |   |###|   |###|###|   |
  +---+---+---+---+---+---+
  |4  |   |   |###|###|   |
  |   |   |   |###|###|   |
  +---+---+---+---+---+---+

  Across
  1. See 3
  4. Pet chased by 3, 1 across (3)

  Down
  1. [no clue] (3)
  2. Little one, unlike [?] (3)
  3, 1 across. Embarrassed compiler's dog (3,6)

  """

// Lists for the same grid with a clue for every entry, before and after an update.
pub const moved_pets = """
  Across:
  1. Pet (3) = CAT
  3. Little one (3) = TOT

  Down:
  2. Embarrassed compiler's dog (3,6) = RED SETTER
  4. Pouch (3) = SAC

  """

pub const settled_pets = """
  Across:
  1. See 3
  4. Pet (3) = CAT

  Down:
  1. Pouch (3) = SAC
  2. Little one (3) = TOT
  3, 1 across. Embarrassed compiler's dog (3,6) = RED SETTER

  """

// The starts of files, whose clues are still to come.
pub const cat_square = "Grid:\nCAT\nO#O\nWAY\n\nAcross:\n"
pub const cat_and_dog = "Grid:\nCAT#DOG\n\nAcross:\n"

// A file with a wrong number, a wrong count and a clue missing.
pub const stale = cat_and_dog + "1. Hound (4) = DOG\n"

// A finished file, and a shelf that can follow it.
pub const lone_cat = "Grid:\nCAT\n\nAcross:\n1. Pet (3) = CAT\n"
pub const shelved_dog = "\nShelf:\n?. Hound (3) = DOG\n"
