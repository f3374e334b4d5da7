# Crossword Clue Renumberer

When you move black squares in a cryptic crossword, its clue numbers go wrong, and so do the clues
that refer to one another. This command puts them right. You keep the filled grid and the clues in
one text file, and run the command after you change the grid. It numbers the grid, follows each
answer to its new entries, and corrects letter counts and references. A new word gets a blank for
you to fill in, and a clue whose answer has gone waits on a shelf until that comes back. It can also
print the puzzle for a solver, and its solution.

## An example
Build the command in this folder:

    stet build -o renumber

Save this as pets.txt. Its grid has changed since the clues were written.

```
Pets, by Ada

Grid:
SETTER
A#O##E
CAT##D

Across:
1. Pet chased by {2} (4) = CAT
3. Little one, unlike {1 down} (3) = TOT // too easy?

Down:
1. Big beast (8) = ELEPHANT
2. Embarrassed compiler's dog (9) = RED SETTER
```

Then run the command on it:

    ./renumber pets.txt

It rewrites pets.txt as this:

```
Pets, by Ada

Grid:
SETTER
A#O##E
CAT##D

Across:
1. See 3
4. Pet chased by {3, 1 across} (3) = CAT

Down:
1. (3) = SAC
2. Little one, unlike {ELEPHANT} (3) = TOT // too easy?
3, 1 across. Embarrassed compiler's dog (3,6) = RED SETTER

Shelf:
?. Big beast (8) = ELEPHANT
```

It also prints a report of what has changed, and what needs your attention:

```
4 across (CAT): count changed from (4) to (3)
2 down (TOT): refers to {ELEPHANT}, which isn't an answer in the grid
ELEPHANT: shelved
3 down, 1 across (RED SETTER): now spread over 2 entries
3 down, 1 across (RED SETTER): count changed from (9) to (3,6)
1 down (SAC): needs a clue
3 clues renumbered, 2 references corrected
```

SAC has no clue yet, and TOT's clue refers to an answer that has gone, so the puzzle can only be
printed as a draft:

    ./renumber --puzzle --draft pets.txt

That reports those two things again, and prints this:

```
DRAFT

Pets, by Ada

+---+---+---+---+---+---+
|1  |   |2  |   |   |3  |
|   |   |   |   |   |   |
+---+---+---+---+---+---+
|   |###|   |###|###|   |
|   |###|   |###|###|   |
+---+---+---+---+---+---+
|4  |   |   |###|###|   |
|   |   |   |###|###|   |
+---+---+---+---+---+---+

Across
1. See 3
4. Pet chased by 3, 1 across (3)

Down
1. [no clue] (3)
2. Little one, unlike [?] (3)
3, 1 across. Embarrassed compiler's dog (3,6)
```

## Running it

    ./renumber pets.txt             # updates the file
    ./renumber -n pets.txt          # a dry run: prints the new file, and leaves the old one alone
    ./renumber --puzzle pets.txt    # prints the puzzle for the solver
    ./renumber --solution pets.txt  # prints its solution

The report goes to standard error. The command exits with 1 for a mistake in the file, which it then
leaves alone. It exits with 2 if it can't read or write, or for a wrong option, and with 3 if the
puzzle isn't ready to print.

## The file
The file is UTF-8 text. It has any lines of your own, then `Grid:` and its rows, and then the lists.

- The lines above `Grid:` are the preamble. They're yours, and only their references are ever
  changed.
- The grid has a letter or `#` for each square, with spaces between them if you like. Each word in
  it, across or down, is an entry.
- A clue is one line under `Across:`, `Down:` or `Shelf:`, written
  `NUMBER. Wording (count) = ANSWER // note`. The count and the note are optional. A line with no
  wording is a blank. For a new clue, write `?.` in any list, and it's numbered for you.
- The count comes from the answer, so put spaces and hyphens there, as in `= JACK-IN-THE-BOX`.
- An answer that's spread over several entries is found for you. This linked answer is listed at its
  first entry, and the others get a line such as `1. See 3`.
- A reference goes in braces: `{5}`, `{5 down}`, `{5d}`, `{5, 12}` or `{RED SETTER}`. Its numbers
  are those at the start of the file's lines, so **leave those alone when you change the grid.**
  While an answer is out of the grid, references to it spell it out. Numbers outside braces aren't
  touched.
- Numbers in braces are a reference in a note and above the grid too, so a line such as
  `The answers to {1} and {2d} are pets.` follows its answers.
- Numbers in braces that fit no clue, or two different answers, are a mistake.

## Printing a copy
`--puzzle` and `--solution` renumber as a dry run does, with the same report and refusals, and print
a copy on standard output. Neither changes your file, and you can only give one at a time. A copy
has your lines above `Grid:`, the numbered grid in boxes, and the Across and Down lists, all as the
updated file would have them. Empty parts and the shelf are left out, and lines end with LF.

| | `--puzzle` | `--solution` |
|-|-|-|
| A line above `Grid:` that starts with `//` | left out | kept |
| The grid's letters | left out | shown |
| A clue | `4. Pet chased by 3, 1 across (3)` | `4. CAT`, or `4. CAT: its note` |
| A blank | `2. [no clue] (3)` | the same as a clue |
| A reference that's a number | loses its braces | loses its braces |
| A reference that's spelled out | `[?]` | stays, like any other brace in a note |
| Above `Grid:`, any other innermost pair of braces, such as `{kind}` or `{1 and 2}` | `[?]` | stays |
| Above `Grid:`, a lone brace | stays | stays |

A puzzle is unfinished if, after renumbering, its Across or Down list has a blank, or wording with a
spelled-out reference, or if the puzzle would have `[?]` for a pair of braces above the grid. Notes,
the shelf and lines that start with `//` don't count. Both options then print nothing, end the
report by saying that it's not ready, and exit with 3. Add `--draft` to either to print it anyway,
for a test solver, with `DRAFT` at the top. That makes no difference to a finished puzzle.

## Slips that are pointed out
Every run's report has these remarks, on the file as it is after renumbering. Each names its clue,
or its line above the grid. They skip the shelf, and only the first makes a puzzle unfinished.

- **`left in braces`:** in a line above `Grid:` that the puzzle prints, an innermost pair of braces
  isn't a reference by number. It may be an answer that an update spelled out. This can't catch an
  answer that you write without braces, or with only one of them on its line.
- **`looks like a note`:** the puzzle would print a `//`, in wording or above the grid, as in the
  line `Pets // theme: CAT`. It's still printed. This can't catch a note with one slash or none,
  and can't tell a note from a web address.
- **`outside the braces`:** a reference that's a number is followed, after at most spaces, by the
  whole word "across" or "down" in any case, as in `{2} across`. That goes for wording, notes and
  every line above the grid. The word may be wordplay, so it's left as it is. If it's a direction,
  write `{2 across}`. This can't catch `{2}d`, `{2}-across`, `{2} (down)`, a word on the next line,
  or one after a reference that's spelled out.
- **`looks like a count`:** wording still has round brackets that begin with a number of one or two
  digits, such as `(4 letters)`, `(4).`, `(3/6)` or `(9) (two words)`. They're kept as wording, and
  the right count follows them. `(1984)` gets no remark. This can't catch `(four letters)`, `[4]` or
  a count with no brackets, and can't tell a stale count from wordplay such as `(1-0)`.

## Rarer rules
NOTES.md has the finer points that aren't here.

**Braces in notes and above the grid.** In a note, words in braces only become numbers if they're
spelled exactly, capitals too, as an answer in the new Across or Down list. Any other brace that
isn't around numbers, as in `{s}CAT`, stays as it is. Braces in every line above `Grid:`, even one
that starts with `//`, are treated in the same way. A reference never runs over two lines. The
report counts the references above the grid, and remarks on them by line, as in `line 2`.

**New blanks.** A new blank, such as `?. = RED SETTER`, replaces the blanks that have its entries,
unless they have notes. If it finds no place and has no note itself, it's dropped, and the report
says so.

**Case and accents.** Case and Latin accents don't matter in matching an answer to the grid, so
`Straße` fits `STRAẞE` and `Spin̈al Tap` fits `SPINALTAP`. The answer keeps its spelling, and an
accent never adds to its count. This can't match a letter that's written out as two, as in
`STRASSE`, or ignore accents in other alphabets. An accent has to be on its letter. Of the letters
with a stroke or a hook, the command knows only Ø, Ł, Đ, Ħ and Ŧ.

**Wording that would be read as a note.** Wording can't have `//` after an `=`, since a note starts
there. A line is refused if it has no count before what's read as its answer, and its note holds a
count followed by `=`, as in `1. E = mc // squared (6) = ENERGY`. Other notes may hold `=`.

**A note that would be read as wording.** Wording can't have a count followed by `=` or `//`, with
at most spaces between, since that's a mistyped note. So `1. Pet (3) = CAT / C + AT = CAT` and
`1. (3) // try hidden = CAT` are mistakes, even on the shelf. This can't catch one with no count
before it, as in `1. Pet = CAT / C + AT = CAT`, or with one slash before the answer, as in
`1. Pet (3) / hidden = CAT`.

## Known limits
- The search for an answer can give up on a huge or very repetitive grid, and its clue is then
  shelved. A second run can bring that clue back, and so change the file again.
- When clues move to make room for another, one can be moved or split needlessly.
- A line above the grid can't be just `Across:`, `Down:` or `Shelf:`. The file is refused.
- A linked blank that you number by hand, such as `2, 1. = RED SETTER`, can lose to a plain blank
  for one of its entries, and the report doesn't say so. Write `?.` for its number instead.
- Only LF ends a line, so a clue that follows a vertical tab can become part of the note before it.
- Wordplay such as `S{CAT}TER` in a note becomes a number, as in `S{2}TER`, while CAT is listed.
- In a copy, `{1}, {2}` is printed as `1, 2`, just as one linked answer would be.

## What's proved, and what's tested
What's proved holds for every input, while what's tested has only been tried on many of them.
`stet prove` checks the proofs, and `stet test --scripts` runs the tests.

The proofs start once the file has been read and its grid numbered, and end at the new file's text.
Each is about one run. A clue's label is the numbers at the start of its line.

These are proved of every run that finishes:
- Every clue with wording or a note gets a line in the new lists or on the shelf. It keeps its
  answer, and the words around its references.
- Every line above the grid is written back in its place, with the same bytes around its references.
- Every entry belongs to exactly one clue or blank, and a clue's entries spell its answer.
- A clue's label names just its entries, in order, and it's in the list of the first. Each of its
  other entries has a "See" line that names that first one. Each list is in the grid's order.
- Each number in a reference, after "See" or later in a label fits one entry, and says across or
  down only if it has to.
- Every reference in wording, and every reference by number elsewhere, points to an answer with the
  same letters as before. It becomes the whole label of a clue or blank with those letters, and is
  spelled out only if there's none.
- Words in braces in a note or above the grid become the label of a clue or blank with exactly that
  answer, and stay as they are if there's none.
- Renumbering is refused just when a reference's numbers fit no clue, or two with different letters.
- The count that's printed gives its answer's word lengths, and adds up to its letters.

These are proved of single steps:
- A dry run doesn't write to any file, and nor does printing a copy.
- A copy's lists have the same order, labels and "See" lines as the new file's. The puzzle's clues
  have the same wording, counts and numbers in references, and the solution's have the same answers.
- The puzzle has nothing but `DRAFT`, your lines above the grid that aren't notes, lines with no
  letters (the grid), and its lists with their headings.
- A clue's line in the puzzle shows nothing of its note, and no letter from its answer or from a
  spelled-out reference.
- Above the grid, a copy's references have the new file's numbers, without braces. The puzzle has
  `[?]` for every other reference, and for whatever else was read as a pair of braces. What's read
  as plain words there never holds a whole pair.
- A puzzle that isn't a draft has no `[?]` in place of anything in braces, above the grid or in a
  listed clue's wording.
- A copy that's found to be unfinished has the line `DRAFT`, and isn't printed unless a draft is
  allowed.
- A line with an `=` after its number is never taken for a "See" line, and using the "See" lines
  changes nothing in a clue but its old label.
- Looking up an answer in braces gives a label with the same word breaks, if there's one.

Everything else is only tested:
- The rest of reading the file is tested. That covers which brackets are a count, which wording is a
  mistyped note, where each pair of braces starts and ends and whether it's a reference, which clue
  a "See" line belongs to, and that no byte above the grid is lost.
- Tests check how the grid is numbered, how an answer is divided into words and letters, and which
  letters count as the same, as é and E do.
- They check that a reference stays with its own clue when its letters are in the grid twice.
- They check that an answer which is in the grid is found, and which clue gets an entry that two of
  them want. The proofs alone would allow every clue to be shelved.
- They check that a second run changes nothing.
- The rest of a copy is tested. That covers which lines above the grid are notes, that the others
  are all printed and how their ends are tidied, that a blank makes it a draft and that a finished
  one isn't, where numbers and letters go in the grid, the solution's notes, how its parts are
  joined, and which copy or draft each option asks for.
- Tests check that the text is saved, and that a crash or a second run at the same time leaves the
  old file or the new.
- They check the report, with its remarks on slips, the messages and the exit codes.

Generated puzzles, written in the many ways that a setter might, are put through changes of grid and
back. A separate reader checks each result against the rules for clues above, and that nothing waits
on the shelf while its answer is free. Their copies are compared with ones that separate code makes
from the updated file. Others are printed after their shelves have been changed or cleared, to check
that no answer shows.

## Finding your way in the code
In src/, main.stet is the command, and outcome.stet takes a file through these three stages:
- puzzle.stet reads the file, and line.stet reads each line of its lists.
- layout.stet renumbers it. It has placing.stet find the answers, and following.stet correct the
  references.
- writing.stet writes the new file, printing.stet a copy, and report.stet the report.

Each `spec fn`, src/solver.tests and src/copyist.tests may look like a copy of the code that it
checks. Keep them apart from that code, or one slip would change both.
