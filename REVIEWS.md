# Reviews

## 2027-01-07, at 7091e3f
One small bug, and some gaps for the owner to decide. In the inputs below, `⏎` is a new line.

### What was tried
All of it went through the built program.
- About 11,000 runs on random small grids, changed twice and put back, with linked and repeated
  answers, and references in wording, in notes and above the grid. A separate checker found no lost
  clue, wrong label, count or reference, or needless shelving, and a second run changed nothing.
- About 6,200 files that were cut short, or had stray braces, slashes, CRs and odd spaces put in.
  Each was refused, or settled after one run. None panicked.
- Every pair of capital and small letters in Unicode, odd counts, and one file inside another.
- Replacing a whole grid, up to 100 by 100 (0.3 s). No search gave up at 50 by 50 or below.
- Links, file modes, a missing file, a full disk for the output, pipes, and 30 runs at once.

### Bugs
1. **A clue is shelved if its answer has ß where the grid has the capital ẞ,** or the other way round.
   - Input: `Grid:⏎STRAẞE⏎⏎Across:⏎1. Weg (6) = Straße`
   - Right: the clue stays at 1 across. NOTES.md says that answers match the grid whatever their
     case, and that ß takes one square.
   - Got: exit 0, with the blank `1. (6) = STRAẞE`, and the clue on the shelf. It's reported as
     shelved, and nothing is lost. The only other pair that fails is the mathematical ϴ and θ.

### For the owner to decide
These follow README.md, NOTES.md or a ticket, but could hurt. The worst is first.
1. **The puzzle can give away an answer above the grid, against rule 9.** An update turns
   `Theme: {1}.⏎Grid:⏎DOGS⏎Across:⏎1. Hound (3) = DOG` into `Theme: {DOG}.`, and shelves the clue.
   Change its answer there to DOGS, and `--puzzle` prints `Theme: {DOG}.` over `1. Hound (4)`. It
   exits with 0, and says nothing about that line. NOTES.md names this gap only for a dropped blank,
   where it takes no edit: with `1. (3) = DOG`, a draft has `[?]` before the update and `{DOG}`
   after it. A blank for RED SETTER that left and came back as REDSETTER had `{RED SETTER}` printed
   in a finished puzzle. Should printing point out words in braces that are left above the grid?
2. **A finished puzzle can go out with `[?]` in its preamble.** Update
   `Theme: {2}.⏎Grid:⏎CAT⏎Across:⏎1. Pet (3) = CAT⏎2. Hound (3) = DOG`. Then `--puzzle` prints
   `Theme: [?].`, with exit 0 and no remark. This is the second open question in NOTES.md.
3. **What's meant as a note can reach the solver.** `--puzzle` prints all of `Pets // theme: CAT`
   above the grid, and the `// C + AT` in `1. Pet (3) // C + AT = CAT`, with no remark.
4. **Near misses for a reference go stale with no remark,** in a note or above the grid: `{1-Across}`,
   `{1 ac.}`, `{1 and 2}` and `{1 & 2}` keep their old numbers, and are printed with their braces.
5. **A clue can end up meaning something else, and still count as finished.**
   - With the grid `CAR#PET`, `1. Rug (6) = CARPET` is printed as `1, 2. Rug (6)`. That's reported.
   - If RE-SIGN is shelved while RESIGN is listed, a reference to it goes to RESIGN's clue. The
     report has no remark on the reference.
6. **A linked blank that's numbered by hand can vanish unreported.** With the grid `SETTER#RED` and
   the lines `1. (6) = SETTER` and `2, 1. (3,6) = RED SETTER`, the second becomes `2. (3) = RED`.
7. **Some counts are taken for wording, and some wording for a count.** `Dog (3/6)`, `Dog (9).` and
   `Dog (9) (two words)` keep those brackets and gain `(3,6)`, with no remark. `Film rating (18)` and
   `Odds (5-1)` lose theirs, which is reported.
8. **A preamble can't have a line that's just `Across:` or `Down:`,** though README.md says that
   anything above `Grid:` is yours. The file is refused with that line's number, and left alone.

## 2027-01-07, second review, at 8b2ebbd
Four small bugs, none of which loses anything, and more gaps for the owner to decide. The code is
the same as at the review above, so its findings stand and aren't repeated.

### What was tried
All of it went through the built program.
- 20,000 one-row grids of overlapping words, where clues and blanks with notes compete for entries.
  A separate search judged each clue's place by NOTES.md. None was shelved while its entries were
  free, and both copies were the same before and after an update. In 12 cases, a clue had moved from
  numbers that it could have had in the end. Bugs 1 and 2 are cases that were built by hand.
- 1,500 grids of one to four different letters, up to 21 by 21, to reach the limit on a search.
- 300 runs killed at random moments, which each left the old file or the new, and 100 saves by an
  editor during a run, which were all kept. Hard links, long and non-UTF-8 names, and closed streams.
- A shelf of 100,000 clues, 200,000 lines above the grid, and a line with a million references.
  Each took under a second.
- Pasted and mistyped text: accents, ligatures, soft line breaks, and words next to a reference.

### Bugs
1. **When one clue has to move to make room, another can be moved and cut up for no reason.**
   - Input: `Grid:⏎TEAPOT#PEN#HOLDER#TEA#POT#PENHOLDER⏎Across:⏎1. Brewer = TEAPOT⏎`
     `2, 3. Desk tidy = PEN HOLDER⏎?. Mitt = TEA POT HOLDER`
   - Right: TEAPOT stays at 1, PEN HOLDER moves to 6, and TEA POT HOLDER is `4, 5, 3`. NOTES.md says
     that a clue that still fits its numbers stays, and that a split inside a word comes last. The
     program gives just that if PEN HOLDER is numbered 6 to begin with.
   - Got: exit 0, with `4, 5. Brewer (6) = TEAPOT` and `1, 3. Mitt (3,3,6) = TEA POT HOLDER`. The
     report says that TEAPOT is now spread over 2 entries.
2. **A clue that makes room can be split inside a word, though a split between words is free.**
   - Input: `Grid:⏎TEA#POTH#OLDER#TEAPOT#HOLD#ER#POTHOLDER⏎Across:⏎`
     `1, 2, 3. Cosy = TEA POT HOLDER⏎?. Senior = OLDER`
   - Right: `1, 7. Cosy`, over TEA and POTHOLDER, since NOTES.md puts splits between words first. The
     program gives that if Cosy is numbered `?`.
   - Got: exit 0, with `4, 5, 6. Cosy` over TEAPOT, HOLD and ER, and blanks for TEA and POTHOLDER.
     The report doesn't mention Cosy, which still has three entries.
3. **An answer is refused if Unicode has no single character for one of its accented letters.**
   - Input: `Grid:⏎SPINALTAP⏎Across:⏎1. Band (6,3) = Spin̈al Tap`, where U+0308 follows the n. The
     same goes for `Ọ̀yọ́` with the grid `OYO`.
   - Right: the clue stays at 1 across, as it does for `Spiñal Tap` with U+0303 after the n. NOTES.md
     says that answers match the grid whatever their Latin accents.
   - Got: exit 1, and `line 4: "Spin̈al Tap" isn't an answer that could go in a grid`.
4. **After a search gives up, a second run can change the file,** against rule 7. It takes a very
   repetitive grid: 3 of the 1,500 above did it, all made of just two letters.
   - Input: a grid of one row, with the entries CCA, CC, DD, and runs of 2, 4, 6 and so on up to 16
     As. Under `Across:` are `?. One = CC` followed by 72 As, and then `?. Two = CCADD`.
   - Right: the second run leaves the file as the first did.
   - Got: the first run gives up on One and shelves it, as NOTES.md allows. The second brings it back
     as `2, 11, 10, 9, 8, 7, 6, 5, 4`, and says so.

### For the owner to decide
These follow README.md, NOTES.md or a ticket, but could hurt. The worst is first.
1. **A direction that's written just outside the braces goes stale, with no remark.** With
   `Grid:⏎C#DOG⏎A####⏎T####⏎Across:⏎2. Pet (3) = CAT⏎1. Chaser of {2} across (3) = DOG`, `--puzzle`
   exits with 0 and prints `2. Chaser of 1 across (3)`. CAT is now 1 down, and there's no 1 across.
   The same happens above the grid. Should "across" or "down" after a reference be pointed out?
2. **An answer that's left in the wording is printed for the solver.** A note with one slash, as in
   `1. Pet (3) = CAT / C + AT = CAT`, is printed as `1. Pet (3) = CAT / C + AT (3)`, with exit 0 and
   no remark. A blank whose note comes too early, `1. (3) // try hidden = CAT`, counts as finished.
3. **Wordplay in a note is overwritten if the letters in its braces are also an answer.** While CAT
   is listed at 2, `// S{CAT}TER` becomes `// S{2}TER`, and the solution prints `S2TER`. The report
   only counts it among the references corrected.
4. **A soft line break joins two lines,** as a lone carriage return did before it was refused. With
   U+2028 for the `⏎`, `1. Pet (3) = CAT⏎2. Hound (3) = DOG` is one clue for DOG, and CAT gets a
   blank. With a vertical tab after a note, the next clue becomes part of that note. Above the grid,
   `--puzzle` prints a `//` line that follows U+2028, or that starts with a zero-width space.
5. **References that are side by side run together in a copy.** `{1}, {2}` is printed as `1, 2`, just
   as one linked answer would be, and `{2}{3}` as `23`.
