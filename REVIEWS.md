# Reviews

## 2027-01-07, at 7091e3f
One small bug, and some gaps for the owner to decide. In the inputs below, `⏎` is a new line.

### What was tried
All of it went through the built program.
- About 11,000 runs on random small grids, changed twice and put back, with linked and repeated
  answers, and references in wording, in notes and above the grid. A separate checker found no lost
  clue, wrong label, count or reference, or needless shelving, and a second run changed nothing.
- About 6,200 files that were cut short, or had stray braces, slashes, CRs and odd spaces put in.
  Each was refused, or settled after one run. None panicked.
- Every pair of capital and small letters in Unicode, odd counts, and one file inside another.
- Replacing a whole grid, up to 100 by 100 (0.3 s). No search gave up at 50 by 50 or below.
- Links, file modes, a missing file, a full disk for the output, pipes, and 30 runs at once.

### Bugs
1. **A clue is shelved if its answer has ß where the grid has the capital ẞ,** or the other way round.
   - Input: `Grid:⏎STRAẞE⏎⏎Across:⏎1. Weg (6) = Straße`
   - Right: the clue stays at 1 across. NOTES.md says that answers match the grid whatever their
     case, and that ß takes one square.
   - Got: exit 0, with the blank `1. (6) = STRAẞE`, and the clue on the shelf. It's reported as
     shelved, and nothing is lost. The only other pair that fails is the mathematical ϴ and θ.

### For the owner to decide
These follow README.md, NOTES.md or a ticket, but could hurt. The worst is first.
1. **The puzzle can give away an answer above the grid, against rule 9.** An update turns
   `Theme: {1}.⏎Grid:⏎DOGS⏎Across:⏎1. Hound (3) = DOG` into `Theme: {DOG}.`, and shelves the clue.
   Change its answer there to DOGS, and `--puzzle` prints `Theme: {DOG}.` over `1. Hound (4)`. It
   exits with 0, and says nothing about that line. NOTES.md names this gap only for a dropped blank,
   where it takes no edit: with `1. (3) = DOG`, a draft has `[?]` before the update and `{DOG}`
   after it. A blank for RED SETTER that left and came back as REDSETTER had `{RED SETTER}` printed
   in a finished puzzle. Should printing point out words in braces that are left above the grid?
2. **A finished puzzle can go out with `[?]` in its preamble.** Update
   `Theme: {2}.⏎Grid:⏎CAT⏎Across:⏎1. Pet (3) = CAT⏎2. Hound (3) = DOG`. Then `--puzzle` prints
   `Theme: [?].`, with exit 0 and no remark. This is the second open question in NOTES.md.
3. **What's meant as a note can reach the solver.** `--puzzle` prints all of `Pets // theme: CAT`
   above the grid, and the `// C + AT` in `1. Pet (3) // C + AT = CAT`, with no remark.
4. **Near misses for a reference go stale with no remark,** in a note or above the grid: `{1-Across}`,
   `{1 ac.}`, `{1 and 2}` and `{1 & 2}` keep their old numbers, and are printed with their braces.
5. **A clue can end up meaning something else, and still count as finished.**
   - With the grid `CAR#PET`, `1. Rug (6) = CARPET` is printed as `1, 2. Rug (6)`. That's reported.
   - If RE-SIGN is shelved while RESIGN is listed, a reference to it goes to RESIGN's clue. The
     report has no remark on the reference.
6. **A linked blank that's numbered by hand can vanish unreported.** With the grid `SETTER#RED` and
   the lines `1. (6) = SETTER` and `2, 1. (3,6) = RED SETTER`, the second becomes `2. (3) = RED`.
7. **Some counts are taken for wording, and some wording for a count.** `Dog (3/6)`, `Dog (9).` and
   `Dog (9) (two words)` keep those brackets and gain `(3,6)`, with no remark. `Film rating (18)` and
   `Odds (5-1)` lose theirs, which is reported.
8. **A preamble can't have a line that's just `Across:` or `Down:`,** though README.md says that
   anything above `Grid:` is yours. The file is refused with that line's number, and left alone.
