# Notes

## Open questions
- SPEC.md gives no file format, so README.md defines one. Should it match a program that the setter already uses?
- When a count and its answer disagree about word breaks, as in `(3,6) = REDSETTER`, which is right? For now the answer is, so the count becomes `(9)`.
- Can a reference mean one entry of a linked answer? For now it always means the whole answer.

## Rules that must always hold
1. No clue that I wrote is ever discarded, and its wording stays as I wrote it.
2. Every entry in the grid belongs to exactly one clue or blank, and a clue's entries spell its answer.
3. Every letter count matches its answer.
4. A reference points to the same answer afterwards as it did before.
5. A reference says across or down whenever its number alone is ambiguous.
6. My file is either fully updated or left as it was.
7. Running the command again changes nothing.
