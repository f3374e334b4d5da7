# Notes

## Rules that must always hold
1. No clue that I wrote is ever discarded, and its wording and note stay as I wrote them, apart from their references.
2. Every entry in the grid belongs to exactly one clue or blank, and a clue's entries spell its answer.
3. Every letter count matches its answer.
4. A reference, in wording, in a note or above the grid, points to the same answer afterwards as it did before.
5. A reference says across or down whenever its number alone is ambiguous.
6. My file is either fully updated or left as it was.
7. Running the command again changes nothing.
8. A new blank never takes an entry from a written clue, and never disappears unreported.
9. The printed puzzle gives nothing away. Even in a draft, no letter in it is taken from the grid, an answer, a note or the shelf, and it never shows the letters of a spelled-out reference, whatever I've since done to its answer.
10. A copy's labels, counts and references are those that updating the file would give, and each entry's number is in the square where it starts.
11. Printing a copy never changes my file.
12. An unfinished puzzle is only printed with `--draft`, and then says that it's a draft. A puzzle with `[?]` in place of a reference is unfinished.
13. Apart from its references, what's above the grid in my file stays byte for byte as I wrote it, with its spaces, blank lines, line endings and byte-order mark.

## Other rules

### The grid and its letters
- An entry is two or more white squares in a row. A grid needn't be square or symmetrical.
- Punctuation doesn't matter in matching an answer to the grid. Apostrophes and `" . ! ? :` aren't counted, and a comma splits words. An answer can't hold digits or other marks.
- A letter with its accents takes one square, and one place in a square's width however wide it looks. So does each of Œ, Æ and ß, and a free-standing ˇ or ˆ, which Unicode calls a letter. A separate accent has to be on a Latin letter, unless Unicode has one character for the two. In the grid, and so in a new blank, it's joined to its letter wherever there's such a character.
- Answers with the same letters in the grid are one answer, as RESIGN and RE-SIGN are, and AÑO and ANO. Either fits the other's entry, and a reference to a shelved one goes to the one that's left. If both are listed, an answer in braces goes to the one with its word breaks.

### Lines and spacing
- A note starts at the first `//` after the line's first `=`. Above the grid, a `//` only starts one at the start of a line.
- Blank lines and spacing around a clue's parts are tidied, and an empty list's heading is left out. The lists' lines end as the file's first line does, with LF or CR LF.
- A lone carriage return doesn't start a new line. In a list, it's a mistake if it has text other than spaces on both sides. Above the grid, one between braces counts as a space. A copy leaves out those at the end of such a line, and any byte-order marks at its start.
- Tabs and other white space count as spaces before the `//` of a note above the grid, in a blank line of a copy, at the ends of a clue's note in the solution, and between a reference and "across" or "down".

### Counts
- Brackets are a count if they hold only numbers from 1 to 99, perhaps followed by "2 words", "two wds" or "hyphenated", or if they're already the right count. Others, such as (1984) and (1-0), are wording. The clue's own count is the last brackets before the answer, so the (18) in `Film rating (18) = ADULT` is replaced and reported, and `(18) (5)` keeps it. The same test finds a count inside wording or a note, where it's only "followed by `=`" if nothing but spaces comes between them. So wording may have `(1984) =` or `(4 letters) //`.

### Which clue gets an entry
- When clues want the same entry, listed clues choose first, then shelved ones, then blanks with notes (listed before shelved), then new blanks (numbered `?`, in any list, with no note), then other blanks. Among each of those, a clue that still fits its numbers stays, then whole entries are taken, then answers are split between words, and then inside them, as CARPET is over CAR and PET. Ties go by the order in the file.
- A listed clue is only shelved if it can't be added however the other listed clues are split. Nothing moves to make room for a shelved clue.
- A shelved clue comes back whenever its answer's entries have only blanks, even if it was shelved by hand. So does a shelved blank with a note, if those blanks have none. Either is then printed like any other, and can make the puzzle unfinished.
- A blank whose answer has gone is dropped, unless it has a note. A blank is only spread over entries if it has a note, several words or several numbers.
- Each search for one answer stops after 10,000 steps, and the report then says that it gave up.

### References and "See" lines
- A reference to a linked answer always means the whole answer, and is written with all its numbers. One that named only a later entry is pointed out in the report.
- A line such as `12. See 5`, with no answer, isn't a written clue, so it's dropped and made afresh. Under Down, it first makes 12 down one of clue 5's old numbers, unless another label has it, or the line could belong to two clues. With no such line, the 12 in `5, 12` goes whichever way no other label's 12 does. So `{1 across}` goes to `3, 1` if no line is numbered 1, and is reported.
- The order of a reference's numbers doesn't settle which of two answers it means.
- A brace in wording that isn't part of a reference is a mistake. In a note or above the grid, only the innermost pair can be a reference, so the outer braces of `{{1}}` are lone ones, and `{ CAT }` isn't spelled exactly as CAT.
- A number in a listed line's note, or above the grid, is reported in the run that spells it out. After that it's words like any others, so it's only reported again if it's left in braces in a line that the puzzle prints, and only becomes a number when its answer is back with that spelling.

### The report
- Remarks on lines above the grid come first.
- A spread answer is pointed out if its number of entries has changed.
- Each pair that's left in braces gets its own remark, even an empty one.
- A clue or a line gets one remark for all its `//`. One that's between braces above the grid gets none, since the puzzle hides it.
- "Across" or "down" after a reference is a whole word unless a letter, a digit or an accent comes next, so `{2} down-at-heel` gets a remark.
- A bracket in wording gets `looks like a count` even if spaces come before its number, or it's never closed. A reference in brackets, as in `({2})`, doesn't, though the puzzle prints it as `(2)`.
