#!/bin/sh
# Runs the built program, $PROGRAM, on large files. All but the last have a grid of 201 by 201
# squares, and thousands of clues with references. In order, it checks:
# - renumbering after a square turns black, a second run, and putting the square back
# - a draft, the finished puzzle and the solution
# - a preamble with a reference to every clue
# - the remarks on a slip of each kind in every line
# - the time that one very long clue takes
set -eu

# Prints a lattice of random letters. With 1, it has an extra black square near the top.
grid() {
  awk -v changed="$1" 'BEGIN {
    print "Grid:"
    seed = 1
    for (row = 0; row < 201; row++) {
      line = ""
      for (column = 0; column < 201; column++) {
        seed = (seed * 16807) % 2147483647
        black = (row % 2 && column % 2) || (row % 2 == 0 && (row + column) % 10 == 7) ||
          (column % 2 == 0 && (row + column) % 12 == 5) || (changed && row == 0 && column == 3)
        line = line (black ? "#" : sprintf("%c", 65 + seed % 26))
      }
      print line
    }
  }'
}

grid 0 > clues
"$PROGRAM" clues 2> report

# Writes a clue in each blank, which refers to its own answer, as its note does.
sed -n '/^Across:/,$p' clues | sed -E 's/^([0-9]+)\. (.*) = (.*)$/\1. Clue {\3} \2 = \3 \/\/ {s} {\3}/' > lists
written=$(grep -c Clue lists)
test "$written" -gt 3000
{ grid 0; cat lists; } > clues
"$PROGRAM" clues 2> report
cp clues original

{ grid 1; sed -n '/^Across:/,$p' original; } > clues
"$PROGRAM" clues 2> report
test "$(grep -c Clue clues)" = "$written"
if cmp -s clues original; then exit 1; fi

# Each reference still has its own clue's number.
awk '/^[0-9].*Clue/ { if ($1 + 0 != substr($0, index($0, "{") + 1) + 0) exit 1 }' clues
awk -F '[{}]' '/Clue/ { if ($4 != "s" || $6 != $2) exit 1 }' clues

"$PROGRAM" --dry-run clues 2> report | cmp - clues

# Putting the square back restores the file.
{ grid 0; echo; sed -n '/^Across:/,$p' clues; } > restored
"$PROGRAM" restored 2> report
cmp restored original

# With the extra square it's unfinished, so it only prints as a draft.
status=0
"$PROGRAM" --puzzle clues > printed 2> report || status=$?
test "$status" = 3
test ! -s printed
"$PROGRAM" --puzzle --draft clues > printed 2> report
test "$(head -n 1 printed)" = DRAFT

# The finished puzzle has every clue, squares that are four wide, and no capitals from the grid.
"$PROGRAM" --puzzle restored > printed 2> report
test "$(grep -c Clue printed)" = "$written"
awk '/^[+|]/ { if (length($0) != 201 * 5 + 1) exit 1 }' printed
if sed -E 's/Clue|Across|Down//' printed | LC_ALL=C grep -q '[A-Z{}]'; then exit 1; fi

# In the solution, each answer can be read from the square that has its number.
"$PROGRAM" --solution restored > printed 2> report
awk -F '|' -v written="$written" '
  /^\|/ {
    row = int((NR - 1) / 3)
    for (column = 2; column < NF; column++) {
      if (NR % 3 == 0) letters[row, column] = substr($column, 2, 1)
      else { rows[$column + 0] = row; columns[$column + 0] = column }
    }
  }
  /^Down/ { down = 1 }
  /^[0-9]/ {
    split($0, words, /[.:] /)
    word = ""
    for (n = 0; n < length(words[2]); n++)
      word = word letters[rows[words[1]] + n * down, columns[words[1]] + n * !down]
    if (word == words[2]) found++
  }
  END { exit found != written }' printed
cmp restored original

# Above the grid, a line for each clue follows its answer, and leaves the lists as they'd be anyway.
sed -nE 's/^[0-9].*Clue (\{[^}]*\}).* = ([A-Z]+) .*/Theme \1 is \2/p' original > preamble
test "$(wc -l < preamble)" -eq "$written"
{ cat preamble; grid 1; sed -n '/^Across:/,$p' original; } > themed
"$PROGRAM" themed 2> report
sed -n '/^Grid:/,$p' themed | cmp - clues
sed -nE 's/^[0-9?].*Clue (\{[^}]*\}).* = ([A-Z]+) .*/Theme \1 is \2/p' clues | sort > expected
sed '/^Grid:/,$d' themed | sort | cmp - expected

# The puzzle hides just the references that are spelled out, and has no braces.
hidden=$(grep -c '^Theme {[A-Z]' themed)
"$PROGRAM" --puzzle --draft themed > printed 2> report
test "$(grep -c '^Theme \[?\]' printed)" = "$hidden"
test "$(grep -c '^Theme [0-9]' printed)" = "$((written - hidden))"

# With a slip of each kind in every clue and every line above the grid, each gets its remark.
sed 's/ is / down \/\/ {is} /' preamble > slips
sed -E 's/Clue (\{[^}]*\})/Clue \1 Across \/\/ (4 letters)/' original >> slips
"$PROGRAM" --puzzle --draft slips > printed 2> report
test "$(grep -c 'left in braces' report)" = "$written"
test "$(grep -c 'looks like a note' report)" = "$((2 * written))"
test "$(grep -c 'outside the braces' report)" = "$((2 * written))"
test "$(grep -c 'looks like a count' report)" = "$written"

# Looking for counts in a long clue doesn't take longer for each word of a long answer.
awk 'BEGIN {
  printf "Grid:\nCAT\nAcross:\n1."
  for (n = 0; n < 100000; n++) printf " (a) ="
  for (n = 0; n < 100000; n++) printf " A"
}' > long
timeout 30 "$PROGRAM" long 2> report
