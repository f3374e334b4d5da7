#!/bin/sh
# Runs the built program, $PROGRAM, on real files. It starts in an empty folder.
set -eu

mkdir puzzles
printf 'Grid:\nCAT#DOG\nAcross:\n1. Hound (4) = DOG\n' > puzzles/clues.txt
printf 'Grid:\nCAT#DOG\n\nAcross:\n1. (3) = CAT\n2. Hound (3) = DOG\n' > expected

"$PROGRAM" --dry-run puzzles/clues.txt > printed
diff expected printed

"$PROGRAM" puzzles/clues.txt
diff expected puzzles/clues.txt
test "$(ls -A puzzles)" = clues.txt

"$PROGRAM" --help | grep -q usage
for option in --puzzle --solution --draft; do "$PROGRAM" --help | grep -q -e "$option  *print"; done
