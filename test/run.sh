#!/bin/sh
# Runs the built program, $PROGRAM, on the examples in README.md. It starts in an empty folder.
set -eu

plan="$(dirname "$0")/../examples/office-park.txt"

"$PROGRAM" "$plan" --out first > printed 2> warnings
grep -q '^Bed 2, Reception: ' printed
diff /dev/null warnings

# The same plan always gives the same sheets.
"$PROGRAM" "$plan" --out second > printed
diff -r first second

"$PROGRAM" "$(dirname "$0")/../examples/driveway.txt" --out long > printed 2> warnings
grep -q '^  Section 2, pegs B and C: ' printed
diff /dev/null warnings

"$PROGRAM" "$(dirname "$0")/../examples/island.txt" --out island > printed 2> warnings
grep -qx 'Substituted 16 x Dahlia for Canna' printed
diff /dev/null warnings

code=0
"$PROGRAM" missing --out third 2> errors || code=$?
test "$code" = 2
grep -q 'no such file or folder' errors
