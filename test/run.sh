#!/bin/sh
# Runs the built program, $PROGRAM, on the examples in README.md. It starts in an empty folder.
set -eu

top="$(dirname "$0")/.."

# Every line that README.md shows in its first example is printed or written just so, apart from the
# two commands.
"$PROGRAM" "$top/examples/gate.txt" --out tmp/sheets > printed 2> warnings
diff /dev/null warnings
sed -n '/^## An example/,/^## What/s/^    //p' "$top/README.md" | tail -n +3 > shown
test -s shown
cat printed tmp/sheets/*.txt > written
grep -vxFf written shown | diff /dev/null -

plan="$top/examples/office-park.txt"

"$PROGRAM" "$plan" --out first > printed 2> warnings
grep -q '^Bed 2, Reception: ' printed
diff /dev/null warnings

# The same plan always gives the same sheets.
"$PROGRAM" "$plan" --out second > printed
diff -r first second

"$PROGRAM" "$top/examples/driveway.txt" --out long > printed 2> warnings
grep -q '^  Section 2, pegs B and C: ' printed
diff /dev/null warnings

"$PROGRAM" "$top/examples/island.txt" --out island > printed 2> warnings
grep -qx 'Substituted 16 x Dahlia for Canna' printed
diff /dev/null warnings

code=0
"$PROGRAM" missing --out third 2> errors || code=$?
test "$code" = 2
grep -q 'no such file or folder' errors
