#!/bin/sh
# Runs the built program, $PROGRAM, on the example in README.md. It starts in an empty folder.
set -eu

plan="$(dirname "$0")/../examples/office-park.txt"

"$PROGRAM" "$plan" --out first > printed 2> warnings
grep -q '^Bed 2, Reception: ' printed
diff /dev/null warnings

# The same plan always gives the same sheets.
"$PROGRAM" "$plan" --out second > printed
diff -r first second

code=0
"$PROGRAM" missing --out third 2> errors || code=$?
test "$code" = 2
grep -q 'no such file or folder' errors
