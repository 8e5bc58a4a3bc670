#!/bin/sh
# Runs the built program, $PROGRAM, on whole searches with an order. It starts in an empty folder.
set -eu
here=$(dirname "$0")
. "$here/vary.sh"
cp "$here"/jobs/* "$here"/orders/* "$here"/reports/* "$here"/../examples/* .

"$PROGRAM" design small.json --order cheapest.json > out
diff design_cheapest.out out

# The design with the least ceramic of all doesn't fit its sheet.
"$PROGRAM" design small.json --order least_ceramic.json --least ceramic > out
diff design_least_ceramic.out out

# Sheets on hand in like entries make another design the cheapest.
"$PROGRAM" design small.json --order like_sheets.json > out
diff design_like_sheets.out out

code=0
"$PROGRAM" design small.json --order too_small.json > out 2> error || code=$?
test "$code" = 2
test ! -s out
echo "benders: no listed sheet fits any of the designs that pass" | diff - error

# The sample takes 18 sheets of ceramic at 2650.50, and 2 of thin brass at 160.
"$PROGRAM" design library.json --order order.json > out
tail -n 1 out | grep -qx "Total: 48029.00, or 1200.73 a cell"

# The largest display takes 800 and 67 of them.
vary order.json large 's/"cells": 40/"cells": 1000/' 's/"spare_percent": 10/"spare_percent": 100/'
"$PROGRAM" design library.json --order large > out
grep -qx "  lanes 24001-32000: 1 x 51.500" out
tail -n 1 out | grep -qx "Total: 2131120.00, or 2131.12 a cell"
