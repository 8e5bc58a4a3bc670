#!/bin/sh
# Runs the built program, $PROGRAM, on whole searches with another width or overhang. It starts in
# an empty folder.
set -eu
here=$(dirname "$0")
. "$here/vary.sh"
cp "$here"/jobs/* "$here"/orders/* "$here"/reports/* "$here"/../examples/* .

"$PROGRAM" design small.json --width-mm 2.2 --order cheapest.json > out
diff design_narrower.out out

"$PROGRAM" design small.json --width-mm 2.9 --overhang-mm 0.75 > out
diff design_wider_shorter.out out

"$PROGRAM" design library.json --width-mm 2.2 --order order.json > out
tail -n 1 out | grep -qx "Total: 40087.50, or 1002.19 a cell"

# In this shallow cell, no design passes with the job's own overhang.
vary small.json shallow 's/"max_depth_mm": 70/"max_depth_mm": 58.4/'
code=0
"$PROGRAM" design shallow --width-mm 2.9 > out || code=$?
test "$code" = 1

# One passes with a shorter overhang, just as it does if the job is edited.
vary shallow edited 's/"width_mm": 2.8/"width_mm": 2.9/' 's/"overhang_mm": 1/"overhang_mm": 0.5/'
"$PROGRAM" design edited --order cheapest.json --least depth > expected
"$PROGRAM" design shallow --width-mm 2.9 --overhang-mm 0.5 --order cheapest.json --least depth > out
diff expected out
