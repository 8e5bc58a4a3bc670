#!/bin/sh
# Runs the built program, $PROGRAM, on a whole search for each goal. It starts in an empty folder.
set -eu
here=$(dirname "$0")
cp "$here"/jobs/* "$here"/reports/* .

# This one reads its job from standard input.
"$PROGRAM" design - --least depth < light_touch.json > out
diff design_least_depth.out out

"$PROGRAM" design light_touch.json --least height > out
diff design_least_height.out out

# Two shims differ only in name, and the first listed wins.
"$PROGRAM" design twin_shims.json --least volts > out
diff design_least_volts.out out

# No design holds this job's force, so the nearest miss is shown.
code=0
"$PROGRAM" design too_demanding.json > out || code=$?
test "$code" = 1
diff design_nearest_miss.out out
