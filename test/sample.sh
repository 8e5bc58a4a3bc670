#!/bin/sh
# Runs the built program, $PROGRAM, on the sample job. It starts in an empty folder.
set -eu
here=$(dirname "$0")
cp "$here/../examples/library.json" job.json

"$PROGRAM" check job.json --ceramic PZT-5H --ceramic-mm 0.3 --shim brass --shim-mm 0.2 \
  --length-mm 52 --volts 280 > out
diff "$here/reports/check.out" out

"$PROGRAM" design job.json > out
diff "$here/reports/design.out" out
