#!/bin/sh
# Holds the built program, $PROGRAM, to the README's 100,000 designs a second. It starts in an empty
# folder.
set -eu
here=$(dirname "$0")
cp "$here"/speed/* "$here"/../examples/library.json .

# Runs a search of so many designs, whether or not one passes. The limit is on processor time,
# rounded up to a second, so that a busy machine doesn't count against it.
search() {
  seconds=$(($1 / 100000 + 1))
  shift
  code=0
  (ulimit -t "$seconds" && exec "$PROGRAM" design "$@") > out || code=$?
  test "$code" -le 1 || { echo "design $* ended with $code, given $seconds s" >&2; exit 1; }
}

# One ceramic thickness and one shim, at steps of 0.1 mm and 1 V.
search 162300 job.json
diff design.out out
