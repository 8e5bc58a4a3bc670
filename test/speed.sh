#!/bin/sh
# Holds the built program, $PROGRAM, to the README's 100,000 designs a second. It starts in an empty
# folder, and needs the optimized build that `stet test --thorough --scripts` makes.
set -eu
here=$(dirname "$0")
. "$here/vary.sh"
cp "$here"/jobs/* "$here"/reports/* "$here"/../examples/library.json .

# Runs a search of so many designs, whether or not one passes. The limit is on processor time,
# rounded up to a second, so that a busy machine doesn't count against it.
search() {
  seconds=$(($1 / 100000 + 1))
  shift
  code=0
  (ulimit -t "$seconds" && exec "$PROGRAM" design "$@") > out || code=$?
  test "$code" -le 1 || { echo "design $* ended with $code, given $seconds s" >&2; exit 1; }
}

# One ceramic thickness and one shim, at steps of 0.1 mm and 1 V.
search 162300 one_laminate.json
diff design_one_laminate.out out

# The speed mustn't depend on which way the designs improve, so this tries each goal on a thin and a
# thick laminate, with a force that can be held and one that can't.
for mm in 0.15 0.3; do
  for force in 20 300; do
    vary one_laminate.json "$mm-mm-$force-mn" \
      's/"thicknesses_mm": \[0.25\]/"thicknesses_mm": ['"$mm"']/' \
      's/"min_holding_force_mn": 50/"min_holding_force_mn": '"$force"'/' \
      's/"length_step_mm": 0.1/"length_step_mm": 0.05/'
    for goal in ceramic depth height volts; do
      search 324300 "$mm-mm-$force-mn" --least "$goal"
    done
  done
done

# Nor on whether the fine steps are those of length or of voltage.
vary one_laminate.json fine-lengths \
  's/"length_step_mm": 0.1/"length_step_mm": 0.001/' 's/"step_volts": 1/"step_volts": 10/'
search 1620030 fine-lengths
vary one_laminate.json many-volts \
  's/"length_step_mm": 0.1/"length_step_mm": 1/' 's/"max_volts": 300/"max_volts": 10000/'
search 540000 many-volts

# Nor on the ceramics having the same worst cases. These two have wide and unlike tolerances.
vary library.json unlike \
  '/PZT-5A/,/}/ s/"thickness_tolerance_mm": 0.01/"thickness_tolerance_mm": 0/' \
  '/PZT-5A/,/}/ s/"modulus_tolerance_percent": 5/"modulus_tolerance_percent": 40/' \
  '/PZT-5H/,/}/ s/"thickness_tolerance_mm": 0.01/"thickness_tolerance_mm": 0.06/' \
  '/PZT-5H/,/}/ s/"modulus_tolerance_percent": 5/"modulus_tolerance_percent": 0/' \
  's/"max_microstrain": 600/"max_microstrain": 1800/' \
  's/"length_step_mm": 0.5/"length_step_mm": 0.2/' 's/"step_volts": 10/"step_volts": 1/'
search 4536000 unlike
