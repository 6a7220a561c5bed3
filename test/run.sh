#!/bin/sh
# Runs the built program, $PROGRAM, on the README's examples and on a large recording.
set -eu
examples=$(dirname "$0")/../examples

expect_text() {
  grep -qF -- "$1" out || { echo "expected '$1', but got: $(cat out)"; exit 1; }
}

"$PROGRAM" "$examples/dry.csv" --order 1-3-4-2 --oil "$examples/oiled.csv" > out
expect_text 'Cylinder 4 is weak'
expect_text 'Cylinder 4 recovers with oil'

# Each command in the README prints what's shown below it, blank lines aside.
readme=$examples/../README.md
sed -n '/^    \$ /,/^[^ ]/s/^    //p' "$readme" > shown
mkdir tmp
ln -s "$PROGRAM" tmp/main
ln -s "$examples" examples
sed -n 's/^\$ //p' shown | sh | grep . > out
grep -v '^\$ ' shown | diff - out

cut -d, -f1,2 "$examples/dry.csv" > untimed.csv
"$PROGRAM" untimed.csv --order 1-3-4-2 > out
expect_text 'no cylinder is named'
expect_text 'is weak: it was low'

code=0
"$PROGRAM" "$examples/dry.csv" --order 1-3-4-2 > /dev/full 2> out || code=$?
[ "$code" = 3 ] || { echo "expected exit code 3 for lost output, but got $code"; exit 1; }

# A scope's export of a V8: 20 s at 100,000 rows a second, with sparks of a tenth of a millisecond.
# The last channel has a wasted spark's.
awk 'BEGIN {
  print "Time,Channel A,Channel B,Channel C\n(ms),(A),(V),(V)\n"
  for (row = 0; row < 2000000; row++) {
    t = row / 100000
    slots = row / 7500
    hump = (int(slots) % 8 == 5 ? 20 : 40) * sin(3.14159265 * slots) ^ 2
    current = 180 - t + hump + 500 * exp(-t / 0.1) + 20 * rand()
    spark = (row + 57000) % 60000 < 10 ? -9 : 0
    wasted = (row + 57000) % 30000 < 10 ? -9 : 0
    printf "%.2f,%.2f,%d,%d\n", t * 1000, current, spark, wasted
  }
}' > large.csv
"$PROGRAM" large.csv --order 1-8-4-3-6-5-7-2 > out
expect_text 'at 200 rpm'
expect_text 'Cylinder 5 is weak'
[ "$(grep -c 'is weak' out)" = 1 ]

"$PROGRAM" large.csv --order 1-8-4-3-6-5-7-2 --pulse 4 --pickup 4 --wasted-spark > out
expect_text 'at 200 rpm'
expect_text 'Cylinder 3 or 2 is weak'
[ "$(grep -c 'is weak' out)" = 1 ]

# The same with a spike of 3 ms at each spark, and the battery's ripple under the pulse.
awk -F, -v OFS=, 'NR > 3 {
  if ($3 != 0 && left <= 0) left = 300
  $3 += 12.6 - 0.01 * $2
  if (left-- > 0) $2 -= 400
} { print }' large.csv > spiky.csv
"$PROGRAM" spiky.csv --order 1-8-4-3-6-5-7-2 > out
expect_text 'Cylinder 5 is weak'
[ "$(grep -c 'is weak' out)" = 1 ]

# The same on a scale that suits the humps, with a mark for the surge and for each spark.
awk -F, -v OFS=, 'NR > 3 && ($2 > 255 || $4 != 0) { $2 = "∞" } { print }' large.csv > marked.csv
"$PROGRAM" marked.csv --order 1-8-4-3-6-5-7-2 > out
expect_text 'Cylinder 5 is weak'
[ "$(grep -c 'is weak' out)" = 1 ]

# On one that doesn't, noise breaks the humps' marks into a great many runs.
awk -F, -v OFS=, 'NR > 3 && $2 > 205 { $2 = "9.9E+37" } { print }' large.csv > marked.csv
code=0
"$PROGRAM" marked.csv --order 1-8-4-3-6-5-7-2 2> out || code=$?
[ "$code" = 1 ] || { echo "expected exit code 1 for humps off the scale, but got $code"; exit 1; }
expect_text 'the humps are cut off'
