#!/bin/sh
# Runs the built program on the example, and compares its whole report.
set -e
examples="$(dirname "$0")/../examples"
report="$(mktemp)"
trap 'rm "$report"' EXIT

code=0
"$PROGRAM" "$examples/office.json" "$examples/latch.json" > "$report" || code=$?
test "$code" = 1
diff - "$report" <<'END'
Sheet 1: ready
Sheet 2: needs correction
  - figure 2 reaches 5 mm into the right margin
  - label 14 in figure 2 has letters 2.8 mm high, and the minimum is 3.2 mm
  Rescaling alone fixes it, at any scale from 114.29% to 121.42%.
  Scale everything to 115%, and move the top left corner from (60 mm, 50 mm) to (34 mm, 50 mm).
Sheet 3: needs correction
  - the pointer line of 12 in figure 3 crosses the pointer line of 18 in figure 3
  - number 12 in figure 3 names both "lever" and "spring"
  - number 18 in figure 3 isn't in the description
  - figure 3 is taken along section line B-B of figure 1, which isn't drawn
  Rescaling alone can't fix it.
Description: needs correction
  - number 16 (pivot pin) isn't in any drawing
The set, for Sample office: needs correction
END
