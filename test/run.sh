#!/bin/sh
# Runs the built program on README.md's two examples, and compares each whole report.
set -e
examples="$(dirname "$0")/../examples"
report="$(mktemp)"
trap 'rm "$report"' EXIT

code=0
"$PROGRAM" "$examples/office.json" "$examples/latch.json" > "$report" || code=$?
test "$code" = 1
diff - "$report" <<'END'
Sheet 1: ready
Sheet 2: needs correction
  - figure 2 reaches 5 mm into the right margin
  - label 14 in figure 2 has letters 2.8 mm high, and the minimum is 3.2 mm
  Rescaling alone fixes it, at any scale from 114.29% to 121.42%.
  Scale everything to 115%, and move the top left corner from (60 mm, 50 mm) to (34 mm, 50 mm).
Sheet 3: needs correction
  - the pointer line of 12 in figure 3 crosses the pointer line of 18 in figure 3
  - number 12 in figure 3 names both "lever" and "spring"
  - number 18 in figure 3 isn't in the description
  - figure 3 is taken along section line B-B of figure 1, which isn't drawn
  Rescaling alone can't fix it.
Description: needs correction
  - number 16 (pivot pin) isn't in any drawing
The set, for Sample office: needs correction
END

code=0
"$PROGRAM" "$examples/office.json" "$examples/hinge.json" --description "$examples/hinge.txt" \
  > "$report" || code=$?
test "$code" = 1
diff - "$report" <<'END'
Sheet 1: needs correction
  - number 12 in figure 1 names both "lever" and "arm"
  Rescaling alone can't fix it.
Description: needs correction
  - line 3: figure 2 isn't in any drawing
  - line 3: number 22 (washers) isn't in any drawing
  - line 3: number 12 names both "lever" and "arm"
Skipped: 316 (line 2), 2.5 (line 2)
The set, for Sample office: needs correction
END
