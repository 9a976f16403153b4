#!/bin/sh
# Runs the built program on the example, and compares its whole report.
set -e
examples="$(dirname "$0")/../examples"

"$PROGRAM" "$examples/office.json" "$examples/latch.json" > report
diff - report <<'END'
Sheet 1: ready
The set, for Sample office: ready
END
