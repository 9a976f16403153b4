#!/bin/sh
# Adds the library to a new program, as a user would, and calls it from there.
set -e
project="$(cd "$(dirname "$0")/.." && pwd)"
scratch="$(mktemp -d)"
trap 'rm -rf "$scratch"' EXIT
cd "$scratch"

stet new . tool empty
stet add "$project" patents/formalities
cp "$project/examples/office.json" "$project/examples/latch.json" src
cat > src/main.stet <<'END'
import patents/formalities { Description, DrawingSet, Office }

const office_json: Str = embed "office.json"
const set_json: Str = embed "latch.json"

fn main() {
  report = formalities.check(Office.from_json(office_json), DrawingSet.from_json(set_json))
  for at, sheet in report.sheets {
    if sheet.verdict is :rescale(fix, _) { Console.print("sheet {at + 1}: {fix.scale}%") }
  }

  description = Description("A washer 22 of type 316 steel.", ["type 316"])
  set = DrawingSet { ..DrawingSet.from_json(set_json), parts: [], description }
  for finding in formalities.check(Office.from_json(office_json), set).description {
    Console.print("{finding}")
  }
}
END

stet run src/main.stet > printed
diff - printed <<'END'
sheet 2: 115.00%
line 1: number 22 (washer) isn't in any drawing
END
