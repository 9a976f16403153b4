#!/usr/bin/env python3
"""Runs the built program on a very long set and on a very crowded sheet, each with one fault."""
import json
import os
import subprocess
import tempfile
import time

OFFICE = {
    "name": "Wide office",
    "papers": [{"width": 5000, "height": 5000}],
    "margins": {"top": 10, "left": 10, "right": 10, "bottom": 10},
    "min_letter_height": 3.2,
}


def box(left, top, width, height):
    return {"left": left, "top": top, "right": left + width, "bottom": top + height}


def label(number, position):
    x, y = 20 + position % 200 * 20, 20 + position // 200 * 10
    return {
        "number": str(number),
        "part": f"part {number}",
        "box": box(x, y, 8, 4),
        "letter_height": 4,
        # It stops short of its label, so every other label has to be measured too.
        "pointers": [[{"x": x + 9, "y": y + 2}, {"x": x + 15, "y": y + 7}]],
    }


def sheet(number, labels):
    caption = {"text": f"FIG. {number}", "box": box(20, 10, 20, 5), "letter_height": 5}
    figure = {"number": str(number), "box": box(20, 20, 4000, 4000), "caption": caption}
    return {"paper": OFFICE["papers"][0], "figures": [{**figure, "labels": labels}]}


def check(folder, sheet_count, per_sheet):
    sheets = [
        sheet(at + 1, [label(at * per_sheet + position, position) for position in range(per_sheet)])
        for at in range(sheet_count)
    ]
    parts = [{"number": str(n), "name": f"part {n}"} for n in range(1, sheet_count * per_sheet)]
    for name, contents in ("office", OFFICE), ("set", {"parts": parts, "sheets": sheets}):
        with open(os.path.join(folder, name), "w") as file:
            file.write(json.dumps(contents))

    started = time.monotonic()
    command = [os.environ["PROGRAM"], "office", "set"]
    run = subprocess.run(command, cwd=folder, capture_output=True, text=True, timeout=60)
    print(f"{sheet_count} sheets of {per_sheet} labels: {time.monotonic() - started:.1f} s")
    assert run.returncode == 1, run.stderr
    assert run.stdout.splitlines() == [
        "Sheet 1: needs correction",
        "  - number 0 in figure 1 isn't in the description",
        "  Rescaling alone can't fix it.",
        *(f"Sheet {number}: ready" for number in range(2, sheet_count + 1)),
        "The set, for Wide office: needs correction",
    ], run.stdout[:1000]


with tempfile.TemporaryDirectory() as scratch:
    check(scratch, 1000, 100)
    check(scratch, 1, 20_000)
