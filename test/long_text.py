#!/usr/bin/env python3
"""Runs the built program on very long texts, beside a sheet that has no figure."""
import json
import os
import subprocess
import tempfile
import time

OFFICE = os.path.abspath(os.path.join(os.path.dirname(__file__), "../examples/office.json"))
DRAWINGS = {
    "not_references": [f"type {number}" for number in range(1, 1000)],
    "sheets": [{"paper": {"width": 210, "height": 297}, "figures": []}],
}


def check(folder, title, text, finding_count, skipped_count):
    for name, contents in ("set", json.dumps(DRAWINGS)), ("text", text):
        with open(os.path.join(folder, name), "w") as file:
            file.write(contents)

    started = time.monotonic()
    command = [os.environ["PROGRAM"], OFFICE, "set", "--description", "text", "--json"]
    run = subprocess.run(command, cwd=folder, capture_output=True, timeout=60)
    print(f"{title}, {len(text) / 1e6:.1f} MB: {time.monotonic() - started:.1f} s")
    assert run.returncode == 1, run.stderr
    report = json.loads(run.stdout)
    assert (len(report["description"]), len(report["skipped"])) == (finding_count, skipped_count)


with tempfile.TemporaryDirectory() as scratch:
    numbers = [str(number) for number in range(1, 100_000)]
    line = "[0001] In FIG. 1, each lever {0} is of type 316 steel, and the levers ({0}) are 2.5 mm thick.\n"
    check(scratch, "prose", "".join(line.format(number) for number in numbers), 100_000, 199_998)
    check(scratch, "one run", "pins " + ", ".join(numbers), 99_999, 0)
    check(scratch, "the widest ranges", "FIGS. 1-99999 " * 10_000, 99_999, 0)
    check(scratch, "ranges of runs", "FIG. 1 to FIG. 99999 to " * 10_000, 99_999, 0)
    check(scratch, "short ranges", "pins " + "10a-z, " * 100_000, 26, 0)
    check(scratch, "one word", "1." * 1_000_000, 0, 1)
    check(scratch, "double quotes", "a" * 1_000_000 + "1" + '"' * 1_000_000, 0, 1)
    check(scratch, "brackets", "pin " + "[(" * 1_000_000 + "12", 0, 1)
