#!/usr/bin/env python3
"""Compares the built program with a slow model of the rules for a text, on random texts and sets."""
import json
import os
import random
import re
import string
import subprocess
import tempfile

OFFICE = os.path.abspath(os.path.join(os.path.dirname(__file__), "../examples/office.json"))
PRIME = "['’′″‴\"”]"
WORD = re.compile(rf"(?:[^\W_]|{PRIME}|(?<=\d)[.,](?=\d))+")
NUMBER = re.compile(rf"([A-Z]?[1-9][0-9]{{0,4}})([A-Za-z]?)({PRIME}*)")
UNIT = re.compile(rf"\s*(?:[%°]|(?:mm|cm|m|inch|inches|degrees|percent)(?![^\W_]|{PRIME}))", re.I)
RANGE = re.compile(r"\s*(?:-|–|to|through)\s*", re.I)
LIST = re.compile(r"\s*(?:,|,?\s*(?:and|or))\s*", re.I)
SKIPPED_LEADS = """a about an and approximately at between by claim claims from in is least of or
    than the to""".split()


def key(word):
    return word if NUMBER.fullmatch(word) else word.lower()


def inside(first, last, is_figure):
    if is_figure and first.isdigit() and last.isdigit():
        return [str(number) for number in range(int(first) + 1, int(last))]
    stem, low, primes = NUMBER.fullmatch(first).groups()
    high = NUMBER.fullmatch(last)[2]
    if not (low and high and last == stem + high + primes and low.islower() == high.islower()):
        return []
    return [stem + chr(code) + primes for code in range(ord(low) + 1, ord(high))]


def mask_quotes(text):
    """Makes each double quote that isn't a prime into “, which no word holds."""
    for quote in re.finditer('["”]', text):
        before = text[: quote.start()]
        touching = [word[0] for word in WORD.finditer(before) if word.end() == len(before)]
        closes = re.search(r'["“”][^\W_][^"“”]*\Z', before)
        if closes or not any(re.search(r"\d", word) for word in touching):
            text = before + "“" + text[quote.end() :]
    return text


def spell_out(text, words):
    """Returns what each word reads as, which is 10c for the c of 10a-c."""
    full = {word: word[0] for word in words}
    for one, other in zip(words, words[1:]):
        start = NUMBER.fullmatch(full[one])
        if start and start[2] and text[one.end() : other.start()] in ("-", "–"):
            stem, letter, primes = start.groups()
            alphabet = string.ascii_lowercase if letter.islower() else string.ascii_uppercase
            if other[0] in [later + primes for later in alphabet.split(letter)[1]]:
                full[other] = stem + other[0]
    return full


def read(text, phrases):
    """Returns each mention's (number, name, line), with no name for a figure, and what's skipped."""
    text = mask_quotes(re.sub(r"\[\d{4}\]", " ", text.replace("\xad", "")))
    words = list(WORD.finditer(text))
    keys = [key(word[0]) for word in words]
    full = spell_out(text, words)
    numbers = [w for w in words if NUMBER.fullmatch(full[w]) and not UNIT.match(text, w.end())]
    for phrase in phrases:
        wanted = [key(word) for word in WORD.findall(mask_quotes(phrase))]
        for at in range(len(words)):
            if keys[at : at + len(wanted)] == wanted:
                numbers = [w for w in numbers if w not in words[at : at + len(wanted)]]

    def joins(pattern, one, other):
        return re.fullmatch(pattern, text[one.end() : other.start()])

    def line(word):
        return text.count("\n", 0, word.start()) + 1

    runs = []
    for number in numbers:
        if runs and (joins(RANGE, runs[-1][-1], number) or joins(LIST, runs[-1][-1], number)):
            runs[-1].append(number)
        else:
            runs.append([number])

    mentions, checked, last_figure = [], [], None
    for run in runs:
        at = words.index(run[0]) - 1
        if at < 0 or keys[at] in SKIPPED_LEADS:
            continue
        if not joins(r"\.?[\s(]*" if keys[at] in ("fig", "figs") else r"[\s(]*", words[at], run[0]):
            continue
        pairs = zip(run[::2], run[1::2])
        if len(run) % 2 == 0 and all(full[a] == full[b] and joins(RANGE, a, b) for a, b in pairs):
            continue
        name = None if keys[at] in ("fig", "figs", "figure", "figures") else full[words[at]]
        checked += run
        if not name:
            if last_figure and joins(RANGE, last_figure, words[at]):
                more = inside(full[last_figure], full[run[0]], True)
                mentions += [(number, None, line(last_figure)) for number in more]
            last_figure = run[-1]
        for one, other in zip(run, run[1:] + [None]):
            is_range = other and joins(RANGE, one, other)
            more = inside(full[one], full[other], not name) if is_range else []
            mentions += [(number, name, line(one)) for number in [full[one]] + more]

    left = [word for word in words if re.search(r"\d", word[0]) and word not in checked]
    return mentions, [{"word": word[0], "line": line(word)} for word in left]


def agree(one, other):
    short, long = sorted((key(WORD.findall(name)[-1]) for name in (one, other)), key=len)
    return long in (short, short + "s", short + "es", re.sub("y$", "ies", short))


def judge(mentions, figures):
    """Returns whether each figure's sheet is ready, and the description's findings."""
    labels = [label for own in figures.values() for label in own]
    drawn = {*figures, *(re.sub("[A-Z]$", "", figure) for figure in figures)}
    names, rivals, lines = {}, set(), {}
    for number, name, line in mentions:
        if not name:
            if number not in drawn:
                lines.setdefault(f"figure {number} isn't in any drawing", line)
            continue
        first = names.setdefault(number, name)
        if number not in dict(labels):
            lines.setdefault(f"number {number} ({first}) isn't in any drawing", line)
        if number not in rivals and not agree(first, name):
            rivals.add(number)
            lines[f'number {number} names both "{first}" and "{name}"'] = line

    def is_right(number, part):
        if number not in names or number in rivals or (part and not agree(names[number], part)):
            return False
        return len({p.lower() for n, p in labels if n == number and p and agree(names[n], p)}) <= 1

    mentioned = {number for number, name, _ in mentions if not name}
    ready = [
        (len(figures) == 1 or figure in mentioned) and all(is_right(*label) for label in own)
        for figure, own in figures.items()
    ]
    return ready, [f"line {line}: {fault}" for fault, line in lines.items()]


def sheet(figure, labels):
    def box(*edges):
        return dict(zip(("left", "top", "right", "bottom"), edges))

    def label(number, part, y):
        line = [{"x": 37, "y": y + 2}, {"x": 70, "y": y + 2}]
        place = {"box": box(30, y, 37, y + 4), "letter_height": 4, "pointers": [line]}
        return {"number": number, "part": part, **place}

    only = {
        "number": figure,
        "box": box(60, 50, 160, 150),
        "caption": {"text": f"FIG. {figure}", "box": box(100, 170, 120, 175), "letter_height": 5},
        "labels": [label(*each, 60 + at * 10) for at, each in enumerate(labels)],
    }
    return {"paper": {"width": 210, "height": 297}, "figures": [only]}


LEADS = "arm |Arms (|body |bodies\n|écrou |FIG.|Figs. |figure |Figure. |of |The |arm, |type ||to "
NUMERALS = "1 2 2 3 5 2A 2C 12 12 1\xad2 12a 12d 12a′ 12c′ 12’ S10 s10 012 2.5 10mm 123456 １２"
SHORT_RANGES = "12a-c 2A–C 12a′-c′ S1a-b-d 12a-m 12b-a 12b-b 12a-C 12a′-c 12a-c′ 12a--c 12-c 12a-cd"
PRIMED = '12″ 12‴ 12" 12” 12′′ 12"" 12′” 12\xad" 2.5" 2"x3" 12a″-c″ 12a"-c" 12a”-12c”'
QUOTES = ['"', "“", "”", '" ', "“(", '"\xad', '"\n', '"[0003]'] + [""] * 24
JOINERS = ", |,| and |, or | AND\n|-|-| – | to | through | | (|/|, to |[0002] "
ENDS = ". |.\n|) | |; |%| °| mm | M. | m's | steel |\n[0012] "
BETWEEN_RUNS = " to | to |\nThrough |-| – | to (|, to | and | mm to | to the |) to "
PHRASES = ["Type 12", "2 steel", "arm S10", "1-2", "c steel", "12a-c", "arm 12a", "2C", 'arm 12"']


def random_number(rng):
    return rng.choice(rng.choice([NUMERALS] * 6 + [SHORT_RANGES, PRIMED]).split())


def random_text(rng):
    text = rng.choice(["", "FIGS. 1-3 and 2A show arms 12 and a body 2.\n"])
    for _ in range(rng.choice([0, 1, 2, 20])):
        text += rng.choice(QUOTES) + rng.choice(LEADS.split("|")) + random_number(rng)
        for _ in range(rng.randrange(4)):
            text += rng.choice(JOINERS.split("|")) + random_number(rng)
        text += rng.choice(QUOTES) + rng.choice(ENDS.split("|"))
    for _ in range(rng.choice([0, 0, 6])):
        text += rng.choice(["FIG. ", "FIG. ", "figures\n", "arm "])
        text += rng.choice(["1", "3", "7", "7-7", "1, 5", "2A", "2A-B", "2F"])
        text += rng.choice(BETWEEN_RUNS.split("|"))
    return text


def random_label(rng):
    names = [None, None, "arm", "upper arm", "Upper Arm", "bodies"]
    return rng.choice(["12", "12", "2", "2", "12b"]), rng.choice(names)


def compare(folder, rng):
    text, phrases = random_text(rng), rng.sample(PHRASES, 2)
    numbers = rng.sample(["1", "2", "2A", "3"], rng.randint(1, 4))
    figures = {number: [random_label(rng) for _ in range(rng.randrange(3))] for number in numbers}
    drawings = {"not_references": phrases, "sheets": [sheet(*each) for each in figures.items()]}
    for name, contents in ("set", json.dumps(drawings)), ("text", text):
        with open(os.path.join(folder, name), "w", encoding="utf-8") as file:
            file.write(contents)

    command = [os.environ["PROGRAM"], OFFICE, "set", "--description", "text", "--json"]
    run = subprocess.run(command, cwd=folder, capture_output=True, timeout=60)
    mentions, skipped = read(text, phrases)
    ready, findings = judge(mentions, figures)
    case = text, phrases, figures, run
    assert run.returncode == (0 if all(ready) and not findings else 1), case
    report = json.loads(run.stdout)
    assert report["skipped"] == skipped, case
    assert [finding["message"] for finding in report["description"]] == findings, case
    assert [each["ready"] for each in report["sheets"]] == ready, case
    return report["ready"]


with tempfile.TemporaryDirectory() as scratch:
    verdicts = [compare(scratch, random.Random(seed)) for seed in range(3000)]
    print(f"{sum(verdicts)} of {len(verdicts)} sets were ready")
    assert any(verdicts)
