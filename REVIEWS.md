# Reviews

## 2027-01-08, of 5c05950
One bug. The cases use the sample office. Each figure has a sheet of 210 by 297 to itself, is in
(60, 50, 160, 150), and has its caption in (100, 170, 120, 175), with letters 5 high. Its first label
is in (30, 60, 37, 64), with letters 4 high and a line from (37, 62) to (70, 62). Each further label
and line is 10 lower. With a text, there's no `parts`.

### Bug: 12″ in the text is taken for 12, with no warning
The text is `FIG. 1 shows levers 12, 12′ and 12″.`, where ″ is the double prime, U+2033.

| Figure 1's labels | The right answer | What the program did |
|-|-|-|
| 12, 12′ | Needs correction, as 12″ isn't drawn | Ready, exit 0, and no "Skipped:" line |
| 12, 12′, 12″ | Ready | `number 12″ in figure 1 isn't in the description` |

SPEC.md says that every number in the description must appear in a drawing. Both answers are right
if it's typed as two primes, 12′′, which looks the same. With all three labels, `FIG. 1 shows a lever
12, an arm 12′ and a cam 12″.` also gets `number 12 names both "lever" and "cam"`. The triple prime,
12‴, is taken for 12 too. README.md's list of primes doesn't have these two, but its limits don't say
that such a part passes as another.

### For the owner to decide
These follow README.md and NOTES.md as they stand, but could hurt a user. I saw each one.

**Ready with no warning, and README.md's limits don't say so**
- Short ranges: "screws 10a-c" with only 10a drawn, and "FIGS. 1A-C" with only 1A. If 10b and 10c
  are drawn, they aren't "in the description", and `parts` refuses them.
- "FIG. 1 to FIG. 3" or "FIGS. 1A-3B", with no figure 2.
- "A screw 10(a) and a screw 10(b)", with only 10 drawn.
- "In FIG. 1, 2 is a washer", with no label 2. It's read as figure 2.
- "FIG. 2 is a section along line A-A of FIG. 1", when the drawings have no such line or view.
- An underlined label that's far from any figure, in (30, 270, 37, 274).
- Two figures on a sheet, each with its caption placed under the other, or a caption on the artwork.
- A pointer line that strikes right through its own label, from (26, 62) to (70, 62).
- "A washer [1002]", which isn't drawn. It's dropped as a paragraph number.

**Ready, as README.md or NOTES.md warns**
- "Upper arm 10" with "lower arm 10", though SPEC.md says that one number never names two parts.
- "Arm 10₁" and "arm 10₂" with only 10 drawn, and "pins 12 to 16" with no 14.
- "Shown at 22", with no label 22. This one is on the "Skipped:" line.
- An undescribed text "99", and 10 and １０ for two parts.
- A section line that has no letters, misses its figure and runs through a label.
- Two figures in the very same box.
- A label in a box 2 mm high, marked as sideways with letters 6 high.

**Correct drawings that are held up**
- "Reference numeral 10 denotes the housing", after "housing 10", gives 10 a second name. So does
  "the 'lever 12 up' position", or "a ‘lever’ 12", beside "lever 12": the quote joins the name.
- "Line 2—2", "line 2--2", or the same with a non-breaking hyphen, asks for a part 2.
- "Sensors 10-1 and 10-2" asks for parts 10, 1 and 2, even with 10-1 and 10-2 in `parts`.
- A label 12' isn't the text's 12’, which is what a word processor makes of it.
- Figures I and II, or 1(a) and 1(b), are never "in the description".
- Two lines of one label "cross" if they're listed from the figure to one point on the label, though
  README.md says that either end may come first.

**Advice that can't be followed, or isn't enough**
- NOTES.md's open question: a narrow range gets 114.29%, which a copier can't be set to.
- Taking the advised 115%, and rounding to three decimals, can give a new fault. A line from
  (42.606, 62), with letters 2.803 high, then "doesn't start at its label". A branch from the middle
  of a slanted line can then cross it.
- Letters of 1.601 in a box of 1.6 are refused after the advised 200%.

**Other**
- `json.encode` of a `DrawingSet` drops its text without warning, so it's judged differently when
  it's read back. README.md doesn't say so.
- 2,000 labels in one place take 1.6 GB, as README.md says.

### Also tried, with nothing wrong
- 12,000 random sheets against a model of my own, in exact fractions. The range, scale and move
  matched in the JSON, and the advice in the text. I followed 6,787 suggestions, and each sheet was
  then ready. That leaves out 13 whose letters use the 0.001 mm allowance, where the gap above showed.
- About 90 odd texts, with falling and overlapping ranges, odd line ends, the same text twice, a
  byte-order mark, UTF-16, and a file cut short.
- JSON that's cut short, doubled or deeply nested, repeated and unknown fields, extreme numbers, and
  line breaks in names. A link, pipes, the report as its own text, and a full disk.
- Texts of up to 11 MB, and 40 curved lines of 1,000 pieces each: under 2 s.
- The library, from another program.

## 2027-01-08, of 0766ee2
A second review, of what the first left out. One new bug, and the one above is still there. The
cases are laid out as above.

### Bug: if `--description` is given twice, the first text is dropped with no warning
The only figure is 1, with label 10. The description is in two files: a.txt has `FIG. 2 shows a
washer 22.`, and b.txt has `FIG. 1 shows a housing 10.`

```
formalities office.json set.json --description a.txt --description b.txt
```

- **The right answer** is to refuse the arguments, with exit 2, or else to say that figure 2 and
  number 22 aren't drawn, as it does when the files are joined. By rules 10 and 11 in NOTES.md, no
  word with a digit goes unseen, and a set is never ready while something in the text isn't drawn.
- **The program** said that the set is ready, with exit 0, no "Skipped:" line and no message. It says
  the same if a.txt doesn't exist.

Many commands let the last option win, and README.md shows just one file. I count it because it ends
in a false "ready". `--description a.txt b.txt` is refused.

### For the owner to decide
These follow the written rules, but could hurt a user. I saw each one.

**Ready with no warning**
- Labels 10 and 12 with their lines swapped, so that each line touches the other's label and is 8 mm
  from its own. A reader would take each part for the other.
- A label of figure 1 whose line ends inside figure 2, as at (168, 100) when figure 2 is in
  (162, 50, 190, 150). So too an underlined label of figure 1 that sits on figure 2.
- Beside the figure, a line that points away from it, or is 0.001 mm long.
- A count or a measurement can hide an undescribed label. "A housing 10, which has 12 teeth" lets a
  stray label 12 pass. README.md says that a count can be read as a part, but here nothing shows it.
- Section line A-A with the letters "B" at its ends, and its view captioned "FIG. 2 SECTION C-C". Or
  two figures that are each a section of the other.
- Figure 1 captioned "FIG. 1 A" or "FIG. 1 FIG. 2". A caption that's listed under `texts` passes
  where the office wants none.
- "FIG. 2A is a detail of FIG. 2", with 2A drawn and no figure 2.
- "Levers 12 and 12”", with only 12 drawn, and the same with ", ´ or ‘ as the prime. These are worth
  settling with the first review's bug. "Lever 12-A" and "lever 12 a" are taken for 12 too, and
  "lever ⑫" isn't seen at all.
- "Tub 12" with "tubes 12", which passes as its plural.
- One set on two sizes of paper, or whose only figures are 1 and 7.

**Ready, with just a word on the "Skipped:" line**
- "FIGS. 1‑3" with a non-breaking hyphen, when only figure 1 is drawn.
- "A switch SW1 and a relay SW1", while `parts` calls SW1 a fuse.

**Correct drawings that are held up**
- "A toy figure 10" asks for figure 10, and leaves label 10 undescribed. Neither `parts` nor
  `not_references` helps, so the text has to be reworded.
- "Servers 10a-10n", where n means any number, asks for all fourteen.
- "Screws 10 (10a, 10b)" names 10a "10", so a later "screw 10a" disagrees. So does "When Q1 is on"
  after "transistor Q1", and "hous-" and "ing 10" on two lines, even with a soft hyphen.
- "Spans 2½ inches" asks for a part 2, and "spans 1/2 inch" for a part 1.
- A label's `part` of "housing (upper)" or "end of the lever" disagrees with "housing 10" or "an end
  12 of the lever". In `parts`, "O-ring" isn't "O‑ring" with a non-breaking hyphen.
- The captions "FIG. 1.", "FIG. 1: latch" and "PRIOR ART FIG. 1". With the prefix "FIG. ", the
  caption that's advised has two spaces.

### Also tried, with nothing wrong
- Which findings a faulty sheet gets, against a model of my own, on 4,000 random sets with the
  office's three switches varied. All 136,958 findings on 9,892 sheets matched, and the text, the JSON
  and the exit code agreed. The model has no forks or text, and doesn't check the findings' order.
- Every Unicode character before, inside and after a number, and 1,500 random texts with random
  phrases and names: no panic.
- Nulls, exponents, extra decimals, wrong types and a `description` field in the JSON. Other odd
  arguments. A line, a label or a sheet given twice.
- 5,000 sheets with 45,000 labels, 30,000 texts on a sheet, a fork of three lines of 10,000 points,
  2,000 phrases against 1 MB of text, and a sequence listing of 100,000 lines: each under 2 s.
- In the library, changing a set's text between checks, and saving and reading back an office and a
  set with no text.
