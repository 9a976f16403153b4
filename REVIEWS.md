# Reviews

## 2027-01-08, of 5c05950
One bug. The cases use the sample office. Each figure has a sheet of 210 by 297 to itself, is in
(60, 50, 160, 150), and has its caption in (100, 170, 120, 175), with letters 5 high. Its first label
is in (30, 60, 37, 64), with letters 4 high and a line from (37, 62) to (70, 62). Each further label
and line is 10 lower. With a text, there's no `parts`.

### Bug: 12″ in the text is taken for 12, with no warning
The text is `FIG. 1 shows levers 12, 12′ and 12″.`, where ″ is the double prime, U+2033.

| Figure 1's labels | The right answer | What the program did |
|-|-|-|
| 12, 12′ | Needs correction, as 12″ isn't drawn | Ready, exit 0, and no "Skipped:" line |
| 12, 12′, 12″ | Ready | `number 12″ in figure 1 isn't in the description` |

SPEC.md says that every number in the description must appear in a drawing. Both answers are right
if it's typed as two primes, 12′′, which looks the same. With all three labels, `FIG. 1 shows a lever
12, an arm 12′ and a cam 12″.` also gets `number 12 names both "lever" and "cam"`. The triple prime,
12‴, is taken for 12 too. README.md's list of primes doesn't have these two, but its limits don't say
that such a part passes as another.

### For the owner to decide
These follow README.md and NOTES.md as they stand, but could hurt a user. I saw each one.

**Ready with no warning, and README.md's limits don't say so**
- Short ranges: "screws 10a-c" with only 10a drawn, and "FIGS. 1A-C" with only 1A. If 10b and 10c
  are drawn, they aren't "in the description", and `parts` refuses them.
- "FIG. 1 to FIG. 3" or "FIGS. 1A-3B", with no figure 2.
- "A screw 10(a) and a screw 10(b)", with only 10 drawn.
- "In FIG. 1, 2 is a washer", with no label 2. It's read as figure 2.
- "FIG. 2 is a section along line A-A of FIG. 1", when the drawings have no such line or view.
- An underlined label that's far from any figure, in (30, 270, 37, 274).
- Two figures on a sheet, each with its caption placed under the other, or a caption on the artwork.
- A pointer line that strikes right through its own label, from (26, 62) to (70, 62).
- "A washer [1002]", which isn't drawn. It's dropped as a paragraph number.

**Ready, as README.md or NOTES.md warns**
- "Upper arm 10" with "lower arm 10", though SPEC.md says that one number never names two parts.
- "Arm 10₁" and "arm 10₂" with only 10 drawn, and "pins 12 to 16" with no 14.
- "Shown at 22", with no label 22. This one is on the "Skipped:" line.
- An undescribed text "99", and 10 and １０ for two parts.
- A section line that has no letters, misses its figure and runs through a label.
- Two figures in the very same box.
- A label in a box 2 mm high, marked as sideways with letters 6 high.

**Correct drawings that are held up**
- "Reference numeral 10 denotes the housing", after "housing 10", gives 10 a second name. So does
  "the 'lever 12 up' position", or "a ‘lever’ 12", beside "lever 12": the quote joins the name.
- "Line 2—2", "line 2--2", or the same with a non-breaking hyphen, asks for a part 2.
- "Sensors 10-1 and 10-2" asks for parts 10, 1 and 2, even with 10-1 and 10-2 in `parts`.
- A label 12' isn't the text's 12’, which is what a word processor makes of it.
- Figures I and II, or 1(a) and 1(b), are never "in the description".
- Two lines of one label "cross" if they're listed from the figure to one point on the label, though
  README.md says that either end may come first.

**Advice that can't be followed, or isn't enough**
- NOTES.md's open question: a narrow range gets 114.29%, which a copier can't be set to.
- Taking the advised 115%, and rounding to three decimals, can give a new fault. A line from
  (42.606, 62), with letters 2.803 high, then "doesn't start at its label". A branch from the middle
  of a slanted line can then cross it.
- Letters of 1.601 in a box of 1.6 are refused after the advised 200%.

**Other**
- `json.encode` of a `DrawingSet` drops its text without warning, so it's judged differently when
  it's read back. README.md doesn't say so.
- 2,000 labels in one place take 1.6 GB, as README.md says.

### Also tried, with nothing wrong
- 12,000 random sheets against a model of my own, in exact fractions. The range, scale and move
  matched in the JSON, and the advice in the text. I followed 6,787 suggestions, and each sheet was
  then ready. That leaves out 13 whose letters use the 0.001 mm allowance, where the gap above showed.
- About 90 odd texts, with falling and overlapping ranges, odd line ends, the same text twice, a
  byte-order mark, UTF-16, and a file cut short.
- JSON that's cut short, doubled or deeply nested, repeated and unknown fields, extreme numbers, and
  line breaks in names. A link, pipes, the report as its own text, and a full disk.
- Texts of up to 11 MB, and 40 curved lines of 1,000 pieces each: under 2 s.
- The library, from another program.
