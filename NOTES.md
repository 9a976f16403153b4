# Notes

## Open questions
- **Should 10a"-c" be a short range?** " and ” are only primes after a word with a digit, so the
  end is a plain c, and its primes aren't the same. It mentions only 10a", and a set can be ready
  without 10b" and 10c". 10a″-c″ and 10a"-10c" are ranges.

## Rules that must always hold
1. A set is never ready while a number in my description appears in no drawing.
2. A sheet is never ready while it shows a number that I haven't described.
3. A set is never ready while one number names two different parts.
4. A suggested scale satisfies both the margins and the minimum lettering height.
5. I'm told that rescaling alone fixes a sheet when it does, and only then, going by the letter
   heights that I give.
6. A sheet is never ready with something in a margin, lettering that's too small, or pointer lines
   that cross where the office forbids it.
7. A sheet is never ready with a section line that has no view, or a section view that has no line.
8. A sheet is never ready with lettering whose box, in the direction that the letters stand, is more
   than 0.001 mm short of the office's minimum height.
9. A sheet is never ready with a pointer line that doesn't run from its label to its figure.
10. Every word with a digit in my text, paragraph numbers aside, is checked or shown as skipped.
11. A set is never ready while a part or figure that my text mentions isn't drawn.
12. A set is never ready while the text gives one number names that disagree with its first.
13. The move that I'm given is the shortest one for the scale that I'm given.
14. A sheet that only needs moving keeps its size.
15. A sheet is never ready with a pointer line that starts nearer to another label than to its own.
16. Every text that I give is checked, or else I'm refused.

## Other rules
- Numbers of parts and figures, and names of section lines, are compared exactly: 12a isn't 12A.
- Names in `parts` and on labels are compared with each other without regard to case, invisible
  characters, or the kind and amount of space between words. "Arm" and "arms" are two parts there,
  and so are "set screw" and "setscrew".
- One part name may have two numbers. "Screw 12" and "screw 14" may be two screws.
- A number that's drawn nowhere is the description's fault. It holds up the set, but no sheet.
- A label that contradicts the description holds up its own sheet only. A number that the
  description gives to two parts holds up every sheet that shows it.
- Two faults only show once another is mended. Of three parts with one number, two are named. Two
  labels with the very same box overlap, but neither's line is said to run through the other.
- Only a label counts as drawing a number. A caption or another text doesn't.
- Touching a margin, lettering of exactly the minimum height, and boxes that abut are all allowed.
- A paper has to be exactly one of the office's sizes, and turned sideways it's another size.
- A sheet with no figure needs correction.
- A label needs a pointer line unless it's underlined.
- A stray pointer line gets one finding: "doesn't start at its label" if neither end is near the
  label, and otherwise "doesn't lead to its figure". These come in the order of the lines, after the
  sheet's labels with no line and before its crossings. Rescaling can't fix one, and the line still
  counts for margins, crossings and obscured lettering.
- The label that's nearer to a line's start may be another figure's, be underlined, or have the same
  number. A caption or another text doesn't count.
- Pointer lines that only touch count as crossing. One line may cross itself, but a loop in the
  stretch that two forked lines share does count, since each then crosses the other.
- One label's pointer lines may fork, if each is listed from the same first point. Once they've
  parted, neither may meet the other again, even on the stretch that they shared. They may pass
  through that label's own box. A branch has to leave from exactly on the other line.
- Section lines may cross anything, and figures' boxes may overlap.
- A caption is one of the office's prefixes and the figure's number. More may follow after a space.
- No two figures have the same number. Their order isn't checked.
- A section line may have several views, but a figure can't have two lines of the same name.
- Rescaling is one scale and one move for everything on a sheet, lettering included. The paper
  stays the same.
- The ends of the range go in steps of 0.01%. The suggestion is the scale in it that's nearest to
  100%, rounded away from 100% to a whole percent, or if no whole percent fits, the end of the range
  that's nearer to 100%. Its "top left corner" is that of the box around everything on the sheet.
- Input is refused, and not judged, if it has an unknown field, no sheet, a name with nothing
  visible, a box with no area, a line with no length, letters that don't fit their box, a length
  beyond a kilometer, or an office's paper that its own margins cover.
- A number is refused if it has a space at either end, an invisible character, or any space but the
  plain one.

With the description's text:
- A line ends at LF, CR LF or CR. A mention's line is that of its number, and what's inside a range
  has the line of the range's first end.
- A paragraph number has four digits or more, or starts with 0. So [12] isn't one, and is shown as
  skipped.
- A paragraph number is dropped wherever it stands, and never joins the words on either side of it.
- A word's letters, accents and digits may be of any script. A number's are A to Z, a to z and 0 to
  9, so 12α and full-width １０ are skipped, and may be in `parts`.
- A quotation stays open across lines and paragraphs. A phrase in `not_references` is read by itself,
  so the " of `pipe 12"` is a prime there, whatever the text has.
- A unit counts only if nothing but spaces parts it from the number. Spaces around a run's commas
  and dashes don't matter.
- A run is like "3-3" only if it's made of ranges with equal ends. So "lines 3-3 and 4-4" is skipped,
  but "line 3-3′" and "pins 12 and 3-3" are checked as parts.
- Without a text, `not_references` is refused as an unknown field.
- A phrase in `not_references` matches word for word, whatever spaces or signs are between the words.
  Its numbers match exactly, so "Type 316L" matches "type-316L", but not "type 316l". A blank phrase
  is refused.
- A range of letters needs both in one case, and keeps its primes: 12a′-12c′ includes 12b′. Any other
  range that doesn't fill in, such as 12-12c, mentions just its ends.
- A short range's end may start another, as in 10a-c-e. If that end is before a unit or in a phrase
  of `not_references`, there's no range, and the end isn't shown as skipped, since it has no digit.
- A figure also draws its number without the last letter, so 2a draws 2, and 2A′ draws 2′.
- A label is compared with the text's first name for its number, and gets at most one finding about
  names. That's for its own disagreement, or else the text's rival, or else the other labels.
- A label that disagrees with the text isn't compared with other labels.
