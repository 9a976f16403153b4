# Notes

## Rules that must always hold
1. A set is never ready while a part in `parts`, or a part or figure that my text mentions, appears
   in no drawing.
2. A sheet is never ready while it shows a number that I haven't described.
3. A set is never ready while one number names two different parts. In my text, that's a name that
   disagrees with the number's first.
4. A suggested scale satisfies both the margins and the minimum lettering height.
5. I'm told that rescaling alone fixes a sheet when it does, and only then, going by the letter
   heights that I give.
6. A sheet is never ready with something in a margin, pointer lines that cross where the office
   forbids it, or lettering that's too small. Lettering is too small if the height that I give is
   under the office's minimum, or if its box, in the direction that the letters stand, is more than
   0.001 mm short of that minimum.
7. A sheet is never ready with a section line that has no view, or a section view that has no line.
8. A sheet is never ready with a pointer line that doesn't run from its label to its figure, or that
   starts nearer to another label than to its own.
9. Every text that I give is checked, or else I'm refused. Every word with a digit in it, paragraph
   numbers aside, is checked or shown as skipped.
10. The move that I'm given is the shortest one for the scale that I'm given.
11. A sheet that only needs moving keeps its size.

## Other rules
These are the ones that neither SPEC.md nor README.md gives.

### Input
- Input is refused, and not judged, if it has an unknown field, no sheet, a name with nothing
  visible, a box with no area, a line with no length, a length beyond a kilometer, or an office's
  paper that its own margins cover.
- A number is refused if it has a space at either end, an invisible character, or any space but the
  plain one.

### Layout
- A paper has to be exactly one of the office's sizes, and turned sideways it's another size.
- Touching a margin, lettering of exactly the minimum height, and boxes that abut are all allowed.
- Section lines may cross anything, and figures' boxes may overlap.
- Rescaling is one scale and one move for everything on a sheet, lettering included, on the same
  paper.

### Pointer lines
- A stray pointer line gets one finding: "doesn't start at its label" if neither end is near the
  label, and otherwise "doesn't lead to its figure". These come in the order of the lines, after the
  sheet's labels with no line and before its crossings.
- One line may cross itself, but a loop in the stretch that two forked lines share is a crossing,
  since each then crosses the other.
- A fork's branch has to leave from exactly on the other line. Once they've parted, neither may meet
  the other again, even on the stretch that they shared.
- A line may pass through its own label's box. So two labels with the very same box overlap, but
  neither's line is said to run through the other.

### Numbers and names
- Numbers of parts and figures, and names of section lines, are compared exactly: 12a isn't 12A.
- Names in `parts` and on labels are compared with each other without regard to case, invisible
  characters, or the kind and amount of space between words. "Arm" and "arms" are two parts there,
  and so are "set screw" and "setscrew".
- One part name may have two numbers. "Screw 12" and "screw 14" may be two screws.
- Of three parts with one number, only two are named: the first and one rival. That's the latest
  rival in `parts` or among the labels, and the first in a text.
- A label gets at most one finding about names. That's for its own disagreement with the number's
  first name, or else the description's rival, or else the other labels.
- A label that disagrees with the text isn't compared with other labels.

### Figures
- A caption is one of the office's prefixes and the figure's number. More may follow after a space.
- Figures may be in any order.
- A section line may have several views.

### The description's text
- A line ends at LF, CR LF or CR. A mention's line is that of its number, and what's inside a range
  has the line of the range's first end.
- A paragraph number has four digits or more, or starts with 0. So [12] isn't one, and is shown as
  skipped. One is dropped wherever it stands, and never joins the words on either side of it.
- A word's letters, accents and digits may be of any script. A number's are A to Z, a to z and 0 to
  9, so 12α and full-width １０ are skipped, and may be in `parts`.
- A quotation stays open across lines and paragraphs.
- A unit counts only if nothing but spaces parts it from the number. Spaces around a run's commas
  and dashes don't matter.
- A run is like "3-3" only if it's made of ranges with equal ends. So "lines 3-3 and 4-4" is skipped,
  but "line 3-3′" and "pins 12 and 3-3" are checked as parts.
- A phrase in `not_references` matches word for word, whatever spaces or signs are between the words.
  Its numbers match exactly, so "Type 316L" matches "type-316L", but not "type 316l". It's read by
  itself, so the " of `pipe 12"` is a prime there, whatever the text has. A blank phrase is refused.
- A range of letters needs both in one case, and keeps its primes: 12a′-12c′ includes 12b′. A range
  that doesn't fill in, such as 12-12c, mentions just its ends.
- A short range's end may start another, as in 10a-c-e. If that end is before a unit or in a phrase
  of `not_references`, there's no range, and the end isn't shown as skipped, since it has no digit.
- A figure draws its number without a letter of either case, and keeps its primes. So 2a draws 2, and
  2A′ draws 2′.
