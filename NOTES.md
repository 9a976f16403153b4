# Notes

## Open questions
- **Should a suggested scale allow for letters that are 0.001 mm larger than their box?** It doesn't,
  and goes by the height that's given. Enlarging also enlarges that excess, so letters of 1.601 mm in
  a box of 1.6 mm get 199.88%, and are then refused as 3.2 mm in 3.198 mm. That's an exception to
  rule 5. The alternative is to scale by the smaller of the two, but `is_sideways` would then change
  the scale, and the height would still have to be given again.

## Rules that must always hold
1. A set is never ready while a number in my description appears in no drawing.
2. A sheet is never ready while it shows a number that I haven't described.
3. A set is never ready while one number names two different parts.
4. A suggested scale satisfies both the margins and the minimum lettering height.
5. I'm told that rescaling alone fixes a sheet when it does, and only then.
6. A sheet is never ready with something in a margin, lettering that's too small, or pointer lines
   that cross where the office forbids it.
7. A sheet is never ready with a section line that has no view, or a section view that has no line.
8. A sheet is never ready with lettering whose box, in the direction that the letters stand, is more
   than 0.001 mm short of the office's minimum height.
9. A sheet is never ready with a pointer line that doesn't run from its label to its figure.

## Other rules
- Numbers of parts and figures, and names of section lines, are compared exactly: 12a isn't 12A.
- Parts' names are compared without regard to case, invisible characters, or the kind and amount of
  space between words. "Arm" and "arms" are two parts, and so are "set screw" and "setscrew".
- One part name may have two numbers. "Screw 12" and "screw 14" may be two screws.
- A number that's drawn nowhere is the description's fault. It holds up the set, but no sheet.
- A label that contradicts the description holds up its own sheet only. A number that the
  description gives to two parts holds up every sheet that shows it.
- Two faults only show once another is mended. Of three parts with one number, two are named. Two
  labels with the very same box overlap, but neither's line is said to run through the other.
- Only a label counts as drawing a number. A caption or another text doesn't.
- Touching a margin, lettering of exactly the minimum height, and boxes that abut are all allowed.
- A paper has to be exactly one of the office's sizes, and turned sideways it's another size.
- A sheet with no figure needs correction.
- A label needs a pointer line unless it's underlined.
- A stray pointer line gets one finding: "doesn't start at its label" if neither end is near the
  label, and otherwise "doesn't lead to its figure". These come in the order of the lines, after the
  sheet's labels with no line and before its crossings. Rescaling can't fix one, and the line still
  counts for margins, crossings and obscured lettering.
- Pointer lines that only touch count as crossing. One line may cross itself, but a loop in the
  stretch that two forked lines share does count, since each then crosses the other.
- One label's pointer lines may fork, if each is listed from the same first point. Once they've
  parted, neither may meet the other again, even on the stretch that they shared. They may pass
  through that label's own box. A branch has to leave from exactly on the other line.
- Section lines may cross anything, and figures' boxes may overlap.
- A caption is one of the office's prefixes and the figure's number. More may follow after a space.
- No two figures have the same number. Their order isn't checked.
- A section line may have several views, but a figure can't have two lines of the same name.
- Rescaling is one scale and one move for everything on a sheet, lettering included. The paper
  stays the same.
- Scales go in steps of 0.01%. The suggestion is the scale nearest to 100%, with the shortest move.
  Its "top left corner" is that of the box around everything on the sheet.
- Input is refused, and not judged, if it has an unknown field, no sheet, a name with nothing
  visible, a box with no area, a line with no length, letters that don't fit their box, a length
  beyond a kilometer, or an office's paper that its own margins cover.
- A number is refused if it has a space at either end, an invisible character, or any space but the
  plain one.
