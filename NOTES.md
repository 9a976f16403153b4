# Notes

## Open questions
- **Which sheet is at fault when a described number is drawn nowhere?** None is. The finding goes
  under the description, and the set needs correction even if each sheet is ready.
- **What does rescaling cover?** One scale for everything on a sheet, lettering included, and then
  a move. Figures aren't scaled or moved one by one, and the paper stays the same.
- **Do pointer lines that only touch count as crossing?** Yes, since a reader can't tell which
  goes where.
- **May a pointer line cross itself?** Yes. Only two different lines count as crossing, though a
  loop in the stretch that two forked lines share does count, since each then crosses the other.
- **May one part name have two numbers?** Yes. "Screw 12" and "screw 14" may be two screws.

## Rules that must always hold
1. A set is never ready while a number in my description appears in no drawing.
2. A sheet is never ready while it shows a number that I haven't described.
3. A set is never ready while one number names two different parts.
4. A suggested scale satisfies both the margins and the minimum lettering height.
5. I'm told that rescaling alone fixes a sheet when it does, and only then.
6. A sheet is never ready with something in a margin, lettering that's too small, or pointer lines
   that cross where the office forbids it.
7. A sheet is never ready with a section line that has no view, or a section view that has no line.

## Other rules
- Numbers of parts and figures, and names of section lines, are compared exactly: 12a isn't 12A.
- Parts' names are compared without regard to case, invisible characters, or the kind and amount of
  space between words. "Arm" and "arms" are two parts, and so are "set screw" and "setscrew".
- A label that contradicts the description holds up its own sheet only. A number that the
  description gives to two parts holds up every sheet that shows it.
- Only a label counts as drawing a number. A caption or another text doesn't.
- Touching a margin, lettering of exactly the minimum height, and boxes that abut are all allowed.
- A paper has to be exactly one of the office's sizes, and turned sideways it's another size.
- A sheet with no figure needs correction.
- A label needs a pointer line unless it's underlined. Where a line begins and ends isn't checked.
- One label's pointer lines may fork, if each is listed from the same first point. Once they've
  parted, neither may meet the other again, even on the stretch that they shared. They may pass
  through that label's own box.
- Section lines may cross anything, and figures' boxes may overlap.
- A caption is one of the office's prefixes and the figure's number. More may follow after a space.
- No two figures have the same number. Their order isn't checked.
- A section line may have several views, but a figure can't have two lines of the same name.
- Scales go in steps of 0.01%. The suggestion is the scale nearest to 100%, with the shortest move.
  Its "top left corner" is that of the box around everything on the sheet.
- Input is refused, and not judged, if it has an unknown field, no sheet, a name with nothing
  visible, a box with no area, a line with no length, letters over 0.001 mm larger than both sides
  of their box, a length beyond a kilometer, or an office's paper that its own margins cover.
- A number is refused if it has a space at either end, an invisible character, or any space but the
  plain one.
