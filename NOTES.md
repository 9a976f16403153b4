# Notes

## Open questions
- **Which sheet is at fault when a described number is drawn nowhere?** None is. The finding goes
  under the description, and the set needs correction even if each sheet is ready.
- **What does rescaling cover?** One scale for everything on a sheet, lettering included, and then
  a move. Figures aren't scaled or moved one by one, and the paper stays the same.
- **Do pointer lines that only touch count as crossing?** Yes, since a reader can't tell which
  goes where.
- **May one part name have two numbers?** Yes. "Screw 12" and "screw 14" may be two screws.

## Rules that must always hold
1. A set is never ready while a number in my description appears in no drawing.
2. A sheet is never ready while it shows a number that I haven't described.
3. A set is never ready while one number names two different parts.
4. A suggested scale satisfies both the margins and the minimum lettering height.
5. I'm told that rescaling alone fixes a sheet when it does, and only then.
6. A sheet is never ready with something in a margin, lettering that's too small, or pointer lines
   that cross where the office forbids it.
7. A sheet is never ready with a section line that has no view, or a section view that has no line.
