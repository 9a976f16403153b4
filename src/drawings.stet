// What the illustrator supplies: the sheets, and the description's text or the parts that it names.
part drawings/from_json, drawings/marks

import json { Json }
import ./description { Description, Mention }
import ./geometry { Length, Line, Placement, Rect, Scale, line_bounds, line_is_within }
import ./names { Name, Number }
import ./words { has_number_form }

pub type Area = Rect where it.left < it.right and it.top < it.bottom, "needs a width and a height"

pub data Paper { width: Length, height: Length }

// A height that doesn't fit the box, in the direction that the letters stand, is most likely in
// points, and would let small lettering pass. The height and the box's edges are each rounded, so
// letters that just fill it can seem one unit too large.
fn has_room_for(box: Rect, letter_height: Length, is_sideways: Bool) -> Bool {
  room = if is_sideways { box.width() } else { box.height() }
  letter_height <= room + 0.001
}

pub data Lettering { text: Name, box: Area, letter_height: Length, is_sideways: Bool = false }
  where has_room_for(box, letter_height, is_sideways), "has letters larger than its box"

pub data Label {
  number: Number,
  part: Name? = none,  // What the illustrator means by the number, if they say.
  box: Area,
  letter_height: Length,
  is_sideways: Bool = false,
  pointers: List<Line> = [],    // Each runs from the label to the part, or the other way.
  is_underlined: Bool = false,  // It names the surface that it's on, so it needs no pointer line.
} where has_room_for(box, letter_height, is_sideways), "has letters larger than its box"

// Marks where a section view is taken, with a name such as A-A or III-III.
pub data SectionLine { name: Number, points: Line }

// Names a section line, and the figure that it's drawn on.
pub data Cut { figure: Number, line: Number }

pub Cut is Json

pub Cut is Shown {
  fn text(self) -> Text { "section line {@line} of figure {@figure}" }
}

pub data Figure {
  number: Number,
  box: Area,  // Around the artwork. The labels and the caption may be outside it.
  caption: Lettering? = none,
  labels: List<Label> = [],
  section_lines: List<SectionLine> = [],
  section_of: Cut? = none,  // Where it's taken, if it's a section view.
}

pub data Sheet {
  paper: Paper,
  figures: List<Figure>,
  texts: List<Lettering> = [],  // Any other lettering, such as the sheet's number or a legend.
}

pub data Part { number: Number, name: Name }

// Whether a text could mention this part, so that it can't be listed beside one.
fn Part.is_read_from_text(self) -> Bool { has_number_form(@number) }

// With a description, `parts` is only for what its text can't mention, so that it can't go stale.
pub data DrawingSet { parts: List<Part>, sheets: List<Sheet>, description: Description? = none }
  where not sheets.is_empty(), "needs at least one sheet",
    description is none or parts.all(part => not part.is_read_from_text()),
    "can't list a part whose number is read from the text"

pub DrawingSet is Json { skip description }

internal fn DrawingSet.mentions(self) -> [Mention] {
  if @description is some(text) { text.mentions } else { [] }
}
