// What the illustrator supplies: the sheets, and the description's text or the parts that it names.
import json { Json }
import ./description { Description, Mention }
import ./geometry { Length, Line, Placement, Rect, Scale, line_bounds, line_is_within }
import ./names { Name, Number }
import ./words { has_number_form }

pub type Area = Rect where it.left < it.right and it.top < it.bottom, "needs a width and a height"

pub data Paper { width: Length, height: Length }

// A height that doesn't fit the box, in the direction that the letters stand, is most likely in
// points, and would let small lettering pass. The height and the box's edges are each rounded, so
// letters that just fill it can seem one unit too large.
fn has_room_for(box: Rect, letter_height: Length, is_sideways: Bool) -> Bool {
  room = if is_sideways { box.width() } else { box.height() }
  letter_height <= room + 0.001
}

pub data Lettering { text: Name, box: Area, letter_height: Length, is_sideways: Bool = false }
  where has_room_for(box, letter_height, is_sideways), "has letters larger than its box"

pub data Label {
  number: Number,
  part: Name? = none,  // What the illustrator means by the number, if they say.
  box: Area,
  letter_height: Length,
  is_sideways: Bool = false,
  pointers: List<Line> = [],    // Each runs from the label to the part, or the other way.
  is_underlined: Bool = false,  // It names the surface that it's on, so it needs no pointer line.
} where has_room_for(box, letter_height, is_sideways), "has letters larger than its box"

// Marks where a section view is taken, with a name such as A-A or III-III.
pub data SectionLine { name: Number, points: Line }

// Names a section line, and the figure that it's drawn on.
pub data Cut { figure: Number, line: Number }

pub Cut is Json

pub Cut is Shown {
  fn text(self) -> Text { "section line {@line} of figure {@figure}" }
}

pub data Figure {
  number: Number,
  box: Area,  // Around the artwork. The labels and the caption may be outside it.
  caption: Lettering? = none,
  labels: List<Label> = [],
  section_lines: List<SectionLine> = [],
  section_of: Cut? = none,  // Where it's taken, if it's a section view.
}

pub data Sheet {
  paper: Paper,
  figures: List<Figure>,
  texts: List<Lettering> = [],  // Any other lettering, such as the sheet's number or a legend.
}

pub data Part { number: Number, name: Name }

// With a description, `parts` is only for what its text can't mention, so that it can't go stale.
pub data DrawingSet { parts: List<Part>, sheets: List<Sheet>, description: Description? = none }
  where not sheets.is_empty(), "needs at least one sheet",
    description is none or parts.all(part => not has_number_form(part.number)),
    "can't list a part whose number is read from the text"

pub DrawingSet is Json { skip description }

internal fn DrawingSet.mentions(self) -> [Mention] {
  if @description is some(text) { text.mentions } else { [] }
}

// What the file holds when the description's text is given too.
data SetBesideText is Json {
  parts: List<Part> = [],
  not_references: List<Name> = [],
  sheets: List<Sheet>,
} where not sheets.is_empty(), "needs at least one sheet"

// Unknown fields are refused, since what's under a misspelled one would go unchecked.
pub fn DrawingSet.from_json(source: [u8], description: Str? = none) -> DrawingSet fails json.Error {
  text = description else return json.decode_strict<DrawingSet>(source)
  SetBesideText { parts, not_references, sheets } = json.decode_strict<SetBesideText>(source)
  if parts.find_where(part => has_number_form(part.number)) is some(at) {
    reason: LogLine = "number {parts[at].number} is read from the text, so it can't be listed"
    fail json.Error { path: "parts[{at}]", reason }.with_logged_path("parts[{at}]")
  }

  DrawingSet { parts, sheets, description: Description(text, not_references) }
}

// Says which thing on a sheet a finding is about.
pub type Subject =
  | artwork(figure: Number)
  | caption(figure: Number)
  | label(figure: Number, number: Number)
  | pointer(figure: Number, number: Number)
  | section_line(Cut)
  | text(Name)

pub Subject is Shown {
  fn text(self) -> Text {
    match self {
      :artwork(figure) => "figure {figure}"
      :caption(figure) => "the caption of figure {figure}"
      :label(figure, number) => "label {number} in figure {figure}"
      :pointer(figure, number) => "the pointer line of {number} in figure {figure}"
      :section_line(cut) => "{cut}"
      :text(words) => "the text \"{words}\""
    }
  }
}

// Anything that's inked on a sheet. Only lettering has a letter height.
pub data Mark { subject: Subject, box: Rect, letter_height: Length? = none }

fn Lettering.mark(self, take subject: Subject) -> Mark {
  Mark { subject, box: @box, letter_height: @letter_height }
}

fn SectionLine.mark(self, figure: Number) -> Mark {
  Mark { subject: :section_line(Cut { figure, line: @name }), box: line_bounds(@points) }
}

fn Label.marks(self, figure: Number) -> List<Mark> {
  claim lettered_boxes(result) == [@box]
  claim every area: Rect {
    every placement: Placement {
      all_within(result, area, placement) == @is_within(area, placement)
    }
  }

  claim every height: Length {
    every scale: Scale {
      all_as_high(result, height, scale) == @has_letters_of(height, scale)
    }
  }

  own = Mark { subject: :label(figure, @number), box: @box, letter_height: @letter_height }
  [own] + @pointers.map(line => Mark { subject: :pointer(figure, @number), box: line_bounds(line) })
}

fn Figure.marks(self) -> List<Mark> {
  claim cover_area(result)
  claim lettered_boxes(result) == @lettering_boxes()
  claim every area: Rect {
    every placement: Placement {
      all_within(result, area, placement) == @is_within(area, placement)
    }
  }

  claim every height: Length {
    every scale: Scale {
      all_as_high(result, height, scale) == @has_letters_of(height, scale)
    }
  }

  var marks: List<Mark> = [Mark { subject: :artwork(@number), box: @box }]
  if @caption is some(caption) { marks.push(caption.mark(:caption(@number))) }
  of_labels = @labels.flat_map(label => label.marks(@number))
  prove every height: Length {
    every scale: Scale {
      all_as_high(of_labels, height, scale)
        == @labels.all(label => label.has_letters_of(height, scale))
    }
  }

  prove every area: Rect {
    every placement: Placement {
      all_within(of_labels, area, placement)
        == @labels.all(label => label.is_within(area, placement))
    }
  }

  of_lines = @section_lines.map(line => line.mark(@number))

  // The lettering of each part, without which the proof only passes on some runs.
  prove lettered_boxes(of_labels) == @labels.map(label => label.box)
  prove lettered_boxes(of_lines) == []
  marks + of_labels + of_lines
}

internal fn Sheet.marks(self) -> List<Mark> {
  claim @is_measured_by(result)
  claim @figures.is_empty() or cover_area(result)
  claim lettered_boxes(result) == @lettering_boxes()

  of_figures = @figures.flat_map(figure => figure.marks())
  proof boxes_by_parts(@figures, figure => figure.marks(), figure => figure.lettering_boxes())
  prove every height: Length {
    every scale: Scale {
      all_as_high(of_figures, height, scale)
        == @figures.all(figure => figure.has_letters_of(height, scale))
    }
  }

  prove every area: Rect {
    every placement: Placement {
      all_within(of_figures, area, placement)
        == @figures.all(figure => figure.is_within(area, placement))
    }
  }

  of_figures + @texts.map(text => text.mark(:text(text.text)))
}

// No ink and no lettering is left out, and no mark reaches further or has smaller letters.
internal spec fn Sheet.is_measured_by(self, marks: [Mark]) -> Bool {
  (every area: Rect {
    every placement: Placement {
      all_within(marks, area, placement) == @is_within(area, placement)
    }
  })
    and (every height: Length {
      every scale: Scale {
        all_as_high(marks, height, scale) == @has_letters_of(height, scale)
      }
    })
}

pub spec fn cover_area(marks: [Mark]) -> Bool {
  any mark in marks { mark.box.has_area() }
}

pub spec fn all_within(marks: [Mark], area: Rect, placement: Placement) -> Bool {
  every mark in marks { mark.box.is_within(area, placement) }
}

pub spec fn all_as_high(marks: [Mark], minimum: Length, scale: Scale) -> Bool {
  every mark in marks {
    if mark.letter_height is some(height) { is_as_high(height, minimum, scale) }
  }
}

spec fn is_as_high(height: Length, minimum: Length, scale: Scale) -> Bool {
  height.units * scale >= minimum.units * 10_000
}

// The same two rules, in terms of what the illustrator supplied.
internal spec fn Sheet.fits(self, area: Rect, minimum: Length, placement: Placement) -> Bool {
  @is_within(area, placement) and @has_letters_of(minimum, placement.scale)
}

internal spec fn Sheet.is_within(self, area: Rect, placement: Placement) -> Bool {
  @figures.all(figure => figure.is_within(area, placement))
    and @texts.all(text => text.box.is_within(area, placement))
}

spec fn Figure.is_within(self, area: Rect, placement: Placement) -> Bool {
  @box.is_within(area, placement)
    and (if @caption is some(caption) { caption.box.is_within(area, placement) } else { true })
    and @labels.all(label => label.is_within(area, placement))
    and @section_lines.all(line => line_is_within(line.points, area, placement))
}

spec fn Label.is_within(self, area: Rect, placement: Placement) -> Bool {
  @box.is_within(area, placement) and @pointers.all(line => line_is_within(line, area, placement))
}

internal spec fn Sheet.has_letters_of(self, minimum: Length, scale: Scale) -> Bool {
  @figures.all(figure => figure.has_letters_of(minimum, scale))
    and @texts.all(text => is_as_high(text.letter_height, minimum, scale))
}

spec fn Figure.has_letters_of(self, minimum: Length, scale: Scale) -> Bool {
  (if @caption is some(caption) { is_as_high(caption.letter_height, minimum, scale) } else { true })
    and @labels.all(label => label.has_letters_of(minimum, scale))
}

spec fn Label.has_letters_of(self, minimum: Length, scale: Scale) -> Bool {
  is_as_high(@letter_height, minimum, scale)
}

// The box of each caption, label and other text.
pub spec fn Sheet.lettering_boxes(self) -> [Rect] {
  @figures.flat_map(figure => figure.lettering_boxes()) + @texts.map(text => text.box)
}

spec fn Figure.lettering_boxes(self) -> [Rect] {
  of_labels = @labels.map(label => label.box)
  if @caption is some(caption) { [caption.box] + of_labels } else { of_labels }
}

pub spec fn lettered_boxes(marks: [Mark]) -> [Rect] {
  marks.filter(mark => mark.letter_height is not none).map(mark => mark.box)
}

proof fn boxes_by_parts<T: Exact>(
  items: [T],
  marks_of: fn(T) -> List<Mark>,
  boxes_of: fn(T) -> List<Rect>,
) {
  require every item in items { lettered_boxes(marks_of(item)) == boxes_of(item) }
  claim lettered_boxes(items.flat_map(marks_of)) == items.flat_map(boxes_of)

  if items.size > 0 { boxes_by_parts(items[..items.size - 1], marks_of, boxes_of) }
}
