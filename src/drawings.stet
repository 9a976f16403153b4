// What the illustrator supplies: the sheets, and the parts that the description names.
import json { Json }
import unicode
import ./geometry { Length, Line, Rect, line_bounds }

pub type Name = Text where not unicode.trim(it).is_empty(), "can't be blank"

// The number of a part or a figure, such as 12, 12a or 3B. Numbers are compared exactly, so a stray
// space would make two that look alike differ.
pub type Number = Name where unicode.trim(it).size == it.size, "can't begin or end with a space"

pub type Area = Rect where it.left < it.right and it.top < it.bottom, "needs a width and a height"

pub data Paper { width: Length, height: Length }

// The letters may stand upright or sideways in their box. A height that fits neither way is most
// likely in points, and would let small lettering pass.
pub data Lettering { text: Name, box: Area, letter_height: Length }
  where letter_height <= max(box.width(), box.height()), "has letters larger than its box"

pub data Label {
  number: Number,
  part: Name? = none,  // What the illustrator means by the number, if they say.
  box: Area,
  letter_height: Length,
  pointers: List<Line> = [],    // Each runs from the label to the part.
  is_underlined: Bool = false,  // It names the surface that it's on, so it needs no pointer line.
} where letter_height <= max(box.width(), box.height()), "has letters larger than its box"

// Marks where a section view is taken, with a name such as A-A or III-III.
pub data SectionLine { name: Number, points: Line }

// Names a section line, and the figure that it's drawn on.
pub data Cut { figure: Number, line: Number }

pub Cut is Json

pub Cut is Shown {
  fn text(self) -> Text { "section line {@line} of figure {@figure}" }
}

pub data Figure {
  number: Number,
  box: Area,  // Around the artwork. The labels and the caption may be outside it.
  caption: Lettering? = none,
  labels: List<Label> = [],
  section_lines: List<SectionLine> = [],
  section_of: Cut? = none,  // Where it's taken, if it's a section view.
}

pub data Sheet {
  paper: Paper,
  figures: List<Figure>,
  texts: List<Lettering> = [],  // Any other lettering, such as the sheet's number or a legend.
}

pub data Part { number: Number, name: Name }

pub data DrawingSet { parts: List<Part>, sheets: List<Sheet> }
  where not sheets.is_empty(), "needs at least one sheet"

pub DrawingSet is Json

// Unknown fields are refused, since what's under a misspelled one would go unchecked.
pub fn DrawingSet.from_json(source: [u8]) -> DrawingSet { json.decode_strict<DrawingSet>(source) }

// Says which thing on a sheet a finding is about.
pub type Subject =
  | artwork(figure: Number)
  | caption(figure: Number)
  | label(figure: Number, number: Number)
  | pointer(figure: Number, number: Number)
  | section_line(Cut)
  | text(Name)

pub Subject is Shown {
  fn text(self) -> Text {
    match self {
      :artwork(figure) => "figure {figure}"
      :caption(figure) => "the caption of figure {figure}"
      :label(figure, number) => "label {number} in figure {figure}"
      :pointer(figure, number) => "the pointer line of {number} in figure {figure}"
      :section_line(cut) => "{cut}"
      :text(words) => "the text \"{words}\""
    }
  }
}

// Anything that's inked on a sheet. Only lettering has a letter height.
pub data Mark { subject: Subject, box: Rect, letter_height: Length? = none }

fn Lettering.mark(self, take subject: Subject) -> Mark {
  Mark { subject, box: @box, letter_height: @letter_height }
}

fn SectionLine.mark(self, figure: Number) -> Mark {
  Mark { subject: :section_line(Cut { figure, line: @name }), box: line_bounds(@points) }
}

fn Label.marks(self, figure: Number) -> List<Mark> {
  claim every area: Rect { all_within(result, area) == @is_within(area) }

  claim every height: Length { all_as_high(result, height) == @has_letters_of(height) }

  own = Mark { subject: :label(figure, @number), box: @box, letter_height: @letter_height }
  [own] + @pointers.map(line => Mark { subject: :pointer(figure, @number), box: line_bounds(line) })
}

fn Figure.marks(self) -> List<Mark> {
  claim every area: Rect { all_within(result, area) == @is_within(area) }

  claim every height: Length { all_as_high(result, height) == @has_letters_of(height) }

  var marks: List<Mark> = [Mark { subject: :artwork(@number), box: @box }]
  if @caption is some(caption) { marks.push(caption.mark(:caption(@number))) }
  marks
    + @labels.flat_map(label => label.marks(@number))
    + @section_lines.map(line => line.mark(@number))
}

pub fn Sheet.marks(self) -> List<Mark> {
  // No ink and no lettering is left out, and no mark reaches further or has smaller letters.
  claim every area: Rect { all_within(result, area) == @is_within(area) }

  claim every height: Length { all_as_high(result, height) == @has_letters_of(height) }

  @figures.flat_map(figure => figure.marks()) + @texts.map(text => text.mark(:text(text.text)))
}

pub spec fn all_within(marks: [Mark], area: Rect) -> Bool {
  every mark in marks { area.contains(mark.box) }
}

pub spec fn all_as_high(marks: [Mark], minimum: Length) -> Bool {
  every mark in marks {
    if mark.letter_height is some(height) { height >= minimum }
  }
}

// The same two rules, in terms of what the illustrator supplied.
pub spec fn Sheet.is_within(self, area: Rect) -> Bool {
  @figures.all(figure => figure.is_within(area)) and @texts.all(text => area.contains(text.box))
}

spec fn Figure.is_within(self, area: Rect) -> Bool {
  area.contains(@box)
    and (if @caption is some(caption) { area.contains(caption.box) } else { true })
    and @labels.all(label => label.is_within(area))
    and @section_lines.all(line => line.points.all(point => area.contains(point.box())))
}

spec fn Label.is_within(self, area: Rect) -> Bool {
  area.contains(@box) and @pointers.all(line => line.all(point => area.contains(point.box())))
}

pub spec fn Sheet.has_letters_of(self, minimum: Length) -> Bool {
  @figures.all(figure => figure.has_letters_of(minimum))
    and @texts.all(text => text.letter_height >= minimum)
}

spec fn Figure.has_letters_of(self, minimum: Length) -> Bool {
  (if @caption is some(caption) { caption.letter_height >= minimum } else { true })
    and @labels.all(label => label.has_letters_of(minimum))
}

spec fn Label.has_letters_of(self, minimum: Length) -> Bool { @letter_height >= minimum }
