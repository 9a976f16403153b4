// Lists all that's inked on a sheet as marks, which the checks of layout and lettering measure,
// and proves that none is left out. It's a part because it adds methods to the input's types.
part of drawings

// Says which thing on a sheet a finding is about.
pub type Subject =
  | artwork(figure: Number)
  | caption(figure: Number)
  | label(figure: Number, number: Number)
  | pointer(figure: Number, number: Number)
  | section_line(Cut)
  | text(Name)

pub Subject is Shown {
  fn text(self) -> Text {
    match self {
      :artwork(figure) => "figure {figure}"
      :caption(figure) => "the caption of figure {figure}"
      :label(figure, number) => "label {number} in figure {figure}"
      :pointer(figure, number) => "the pointer line of {number} in figure {figure}"
      :section_line(cut) => "{cut}"
      :text(words) => "the text \"{words}\""
    }
  }
}

// Anything that's inked on a sheet. Only lettering has a letter height.
pub data Mark { subject: Subject, box: Rect, letter_height: Length? = none }

fn Lettering.mark(self, take subject: Subject) -> Mark {
  Mark { subject, box: @box, letter_height: @letter_height }
}

fn SectionLine.mark(self, figure: Number) -> Mark {
  Mark { subject: :section_line(Cut { figure, line: @name }), box: line_bounds(@points) }
}

fn Label.marks(self, figure: Number) -> List<Mark> {
  claim lettered_boxes(result) == [@box]
  claim every area: Rect {
    every placement: Placement {
      all_within(result, area, placement) == @is_within(area, placement)
    }
  }

  claim every height: Length {
    every scale: Scale {
      all_as_high(result, height, scale) == @has_letters_of(height, scale)
    }
  }

  own = Mark { subject: :label(figure, @number), box: @box, letter_height: @letter_height }
  [own] + @pointers.map(line => Mark { subject: :pointer(figure, @number), box: line_bounds(line) })
}

fn Figure.marks(self) -> List<Mark> {
  claim cover_area(result)
  claim lettered_boxes(result) == @lettering_boxes()
  claim every area: Rect {
    every placement: Placement {
      all_within(result, area, placement) == @is_within(area, placement)
    }
  }

  claim every height: Length {
    every scale: Scale {
      all_as_high(result, height, scale) == @has_letters_of(height, scale)
    }
  }

  var marks: List<Mark> = [Mark { subject: :artwork(@number), box: @box }]
  if @caption is some(caption) { marks.push(caption.mark(:caption(@number))) }
  of_labels = @labels.flat_map(label => label.marks(@number))
  prove every height: Length {
    every scale: Scale {
      all_as_high(of_labels, height, scale)
        == @labels.all(label => label.has_letters_of(height, scale))
    }
  }

  prove every area: Rect {
    every placement: Placement {
      all_within(of_labels, area, placement)
        == @labels.all(label => label.is_within(area, placement))
    }
  }

  of_lines = @section_lines.map(line => line.mark(@number))

  // The lettering of each part, without which the proof only passes on some runs.
  prove lettered_boxes(of_labels) == @labels.map(label => label.box)
  prove lettered_boxes(of_lines) == []
  marks + of_labels + of_lines
}

internal fn Sheet.marks(self) -> List<Mark> {
  claim @is_measured_by(result)
  claim @figures.is_empty() or cover_area(result)
  claim lettered_boxes(result) == @lettering_boxes()

  of_figures = @figures.flat_map(figure => figure.marks())
  proof boxes_by_parts(@figures, figure => figure.marks(), figure => figure.lettering_boxes())
  prove every height: Length {
    every scale: Scale {
      all_as_high(of_figures, height, scale)
        == @figures.all(figure => figure.has_letters_of(height, scale))
    }
  }

  prove every area: Rect {
    every placement: Placement {
      all_within(of_figures, area, placement)
        == @figures.all(figure => figure.is_within(area, placement))
    }
  }

  of_figures + @texts.map(text => text.mark(:text(text.text)))
}

// No ink and no lettering is left out, and no mark reaches further or has smaller letters.
internal spec fn Sheet.is_measured_by(self, marks: [Mark]) -> Bool {
  (every area: Rect {
    every placement: Placement {
      all_within(marks, area, placement) == @is_within(area, placement)
    }
  })
    and (every height: Length {
      every scale: Scale {
        all_as_high(marks, height, scale) == @has_letters_of(height, scale)
      }
    })
}

pub spec fn cover_area(marks: [Mark]) -> Bool {
  any mark in marks { mark.box.has_area() }
}

pub spec fn all_within(marks: [Mark], area: Rect, placement: Placement) -> Bool {
  every mark in marks { mark.box.is_within(area, placement) }
}

pub spec fn all_as_high(marks: [Mark], minimum: Length, scale: Scale) -> Bool {
  every mark in marks {
    if mark.letter_height is some(height) { is_as_high(height, minimum, scale) }
  }
}

spec fn is_as_high(height: Length, minimum: Length, scale: Scale) -> Bool {
  height.units * scale >= minimum.units * 10_000
}

// The same two rules, in terms of what the illustrator supplied.
internal spec fn Sheet.fits(self, area: Rect, minimum: Length, placement: Placement) -> Bool {
  @is_within(area, placement) and @has_letters_of(minimum, placement.scale)
}

internal spec fn Sheet.is_within(self, area: Rect, placement: Placement) -> Bool {
  @figures.all(figure => figure.is_within(area, placement))
    and @texts.all(text => text.box.is_within(area, placement))
}

spec fn Figure.is_within(self, area: Rect, placement: Placement) -> Bool {
  @box.is_within(area, placement)
    and (if @caption is some(caption) { caption.box.is_within(area, placement) } else { true })
    and @labels.all(label => label.is_within(area, placement))
    and @section_lines.all(line => line_is_within(line.points, area, placement))
}

spec fn Label.is_within(self, area: Rect, placement: Placement) -> Bool {
  @box.is_within(area, placement) and @pointers.all(line => line_is_within(line, area, placement))
}

internal spec fn Sheet.has_letters_of(self, minimum: Length, scale: Scale) -> Bool {
  @figures.all(figure => figure.has_letters_of(minimum, scale))
    and @texts.all(text => is_as_high(text.letter_height, minimum, scale))
}

spec fn Figure.has_letters_of(self, minimum: Length, scale: Scale) -> Bool {
  (if @caption is some(caption) { is_as_high(caption.letter_height, minimum, scale) } else { true })
    and @labels.all(label => label.has_letters_of(minimum, scale))
}

spec fn Label.has_letters_of(self, minimum: Length, scale: Scale) -> Bool {
  is_as_high(@letter_height, minimum, scale)
}

// The box of each caption, label and other text.
pub spec fn Sheet.lettering_boxes(self) -> [Rect] {
  @figures.flat_map(figure => figure.lettering_boxes()) + @texts.map(text => text.box)
}

spec fn Figure.lettering_boxes(self) -> [Rect] {
  of_labels = @labels.map(label => label.box)
  if @caption is some(caption) { [caption.box] + of_labels } else { of_labels }
}

pub spec fn lettered_boxes(marks: [Mark]) -> [Rect] {
  marks.filter(mark => mark.letter_height is not none).map(mark => mark.box)
}

proof fn boxes_by_parts<T: Exact>(
  items: [T],
  marks_of: fn(T) -> List<Mark>,
  boxes_of: fn(T) -> List<Rect>,
) {
  require every item in items { lettered_boxes(marks_of(item)) == boxes_of(item) }
  claim lettered_boxes(items.flat_map(marks_of)) == items.flat_map(boxes_of)

  if items.size > 0 { boxes_by_parts(items[..items.size - 1], marks_of, boxes_of) }
}
