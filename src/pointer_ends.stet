// Checks that each label on a sheet has a pointer line, and that each line runs from its label to
// its figure.
import ./box_index { BoxIndex }
import ./drawings { Figure, Label, Sheet }
import ./findings { Finding, none_depends_on_scale }
import ./geometry { Line, Mm, Point, Rect }

pub spec fn has_bare_label(sheet: Sheet) -> Bool {
  any figure in sheet.figures {
    any label in figure.labels { label.pointers.size == 0 and not label.is_underlined }
  }
}

// Whether each pointer line runs from its label to its figure, whichever way round it's listed.
pub spec fn lines_link_labels(sheet: Sheet) -> Bool {
  every figure in sheet.figures {
    every label in figure.labels {
      every line in label.pointers { links(line, label, figure, sheet) }
    }
  }
}

spec fn links(line: Line, label: Label, figure: Figure, sheet: Sheet) -> Bool {
  (first, last) = (line[0], line[line.size - 1])
  runs_between(first, last, label, figure, sheet) or runs_between(last, first, label, figure, sheet)
}

spec fn runs_between(start: Point, end: Point, label: Label, figure: Figure, sheet: Sheet) -> Bool {
  label.box.reaches(start, label.letter_height * 2)
    and not has_nearer_label(sheet, start, label.box)
    and figure.box.reaches(end, label.letter_height * 2)
    and not label.box.contains(end.box())
}

spec fn has_nearer_label(sheet: Sheet, point: Point, own: Rect) -> Bool {
  any figure in sheet.figures {
    any label in figure.labels { label.box.distance_to(point) < own.distance_to(point) }
  }
}

pub fn missing_pointers(sheet: Sheet) -> List<Finding> {
  claim result.is_empty() == not has_bare_label(sheet)

  sheet.figures.flat_map(figure => {
    bare = figure.labels.filter(label => label.pointers.is_empty() and not label.is_underlined)
    bare.map(label => Finding.no_pointer(figure.number, label.number))
  })
}

pub fn stray_pointers(sheet: Sheet) -> List<Finding> {
  claim none_depends_on_scale(result)
  claim result.is_empty() == lines_link_labels(sheet)

  labels = BoxIndex(sheet.figures.flat_map(figure => figure.labels.map(label => label.box)))
  prove are_labels_of(labels, sheet)
  sheet.figures.flat_map(
    figure => figure.labels.flat_map(label => strays_of(label, figure, labels))
  )
}

spec fn are_labels_of(labels: BoxIndex, sheet: Sheet) -> Bool {
  every box: Rect {
    labels.has(box) == any figure in sheet.figures { figure.labels.any(label => label.box == box) }
  }
}

fn strays_of(label: Label, figure: Figure, labels: BoxIndex) -> List<Finding> {
  claim none_depends_on_scale(result)
  claim every sheet: Sheet {
    if are_labels_of(labels, sheet) {
      result.is_empty() == every line in label.pointers { links(line, label, figure, sheet) }
    }
  }

  label.pointers.filter_map(line => check_ends(line, label, figure, labels))
}

fn check_ends(line: Line, label: Label, figure: Figure, labels: BoxIndex) -> Finding? {
  claim every sheet: Sheet {
    if are_labels_of(labels, sheet) { (result is none) == links(line, label, figure, sheet) }
  }

  (first, last) = (line[0], line[line.size - 1])
  (starts_first, starts_last) =
    (is_at_label(first, label, labels), is_at_label(last, label, labels))
  if not starts_first and not starts_last {
    return :pointer_off_label(:pointer(figure.number, label.number))
  }

  arrives = (starts_first and is_at_figure(last, label, figure))
    or (starts_last and is_at_figure(first, label, figure))
  if arrives { none } else { :pointer_off_figure(:pointer(figure.number, label.number)) }
}

fn is_at_label(end: Point, label: Label, labels: BoxIndex) -> Bool {
  distance = label.box.distance_to(end)
  distance <= allowed_gap(label) and not labels.has_nearer(end, distance)
}

fn is_at_figure(end: Point, label: Label, figure: Figure) -> Bool {
  figure.box.distance_to(end) <= allowed_gap(label) and not label.box.contains(end.box())
}

// It grows with the label's letters, so that a stray line is the same fault at any scale.
fn allowed_gap(label: Label) -> Mm { label.letter_height * 2 }
