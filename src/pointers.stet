// Checks that each label on a sheet has a pointer line, that no two of those cross, and that
// nothing obscures the lettering.
import ./drawings { Sheet, Subject }
import ./findings { Finding }
import ./geometry { Rect, Segment, line_bounds, segments }
import ./office { Office }

pub fn check_pointers(office: Office, sheet: Sheet) -> List<Finding> {
  var findings = missing_pointers(sheet)
  pointers = all_pointers(sheet)
  if not office.allows_crossing_pointers { findings += crossings(pointers) }
  if not office.allows_obscured_lettering { findings += obscured_lettering(sheet, pointers) }
  findings
}

fn missing_pointers(sheet: Sheet) -> List<Finding> {
  sheet.figures.flat_map(figure => {
    bare = figure.labels.filter(label => label.pointers.is_empty() and not label.is_underlined)
    bare.map(label => Finding.no_pointer(figure.number, label.number))
  })
}

// `label` is the position of its figure and its label, since a number may be drawn twice.
type Pointer {
  subject: Subject,
  label: (Int, Int),
  label_box: Rect,
  segments: List<Segment>,
  box: Rect,
}

fn all_pointers(sheet: Sheet) -> List<Pointer> {
  var pointers = List<Pointer>()
  for figure_at, figure in sheet.figures {
    for label_at, label in figure.labels {
      for line in label.pointers {
        pointers.push(Pointer {
          subject: :pointer(figure.number, label.number),
          label: (figure_at, label_at),
          label_box: label.box,
          segments: segments(line),
          box: line_bounds(line),
        })
      }
    }
  }

  pointers
}

fn crossings(pointers: [Pointer]) -> List<Finding> {
  var findings = List<Finding>()
  for at, first in pointers {
    for second in pointers[at + 1..] {
      if first.crosses(second) {
        findings.push(:crossing_pointers(first.subject, second.subject))
      }
    }
  }

  findings
}

fn Pointer.crosses(self, other: Pointer) -> Bool {
  @box.touches(other.box) and segments_cross(@segments, other.segments, @label == other.label)
}

// Two lines of one label may set out together and then fork. Two of their segments are joined, and
// meant to meet, if the lines haven't parted on the way to them.
fn segments_cross(first: [Segment], second: [Segment], may_fork: Bool) -> Bool {
  if not may_fork {
    return first.any(one => second.any(other => one.meets(other)))
  }

  // For each of the second line's segments, whether it's joined to the latest of the first's.
  var is_joined = List.filled(second.size, false)
  for at, one in first {
    for other_at, other in second {
      is_joined[other_at] = (at == 0 and other_at == 0 and one.from == other.from)
        or (is_joined[other_at] and other.meets(one.start()))
        or (other_at > 0 and is_joined[other_at - 1] and one.meets(other.start()))
      if not is_joined[other_at] and one.meets(other) { return true }
    }
  }

  false
}

fn obscured_lettering(sheet: Sheet, pointers: [Pointer]) -> List<Finding> {
  lettering = sheet.marks().filter(mark => mark.letter_height is not none)
  var findings = List<Finding>()
  for at, mark in lettering {
    for other in lettering[at + 1..] {
      if mark.box.overlaps(other.box) {
        findings.push(:overlapping_lettering(mark.subject, other.subject))
      }
    }

    for pointer in pointers {
      if pointer.runs_through(mark.box) {
        findings.push(:pointer_through_lettering(pointer.subject, mark.subject))
      }
    }
  }

  findings
}

// A line may begin inside its own label's box, which often has some padding.
fn Pointer.runs_through(self, box: Rect) -> Bool {
  @box.overlaps(box) and box != @label_box and @segments.any(segment => segment.enters(box))
}
