// Checks that each label on a sheet has a pointer line, that no two of those cross, and that
// nothing obscures the lettering.
import ./drawings { Sheet, Subject }
import ./findings { Finding }
import ./geometry { Rect, Segment, line_bounds, segments }
import ./office { Office }

pub fn check_pointers(office: Office, sheet: Sheet) -> List<Finding> {
  var findings = missing_pointers(sheet)
  pointers = all_pointers(sheet)
  if not office.allows_crossing_pointers { findings += crossings(pointers) }
  if not office.allows_obscured_lettering { findings += obscured_lettering(sheet, pointers) }
  findings
}

fn missing_pointers(sheet: Sheet) -> List<Finding> {
  sheet.figures.flat_map(figure => {
    bare = figure.labels.filter(label => label.pointers.is_empty() and not label.is_underlined)
    bare.map(label => Finding.no_pointer(figure.number, label.number))
  })
}

// `label` is the position of its figure and its label, since a number may be drawn twice.
type Pointer {
  subject: Subject,
  label: (Int, Int),
  label_box: Rect,
  segments: List<Segment>,
  box: Rect,
}

fn all_pointers(sheet: Sheet) -> List<Pointer> {
  var pointers = List<Pointer>()
  for figure_at, figure in sheet.figures {
    for label_at, label in figure.labels {
      for line in label.pointers {
        pointers.push(Pointer {
          subject: :pointer(figure.number, label.number),
          label: (figure_at, label_at),
          label_box: label.box,
          segments: segments(line),
          box: line_bounds(line),
        })
      }
    }
  }

  pointers
}

fn crossings(pointers: [Pointer]) -> List<Finding> {
  var findings = List<Finding>()
  for at, first in pointers {
    for second in pointers[at + 1..] {
      if first.crosses(second) {
        findings.push(:crossing_pointers(first.subject, second.subject))
      }
    }
  }

  findings
}

fn Pointer.crosses(self, other: Pointer) -> Bool {
  if not @box.touches(other.box) { return false }
  joined = @joined_segments(other)
  for at, segment in @segments {
    apart = if at < joined { other.segments[joined..] } else { other.segments[..] }
    if apart.any(each => segment.meets(each)) { return true }
  }

  false
}

// Two lines of one label may set out together and then fork. This counts the segments up to and
// including the fork, which are meant to meet.
fn Pointer.joined_segments(self, other: Pointer) -> Int {
  if @label != other.label { return 0 }
  most = min(@segments.size, other.segments.size)
  var count = 0
  while count < most and @segments[count].from == other.segments[count].from { count += 1 }
  count
}

fn obscured_lettering(sheet: Sheet, pointers: [Pointer]) -> List<Finding> {
  lettering = sheet.marks().filter(mark => mark.letter_height is not none)
  var findings = List<Finding>()
  for at, mark in lettering {
    for other in lettering[at + 1..] {
      if mark.box.overlaps(other.box) {
        findings.push(:overlapping_lettering(mark.subject, other.subject))
      }
    }

    for pointer in pointers {
      if pointer.runs_through(mark.box) {
        findings.push(:pointer_through_lettering(pointer.subject, mark.subject))
      }
    }
  }

  findings
}

// A line may begin inside its own label's box, which often has some padding.
fn Pointer.runs_through(self, box: Rect) -> Bool {
  @box.overlaps(box) and box != @label_box and @segments.any(segment => segment.enters(box))
}
