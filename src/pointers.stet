// Checks that each label on a sheet has a pointer line to its figure, that no two of those cross,
// and that nothing obscures the lettering.
part proofs/pointers

import ./drawings { Label, Sheet, Subject }
import ./findings { Finding, none_depends_on_scale }
import ./geometry { Line, Rect, Segment, line_bounds, pieces, segments }
import ./office { Office }
import ./pointer_ends { has_bare_label, lines_link_labels, missing_pointers, stray_pointers }

// Where a pointer line is listed on its sheet. Numbers wouldn't do, since one may be drawn twice.
data Listing { figure: Size, label: Size, line: Size }

spec fn Listing.is_on(self, sheet: Sheet) -> Bool {
  @figure < sheet.figures.size
    and @label < sheet.figures[@figure].labels.size
    and @line < sheet.figures[@figure].labels[@label].pointers.size
}

spec fn Listing.label_on(self, sheet: Sheet) -> Label {
  require @is_on(sheet)

  sheet.figures[@figure].labels[@label]
}

spec fn Listing.line_on(self, sheet: Sheet) -> Line {
  require @is_on(sheet)

  @label_on(sheet).pointers[@line]
}

spec fn share_label(a: Listing, b: Listing) -> Bool { a.figure == b.figure and a.label == b.label }

pub spec fn has_crossing(sheet: Sheet) -> Bool {
  any a: Listing {
    any b: Listing { cross_on(sheet, a, b) }
  }
}

spec fn cross_on(sheet: Sheet, a: Listing, b: Listing) -> Bool {
  a != b
    and a.is_on(sheet)
    and b.is_on(sheet)
    and lines_cross(pieces(a.line_on(sheet)), pieces(b.line_on(sheet)), share_label(a, b))
}

// Two lines cross if they share any point, except where those that may fork are still together.
spec fn lines_cross(a: [Segment], b: [Segment], may_fork: Bool) -> Bool {
  any i, one in a {
    any j, other in b {
      one.shares_point_with(other) and not (may_fork and are_together(a, b, i, j))
    }
  }
}

// Whether one path leads from the start of both lines to a[i] and b[j], without leaving either.
spec fn are_together(a: [Segment], b: [Segment], i: Int, j: Int) -> Bool {
  decreases max(i + j + 1, 0)

  if not (0 <= i < a.size and 0 <= j < b.size) { return false }
  if i == 0 and j == 0 { return a[0].from == b[0].from }
  (b[j].shares_point_with(a[i].start()) and are_together(a, b, i - 1, j))
    or (a[i].shares_point_with(b[j].start()) and are_together(a, b, i, j - 1))
}

spec fn has_obscured_lettering(sheet: Sheet) -> Bool {
  boxes = sheet.lettering_boxes()
  any at, box in boxes { overlaps_later(boxes, at) or is_run_through(sheet, box) }
}

spec fn overlaps_later(boxes: [Rect], at: Int) -> Bool {
  require 0 <= at < boxes.size

  any later in at + 1..boxes.size { boxes[at].overlaps(boxes[later]) }
}

spec fn is_run_through(sheet: Sheet, box: Rect) -> Bool {
  any listing: Listing {
    listing.is_on(sheet)
      and listing.label_on(sheet).box != box
      and line_enters(pieces(listing.line_on(sheet)), box)
  }
}

spec fn line_enters(line: [Segment], box: Rect) -> Bool {
  any piece in line { piece.enters(box) }
}

pub spec fn is_clearly_labeled(office: Office, sheet: Sheet) -> Bool {
  not has_bare_label(sheet)
    and lines_link_labels(sheet)
    and (office.allows_crossing_pointers or not has_crossing(sheet))
    and (office.allows_obscured_lettering or not has_obscured_lettering(sheet))
}

pub fn check_pointers(office: Office, sheet: Sheet) -> List<Finding> {
  claim none_depends_on_scale(result)
  claim result.is_empty() == is_clearly_labeled(office, sheet)

  var findings = missing_pointers(sheet) + stray_pointers(sheet)
  pointers = all_pointers(sheet)
  proof pairs_cover_sheet(pointers, sheet)
  if not office.allows_crossing_pointers { findings += crossings(pointers) }
  if not office.allows_obscured_lettering { findings += obscured_lettering(sheet, pointers) }
  findings
}

// Every pair of these is compared, so one more stored field slows a crowded sheet noticeably.
type Pointer {
  subject: Subject,
  label: (Int, Int),
  listing: ProofOnly<Listing>,
  label_box: Rect,
  segments: List<Segment>,
  box: Rect,
}
  claim @label == (@listing.figure, @listing.label)
  claim every segment in @segments { @box.holds(segment) }

fn all_pointers(sheet: Sheet) -> List<Pointer> {
  claim are_all_listed(result, sheet)

  var pointers = List<Pointer>()
  for figure_at, figure in sheet.figures {
    for label_at, label in figure.labels {
      for line_at, line in label.pointers {
        spec here = Listing { figure: figure_at, label: label_at, line: line_at }

        invariant are_listed_before(pointers, sheet, here)

        pointers.push(Pointer {
          subject: :pointer(figure.number, label.number),
          label: (figure_at, label_at),
          listing: proof_only(here),
          label_box: label.box,
          segments: segments(line),
          box: line_bounds(line),
        })
      }
    }
  }

  pointers
}

fn crossings(pointers: [Pointer]) -> List<Finding> {
  claim none_depends_on_scale(result)
  claim result.is_empty() == not any_pair_crosses(pointers)

  var findings = List<Finding>()
  for at, first in pointers {
    invariant findings.is_empty() == every i in 0..at { is_clear_up_to(pointers, i, pointers.size) }

    spec was_empty = findings.is_empty()
    for _done, second in pointers[at + 1..] {
      invariant findings.is_empty() == (was_empty and is_clear_up_to(pointers, at, at + 1 + _done))

      if first.crosses(second) {
        findings.push(:crossing_pointers(first.subject, second.subject))
      }
    }
  }

  findings
}

fn Pointer.crosses(self, other: Pointer) -> Bool {
  claim result == pair_crosses(self, other)

  prove every one in @segments {
    every each in other.segments {
      if one.shares_point_with(each) { @box.touches(other.box) }
    }
  } by {
    geometry.sharing_needs_touching(one, each, @box, other.box)
  }

  if not @box.touches(other.box) { return false }
  segments_cross(@segments, other.segments, @label == other.label)
}

// Two lines of one label may set out together and then fork. Two of their segments are joined, and
// meant to meet, if the lines haven't parted on the way to them.
fn segments_cross(first: [Segment], second: [Segment], may_fork: Bool) -> Bool {
  claim result == lines_cross(first, second, may_fork)

  if not may_fork {
    return first.any(one => second.any(other => one.meets(other)))
  }

  // For each of the second line's segments, whether it's joined to the latest of the first's.
  var is_joined = List.filled(second.size, false)
  for at, one in first {
    for other_at, other in second {
      invariant every j, each in is_joined {
        each == are_together(first, second, if j < other_at { at } else { at - 1 }, j)
      }

      invariant every j in 0..other_at {
        if one.shares_point_with(second[j]) { are_together(first, second, at, j) }
      }

      is_joined[other_at] = (at == 0 and other_at == 0 and one.from == other.from)
        or (is_joined[other_at] and other.meets(one.start()))
        or (other_at > 0 and is_joined[other_at - 1] and one.meets(other.start()))
      if not is_joined[other_at] and one.meets(other) { return true }
    }
  }

  false
}

fn obscured_lettering(sheet: Sheet, pointers: [Pointer]) -> List<Finding> {
  claim none_depends_on_scale(result)
  proved require are_all_listed(pointers, sheet)
  claim result.is_empty() == not has_obscured_lettering(sheet)

  spec boxes = sheet.lettering_boxes()
  lettering = sheet.marks().filter(mark => mark.letter_height is not none)
  var findings = List<Finding>()
  for at, mark in lettering {
    invariant findings.is_empty() == every i in 0..at {
      not overlaps_later(boxes, i) and not is_run_through(sheet, boxes[i])
    }

    spec was_empty = findings.is_empty()
    for _done, other in lettering[at + 1..] {
      invariant findings.is_empty()
        == (was_empty
          and every later in at + 1..at + 1 + _done { not boxes[at].overlaps(boxes[later]) })

      if mark.box.overlaps(other.box) {
        findings.push(:overlapping_lettering(mark.subject, other.subject))
      }
    }

    spec is_apart = findings.is_empty()
    proof pointers_cover_box(pointers, sheet, mark.box)
    for _done, pointer in pointers {
      invariant findings.is_empty()
        == (is_apart and every i in 0.._done { not obscures(pointers[i], mark.box) })

      if pointer.runs_through(mark.box) {
        findings.push(:pointer_through_lettering(pointer.subject, mark.subject))
      }
    }
  }

  findings
}

// A line may begin inside its own label's box, which often has some padding.
fn Pointer.runs_through(self, box: Rect) -> Bool {
  claim result == obscures(self, box)

  @box.overlaps(box) and box != @label_box and @segments.any(segment => segment.enters(box))
}
