// Checks that no lettering on a sheet overlaps other lettering, or has a pointer line through it.
import ./drawings { Sheet }
import ./findings { Finding, none_depends_on_scale }
import ./geometry { Rect, Segment, pieces }
import ./pointer_list { Listing, Pointer, are_all_listed }

pub spec fn has_obscured_lettering(sheet: Sheet) -> Bool {
  boxes = sheet.lettering_boxes()
  any at, box in boxes { overlaps_later(boxes, at) or is_run_through(sheet, box) }
}

spec fn overlaps_later(boxes: [Rect], at: Int) -> Bool {
  require 0 <= at < boxes.size

  any later in at + 1..boxes.size { boxes[at].overlaps(boxes[later]) }
}

spec fn is_run_through(sheet: Sheet, box: Rect) -> Bool {
  any listing: Listing {
    listing.is_on(sheet)
      and listing.label_on(sheet).box != box
      and line_enters(pieces(listing.line_on(sheet)), box)
  }
}

spec fn line_enters(line: [Segment], box: Rect) -> Bool {
  any piece in line { piece.enters(box) }
}

// `pointers` are the sheet's.
pub fn check_obscuring(sheet: Sheet, pointers: [Pointer]) -> List<Finding> {
  claim none_depends_on_scale(result)
  proved require are_all_listed(pointers, sheet)
  claim result.is_empty() == not has_obscured_lettering(sheet)

  spec boxes = sheet.lettering_boxes()
  lettering = sheet.marks().filter(mark => mark.letter_height is not none)
  var findings = List<Finding>()
  for at, mark in lettering {
    invariant findings.is_empty() == every i in 0..at {
      not overlaps_later(boxes, i) and not is_run_through(sheet, boxes[i])
    }

    spec was_empty = findings.is_empty()
    for _done, other in lettering[at + 1..] {
      invariant findings.is_empty()
        == (was_empty
          and every later in at + 1..at + 1 + _done { not boxes[at].overlaps(boxes[later]) })

      if mark.box.overlaps(other.box) {
        findings.push(:overlapping_lettering(mark.subject, other.subject))
      }
    }

    spec is_apart = findings.is_empty()
    proof pointers_cover_box(pointers, sheet, mark.box)
    for _done, pointer in pointers {
      invariant findings.is_empty()
        == (is_apart and every i in 0.._done { not obscures(pointers[i], mark.box) })

      if runs_through(pointer, mark.box) {
        findings.push(:pointer_through_lettering(pointer.subject, mark.subject))
      }
    }
  }

  findings
}

// A line may begin inside its own label's box, which often has some padding.
fn runs_through(pointer: Pointer, box: Rect) -> Bool {
  claim result == obscures(pointer, box)

  pointer.box.overlaps(box)
    and box != pointer.label_box
    and pointer.segments.any(segment => segment.enters(box))
}

spec fn obscures(pointer: Pointer, box: Rect) -> Bool {
  pointer.label_box != box and line_enters(pointer.segments, box)
}

proof fn pointers_cover_box(pointers: [Pointer], sheet: Sheet, box: Rect) {
  require are_all_listed(pointers, sheet)
  claim is_run_through(sheet, box) == any pointer in pointers { obscures(pointer, box) }
}
