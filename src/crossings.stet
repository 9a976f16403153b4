// Checks that no two pointer lines on a sheet cross.
part proofs/crossings

import ./drawings { Sheet }
import ./findings { Finding, none_depends_on_scale }
import ./geometry { Segment, pieces }
import ./pointer_list { Listing, Pointer, are_all_listed }

spec fn share_label(a: Listing, b: Listing) -> Bool { a.figure == b.figure and a.label == b.label }

pub spec fn has_crossing(sheet: Sheet) -> Bool {
  any a: Listing {
    any b: Listing { cross_on(sheet, a, b) }
  }
}

spec fn cross_on(sheet: Sheet, a: Listing, b: Listing) -> Bool {
  a != b
    and a.is_on(sheet)
    and b.is_on(sheet)
    and lines_cross(pieces(a.line_on(sheet)), pieces(b.line_on(sheet)), share_label(a, b))
}

// Two lines cross if they share any point, except where those that may fork are still together.
spec fn lines_cross(a: [Segment], b: [Segment], may_fork: Bool) -> Bool {
  any i, one in a {
    any j, other in b {
      one.shares_point_with(other) and not (may_fork and are_together(a, b, i, j))
    }
  }
}

// Whether one path leads from the start of both lines to a[i] and b[j], without leaving either.
spec fn are_together(a: [Segment], b: [Segment], i: Int, j: Int) -> Bool {
  decreases max(i + j + 1, 0)

  if not (0 <= i < a.size and 0 <= j < b.size) { return false }
  if i == 0 and j == 0 { return a[0].from == b[0].from }
  (b[j].shares_point_with(a[i].start()) and are_together(a, b, i - 1, j))
    or (a[i].shares_point_with(b[j].start()) and are_together(a, b, i, j - 1))
}

// `pointers` are the sheet's.
pub fn check_crossings(sheet: Sheet, pointers: [Pointer]) -> List<Finding> {
  proved require are_all_listed(pointers, sheet)
  claim none_depends_on_scale(result)
  claim result.is_empty() == not has_crossing(sheet)

  proof pairs_cover_sheet(pointers, sheet)
  crossing_pairs(pointers)
}

fn crossing_pairs(pointers: [Pointer]) -> List<Finding> {
  claim none_depends_on_scale(result)
  claim result.is_empty() == not any_pair_crosses(pointers)

  var findings = List<Finding>()
  for at, first in pointers {
    invariant findings.is_empty() == every i in 0..at { is_clear_up_to(pointers, i, pointers.size) }

    spec was_empty = findings.is_empty()
    for _done, second in pointers[at + 1..] {
      invariant findings.is_empty() == (was_empty and is_clear_up_to(pointers, at, at + 1 + _done))

      if crosses(first, second) {
        findings.push(:crossing_pointers(first.subject, second.subject))
      }
    }
  }

  findings
}

fn crosses(first: Pointer, second: Pointer) -> Bool {
  claim result == pair_crosses(first, second)

  prove every one in first.segments {
    every other in second.segments {
      if one.shares_point_with(other) { first.box.touches(second.box) }
    }
  } by {
    geometry.sharing_needs_touching(one, other, first.box, second.box)
  }

  if not first.box.touches(second.box) { return false }
  segments_cross(first.segments, second.segments, first.label == second.label)
}

// Two lines of one label may set out together and then fork. Two of their segments are joined, and
// meant to meet, if the lines haven't parted on the way to them.
fn segments_cross(first: [Segment], second: [Segment], may_fork: Bool) -> Bool {
  claim result == lines_cross(first, second, may_fork)

  if not may_fork {
    return first.any(one => second.any(other => one.meets(other)))
  }

  // For each of the second line's segments, whether it's joined to the latest of the first's.
  var is_joined = List.filled(second.size, false)
  for at, one in first {
    for other_at, other in second {
      invariant every j, each in is_joined {
        each == are_together(first, second, if j < other_at { at } else { at - 1 }, j)
      }

      invariant every j in 0..other_at {
        if one.shares_point_with(second[j]) { are_together(first, second, at, j) }
      }

      is_joined[other_at] = (at == 0 and other_at == 0 and one.from == other.from)
        or (is_joined[other_at] and other.meets(one.start()))
        or (other_at > 0 and is_joined[other_at - 1] and one.meets(other.start()))
      if not is_joined[other_at] and one.meets(other) { return true }
    }
  }

  false
}
