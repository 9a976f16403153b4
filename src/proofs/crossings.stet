// Why a flat list of pointers, with each pair compared in one order, stands for the sheet's lines.
part of crossings

spec fn pair_crosses(first: Pointer, second: Pointer) -> Bool {
  lines_cross(first.segments, second.segments, share_label(first.listing, second.listing))
}

proof fn togetherness_is_mutual(a: [Segment], b: [Segment], i: Int, j: Int) {
  decreases max(i + j + 1, 0)
  claim are_together(a, b, i, j) == are_together(b, a, j, i)

  if i >= 0 and j >= 0 {
    togetherness_is_mutual(a, b, i - 1, j)
    togetherness_is_mutual(a, b, i, j - 1)
  }
}

proof fn crossing_is_mutual(a: [Segment], b: [Segment], may_fork: Bool) {
  claim if lines_cross(a, b, may_fork) { lines_cross(b, a, may_fork) }

  prove every i, one in a {
    every j, other in b {
      if one.shares_point_with(other) {
        other.shares_point_with(one) and are_together(a, b, i, j) == are_together(b, a, j, i)
      }
    }
  } by {
    geometry.sharing_is_mutual(one, other)
    togetherness_is_mutual(a, b, i, j)
  }
}

spec fn any_pair_crosses(pointers: [Pointer]) -> Bool {
  any i, first in pointers {
    any j, second in pointers { i < j and pair_crosses(first, second) }
  }
}

spec fn is_clear_up_to(pointers: [Pointer], at: Int, end: Int) -> Bool {
  require 0 <= at < end <= pointers.size

  every j in at + 1..end { not pair_crosses(pointers[at], pointers[j]) }
}

proof fn pairs_cover_sheet(pointers: [Pointer], sheet: Sheet) {
  require are_all_listed(pointers, sheet)
  claim any_pair_crosses(pointers) == has_crossing(sheet)

  prove every first in pointers {
    every second in pointers {
      if pair_crosses(first, second) { pair_crosses(second, first) }
    }
  } by {
    crossing_is_mutual(first.segments, second.segments, share_label(first.listing, second.listing))
  }
}
