// Why `Segment.meets` finds just the segments that share a point. The lemmas measure from the first
// segment's start, so that it runs from 0 to u, and the second from w to w + v.
part of geometry

spec data Vector { x: Int, y: Int }

spec fn vector(from: Point, to: Point) -> Vector {
  Vector { x: to.x.units - from.x.units, y: to.y.units - from.y.units }
}

spec fn cross(a: Vector, b: Vector) -> Int { a.x * b.y - a.y * b.x }

spec fn spans_zero(from: Int, to: Int) -> Bool { from <= 0 <= to or to <= 0 <= from }

spec fn spans_touch(u: Int, v: Int, w: Int) -> Bool {
  min(0, u) <= max(w, w + v) and min(w, w + v) <= max(0, u)
}

// What the code tests: the boxes touch, and neither segment is wholly on one side of the other.
spec fn straddle(u: Vector, v: Vector, w: Vector) -> Bool {
  spans_touch(u.x, v.x, w.x)
    and spans_touch(u.y, v.y, w.y)
    and spans_zero(cross(u, w), cross(u, w) + cross(u, v))
    and spans_zero(cross(w, v), cross(w, v) - cross(u, v))
}

// How far apart the two points are on one axis, times `at.whole`.
spec fn gap(u: Int, v: Int, w: Int, at: Fractions) -> Int {
  u * at.first - w * at.whole - v * at.second
}

spec fn coincide(u: Vector, v: Vector, w: Vector, at: Fractions) -> Bool {
  at.are_proper() and gap(u.x, v.x, w.x, at) == 0 and gap(u.y, v.y, w.y, at) == 0
}

proof fn gap_crossed(u: Vector, v: Vector, w: Vector, at: Fractions) {
  spec apart = Vector { x: gap(u.x, v.x, w.x, at), y: gap(u.y, v.y, w.y, at) }

  claim cross(apart, u) == cross(u, w) * at.whole + cross(u, v) * at.second
  claim cross(v, apart) == cross(w, v) * at.whole - cross(u, v) * at.first
}

proof fn shared_spans_touch(u: Int, v: Int, w: Int, at: Fractions) {
  require at.are_proper(), gap(u, v, w, at) == 0
  claim spans_touch(u, v, w)
}

proof fn shared_point_straddles(u: Vector, v: Vector, w: Vector, at: Fractions) {
  require coincide(u, v, w, at)
  claim straddle(u, v, w)

  shared_spans_touch(u.x, v.x, w.x, at)
  shared_spans_touch(u.y, v.y, w.y, at)

  // Each segment's distance from the other's line is like a third axis, where the point is at 0.
  gap_crossed(u, v, w, at)
  shared_spans_touch(0, cross(u, v), cross(u, w), at)  // The ends of one segment span that 0.
  shared_spans_touch(cross(u, v), 0, cross(w, v), at)  // The same, for the other segment.
}

// Where two spans touch on one axis, an end of one is in the other.
spec fn shared_end(u: Int, v: Int, w: Int) -> Fractions {
  opaque

  claim if spans_touch(u, v, w) { result.are_proper() and gap(u, v, w, result) == 0 }

  if spans_zero(w, w + v) {
    return Fractions { first: 0, second: w.abs(), whole: max(v.abs(), 1) }
  }

  if spans_zero(w, w - u) {
    return Fractions { first: w.abs(), second: 0, whole: u.abs() }
  }

  Fractions { first: (w + v).abs(), second: u.abs(), whole: u.abs() }
}

// Cramer's rule gives the point, unless all four ends are in one line. Then one axis does.
spec fn shared_point(u: Vector, v: Vector, w: Vector) -> Fractions {
  whole = cross(u, v)
  if whole > 0 {
    return Fractions { first: cross(w, v), second: -cross(u, w), whole }
  }

  if whole < 0 {
    return Fractions { first: -cross(w, v), second: cross(u, w), whole: -whole }
  }

  if u.x == 0 and v.x == 0 { shared_end(u.y, v.y, w.y) } else { shared_end(u.x, v.x, w.x) }
}

proof fn straddling_shares_point(u: Vector, v: Vector, w: Vector) {
  require straddle(u, v, w)
  claim coincide(u, v, w, shared_point(u, v, w))

  // On one line that isn't upright, two points with the same x have the same y.
  if cross(u, v) == 0 { gap_crossed(u, v, w, shared_end(u.x, v.x, w.x)) }
}

proof fn sharing_is_straddling(a: Segment, b: Segment) {
  spec u = vector(a.from, a.to)
  spec v = vector(b.from, b.to)
  spec w = vector(a.from, b.from)

  claim a.shares_point_with(b) == straddle(u, v, w)

  prove every at: Fractions {
    if at.mark_one_point(a, b) { straddle(u, v, w) }
  } by {
    shared_point_straddles(u, v, w, at)
  }

  if straddle(u, v, w) { straddling_shares_point(u, v, w) }
}

proof fn turns_differ(a: Segment, b: Segment, at_start: Int, at_end: Int) {
  require at_start == cross(vector(a.from, a.to), vector(a.from, b.from))
  require at_end == cross(vector(a.from, a.to), vector(a.from, b.to))
  claim (a.turn(b.from) * a.turn(b.to) <= 0) == spans_zero(at_start, at_end)
}
