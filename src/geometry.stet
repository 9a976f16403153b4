// Exact plane geometry, in millimeters from a sheet's top left corner. y grows downward.
part proofs/geometry

pub type Mm = Decimal(3)

// A kilometer is far beyond any sheet, and lets `turn` multiply two distances exactly in an Int.
pub type Coordinate = Mm where -1_000_000 <= it <= 1_000_000
pub type Distance = Mm where 0 <= it <= 1_000_000
pub type Length = Mm where 0 < it <= 1_000_000

pub data Point { x: Coordinate, y: Coordinate }

// A line of one or more straight pieces. A dot is refused, or it would pass for a missing line.
pub type Line = List<Point>
  where it.size >= 2, "needs at least two points", it.any(point => point != it[0]), "has no length"

pub spec fn has_length(line: Line) -> Bool {
  any one in line {
    any other in line { one != other }
  }
}

pub data Rect { left: Coordinate, top: Coordinate, right: Coordinate, bottom: Coordinate }
  where left <= right and top <= bottom, "needs left <= right and top <= bottom"

pub fn Rect.width(self) -> Mm { @right - @left }
pub fn Rect.height(self) -> Mm { @bottom - @top }

pub fn Rect.top_left(self) -> Point {
  claim result.x == @left and result.y == @top

  Point { x: @left, y: @top }
}

pub spec fn Rect.has_area(self) -> Bool { @left < @right and @top < @bottom }

// The edge counts as inside.
pub fn Rect.contains(self, inner: Rect) -> Bool {
  @left <= inner.left and inner.right <= @right and @top <= inner.top and inner.bottom <= @bottom
}

// Whether the two share any point, even on an edge.
pub fn Rect.touches(self, other: Rect) -> Bool {
  @left <= other.right and other.left <= @right and @top <= other.bottom and other.top <= @bottom
}

// Whether the two share more than an edge.
pub fn Rect.overlaps(self, other: Rect) -> Bool {
  claim if @has_area() and other.has_area() {
    result
      == (max(@left, other.left) < min(@right, other.right)
        and max(@top, other.top) < min(@bottom, other.bottom))
  }

  @left < other.right and other.left < @right and @top < other.bottom and other.top < @bottom
}

fn Rect.corners(self) -> [Point; 4] {
  [
    @top_left(),
    Point { x: @right, y: @top },
    Point { x: @right, y: @bottom },
    Point { x: @left, y: @bottom },
  ]
}

fn Rect.union(self, other: Rect) -> Rect {
  Rect {
    left: min(@left, other.left),
    top: min(@top, other.top),
    right: max(@right, other.right),
    bottom: max(@bottom, other.bottom),
  }
}

pub fn Point.box(self) -> Rect {
  claim result.top_left() == self and result.left == result.right and result.top == result.bottom

  Rect { left: @x, top: @y, right: @x, bottom: @y }
}

// Whether some spot in the box is no further than `reach` from the point, on either axis.
internal spec fn Rect.reaches(self, point: Point, reach: Mm) -> Bool {
  any spot: Point {
    @contains(spot.box())
      and -reach <= spot.x - point.x <= reach
      and -reach <= spot.y - point.y <= reach
  }
}

// How far the box has to grow on all four sides to reach the point.
internal fn Rect.distance_to(self, point: Point) -> Mm {
  claim every reach: Mm { (result <= reach) == @reaches(point, reach) }

  spec nearest = Point { x: point.x.clamp(@left, @right), y: point.y.clamp(@top, @bottom) }
  prove @contains(nearest.box())
  across = max(@left - point.x, point.x - @right)
  down = max(@top - point.y, point.y - @bottom)
  max(max(across, down), 0)
}

// In ten-thousandths, which are steps of 0.01%.
pub type Scale = Int where it > 0

// Scales a drawing about the sheet's corner, and shifts it. So that nothing is rounded, the shifts
// are in ten-thousandths of Mm's unit.
pub spec data Placement { scale: Scale, dx: Int, dy: Int }

pub spec fn as_drawn() -> Placement { Placement { scale: 10_000, dx: 0, dy: 0 } }

internal spec fn Rect.is_within(self, area: Rect, placement: Placement) -> Bool {
  @left.units * placement.scale + placement.dx >= area.left.units * 10_000
    and @right.units * placement.scale + placement.dx <= area.right.units * 10_000
    and @top.units * placement.scale + placement.dy >= area.top.units * 10_000
    and @bottom.units * placement.scale + placement.dy <= area.bottom.units * 10_000
}

pub spec fn line_is_within(line: Line, area: Rect, placement: Placement) -> Bool {
  every point in line { point.box().is_within(area, placement) }
}

// The smallest box that contains them all.
pub fn bounds(boxes: [Rect]) -> Rect {
  require not boxes.is_empty()
  claim every box in boxes { result.contains(box) }
  claim any box in boxes { box.left == result.left }
  claim any box in boxes { box.top == result.top }
  claim any box in boxes { box.right == result.right }
  claim any box in boxes { box.bottom == result.bottom }

  var all = boxes[0]
  for box in boxes { all = all.union(box) }
  all
}

pub fn line_bounds(line: Line) -> Rect {
  claim every point in line { result.contains(point.box()) }
  claim every area: Rect {
    every placement: Placement {
      result.is_within(area, placement) == line_is_within(line, area, placement)
    }
  }

  bounds(line.map(point => point.box()))
}

pub data Segment { from: Point, to: Point }

pub spec fn pieces(line: Line) -> [Segment] {
  range_list(0, line.size - 1).map(at => Segment { from: line[at], to: line[at + 1] })
}

internal spec fn Rect.holds(self, segment: Segment) -> Bool {
  @contains(segment.from.box()) and @contains(segment.to.box())
}

pub fn segments(line: Line) -> List<Segment> {
  claim result == pieces(line)

  List.filled_by(line.size - 1, at => Segment { from: line[at], to: line[at + 1] })
}

// Its first point, as a segment of no length.
pub fn Segment.start(self) -> Segment {
  claim result.from == @from and result.to == result.from

  Segment { from: @from, to: @from }
}

fn Segment.box(self) -> Rect { @from.box().union(@to.box()) }

// Which side of the segment's line a point is on: -1 or 1, or 0 if it's on that line.
fn Segment.turn(self, point: Point) -> Int {
  forward = (@to.x - @from.x).units * (point.y - @from.y).units
  backward = (@to.y - @from.y).units * (point.x - @from.x).units
  (forward - backward).sign()
}

// How far to go along each of two segments: `first / whole` and `second / whole` of the way.
spec data Fractions { first: Int, second: Int, whole: Int }

spec fn Fractions.are_proper(self) -> Bool {
  @whole > 0 and 0 <= @first <= @whole and 0 <= @second <= @whole
}

spec fn Fractions.mark_one_point(self, a: Segment, b: Segment) -> Bool {
  @are_proper()
    and along(a.from.x, a.to.x, @first, @whole) == along(b.from.x, b.to.x, @second, @whole)
    and along(a.from.y, a.to.y, @first, @whole) == along(b.from.y, b.to.y, @second, @whole)
}

// It's multiplied by `whole`, so that nothing is rounded.
spec fn along(from: Coordinate, to: Coordinate, share: Int, whole: Int) -> Int {
  from.units * whole + (to.units - from.units) * share
}

pub spec fn Segment.shares_point_with(self, other: Segment) -> Bool {
  opaque
  any at: Fractions { at.mark_one_point(self, other) }
}

// Whether the two share any point, even an end.
pub fn Segment.meets(self, other: Segment) -> Bool {
  claim result == @shares_point_with(other)

  // Each of the three tests below is one part of `straddle`.
  proof {
    (u, v, w) = (vector(@from, @to), vector(other.from, other.to), vector(@from, other.from))
    sharing_is_straddling(self, other)
    prove @box().touches(other.box()) == (spans_touch(u.x, v.x, w.x) and spans_touch(u.y, v.y, w.y))
    turns_differ(self, other, cross(u, w), cross(u, w) + cross(u, v))
    turns_differ(other, self, cross(w, v), cross(w, v) - cross(u, v))
  }

  // The boxes settle the case where all four ends are in one line.
  @box().touches(other.box())
    and @turn(other.from) * @turn(other.to) <= 0
    and other.turn(@from) * other.turn(@to) <= 0
}

pub proof fn sharing_is_mutual(a: Segment, b: Segment) {
  claim a.shares_point_with(b) == b.shares_point_with(a)

  prove a.meets(b) == b.meets(a)
}

pub proof fn sharing_needs_touching(a: Segment, b: Segment, around_a: Rect, around_b: Rect) {
  require around_a.holds(a), around_b.holds(b)
  claim if a.shares_point_with(b) { around_a.touches(around_b) }

  sharing_is_straddling(a, b)
}

// Whether the segment gets past the box's edge.
pub fn Segment.enters(self, box: Rect) -> Bool {
  if not @box().overlaps(box) { return false }
  if @from == @to { return true }
  corners = box.corners()
  corners.any(corner => @turn(corner) < 0) and corners.any(corner => @turn(corner) > 0)
}
