fn segment(x1: Coordinate, y1: Coordinate, x2: Coordinate, y2: Coordinate) -> Segment {
  Segment { from: Point { x: x1, y: y1 }, to: Point { x: x2, y: y2 } }
}

// Every segment on a grid of 4 by 4 points, including those of no length.
fn grid_segments() -> List<Segment> {
  List.filled_by(256, n => segment(Mm(n % 4), Mm(n / 4 % 4), Mm(n / 16 % 4), Mm(n / 64)))
}

// Whether the point that's `step / steps` of the way along `path` lies on `other`.
fn lands_on(path: Segment, step: Int, steps: Int, other: Segment) -> Bool {
  x = path.from.x.units * (steps - step) + path.to.x.units * step
  y = path.from.y.units * (steps - step) + path.to.y.units * step
  (ax, ay) = (other.from.x.units * steps - x, other.from.y.units * steps - y)
  (bx, by) = (other.to.x.units * steps - x, other.to.y.units * steps - y)
  ax * by == ay * bx and ax * bx + ay * by <= 0
}

// On the grid, two segments can only meet at a fraction whose denominator is at most 18.
fn meets_by_walking(path: Segment, other: Segment) -> Bool {
  for steps in 10..=18 {
    for step in 0..=steps {
      if lands_on(path, step, steps, other) { return true }
    }
  }

  false
}

test "segments meet just when walking along one reaches the other" {
  all = grid_segments()
  for a in all {
    for b in all { expect a.meets(b) == meets_by_walking(a, b) }
  }
}

test "a segment enters a box just when walking along it gets inside" {
  box = Rect { left: Mm(each(0, 1)), top: 1, right: 2, bottom: Mm(each(2, 3)) }
  for path in grid_segments() {
    walk = List.filled_by(
      101,
      step => (
        path.from.x * (100 - step) + path.to.x * step,
        path.from.y * (100 - step) + path.to.y * step,
      ),
    )

    expect path.enters(box) == walk.any(((x, y)) => {
      box.left * 100 < x < box.right * 100 and box.top * 100 < y < box.bottom * 100
    })
  }
}

test "a miss by a thousandth of a millimeter is seen at the largest size" {
  diagonal = segment(-1_000_000, -1_000_000, 1_000_000, 1_000_000)
  expect diagonal.meets(segment(-1_000_000, 1_000_000, 1_000_000, -1_000_000))
  expect diagonal.meets(segment(-1_000_000, 1_000_000, 0, 0))
  expect not diagonal.meets(segment(-1_000_000, 1_000_000, 0, 0.001))
}

test "a bent line has a segment for each piece, and bounds that take in the bend" {
  line: Line = [Point { x: 1, y: 5 }, Point { x: 9, y: -2 }, Point { x: 3, y: 4 }]
  expect segments(line) == [segment(1, 5, 9, -2), segment(9, -2, 3, 4)]
  expect line_bounds(line) == Rect { left: 1, top: -2, right: 9, bottom: 5 }
}
