import ./samples { area, figure, label }

fn is_in(point: Point, box: Rect) -> Bool {
  box.left <= point.x <= box.right and box.top <= point.y <= box.bottom
}

// Points inside the box, on each side and corner, and just beyond those.
fn points_around(box: Rect) -> List<Point> {
  xs: List<Mm> = [box.left - 0.001, box.left, box.left + 2, box.right, box.right + 0.001]
  ys: List<Mm> = [box.top - 0.001, box.top, box.top + 2, box.bottom, box.bottom + 0.001]
  xs.flat_map(x => ys.map(y => Point { x, y }))
}

test "a line between any two edges gets the finding that the rule gives it" {
  // This label is so close to the figure that a point can be near both.
  tried = Label {
    ..label("10", 60),
    box: area(40, 60, 48, 64),
    letter_height: 3.5,
    is_sideways: each(false, true),
  }

  artwork = figure("1")
  alone = BoxIndex([tried.box])
  (near_label, near_figure) = (area(33, 53, 55, 71), area(53, 43, 167, 157))
  points = [tried.box, near_label, near_figure].flat_map(box => points_around(box))
  for a in points {
    for b in points {
      passes = [(a, b), (b, a)].any(((start, end)) => {
        is_in(start, near_label) and is_in(end, near_figure) and not is_in(end, tried.box)
      })

      expected: Finding? = if passes {
        none
      } else if is_in(a, near_label) or is_in(b, near_label) {
        :pointer_off_figure(:pointer("1", "10"))
      } else {
        :pointer_off_label(:pointer("1", "10"))
      }

      expect check_ends([a, Point { x: 54, y: 62 }, b], tried, artwork, alone) == expected
    }
  }
}
