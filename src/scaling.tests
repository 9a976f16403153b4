import ./drawings { Area }
import ./samples { area }

fn fit_on_a4(box: Rect, letter_height: Length?) -> Fit {
  fit([Mark { subject: :artwork("1"), box, letter_height }], area(25, 25, 195, 287), 3.2)
}

test "small lettering is enlarged just enough, rounding up to a whole percent" {
  corner = Point { x: 40, y: 50 }
  expect fit_on_a4(area(40, 50, 140, 150), 3) == Fit {
    range: ScaleRange { smallest: 106.67, largest: 170 },
    rescale: Rescale { scale: 107, from: corner, to: corner },
  }
}

test "a wide or tall drawing is reduced just enough, rounding down to a whole percent" {
  expect fit_on_a4(area(10, 50, 200, 150), 4).rescale
    == Rescale { scale: 89, from: Point { x: 10, y: 50 }, to: Point { x: 25, y: 50 } }
  expect fit_on_a4(area(40, 30, 140, 330), 4).rescale
    == Rescale { scale: 87, from: Point { x: 40, y: 30 }, to: Point { x: 40, y: 26 } }
}

test "the scale isn't rounded if that would take it out of its range" {
  (smallest, largest, expected): (Percent, Percent, Percent) = each(
    (114.29, 115, 115),
    (114.29, 114.99, 114.29),
    (94, 94.44, 94),
    (94.01, 94.44, 94.44),
    (100.01, 100.99, 100.01),
    (99.01, 99.99, 99.99),
    (99.99, 100.01, 100),
    (0.01, 0.99, 0.99),
  )

  expect ScaleRange { smallest, largest }.suggested_scale() == expected
}

test "a drawing that's only misplaced keeps its size" {
  expect fit_on_a4(area(100, -5, 200, 95), 4).rescale
    == Rescale { scale: 100, from: Point { x: 100, y: -5 }, to: Point { x: 95, y: 25 } }
}

test "the two rules may leave one scale, or none" {
  expect fit_on_a4(area(0, 50, 212.5, 150), 4).rescale?.scale == 80
  expect fit_on_a4(area(0, 50, 212.501, 150), 4)
    == Fit { range: ScaleRange { smallest: 80, largest: 79.99 }, rescale: none }
}

test "only the margins limit a drawing with no lettering, but it never shrinks to nothing" {
  expect fit_on_a4(area(0, 0, 1700, 100), none).rescale?.scale == 10
  expect fit_on_a4(area(-1_000_000, 0, 1_000_000, 100), none).rescale is none
}

test "no size that can be supplied overflows" (
  box: Area,
  usable: Area,
  height: Length,
  minimum: Length,
) {
  found = fit([Mark { subject: :artwork("1"), box, letter_height: height }], usable, minimum)
  expect (found.rescale is none) == (found.range.smallest > found.range.largest)
}

test "the smallest drawing can fill the largest sheet" {
  speck = Mark { subject: :artwork("1"), box: area(0, 0, 0.001, 0.001), letter_height: 0.001 }
  expect fit([speck], area(0, 0, 1_000_000, 1_000_000), 1_000_000).rescale?.scale == 100_000_000_000
}
