// Finds a scale and a place for a sheet's marks that satisfy both the margins and the lettering.
import ./drawings { Mark }
import ./geometry { Length, Mm, Point, Rect, bounds }

pub type Percent = Decimal(2)

const full_size: Percent = 100

// The lettering sets the smallest scale and the margins the largest, so the range may be empty.
pub data ScaleRange { smallest: Percent, largest: Percent }

// Select everything on the sheet, scale it, and move its top left corner from `from` to `to`.
pub data Rescale { scale: Percent, from: Point, to: Point }

// Whether every mark meets both rules once it's scaled about the sheet's corner and shifted. So
// that nothing is rounded, `scale` is in ten-thousandths, and the shifts in ten-thousandths of Mm's
// unit.
spec fn fits(marks: [Mark], usable: Rect, minimum: Length, scale: Int, dx: Int, dy: Int) -> Bool {
  is_legible(marks, minimum, scale)
    and marks.all(mark => lands_inside(mark.box, usable, scale, dx, dy))
}

spec fn is_legible(marks: [Mark], minimum: Length, scale: Int) -> Bool {
  every mark in marks {
    if mark.letter_height is some(height) { height.units * scale >= minimum.units * 10_000 }
  }
}

spec fn lands_inside(box: Rect, usable: Rect, scale: Int, dx: Int, dy: Int) -> Bool {
  box.left.units * scale + dx >= usable.left.units * 10_000
    and box.right.units * scale + dx <= usable.right.units * 10_000
    and box.top.units * scale + dy >= usable.top.units * 10_000
    and box.bottom.units * scale + dy <= usable.bottom.units * 10_000
}

spec fn Rescale.keeps_inside(self, box: Rect, usable: Rect) -> Bool {
  dx = @to.x.units * 10_000 - @from.x.units * @scale.units
  dy = @to.y.units * 10_000 - @from.y.units * @scale.units
  lands_inside(box, usable, @scale.units, dx, dy)
}

pub spec fn Rescale.satisfies(self, marks: [Mark], usable: Rect, minimum: Length) -> Bool {
  @scale > 0
    and is_legible(marks, minimum, @scale.units)
    and marks.all(mark => @keeps_inside(mark.box, usable))
}

pub spec fn nothing_fits(marks: [Mark], usable: Rect, minimum: Length) -> Bool {
  every scale: Int {
    every dx: Int {
      every dy: Int {
        scale <= 0 or not fits(marks, usable, minimum, scale, dx, dy)
      }
    }
  }
}

// `rescale` is the smallest change that works, or none if the range is empty.
pub data Fit { range: ScaleRange, rescale: Rescale? }

// The marks have to cover some area, as those of any figure do.
pub fn fit(marks: [Mark], usable: Rect, minimum: Length) -> Fit {
  claim if result.rescale is some(rescale) { rescale.satisfies(marks, usable, minimum) }
  claim if result.rescale is none { nothing_fits(marks, usable, minimum) }

  extent = bounds(marks.map(mark => mark.box))
  smallest = smallest_scale(marks, minimum)
  largest = min(
    largest_scale(extent.width(), usable.width()),
    largest_scale(extent.height(), usable.height()),
  )

  range = ScaleRange { smallest, largest }
  if smallest > largest { return Fit { range, rescale: none } }
  Fit { range, rescale: place(extent, usable, full_size.clamp(smallest, largest)) }
}

// Moves the scaled drawing no further than it has to.
fn place(extent: Rect, usable: Rect, scale: Percent) -> Rescale {
  claim result.scale == scale and result.keeps_inside(extent, usable)

  to = Point {
    x: extent.left.clamp(usable.left, usable.right - room_needed(extent.width(), scale)),
    y: extent.top.clamp(usable.top, usable.bottom - room_needed(extent.height(), scale)),
  }

  Rescale { scale, from: extent.top_left(), to }
}

fn smallest_scale(marks: [Mark], minimum: Length) -> Percent {
  claim result > 0
  claim every scale: Int {
    if scale > 0 { is_legible(marks, minimum, scale) == (scale >= result.units) }
  }

  lowest = marks.filter_map(mark => mark.letter_height).min() else return Percent.units(1)
  Percent.units((minimum.units * full_size.units).ceil_div(lowest.units))
}

fn largest_scale(length: Mm, room: Mm) -> Percent {
  require length > 0
  claim every scale: Int {
    (length.units * scale <= room.units * 10_000) == (scale <= result.units)
  }

  Percent.units((room.units * full_size.units).floor_div(length.units))
}

// Scales a length, and rounds it up.
fn room_needed(length: Mm, scale: Percent) -> Mm {
  Mm.units((length.units * scale.units).ceil_div(full_size.units))
}
