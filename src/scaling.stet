// Finds a scale and a place for a sheet's marks that satisfy both the margins and the lettering.
import ./drawings { Mark, Sheet, all_as_high, all_within }
import ./geometry { Length, Mm, Placement, Point, Rect, Scale, bounds }

pub type Percent = Decimal(2)

const full_size: Percent = 100

// The lettering sets the smallest scale and the margins the largest, so the range may be empty.
pub data ScaleRange { smallest: Percent, largest: Percent }

// Select everything on the sheet, scale it, and move its top left corner from `from` to `to`.
pub data Rescale { scale: Percent, from: Point, to: Point }

spec fn Rescale.placement(self) -> Placement {
  require @scale > 0

  Placement {
    scale: @scale.units,
    dx: @to.x.units * 10_000 - @from.x.units * @scale.units,
    dy: @to.y.units * 10_000 - @from.y.units * @scale.units,
  }
}

pub spec fn Rescale.satisfies(self, sheet: Sheet, usable: Rect, minimum: Length) -> Bool {
  @scale > 0 and sheet.fits(usable, minimum, @placement())
}

pub spec fn nothing_fits(sheet: Sheet, usable: Rect, minimum: Length) -> Bool {
  every placement: Placement { not sheet.fits(usable, minimum, placement) }
}

// `rescale` is the smallest change that works, or none if the range is empty.
pub data Fit { range: ScaleRange, rescale: Rescale? }

// The marks have to cover some area, as those of any figure do.
pub fn fit(marks: [Mark], usable: Rect, minimum: Length) -> Fit {
  claim every sheet: Sheet {
    if sheet.is_measured_by(marks) {
      if result.rescale is some(rescale) {
        rescale.satisfies(sheet, usable, minimum)
      } else {
        nothing_fits(sheet, usable, minimum)
      }
    }
  }

  extent = bounds(marks.map(mark => mark.box))
  smallest = smallest_scale(marks, minimum)
  largest = min(
    largest_scale(extent.width(), usable.width()),
    largest_scale(extent.height(), usable.height()),
  )

  prove every area: Rect {
    every placement: Placement {
      all_within(marks, area, placement) == extent.is_within(area, placement)
    }
  }

  prove every placement: Placement {
    if extent.is_within(usable, placement) { placement.scale <= largest.units }
  }

  range = ScaleRange { smallest, largest }
  if smallest > largest { return Fit { range, rescale: none } }
  Fit { range, rescale: place(extent, usable, full_size.clamp(smallest, largest)) }
}

// Moves the scaled drawing no further than it has to.
fn place(extent: Rect, usable: Rect, scale: Percent) -> Rescale {
  require scale > 0
  claim result.scale == scale and extent.is_within(usable, result.placement())

  to = Point {
    x: extent.left.clamp(usable.left, usable.right - room_needed(extent.width(), scale)),
    y: extent.top.clamp(usable.top, usable.bottom - room_needed(extent.height(), scale)),
  }

  Rescale { scale, from: extent.top_left(), to }
}

fn smallest_scale(marks: [Mark], minimum: Length) -> Percent {
  claim result > 0
  claim every scale: Scale {
    all_as_high(marks, minimum, scale) == (scale >= result.units)
  }

  lowest = marks.filter_map(mark => mark.letter_height).min() else return Percent.units(1)
  Percent.units((minimum.units * full_size.units).ceil_div(lowest.units))
}

fn largest_scale(length: Mm, room: Mm) -> Percent {
  require length > 0
  claim every scale: Int {
    (length.units * scale <= room.units * 10_000) == (scale <= result.units)
  }

  Percent.units((room.units * full_size.units).floor_div(length.units))
}

// Scales a length, and rounds it up.
fn room_needed(length: Mm, scale: Percent) -> Mm {
  Mm.units((length.units * scale.units).ceil_div(full_size.units))
}
