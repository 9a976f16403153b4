// Finds a scale and a place for a sheet's marks that satisfy both the margins and the lettering.
import ./drawings { Mark, Sheet, all_as_high, all_within, cover_area }
import ./geometry { Length, Mm, Placement, Point, Rect, Scale, as_drawn, bounds }

pub type Percent = Decimal(2)

const full_size: Percent = 100

// The lettering sets the smallest scale and the margins the largest, so the range may be empty.
pub data ScaleRange { smallest: Percent, largest: Percent }

// Select everything on the sheet, scale it, and move its top left corner from `from` to `to`.
pub data Rescale { scale: Percent, from: Point, to: Point }

spec fn Rescale.placement(self) -> Placement {
  require @scale > 0

  Placement {
    scale: @scale.units,
    dx: @to.x.units * 10_000 - @from.x.units * @scale.units,
    dy: @to.y.units * 10_000 - @from.y.units * @scale.units,
  }
}

pub spec fn Rescale.satisfies(self, sheet: Sheet, usable: Rect, minimum: Length) -> Bool {
  @scale > 0 and sheet.fits(usable, minimum, @placement())
}

// At this scale, no other position inside the margins is a shorter move on either axis.
pub spec fn Rescale.moves_least(self, sheet: Sheet, usable: Rect) -> Bool {
  @scale > 0 and every to: Point {
    if sheet.is_within(usable, Rescale { ..self, to }.placement()) { @moves_no_further_than(to) }
  }
}

spec fn Rescale.moves_no_further_than(self, to: Point) -> Bool {
  (@to.x.units - @from.x.units).abs() <= (to.x.units - @from.x.units).abs()
    and (@to.y.units - @from.y.units).abs() <= (to.y.units - @from.y.units).abs()
}

pub spec fn nothing_fits(sheet: Sheet, usable: Rect, minimum: Length) -> Bool {
  every placement: Placement { not sheet.fits(usable, minimum, placement) }
}

// The lettering is high enough at just the scales from `smallest` up. No scale above `largest` gets
// inside the margins, wherever it's put, and each of the others does at a position that can be
// given.
pub spec fn ScaleRange.is_exact(self, sheet: Sheet, usable: Rect, minimum: Length) -> Bool {
  @smallest > 0
    and @largest >= 0
    and (every scale: Scale {
      sheet.has_letters_of(minimum, scale) == (scale >= @smallest.units)
    })
    and (every placement: Placement {
      if sheet.is_within(usable, placement) { placement.scale <= @largest.units }
    })
    and (every scale: Percent {
      if 0 < scale <= @largest { has_room(sheet, usable, scale) }
    })
}

// It's the whole percent in the range that's nearest to 100%. If the range has none, it's the
// nearest of any scale.
pub spec fn ScaleRange.calls_for(self, scale: Percent) -> Bool {
  (if is_whole(scale) { @smallest <= scale <= @largest } else { @is_nearest_full_size(scale) })
    and every other: Percent {
      if is_whole(other) and @smallest <= other <= @largest {
        is_whole(scale) and (scale.units - 10_000).abs() <= (other.units - 10_000).abs()
      }
    }
}

pub proof fn whole_scales_come_first(range: ScaleRange, scale: Percent, other: Scale) {
  claim if range.calls_for(scale) and range.smallest.units <= other <= range.largest.units {
    (other != 10_000 or scale == 100) and (other % 100 != 0 or is_whole(scale))
  } by {
    prove is_whole(Percent.units(other)) == (other % 100 == 0)
  }
}

spec fn is_whole(scale: Percent) -> Bool { scale.units % 100 == 0 }

spec fn ScaleRange.is_nearest_full_size(self, scale: Percent) -> Bool {
  @smallest <= scale <= @largest
    and (scale <= 100 or scale == @smallest)
    and (scale >= 100 or scale == @largest)
}

spec fn has_room(sheet: Sheet, usable: Rect, scale: Percent) -> Bool {
  any rescale: Rescale {
    rescale.scale == scale and scale > 0 and sheet.is_within(usable, rescale.placement())
  }
}

// Whether it's the top left corner of the smallest box around everything on the sheet.
pub spec fn is_corner_of(corner: Point, sheet: Sheet) -> Bool {
  (any box: Rect {
    sheet.is_within(box, as_drawn()) and box.top_left() == corner
  })
    and (every box: Rect {
      if sheet.is_within(box, as_drawn()) { box.left <= corner.x and box.top <= corner.y }
    })
}

// `rescale` is the change to suggest, or none if the range is empty.
pub data Fit { range: ScaleRange, rescale: Rescale? }

// The marks have to cover some area, as those of any figure do.
pub fn fit(marks: [Mark], usable: Rect, minimum: Length) -> Fit {
  proved require cover_area(marks)
  claim every sheet: Sheet {
    if sheet.is_measured_by(marks) {
      if result.rescale is some(rescale) {
        rescale.satisfies(sheet, usable, minimum)
          and is_corner_of(rescale.from, sheet)
          and rescale.moves_least(sheet, usable)
      } else {
        nothing_fits(sheet, usable, minimum)
      }
    }
  }

  claim every sheet: Sheet {
    if sheet.is_measured_by(marks) { result.range.is_exact(sheet, usable, minimum) }
  }

  claim (result.rescale is none) == (result.range.smallest > result.range.largest)
  claim if result.rescale is some(rescale) { result.range.calls_for(rescale.scale) }

  extent = bounds(marks.map(mark => mark.box))
  smallest = smallest_scale(marks, minimum)
  largest = min(
    largest_scale(extent.width(), usable.width()),
    largest_scale(extent.height(), usable.height()),
  )

  prove every area: Rect {
    every placement: Placement {
      all_within(marks, area, placement) == extent.is_within(area, placement)
    }
  }

  prove every placement: Placement {
    if extent.is_within(usable, placement) { placement.scale <= largest.units }
  }

  // A scale that fits anywhere fits in the top left corner.
  prove every sheet: Sheet {
    every scale: Percent {
      if sheet.is_measured_by(marks) and 0 < scale <= largest { has_room(sheet, usable, scale) }
    }
  } by {
    cornered = Rescale { scale, from: extent.top_left(), to: usable.top_left() }
    prove extent.is_within(usable, cornered.placement())
    prove all_within(marks, usable, cornered.placement())
  }

  prove all_within(marks, extent, as_drawn())
  range = ScaleRange { smallest, largest }
  if smallest > largest { return Fit { range, rescale: none } }
  Fit { range, rescale: place(extent, usable, range.suggested_scale()) }
}

// Copiers take whole percents, so this rounds away from 100%. But a narrow range may have no whole
// percent, and a scale outside it would break the margins or the lettering.
fn ScaleRange.suggested_scale(self) -> Percent {
  require @smallest <= @largest
  claim @calls_for(result)

  exact = full_size.clamp(@smallest, @largest)
  whole = Percent(exact.to_int(if exact > full_size { :ceiling } else { :floor }))
  if @smallest <= whole <= @largest { whole } else { exact }
}

// Moves the scaled drawing no further than it has to.
fn place(extent: Rect, usable: Rect, scale: Percent) -> Rescale {
  require scale > 0
  proved require extent.width().units * scale.units <= usable.width().units * 10_000
  proved require extent.height().units * scale.units <= usable.height().units * 10_000
  claim result.scale == scale and extent.is_within(usable, result.placement())
  claim every other: Point {
    if extent.is_within(usable, Rescale { ..result, to: other }.placement()) {
      result.moves_no_further_than(other)
    }
  }

  to = Point {
    x: extent.left.clamp(usable.left, usable.right - room_needed(extent.width(), scale)),
    y: extent.top.clamp(usable.top, usable.bottom - room_needed(extent.height(), scale)),
  }

  Rescale { scale, from: extent.top_left(), to }
}

fn smallest_scale(marks: [Mark], minimum: Length) -> Percent {
  claim result > 0
  claim every scale: Scale {
    all_as_high(marks, minimum, scale) == (scale >= result.units)
  }

  lowest = marks.filter_map(mark => mark.letter_height).min() else return Percent.units(1)
  Percent.units((minimum.units * full_size.units).ceil_div(lowest.units))
}

fn largest_scale(length: Mm, room: Mm) -> Percent {
  require length > 0
  claim every scale: Int {
    (length.units * scale <= room.units * 10_000) == (scale <= result.units)
  }

  Percent.units((room.units * full_size.units).floor_div(length.units))
}

// Scales a length, and rounds it up.
fn room_needed(length: Mm, scale: Percent) -> Mm {
  Mm.units((length.units * scale.units).ceil_div(full_size.units))
}
