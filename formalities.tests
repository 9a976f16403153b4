import ./src/drawings { Cut, Label, Lettering, SectionLine, Sheet }
import ./src/geometry { Line, Mm, Point, Rect }
import ./src/samples { area, line, sample_office, sample_set }
import ./src/scaling { Percent, Rescale }

fn report_on(take checked: Sheet) -> SheetReport {
  check(sample_office(), DrawingSet { ..sample_set(), sheets: [checked] }).sheets[0]
}

fn verdict_on(take checked: Sheet) -> Verdict { report_on(checked).verdict }

expect check(sample_office(), sample_set()).is_ready()

type Fault = paper | blank | crossing | overlap | undescribed | two_parts | caption | section

test "rescaling isn't offered beside a fault that it wouldn't fix" {
  var spoiled = sample_set().sheets[0]
  edit only = spoiled.figures[0]
  only.labels[0].letter_height = Mm(each(3, 4))
  match each(Fault.all) {
    :paper => spoiled.paper.width = 30
    :blank => spoiled.figures = []
    :crossing => only.labels[0].pointers = [line([(37, 62), (70, 100)])]
    :overlap => only.labels[0].box = only.labels[1].box
    :undescribed => only.labels[0].number = "99"
    :two_parts => only.labels[0].part = "lever"
    :caption => only.caption = none
    :section => only.section_of = Cut { figure: "2", line: "A-A" }
  }

  expect verdict_on(spoiled) == :needs_editing
}

// These follow a suggestion as an illustrator would, rounding down to the nearest unit.
fn moved_point(point: Point, by: Rescale) -> Point {
  Point {
    x: by.to.x + scaled(point.x - by.from.x, by),
    y: by.to.y + scaled(point.y - by.from.y, by),
  }
}

fn scaled(length: Mm, by: Rescale) -> Mm { Mm.units(length.units * by.scale.units / 10_000) }

fn moved_line(points: Line, by: Rescale) -> Line { points.map(point => moved_point(point, by)) }

fn moved_box(box: Rect, by: Rescale) -> Rect {
  near = moved_point(Point { x: box.left, y: box.top }, by)
  far = moved_point(Point { x: box.right, y: box.bottom }, by)
  area(near.x, near.y, far.x, far.y)
}

fn moved_text(text: Lettering, by: Rescale) -> Lettering {
  Lettering { ..text, box: moved_box(text.box, by), letter_height: scaled(text.letter_height, by) }
}

fn rescaled(take changed: Sheet, by: Rescale) -> Sheet {
  changed.texts = changed.texts.map(text => moved_text(text, by))
  for edit drawn in changed.figures {
    drawn.box = moved_box(drawn.box, by)
    drawn.caption = drawn.caption.map(text => moved_text(text, by))
    drawn.labels = drawn.labels.map(label => Label {
      ..label,
      box: moved_box(label.box, by),
      letter_height: scaled(label.letter_height, by),
      pointers: label.pointers.map(points => moved_line(points, by)),
    })

    for edit cut in drawn.section_lines { cut.points = moved_line(cut.points, by) }
  }

  changed
}

test "following a suggestion makes the sheet ready, and no scale outside its range does" {
  var drawn = copy sample_set().sheets[0]
  drawn.figures[0].box =
    area(Mm(each(-7, 25, 60)), Mm(each(3, 50)), Mm(each(130, 196, 240)), Mm(each(140, 301)))
  drawn.figures[0].labels[0].letter_height = Mm.units(each(1500, 2900, 3200, 4000))
  drawn.texts = [
    Lettering { text: "1/1", box: area(100, 20, 110, 25), letter_height: Mm(each(3, 5)) },
  ]
  range = match verdict_on(drawn) {
    :rescale(rescale, range) => {
      expect verdict_on(rescaled(drawn, rescale)) == :ready
      range
    }
    :no_scale_fits(range) => range
    :ready | :needs_editing => panic("its number is in the margin, and only its scale is at fault")
  }

  // If a scale fits anywhere, it fits in the top left corner.
  box = drawn.figures[0].box
  from = Point { x: min(box.left, 30), y: min(box.top, 20) }
  for scale in [range.smallest - 0.01, range.smallest, 100, range.largest, range.largest + 0.02] {
    tried = rescaled(drawn, Rescale { scale, from, to: Point { x: 25, y: 25 } })
    expect (verdict_on(tried) == :ready) == (range.smallest <= scale <= range.largest)
  }
}

// A few places 10 mm apart, so that things often touch, and every scale is exact.
type Cell = Int where 0 <= it < 16

fn point_at(cell: Cell) -> Point {
  Point { x: Mm(60 + cell % 4 * 10), y: Mm(60 + cell / 4 * 10) }
}

fn box_at(cell: Cell) -> Rect {
  corner = point_at(cell)
  area(corner.x, corner.y, corner.x + 20, corner.y + 10)
}

type Steps = Int where 1 <= it <= 100_000

test "rescaling neither causes nor cures any other fault" (
  labels: [(Cell, Cell, Cell, Cell?); 3],
  caption: Cell,
  steps: Steps,
  shift: (i16, i16),
) {
  var drawn = copy sample_set().sheets[0]
  edit only = drawn.figures[0]
  only.caption = Lettering { text: "FIG. 1", box: box_at(caption), letter_height: 10 }
  only.section_lines = [SectionLine { name: "A-A", points: line([(100, 40), (100, 150)]) }]
  only.labels = []
  for at, (start, bend, end, branch) in labels {
    ends: List<Cell> = if branch is some(other_end) { [end, other_end] } else { [end] }
    var pointers = List<Line>()
    for last in ends {
      is_dot = start == bend and bend == last
      if not is_dot { pointers.push([start, bend, last].map(point_at)) }
    }

    only.labels.push(Label { number: "{10 + at}", box: box_at(start), letter_height: 10, pointers })
  }

  to = Point { x: Mm.units(shift.0), y: Mm.units(shift.1) }
  moved = rescaled(drawn, Rescale { scale: Percent.units(steps), from: point_at(0), to })
  expect other_faults(moved) == other_faults(drawn)
}

fn other_faults(take checked: Sheet) -> List<Finding> {
  report_on(checked).findings
    .filter(finding => finding is not :in_margin(..) | :small_lettering(..))
}

test "a line that's just near enough, or just too far, stays so at any scale" (
  steps: Steps,
  shift: (i16, i16),
) {
  // These gaps are 20 or 30 mm, where 20 is allowed.
  (start, end) = (Mm(each(0, 10)), Mm(each(180, 190)))
  var drawn = samples.sheet([samples.figure("1")])
  drawn.figures[0].caption = Lettering { text: "FIG. 1", box: box_at(15), letter_height: 10 }
  drawn.figures[0].labels.push(Label {
    number: "10",
    box: area(-40, 60, -20, 70),
    letter_height: 10,
    pointers: [line([(start, 60), (end, 60)])],
  })

  expected: List<Finding> = if start == 10 {
    [:pointer_off_label(:pointer("1", "10"))]
  } else if end == 190 {
    [:pointer_off_figure(:pointer("1", "10"))]
  } else {
    []
  }

  to = Point { x: Mm.units(shift.0), y: Mm.units(shift.1) }
  moved = rescaled(drawn, Rescale { scale: Percent.units(steps), from: point_at(0), to })
  expect other_faults(moved) == expected
  expect (verdict_on(moved) == :needs_editing) == not expected.is_empty()
}

test "a fork survives a rounded rescale, if both lines list the point where they part" (
  steps: Steps,
) {
  var drawn = copy sample_set().sheets[0]
  drawn.figures[0].labels[0].pointers = [
    line([(37, 62), (46, 63), (55, 64)]),
    line([(37, 62), (46, 63), (59, 70)]),
  ]
  corner = Point { x: 30, y: 50 }
  by = Rescale { scale: 10 + Percent.units(steps), from: corner, to: corner }
  expect other_faults(rescaled(drawn, by)) == []
}

type Ink = caption | label | pointer | section_line | text

test "each kind of thing on a sheet can set the largest scale, and moves with the rest" {
  var set = sample_set()
  set.sheets.push(samples.sheet([
    drawings.Figure { ..samples.figure("2"), section_of: Cut { figure: "1", line: "A-A" } },
  ]))
  edit drawn = set.sheets[0]
  drawn.figures[0].section_lines = [SectionLine { name: "A-A", points: line([(70, 90), (99, 90)]) }]

  // This makes the drawing 200 mm wide, where there's room for 170.
  far = Lettering { text: "FIG. 1", box: area(210, 100, 230, 105), letter_height: 5 }
  match each(Ink.all) {
    :caption => drawn.figures[0].caption = far
    :label => {
      drawn.figures[0].labels[0].box = far.box
      drawn.figures[0].labels[0].pointers = [line([(210, 102), (130, 102)])]
    }
    :pointer => drawn.figures[0].labels[0].pointers = [line([(37, 62), (230, 62), (80, 70)])]
    :section_line => drawn.figures[0].section_lines[0].points = line([(70, 90), (230, 90)])
    :text => drawn.texts = [far]
  }

  :rescale(rescale, range) =
    check(sample_office(), set).sheets[0].verdict else panic("only its width is at fault")
  expect (range.smallest, range.largest) == (80, 85)
  expect rescale == Rescale { scale: 85, from: Point { x: 30, y: 50 }, to: Point { x: 25, y: 50 } }
  set.sheets[0] = rescaled(set.sheets[0], rescale)
  expect check(sample_office(), set).is_ready()
}

test "any set that can be supplied gets a report" (set: DrawingSet) {
  var on_a4 = copy set
  for edit each_sheet in on_a4.sheets { each_sheet.paper = samples.a4 }
  expect check(sample_office(), set).sheets.size == set.sheets.size
  expect check(sample_office(), on_a4).sheets.size == set.sheets.size
}
