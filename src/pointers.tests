import ./drawings { Figure, Label }
import ./geometry { Line, Mm }
import ./names { Number }
import ./samples { area, figure, label, line, sample_office, sheet }

fn messages(take labels: List<Label>, office: Office = sample_office()) -> List<Text> {
  check_pointers(office, sheet([figure("1", labels)])).map(finding => "{finding}")
}

fn upper(take pointers: List<Line>) -> Label { Label { ..label("10", 60), pointers } }
fn lower(take pointers: List<Line>) -> Label { Label { ..label("12", 80), pointers } }

const falling = line([(37, 62), (77, 82)])
const rising = line([(37, 82), (77, 62)])

fn crossing(first: Number, second: Number) -> Text {
  "the pointer line of {first} in figure 1 crosses the pointer line of {second} in figure 1"
}

fn off_label(number: Number) -> Text {
  "the pointer line of {number} in figure 1 doesn't start at its label"
}

fn off_figure(number: Number) -> Text {
  "the pointer line of {number} in figure 1 doesn't lead to its figure"
}

test "pointer lines may only cross if the office allows it" {
  labels = [upper([falling]), lower([rising])]
  expect messages(labels) == [crossing("10", "12")]
  expect messages(labels, Office { ..sample_office(), allows_crossing_pointers: true }) == []
}

test "a touch is a crossing, and a near miss isn't" {
  expect messages([upper([falling]), lower([line([(37, 82), (57, 72)])])]) == [crossing("10", "12")]
  expect messages([upper([falling]), lower([line([(37, 82), (57, 72.001)])])]) == []
}

test "a bent line is followed, and a pair that crosses twice is reported once" {
  expect messages([upper([falling]), lower([line([(37, 82), (100, 90), (100, 60)])])]) == []
  expect messages([upper([falling]), lower([line([(37, 82), (49, 82), (54, 60), (59, 90)])])])
    == [crossing("10", "12")]
}

test "a label's own lines may fan out or fork, but not cross" {
  expect messages([upper([falling, line([(37, 62), (88, 62)])])]) == []
  trunk = line([(37, 62), (60, 62), (80, 70)])
  expect messages([upper([trunk, line([(37, 62), (60, 62), (80, 55)])])]) == []
  expect messages([upper([trunk, line([(37, 62), (60, 62), (70, 55), (70, 90)])])])
    == [crossing("10", "10")]
}

// Lists a label's two lines in either order.
fn forked(one: Line, other: Line) -> List<Text> {
  messages([upper(if each(true, false) { [one, other] } else { [other, one] })])
}

test "a branch may not turn back across the stretch that it shared" {
  trunk = line([(37, 62), (70, 62), (70, 70), (80, 70)])
  expect forked(trunk, line([(37, 62), (70, 62), (70, 70), (60, 55)])) == [crossing("10", "10")]
  expect forked(trunk, line([(37, 62), (70, 62), (70, 70), (60, 62.001)])) == []
}

test "a branch may leave from the middle of a straight line, but not come back to it" {
  straight = line([(37, 62), (88, 62)])
  expect forked(straight, line([(37, 62), (60, 62), (70, 70)])) == []
  expect forked(straight, line([(37, 62), (37, 62), (55, 62), (60, 62), (70, 70)])) == []
  expect forked(straight, line([(37, 62), (60, 62), (70, 70), (80, 62)])) == [crossing("10", "10")]
}

test "a branch has to be listed from the same first point" {
  expect forked(line([(37, 62), (88, 62)]), line([(60, 62), (70, 70)]))
    == [off_label("10"), crossing("10", "10")]
}

test "a branch that goes back along the other line hasn't parted from it yet" {
  expect forked(line([(37, 62), (88, 62)]), line([(37, 62), (70, 62), (60, 62), (60, 70)])) == []
}

test "a line may cross itself" {
  expect messages([upper([line([(37, 62), (70, 62), (70, 70), (60, 55)])])]) == []
}

type Row = Int where 0 <= it <= 5

// Each line runs from a row on the left to one on the right, and starts too far from its label.
test "each pair that crosses is named, and no other" (rows: [(Row, Row); 5]) {
  var labels = List<Label>(), expected = List.filled_by(rows.size, at => off_label("{at}"))
  for at, (from, to) in rows {
    pointer = line([(60, Mm(60 + from)), (80, Mm(60 + to))])
    labels.push(Label { ..label("{at}", Mm(60 + 5 * at)), pointers: [pointer] })
    for later in at + 1..rows.size {
      keeps_order = (from - rows[later].0) * (to - rows[later].1) > 0
      if not keeps_order { expected.push(crossing("{at}", "{later}")) }
    }
  }

  expect messages(labels) == expected
}

test "lines of two labels may not set out together, even with the same number" {
  twin = Label { ..lower([line([(37, 62), (88, 62)])]), number: "10" }
  expect messages([upper([falling]), twin]) == [off_label("10"), crossing("10", "10")]
}

test "lines of different figures on a sheet may not cross" {
  var second = figure("2", [lower([rising])])
  second.caption = none
  expect check_pointers(sample_office(), sheet([figure("1", [upper([falling])]), second]))
    == [:crossing_pointers(:pointer("1", "10"), :pointer("2", "12"))]
}

test "a label needs a pointer line unless it's underlined" {
  expect messages([upper([])]) == ["label 10 in figure 1 has no pointer line, and isn't underlined"]
  expect messages([Label { ..upper([]), is_underlined: true }]) == []
}

test "labels may abut, but only overlap if the office allows it" {
  expect messages([label("10", 60), label("12", 64)]) == []
  crowded = [label("10", 60), label("12", 63.999)]
  expect messages(crowded) == ["label 10 in figure 1 overlaps label 12 in figure 1"]
  expect messages(crowded, Office { ..sample_office(), allows_obscured_lettering: true }) == []
}

test "a pointer line may begin inside its own label, but enter no other lettering" {
  expect messages([upper([line([(34, 62), (80, 62)])])]) == []
  expect messages([upper([line([(34, 64), (34, 100), (110, 172), (110, 150)])]), label("12", 80)])
    == [
      "the pointer line of 10 in figure 1 runs through the caption of figure 1",
      "the pointer line of 10 in figure 1 runs through label 12 in figure 1",
    ]
}

test "every bare label and every overlap is named" {
  labels = [label("10", 60), label("12", 63), label("14", 66)]
  expect messages(labels.map(each => Label { ..each, pointers: [] })) == [
    "label 10 in figure 1 has no pointer line, and isn't underlined",
    "label 12 in figure 1 has no pointer line, and isn't underlined",
    "label 14 in figure 1 has no pointer line, and isn't underlined",
    "label 10 in figure 1 overlaps label 12 in figure 1",
    "label 12 in figure 1 overlaps label 14 in figure 1",
  ]
}

test "only a line's ends have to be near its label and its figure" {
  expect messages([upper([line([(37, 62), (30, 30), (190, 30), (160, 62)])])]) == []
  expect messages([upper([line([(30, 30), (37, 62), (80, 62)])])]) == [off_label("10")]
  expect messages([upper([line([(37, 62), (80, 62), (190, 62)])])]) == [off_figure("10")]
}

test "a line has to lead to its own figure, and strays follow the whole sheet's bare labels" {
  first = figure("1", [upper([line([(37, 62), (170, 62)])])])
  labels = [label("12", 80), Label { ..label("14", 100), pointers: [] }]
  second = Figure { number: "2", box: area(160, 50, 190, 140), labels }
  expect check_pointers(sample_office(), sheet([first, second])) == [
    :no_pointer("2", "14"),
    :pointer_off_figure(:pointer("1", "10")),
    :pointer_off_figure(:pointer("2", "12")),
  ]
}

test "no office allows a stray line, and it still obscures lettering" {
  labels = [upper([line([(90, 172), (130, 172)])])]
  lenient = Office {
    ..sample_office(),
    allows_crossing_pointers: true,
    allows_obscured_lettering: true,
  }

  expect messages(labels, lenient) == [off_label("10")]
  expect messages(labels)
    == [off_label("10"), "the pointer line of 10 in figure 1 runs through the caption of figure 1"]
}

test "any label on the sheet can be nearer, but no other lettering" {
  own = figure("1", [upper([line([(41, 62), (80, 62)])])])
  box = area(39, 63, 46, 67)
  rival = Label { number: each("10", "12"), box, letter_height: 4, is_underlined: true }
  second = Figure { ..figure("2", [rival]), caption: none }
  expect check_pointers(sample_office(), sheet([second, own]))
    == [:pointer_off_label(:pointer("1", "10"))]

  text = drawings.Lettering { text: "12", box, letter_height: 4 }
  expect check_pointers(sample_office(), Sheet { ..sheet([own]), texts: [text] }) == []
}

test "a start on its own label's edge ties with one that's deep in another's box" {
  labels = [upper([line([(34, 64), (80, 64)])]), label("12", 62)]
  expect stray_pointers(sheet([figure("1", labels)])) == []
}

test "an end that's nearer to another label can still be the one at the figure" {
  rival = Label { ..lower([]), box: area(50, 66, 58, 70), is_underlined: true }

  // This label is so close to the figure that a point can be near both.
  var own = Label { ..upper([line([(48, 62), (55, 65)])]), box: area(40, 60, 48, 64) }
  expect messages([own, rival]) == []
  own.pointers = [line([(55, 57), (51, 65)])]
  expect messages([own, rival]) == [off_figure("10")]
}

test "a box may be grown past the largest coordinate" {
  huge = Label {
    number: "10",
    box: area(-1_000_000, -1_000_000, 0, 0),
    letter_height: 1_000_000,
    pointers: [line([(1_000_000, -1_000_000), (1_000_000, 1_000_000)])],
  }

  expect messages([huge]) == []
}
