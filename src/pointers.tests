import ./drawings { Label, Number }
import ./geometry { Line }
import ./samples { figure, label, line, sample_office, sheet }

fn messages(take labels: List<Label>, office: Office = sample_office()) -> List<Text> {
  check_pointers(office, sheet([figure("1", labels)])).map(finding => "{finding}")
}

fn upper(take pointers: List<Line>) -> Label { Label { ..label("10", 60), pointers } }
fn lower(take pointers: List<Line>) -> Label { Label { ..label("12", 80), pointers } }

const falling = line([(48, 62), (88, 82)])
const rising = line([(48, 82), (88, 62)])

fn crossing(first: Number, second: Number) -> Text {
  "the pointer line of {first} in figure 1 crosses the pointer line of {second} in figure 1"
}

test "pointer lines may only cross if the office allows it" {
  labels = [upper([falling]), lower([rising])]
  expect messages(labels) == [crossing("10", "12")]
  expect messages(labels, Office { ..sample_office(), allows_crossing_pointers: true }) == []
}

test "a touch is a crossing, and a near miss isn't" {
  expect messages([upper([falling]), lower([line([(48, 82), (68, 72)])])]) == [crossing("10", "12")]
  expect messages([upper([falling]), lower([line([(48, 82), (68, 72.001)])])]) == []
}

test "a bent line is followed, and a pair that crosses twice is reported once" {
  expect messages([upper([falling]), lower([line([(48, 82), (100, 90), (100, 60)])])]) == []
  expect messages([upper([falling]), lower([line([(48, 82), (60, 82), (65, 60), (70, 90)])])])
    == [crossing("10", "12")]
}

test "a label's own lines may fan out or fork, but not cross" {
  expect messages([upper([falling, line([(48, 62), (88, 62)])])]) == []
  trunk = line([(48, 62), (60, 62), (80, 70)])
  expect messages([upper([trunk, line([(48, 62), (60, 62), (80, 55)])])]) == []
  expect messages([upper([trunk, line([(48, 62), (60, 62), (70, 55), (70, 90)])])])
    == [crossing("10", "10")]
}

// Lists a label's two lines in either order.
fn forked(one: Line, other: Line) -> List<Text> {
  messages([upper(if each(true, false) { [one, other] } else { [other, one] })])
}

test "a branch may not turn back across the stretch that it shared" {
  trunk = line([(48, 62), (70, 62), (70, 70), (80, 70)])
  expect forked(trunk, line([(48, 62), (70, 62), (70, 70), (60, 55)])) == [crossing("10", "10")]
  expect forked(trunk, line([(48, 62), (70, 62), (70, 70), (60, 62.001)])) == []
}

test "a branch may leave from the middle of a straight line, but not come back to it" {
  straight = line([(48, 62), (88, 62)])
  expect forked(straight, line([(48, 62), (60, 62), (70, 70)])) == []
  expect forked(straight, line([(48, 62), (48, 62), (55, 62), (60, 62), (70, 70)])) == []
  expect forked(straight, line([(48, 62), (60, 62), (70, 70), (80, 62)])) == [crossing("10", "10")]
}

test "a branch has to be listed from the same first point" {
  expect forked(line([(48, 62), (88, 62)]), line([(60, 62), (70, 70)])) == [crossing("10", "10")]
}

test "lines of two labels may not set out together, even with the same number" {
  twin = Label { ..lower([line([(48, 62), (88, 62)])]), number: "10" }
  expect messages([upper([falling]), twin]) == [crossing("10", "10")]
}

test "lines of different figures on a sheet may not cross" {
  var second = figure("2", [lower([rising])])
  second.caption = none
  expect check_pointers(sample_office(), sheet([figure("1", [upper([falling])]), second]))
    == [:crossing_pointers(:pointer("1", "10"), :pointer("2", "12"))]
}

test "a label needs a pointer line unless it's underlined" {
  expect messages([upper([])]) == ["label 10 in figure 1 has no pointer line, and isn't underlined"]
  expect messages([Label { ..upper([]), is_underlined: true }]) == []
}

test "labels may abut, but only overlap if the office allows it" {
  expect messages([label("10", 60), label("12", 64)]) == []
  crowded = [label("10", 60), label("12", 63.999)]
  expect messages(crowded) == ["label 10 in figure 1 overlaps label 12 in figure 1"]
  expect messages(crowded, Office { ..sample_office(), allows_obscured_lettering: true }) == []
}

test "a pointer line may begin inside its own label, but enter no other lettering" {
  expect messages([upper([line([(44, 62), (80, 62)])])]) == []
  expect messages([upper([line([(44, 64), (44, 100), (100, 147)])]), label("12", 80)]) == [
    "the pointer line of 10 in figure 1 runs through the caption of figure 1",
    "the pointer line of 10 in figure 1 runs through label 12 in figure 1",
  ]
}
