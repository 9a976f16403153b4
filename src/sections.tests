import ./drawings { SectionLine }
import ./names { Number }
import ./samples { figure, line, sheet }

// Puts each figure on a sheet of its own.
fn messages(figures: [Figure]) -> List<Text> {
  set = DrawingSet { parts: [], sheets: figures.map(each => sheet([each])) }
  index = SectionIndex(set)
  set.sheets.flat_map(each => index.check_sheet(each)).map(finding => "{finding}")
}

fn cut_along(number: Number, names: [Number]) -> Figure {
  section_lines = names.map(name => SectionLine { name, points: line([(100, 45), (100, 143)]) })
  Figure { ..figure(number), section_lines }
}

fn view(number: Number, parent: Number, name: Number) -> Figure {
  Figure { ..figure(number), section_of: Cut { figure: parent, line: name } }
}

test "a line may have several views, before or after it" {
  expect messages([view("1", "2", "A-A"), cut_along("2", ["A-A"]), view("3", "2", "A-A")]) == []
}

test "a view that names the wrong line leaves both unmatched" {
  expect messages([cut_along("1", ["A-A"]), view("2", "1", "B-B")]) == [
    "no view shows section line A-A of figure 1",
    "figure 2 is taken along section line B-B of figure 1, which isn't drawn",
  ]
}

test "a line of the same name on another figure is another cut" {
  expect messages([cut_along("1", ["A-A"]), cut_along("2", ["A-A"]), view("3", "1", "A-A")])
    == ["no view shows section line A-A of figure 2"]
  expect messages([view("3", "9", "A-A")])
    == ["figure 3 is taken along section line A-A of figure 9, which isn't drawn"]
}

test "a figure can't show its own section" {
  own = Figure { ..cut_along("1", ["A-A"]), section_of: Cut { figure: "1", line: "A-A" } }
  expect messages([own])
    == ["no view shows section line A-A of figure 1", "figure 1 is given as a section of itself"]
}

test "one view can't stand for two lines" {
  expect messages([cut_along("1", ["A-A", "A-A"]), view("2", "1", "A-A")])
    == ["section line A-A of figure 1 is drawn more than once"]
}

test "each of a figure's lines needs its own view" {
  expect messages([cut_along("1", ["A-A", "B-B", "C-C"]), view("2", "1", "B-B")])
    == ["no view shows section line A-A of figure 1", "no view shows section line C-C of figure 1"]
}
