import ./description { Description }
import ./samples { figure, label, sheet }

// The figures are on one sheet, and each has all the labels.
fn set_of(text: Str, figures: [Number], labels: [Number] = []) -> DrawingSet {
  drawn = figures.map(number => figure(number, labels.map(each => label(each, 60))))
  DrawingSet { parts: [], sheets: [sheet(drawn)], description: Description(text) }
}

fn messages(set: DrawingSet) -> List<Text> {
  check_mentions(set, NumberIndex(set)).map(finding => "{finding}")
}

test "each fault is given once, where the text first shows it" {
  text =
    "pin 20, lever 12, FIG. 3\nlevers 12, pins 20, FIG. 3\narm 12, FIG. 4, nut 20\ncam 12, arm 12"
  expect messages(set_of(text, ["1"], ["12"])) == [
    "line 1: number 20 (pin) isn't in any drawing",
    "line 1: figure 3 isn't in any drawing",
    `line 3: number 12 names both "lever" and "arm"`,
    "line 3: figure 4 isn't in any drawing",
    `line 3: number 20 names both "pin" and "nut"`,
  ]
}

test "a figure doesn't draw a part of the same number, nor a label a figure" {
  expect messages(set_of("FIG. 2 shows pin 1", ["1"], ["2"]))
    == ["line 1: figure 2 isn't in any drawing", "line 1: number 1 (pin) isn't in any drawing"]
}

test "a figure also draws its number without the letter" {
  (drawn, mentioned) = each(("2A", "2A"), ("2A", "2"), ("2b", "2"), ("S2A′", "S2′"))
  expect messages(set_of("FIG. {mentioned}", [drawn])) == []
}

test "a figure draws no other number" {
  (drawn, mentioned) = each(
    ("2", "2A"),
    ("2a", "2A"),
    ("2B", "2A"),
    ("21", "2"),
    ("2′", "2"),
    ("2AB", "2A"),
    ("A2", "2"),
  )
  expect messages(set_of("FIG. {mentioned}", [drawn]))
    == ["line 1: figure {mentioned} isn't in any drawing"]
}

fn on_sheet(set: DrawingSet) -> List<Text> {
  MentionedFigures(set).check_sheet(set.sheets[0]).map(finding => "{finding}")
}

test "each figure has to be mentioned as a figure, by its whole number" {
  expect on_sheet(set_of("FIGS. 1-3 and 4A show pin 5", ["5", "2", "2A", "4"])) == [
    "figure 5 isn't in the description",
    "figure 2A isn't in the description",
    "figure 4 isn't in the description",
  ]
}

test "a set's only figure needs no mention, and nor does any without a text" {
  var lone = set_of("", ["1"])
  lone.sheets.push(sheet([]))
  expect on_sheet(lone) == []
  expect on_sheet(DrawingSet { ..set_of("", ["1", "2"]), description: none }) == []
}
