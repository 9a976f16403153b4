import ./drawings { Figure, Lettering, Paper }
import ./samples { area, figure, label, line, sample_office, sheet }

fn messages(checked: Sheet) -> List<Text> {
  check_layout(sample_office(), checked).map(finding => "{finding}")
}

test "artwork may touch each margin, but not enter it" {
  expect messages(sheet([Figure { ..figure("1"), box: area(25, 25, 195, 287) }])) == []
  expect messages(sheet([Figure { ..figure("1"), box: area(24.999, 23, 198.5, 300) }])) == [
    "figure 1 reaches 2 mm into the top margin",
    "figure 1 reaches 0.001 mm into the left margin",
    "figure 1 reaches 3.5 mm into the right margin",
    "figure 1 reaches 13 mm into the bottom margin",
  ]
}

test "a pointer line may not bend through a margin" {
  var bent = label("10", 60)
  bent.pointers = [line([(30, 62), (20, 70), (80, 90)])]
  expect messages(sheet([figure("1", [bent])]))
    == ["the pointer line of 10 in figure 1 reaches 5 mm into the left margin"]
}

test "lettering may be exactly the minimum height" {
  var small = label("10", 60)
  small.letter_height = 3.2
  expect messages(sheet([figure("1", [small])])) == []
  small.letter_height = 3.199
  expect messages(sheet([figure("1", [small])]))
    == ["label 10 in figure 1 has letters 3.199 mm high, and the minimum is 3.2 mm"]
}

test "other text is held to both rules" {
  number = Lettering { text: "1/1", box: area(100, 15, 106, 18), letter_height: 3 }
  expect messages(Sheet { ..sheet([figure("1")]), texts: [number] }) == [
    `the text "1/1" reaches 10 mm into the top margin`,
    `the text "1/1" has letters 3 mm high, and the minimum is 3.2 mm`,
  ]
}

test "the paper has to be one of the office's, held upright" {
  plain = sheet([figure("1")])
  expect messages(Sheet { ..plain, paper: Paper { width: 215.9, height: 279.4 } }) == []
  expect messages(Sheet { ..plain, paper: Paper { width: 297, height: 210 } })
    == ["the office doesn't accept paper of 297 mm by 210 mm"]
  expect messages(Sheet { ..plain, paper: Paper { width: 8.5, height: 11 } })
    == ["the office doesn't accept paper of 8.5 mm by 11 mm"]
}

expect messages(sheet([])) == ["the sheet has no figure"]
