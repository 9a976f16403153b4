import ./names { Name }
import ./samples { figure, invisible_chars, sample_office, sheet }

// Puts each figure on a sheet of its own.
fn messages(figures: [Figure], office: Office = sample_office()) -> List<Text> {
  set = DrawingSet { parts: [], sheets: figures.map(each => sheet([each])) }
  index = FigureIndex(set)
  set.sheets.flat_map(each => index.check_sheet(office, each)).map(finding => "{finding}")
}

fn captioned(number: Number, text: Name) -> Figure {
  var made = figure(number)
  if edit made.caption is some(caption) { caption.text = text }
  made
}

fn uncaptioned(number: Number) -> Figure { Figure { ..figure(number), caption: none } }

test "a caption is a prefix and the number, and may go on" {
  text =
    each("FIG. 1", "Fig.1", "\u{3000}FIG. 1", " FIG. 1 PRIOR ART", "FIG.\u{a0}1\u{3000}PRIOR ART")
  expect messages([captioned("1", text)]) == []
}

test "a caption with another number or prefix is wrong" {
  text = each("FIG. 2", "FIG. 12", "FIG. 21", "FIG. 1A", "FIG. 1.2", "Figure 1", "1", "FIG.")
  expect messages([captioned("1", text)])
    == ["figure 1 is captioned \"{text}\", and should be \"FIG. 1\""]
}

test "a caption is read as it prints" {
  for char in invisible_chars() {
    expect gives_number("{char}FIG.{char} 1{char}", "FI{char}G.", "1")
    expect not gives_number("FIG. 1{char}2", "FIG.", "1")
  }
}

test "the office chooses the prefixes" {
  office = Office { ..sample_office(), caption_prefixes: ["図"] }
  expect messages([captioned("1", "図1"), figure("2")], office)
    == [`figure 2 is captioned "FIG. 2", and should be "図 2"`]
}

test "a stray space before an office's prefix doesn't count" {
  expect messages([figure("1")], Office { ..sample_office(), caption_prefixes: [" FIG."] }) == []
}

test "a space after an office's prefix does count" {
  expect gives_number("FIG. 1 ", "FIG. ", "1") and not gives_number("FIG.1", "FIG. ", "1")
}

test "the caption that's advised is accepted" (word: Name, number: Number) {
  (before, after) = (each("", " ", "\u{feff}\u{3000}"), each("", " "))
  office = Office { ..sample_office(), caption_prefixes: ["{before}{word}{after}"] }
  index = FigureIndex(DrawingSet { parts: [], sheets: [sheet([figure(number)])] })
  finding = index.check_caption(office, captioned(number, "?"))
  some(:wrong_caption(_, _, advised)) = finding else panic("that's too short to be a caption")
  expect messages([captioned(number, advised)], office) == []
}

test "every figure needs a caption, unless it's alone and the office wants none" {
  expect messages([uncaptioned("1")]) == ["figure 1 has no caption"]
  office = Office { ..sample_office(), captions_lone_figure: false }
  expect messages([uncaptioned("1")], office) == []
  expect messages([figure("1")], office)
    == ["figure 1 is the only figure, so it can't have a caption"]
  expect messages([uncaptioned("1"), figure("2")], office) == ["figure 1 has no caption"]
}

test "both sheets are at fault when a figure's number is repeated" {
  repeated = "more than one figure is numbered 1"
  expect messages([figure("1"), figure("1A"), figure("1")]) == [repeated, repeated]
}
