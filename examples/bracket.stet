// Builds an office and a sheet from plain values, and prints the scale that the sheet needs.
import formalities { DrawingSet, Figure, Label, Margins, Office, Paper, Part, Point, Rect, Sheet }

fn main() {
  a4 = Paper { width: 210, height: 297 }
  office = Office {
    name: "Sample office",
    papers: [a4],
    margins: Margins { top: 25, left: 25, right: 15, bottom: 10 },
    min_letter_height: 3.2,
    captions_lone_figure: false,
  }

  label = Label {
    number: "10",
    box: Rect { left: 40, top: 60, right: 45, bottom: 63 },
    letter_height: 2.5,
    pointers: [[Point { x: 45, y: 62 }, Point { x: 70, y: 70 }]],
  }

  artwork = Rect { left: 60, top: 50, right: 140, bottom: 140 }
  set = DrawingSet {
    parts: [Part { number: "10", name: "bracket" }],
    sheets: [Sheet { paper: a4, figures: [Figure { number: "1", box: artwork, labels: [label] }] }],
  }

  for at, sheet in formalities.check(office, set).sheets {
    if sheet.verdict is :rescale(fix, _) { Console.print("sheet {at + 1}: {fix.scale}%") }
  }
}
