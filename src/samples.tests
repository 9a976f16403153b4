// Small, correct drawings for tests to spoil.
import unicode
import ./drawings { Area, DrawingSet, Figure, Label, Lettering, Paper, Part, Sheet }
import ./geometry { Coordinate, Line, Mm, Point, Rect }
import ./names { Number }
import ./office { Office }

pub const office_json: Str = embed "../examples/office.json"
pub const a4 = Paper { width: 210, height: 297 }

// On A4, it leaves x from 25 to 195 and y from 25 to 287. Letters have to be 3.2 mm high.
pub fn sample_office() -> Office {
  Office.from_json(office_json) catch e { panic("{e}") }
}

pub fn area(left: Coordinate, top: Coordinate, right: Coordinate, bottom: Coordinate) -> Area {
  Rect { left, top, right, bottom }
}

pub fn line(points: [(Coordinate, Coordinate)]) -> Line { points.map(((x, y)) => Point { x, y }) }

// A label at the height y, whose pointer line runs to the right.
pub fn label(number: Number, y: Coordinate) -> Label {
  Label {
    number,
    box: area(30, y, 37, y + 4),
    letter_height: 4,
    pointers: [line([(37, y + 2), (70, y + 2)])],
  }
}

pub fn figure(number: Number, take labels: List<Label> = []) -> Figure {
  caption = Lettering { text: "FIG. {number}", box: area(100, 170, 120, 175), letter_height: 5 }
  Figure { number, box: area(60, 50, 160, 150), caption, labels }
}

pub fn sheet(take figures: List<Figure>) -> Sheet { Sheet { paper: a4, figures } }

// A sheet with one figure, whose labels are at heights 60, 70 and so on. With any label, its marks
// cover x from 30 to 160 and y from 50 to 175.
pub fn sheet_of(number: Number, labels: [Number] = []) -> Sheet {
  sheet([figure(number, List.filled_by(labels.size, at => label(labels[at], Mm(60 + at * 10))))])
}

pub fn sample_set() -> DrawingSet {
  DrawingSet {
    parts: [Part { number: "10", name: "housing" }, Part { number: "12", name: "lever" }],
    sheets: [sheet_of("1", ["10", "12"])],
  }
}

// Each character that has a Unicode property, such as White_Space.
pub fn chars_with(property: Literal) -> List<Char> {
  ranges = unicode.property_ranges(property) else panic("Unicode has that property")
  var chars = List<Char>()
  for range in ranges.chunks(2) {
    for code in range[0]..=range[1] { chars.push(Char.of(u32(code)) else panic("no surrogates")) }
  }

  chars
}

pub fn invisible_chars() -> List<Char> {
  chars_with("Default_Ignorable_Code_Point") + chars_with("Cc").filter(char => not char.is_space())
}
