import ./geometry { Mm }
import ./samples { area, chars_with, invisible_chars, line, sample_set }

fn refusal(from: Str, to: Str, set: DrawingSet = sample_set()) -> Text {
  _ = DrawingSet.from_json(json.encode(set).replace(from, to)) catch e { return "{e.reason}" }

  "accepted"
}

expect DrawingSet.from_json(json.encode(sample_set())) == sample_set()

expect refusal(`"housing"`, `" "`) == "can't be blank"
expect refusal(`"12"`, `"12 "`) == "can't begin or end with a space"
expect refusal(`"12"`, `12`) == "must be a string"
expect refusal(`"labels"`, `"lables"`) == "line 1: lables isn't allowed here. Did you mean labels?"
expect refusal(`"right":160.000`, `"right":60`) == "needs a width and a height"
expect refusal(`"right":160.000`, `"right":59`) == "needs left <= right and top <= bottom"
expect refusal(`"right":160.000`, `"right":1000001`) == "must be -1000000 to 1000000"

expect refusal(`"right":160.000`, `"right":160.0001`)
  == "must have at most 3 digits after the point"

expect refusal(`"bottom":150.000`, `"bottom":50`) == "needs a width and a height"
expect refusal(`{"x":37.000,"y":62.000},`, "") == "needs at least two points"

test "a dot isn't a pointer line" {
  expect refusal(`{"x":70.000,"y":62.000}`, `{"x":37,"y":62}`) == "has no length"
}

test "a zero-width space can't make 10 into a second number" {
  expect refusal(`"12"`, `"10\u200b"`) == "can't hold an invisible character or a special space"
}

fn is_accepted(take number: Text, take name: Text) -> Bool {
  parts = "[\{\"number\": {json.quote(number)}, \"name\": {json.quote(name)}}]"
  sheets = `[{"paper": {"width": 1, "height": 1}, "figures": []}]`
  _ = DrawingSet.from_json("\{\"parts\": {parts}, \"sheets\": {sheets}}") catch _ { return false }
  true
}

test "a number holds only ink and plain spaces, and a name holds some ink" {
  for char in invisible_chars() + chars_with("White_Space") {
    expect not is_accepted("{char}10", "arm") and not is_accepted("10{char}", "arm")
    expect is_accepted("10{char}a", "arm") == (char == ' ')
    expect is_accepted("10", "{char}arm") and not is_accepted("10", " {char}")
  }
}

test "a number may have letters and signs of any script" {
  expect is_accepted(
    each("12a", "12'", "12\u{2033}", "12₁", "12 bis", "Ⅲ–Ⅲ", "α", "１２", "12\u{f0a2}"),
    "arm",
  )
}

test "letters may be as high as a wide box is wide, but only if they're sideways" {
  (height, width) = each((4, 7), (5, 20))
  given = ":{height}.000,\"is_sideways\":false"
  expect refusal(given, ":{width},\"is_sideways\":true") == "accepted"
  expect refusal(given, ":{width + 1},\"is_sideways\":true") == "has letters larger than its box"
  expect refusal(given, ":{height}") == "accepted"
  expect refusal(given, ":{width}") == "has letters larger than its box"
}

test "upright lettering may have a tall, narrow box" {
  expect refusal(`"right":37.000`, `"right":31`) == "accepted"
  expect refusal(`"right":120.000`, `"right":101`) == "accepted"
}

data Letters is Json { box: Rect, letter_height: Mm, is_sideways: Bool = false }

fn Letters.fields(self) -> Text {
  object = json.encode(self)
  object[1..object.size - 1]
}

// Gives a label, a caption or a text a box that runs between two edges, in the direction that its
// letters stand. The other side is very short or very long.
fn letter_refusal(from: Mm, to: Mm, letter_height: Mm) -> Text {
  var set = sample_set()
  set.sheets[0].texts = [Lettering { text: "A", box: area(170, 60, 174, 64), letter_height: 4 }]
  sample = each(
    Letters { box: area(30, 60, 37, 64), letter_height: 4 },
    Letters { box: area(100, 170, 120, 175), letter_height: 5 },
    Letters { box: area(170, 60, 174, 64), letter_height: 4 },
  )

  (is_sideways, across) = (each(false, true), Mm(each(1, 1000)))
  box = if is_sideways { area(from, 0, to, across) } else { area(0, from, across, to) }
  refusal(sample.fields(), Letters { box, letter_height, is_sideways }.fields(), set)
}

test "a digit that fills its box is still accepted once it's rescaled and rounded" {
  // This was 3.5 mm high, from 84.4 to 87.9, and has been scaled to 123.08% about 50.
  expect letter_refusal(92.34, 96.647, 4.308) == "accepted"
}

// In ten-thousandths of a millimeter, which is one more place than can be supplied.
type Unrounded = Int where 10_000 <= it <= 1_000_000

fn rounded(length: Int) -> Mm { Mm.units((length + 5) / 10) }

test "rounding never gets letters refused, but any more than that does" (
  from: Unrounded,
  height: Unrounded,
) {
  (near, far) = (rounded(from), rounded(from + height))
  expect letter_refusal(near, far, rounded(height)) == "accepted"
  expect letter_refusal(near, far, far - near + 0.002) == "has letters larger than its box"
}

test "everything on a sheet is a mark" {
  var sheet = copy sample_set().sheets[0]
  sheet.texts.push(Lettering { text: "1/1", box: area(100, 26, 110, 31), letter_height: 5 })
  sheet.figures[0].section_lines = [
    SectionLine { name: "A-A", points: line([(99, 45), (99, 143)]) },
  ]
  expect sheet.marks().map(mark => "{mark.subject}") == [
    "figure 1",
    "the caption of figure 1",
    "label 10 in figure 1",
    "the pointer line of 10 in figure 1",
    "label 12 in figure 1",
    "the pointer line of 12 in figure 1",
    "section line A-A of figure 1",
    `the text "1/1"`,
  ]
}

fn refusal_with(fields: Str, text: Str?) -> Text {
  sheets = `"sheets": [{"paper": {"width": 1, "height": 1}, "figures": []}]`
  _ = DrawingSet.from_json("\{{fields}{sheets}}", text) catch e { return "{e}" }
  "accepted"
}

const unknown_field = "line 1: the name at column 15 isn't allowed here"

test "only a text lets parts be left out, or not_references be given" {
  expect refusal_with("", "") == "accepted"
  expect refusal_with("", none) == `"parts": is needed`

  fields = `"parts": [], "not_references": ["type 316"],`
  expect refusal_with(fields, "") == "accepted"
  expect refusal_with(fields, none) == unknown_field
}

test "with a text, a file is read as strictly as without" {
  expect refusal_with(`"not_references": [" "],`, "") == `"not_references[0]": can't be blank`

  unknown = `"parts": [], "description": null,`
  expect refusal_with(unknown, "") == unknown_field
  expect refusal_with(unknown, none) == unknown_field
}

test "a file with no sheet is refused in the same words, with a text or without" {
  (file, text): (Str, Str?) = each((`{"parts": [], "sheets": []}`, none), (`{"sheets": []}`, ""))
  expect DrawingSet.from_json(file, text) fails json.Error {
    path: "",
    reason: "needs at least one sheet",
    ..,
  }
}

test "a part that a text could mention can't be listed beside one, mentioned or not" {
  parts = `"parts": [{"number": "A", "name": "axis"}, {"number": "S10a", "name": "step"}],`
  expect refusal_with(parts, each("", "step S10a"))
    == `"parts[1]": number S10a is read from the text, so it can't be listed`
  expect refusal_with(parts.replace("S10a", each("010", "2.5", "12 bis")), "") == "accepted"
}
