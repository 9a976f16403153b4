import ./geometry { Mm }
import ./samples { area, chars_with, invisible_chars, line, sample_set }

fn refusal(from: Str, to: Str) -> Text {
  _ = DrawingSet.from_json(json.encode(sample_set()).replace(from, to)) catch e {
    return "{e.reason}"
  }

  "accepted"
}

expect DrawingSet.from_json(json.encode(sample_set())) == sample_set()
expect DrawingSet.from_json(`{"parts": [], "sheets": []}`) fails json.Error { .. }

expect refusal(`"housing"`, `" "`) == "can't be blank"
expect refusal(`"12"`, `"12 "`) == "can't begin or end with a space"
expect refusal(`"12"`, `12`) == "must be a string"
expect refusal(`"labels"`, `"lables"`) == "line 1: lables isn't allowed here. Did you mean labels?"
expect refusal(`"right":140.000`, `"right":60`) == "needs a width and a height"
expect refusal(`"right":140.000`, `"right":59`) == "needs left <= right and top <= bottom"
expect refusal(`"right":140.000`, `"right":1000001`) == "must be -1000000 to 1000000"

expect refusal(`"right":140.000`, `"right":140.0001`)
  == "must have at most 3 digits after the point"

expect refusal(`"letter_height":4.000`, `"letter_height":9`) == "has letters larger than its box"
expect refusal(`"letter_height":4.000`, `"letter_height":8`) == "accepted"
expect refusal(`"letter_height":5.000`, `"letter_height":21`) == "has letters larger than its box"
expect refusal(`"letter_height":5.000`, `"letter_height":20`) == "accepted"
expect refusal(`"bottom":140.000`, `"bottom":50`) == "needs a width and a height"
expect refusal(`{"x":48.000,"y":62.000},`, "") == "needs at least two points"

test "a dot isn't a pointer line" {
  expect refusal(`{"x":80.000,"y":62.000}`, `{"x":48,"y":62}`) == "has no length"
}

test "a zero-width space can't make 10 into a second number" {
  expect refusal(`"12"`, `"10\u200b"`) == "can't hold an invisible character or a special space"
}

fn is_accepted(take number: Text, take name: Text) -> Bool {
  parts = "[\{\"number\": {json.quote(number)}, \"name\": {json.quote(name)}}]"
  sheets = `[{"paper": {"width": 1, "height": 1}, "figures": []}]`
  _ = DrawingSet.from_json("\{\"parts\": {parts}, \"sheets\": {sheets}}") catch _ { return false }
  true
}

test "a number holds only ink and plain spaces, and a name holds some ink" {
  for char in invisible_chars() + chars_with("White_Space") {
    expect not is_accepted("{char}10", "arm") and not is_accepted("10{char}", "arm")
    expect is_accepted("10{char}a", "arm") == (char == ' ')
    expect is_accepted("10", "{char}arm") and not is_accepted("10", " {char}")
  }
}

test "a number may have letters and signs of any script" {
  expect is_accepted(
    each("12a", "12'", "12\u{2033}", "12₁", "12 bis", "Ⅲ–Ⅲ", "α", "１２", "12\u{f0a2}"),
    "arm",
  )
}

test "lettering may stand sideways in a tall, narrow box" {
  expect refusal(`"right":48.000`, `"right":41`) == "accepted"
  expect refusal(`"right":110.000`, `"right":91`) == "accepted"
}

data Letters is Json { box: Rect, letter_height: Mm }

fn Letters.fields(self) -> Text {
  object = json.encode(self)
  object[1..object.size - 1]
}

// Gives the sample's label or caption a narrow box, which is upright or on its side.
fn letter_refusal(from: Mm, to: Mm, letter_height: Mm) -> Text {
  sample = each(
    Letters { box: area(40, 60, 48, 64), letter_height: 4 },
    Letters { box: area(90, 145, 110, 150), letter_height: 5 },
  )

  box = each(area(46, from, 47, to), area(from, 46, to, 47))
  refusal(sample.fields(), Letters { box, letter_height }.fields())
}

test "a digit that fills its box is still accepted once it's rescaled and rounded" {
  // This was 3.5 mm high, from 84.4 to 87.9, and has been scaled to 123.08% about 50.
  expect letter_refusal(92.34, 96.647, 4.308) == "accepted"
}

// In ten-thousandths of a millimeter, which is one more place than can be supplied.
type Unrounded = Int where 10_000 <= it <= 1_000_000

fn rounded(length: Int) -> Mm { Mm.units((length + 5) / 10) }

test "rounding never gets letters refused, but any more than that does" (
  from: Unrounded,
  height: Unrounded,
) {
  (near, far) = (rounded(from), rounded(from + height))
  expect letter_refusal(near, far, rounded(height)) == "accepted"
  expect letter_refusal(near, far, far - near + 0.002) == "has letters larger than its box"
}

test "everything on a sheet is a mark" {
  var sheet = copy sample_set().sheets[0]
  sheet.texts.push(Lettering { text: "1/1", box: area(100, 26, 110, 31), letter_height: 5 })
  sheet.figures[0].section_lines = [
    SectionLine { name: "A-A", points: line([(99, 45), (99, 143)]) },
  ]
  expect sheet.marks().map(mark => "{mark.subject}") == [
    "figure 1",
    "the caption of figure 1",
    "label 10 in figure 1",
    "the pointer line of 10 in figure 1",
    "label 12 in figure 1",
    "the pointer line of 12 in figure 1",
    "section line A-A of figure 1",
    `the text "1/1"`,
  ]
}
