import ./description { Description }
import ./samples { figure, invisible_chars, label, sheet }

fn named(number: Number, part: Name) -> Label { Label { ..label(number, 60), part } }

// Puts each label on a sheet of its own, in figures 1, 2 and so on.
fn set_of(parts: [(Number, Name)], labels: [Label]) -> DrawingSet {
  DrawingSet {
    parts: parts.map(((number, name)) => Part { number, name }),
    sheets: List.filled_by(labels.size, at => sheet([figure("{at + 1}", [labels[at]])])),
  }
}

fn messages(parts: [(Number, Name)], labels: [Label]) -> List<Text> {
  messages_on(set_of(parts, labels))
}

fn messages_on(set: DrawingSet) -> List<Text> {
  index = NumberIndex(set)
  findings = set.sheets.flat_map(checked => index.check_sheet(checked)) + check_parts(set, index)
  findings.map(finding => "{finding}")
}

test "a number may be described and drawn many times" {
  expect messages([("10", "arm"), ("10", "arm")], [label("10", 60), named("10", "arm")]) == []
}

test "numbers have to match exactly, in both directions" {
  expect messages([("12a", "pin")], [label("12A", 60)])
    == ["number 12A in figure 1 isn't in the description", "number 12a (pin) isn't in any drawing"]
}

test "every number that's at fault is named" {
  parts: List<(Number, Name)> = [("10", "arm"), ("12", "pin"), ("10", "cam"), ("12", "nut")]
  expect messages(parts, [label("14", 60), label("16", 60)]) == [
    "number 14 in figure 1 isn't in the description",
    "number 16 in figure 2 isn't in the description",
    "number 10 (arm) isn't in any drawing",
    `number 10 names both "arm" and "cam"`,
    "number 12 (pin) isn't in any drawing",
    `number 12 names both "pin" and "nut"`,
  ]
}

test "case and spacing don't make another part" {
  expect messages([("10", "écrou cap")], [named("10", " ÉCROU  Cap")]) == []
}

test "any other difference in a name makes another part" {
  other = each(
    "upper arms",
    "upperarm",
    "upper-arm",
    "arm upper",
    "upper",
    "arm",
    "upper arm 2",
    "üpper arm",
  )
  expect messages([("10", "upper arm")], [named("10", other)])
    == ["number 10 in figure 1 names both \"upper arm\" and \"{other}\""]
}

test "any kind of space may part a name's words" {
  spaced = each("upper\tarm", "upper\narm", "upper\u{a0}arm", "\u{3000}upper arm ")
  expect messages([("10", "upper arm")], [named("10", spaced)]) == []
}

test "a soft hyphen doesn't make another part" {
  expect messages([("10", "hous\u{ad}ing")], [named("10", "housing")]) == []
}

test "nothing that's invisible makes another part, wherever it is in the name" {
  for char in invisible_chars() {
    expect part_key("{char} e{char}\u{301}crou {char} c{char}ap{char}") == part_key("écrou cap")
  }
}

test "two parts may have the same name" {
  expect messages([("10", "screw"), ("12", "screw")], [label("10", 60), label("12", 60)]) == []
}

test "only the label that contradicts the description is at fault" {
  expect messages([("10", "arm")], [named("10", "arm"), named("10", "spring"), label("10", 60)])
    == [`number 10 in figure 2 names both "arm" and "spring"`]
}

test "a number that's described as two parts is at fault wherever it's drawn" {
  expect messages([("10", "arm"), ("10", "spring"), ("10", "arm")], [label("10", 60)]) == [
    `number 10 in figure 1 names both "arm" and "spring"`,
    `number 10 names both "arm" and "spring"`,
  ]
}

test "labels are compared with each other if the description is silent" {
  expect messages([], [named("10", "arm"), named("10", "spring")]) == [
    "number 10 in figure 1 isn't in the description",
    `number 10 in figure 1 names both "arm" and "spring"`,
    "number 10 in figure 2 isn't in the description",
    `number 10 in figure 2 names both "arm" and "spring"`,
  ]
}

type Few = Int where 0 <= it <= 2

test "the numbers pass just when the spec's three rules hold" (
  described: List<(Few, Few)>,
  first: (Few, Few?),
  rest: List<(Few, Few?)>,
) {
  drawn = [first] + rest
  namings = described + drawn.filter_map(((number, name)) => (number, try name))
  is_right = described.all(part => drawn.any(use => use.0 == part.0))
    and drawn.all(use => described.any(part => use.0 == part.0))
    and namings.all(a => namings.all(b => a.0 != b.0 or a.1 == b.1))

  parts = described.map(((number, name)) => (Number("{number}"), Name("part {name}")))
  labels = drawn.map(((number, part)) => {
    if part is some(name) { named("{number}", "part {name}") } else { label("{number}", 60) }
  })

  expect messages(parts, labels).is_empty() == is_right
}

fn by_text(text: Str, labels: [Label], parts: [(Number, Name)] = []) -> List<Text> {
  messages_on(DrawingSet { ..set_of(parts, labels), description: Description(text) })
}

fn names_both(in_figure: Int, name: Str, rival: Str) -> Text {
  "number 12 in figure {in_figure} names both \"{name}\" and \"{rival}\""
}

test "a number is described by a text just if it's mentioned as a part" {
  expect by_text("pins 12a-12c", [label("12b", 60)]) == []
  expect by_text(each("", "FIG. 12", "claim 12", "pin 12a", "pins 10-14"), [label("12", 60)])
    == ["number 12 in figure 1 isn't in the description"]
}

test "only the label that disagrees with the text is at fault" {
  labels = [
    named("12", "cam"),
    named("12", "hand lever"),
    named("12", "Hand Lever"),
    label("12", 60),
  ]
  expect by_text("Levers 12; lever 12", labels) == [names_both(1, "Levers", "cam")]
}

test "the text's first rival holds up every sheet that shows its number" {
  labels = [label("12", 60), named("12", "hand lever"), named("12", "lever"), named("12", "pin")]
  expect by_text("lever 12; levers 12; arm 12; cam 12", labels) == [
    names_both(1, "lever", "arm"),
    names_both(2, "lever", "arm"),
    names_both(3, "lever", "arm"),
    names_both(4, "lever", "pin"),
  ]
}

test "each name is compared with the first, and not with the one before" {
  expect by_text("axes 12; axe 12; ax 12", [label("12", 60)]) == []
  expect by_text("ax 12; axes 12; axe 12", [label("12", 60)]) == [names_both(1, "ax", "axe")]
}

test "labels that agree with the text but not with each other hold up every sheet" {
  labels = [named("12", "cam"), named("12", "lever"), named("12", "levers"), label("12", 60)]
  expect by_text("Lever 12", labels) == [
    names_both(1, "Lever", "cam"),
    names_both(2, "lever", "levers"),
    names_both(3, "lever", "levers"),
    names_both(4, "lever", "levers"),
  ]
}

test "beside a text, a listed part's name still has to match in full" {
  expect by_text("", [named("A", "Axis"), named("A", "long axis")], [("A", "axis")])
    == [`number A in figure 2 names both "axis" and "long axis"`]
}
