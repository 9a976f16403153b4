// Each mention as "#2" for a figure or "arm 12" for a part, and then each skipped word as "(2.5)".
fn reading(text: Str, not_references: [Name] = []) -> Text {
  found = Description(text, not_references)
  mentions = found.mentions.map(mention => match mention.topic {
    :figure => "#{mention.number}"
    :part(name) => "{name} {mention.number}"
  })

  (mentions + found.skipped.map(each => "({each.word})")).join(", ")
}

expect reading("") == "" and reading("No digit is here.") == ""

expect reading("[0001] FIGS. 1 and 2 show a housing 10.\n[0002] A lever (12) rests on a Step S10′.")
  == "#1, #2, housing 10, lever 12, Step S10′"

test "a word that isn't a number is skipped" {
  expect reading("arm 2.5, arm 012, arm 123456, arm s10, arm 10mm, arms 22,24, arm １０, H2O2 12")
    == "H2O2 12, (2.5), (012), (123456), (s10), (10mm), (22,24), (１０), (H2O2)"
}

test "a measurement is skipped" {
  unit = each(
    "%",
    " %",
    "°C",
    "\n°",
    " mm",
    "\u{a0}CM",
    " m",
    " inch",
    " inches",
    " degrees",
    " percent",
  )
  expect reading("gap 12{unit}") == "(12)"
  expect reading("pin 10, 12{unit} and 14") == "pin 10, (12), (14)"
}

test "a unit has to be a whole word, right after its number" {
  expect reading("pin 12" + each(" moves", ", mm", ". M", ") %", " inched")) == "pin 12"
}

test "joined numbers share a lead" {
  joiner = each(", ", " ,\n", " and ", " OR ", ", and ", ",or ", "-", " – ", " to ", " Through ")
  expect reading("pins 12{joiner}16{joiner}20") == "pins 12, pins 16, pins 20"
}

test "nothing else joins numbers" {
  between = each("; ", "/", ",, ", "--", "—", ", to ", " and/or ", " and, ", " and (", "), (", ". ")
  expect reading("pins 12{between}16") == "pins 12, (16)"
  expect reading("pins 12, 2.5, 16") == "pins 12, (2.5), (16)"
}

test "a lead reaches across spaces, parentheses and the point of FIG." {
  expect reading(each("arm\n\n12", "arm(12)", "arm ( (12", "arm [0002] 12")) == "arm 12"
  expect reading(each("FIG.2", "fig 2", "Figs. (2)", "FIGURE 2", "figures\n2")) == "#2"
}

test "a run with no lead is skipped" {
  before = each("", "(", "arm. ", "arm, ", "arm-", "arm) ", "arm [", "figure. ", "FIG . ", "FIG.. ")
  expect reading("{before}12 and 14") == "(12), (14)"
}

test "a run that's led by a word that names nothing is skipped" {
  leads =
    "a about an and approximately at between by claim claims from in is least of or than the to"
  for lead in leads.words() {
    expect reading("{lead} 12, 14; {lead.upper_ascii()} 16") == "(12), (14), (16)"
  }
}

test "any other lead names a part, even a number" {
  expect reading("with 2 arms; arm 12 14") == "with 2, arm 12, 12 14"
}

test "a section line's name is skipped" {
  expect reading("line 3-3; FIG. 2A – 2A") == "(3), (3), (2A), (2A)"
  expect reading("lines 3-3 and 4-4") == "(3), (3), (4), (4)"
  expect reading("pins 3, 3; line 3-3′") == "pins 3, pins 3, line 3, line 3′"
  expect reading("pins 3-3 and 12") == "pins 3, pins 3, pins 12"
}

test "each word has its own line" {
  found = Description("arms\n12 and\n14 are\n\n2.5 wide")
  expect found.mentions.map(mention => mention.line) == [2, 3]
  expect found.skipped == [Skipped { word: "2.5", line: 5 }]
}

test "a rising range of letters includes what's between its ends" {
  dash = each("-", "–", " to ", " through ")
  expect reading("pins 12a{dash}12c") == "pins 12a, pins 12b, pins 12c"
  expect reading("FIGS. S2X′{dash}S2Z′") == "#S2X′, #S2Y′, #S2Z′"
}

test "a rising range of digits includes what's between only for figures" {
  expect reading("FIGS. 8-11, 14 and 16 to 18") == "#8, #9, #10, #11, #14, #16, #17, #18"
  expect reading("pins 8-11") == "pins 8, pins 11"
}

test "any other range mentions just its ends" {
  (first, last) = each(
    ("4", "1"),
    ("2c", "2a"),
    ("2a", "3c"),
    ("2A", "2c"),
    ("2", "2c"),
    ("2a", "2c′"),
    ("1", "4A"),
    ("1′", "4′"),
    ("S1", "S4"),
    ("A1", "C1"),
  )
  expect reading("FIGS. {first}-{last}") == "#{first}, #{last}"
}

expect reading("pins 12a, 12c") == "pins 12a, pins 12c"
expect reading("FIGS. 2-4; FIGS. 1-6") == "#2, #3, #4, #1, #2, #4, #5, #6"
expect Description("FIGS.\n1 to\n3").mentions.map(mention => mention.line) == [2, 2, 3]

test "a range between two runs of figures joins the last of one to the first of the next" {
  expect reading("FIGS. 9 and 1 to FIGS. (3, 7–Figure 10") == "#9, #1, #2, #3, #7, #8, #9, #10"
  expect reading("FIGS. 1A-B to FIG. 1D; FIG. 3-FIG. 3") == "#1A, #1B, #1C, #1D, #3, #3"
  expect Description("FIG.\n1\nto\nFIG. 3").mentions.map(mention => mention.line) == [2, 2, 4]
}

test "nothing else makes a range of two runs" {
  between = each(" ", ", ", " or ", ", to ", ") to ", " to (", " to the ", "--", "—", " - to ")
  expect reading("FIG. 1{between}FIG. 3") == "#1, #3"
  expect reading("FIG. 1a to pin 1c to FIG. 1e") == "#1a, pin 1c, #1e"
  expect reading("FIG. 1 to FIG. 3-3 to FIG. 5 to FIG. 7", ["FIG. 7"]) == "#1, #5, (3), (3), (7)"
}

test "a short range reads as if its end were in full" {
  expect reading("pins S10a′–c′, 12X-Y and 14")
    == "pins S10a′, pins S10b′, pins S10c′, pins 12X, pins 12Y, pins 14"
  expect reading("pins 10a-b-d") == "pins 10a, pins 10b, pins 10c, pins 10d"
  expect reading("pins 10a-b to 10d") == "pins 10a, pins 10b, pins 10c, pins 10d"
  expect reading("pins 10a-b 12") == "pins 10a, pins 10b, 10b 12"
  expect reading("pin 10a-c mm") == "pin 10a"
}

test "nothing else is a short range" {
  end = each(
    "-a",
    "-b",
    "-D",
    " -d",
    "- d",
    "-\nd",
    "--d",
    "—d",
    " to d",
    ", d",
    "-d′",
    "-de",
    "-é",
  )
  expect reading("pin 10b{end} and 12") == "pin 10b, (12)"
  expect reading("pin 10-c; pin 10a′-c; pin 10a′-c'") == "pin 10, pin 10a′, pin 10a′"
}

test "a short range is skipped, and matches a phrase, as it's written" {
  expect reading("at 10a-c and 12") == "(10a), (12)"
  expect reading("type 10a-c", [each("type 10a", "10a-c")]) == "(10a)"
  expect reading("pin 10a-c clamp", ["C clamp"]) == "pin 10a"
  expect reading("pins 10a-b", ["10b", "10a-10b"]) == "pins 10a, pins 10b"
}

test "a number is skipped just where it's in one of the phrases" {
  text = each("type 316", "TYPE\n(316)", "ty\u{ad}pe [0002] 316")
  expect reading("{text}; pin 316; subtype 316; type 3160", ["Type 316"])
    == "pin 316, subtype 316, type 3160, (316)"
  expect reading("uses 316 steel; uses 316", ["316 Steel"]) == "uses 316, (316)"
}

test "a phrase's numbers match exactly, and its signs don't count" {
  expect reading("type 316L; type 316l", ["Type-316L"]) == "type 316l, (316L)"
  expect reading("pin 12", ["-"]) == "pin 12"
}

test "phrases may overlap, share a first word, end a run or hide a figure" {
  expect reading("size 1 x 2 x 3", ["1 x 2", "2 x 3"]) == "(1), (2), (3)"
  expect reading("type 304, type 316", ["type 304", "type 316"]) == "(304), (316)"
  expect reading("bolts 10, M8 and 12", ["M8"]) == "bolts 10, (M8), (12)"
  expect reading("FIG. 7 of Smith", ["fig. 7 of Smith"]) == "(7)"
}

test "any text can be read, with any lead and any phrases" (
  pieces: List<Text>,
  phrases: List<Name>,
) {
  found = Description(pieces.join(" 12 "), phrases)
  expect found.mentions.size + found.skipped.size >= pieces.size - 1
}

// The tests below start from the numbers that a writer means, and write a text that says so.
fn mentioned(text: Str) -> List<Text> { Description(text).mentions.map(each => Text(each.number)) }

type Digits = Int where 1 <= it <= 99_999
type Letter = u8 where 'a' <= it <= 'z'

table Dash | sign: Str {
  hyphen   | "-"
  en_dash  | "–"
  spaced   | " -\n"
  to       | " to "
  through  | " Through "
}

// Numbers that differ only in their letter, such as 10a′, 10b′ and 10c′.
data Series { digits: Digits, ends: (Letter, Letter), has_capitals: Bool, is_primed: Bool }

fn Series.numbers(self) -> List<Text> {
  var numbers = List<Text>()
  for letter in min(@ends.0, @ends.1)..=max(@ends.0, @ends.1) {
    number = "{@digits}{Char(letter)}{if @is_primed { "′" } else { "" }}"
    numbers.push(if @has_capitals { number.upper_ascii() } else { number })
  }

  numbers
}

test "a run of ranges mentions just the numbers that it stands for, in full or for short" (
  ranges: List<(Series, Dash, Bool)>,
) {
  var meant = List<Text>(), written = List<Text>()
  for (series, dash, prefers_short) in ranges {
    numbers = series.numbers()
    (first, last) = (numbers[0], numbers[numbers.size - 1])
    is_short = prefers_short and dash is :hyphen | :en_dash
    end = if is_short { last.trim_prefix("{series.digits}") } else { last[..] }
    written.push(if first == last { first } else { "{first}{dash.sign}{end}" })
    meant += numbers
  }

  expect mentioned(each("screws ", "FIGS. ") + written.join(", ")) == meant
}

type FewFigures = Int where 1 <= it <= 30

test "a range of figures mentions just those that it stands for, with one lead or with two" (
  series: Series,
  start: FewFigures,
  count: FewFigures,
  dash: Dash,
) {
  lead = each("FIG. ", "Figures ")
  second_lead = each("", "FIG. ", "figs.", "Figure\n")
  for meant in [series.numbers(), List.filled_by(count, at => "{start + at}")] {
    if meant.size < 2 { continue }
    expect mentioned("{lead}{meant[0]}{dash.sign}{second_lead}{meant[meant.size - 1]}") == meant
  }
}

table Prime        | sign: Str {
  apostrophe       | "'"
  curly_apostrophe | "’"
  single           | "′"
  double           | "\u{2033}"
  triple           | "‴"
  quote            | "\""
  curly_quote      | "”"
}

table Quotes | opening: Str | closing: Str {
  unquoted   | ""           | ""
  straight   | "\""         | "\""
  curly      | "“"          | "”"
  mixed      | "“"          | "\""
}

test "a number is read with all of its primes, and none of the quotes around it" (
  parts: List<(Digits, List<Prime>, Quotes)>,
) {
  space = each(" ", "\n")
  var meant = List<Text>(), text = ""
  for (digits, primes, quotes) in parts {
    // A double quote inside a quotation would close it.
    usable = primes.filter(prime => quotes is :unquoted or prime is not :quote | :curly_quote)
    number = "{digits}" + usable.map(prime => prime.sign).join("")
    text += "{quotes.opening}lever{space}{number}{quotes.closing}{space}"
    meant.push(number)
  }

  expect mentioned(text) == meant
}
