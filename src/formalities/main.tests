// These tests run the real main on a simulated machine.
import formalities { Coordinate, Cut, Label, Lettering, Line, Mm, Number, Paper, Part, Sheet }
import json
import server/scenarios { CommandResult, run_command, start_command, write_file }
import ../samples { area, line, office_json, sample_set, sheet_of }

// Helpers: what the command is given

fn latch_sheets() -> List<Sheet> { [sheet_of("1", ["10", "12"]), sheet_of("2", ["14"])] }

const latch_text = """
  [0001] FIGS. 1 and 2 show a housing 10.
  [0002] A lever (12) rests on a spring 14.

  """

// The sheet of figure 1, with this line for its first label.
fn pointing(points: [(Coordinate, Coordinate)], labels: [Number] = ["10"]) -> Sheet {
  var sheet = sheet_of("1", labels)
  sheet.figures[0].labels[0].pointers = [line(points)]
  sheet
}

// A sheet for each figure.
fn unlabeled(figures: [Number]) -> List<Sheet> { figures.map(number => sheet_of(number)) }

// The latch's sheets, where label 12 names a hand lever in figure 1, and this part in figure 2.
fn beside_hand_lever(part: formalities.Name) -> List<Sheet> {
  var sheets: List<Sheet> = [sheet_of("1", ["10", "12"]), sheet_of("2", ["14", "12"])]
  sheets[0].figures[0].labels[1].part = "hand lever"
  sheets[1].figures[0].labels[1].part = part
  sheets
}

// The drawings' file for these sheets. It has `fields` in place of `parts`, or else it lists the
// number of every label.
fn file_of(sheets: [Sheet], fields: Str? = none) -> Text {
  if fields is some(given) {
    return json.encode(DrawingSet { parts: [], sheets }).replace(`"parts":[],`, given)
  }

  labels = sheets.flat_map(sheet => sheet.figures.flat_map(figure => figure.labels))
  parts = labels.map(label => Part { number: label.number, name: "part {label.number}" })
  json.encode(DrawingSet { parts, sheets })
}

// Helpers: running it

fn with_tool(scene: fn()) {
  set_json = json.encode(sample_set())
  scenarios.run(main, autostart: false, files: [("office", office_json), ("set", set_json)], scene)
}

fn run_on_json(drawings: Str, text: Str? = none) -> CommandResult {
  write_file("set", drawings)
  description = text else return run_command("office set")
  write_file("text", description)
  run_command("office set --description text")
}

// With a text, the file has no `parts`, unless `fields` gives them.
fn run_on(sheets: [Sheet], text: Str? = none, fields: Str? = none) -> CommandResult {
  run_on_json(file_of(sheets, if text is none { fields } else { fields else "" }), text)
}

// The two lines of advice for a sheet, with these sizes for its label and its figure.
fn advice_for(letter_height: Mm = 4, right: Mm = 160, bottom: Mm = 150) -> List<Text> {
  var sheet = sheet_of("1", ["10"])
  sheet.figures[0].box = area(60, 50, right, bottom)
  sheet.figures[0].labels[0].letter_height = letter_height
  run = run_on([sheet])
  expect run.exit_code == 1
  run.stdout.lines().last_items(3)[..2].map(each_line => Text(each_line.trim_start()))
}

// Helpers: what it gives back

// What a report says of one sheet. `advice` is its lines about rescaling.
type Outcome = ready | needs_editing(List<Text>) | off_scale(fault: Text, advice: List<Text>)

// All that the command gives back, with one outcome for each sheet.
fn report(sheets: [Outcome], description: [Str] = [], skipped: Str? = none) -> CommandResult {
  var lines = List<Text>()
  for at, outcome in sheets {
    lines.push("Sheet {at + 1}: {status(outcome is :ready)}")
    lines += match outcome {
      :ready => []
      :needs_editing(faults) =>
        faults.map(fault => "  - {fault}") + ["  Rescaling alone can't fix it."]
      :off_scale(fault, advice) => ["  - {fault}"] + advice.map(each => "  {each}")
    }
  }

  if not description.is_empty() { lines.push("Description: needs correction") }
  lines += description.map(fault => "  - {fault}")
  if skipped is some(words) { lines.push("Skipped: {words}") }
  is_ready = description.is_empty() and sheets.all(outcome => outcome is :ready)
  lines.push("The set, for Sample office: {status(is_ready)}\n")
  CommandResult { exit_code: if is_ready { 0 } else { 1 }, stdout: lines.join("\n") }
}

fn status(is_ready: Bool) -> Str {
  if is_ready { "ready" } else { "needs correction" }
}

fn refused(message: Str) -> CommandResult {
  CommandResult { exit_code: 2, stderr: "formalities: {message}\n" }
}

fn oversized(place: Str) -> CommandResult {
  refused("set: \"sheets[0].{place}\": has letters larger than its box")
}

const off_label = "the pointer line of 10 in figure 1 doesn't start at its label"
const off_figure = "the pointer line of 10 in figure 1 doesn't lead to its figure"

// Options, files and exit codes

test "a set that's ready exits with 0" with scenarios {
  with_tool(() => { expect run_command("office set") == report([:ready]) })
}

test "a set that needs correction exits with 1" with scenarios {
  var set = sample_set()
  set.sheets[0].paper.width = 200
  set.sheets[0].figures[0].box = area(60, 50, 190, 140)
  with_tool(() => {
    expect run_on_json(json.encode(set)) == report([
      :needs_editing([
        "the office doesn't accept paper of 200 mm by 297 mm",
        "figure 1 reaches 5 mm into the right margin",
      ]),
    ])
  })
}

test "--json prints the report as JSON" with scenarios {
  sheets = `"sheets":[{"sheet":1,"ready":true,"findings":[]}]`
  expected = json.pretty(`{"office":"Sample office","ready":true,` + sheets + `,"description":[]}`)
  with_tool(() => {
    expect run_command("office set --json") == CommandResult { stdout: expected + "\n" }
  })
}

test "--json may be repeated, since that loses nothing" with scenarios {
  with_tool(() => {
    expect run_command("office set --json --json") == run_command("office set --json")
  })
}

test "a second text is refused, however it's given" with scenarios {
  options = each(
    "--description a.txt --description b.txt",
    "--description=a.txt --json --description=b.txt",
    "--description b.txt --description b.txt",
    "--description=missing --description b.txt",
  )
  with_tool(() => {
    write_file("set", file_of([sheet_of("1", ["10"])], `"parts":[],`))
    write_file("a.txt", "FIG. 2 shows a washer 22.")
    write_file("b.txt", "FIG. 1 shows a housing 10.")
    expect run_command("office set --description b.txt") == report([:ready])
    run = run_command("office set {options}")
    expect run.exit_code == 2 and run.stdout == ""
    expect run.stderr.contains("--description was given twice")
  })
}

test "a file that can't be used is named, and exits with 2" with scenarios {
  with_tool(() => {
    write_file("bare", `{}`)
    expect run_command("office x") == refused("x: no such file or folder")
    expect run_command("office bare") == refused(`bare: "parts": is needed`)
    expect run_command("bare set") == refused(`bare: "name": is needed`)
    expect run_command("office").exit_code == 2
  })
}

test "a text that's missing or isn't UTF-8 is refused" with scenarios {
  with_tool(() => {
    write_file("latin", [0xe9, 'c', 'r', 'o', 'u'])
    expect run_command("office set --description x") == refused("x: no such file or folder")
    expect run_command("office set --description latin") == refused("latin: it isn't UTF-8 text")
  })
}

test "a line break in a name can't forge a line of the report" with scenarios {
  with_tool(() => {
    write_file("office", office_json.replace("Sample office", `x\nSheet 2`))
    expect run_command("office set").stdout.lines().size == 2
  })
}

test "a report that can't be written exits with 3" with scenarios {
  with_tool(() => {
    process = start_command("office set")
    process.close_output()
    expect process.wait_for_exit(1m) == 3
  })
}

test "a sheet's findings come in one order, and JSON gives each its rule" with scenarios {
  var sheets: List<Sheet> = [sheet_of("1"), sheet_of("2", ["10"])]
  edit view = sheets[1].figures[0]
  if edit view.caption is some(caption) { caption.text = "FIG. 3" }
  view.section_of = Cut { figure: "1", line: "A-A" }
  view.labels[0].letter_height = 3
  view.labels[0].pointers = []
  faults: List<Text> = [
    "label 10 in figure 2 has letters 3 mm high, and the minimum is 3.2 mm",
    "label 10 in figure 2 has no pointer line, and isn't underlined",
    "number 10 in figure 2 isn't in the description",
    `figure 2 is captioned "FIG. 3", and should be "FIG. 2"`,
    "figure 2 is taken along section line A-A of figure 1, which isn't drawn",
    "figure 2 isn't in the description",
  ]

  with_tool(() => {
    expect run_on(sheets, "FIG. 1 shows it.") == report([:ready, :needs_editing(faults)])

    as_json = json.parse(run_command("office set --description text --json").stdout)
    findings = as_json.at("sheets").item(1).at("findings")
    for at, rule in ["lettering", "pointers", "numbers", "figures", "sections", "figures"] {
      expect findings.item(at).at("rule").text() == rule
    }
  })
}

// Lettering

test "a height in points doesn't pass for millimeters in a wide box" with scenarios {
  in_points = file_of([sheet_of("1", ["10"])]).replace(
    `"right":120.000,"bottom":175.000},"letter_height":5.000`,
    `"right":112,"bottom":172.1},"letter_height":6`,
  )

  with_tool(() => {
    expect run_on_json(in_points) == oversized("figures[0].caption")
  })
}

test "letters may be a thousandth of a millimeter higher than their box" with scenarios {
  set_json = file_of([sheet_of("1", ["10"])])
  with_tool(() => {
    expect run_on_json(set_json.replace(`"letter_height":4.000`, `"letter_height":4.001`))
      == report([:ready])
    expect run_on_json(set_json.replace(`"letter_height":4.000`, `"letter_height":4.002`))
      == oversized("figures[0].labels[0]")
  })
}

test "sideways letters have to fit their box's width, and not its height" with scenarios {
  texts =
    `"texts":[{"text":"A","box":{"left":170,"top":60,"right":174,"bottom":63},"letter_height":4`
  var turned = sheet_of("1", ["10"])
  turned.figures[0].caption = Lettering {
    text: "FIG. 1",
    box: area(170, 90, 172.1, 102),
    letter_height: 2,
    is_sideways: true,
  }

  plain = file_of([sheet_of("1", ["10"])])
  in_points = file_of([turned]).replace(`"letter_height":2.000`, `"letter_height":6`)
  with_tool(() => {
    expect run_on_json(plain.replace(`"texts":[]`, texts + "}]")) == oversized("texts[0]")
    expect run_on_json(plain.replace(`"texts":[]`, texts + `,"is_sideways":true}]`))
      == report([:ready])
    expect run_on_json(in_points) == oversized("figures[0].caption")
  })
}

test "a line only runs through a label whose box isn't the same as its own label's" with scenarios {
  var same = pointing([(33, 61), (70, 61)], ["10", "12"])
  same.figures[0].labels[1].box = area(30, 60, 37, 64)
  same.figures[0].labels[1].pointers = [line([(33, 63), (70, 63)])]
  var wider = copy same
  wider.figures[0].labels[1].box = area(30, 60, 38, 64)
  overlap = "label 10 in figure 1 overlaps label 12 in figure 1"
  with_tool(() => {
    expect run_on([same]) == report([:needs_editing([overlap])])
    expect run_on([wider]) == report([
      :needs_editing([
        overlap,
        "the pointer line of 12 in figure 1 runs through label 10 in figure 1",
        "the pointer line of 10 in figure 1 runs through label 12 in figure 1",
      ]),
    ])
  })
}

// Pointer lines

test "a label that's moved without its pointer line needs correction" with scenarios {
  var sheet = sheet_of("1", ["10"])
  edit moved = sheet.figures[0].labels[0]
  moved.box = area(30, 200, 37, 204)
  moved.is_underlined = each(false, true)
  with_tool(() => {
    expect run_on([sheet]) == report([:needs_editing([off_label])])
  })
}

test "a line may stop two letter heights short of its label and its figure" with scenarios {
  with_tool(() => {
    expect run_on([pointing([(45, 72), (52, 158)])]) == report([:ready])
    expect run_on([pointing([(52, 158), (45, 72)])]) == report([:ready])
    expect run_on([pointing([(45.001, 72), (52, 158)])]) == report([:needs_editing([off_label])])
    expect run_on([pointing([(45, 72), (52, 158.001)])]) == report([:needs_editing([off_figure])])
  })
}

test "a line has to leave its label's box, even over the artwork" with scenarios {
  var sheet = pointing([(101, 102), (107, 102)])
  sheet.figures[0].labels[0].box = area(100, 100, 107, 104)
  with_tool(() => {
    expect run_on([sheet]) == report([:needs_editing([off_figure])])
  })
}

test "neither of two swapped lines starts at its label" with scenarios {
  (first, last) = each((37, 70), (38, 70), (70, 37), (70, 38))
  var sheet = pointing([(Mm(first), 72), (Mm(last), 72)], ["10", "12"])
  sheet.figures[0].labels[1].pointers = [line([(Mm(first), 62), (Mm(last), 62)])]
  with_tool(() => {
    expect run_on([sheet]) == report([:needs_editing([off_label, off_label.replace("10", "12")])])
  })
}

test "a line may start as near to another label as to its own, but no nearer" with scenarios {
  both: List<Number> = ["10", "12"]  // They're at heights 60 to 64 and 70 to 74.
  with_tool(() => {
    expect run_on([pointing([(37, 67), (70, 67)], both)]) == report([:ready])
    expect run_on([pointing([(42, 69), (70, 69)], both)]) == report([:ready])
    expect run_on([pointing([(37, 67.001), (70, 67.001)], both)])
      == report([:needs_editing([off_label])])
  })
}

test "a stray line still counts for the margins" with scenarios {
  in_margin = "the pointer line of 10 in figure 1 reaches 5 mm into the left margin"
  with_tool(() => {
    expect run_on([pointing([(30, 62), (20, 62)])])
      == report([:needs_editing([in_margin, off_figure])])
  })
}

test "stray lines are listed after bare labels, and before crossings" with scenarios {
  var sheet = pointing([(80, 60), (80, 120)])
  fork: List<Line> = [line([(37, 92), (100, 92)]), line([(37, 92), (45, 110)])]
  sheet.figures[0].labels += [
    Label { number: "12", box: area(30, 90, 37, 94), letter_height: 4, pointers: fork },
    Label { number: "14", box: area(30, 130, 37, 134), letter_height: 4 },
  ]

  with_tool(() => {
    expect run_on([sheet]) == report([
      :needs_editing([
        "label 14 in figure 1 has no pointer line, and isn't underlined",
        off_label,
        "the pointer line of 12 in figure 1 doesn't lead to its figure",
        "the pointer line of 10 in figure 1 crosses the pointer line of 12 in figure 1",
      ]),
    ])
  })
}

test "a fork's lines cross unless both are listed from their shared end" with scenarios {
  var sheet = sheet_of("1", ["10"])
  edit fork = sheet.figures[0].labels[0].pointers
  fork = [line([(37, 62), (70, 55)]), line([(37, 62), (70, 70)])]
  turned: List<Size> = each([], [0], [1], [0, 1])
  for at in turned { fork[at] = fork[at].reversed() }
  crossing = "the pointer line of 10 in figure 1 crosses the pointer line of 10 in figure 1"
  with_tool(() => {
    expect run_on([sheet])
      == report([if turned.is_empty() { :ready } else { :needs_editing([crossing]) }])
  })
}

// Rescaling

test "the margins are measured on the sheet's own paper" with scenarios {
  var sheet = sheet_of("1", ["10"])
  sheet.paper = Paper { width: 215.9, height: 279.4 }
  sheet.figures[0].box = area(60, 50, 160, 280)
  advice: List<Text> = [
    "Rescaling alone fixes it, at any scale from 80% to 106.26%.",
    "Keep the size, and move the top left corner from (30 mm, 50 mm) to (30 mm, 39.4 mm).",
  ]

  with_tool(() => {
    expect run_on([sheet])
      == report([:off_scale("figure 1 reaches 10.6 mm into the bottom margin", advice)])
  })
}

test "an enlargement is rounded up, and the move is for the rounded scale" with scenarios {
  with_tool(() => {
    expect advice_for(letter_height: 2.8) == [
      "Rescaling alone fixes it, at any scale from 114.29% to 130.76%.",
      "Scale everything to 115%, and keep the top left corner at (30 mm, 50 mm).",
    ]
    expect advice_for(letter_height: 3, bottom: 280) == [
      "Rescaling alone fixes it, at any scale from 106.67% to 113.91%.",
      "Scale everything to 107%, and move the top left corner from (30 mm, 50 mm) to (30 mm, 40.9 mm).",
    ]
    expect advice_for(letter_height: 3.199) == [
      "Rescaling alone fixes it, at any scale from 100.04% to 130.76%.",
      "Scale everything to 101%, and keep the top left corner at (30 mm, 50 mm).",
    ]
  })
}

test "a reduction is rounded down, and the move is for the rounded scale" with scenarios {
  with_tool(() => {
    expect advice_for(right: 210) == [
      "Rescaling alone fixes it, at any scale from 80% to 94.44%.",
      "Scale everything to 94%, and move the top left corner from (30 mm, 50 mm) to (25.8 mm, 50 mm).",
    ]
    expect advice_for(right: 200.001) == [
      "Rescaling alone fixes it, at any scale from 80% to 99.99%.",
      "Scale everything to 99%, and move the top left corner from (30 mm, 50 mm) to (26.699 mm, 50 mm).",
    ]
  })
}

test "a scale that's already whole stays as it is" with scenarios {
  with_tool(() => {
    expect advice_for(letter_height: 2.56) == [
      "Rescaling alone fixes it, at any scale from 125% to 130.76%.",
      "Scale everything to 125%, and keep the top left corner at (30 mm, 50 mm).",
    ]
    expect advice_for(right: 230) == [
      "Rescaling alone fixes it, at any scale from 80% to 85%.",
      "Scale everything to 85%, and move the top left corner from (30 mm, 50 mm) to (25 mm, 50 mm).",
    ]
    expect advice_for(right: 198) == [
      "Rescaling alone fixes it, at any scale from 80% to 101.19%.",
      "Keep the size, and move the top left corner from (30 mm, 50 mm) to (27 mm, 50 mm).",
    ]
  })
}

test "a range with no whole percent gets an exact scale, and an empty one none" with scenarios {
  with_tool(() => {
    expect advice_for(letter_height: 2.8, right: 178) == [
      "Rescaling alone fixes it, at any scale from 114.29% to 114.86%.",
      "Scale everything to 114.29%, and move the top left corner from (30 mm, 50 mm) to (25.85 mm, 50 mm).",
    ]
    expect advice_for(letter_height: 3.4, right: 210) == [
      "Rescaling alone fixes it, at any scale from 94.12% to 94.44%.",
      "Scale everything to 94.44%, and move the top left corner from (30 mm, 50 mm) to (25.008 mm, 50 mm).",
    ]
    expect advice_for(letter_height: 2) == [
      "Rescaling alone can't fix it.",
      "The lettering needs at least 160%, and the margins allow at most 130.76%.",
    ]
  })
}

test "rescaling fixes small letters, unless their line is stray" with scenarios {
  var near = pointing([(42, 62), (70, 70)]), stray = pointing([(43, 62), (70, 70)])
  near.figures[0].labels[0].letter_height = 2.8
  stray.figures[0].labels[0].letter_height = 2.8
  small = "label 10 in figure 1 has letters 2.8 mm high, and the minimum is 3.2 mm"
  advice: List<Text> = [
    "Rescaling alone fixes it, at any scale from 114.29% to 130.76%.",
    "Scale everything to 115%, and keep the top left corner at (30 mm, 50 mm).",
  ]
  with_tool(() => {
    expect run_on([near]) == report([:off_scale(small, advice)])
    expect run_on([stray]) == report([:needs_editing([small, off_label])])
  })
}

test "rescaling fixes small letters, unless their figure isn't mentioned" with scenarios {
  var sheets = latch_sheets()
  sheets[1].figures[0].labels[0].letter_height = 2.8
  small = "label 14 in figure 2 has letters 2.8 mm high, and the minimum is 3.2 mm"
  advice: List<Text> = [
    "Rescaling alone fixes it, at any scale from 114.29% to 130.76%.",
    "Scale everything to 115%, and keep the top left corner at (30 mm, 50 mm).",
  ]
  with_tool(() => {
    expect run_on(sheets, latch_text) == report([:ready, :off_scale(small, advice)])
    expect run_on(sheets, latch_text.replace("FIGS. 1 and 2 show", "FIG. 1 shows"))
      == report([:ready, :needs_editing([small, "figure 2 isn't in the description"])])
  })
}

// Numbers and names

test "a number that's drawn nowhere holds up the set, but no sheet" with scenarios {
  var set = sample_set()
  set.parts.push(formalities.Part { number: "14", name: "spring" })
  with_tool(() => {
    expect run_on_json(json.encode(set))
      == report([:ready], ["number 14 (spring) isn't in any drawing"])
  })
}

test "the description's text takes the place of its parts" with scenarios {
  with_tool(() => {
    expect run_on(latch_sheets(), latch_text) == report([:ready, :ready])
    expect run_on(latch_sheets(), latch_text.replace("housing 10", "housing\n1\u{ad}0"))
      == report([:ready, :ready])
    expect run_command("office set") == refused(`set: "parts": is needed`)
  })
}

test "what a text gains is found, at the first line that shows it" with scenarios {
  more = """
    FIG.3 shows washers 22, 24 on the levers 12.
    Each washer 22 touches the arm 12 and the cam 12.
    """
  with_tool(() => {
    expect run_on(latch_sheets(), latch_text + more) == report(
      [:needs_editing([`number 12 in figure 1 names both "lever" and "arm"`]), :ready],
      [
        "line 3: figure 3 isn't in any drawing",
        "line 3: number 22 (washers) isn't in any drawing",
        "line 3: number 24 (washers) isn't in any drawing",
        `line 4: number 12 names both "lever" and "arm"`,
      ],
    )
  })
}

test "words that mention nothing are shown, and not_references adds to them" with scenarios {
  more = """
    It's 2.5 mm thick, and turns between 20 and 30 degrees at line 3-3.
    1. The housing 10 of claim 2, of type 316 steel.
    """
  skipped = "2.5 (line 3), 20 (line 3), 30 (line 3), 3 (line 3), 3 (line 3), 1 (line 4), 2 (line 4)"
  with_tool(() => {
    expect run_on(latch_sheets(), latch_text + more)
      == report([:ready, :ready], ["line 4: number 316 (type) isn't in any drawing"], skipped)
    expect run_on(latch_sheets(), latch_text + more, `"not_references": ["Type 316"],`)
      == report([:ready, :ready], skipped: "{skipped}, 316 (line 4)")

    as_json = json.parse(run_command("office set --description text --json").stdout)
    first = as_json.at("skipped").item(0)
    expect first.at("word").text() == "2.5" and first.at("line").int() == 3
  })
}

test "a set's only figure needs no mention, but its numbers do" with scenarios {
  sheets: List<Sheet> = [sheet_of("1", ["10"])]
  text = "The figure shows an assembly 10. Two Assemblies 10 may be joined."
  with_tool(() => {
    expect run_on(sheets, text) == report([:ready])
    expect run_on(sheets, "")
      == report([:needs_editing(["number 10 in figure 1 isn't in the description"])])
  })
}

test "beside a text, parts is only for what the text can't mention" with scenarios {
  sheets: List<Sheet> = [sheet_of("1", ["10", "12"]), sheet_of("2", ["14", "A"])]
  axis = `"parts": [{"number": "A", "name": "axis"}],`
  with_tool(() => {
    expect run_on(sheets, latch_text)
      == report([:ready, :needs_editing(["number A in figure 2 isn't in the description"])])
    expect run_on(sheets, latch_text, axis) == report([:ready, :ready])
    expect run_on(sheets, latch_text, `"parts": [{"number": "10", "name": "housing"}],`)
      == refused(`set: "parts[0]": number 10 is read from the text, so it can't be listed`)
    expect run_on(latch_sheets(), "pin 16 {latch_text}", axis) == report(
      [:ready, :ready],
      ["number A (axis) isn't in any drawing", "line 1: number 16 (pin) isn't in any drawing"],
    )
  })
}

test "labels have to agree with the text, and then with each other" with scenarios {
  with_tool(() => {
    expect run_on(beside_hand_lever("Hand Lever"), latch_text) == report([:ready, :ready])
    expect run_on(beside_hand_lever("cam"), latch_text)
      == report([:ready, :needs_editing([`number 12 in figure 2 names both "lever" and "cam"`])])
    expect run_on(beside_hand_lever("foot lever"), latch_text) == report([
      :needs_editing([`number 12 in figure 1 names both "hand lever" and "foot lever"`]),
      :needs_editing([`number 12 in figure 2 names both "hand lever" and "foot lever"`]),
    ])
  })
}

test "a number's rival is its label's, or the latest in parts, or a text's first" with scenarios {
  var plain = sheet_of("1", ["10"]), nut = sheet_of("1", ["10"])
  nut.figures[0].labels[0].part = "nut"
  parts = ["arm", "cam", "pin"].map(name => Part { number: "10", name })
  in_parts = `number 10 names both "arm" and "pin"`
  with_tool(() => {
    expect run_on_json(json.encode(DrawingSet { parts, sheets: [plain] }))
      == report([:needs_editing([`number 10 in figure 1 names both "arm" and "pin"`])], [in_parts])
    expect run_on_json(json.encode(DrawingSet { parts, sheets: [nut] }))
      == report([:needs_editing([`number 10 in figure 1 names both "arm" and "nut"`])], [in_parts])
    expect run_on([plain], "An arm 10 holds a cam 10 and a pin 10.") == report(
      [:needs_editing([`number 10 in figure 1 names both "arm" and "cam"`])],
      [`line 1: number 10 names both "arm" and "cam"`],
    )
  })
}

// Ranges in a text

test "ranges mention what's between their ends, and figure 2 isn't 2B" with scenarios {
  sheets: List<Sheet> = [
    sheet_of("1", ["10a", "10c"]),
    sheet_of("2A", ["12", "16"]),
    sheet_of("2B"),
    sheet_of("4"),
  ]
  text = "Figures 1-4 and 2A show screws 10a-10c and pins 12 to 16."
  with_tool(() => {
    expect run_on(sheets, text) == report(
      [:ready, :ready, :needs_editing(["figure 2B isn't in the description"]), :ready],
      ["line 1: figure 3 isn't in any drawing", "line 1: number 10b (screws) isn't in any drawing"],
    )
  })
}

test "a short range of parts needs them all, and its run goes on" with scenarios {
  text = "FIG. 1 shows screws 10a-c and 12."
  with_tool(() => {
    expect run_on([sheet_of("1", ["10a"])], text) == report(
      [:ready],
      [
        "line 1: number 10b (screws) isn't in any drawing",
        "line 1: number 10c (screws) isn't in any drawing",
        "line 1: number 12 (screws) isn't in any drawing",
      ],
    )
    expect run_on([sheet_of("1", ["10a", "10b", "10c", "12"])], text) == report([:ready])
  })
}

test "a short range of figures needs them all" with scenarios {
  text = "FIGS. 1A–C show it."
  with_tool(() => {
    expect run_on(unlabeled(["1A", "1B", "1C"]), text) == report([:ready, :ready, :ready])
    expect run_on(unlabeled(["1A", "1C"]), text)
      == report([:ready, :ready], ["line 1: figure 1B isn't in any drawing"])
  })
}

test "a letter asks for nothing if it ends no range, or one that's skipped" with scenarios {
  with_tool(() => {
    for written in ["10b-a", "10b-D", "10b - d"] {
      expect run_on([sheet_of("1", ["10b"])], "A screw {written} turns.") == report([:ready])
    }

    expect run_on([sheet_of("1")], "It bends at 10a-c.")
      == report([:ready], skipped: "10a (line 1)")
  })
}

test "a range of figures may repeat its lead" with scenarios {
  text = "FIG. 1 to FIG. 3 show it."
  with_tool(() => {
    expect run_on(unlabeled(["1", "2", "3"]), text) == report([:ready, :ready, :ready])
    expect run_on(unlabeled(["1", "3"]), text)
      == report([:ready, :ready], ["line 1: figure 2 isn't in any drawing"])
    expect run_on(unlabeled(["2A", "2C"]), "Figure 2A through Figure 2C show it.")
      == report([:ready, :ready], ["line 1: figure 2B isn't in any drawing"])
  })
}

test "a repeated lead asks for no more in a list, in a falling range, or of parts" with scenarios {
  with_tool(() => {
    expect run_on(unlabeled(["1", "3"]), "FIG. 1 and FIG. 3 show it.") == report([:ready, :ready])
    expect run_on(unlabeled(["1", "3"]), "FIG. 3 to FIG. 1 show it.") == report([:ready, :ready])
    expect run_on([sheet_of("1", ["12a", "12c"])], "It joins pin 12a to pin 12c.")
      == report([:ready])
  })
}

// Primes in a text

test "a number with a double or triple prime is a part of its own" with scenarios {
  primed = "12" + each("\u{2033}", "‴", "\"", "”")
  text = "FIG. 1 shows levers 12, 12′ and {primed}."
  with_tool(() => {
    expect run_on([sheet_of("1", ["12", "12′"])], text)
      == report([:ready], ["line 1: number {primed} (levers) isn't in any drawing"])
    expect run_on([sheet_of("1", ["12", "12′", primed])], text) == report([:ready])
  })
}

test "a number with a double prime has its own name, and can't be in parts" with scenarios {
  cam = "12\u{2033}"
  text = "FIG. 1 shows a lever 12, an arm 12′ and a cam {cam}."
  sheets: List<Sheet> = [sheet_of("1", ["12", "12′", cam])]
  with_tool(() => {
    expect run_on(sheets, text) == report([:ready])
    expect run_on(sheets, text, `"parts": [{"number": "` + cam + `", "name": "cam"}],`)
      == refused("set: \"parts[0]\": number \"{cam}\" is read from the text, so it can't be listed")
  })
}

test "a double quote is a prime unless it closes a quotation" with scenarios {
  with_tool(() => {
    expect run_on([sheet_of("1", ["12"])], "The “lever 12” turns.") == report([:ready])
    expect run_on([sheet_of("1", ["12"])], `The "lever 12" turns.`) == report([:ready])
    expect run_on([sheet_of("1", ["12"])], "The “lever 12” turns a cam 12”.")
      == report([:ready], ["line 1: number 12” (cam) isn't in any drawing"])
  })
}

test "a double quote is no prime after a lone letter, so it ends no short range" with scenarios {
  sheet = sheet_of("1", [`10a"`])
  with_tool(() => {
    expect run_on([sheet], `Levers 10a"-c" turn.`) == report([:ready])
    expect run_on([sheet], `Levers 10a"-10c" turn.`) == report(
      [:ready],
      [
        `line 1: number 10b" (Levers) isn't in any drawing`,
        `line 1: number 10c" (Levers) isn't in any drawing`,
      ],
    )
  })
}

test "an inch mark is read as a prime, unless it's in not_references" with scenarios {
  (sheet, text) = (sheet_of("1", ["12"]), `The "pipe 12" fits a pipe 12" long.`)
  with_tool(() => {
    expect run_on([sheet], text)
      == report([:ready], [`line 1: number 12" (pipe) isn't in any drawing`])
    expect run_on([sheet], text, `"not_references": ["pipe 12\""],`)
      == report([:ready], skipped: `12" (line 1)`)
  })
}
