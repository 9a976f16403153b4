import ./drawings { Area, Cut, Subject }
import ./geometry { Length }
import ./samples { area, sample_office, sample_set }

fn report_with(box: Area, letter_height: Length) -> Report {
  var set = sample_set()
  set.sheets[0].figures[0].box = box
  set.sheets[0].figures[0].labels[0].letter_height = letter_height
  formalities.check(sample_office(), set)
}

test "the advice says how to rescale, or why no scale fits" {
  expect advice(report_with(area(60, 50, 130, 140), 3).sheets[0].verdict) == [
    "Rescaling alone fixes it, at any scale from 106.67% to 170%.",
    "Scale everything to 107%, and keep the top left corner at (30 mm, 50 mm).",
  ]
  expect advice(report_with(area(60, 50, 198, 140), 4).sheets[0].verdict) == [
    "Rescaling alone fixes it, at any scale from 80% to 101.19%.",
    "Keep the size, and move the top left corner from (30 mm, 50 mm) to (27 mm, 50 mm).",
  ]
  expect advice(report_with(area(60, 50, 198, 140), 3).sheets[0].verdict) == [
    "Rescaling alone can't fix it.",
    "The lettering needs at least 106.67%, and the margins allow at most 101.19%.",
  ]
}

test "JSON has the findings, and a rescale only if one fixes the sheet" {
  expected = [
    `{"office":"Sample office","ready":false,"sheets":[{"sheet":1,"ready":false,"findings":[`,
    `{"rule":"margins","message":"figure 1 reaches 3 mm into the right margin"}],`,
    `"rescale":{"scale":100.00,"from":{"x":30.000,"y":50.000},"to":{"x":27.000,"y":50.000}},`,
    `"scale_range":{"smallest":80.00,"largest":101.19}}],"description":[]}`,
  ]
  expect as_json(report_with(area(60, 50, 198, 140), 4)) == json.pretty(expected.join("")) + "\n"

  stuck = as_json(report_with(area(60, 50, 198, 140), 3))
  expect stuck.contains(`"scale_range"`) and not stuck.contains(`"rescale"`)
}

const latch_json: Str = embed "../examples/latch.json"

test "the library and JSON have the rounded scale and its move, beside the exact range" {
  report = formalities.check(sample_office(), drawings.DrawingSet.from_json(latch_json))
  expect report.sheets[1].verdict == :rescale(
    Rescale { scale: 115, from: Point { x: 60, y: 50 }, to: Point { x: 34, y: 50 } },
    ScaleRange { smallest: 114.29, largest: 121.42 },
  )

  expected = [
    `"rescale":{"scale":115.00,"from":{"x":60.000,"y":50.000},"to":{"x":34.000,"y":50.000}},`,
    `"scale_range":{"smallest":114.29,"largest":121.42}}`,
  ]
  expect as_json(report).words().list().join("").contains(expected.join(""))
}

test "each sheet's verdict is written in its own place, as text and as JSON" {
  range = ScaleRange { smallest: 120, largest: 90.5 }
  small = Finding.small_lettering(:caption("2"), 2.5, 3)
  report = Report {
    office: "Here",
    sheets: [
      SheetReport { verdict: :needs_editing, findings: [:no_figure] },
      SheetReport { verdict: :no_scale_fits(range), findings: [small] },
      SheetReport { verdict: :ready, findings: [] },
    ],
    description: [:undrawn_number("14", "spring")],
  }

  expect as_text(report).lines() == [
    "Sheet 1: needs correction",
    "  - the sheet has no figure",
    "  Rescaling alone can't fix it.",
    "Sheet 2: needs correction",
    "  - the caption of figure 2 has letters 2.5 mm high, and the minimum is 3 mm",
    "  Rescaling alone can't fix it.",
    "  The lettering needs at least 120%, and the margins allow at most 90.5%.",
    "Sheet 3: ready",
    "Description: needs correction",
    "  - number 14 (spring) isn't in any drawing",
    "The set, for Here: needs correction",
  ]

  expected = [
    `{"office":"Here","ready":false,"sheets":[`,
    `{"sheet":1,"ready":false,"findings":[{"rule":"figures","message":"the sheet has no figure"}]},`,
    `{"sheet":2,"ready":false,"findings":[{"rule":"lettering","message":`,
    `"the caption of figure 2 has letters 2.5 mm high, and the minimum is 3 mm"}],`,
    `"scale_range":{"smallest":120.00,"largest":90.50}},`,
    `{"sheet":3,"ready":true,"findings":[]}],`,
    `"description":[{"rule":"numbers","message":"number 14 (spring) isn't in any drawing"}]}`,
  ]
  expect as_json(report) == json.pretty(expected.join("")) + "\n"
}

fn are_under(rule: Str, listed: [Finding]) -> Bool {
  listed.all(finding => finding_json(finding).rule == rule)
}

test "JSON files each kind of finding under its rule" {
  (label, cut) = (Subject.label("1", "10"), Cut { figure: "1", line: "A-A" })
  expect are_under("paper", [:wrong_paper(samples.a4)])
  expect are_under("margins", [:in_margin(label, :top, 1)])
  expect are_under("lettering", [
    :small_lettering(label, 2, 3),
    :overlapping_lettering(label, label),
    :pointer_through_lettering(label, label),
  ])
  expect are_under("pointers", [
    :no_pointer("1", "10"),
    :pointer_off_label(label),
    :pointer_off_figure(label),
    :crossing_pointers(label, label),
  ])
  expect are_under("numbers", [
    :undescribed_number("1", "10"),
    :undrawn_number("10", "arm"),
    :ambiguous_label("1", "10", "arm", "pin"),
    :ambiguous_number("10", "arm", "pin"),
    :in_text(1, :undrawn_number("10", "arm")),
    :in_text(1, :ambiguous_number("10", "arm", "pin")),
  ])
  expect are_under("figures", [
    :no_figure,
    :repeated_figure("1"),
    :no_caption("1"),
    :unwanted_caption("1"),
    :wrong_caption("1", "FIG. 2", "FIG. 1"),
    :in_text(1, :undrawn_figure("1")),
  ])
  expect are_under("sections", [
    :no_section_view(cut),
    :no_section_line("2", cut),
    :section_of_itself("1"),
    :repeated_section_line(cut),
  ])
}

test "JSON doesn't call a set ready when only its description is at fault" {
  var set = sample_set()
  set.parts.push(drawings.Part { number: "14", name: "spring" })
  expected = [
    `{"office":"Sample office","ready":false,"sheets":[{"sheet":1,"ready":true,"findings":[]}],`,
    `"description":[{"rule":"numbers","message":"number 14 (spring) isn't in any drawing"}]}`,
  ]
  expect as_json(formalities.check(sample_office(), set)) == json.pretty(expected.join("")) + "\n"
}

fn report_on_text(more: Str) -> Report {
  description = formalities.Description("housing 10, lever 12{more}")
  formalities.check(sample_office(), drawings.DrawingSet { ..sample_set(), parts: [], description })
}

test "skipped words are listed before the set's verdict, and hold nothing up" {
  (sheet, set) = ("Sheet 1: ready", "The set, for Sample office: ready")
  expect as_text(report_on_text("")).lines() == [sheet, set]
  expect as_text(report_on_text(" of 2.5\nby 3")).lines()
    == [sheet, "Skipped: 2.5 (line 1), 3 (line 2)", set]
}

test "with a text, JSON lists the skipped words, even if there are none" {
  (more, skipped) = each(("", "[]"), ("\nof 3", `[{"word":"3","line":2}]`))
  expected = [
    `{"office":"Sample office","ready":true,"sheets":[{"sheet":1,"ready":true,"findings":[]}],`,
    `"description":[],"skipped":`,
  ]
  expect as_json(report_on_text(more)) == json.pretty(expected.join("") + skipped + "}") + "\n"
}
