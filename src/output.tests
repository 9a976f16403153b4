import ./drawings { Area }
import ./geometry { Length }
import ./samples { area, sample_office, sample_set }

fn report_with(box: Area, letter_height: Length) -> Report {
  var set = sample_set()
  set.sheets[0].figures[0].box = box
  set.sheets[0].figures[0].labels[0].letter_height = letter_height
  formalities.check(sample_office(), set)
}

test "the advice says how to rescale, or why no scale fits" {
  expect advice(report_with(area(60, 50, 140, 140), 3).sheets[0].verdict) == [
    "Rescaling alone fixes it, at any scale from 106.67% to 170%.",
    "Scale everything to 106.67%, and keep the top left corner at (40 mm, 50 mm).",
  ]
  expect advice(report_with(area(60, 50, 200, 140), 4).sheets[0].verdict) == [
    "Rescaling alone fixes it, at any scale from 80% to 106.25%.",
    "Keep the size, and move the top left corner from (40 mm, 50 mm) to (35 mm, 50 mm).",
  ]
  expect advice(report_with(area(60, 50, 200, 140), 3).sheets[0].verdict) == [
    "Rescaling alone can't fix it.",
    "The lettering needs at least 106.67%, and the margins allow at most 106.25%.",
  ]
}

test "JSON has the findings, and a rescale only if one fixes the sheet" {
  expected = [
    `{"office":"Sample office","ready":false,"sheets":[{"sheet":1,"ready":false,"findings":[`,
    `{"rule":"margins","message":"figure 1 reaches 5 mm into the right margin"}],`,
    `"rescale":{"scale":100.00,"from":{"x":40.000,"y":50.000},"to":{"x":35.000,"y":50.000}},`,
    `"scale_range":{"smallest":80.00,"largest":106.25}}],"description":[]}`,
  ]
  expect as_json(report_with(area(60, 50, 200, 140), 4)) == json.pretty(expected.join("")) + "\n"

  stuck = as_json(report_with(area(60, 50, 200, 140), 3))
  expect stuck.contains(`"scale_range"`) and not stuck.contains(`"rescale"`)
}
