import ./drawings { Area }
import ./geometry { Length }
import ./samples { area, sample_office, sample_set }

fn report_with(box: Area, letter_height: Length) -> Report {
  var set = sample_set()
  set.sheets[0].figures[0].box = box
  set.sheets[0].figures[0].labels[0].letter_height = letter_height
  formalities.check(sample_office(), set)
}

test "the advice says how to rescale, or why no scale fits" {
  expect advice(report_with(area(60, 50, 140, 140), 3).sheets[0].verdict) == [
    "Rescaling alone fixes it, at any scale from 106.67% to 170%.",
    "Scale everything to 106.67%, and keep the top left corner at (40 mm, 50 mm).",
  ]
  expect advice(report_with(area(60, 50, 200, 140), 4).sheets[0].verdict) == [
    "Rescaling alone fixes it, at any scale from 80% to 106.25%.",
    "Keep the size, and move the top left corner from (40 mm, 50 mm) to (35 mm, 50 mm).",
  ]
  expect advice(report_with(area(60, 50, 200, 140), 3).sheets[0].verdict) == [
    "Rescaling alone can't fix it.",
    "The lettering needs at least 106.67%, and the margins allow at most 106.25%.",
  ]
}
