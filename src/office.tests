import ./samples { a4, area, office_json, sample_office }

fn refusal(from: Str, to: Str) -> Text {
  _ = Office.from_json(office_json.replace(from, to)) catch e { return "{e.reason}" }
  "accepted"
}

expect sample_office().margins.usable_area(a4) == area(25, 25, 195, 287)
expect sample_office().margins.usable_area(Paper { width: 40, height: 297 }) is none

test "a rule that an office leaves out is the strict one" {
  office = sample_office()
  expect not office.allows_crossing_pointers and not office.allows_obscured_lettering
  expect office.captions_lone_figure and office.caption_prefixes == ["FIG.", "Fig."]
}

test "rules that make no sense are refused" {
  expect refusal(`"name"`, `"caption_prefixes": [], "name"`) == "needs at least one prefix"
  papers = `{"width": 210, "height": 297}, {"width": 215.9, "height": 279.4}`
  expect refusal(papers, "") == "needs at least one paper"
  expect refusal("3.2", "0") == "must be more than 0 and at most 1000000"
  expect refusal(`"top": 25`, `"top": -1`) == "must be 0 to 1000000"
  expect refusal(`"top": 25`, `"top": 280`) == "has a paper that its margins cover"
  expect refusal(`"name"`, `"colour": true, "name"`)
    == "line 2: the name at column 3 isn't allowed here"
}
