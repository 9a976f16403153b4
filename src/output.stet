// Writes out a report, as text for people or as JSON for other programs.
import json { Json }
import printf
import ./description { Skipped }
import ./findings { Finding, in_mm }
import ../formalities { Report, SheetReport }
import ./geometry { Point }
import ./scaling { Percent, Rescale, ScaleRange }
import ./verdicts { Verdict }

pub fn as_text(report: Report) -> Text {
  var lines = List<Text>()
  for at, sheet in report.sheets {
    lines.push("Sheet {at + 1}: {status(sheet.is_ready())}")
    lines += bullets(sheet.findings)
    lines += advice(sheet.verdict).map(line => "  {line}")
  }

  if not report.description.is_empty() {
    lines.push("Description: needs correction")
    lines += bullets(report.description)
  }

  if report.skipped is some(skipped) and not skipped.is_empty() {
    lines.push("Skipped: " + skipped.map(each => "{each.word} (line {each.line})").join(", "))
  }

  lines.push("The set, for {report.office}: {status(report.is_ready())}")

  // A line break in a name could otherwise pass for a verdict.
  lines.map(line => printf.replace_control_chars(line) + "\n").join("")
}

fn status(is_ready: Bool) -> Str {
  if is_ready { "ready" } else { "needs correction" }
}

fn bullets(findings: [Finding]) -> List<Text> { findings.map(finding => "  - {finding}") }

fn advice(verdict: Verdict) -> List<Text> {
  match verdict {
    :ready => []
    :rescale(rescale, range) => [
      "Rescaling alone fixes it, at any scale from {in_percent(range.smallest)} to {in_percent(range.largest)}.",
      instruction(rescale),
    ]
    :no_scale_fits(range) => [
      "Rescaling alone can't fix it.",
      "The lettering needs at least {in_percent(range.smallest)}, and the margins allow at most {in_percent(range.largest)}.",
    ]
    :needs_editing => ["Rescaling alone can't fix it."]
  }
}

fn instruction(rescale: Rescale) -> Text {
  (from, to) = (position(rescale.from), position(rescale.to))
  size = if rescale.scale == 100 {
    "Keep the size"
  } else {
    "Scale everything to {in_percent(rescale.scale)}"
  }

  if rescale.from == rescale.to { return "{size}, and keep the top left corner at {from}." }
  "{size}, and move the top left corner from {from} to {to}."
}

fn position(point: Point) -> Text { "({in_mm(point.x)}, {in_mm(point.y)})" }
fn in_percent(scale: Percent) -> Text { "{scale.text().without_trailing_zeros()}%" }

data FindingJson { rule: Text, message: Text }

data SheetJson {
  sheet: Int,
  ready: Bool,
  findings: List<FindingJson>,
  rescale: Rescale?,
  scale_range: ScaleRange?,
}

data ReportJson is Json {
  office: Text,
  ready: Bool,
  sheets: List<SheetJson>,
  description: List<FindingJson>,
  skipped: List<Skipped>?,
}

pub fn as_json(report: Report) -> Text {
  written = json.encode(ReportJson {
    office: report.office,
    ready: report.is_ready(),
    sheets: List.filled_by(report.sheets.size, at => sheet_json(at + 1, report.sheets[at])),
    description: report.description.map(finding_json),
    skipped: report.skipped,
  })

  json.pretty(written) + "\n"
}

fn sheet_json(number: Int, sheet: SheetReport) -> SheetJson {
  (rescale, scale_range): (Rescale?, ScaleRange?) = match sheet.verdict {
    :rescale(suggested, range) => (suggested, range)
    :no_scale_fits(range) => (none, range)
    :ready | :needs_editing => (none, none)
  }

  findings = sheet.findings.map(finding_json)
  SheetJson { sheet: number, ready: sheet.is_ready(), findings, rescale, scale_range }
}

fn finding_json(finding: Finding) -> FindingJson {
  FindingJson { rule: finding.rule().name, message: "{finding}" }
}
