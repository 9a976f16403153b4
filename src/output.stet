// Writes out a report.
import printf
import ./findings { Finding }
import ./formalities { Report }

pub fn as_text(report: Report) -> Text {
  var lines = List<Text>()
  for at, sheet in report.sheets {
    lines.push("Sheet {at + 1}: {status(sheet.is_ready())}")
    lines += bullets(sheet.findings)
  }

  if not report.description.is_empty() {
    lines.push("Description: needs correction")
    lines += bullets(report.description)
  }

  lines.push("The set, for {report.office}: {status(report.is_ready())}")

  // A line break in a name could otherwise pass for a verdict.
  lines.map(line => printf.replace_control_chars(line) + "\n").join("")
}

fn status(is_ready: Bool) -> Str {
  if is_ready { "ready" } else { "needs correction" }
}

fn bullets(findings: [Finding]) -> List<Text> { findings.map(finding => "  - {finding}") }
