// The library's entry point: checks a set of patent drawings against one office's rules.
import ./drawings { DrawingSet, Name }
import ./findings { Finding }
import ./layout { check_layout }
import ./office { Office }

pub data SheetReport { findings: List<Finding> }

// `sheets` is in the order that they were supplied.
pub data Report { office: Name, sheets: List<SheetReport> }

pub fn SheetReport.is_ready(self) -> Bool { @findings.is_empty() }

pub fn Report.is_ready(self) -> Bool { @sheets.all(sheet => sheet.is_ready()) }

pub fn check(office: Office, set: DrawingSet) -> Report {
  claim result.sheets.size == set.sheets.size
  claim every at, sheet in set.sheets {
    if result.sheets[at].is_ready() { layout.is_laid_out(office, sheet) }
  }

  sheets = set.sheets.map(sheet => SheetReport { findings: check_layout(office, sheet) })
  Report { office: office.name, sheets }
}
