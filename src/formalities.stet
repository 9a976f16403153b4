// The library's entry point: checks a set of patent drawings against one office's rules.
import ./captions { FigureIndex }
import ./drawings { DrawingSet, Name }
import ./findings { Finding }
import ./layout { check_layout }
import ./numbers { NumberIndex, check_description }
import ./office { Office }
import ./pointers { check_pointers }
import ./sections { SectionIndex }
import ./verdicts { Verdict, judge }

pub data SheetReport { verdict: Verdict, findings: List<Finding> }

// `sheets` is in the order that they were supplied. `description` has the faults of no one sheet.
pub data Report { office: Name, sheets: List<SheetReport>, description: List<Finding> }

pub fn SheetReport.is_ready(self) -> Bool { @verdict is :ready }

pub fn Report.is_ready(self) -> Bool {
  @description.is_empty() and @sheets.all(sheet => sheet.is_ready())
}

pub fn check(office: Office, set: DrawingSet) -> Report {
  claim result.sheets.size == set.sheets.size
  claim every at, sheet in set.sheets { result.sheets[at].verdict.scales_truly(office, sheet) }
  claim every at, sheet in set.sheets {
    if result.sheets[at].is_ready() {
      layout.is_laid_out(office, sheet)
        and captions.figures_are_named(office, set, sheet)
        and (office.allows_crossing_pointers or not pointers.has_crossing(sheet))
        and pointers.is_clearly_labeled(office, sheet)
        and sheet.figures.all(figure => sections.is_matched(set, figure))
        and sheet.figures.all(
          figure => figure.labels.all(label => numbers.matches_description(set, label))
        )
    }
  }

  claim result.description.is_empty() == numbers.parts_match(set)
  claim if result.is_ready() {
    every part in set.parts {
      numbers.is_drawn(set, part.number) and numbers.only_names(set, part.number, part.name)
    }
  }

  number_index = NumberIndex(set)
  figure_index = FigureIndex(set)
  section_index = SectionIndex(set)
  sheets = set.sheets.map(sheet => {
    findings = check_layout(office, sheet)
      + check_pointers(office, sheet)
      + number_index.check_sheet(sheet)
      + figure_index.check_sheet(office, sheet)
      + section_index.check_sheet(sheet)
    SheetReport { verdict: judge(office, sheet, findings), findings }
  })

  Report { office: office.name, sheets, description: check_description(set) }
}
