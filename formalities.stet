// The library's entry point: checks a set of patent drawings against one office's rules.
pub module

import ./src/captions { FigureIndex }
import ./src/correctness { description_matches, is_correct, is_deserved, is_otherwise_correct }
import ./src/crossings
import ./src/description
import ./src/drawings
import ./src/findings { joined_findings }
import ./src/geometry { as_drawn }
import ./src/harms
import ./src/layout { check_layout, is_laid_out }
import ./src/mentions { MentionedFigures, check_mentions }
import ./src/names
import ./src/numbers { NumberIndex, check_parts }
import ./src/office
import ./src/output
import ./src/pointer_ends
import ./src/pointers { check_pointers }
import ./src/scaling
import ./src/sections { SectionIndex }
import ./src/verdicts { judge }

// Reports on each sheet of the set, and on its description. The claims' rules are numbered as in
// NOTES.md. The first claims say just what the report is, and the rest say what must never be sent
// to an office, however the definitions in src/correctness.stet change.
pub fn check(office: Office, set: DrawingSet) -> Report {
  claim never panics except [prelude.Slice.sum]  // That would take more than 2^63 figures.

  // A sheet or a set is ready, and has no findings, just when it's correct.
  claim result.sheets.size == set.sheets.size
  claim every sheet in result.sheets { sheet.is_ready() == sheet.findings.is_empty() }
  claim result.description.is_empty() == description_matches(set)
  claim result.is_ready()
    == (description_matches(set) and set.sheets.all(sheet => is_correct(office, set, sheet)))

  // Rule 5: each sheet gets its verdict, which says that rescaling fixes it just when that's so.
  claim every at, sheet in set.sheets { is_deserved(result.sheets[at].verdict, office, set, sheet) }

  // Rules 4 and 10: a suggestion satisfies the margins and the lettering, by the shortest move.
  claim every at, sheet in set.sheets { result.sheets[at].verdict.scales_truly(office, sheet) }

  // Rule 9: every word that the text's reading skipped is shown.
  claim result.skipped == set.description?.skipped

  // Rules 1 and 3: each listed part is drawn, and `parts` gives its number to no other.
  claim if result.is_ready() {
    every part in set.parts {
      numbers.is_drawn(set, part.number) and numbers.only_names(set, part.number, part.name)
    }
  }

  // Rules 1 and 3: what the text mentions is drawn, and keeps its first name.
  claim if result.is_ready() and set.description is some(text) {
    every at, mention in text.mentions { mentions.can_be_followed(set, text, at, mention) }
  } by {
    mentions.text_can_be_followed(set)
  }

  // Rule 2: each label's number is described, and as the part that the label names.
  claim every at, sheet in set.sheets {
    if result.sheets[at].is_ready() {
      sheet.figures.all(
        figure => figure.labels.all(label => numbers.matches_description(set, label))
      )
    }
  }

  // Rule 3: no number names two parts, anywhere in `parts` or on the labels.
  claim every one: Part {
    every other: Part {
      if result.is_ready() and numbers.is_named(set, one) and numbers.is_named(set, other) {
        one.number != other.number or numbers.part_key(one.name) == numbers.part_key(other.name)
      }
    }
  } by {
    numbers.one_name_each(set)
    prove if result.is_ready() {
      numbers.parts_match(set) and set.sheets.all(sheet => numbers.labels_match(set, sheet))
    }
  }

  // Rule 6: the paper is the office's, and nothing is in a margin, too small or wrongly crossed.
  claim every at, sheet in set.sheets {
    if result.sheets[at].is_ready() {
      office.papers.has(sheet.paper)
        and is_laid_out(office, sheet, as_drawn())
        and (office.allows_crossing_pointers or not crossings.has_crossing(sheet))
    }
  }

  // Rule 6: no box of lettering is too small, whatever height is given for its letters.
  claim every at, sheet in set.sheets {
    if result.sheets[at].is_ready() { harms.has_boxes_for(sheet, office.min_letter_height) }
  } by {
    harms.boxes_hold_letters(office, sheet)
  }

  // Rule 7: each section line has a view, and each section view has a line.
  claim every at, sheet in set.sheets {
    if result.sheets[at].is_ready() {
      sheet.figures.all(figure => sections.is_matched(set, figure))
    }
  }

  // Rules 7 and 8: no line is a mere dot, and each label has a line or an underline.
  claim every at, sheet in set.sheets {
    if result.sheets[at].is_ready() {
      every figure in sheet.figures { harms.has_visible_lines(figure) }
    }
  } by {
    harms.lines_are_visible(office, sheet)
  }

  // Rule 8: each pointer line runs from its label to its figure.
  claim every at, sheet in set.sheets {
    if result.sheets[at].is_ready() { pointer_ends.lines_link_labels(sheet) }
  }

  // Rule 8: no pointer line is hidden in its own label.
  claim every at, sheet in set.sheets {
    if result.sheets[at].is_ready() {
      every figure in sheet.figures { harms.has_no_hidden_line(figure) }
    }
  } by {
    harms.no_line_is_hidden(sheet)
  }

  // Rule 8: a reader can follow each pointer line from its figure to its label, and to no other.
  claim every at, sheet in set.sheets {
    if result.sheets[at].is_ready() { harms.has_unmistakable_lines(sheet) }
  } by {
    harms.lines_are_unmistakable(sheet)
  }

  // Rule 11: a sheet that only needs moving keeps its size. Others get a whole percent if any fits.
  claim every at, sheet in set.sheets {
    harms.spares_work(result.sheets[at].verdict, office, sheet)
  } by {
    harms.true_scales_spare_work(result.sheets[at].verdict, office, sheet)
  }

  index = SetIndex {
    numbers: NumberIndex(set),
    figures: FigureIndex(set),
    sections: SectionIndex(set),
    mentioned: MentionedFigures(set),
  }

  sheets = set.sheets.map(sheet => index.check_sheet(office, sheet))
  prove every at, sheet in set.sheets { is_deserved(sheets[at].verdict, office, set, sheet) }
  prove every at, sheet in set.sheets { sheets[at].is_ready() == is_correct(office, set, sheet) }
  Report {
    office: office.name,
    sheets,
    description: check_parts(set, index.numbers) + check_mentions(set, index.numbers),
    skipped: set.description?.skipped,
  }
}

pub data SheetReport { verdict: Verdict, findings: List<Finding> }

// `sheets` is in the order that they were supplied. `description` has the faults of no one sheet.
pub data Report {
  office: Name,
  sheets: List<SheetReport>,
  description: List<Finding>,
  skipped: List<Skipped>? = none,  // This is none if the set has no text.
}

pub fn SheetReport.is_ready(self) -> Bool { @verdict is :ready }

pub fn Report.is_ready(self) -> Bool {
  @description.is_empty() and @sheets.all(sheet => sheet.is_ready())
}

pub fn Report.as_text(self) -> Text { output.as_text(self) }
pub fn Report.as_json(self) -> Text { output.as_json(self) }

// What a caller supplies.
pub type Office = office.Office
pub type Margins = office.Margins
pub type Prefixes = office.Prefixes
pub type DrawingSet = drawings.DrawingSet
pub type Description = description.Description
pub type Part = drawings.Part
pub type Sheet = drawings.Sheet
pub type Paper = drawings.Paper
pub type Figure = drawings.Figure
pub type Label = drawings.Label
pub type Lettering = drawings.Lettering
pub type SectionLine = drawings.SectionLine
pub type Cut = drawings.Cut
pub type Name = names.Name
pub type Number = names.Number
pub type Area = drawings.Area
pub type Rect = geometry.Rect
pub type Line = geometry.Line
pub type Point = geometry.Point
pub type Mm = geometry.Mm
pub type Coordinate = geometry.Coordinate
pub type Distance = geometry.Distance
pub type Length = geometry.Length

// What's read from a description's text.
pub type Mention = description.Mention
pub type MentionedNumber = description.MentionedNumber
pub type Topic = description.Topic
pub type Skipped = description.Skipped

// What a report holds.
pub type Verdict = verdicts.Verdict
pub type Rescale = scaling.Rescale
pub type ScaleRange = scaling.ScaleRange
pub type Percent = scaling.Percent
pub type Finding = findings.Finding
pub type TextFault = findings.TextFault
pub type Rule = findings.Rule
pub type Side = findings.Side
pub type Subject = drawings.Subject

// What the check of one sheet needs to know about the whole set.
type SetIndex {
  numbers: NumberIndex,
  figures: FigureIndex,
  sections: SectionIndex,
  mentioned: MentionedFigures,
}

spec fn SetIndex.is_of(self, set: DrawingSet) -> Bool {
  @numbers.is_of(set) and @figures.is_of(set) and @sections.is_of(set) and @mentioned.is_of(set)
}

fn SetIndex.check_sheet(self, office: Office, sheet: Sheet) -> SheetReport {
  claim result.is_ready() == result.findings.is_empty()
  claim result.verdict.scales_truly(office, sheet)
  claim every set: DrawingSet {
    if @is_of(set) { is_deserved(result.verdict, office, set, sheet) }
  }

  of_layout = check_layout(office, sheet)
  of_content = check_pointers(office, sheet)
    + @numbers.check_sheet(sheet)
    + @figures.check_sheet(office, sheet)
    + @sections.check_sheet(sheet)
    + @mentioned.check_sheet(sheet)
  proof joined_findings(of_layout, of_content)
  findings = of_layout + of_content

  // `judge` asks two things of the findings. The first is whether there are any.
  prove every set: DrawingSet {
    if @is_of(set) { findings.is_empty() == is_correct(office, set, sheet) }
  }

  // The second is whether a scale could change them all.
  prove every set: DrawingSet {
    if @is_of(set) {
      findings.all(finding => finding.depends_on_scale())
        == is_otherwise_correct(office, set, sheet)
    }
  }

  SheetReport { verdict: judge(office, sheet, findings), findings }
}
