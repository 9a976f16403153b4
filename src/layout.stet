// Checks a sheet's paper, margins and lettering.
import ./drawings { Mark, Sheet }
import ./findings { Finding, Side }
import ./geometry { Length, Mm, Placement, Rect, as_drawn }
import ./office { Office }

pub spec fn has_paper_and_figure(office: Office, sheet: Sheet) -> Bool {
  office.papers.has(sheet.paper) and sheet.figures.size > 0
}

// Whether the sheet meets both the margins and the lettering height, once it's scaled and moved.
pub spec fn is_laid_out(office: Office, sheet: Sheet, placement: Placement) -> Bool {
  office.margins.usable_area(sheet.paper) is some(usable)
    and sheet.fits(usable, office.min_letter_height, placement)
}

pub fn check_layout(office: Office, sheet: Sheet) -> List<Finding> {
  claim result.is_empty()
    == (has_paper_and_figure(office, sheet) and is_laid_out(office, sheet, as_drawn()))
  claim result.all(finding => finding.depends_on_scale()) == has_paper_and_figure(office, sheet)

  var findings = List<Finding>()
  if not office.papers.has(sheet.paper) { findings.push(:wrong_paper(sheet.paper)) }
  if sheet.figures.is_empty() { findings.push(:no_figure) }
  marks = sheet.marks()

  // Only a wrong paper can have no usable area.
  if office.margins.usable_area(sheet.paper) is some(usable) {
    findings += marks.flat_map(mark => check_margins(mark, usable))
  }

  findings + marks.filter_map(mark => check_lettering(mark, office.min_letter_height))
}

fn check_margins(mark: Mark, usable: Rect) -> List<Finding> {
  claim result.is_empty() == mark.box.is_within(usable, as_drawn())
  claim every finding in result { finding is :in_margin(..) }

  Side.all.filter_map(side => {
    depth = overshoot(mark.box, usable, side)
    if depth > 0 { Finding.in_margin(mark.subject, side, depth) } else { none }
  })
}

fn overshoot(box: Rect, usable: Rect, side: Side) -> Mm {
  match side {
    :top => usable.top - box.top
    :left => usable.left - box.left
    :right => box.right - usable.right
    :bottom => box.bottom - usable.bottom
  }
}

fn check_lettering(mark: Mark, minimum: Length) -> Finding? {
  height = try mark.letter_height
  if height < minimum { :small_lettering(mark.subject, height, minimum) } else { none }
}
