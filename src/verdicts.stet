// Decides from a sheet's findings whether it's ready, and whether rescaling alone would fix it.
import ./drawings { Sheet }
import ./findings { Finding }
import ./layout
import ./office { Office }
import ./scaling { Rescale, ScaleRange }

pub type Verdict =
  | ready
  | rescale(Rescale, ScaleRange)
  | no_scale_fits(ScaleRange)  // Only margins and lettering are at fault, but they conflict.
  | needs_editing              // It has a fault that no scale would change.

// Whether what the verdict says about rescaling is true of the sheet.
pub spec fn Verdict.scales_truly(self, office: Office, sheet: Sheet) -> Bool {
  usable = office.margins.usable_area(sheet.paper) else return self is :ready | :needs_editing
  minimum = office.min_letter_height
  match self {
    :rescale(rescale, range) => rescale.satisfies(sheet, usable, minimum)
      and rescale.moves_least(sheet, usable)
      and scaling.is_corner_of(rescale.from, sheet)
      and range.is_exact(sheet, usable, minimum)
      and range.calls_for(rescale.scale)
    :no_scale_fits(range) => scaling.nothing_fits(sheet, usable, minimum)
      and range.is_exact(sheet, usable, minimum)
      and range.smallest > range.largest
    :ready | :needs_editing => true
  }
}

pub fn judge(office: Office, sheet: Sheet, findings: [Finding]) -> Verdict {
  proved require if findings.all(finding => finding.depends_on_scale()) {
    layout.has_paper_and_figure(office, sheet)
  }

  claim (result is :ready) == findings.is_empty()
  claim (result is :needs_editing)
    == findings.any(finding => finding is not :in_margin(..) | :small_lettering(..))
  claim result.scales_truly(office, sheet)

  if findings.is_empty() { return :ready }
  if not findings.all(finding => finding.depends_on_scale()) { return :needs_editing }
  usable = office.margins.usable_area(sheet.paper) else panic("an office's papers have room")
  fit = scaling.fit(sheet.marks(), usable, office.min_letter_height)
  if fit.rescale is some(rescale) {
    :rescale(rescale, fit.range)
  } else {
    :no_scale_fits(fit.range)
  }
}
