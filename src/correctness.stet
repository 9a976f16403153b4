// Defines when a set is correct, and which verdict each sheet deserves, for the claims on `check`.
import ./captions
import ./drawings { DrawingSet, Sheet }
import ./geometry { Placement, as_drawn }
import ./layout { is_laid_out }
import ./mentions
import ./numbers
import ./office { Office }
import ./pointers
import ./sections
import ./verdicts { Verdict }

// Whether the sheet meets every rule but those on margins and the height of lettering.
pub spec fn is_otherwise_correct(office: Office, set: DrawingSet, sheet: Sheet) -> Bool {
  layout.has_paper_and_figure(office, sheet)
    and pointers.is_clearly_labeled(office, sheet)
    and numbers.labels_match(set, sheet)
    and captions.figures_are_named(office, set, sheet)
    and sections.sections_match(set, sheet)
    and mentions.figures_are_mentioned(set, sheet)
}

pub spec fn is_correct(office: Office, set: DrawingSet, sheet: Sheet) -> Bool {
  is_otherwise_correct(office, set, sheet) and is_laid_out(office, sheet, as_drawn())
}

pub spec fn description_matches(set: DrawingSet) -> Bool {
  numbers.parts_match(set) and mentions.mentions_match(set)
}

// Each sheet deserves exactly one kind of verdict.
pub spec fn is_deserved(verdict: Verdict, office: Office, set: DrawingSet, sheet: Sheet) -> Bool {
  if not is_otherwise_correct(office, set, sheet) { return verdict is :needs_editing }
  if is_laid_out(office, sheet, as_drawn()) { return verdict is :ready }
  if any placement: Placement { is_laid_out(office, sheet, placement) } {
    return verdict is :rescale(..)
  }

  verdict is :no_scale_fits(_)
}
