// Defines what a user relies on, from their side, for the claims on `check` about harm. Each is
// worded apart from the rule that keeps it, so that a slip in that rule can't hide here too.
import ./drawings { Figure, Label, Sheet }
import ./geometry { Length, Mm, Placement, Rect, Scale, as_drawn, has_length, line_bounds }
import ./layout { is_laid_out }
import ./office { Office }
import ./pointer_ends
import ./pointers
import ./scaling { Percent }
import ./verdicts { Verdict }

// Whether a reader can see each section line, and each label's pointer line or underline.
pub spec fn has_visible_lines(figure: Figure) -> Bool {
  figure.section_lines.all(line => has_length(line.points))
    and figure.labels.all(
      label => label.is_underlined or label.pointers.any(line => has_length(line))
    )
}

// Whether each pointer line shows outside its label's box.
pub spec fn has_no_hidden_line(figure: Figure) -> Bool {
  every label in figure.labels {
    every line in label.pointers { not label.box.contains(line_bounds(line)) }
  }
}

// Whether a reader can follow each pointer line back from its figure, and be led to no other label.
pub spec fn has_unmistakable_lines(sheet: Sheet) -> Bool {
  every figure in sheet.figures {
    every label in figure.labels {
      every line in label.pointers {
        (first, last) = (line[0].box(), line[line.size - 1].box())
        reach = label.letter_height * 2
        (gap(last, figure.box) <= reach and belongs_to(first, label, sheet))
          or (gap(first, figure.box) <= reach and belongs_to(last, label, sheet))
      }
    }
  }
}

spec fn belongs_to(end: Rect, label: Label, sheet: Sheet) -> Bool {
  gap(end, label.box) <= label.letter_height * 2 and every figure in sheet.figures {
    every other in figure.labels {
      label.box.contains(end) or gap(end, label.box) <= gap(end, other.box)
    }
  }
}

spec fn gap(a: Rect, b: Rect) -> Mm {
  max(max(a.left - b.right, b.left - a.right), max(a.top - b.bottom, b.top - a.bottom))
}

// Whether each box of lettering could hold letters of that height, standing as its own do.
pub spec fn has_boxes_for(sheet: Sheet, height: Length) -> Bool {
  sheet.texts.all(text => could_hold(text.box, text.is_sideways, height))
    and every figure in sheet.figures {
      figure.labels.all(label => could_hold(label.box, label.is_sideways, height))
        and if figure.caption is some(text) { could_hold(text.box, text.is_sideways, height) }
    }
}

spec fn could_hold(box: Rect, is_sideways: Bool, height: Length) -> Bool {
  (head, foot) = if is_sideways { (box.left, box.right) } else { (box.top, box.bottom) }
  foot - head >= height - 0.001
}

// Whether the sheet keeps its size if a move would do, and gets a whole percent if any would do.
pub spec fn spares_work(verdict: Verdict, office: Office, sheet: Sheet) -> Bool {
  :rescale(fix, _) = verdict else return true
  every placement: Placement {
    if is_laid_out(office, sheet, placement) { is_as_easy(fix.scale, placement.scale) }
  }
}

// Whether the suggested scale is 100% if the other is, and a whole percent if the other is.
spec fn is_as_easy(suggested: Percent, other: Scale) -> Bool {
  (other != as_drawn().scale or suggested == 100)
    and (other % 100 != 0 or suggested.units % 100 == 0)
}

// Why the rules prevent each harm.

pub proof fn lines_are_visible(office: Office, sheet: Sheet) {
  claim if pointers.is_clearly_labeled(office, sheet) {
    every figure in sheet.figures { has_visible_lines(figure) }
  }
}

pub proof fn no_line_is_hidden(sheet: Sheet) {
  claim if pointer_ends.lines_link_labels(sheet) {
    every figure in sheet.figures { has_no_hidden_line(figure) }
  }
}

pub proof fn lines_are_unmistakable(sheet: Sheet) {
  claim if pointer_ends.lines_link_labels(sheet) { has_unmistakable_lines(sheet) }
}

pub proof fn boxes_hold_letters(office: Office, sheet: Sheet) {
  claim if is_laid_out(office, sheet, as_drawn()) { has_boxes_for(sheet, office.min_letter_height) }
}

pub proof fn true_scales_spare_work(verdict: Verdict, office: Office, sheet: Sheet) {
  claim if verdict.scales_truly(office, sheet) { spares_work(verdict, office, sheet) }

  if verdict.scales_truly(office, sheet) and verdict is :rescale(fix, range) {
    // The lemma is about one scale, so this step names each placement for it.
    prove every placement: Placement {
      if is_laid_out(office, sheet, placement) { is_as_easy(fix.scale, placement.scale) }
    } by {
      scaling.whole_scales_come_first(range, fix.scale, placement.scale)
    }
  }
}
