// What can be wrong with a set of drawings, and how each fault is put to the illustrator.
import ./drawings { Paper, Subject }
import ./geometry { Length, Mm }

pub type Side = top | left | right | bottom

pub type Finding =
  | wrong_paper(Paper)
  | no_figure
  | in_margin(subject: Subject, side: Side, depth: Mm)
  | small_lettering(subject: Subject, height: Length, minimum: Length)

pub Finding is Shown {
  fn text(self) -> Text {
    match self {
      :wrong_paper(paper) =>
        "the office doesn't accept paper of {in_mm(paper.width)} by {in_mm(paper.height)}"
      :no_figure => "the sheet has no figure"
      :in_margin(subject, side, depth) =>
        "{subject} reaches {in_mm(depth)} into the {side.name} margin"
      :small_lettering(subject, height, minimum) =>
        "{subject} has letters {in_mm(height)} high, and the minimum is {in_mm(minimum)}"
    }
  }
}

pub fn in_mm(length: Mm) -> Text { "{length.text().without_trailing_zeros()} mm" }
