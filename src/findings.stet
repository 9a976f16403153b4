// What can be wrong with a set of drawings, and how each fault is put to the illustrator.
import ./drawings { Cut, Paper, Subject }
import ./geometry { Length, Mm }
import ./names { Name, Number }

pub type Side = top | left | right | bottom

pub type Finding =
  | wrong_paper(Paper)
  | no_figure
  | in_margin(subject: Subject, side: Side, depth: Mm)
  | small_lettering(subject: Subject, height: Length, minimum: Length)
  | undescribed_number(figure: Number, number: Number)
  | undrawn_number(number: Number, part: Name)
  | ambiguous_label(figure: Number, number: Number, part: Name, rival: Name)
  | ambiguous_number(number: Number, part: Name, rival: Name)
  | no_pointer(figure: Number, number: Number)
  | pointer_off_label(Subject)
  | pointer_off_figure(Subject)
  | crossing_pointers(Subject, Subject)
  | overlapping_lettering(Subject, Subject)
  | pointer_through_lettering(pointer: Subject, lettering: Subject)
  | repeated_figure(Number)
  | no_caption(figure: Number)
  | unwanted_caption(figure: Number)
  | wrong_caption(figure: Number, caption: Name, expected: Text)
  | no_section_view(Cut)
  | no_section_line(view: Number, cut: Cut)
  | section_of_itself(figure: Number)
  | repeated_section_line(Cut)
  | unmentioned_figure(Number)
  | in_text(line: Int, fault: TextFault)

pub type TextFault =
  | undrawn_figure(Number)
  | undrawn_number(number: Number, part: Name)
  | ambiguous_number(number: Number, part: Name, rival: Name)

pub type Rule = paper | margins | lettering | pointers | numbers | figures | sections

pub fn Finding.rule(self) -> Rule {
  match self {
    :wrong_paper(..) => :paper
    :in_margin(..) => :margins
    :small_lettering(..) | :overlapping_lettering(..) | :pointer_through_lettering(..) => :lettering
    :no_pointer(..) | :pointer_off_label(..) | :pointer_off_figure(..) | :crossing_pointers(..) =>
      :pointers
    :undescribed_number(..) | :undrawn_number(..) | :ambiguous_label(..) | :ambiguous_number(..) =>
      :numbers
    :no_figure
      | :repeated_figure(..)
      | :no_caption(..)
      | :unwanted_caption(..)
      | :wrong_caption(..)
      | :unmentioned_figure(..) => :figures
    :no_section_view(..)
      | :no_section_line(..)
      | :section_of_itself(..)
      | :repeated_section_line(..) => :sections
    :in_text(_, :undrawn_figure(..)) => :figures
    :in_text(_, :undrawn_number(..) | :ambiguous_number(..)) => :numbers
  }
}

// Scaling and moving a whole sheet leaves every other fault as it is, and causes none.
pub fn Finding.depends_on_scale(self) -> Bool { self is :in_margin(..) | :small_lettering(..) }

pub spec fn none_depends_on_scale(findings: [Finding]) -> Bool {
  every finding in findings { not finding.depends_on_scale() }
}

pub proof fn joined_findings(first: [Finding], rest: [Finding]) {
  require none_depends_on_scale(rest)
  claim (first + rest).all(finding => finding.depends_on_scale())
    == (rest.size == 0 and first.all(finding => finding.depends_on_scale()))
}

pub Finding is Shown {
  fn text(self) -> Text {
    match self {
      :wrong_paper(paper) =>
        "the office doesn't accept paper of {in_mm(paper.width)} by {in_mm(paper.height)}"
      :no_figure => "the sheet has no figure"
      :in_margin(subject, side, depth) =>
        "{subject} reaches {in_mm(depth)} into the {side.name} margin"
      :small_lettering(subject, height, minimum) =>
        "{subject} has letters {in_mm(height)} high, and the minimum is {in_mm(minimum)}"
      :undescribed_number(figure, number) =>
        "number {number} in figure {figure} isn't in the description"
      :undrawn_number(number, part) => "{TextFault.undrawn_number(number, part)}"
      :ambiguous_label(figure, number, part, rival) =>
        "number {number} in figure {figure} names both \"{part}\" and \"{rival}\""
      :ambiguous_number(number, part, rival) => "{TextFault.ambiguous_number(number, part, rival)}"
      :no_pointer(figure, number) =>
        "label {number} in figure {figure} has no pointer line, and isn't underlined"
      :pointer_off_label(pointer) => "{pointer} doesn't start at its label"
      :pointer_off_figure(pointer) => "{pointer} doesn't lead to its figure"
      :crossing_pointers(first, second) => "{first} crosses {second}"
      :overlapping_lettering(first, second) => "{first} overlaps {second}"
      :pointer_through_lettering(pointer, lettering) => "{pointer} runs through {lettering}"
      :repeated_figure(number) => "more than one figure is numbered {number}"
      :no_caption(figure) => "figure {figure} has no caption"
      :unwanted_caption(figure) => "figure {figure} is the only figure, so it can't have a caption"
      :wrong_caption(figure, caption, expected) =>
        "figure {figure} is captioned \"{caption}\", and should be \"{expected}\""
      :no_section_view(cut) => "no view shows {cut}"
      :no_section_line(view, cut) => "figure {view} is taken along {cut}, which isn't drawn"
      :section_of_itself(figure) => "figure {figure} is given as a section of itself"
      :repeated_section_line(cut) => "{cut} is drawn more than once"
      :unmentioned_figure(figure) => "figure {figure} isn't in the description"
      :in_text(line, fault) => "line {line}: {fault}"
    }
  }
}

pub TextFault is Shown {
  fn text(self) -> Text {
    match self {
      :undrawn_figure(figure) => "figure {figure} isn't in any drawing"
      :undrawn_number(number, part) => "number {number} ({part}) isn't in any drawing"
      :ambiguous_number(number, part, rival) =>
        "number {number} names both \"{part}\" and \"{rival}\""
    }
  }
}

pub fn in_mm(length: Mm) -> Text { "{length.text().without_trailing_zeros()} mm" }
