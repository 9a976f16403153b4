// Checks that what the description's text mentions is drawn and keeps its name, and that it
// mentions each figure.
import ./captions { figure_count }
import ./description { Description, Mention }
import ./drawings { DrawingSet, Sheet }
import ./findings { Finding, TextFault, none_depends_on_scale }
import ./names { Number }
import ./numbers { NumberIndex, first_name, is_drawn }
import ./words { names_agree, without_letter }

spec fn has_figure(set: DrawingSet, number: Text) -> Bool {
  any sheet in set.sheets {
    any figure in sheet.figures {
      figure.number == number or without_letter(figure.number) == number
    }
  }
}

spec fn is_borne_out(set: DrawingSet, mention: Mention) -> Bool {
  match mention.topic {
    :figure => has_figure(set, mention.number)
    :part(name) => is_drawn(set, mention.number)
      and first_name(set.mentions(), mention.number) is some(first)
      and names_agree(first, name)
  }
}

pub spec fn mentions_match(set: DrawingSet) -> Bool {
  every mention in set.mentions() { is_borne_out(set, mention) }
}

// Whether the set draws what's mentioned here, and if this is a part's first mention, whether every
// other agrees with it.
pub spec fn can_be_followed(
  set: DrawingSet,
  text: Description,
  at: Size,
  mention: Mention,
) -> Bool {
  :part(name) = mention.topic else return has_figure(set, mention.number)
  is_first = every before, other in text.mentions {
    before >= at or not other.is_of_part(mention.number)
  }

  numbers.is_drawn(set, mention.number) and every other in text.mentions {
    if is_first and other.number == mention.number and other.topic is :part(other_name) {
      names_agree(name, other_name)
    }
  }
}

pub proof fn text_can_be_followed(set: DrawingSet) {
  claim if mentions_match(set) and set.description is some(text) {
    every at, mention in text.mentions { can_be_followed(set, text, at, mention) }
  }

  if mentions_match(set) and set.description is some(text) {
    prove every at, mention in text.mentions { can_be_followed(set, text, at, mention) } by {
      numbers.first_mention_names_it(text.mentions, at)
    }
  }
}

// Finds each fault once, at the first mention that shows it.
pub fn check_mentions(set: DrawingSet, index: NumberIndex) -> List<Finding> {
  proved require index.is_of(set)
  claim result.is_empty() == mentions_match(set)

  if set.description is none { return [] }
  figures = drawn_figures(set)
  var seen = Set<TextFault>(), findings = List<Finding>()
  for _at, mention in set.mentions() {
    spec were_right = set.mentions()[.._at].all(done => is_borne_out(set, done))

    invariant findings.is_empty() == were_right and findings.size == seen.size

    for _count, fault in faults_at(mention, figures, set, index) {
      invariant findings.is_empty() == (were_right and _count == 0) and findings.size == seen.size

      if seen.add(fault) { findings.push(:in_text(mention.line, fault)) }
    }
  }

  findings
}

fn drawn_figures(set: DrawingSet) -> Set<Text> {
  claim every number: Text { result.has(number) == has_figure(set, number) }

  figures = set.sheets.flat_map(sheet => sheet.figures.map(figure => Text(figure.number)))
  Set.of(figures + figures.map(number => without_letter(number)))
}

// `figures` are the ones that the set draws.
fn faults_at(
  mention: Mention,
  figures: Set<Text>,
  set: DrawingSet,
  index: NumberIndex,
) -> List<TextFault> {
  proved require index.is_of(set) and set.mentions().has(mention)
  claim if figures.has(mention.number) == has_figure(set, mention.number) {
    result.is_empty() == is_borne_out(set, mention)
  }

  number = mention.number
  var faults = List<TextFault>()
  match mention.topic {
    :figure => if not figures.has(number) { faults.push(:undrawn_figure(number)) }
    :part(name) => {
      meaning = index.mentioned[number]
      if not index.drawn.has(number) { faults.push(:undrawn_number(number, meaning.name)) }
      if meaning.first_rival is some(rival) and not names_agree(meaning.name, name) {
        faults.push(:ambiguous_number(number, meaning.name, rival))
      }
    }
  }

  faults
}

spec fn mentions_figure(set: DrawingSet, number: Number) -> Bool {
  any mention in set.mentions() { mention.topic is :figure and mention.number == number }
}

spec fn needs_mentions(set: DrawingSet) -> Bool {
  set.description is not none and figure_count(set) != 1
}

pub spec fn figures_are_mentioned(set: DrawingSet, sheet: Sheet) -> Bool {
  if needs_mentions(set) {
    every figure in sheet.figures { mentions_figure(set, figure.number) }
  }
}

// The figures that the text mentions, and whether every figure has to be one of them.
pub type MentionedFigures { numbers: Set<Number>, are_needed: Bool }

pub spec fn MentionedFigures.is_of(self, set: DrawingSet) -> Bool {
  @are_needed == needs_mentions(set)
    and every number: Number { @numbers.has(number) == mentions_figure(set, number) }
}

pub fn MentionedFigures.new(set: DrawingSet) -> MentionedFigures {
  claim result.is_of(set)

  of_figures = set.mentions().filter(mention => mention.topic is :figure)
  MentionedFigures {
    numbers: Set.of(of_figures.map(mention => Number(mention.number))),
    are_needed: set.description is not none and set.sheets.sum(sheet => sheet.figures.size) != 1,
  }
}

pub fn MentionedFigures.check_sheet(self, sheet: Sheet) -> List<Finding> {
  claim none_depends_on_scale(result)
  claim every set: DrawingSet {
    if @is_of(set) { result.is_empty() == figures_are_mentioned(set, sheet) }
  }

  unmentioned = sheet.figures.filter(figure => @are_needed and not @numbers.has(figure.number))
  unmentioned.map(figure => Finding.unmentioned_figure(figure.number))
}
