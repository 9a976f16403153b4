// Cross-checks the reference numbers in the drawings with those in the description.
import unicode
import ./description { Mention }
import ./drawings { DrawingSet, Figure, Label, Part, Sheet }
import ./findings { Finding, none_depends_on_scale }
import ./names { Name, Number, as_printed }
import ./words { names_agree }

// Two names are of the same part if they have the same key, which ignores case, invisible
// characters, and how the words are spaced.
pub fn part_key(name: Str) -> Text { unicode.name_key(unicode.words(as_printed(name)).join(" ")) }

// Whether the description gives this number to a part, in `parts` or in its text.
pub spec fn is_described(set: DrawingSet, number: Number) -> Bool {
  set.parts.any(part => part.number == number)
    or set.mentions().any(mention => mention.is_of_part(number))
}

pub spec fn is_drawn(set: DrawingSet, number: Number) -> Bool {
  any sheet in set.sheets {
    any figure in sheet.figures {
      any label in figure.labels { label.number == number }
    }
  }
}

// Whether `parts` never gives this number to another part.
pub spec fn only_names(set: DrawingSet, number: Number, name: Name) -> Bool {
  every part in set.parts {
    if part.number == number { part_key(part.name) == part_key(name) }
  }
}

// The name that a number has where the text first mentions it as a part.
pub spec fn first_name(mentions: [Mention], number: Number) -> Name? {
  claim (result is not none) == mentions.any(mention => mention.is_of_part(number))

  last = try mentions.last()
  if first_name(mentions[..mentions.size - 1], number) is some(earlier) { return earlier }
  if last.number == number and last.topic is :part(name) { name } else { none }
}

pub proof fn first_mention_names_it(mentions: [Mention], at: Size) {
  require at < mentions.size

  spec number = mentions[at].number
  claim if mentions[at].topic is :part(name)
      and (every before, other in mentions { before >= at or not other.is_of_part(number) }) {
    first_name(mentions, number) == name
  }

  if at < mentions.size - 1 { first_mention_names_it(mentions[..mentions.size - 1], at) }
}

// Whether each name that the text gives this number agrees with the first.
spec fn keeps_its_name(mentions: [Mention], number: Number) -> Bool {
  first = first_name(mentions, number) else return true
  every mention in mentions {
    if mention.number == number and mention.topic is :part(name) { names_agree(first, name) }
  }
}

// Whether a label gives this number to this name, and the text doesn't contradict it.
spec fn is_upheld(set: DrawingSet, naming: Part) -> Bool {
  is_labeled(set, naming)
    and if first_name(set.mentions(), naming.number) is some(first) {
      names_agree(first, naming.name)
    }
}

spec fn labels_agree(set: DrawingSet, number: Number) -> Bool {
  every one: Part {
    every other: Part {
      if one.number == number
          and other.number == number
          and is_upheld(set, one)
          and is_upheld(set, other) {
        part_key(one.name) == part_key(other.name)
      }
    }
  }
}

spec fn matches_text(set: DrawingSet, label: Label) -> Bool {
  first = first_name(set.mentions(), label.number) else return true
  keeps_its_name(set.mentions(), label.number)
    and labels_agree(set, label.number)
    and if label.part is some(name) { names_agree(first, name) }
}

pub spec fn matches_description(set: DrawingSet, label: Label) -> Bool {
  is_described(set, label.number)
    and set.parts.all(
      part => part.number != label.number or only_names(set, part.number, part.name)
    )
    and (if label.part is some(name) { only_names(set, label.number, name) } else { true })
    and matches_text(set, label)
}

pub spec fn labels_match(set: DrawingSet, sheet: Sheet) -> Bool {
  every figure in sheet.figures { figure_matches(set, figure) }
}

spec fn figure_matches(set: DrawingSet, figure: Figure) -> Bool {
  every label in figure.labels { matches_description(set, label) }
}

pub spec fn parts_match(set: DrawingSet) -> Bool {
  every part in set.parts {
    is_drawn(set, part.number) and only_names(set, part.number, part.name)
  }
}

// Whether `parts` or any label gives this number to this name.
pub spec fn is_named(set: DrawingSet, naming: Part) -> Bool {
  set.parts.has(naming) or is_labeled(set, naming)
}

spec fn is_labeled(set: DrawingSet, naming: Part) -> Bool {
  any sheet in set.sheets {
    any figure in sheet.figures {
      any label in figure.labels { label.number == naming.number and label.part == naming.name }
    }
  }
}

spec fn has_one_name_each(set: DrawingSet) -> Bool {
  every one: Part {
    every other: Part {
      if is_named(set, one) and is_named(set, other) {
        one.number != other.number or part_key(one.name) == part_key(other.name)
      }
    }
  }
}

pub proof fn one_name_each(set: DrawingSet) {
  claim if parts_match(set) and set.sheets.all(sheet => labels_match(set, sheet)) {
    has_one_name_each(set)
  }

  namings_are_compared(set)

  // Without this step, the proof needs the longer search.
  prove every one: Part {
    every other: Part {
      if parts_match(set)
          and set.sheets.all(sheet => labels_match(set, sheet))
          and is_named(set, one)
          and is_named(set, other)
          and one.number == other.number {
        part_key(one.name) == part_key(other.name)
      }
    }
  } by {
    prove only_names(set, one.number, one.name) and only_names(set, other.number, other.name)
    cases set.parts.any(part => part.number == one.number)
  }
}

// A label's name is held to `parts`, or else to the other labels.
proof fn namings_are_compared(set: DrawingSet) {
  claim every naming: Part {
    if set.sheets.all(sheet => labels_match(set, sheet)) and is_labeled(set, naming) {
      only_names(set, naming.number, naming.name)
        and (set.parts.any(part => part.number == naming.number)
          or (is_upheld(set, naming) and labels_agree(set, naming.number)))
    }
  }
}

// The first name that `parts`, or the labels, give a number, and the latest that's of another part.
data Meaning { name: Name, latest_rival: Name? = none }

fn Meaning.also_named(self, other: Name) -> Meaning {
  if part_key(other) == part_key(@name) {
    self
  } else {
    Meaning { name: @name, latest_rival: other }
  }
}

fn meanings(parts: [Part]) -> Map<Number, Meaning> {
  claim every number, meaning in result { meaning.is_given_by(parts, number) }
  claim every part in parts { is_recorded(result, part) }

  var found = Map<Number, Meaning>()
  for part in parts {
    meaning = found.get(part.number)?.also_named(part.name) else Meaning { name: part.name }
    found[part.number] = meaning
  }

  found
}

spec fn Meaning.is_given_by(self, parts: [Part], number: Number) -> Bool {
  parts.any(part => part.number == number and part.name == @name)
    and (@latest_rival is none
      or parts.any(part => part.number == number and part_key(part.name) != part_key(@name)))
}

spec fn is_recorded(found: Map<Number, Meaning>, part: Part) -> Bool {
  found.get(part.number) is some(meaning)
    and (meaning.latest_rival is not none or part_key(meaning.name) == part_key(part.name))
}

spec fn has_rival(found: Map<Number, Meaning>, number: Number) -> Bool {
  found.get(number) is some(meaning) and meaning.latest_rival is not none
}

// The first name that the text gives a number, and the first that disagrees with it.
pub data TextMeaning { name: Name, first_rival: Name? = none }

fn meanings_in_text(mentions: [Mention]) -> Map<Number, TextMeaning> {
  claim are_read_from(result, mentions)

  var found = Map<Number, TextMeaning>()
  for _at, mention in mentions {
    // Without this, the search takes most of a minute.
    invariant are_read_from(found, mentions[.._at])

    :part(name) = mention.topic else continue
    edit meaning = found.get_or_insert(mention.number, TextMeaning { name })
    if meaning.first_rival is none and not names_agree(meaning.name, name) {
      meaning.first_rival = name
    }
  }

  found
}

spec fn are_read_from(found: Map<Number, TextMeaning>, mentions: [Mention]) -> Bool {
  every number: Number {
    found.get(number)?.name == first_name(mentions, number)
      and (found.get(number)?.first_rival is none) == keeps_its_name(mentions, number)
  }
}

// What each number means in `parts`, in the text, and on the labels that name their part without
// contradicting the text, and which numbers are drawn.
pub type NumberIndex {
  listed: Map<Number, Meaning>,
  pub readonly mentioned: Map<Number, TextMeaning>,
  labeled: Map<Number, Meaning>,
  pub readonly drawn: Set<Number>,
}

pub spec fn NumberIndex.is_of(self, set: DrawingSet) -> Bool {
  (every number, meaning in @listed { meaning.is_given_by(set.parts, number) })
    and (every part in set.parts { is_recorded(@listed, part) })
    and are_read_from(@mentioned, set.mentions())
    and (every number: Number { has_rival(@labeled, number) == not labels_agree(set, number) })
    and (every number: Number { @drawn.has(number) == is_drawn(set, number) })
}

pub fn NumberIndex.new(set: DrawingSet) -> NumberIndex {
  claim result.is_of(set)

  mentioned = meanings_in_text(set.mentions())
  upheld = labeled_parts(set).filter(part => {
    in_text = mentioned.get(part.number) else return true
    names_agree(in_text.name, part.name)
  })

  labeled = meanings(upheld)
  prove every part: Part { upheld.has(part) == is_upheld(set, part) }
  prove every number: Number { has_rival(labeled, number) == not labels_agree(set, number) } by {
    rival_among_labels(set, upheld, labeled, number)
  }

  NumberIndex { listed: meanings(set.parts), mentioned, labeled, drawn: drawn_numbers(set) }
}

proof fn rival_among_labels(
  set: DrawingSet,
  upheld: [Part],
  found: Map<Number, Meaning>,
  number: Number,
) {
  require every part: Part { upheld.has(part) == is_upheld(set, part) }
  require every part in upheld { is_recorded(found, part) }
  require if found.get(number) is some(meaning) { meaning.is_given_by(upheld, number) }
  claim has_rival(found, number) == not labels_agree(set, number)
}

fn labeled_parts(set: DrawingSet) -> List<Part> {
  claim every part: Part { result.has(part) == is_labeled(set, part) }

  labels = all_labels(set)
  parts = labels.filter_map(label => Part { number: label.number, name: try label.part })
  prove every part in parts { is_labeled(set, part) }
  prove every sheet in set.sheets {
    every figure in sheet.figures {
      every label in figure.labels { labels.has(label) }
    }
  }

  parts
}

fn drawn_numbers(set: DrawingSet) -> Set<Number> {
  claim every number: Number { result.has(number) == is_drawn(set, number) }

  numbers = all_labels(set).map(label => label.number)

  // One step for each direction. Without them, the search takes about a minute.
  prove every number in numbers { is_drawn(set, number) }
  prove every sheet in set.sheets {
    every figure in sheet.figures {
      every label in figure.labels { numbers.has(label.number) }
    }
  }

  Set.of(numbers)
}

fn all_labels(set: DrawingSet) -> List<Label> {
  set.sheets.flat_map(sheet => sheet.figures.flat_map(figure => figure.labels))
}

pub fn NumberIndex.check_sheet(self, sheet: Sheet) -> List<Finding> {
  claim none_depends_on_scale(result)
  claim every set: DrawingSet {
    if @is_of(set) { result.is_empty() == labels_match(set, sheet) }
  }

  sheet.figures.flat_map(figure => @check_figure(figure))
}

fn NumberIndex.check_figure(self, figure: Figure) -> List<Finding> {
  claim none_depends_on_scale(result)
  claim every set: DrawingSet {
    if @is_of(set) { result.is_empty() == figure_matches(set, figure) }
  }

  figure.labels.flat_map(label => @check_label(figure.number, label))
}

fn NumberIndex.check_label(self, figure: Number, label: Label) -> List<Finding> {
  claim none_depends_on_scale(result)
  claim every set: DrawingSet {
    if @is_of(set) { result.is_empty() == matches_description(set, label) }
  }

  prove every set: DrawingSet {
    if @is_of(set) {
      not @listed.has(label.number) or not @mentioned.has(label.number)
    }
  } by {
    never_listed_and_mentioned(set)
  }

  var findings = List<Finding>()
  if not @listed.has(label.number) and not @mentioned.has(label.number) {
    findings.push(:undescribed_number(figure, label.number))
  }

  if @clash_on(label) is some(clash) {
    findings.push(:ambiguous_label(figure, label.number, clash.name, clash.rival))
  }

  findings
}

proof fn never_listed_and_mentioned(set: DrawingSet) {
  claim every part in set.parts { first_name(set.mentions(), part.number) is none }
}

// Two names that a label's number has, which are of different parts.
data Clash { name: Name, rival: Name }

// The description decides what a number means, so a wrong label on one sheet doesn't hold up the
// others.
fn NumberIndex.clash_on(self, label: Label) -> Clash? {
  if @listed.get(label.number) is some(in_parts) {
    in_parts.clash_on(label)
  } else if @mentioned.get(label.number) is some(in_text) {
    // A text only gives a name's last word, so labels that agree with it may still differ.
    in_text.clash_on(label) else @clash_among_labels(label)
  } else {
    @clash_among_labels(label)
  }
}

fn NumberIndex.clash_among_labels(self, label: Label) -> Clash? {
  on_labels = try @labeled.get(label.number)
  if on_labels.latest_rival is none { none } else { on_labels.clash_on(label) }
}

// In both of these, the label's own name comes before any other rival.
fn Meaning.clash_on(self, label: Label) -> Clash? {
  if label.part is some(own) and part_key(own) != part_key(@name) {
    return Clash { name: @name, rival: own }
  }

  Clash { name: @name, rival: try @latest_rival }
}

fn TextMeaning.clash_on(self, label: Label) -> Clash? {
  if label.part is some(own) and not names_agree(@name, own) {
    return Clash { name: @name, rival: own }
  }

  Clash { name: @name, rival: try @first_rival }
}

// Finds the faults of `parts`, which belong to no sheet.
pub fn check_parts(set: DrawingSet, index: NumberIndex) -> List<Finding> {
  proved require index.is_of(set)
  claim result.is_empty() == parts_match(set)

  var findings = List<Finding>()
  for number, meaning in index.listed {
    invariant findings.is_empty() == every done, its in index.listed {
      _rest.has(done) or (index.drawn.has(done) and its.latest_rival is none)
    }

    if not index.drawn.has(number) { findings.push(:undrawn_number(number, meaning.name)) }
    if meaning.latest_rival is some(rival) {
      findings.push(:ambiguous_number(number, meaning.name, rival))
    }
  }

  findings
}
