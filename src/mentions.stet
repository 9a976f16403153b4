// Checks that what the description's text mentions is drawn, and keeps its name.
import ./description { Mention }
import ./drawings { DrawingSet, Number }
import ./findings { Finding, TextFault }
import ./numbers {
  Meaning, are_read_from, drawn_numbers, is_drawn, keeps_its_name, meanings_in_text,
}
import ./words { names_agree, without_letter }

pub spec fn has_figure(set: DrawingSet, number: Text) -> Bool {
  any sheet in set.sheets {
    any figure in sheet.figures {
      figure.number == number or without_letter(figure.number) == number
    }
  }
}

spec fn is_borne_out(set: DrawingSet, mention: Mention) -> Bool {
  match mention.topic {
    :figure => has_figure(set, mention.number)
    :part(_) => is_drawn(set, mention.number) and keeps_its_name(set.mentions(), mention.number)
  }
}

pub spec fn mentions_match(set: DrawingSet) -> Bool {
  every mention in set.mentions() { is_borne_out(set, mention) }
}

// Finds each fault once, at the first mention that shows it.
pub fn check_mentions(set: DrawingSet) -> List<Finding> {
  claim result.is_empty() == mentions_match(set)

  if set.description is none { return [] }
  index = MentionIndex {
    figures: drawn_figures(set),
    parts: drawn_numbers(set),
    meanings: meanings_in_text(set.mentions()),
  }

  var seen = Set<TextFault>(), findings = List<Finding>()
  for mention in set.mentions() {
    for fault in index.faults_at(mention) {
      if seen.add(fault) { findings.push(:in_text(mention.line, fault)) }
    }
  }

  findings
}

// The figures and the parts that are drawn, and what the text means by each part's number.
type MentionIndex { figures: Set<Text>, parts: Set<Number>, meanings: Map<Number, Meaning> }

fn drawn_figures(set: DrawingSet) -> Set<Text> {
  claim every number: Text { result.has(number) == has_figure(set, number) }

  figures = set.sheets.flat_map(sheet => sheet.figures.map(figure => Text(figure.number)))
  Set.of(figures + figures.map(number => without_letter(number)))
}

fn MentionIndex.faults_at(self, mention: Mention) -> List<TextFault> {
  number = mention.number
  var faults = List<TextFault>()
  match mention.topic {
    :figure => if not @figures.has(number) { faults.push(:undrawn_figure(number)) }
    :part(name) => {
      meaning = @meanings[number]
      if not @parts.has(number) { faults.push(:undrawn_number(number, meaning.name)) }
      if meaning.rival is some(rival) and not names_agree(meaning.name, name) {
        faults.push(:ambiguous_number(number, meaning.name, rival))
      }
    }
  }

  faults
}
