// Reads which parts and figures the description's text mentions.
import ./names { Name, Number }
import ./runs { Member, Run, split_runs }
import ./words { Word, has_number_form, number_form, rising_letters, split_words }

pub type MentionedNumber = Number where has_number_form(it)

pub type Topic = figure | part(Name)

pub data Mention { number: MentionedNumber, topic: Topic, line: Int }

internal spec fn Mention.is_of_part(self, number: Number) -> Bool {
  @number == number and @topic is :part(_)
}

// A word that has a digit, but mentions nothing.
pub data Skipped { word: Text, line: Int }

// What was read from a text. Both lists are in the text's order.
pub type Description { pub readonly mentions: List<Mention>, pub readonly skipped: List<Skipped> }

pub Description is Equal

// No word is a number where it's in one of the phrases of `not_references`, such as "type 316".
pub fn Description.new(text: Str, not_references: [Name] = []) -> Description {
  claim every word in split_words(text) {
    if word.has_digit() {
      is_listed(word.text, word.line, result.mentions, result.skipped)
    }
  }

  words = split_words(text)
  runs = split_runs(words, not_references)
  var mentions = List<Mention>(), spanned = SpannedFigures {}
  var is_checked = List.filled(words.size, false)
  for at, run in runs {
    invariant every word_at, word in words {
      if is_checked[word_at] and word.has_digit() { is_mentioned(word.text, word.line, mentions) }
    }

    topic = topic_of(run) else continue
    mentions += mentions_in(run, topic, edit spanned)
    if runs.get(at + 1) is some(next) {
      mentions += figures_between(run, next, words, edit spanned)
    }

    for member in run.members { is_checked[member.at] = true }
  }

  Description { mentions, skipped: skipped_words(words, is_checked) }
}

spec fn is_listed(word: Text, line: Int, mentions: [Mention], skipped: [Skipped]) -> Bool {
  is_mentioned(word, line, mentions) or skipped.any(each => each.word == word and each.line == line)
}

spec fn is_mentioned(word: Text, line: Int, mentions: [Mention]) -> Bool {
  mentions.any(each => each.number == word and each.line == line)
}

fn skipped_words(words: [Word], is_checked: [Bool]) -> List<Skipped> {
  require is_checked.size == words.size
  claim every at, word in words {
    if word.has_digit() and not is_checked[at] { is_listed(word.text, word.line, [], result) }
  }

  var skipped = List<Skipped>()
  for at, word in words {
    if not is_checked[at] and word.has_digit() {
      skipped.push(Skipped { word: word.text, line: word.line })
    }
  }

  skipped
}

const figure_words: List<Text> = ["fig", "figs", "figure", "figures"]

const skipped_leads: List<Text> = [
  "a", "about", "an", "and", "approximately", "at", "between", "by", "claim", "claims", "from",
  "in", "is", "least", "of", "or", "than", "the", "to",
]

// Returns none for a run that's skipped.
fn topic_of(run: Run) -> Topic? {
  lead = try run.lead
  key = lead.key()
  if skipped_leads.has(key) or run.names_section_lines() { return none }
  if figure_words.has(key) { :figure } else { :part(lead.text) }
}

fn mentions_in(run: Run, topic: Topic, edit spanned: SpannedFigures) -> List<Mention> {
  claim every member in run.members { is_mentioned(member.number, member.line, result) }

  var mentions = List<Mention>()
  for at, member in run.members {
    mentions.push(Mention { number: member.number, topic, line: member.line })
    if run.members.get(at + 1) is some(end) and end.ends_range {
      mentions += mentions_between(member, end, topic, edit spanned)
    }
  }

  mentions
}

// What's between two runs of figures, as in "FIG. 1 to FIG. 3". Two runs of parts make no range,
// since "joins pin 12a to pin 12c" says nothing of 12b.
fn figures_between(
  run: Run,
  next: Run,
  words: [Word],
  edit spanned: SpannedFigures,
) -> List<Mention> {
  if not run.is_ranged_to(next, words) { return [] }
  if topic_of(run) != :figure or topic_of(next) != :figure { return [] }
  mentions_between(run.members[run.members.size - 1], next.members[0], :figure, edit spanned)
}

fn mentions_between(
  first: Member,
  last: Member,
  topic: Topic,
  edit spanned: SpannedFigures,
) -> List<Mention> {
  var inside = letters_between(first.number, last.number)
  if topic is :figure { inside += spanned.add_between(first.number, last.number) }
  inside.map(number => Mention { number, topic, line: first.line })
}

// What's between two numbers that differ only in their last letter, such as 12b in 12a-12c.
fn letters_between(first: Str, last: Str) -> List<Text> {
  from = number_form(first) else return []
  to = number_form(last) else return []
  (low, high) = rising_letters(from, to) else return []
  var inside = List<Text>()
  for letter in low + 1..high { inside.push("{from.stem}{Char(letter)}{from.primes}") }
  inside
}

// The figures that have been inside a range. A later range has nothing new to say of them, and each
// "FIGS. 1-99999" would otherwise take megabytes.
type SpannedFigures { is_spanned: List<Bool> = [] }

// Returns the new figures between two whose numbers are digits alone.
fn SpannedFigures.add_between(edit self, first: Str, last: Str) -> List<Text> {
  low = first.to_int() else return []
  high = last.to_int() else return []
  @is_spanned.grow_to(high, false)
  var added = List<Text>()
  for figure in low + 1..high {
    if not replace(edit @is_spanned[figure], true) { added.push("{figure}") }
  }

  added
}
