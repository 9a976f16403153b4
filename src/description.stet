// Reads which parts and figures the description's text mentions.
import unicode
import ./drawings { Name, Number }
import ./words { Word, has_number_form, number_form, split_words }

pub type MentionedNumber = Number where has_number_form(it)

pub type Topic = figure | part(Name)

pub data Mention { number: MentionedNumber, topic: Topic, line: Int }

internal spec fn Mention.is_of_part(self, number: Number) -> Bool {
  @number == number and @topic is :part(_)
}

// A word that has a digit, but mentions nothing.
pub data Skipped { word: Text, line: Int }

// What was read from a text. Both lists are in the text's order.
pub type Description { pub readonly mentions: List<Mention>, pub readonly skipped: List<Skipped> }

pub Description is Equal

// No word is a number where it's in one of the phrases of `not_references`, such as "type 316".
pub fn Description.new(text: Str, not_references: [Name] = []) -> Description {
  claim every word in split_words(text) {
    if word.has_digit() {
      is_listed(word.text, word.line, result.mentions, result.skipped)
    }
  }

  var mentions = List<Mention>(), skipped = List<Skipped>()
  var spanned = SpannedFigures {}
  runs = split_runs(split_words(text), not_references)
  for _at, run in runs {
    invariant every done in runs[.._at] {
      every member in done.members { is_listed(member.word, member.line, mentions, skipped) }
    }

    if run.topic() is some(topic) {
      mentions += run.mentions(topic, edit spanned)
    } else {
      skipped += run.members.map(each => Skipped { word: each.word, line: each.line })
    }
  }

  Description { mentions, skipped }
}

spec fn is_listed(word: Text, line: Int, mentions: [Mention], skipped: [Skipped]) -> Bool {
  mentions.any(each => each.number == word and each.line == line)
    or skipped.any(each => each.word == word and each.line == line)
}

// Numbers that are joined, as in "screws 10a-10c and 12". Any other word with a digit is a run of
// its own that has no lead, so that it's skipped.
type Run { lead: Word?, members: List<Member> }

// `link` joins it to the member before.
type Member { word: Text, line: Int, link: Link? }
type Link = list | range

const unit_words: List<Text> = ["mm", "cm", "m", "inch", "inches", "degrees", "percent"]
const figure_words: List<Text> = ["fig", "figs", "figure", "figures"]

const skipped_leads: List<Text> = [
  "a", "about", "an", "and", "approximately", "at", "between", "by", "claim", "claims", "from",
  "in", "is", "least", "of", "or", "than", "the", "to",
]

fn split_runs(all: [Word], not_references: [Name]) -> List<Run> {
  claim every word in all { is_in_run(word, result) }

  is_number = find_numbers(all, not_references)
  var runs = List<Run>(), previous: Size? = none
  for at, word in all {
    if not word.has_digit() { continue }
    link = if previous is some(from) and is_number[from] and is_number[at] {
      link_after(all[from..at])
    } else {
      none
    }

    member = Member { word: word.text, line: word.line, link }
    if link is not none and edit runs.last() is some(run) {
      run.members.push(member)
    } else {
      runs.push(Run {
        lead: if is_number[at] { lead_in(all[..at]) } else { none },
        members: [member],
      })
    }

    previous = at
  }

  runs
}

spec fn is_in_run(word: Word, runs: [Run]) -> Bool {
  if word.has_digit() {
    any run in runs {
      run.members.any(each => each.word == word.text and each.line == word.line)
    }
  }
}

// Says of each word whether it's a number.
fn find_numbers(all: [Word], not_references: [Name]) -> List<Bool> {
  var is_number =
    List.filled_by(all.size, at => has_number_form(all[at].text) and not has_unit(all, at))
  keys = all.map(word => word.key())
  phrases = not_references.map(phrase => split_words(phrase).map(word => word.key()))
  by_first_key = phrases.filter(phrase => not phrase.is_empty()).group_by(phrase => phrase[0])
  for start, key in keys {
    candidates = by_first_key.get(key) else continue
    for phrase in candidates {
      if keys[start..].first_items(phrase.size) != phrase { continue }
      for at in start..start + phrase.size { is_number[at] = false }
    }
  }

  is_number
}

fn has_unit(all: [Word], at: Size) -> Bool {
  signs = unicode.trim(all[at].after)
  signs.starts_with("%")
    or signs.starts_with("°")
    or (signs.is_empty() and all.get(at + 1) is some(next) and unit_words.has(next.key()))
}

// Takes a number and the words that follow it, and says how they'd join it to another number.
fn link_after(stretch: [Word]) -> Link? {
  match stretch {
    [number] => link_by(unicode.trim(number.after), "")
    [number, joiner] if unicode.trim(joiner.after).is_empty() =>
      link_by(unicode.trim(number.after), joiner.key())
    else => none
  }
}

table link_by(signs: Str, joiner: Str) -> Link? {
  ","        | ""                => :list
  "" or ","  | "and" or "or"     => :list
  "-" or "–" | ""                => :range
  ""         | "to" or "through" => :range
  _          | _                 => none
}

// Takes the words before a run.
fn lead_in(earlier: [Word]) -> Word? {
  word = try earlier.last()
  gap = if word.key() is "fig" | "figs" { word.after.trim_prefix(".") } else { word.after[..] }
  if gap.char_list().all(char => char.is_space() or char == '(') { word } else { none }
}

// Returns none for a run that's skipped.
fn Run.topic(self) -> Topic? {
  lead = try @lead
  key = lead.key()
  if skipped_leads.has(key) or @names_section_lines() { return none }
  if figure_words.has(key) { :figure } else { :part(lead.text) }
}

// Whether it's like "3-3", or "3-3 and 4-4".
fn Run.names_section_lines(self) -> Bool {
  @members.chunks(2).all(ends => ends is [from, to] and to.link == :range and from.word == to.word)
}

fn Run.mentions(self, topic: Topic, edit spanned: SpannedFigures) -> List<Mention> {
  claim every member in @members { is_listed(member.word, member.line, result, []) }

  var mentions = List<Mention>()
  for at, member in @members {
    line = member.line
    mentions.push(Mention { number: member.word, topic, line })
    if @members.get(at + 1) is some(end) and end.link == :range {
      var inside = letters_between(member.word, end.word)
      if topic is :figure { inside += spanned.add_between(member.word, end.word) }
      mentions += inside.map(number => Mention { number, topic, line })
    }
  }

  mentions
}

// What's between two numbers that differ only in their last letter, such as 12b in 12a-12c.
fn letters_between(first: Str, last: Str) -> List<Text> {
  from = number_form(first) else return []
  to = number_form(last) else return []
  low = from.letter else return []
  high = to.letter else return []
  is_one_case = (low is 'a'..='z') == (high is 'a'..='z')
  var inside = List<Text>()
  if from.stem == to.stem and from.primes == to.primes and is_one_case {
    for letter in low + 1..high { inside.push("{from.stem}{Char(letter)}{from.primes}") }
  }

  inside
}

// The figures that have been inside a range. A later range has nothing new to say of them, and each
// "FIGS. 1-99999" would otherwise take megabytes.
type SpannedFigures { is_spanned: List<Bool> = [] }

// Returns the new figures between two whose numbers are digits alone.
fn SpannedFigures.add_between(edit self, first: Str, last: Str) -> List<Text> {
  low = first.to_int() else return []
  high = last.to_int() else return []
  @is_spanned.grow_to(high, false)
  var added = List<Text>()
  for figure in low + 1..high {
    if not replace(edit @is_spanned[figure], true) { added.push("{figure}") }
  }

  added
}
