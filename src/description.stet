// Reads which parts and figures the description's text mentions.
import unicode
import ./names { Name, Number }
import ./words { Word, has_number_form, number_form, split_words }

pub type MentionedNumber = Number where has_number_form(it)

pub type Topic = figure | part(Name)

pub data Mention { number: MentionedNumber, topic: Topic, line: Int }

internal spec fn Mention.is_of_part(self, number: Number) -> Bool {
  @number == number and @topic is :part(_)
}

// A word that has a digit, but mentions nothing.
pub data Skipped { word: Text, line: Int }

// What was read from a text. Both lists are in the text's order.
pub type Description { pub readonly mentions: List<Mention>, pub readonly skipped: List<Skipped> }

pub Description is Equal

// No word is a number where it's in one of the phrases of `not_references`, such as "type 316".
pub fn Description.new(text: Str, not_references: [Name] = []) -> Description {
  claim every word in split_words(text) {
    if word.has_digit() {
      is_listed(word.text, word.line, result.mentions, result.skipped)
    }
  }

  var mentions = List<Mention>(), skipped = List<Skipped>()
  var spanned = SpannedFigures {}
  runs = split_runs(split_words(text), not_references)
  for at, run in runs {
    invariant every done in runs[..at] {
      every member in done.members {
        member.is_spelled_out or is_listed(member.word, member.line, mentions, skipped)
      }
    }

    if run.topic() is some(topic) {
      mentions += run.mentions(topic, edit spanned)
      if runs.get(at + 1) is some(next) { mentions += run.figures_up_to(next, edit spanned) }
    } else {
      written = run.members.filter(each => not each.is_spelled_out)
      skipped += written.map(each => Skipped { word: each.word, line: each.line })
    }
  }

  Description { mentions, skipped }
}

spec fn is_listed(word: Text, line: Int, mentions: [Mention], skipped: [Skipped]) -> Bool {
  mentions.any(each => each.number == word and each.line == line)
    or skipped.any(each => each.word == word and each.line == line)
}

// Numbers that are joined, as in "screws 10a-10c and 12". Any other word with a digit is a run of
// its own that has no lead, so that it's skipped. `link` joins its lead to the run before.
type Run { link: Link?, lead: Word?, members: List<Member> }

// `link` joins it to the member before. The end of 10a-c is spelled out, so its word is 10c.
type Member { word: Text, line: Int, is_spelled_out: Bool, link: Link? }
type Link = list | range

const unit_words: List<Text> = ["mm", "cm", "m", "inch", "inches", "degrees", "percent"]
const figure_words: List<Text> = ["fig", "figs", "figure", "figures"]

const skipped_leads: List<Text> = [
  "a", "about", "an", "and", "approximately", "at", "between", "by", "claim", "claims", "from",
  "in", "is", "least", "of", "or", "than", "the", "to",
]

fn split_runs(take all: List<Word>, not_references: [Name]) -> List<Run> {
  claim every word in old all { is_in_run(word, result) }

  // Phrases go by the words as they were written, so they have to be found first.
  is_in_phrase = find_phrases(all, not_references)
  is_spelled_out = spell_out_ranges(edit all)
  is_number = List.filled_by(all.size, at => {
    has_number_form(all[at].text) and not has_unit(all, at) and not is_in_phrase[at]
  })

  var runs = List<Run>(), previous: Size? = none
  for at, word in all {
    if not word.has_digit() { continue }
    link = if previous is some(from) and is_number[from] and is_number[at] {
      link_after(all[from..at])
    } else {
      none
    }

    member = Member { word: word.text, line: word.line, is_spelled_out: is_spelled_out[at], link }
    if link is not none and edit runs.last() is some(run) {
      run.members.push(member)
    } else {
      runs.push(Run {
        link: if previous is some(from) { link_after(all[from..at - 1]) } else { none },
        lead: if is_number[at] { lead_in(all[..at]) } else { none },
        members: [member],
      })
    }

    previous = at
  }

  runs
}

spec fn is_in_run(word: Word, runs: [Run]) -> Bool {
  if word.has_digit() {
    any run in runs {
      run.members.any(
        each => each.word == word.text and each.line == word.line and not each.is_spelled_out
      )
    }
  }
}

// Makes each short range, such as 10a-c, into 10a-10c. Says of each word whether it was changed.
fn spell_out_ranges(edit all: [Word]) -> List<Bool> {
  claim result.size == all.size
  claim every at, word in old all {
    if word.has_digit() { all[at] == word and not result[at] }
  }

  var is_spelled_out = List.filled(all.size, false)
  for at in 1..all.size {
    if all[at - 1].after is not "-" | "–" or all[at].has_digit() { continue }
    start = number_form(all[at - 1].text) else continue
    end = "{start.stem}{all[at].text}"
    if rising_letters(all[at - 1].text, end) is none { continue }
    all[at].text = end
    is_spelled_out[at] = true
  }

  is_spelled_out
}

// Says of each word whether it's in one of the phrases.
fn find_phrases(all: [Word], not_references: [Name]) -> List<Bool> {
  var is_in_phrase = List.filled(all.size, false)
  keys = all.map(word => word.key())
  phrases = not_references.map(phrase => split_words(phrase).map(word => word.key()))
  by_first_key = phrases.filter(phrase => not phrase.is_empty()).group_by(phrase => phrase[0])
  for start, key in keys {
    candidates = by_first_key.get(key) else continue
    for phrase in candidates {
      if keys[start..].first_items(phrase.size) != phrase { continue }
      for at in start..start + phrase.size { is_in_phrase[at] = true }
    }
  }

  is_in_phrase
}

fn has_unit(all: [Word], at: Size) -> Bool {
  signs = unicode.trim(all[at].after)
  signs.starts_with("%")
    or signs.starts_with("°")
    or (signs.is_empty() and all.get(at + 1) is some(next) and unit_words.has(next.key()))
}

// Takes a number and the words that follow it, and says how they'd join it to the next word.
fn link_after(stretch: [Word]) -> Link? {
  match stretch {
    [number] => link_by(unicode.trim(number.after), "")
    [number, joiner] if unicode.trim(joiner.after).is_empty() =>
      link_by(unicode.trim(number.after), joiner.key())
    else => none
  }
}

table link_by(signs: Str, joiner: Str) -> Link? {
  ","        | ""                => :list
  "" or ","  | "and" or "or"     => :list
  "-" or "–" | ""                => :range
  ""         | "to" or "through" => :range
  _          | _                 => none
}

// Takes the words before a run.
fn lead_in(earlier: [Word]) -> Word? {
  word = try earlier.last()
  gap = if word.key() is "fig" | "figs" { word.after.trim_prefix(".") } else { word.after[..] }
  if gap.char_list().all(char => char.is_space() or char == '(') { word } else { none }
}

// Returns none for a run that's skipped.
fn Run.topic(self) -> Topic? {
  lead = try @lead
  key = lead.key()
  if skipped_leads.has(key) or @names_section_lines() { return none }
  if figure_words.has(key) { :figure } else { :part(lead.text) }
}

// Whether it's like "3-3", or "3-3 and 4-4".
fn Run.names_section_lines(self) -> Bool {
  @members.chunks(2).all(ends => ends is [from, to] and to.link == :range and from.word == to.word)
}

fn Run.mentions(self, topic: Topic, edit spanned: SpannedFigures) -> List<Mention> {
  claim every member in @members { is_listed(member.word, member.line, result, []) }

  var mentions = List<Mention>()
  for at, member in @members {
    mentions.push(Mention { number: member.word, topic, line: member.line })
    if @members.get(at + 1) is some(end) and end.link == :range {
      mentions += mentions_between(member, end, topic, edit spanned)
    }
  }

  mentions
}

// What's between two runs of figures, as in "FIG. 1 to FIG. 3". Two runs of parts make no range,
// since "joins pin 12a to pin 12c" says nothing of 12b.
fn Run.figures_up_to(self, next: Run, edit spanned: SpannedFigures) -> List<Mention> {
  if next.link != :range or @topic() != :figure or next.topic() != :figure { return [] }
  mentions_between(@members[@members.size - 1], next.members[0], :figure, edit spanned)
}

fn mentions_between(
  first: Member,
  last: Member,
  topic: Topic,
  edit spanned: SpannedFigures,
) -> List<Mention> {
  var inside = letters_between(first.word, last.word)
  if topic is :figure { inside += spanned.add_between(first.word, last.word) }
  inside.map(number => Mention { number, topic, line: first.line })
}

// The last letters of two numbers, if they differ only in those, and the second's is later.
fn rising_letters(first: Str, last: Str) -> (u8, u8)? {
  (from, to) = (try number_form(first), try number_form(last))
  (low, high) = (try from.letter, try to.letter)
  is_one_case = (low is 'a'..='z') == (high is 'a'..='z')
  is_one_series = from.stem == to.stem and from.primes == to.primes and is_one_case
  if is_one_series and low < high { (low, high) } else { none }
}

// What's between two numbers that differ only in their last letter, such as 12b in 12a-12c.
fn letters_between(first: Str, last: Str) -> List<Text> {
  from = number_form(first) else return []
  (low, high) = rising_letters(first, last) else return []
  var inside = List<Text>()
  for letter in low + 1..high { inside.push("{from.stem}{Char(letter)}{from.primes}") }
  inside
}

// The figures that have been inside a range. A later range has nothing new to say of them, and each
// "FIGS. 1-99999" would otherwise take megabytes.
type SpannedFigures { is_spanned: List<Bool> = [] }

// Returns the new figures between two whose numbers are digits alone.
fn SpannedFigures.add_between(edit self, first: Str, last: Str) -> List<Text> {
  low = first.to_int() else return []
  high = last.to_int() else return []
  @is_spanned.grow_to(high, false)
  var added = List<Text>()
  for figure in low + 1..high {
    if not replace(edit @is_spanned[figure], true) { added.push("{figure}") }
  }

  added
}
