// Finds the numbers among a text's words, and groups those that are joined into runs.
import unicode
import ./names { Name }
import ./words { Word, has_number_form, number_form, rising_letters, split_words }

// Numbers that are joined, as in "screws 10a-10c and 12". The lead is the word before the first.
pub data Run { lead: Word?, members: List<Member> }

// `at` is its position among the text's words. If it ends a range, the member before starts that.
pub data Member { at: Size, number: Text, line: Int, ends_range: Bool = false }

// Whether it has its word's line, and is just as it was written if that word has a digit.
pub spec fn Member.stands_for_word(self, words: [Word]) -> Bool {
  @at < words.size
    and @line == words[@at].line
    and if words[@at].has_digit() { @number == words[@at].text }
}

pub fn split_runs(words: [Word], not_references: [Name]) -> List<Run> {
  claim every run in result {
    every member in run.members { member.stands_for_word(words) }
  }

  short_ends = find_short_ends(words)
  var runs = List<Run>()
  for member in take find_numbers(words, short_ends, not_references) {
    if edit runs.last() is some(run) and link_between(words, run.end(), member.at) is some(link) {
      run.members.push(Member { ..member, ends_range: link is :range })
    } else {
      runs.push(Run { lead: lead_before(member.at, words, short_ends), members: [member] })
    }
  }

  runs
}

// The position of its last member.
fn Run.end(self) -> Size { @members[@members.size - 1].at }

// Whether just a range's dash or word stands between this run and the next one's lead, as in
// "FIG. 1 to FIG. 3".
pub fn Run.is_ranged_to(self, next: Run, words: [Word]) -> Bool {
  if next.lead is none { return false }
  lead_at = next.members[0].at - 1
  link_between(words, @end(), lead_at) == :range
}

// Whether it's like "3-3", or "3-3 and 4-4".
pub fn Run.names_section_lines(self) -> Bool {
  @members.chunks(2).all(ends => ends is [from, to] and to.ends_range and from.number == to.number)
}

// For each word, what it stands for if it ends a short range. The c of 10a-c stands for 10c.
type ShortEnds = List<Text?>

spec fn have_no_digits(short_ends: ShortEnds, words: [Word]) -> Bool {
  short_ends.size == words.size
    and every at, end in short_ends { end is none or not words[at].has_digit() }
}

fn find_short_ends(words: [Word]) -> ShortEnds {
  claim have_no_digits(result, words)

  var short_ends: ShortEnds = List.filled(words.size, none)
  for at in 1..words.size {
    if words[at - 1].after is not "-" | "–" or words[at].has_digit() { continue }
    from = number_form(in_full(at - 1, words, short_ends)) else continue
    end = "{from.stem}{words[at].text}"
    if number_form(end) is some(to) and rising_letters(from, to) is not none {
      short_ends[at] = end
    }
  }

  short_ends
}

fn in_full(at: Size, words: [Word], short_ends: ShortEnds) -> Str {
  short_ends[at] else words[at].text
}

// A number's form goes by the word in full, but phrases go by the words as they're written.
fn find_numbers(words: [Word], short_ends: ShortEnds, not_references: [Name]) -> List<Member> {
  proved require have_no_digits(short_ends, words)
  claim every member in result { member.stands_for_word(words) }

  is_in_phrase = find_phrases(words, not_references)
  var numbers = List<Member>()
  for at, word in words {
    number = in_full(at, words, short_ends)
    if has_number_form(number) and not has_unit(words, at) and not is_in_phrase[at] {
      numbers.push(Member { at, number, line: word.line })
    }
  }

  numbers
}

// Says of each word whether it's in one of the phrases.
fn find_phrases(words: [Word], not_references: [Name]) -> List<Bool> {
  var is_in_phrase = List.filled(words.size, false)
  keys = words.map(word => word.key())
  phrases = not_references.map(phrase => split_words(phrase).map(word => word.key()))
  by_first_key = phrases.filter(phrase => not phrase.is_empty()).group_by(phrase => phrase[0])
  for start, key in keys {
    candidates = by_first_key.get(key) else continue
    for phrase in candidates {
      if keys[start..].first_items(phrase.size) != phrase { continue }
      for at in start..start + phrase.size { is_in_phrase[at] = true }
    }
  }

  is_in_phrase
}

const unit_words: List<Text> = ["mm", "cm", "m", "inch", "inches", "degrees", "percent"]

fn has_unit(words: [Word], at: Size) -> Bool {
  signs = unicode.trim(words[at].after)
  signs.starts_with("%")
    or signs.starts_with("°")
    or (signs.is_empty() and words.get(at + 1) is some(next) and unit_words.has(next.key()))
}

type Link = list | range

// How the signs and any one word that stand between two words join them.
fn link_between(words: [Word], first: Size, last: Size) -> Link? {
  match words[first..last] {
    [number] => link_by(unicode.trim(number.after), "")
    [number, joiner] if unicode.trim(joiner.after).is_empty() =>
      link_by(unicode.trim(number.after), joiner.key())
    else => none
  }
}

table link_by(signs: Str, joiner: Str) -> Link? {
  ","        | ""                => :list
  "" or ","  | "and" or "or"     => :list
  "-" or "–" | ""                => :range
  ""         | "to" or "through" => :range
  _          | _                 => none
}

fn lead_before(start: Size, words: [Word], short_ends: ShortEnds) -> Word? {
  word = try words[..start].last()
  gap = if word.key() is "fig" | "figs" { word.after.trim_prefix(".") } else { word.after[..] }
  if not gap.char_list().all(char => char.is_space() or char == '(') { return none }
  Word { ..word, text: in_full(start - 1, words, short_ends) }
}
