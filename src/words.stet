// Splits the description's text into words, and says when two words or two names are the same.
import unicode
import ./names { as_printed }

// `after` is the spaces and signs between this word and the next.
pub data Word { text: Text, line: Int, after: Text = "" }

pub fn split_words(text: Str) -> List<Word> {
  var words = List<Word>(), quotes = DoubleQuotes {}, word_has_digit = false
  for index, line in as_printed(text).replace("\r\n", "\n").replace("\r", "\n").lines() {
    chars = "{without_paragraph_numbers(line)} ".char_list()
    for at, char in chars {
      is_inside = if char is '"' | '“' | '”' {
        quotes.read(char, chars.get(at + 1), word_has_digit) is :prime
      } else {
        is_in_word(chars, at)
      }

      word_has_digit = is_inside and (word_has_digit or unicode.is_digit(char))
      if not is_inside {
        if edit words.last() is some(last) { last.after.push_char(char) }
      } else if edit words.last() is some(last) and last.after.is_empty() {
        last.text.push_char(char)
      } else {
        words.push(Word { text: "{char}", line: index + 1 })
      }
    }
  }

  words
}

// Each leaves a space, so that "10[0002]A" isn't read as 10A.
fn without_paragraph_numbers(line: Str) -> Text {
  var kept = ""
  for at, piece in line.split('[').list() {
    (inside, after) = piece.cut(']')
    if at == 0 {
      kept.add(piece)
    } else if after is some(rest) and is_paragraph_number(inside) {
      kept.add(" {rest}")
    } else {
      kept.add("[{piece}")
    }
  }

  kept
}

// A short one such as [12] may be a part, so it mustn't vanish.
fn is_paragraph_number(inside: Str) -> Bool {
  inside.bytes.all(byte => byte.is_digit()) and (inside.size >= 4 or inside.starts_with("0"))
}

// Tells the double quotes that are primes, as in 12", from those that mark a quotation.
type DoubleQuotes { is_quotation_open: Bool = false }
type QuoteRole = prime | quotation_mark

// Takes each double quote in turn. A " or ” that's straight after a word with a digit is a prime,
// unless it closes a quotation. One is open if a letter or a digit followed the last double quote.
fn DoubleQuotes.read(edit self, quote: Char, next: Char?, word_has_digit: Bool) -> QuoteRole {
  was_open = @is_quotation_open
  @is_quotation_open = next is some(char) and (unicode.is_letter(char) or unicode.is_digit(char))
  if is_sometimes_prime(quote) and word_has_digit and not was_open {
    :prime
  } else {
    :quotation_mark
  }
}

// Decides for any character but a double quote.
fn is_in_word(chars: [Char], at: Size) -> Bool {
  require at < chars.size

  char = chars[at]
  if char is '.' | ',' {
    return 0 < at < chars.size - 1
      and unicode.is_digit(chars[at - 1])
      and unicode.is_digit(chars[at + 1])
  }

  unicode.is_letter(char) or is_accent(char) or unicode.is_digit(char) or is_always_prime(char)
}

fn is_accent(char: Char) -> Bool { unicode.category(char) is :nonspacing_mark | :spacing_mark }
fn is_always_prime(char: Char) -> Bool { char is '\'' | '’' | '′' | '\u{2033}' | '‴' }
fn is_sometimes_prime(char: Char) -> Bool { char is '"' | '”' }

pub fn Word.has_digit(self) -> Bool { @text.chars.any(unicode.is_digit) }

// A word that has a number's form, in its pieces. Those of S10a′ are "S10", 'a' and "′".
pub data NumberForm { stem: Str, letter: u8?, primes: Str }

pub fn number_form(word: Str) -> NumberForm? {
  // A quotation mark is never part of a word, so a double quote that ends one is a prime.
  (unprimed, primes) =
    unicode.split_suffix_where(word, char => is_always_prime(char) or is_sometimes_prime(char))
  (stem, letters) = unicode.split_suffix_where(unprimed, char => char is 'a'..='z' | 'A'..='Z')
  (capitals, digits) = unicode.split_prefix_where(stem, char => char is 'A'..='Z')
  is_number = capitals.size <= 1
    and 1 <= digits.size <= 5
    and digits.bytes.all(byte => byte.is_digit())
    and not digits.starts_with("0")
    and letters.size <= 1
  if is_number { NumberForm { stem, letter: letters.get(0), primes } } else { none }
}

pub fn has_number_form(word: Str) -> Bool { number_form(word) is not none }

// Makes 2A into 2, and leaves a word that isn't a number as it is.
pub fn without_letter(word: Str) -> Text {
  form = number_form(word) else return word
  "{form.stem}{form.primes}"
}

// The last letters of two numbers, if they differ only in those, and the second's is later.
pub fn rising_letters(from: NumberForm, to: NumberForm) -> (u8, u8)? {
  (low, high) = (try from.letter, try to.letter)
  is_one_case = (low is 'a'..='z') == (high is 'a'..='z')
  is_one_series = from.stem == to.stem and from.primes == to.primes and is_one_case
  if is_one_series and low < high { (low, high) } else { none }
}

// Two words match if they have the same key, which ignores case except in a number.
pub fn Word.key(self) -> Text {
  if has_number_form(@text) { @text } else { unicode.name_key(@text) }
}

// How a name from the text is compared with any other. A name with no word agrees with none.
pub fn names_agree(one: Str, other: Str) -> Bool {
  a = last_key(one) else return false
  b = last_key(other) else return false
  a == b or is_plural_of(a, b) or is_plural_of(b, a)
}

fn last_key(name: Str) -> Text? { split_words(name).last()?.key() }

fn is_plural_of(plural: Str, singular: Str) -> Bool {
  plural == "{singular}s"
    or plural == "{singular}es"
    or (singular.strip_suffix("y") is some(stem) and plural == "{stem}ies")
}
