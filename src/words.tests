import ./samples { chars_with, invisible_chars }

fn texts(text: Str) -> List<Text> { split_words(text).map(word => word.text) }

expect texts("") == [] and texts(" (.) ") == []

expect split_words("(A lever),\n12%") == [
  Word { text: "A", line: 1, after: " " },
  Word { text: "lever", line: 1, after: "), " },
  Word { text: "12", line: 2, after: "% " },
]

test "a word holds letters, digits, primes, and points or commas between digits" {
  word = each("It's", "12’", "S10′′", "2.5", "1,000.5", "écrou", "e\u{301}crou", "１.５", "12α")
  expect texts(".{word}, -{word}.") == [word, word]
}

test "any other point or comma parts two words" {
  expect texts("FIG.3,a 4.b 5, 6..7.\n8") == ["FIG", "3", "a", "4", "b", "5", "6", "7", "8"]
}

test "a double quote is only a prime straight after a word with a digit" {
  expect texts(`12" 12a′” 2.5"" 2"x`) == [`12"`, "12a′”", `2.5""`, `2"x`]
  expect texts("arm\" 12 \" 12)” 12“ 12\n” 12[0002]”") == ["arm", "12", "12", "12", "12", "12"]
}

test "a quotation is open if a letter or a digit follows the last double quote" {
  quote = each(`"`, "“", "”")
  for start in ["a", "É", "3", "\u{ad}a", "a.\n\n[0002]"] {
    expect texts("{quote}{start} 12” 14”").last_items(2) == ["12", "14”"]
  }

  for start in [" a", "(a", "′a", "\na", "[0002]a", "a”", "a “b”"] {
    expect texts("{quote}{start} 12”").last() == "12”"
  }
}

test "an invisible character parts nothing, and any space parts two words" {
  for char in invisible_chars() {
    expect texts("{char}[00{char}01] a{char}rm 1{char}0 2{char}.5") == ["arm", "10", "2.5"]
  }

  for char in chars_with("White_Space") { expect texts("1{char}0") == ["1", "0"] }
}

test "only paragraph numbers are dropped" {
  expect texts("[0001] arm [012]10[10000]A") == ["arm", "10", "A"]
  expect texts("0001] [12] [0012a] [ 0012] [] [[0002]] [0003")
    == ["0001", "12", "0012a", "0012", "0003"]
}

test "lines are counted however they end" {
  end = each("\n", "\r\n", "\r")
  expect split_words("a{end}{end}[0002]{end}b\u{c}c{end}").map(word => word.line) == [1, 4, 4]
}

test "no digit outside square brackets is lost" (text: Text) {
  plain = text.replace("[", "(")
  expect texts(plain).join("").char_list().filter(unicode.is_digit)
    == plain.char_list().filter(unicode.is_digit)
}

test "a number is a capital, up to five digits, a letter and primes" {
  expect has_number_form(each("1", "99999", "12a", "12A", "S10′", "S10b'’′"))
}

test "no other word is a number" {
  for word in ["", "A", "A'", "0", "012", "S01", "100000", "s10", "SS10", "10mm", "12's", "'12"] {
    expect not has_number_form(word)
  }

  for word in ["2.5", "22,24", "1a2", "１０", "12α"] { expect not has_number_form(word) }
}

test "names agree if their last words match, or one is the other's plural" {
  (one, other) = each(
    ("lever", "Hand LEVER"),
    ("arm", "upper-arms."),
    ("Boxes", "box"),
    ("assembly", "Assemblies"),
    ("écrou", "E\u{301}CR\u{ad}OU "),
  )
  expect names_agree(one, other) and names_agree(other, one)
}

test "no other names agree" {
  (one, other) = each(
    ("lever", "lever arm"),
    ("lever", "cantilever"),
    ("foot", "feet"),
    ("pin", "pinion"),
    ("bod", "bodies"),
    ("12a", "12A"),
    ("arm", "?"),
  )
  expect not names_agree(one, other) and not names_agree(other, one)
}
