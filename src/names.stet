// The names and numbers that a user supplies, and the rules for characters that can't be seen.
import unicode

pub type Name = Text where it.char_list().any(is_inked), "can't be blank"

// The number of a part or a figure, such as 12, 12a or 3B. Numbers are compared exactly, so
// anything in one that can't be seen would make two that look alike differ.
pub type Number = Name
  where unicode.trim(it).size == it.size, "can't begin or end with a space",
    it.char_list().all(char => char == ' ' or is_inked(char)),
    "can't hold an invisible character or a special space"

// Whether it prints as nothing, not even a space. Pasted text may hold one, such as a soft hyphen.
fn is_invisible(char: Char) -> Bool {
  unicode.is_default_ignorable(char) or (unicode.category(char) is :control and not char.is_space())
}

fn is_inked(char: Char) -> Bool { not char.is_space() and not is_invisible(char) }

pub fn as_printed(text: Str) -> Text { unicode.split_where(text, is_invisible).join("") }
