// Reads a set of drawings from JSON, with or without the description's text.
part of drawings

// What the file holds when the description's text is given too. It repeats DrawingSet's rule on
// sheets, because `from_json` builds a DrawingSet from it, and breaking a rule there would panic.
data SetBesideText is Json {
  parts: List<Part> = [],
  not_references: List<Name> = [],
  sheets: List<Sheet>,
} where not sheets.is_empty(), "needs at least one sheet"

// Unknown fields are refused, since what's under a misspelled one would go unchecked.
pub fn DrawingSet.from_json(source: [u8], description: Str? = none) -> DrawingSet fails json.Error {
  text = description else return json.decode_strict<DrawingSet>(source)
  SetBesideText { parts, not_references, sheets } = json.decode_strict<SetBesideText>(source)

  // DrawingSet has this rule too, but it would panic, and couldn't say which part is at fault.
  if parts.find_where(part => part.is_read_from_text()) is some(at) {
    reason: LogLine = "number {parts[at].number} is read from the text, so it can't be listed"
    fail json.Error { path: "parts[{at}]", reason }.with_logged_path("parts[{at}]")
  }

  DrawingSet { parts, sheets, description: Description(text, not_references) }
}
