// Writes recorded text for a person to read. It may come from a query string or a header, so none
// of it can be trusted to reach a terminal as it is.

import json { Json }

// Returns the value as JSON. It also escapes the controls, line separators and direction marks that
// JSON allows in a string.
pub fn printable_json<Value: Json>(value: Value) -> Text {
  var text = ""
  for char in json.encode(value).chars {
    if char.is_unsafe_to_print() { text.add(escape(char)) } else { text.push_char(char) }
  }

  text
}

// JSON writes a character above U+FFFF as two surrogates.
fn escape(char: Char) -> Text {
  above = Int(char) - 0x10000
  if above < 0 { return "\\u{Int(char).hex(4)}" }
  "\\u{(0xd800 + above / 0x400).hex(4)}\\u{(0xdc00 + above % 0x400).hex(4)}"
}
