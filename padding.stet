// Drops what comes along with typed or pasted text, and can't be seen.

// Returns the text without the ASCII whitespace around it, or the invisible marks in front of it.
pub fn trim(typed: Str) -> Str {
  var text = typed, rest = typed
  while rest.next_char() is some(character) and is_padding(character) { text = rest }
  text.trim()
}

fn is_padding(character: Char) -> Bool {
  match character {
    ' ' | '\t' | '\n' | '\r' | '\u{c}' | '\u{a0}' => true
    '\u{200b}'..='\u{200f}' | '\u{feff}' => true               // These have no width.
    '\u{202a}'..='\u{202e}' | '\u{2066}'..='\u{2069}' => true  // These set the text's direction.
    else => false
  }
}
