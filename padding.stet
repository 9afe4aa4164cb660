// Drops what comes along with typed or pasted text, and can't be seen.

// Returns the text without the ASCII whitespace around it, or the invisible marks in front of it.
pub fn trim(typed: Str) -> Str {
  claim result == after_padding(typed).trim()
  claim result.trim() == result

  var text = typed, rest = typed
  while rest.next_char() is some(character) and is_padding(character) {
    invariant rest == text and after_padding(text) == after_padding(typed)

    text = rest
  }

  text.trim()
}

fn is_padding(character: Char) -> Bool {
  match character {
    ' ' | '\t' | '\n' | '\r' | '\u{c}' | '\u{a0}' => true
    '\u{200b}'..='\u{200f}' | '\u{feff}' => true               // These have no width.
    '\u{202a}'..='\u{202e}' | '\u{2066}'..='\u{2069}' => true  // These set the text's direction.
    else => false
  }
}

// The rest of this file defines the terms that the claims use, and is never compiled.

pub spec fn is_invisible(code: Int) -> Bool {
  code is 0x09 | 0x0a | 0x0c | 0x0d | 0x20 | 0xa0 | 0xfeff
    or 0x200b <= code <= 0x200f
    or 0x202a <= code <= 0x202e
    or 0x2066 <= code <= 0x2069
}

pub spec fn after_padding(text: [u8]) -> [u8] {
  decreases text.size

  if text.size > 0 and utf8_whole(text, 0) and is_invisible(utf8_point(text, 0)) {
    after_padding(text[utf8_width(text[0])..])
  } else {
    text
  }
}
