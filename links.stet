// Finds a link in what was copied along with it out of a message.

import ./proofs/escapes

const sentence_marks =
  ascii_set_where(byte => byte is '.' | ',' | ';' | ':' | '!' | '?' or byte.is_space())

pub fn is_link(text: Str) -> Bool {
  text.bytes.starts_with_no_case_ascii("http://")
    or text.bytes.starts_with_no_case_ascii("https://")
}

// Returns the link in <https://a.test>, which only sentence marks may follow.
pub fn inside_brackets(text: Str) -> Str? {
  claim if result is some(link) {
    text.starts_with("<") and is_link(link) and link.trim() == link
  }

  (link, after) = (try text.strip_prefix("<")).cut('>')
  if not is_link(link) or link.has('<') { return none }
  if without_last_sentence_marks(try after) == "" { link.trim() } else { none }
}

pub fn without_last_sentence_marks(text: Str) -> Str {
  claim text.starts_with(result) and are_sentence_marks(text.bytes[result.size..])
  claim not ends_in_sentence_mark(result)
  claim if is_link(text) { is_link(result) and result.trim() == result }

  text.trim_end_chars(sentence_marks)
}

// The link's own brackets are escaped, as they are in a web address's parts anyway.
pub fn in_brackets(link: Str) -> Text {
  claim result == "<" + escapes.escaped(link) + ">"

  proof escapes.replacing_escapes(link)
  "<" + link.replace("<", "%3C").replace(">", "%3E") + ">"
}

// The rest of this file defines the terms that the claims use, and is never compiled.

spec fn is_sentence_mark(byte: u8) -> Bool {
  byte is '.' | ',' | ';' | ':' | '!' | '?' | ' ' | '\t' | '\n' | '\r' | 12
}

pub spec fn are_sentence_marks(text: [u8]) -> Bool {
  every byte in text { is_sentence_mark(byte) }
}

pub spec fn ends_in_sentence_mark(text: [u8]) -> Bool {
  text.size > 0 and is_sentence_mark(text[text.size - 1])
}
