// Finds a link in what was copied along with it out of a message.

const sentence_marks =
  ascii_set_where(byte => byte is '.' | ',' | ';' | ':' | '!' | '?' or byte.is_space())

pub fn is_link(text: Str) -> Bool {
  text.bytes.starts_with_no_case_ascii("http://")
    or text.bytes.starts_with_no_case_ascii("https://")
}

// Returns the link in <https://a.test>, which only sentence marks may follow.
pub fn inside_brackets(text: Str) -> Str? {
  (link, after) = (try text.strip_prefix("<")).cut('>')
  if not is_link(link) or link.has('<') { return none }
  if without_last_marks(try after) == "" { link.trim() } else { none }
}

pub fn without_last_marks(text: Str) -> Str { text.trim_end_chars(sentence_marks) }

// The link's own brackets are escaped, as they are in a web address's parts anyway.
pub fn in_brackets(link: Str) -> Text { "<" + link.replace("<", "%3C").replace(">", "%3E") + ">" }
