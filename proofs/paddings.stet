// Lemmas about the whitespace and the invisible marks that are dropped from the front of the text.

import ../grammar { Grammar }
import ../padding { after_padding, is_invisible }

pub proof fn padding_is_skipped(front: [u8], text: [u8]) {
  require is_utf8(front) and every code in utf8_chars(front) { is_invisible(code) }
  decreases front.size

  claim after_padding(front + text) == after_padding(text)

  if front.size == 0 { return }

  rest = front[utf8_width(front[0])..]
  padding_is_skipped(rest, text)
}

// Every scheme, path's mark and quote is ASCII.
pub proof fn explicit_text_has_no_padding(grammar: Grammar, text: Str) {
  require text != "" and text.trim() == text

  claim if grammar.read(grammar.bare(text)) returns some(_) { after_padding(text) == text }

  prove if grammar.read(grammar.bare(text)) returns some(_) { text[0] < 128 }
}
