// Lemmas about the invisible marks that are dropped from the front of the text.

import ../grammar { Grammar }
import ../padding { after_marks, is_invisible }

pub proof fn marks_are_skipped(marks: [u8], text: [u8]) {
  require is_utf8(marks) and every code in utf8_chars(marks) { is_invisible(code) }
  decreases marks.size

  claim after_marks(marks + text) == after_marks(text)

  if marks.size == 0 { return }

  rest = marks[utf8_width(marks[0])..]
  marks_are_skipped(rest, text)
}

// Every scheme, path's mark and quote is ASCII.
pub proof fn explicit_text_has_no_mark(grammar: Grammar, text: Str) {
  require text != "" and text.trim() == text

  claim if grammar.read(grammar.bare(text)) returns some(_) { after_marks(text) == text }

  prove if grammar.read(grammar.bare(text)) returns some(_) { text[0] < 128 }
}
