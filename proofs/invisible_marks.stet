// Lemmas about the invisible marks that are dropped from the front of the text.

import ../grammar { Grammar }
import ../padding { after_marks, is_invisible }

pub proof fn marks_are_skipped(marks: [u8], text: [u8]) {
  require is_utf8(marks) and every code in utf8_chars(marks) { is_invisible(code) }
  decreases marks.size

  claim after_marks(marks + text) == after_marks(text)

  if marks.size == 0 { return }

  utf8_rest(marks)
  rest = marks[utf8_width(marks[0])..]
  prove utf8_chars(marks) == [utf8_point(marks, 0)] + utf8_chars(rest)
  prove is_invisible(utf8_chars(marks)[0])
  prove every at in 0..utf8_chars(rest).size { utf8_chars(rest)[at] == utf8_chars(marks)[at + 1] }
  marks_are_skipped(rest, text)
  prove utf8_whole(marks + text, 0) and utf8_point(marks + text, 0) == utf8_point(marks, 0)
  prove (marks + text)[utf8_width(marks[0])..] == rest + text
}

// Every scheme, path's mark and quote is ASCII.
pub proof fn explicit_text_has_no_mark(grammar: Grammar, text: Str) {
  require text != "" and text.trim() == text

  claim if grammar.read(grammar.bare(text)) returns some(_) { after_marks(text) == text }

  prove if grammar.read(grammar.bare(text)) returns some(_) { text[0] < 128 }
}
