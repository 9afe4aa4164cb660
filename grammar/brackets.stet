// Takes a link out of what was copied along with it, and puts a spelling in brackets if it would
// lose something that way.

part of grammar

// Returns a link without what was copied along with it, and any other text as it is.
pub fn Grammar.bare(self, text: Str) -> Str {
  claim result == text or (links.is_link(result) and result.trim() == result)
  claim result == text or @shortens_link(text) or (text.starts_with("<") and @read(text) is none)

  // What's shortened has no prefix, and is never guessed at.
  claim if result != text and @has_declarations() { @expand(text) is none }
  claim result == text or @read(result) is some(:found(:web(_)) | :refused(_))

  proof if links.is_link(text) { copied_links.link_has_web_scheme(text) }
  proof if links.is_link(text) {
    copied_links.link_is_web(self, links.without_last_sentence_marks(text))
  }

  proof if links.inside_brackets(text) is some(link) { copied_links.link_is_web(self, link) }
  if @options.drops_sentence_marks and links.is_link(text) {
    links.without_last_sentence_marks(text)
  } else {
    links.inside_brackets(text) else text
  }
}

// Returns the explicit text that gave this location. It's put in brackets if it would otherwise
// lose a sentence mark that matters when it's typed back.
pub fn Grammar.spelling(self, text: Str, location: Location) -> Text {
  proved require text.trim() == text and @read(text) == :found(location)

  claim @reads_back(result, location)
  claim result == text or (@shortens_link(text) and location is :web(_))

  bare = @bare(text)
  if bare.size == text.size or @read(bare) == :found(location) {
    text
  } else {
    bracketed = links.in_brackets(text)
    proof copied_links.brackets_keep_parts(self, text, bracketed, location)
    bracketed
  }
}

// The rest of this file defines the terms that the claims use, and is never compiled.

// The option is on, and this is a link that it would shorten.
pub spec fn Grammar.shortens_link(self, text: Str) -> Bool {
  @options.drops_sentence_marks and links.is_link(text) and links.ends_in_sentence_mark(text)
}

// If this is typed, it's read as that location.
pub spec fn Grammar.reads_back(self, spelling: Str, location: Location) -> Bool {
  spelling != ""
    and spelling.trim() == spelling
    and if @read(@bare(spelling)) returns parsed { parsed == :found(location) }
}
