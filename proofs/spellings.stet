// Lemmas for the law that a named project's spelling is read as that project.

import ../forms/projects { Project, Shorthand, delimited, are_names, is_written_as }
import ../grammar { Grammar }
import ./copied_links

// Cutting the text as the shorthand does gives the project's own parts.
pub spec fn splits_into(shorthand: Shorthand, rest: Str, project: Project) -> Bool {
  after_lead = rest.strip_prefix(shorthand.lead) else return false
  (path, revision) = after_lead.cut(shorthand.revision_mark.byte)
  (full_name, folder) = path.cut_text("//")
  full_name == project.full_name() and folder == project.folder and revision == project.revision
}

pub proof fn spelling_splits(shorthand: Shorthand, rest: Str, project: Project) {
  require is_written_as(shorthand, project, rest)

  claim splits_into(shorthand, rest, project)

  // Neither the names nor the folder can hold the revision's mark, so the first one begins the
  // revision.
  revision_mark = shorthand.revision_mark.byte
  names_are_plain(project.full_name())
  if project.folder is some(folder) { names_are_plain(folder) }

  after_lead = rest.strip_prefix(shorthand.lead) else never
  (path, revision) = after_lead.cut(revision_mark)
  folder_splits(path, project.full_name(), project.folder)
}

proof fn folder_splits(path: Str, full_name: [u8], folder: Str?) {
  require is_plain(full_name) and path == full_name + delimited("//", folder)

  claim path.cut_text("//").0 == full_name and path.cut_text("//").1 == folder
}

// Names have no revision's mark and no space, and each slash is followed by a name.
spec fn is_plain(path: [u8]) -> Bool {
  path.size > 0 and path[0] != '/' and every at in 0..path.size {
    path[at].is_letter()
      or path[at].is_digit()
      or path[at] is '.' | '_' | '-'
      or (path[at] == '/' and at + 1 < path.size and path[at + 1] != '/')
  }
}

proof fn names_are_plain(path: [u8]) {
  require are_names(path)
  decreases path.size

  claim is_plain(path)

  end = path.find_or_end('/')
  if end < path.size { names_are_plain(path[end + 1..]) }
}

// A spelling has no whitespace around it, which `classify` would drop.
pub proof fn spelling_is_trimmed(grammar: Grammar, text: Str, project: Project) {
  require grammar.has_declarations() and grammar.is_spelling_of(text, project)

  claim text.trim() == text

  prove every shorthand in grammar.options.shorthands {
    if text.starts_with(shorthand.name + ":")
        and is_written_as(shorthand, project, text.bytes[shorthand.name.size + 1..]) {
      not text[0].is_space() and not text[text.size - 1].is_space()
    }
  } by {
    spelling_ends_plainly(shorthand, text.bytes[shorthand.name.size + 1..], project)
  }
}

proof fn spelling_ends_plainly(shorthand: Shorthand, rest: [u8], project: Project) {
  require is_written_as(shorthand, project, rest)

  claim rest.size > 0 and not rest[rest.size - 1].is_space()

  if project.folder is some(folder) { names_are_plain(folder) }
}

// The code tests a revision's characters, and `trim` looks at bytes.
pub proof fn last_space_is_a_character(text: Str) {
  decreases text.size

  claim if text.size > 0 and text[text.size - 1].is_space() {
    text.chars.any(character => character.is_space())
  }

  if text.size == 0 or not text[text.size - 1].is_space() { return }

  width = utf8_width(text[0])
  if width < text.size { last_space_is_a_character(text[width..]) }
}

// A project's spelling isn't a link, so nothing is dropped from it.
pub proof fn project_spelling_is_bare(grammar: Grammar, text: Str, project: Project) {
  require grammar.has_declarations() and grammar.is_spelling_of(text, project)

  claim text != "" and grammar.bare(text) == text

  copied_links.other_scheme_is_bare(grammar, text)
}
