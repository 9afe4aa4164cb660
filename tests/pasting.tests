// Text that's pasted from a file manager, a terminal or a settings file.

import locator { Classifier, Form, Location, Login, PathStyle, Refusal }
import ./helpers { classifier_for, dialog, joined, winner }

// Returns the text of the explicit path that this is, or else what happens when there's no such
// file.
fn explicit_path(typed: Str, style: PathStyle) -> Text {
  classifier = classifier_for(Form.all, style)
  if classifier.classify(typed) is :done(:decided(winner))
      and winner.evidence is :explicit
      and winner.location is :path(path) {
    expect classifier.classify(winner.spelling) == :done(:decided(winner))
    return path.text
  }

  dialog(classifier, typed, "no")
}

test explicit_path {
  `"C:\Users\ann\tax 2026.pdf"`, :windows => `C:\Users\ann\tax 2026.pdf`
  "'/tmp/a b '", :unix                    => "/tmp/a b "
  ` "~/ann's notes" `, :unix              => "~/ann's notes"
  `".."`, :unix                           => ".."
  `"file:///tmp/a%20b"`, :unix            => "/tmp/a b"
  `"file: not found"`, :unix              => "./ not found"
  "'/a\u{0}'", :unix                      => "refused: that isn't a valid local path: it has a control character"
  `"exact phrase"`, :unix                 => `path ./"exact phrase"? no, search:"exact phrase"`
  `"notes.txt"`, :unix                    => `path ./"notes.txt"? no, search:"notes.txt"`
  `"\a"`, :unix                           => `path ./"\a"? no, search:"\a"`
  `"`, :unix                              => `path ./"? no, search:"`
}

test "a path in quotes is refused if paths aren't enabled" {
  expect dialog(classifier_for([:web, :search]), `"./a"`)
    == "refused: a local path isn't accepted here"
}

// Returns the parts or the refusal, if the text needs no guess.
fn explicit_parts(classifier: Classifier, typed: Str) -> (Location?, Refusal?)? {
  match classifier.classify(typed) {
    :done(:decided(winner)) if winner.evidence is :explicit => (winner.location, none)
    :done(:refused(refusal)) if refusal is not :unrecognized => (none, refusal)
    else => none
  }
}

test "quotes around a marked path change nothing, and around other text they mark nothing" {
  set_time_limit(120s)
  style: PathStyle = each(:unix, :windows)
  quote = each(`"`, "'")
  classifier = classifier_for(Form.all, style)
  pieces = ["", "/", `\`, ".", "~", "C:", "File:", "ssh:", "a b", "ü", "%20", "#", `"`, "'"]
  for inside in joined(pieces, 3) {
    bare = explicit_parts(classifier, inside)
    has_path_mark = bare is some((some(:path(_)), _) | (_, some(:malformed(:path, _))))
      and inside[0] is not '"' | '\''
    expect explicit_parts(classifier, "{quote}{inside}{quote}")
      == if has_path_mark and not inside.contains(quote) { bare } else { none }
    expect explicit_parts(classifier, "{quote}{inside}x") is none
  }
}

test "a path at a home folder or a variable, or a password, isn't searched for" {
  (typed, style) = each(
    ("~ann/notes", PathStyle.unix),
    (`${HOME}/notes`, :unix),
    (`"$HOME/my notes"`, :unix),
    (`"/a" "/b"`, :unix),
    (`%USERPROFILE%\tax.pdf`, :windows),
    ("ann:secret@example.com/a", :unix),
  )

  classifier = classifier_for(Form.all, style)
  expect classifier.resolve(typed, _ => :no) is :decided(winner)
    and winner.location is :path(path)
    and path.text == "./{typed}"
  expect classifier.readings(typed).all(reading => reading.location is not :search(_))
  expect dialog(classifier_for([:web, :search], style), typed)
    == "refused: that isn't in any form that's accepted here"
  expect classifier.classify("search:{typed}") is :done(:decided(asked_for))
    and asked_for.location == :search(typed)
}

test "other text with those characters is still searched for" {
  typed = each("$5/month", "$PATH not set", "~ann", "$a\u{a0}b/c", "ann@a.test:", "to: ann@a.test")
  expect classifier_for([:path, :search]).resolve(typed, _ => :no) is :decided(winner)
    and winner.location == :search(typed)
}

test "text that has a password's shape can still be a login" {
  expect dialog(classifier_for(), "box:logo@2x.png", "no unsure")
    == "path ./box:logo@2x.png? no, host box? unsure, ssh://box/~/logo@2x.png"
}

// The text's separators have to be written as /.
fn has_path_mark(text: Str, style: PathStyle) -> Bool {
  if style is :windows and text.char_list() is ['a'..='z' | 'A'..='Z', ':', ..] {
    return text[2..].starts_with("/") or text[2..].cut('/').0 is "." | ".."
  }

  text.starts_with("/") or text.starts_with("file:") or text.cut('/').0 is "." | ".." | "~"
}

// The model: the four kinds of text that are kept from a search, a character at a time.
fn is_private(text: Str, style: PathStyle) -> Bool {
  has_quote = text.starts_with(`"`) or text.starts_with("'")
  unquoted = if has_quote { text[1..] } else { text }
  plain = if style is :windows { unquoted.replace(`\`, "/") } else { unquoted }
  if has_quote and has_path_mark(plain, style) { return true }

  characters = plain.char_list()
  if characters is ['~' | '$' | '%', second, ..] and second is not '0'..='9' {
    for character in characters {
      if character.is_space() { break }
      if character == '/' { return true }
    }
  }

  var has_colon = false, has_password = false
  for character in text.chars {
    if character.is_space() { return false }
    if character == ':' { has_colon = true }
    if character == '@' and has_colon { has_password = true }
  }

  has_password or text.contains("://")
}

test "a search is guessed for just the text that isn't private" {
  set_time_limit(120s)
  style: PathStyle = each(:unix, :windows)
  start = each("", `"`, "'", `'"`)
  classifier = classifier_for([:search], style)
  pieces = [
    "",
    "~",
    "$",
    "%",
    "a",
    "5",
    "٥",
    ".",
    "/",
    `\`,
    " ",
    "\u{2003}",
    ":",
    "@",
    `C:\`,
    "file:",
  ]
  for rest in joined(pieces, 4) {
    typed = "{start}{rest}"
    if classifier.classify(typed) is :done(:refused(refusal)) and refusal is not :unrecognized {
      continue
    }

    expect classifier.readings(typed).is_empty() == is_private(typed.trim(), style)
  }
}

test "name:password@host can be a login, with the password in its path" {
  classifier = classifier_for()
  expect winner(classifier, "ann:secret@example.com").location
    == :login(Login { user: none, host: :name("ann"), port: none, path: "secret@example.com" })
  expect dialog(classifier, "ann:secret@example.com", "no no")
    == "path ./ann:secret@example.com? no, host ann? no, ./ann:secret@example.com"
  expect dialog(classifier, "ann@corp.com:secret@example.com")
    == "ssh://ann@corp.com/~/secret@example.com"
}
