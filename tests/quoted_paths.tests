// Paths in quotes, as a file manager or a terminal pastes them.

import locator { Classifier, Form, Location, PathStyle, Refusal }
import ./helpers { classifier_for, dialog, joined }

// Returns the text of the explicit path that this is, or else what happens when there's no such
// file.
fn explicit_path(typed: Str, style: PathStyle) -> Text {
  classifier = classifier_for(Form.all, style)
  if classifier.classify(typed) is :done(:decided(winner))
      and winner.evidence is :explicit
      and winner.location is :path(path) {
    expect classifier.classify(winner.spelling) == :done(:decided(winner))
    return path.text
  }

  dialog(classifier, typed, "no")
}

test explicit_path {
  `"C:\Users\ann\tax 2026.pdf"`, :windows => `C:\Users\ann\tax 2026.pdf`
  "'/tmp/a b '", :unix                    => "/tmp/a b "
  ` "~/ann's notes" `, :unix              => "~/ann's notes"
  `".."`, :unix                           => ".."
  `"file:///tmp/a%20b"`, :unix            => "/tmp/a b"
  `"file: not found"`, :unix              => "./ not found"
  "'/a\u{0}'", :unix                      => "refused: that isn't a valid local path: it has a control character"
  `"exact phrase"`, :unix                 => `path ./"exact phrase"? no, search:"exact phrase"`
  `"notes.txt"`, :unix                    => `path ./"notes.txt"? no, search:"notes.txt"`
  `"\a"`, :unix                           => `path ./"\a"? no, search:"\a"`
  `"`, :unix                              => `path ./"? no, search:"`
}

test "a path in quotes is refused if paths aren't enabled" {
  expect dialog(classifier_for([:web, :search]), `"./a"`)
    == "refused: a local path isn't accepted here"
}

// Returns the parts or the refusal, if the text needs no guess.
fn explicit_parts(classifier: Classifier, typed: Str) -> (Location?, Refusal?)? {
  match classifier.classify(typed) {
    :done(:decided(winner)) if winner.evidence is :explicit => (winner.location, none)
    :done(:refused(refusal)) if refusal is not :unrecognized => (none, refusal)
    else => none
  }
}

test "quotes around a marked path change nothing, and around other text they mark nothing" {
  set_time_limit(120s)
  style: PathStyle = each(:unix, :windows)
  quote = each(`"`, "'")
  classifier = classifier_for(Form.all, style)
  pieces = ["", "/", `\`, ".", "~", "C:", "File:", "ssh:", "a b", "ü", "%20", "#", `"`, "'"]
  for inside in joined(pieces, 3) {
    bare = explicit_parts(classifier, inside)
    has_path_mark = bare is some((some(:path(_)), _) | (_, some(:malformed(:path, _))))
      and inside[0] is not '"' | '\''
    expect explicit_parts(classifier, "{quote}{inside}{quote}")
      == if has_path_mark and not inside.contains(quote) { bare } else { none }
    expect explicit_parts(classifier, "{quote}{inside}x") is none
  }
}
