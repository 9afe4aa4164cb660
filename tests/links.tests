// Links that are copied out of mail or chat, along with what surrounds them.

import locator { Classifier, Form, Options }
import ./helpers { describe, dialog, forge_shorthands, project_parts, winner }

fn classifier_for(forms: [Form] = Form.all) -> Classifier {
  Classifier.new(Options { forms: copy forms, shorthands: forge_shorthands })
}

// Lists an explicit web address's scheme, host, port, path, query and fragment, and then its
// spelling. Nothing may be asked.
fn link_parts(classifier: Classifier, typed: Str) -> Text {
  :done(verdict) = classifier.classify(typed) else return "asked"
  :decided(reading) = verdict else return describe(verdict)
  :web(address) = reading.location else return "not a web address"
  expect reading.evidence is :explicit

  start = "{address.scheme} {address.host} {address.port.map(port => "{port}") else "-"}"
  "{start} {address.path} {address.query else "-"} {address.fragment else "-"} as {reading.spelling}"
}

fn bracketed(typed: Str) -> Text { link_parts(classifier_for(), typed) }

test bracketed {
  "<https://example.com/a?b=1#c>"             => "https example.com - /a b=1 c as https://example.com/a?b=1#c"
  "<HTTP://example.com:8080>,"                => "http example.com 8080 / - - as HTTP://example.com:8080"
  " <https://a.test/a b >.,;:!? \t\r\n\u{c}." => "https a.test - /a%20b - - as https://a.test/a b"
  "<https://a.test:>"                         => "https a.test - / - - as https://a.test:"
  "<https://>"                                => "refused: that isn't a valid web address: its host isn't a name or an IP address"
  "<https://a.test,>"                         => "refused: that isn't a valid web address: its host isn't a name or an IP address"
  "<https://a.test/a\nb>"                     => "refused: that isn't a valid web address: it has a control character"
}

test "a link in brackets names a project" {
  named = winner(classifier_for(), "<https://github.com/team/repo>.").named_project
  expect named is some(found) and project_parts(found.project) == "gh team repo - -"
}

test "a link in brackets is refused if web addresses aren't enabled" {
  classifier = classifier_for([:path, :login, :endpoint, :project, :search])
  expect classifier.classify("<https://example.com>") == :done(:refused(:disabled(:web)))
  expect classifier.classify("https://example.com") == :done(:refused(:disabled(:web)))
}

test "other text with brackets may be a file, and is then searched for" {
  typed = each(
    "<b>",
    "<>",
    "<https://a.test/a",
    "<https://a.test/> <https://b.test/>",
    "<https://a.test/<a>",
    "<<https://a.test/>>",
    "<https://a.test/>>",
    "<https://a.test/>)",
    "<https://a.test/>. a",
    "<https://a.test/>\u{a0}",
    "< https://a.test/>",
    "<https:a.test>",
    "<ssh://box/a>",
    "<example.com>",
  )

  expect dialog(classifier_for(), typed, "no") == "path ./{typed}? no, search:{typed}"
}
