// Links that are copied out of mail or chat, along with what surrounds them.

import locator {
  Classifier, Form, Location, Options, Project, ProjectAddresses, Reading, Shorthand, Verdict,
}
import ./helpers { classifier_for, describe, dialog, joined, project_parts, verdict_on, winner }

// Lists an explicit web address's scheme, host, port, path, query and fragment, and then its
// spelling. Nothing may be asked.
fn link_parts(classifier: Classifier, typed: Str) -> Text {
  :done(verdict) = classifier.classify(typed) else return "asked"
  :decided(reading) = verdict else return describe(verdict)
  :web(address) = reading.location else return "not a web address"
  expect reading.evidence is :explicit

  start = "{address.scheme} {address.host} {address.port.map(port => "{port}") else "-"}"
  "{start} {address.path} {address.query else "-"} {address.fragment else "-"} as {reading.spelling}"
}

fn with_option(typed: Str) -> Text {
  link_parts(classifier_for(drops_sentence_marks: true), typed)
}

fn either_way(typed: Str) -> Text {
  parts = link_parts(classifier_for(), typed)
  expect with_option(typed) == parts
  parts
}

test either_way {
  "<https://example.com/a?b=1#c>"             => "https example.com - /a b=1 c as https://example.com/a?b=1#c"
  "<HTTP://example.com:8080>,"                => "http example.com 8080 / - - as HTTP://example.com:8080"
  " <https://a.test/a b >.,;:!? \t\r\n\u{c}." => "https a.test - /a%20b - - as https://a.test/a b"
  `https://example.com/a\..\b`                => `https example.com - /a%5C..%5Cb - - as https://example.com/a\..\b`
  "<https://a.test:>"                         => "https a.test - / - - as https://a.test:"
  "<https://>"                                => "refused: that isn't a valid web address: its host isn't a name or an IP address"
  "<https://a.test,>"                         => "refused: that isn't a valid web address: its host isn't a name or an IP address"
  "<https://a.test/a\nb>"                     => "refused: that isn't a valid web address: it has a control character"
}

test with_option {
  "https://example.com/a."            => "https example.com - /a - - as https://example.com/a"
  "https://example.com/a?!"           => "https example.com - /a - - as https://example.com/a"
  "https://example.com/a ..."         => "https example.com - /a - - as https://example.com/a"
  "https://example.com,"              => "https example.com - / - - as https://example.com"
  "HTTP://a.test:80:;"                => "http a.test 80 / - - as HTTP://a.test:80"
  "https://example.com/a.b,c?d=e;f."  => "https example.com - /a.b,c d=e;f - as https://example.com/a.b,c?d=e;f"
  "https://example.com/Otter_(band)." => "https example.com - /Otter_(band) - - as https://example.com/Otter_(band)"
  "https://a.test/a.)"                => "https a.test - /a.) - - as https://a.test/a.)"
  "https://example.com/a%2E"          => "https example.com - /a%2E - - as https://example.com/a%2E"
  "https://..."                       => "refused: that isn't a valid web address: its host isn't a name or an IP address"
}

test "without the option, a link keeps its last sentence marks" {
  classifier = Classifier.new(Options { forms: copy Form.all })
  expect link_parts(classifier, "https://example.com/a.")
    == "https example.com - /a. - - as https://example.com/a."
  expect link_parts(classifier, "<https://example.com/a.>")
    == "https example.com - /a. - - as https://example.com/a."
  expect classifier.classify("https://example.com,") == :done(:refused(:malformed(:web, :bad_host)))
}

test "with the option, other explicit text keeps its last sentence marks" {
  classifier = classifier_for(drops_sentence_marks: true)
  expect winner(classifier, "./notes.").location is :path(path) and path.text == "./notes."
  expect winner(classifier, "ssh://box/a.").location is :login(login) and login.path == "/a."
  expect winner(classifier, "search:why?").location == :search("why?")
  expect with_option("ftp://a.test/a.") == "ftp a.test - /a. - - as ftp://a.test/a."
}

test "with the option, a spelling is in brackets if it would lose a sentence mark that matters" {
  (typed, path, spelling) = each(
    ("<https://a.test/a.>", "/a.", "<https://a.test/a.>"),
    ("<https://a.test/a? >.", "/a", "<https://a.test/a?>"),
    ("<https://a.test.>", "/", "<https://a.test.>"),
    ("example.com/a.", "/a.", "<https://example.com/a.>"),
    ("example.com/<a>!", "/%3Ca%3E!", "<https://example.com/%3Ca%3E!>"),
    ("wiki:Acme_Inc.", "/Acme_Inc.", "<https://wiki.test/Acme_Inc.>"),
    ("wiki:a > b?", "/a%20%3E%20b", "<https://wiki.test/a %3E b?>"),
  )

  classifier = classifier_for(drops_sentence_marks: true)
  reading = winner(classifier, typed)
  expect reading.location is :web(address) and address.path == path
  expect reading.location == winner(classifier_for(), typed).location
  expect reading.spelling == spelling
  expect winner(classifier, spelling).location == reading.location
}

test "a copied link names a project" {
  typed = each("https://github.com/team/repo.git,", "<https://github.com/team/repo>.")
  reading = winner(classifier_for(drops_sentence_marks: true), typed)
  expect reading.location is :web(_)
  expect reading.named_project is some(named) and project_parts(named.project) == "gh team repo - -"
}

test "a link in brackets is refused if web addresses aren't enabled" {
  forms = Form.all.filter(form => form is not :web)
  classifier = classifier_for(forms, drops_sentence_marks: each(false, true))
  expect classifier.classify("<https://example.com>") == :done(:refused(:disabled(:web)))
  expect classifier.classify("https://example.com") == :done(:refused(:disabled(:web)))
}

test "a lone link with other brackets is a path" {
  typed = each(
    "<https://a.test/a",
    "<https://a.test/<a>",
    "<<https://a.test/>>",
    "<https://a.test/>>",
    "<https://a.test/>)",
    "<ssh://box/a>",
  )

  expect dialog(classifier_for(drops_sentence_marks: each(false, true)), typed) == "./{typed}"
}

test "other text with brackets may be a file, and is then searched for" {
  typed = each(
    "<b>",
    "<>",
    "<https://a.test/> <https://b.test/>",
    "<https://a.test/>. a",
    "<https://a.test/>\u{a0}",
    "< https://a.test/>",
    "<https:a.test>",
    "<example.com>",
  )

  expect dialog(classifier_for(drops_sentence_marks: each(false, true)), typed, "no")
    == "path ./{typed}? no, search:{typed}"
}

fn project_for(classifier: Classifier, typed: Str) -> Project? {
  reading = try classifier.readings(typed).first()
  if reading.location is :project(project) { project } else { reading.named_project?.project }
}

fn page_with_option(typed: Str) -> Text {
  project_for(classifier_for(drops_sentence_marks: true), typed)?.addresses?.page else "no page"
}

test page_with_option {
  "gh:team/repo"                    => "https://github.com/team/repo"
  "gh:team/repo."                   => "https://github.com/team/repo./"
  "git://github.com/team/repo."     => "https://github.com/team/repo./"
  "git@github.com:team/repo."       => "https://github.com/team/repo./"
  "<https://github.com/team/repo.>" => "https://github.com/team/repo./"
  "gh:team/repo#..."                => "https://github.com/team/repo/tree/.../"
  "gh:team/repo#v1."                => "https://github.com/team/repo/tree/v1."
}

test "a name's last dot is kept either way, and only the option puts a slash after it" {
  (drops_sentence_marks, page) =
    each((true, "https://github.com/team/repo./"), (false, "https://github.com/team/repo."))

  expect project_for(
    classifier_for(drops_sentence_marks: drops_sentence_marks),
    "git+ssh://git@github.com:team/repo.",
  ) is some(project)
    and project.name == "repo."
    and project.addresses?.page == page
}

test "a link after an invisible mark loses its last dot unless it's in brackets" {
  (typed, spelling, named) = each(
    ("https://github.com/team/repo.", "https://github.com/team/repo", "gh:team/repo"),
    ("<https://github.com/team/repo.>,", "<https://github.com/team/repo.>", "gh:team/repo."),
  )

  reading = winner(classifier_for(drops_sentence_marks: true), "\u{200b}{typed}")
  expect reading.spelling == spelling and reading.named_project?.spelling == named
}

fn is_named_by(project: Project, classifier: Classifier, address: Str) -> Bool {
  project_for(classifier, address) is some(back)
    and (back.shorthand, back.owner, back.name) == (project.shorthand, project.owner, project.name)
}

test "with the option, a page is changed just if it wouldn't name its project again" {
  off = classifier_for()
  on = classifier_for(drops_sentence_marks: true)
  start = each("gh:team/", "lab:team/", "lab:team/sub./")
  for name in ["a", "a.", "a..", "...", "a.git.", "a..git"] {
    for folder in ["", "//a", "//a.", "//...", "//a/..."] {
      for revision in ["", "#a", "#a.", "#.", "#...", "#a/.", "#a?", "#!", "#%2e%2e.", "#a/.%2e."] {
        typed = "{start}{name}{folder}{revision}"
        project_off = project_for(off, typed) else panic("no project")
        project_on = project_for(on, typed) else panic("no project")
        addresses_off = project_off.addresses else panic("no addresses")
        addresses_on = project_on.addresses else panic("no addresses")

        for address in [addresses_on.https, addresses_on.ssh, addresses_on.page] {
          expect is_named_by(project_on, on, address)
        }

        needs_slash = not is_named_by(project_off, on, addresses_off.page)
        page = addresses_off.page + if needs_slash { "/" } else { "" }
        expect project_on
          == Project { ..project_off, addresses: ProjectAddresses { ..addresses_off, page } }
      }
    }
  }
}

// The model: the link that's meant, a character at a time, or none for any other text.
fn link_in(typed: Str, drops_sentence_marks: Bool) -> Text? {
  var characters = typed.trim().char_list()
  is_bracketed = characters.first() == '<'
  if is_bracketed or drops_sentence_marks {
    while characters.last() is some('.' | ',' | ';' | ':' | '!' | '?' | ' ' | '\t' | '\n') {
      _ = characters.pop()
    }
  }

  if is_bracketed {
    if characters.pop() != '>' { return none }
    _ = characters.remove(0)
    if characters.has('<') or characters.has('>') { return none }
  }

  link = characters.map(character => "{character}").join("")
  lower = link.lower_ascii()
  if lower.starts_with("http://") or lower.starts_with("https://") { link } else { none }
}

// Returns the verdict when there's no such file, and every reading, without their spellings.
fn meaning(classifier: Classifier, typed: Str) -> (Verdict, List<Reading>) {
  verdict: Verdict = match verdict_on(classifier, typed) {
    :decided(reading) => :decided(unspelled(reading))
    :ambiguous(tied) => :ambiguous(tied.map(unspelled))
    :refused(refusal) => :refused(refusal)
  }

  (verdict, classifier.readings(typed).map(unspelled))
}

fn unspelled(reading: Reading) -> Reading { Reading { ..reading, spelling: "" } }

test "a copied link means what the bare one does, and other text keeps its parts and questions" {
  set_time_limit(120s)

  // With a home, the page of a project such as a.com/a. would differ, as the test above checks.
  shorthands = [Shorthand { name: "gh" }]
  off = classifier_for(shorthands: shorthands)
  drops_sentence_marks = each(false, true)
  classifier = classifier_for(shorthands: shorthands, drops_sentence_marks: drops_sentence_marks)
  link_start =
    each("HTTPS://a.test", "http://", "http:", "ftp://a.test", "a.com", "wiki:", "me@box")
  start = each("", "<") + link_start
  pieces = ["", "/a", "<", ">", ".", ":", "?", ",;!", " ", "\n", ")", "#", "@", "%2", "ü"]
  for rest in joined(pieces, 3) {
    typed = "{start}{rest}"
    link = link_in(typed, drops_sentence_marks)
    expect meaning(classifier, typed) == meaning(off, link else typed)
    if link is none and typed.starts_with("<") {
      expect classifier.readings(typed).first()?.spelling == "./{typed.trim()}"
    }

    // A spelling is in brackets only if it has to be.
    for reading_off in off.readings(link else typed) {
      is_kept = winner_of(classifier, reading_off.spelling) == reading_off.location
      expect classifier.readings(typed).any(reading => reading.spelling == reading_off.spelling)
        == is_kept
    }
  }
}

fn winner_of(classifier: Classifier, typed: Str) -> Location? {
  if classifier.classify(typed) is :done(:decided(reading)) { reading.location } else { none }
}
