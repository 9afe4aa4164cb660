// Tries the rules in NOTES.md on every text that a few awkward pieces can make, and on generated
// ones.

import locator {
  Answer, Classifier, Facts, Form, Location, Options, PathStyle, Prefix, Reading, Shorthand,
  Verdict,
}
import unicode
import ./helpers { classifier_for, dropped_in_front, joined }

const pieces = [
  "",
  "a",
  "C",
  "80",
  "a.com",
  "[::1]",
  "ü",
  ".",
  "..",
  "/",
  `\`,
  ":",
  "@",
  "#",
  "?",
  "~",
  "-",
  " ",
  `"`,
  "%2D",
  "\u{0}",
  "\u{202a}",
  "./",
  "://",
  "https://",
  "ssh://",
  "file:",
  "search:",
  "npm:",
  "wiki:",
  "me@box:",
]

type Piece = Int where 0 <= it < pieces.size

// The first two have one shape, so they can tie, and the pieces can spell the home.
const shorthands: List<Shorthand> = [
  Shorthand { name: "hub" },
  Shorthand { name: "gh", home: "a.com" },
  Shorthand { name: "npm", lead: "@", revision_mark: :at },
]

fn check_rules(classifier: Classifier, forms: [Form], typed: Str, answers: [Answer]) {
  var facts = Facts()
  verdict = classifier.resolve(typed, question => {
    expect not facts.has(question)
    answer = answers.get(facts.size) else :unsure
    facts[question] = answer
    answer
  })

  text = without_padding(typed)
  is_explicit = ["./", "a://", "https://", "ssh://", "file:", "search:", "npm:", "wiki:"].any(
    opening => text.lower_ascii().starts_with(opening)
  )
  readings = classifier.readings(typed, facts)
  if is_explicit {
    expect facts.is_empty()
      and readings.size <= 1
      and readings.all(reading => reading.evidence is :explicit)
  }

  for reading in readings {
    expect forms.has(reading.location.form())
    expect arguments(reading.location).all(argument => not argument.starts_with("-"))
    expect classifier.classify(reading.spelling) is :done(:decided(again))
      and again.location == reading.location

    if reading.named_project is some(named) {
      expect forms.has(:project)
      expect arguments(:project(named.project)).all(argument => not argument.starts_with("-"))
      expect classifier.classify(named.spelling) is :done(:decided(again))
        and again.location == :project(named.project)
    }

    // Otherwise bank.com@evil.test would be opened as a site.
    if reading.location is :web(address) and reading.evidence is not :explicit {
      expect address.user_info is none and not text.has(' ')
    }
  }

  best = winners(verdict)
  expect best == readings[..best.size] and best.is_empty() == readings.is_empty()
  expect readings[best.size..].all(loser => loser.rank() < best[0].rank())

  // No answer to the questions that weren't asked would have changed the winners.
  for unasked in Answer.all {
    var every_fact = copy facts
    for reading in readings {
      if reading.question is some(question) and not facts.has(question) {
        every_fact[question] = unasked
      }
    }

    expect classifier.classify(typed, every_fact) is :done(informed)
      and winners(informed).map(winner => winner.spelling) == best.map(winner => winner.spelling)
  }

  // Each question is about a reading, so there are only so many.
  expect facts.keys().all(question => readings.any(reading => reading.question == question))

  could_be_path = forms.has(:path) and not is_explicit and not text.has(0)
  if could_be_path and best.any(winner => winner.location is :search(_)) {
    expect facts.get(:path_exists("./{text}")) == :no
  }

  if text.starts_with("wiki:") and best.first()?.location is some(:web(address)) {
    expect address.host == :name("wiki.test")
  }
}

fn without_padding(typed: Str) -> Text {
  characters = typed.char_list()
  start = characters.find_where(character => not dropped_in_front.contains("{character}"))
  characters[(start else characters.size)..].map(character => "{character}").join("").trim()
}

fn winners(verdict: Verdict) -> List<Reading> {
  match verdict {
    :decided(winner) => [winner]
    :ambiguous(tied) => tied
    :refused(_) => []
  }
}

// The parts that a caller might put on a command line.
fn arguments(location: Location) -> List<Text> {
  match location {
    :web(address) => [
      (address.user_info else "").percent_decode_lenient().utf8_lossy(),
      "{address.host}",
      address.path,
    ]
    :path(path) => [path.text]
    :login(login) => [login.user else "", "{login.host}", login.path else ""]
    :endpoint(endpoint) => ["{endpoint.host}"]
    :project(project) => [
      project.owner else "",
      project.name,
      project.revision else "",
      project.folder else "",
    ]
    :search(_) => []
  }
}

test "the rules hold for every three pieces" {
  set_time_limit(120s)
  classifier = classifier_for(Form.all, each(:unix, :windows), shorthands)
  for typed in joined(pieces, 3) { check_rules(classifier, Form.all, typed, [:no]) }
}

// Three pieces are too few to fill every part, as in https://-@a.test.
test "the rules hold for two pieces in each part of each form" {
  set_time_limit(120s)
  classifier = classifier_for(Form.all, :unix, shorthands, drops_sentence_marks: each(false, true))
  shape = each(
    "https://*@a.test/",
    "https://me@*/",
    "https://a.test*",
    "<https://a.test*>",
    "<https://a.test/>*",
    "a.com/<*",
    "wiki:*>.",
    "ssh://*@box",
    "ssh://me@*",
    "ssh://box/~/*",
    "*@box:docs",
    "me@*:docs",
    "tcp://*:80",
    "file://*",
    "hub:*/repo",
    "hub:team/*",
    "hub:team/repo#*",
    "@*/package",
    "gh:team/*.git",
    "gh:team/repo//*",
    "https://a.com/team/*",
    "https://a.com/team/repo/tree/*",
    "https://a.com/team/repo/tree/main/*",
    "me@a.com:team/*",
    "git://*/team/repo",
    "git+ssh://*@a.com/team/repo",
    "git+ssh://me@a.com:*/repo",
    "git+https://a.com/team/repo*",
  )

  for part in joined(pieces, 2) {
    check_rules(classifier, Form.all, shape.replace("*", part), [:no])
  }
}

test "the rules hold for longer texts, any forms and any answers" (
  chosen: List<Piece>,
  disabled: List<Form>,
  style: PathStyle,
  drops_sentence_marks: Bool,
  answers: List<Answer>,
) {
  forms = Form.all.filter(form => not disabled.has(form))
  check_rules(
    classifier_for(forms, style, shorthands, drops_sentence_marks),
    forms,
    chosen.map(at => pieces[at]).join(""),
    answers,
  )
}

test "the rules hold for any text" (typed: Text, style: PathStyle, answers: List<Answer>) {
  check_rules(classifier_for(Form.all, style, shorthands), Form.all, typed, answers)
}

test "the rules hold for a scheme in any case" {
  typed = each("searCh:a", "HTTPS://a.test", "File:a", "WIKI:a")
  check_rules(classifier_for(shorthands: shorthands), Form.all, typed, [])
}

// Two names with the same key are one host to a resolver.
fn host_key(name: Str) -> Text { unicode.nfkc(unicode.fold_full(unicode.nfkc(name))) }

test "whatever capital a host has, the caller gets the same host in lower case" {
  classifier = classifier_for([:web, :login, :endpoint])
  var hosts = List<(Text, Text)>()
  for code in 0..=0x10ffff {
    capital = Char.of(u32(code)) else continue
    if unicode.lower_char(capital) == capital { continue }

    typed = "a{capital}"
    for reading in classifier.readings("{typed}:80") {
      if reading.question is some(:host_exists(host)) { hosts.push((typed, host)) }
      if reading.location is :web(address) { hosts.push((typed, "{address.host}")) }
      if reading.location is :endpoint(endpoint) { hosts.push((typed, "{endpoint.host}")) }
    }
  }

  expect hosts.size > 5000
  for (typed, host) in hosts {
    expect host == unicode.lower(host)
    expect host_key(host) == host_key(typed)
  }
}

test "a megabyte of one piece is read without a limit or a long wait" {
  set_time_limit(120s)
  piece = each("a", "a/", "a.", "a:", "a@", "[", "%", "ü")
  check_rules(
    classifier_for(shorthands: shorthands),
    Form.all,
    piece.repeat(1_000_000 / piece.size),
    [:no],
  )
}

test "a megabyte of a folder or a revision is read without a limit or a long wait" {
  set_time_limit(120s)
  start =
    each("gh:a/b//", "https://a.com/a/b/tree/", "git+ssh://me@a.com/a/b#", "git+ssh://me@a.com:")
  piece = each("a/", "%", "ü")
  check_rules(
    classifier_for(shorthands: shorthands),
    Form.all,
    start + piece.repeat(1_000_000 / piece.size) + "a",
    [],
  )
}

test "a megabyte of sentence marks or brackets is read without a limit or a long wait" {
  set_time_limit(120s)
  shape = each("https://a.com/*", "<https://a.com/*>", "<https://a.com/>*", "a.com/*.")
  typed = shape.replace("*", each(".", "<").repeat(1_000_000))
  check_rules(
    classifier_for(Form.all, :unix, shorthands, drops_sentence_marks: true),
    Form.all,
    typed,
    [:no],
  )
}

test "whatever follows a prefix that was accepted is read without a guess" {
  set_time_limit(120s)
  path_style: PathStyle = each(:unix, :windows)
  for expands_to in joined(pieces, 2) {
    prefixes: List<Prefix> = [Prefix { name: "wiki", expands_to }]
    classifier = Classifier.new(Options { forms: copy Form.all, path_style, prefixes }) catch _ {
      continue
    }

    for rest in pieces {
      expect classifier.classify("wiki:{rest}") is :done(verdict)
        and winners(verdict).all(winner => winner.evidence is :explicit)
    }
  }
}
