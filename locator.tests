// The calls that a caller makes. The rules on each subject are tested in tests/.

import ./tests/helpers { classifier_for, default_shorthands, describe, dialog }

fn path_or_search(typed: Str, answers: Str) -> Text {
  dialog(classifier_for([:path, :search]), typed, answers)
}

test path_or_search {
  "notes", "yes"         => "path ./notes? yes, ./notes"
  "notes", "no"          => "path ./notes? no, search:notes"
  "notes", "unsure"      => "path ./notes? unsure, ./notes"
  " how to cook\n", "no" => "path ./how to cook? no, search:how to cook"
  " ./notes", ""         => "./notes"
  "~/notes", ""          => "~/notes"
  "search:notes", ""     => "search:notes"
  "https://a.test", ""   => "refused: a web address isn't accepted here"
  "a\u{0}b", ""          => "search:a\u{0}b"
  " \t", ""              => "refused: nothing was typed"
}

test "with one form, there's nothing to ask" {
  expect dialog(classifier_for([:path]), "new.txt") == "./new.txt"
  expect dialog(classifier_for([:search]), "notes") == "search:notes"
  expect dialog(classifier_for([]), "notes")
    == "refused: that isn't in any form that's accepted here"
}

test "a caller can answer in its own time" {
  classifier = classifier_for([:path, :search])
  var facts = Facts()
  facts[:path_exists("./other")] = :no
  expect classifier.classify("notes", facts) == :ask(:path_exists("./notes"))
  expect classifier.readings("notes", facts).map(reading => reading.spelling)
    == ["./notes", "search:notes"]

  facts[:path_exists("./notes")] = :no
  expect classifier.classify("notes", facts) is :done(:decided(winner))
    and winner.location == :search("notes")
  expect classifier.readings("notes", facts).map(reading => reading.spelling)
    == ["search:notes", "./notes"]
}

data DiskFailed {}

test "a failure to answer reaches the caller" {
  expect classifier_for([:path, :search])
    .resolve("notes", _ => fail DiskFailed {}) fails DiskFailed {}
}

test "an answer may use the classifier itself" {
  classifier = classifier_for([:path, :search])
  verdict = classifier.resolve("notes", _ => {
    expect dialog(classifier, "notes", "no") == "path ./notes? no, search:notes"
    :yes
  })

  expect describe(verdict) == "./notes"
}

test "on Windows, a drive letter needs no question" {
  windows = Classifier.new(Options { forms: [:path, :search], path_style: :windows })
  expect dialog(windows, "C:notes") == `C:.\notes`
}

// Each of these would otherwise be asked about, as a file and as scp's host:path.
fn with_own_schemes(typed: Str) -> Text {
  options = Options {
    forms: copy Form.all,
    other_web_schemes: ["Ftp"],
    shorthands: [Shorthand { name: "Gh" }, Shorthand { name: "data", needs_scheme: true }],
  }

  dialog(Classifier.new(options), typed)
}

test with_own_schemes {
  " gH:team/repo"    => "gH:team/repo"
  "data:team/repo"   => "data:team/repo"
  "fTP://a.test"     => "fTP://a.test"
  "gh:8080"          => "refused: that isn't a valid project shorthand: its project name doesn't fit the shorthand"
  "ftp:21"           => "refused: that isn't a valid web address: its scheme has to be followed by ://"
  "JavaScript:alert" => "refused: the scheme javascript: isn't supported here"
}

test "a revision that climbs is refused, and isn't guessed at" {
  expect with_own_schemes("gh:team/repo#../../x")
    == "refused: that isn't a valid project shorthand: its revision isn't valid"
  expect classifier_for(shorthands: default_shorthands)
    .readings("team/repo#../../x")
    .all(reading => reading.location is not :project(_))
}
