import locator { Classifier, Form, Options, Prefix }
import ./helpers { dialog }

const prefixes: List<Prefix> = [
  Prefix { name: "wiki", expands_to: "https://a.test/wiki/" },
  Prefix { name: "find", expands_to: "https://a.test/?q=", percent_encodes: true },
  Prefix { name: "work", expands_to: "ssh://me@box/~/" },
  Prefix { name: "data", expands_to: "/srv/data/" },
  Prefix { name: "db", expands_to: "tcp://db.test:" },
  Prefix { name: "ours", expands_to: "project:team/" },
  Prefix { name: "q", expands_to: "search:" },
]

fn expanded(typed: Str) -> Text {
  dialog(Classifier.new(Options { forms: copy Form.all, prefixes }), typed)
}

test expanded {
  "WIKI: Otter"      => "https://a.test/wiki/Otter"
  "wiki://evil.test" => "https://a.test/wiki///evil.test"
  "find:c++ & rust"  => "https://a.test/?q=c%2B%2B%20%26%20rust"
  "work:docs"        => "ssh://me@box/~/docs"
  "data:8080"        => "/srv/data/8080"
  "db:5432"          => "tcp://db.test:5432"
  "ours:repo#main"   => "project:team/repo#main"
  "q:notes"          => "search:notes"
  "ours:a b"         => "refused: that isn't a valid project shorthand: its project name doesn't fit the shorthand"
  "./wiki:Otter"     => "./wiki:Otter"
}

test "a prefix doesn't enable its form" {
  expect dialog(Classifier.new(Options { forms: [:search], prefixes }), "wiki:Otter")
    == "refused: a web address isn't accepted here"
}

fn declared(name: Str, expands_to: Str) -> Text {
  _ = Classifier.new(Options {
    forms: [],
    prefixes: prefixes + [Prefix { name, expands_to }],
  }) catch problem {
    return "{problem}"
  }

  "accepted"
}

test declared {
  "go", "https://"       => "accepted"
  "go", "./"             => "accepted"
  "Wiki", "./"           => "the scheme Wiki: already has a meaning"
  "project", "./"        => "the scheme project: already has a meaning"
  "go", "a.test/"        => "the prefix go has to expand to a known scheme or a marked path"
  "go", "."              => "the prefix go has to expand to a known scheme or a marked path"
  "go", "s3://a/"        => "the prefix go has to expand to a known scheme or a marked path"
  "go", "wiki:"          => "the prefix go has to expand to a known scheme or a marked path"
  "go", "https://a.test" => "the prefix go lets typed text change its host"
  "go", "ssh://box:"     => "the prefix go lets typed text change its host"
  "go", "tcp://db"       => "the prefix go lets typed text change its host"
  "go", "file://box"     => "the prefix go lets typed text change its host"
}
