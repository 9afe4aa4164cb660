// Package managers' URLs, such as git+https://github.com/team/repo.git#v1.

import locator { Classifier, Form, Options, Prefix, Shorthand }
import ./helpers {
  classifier_for, default_shorthands, dialog, forge_shorthands, joined, project_in, winner,
}

test "a package manager's URL is an explicit project, and nothing is asked" {
  typed = each(
    "git+https://github.com/team/repo.git#v1",
    "git+ssh://git@github.com/team/repo.git@v1",
    "git+ssh://git@github.com:team/repo.git#v1",
    "GIT://github.com/team/repo#v1",
  )

  expect classifier_for().classify(typed) is :done(:decided(reading))
    and reading.evidence is :explicit
    and reading.location == winner(classifier_for(), "gh:team/repo#v1").location
}

fn package(typed: Str) -> Text { project_in(classifier_for(), typed) }

test package {
  "git+https://ann:a=b@GitHub.com/team/repo/"      => "gh team repo - -"
  "git+ssh://git@GITLAB.com/a/b/c.git/#fix/a#2"    => "lab a/b c fix/a#2 -"
  "git+ssh://git@github.com:3scale/apicast.git@v1" => "gh 3scale apicast v1 -"
  "git+ssh://git@github.com/37/repo"               => "gh 37 repo - -"
  "git+ssh://git@github.com:37/repo"               => "has_port"
  "git+ssh://git@github.com:repo@v1"               => "not_a_home"
  "git://github.com/team/repo@release%2F1@2/"      => "gh team repo release%2F1@2/ -"
  "git+https://github.com/team/repo.git#egg=repo"  => "extra_marks"
  "git+https://github.com/team/repo@v1#x"          => "extra_marks"
  "git+https://github.com/team/repo#v1@x"          => "extra_marks"
  "git+https://github.com/team/repo#v1?x"          => "extra_marks"
  "git+https://github.com/team/repo#"              => "bad_revision"
  "git+https://github.com/team/repo@-v"            => "bad_revision"
  "git+https://github.com/team/repo#../x"          => "bad_revision"
  "git+https://github.com"                         => "bad_project"
  "git+https://github.com/team/%72epo"             => "bad_project"
  "git+https://github.com/team/repo//docs"         => "bad_project"
  "git+https://github.com/team/repo/tree/main"     => "bad_project"
  "git+ssh://git@github.com/~/team/repo"           => "bad_project"
  "git+ssh://ann:secret@github.com/team/repo"      => "bad_user"
  `git://evil.test\@github.com/team/repo`          => "bad_host"
}

fn refusal(typed: Str) -> Text { dialog(classifier_for(), typed) }

test refusal {
  "git+ssh://git@github.com:22/team/repo.git"    => "refused: that isn't a valid project shorthand: it can't have a port"
  "git+ssh://git@other.test:team/repo.git"       => "refused: that isn't a valid project shorthand: its host isn't one whose projects are known here"
  "git+https://other.test/a/b"                   => "refused: that isn't a valid project shorthand: its host isn't one whose projects are known here"
  "git+https://github.com:team/repo"             => "refused: that isn't a valid project shorthand: its port isn't a number from 0 to 65535"
  "git+ssh://git@github.com:team@evil.test/repo" => "refused: that isn't a valid project shorthand: its host isn't one whose projects are known here"
}

test "on any other host, or with a port, the refusal says which, unless there's no home at all" {
  scheme = each("git", "git+https", "git+ssh")
  (authority, flaw) = each(
    ("other.test", "not_a_home"),
    ("other.test:22", "not_a_home"),
    ("github.com.evil.test", "not_a_home"),
    ("github.com@evil.test", "not_a_home"),
    ("evil.test#@github.com", "not_a_home"),
    ("github.com.", "not_a_home"),
    ("github.com:443", "has_port"),
    ("git@github.com:22", "has_port"),
    ("git@github.com:65536", "bad_port"),
    ("", "bad_host"),
  )

  typed = "{scheme}://{authority}/team/repo"
  expect package(typed) == flaw
  expect classifier_for([:web]).classify(typed) == :done(:refused(:disabled(:project)))
  expect classifier_for(shorthands: default_shorthands).classify(typed)
    == :done(:refused(:unknown_scheme(scheme)))
}

test "the colon after a host is a slash just in git+ssh, and where it can't be a port's" {
  set_time_limit(120s)
  classifier = Classifier.new(Options {
    forms: copy Form.all,
    shorthands: [
      Shorthand { name: "gh", min_names: 1, max_names: 3, home: "github.com" },
      Shorthand { name: "own", home: "[::1]" },
    ],
  })

  scheme = each("git", "git+https", "git+ssh")
  start = scheme + "://" + each("git@github.com", "GitHub.com", "git@[::1]")
  pieces = ["", "team", "22", "٥", "/", "/repo.git", ":", "-", "..", "#v1", "?", "/a@v1"]
  for path in joined(pieces, 3) {
    word = path.split_in(ascii_set("/?#")).first() else ""
    outcome = project_in(classifier, "{start}:{path}")
    if word == "" {
      expect outcome == project_in(classifier, start + path)
    } else if word.to_u64() is some(port) {
      expect outcome == if port <= 65535 { "has_port" } else { "bad_port" }
    } else if scheme == "git+ssh" {
      expect outcome == project_in(classifier, "{start}/{path}")
    } else {
      expect outcome == "bad_port"
    }
  }
}

test "no other scheme is a package manager's" {
  scheme = each("git+http", "git+file", "hg+https", "ssh+git")
  expect classifier_for().classify("{scheme}://github.com/team/repo")
    == :done(:refused(:unknown_scheme(scheme)))
}

test "without its slashes, git: is still a host" {
  expect winner(classifier_for(), "git:docs").location is :login(login)
    and login.host == :name("git")
}

test "a user is accepted just if it would be in an https address, or a login" {
  classifier = classifier_for()
  (scheme, plain) = each(("git", "https"), ("git+https", "https"), ("git+ssh", "ssh"))
  pieces = ["", "a", "ü", "-", "%2D", "%", ":", "@", "=", `\`, "$", " ", "\t"]
  for user in joined(pieces, 2) {
    rest = "://{user}@github.com/team/repo"
    expect classifier.readings(scheme + rest).size == classifier.readings(plain + rest).size
  }
}

test "it needs projects to be enabled, and nothing else" {
  typed = "git+https://github.com/team/repo"
  expect classifier_for([:web]).classify(typed) == :done(:refused(:disabled(:project)))
  expect project_in(classifier_for([:project]), typed) == "gh team repo - -"
}

test "the caller's own shorthand or prefix takes the name over" {
  classifier = Classifier.new(Options {
    forms: copy Form.all,
    shorthands: forge_shorthands + [Shorthand { name: "Git" }],
    prefixes: [Prefix { name: "git+ssh", expands_to: "https://a.test/" }],
  })

  expect project_in(classifier, "git://github.com/team/repo") == "bad_project"
  expect dialog(classifier, "git+ssh://github.com/a/b") == "https://a.test///github.com/a/b"
  expect project_in(classifier, "git+https://github.com/team/repo") == "gh team repo - -"
}

test "a prefix can't expand to one" {
  expands_to = each("git", "git+https", "git+ssh") + each(":", "://", "://github.com/team/")
  options = Options {
    forms: copy Form.all,
    shorthands: forge_shorthands,
    prefixes: [Prefix { name: "ours", expands_to }],
  }

  expect Classifier.new(options) fails :expansion_not_explicit("ours")
}
