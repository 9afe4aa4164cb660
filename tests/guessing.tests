import locator { Classifier, Form, Options, Shorthand }
import ./helpers { classifier_for, default_shorthands, dialog, winner, winner_if_hosts_exist }

fn with_every_form(typed: Str, answers: Str) -> Text {
  dialog(classifier_for(shorthands: default_shorthands), typed, answers)
}

test with_every_form {
  "notes:8080", "yes"        => "path ./notes:8080? yes, ./notes:8080"
  "notes:8080", "no"         => "path ./notes:8080? no, host notes? unsure, tcp://notes:8080"
  "notes:8080", "no no"      => "path ./notes:8080? no, host notes? no, search:notes:8080"
  "[::1]:80", "no"           => "path ./[::1]:80? no, tcp://[::1]:80"
  "me@box:docs", ""          => "ssh://me@box/~/docs"
  "me@box:2222", ""          => "ssh://me@box/~/2222 or ssh://me@box:2222"
  "me@box", "no"             => "path ./me@box? no, host box? unsure, ssh://me@box"
  "box:docs", "no"           => "path ./box:docs? no, host box? unsure, ssh://box/~/docs"
  "box:docs", "no no"        => "path ./box:docs? no, host box? no, search:box:docs"
  "logo@2x.png", "yes"       => "path ./logo@2x.png? yes, ./logo@2x.png"
  "team/repo#main", "no yes" => "path ./team/repo#main? no, project repo? yes, project:team/repo#main"
  "tcp/ip", "no no no"       => "path ./tcp/ip? no, project ip? no, host tcp? no, search:tcp/ip"
  "C:notes", "no"            => "path ./C:notes? no, host c? unsure, search:C:notes"
  "Example.com/a", "no yes"  => "path ./Example.com/a? no, host example.com? yes, https://Example.com/a"
  "a.com/b", "no"            => "path ./a.com/b? no, host a.com? unsure, project b? unsure, https://a.com/b"
  "node.js", "no"            => "path ./node.js? no, host node.js? unsure, search:node.js"
  "docs.rs", "no yes"        => "path ./docs.rs? no, host docs.rs? yes, https://docs.rs"
  "error: no disk", "no"     => "path ./error: no disk? no, search:error: no disk"
  "note:buy milk", "no"      => "path ./note:buy milk? no, host note? unsure, search:note:buy milk"
  "std::vector", "no"        => "path ./std::vector? no, search:std::vector"
  "10:30", "no"              => "path ./10:30? no, search:10:30"
  "data:5432", ""            => "refused: the scheme data: isn't supported here"
  "3.14", "no"               => "path ./3.14? no, search:3.14"
}

test "an IP address counts as existing, so it's suggested above a file that may not" {
  expect classifier_for([:path, :login])
      .readings("10.0.0.1")
      .map(reading => (reading.spelling, reading.rank()))
    == [("ssh://10.0.0.1", 61), ("./10.0.0.1", 30)]
}

fn in_a_browser(typed: Str) -> Text { dialog(classifier_for([:web, :search]), typed) }

test in_a_browser {
  "localhost:3000/a"      => "http://localhost:3000/a"
  "localhost.:3000"       => "http://localhost.:3000"
  "[::ffff:127.0.0.1]"    => "http://[::ffff:127.0.0.1]"
  "localhost:443"         => "https://localhost:443"
  "10.0.0.1"              => "https://10.0.0.1"
  "10.0.0.1:80"           => "http://10.0.0.1:80"
  "www.a.test"            => "host www.a.test? unsure, https://www.a.test"
  "WWW.a.test"            => "host www.a.test? unsure, https://WWW.a.test"
  "docs.a.com"            => "host docs.a.com? unsure, https://docs.a.com"
  "münchen.de."           => "host münchen.de.? unsure, https://münchen.de."
  "MÜNCHEN.DE"            => "host münchen.de? unsure, https://MÜNCHEN.DE"
  "com"                   => "host com? unsure, search:com"
  "example.com/a is down" => "search:example.com/a is down"
  "bank.com@evil.test"    => "search:bank.com@evil.test"
  "example.com:"          => "search:example.com:"
}

fn as_a_login(typed: Str) -> Text { dialog(classifier_for([:login]), typed) }

test as_a_login {
  "box"                   => "ssh://box"
  "me@box"                => "ssh://me@box"
  "box:"                  => "ssh://box/~/"
  "C:notes"               => "ssh://C/~/notes"
  "me@[::1]:/my docs"     => "ssh://me@[::1]/my%20docs"
  "a/b:docs"              => "refused: that isn't in any form that's accepted here"
  "a/b@box:docs"          => "refused: that isn't in any form that's accepted here"
  "-oProxyCommand=x:docs" => "refused: that isn't in any form that's accepted here"
}

test "a host that's named like a famous scheme needs tcp://" {
  expect winner(classifier_for(shorthands: default_shorthands), "tcp://data:5432").location
    == :endpoint(locator.Endpoint { host: :name("data"), port: 5432 })
}

test "the spec's four inputs give their parts" {
  windows = Classifier.new(Options { forms: copy Form.all, path_style: :windows })
  expect winner_if_hosts_exist(windows, "notes:8080").location
    == :endpoint(locator.Endpoint { host: :name("notes"), port: 8080 })
  expect winner_if_hosts_exist(windows, "me@box:docs").location
    == :login(locator.Login { user: "me", host: :name("box"), port: none, path: "docs" })
  expect winner_if_hosts_exist(windows, "team/repo#main").location == :project(locator.Project {
    shorthand: "project",
    owner: "team",
    name: "repo",
    revision: "main",
  })

  expect winner_if_hosts_exist(windows, "C:notes").location
    == :path(locator.LocalPath { anchor: :drive_folder('C'), names: ["notes"], text: `C:.\notes` })
}

test "two shorthands of one shape are told apart by what exists" {
  shorthands: List<Shorthand> = [
    Shorthand { name: "hub" },
    Shorthand { name: "lab" },
    Shorthand { name: "attic", needs_scheme: true },
  ]

  forges = Classifier.new(Options { forms: [:project], shorthands })
  expect dialog(forges, "a/b", "yes no") == "hub b? yes, lab b? no, hub:a/b"
  expect dialog(forges, "a/b", "no unsure") == "hub b? no, lab b? unsure, lab:a/b"
  expect dialog(forges, "a/b", "yes yes") == "hub b? yes, lab b? yes, hub:a/b or lab:a/b"
  expect dialog(forges, "attic:a/b") == "attic:a/b"
}

test "a caller can add its own domain endings" {
  office = Classifier.new(Options {
    forms: [:web, :search],
    domain_endings: locator.common_domain_endings + ["Corp", "Рф"],
  })

  expect dialog(office, "wiki.corp") == "host wiki.corp? unsure, https://wiki.corp"
  expect dialog(office, "ВИКИ.РФ") == "host вики.рф? unsure, https://ВИКИ.РФ"
}
