// Domain endings, which make a name look like a web host.

import locator { Classifier, Form, Options }
import ./helpers { forge_shorthands, winner }

fn with_ending(ending: Str) -> Classifier {
  Classifier.new(Options {
    forms: copy Form.all,
    shorthands: forge_shorthands,
    domain_endings: [ending],
  })
}

test "an ending may have several labels" {
  typed = each("printer.home.arpa/setup?token=abc", "Printer.HOME.arpa./setup")
  reading = winner(with_ending("home.arpa"), typed)
  expect reading.location is :web(_) and reading.evidence is :web_host
}

test "a host has an ending only after a dot" {
  typed = each("myhome.arpa/a?b", "home.arpa/a?b")
  expect winner(with_ending("home.arpa"), typed).location == :search(typed)
}

fn declared(ending: Str) -> Text {
  _ = with_ending(ending) catch problem { return "{problem}" }
  "accepted"
}

test declared {
  "LAN"   => "accepted"
  "рф"    => "accepted"
  ".lan"  => `the domain ending ".lan" has to be a host's labels, joined by single dots`
  "lan."  => `the domain ending "lan." has to be a host's labels, joined by single dots`
  "*.lan" => `the domain ending "*.lan" has to be a host's labels, joined by single dots`
  "a..b"  => `the domain ending "a..b" has to be a host's labels, joined by single dots`
  ""      => `the domain ending "" has to be a host's labels, joined by single dots`
}
