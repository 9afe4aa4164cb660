// Domain endings, which make a name look like a web host.

import locator { Classifier, Form, Options }
import ./helpers { classifier_for, declare, forge_shorthands, joined, project_in, winner }

fn with_ending(ending: Str) -> Classifier {
  Classifier.new(Options {
    forms: copy Form.all,
    shorthands: forge_shorthands,
    domain_endings: [ending],
  })
}

test "an ending may have several labels" {
  typed = each("printer.home.arpa/setup?token=abc", "Printer.HOME.arpa./setup")
  reading = winner(with_ending("home.arpa"), typed)
  expect reading.location is :web(_) and reading.evidence is :web_host
}

test "a host has an ending only after a dot" {
  typed = each("myhome.arpa/a?b", "home.arpa/a?b")
  expect winner(with_ending("home.arpa"), typed).location == :search(typed)
}

test "a site whose ending isn't listed loses until its host is known to exist" {
  classifier = classifier_for()
  expect project_in(classifier, "onet.pl/sport") == "gh onet.pl sport - -"
  expect winner(classifier, "example.xyz/reset?token=abc").location is :search(_)

  verdict = classifier.resolve(
    each("onet.pl/sport", "example.xyz/reset?token=abc"),
    question => match question {
      :path_exists(_) => :no
      :host_exists(_) => :yes
      :project_exists(_) => :unsure
    },
  )

  expect verdict is :decided(site) and site.location is :web(_) and site.evidence is :site_name
}

fn declared(ending: Str) -> Text { declare(Options { forms: [], domain_endings: [ending] }) }

test declared {
  "LAN"   => "accepted"
  "рф"    => "accepted"
  ".lan"  => `the domain ending ".lan" has to be a host's labels, joined by single dots`
  "lan."  => `the domain ending "lan." has to be a host's labels, joined by single dots`
  "*.lan" => `the domain ending "*.lan" has to be a host's labels, joined by single dots`
  "a..b"  => `the domain ending "a..b" has to be a host's labels, joined by single dots`
  ""      => `the domain ending "" has to be a host's labels, joined by single dots`
}

fn is_web_host(classifier: Classifier, host: Str) -> Bool {
  classifier.readings("{host}/a").any(reading => reading.evidence is :web_host)
}

// The model: no label is empty, and a name beyond ASCII can't end in a number.
fn has_shape(ending: Str) -> Bool {
  labels = ending.split('.').list()
  not labels.has("") and (ending.bytes.is_ascii() or labels[labels.size - 1].to_u64() is none)
}

test "an ending is refused unless it's labels, and then counts for just the hosts that end in it" {
  set_time_limit(120s)
  plain = ["", "a", "Co", "Рф", "İ", "1", "-", "_", "."]
  pieces = plain[..] + ["*", " ", "/", ":", "@", "[::1]", "。", "\u{200b}"]
  all_plain = Set.of(joined(plain, 3))
  for ending in joined(pieces, 3) {
    is_labels = all_plain.has(ending) and has_shape(ending)
    classifier = with_ending(ending) catch problem {
      expect not is_labels and "{problem}".contains("\"{ending}\"")
      continue
    }

    expect is_labels
    for host in ["x.{ending}", "x.{ending}.", "X.y.{ending.upper_ascii()}"] {
      expect is_web_host(classifier, host)
    }

    for host in [ending, "x{ending}", "x.x{ending}", "x.{ending}x", "x.{ending}.x"] {
      expect not is_web_host(classifier, host)
    }
  }
}
