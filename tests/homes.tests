// Shorthands that have a home, and the addresses of their projects.

import locator { Classifier, Options, Shorthand }

fn with_homes(first: Str, second: Str) -> Text {
  shorthands: List<Shorthand> = [
    Shorthand { name: "gh", home: first },
    Shorthand { name: "npm" },
    Shorthand { name: "lab", home: second },
  ]

  _ = Classifier.new(Options { forms: [], shorthands }) catch problem { return "{problem}" }
  "accepted"
}

test with_homes {
  "github.com", "gitlab.com"     => "accepted"
  "github.com", "www.github.com" => "accepted"
  "10.0.0.1", "[::1]"            => "accepted"
  "github.com", "GitHub.com"     => "the shorthand lab has the same home as another"
  "MÜNCHEN.de", "münchen.DE"     => "the shorthand lab has the same home as another"
  "[::1]", "[0::1]"              => "the shorthand lab has the same home as another"
}

test "a home is a host and nothing more" {
  home = each(
    "github.com/team",
    "github.com:22",
    "github.com/",
    "git@github.com",
    "https://github.com",
    " github.com",
    "-github.com",
    "127.1",
    "::1",
    "",
  )

  expect with_homes(home, "gitlab.com")
    == "the home of the shorthand gh has to be a host and nothing more"
}
