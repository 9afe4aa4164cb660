import ./tests/helpers { declare }

fn describe(grammar: Grammar, text: Str) -> Text {
  match grammar.read(text) {
    some(:found(location)) => location.form().name
    some(:refused(refusal)) => "{refusal}"
    none => "not explicit"
  }
}

fn with_every_form(text: Str) -> Text {
  options = Options {
    forms: copy Form.all,
    other_web_schemes: ["FTP"],
    shorthands: [Shorthand { name: "gh" }, Shorthand { name: "data" }],
  }

  describe(Grammar.new(options), text)
}

test with_every_form {
  "./https://a.test"  => "path"
  "FILE:///etc"       => "path"
  "HTTPS://a.test"    => "web"
  "ftp://a.test"      => "web"
  "ssh://box"         => "login"
  "tcp://notes:8080"  => "endpoint"
  "gh:team/repo"      => "project"
  "data:team/repo"    => "project"
  "search:./notes"    => "search"
  "notes:8080"        => "not explicit"
  "what is a://b"     => "not explicit"
  "project:team/repo" => "not explicit"
  "s3://bucket"       => "the scheme s3: isn't supported here"
  "mailto:ann@a.test" => "the scheme mailto: isn't supported here"
  "http:8080"         => "that isn't a valid web address: its scheme has to be followed by ://"
  "search: "          => "that isn't a valid search: it has nothing to search for"
}

test "a form that isn't enabled is refused by name" {
  expect describe(Grammar.new(Options { forms: [:search] }), "./notes")
    == "a local path isn't accepted here"
}

test "on Windows, a drive isn't a scheme" {
  expect describe(Grammar.new(Options { forms: [:path], path_style: :windows }), "C://notes")
    == "path"
}

fn with_shorthand(take shorthand: Shorthand, path_style: PathStyle = :unix) -> Text {
  declare(Options { forms: [], path_style, other_web_schemes: ["ftp"], shorthands: [shorthand] })
}

test "a declaration that couldn't work is refused" {
  expect with_shorthand(Shorthand { name: "g" }) == "accepted"
  expect with_shorthand(Shorthand { name: "g", min_names: 1, max_names: 1 }) == "accepted"
  expect with_shorthand(Shorthand { name: "g" }, :windows) == `"g" can't be the name of a scheme`
  expect with_shorthand(Shorthand { name: "gh:" }) == `"gh:" can't be the name of a scheme`
  expect with_shorthand(Shorthand { name: "" }) == `"" can't be the name of a scheme`
  expect with_shorthand(Shorthand { name: "SSH" }) == "the scheme SSH: already has a meaning"
  expect with_shorthand(Shorthand { name: "ftp" }) == "the scheme ftp: already has a meaning"
  expect with_shorthand(Shorthand { name: "gh", min_names: each(0, 3) })
    == "the shorthand gh needs 1 <= min_names <= max_names"
}
