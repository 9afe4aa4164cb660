// Text that has :// but isn't explicit, such as a link in quotes or a database's URL.

import ./helpers { classifier_for, joined, winner }

test "a wrapped link is a path, or else is refused" {
  typed = each(
    `"https://a.com/reset?token=abc"`,
    "(https://example.com/a)",
    "<https://a.test/a",
    "<file:///home/ann/a>",
    "jdbc:postgresql://db/app?password=secret",
    "my_app://open?token=abc",
  )

  expect winner(classifier_for(), typed).location is :path(path) and path.text == "./{typed}"
  expect classifier_for().readings(typed).all(reading => reading.location is :path(_))
  expect classifier_for([:web, :login, :search]).classify(typed) == :done(:refused(:unrecognized))
}

test "text with :// can still be a user's login, a web address, or a search among other words" {
  classifier = classifier_for()
  expect winner(classifier, "me@box://srv/a").location is :login(login) and login.path == "//srv/a"
  expect winner(classifier, "a.com/r?to=https://b.test").location is :web(address)
    and address.host == :name("a.com")
  expect winner(classifier, "why is https://a.test down").location
    == :search("why is https://a.test down")
  expect winner(classifier, "search:(https://example.com/a)").location
    == :search("(https://example.com/a)")
}

test "a search, or a login with no user, is guessed for just the text that isn't a lone link" {
  set_time_limit(120s)
  classifier = classifier_for([:login, :search])
  (start, has_user) = each(("my_app:", false), ("[::1]:", false), ("me@box:", true))
  pieces = ["", "a", ":", "/", "//", "://", "?t=1", `"`, ")", "a b", "a\u{a0}", "\u{200b}"]
  for path in joined(pieces, 3) {
    typed = start + path
    is_lone_link = typed.contains("://") and not (path.has(' ') or path.contains("\u{a0}"))
    forms = classifier.readings(typed).map(reading => reading.location.form())
    expect forms.has(:search) == not is_lone_link
    expect forms.has(:login) == (not path.starts_with(":") and (has_user or not is_lone_link))
  }
}
