// Text that's never guessed to be a search or a login, and the text like it that still is.

import locator { Form, Login, PathStyle }
import ./helpers { classifier_for, dialog, joined, winner, winner_if_hosts_exist }

// ---- Private text isn't a search ----

test "a path at a home folder or a variable, or a password, isn't searched for" {
  (typed, style) = each(
    ("~ann/notes", PathStyle.unix),
    (`${HOME}/notes`, :unix),
    (`"$HOME/my notes"`, :unix),
    (`"/a" "/b"`, :unix),
    (`%USERPROFILE%\tax.pdf`, :windows),
    ("ann:secret@example.com/a", :unix),
  )

  classifier = classifier_for(Form.all, style)
  expect classifier.resolve(typed, _ => :no) is :decided(winner)
    and winner.location is :path(path)
    and path.text == "./{typed}"
  expect classifier.readings(typed).all(reading => reading.location is not :search(_))
  expect dialog(classifier_for([:web, :search], style), typed)
    == "refused: that isn't in any form that's accepted here"
  expect classifier.classify("search:{typed}") is :done(:decided(asked_for))
    and asked_for.location == :search(typed)
}

test "other text with those characters is still searched for" {
  typed = each("$5/month", "$PATH not set", "~ann", "$a\u{a0}b/c", "ann@a.test:", "to: ann@a.test")
  expect classifier_for([:path, :search]).resolve(typed, _ => :no) is :decided(winner)
    and winner.location == :search(typed)
}

// The text's separators have to be written as /.
fn has_path_mark(text: Str, style: PathStyle) -> Bool {
  if style is :windows and text.char_list() is ['a'..='z' | 'A'..='Z', ':', ..] {
    return text[2..].starts_with("/") or text[2..].cut('/').0 is "." | ".."
  }

  text.starts_with("/") or text.starts_with("file:") or text.cut('/').0 is "." | ".." | "~"
}

// The model: the four kinds of text that are kept from a search, a character at a time.
fn is_private(text: Str, style: PathStyle) -> Bool {
  has_quote = text.starts_with(`"`) or text.starts_with("'")
  unquoted = if has_quote { text[1..] } else { text }
  plain = if style is :windows { unquoted.replace(`\`, "/") } else { unquoted }
  if has_quote and has_path_mark(plain, style) { return true }

  characters = plain.char_list()
  if characters is ['~' | '$' | '%', second, ..] and second is not '0'..='9' {
    for character in characters {
      if character.is_space() { break }
      if character == '/' { return true }
    }
  }

  var has_colon = false, has_password = false
  for character in text.chars {
    if character.is_space() { return false }
    if character == ':' { has_colon = true }
    if character == '@' and has_colon { has_password = true }
  }

  has_password or text.contains("://")
}

test "a search is guessed for just the text that isn't private" {
  set_time_limit(120s)
  style: PathStyle = each(:unix, :windows)
  start = each("", `"`, "'", `'"`)
  classifier = classifier_for([:search], style)
  pieces = [
    "",
    "~",
    "$",
    "%",
    "a",
    "5",
    "٥",
    ".",
    "/",
    `\`,
    " ",
    "\u{2003}",
    ":",
    "@",
    `C:\`,
    "file:",
  ]
  for rest in joined(pieces, 4) {
    typed = "{start}{rest}"
    if classifier.classify(typed) is :done(:refused(refusal)) and refusal is not :unrecognized {
      continue
    }

    expect classifier.readings(typed).is_empty() == is_private(typed.trim(), style)
  }
}

// ---- A lone link isn't a search, or a login with no user ----

test "a wrapped link is a path, or else is refused" {
  typed = each(
    `"https://a.com/reset?token=abc"`,
    "(https://example.com/a)",
    "<https://a.test/a",
    "<file:///home/ann/a>",
    "jdbc:postgresql://db/app?password=secret",
    "my_app://open?token=abc",
  )

  expect winner(classifier_for(), typed).location is :path(path) and path.text == "./{typed}"
  expect classifier_for().readings(typed).all(reading => reading.location is :path(_))
  expect classifier_for([:web, :login, :search]).classify(typed) == :done(:refused(:unrecognized))
}

test "text with :// can still be a user's login, a web address, or a search among other words" {
  classifier = classifier_for()
  expect winner(classifier, "me@box://srv/a").location is :login(login) and login.path == "//srv/a"
  expect winner(classifier, "a.com/r?to=https://b.test").location is :web(address)
    and address.host == :name("a.com")
  expect winner(classifier, "why is https://a.test down").location
    == :search("why is https://a.test down")
  expect winner(classifier, "search:(https://example.com/a)").location
    == :search("(https://example.com/a)")
}

test "a search, or a login with no user, is guessed for just the text that isn't a lone link" {
  set_time_limit(120s)
  classifier = classifier_for([:login, :search])
  (start, has_user) = each(("my_app:", false), ("[::1]:", false), ("me@box:", true))
  pieces = ["", "a", ":", "/", "//", "://", "?t=1", `"`, ")", "a b", "a\u{a0}", "\u{200b}"]
  for path in joined(pieces, 3) {
    typed = start + path
    is_lone_link = typed.contains("://") and not (path.has(' ') or path.contains("\u{a0}"))
    forms = classifier.readings(typed).map(reading => reading.location.form())
    expect forms.has(:search) == not is_lone_link
    expect forms.has(:login) == (not path.starts_with(":") and (has_user or not is_lone_link))
  }
}

// ---- An error message isn't a login ----

test "an error message isn't a login, even if its host exists" {
  typed = each(
    "localhost: connection refused",
    "127.0.0.1:5432: connection refused",
    "localhost:8080 refused to connect",
    "git@github.com: Permission denied",
  )

  expect dialog(classifier_for(), typed, "no yes") == "path ./{typed}? no, search:{typed}"
}

// The model: a message has a space after its host, or after the host's port or line number.
fn is_message(after_colon: Str, has_user: Bool) -> Bool {
  characters = after_colon.char_list()
  space = characters.find_where(character => character.is_space()) else return false
  var word = copy characters[..space]
  if word.is_empty() { return true }
  if word.last() == ':' { word.pop() }
  not has_user and not word.is_empty() and word.all(character => character is '0'..='9')
}

test "host:path is guessed to be a login just when it isn't a message" {
  classifier = classifier_for([:login])
  user = each("", "me@")
  host = each("box", "localhost", "10.0.0.1", "[::1]")
  pieces = ["", "8", "99999", "٥", ":", "a", "./", " ", "\u{a0}", "\u{3000}"]
  for start in joined(pieces, 3) {
    path = "{start}z"
    expect classifier.readings("{user}{host}:{path}").is_empty()
      == (path.starts_with(":") or is_message(path, has_user: user != ""))
  }
}

test "a login's path can still have spaces" {
  (typed, path) = each(
    ("box:my docs", "my docs"),
    ("box:./2026 taxes.pdf", "./2026 taxes.pdf"),
    ("me@box:2026 taxes.pdf", "2026 taxes.pdf"),
  )

  expect winner_if_hosts_exist(classifier_for(), typed).location is :login(login)
    and login.host == :name("box")
    and login.path == path
}

// ---- Other text with a colon can be a login ----

test "text that has a password's shape can still be a login" {
  expect dialog(classifier_for(), "box:logo@2x.png", "no unsure")
    == "path ./box:logo@2x.png? no, host box? unsure, ssh://box/~/logo@2x.png"
}

test "name:password@host can be a login, with the password in its path" {
  classifier = classifier_for()
  expect winner(classifier, "ann:secret@example.com").location
    == :login(Login { user: none, host: :name("ann"), port: none, path: "secret@example.com" })
  expect dialog(classifier, "ann:secret@example.com", "no no")
    == "path ./ann:secret@example.com? no, host ann? no, ./ann:secret@example.com"
  expect dialog(classifier, "ann@corp.com:secret@example.com")
    == "ssh://ann@corp.com/~/secret@example.com"
}

test "a scheme that isn't known, or a host and a port before words, can pass for a login" {
  (typed, host, path) = each(
    ("sip:ann@a.test", "sip", "ann@a.test"),
    ("localhost:3000/api returned 500", "localhost", "3000/api returned 500"),
  )

  expect winner(classifier_for(), typed).location
    == :login(locator.Login { user: none, host: :name(host), port: none, path })
}
