// Proposes what text that isn't explicit might mean.
//
// A guess is only an explicit spelling, and the grammar reads the parts from that. So each form has
// one parser, a reading can't disagree with its spelling, and a guess that's invalid or in a form
// that isn't enabled drops out there.

import ./forms/hosts { Host }
import ./forms/logins
import ./forms/paths { PathStyle }
import ./grammar { Grammar, is_scheme, says_search }
import ./ranking { Evidence }

pub data Guess { spelling: Text, evidence: Evidence }

pub fn all(text: Str, grammar: Grammar) -> List<Guess> {
  claim result.size > 0 and result[0] == as_path(text, grammar.options.path_style)
  claim every guess in result { guess.evidence is :any_text or is_no_search(guess.spelling) }
  claim if is_private(text, grammar) {
    every guess in result { is_no_search(guess.spelling) }
  }

  var guesses: List<Guess> = [as_path(text, grammar.options.path_style)]
  if as_endpoint(text) is some(guess) { guesses.push(guess) }
  if as_web_address(text, grammar.options.domain_endings) is some(guess) { guesses.push(guess) }
  guesses.append(as_logins(text))
  for scheme in grammar.optional_schemes { guesses.push(as_project(text, scheme)) }

  if not is_private(text, grammar) {
    guesses.push(Guess { spelling: "search:" + text, evidence: :any_text })
  }

  guesses
}

// Whether the text is likely a path or a link, or has a password, even if it names no file or host
// as it's written. A search would send it to a stranger.
pub fn is_private(text: Str, grammar: Grammar) -> Bool {
  unquoted = if text.get(0) is some('"' | '\'') { text[1..] } else { text }
  grammar.opens_as_path(unquoted)
    or starts_at_variable(unquoted, grammar.options.path_style)
    or (text.cut(':').1 is some(after_colon) and after_colon.has('@') and not has_spaces(text))
    or is_lone_link(text)
}

// This is true of (https://a.test) and jdbc:postgresql://db/app, and not of a link among words.
fn is_lone_link(text: Str) -> Bool { text.contains("://") and not has_spaces(text) }

// This is true of ~ann/notes, $HOME/notes and %USERPROFILE%\notes, and not of $5/month.
fn starts_at_variable(text: Str, style: PathStyle) -> Bool {
  if text.get(0) is not some('~' | '$' | '%') or text.get(1) is some('0'..='9') { return false }
  text.bytes.find_in(style.separators()) is some(end) and not has_spaces(text[..end])
}

pub fn as_path(text: Str, style: PathStyle) -> Guess {
  claim is_no_search(result.spelling) and paths.has_path_mark(result.spelling, style)
  claim result.spelling.has(0) == text.has(0)
  claim if text != "" and text.trim() == text { result.spelling.trim() == result.spelling }
  claim paths.has_path_mark(text, style)
    or result.evidence is :drive_letter
    or (result.evidence is :file_name and result.spelling == "./" + text)

  evidence: Evidence = if paths.drive_of(text, style) is none { :file_name } else { :drive_letter }
  Guess { spelling: paths.with_path_mark(text, style), evidence }
}

fn as_endpoint(text: Str) -> Guess? {
  claim if result is some(guess) { is_no_search(guess.spelling) }

  _ = try hosts.read_port(try hosts.cut_after_host(text).1)
  Guess { spelling: "tcp://" + text, evidence: :host_and_port }
}

// Without a scheme, text with a space is taken to be words, and user@host to be a login. That also
// keeps bank.com@evil.test from being opened as a site.
fn as_web_address(text: Str, domain_endings: [Text]) -> Guess? {
  claim if result is some(guess) { is_no_search(guess.spelling) }

  if has_spaces(text) { return none }

  (host_text, port_text) = hosts.cut_after_host(hosts.split_authority(text).0)
  host = try hosts.read(hosts.lower(host_text))
  var port: u16? = none
  if port_text is some(digits) { port = try hosts.read_port(digits) }

  scheme = if port == 80 or (host.is_loopback() and port != 443) { "http" } else { "https" }
  is_likely = port is not none or looks_like_web_host(host, domain_endings)
  Guess { spelling: "{scheme}://{text}", evidence: if is_likely { :web_host } else { :site_name } }
}

// The host has to be in lower case.
fn looks_like_web_host(host: Host, domain_endings: [Text]) -> Bool {
  :name(name) = host else return true
  if host.is_loopback() or name.starts_with("www.") { return true }

  labels = name.trim_suffix(".")
  labels.has('.') and domain_endings.any(ending => has_ending(labels, hosts.lower(ending)))
}

fn has_ending(labels: Str, ending: Str) -> Bool {
  labels.strip_suffix(ending) is some(before) and before.ends_with(".")
}

fn as_logins(text: Str) -> List<Guess> {
  claim every guess in result { is_no_search(guess.spelling) }

  (account, path) = hosts.cut_after_host(text)
  (user, host) = hosts.cut_user(account)
  if hosts.read(host) is none { return [] }

  spelling = logins.url_of(user, host, path)
  after_colon = path else return [
    Guess { spelling, evidence: if user is none { :machine_name } else { :user_at_host } },
  ]

  // std::vector is code, and rsync's box::module isn't a login.
  if after_colon.starts_with(":") or is_message(user, after_colon) { return [] }

  // In my_app://open, what comes before the colon is a scheme and not a host.
  if user is none and is_lone_link(text) { return [] }

  evidence = login_evidence(user, host, after_colon)
  var guesses: List<Guess> = [Guess { spelling, evidence }]

  // To scp, me@box:2222 is a file, but people often mean a port.
  if hosts.read_port(after_colon) is not none {
    guesses.push(Guess { spelling: "{logins.url_of(user, host, none)}:{after_colon}", evidence })
  }

  guesses
}

const digit_bytes = ascii_set_where(byte => byte.is_digit())

// Whether what follows a host's colon reads as in "localhost: refused", "localhost:80 refused" or
// "localhost:80: refused". After a user, a number more likely begins a file's name.
fn is_message(user: Str?, after_colon: Str) -> Bool {
  after_number = after_colon.trim_start_chars(digit_bytes)
  has_port = user is none and after_number.size < after_colon.size
  rest = if has_port { after_number.trim_prefix(":") } else { after_colon }
  rest.bytes.decode_char(0) is some((first, _)) and first.is_space()
}

// The loose shapes are more often prose, such as "note:buy milk", or a path from Windows.
fn login_evidence(user: Str?, host: Str, path: Str) -> Evidence {
  if user is not none { return :user_host_path }
  if has_spaces(path) or host.size == 1 { :loose_host_and_path } else { :host_and_path }
}

fn as_project(text: Str, scheme: Str) -> Guess {
  claim if is_scheme(scheme) and scheme.lower_ascii() != "search" { is_no_search(result.spelling) }

  Guess { spelling: "{scheme}:{text}", evidence: :project_shape }
}

fn has_spaces(text: Str) -> Bool { text.chars.any(character => character.is_space()) }

// No other guess can be read as a search, which would give a search a higher rank than its own.
pub spec fn is_no_search(spelling: [u8]) -> Bool {
  spelling.size > 0 and not spelling[0].is_space() and not says_search(spelling)
}
