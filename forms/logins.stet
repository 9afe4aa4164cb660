// Remote logins.

import ./flaw { Flaw }
import ./hosts { Host }

// The parts of ssh://me@box:2222/~/docs, or of me@box:docs.
pub data Login {
  user: Text?,
  host: Host,  // This keeps its case, since it may be an alias in the user's ssh settings.
  port: u16?,
  path: Text?,  // As scp takes it, so a relative path starts in the remote home folder.
}

pub spec fn Login.is_no_option(self) -> Bool {
  @host.is_no_option()
    and (if @user is some(user) { not user.starts_with("-") })
    and (if @path is some(path) { not path.starts_with("-") })
}

// The @ and the backslash are for accounts in a domain, such as ann@corp and CORP\ann.
const user_punctuation = ascii_set(`._-+@\`)
const left_as_typed = ascii_set_where(byte => byte > ' ' and not "%?#\u{7f}".has(byte))

// Reads what follows "ssh:". As in git, the path /~/docs is docs in the home folder.
pub fn read(rest: Str) -> Login fails Flaw {
  claim if succeeds { result.is_no_option() }
  claim if succeeds { hosts.host_in(rest, :kept) == result.host }

  (authority_text, tail) = hosts.split_url(rest)
  authority = hosts.read_authority(authority_text, :kept)

  var user: Text? = none
  if authority.user is some(escaped) { user = read_user(escaped) }
  var path: Text? = none
  if tail != "" { path = read_path(tail) }

  Login { user, host: authority.host, port: authority.port, path }
}

// Writes scp's user@host:path as a URL. The host has to be a valid one.
pub fn url_of(user: Str?, host: Str, path: Str?) -> Text {
  claim result.starts_with("ssh://")

  var url = "ssh://"
  if user is some(name) { url.add("{name.percent_encode()}@") }
  url.add(host)

  escaped = (path else return url).percent_encode(left_as_typed)
  if escaped.starts_with("/~") { return "{url}/%7E{escaped[2..]}" }
  if escaped.starts_with("/") { return url + escaped }
  if escaped.starts_with("~") { "{url}/{escaped}" } else { "{url}/~/{escaped}" }
}

// A name is refused if ssh could take it for an option, or a ProxyCommand's shell for its syntax.
fn read_user(escaped: Str) -> Text fails Flaw {
  user = escaped.percent_decode() else fail :bad_user
  is_plain = user.bytes.all(
    byte => byte >= 128 or byte.is_letter() or byte.is_digit() or user_punctuation.has(byte)
  )
  if user == ""
      or user.starts_with("-")
      or user.ends_with(`\`)
      or not is_plain
      or not user.chars.all(hosts.is_name_character) {
    fail :bad_user
  }

  user
}

fn read_path(tail: Str) -> Text fails Flaw {
  // These could be part of a name or the end of it, and a wrong guess would reach another file.
  if tail.has('?') or tail.has('#') { fail :query_on_path }

  path = tail.percent_decode_lenient().into_text() else fail :bad_escape

  // A line break would end the command that carries the path to the other machine.
  if path.has_controls() { fail :control_character }
  if not tail.starts_with("/~") { return path }

  // The ~/ stays if what follows it would mean something else alone.
  if path.strip_prefix("/~/") is some(relative)
      and relative.get(0) is some(first)
      and first is not '/' | '~' | '-' {
    return relative
  }

  path[1..]
}
