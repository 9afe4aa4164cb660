// Web addresses.

import ./flaw { Flaw }
import ./hosts { Host }

// The parts of https://ann@example.com:8080/a/b?q=1#top. The scheme and the host are in lower case.
// The other texts are percent-encoded, so they can go straight into a request.
pub data WebAddress {
  scheme: Text,
  user_info: Text?,
  host: Host,
  port: u16?,  // This is none unless a port was typed.
  path: Text,  // This always begins with a slash.
  query: Text?,
  fragment: Text?,
}

pub spec fn WebAddress.is_no_option(self) -> Bool {
  @host.is_no_option()
    and @path.starts_with("/")
    and (if @user_info is some(user) { not user.starts_with("-") })
}

pub const left_as_typed = ascii_set_where(byte => byte > ' ' and not "\"<>\\^`\{|}\u{7f}".has(byte))

// Before the host, these would be taken for its start or for part of an IPv6 address.
pub const left_in_user =
  ascii_set_where(byte => left_as_typed.has(byte) and byte is not '@' | '[' | ']')

// Reads what follows "https:" or another web scheme, which has to be in lower case. The url package
// isn't used, since it refuses a host such as münchen.de.
pub fn read(scheme: Str, rest: Str) -> WebAddress fails Flaw {
  claim if succeeds { result.is_no_option() }
  claim if succeeds { hosts.host_in(rest, :lowered) == result.host }

  // Browsers drop tabs and line breaks, so they'd open some other address than the one we read.
  if rest.has_controls() { fail :control_character }

  (authority_text, tail) = hosts.split_url(rest)

  // Browsers end the host at a backslash, so https://a.test\@b.test could be either site.
  if authority_text.has('\\') { fail :bad_host }

  authority = hosts.read_authority(authority_text, :lowered)
  if authority.user is some(user) and could_be_option(user) { fail :bad_user }

  (before_fragment, fragment) = tail.cut('#')
  (path, query) = before_fragment.cut('?')
  WebAddress {
    scheme,
    user_info: authority.user.map(user => user.percent_encode(left_in_user)),
    host: authority.host,
    port: authority.port,
    path: if path == "" { "/" } else { escaped(path) },
    query: query.map(escaped),
    fragment: fragment.map(escaped),
  }
}

// A caller decodes the user before it passes it to a program, so an escaped - counts too.
fn could_be_option(user: Str) -> Bool { user.percent_decode_lenient().starts_with("-") }

fn escaped(text: Str) -> Text { text.percent_encode(left_as_typed) }
