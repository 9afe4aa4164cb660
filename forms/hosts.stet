// Hosts, and the user@host:port that web addresses, logins and endpoints have in common.

import addr
import unicode
import ./flaw { Flaw }

// A name that isn't ASCII isn't converted to Punycode.
pub type Host = name(Text) | address(addr.Addr)

// An IPv6 address is shown without brackets, as a resolver takes it.
pub Host is Shown {
  fn text(self) -> Text {
    match self {
      :name(name) => name
      :address(address) => "{address}"
    }
  }
}

// Puts a name in lower case as a resolver does, so that it stays the same host. A last Σ doesn't
// become ς, and İ keeps its dot.
pub fn lower(name: Str) -> Text { unicode.lower_simple(name.replace("İ", "i\u{307}")) }

// Hosts match if they're the same in lower case.
pub fn lowered(host: Host) -> Host {
  if host is :name(name) { :name(lower(name)) } else { host }
}

// Whether this always means the machine that it's used on (RFC 6761 for the names).
pub fn Host.is_loopback(self) -> Bool {
  match self {
    :name(name) => lower(name).trim_suffix(".").split('.').last() == "localhost"
    :address(address) => match address.unmapped() {
      :v4(number) => number >> 24 == 127
      :v6(high, low) => high == 0 and low == 1
    }
  }
}

// An address is shown as digits, dots and colons, so only a name could begin with -.
pub spec fn Host.is_no_option(self) -> Bool {
  if self is :name(name) { not name.starts_with("-") }
}

pub data Authority { user: Str?, host: Host, port: u16? }

// What happens to the capitals in a host's name.
pub type Capitals = kept | lowered

// A host and a port, such as tcp://notes:8080.
pub data Endpoint { host: Host, port: u16 }

pub spec fn Endpoint.is_no_option(self) -> Bool { @host.is_no_option() }

// Reads a name, an IPv4 address, or an IPv6 address in brackets. Spellings that programs disagree
// on, such as 127.1 and 010.0.0.1, aren't hosts.
pub fn read(text: Str) -> Host? {
  claim if result is some(host) { host.is_no_option() }

  // ssh and its like would take this for an option.
  if text.starts_with("-") { return none }

  match try Url.host_kind(text) {
    :name | :ends_in_number => :name(text)
    :unicode => if is_unicode_name(text) { :name(text) } else { none }
    :v4(number) => :address(:v4(number))
    :v6(high, low) => if text.starts_with("[") { :address(:v6(high, low)) } else { none }
  }
}

// A resolver looks up a name's plain form, in which １２７.１ is an address, so that has to be a
// name too.
fn is_unicode_name(text: Str) -> Bool {
  text.chars.all(is_name_character)
    and Url.host_kind(unicode.nfkc(text)) is some(:name | :ends_in_number | :unicode)
}

// Beyond ASCII, this leaves out spaces, invisible characters and look-alikes of / and @, any of
// which could make one host pass for another.
pub fn is_name_character(character: Char) -> Bool {
  if Int(character) < 128 { return true }
  if unicode.is_default_ignorable(character) { return false }

  unicode.is_letter(character)
    or unicode.category(character) is :nonspacing_mark | :spacing_mark | :decimal_number
}

// Whether these could be a name's last labels, without its final dot.
pub fn is_ending(text: Str) -> Bool {
  text != "" and not text.ends_with(".") and read("a." + lower(text)) is some(:name(_))
}

pub fn read_port(text: Str) -> u16? { u16.of(try text.bytes.parse_digits(10)) }

// Splits at the colon that follows a host, passing over those of an IPv6 address in brackets.
pub fn cut_after_host(text: Str) -> (Str, Str?) {
  claim result.0.size <= text.size and result.0 == text.bytes[..result.0.size]
  claim if result.1 is none { result.0 == text } else { is_port_colon(text, result.0.size) }
  claim if result.1 is some(after) { after == text.bytes[result.0.size + 1..] }
  claim every at in 0..result.0.size { not is_port_colon(text, at) }

  var is_in_brackets = false
  for at, byte in text.bytes {
    invariant is_in_brackets == ends_in_brackets(text.bytes[..at])
    invariant every before in 0..at { not is_port_colon(text, before) }

    if byte == ':' and not is_in_brackets { return (text[..at], text[at + 1..]) }
    if byte is '[' | ']' { is_in_brackets = byte == '[' }
  }

  (text, none)
}

pub spec fn is_port_colon(text: [u8], at: Int) -> Bool {
  0 <= at < text.size and text[at] == ':' and not ends_in_brackets(text[..at])
}

spec fn ends_in_brackets(text: [u8]) -> Bool {
  last = text.last() else return false
  last == '[' or (last != ']' and ends_in_brackets(text[..text.size - 1]))
}

const authority_ends = ascii_set("/?#")

// Splits what follows a URL's "scheme:" into its authority and the path, query and fragment.
pub fn split_url(rest: Str) -> (Str, Str) fails Flaw {
  split_authority(rest.strip_prefix("//") else fail :missing_slashes)
}

pub fn split_authority(text: Str) -> (Str, Str) {
  end = text.bytes.find_in(authority_ends) else text.size
  (text[..end], text[end..])
}

// Splits [user@]host at the last @, as browsers and ssh do.
pub fn cut_user(text: Str) -> (Str?, Str) {
  (before, after) = text.cut_last('@')
  if after is some(host) { (before, host) } else { (none, text) }
}

// Reads [user@]host[:port]. The user isn't checked, since each form has its own rule for that.
pub fn read_authority(text: Str, capitals: Capitals) -> Authority fails Flaw {
  (user, host_and_port) = cut_user(text)
  (host_text, port_text) = cut_after_host(host_and_port)
  host = read(if capitals is :lowered { lower(host_text) } else { host_text }) else fail :bad_host

  var port: u16? = none
  if port_text is some(digits) and digits != "" { port = read_port(digits) else fail :bad_port }

  Authority { user, host, port }
}

// Reads what follows "tcp:".
pub fn read_endpoint(rest: Str) -> Endpoint fails Flaw {
  claim if succeeds { result.is_no_option() }
  claim if succeeds { host_in(rest, :lowered) == result.host }

  (authority_text, tail) = split_url(rest)
  authority = read_authority(authority_text, :lowered)
  if authority.user is not none or (tail != "" and tail != "/") { fail :extra_parts }
  Endpoint { host: authority.host, port: authority.port else fail :missing_port }
}

// The host that follows a URL's "scheme:".
pub spec fn host_in(rest: Str, capitals: Capitals) -> Host? {
  opaque
  authority = split_authority(try rest.strip_prefix("//")).0
  text = cut_after_host(cut_user(authority).1).0
  read(if capitals is :lowered { lower(text) } else { text })
}

// What follows a URL's "scheme:" has a byte at this position that ends the authority.
pub spec fn ends_authority(rest: [u8], at: Int) -> Bool {
  2 <= at < rest.size and rest[at] is '/' | '?' | '#'
}

// An endpoint has no user, so its host can't change once the colon of its port is there.
pub spec fn starts_port(rest: [u8], at: Int) -> Bool {
  2 <= at < rest.size
    and is_port_colon(rest[2..], at - 2)
    and every before in 2..at { not ends_authority(rest, before) }
}
