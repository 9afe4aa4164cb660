// Lemmas for the fact that escaping a link's < and > doesn't change its parts.

import unicode
import ../forms/addresses
import ../forms/hosts

pub spec fn escaped(text: [u8]) -> [u8] {
  first = text.first() else return []
  escaped_byte(first) + escaped(text[1..])
}

spec fn escaped_byte(byte: u8) -> [u8] {
  if byte == '<' { "%3C" } else if byte == '>' { "%3E" } else { [byte] }
}

// Escaping neither adds this byte nor removes it.
spec fn is_untouched(byte: u8) -> Bool { byte is not '<' | '>' | '%' | '3' | 'C' | 'E' }

proof fn replace_first_byte(first: u8, rest: [u8], byte: u8, by: [u8]) {
  claim ([first] + rest).replace([byte], by)
    == (if first == byte { by } else { [first] }) + rest.replace([byte], by)

  // Each side goes on from the first place that has the byte.
  find_one_byte([first] + rest, byte)
  find_one_byte(rest, byte)  // This is for the side that replaces in the rest alone.
}

proof fn find_one_byte(text: [u8], byte: u8) { claim text.find_bytes([byte]) == text.find(byte) }

proof fn replace_joined(a: [u8], b: [u8], byte: u8, by: [u8]) {
  decreases a.size

  claim (a + b).replace([byte], by) == a.replace([byte], by) + b.replace([byte], by)

  if a.size == 0 { return }
  replace_joined(a[1..], b, byte, by)
  replace_first_byte(a[0], a[1..], byte, by)
  replace_first_byte(a[0], a[1..] + b, byte, by)
}

pub proof fn replacing_escapes(text: [u8]) {
  decreases text.size

  claim text.replace("<", "%3C").replace(">", "%3E") == escaped(text)

  if text.size == 0 { return }
  replacing_escapes(text[1..])
  replace_first_byte(text[0], text[1..], '<', "%3C")
  start: [u8] = if text[0] == '<' { "%3C" } else { [text[0]] }
  replace_joined(start, text[1..].replace("<", "%3C"), '>', "%3E")
  prove start.replace(">", "%3E") == escaped_byte(text[0])
}

pub proof fn escaped_joined(a: [u8], b: [u8]) { claim escaped(a + b) == escaped(a) + escaped(b) }

pub proof fn escaped_plain(text: [u8]) {
  require not text.has('<') and not text.has('>')

  claim escaped(text) == text
}

pub proof fn escaped_has(text: [u8]) {
  claim every byte: u8 {
    if is_untouched(byte) { escaped(text).has(byte) == text.has(byte) }
  }

  claim not escaped(text).has('<') and not escaped(text).has('>')
}

proof fn escaped_around(text: [u8], at: Int) {
  require 0 <= at < text.size and is_untouched(text[at])

  claim escaped(text) == escaped(text[..at]) + [text[at]] + escaped(text[at + 1..])
}

pub proof fn cut_escaped(text: [u8], byte: u8) {
  require is_untouched(byte)

  claim escaped(text).cut(byte).0 == escaped(text.cut(byte).0)
  claim if text.cut(byte).1 is some(after) {
    escaped(text).cut(byte).1 == escaped(after)
  } else {
    escaped(text).cut(byte).1 is none
  }

  escaped_has(text.cut(byte).0)
  if text.find(byte) is some(at) { escaped_around(text, at) }
}

proof fn encoded_joined(a: [u8], b: [u8], keep: AsciiSet) {
  claim (a + b).percent_encoded(keep, false)
    == a.percent_encoded(keep, false) + b.percent_encoded(keep, false)
}

proof fn encoded_alike(text: [u8], keep: AsciiSet) {
  require keep.has('%') and keep.has('3') and keep.has('C') and keep.has('E')
  require not keep.has('<') and not keep.has('>')
  decreases text.size

  claim escaped(text).percent_encoded(keep, false) == text.percent_encoded(keep, false)

  if text.size == 0 { return }
  encoded_alike(text[1..], keep)
  encoded_joined(escaped_byte(text[0]), escaped(text[1..]), keep)
}

proof fn controls_alike(text: Str, other: Str) {
  require other == escaped(text)

  claim other.has_controls() == text.has_controls()

  replacing_escapes(text)
  utf8_chars_replaced(text, "<", "%3C", code => code <= 0x1f or 0x7f <= code <= 0x9f)
  utf8_chars_replaced(
    text.bytes.replace("<", "%3C"),
    ">",
    "%3E",
    code => code <= 0x1f or 0x7f <= code <= 0x9f,
  )
}

// Escaping doesn't change whether a user could be taken for an option.
proof fn dash_alike(text: [u8]) {
  claim escaped(text).percent_decoded_leniently(false).starts_with("-")
    == text.percent_decoded_leniently(false).starts_with("-")

  prove true by { unfold escaped(text) 4 }
}

proof fn authority_ends_alike(text: Str, other: Str) {
  require other == escaped(text)

  claim hosts.split_authority(other).0 == escaped(hosts.split_authority(text).0)
  claim hosts.split_authority(other).1 == escaped(hosts.split_authority(text).1)

  (authority, tail) = hosts.split_authority(text)
  prove text == authority.bytes + tail.bytes
  escaped_joined(authority, tail)
  escaped_has(authority)
  prove hosts.split_authority(other).0.size == escaped(authority).size
}

proof fn user_ends_alike(text: Str, other: Str) {
  require other == escaped(text)

  claim hosts.cut_user(other).1 == escaped(hosts.cut_user(text).1)
  claim if hosts.cut_user(text).0 is some(user) {
    hosts.cut_user(other).0 is some(same) and same == escaped(user)
  } else {
    hosts.cut_user(other).0 is none
  }

  escaped_has(hosts.cut_user(text).1)
  if text.bytes.find_last('@') is some(at) { escaped_around(text, at) }
}

proof fn host_has_no_bracket(text: Str) {
  claim if hosts.read(hosts.lower(text)) is not none { not text.has('<') and not text.has('>') }

  lower_keeps(text, '<')
  lower_keeps(text, '>')
}

proof fn lower_keeps(text: Str, bracket: u8) {
  require bracket is '<' | '>'

  claim if text.has(bracket) { hosts.lower(text).has(bracket) }

  replace_keeps(text, "İ", "i\u{307}", bracket)
  lower_simple_keeps(text.bytes.replace("İ", "i\u{307}"), bracket)
}

proof fn replace_keeps(text: [u8], part: [u8], by: [u8], byte: u8) {
  require not part.has(byte)
  decreases text.size

  claim if text.has(byte) { text.replace(part, by).has(byte) }

  if part.size > 0 and text.find_bytes(part) is some(at) {
    replace_keeps(text[at + part.size..], part, by, byte)
  }
}

proof fn lower_simple_keeps(text: [u8], bracket: u8) {
  require bracket is '<' | '>' and is_utf8(text)

  claim if text.has(bracket) { unicode.lower_simple_spec(utf8_chars(text)).has(bracket) }
}

proof fn host_and_port_are_plain(text: Str) {
  claim if hosts.read_authority(text, :lowered) returns _ {
    escaped(hosts.cut_user(text).1) == hosts.cut_user(text).1
  }

  if hosts.read_authority(text, :lowered) returns _ {
    host_and_port = hosts.cut_user(text).1
    (host, port) = hosts.cut_after_host(host_and_port)
    host_has_no_bracket(host)
    prove not host.has('<') and not host.has('>')
    if port is some(digits) { prove host_and_port == host.bytes + ":" + digits }

    escaped_plain(host_and_port)
  }
}

// Escaping leaves each part's ends alone. The host and the port have no brackets, and the other
// parts are percent-encoded when they're read.
pub proof fn address_is_alike(scheme: Str, rest: Str, other: Str) {
  require other == escaped(rest)

  claim if addresses.read(scheme, rest) returns address { addresses.read(scheme, other) == address }

  if not (addresses.read(scheme, rest) returns _) { return }

  controls_alike(rest, other)
  after = rest.strip_prefix("//") else never
  escaped_joined("//", after)
  prove rest == "//" + after.bytes
  escaped_plain("//")
  other_after = other.strip_prefix("//") else never
  authority_ends_alike(after, other_after)

  (authority, tail) = hosts.split_authority(after)
  (other_authority, other_tail) = hosts.split_authority(other_after)
  escaped_has(authority)
  user_ends_alike(authority, other_authority)
  host_and_port_are_plain(authority)
  if hosts.cut_user(authority).0 is some(user) {
    dash_alike(user)
    encoded_alike(user, addresses.left_in_user)
  }

  cut_escaped(tail, '#')
  (before_fragment, fragment) = tail.cut('#')
  cut_escaped(before_fragment, '?')
  (path, query) = before_fragment.cut('?')
  encoded_alike(path, addresses.left_as_typed)
  if query is some(text) { encoded_alike(text, addresses.left_as_typed) }
  if fragment is some(text) { encoded_alike(text, addresses.left_as_typed) }
}
