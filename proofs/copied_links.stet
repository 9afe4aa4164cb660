// Lemmas about links that are in brackets or end in sentence marks.

import ../forms/addresses
import ../grammar { Grammar, Parsed, is_scheme }
import ../links
import ../location { Location }
import ./escapes { escaped }

// The parts or the refusal that a link gets when nothing is dropped from it.
pub spec fn is_read_as(grammar: Grammar, link: Str, parsed: Parsed) -> Bool {
  (name, some(rest)) = link.cut(':') else return false
  if not grammar.options.forms.has(:web) { return parsed is :refused(:disabled(:web)) }

  if addresses.read(name.lower_ascii(), rest) returns address {
    parsed == :found(:web(address))
  } else {
    parsed is :refused(:malformed(:web, _))
  }
}

pub proof fn link_has_web_scheme(link: Str) {
  require links.is_link(link)

  claim link.cut(':') is (name, some(_))
    and (name.lower_ascii() == "http" or name.lower_ascii() == "https")
}

pub proof fn link_is_web(grammar: Grammar, link: Str) {
  require links.is_link(link)

  claim grammar.read(link) is some(parsed) and is_read_as(grammar, link, parsed)

  link_has_web_scheme(link)
}

pub proof fn brackets_keep_parts(grammar: Grammar, link: Str, spelling: Str, location: Location) {
  require links.is_link(link) and link.trim() == link and grammar.read(link) == :found(location)
  require spelling == "<" + escaped(link) + ">"

  claim grammar.reads_back(spelling, location) and location is :web(_)

  inside = spelling[1..spelling.size - 1]
  escaped_link_is_link(link, inside)
  escapes.escaped_has(link)
  prove spelling[1..].cut('>').0 == inside
  prove links.inside_brackets(spelling) == inside
  prove grammar.bare(spelling) == inside
  escaped_link_is_alike(grammar, link, inside, location)
}

proof fn escaped_link_is_link(link: Str, other: Str) {
  require links.is_link(link) and link.trim() == link and other == escaped(link)

  claim links.is_link(other) and other.trim() == other

  end = if link[4] == ':' { 7 } else { 8 }
  escapes.escaped_plain(link.bytes[..end])
  escapes.escaped_joined(link.bytes[..end], link.bytes[end..])
  prove link == link.bytes[..end] + link.bytes[end..]
  escapes.escaped_joined(link.bytes[..link.size - 1], [link[link.size - 1]])
  prove link == link.bytes[..link.size - 1] + [link[link.size - 1]]
  prove not other[other.size - 1].is_space()
}

proof fn escaped_link_is_alike(grammar: Grammar, link: Str, other: Str, location: Location) {
  require links.is_link(link) and links.is_link(other) and other == escaped(link)
  require grammar.read(link) == :found(location)

  claim grammar.read(other) == :found(location) and location is :web(_)

  link_has_web_scheme(link)
  link_is_web(grammar, link)
  link_is_web(grammar, other)
  escapes.cut_escaped(link, ':')
  (name, some(rest)) = link.cut(':') else never
  (other_name, some(other_rest)) = other.cut(':') else never
  escapes.escaped_plain(name)
  prove other_name == name
  escapes.address_is_alike(name.lower_ascii(), rest, other_rest)

  // Without these steps, a harmless edit to the grammar can upset the search for a proof.
  prove is_read_as(grammar, link, :found(location))
  prove addresses.read(name.lower_ascii(), rest) returns address and location == :web(address)
  prove is_read_as(grammar, other, :found(location))
}

// Only a link is shortened, so text with any other scheme is read whole.
pub proof fn other_scheme_is_bare(grammar: Grammar, text: Str) {
  claim if text.cut(':') is (name, some(_)) and is_scheme(name) {
    name.lower_ascii() == "http" or name.lower_ascii() == "https" or grammar.bare(text) == text
  }

  if links.is_link(text) { link_has_web_scheme(text) }
}
