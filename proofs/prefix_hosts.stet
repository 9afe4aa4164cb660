// Lemmas for the law that typed text can't change the host in a prefix.

import ../forms/hosts {
  cut_after_host, ends_authority, host_in, is_port_colon, read_endpoint, split_authority,
  starts_port,
}
import ../grammar { Grammar }
import ../location { Location }
import ../locator { Classifier, Facts }
import ../options { Prefix }
import ../padding
import ../proved { begins_with }

// What wins after a prefix was read from that prefix's expansion.
pub proof fn winner_is_expanded(
  classifier: Classifier,
  prefix: Prefix,
  typed: Str,
  rest: Str,
  facts: Facts,
) {
  require classifier.grammar.options.prefixes.has(prefix) and begins_with(typed, prefix.name, rest)

  claim if classifier.classify(typed, facts) returns :done(:decided(winner)) {
    leads_to(classifier.grammar, prefix, padding.trim(typed), winner.location)
  }
}

// Two expansions of one prefix are read as having the same host, or as both having none.
pub proof fn expansions_share_host(
  grammar: Grammar,
  prefix: Prefix,
  text: Str,
  other: Str,
  first: Location,
  second: Location,
) {
  require grammar.has_declarations() and grammar.options.prefixes.has(prefix)
  require prefix.expands_to.cut(':') is (_, some(rest)) and rest.starts_with("//") and rest.size > 2
  require leads_to(grammar, prefix, text, first) and leads_to(grammar, prefix, other, second)

  claim first.host() == second.host()

  a = grammar.expand(text) else never
  b = grammar.expand(other) else never
  start_fixes_host(grammar, prefix.expands_to, a, b)
  start_fixes_host(grammar, prefix.expands_to, b, a)
}

// The text is expanded by this prefix, and then read as this location.
pub spec fn leads_to(grammar: Grammar, prefix: Prefix, text: Str, location: Location) -> Bool {
  opaque
  grammar.expand(text) is some(expanded)
    and expanded.starts_with(prefix.expands_to)
    and grammar.read(expanded.trim()) == :found(location)
}

// Two URLs that begin with the same closed host are read as having the same host.
pub proof fn start_fixes_host(grammar: Grammar, start: Str, a: Str, b: Str) {
  require grammar.closes_host(start)
    and start.cut(':') is (_, some(rest))
    and rest.starts_with("//")
    and rest.size > 2
  require a.starts_with(start) and b.starts_with(start) and grammar.stays_explicit(start)

  claim if grammar.read(a.trim()) is some(:found(first))
      and grammar.read(b.trim()) is some(:found(second))
      and first.host() is some(host) {
    second.host() == host
  }

  (name, after) = start.cut(':')
  if after is some(rest)
      and grammar.read(a.trim()) is some(:found(first))
      and first.host() is not none {
    keeps_scheme(start, a)
    keeps_scheme(start, b)
    prove grammar.has_hosts(name)
    if a.trim().cut(':').1 is some(x) and b.trim().cut(':').1 is some(y) {
      prove every at in 2..rest.size {
        if ends_authority(rest, at) { have_same_host(x, y) }
      } by {
        prove x.bytes[..at + 1] == rest.bytes[..at + 1]
          and y.bytes[..at + 1] == rest.bytes[..at + 1]
        authority_fixes_host(x, y, at)
      }

      prove every at in 2..rest.size {
        if starts_port(rest, at) {
          if read_endpoint(x) returns p and read_endpoint(y) returns q { p.host == q.host }
        }
      } by {
        prove x.bytes[..at + 1] == rest.bytes[..at + 1]
          and y.bytes[..at + 1] == rest.bytes[..at + 1]
        prove x.bytes[2..][..at - 2] == rest.bytes[2..][..at - 2]
        port_fixes_host(x, y, at)
      }
    }
  }
}

// Trimming an expansion keeps its scheme, and what follows that up to any byte that isn't a space.
proof fn keeps_scheme(start: Str, text: Str) {
  require text.starts_with(start) and start.size > 0 and not start[0].is_space()

  claim if start.cut(':') is (name, some(rest)) {
    text.trim().cut(':') is (same, some(more)) and same == name and every at in 0..rest.size {
      rest[at].is_space() or (at < more.size and more.bytes[..at + 1] == rest.bytes[..at + 1])
    }
  }
}

spec fn have_same_host(a: Str, b: Str) -> Bool {
  host_in(a, :kept) == host_in(b, :kept) and host_in(a, :lowered) == host_in(b, :lowered)
}

proof fn authority_fixes_host(a: Str, b: Str, at: Int) {
  require ends_authority(a, at) and at < b.size and a.bytes[..at + 1] == b.bytes[..at + 1]

  claim have_same_host(a, b)

  if a.strip_prefix("//") is some(x) and b.strip_prefix("//") is some(y) {
    prove split_authority(x).0 == split_authority(y).0
  }
}

proof fn port_fixes_host(a: Str, b: Str, at: Int) {
  require starts_port(a, at) and at < b.size and a.bytes[..at + 1] == b.bytes[..at + 1]

  claim if read_endpoint(a) returns first and read_endpoint(b) returns second {
    first.host == second.host
  }

  if a.strip_prefix("//") is some(x) and b.strip_prefix("//") is some(y) {
    one = split_authority(x).0
    other = split_authority(y).0
    prove every before in 0..at - 1 { one.bytes[..before] == other.bytes[..before] }
    prove is_port_colon(one, at - 2) and is_port_colon(other, at - 2)
    prove every before in 0..at - 1 { is_port_colon(one, before) == is_port_colon(other, before) }
  }
}
