// Package managers' URLs, such as git+https://github.com/team/repo.git#v1.

import ./addresses
import ./flaw { Flaw }
import ./homes
import ./hosts { Host }
import ./logins
import ./projects { Project, Shorthand }

// The kind of URL whose rules a package manager's follows, up to the end of its host.
pub type Syntax = https | ssh

// Returns none unless this lower-case scheme is a package manager's.
pub fn syntax_of(scheme: Str) -> Syntax? {
  match scheme {
    "git" | "git+https" => :https
    "git+ssh" => :ssh
    else => none
  }
}

// Reads what follows the scheme, as a project of the shorthand whose home its host is.
pub fn read(syntax: Syntax, rest: Str, by_home: Map<Host, Shorthand>) -> Project fails Flaw {
  claim if succeeds {
    result.is_no_option()
      and hosts.host_in(rest, :lowered) is some(host)
      and by_home.get(host) is some(shorthand)
      and projects.makes(shorthand, result)
  }

  (authority_text, tail) = match syntax {
    :https => hosts.split_url(rest)
    :ssh => split_as_npm_does(rest)
  }

  authority = hosts.read_authority(authority_text, :lowered)
  shorthand = by_home.get(authority.host) else fail :not_a_home
  if authority.port is not none { fail :has_port }  // Another server may be behind it.

  // These are read only to check the user.
  match syntax {
    :https => _ = addresses.read("https", "//" + authority_text)
    :ssh => _ = logins.read("//" + authority_text)
  }

  read_names(shorthand, tail)
}

// Reads what follows the host, such as /team/repo.git#v1.
fn read_names(shorthand: Shorthand, tail: Str) -> Project fails Flaw {
  claim if succeeds { result.is_no_option() and projects.makes(shorthand, result) }

  // Package managers put their own settings there, as in #egg=repo, and those aren't revisions.
  if tail.has('?') or tail.has('=') or (tail.has('#') and tail.has('@')) { fail :extra_marks }

  (path, revision) = tail.cut(if tail.has('#') { '#' } else { '@' })
  shorthand.project(homes.without_end_slashes(path), none, revision)
}

// Splits as `hosts.split_url` does, except that a colon that can't be a port's ends the authority.
// So //git@github.com:team/repo gives git@github.com and team/repo.
fn split_as_npm_does(rest: Str) -> (Str, Str) fails Flaw {
  claim if succeeds {
    host_text_in(result.0) == host_text_in(hosts.split_url(rest).0)
  }

  (authority, tail) = hosts.split_url(rest)
  after_colon = hosts.cut_after_host(hosts.cut_user(authority).1).1 else return (authority, tail)
  if after_colon.bytes.all(byte => byte.is_digit()) { return (authority, tail) }

  through_colon = authority.trim_suffix(after_colon)
  (through_colon.trim_suffix(":"), rest.trim_prefix("//").trim_prefix(through_colon))
}

// The rest of this file defines the terms that the claims use, and is never compiled.

spec fn host_text_in(authority: Str) -> Str { hosts.cut_after_host(hosts.cut_user(authority).1).0 }
