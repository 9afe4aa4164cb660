// What a caller enables and declares. grammar/declarations.stet says which options are refused.

import ./forms/paths { PathStyle }
import ./forms/projects { Shorthand }
import ./location { Form }

pub data Options {
  forms: List<Form>,
  path_style: PathStyle = :unix,
  other_web_schemes: List<Text> = [],  // These are read as http and https are, such as "ftp".
  shorthands: List<Shorthand> = [Shorthand { name: "project" }],
  prefixes: List<Prefix> = [],
  // These make a name look like a web host. Each is one label or several, as in "home.arpa".
  domain_endings: List<Text> = common_domain_endings,
  // If true, an http or https link loses any . , ; : ! and ? at its end, unless it's in < and >.
  drops_sentence_marks: Bool = false,
}

// An abbreviation, so that wiki:Otter can stand for https://example.org/wiki/Otter.
pub data Prefix {
  name: Text,
  // This replaces the name and its colon. It begins with a scheme or a path's mark, and not with
  // another prefix.
  expands_to: Text,
  // If true, the rest of the text is percent-encoded, as a value in a query has to be.
  percent_encodes: Bool = false,
}

// This leaves out endings that are more often a file's, such as md, pl, py, rs, sh and zip. Names
// that have those are still read as sites once the caller says that the host exists.
pub const common_domain_endings: List<Text> = [
  "com", "org", "net", "edu", "gov", "info", "io", "dev", "app", "ai", "co", "me", "tv", "eu", "us",
  "uk", "de", "fr", "es", "it", "nl", "ch", "se", "ru", "ca", "br", "au", "jp", "cn", "kr", "in",
]
