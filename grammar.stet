// Reads explicit text, which begins with a scheme or a path's mark and so has only one meaning.

import ./forms/addresses
import ./forms/flaw { Flaw }
import ./forms/hosts
import ./forms/logins
import ./forms/paths { PathStyle }
import ./forms/projects { Shorthand }
import ./location { Form, Location, Refusal }

pub data Options {
  forms: List<Form>,
  path_style: PathStyle = :unix,
  other_web_schemes: List<Text> = [],  // These are read as http and https are, such as "ftp".
  shorthands: List<Shorthand> = [Shorthand { name: "project" }],
  domain_endings: List<Text> = common_domain_endings,  // These make a name look like a web host.
}

// This leaves out endings that are more often a file's, such as md, pl, py, rs, sh and zip. Names
// that have those are still read as sites once the caller says that the host exists.
pub const common_domain_endings: List<Text> = [
  "com", "org", "net", "edu", "gov", "info", "io", "dev", "app", "ai", "co", "me", "tv", "eu", "us",
  "uk", "de", "fr", "es", "it", "nl", "ch", "se", "ru", "ca", "br", "au", "jp", "cn", "kr", "in",
]

// Each case holds the name that was declared.
pub type BadDeclaration = invalid_name(Text) | name_in_use(Text) | invalid_name_count(Text)

pub BadDeclaration is Shown {
  fn text(self) -> Text {
    match self {
      :invalid_name(name) => "\"{name}\" can't be the name of a scheme"
      :name_in_use(name) => "the scheme {name}: already has a meaning"
      :invalid_name_count(name) => "the shorthand {name} needs 1 <= min_names <= max_names"
    }
  }
}

// What the beginning of explicit text says that the rest is.
type Mark = path | file | web(Text) | ssh | tcp | search | project(Shorthand) | unknown(Text)

// These are written without //, and would otherwise pass for scp's host:path.
const foreign_schemes = [
  "about", "blob", "data", "javascript", "magnet", "mailto", "sms", "tel", "urn", "vbscript",
  "view-source",
]

const scheme_bytes =
  ascii_set_where(byte => byte.is_letter() or byte.is_digit() or byte is '+' | '-' | '.')

pub type Grammar { pub readonly options: Options, declared: Map<Text, Mark> }

pub type Parsed = found(Location) | refused(Refusal)

pub fn Grammar.new(take options: Options) -> Grammar fails BadDeclaration {
  var grammar = Grammar { options: copy options, declared: Map() }
  for name in options.other_web_schemes { grammar.declare(name, :web(name.lower_ascii())) }
  for shorthand in options.shorthands {
    if not (1 <= shorthand.min_names <= shorthand.max_names) {
      fail :invalid_name_count(shorthand.name)
    }

    grammar.declare(shorthand.name, :project(shorthand))
  }

  grammar
}

fn Grammar.declare(edit self, name: Str, take mark: Mark) fails BadDeclaration {
  is_drive = paths.drive_of("{name}:", @options.path_style) is not none
  if not is_scheme(name) or is_drive { fail :invalid_name(name) }

  scheme = name.lower_ascii()
  if built_in(scheme) is not none or @declared.has(scheme) { fail :name_in_use(name) }
  @declared[scheme] = mark
}

fn is_scheme(name: Str) -> Bool {
  name.size > 0 and name[0].is_letter() and name.bytes.all(byte => scheme_bytes.has(byte))
}

fn built_in(scheme: Str) -> Mark? {
  match scheme {
    "http" | "https" => :web(scheme)
    "file" => :file
    "ssh" => :ssh
    "tcp" => :tcp
    "search" => :search
    else => none
  }
}

// Returns none if the text isn't explicit.
pub fn Grammar.read(self, text: Str) -> Parsed? {
  (mark, rest) = try @split_mark(text)
  match mark {
    :path => @read_as(:path, () => :path(paths.read(rest, @options.path_style)))
    :file => @read_as(:path, () => :path(paths.read_url(rest, @options.path_style)))
    :web(scheme) => @read_as(:web, () => :web(addresses.read(scheme, rest)))
    :ssh => @read_as(:login, () => :login(logins.read(rest)))
    :tcp => @read_as(:endpoint, () => :endpoint(hosts.read_endpoint(rest)))
    :search => @read_as(:search, () => :search(read_query(rest)))
    :project(shorthand) => @read_as(:project, () => :project(shorthand.read(rest)))
    :unknown(scheme) => :refused(:unknown_scheme(scheme))
  }
}

fn Grammar.read_as(self, form: Form, read: fn() -> Location fails Flaw) -> Parsed {
  if not @options.forms.has(form) { return :refused(:disabled(form)) }
  :found(read() catch flaw { return :refused(:malformed(form, flaw)) })
}

fn read_query(rest: Str) -> Text fails Flaw {
  query = rest.trim()
  if query == "" { fail :empty_search }
  query
}

fn Grammar.split_mark(self, text: Str) -> (Mark, Str)? {
  if paths.is_marked(text, @options.path_style) { return (:path, text) }

  (name, after_colon) = text.cut(':')
  rest = try after_colon
  if not is_scheme(name) { return none }

  scheme = name.lower_ascii()
  if built_in(scheme) is some(mark) { return (mark, rest) }
  if @declared.get(scheme) is some(mark) { return (mark, rest) }
  if rest.starts_with("//") or foreign_schemes.has(scheme) {
    (:unknown(scheme), rest)
  } else {
    none
  }
}
