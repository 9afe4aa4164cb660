// Reads explicit text, which has only one meaning. It begins with a scheme or a path's mark, or is
// a marked path in quotes. The parts in grammar/ build a grammar, and refine what it reads.

part grammar/brackets, grammar/declarations, grammar/machines, grammar/named_projects

import ./forms/addresses
import ./forms/flaw { Flaw }
import ./forms/homes { NamedProject }
import ./forms/hosts { Host }
import ./forms/logins
import ./forms/package_urls
import ./forms/paths { PathStyle }
import ./forms/projects { Project, Shorthand }
import ./links
import ./location { Form, Location, Refusal }
import ./options { Options, Prefix }
import ./proofs/copied_links

// What the beginning of explicit text says that the rest is.
type Opening =
  | path
  | file
  | web(Text)
  | ssh
  | tcp
  | search
  | project(Shorthand)
  | package_url(package_urls.Syntax)
  | unknown(Text)

// These are written without //, and would otherwise pass for scp's host:path.
const foreign_schemes = [
  "about", "blob", "data", "javascript", "magnet", "mailto", "sms", "tel", "urn", "vbscript",
  "view-source",
]

const scheme_bytes =
  ascii_set_where(byte => byte.is_letter() or byte.is_digit() or byte is '+' | '-' | '.')

pub type Grammar {
  pub readonly options: Options,
  schemes: Map<Text, Opening>,
  prefixes: Map<Text, Prefix>,
  homes: Map<Host, Shorthand>,  // The hosts are in lower case.
  // For each prefix of Windows paths, the machine that they have to stay on, unless it names none.
  machines: Map<Text, List<Text>>,
  pub readonly optional_schemes: List<Text>,  // The names of the shorthands that need no scheme.
}
  claim every _, opening in @schemes { opening is :web(_) | :project(_) }
  claim every name, opening in @schemes {
    if opening is :project(shorthand) {
      @options.shorthands.has(shorthand) and name == shorthand.name.lower_ascii()
    }
  }
  claim every name, prefix in @prefixes {
    @options.prefixes.has(prefix) and name == prefix.name.lower_ascii()
  }
  claim every host, shorthand in @homes {
    @options.shorthands.has(shorthand) and shorthand.is_at(host)
  }
  claim @options.path_style is :windows or @machines.is_empty()
  claim every name in @optional_schemes { is_scheme(name) and name.lower_ascii() != "search" }

pub type Parsed = found(Location) | refused(Refusal)

pub fn is_scheme(name: Str) -> Bool {
  name.size > 0 and name[0].is_letter() and name.bytes.all(byte => scheme_bytes.has(byte))
}

fn built_in(scheme: Str) -> Opening? {
  match scheme {
    "http" | "https" => :web(scheme)
    "file" => :file
    "ssh" => :ssh
    "tcp" => :tcp
    "search" => :search
    else => none
  }
}

// Returns none if the text isn't explicit, or has a prefix that needs expanding first.
pub fn Grammar.read(self, text: Str) -> Parsed? {
  claim if result is some(:found(location)) { @options.forms.has(location.form()) }
  claim if result is some(:found(location)) { location.is_no_option() }

  // A URL's scheme chooses its form, and its host is the one that follows the //.
  claim if result is some(:found(location)) and text.cut(':') is (name, some(rest)) {
    match location {
      :web(address) => @has_hosts(name)
        and name.lower_ascii() != "tcp"
        and name.lower_ascii() != "ssh"
        and hosts.host_in(rest, :lowered) == address.host
      :login(login) => name.lower_ascii() == "ssh" and hosts.host_in(rest, :kept) == login.host
      :endpoint(endpoint) => name.lower_ascii() == "tcp"
        and hosts.read_endpoint(rest) returns found
        and found == endpoint
      :path(_) | :project(_) | :search(_) =>
        paths.has_path_mark(text, @options.path_style) or not @has_hosts(name)
    }
  }

  claim every project: Project {
    if @has_declarations() and @is_spelling_of(text, project) {
      result == :found(:project(project))
    }
  }

  claim if result is some(:found(:project(project))) { @gives(project) }

  // Without a shorthand's name, only a URL on a project's home gives that project.
  claim if result is some(:found(:project(project))) {
    text.cut(':') is (name, some(rest))
      and (@names_shorthand(name) or @is_package_url_of(project, rest))
  }

  claim if @stays_explicit(text) { result is not none }
  claim if result is some(:found(:search(_))) { says_search(text) }

  // The caller's own names choose their forms too.
  claim if @has_declarations() and text.cut(':') is (name, some(rest)) {
    every shorthand in @options.shorthands {
      if name.lower_ascii() == shorthand.name.lower_ascii() {
        if @options.forms.has(:project)
            and shorthand.read(rest, @options.drops_sentence_marks) returns project {
          result is some(:found(:project(found))) and found == project
        } else {
          result is some(:refused(_))
        }
      }
    }
  }

  claim if @has_declarations() and text.cut(':') is (name, some(rest)) {
    every scheme in @options.other_web_schemes {
      if name.lower_ascii() == scheme.lower_ascii() {
        if @options.forms.has(:web) and addresses.read(scheme.lower_ascii(), rest) returns address {
          result is some(:found(:web(found))) and found == address
        } else {
          result is some(:refused(_))
        }
      }
    }
  }

  claim if paths.has_path_mark(text, @options.path_style) {
    if @options.forms.has(:path) and not text.has(0) {
      result is some(:found(:path(path))) and path.text == text
    } else {
      result is some(:refused(_))
    }
  }

  (opening, rest) = try @split_opening(text)
  form: Form = match opening {
    :path | :file => :path
    :web(_) => :web
    :ssh => :login
    :tcp => :endpoint
    :search => :search
    :project(_) | :package_url(_) => :project
    :unknown(scheme) => return :refused(:unknown_scheme(scheme))
  }

  if not @options.forms.has(form) { return :refused(:disabled(form)) }
  :found(@parse(opening, rest) catch flaw { return :refused(:malformed(form, flaw)) })
}

// Gives the rest of the text to the parser that its opening chooses.
fn Grammar.parse(self, opening: Opening, rest: Str) -> Location fails Flaw {
  proved require opening is not :unknown(_)

  match opening {
    :path => :path(paths.read(rest, @options.path_style))
    :file => :path(paths.read_url(rest, @options.path_style))
    :web(scheme) => :web(addresses.read(scheme, rest))
    :ssh => :login(logins.read(rest))
    :tcp => :endpoint(hosts.read_endpoint(rest))
    :search => :search(read_query(rest))
    :project(shorthand) => :project(shorthand.read(rest, @options.drops_sentence_marks))
    :package_url(syntax) => :project(@read_package_url(syntax, rest))
    :unknown(_) => never
  }
}

fn Grammar.read_package_url(self, syntax: package_urls.Syntax, rest: Str) -> Project fails Flaw {
  claim if succeeds {
    result.is_no_option() and @gives(result) and @is_package_url_of(result, rest)
  }

  @with_page_slash(package_urls.read(syntax, rest, @homes))
}

// If links lose their last sentence marks, a page that needs its last dot gets a slash after it.
fn Grammar.with_page_slash(self, take project: Project) -> Project {
  if @options.drops_sentence_marks { projects.with_slash_after_dot(project) } else { project }
}

fn read_query(rest: Str) -> Text fails Flaw {
  query = rest.trim()
  if query == "" { fail :empty_search }
  query
}

// Returns what the text says that it is, and the rest of it.
fn Grammar.split_opening(self, text: Str) -> (Opening, Str)? {
  // No path's mark and no built-in scheme hides a name that the caller could declare.
  claim if text.cut(':') is (name, some(rest)) and @can_declare(name) {
    if @schemes.get(name.lower_ascii()) is some(opening) {
      result is some((found, after)) and found == opening and after == rest
    } else {
      if @prefixes.has(name.lower_ascii()) { result is none }
    }
  }

  if paths.has_path_mark(text, @options.path_style) { return (:path, text) }
  if inside_quotes(text) is some(inside) { return @split_path_opening(inside) }

  (scheme, rest) = try split_scheme(text)
  if built_in(scheme) is some(opening) { return (opening, rest) }
  if @schemes.get(scheme) is some(opening) { return (opening, rest) }
  if @prefixes.has(scheme) { return none }
  if not rest.starts_with("//") and not foreign_schemes.has(scheme) { return none }

  // These come after the caller's own names, which can take them over. Only a home makes them
  // known.
  if not @homes.is_empty() and package_urls.syntax_of(scheme) is some(syntax) {
    (:package_url(syntax), rest)
  } else {
    (:unknown(scheme), rest)
  }
}

pub fn Grammar.opens_as_path(self, text: Str) -> Bool { @split_path_opening(text) is not none }

// In quotes, only a path is explicit. Anything else may be a phrase to search for.
fn Grammar.split_path_opening(self, text: Str) -> (Opening, Str)? {
  if paths.has_path_mark(text, @options.path_style) { return (:path, text) }
  if split_scheme(text) is some(("file", rest)) { (:file, rest) } else { none }
}

// Returns what's between a pair of quotes, if the text has nothing outside them.
pub fn inside_quotes(text: Str) -> Str? {
  quote = try text.get(0)
  if quote is not '"' | '\'' { return none }

  (inside, after) = text[1..].cut(quote)
  if after == "" { inside } else { none }
}

// Returns the explicit text that this stands for, if it begins with a declared prefix.
pub fn Grammar.expand(self, text: Str) -> Text? {
  claim if @has_declarations() and text.cut(':') is (name, some(rest)) {
    every prefix in @options.prefixes {
      if name.lower_ascii() == prefix.name.lower_ascii() {
        @split_opening(text) is none
          and result is some(expanded)
          and expanded
            == prefix.expands_to
              + if prefix.percent_encodes {
                rest.trim().bytes.url_coded()
              } else {
                rest.trim().bytes
              }
      }
    }
  }

  claim if @has_declarations() and result is some(expanded) { @stays_explicit(expanded.trim()) }

  (scheme, after_colon) = try split_scheme(text)
  prefix = try @prefixes.get(scheme)
  rest = after_colon.trim()
  prefix.expands_to + if prefix.percent_encodes { rest.percent_encode() } else { rest }
}

// Returns the name before the first colon in lower case, and the text after that colon.
fn split_scheme(text: Str) -> (Text, Str)? {
  (name, rest) = text.cut(':')
  if is_scheme(name) { (name.lower_ascii(), try rest) } else { none }
}

// The rest of this file defines the terms that the claims use, and is never compiled.

pub spec fn says_search(text: [u8]) -> Bool {
  text.size >= 7 and text[6] == ':' and every at in 0..6 { text[at].lower_ascii() == "search"[at] }
}

// One of the caller's shorthands made the project, along with its addresses.
pub spec fn Grammar.gives(self, project: Project) -> Bool {
  opaque
  any shorthand in @options.shorthands { shorthand.gives(project, @options.drops_sentence_marks) }
}

// Projects are enabled, and this is how a declared shorthand writes this one.
pub spec fn Grammar.is_spelling_of(self, text: [u8], project: Project) -> Bool {
  opaque
  @options.forms.has(:project) and any shorthand in @options.shorthands {
    text.starts_with(shorthand.name + ":")
      and shorthand.spells(text[shorthand.name.size + 1..], project, @options.drops_sentence_marks)
  }
}

// What follows a URL's "scheme:" has the project's own home as its host.
pub spec fn Grammar.is_package_url_of(self, project: Project, rest: Str) -> Bool {
  opaque
  hosts.host_in(rest, :lowered) is some(host) and @is_home_of(project, host)
}

// The caller declared this host as the home of the project's shorthand.
pub spec fn Grammar.is_home_of(self, project: Project, host: Host) -> Bool {
  any shorthand in @options.shorthands {
    shorthand.name == project.shorthand and shorthand.is_at(host)
  }
}

pub spec fn Grammar.names_shorthand(self, name: Str) -> Bool {
  @schemes.get(name.lower_ascii()) is some(:project(_))
}

// Whatever follows this, the text is explicit.
pub spec fn Grammar.stays_explicit(self, start: [u8]) -> Bool {
  opaque
  paths.has_whole_path_mark(start, @options.path_style)
    or (start.cut(':') is (name, some(_))
      and is_utf8(name)
      and is_scheme(name)
      and (built_in(name.lower_ascii()) is not none or @schemes.has(name.lower_ascii())))
}

// A URL with this scheme is a web address, a login or an endpoint.
pub spec fn Grammar.has_hosts(self, name: Str) -> Bool {
  is_scheme(name)
    and not (@options.path_style is :windows and name.size == 1)
    and (built_in(name.lower_ascii()) else @schemes.get(name.lower_ascii()))
      is some(:web(_) | :ssh | :tcp)
}
