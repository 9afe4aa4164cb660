// Project shorthands, such as team/repo#main.

import ./flaw { Flaw }
import ./hosts { Host }
import ../proofs/spellings

pub table RevisionMark | byte: Ascii {
  hash                 | '#'
  at                   | '@'
  colon                | ':'
}

// One way to write a project: the lead, then names with slashes between them, and then perhaps the
// revision after its `revision_mark`. The defaults describe team/repo#main. With a home, the names
// may end in .git, and be followed by // and a folder.
pub data Shorthand {
  name: Text,       // This is its scheme, as in gh:team/repo.
  lead: Text = "",  // For @scope/package, this is "@".
  min_names: Int = 2,
  max_names: Int = 2,
  revision_mark: RevisionMark = :hash,
  needs_scheme: Bool = false,  // If true, text without the scheme is never read this way.
  home: Text? = none,          // The one host that its projects are on, such as "github.com".
}

pub data Project {
  shorthand: Text,  // The name of the Shorthand that read it.
  owner: Text?,     // All but the last name, such as "group/subgroup".
  name: Text,
  revision: Text?,
  folder: Text? = none,  // Such as "docs/api". Only a project with a home can have one.
  addresses: ProjectAddresses? = none,  // This is none if the shorthand has no home.
}

// Where a project is on its home.
pub data ProjectAddresses {
  https: Text,  // https://github.com/team/repo.git
  ssh: Text,    // ssh://git@github.com/team/repo.git
  page: Text,   // https://github.com/team/repo, and then any revision and folder
}

pub spec fn Project.is_no_option(self) -> Bool {
  not @name.starts_with("-")
    and (if @owner is some(owner) { not owner.starts_with("-") })
    and (if @revision is some(revision) { not revision.starts_with("-") })
    and (if @folder is some(folder) { not folder.starts_with("-") })
}

// This host, which is in lower case, is the shorthand's home.
pub spec fn Shorthand.is_at(self, host: Host) -> Bool {
  @home is some(home) and hosts.read(hosts.lower(home)) == host
}

const name_bytes =
  ascii_set_where(byte => byte.is_letter() or byte.is_digit() or byte is '.' | '_' | '-')

// Reads what follows the shorthand's scheme. `drops_marks` is the option `drops_sentence_marks`.
// All that it does here is put a slash after a page that can't do without its last dot.
pub fn Shorthand.read(self, rest: Str, drops_marks: Bool = false) -> Project fails Flaw {
  claim if succeeds { result.is_no_option() and @gives(result, drops_marks) }
  claim every project: Project {
    if @spells(rest, project, drops_marks) { succeeds and result == project }
  }

  prove every project: Project {
    if is_written_as(self, project, rest) { spellings.splits_into(self, rest, project) }
  } by {
    spellings.spelling_splits(self, rest, project)
  }

  after_lead = rest.strip_prefix(@lead) else fail :bad_project
  (path, revision) = after_lead.cut(@revision_mark.byte)
  (full_name, folder) = if @home is none { (path, none) } else { path.cut_text("//") }
  project = @project(full_name, folder, revision)
  if drops_marks { with_slash_after_dot(project) } else { project }
}

// Checks a project's parts, however they were written. Every project is made here.
internal fn Shorthand.project(self, full_name: Str, folder: Str?, revision: Str?) -> Project
    fails Flaw {
  claim if succeeds { result.is_no_option() and result.shorthand == @name }
  claim if succeeds { makes(self, result) }
  claim every project: Project {
    if has_valid_parts(self, project)
        and full_name == project.full_name()
        and folder == project.folder
        and revision == project.revision {
      succeeds and result == Project { ..project, addresses: result.addresses }
    }
  }

  has_home = @home is not none
  bare_name = if has_home { full_name.trim_suffix(".git") } else { full_name }
  names = bare_name.split('/').list()
  if not (@min_names <= names.size <= @max_names and names.all(is_name)) { fail :bad_project }

  // The page of a project named repo.git would be read back as that of repo.
  if has_home and bare_name.ends_with(".git") { fail :bad_project }
  if folder is some(text) and not text.split('/').all(is_name) { fail :bad_folder }
  if revision is some(text) and not is_revision(text) { fail :bad_revision }

  (first, last) = bare_name.cut_last('/')
  Project {
    shorthand: @name,
    owner: if last is none { none } else { first },
    name: last else first,
    revision,
    folder,
    addresses: @home.map(home => @addresses(hosts.lower(home), bare_name, folder, revision)),
  }
}

fn Shorthand.addresses(
  self,
  host: Str,
  full_name: Str,
  folder: Str?,
  revision: Str?,
) -> ProjectAddresses {
  claim @are_addresses(result, host, full_name, folder, revision, has_page_slash: false)

  var page = "https://{host}/{full_name}"
  if revision is not none or folder is not none {
    // If the number of names can vary, "tree" could be one of them, but "-" never is.
    page.add(if @has_fixed_count() { "/tree/" } else { "/-/tree/" })
    page.add((revision else "HEAD").percent_encode())
    if folder is some(path) { page.add("/{path}") }
  }

  ProjectAddresses {
    https: "https://{host}/{full_name}.git",
    ssh: "ssh://git@{host}/{full_name}.git",
    page,
  }
}

// Puts a slash after the project's page if that needs its last dot. A link that's typed back
// would otherwise lose the dot as a sentence mark.
pub fn with_slash_after_dot(take project: Project) -> Project {
  claim result == Project { ..old project, addresses: result.addresses }
  claim every shorthand: Shorthand {
    if makes(shorthand, old project) { shorthand.gives(result, drops_marks: true) }
  }

  if needs_last_dot(project) and edit project.addresses is some(addresses) {
    addresses.page.add("/")
  }

  project
}

// Whether a page would name another project, or none, without the dots at its end. It can't end in
// any other sentence mark.
fn needs_last_dot(project: Project) -> Bool {
  if project.folder is not none { return false }

  revision = project.revision else return project.name.ends_with(".")
  not is_revision(revision.trim_end_chars("."))
}

internal fn Shorthand.has_fixed_count(self) -> Bool { @min_names == @max_names }

// Callers put these names in URLs, paths and commands, so none can be "..", or look like an option.
fn is_name(text: Str) -> Bool {
  claim result == is_valid_name(text)

  text is not "" | "." | ".."
    and not text.starts_with("-")
    and text.bytes.all(byte => name_bytes.has(byte))
}

// This takes branches, tags, hashes and version ranges, without knowing any system's own rules.
fn is_revision(text: Str) -> Bool {
  claim if result { text.size > 0 and not text[text.size - 1].is_space() }

  proof spellings.last_space_is_a_character(text)
  text != ""
    and not text.starts_with("-")
    and not text.chars.any(character => character.is_space() or character.is_unsafe_to_print())
    and not has_parent_piece(text)
}

const url_separators = ascii_set(`/\`)

// In a URL, this could lead to another project. Browsers read \ as / there, and %2e as a dot.
fn has_parent_piece(revision: Str) -> Bool {
  revision.split_in(url_separators).any(piece => piece.percent_decode_lenient() == "..")
}

// The rest of this file defines the terms that the claims use, and is never compiled.

pub spec fn Project.full_name(self) -> [u8] {
  if @owner is some(owner) { owner.bytes + "/" + @name } else { @name }
}

// This text, after the scheme of a shorthand that has a home, is how the project is written.
pub spec fn Shorthand.spells(self, rest: [u8], project: Project, drops_marks: Bool) -> Bool {
  opaque
  @gives(project, drops_marks) and is_written_as(self, project, rest)
}

// The same, whatever the project's addresses are.
pub spec fn is_written_as(shorthand: Shorthand, project: Project, rest: [u8]) -> Bool {
  revision = delimited([shorthand.revision_mark.byte], project.revision)
  shorthand.home is not none
    and has_valid_parts(shorthand, project)
    and rest == shorthand.lead.bytes + project.path() + revision
}

pub spec fn Project.path(self) -> [u8] { @full_name() + delimited("//", @folder) }

pub spec fn delimited(delimiter: [u8], part: Str?) -> [u8] {
  if part is some(text) { delimiter + text } else { [] }
}

// The project's parts are valid for this shorthand, and its addresses are made of them. Callers can
// name this and `spells` in their own claims, so both take `drops_marks` as `read` does.
pub spec fn Shorthand.gives(self, project: Project, drops_marks: Bool) -> Bool {
  opaque
  has_valid_parts(self, project)
    and if @home is some(home) {
      hosts.lower(home) returns _
        and project.addresses is some(addresses)
        and @are_addresses(
          addresses,
          hosts.lower(home),
          project.full_name(),
          project.folder,
          project.revision,
          has_page_slash: drops_marks and ends_in_needed_dot(project),
        )
    } else {
      project.addresses is none
    }
}

// The shorthand gives the project, with no slash after its page.
pub spec fn makes(shorthand: Shorthand, project: Project) -> Bool {
  shorthand.gives(project, drops_marks: false)
}

pub spec fn has_valid_parts(shorthand: Shorthand, project: Project) -> Bool {
  opaque
  project.shorthand == shorthand.name
    and not project.name.has('/')
    and are_names(project.full_name())
    and shorthand.min_names <= project.full_name().parts('/').size <= shorthand.max_names
    and (if project.folder is some(folder) { are_names(folder) })
    and (if project.revision is some(revision) { is_revision(revision) })
    and (shorthand.home is none or not project.full_name().ends_with(".git"))
}

spec fn ends_in_needed_dot(project: Project) -> Bool {
  project.folder is none
    and if project.revision is some(text) {
      not is_revision(text.trim_end_chars("."))
    } else {
      project.full_name().ends_with(".")
    }
}

spec fn Shorthand.are_addresses(
  self,
  addresses: ProjectAddresses,
  host: [u8],
  full_name: [u8],
  folder: Str?,
  revision: Str?,
  has_page_slash: Bool,
) -> Bool {
  tree = if @min_names == @max_names { "/tree/" } else { "/-/tree/" }
  view: [u8] = match (revision, folder) {
    (none, none) => []
    (some(text), none) => tree + text.bytes.url_coded()
    (none, some(path)) => tree + "HEAD/" + path
    (some(text), some(path)) => tree + text.bytes.url_coded() + "/" + path
  }

  addresses.https == "https://" + host + "/" + full_name + ".git"
    and addresses.ssh == "ssh://git@" + host + "/" + full_name + ".git"
    and addresses.page
      == "https://" + host + "/" + full_name + view + if has_page_slash { "/" } else { "" }
}

pub spec fn are_names(path: [u8]) -> Bool {
  every piece in path.parts('/') { is_valid_name(piece) }
}

pub spec fn is_valid_name(text: [u8]) -> Bool {
  text.size > 0 and text != "." and text != ".." and text[0] != '-' and every byte in text {
    byte.is_letter() or byte.is_digit() or byte is '.' | '_' | '-'
  }
}
