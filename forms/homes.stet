// Finds the project that an address names, once its host is known to be a shorthand's home.

import ./projects { Project, Shorthand }

// The project that a web address or a login names.
pub data NamedProject {
  project: Project,
  spelling: Text,  // This is read as that project, with nothing to ask.
}

// Reads a web address's path, such as /team/repo or /team/repo/tree/main/docs.
pub fn project_of_page(shorthand: Shorthand, path: Str) -> Project? {
  claim if result is some(project) {
    projects.makes(shorthand, project) and project.is_no_option()
  }

  (full_name, after_names) = cut_after_names(shorthand, without_end_slashes(path))
  page = after_names else return project_of(shorthand, full_name, none, none)

  (escaped, folder) = (try page.trim_prefix("-/").strip_prefix("tree/")).cut('/')
  revision = try escaped.percent_decode_lenient().into_text()
  project_of(shorthand, full_name, folder, revision)
}

// Reads a login's path, which has only the names.
pub fn project_of_login(shorthand: Shorthand, path: Str) -> Project? {
  project_of(shorthand, without_end_slashes(path), none, none)
}

// Splits at the slash that follows the names. If their number can vary, only a - ends them.
fn cut_after_names(shorthand: Shorthand, path: Str) -> (Str, Str?) {
  var slashes = 0
  for at, byte in path.bytes {
    if byte != '/' { continue }

    slashes += 1
    is_last = if shorthand.has_fixed_count() {
      slashes == shorthand.max_names
    } else {
      path[at..].starts_with("/-/")
    }

    if is_last { return (path[..at], path[at + 1..]) }
  }

  (path, none)
}

internal fn without_end_slashes(path: Str) -> Str { path.trim_prefix("/").trim_suffix("/") }

// An address that names no project is still a valid address.
fn project_of(shorthand: Shorthand, full_name: Str, folder: Str?, revision: Str?) -> Project? {
  shorthand.project(full_name, folder, revision) catch _ { none }
}

// Writes a project as the shorthand that made it would read it.
pub fn spelled(shorthand: Shorthand, take project: Project) -> NamedProject {
  proved require shorthand.home is not none

  claim result.project == old project
  claim result.spelling.starts_with(shorthand.name + ":")
  claim if projects.has_valid_parts(shorthand, result.project) {
    projects.is_written_as(
      shorthand,
      result.project,
      result.spelling.bytes[shorthand.name.size + 1..],
    )
  }

  var spelling = "{shorthand.name}:{shorthand.lead}"
  if project.owner is some(owner) { spelling.add("{owner}/") }
  spelling.add(project.name)
  if project.folder is some(folder) { spelling.add("//{folder}") }
  if project.revision is some(revision) {
    spelling.push(shorthand.revision_mark.byte)
    spelling.add(revision)
  }

  NamedProject { project, spelling }
}
