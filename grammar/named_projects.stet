// Finds the project that a web address or a login names, by the home that it's on.

part of grammar

// Returns the project that a web address or a login names.
pub fn Grammar.named_project(self, location: Location) -> NamedProject? {
  claim if result is some(named) { @may_name(location, named) }
  claim if result is some(named) { @is_spelling_of(named.spelling, named.project) }

  if @homes.is_empty() or not @options.forms.has(:project) { return none }

  match location {
    :web(address) if address.scheme is "http" | "https" => {
      shorthand = try @shorthand_at(address.host, address.port)
      project = try homes.project_of_page(shorthand, address.path)
      homes.spelled(shorthand, @with_page_slash(project))
    }
    :login(login) => {
      shorthand = try @shorthand_at(hosts.lowered(login.host), login.port)
      project = try homes.project_of_login(shorthand, try login.path)
      homes.spelled(shorthand, @with_page_slash(project))
    }
    else => none
  }
}

// Returns the shorthand whose home this lower-case host is. Another server may be behind a port.
fn Grammar.shorthand_at(self, host: Host, port: u16?) -> read Shorthand? {
  if port is none { @homes.get(host) } else { none }
}

// The rest of this file defines the terms that the claims use, and is never compiled.

// The address is on the project's own home, with no port, and projects are enabled.
pub spec fn Grammar.may_name(self, location: Location, named: NamedProject) -> Bool {
  opaque
  @options.forms.has(:project) and named.project.is_no_option() and match location {
    :web(address) => address.scheme is "http" | "https"
      and address.port is none
      and @is_home_of(named.project, address.host)
    :login(login) => login.port is none and @is_home_of(named.project, hosts.lowered(login.host))
    else => false
  }
}
