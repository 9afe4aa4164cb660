// What can be wrong with text that says which form it is.

pub table Flaw      | message: Str {
  control_character | "it has a control character"
  bad_escape        | "its percent escapes don't spell UTF-8 text"
  remote_file       | "it names a file on another machine"
  query_on_path     | "a ? or # in its path has to be written as %3F or %23"
  missing_slashes   | "its scheme has to be followed by ://"
  bad_host          | "its host isn't a name or an IP address"
  bad_port          | "its port isn't a number from 0 to 65535"
  missing_port      | "it has no port"
  bad_user          | "its user name isn't valid"
  extra_parts       | "it has more than a host and a port"
  bad_project       | "its project name doesn't fit the shorthand"
  bad_revision      | "its revision isn't valid"
  bad_folder        | "its folder isn't valid"
  extra_marks       | "it has a ?, an = or both # and @ after its host"
  empty_search      | "it has nothing to search for"
  not_a_home        | "its host isn't one whose projects are known here"
  has_port          | "it can't have a port"
}
