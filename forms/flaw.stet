// What can be wrong with text that says which form it is.

pub table Flaw      | message: Str {
  control_character | "it has a control character"
  bad_escape        | "its percent escapes don't spell UTF-8 text"
  remote_file       | "it names a file on another machine"
  query_on_path     | "a ? or # in its path has to be written as %3F or %23"
}
