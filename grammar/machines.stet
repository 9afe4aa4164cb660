// Keeps a prefix of Windows paths on the machine that it names.

part of grammar

type PrefixMachine =
  | fixed(List<Text>)
  | unnamed     // Like a bare scheme, a prefix such as \\ or file: leaves the user to choose.
  | changeable  // The prefix ends inside the machine's name, or doesn't show which one it is.

// Returns the machine that a prefix's Windows paths are on.
fn Grammar.machine_of(self, prefix: Prefix) -> PrefixMachine {
  if @options.path_style is :unix or prefix.expands_to.equals_no_case_ascii("file:") {
    return :unnamed
  }

  machine = @machine_in(prefix.expands_to + "x") else return :changeable
  if machine == @machine_in(prefix.expands_to + "y") { return :fixed(machine) }

  // The added letter is part of the machine's name, so it has to be all of it.
  if machine.last() == "x" { :unnamed } else { :changeable }
}

// Text that isn't a valid path counts as local, so that nothing typed after it can reach a server.
fn Grammar.machine_in(self, text: Str) -> List<Text>? {
  match @split_opening(text) {
    some((:path, rest)) => paths.read(rest, :windows).machine() catch _ { return [] }
    some((:file, rest)) => paths.read_url(rest, :windows).machine() catch _ { return [] }
    else => []
  }
}

// Whether text with a prefix has led to a path on some other machine than the prefix's. That can't
// be ruled out when it's declared, since even \ becomes a share if \server is typed after it.
pub fn Grammar.leaves_machine(self, text: Str, location: Location) -> Bool {
  :path(path) = location else return false
  (scheme, _) = split_scheme(text) else return false
  @machines.get(scheme) is some(machine) and path.machine() != machine
}
