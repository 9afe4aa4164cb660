// Local paths. Nothing here looks at a disk, so either system's paths can be read on any machine.

import ./flaw { Flaw }

pub type PathStyle = unix | windows

// Where a path starts. A drive is an upper-case letter.
pub type Anchor =
  | working_folder      // ./notes or ../notes
  | home                // ~/notes
  | root                // /notes, which on Windows is on the current drive
  | drive_folder(Char)  // C:.\notes, in that drive's own working folder
  | drive_root(Char)    // C:\notes
  | share               // \\server\share\notes
  | device              // \\.\pipe\notes, \\?\C:\notes or \\?\UNC\server\share

pub data LocalPath {
  anchor: Anchor,
  // The names after the anchor, without the empty ones and ".". Each ".." stays, since a link can
  // make a/.. differ from the folder that holds a.
  names: List<Text>,
  // The whole path, ready to open, except that the caller has to replace the ~ of a home path.
  text: Text,
}

const unix_separators = ascii_set("/")
const windows_separators = ascii_set(`/\`)

pub fn PathStyle.separators(self) -> AsciiSet {
  match self {
    :unix => unix_separators
    :windows => windows_separators
  }
}

// Whether the text's beginning says that it's a path.
pub fn has_path_mark(text: Str, style: PathStyle) -> Bool {
  claim if text.starts_with("./") { result }
  claim if has_whole_path_mark(text, style) { result }
  claim if result and text.size > 0 and text[text.size - 1].is_letter() {
    has_whole_path_mark(text[..text.size - 1], style)
  }

  claim if text.starts_with("-") { not result }

  split_anchor(text, style) is not none
}

// The text begins with a path's mark that nothing after it can undo, as a letter after "." would.
pub spec fn has_whole_path_mark(text: [u8], style: PathStyle) -> Bool {
  has_drive = style is :windows and text.size >= 2 and text[0].is_letter() and text[1] == ':'
  at = if has_drive { 2 } else { 0 }
  separates(text, at, style)
    or (text.get(at) == '.' and separates(text, at + 1, style))
    or (text.get(at) == '.' and text.get(at + 1) == '.' and separates(text, at + 2, style))
    or (text.get(0) == '~' and separates(text, 1, style))
}

pub spec fn separates(text: [u8], at: Int, style: PathStyle) -> Bool {
  text.get(at) == '/' or (style is :windows and text.get(at) == '\\')
}

pub spec fn has_three_separators(text: [u8]) -> Bool {
  separates(text, 0, :windows) and separates(text, 1, :windows) and separates(text, 2, :windows)
}

// Reads a path. One with no path's mark is relative, and is given one.
pub fn read(text: Str, style: PathStyle) -> LocalPath fails Flaw {
  claim fails == text.has(0)
  claim if succeeds { result.text == with_path_mark(text, style) }
  claim if succeeds { not result.text.starts_with("-") }

  // A system call would stop at a NUL, and so open another file.
  if text.has(0) { fail :control_character }

  marked_path = with_path_mark(text, style)
  (anchor, rest) = split_anchor(marked_path, style) else never
  var names = List<Text>()
  for name in rest.split_in(style.separators()) {
    if name != "" and name != "." { names.push(name) }
  }

  LocalPath { anchor, names, text: marked_path }
}

// Reads what follows "file:". That's a URL's path, or a relative one as in npm's file:../lib.
pub fn read_url(rest: Str, style: PathStyle) -> LocalPath fails Flaw {
  // Windows would find no share in such a text.
  claim if succeeds and style is :windows { not has_three_separators(result.text) }
  claim if succeeds { not result.text.starts_with("-") }

  // These could be part of a name or the end of it, and a wrong guess would open another file.
  if rest.has('?') or rest.has('#') { fail :query_on_path }

  var url = rest.percent_decode_lenient().into_text() else fail :bad_escape

  // Only a // that's written out begins a host. If it's escaped, it's the start of the path.
  has_host = rest.starts_with("//")
  if has_host { url = without_localhost(url) }

  match style {
    :windows => read_windows_url(url)
    :unix if not has_host => read(url, :unix)
    :unix if url.starts_with("///") => read(url.trim_prefix("//"), :unix)
    :unix => fail :remote_file  // Unix has no path to another machine.
  }
}

// Writes //localhost/notes as ///notes. With no path, //localhost and // are the root.
fn without_localhost(take url: Text) -> Text {
  (host, path) = url.trim_prefix("//").cut('/')
  if host.equals_no_case_ascii("localhost") or url == "//" { "///" + (path else "") } else { url }
}

// On Windows, the separators straight after "file:" say where the path starts.
fn read_windows_url(url: Str) -> LocalPath fails Flaw {
  count = url.bytes.skip(0, windows_separators)
  names = url[count..]
  if drive_of(names, :windows) is not none {
    // In a URL, a drive alone is its root and not its working folder.
    return read(if names.size == 2 { names + "/" } else { names }, :windows)
  }

  kept = match count {
    0..=2 => count  // A relative path, the root, or a share whose server is the URL's host.
    3 => 1          // The root, after an empty host.
    else => 2       // A share or a device, after an empty host. Firefox and Word write five.
  }

  read(url[count - kept..], :windows)
}

// Returns the same path, written so that its beginning says that it's one.
pub fn with_path_mark(text: Str, style: PathStyle) -> Text {
  claim has_path_mark(result, style)

  if has_path_mark(text, style) { return text }
  if drive_of(text, style) is not none { return text[..2] + `.\` + text[2..] }
  "./" + text
}

// Returns the drive that a Windows path such as C:notes begins with.
pub fn drive_of(text: Str, style: PathStyle) -> Char? {
  if style is :windows and text.size >= 2 and text[0].is_letter() and text[1] == ':' {
    Char(text[0].upper_ascii())
  } else {
    none
  }
}

// Returns the first names of a Windows path, which choose the machine that it's on. That's the
// server of a share, and nothing for a path on this machine. Returns none if it could be any.
pub fn LocalPath.machine(self) -> [Text]? {
  // Once it's tidied, a path such as \.\??\UNC\server is a device's.
  if @anchor is :root | :share | :device and @names.first() is some("?" | "??") { return none }

  machine = match @anchor {
    :share => @names.first_items(1)
    :device => try device_names(@names)
    :working_folder | :home | :root | :drive_folder(_) | :drive_root(_) => @names[..0]
  }

  // In \\;LanmanRedirector\server, the server's name comes later.
  if machine.any(name => name.starts_with(";")) { none } else { machine }
}

// Returns the names that choose a device, along with its server if it has one.
fn device_names(names: [Text]) -> [Text]? {
  // A .. can undo the device, as in \\.\pipe\..\UNC\server.
  if names.has("..") { return none }

  match names.first_items(3).map(name => name.lower_ascii()) {
    ["unc", ..] => names.first_items(2)
    // Shadow copies are reached this way.
    ["globalroot", "device", disk] if disk.starts_with("harddisk") => names.first_items(3)
    // These lead to every device, by more names than can be listed.
    ["globalroot" | "global", ..] => none
    else => names.first_items(1)
  }
}

// Returns where a marked path starts, and the text that holds its names.
fn split_anchor(text: Str, style: PathStyle) -> (Anchor, Str)? {
  if drive_of(text, style) is some(drive) {
    rest = text[2..]
    if is_separator(rest, 0, style) { return (:drive_root(drive), rest) }
    return if starts_with_dots(rest, style) { (:drive_folder(drive), rest) } else { none }
  }

  if is_separator(text, 0, style) {
    if style is :unix { return (:root, text) }
    if has_device_mark(text) { return (:device, text[3..]) }
    return (if is_separator(text, 1, style) { :share } else { :root }, text)
  }

  if starts_with_name(text, "~", style) { return (:home, text[1..]) }
  if starts_with_dots(text, style) { (:working_folder, text) } else { none }
}

// Whether a Windows path that begins with a separator begins with \\.\, \\?\ or \??\.
fn has_device_mark(text: Str) -> Bool {
  has_start = (is_separator(text, 1, :windows) and text.get(2) is some('.' | '?'))
    or (text.get(1) == '?' and text.get(2) == '?')
  has_start and (text.size == 3 or is_separator(text, 3, :windows))
}

fn starts_with_dots(text: Str, style: PathStyle) -> Bool {
  starts_with_name(text, ".", style) or starts_with_name(text, "..", style)
}

fn starts_with_name(text: Str, name: Str, style: PathStyle) -> Bool {
  text.starts_with(name) and (text.size == name.size or is_separator(text, name.size, style))
}

fn is_separator(text: Str, at: Int, style: PathStyle) -> Bool {
  text.get(at) is some(byte) and style.separators().has(byte)
}
