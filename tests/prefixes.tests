import locator { Classifier, Form, Location, Options, Prefix }
import ./helpers { declare, dialog, joined, winner }

const prefixes: List<Prefix> = [
  Prefix { name: "wiki", expands_to: "https://a.test/wiki/" },
  Prefix { name: "find", expands_to: "https://a.test/?q=", percent_encodes: true },
  Prefix { name: "work", expands_to: "ssh://me@box/~/" },
  Prefix { name: "data", expands_to: "/srv/data/" },
  Prefix { name: "db", expands_to: "tcp://db.test:" },
  Prefix { name: "ours", expands_to: "project:team/" },
  Prefix { name: "q", expands_to: "search:" },
]

fn expanded(typed: Str) -> Text {
  dialog(Classifier.new(Options { forms: copy Form.all, prefixes }), typed)
}

test expanded {
  "WIKI: Otter"      => "https://a.test/wiki/Otter"
  "wiki://evil.test" => "https://a.test/wiki///evil.test"
  "find:c++ & rust"  => "https://a.test/?q=c%2B%2B%20%26%20rust"
  "work:docs"        => "ssh://me@box/~/docs"
  "data:8080"        => "/srv/data/8080"
  "db:5432"          => "tcp://db.test:5432"
  "ours:repo#main"   => "project:team/repo#main"
  "q:notes"          => "search:notes"
  "ours:a b"         => "refused: that isn't a valid project shorthand: its project name doesn't fit the shorthand"
  "./wiki:Otter"     => "./wiki:Otter"
}

test "typed text can climb out of a prefix's folder, but stays on its host" {
  expect winner(
    Classifier.new(Options { forms: copy Form.all, prefixes }),
    "wiki:../admin",
  ).location is :web(address)
    and address.host == :name("a.test")
    and address.path == "/wiki/../admin"
}

test "a prefix doesn't enable its form" {
  expect dialog(Classifier.new(Options { forms: [:search], prefixes }), "wiki:Otter")
    == "refused: a web address isn't accepted here"
}

fn declared(name: Str, expands_to: Str) -> Text {
  declare(Options { forms: [], prefixes: prefixes + [Prefix { name, expands_to }] })
}

test declared {
  "go", "https://"       => "accepted"
  "go", "./"             => "accepted"
  "Wiki", "./"           => "the scheme Wiki: already has a meaning"
  "project", "./"        => "the scheme project: already has a meaning"
  "go", "a.test/"        => "the prefix go has to expand to a known scheme or a marked path"
  "go", "."              => "the prefix go has to expand to a known scheme or a marked path"
  "go", "s3://a/"        => "the prefix go has to expand to a known scheme or a marked path"
  "go", "wiki:"          => "the prefix go has to expand to a known scheme or a marked path"
  "go", "https://a.test" => "the prefix go lets typed text change its host"
  "go", "ssh://box:"     => "the prefix go lets typed text change its host"
  "go", "tcp://db"       => "the prefix go lets typed text change its host"
  "go", "file://box"     => "the prefix go lets typed text change its host"
}

fn on_windows(expands_to: Str, rest: Str) -> Text {
  own: List<Prefix> = [Prefix { name: "Go", expands_to }]
  options = Options { forms: [:path], path_style: :windows, prefixes: own }
  classifier = Classifier.new(options) catch problem { return "{problem}" }
  dialog(classifier, "gO:{rest}")
}

test "on Windows, a prefix can't end in a server's name, however that's written" {
  expands_to = each(
    `\\server`,
    "//server",
    `/\server`,
    `\\x`,
    `\\?\UNC\server`,
    `\\.\unc\server`,
    `\??\UNC\server`,
    `\\.\UNC\server\share\..\`,
    `\\?\GLOBALROOT\Device\Mup\server`,
    `\\?\Global\UNC\server`,
    `\\;LanmanRedirector\server`,
    "file://server",
    "file:////server",
    "file://///server",
    `file:\\server`,
    "file:%5C%5Cserver",
    `file:///\\server`,
  )

  expect on_windows(expands_to, `.evil.test\share`)
    == "the prefix Go lets typed text change its host"
}

test "on Windows, typed text can't lead from a prefix to another machine" {
  (expands_to, rest) = each(
    (`\`, `\evil.test\share`),
    (`\`, `??\UNC\evil.test\share`),
    ("/", "/evil.test/share"),
    ("file:/", "/evil.test/share"),
    ("file:///", "%2Fevil.test/share"),
    ("file:///", "//evil.test/share"),
    ("file:///", `\\evil.test\share`),
    (`file:\\\`, `\evil.test\share`),
    ("file://localhost/", "/evil.test/share"),
    ("file:///%2", "Fevil.test/share"),
    ("file:////server%C3", "%BC.evil.test/share"),
    (`\\.\pipe\`, `..\UNC\evil.test\share`),
    (`\\.\UNC\server\share\`, `..\..\evil.test\share`),
  )

  expect on_windows(expands_to, rest)
    == "refused: that isn't a valid local path: it names a file on another machine"
}

// These stay on the prefix's machine, or else it names none.
test on_windows {
  `\\server\`, `share\a`     => `\\server\share\a`
  `\\server\share`, `2\..\a` => `\\server\share2\..\a`
  `\\?\UNC\server\`, "share" => `\\?\UNC\server\share`
  `\\?\C:\`, "notes"         => `\\?\C:\notes`
  `\\.\pipe\`, "notes"       => `\\.\pipe\notes`
  "file://server/", "share"  => "file://server/share"
  `\`, "notes"               => `\notes`
  "file:///", "C:/notes"     => "file:///C:/notes"
  `C:\`, `\evil.test\share`  => `C:\\evil.test\share`
  `\\`, `box\share`          => `\\box\share`
  `\\?\UNC\`, `box\share`    => `\\?\UNC\box\share`
  "file://", "box/share"     => "file://box/share"
  "FILE:", "//box/share"     => "FILE://box/share"
}

test "on Windows, a prefix can be in a shadow copy, and text can't leave that" {
  shadow = `\\?\GLOBALROOT\Device\HarddiskVolumeShadowCopy1\`
  expect on_windows(shadow, "notes") == shadow + "notes"
  expect on_windows(shadow, `..\Mup\evil.test\share`).starts_with("refused: ")
}

test "on Unix, two slashes name no server" {
  own: List<Prefix> = [
    Prefix { name: "go", expands_to: "//srv" },
    Prefix { name: "top", expands_to: "/" },
  ]
  classifier = Classifier.new(Options { forms: [:path], prefixes: own })
  expect dialog(classifier, "go:2/a") == "//srv2/a"
  expect dialog(classifier, "top:/srv/a") == "//srv/a"
}

// The model: where a program would connect to, found from a path's text alone.
fn host_reached(location: Location) -> Text {
  match location {
    :web(address) => "{address.host}"
    :login(login) => "{login.host}"
    :endpoint(endpoint) => "{endpoint.host}"
    :path(path) => server_reached(path.text.replace(`\`, "/").lower_ascii())
    :project(_) | :search(_) => ""
  }
}

fn server_reached(path: Str) -> Text {
  is_device = ["//?/", "//./", "/??/"].any(start => path.starts_with(start))
  var names = List<Text>()
  for name in path.split('/') {
    if name == ".." and is_device {
      names.pop()
    } else if name is not "" | "." | "?" | "??" {
      names.push(name)
    }
  }

  if is_device {
    return if names.first() == "unc" { names.get(1) else "" } else { "" }
  }

  if path.starts_with("//") { names.first() else "" } else { "" }
}

// If typed text can change a prefix's last name, then that has to be a name on a disk or in a
// share.
test "a prefix that ends inside a name is accepted only where that can't be a server's" {
  pieces = [
    "",
    `GLOBALROOT\`,
    `global\`,
    `??\`,
    `Device\`,
    `Mup\`,
    `UNC\`,
    `;Redirector\`,
    `..\`,
    `C:\`,
    `HarddiskVolume1\`,
  ]
  lead = each(`\\?\`, `\\.\`, `\??\`, `\\`)
  var accepted = 0
  for folders in joined(pieces, 3) {
    start = "{lead}{folders}".lower_ascii()
    if on_windows(start + "box", ".evil") != start + "box.evil" { continue }

    expect is_on_disk_or_share(start[lead.size..], is_device: lead != `\\`)
    accepted += 1
  }

  expect accepted > 0
}

fn is_on_disk_or_share(folder: Str, is_device: Bool) -> Bool {
  if not is_device { return folder != "" and not folder.starts_with(";") }
  if folder.strip_prefix(`unc\`) is some(share) { return is_on_disk_or_share(share, false) }

  // Any other first name is that of one device, and not of a folder of them.
  folder.starts_with(`globalroot\device\harddisk`)
    or folder.cut('\\').0 is not "" | "globalroot" | "global" | "??" | ".."
}

test "whatever follows a prefix that names a host, or a local path, stays there" {
  set_time_limit(120s)
  (start, host) = each(
    ("https://box", "box"),
    ("https://me@box:80", "box"),
    ("ssh://box", "box"),
    ("tcp://box", "box"),
    ("file://box", "box"),
    ("file:////box", "box"),
    ("file://///box", "box"),
    ("file:%5C%5Cbox", "box"),
    (`file:///\\box`, "box"),
    (`\\box`, "box"),
    (`\\?\UNC\box`, "box"),
    (`\\.\UNC\box`, "box"),
    (`\\.\C:`, ""),
    ("file://localhost", ""),
    (`file:\\\C:`, ""),
    ("C:/", ""),
  )

  pieces = [
    "",
    "/",
    `\`,
    ":",
    "@",
    "?",
    "#",
    "80",
    ".evil",
    "/evil/",
    `..\`,
    `UNC\evil\`,
    "%2",
    "F",
    " ",
  ]
  var readings = 0
  for ending in ["", "/", `\`, ":", "?", "#", "/a", "/%2", "/a/../"] {
    own: List<Prefix> = [Prefix { name: "go", expands_to: start + ending }]
    options = Options { forms: copy Form.all, path_style: :windows, prefixes: own }
    classifier = Classifier.new(options) catch _ { continue }

    for rest in joined(pieces, 2) {
      for reading in classifier.readings("go:{rest}") {
        expect host_reached(reading.location) == host
        readings += 1
      }
    }
  }

  expect readings > 0
}
