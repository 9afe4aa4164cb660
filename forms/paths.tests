import ../tests/helpers { joined }

fn parts(path: LocalPath) -> Text { "{path.anchor} {path.names.join("|")} {path.text}" }

fn on_unix(text: Str) -> Text { parts(read(text, :unix)) }
fn on_windows(text: Str) -> Text { parts(read(text, :windows)) }

test on_unix {
  "./a//b/./c/" => "working_folder a|b|c ./a//b/./c/"
  "../a"        => "working_folder ..|a ../a"
  "."           => "working_folder  ."
  ".profile"    => "working_folder .profile ./.profile"
  "-rf"         => "working_folder -rf ./-rf"
  "//etc/hosts" => "root etc|hosts //etc/hosts"
  "~"           => "home  ~"
  "~/notes"     => "home notes ~/notes"
  "~ann/notes"  => "working_folder ~ann|notes ./~ann/notes"
  `C:\notes`    => `working_folder C:\notes ./C:\notes`
}

test on_windows {
  `.\a/b`        => `working_folder a|b .\a/b`
  `c:\notes`     => `drive_root('C') notes c:\notes`
  "C:/notes"     => "drive_root('C') notes C:/notes"
  "C:notes"      => `drive_folder('C') notes C:.\notes`
  `C:..\notes`   => `drive_folder('C') ..|notes C:..\notes`
  "C:"           => `drive_folder('C')  C:.\`
  `\notes`       => `root notes \notes`
  `\\box\docs\a` => `share box|docs|a \\box\docs\a`
  `\\.\pipe\a`   => `device pipe|a \\.\pipe\a`
  `\\?\C:\notes` => `device C:|notes \\?\C:\notes`
  `\??\C:\notes` => `device C:|notes \??\C:\notes`
  `~\notes`      => `home notes ~\notes`
}

// The model: Windows tells its kinds of path apart by their first few characters.
fn kind_to_windows(text: Str) -> Text {
  path = text.replace(`\`, "/") + "/"
  if ["//./", "//?/", "/??/"].any(start => path.starts_with(start)) { return "device" }
  if text.size > 1 and path.starts_with("//") { "share" } else { "root" }
}

test "a path that begins with a separator has the anchor that Windows gives it" {
  pieces = ["", `\`, "/", ".", "?", "a"]
  for rest in joined(pieces, 4) {
    text = `\` + rest
    expect "{read(text, :windows).anchor}" == kind_to_windows(text)
    expect read("/{rest}", :unix).anchor is :root
  }
}

fn url_path(rest: Str, style: PathStyle) -> Text {
  read_url(rest, style).text catch flaw { flaw.name }
}

test url_path {
  "///etc/my%20hosts", :unix => "/etc/my hosts"
  "/etc", :unix              => "/etc"
  "//LocalHost/etc", :unix   => "/etc"
  "//", :unix                => "/"
  "../lib", :unix            => "../lib"
  "lib", :unix               => "./lib"
  "100%", :unix              => "./100%"
  "///C:/a", :unix           => "/C:/a"
  "///C:/a", :windows        => "C:/a"
  "///c%3A/a", :windows      => "c:/a"
  "///C:", :windows          => "C:/"
  "//C:/a", :windows         => "C:/a"
  "//box/docs", :windows     => "//box/docs"
  "//box/docs", :unix        => "remote_file"
  "///a#top", :unix          => "query_on_path"
  "///a%23top", :unix        => "/a#top"
  "///a%00", :unix           => "control_character"
  "///a%ff", :unix           => "bad_escape"
}

test "on Windows, each way to write a share's URL gives the path that two slashes would begin" {
  pieces = ["", "/", `\`, ".", "..", "a", "C:", "%20", "%2F", "%3F", "localhost"]
  for tail in joined(pieces, 3) {
    path = tail.percent_decode_lenient().utf8_lossy()
    for slashes in ["//", "////", "/////"] {
      expect read_url("{slashes}box{tail}", :windows) == read("//box{path}", :windows)
    }

    var start = "//{path}"
    while start.get(2) is some('/' | '\\') { start = start[1..] }
    if start[2..].starts_with("C:") {
      start = if start.size == 4 { "C:/" } else { start[2..] }
    }

    expect read_url("/////{tail}", :windows) == read(start, :windows)

    // On Unix, five slashes mean nothing special.
    expect read_url("/////{tail}", :unix) == read("///{path}", :unix)
  }
}

// Lists each way to write this many separators, along with what it stands for.
fn separator_runs(count: Int) -> List<(Text, Text)> {
  var runs: List<(Text, Text)> = [("", "")]
  for _ in 0..count {
    var longer = List<(Text, Text)>()
    for (written, plain) in runs {
      for (way, separator) in [("/", "/"), (`\`, `\`), ("%2f", "/"), ("%5C", `\`)] {
        longer.push((written + way, plain + separator))
      }
    }

    runs = longer
  }

  runs
}

test "on Windows, the number of separators after file: says where the path starts" {
  set_time_limit(120s)
  (count, kept) = each((0, 0), (1, 1), (2, 2), (3, 1), (4, 2), (5, 2), (6, 2), (7, 2))
  for (written, plain) in separator_runs(count) {
    for names in [`box\a`, "b", `.\pipe\a`] {
      expect read_url(written + names, :windows) == read(plain[count - kept..] + names, :windows)
    }

    expect read_url(written + `C:\a`, :windows) == read(`C:\a`, :windows)
    expect read_url(written + "c%3A", :windows) == read("c:/", :windows)
  }
}

test "on Windows, the host localhost is the same as none" {
  for (written, _) in separator_runs(each(0..=4)) {
    for names in ["", `box\a`, `C:\a`] {
      expect read_url("//LocalHost/{written}{names}", :windows)
        == read_url("///{written}{names}", :windows)
    }
  }
}

fn machine(text: Str) -> Text { read(text, :windows).machine()?.join("|") else "any" }

test machine {
  `C:\notes`                                => ""
  `\box\docs`                               => ""
  `.\??\UNC\box`                            => ""
  `\.\??\UNC\box`                           => "any"
  `\\box\docs\..\..\a`                      => "box"
  `\\b\docs\..\a`                           => "b"
  `\\.box\docs\..\a`                        => ".box"
  `/\.box/docs`                             => ".box"
  `\\?\C:\notes`                            => "C:"
  `\\?\UNC\box\docs`                        => "UNC|box"
  `\??\UNC\box\docs`                        => "UNC|box"
  "//./unc/box/docs"                        => "unc|box"
  `\\.\pipe\a`                              => "pipe"
  `\\?\GLOBALROOT\Device\HarddiskVolume1\a` => "GLOBALROOT|Device|HarddiskVolume1"
  `\\?\GLOBALROOT\Device\Mup\box`           => "any"
  `\\?\UNC\;Redirector\box`                 => "any"
  `\\.\pipe\..\UNC\box`                     => "any"
}
