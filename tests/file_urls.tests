// file: URLs, as browsers, Word and Outlook write them.

import locator { Classifier, Form, Options, PathStyle, Prefix }
import ./helpers { classifier_for, winner }

// Lists the path's anchor, names and text.
fn path_parts(typed: Str, path_style: PathStyle) -> Text {
  prefixes: List<Prefix> = [Prefix { name: "docs", expands_to: `file:///\\server\share\` }]
  classifier = Classifier.new(Options { forms: copy Form.all, path_style, prefixes })
  :path(path) = winner(classifier, typed).location else return "not a path"
  "{path.anchor} {path.names.join("|")} {path.text}"
}

test "on Windows, a share's link from Word is that share" {
  typed = each(
    `file:///\\server\share\a.docx`,
    `file://\\server\share\a.docx`,
    "file:///%5C%5Cserver%5Cshare%5Ca.docx",
    `"file:///\\server\share\a.docx"`,
    "docs:a.docx",
  )

  expect path_parts(typed, :windows) == `share server|share|a.docx \\server\share\a.docx`
}

test path_parts {
  "file://////server/share/a", :windows   => "share server|share|a //server/share/a"
  `file://localhost/\\server\s`, :windows => `share server|s \\server\s`
  `file:\\\C:\Users\a`, :windows          => `drive_root('C') Users|a C:\Users\a`
  "file:////C:/a", :windows               => "drive_root('C') a C:/a"
  `file:\\\notes`, :windows               => `root notes \notes`
  `file:\\server\share`, :windows         => `share server|share \\server\share`
  "file://localhost//C:/a", :windows      => "drive_root('C') a C:/a"
  "file://localhost/c%24/a", :windows     => "root c$|a /c$/a"
  "file:///C|/a", :windows                => "root C||a /C|/a"
  "file:%2F%2Flocalhost/a", :windows      => "share localhost|a //localhost/a"
  "file://", :windows                     => "root  /"
  "file://localhost", :windows            => "root  /"
  "file:%2F%2Fbox/a", :unix               => "root box|a //box/a"
  "file:///a%2F..%2Fb", :unix             => "root a|..|b /a/../b"
  "file:notes%20", :unix                  => "working_folder notes  ./notes "
  `file:///\\server\a`, :unix             => `root \\server\a /\\server\a`
}

test "on Unix, a URL with another host is refused" {
  expect classifier_for().classify("file://box/a")
    == :done(:refused(:malformed(:path, :remote_file)))
}
