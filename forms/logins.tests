import shlex

fn parts(rest: Str) -> Text {
  login = read(rest) catch flaw { return flaw.name }
  "{login.user else "-"} {login.host} {login.port.map(port => "{port}") else "-"} {login.path else "-"}"
}

test parts {
  "//Box"                        => "- Box - -"
  "//me@box:2222/etc/my%20hosts" => "me box 2222 /etc/my hosts"
  "//ann@corp@[::1]/"            => "ann@corp ::1 - /"
  "//CORP%5Cann@box"             => `CORP\ann box - -`
  "//Àda@box"                    => "Àda box - -"
  "//a%C2%80@box"                => "bad_user"
  "//ro\u{34f}ot@box"            => "bad_user"
  "//a%ff@box"                   => "bad_user"
  "//box/~/docs"                 => "- box - docs"
  "//box/~bob/docs"              => "- box - ~bob/docs"
  "//box/%7Ebob"                 => "- box - /~bob"
  "//box/~/"                     => "- box - ~/"
  "//box/~//etc"                 => "- box - ~//etc"
  "//box/~/~bob"                 => "- box - ~/~bob"
  "//box/~/-rf"                  => "- box - ~/-rf"
  "//-oProxyCommand=x/a"         => "bad_host"
  "//%2Dv@box"                   => "bad_user"
  "//me:secret@box"              => "bad_user"
  "//$(reboot)@box"              => "bad_user"
  "//ann%5C@box"                 => "bad_user"
  "//@box"                       => "bad_user"
  "//box/a%0Ab"                  => "control_character"
  "//box/a%ff"                   => "bad_escape"
  "//box/a#main"                 => "query_on_path"
}

test "whatever user is accepted, it's one word in a shell's line" {
  shape = each("*", "*a", "a*", "a*a", "a**")
  for code in 0..=0xff {
    user = shape.replace("*", "{Char(u8(code))}")
    login = read("//{user.percent_encode()}@box") catch _ { continue }
    expect shlex.split("connect {login.user else ""} box", skip_comments: true)
      is some(["connect", _, "box"])
  }
}

fn path_through_url(path: Str) -> Text? { read(url_of("me", "box", path)[4..]).path }

test path_through_url {
  ""          => "~/"
  "docs"      => "docs"
  "~/docs"    => "docs"
  "~bob"      => "~bob"
  "/~bob"     => "/~bob"
  "//a b"     => "//a b"
  "100%41?#ü" => "100%41?#ü"
  "-rf"       => "~/-rf"
}

test "a path comes through its URL unchanged, apart from a ~/" (path: Text) {
  if path.has_controls() {
    expect path_through_url(path) fails :control_character
  } else {
    expect path_through_url(path) is some(back)
      and (back == path or back == "~/{path}" or "~/{back}" == path)
  }
}
