import url
import ../tests/helpers { joined }

test "an address is split into its parts" {
  expect read("https", "//ann:pw@Example.COM:8443/a b/ü%2F?q=1?2#top#2") == WebAddress {
    scheme: "https",
    user_info: "ann:pw",
    host: :name("example.com"),
    port: 8443,
    path: "/a%20b/%C3%BC%2F",
    query: "q=1?2",
    fragment: "top#2",
  }
}

test "every part is escaped, so none can break out of a request" {
  address = read("https", `//a <b>@a.test/"c"?d ü#{e}`)
  expect address.user_info == "a%20%3Cb%3E" and address.path == "/%22c%22"
  expect address.query == "d%20%C3%BC" and address.fragment == "%7Be%7D"
}

test "an @ in the user is escaped, so that only one comes before the host" {
  expect read("https", "//ann@corp.test:pw@git.test/").user_info == "ann%40corp.test:pw"
}

fn host_and_path(rest: Str) -> Text {
  address = read("https", rest) catch flaw { return flaw.name }
  "{address.host} {address.path}"
}

test host_and_path {
  "//example.com"          => "example.com /"
  "//example.com:?a/b"     => "example.com /"
  "//MÜNCHEN.DE"           => "münchen.de /"
  "//ΟΔΟΣ"                 => "οδοσ /"
  "//[::1]:80/a"           => "::1 /a"
  "//bank.com@evil.test/a" => "evil.test /a"
  "//a.test/@b.test"       => "a.test /@b.test"
  "//a-:-b@a.test"         => "a.test /"
  "//-x@a.test/"           => "bad_user"
  "//%2Dx@a.test/"         => "bad_user"
  "//%2dx:pw@a.test/"      => "bad_user"
  "//a.test#@b.test"       => "a.test /"
  `//a.test\@b.test`       => "bad_host"
  "//a.test/a\nb"          => "control_character"
  "//a%2etest"             => "bad_host"
  "///a"                   => "bad_host"
  "//a.test:http"          => "bad_port"
  "/a.test"                => "missing_slashes"
}

test "it finds the same parts as the url package, wherever that accepts the address" {
  pieces = ["", "a.test", "B", "@", ":", "80", "/", "?", "#", "[::1]"]
  for text in joined(pieces, 4) {
    rest = "//{text}"
    whole = "https:{rest}"
    expected = url.parse(whole) else continue
    address = read("https", rest)
    expect some(address.host) == hosts.read((expected.raw_host else "").lower_ascii())
    expect address.user_info == expected.userinfo and address.port == expected.port
    expect address.path == if expected.path == "" { "/" } else { expected.path }
    expect address.query == expected.query and address.fragment == expected.fragment
  }
}

// A % is the one exception, since it's left as typed whether or not it begins an escape.
test "whatever character a part holds, the parts make a URL that the url package reads back" {
  shape = each("//a*b@a.test/", "//a:*@a.test/", "//a.test/a*b", "//a.test/?a*b", "//a.test/#a*b")
  for code in 0x20..=0xff {
    if code == Int('%') { continue }
    address = read("https", shape.replace("*", "{Char(u8(code))}")) catch _ { continue }

    user = address.user_info.map(text => "{text}@") else ""
    query = address.query.map(text => "?{text}") else ""
    fragment = address.fragment.map(text => "#{text}") else ""
    whole = "https://{user}{address.host}{address.path}{query}{fragment}"
    expect url.parse(whole) is some(back)
      and back.userinfo == address.user_info
      and back.raw_host == "{address.host}"
      and back.path == address.path
      and back.query == address.query
      and back.fragment == address.fragment
  }
}
