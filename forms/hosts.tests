fn host(text: Str) -> Text {
  match read(text) {
    some(:name(name)) => "name {name}"
    some(:address(address)) => "address {address}"
    none => "none"
  }
}

test host {
  "Box"                        => "name Box"
  "my_db.internal."            => "name my_db.internal."
  "web.1"                      => "name web.1"
  "münchen.de"                 => "name münchen.de"
  "10.0.0.1"                   => "address 10.0.0.1"
  "[0:0::1]"                   => "address ::1"
  "::1"                        => "none"
  ""                           => "none"
  "10"                         => "none"
  "127.1"                      => "none"
  "010.0.0.1"                  => "none"
  "a..b"                       => "none"
  "a b"                        => "none"
  "ü b"                        => "none"
  "ü;b"                        => "none"
  "-oProxyCommand"             => "none"
  "bank.com\u{ff0f}.evil.test" => "none"
  "bank\u{200b}.com"           => "none"
  "bank\u{34f}.com"            => "none"
  "bank\u{3164}.com"           => "none"
  "\u{34f}-oProxyCommand"      => "none"
  "１２７.１"                  => "none"
  "０１０.０.０.１"            => "none"
  "１２７.０.０.１"            => "none"
  "0ｘ7f000001"                => "none"
  "ｅｘａｍｐｌｅ１.com"       => "name ｅｘａｍｐｌｅ１.com"
  "น้ำ.th"                      => "name น้ำ.th"
}

fn endpoint(rest: Str) -> Text {
  found = read_endpoint(rest) catch flaw { return flaw.name }
  "{found.host} {found.port}"
}

test endpoint {
  "//Notes:8080"                 => "notes 8080"
  "//notes:65535/"               => "notes 65535"
  "//[::1]:0"                    => "::1 0"
  "//notes:65536"                => "bad_port"
  "//notes:+80"                  => "bad_port"
  "//notes:99999999999999999999" => "bad_port"
  "//notes"                      => "missing_port"
  "//notes:"                     => "missing_port"
  "//:80"                        => "bad_host"
  "//[::1:80"                    => "bad_host"
  "//me@notes:80"                => "extra_parts"
  "//notes:80/a"                 => "extra_parts"
  "notes:80"                     => "missing_slashes"
}

test "only this machine's own names and addresses are loopback" {
  expect read(each("LocalHost", "app.localhost", "127.0.0.2", "[::1]")) is some(own)
    and own.is_loopback()
  expect read(each("localhost.test", "mylocalhost", "128.0.0.1", "[1::1]")) is some(other)
    and not other.is_loopback()
}

// The model: before it looks a name up, a resolver drops the invisible characters, and replaces
// those that differ from another only in appearance (UTS 46).
fn looked_up(name: Str) -> Text {
  var visible = ""
  for character in name.chars {
    if not unicode.is_default_ignorable(character) { visible.push_char(character) }
  }

  unicode.nfkc(visible)
}

test "whatever character a name holds, a resolver keeps it and still sees a name" {
  set_time_limit(120s)
  var names = 0
  for code in 0x80..=0x10ffff {
    character = Char.of(u32(code)) else continue
    for text in ["{character}-v", "{character}27.1", "0{character}7f.1"] {
      some(:name(name)) = read(text) else continue
      expect looked_up("{character}") != ""
      expect Url.host_kind(looked_up(name)) is some(:name | :ends_in_number | :unicode)
      expect not looked_up(name).starts_with("-")
      names += 1
    }
  }

  expect names > 100_000
}

fn is_loopback(text: Str) -> Bool { (read(text) else panic("not a host")).is_loopback() }

test "every spelling of a name agrees on whether it's loopback" {
  labels = ["localhost", "mylocalhost", "test"]
  name = "{each("", "app.", "localhost.")}{each(labels)}"
  expect is_loopback(each(name + ".", name.upper_ascii())) == is_loopback(name)
}

test "every spelling of an address agrees on whether it's loopback" {
  first = each(0..=255)
  spelling = each("{first}.0.0.1", "[::ffff:{first}.0.0.1]", "[0::FFFF:{first.hex(2)}00:1]")
  expect is_loopback(spelling) == (first == 127)
}
