// Shorthands that have a home, and the addresses of their projects.

import locator { Classifier, Options, ProjectAddresses, Shorthand }
import ./helpers { project_in, winner, with_forges }

fn with_homes(first: Str, second: Str) -> Text {
  shorthands: List<Shorthand> = [
    Shorthand { name: "gh", home: first },
    Shorthand { name: "npm" },
    Shorthand { name: "lab", home: second },
  ]

  _ = Classifier.new(Options { forms: [], shorthands }) catch problem { return "{problem}" }
  "accepted"
}

test with_homes {
  "github.com", "gitlab.com"     => "accepted"
  "github.com", "www.github.com" => "accepted"
  "10.0.0.1", "[::1]"            => "accepted"
  "github.com", "GitHub.com"     => "the shorthand lab has the same home as another"
  "MÜNCHEN.de", "münchen.DE"     => "the shorthand lab has the same home as another"
  "[::1]", "[0::1]"              => "the shorthand lab has the same home as another"
}

test "a home is a host and nothing more" {
  home = each(
    "github.com/team",
    "github.com:22",
    "github.com/",
    "git@github.com",
    "https://github.com",
    " github.com",
    "-github.com",
    "127.1",
    "::1",
    "",
  )

  expect with_homes(home, "gitlab.com")
    == "the home of the shorthand gh has to be a host and nothing more"
}

fn typed_project(typed: Str) -> Text { project_in(with_forges(), typed) }

test typed_project {
  "gh:team/repo.git"                => "gh team repo - -"
  "gh:team.git/repo.GIT#v1.git"     => "gh team.git repo.GIT v1.git -"
  "npm:@team/repo.git"              => "npm team repo.git - -"
  "npm:@team/repo.git.git"          => "npm team repo.git.git - -"
  "gh:team/repo.git.git"            => "bad_project"
  "gh:team/...git"                  => "bad_project"
  "gh:team/.git"                    => "bad_project"
  "team/repo//docs/api#release/1.2" => "gh team repo release/1.2 docs/api"
  "gh:team/repo.git//docs.git"      => "gh team repo - docs.git"
  "gh:team/repo#a//b"               => "gh team repo a//b -"
  "lab:group/sub/repo//docs"        => "lab group/sub repo - docs"
  "gh:team//repo"                   => "bad_project"
  "gh:team/repo//../x"              => "bad_folder"
  "gh:team/repo//"                  => "bad_folder"
  "gh:team/repo///docs"             => "bad_folder"
  "gh:team/repo//docs/"             => "bad_folder"
  "gh:team/repo//docs//api"         => "bad_folder"
  "gh:team/repo//-rf"               => "bad_folder"
  "npm:@team/repo//docs"            => "bad_project"
}

fn addresses_of(classifier: Classifier, typed: Str) -> ProjectAddresses? {
  :project(project) = winner(classifier, typed).location else panic("not a project")
  project.addresses
}

test "a project with a home gives three addresses" {
  expect addresses_of(with_forges(), "gh:team/repo.git") == ProjectAddresses {
    https: "https://github.com/team/repo.git",
    ssh: "ssh://git@github.com/team/repo.git",
    page: "https://github.com/team/repo",
  }

  expect addresses_of(with_forges(), "npm:@team/repo.git") is none
}

test "addresses have the home in lower case, and no lead" {
  shorthand = Shorthand { name: "hut", lead: "~", min_names: 1, max_names: 1, home: "Hut.TEST" }
  classifier = Classifier.new(Options { forms: [:project], shorthands: [shorthand] })
  expect addresses_of(classifier, "~Repo//docs#v1") == ProjectAddresses {
    https: "https://hut.test/Repo.git",
    ssh: "ssh://git@hut.test/Repo.git",
    page: "https://hut.test/Repo/tree/v1/docs",
  }
}

fn page(typed: Str) -> Text? { addresses_of(with_forges(), typed)?.page }

test page {
  "team/repo//docs/api#release/1.2" => "https://github.com/team/repo/tree/release%2F1.2/docs/api"
  "lab:group/sub/repo//docs"        => "https://gitlab.com/group/sub/repo/-/tree/HEAD/docs"
  "lab:group/repo#main"             => "https://gitlab.com/group/repo/-/tree/main"
  "lab:group/sub/repo"              => "https://gitlab.com/group/sub/repo"
  "gh:team/repo#..%2Fx"             => "https://github.com/team/repo/tree/..%252Fx"
  "gh:team/repo#..?ü"               => "https://github.com/team/repo/tree/..%3F%C3%BC"
}

test "a page escapes every byte of a revision but letters, digits and -._~" {
  byte = u8(each(0x21..=0x7e))
  is_kept = byte.is_letter() or byte.is_digit() or "-._~".has(byte)
  written = if is_kept { "{Char(byte)}" } else { "%{byte.hex(2).upper_ascii()}" }
  expect page("gh:team/repo#v{Char(byte)}") == "https://github.com/team/repo/tree/v{written}"
}
