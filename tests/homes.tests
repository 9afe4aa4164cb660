// Shorthands that have a home, and the addresses of their projects.

import locator { Classifier, Options, Shorthand }
import ./helpers { project_in, with_forges }

fn with_homes(first: Str, second: Str) -> Text {
  shorthands: List<Shorthand> = [
    Shorthand { name: "gh", home: first },
    Shorthand { name: "npm" },
    Shorthand { name: "lab", home: second },
  ]

  _ = Classifier.new(Options { forms: [], shorthands }) catch problem { return "{problem}" }
  "accepted"
}

test with_homes {
  "github.com", "gitlab.com"     => "accepted"
  "github.com", "www.github.com" => "accepted"
  "10.0.0.1", "[::1]"            => "accepted"
  "github.com", "GitHub.com"     => "the shorthand lab has the same home as another"
  "MÜNCHEN.de", "münchen.DE"     => "the shorthand lab has the same home as another"
  "[::1]", "[0::1]"              => "the shorthand lab has the same home as another"
}

test "a home is a host and nothing more" {
  home = each(
    "github.com/team",
    "github.com:22",
    "github.com/",
    "git@github.com",
    "https://github.com",
    " github.com",
    "-github.com",
    "127.1",
    "::1",
    "",
  )

  expect with_homes(home, "gitlab.com")
    == "the home of the shorthand gh has to be a host and nothing more"
}

fn typed_project(typed: Str) -> Text { project_in(with_forges(), typed) }

test typed_project {
  "gh:team/repo.git"                => "gh team repo - -"
  "gh:team.git/repo.GIT#v1.git"     => "gh team.git repo.GIT v1.git -"
  "npm:@team/repo.git"              => "npm team repo.git - -"
  "npm:@team/repo.git.git"          => "npm team repo.git.git - -"
  "gh:team/repo.git.git"            => "bad_project"
  "gh:team/...git"                  => "bad_project"
  "gh:team/.git"                    => "bad_project"
  "team/repo//docs/api#release/1.2" => "gh team repo release/1.2 docs/api"
  "gh:team/repo.git//docs.git"      => "gh team repo - docs.git"
  "gh:team/repo#a//b"               => "gh team repo a//b -"
  "lab:group/sub/repo//docs"        => "lab group/sub repo - docs"
  "gh:team//repo"                   => "bad_project"
  "gh:team/repo//../x"              => "bad_folder"
  "gh:team/repo//"                  => "bad_folder"
  "gh:team/repo///docs"             => "bad_folder"
  "gh:team/repo//docs/"             => "bad_folder"
  "gh:team/repo//docs//api"         => "bad_folder"
  "gh:team/repo//-rf"               => "bad_folder"
  "npm:@team/repo//docs"            => "bad_project"
}
