// Shorthands that have a home, and the addresses of their projects.

import locator { Classifier, Options, Project, ProjectAddresses, Shorthand }
import unicode
import url
import ./helpers { classifier_for, declare, project_in, winner }

fn with_homes(first: Str, second: Str) -> Text {
  shorthands: List<Shorthand> = [
    Shorthand { name: "gh", home: first },
    Shorthand { name: "npm" },
    Shorthand { name: "lab", home: second },
  ]

  declare(Options { forms: [], shorthands })
}

test with_homes {
  "github.com", "gitlab.com"     => "accepted"
  "github.com", "www.github.com" => "accepted"
  "10.0.0.1", "[::1]"            => "accepted"
  "github.com", "GitHub.com"     => "the shorthand lab has the same home as another"
  "MÜNCHEN.de", "münchen.DE"     => "the shorthand lab has the same home as another"
  "[::1]", "[0::1]"              => "the shorthand lab has the same home as another"
}

test "a home is a host and nothing more" {
  home = each(
    "github.com/team",
    "github.com:22",
    "github.com/",
    "git@github.com",
    "https://github.com",
    " github.com",
    "-github.com",
    "127.1",
    "::1",
    "",
  )

  expect with_homes(home, "gitlab.com")
    == "the home of the shorthand gh has to be a host and nothing more"
}

fn typed_project(typed: Str) -> Text { project_in(classifier_for(), typed) }

test typed_project {
  "gh:team/repo.git"                => "gh team repo - -"
  "gh:team.git/repo.GIT#v1.git"     => "gh team.git repo.GIT v1.git -"
  "npm:@team/repo.git"              => "npm team repo.git - -"
  "npm:@team/repo.git.git"          => "npm team repo.git.git - -"
  "gh:team/repo.git.git"            => "bad_project"
  "gh:team/...git"                  => "bad_project"
  "gh:team/.git"                    => "bad_project"
  "team/repo//docs/api#release/1.2" => "gh team repo release/1.2 docs/api"
  "gh:team/repo.git//docs.git"      => "gh team repo - docs.git"
  "gh:team/repo#a//b"               => "gh team repo a//b -"
  "lab:group/sub/repo//docs"        => "lab group/sub repo - docs"
  "gh:team//repo"                   => "bad_project"
  "gh:team/repo//../x"              => "bad_folder"
  "gh:team/repo//"                  => "bad_folder"
  "gh:team/repo///docs"             => "bad_folder"
  "gh:team/repo//docs/"             => "bad_folder"
  "gh:team/repo//docs//api"         => "bad_folder"
  "gh:team/repo//-rf"               => "bad_folder"
  "npm:@team/repo//docs"            => "bad_project"
}

fn addresses_of(classifier: Classifier, typed: Str) -> ProjectAddresses? {
  :project(project) = winner(classifier, typed).location else panic("not a project")
  project.addresses
}

test "a project with a home gives three addresses" {
  expect addresses_of(classifier_for(), "gh:team/repo.git") == ProjectAddresses {
    https: "https://github.com/team/repo.git",
    ssh: "ssh://git@github.com/team/repo.git",
    page: "https://github.com/team/repo",
  }

  expect addresses_of(classifier_for(), "npm:@team/repo.git") is none
}

test "addresses have the home in lower case, and no lead" {
  shorthand = Shorthand { name: "hut", lead: "~", min_names: 1, max_names: 1, home: "Hut.TEST" }
  classifier = Classifier.new(Options { forms: [:project], shorthands: [shorthand] })
  expect addresses_of(classifier, "~Repo//docs#v1") == ProjectAddresses {
    https: "https://hut.test/Repo.git",
    ssh: "ssh://git@hut.test/Repo.git",
    page: "https://hut.test/Repo/tree/v1/docs",
  }
}

fn page(typed: Str) -> Text? { addresses_of(classifier_for(), typed)?.page }

test page {
  "team/repo//docs/api#release/1.2" => "https://github.com/team/repo/tree/release%2F1.2/docs/api"
  "lab:group/sub/repo//docs"        => "https://gitlab.com/group/sub/repo/-/tree/HEAD/docs"
  "lab:group/repo#main"             => "https://gitlab.com/group/repo/-/tree/main"
  "lab:group/sub/repo"              => "https://gitlab.com/group/sub/repo"
  "gh:team/repo#..%2Fx"             => "https://github.com/team/repo/tree/..%252Fx"
  "gh:team/repo#..?ü"               => "https://github.com/team/repo/tree/..%3F%C3%BC"
}

test "a page escapes every byte of a revision but letters, digits and -._~" {
  byte = u8(each(0x21..=0x7e))
  is_kept = byte.is_letter() or byte.is_digit() or "-._~".has(byte)
  written = if is_kept { "{Char(byte)}" } else { "%{byte.hex(2).upper_ascii()}" }
  expect page("gh:team/repo#v{Char(byte)}") == "https://github.com/team/repo/tree/v{written}"
}

// Each address has to name the project again. A page also gives back its revision and folder.
fn check_read_back(classifier: Classifier, project: Project) {
  addresses = project.addresses else panic("no addresses")
  for address in [addresses.https, addresses.ssh, addresses.page] {
    named = winner(classifier, address).named_project else panic("{address} names no project")
    back = named.project
    expect (back.shorthand, back.owner, back.name)
      == (project.shorthand, project.owner, project.name)
    expect winner(classifier, named.spelling).location == :project(back)

    if address == addresses.page {
      expect back.folder == project.folder and back.addresses == addresses
      expect back.revision == (project.revision else project.folder.map(_ => "HEAD"))
    } else {
      expect back.folder is none and back.revision is none
    }
  }
}

fn with_only(take shorthand: Shorthand) -> Classifier {
  Classifier.new(Options { forms: [:web, :login, :project], shorthands: [shorthand] })
}

test "whatever a project's parts are, its addresses stay in it and name it again" {
  set_time_limit(120s)
  (min_names, max_names) = each((1, 1), (2, 2), (3, 3), (1, 3))
  (lead, revision_mark) = each(("", locator.RevisionMark.hash), ("@", :at), ("//", :colon))
  classifier = with_only(Shorthand {
    name: "Hut",
    lead,
    min_names,
    max_names,
    revision_mark,
    home: "Hut.test",
  })

  sign = Char(revision_mark.byte)
  revisions = ["", ".", "tree", "a/-/tree/b", "..%2Fx", "..?x", "..#x", "%", "%41", `a\b`, "@:ü"]
  var projects = 0
  for owner in ["", "tree/", "a.git/", "a/tree/"] {
    for name in ["a", "tree", "a.git", "a.git.git", ".git.a", "....git"] {
      for folder in ["", "//tree", "//a/b.git"] {
        for revision in revisions {
          ending = if revision == "" { "" } else { "{sign}{revision}" }
          reading =
            classifier.readings("hut:{lead}{owner}{name}{folder}{ending}").first() else continue
          :project(project) = reading.location else panic("not a project")
          check_read_back(classifier, project)

          // This is where a browser would go, by another package's reading.
          page_text = project.addresses?.page else panic("no page")
          opened = url.parse(page_text) else panic("not a URL")
          expect opened.raw_host == "hut.test" and opened.query is none and opened.fragment is none
          expect (url.remove_dot_segments(opened.path) + "/").starts_with("/{owner}{project.name}/")
          projects += 1
        }
      }
    }
  }

  expect projects > 100
}

test "any revision comes back from its page" (revision: Text) {
  classifier = classifier_for()
  for reading in classifier.readings("{each("gh", "lab")}:team/repo#v{revision}") {
    if reading.location is :project(project) { check_read_back(classifier, project) }
  }
}

test "a project's addresses are read back on any kind of home" {
  var homes: List<Text> = ["localhost", "a.test.", "10.0.0.1", "[0::A]", "my_box", "web.1"]
  for code in 0..=0x10ffff {
    capital = Char.of(u32(code)) else continue
    if unicode.lower_char(capital) != capital and unicode.is_letter(capital) {
      homes.push("a{capital}")
    }
  }

  for home in homes {
    classifier = with_only(Shorthand { name: "hut", home })
    :project(project) = winner(classifier, "hut:team/repo").location else panic("not a project")
    check_read_back(classifier, project)
    expect winner(classifier, "git@{home}:team/repo").named_project?.project == project
    expect winner(classifier, "git://{home}/team/repo").location == :project(project)
  }
}
