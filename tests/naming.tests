// Which project a web address or a login names.

import locator { Classifier, Form, NamedProject, Options, Prefix, Reading, Shorthand }
import ./helpers { classifier_for, dialog, forge_shorthands, project_parts, winner }

fn named_by(reading: Reading) -> Text {
  project_parts((reading.named_project else return "none").project)
}

fn named(typed: Str) -> Text { named_by(winner(classifier_for(), typed)) }

test named {
  "https://GitHub.com/team/repo/?tab=readme#top"      => "gh team repo - -"
  "github.com/team/repo"                              => "gh team repo - -"
  "http://ann:secret@github.com:/team/repo.git"       => "gh team repo - -"
  "git@github.com:team/repo.git"                      => "gh team repo - -"
  "ssh://git@GITHUB.COM/team/repo"                    => "gh team repo - -"
  "ssh://git@github.com/team/%72epo"                  => "gh team repo - -"
  "github.com:/team/repo/"                            => "gh team repo - -"
  "https://github.com/team/repo/tree/release%2F1.2/docs/" => "gh team repo release/1.2 docs"
  "https://github.com/team/repo/tree/release/1.2"     => "gh team repo release 1.2"
  "https://github.com/team/repo/-/tree/HEAD/docs/api" => "gh team repo HEAD docs/api"
  "https://github.com/team/repo/tree/..%252Fx"        => "gh team repo ..%2Fx -"
  "https://github.com/team/repo/tree/ü+100%"          => "gh team repo ü+100% -"
  "https://github.com/tree/tree/tree/tree/tree"       => "gh tree tree tree tree"
  "https://github.com/settings/profile"               => "gh settings profile - -"
  "https://gitlab.com/group/sub/repo/-/tree/main"     => "lab group/sub repo main -"
  "https://gitlab.com/group/repo/tree/main"           => "lab group/repo/tree main - -"
  "git@gitlab.com:group/sub/repo.git"                 => "lab group/sub repo - -"
  "gh:team/repo"                                      => "none"
}

// Reads the text as it would be if no shorthand had a home.
fn without_homes() -> Classifier {
  classifier_for(shorthands: forge_shorthands.map(shorthand => Shorthand {
    ..shorthand,
    home: none,
  }))
}

test "an address that names a project keeps its form, parts, rank and questions" {
  (typed, form) = each(
    ("https://GitHub.com/team/repo/?tab=readme#top", Form.web),
    ("github.com/team/repo", Form.web),
    ("git@github.com:team/repo.git", Form.login),
    ("ssh://git@GITHUB.COM/team/repo", Form.login),
  )

  reading = winner(classifier_for(), typed)
  expect reading.location.form() == form
  expect Reading { ..reading, named_project: none } == winner(without_homes(), typed)

  answers = each("yes", "no yes", "no unsure", "no no")
  expect dialog(classifier_for(), typed, answers) == dialog(without_homes(), typed, answers)
}

test "any other address is read as it is without homes, and names no project" {
  typed = each(
    "https://github.com.evil.test/team/repo",
    "https://github.com@evil.test/team/repo",
    "https://www.github.com/team/repo",
    "https://github.com./team/repo",
    "https://gİthub.com/team/repo",
    "https://github.com:443/team/repo",
    "https://github.com/team",
    "https://github.com//team/repo",
    "https://github.com/team/repo//",
    "https://github.com/team/repo//docs",
    "https://github.com/team/%72epo",
    "https://github.com/team/repo.git.git",
    "https://github.com/team/repo/issues/5",
    "https://github.com/team/repo/tree/",
    "https://github.com/team/repo/tree/%2e%2e/x",
    "https://github.com/team/repo/tree/%2Dx",
    "https://github.com/team/repo/tree/%ff",
    "https://github.com/team/repo/tree/main/%64ocs",
    "https://github.com/team/repo/tree/main/../../../x/y",
    "https://gitlab.com/group/repo/-/issues",
    "ssh://git@github.com",
    "ssh://git@github.com:22/team/repo",
    "git@github.com:team/%72epo",
    "git@github.com:team/repo#main",
    "git@github.com:team/repo/tree/main",
    "github.com@evil.test:team/repo",
  )

  reading = winner(classifier_for(), typed)
  expect reading.named_project is none and reading.location is :web(_) | :login(_)
  expect reading == winner(without_homes(), typed)
}

test "a named project's spelling is read as an explicit project" {
  link = "https://github.com/team/repo/tree/release%2F1.2/docs/"
  expect winner(classifier_for(), link).named_project is some(found)
    and found.spelling == "gh:team/repo//docs#release/1.2"
    and classifier_for().classify(found.spelling) is :done(:decided(again))
    and again.evidence is :explicit
    and again.location == :project(found.project)
}

test "an address from a prefix names its project, and one with the caller's own scheme doesn't" {
  classifier = Classifier.new(Options {
    forms: copy Form.all,
    other_web_schemes: ["git"],
    shorthands: forge_shorthands,
    prefixes: [
      Prefix { name: "ours", expands_to: "https://github.com/team/" },
      Prefix { name: "push", expands_to: "ssh://git@github.com/" },
    ],
  })

  expect named_by(winner(classifier, each("ours:repo", "push:team/repo"))) == "gh team repo - -"

  own = winner(classifier, "git://github.com/team/repo")
  expect own.location is :web(_) and own.named_project is none
}

test "naming a project takes both forms" {
  link = "https://github.com/team/repo"
  expect winner(classifier_for([:web]), link).named_project is none
  expect classifier_for([:project]).classify(link) == :done(:refused(:disabled(:web)))
}

fn is_name(piece: Str) -> Bool {
  piece is not "" | "." | ".." and piece[0] != '-' and not piece.has('%')
}

// The model: it tries each number of names that's allowed, and lists every project that fits.
fn projects_at(path: Str, min_names: Int, max_names: Int, is_web: Bool) -> List<Text> {
  var pieces = path.split('/').list()
  if pieces.last() == "" { pieces.pop() }

  var projects = List<Text>()
  for count in min_names..=min(max_names, pieces.size) {
    owners = pieces[..count - 1]
    name = pieces[count - 1].strip_suffix(".git") else pieces[count - 1]
    if not owners.all(is_name) or not is_name(name) or name.ends_with(".git") { continue }

    start = "hut {if count == 1 { "-" } else { owners.join("/") }} {name}"
    rest = pieces[count..]
    if rest.is_empty() { projects.push("{start} - -") }

    at = match rest {
      ["-", "tree", _, ..] if is_web => 2
      ["tree", _, ..] if is_web and min_names == max_names => 1
      else => continue
    }

    revision = rest[at].replace("%2F", "/")
    folder = rest[at + 1..]
    if revision is not "" | "-" | ".." and folder.all(is_name) {
      projects.push("{start} {revision} {if folder.is_empty() { "-" } else { folder.join("/") }}")
    }
  }

  projects
}

test "every short path names what the model says" {
  set_time_limit(120s)
  (min_names, max_names) = each((1, 1), (2, 2), (1, 2), (2, 4))
  shorthand = Shorthand { name: "hut", min_names, max_names, home: "hut.test" }
  classifier = Classifier.new(Options { forms: [:web, :login, :project], shorthands: [shorthand] })
  pieces = ["", "a.git", "tree", "-", "..", "a%2Fb"]
  var paths = pieces.map(piece => "{piece}")
  for _ in 0..6 {
    for path in paths {
      web = winner(classifier, "https://hut.test/{path}").named_project
      expect projects_at(path, min_names, max_names, is_web: true) == listed(web)

      login = winner(classifier, "git@hut.test:/{path}").named_project
      expect projects_at(path, min_names, max_names, is_web: false) == listed(login)
    }

    paths = paths.flat_map(path => pieces.map(piece => "{path}/{piece}"))
  }
}

fn listed(found: NamedProject?) -> List<Text> {
  if found is some(one) { [project_parts(one.project)] } else { [] }
}
