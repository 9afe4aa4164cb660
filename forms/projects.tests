import url
import ../tests/helpers { joined }

const plain = Shorthand { name: "project" }
const nested = Shorthand { name: "lab", max_names: 20 }
const scoped = Shorthand { name: "npm", lead: "@", revision_mark: :at }
const image = Shorthand { name: "image", min_names: 1, revision_mark: :colon }

fn parts(shorthand: Shorthand, rest: Str) -> Text {
  project = shorthand.read(rest) catch flaw { return flaw.name }
  "{project.shorthand} {project.owner else "-"} {project.name} {project.revision else "-"}"
}

test parts {
  plain, "team/repo#main"            => "project team repo main"
  plain, "team/.github"              => "project team .github -"
  plain, "team/repo#fix/a#2"         => "project team repo fix/a#2"
  plain, "team/repo#main..dev"       => "project team repo main..dev"
  plain, "team/repo#release/1.2"     => "project team repo release/1.2"
  nested, "group/sub/repo"           => "lab group/sub repo -"
  scoped, "@scope/pkg@^1.2"          => "npm scope pkg ^1.2"
  image, "nginx:1.25"                => "image - nginx 1.25"
  plain, "repo"                      => "bad_project"
  plain, "a/b/c"                     => "bad_project"
  plain, "team/"                     => "bad_project"
  plain, "team/.."                   => "bad_project"
  plain, "team/-v"                   => "bad_project"
  plain, "team/a b"                  => "bad_project"
  scoped, "scope/pkg"                => "bad_project"
  plain, "team/repo#"                => "bad_revision"
  plain, "team/repo#--upload-pack=x" => "bad_revision"
  plain, "team/repo#../../x"         => "bad_revision"
  plain, "team/repo#a/%2E./b"        => "bad_revision"
  plain, `team/repo#a\..`            => "bad_revision"
  plain, "team/repo#a b"             => "bad_revision"
}

// Whether a browser would leave the project, if this came after it in a URL.
fn climbs(path: Str) -> Bool {
  not url.remove_dot_segments("/team/repo/" + path.replace(`\`, "/")).starts_with("/team/repo/")
}

test "a revision stays in its project's URL, and is refused just if a piece of it wouldn't" {
  (shorthand, start) = each((plain, "team/repo#"), (scoped, "@team/repo@"), (image, "repo:"))
  pieces = ["", "a", ".", "..", "%2e", "%2E", "%252e", "/", `\`]
  for revision in joined(pieces, 4) {
    is_valid = revision != "" and not revision.split_in(ascii_set(`/\`)).any(climbs)
    project = shorthand.read(start + revision) catch _ {
      expect not is_valid
      continue
    }

    expect project.revision == revision and not climbs(revision) and is_valid
  }
}
