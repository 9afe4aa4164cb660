import system { FakeDisk, FakeStdout }

fn disk_with_notes() -> FakeDisk {
  var disk = FakeDisk.new()
  disk.files["notes"] = []
  disk
}

with Fs, Disk, FileInfo, FileControl = disk_with_notes()

fn explained(typed: Str) -> Text {
  var stdout = FakeStdout.new()
  classifier = Classifier.new(Options {
    forms: [:path, :login, :project, :search],
    shorthands: [Shorthand { name: "gh", home: "github.com" }],
  })

  with Console = edit stdout { explain(classifier, typed) }
  stdout.out.utf8_lossy()
}

test "a word is a path if the file is there, and otherwise a search" {
  expect explained("notes").lines() == [
    "notes",
    "  is a local path, since it could name a file",
    "  exists: yes",
    "  parts: notes from working_folder",
    "  spelling: ./notes",
  ]

  expect explained("otters").ends_with("  spelling: search:otters\n")
}

test "a file that the demo may not look for isn't sent to a search" {
  expect explained("a/../../notes").lines()[1..3]
    == ["  is a local path, since it could name a file", "  exists: unsure"]
}

test "an address shows the project that it names, and a project its page" {
  expect explained("git@github.com:team/repo.git").ends_with("  names: gh:team/repo\n")
  expect explained("gh:team/repo//docs").lines()[2..] == [
    "  parts: owner team, name repo, revision (none), folder docs",
    "  spelling: gh:team/repo//docs",
    "  page: https://github.com/team/repo/tree/HEAD/docs",
  ]
}
