// What the tests share.

import locator {
  Answer, Classifier, Form, Options, PathStyle, Prefix, Project, Question, Reading, Shorthand,
  Verdict,
}

// These are what a caller gets if it declares none.
pub const default_shorthands: List<Shorthand> = Options { forms: [] }.shorthands

pub const forge_shorthands: List<Shorthand> = [
  Shorthand { name: "gh", home: "github.com" },
  Shorthand { name: "lab", max_names: 20, needs_scheme: true, home: "gitlab.com" },
  Shorthand { name: "npm", lead: "@", revision_mark: :at },
]

pub const dropped_in_front = " \t\n\r\u{c}\u{a0}\u{200b}\u{200c}\u{200d}\u{200e}\u{200f}"
  + "\u{202a}\u{202b}\u{202c}\u{202d}\u{202e}\u{2066}\u{2067}\u{2068}\u{2069}\u{feff}"

// It always has the web scheme ftp and the prefix wiki.
pub fn classifier_for(
  forms: [Form] = Form.all,
  path_style: PathStyle = :unix,
  shorthands: [Shorthand] = forge_shorthands,
  drops_sentence_marks: Bool = false,
) -> Classifier {
  Classifier.new(Options {
    forms: copy forms,
    path_style,
    other_web_schemes: ["ftp"],
    shorthands: copy shorthands,
    prefixes: [Prefix { name: "wiki", expands_to: "https://wiki.test/" }],
    drops_sentence_marks,
  })
}

// Returns "accepted", or else why the options are refused.
pub fn declare(take options: Options) -> Text {
  _ = Classifier.new(options) catch problem { return "{problem}" }
  "accepted"
}

// Lists every text that's made of this many pieces. An empty piece lets in the shorter ones too.
pub fn joined(pieces: [Str], count: Int) -> List<Text> {
  var texts: List<Text> = [""]
  for _ in 0..count {
    texts = texts.flat_map(text => pieces.map(piece => text + piece))
  }

  texts
}

// Returns the winner when there's no such file, and hosts and projects are unsure.
pub fn verdict_on(classifier: Classifier, typed: Str) -> Verdict {
  classifier.resolve(typed, question => if question is :path_exists(_) { :no } else { :unsure })
}

pub fn winner(classifier: Classifier, typed: Str) -> Reading {
  :decided(reading) = verdict_on(classifier, typed) else panic("no winner")
  reading
}

// Returns the winner when there's no such file, and every host and project exists.
pub fn winner_if_hosts_exist(classifier: Classifier, typed: Str) -> Reading {
  verdict =
    classifier.resolve(typed, question => if question is :path_exists(_) { :no } else { :yes })
  :decided(reading) = verdict else panic("no winner")
  reading
}

// Lists the shorthand, owner, name, revision and folder.
pub fn project_parts(project: Project) -> Text {
  names = "{project.shorthand} {project.owner else "-"} {project.name}"
  "{names} {project.revision else "-"} {project.folder else "-"}"
}

// Returns the parts of the project that wins, or else what became of the text.
pub fn project_in(classifier: Classifier, typed: Str) -> Text {
  match verdict_on(classifier, typed) {
    :decided(reading) if reading.location is :project(project) => project_parts(project)
    :refused(:malformed(:project, flaw)) => flaw.name
    other => describe(other)
  }
}

pub fn describe(verdict: Verdict) -> Text {
  match verdict {
    :decided(reading) => reading.spelling
    :ambiguous(readings) => readings.map(reading => reading.spelling).join(" or ")
    :refused(refusal) => "refused: {refusal}"
  }
}

// Gives the answers in turn, and returns the whole exchange, as in "path ./a? no, search:a".
pub fn dialog(classifier: Classifier, typed: Str, answers: Str = "") -> Text {
  var words = answers.words().list().reversed(), exchange = ""
  verdict = classifier.resolve(typed, question => {
    answer = Answer.from_name(words.pop() else "unsure") else panic("not an answer")
    exchange.add("{subject(question)}? {answer.name}, ")
    answer
  })

  exchange + describe(verdict)
}

fn subject(question: Question) -> Text {
  match question {
    :path_exists(path) => "path {path}"
    :host_exists(host) => "host {host}"
    :project_exists(project) => "{project.shorthand} {project.name}"
  }
}

expect joined(["", "a"], 2) == ["", "a", "a", "aa"]
