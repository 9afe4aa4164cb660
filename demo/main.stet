// Says what each argument is. It answers questions about files from the working folder, and leaves
// hosts and projects unchecked.

import io
import locator { Answer, Classifier, Form, Location, Options, Prefix, Question, Shorthand }
import system { Path }

fn main() {
  classifier = Classifier.new(Options {
    forms: copy Form.all,
    shorthands: [
      Shorthand { name: "gh", home: "github.com" },
      Shorthand { name: "npm", lead: "@", revision_mark: :at },
    ],
    prefixes: [Prefix { name: "wiki", expands_to: "https://en.wikipedia.org/wiki/" }],
  })

  for argument in Env.args() { explain(classifier, "{argument}") }
}

fn explain(classifier: Classifier, typed: Str) {
  Console.print(typed)
  match classifier.resolve(typed, question => answer(question)) {
    :decided(reading) => {
      Console.print("  is a {reading.location.form().title}, since {reading.evidence.reason}")
      if reading.answer is some(given) { Console.print("  exists: {given.name}") }
      Console.print("  parts: {parts(reading.location)}")
      Console.print("  spelling: {reading.spelling}")
      if reading.named_project is some(named) { Console.print("  names: {named.spelling}") }
      if reading.location is :project(project) and project.addresses is some(addresses) {
        Console.print("  page: {addresses.page}")
      }
    }
    :ambiguous(readings) =>
      Console.print("  could be {readings.map(reading => reading.spelling).join(" or ")}")
    :refused(refusal) => Console.print("  is refused: {refusal}")
  }
}

fn answer(question: Question) -> Answer {
  :path_exists(text) = question else return :unsure
  working_folder: Path = "."
  path = working_folder.resolve_inside(text) catch _ { return :unsure }

  // No file has a name that's invalid or too long, but a folder that's closed to us may hold one.
  exists = io.exists(path) catch e {
    return if e.reason is :invalid | :not_folder { :no } else { :unsure }
  }

  if exists { :yes } else { :no }
}

fn parts(location: Location) -> Text {
  match location {
    :web(address) => "host {address.host}, path {address.path}"
    :path(path) => "{path.names.join(", ")} from {path.anchor}"
    :login(login) =>
      "user {login.user else "(none)"}, host {login.host}, path {login.path else "(none)"}"
    :endpoint(endpoint) => "host {endpoint.host}, port {endpoint.port}"
    :project(project) => "owner {project.owner else "(none)"}, name {project.name}, revision {project.revision else "(none)"}, folder {project.folder else "(none)"}"
    :search(query) => query
  }
}
