import locator { Answer, Classifier, Form, Options, Question, Verdict }

pub fn with_forms(forms: [Form]) -> Classifier { Classifier.new(Options { forms: copy forms }) }

pub fn describe(verdict: Verdict) -> Text {
  match verdict {
    :decided(reading) => reading.spelling
    :ambiguous(readings) => readings.map(reading => reading.spelling).join(" or ")
    :refused(refusal) => "refused: {refusal}"
  }
}

// Gives the answers in turn, and returns the whole exchange, as in "path ./a? no, search:a".
pub fn dialog(classifier: Classifier, typed: Str, answers: Str = "") -> Text {
  var words = answers.words().list().reversed(), exchange = ""
  verdict = classifier.resolve(typed, question => {
    answer = Answer.from_name(words.pop() else "unsure") else panic("not an answer")
    exchange.add("{subject(question)}? {answer.name}, ")
    answer
  })

  exchange + describe(verdict)
}

fn subject(question: Question) -> Text {
  match question {
    :path_exists(path) => "path {path}"
    :host_exists(host) => "host {host}"
    :project_exists(project) => "{project.shorthand} {project.name}"
  }
}
