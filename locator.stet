// Decides whether typed text is a web address, a local path, a remote login, a host and port, a
// project shorthand or a search, and parses it accordingly. It never looks at a disk or a network.
// When a fact would settle the matter, it returns the question.

pub module

import ./forms/addresses
import ./forms/flaw
import ./forms/hosts
import ./forms/logins
import ./forms/paths
import ./forms/projects
import ./grammar { Grammar }
import ./guesses
import ./location
import ./ranking

// What a caller declares.
pub type Options = grammar.Options
pub type Form = location.Form
pub type PathStyle = paths.PathStyle
pub type Prefix = grammar.Prefix
pub type Shorthand = projects.Shorthand
pub type RevisionMark = projects.RevisionMark
pub type BadDeclaration = grammar.BadDeclaration

pub const common_domain_endings: List<Text> = grammar.common_domain_endings

// What it's asked, and what it answers.
pub type Question = ranking.Question
pub type Answer = ranking.Answer
pub type Facts = ranking.Facts

// What it gets back.
pub type Reading = ranking.Reading
pub type Evidence = ranking.Evidence
pub type Location = location.Location
pub type WebAddress = addresses.WebAddress
pub type LocalPath = paths.LocalPath
pub type Anchor = paths.Anchor
pub type Login = logins.Login
pub type Endpoint = hosts.Endpoint
pub type Host = hosts.Host
pub type Project = projects.Project
pub type Refusal = location.Refusal
pub type Flaw = flaw.Flaw

pub type Verdict =
  | decided(Reading)
  // These tie, and no fact can part them. Offer the user their spellings.
  | ambiguous(List<Reading>)
  | refused(Refusal)

pub type Outcome =
  | done(Verdict)
  | ask(Question)  // Put the answer in the facts, and classify the text again.

pub type Classifier { grammar: Grammar }

pub fn Classifier.new(take options: Options) -> Classifier fails BadDeclaration {
  claim if succeeds { every form: Form { result.is_enabled(form) == (old options).forms.has(form) } }

  Classifier { grammar: Grammar.new(options) }
}

pub fn Classifier.is_enabled(self, form: Form) -> Bool { @grammar.options.forms.has(form) }

// Classifies the text, without the ASCII whitespace around it, given the answers so far.
pub fn Classifier.classify(self, typed: Str, facts: Facts = Facts()) -> Outcome {
  claim if result is :ask(question) { not facts.has(question) }
  claim if result is :done(verdict) { every winner in winners(verdict) { @is_sound(winner, facts) } }

  readings = match @candidates(typed, facts) {
    :found(found) => found
    :refused(refusal) => return :done(:refused(refusal))
  }

  match ranking.settle(readings) {
    :open(question) => :ask(question)
    :settled([]) => :done(:refused(:unrecognized))
    :settled([winner]) => :done(:decided(winner))
    :settled(tied) => :done(:ambiguous(tied))
  }
}

// Classifies the text, and calls `answer` for each question on the way. If that fails, so does
// this.
pub fn Classifier.resolve<E>(self, typed: Str, answer: fn(Question) -> Answer fails E) -> Verdict
    fails E {
  var facts = Facts()
  loop {
    match @classify(typed, facts) {
      :done(verdict) => return verdict
      :ask(question) => facts[question] = answer(question)
    }
  }
}

// Returns every reading, best first on the answers so far, for a list of suggestions. The first
// one isn't the winner until `classify` says so.
pub fn Classifier.readings(self, typed: Str, facts: Facts = Facts()) -> List<Reading> {
  :found(readings) = @candidates(typed, facts) else return []
  readings.sorted_by(reading => -reading.rank())
}

type Candidates = found(List<Reading>) | refused(Refusal)

fn Classifier.candidates(self, typed: Str, facts: Facts) -> Candidates {
  claim if result is :found(readings) { every reading in readings { @is_sound(reading, facts) } }

  text = typed.trim()
  if text == "" { return :refused(:empty) }
  if @explicit(text, facts) is some(candidates) { return candidates }

  expanded = @grammar.expand(text) else return :found(@guessed(text, facts))
  @explicit(expanded.trim(), facts) else panic("each expansion was checked to be explicit")
}

fn Classifier.explicit(self, text: Str, facts: Facts) -> Candidates? {
  match try @grammar.read(text) {
    :found(place) => :found([Reading.new(place, text, :explicit, facts)])
    :refused(refusal) => :refused(refusal)
  }
}

fn Classifier.guessed(self, text: Str, facts: Facts) -> List<Reading> {
  claim every reading in result { @is_sound(reading, facts) }

  var readings = List<Reading>()
  for guess in guesses.all(text, @grammar.options) {
    if @grammar.read(guess.spelling) is some(:found(place)) {
      readings.push(Reading.new(place, guess.spelling, guess.evidence, facts))
    }
  }

  readings
}

pub spec fn winners(verdict: Verdict) -> [Reading] {
  match verdict {
    :decided(winner) => [winner]
    :ambiguous(tied) => tied
    :refused(_) => []
  }
}

spec fn Classifier.is_sound(self, reading: Reading, facts: Facts) -> Bool {
  @is_enabled(reading.location.form())
    and @grammar.read(reading.spelling) is some(:found(place)) and place == reading.location
    and (if reading.question is some(question) { reading.answer == facts.get(question) } else { reading.answer is none })
}
