// Decides whether typed text is a web address, a local path, a remote login, a host and port, a
// project shorthand or a search, and parses it accordingly. It never looks at a disk or a network.
// When a fact would settle the matter, it returns the question.

pub module

// The text comes from users, so nothing in it may be able to cause a panic.
must not panic

import ./forms/addresses
import ./forms/flaw
import ./forms/homes
import ./forms/hosts
import ./forms/logins
import ./forms/paths
import ./forms/projects
import ./grammar { Grammar }
import ./guesses
import ./location
import ./options
import ./padding
import ./ranking

// What a caller declares.
pub type Options = options.Options
pub type Form = location.Form
pub type PathStyle = paths.PathStyle
pub type Prefix = options.Prefix
pub type Shorthand = projects.Shorthand
pub type RevisionMark = projects.RevisionMark
pub type BadDeclaration = grammar.BadDeclaration

pub const common_domain_endings: List<Text> = options.common_domain_endings

// What it's asked, and what it answers.
pub type Question = ranking.Question
pub type Answer = ranking.Answer
pub type Facts = ranking.Facts

// What it gets back.
pub type Reading = ranking.Reading
pub type Evidence = ranking.Evidence
pub type Location = location.Location
pub type WebAddress = addresses.WebAddress
pub type LocalPath = paths.LocalPath
pub type Anchor = paths.Anchor
pub type Login = logins.Login
pub type Endpoint = hosts.Endpoint
pub type Host = hosts.Host
pub type Project = projects.Project
pub type ProjectAddresses = projects.ProjectAddresses
pub type NamedProject = homes.NamedProject
pub type Refusal = location.Refusal
pub type Flaw = flaw.Flaw

pub type Verdict =
  | decided(Reading)
  // These tie, and no fact can part them. Offer the user their spellings.
  | ambiguous(List<Reading>)
  | refused(Refusal)

pub type Outcome =
  | done(Verdict)
  | ask(Question)  // Put the answer in the facts, and classify the text again.

pub type Classifier { internal readonly grammar: Grammar }
  claim @grammar.has_declarations()

pub fn Classifier.new(take options: Options) -> Classifier fails BadDeclaration {
  claim if succeeds {
    every form: Form { result.is_enabled(form) == (old options).forms.has(form) }
  }

  Classifier { grammar: Grammar.new(options) }
}

pub fn Classifier.is_enabled(self, form: Form) -> Bool { @grammar.options.forms.has(form) }

// Classifies the text, without the ASCII whitespace around it or the invisible marks in front of
// it, given the answers so far.
pub fn Classifier.classify(self, typed: Str, facts: Facts = Facts()) -> Outcome {
  spec text = padding.trim(typed)

  claim match @grammar.read(@grammar.bare(text)) {
    some(:found(place)) => result is :done(:decided(winner))
      and winner.location == place
      and winner.evidence is :explicit
      and @is_spelled_as(winner, @grammar.bare(text))
    some(:refused(refusal)) => result == :done(:refused(refusal))
    none => true
  }

  // The laws need to know that these calls didn't run out of memory.
  claim text == "" or @grammar.read(@grammar.bare(text)) returns _
  claim if text != "" and @grammar.read(@grammar.bare(text)) is none {
    @grammar.expand(text) returns _
      and if @grammar.expand(text) is some(expanded) { @grammar.read(expanded.trim()) returns _ }
  }

  claim if @grammar.expand(text) is not none { is_explicit(result) }
  claim if @grammar.read(text) is none and @grammar.expand(text) is some(expanded) {
    match @grammar.read(expanded.trim()) {
      some(:found(place)) => if @grammar.leaves_machine(text, place) {
        result is :done(:refused(_))
      } else {
        result is :done(:decided(winner)) and winner.location == place
      }
      some(:refused(refusal)) => result == :done(:refused(refusal))
      none => false
    }
  }

  claim if result is :done(verdict) and @is_enabled(:path) and not text.has(0) {
    every winner in winners(verdict) {
      if winner.location is :search(_) and not @asks_for_search(text) { is_missing(text, facts) }
    }
  }

  claim if result is :done(verdict) {
    ranking.are_best(winners(verdict), @all_readings(typed, facts))
  }

  claim if result is :ask(question) { not facts.has(question) }
  claim if result is :done(verdict) {
    every winner in winners(verdict) { @is_sound(winner, facts) }
  }

  claim if result is :done(verdict) {
    every winner in winners(verdict) { @keeps_private(text, winner) }
  }

  readings = match @candidates(padding.trim(typed), facts) {
    :found(found) => found
    :refused(refusal) => return :done(:refused(refusal))
  }

  match ranking.settle(readings) {
    :open(question) => :ask(question)
    :settled([]) => :done(:refused(:unrecognized))
    :settled([winner]) => :done(:decided(winner))
    :settled(tied) => :done(:ambiguous(tied))
  }
}

// Classifies the text, and calls `answer` for each question on the way. If that fails, so does
// this.
pub fn Classifier.resolve<E>(self, typed: Str, answer: fn(Question) -> Answer fails E) -> Verdict
    fails E {
  spec text = padding.trim(typed)

  // The verdict is the one that `classify` gives for the answers that were given, and no others.
  claim if succeeds {
    any facts: Facts {
      @classify(typed, facts) == :done(result)
        and (every question, given in facts { ask(question) returned given })
        and (every ask(question) returned given { facts.get(question) == given })
    }
  } except [answer]

  // A search wins only once the caller has said that there's no such file.
  claim if succeeds and @is_enabled(:path) and not text.has(0) {
    every winner in winners(result) {
      if winner.location is :search(_) and not @asks_for_search(text) {
        any ask(question) returned :no { question is :path_exists(path) and path == "./" + text }
      }
    }
  } except [answer]

  // Nothing is asked twice, and nothing at all about text that needs no question.
  claim before ask(question) { ask(question) never called } except [answer]
  claim before ask(_) { @classify(typed, Facts()) is :ask(_) } except [answer]

  claim fails == (ask failed) except [answer]

  var facts = Facts()
  loop {
    invariant every question, given in facts { ask(question) returned given }
    invariant every ask(question) returned given { facts.get(question) == given }

    invariant ask never failed
    invariant identical(facts, Facts()) or @classify(typed, Facts()) is :ask(_)

    match @classify(typed, facts) {
      :done(verdict) => return verdict
      :ask(question) => facts[question] = ask(question, answer)
    }
  }
}

// Every question goes through here, so that `resolve`'s claims can name them.
fn ask<E>(question: Question, answer: fn(Question) -> Answer fails E) -> Answer fails E {
  answer(question)
}

// Returns every reading, best first on the answers so far, for a list of suggestions. The first
// one isn't the winner until `classify` says so.
pub fn Classifier.readings(self, typed: Str, facts: Facts = Facts()) -> List<Reading> {
  spec text = padding.trim(typed)

  claim every reading in result { @is_sound(reading, facts) }
  claim every reading in result { @keeps_private(text, reading) }
  claim if @grammar.read(@grammar.bare(text)) is some(parsed) {
    every reading in result { parsed == :found(reading.location) }
  }

  claim is_permutation(result, @all_readings(typed, facts))
  claim every at in 1..result.size { result[at - 1].rank() >= result[at].rank() }

  :found(readings) = @candidates(padding.trim(typed), facts) else return []
  readings.sorted_by(reading => -reading.rank())
}

type Candidates = found(List<Reading>) | refused(Refusal)

fn Classifier.candidates(self, text: Str, facts: Facts) -> Candidates {
  proved require text.trim() == text

  claim if result is :found(readings) {
    every reading in readings { @is_sound(reading, facts) }
  }

  claim if result is :found(readings) {
    every reading in readings { @keeps_private(text, reading) }
  }

  if text == "" { return :refused(:empty) }
  if @read_explicit(@grammar.bare(text), :explicit, facts) is some(candidates) { return candidates }

  expanded = @grammar.expand(text) else return :found(@guessed(text, facts))
  candidates = @read_explicit(expanded, :explicit, facts) else never
  if candidates is :found([reading]) and @grammar.leaves_machine(text, reading.location) {
    return :refused(:malformed(:path, :remote_file))
  }

  candidates
}

// Every reading is made here, from explicit text, whether that was typed, expanded or guessed.
fn Classifier.read_explicit(self, text: Str, evidence: Evidence, facts: Facts) -> Candidates? {
  claim match @grammar.read(text.trim()) {
    some(:found(place)) => result is some(:found([reading]))
      and reading.location == place
      and @is_spelled_as(reading, text.trim())
    some(:refused(refusal)) => result == :refused(refusal)
    none => result is none
  }

  claim if result is some(:found(found)) {
    found.size == 1
      and @is_sound(found[0], facts)
      and found[0].evidence == evidence
      and not (found[0].location is :search(_) and guesses.is_no_search(text))
  }

  trimmed = text.trim()
  match try @grammar.read(trimmed) {
    :found(place) => {
      spelling = @grammar.spelling(trimmed, place)
      named_project = @grammar.named_project(place)
      :found([Reading.new(place, spelling, evidence, facts, named_project)])
    }
    :refused(refusal) => :refused(refusal)
  }
}

fn Classifier.guessed(self, text: Str, facts: Facts) -> List<Reading> {
  claim every reading in result { @is_sound(reading, facts) }
  claim every reading in result {
    if reading.location is :search(_) {
      reading.evidence is :any_text and not guesses.is_private(text, @grammar)
    }
  }

  claim if @may_be_path(text) { result.size > 0 and holds_off_search(result[0], text, facts) }

  var readings = List<Reading>()
  for at, guess in guesses.all(text, @grammar) {
    invariant if @may_be_path(text) {
      if at == 0 {
        readings.size == 0
      } else {
        readings.size > 0 and holds_off_search(readings[0], text, facts)
      }
    }

    if @read_explicit(guess.spelling, guess.evidence, facts) is some(:found(found)) {
      readings.append(found)
    }
  }

  readings
}

// The rest of this file defines the terms that the claims use, and is never compiled.

pub spec fn winners(verdict: Verdict) -> [Reading] {
  match verdict {
    :decided(winner) => [winner]
    :ambiguous(tied) => tied
    :refused(_) => []
  }
}

spec fn Classifier.all_readings(self, typed: Str, facts: Facts) -> [Reading] {
  if @candidates(padding.trim(typed), facts) is :found(readings) { readings } else { [] }
}

// The reading's form is enabled, its parts are those of its spelling, any project that it names is
// on its host and is rightly spelled, and its answer is the caller's.
spec fn Classifier.is_sound(self, reading: Reading, facts: Facts) -> Bool {
  @is_enabled(reading.location.form())
    and @grammar.reads_back(reading.spelling, reading.location)
    and (reading.location is :web(_) or @grammar.read(reading.spelling) == :found(reading.location))
    and reading.location.is_no_option()
    and (if reading.named_project is some(named) {
      @grammar.may_name(reading.location, named)
        and @grammar.is_spelling_of(named.spelling, named.project)
    })
    and (if reading.question is some(question) {
      reading.answer == facts.get(question)
    } else {
      reading.answer is none
    })
}

// The spelling is this text, unless the option would shorten that.
pub spec fn Classifier.is_spelled_as(self, reading: Reading, text: Str) -> Bool {
  reading.spelling == text or @grammar.shortens_link(text)
}

// The text was refused, or was read without any guess or question.
pub spec fn is_explicit(outcome: Outcome) -> Bool {
  outcome is :done(verdict)
    and (verdict is :refused(_) or (verdict is :decided(winner) and winner.evidence is :explicit))
}

// The text begins with search:, or with a prefix that expands to that.
pub spec fn Classifier.asks_for_search(self, text: Str) -> Bool {
  grammar.says_search(text)
    or (@grammar.expand(text) is some(expanded) and grammar.says_search(expanded.trim()))
}

// Private text is a search only if it asks for one.
pub spec fn Classifier.keeps_private(self, text: Str, reading: Reading) -> Bool {
  opaque
  reading.location is not :search(_)
    or @asks_for_search(text)
    or not guesses.is_private(text, @grammar)
}

// The caller has said that nothing has this name in the working folder.
pub spec fn is_missing(name: [u8], facts: Facts) -> Bool {
  any question, answer in facts {
    question is :path_exists(path) and path == "./" + name and answer is :no
  }
}

spec fn Classifier.may_be_path(self, text: Str) -> Bool {
  @is_enabled(:path)
    and text != ""
    and text.trim() == text
    and not text.has(0)
    and not paths.has_path_mark(text, @grammar.options.path_style)
}

// A search can't beat this reading, unless the file is known to be missing.
spec fn holds_off_search(path: Reading, text: Str, facts: Facts) -> Bool {
  path.best_rank() > Evidence.any_text.if_yes or is_missing(text, facts)
}
