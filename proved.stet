// The package's main rules, as laws about `classify`. Its users can't import this file.

import ./locator { Classifier, Facts, Form, Reading, is_explicit, is_missing, winners }

// A reading's spelling gives the same parts, with nothing to ask, whatever the facts are by then.
pub proof fn spelling_parses_one_way(
  classifier: Classifier,
  typed: Str,
  facts: Facts,
  reading: Reading,
  later: Facts,
) {
  require classifier.readings(typed, facts).has(reading)
    or (classifier.classify(typed, facts) is :done(verdict) and winners(verdict).has(reading))

  claim classifier.classify(reading.spelling, later) is :done(:decided(again))
    and again.location == reading.location
}

// A leading ./ gives that very path. It's refused only if paths aren't enabled or it has a NUL.
pub proof fn dot_slash_decides(classifier: Classifier, typed: Str, facts: Facts) {
  require typed.trim().starts_with("./")

  claim if classifier.classify(typed, facts) returns outcome {
    if classifier.is_enabled(:path) and not typed.trim().has(0) {
      outcome is :done(:decided(winner))
        and winner.location is :path(path)
        and path.text == typed.trim()
    } else {
      outcome is :done(:refused(_))
    }
  }
}

// A built-in scheme, in any case, gives its own form or a refusal. Nothing is asked.
pub proof fn built_in_scheme_decides(classifier: Classifier, typed: Str, facts: Facts, form: Form) {
  require typed.trim().cut(':') is (name, some(_)) and is_scheme_of(name.lower_ascii(), form)

  claim if classifier.classify(typed, facts) returns outcome {
    is_explicit(outcome)
      and if outcome is :done(:decided(winner)) { winner.location.form() == form }
  }
}

spec fn is_scheme_of(name: [u8], form: Form) -> Bool {
  match form {
    :web => name == "http" or name == "https"
    :path => name == "file"
    :login => name == "ssh"
    :endpoint => name == "tcp"
    :search => name == "search"
    :project => false
  }
}

// Whatever the scheme before a :// is, the text is never guessed at.
pub proof fn any_scheme_decides(classifier: Classifier, typed: Str, facts: Facts) {
  require typed.trim().cut(':') is (name, some(rest))
    and rest.starts_with("//")
    and name.size > 0
    and name[0].is_letter()
    and every byte in name.bytes {
      byte.is_letter() or byte.is_digit() or byte is '+' | '-' | '.'
    }

  claim if classifier.classify(typed, facts) returns outcome { is_explicit(outcome) }
}

// If paths are enabled, a search wins only if the text asked for one, can't be a path because of a
// NUL, or is known not to name a file.
pub proof fn search_waits_for_the_file(
  classifier: Classifier,
  typed: Str,
  facts: Facts,
  winner: Reading,
) {
  require classifier.is_enabled(:path) and not typed.trim().has(0)
  require classifier.classify(typed, facts) is :done(verdict) and winners(verdict).has(winner)
  require winner.location is :search(_) and not classifier.may_ask_for_search(typed.trim())

  claim is_missing(typed.trim(), facts)
}

// No host, user, path, project or revision begins with -, in a winner or in a suggestion.
pub proof fn nothing_looks_like_an_option(
  classifier: Classifier,
  typed: Str,
  facts: Facts,
  reading: Reading,
) {
  require classifier.readings(typed, facts).has(reading)
    or (classifier.classify(typed, facts) is :done(verdict) and winners(verdict).has(reading))

  claim reading.location.is_no_option()
}
