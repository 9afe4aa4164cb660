// The package's promises, as laws about `classify`. They're under the same headings as in
// README.md, which names each one. Their lemmas are in proofs/. The package's users can't import
// this file.

import ./forms/addresses
import ./forms/hosts { Host }
import ./forms/paths { PathStyle }
import ./grammar
import ./guesses
import ./links
import ./locator {
  Classifier, Facts, Form, Options, Outcome, Prefix, Project, Shorthand, Reading, is_explicit,
  is_missing, winners,
}
import ./padding
import ./proofs/copied_links
import ./proofs/own_homes
import ./proofs/paddings
import ./proofs/prefix_hosts
import ./proofs/spellings
import ./ranking { are_best }

// Laws on several subjects use these two terms. Any other term follows the laws that need it.

// The reading is a winner or a suggestion.
spec fn is_offered(classifier: Classifier, typed: Str, facts: Facts, reading: Reading) -> Bool {
  (classifier.readings(typed, facts) returns _ and classifier.readings(typed, facts).has(reading))
    or (classifier.classify(typed, facts) returns _
      and classifier.classify(typed, facts) is :done(verdict)
      and winners(verdict).has(reading))
}

// The text is that name in any case, a colon and the rest.
pub spec fn begins_with(typed: Str, name: Str, rest: Str) -> Bool {
  padding.trim(typed).cut(':') is (before, some(after))
    and before.lower_ascii() == name.lower_ascii()
    and after == rest
}

// ---- What's dropped ----

// Invisible marks and whitespace in front of the text change none of its readings or questions.
pub proof fn padding_in_front_changes_nothing(
  classifier: Classifier,
  typed: Str,
  front: Str,
  text: Str,
  facts: Facts,
) {
  require typed == front.bytes + text.bytes
  require every code in utf8_chars(front) { padding.is_invisible(code) }

  claim classifier.classify(typed, facts) == classifier.classify(text, facts)
  claim classifier.readings(typed, facts) == classifier.readings(text, facts)

  // This proof follows the code of `Classifier.candidates`, which is about as large as the prover
  // will look inside. After a change to the grammar, try it with `stet prove --fresh`.
  paddings.padding_is_skipped(front, text)
  prove padding.trim(typed) == padding.trim(text)
}

// ---- Marked paths ----

// A leading ./ gives that very path. It's refused only if paths aren't enabled or it has a NUL.
pub proof fn dot_slash_decides(classifier: Classifier, typed: Str, facts: Facts) {
  require padding.trim(typed).starts_with("./")

  claim if classifier.classify(typed, facts) returns outcome {
    if classifier.is_enabled(:path) and not padding.trim(typed).has(0) {
      outcome is :done(:decided(winner))
        and winner.location is :path(path)
        and path.text == padding.trim(typed)
    } else {
      outcome is :done(:refused(_))
    }
  }
}

// A marked path in quotes gives that very path, with every space kept, and nothing is asked.
// It's refused only if paths aren't enabled or it has a NUL.
pub proof fn quoted_path_decides(
  classifier: Classifier,
  typed: Str,
  quote: u8,
  inside: Str,
  facts: Facts,
) {
  spec style = classifier.grammar.options.path_style

  require quote is '"' | '\'' and padding.trim(typed) == [quote] + inside.bytes + [quote]
  require not inside.has(quote) and paths.has_path_mark(inside, style)

  claim if classifier.classify(typed, facts) returns outcome {
    is_explicit(outcome)
      and if classifier.is_enabled(:path) and not inside.has(0) {
        outcome is :done(:decided(winner))
          and winner.location is :path(path)
          and path.text == inside
      } else {
        outcome is :done(:refused(_))
      }
  }

  prove grammar.inside_quotes(padding.trim(typed)) == inside
}

// On Windows, a file: URL never gives a text that begins with three separators.
pub proof fn file_url_has_no_third_separator(classifier: Classifier, typed: Str, facts: Facts) {
  require classifier.grammar.options.path_style is :windows
  require padding.trim(typed).cut(':') is (name, some(_)) and name.lower_ascii() == "file"

  claim if classifier.classify(typed, facts) returns :done(:decided(winner)) {
    winner.location is :path(path) and not paths.has_three_separators(path.text)
  }

  copied_links.other_scheme_is_bare(classifier.grammar, padding.trim(typed))
}

// ---- Schemes ----

// A built-in scheme, in any case, gives its own form or a refusal. Nothing is asked.
pub proof fn built_in_scheme_decides(classifier: Classifier, typed: Str, facts: Facts, form: Form) {
  require padding.trim(typed).cut(':') is (name, some(_)) and is_scheme_of(name.lower_ascii(), form)

  claim if classifier.classify(typed, facts) returns outcome {
    is_explicit(outcome)
      and if outcome is :done(:decided(winner)) { winner.location.form() == form }
  } by {
    cases form
  }
}

spec fn is_scheme_of(name: [u8], form: Form) -> Bool {
  match form {
    :web => name == "http" or name == "https"
    :path => name == "file"
    :login => name == "ssh"
    :endpoint => name == "tcp"
    :search => name == "search"
    :project => false
  }
}

// Whatever the scheme before a :// is, the text is never guessed at.
pub proof fn any_scheme_decides(classifier: Classifier, typed: Str, facts: Facts) {
  require padding.trim(typed).cut(':') is (name, some(rest))
    and rest.starts_with("//")
    and name.size > 0
    and name[0].is_letter()
    and every byte in name.bytes {
      byte.is_letter() or byte.is_digit() or byte is '+' | '-' | '.'
    }

  claim if classifier.classify(typed, facts) returns outcome { is_explicit(outcome) }
}

// mailto: and the other famous schemes that have no // are never guessed at either.
pub proof fn famous_scheme_decides(classifier: Classifier, typed: Str, facts: Facts) {
  require padding.trim(typed).cut(':') is (name, some(_)) and is_famous(name.lower_ascii())

  claim if classifier.classify(typed, facts) returns outcome { is_explicit(outcome) }
}

spec fn is_famous(name: [u8]) -> Bool {
  name == "about"
    or name == "blob"
    or name == "data"
    or name == "javascript"
    or name == "magnet"
    or name == "mailto"
    or name == "sms"
    or name == "tel"
    or name == "urn"
    or name == "vbscript"
    or name == "view-source"
}

// A shorthand's name, in any case, gives the project that it reads from the rest, or else a
// refusal.
pub proof fn own_shorthand_decides(
  options: Options,
  shorthand: Shorthand,
  typed: Str,
  rest: Str,
  facts: Facts,
) {
  require options.shorthands.has(shorthand) and begins_with(typed, shorthand.name, rest)

  claim if Classifier.new(options) returns classifier
      and classifier.classify(typed, facts) returns outcome {
    if options.forms.has(:project)
        and shorthand.read(rest, options.drops_sentence_marks) returns project {
      outcome is :done(:decided(winner)) and winner.location == :project(project)
    } else {
      outcome is :done(:refused(_))
    }
  }
}

// A web scheme that the caller declares gives the address that's in the rest, or else a refusal.
pub proof fn own_web_scheme_decides(
  options: Options,
  name: Text,
  typed: Str,
  rest: Str,
  facts: Facts,
) {
  require options.other_web_schemes.has(name) and begins_with(typed, name, rest)

  claim if Classifier.new(options) returns classifier
      and classifier.classify(typed, facts) returns outcome {
    if options.forms.has(:web) and addresses.read(name.lower_ascii(), rest) returns address {
      outcome is :done(:decided(winner)) and winner.location == :web(address)
    } else {
      outcome is :done(:refused(_))
    }
  }

  if Classifier.new(options) returns classifier {
    copied_links.other_scheme_is_bare(classifier.grammar, padding.trim(typed))
    prove classifier.grammar.bare(padding.trim(typed)) == padding.trim(typed)
  }
}

// ---- Links ----

// A link in angle brackets is read whole, with nothing asked, and so is never a search. It's its
// own spelling, unless the option would shorten that.
pub proof fn bracketed_link_decides(
  classifier: Classifier,
  typed: Str,
  link: Str,
  sentence_marks: Str,
  facts: Facts,
) {
  require padding.trim(typed) == "<" + link.bytes + ">" + sentence_marks.bytes
  require has_link_scheme(link)
    and not link.has('<')
    and not link.has('>')
    and links.are_sentence_marks(sentence_marks)

  claim if classifier.classify(typed, facts) returns outcome {
    reads_whole_link(classifier, link.trim(), outcome)
      and if outcome is :done(:decided(winner)) { classifier.is_spelled_as(winner, link.trim()) }
  }

  claim every reading in classifier.readings(typed, facts) { reading.location is :web(_) }

  prove padding.trim(typed)[1..].cut('>').0 == link
    and padding.trim(typed)[1..].cut('>').1 == sentence_marks
  prove links.inside_brackets(padding.trim(typed)) == link.trim()
  prove classifier.grammar.bare(padding.trim(typed)) == link.trim()

  copied_links.link_is_web(classifier.grammar, link.trim())
}

// Without brackets, a link loses all of its last sentence marks if the option is on, and nothing
// else. What's left is read whole, and is the spelling.
pub proof fn link_loses_only_sentence_marks(
  classifier: Classifier,
  typed: Str,
  link: Str,
  sentence_marks: Str,
  facts: Facts,
) {
  require padding.trim(typed) == link.bytes + sentence_marks.bytes and has_link_scheme(link)
  require if classifier.grammar.options.drops_sentence_marks {
    links.are_sentence_marks(sentence_marks) and not links.ends_in_sentence_mark(link)
  } else {
    sentence_marks == ""
  }

  claim if classifier.classify(typed, facts) returns outcome {
    reads_whole_link(classifier, link, outcome)
      and if outcome is :done(:decided(winner)) { winner.spelling == link }
  }

  prove links.is_link(link) and links.is_link(padding.trim(typed))
  prove classifier.grammar.bare(padding.trim(typed)) == link

  copied_links.link_is_web(classifier.grammar, link)
}

spec fn has_link_scheme(text: [u8]) -> Bool {
  text.lower_ascii().starts_with("http://") or text.lower_ascii().starts_with("https://")
}

// The outcome is what the parser of web addresses makes of this link, with nothing dropped or
// asked.
spec fn reads_whole_link(classifier: Classifier, link: Str, outcome: Outcome) -> Bool {
  (name, some(rest)) = link.cut(':') else return false
  if not classifier.is_enabled(:web) { return outcome is :done(:refused(:disabled(:web))) }

  if addresses.read(name.lower_ascii(), rest) returns address {
    outcome is :done(:decided(winner))
      and winner.location == :web(address)
      and winner.evidence is :explicit
  } else {
    outcome is :done(:refused(:malformed(:web, _)))
  }
}

// ---- Prefixes ----

// A prefix gives what its expansion would if that were typed, and nothing is asked. But a Windows
// path is refused if it's on another machine, and a link never loses its last sentence marks.
pub proof fn prefix_decides(
  options: Options,
  prefix: Prefix,
  typed: Str,
  rest: Str,
  expanded: Str,
  facts: Facts,
) {
  require options.prefixes.has(prefix) and begins_with(typed, prefix.name, rest)
  require expanded
    == prefix.expands_to
      + if prefix.percent_encodes { rest.trim().bytes.url_coded() } else { rest.trim().bytes }

  claim if Classifier.new(options) returns classifier
      and classifier.classify(typed, facts) returns outcome
      and classifier.classify(expanded, facts) returns direct {
    is_explicit(outcome)
      and if classifier.grammar.shortens_link(expanded.trim()) {
        reads_whole_link(classifier, expanded.trim(), outcome)
      } else if direct is :done(:decided(meant)) {
        (outcome is :done(:decided(winner)) and winner.location == meant.location)
          or (outcome is :done(:refused(_))
            and options.path_style is :windows
            and meant.location is :path(_))
      } else {
        outcome is :done(:refused(_))
      }
  }

  if Classifier.new(options) returns classifier
      and classifier.classify(typed, facts) returns outcome
      and classifier.classify(expanded, facts) returns _ {
    copied_links.other_scheme_is_bare(classifier.grammar, padding.trim(typed))
    prove classifier.grammar.bare(padding.trim(typed)) == padding.trim(typed)
    prove classifier.grammar.read(padding.trim(typed)) is none
    prove classifier.grammar.expand(padding.trim(typed)) is some(text) and text == expanded
    prove classifier.grammar.read(expanded.trim()) is not none
    if classifier.grammar.shortens_link(expanded.trim()) {
      copied_links.link_is_web(classifier.grammar, expanded.trim())
      prove is_explicit(outcome) and reads_whole_link(classifier, expanded.trim(), outcome)
    } else {
      prove classifier.grammar.bare(expanded.trim()) == expanded.trim()
    }
  }
}

// If a prefix has anything after its //, all text that's typed after it gives the same host.
pub proof fn prefix_keeps_its_host(
  options: Options,
  prefix: Prefix,
  typed: Str,
  rest: Str,
  other: Str,
  other_rest: Str,
  facts: Facts,
) {
  require options.prefixes.has(prefix)
  require prefix.expands_to.cut(':') is (_, some(after))
    and after.starts_with("//")
    and after.size > 2
  require begins_with(typed, prefix.name, rest) and begins_with(other, prefix.name, other_rest)

  claim if Classifier.new(options) returns classifier
      and classifier.classify(typed, facts) returns :done(:decided(first))
      and classifier.classify(other, facts) returns :done(:decided(second)) {
    first.location.host() == second.location.host()
  }

  if Classifier.new(options) returns classifier
      and classifier.classify(typed, facts) returns :done(:decided(first))
      and classifier.classify(other, facts) returns :done(:decided(second)) {
    // Both winners were read from an expansion.
    prefix_hosts.winner_is_expanded(classifier, prefix, typed, rest, facts)
    prefix_hosts.winner_is_expanded(classifier, prefix, other, other_rest, facts)
    prefix_hosts.expansions_share_host(
      classifier.grammar,
      prefix,
      padding.trim(typed),
      padding.trim(other),
      first.location,
      second.location,
    )
  }
}

// ---- Searches ----

// If paths are enabled, a search wins only if the text asked for one, can't be a path because of a
// NUL, or is known not to name a file.
pub proof fn search_waits_for_the_file(
  classifier: Classifier,
  typed: Str,
  facts: Facts,
  winner: Reading,
) {
  require classifier.is_enabled(:path) and not padding.trim(typed).has(0)
  require classifier.classify(typed, facts) is :done(verdict) and winners(verdict).has(winner)
  require winner.location is :search(_) and not classifier.asks_for_search(padding.trim(typed))

  claim is_missing(padding.trim(typed), facts)
}

// Whatever is enabled and whatever exists, text that looks like a path or a link, or holds a
// password, is never a search, in a winner or in a suggestion, unless it asked for one.
pub proof fn private_text_is_not_searched(
  classifier: Classifier,
  typed: Str,
  facts: Facts,
  reading: Reading,
) {
  spec text = padding.trim(typed)
  spec style = classifier.grammar.options.path_style

  require is_offered(classifier, typed, facts, reading)
  require is_variable_path(text, style)
    or (text.get(0) is some('"' | '\'')
      and (paths.has_path_mark(text[1..], style) or is_variable_path(text[1..], style)))
    or has_password(text)
    or (is_one_word(text) and text.contains("://"))

  claim reading.location is not :search(_) or classifier.asks_for_search(text)

  prove classifier.keeps_private(text, reading)
  prove guesses.is_private(text, classifier.grammar)
}

// The text's first name is one word, such as ~ann, $HOME or %USERPROFILE%, and a separator ends it.
spec fn is_variable_path(text: Str, style: PathStyle) -> Bool {
  text.size >= 2
    and text[0] is '~' | '$' | '%'
    and not text[1].is_digit()
    and any end in 0..text.size {
      paths.separates(text, end, style)
        and (every at in 0..end { not paths.separates(text, at, style) })
        and is_one_word(text[..end])
    }
}

spec fn has_password(text: Str) -> Bool {
  is_one_word(text) and any colon in 0..text.size {
    text[colon] == ':' and any at in colon..text.size { text[at] == '@' }
  }
}

spec fn is_one_word(text: Str) -> Bool { not text.chars.any(character => character.is_space()) }

// ---- Verdicts and questions ----

// The other rules on this subject are claims on `classify`, `resolve` and `readings` in
// locator.stet.

// The verdict holds the readings that rank highest, and all of them. Text is refused only if it has
// no reading.
pub proof fn best_evidence_wins(classifier: Classifier, typed: Str, facts: Facts) {
  claim if classifier.classify(typed, facts) returns :done(verdict)
      and classifier.readings(typed, facts) returns readings {
    are_best(winners(verdict), readings)
  }
}

// ---- Projects ----

// Only an http or https address or a login names a project. It has no port, it's on that project's
// own home, and projects are enabled.
pub proof fn named_project_is_on_its_home(
  classifier: Classifier,
  typed: Str,
  facts: Facts,
  reading: Reading,
) {
  require is_offered(classifier, typed, facts, reading)

  claim if reading.named_project is some(named) {
    classifier.is_enabled(:project) and match reading.location {
      :web(address) => address.scheme is "http" | "https"
        and address.port is none
        and is_own_home(classifier, named.project, address.host)
      :login(login) =>
        login.port is none and is_own_home(classifier, named.project, hosts.lowered(login.host))
      else => false
    }
  }

  if reading.named_project is some(named) {
    prove classifier.grammar.may_name(reading.location, named)

    // No other shorthand gives that name another home.
    own_homes.home_is_unique(classifier, named.project)
  }
}

// A project whose spelling doesn't begin with a shorthand's name is a URL on that project's own
// home.
pub proof fn package_url_is_on_its_home(
  classifier: Classifier,
  typed: Str,
  facts: Facts,
  reading: Reading,
) {
  require is_offered(classifier, typed, facts, reading)

  claim if reading.location is :project(project) {
    has_shorthand_or_home(classifier, reading.spelling, project)
  }

  if reading.location is :project(project) {
    prove classifier.grammar.read(reading.spelling) == :found(reading.location)
    own_homes.project_is_on_its_home(classifier, reading.spelling, project)
  }
}

// The text begins with a shorthand's name, or is a URL on the project's own home.
pub spec fn has_shorthand_or_home(classifier: Classifier, text: Str, project: Project) -> Bool {
  (name, some(rest)) = text.cut(':') else return false
  shorthands = classifier.grammar.options.shorthands
  (any shorthand in shorthands { shorthand.name.lower_ascii() == name.lower_ascii() })
    or (hosts.host_in(rest, :lowered) is some(host) and is_own_home(classifier, project, host))
}

// The project's shorthand was declared, and with no other home than this.
pub spec fn is_own_home(classifier: Classifier, project: Project, host: Host) -> Bool {
  shorthands = classifier.grammar.options.shorthands
  (any shorthand in shorthands { shorthand.name == project.shorthand })
    and every shorthand in shorthands {
      if shorthand.name == project.shorthand {
        shorthand.home is some(home) and hosts.read(hosts.lower(home)) == host
      }
    }
}

// A project has addresses just if its shorthand has a home, and each one is on that home.
pub proof fn addresses_are_on_the_home(
  classifier: Classifier,
  typed: Str,
  facts: Facts,
  reading: Reading,
  project: Project,
) {
  require is_offered(classifier, typed, facts, reading)
  require reading.location == :project(project)
    or (reading.named_project is some(named) and named.project == project)

  claim any shorthand in classifier.grammar.options.shorthands {
    shorthand.name == project.shorthand and stays_home(shorthand, project)
  }

  if reading.named_project is some(named) {
    prove classifier.grammar.is_spelling_of(named.spelling, named.project)
  }

  own_homes.given_project_stays_home(classifier, project)
}

pub spec fn stays_home(shorthand: Shorthand, project: Project) -> Bool {
  home = shorthand.home else return project.addresses is none
  project.addresses is some(given)
    and given.https.starts_with("https://" + hosts.lower(home).bytes + "/")
    and given.ssh.starts_with("ssh://git@" + hosts.lower(home).bytes + "/")
    and given.page.starts_with("https://" + hosts.lower(home).bytes + "/")
}

// ---- Every reading ----

// A reading's spelling gives the same parts, with nothing to ask, whatever the facts are by then.
pub proof fn spelling_parses_one_way(
  classifier: Classifier,
  typed: Str,
  facts: Facts,
  reading: Reading,
  later: Facts,
) {
  require is_offered(classifier, typed, facts, reading)

  claim if classifier.classify(reading.spelling, later) returns outcome {
    outcome is :done(:decided(again)) and again.location == reading.location
  }

  prove classifier.grammar.reads_back(reading.spelling, reading.location)

  paddings.explicit_text_has_no_padding(classifier.grammar, reading.spelling)
}

// The spelling of the project that a reading names is read as that project, and is explicit.
pub proof fn named_spelling_parses_one_way(
  classifier: Classifier,
  typed: Str,
  facts: Facts,
  reading: Reading,
  later: Facts,
) {
  require is_offered(classifier, typed, facts, reading)

  claim if reading.named_project is some(named)
      and classifier.classify(named.spelling, later) returns outcome {
    outcome is :done(:decided(again))
      and again.location == :project(named.project)
      and again.evidence is :explicit
  }

  if reading.named_project is some(named) {
    spellings.spelling_is_trimmed(classifier.grammar, named.spelling, named.project)
    spellings.project_spelling_is_bare(classifier.grammar, named.spelling, named.project)
  }
}

// No host, user, path, project, folder or revision begins with -, in a winner or in a suggestion.
pub proof fn nothing_looks_like_an_option(
  classifier: Classifier,
  typed: Str,
  facts: Facts,
  reading: Reading,
) {
  require is_offered(classifier, typed, facts, reading)

  claim reading.location.is_no_option()
  claim if reading.named_project is some(named) { named.project.is_no_option() }
}
