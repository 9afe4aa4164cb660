// Builds a grammar from the caller's options. All that `Classifier.new` refuses is refused here.

part of grammar

// Each case holds the name or the ending that was declared.
pub type BadDeclaration =
  | invalid_name(Text)
  | name_in_use(Text)
  | invalid_name_count(Text)
  | expansion_not_explicit(Text)
  | expansion_ends_in_host(Text)
  | invalid_home(Text)
  | home_in_use(Text)
  | invalid_ending(Text)

pub BadDeclaration is Shown {
  fn text(self) -> Text {
    match self {
      :invalid_name(name) => "\"{name}\" can't be the name of a scheme"
      :name_in_use(name) => "the scheme {name}: already has a meaning"
      :invalid_name_count(name) => "the shorthand {name} needs 1 <= min_names <= max_names"
      :expansion_not_explicit(name) =>
        "the prefix {name} has to expand to a known scheme or a marked path"
      :expansion_ends_in_host(name) => "the prefix {name} lets typed text change its host"
      :invalid_home(name) => "the home of the shorthand {name} has to be a host and nothing more"
      :home_in_use(name) => "the shorthand {name} has the same home as another"
      :invalid_ending(ending) =>
        "the domain ending \"{ending}\" has to be a host's labels, joined by single dots"
    }
  }
}

pub fn Grammar.new(take options: Options) -> Grammar fails BadDeclaration {
  claim if succeeds { result.options == old options }
  claim if succeeds { result.has_declarations() }

  var grammar = Grammar {
    options: copy options,
    schemes: Map(),
    prefixes: Map(),
    homes: Map(),
    machines: Map(),
    optional_schemes: [],
  }

  for at, name in options.other_web_schemes {
    invariant grammar.has_web_schemes(options.other_web_schemes[..at])

    grammar.declare(name, :web(name.lower_ascii()))
  }

  for at, shorthand in options.shorthands {
    invariant grammar.has_web_schemes(options.other_web_schemes)
    invariant grammar.has_shorthands(options.shorthands[..at])

    if not (1 <= shorthand.min_names <= shorthand.max_names) {
      fail :invalid_name_count(shorthand.name)
    }

    grammar.declare(shorthand.name, :project(shorthand))
    if not shorthand.needs_scheme { grammar.optional_schemes.push(shorthand.name) }
    grammar.declare_home(shorthand)
  }

  for at, prefix in options.prefixes {
    invariant grammar.has_prefixes(options.prefixes[..at])

    name = grammar.unused_name(prefix.name)
    grammar.prefixes[name] = prefix
  }

  for at, prefix in options.prefixes {
    invariant every done in options.prefixes[..at] {
      grammar.stays_explicit(done.expands_to) and grammar.closes_host(done.expands_to)
    }

    grammar.check_expansion(prefix)
    match grammar.machine_of(prefix) {
      :fixed(machine) => grammar.machines[prefix.name.lower_ascii()] = machine
      :unnamed => {}
      :changeable => fail :expansion_ends_in_host(prefix.name)
    }
  }

  for ending in options.domain_endings {
    if not hosts.is_ending(ending) { fail :invalid_ending(ending) }
  }

  grammar
}

fn Grammar.declare(edit self, name: Str, take opening: Opening) fails BadDeclaration {
  require opening is :web(_) | :project(_)
  proved require if opening is :project(shorthand) {
    @options.shorthands.has(shorthand) and name == shorthand.name
  }

  scheme = @unused_name(name)
  @schemes[scheme] = opening
}

fn Grammar.declare_home(edit self, shorthand: Shorthand) fails BadDeclaration {
  proved require @options.shorthands.has(shorthand)

  home = shorthand.home else return
  host = hosts.read(hosts.lower(home)) else fail :invalid_home(shorthand.name)
  if @homes.has(host) { fail :home_in_use(shorthand.name) }
  @homes[host] = shorthand
}

// Returns the name in lower case, if it's free to be declared.
fn Grammar.unused_name(self, name: Str) -> Text fails BadDeclaration {
  is_drive = paths.drive_of("{name}:", @options.path_style) is not none
  if not is_scheme(name) or is_drive { fail :invalid_name(name) }

  scheme = name.lower_ascii()
  if built_in(scheme) is not none or @schemes.has(scheme) or @prefixes.has(scheme) {
    fail :name_in_use(name)
  }

  scheme
}

fn Grammar.check_expansion(self, prefix: Prefix) fails BadDeclaration {
  claim if succeeds {
    @stays_explicit(prefix.expands_to) and @closes_host(prefix.expands_to)
  }

  // It's tried with a letter after it, since "." and "~" only mark a path when they stand alone.
  sample = prefix.expands_to + "x"
  (opening, rest) = @split_opening(sample) else fail :expansion_not_explicit(prefix.name)
  if opening is :package_url(_) | :unknown(_) { fail :expansion_not_explicit(prefix.name) }

  if ends_in_host(opening, rest.trim_suffix("x")) { fail :expansion_ends_in_host(prefix.name) }
}

// After https://a.test, the user's .evil.test or @evil.test would choose another host. A bare
// scheme names no host, so there the user is meant to choose one.
fn ends_in_host(opening: Opening, rest: Str) -> Bool {
  (authority, tail) = hosts.split_url(rest) catch _ { return false }
  if authority == "" or tail != "" { return false }

  match opening {
    :web(_) | :ssh | :file => true
    :tcp => hosts.cut_after_host(authority).1 is none
    :path | :search | :project(_) | :package_url(_) | :unknown(_) => false
  }
}

// The rest of this file defines the terms that the claims use, and is never compiled.

// Each of the caller's declarations is found under its name, and nothing hides it.
pub spec fn Grammar.has_declarations(self) -> Bool {
  @has_web_schemes(@options.other_web_schemes)
    and @has_shorthands(@options.shorthands)
    and @has_prefixes(@options.prefixes)
    and every prefix in @options.prefixes {
      @stays_explicit(prefix.expands_to) and @closes_host(prefix.expands_to)
    }
}

spec fn Grammar.has_web_schemes(self, names: [Text]) -> Bool {
  every name in names {
    @can_declare(name)
      and @schemes.get(name.lower_ascii()) is some(:web(scheme))
      and scheme == name.lower_ascii()
  }
}

spec fn Grammar.has_shorthands(self, shorthands: [Shorthand]) -> Bool {
  every shorthand in shorthands {
    @can_declare(shorthand.name)
      and @schemes.get(shorthand.name.lower_ascii()) is some(:project(found))
      and found == shorthand
  }
}

spec fn Grammar.has_prefixes(self, prefixes: [Prefix]) -> Bool {
  every prefix in prefixes {
    @can_declare(prefix.name)
      and @prefixes.get(prefix.name.lower_ascii()) == prefix
      and not @schemes.has(prefix.name.lower_ascii())
  }
}

spec fn Grammar.can_declare(self, name: Str) -> Bool {
  is_scheme(name)
    and built_in(name.lower_ascii()) is none
    and not (@options.path_style is :windows and name.size == 1)
}

// If this is a URL that has begun to name a host, it has also ended the name.
pub spec fn Grammar.closes_host(self, start: Str) -> Bool {
  opaque
  if start.cut(':') is (name, some(rest))
      and @has_hosts(name)
      and rest.starts_with("//")
      and rest.size > 2 {
    any at in 2..rest.size {
      hosts.ends_authority(rest, at)
        or (name.lower_ascii() == "tcp" and hosts.starts_port(rest, at))
    }
  }
}
