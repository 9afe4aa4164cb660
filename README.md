# locator
Some tools have one box for a source, where people type things like `notes:8080`, `me@box:docs` and `team/repo#main`. This package decides whether such a text is a web address, a local path, a remote login, a host and port, a project shorthand or a search, and gives you its parts. It never touches a disk or a network. When a fact would settle the matter, such as whether a file exists, it asks you.

## Classifying a text
Add the package with `stet add DIR me/locator`, where DIR is this folder. Then make a classifier for the forms that your tool supports, and give it a text and a way to answer its questions.

```stet
import me/locator { Answer, Classifier, Options, Question }

fn main() {
  classifier = Classifier.new(Options { forms: [:path, :login, :endpoint, :search] })

  for typed in ["todo.txt", "notes:8080", "how to cook", "me@box:2222", "https://example.com"] {
    Console.print(typed)
    match classifier.resolve(typed, question => answer(question)) {
      :decided(reading) => {
        Console.print("  is a {reading.location.form().title}, spelled {reading.spelling}")
        if reading.location is :endpoint(endpoint) {
          Console.print("  with the host {endpoint.host} and the port {endpoint.port}")
        }
      }
      :ambiguous(readings) =>
        Console.print("  could be {readings.map(reading => reading.spelling).join(" or ")}")
      :refused(refusal) => Console.print("  is refused: {refusal}")
    }
  }
}

// A real tool would look on the disk. Here the only file is todo.txt.
fn answer(question: Question) -> Answer {
  match question {
    :path_exists(path) => if path == "./todo.txt" { :yes } else { :no }
    :host_exists(_) | :project_exists(_) => :unsure
  }
}
```
That prints:
```text
todo.txt
  is a local path, spelled ./todo.txt
notes:8080
  is a host and port, spelled tcp://notes:8080
  with the host notes and the port 8080
how to cook
  is a search, spelled search:how to cook
me@box:2222
  could be ssh://me@box/~/2222 or ssh://me@box:2222
https://example.com
  is refused: a web address isn't accepted here
```

A *reading* is one thing that the text could mean. It has a `location`, which holds the typed parts, its `evidence`, which has a `reason` to show, and the `answer` that you gave about it. It also has a `spelling`, which is a way to write it that can't mean anything else.

**A spelling can hold a password or a token that was typed,** so take care where you show, log or save one. That's so even if the parts leave it out, as they do for `git+https://ann:token@github.com/team/repo`.

## Answering questions
You may be asked whether a file, a host or a project exists, and you answer `:yes`, `:no` or `:unsure`. You can always say `:unsure`, which never leads from a path to a search. A question about a host or a project carries part of the typed text, so say `:unsure` if looking it up would leak that.

- `resolve(text, answer)` calls your function for each question, and returns the verdict.
- `classify(text, facts)` lets you answer in your own time. It returns `:done(verdict)` or `:ask(question)`. Start with `Facts()`, set `facts[question]` to your answer, and call it again.
- `readings(text, facts)` asks nothing. It lists every reading, best first, for you to show as suggestions.

demo/main.stet answers from the real disk. Try `stet run demo/main.stet -- README.md me@box:docs 'team/repo#main'`.

## How the winner is chosen
Text is *explicit* if its beginning says what it is. It may begin with a scheme such as `https:`, or with a prefix or a shorthand's name that you declared. It may be a link in angle brackets. Or it may be a *marked* path, which is one that begins with `./`, `../`, `/`, `~/` or `file:`, in quotes or not. Explicit text gets that one reading or a refusal, and nothing is asked.

Any other text is *guessed* at, which means that it's tried as each form that you enabled. Each reading gets a rank from its evidence and your answer about it, and the highest rank wins. So `notes:8080` is a file if you say that there is one. If there's no such file it's a host and port, and if there's no such host either it's a search. Readings that tie are all returned, as `:ambiguous`, for your user to choose from.

| Form | Typed | Spelling | Parts |
|-|-|-|-|
| `:web` | `example.com/a` | `https://example.com/a` | scheme, user_info, host, port, path, query, fragment |
| `:path` | `notes`, or on Windows `C:notes` | `./notes`, `C:.\notes` | anchor, names, text |
| `:login` | `me@box:docs` | `ssh://me@box/~/docs` | user, host, port, path |
| `:endpoint` | `notes:8080` | `tcp://notes:8080` | host, port |
| `:project` | `team/repo#main` | `project:team/repo#main` | shorthand, owner, name, revision, folder, addresses |
| `:search` | `how to cook` | `search:how to cook` | the text |

## What you can rely on
These are proved for every text, and for any options that `Classifier.new` accepts:
- A scheme before `://`, or a leading `./`, is never guessed at.
- If paths are enabled, a search doesn't win over a possible file until you've said that there's no such file, unless the text asks for one, as `search:notes` does.
- A spelling gives the same parts when it's typed back, whatever exists by then.
- You never get a form that you didn't enable, a tie is never dropped, and no question that you've answered is asked again.
- No host name, user, path or project begins with `-`, so none looks like an option to a program that you pass it to.
- No text can make the package panic, short of using up its memory.

It's only tested that each form's parser accepts valid text and finds the right parts in it, that the right readings are guessed with the ranks below, and that a question is asked only when its answer could matter. Windows paths are tested as text, and not on Windows. [Proofs and tests](#proofs-and-tests) gives the full lists, with their exceptions.

The rest of this page gives the detailed rules and limits, and NOTES.md has the finer points.

## Ranking
A reading's rank depends on its evidence, and on your answer to whether its file, host or project exists. An IP address or localhost counts as existing.

| Evidence | Example | Yes | Unsure | No |
|-|-|-:|-:|-:|
| explicit | `./notes`, `ssh://box`, `wiki:Otter` | 100 | 100 | 100 |
| drive_letter | `C:notes` on Windows | 90 | 90 | 90 |
| user_host_path | `me@box:docs` | 80 | 80 | 80 |
| file_name | any text without a NUL | 70 | 30 | 12 |
| host_and_port | `notes:8080` | 68 | 48 | 8 |
| web_host | `www.a.test`, `notes:8080/a`, or a host with one of `domain_endings` | 67 | 47 | 7 |
| user_at_host | `me@box` | 66 | 46 | 6 |
| project_shape | `team/repo` | 65 | 45 | 5 |
| host_and_path | `box:docs` | 64 | 44 | 4 |
| loose_host_and_path | `box:my docs`, `C:notes` | 63 | 15 | 3 |
| site_name | `wiki`, `node.js` | 62 | 11 | 2 |
| machine_name | `box` | 61 | 10 | 1 |
| any_text | a search | 20 | 20 | 20 |

Each of `domain_endings` is one label or several, such as `lan` or `home.arpa`. A host has it if, apart from case and the host's final dot, it ends in a dot and that ending. `Classifier.new` refuses one that isn't labels that a host could have, joined by single dots, such as `.lan` or `*.lan`. A site with any other ending loses to a project or a search until you say that its host exists, so `onet.pl/sport` is a project, and `example.xyz/reset?token=abc` is a search.

## What's dropped from the text
ASCII whitespace around the text is dropped. So are these invisible marks in front of it, in any mix with that whitespace: U+00A0, U+200B to U+200F, U+202A to U+202E, U+2066 to U+2069, and U+FEFF. What's left is read as if it alone were typed. Anywhere else they stay, so a file whose name begins with one needs `./`.

## Paths
With `path_style: :windows`, `.\`, `\` and `C:\` mark a path too. There a path such as `\\.\pipe\a` or `\\?\C:\a` has the anchor `:device`, and its names begin with the device's.

A marked path may be in quotes, as file managers and terminals paste it. `'/tmp/a b '` is the path inside, with every space kept. The quotes have to be a pair of `"` or of `'` around the whole text, with no other of that kind between them.

On Windows, the separators straight after `file:` are counted, whether they're `/`, `\` or escaped. If a drive follows them, the path starts at that drive. Otherwise three mean the root, and the path's `text` keeps the last one. Four or more mean a share or a device, and it keeps the last two. So Word's `file:///\\server\share` is `\\server\share`.

## Links that are copied out of a message
A *link* is text that begins with `http://` or `https://`, in any case. *Sentence marks* are `.`, `,`, `;`, `:`, `!`, `?` and ASCII whitespace.

A link may be in angle brackets, with any sentence marks after them, as in `<https://example.com/a>,`. If the text has no other `<` or `>`, it's explicit, and gets the parts or the refusal of the link inside. This needs no option.

With `drops_sentence_marks: true` in the options, a link that's typed without brackets loses all the sentence marks at its end, so `https://example.com/a.` is read as `https://example.com/a`. That's off by default, and never applies to a guessed address, another scheme or text with a prefix. It has two limits:
- A link that really ends in a sentence mark loses it, unless it's in brackets.
- A final `)` is never dropped, even if it belongs to the sentence.

Either way, the spelling is the bare link, and it names a project as any other link does. But with the option on, a spelling is in brackets if it would give other parts without them. So `<https://example.com/a.>` is the spelling both of itself and of `example.com/a.`. A `<` or `>` inside those brackets is written `%3C` or `%3E`.

A `\` in a link's path isn't the `/` that a browser takes it for. `https://example.com/a\..\b` has the path `/a%5C..%5Cb`, but its spelling keeps the backslashes, and a browser would open `/b`.

## What's never guessed
So that a path, a password or a token stays private, text isn't guessed to be a search, whichever forms are enabled, if it:
- begins with a quote and then a path's mark, as `"/a" "/b"` does;
- begins, after one quote or none, with `~`, `$` or `%` and then anything but an ASCII digit, and has a path separator before any whitespace, as `~ann/notes` and `$HOME/notes` do;
- has no whitespace, and has a `:` with an `@` somewhere after it, as `ann:secret@example.com` does;
- or has no whitespace, and has `://`, as `(https://example.com/a)` does.

Such text gets the best of its other readings, and is refused if it has none. Nothing is expanded, so as a path `$HOME/notes` is `./$HOME/notes`. To search for it, put `search:` in front, as in `search:from:ann@example.com`.

A path in any other wrapping can be searched for, such as one in backticks or curly quotes, or after PowerShell's `&`. So can `ann:my secret@example.com`, since it has a space.

Text with `://` and no whitespace isn't guessed to be a login either, unless a `user@` comes before the host's colon, as in `me@box://srv/a`. So `jdbc:postgresql://db/app` isn't a login to `jdbc`. That has two limits:
- To search for such text you need `search:`, and to log in with no user you need `ssh://`.
- A link among other words, as in `why is https://a.test down`, can still be searched for, along with any token in it.

So that an error message can be searched for, text isn't guessed to be a login if:
- whitespace comes straight after the host's colon, as in `localhost: connection refused`;
- or it has no `user@`, and that colon is followed by ASCII digits, then one more colon or none, and then whitespace, as in `127.0.0.1:5432: connection refused`.

To reach a remote file whose name begins that way, put `./` before the name, as in `box:./2026 taxes.pdf`.

Other text with a colon can still be a login that you didn't mean:
- `name:password@host` can be read as one. `ann:secret@example.com` is a login to the host `ann`, and `ann@corp.com:secret@example.com` is one to `corp.com`, with the password in its path.
- `localhost:3000/api returned 500` is one too, to the file `3000/api returned 500`.

Whitespace here is of any kind, and `\` is a separator only with `path_style: :windows`.

## Your own prefixes and shorthands
A *prefix* is an abbreviation for the beginning of some explicit text. A *shorthand* is a way to write a project, and its name is its scheme. You declare both in the options.
```stet
Options {
  forms: [:web, :project],
  other_web_schemes: ["ftp"],
  // wiki:Otter
  prefixes: [Prefix { name: "wiki", expands_to: "https://en.wikipedia.org/wiki/" }],
  // These replace the default one, which is named "project".
  shorthands: [
    Shorthand { name: "gh" },  // team/repo#main, or gh:team/repo#main
    Shorthand { name: "npm", lead: "@", revision_mark: :at },  // @scope/package@1.2
    Shorthand { name: "lab", max_names: 20, needs_scheme: true },  // only lab:group/sub/repo
  ],
}
```
Typed text can't change a prefix's host, so `Classifier.new` refuses one that ends in a host's name. Write `https://a.test/` or `\\server\`, and not `https://a.test` or `\\server`.

So that it can go in a URL, a project's revision can't have `..` as one of its pieces between `/` and `\`, even if a dot is written `%2e`. `main..dev` is valid.

## Homes
A shorthand may declare its *home*, which is the one host that its projects are on, as in `Shorthand { name: "gh", home: "github.com" }`. `Classifier.new` refuses a home that isn't a host, or that another shorthand has. Hosts match only if they're the same apart from case.

With a home, one final `.git` is dropped from a project's name, which can't then end in another. A folder may follow the names after `//`, as in `team/repo//docs/api#main`. Its pieces have to be valid names, and don't count toward `max_names`.

Such a project has three `addresses`, with the home in lower case and without the shorthand's lead. For `team/repo//docs#release/1.2` they are:

| Field | Address |
|-|-|
| `https` | `https://github.com/team/repo.git` |
| `ssh` | `ssh://git@github.com/team/repo.git` |
| `page` | `https://github.com/team/repo/tree/release%2F1.2/docs` |

A page has `/tree/` only with a revision or a folder, and `/-/tree/` instead if the shorthand's number of names can vary. `HEAD` stands in for a missing revision. With `drops_sentence_marks` on, a page gets a final `/` if it wouldn't name its project without its last dots, as with `team/repo.`. A page can still lose the last dot of its folder or revision when it's read back, and a browser reads `/tree/./docs`, for the valid revision `.`, as the revision `docs`.

An http or https address, or a login, stays what it is. But if projects are enabled, and it's on a home and has no port, its reading also has a `named_project`, which holds the `project` and a `spelling` for it. So `git@github.com:team/repo.git` and `https://github.com/team/repo/` both name `gh:team/repo`.

The path, less a slash at either end, has to be names that the shorthand allows. In a web address, `/-/tree/REVISION` may follow them, or `/tree/REVISION` if their number is fixed, and then `/FOLDER`. The revision is percent-decoded once, and the rest of the reading's `path` is taken as it is. Users, queries and fragments are ignored, and any other path names no project.

Only the text is looked at, which has two limits:
- A link's revision is one piece of its path, so `tree/release/1.2` is the revision `release` and the folder `1.2`.
- A site's own page, such as `/settings/profile`, can pass for a project.

## Package managers' URLs
A package manager's `git://`, `git+https://` or `git+ssh://` URL is an explicit project if it's on a home and has no port, and is refused otherwise. The refusal names the host or the port as the fault, or the scheme if no shorthand has a home. Its user is checked as in an https address, or for `git+ssh` as in a login, and isn't one of the parts. A revision may follow the names after `#` or `@`, and isn't decoded. Both of those after the host, or a `?` or `=` there, as in `#egg=repo`, get it refused. Your own declaration of one of these three names wins, and a prefix can't expand to such a URL.

In a `git+ssh://` URL, the colon after the host means a slash, as in npm's `git+ssh://git@github.com:team/repo.git`, unless only digits or nothing stand between it and the next `/`, `?`, `#` or the end. So an owner that's all digits needs a slash before it.

## Proofs and tests
### What's proved
These hold for every text, set of answers and set of options that `Classifier.new` accepts, in each call that returns. After each rule is the name of its law in proved.stet, or of the function whose claims state it.

They share one gap. Each form has a parser, and it's only tested that the parser accepts valid text and finds the right parts in it. That includes where a URL's host begins and ends, and how it's put in lower case. Where a rule says "that very path", it's about the path's `text`, and not its `anchor` or `names`.

**What's dropped.** The text loses the ASCII whitespace around it and the listed invisible marks in front of it (`padding.trim`), and the rules below are about what's left. Any mix of those in front changes no reading, question or verdict (`padding_in_front_changes_nothing`).

**Marked paths.** Nothing is asked about these, nor about the schemes, links and prefixes that follow.
- A leading `./` gives that very path (`dot_slash_decides`), and a marked path in quotes gives the very path that's inside (`quoted_path_decides`). Either is refused only if paths aren't enabled or it has a NUL. A `file:` URL in quotes is only tested.
- On Windows, text that begins with `file:` never gives a path whose `text` begins with three separators (`file_url_has_no_third_separator`). Which separators it keeps is only tested.

**Schemes.**
- A built-in scheme gives its own form or a refusal (`built_in_scheme_decides`).
- Text that begins with any scheme and `://` is never guessed at (`any_scheme_decides`), and nor is text with a famous scheme such as `mailto:` (`famous_scheme_decides`). A scheme is a letter, and then letters, digits, `+`, `-` or `.`. It's only tested that an unsupported one, such as `javascript:`, is refused.
- The name of your own shorthand or web scheme, in any case, gives what that form's parser reads from the rest. It's refused only if the parser refuses it or the form isn't enabled (`own_shorthand_decides`, `own_web_scheme_decides`).

**Links.** A link goes whole to the parser of web addresses, and is refused only if that refuses it or web addresses aren't enabled. What's left of the link is its spelling, unless `drops_sentence_marks` is on and it still ends in a sentence mark.
- In angle brackets, it loses only the brackets, the sentence marks after them and any whitespace at its end. It's never a search, as a winner or in `readings` (`bracketed_link_decides`).
- Without brackets, it loses all of its last sentence marks if that option is on, and nothing else (`link_loses_only_sentence_marks`).

**Prefixes.**
- A prefix gives the parts that its expansion would if that were typed. But a link keeps its last sentence marks, and on Windows a path may be refused instead (`prefix_decides`).
- If a prefix expands to a web address, a login or an endpoint, with anything after the `//`, nothing that's typed after it changes the host (`prefix_keeps_its_host`).

**Searches.** `search:`, or a prefix that expands to it, can search for anything. Otherwise:
- If paths are enabled, a search wins only once you've answered `:no` for `./text`, unless the text has a NUL (`search_waits_for_the_file`). `readings` can list the search before then.
- Text of the four private shapes above is never a search, as a winner or in `readings` (`private_text_is_not_searched`). For a quote and then `file:`, that's only tested.

**Verdicts and questions.**
- A verdict holds all the readings that rank highest, and no others, so it drops no tie. Text is refused only if it has no reading (`best_evidence_wins`). A question that wasn't answered counts as `:yes` there. It's only tested that any other answer to it would give the same winners.
- A form that you didn't enable never wins, and a question that you've answered isn't asked again (`Classifier.classify`).
- `readings` is in order of `rank()`, in which a question that wasn't answered counts as `:unsure` (`Classifier.readings`).
- `resolve` returns the verdict that `classify` gives for the answers that your function gave, so these rules hold for it too. It asks nothing if `classify` wouldn't, and fails exactly when your function does (`Classifier.resolve`). The one line that calls your function, in `ask`, is only tested.

**Projects.**
- Only an http or https address or a login has a `named_project`. It has to be on the home of that project's own shorthand, with no port, and projects have to be enabled (`named_project_is_on_its_home`).
- A package manager's URL gives a project only if it's on that project's own home (`package_url_is_on_its_home`).
- A project has addresses if its shorthand has a home, and not otherwise. Each begins with `https://` or `ssh://git@`, that home in lower case, and a slash (`addresses_are_on_the_home`).

**Every reading.**
- If you give its spelling to the same classifier, you get the same parts, whatever the facts are (`spelling_parses_one_way`). That goes for a named project's spelling too (`named_spelling_parses_one_way`).
- No host name, user, path, project owner, project name, folder or revision begins with `-`, in a named project either (`nothing_looks_like_an_option`). A search's text may, and so may one of a local path's `names`, such as a share's server. For a web address's user, that's proved before you decode it, and only tested after.

The line `must not panic` in locator.stet is what rules out a panic.

### What's checked on every call
On Windows, each path that comes from a prefix is compared with the machine that the prefix names, and is refused if they differ. Finding the machine in a path is only tested, and only as text. That covers shares, `file:` URLs, and device paths such as `\\?\UNC\server`. A prefix that goes through one of Windows's aliases, such as `\\?\GLOBALROOT\`, can't be declared unless it names a disk. The check doesn't see through links, mapped drives or a device that another vendor's driver adds.

### What's only tested
- That each form's parts are the right ones, that valid text and declarations are accepted, and which readings are guessed. That includes keeping an error message, or text with `://`, from being a login. Web addresses are compared with the url package.
- That text which isn't a link keeps its parts and questions with the option on, that other text with brackets isn't explicit, and that a spelling or a page changes only where it has to.
- That each of a project's addresses names the same shorthand, owner and name when it's read back, and that a browser would stay in that project.
- That an address on a home does name a project, and which one, against a model.
- That a package manager's URL gives the right parts, with a colon or a slash, that it's refused for a port or a bad user, and that a refusal names the right fault.
- That a domain ending is refused unless it's labels, and otherwise counts for just the hosts that end in it.
- That a revision has no `..` piece, against the url package's way of resolving a path.
- That a host is put in lower case and stays the same host, and that no name holds an invisible character or turns into an address when it's looked up.
- That `../`, `/`, `~/` and Windows's marks are recognized, and that the ranks are those in the table above.
- That a question is asked exactly when its answer could change the winners, against a model that tries every answer, and that the questions come to an end.
- That an IP address isn't shown with a leading `-`.
