# Notes

## Open questions about the spec
None.

## Rules that must always hold
- If I type a scheme or a leading `./`, or paste a link in angle brackets, I get that reading or a refusal. It's never taken for something else, and nothing is asked.
- What may be the name of my file isn't sent to a search until the caller has said that there's no such file.
- My private text isn't sent to a search unless I ask for one. That's a path in quotes or at someone's home folder or a variable, name:password@host, and text that has `://` and no whitespace. Just the shapes that README.md gives count.
- Every spelling, including a named project's, gives the same parts when I type it back, whatever exists by then.
- I never get a form that the tool didn't enable.
- The caller is only asked what could change the outcome, and is never asked the same thing twice.
- The best evidence wins, and a tie is shown to me and isn't settled in silence.
- No host, user, path or project that I type can be taken for an option by the program that it's passed to.
- If a prefix names a host or a local folder, nothing that I type after it takes me to another host.
- An address is taken for a project only if it's on that project's own home. Each address that a project gives is on that home, and names the same shorthand, owner and name when it's read back.
- Nothing is dropped from the middle of my link.
- The invisible marks that README.md lists, in front of my text, never change its readings or questions.
- Every domain ending that's accepted counts for the hosts that end in it.

## Other rules
### Schemes and guesses
- Before a lone `:`, a scheme is a built-in name, one of the caller's own, or a famous one such as `mailto`, `data` or `javascript`. So `data:5432` has to be written `tcp://data:5432`, and `sip:ann@a.test` is guessed at, since it may be scp's host:path.
- Schemes and declared names ignore case. A declaration can take over a name such as `data`, but not a built-in one, nor on Windows a single letter.
- A tool without paths is never asked about files. Text such as `/etc/hosts` is refused there, and isn't searched for.
- A reading that has no rival wins without a question, so a decided path or host may not exist.
- `me@box:2222` is ambiguous, between a port and a file named 2222.
- A guessed web address gets https, except that port 80 gets http, as does a loopback host on any port but 443. Text with a space or a `user@` is never guessed to be one.

### Paths
- `file:` is a path's mark in quotes too. So `"file:///tmp/a"` is a path, and the phrase `"file: not found"` needs `search:`.
- Apart from a pair around a marked path, quotes are ordinary characters in a path, as are globs and `~ann`. Only `~` alone or before a separator is the home folder, and the caller expands it.
- `file://box/docs` is a share on Windows, and is refused on Unix. Only a `//` that isn't escaped begins a host, so on Unix `file:%2F%2Fbox/a` is `//box/a`.
- `file://localhost/` is read as `file:///` is, on either system, and so is `file://` alone.
- A `file:` URL is percent-decoded, so `%2F` is a separator, and `file:notes%20` is a name that ends in a space. A drive there needs its colon, and `C|` isn't one.
- A `?` or `#` in the path of a `file:` or `ssh:` URL is refused.

### Hosts, users and links
- Host names are put in lower case, except in a login, where one may be an ssh alias. One that isn't ASCII isn't converted to Punycode.
- Addresses such as `127.1` and `010.0.0.1`, any address in wide digits, IPv6 zones, and IPv6 without brackets aren't hosts.
- Beyond ASCII, a host or a login's user can hold only letters, combining marks and digits, and no invisible ones.
- A domain ending may be a number, or begin with `-`, as a host's last labels may. One such as `рф.1` is refused, since a host beyond ASCII can't end in a number.
- A user that begins with `-` is refused, in a web address as in a login, even if it's written `%2D`. So is a login that has a password, or whose user ends in `\`.
- In a web address and in a link's revision, a `%` that begins no escape is left as typed, as browsers leave it.
- Whitespace before a link's closing `>` is dropped, as it is after any text. With whitespace after the `<`, it isn't a link in brackets.
- A vertical tab isn't ASCII whitespace, and so isn't a sentence mark.

### Prefixes
- A prefix is an abbreviation and not a fence: typed text can still climb out of its folder with `..`, as in `wiki:../admin`.
- A prefix that stops before any host, such as `https://`, `file:` or `\\`, lets the user choose any. One that stops after a user, such as `ssh://me@`, can't be declared.
- On Windows, text is refused if it would turn a prefix's local path into a share, as `\server` would after `\`, or if it puts a `..` in a prefix's device path, such as `\\.\pipe\`.
- On Windows, a prefix can't be declared if its text doesn't show which machine it's on, as with `\\?\Global\…`, `\\;…` and `\\?\GLOBALROOT\…`. A disk or a shadow copy, as in `\\?\GLOBALROOT\Device\HarddiskVolume1\`, is allowed.

### Projects
- A revision such as `..%2Fx`, `..?x` or `..#x` is valid. A project's page escapes it, and a caller that builds its own URL has to.
- `github.com.` and `www.github.com` aren't the home `github.com`. A home that's an IP address matches however that address is written.
- A colon with no digits after it, as in `https://github.com:/team/repo`, is no port. `:443` and `:22` are ports.
- Only a lower-case `.git` is dropped, and only from the last name. An owner or a folder can end in it.
- A link whose revision has escapes that don't spell UTF-8 names no project. `HEAD` there is the revision `HEAD`.
- An `ssh:` URL names a project by its decoded path, so `ssh://git@github.com/team/%72epo` names `team/repo`. `https://github.com/team/%72epo` and `git@github.com:team/%72epo` name none.
- A package manager's URL can't have a folder. Where a shorthand has a home but projects aren't enabled, it's refused for that, whatever its host and port.
- In a `git+ssh://` URL, the host follows the last `@` before any `/`, `?` or `#`. So `git+ssh://git@github.com:repo@v1` is on the host `v1`, and needs `#v1`.
