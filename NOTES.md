# Notes

## Open questions about the spec
None.

## Rules that must always hold
1. If I type a scheme or a leading `./`, I get that reading or a refusal. It's never taken for something else, and nothing is asked.
2. What may be the name of my file isn't sent to a search until the caller has said that there's no such file.
3. Every spelling, including a named project's, gives the same parts when I type it back, whatever exists by then.
4. I never get a form that the tool didn't enable.
5. The caller is only asked what could change the outcome, and is never asked the same thing twice.
6. The best evidence wins, and a tie is shown to me and isn't settled in silence.
7. No host, user, path or project that I type can be taken for an option by the program that it's passed to.
8. If a prefix names a host or a local folder, nothing that I type after it takes me to another host.
9. A path that I paste in quotes, or that begins at someone's home folder or at a variable, isn't sent to a search unless I ask for one. Just the shapes that README.md gives count.
10. Nor is text of the shape name:password@host.
11. An address is taken for a project only if it's on that project's own home.
12. Each address that a project gives is on its home, and names the same shorthand, owner and name when it's read back.
13. A link in angle brackets is never sent to a search, and nothing is asked about it.
14. Nothing is dropped from the middle of my link.
15. Text that has `://` and no whitespace isn't sent to a search unless I ask for one.
16. The invisible marks that README.md lists, in front of my text, never change its readings or questions.
17. Every domain ending that's accepted counts for the hosts that end in it.

## Other rules
- `search:notes` is a search with no question, even while `notes` may be a file.
- A tool without paths is never asked about files. Text such as `./notes` or `/etc/hosts` is refused there, and isn't searched for.
- An explicit scheme is any name with a scheme's syntax before `://`. Before a lone `:`, it's a built-in name, one of the caller's own, or a famous one such as `mailto`, `data` or `javascript`. So `data:5432` is refused, and has to be written `tcp://data:5432`.
- `sip:ann@a.test` and `my_app://open` aren't explicit, and are guessed at. The first may be scp's host:path.
- A file whose name ends in a space is written as in `'./notes '` or `file:notes%20`.
- An invisible mark stays if it comes after a quote, a `<`, a scheme or a prefix.
- Whitespace before a link's closing `>` is dropped, as it is after any text. With whitespace after the `<`, it isn't a link in brackets.
- With `drops_sentence_marks` on, rule 3 outranks the bare link. So `<https://example.com/a.>` keeps its brackets in its spelling, and the guess `example.com/a.` and a prefix's link get them.
- With that option on, rule 12 gives the page of `gh:team/repo.` a final `/`. A page can still lose the last dot of its folder or revision when it's read back, since that's the same project.
- A vertical tab isn't ASCII whitespace, and so isn't a sentence mark.
- `file:` is a path's mark in quotes too. So `"file:///tmp/a"` is a path, and the phrase `"file: not found"` needs `search:`.
- Apart from a pair around a marked path, quotes are ordinary characters in a path, as are `$HOME`, globs and `~ann`. Only `~` alone or before a separator is the home folder, and the caller expands it.
- A path in any other wrapping can be searched for, such as one in backticks or curly quotes, or after PowerShell's `&`. So can `ann:my secret@example.com`, since it has a space.
- A site whose ending isn't listed loses to a project or a search until the caller says that its host exists. So `onet.pl/sport` is a project, and `example.xyz/reset?token=abc` is a search.
- A reading that has no rival wins without a question, so a decided path or host may not exist.
- `me@box:2222` is ambiguous, between a port and a file named 2222.
- A guessed web address gets https, except that port 80 gets http, as does a loopback host on any port but 443. Text with a space or a `user@` is never guessed to be one.
- Host names are put in lower case, except in a login, where one may be an ssh alias. One that isn't ASCII isn't converted to Punycode.
- Addresses such as `127.1` and `010.0.0.1`, any address in wide digits, IPv6 zones, and IPv6 without brackets aren't hosts.
- Beyond ASCII, a host or a login's user can hold only letters, marks and digits, and no invisible ones.
- A domain ending may be a number, or begin with `-`, as a host's last labels may. One such as `рф.1` is refused, since a host beyond ASCII can't end in a number.
- In a web address, a `%` is left as typed even where it begins no escape, as browsers leave it.
- A `?` or `#` in the path of a `file:` or `ssh:` URL is refused, and so is a password in a login.
- A user that begins with `-` is refused, in a web address as in a login, even if it's written `%2D`. So is a login's user that ends in `\`.
- `file://box/docs` is a share on Windows, and is refused on Unix.
- `file://localhost/` is read as `file:///` is, so on Windows `file://localhost//C:/a` is on the drive C, and `file://localhost/c%24/a` is `/c$/a` and not a share.
- In a `file:` URL, `%2F` is a separator, so `file:///a%2F..%2Fb` is `/a/../b`. `C|` isn't a drive.
- Schemes and declared names ignore case. A declaration can take over a name such as `data` or `git+https`, but not a built-in one, nor on Windows a single letter.
- A prefix is an abbreviation and not a fence: typed text can still climb out of its folder with `..`, as in `wiki:../admin`.
- A prefix that stops before any host, such as `https://`, `file:` or `\\`, lets the user choose any. One that stops after a user, such as `ssh://me@`, can't be declared.
- On Windows, text is refused if it would turn a prefix's local path into a share, as `\server` would after `\`, or if it puts a `..` in a prefix's device path, such as `\\.\pipe\`.
- On Windows, a prefix can't be declared if its text doesn't show which machine it's on, as with `\\?\Global\…`, `\\;…` and `\\?\GLOBALROOT\…`. A disk or a shadow copy, as in `\\?\GLOBALROOT\Device\HarddiskVolume1\`, is allowed.
- A revision such as `..%2Fx`, `..?x` or `..#x` is valid. A project's page escapes it, and a caller that builds its own URL has to.
- `.` is a valid revision, though a browser reads its page's `/tree/./docs` as the revision `docs`.
- `github.com.` and `www.github.com` aren't the home `github.com`. A home that's an IP address matches however that address is written.
- A colon with no digits after it, as in `https://github.com:/team/repo`, is no port. `:443` and `:22` are ports.
- Only a lower-case `.git` is dropped, and only from the last name. An owner or a folder can end in it.
- In a link's revision, a `%` that begins no escape stays as typed, and escapes that don't spell UTF-8 name no project. `HEAD` there is the revision `HEAD`.
- An `ssh:` URL names a project by its decoded path, so `ssh://git@github.com/team/%72epo` names `team/repo`. `https://github.com/team/%72epo` and `git@github.com:team/%72epo` name none.
- A package manager's URL can't have a folder. Where a shorthand has a home but projects aren't enabled, it's refused for that, whatever its host and port.
- In a `git+ssh://` URL, the host follows the last `@` before any `/`, `?` or `#`. So `git+ssh://git@github.com:repo@v1` is on the host `v1`, and needs `#v1`. An owner that's all digits needs a slash before it.
