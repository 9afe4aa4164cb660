# Reviews
The bugs below are fixed, and the owner has settled the questions. README.md and NOTES.md say what holds today.

## 2027-01-09, at d917837
**Two bugs were found.** Every form is enabled, there's no such file, and hosts and projects are unsure. The shorthand `gh` has the home `github.com`.

### Bugs
1. **On Windows, a share's link in the shape that Word and Outlook write gives a path that isn't the share's.**
   - Input: `file:///\\server\share\a.docx`, with `path_style: :windows`.
   - Right answer: a `text` that begins with two separators, as `\\server\share\a.docx` does, since `text` is said to be ready to open. By the URL standard, and to Node's `URL`, the input is `file://///server/share/a.docx`. NOTES.md says that's the share, and the ticket in 660217c called a text with three separators a fault.
   - What it did: it decided on the anchor `:share` and the right names, but with the text `/\\server\share\a.docx`. Python's `PureWindowsPath` finds no share in that, and reads it as the local `\server\share\a.docx`. It wasn't tried on Windows itself.
   - The same happens in quotes, with `%5C` for each `\`, and through a prefix that expands to `file:///\\server\share\`. `file://\\server\share\a.docx` gives `//\\server\share\a.docx`. And `file:\\\C:\Users\a`, which Node reads as `C:\Users\a`, is a share on a server named `C:`.
2. **A domain ending with a dot in it is accepted and then ignored, so its addresses go to a search.**
   - Input: `printer.home.arpa/setup?token=abc`, with `domain_endings: ["home.arpa"]`.
   - Right answer: the web address. README.md gives a host with one of `domain_endings` the rank 47, against a search's 20, and nothing says that an ending has to be a single label. If it has to be, `Classifier.new` should refuse this one.
   - What it did: `Classifier.new` succeeded, and the whole text was a search, token included. Without the query it was the project `gh:printer.home.arpa/setup`. With the ending `arpa`, both are web addresses.
   - The endings `co.nz`, `corp.example` and `.lan` are ignored too.

### What was tried
It all went through a caller that isn't committed, and was aimed at what the last review left out.
- About 120 texts by hand, mostly `file:` URLs as other programs write them, and other tools' ways to write a host or a login.
- 60,000 `file:` URLs that Python made from known Unix and Windows paths. Each gave its path back. Each mix of up to five `/` and `\` after `file:` was also compared with Node, where Node gives a path.
- 40,000 projects built from known parts, under 400 random shorthands that varied the name, lead, mark, counts and home. Each gave its parts, and its three addresses named it.
- About 1,270 random prefixes with Windows paths on, and 100 texts after each, against Python's `ntpath`. None reached another host, except after a prefix that names none, such as `\\?\\\`, or that begins with more than two separators.
- The spellings of 490 logins against `ssh -G` of OpenSSH 9.2. It drops a host's last dot, reads a bare `+` in a user as a space, and refuses port 0, a second bare `@`, and a host that's IPv6 or isn't ASCII. Otherwise the user, host and port agreed.
- Times with 1,600 shorthands that tie, 64,000 prefixes, 64,000 endings, and a host of 640,000 combining marks out of order. Each took under a second.

### For the owner to decide
These keep to the rules as they're written, but could hurt a user. Worst first. The last review's eight are still open.
1. **Should name:password@host be guessed to be a login?** `ann:secret@example.com` is a login to the host `ann` with the path `secret@example.com`. `ann@corp.com:secret@example.com` is one to `corp.com`, and nothing is asked. The password stays out of a search, but would go to a machine that it wasn't meant for.
2. **Should a site with an ending that isn't listed lose to a project or a search?** With the default endings, `onet.pl/sport` is the project `gh:onet.pl/sport`, and `example.xyz/reset?token=abc` is a search. They're web addresses only once the caller says that the host exists.
3. **Should a path be protected in other wrappings?** Each of these is a search: `& 'C:\Users\ann\a.pdf'` as it's written for PowerShell, a path in backticks, and `<file:///home/ann/a>`.
4. **Should `%2F` in a `file:` URL be a separator?** `file:///a%2F..%2F..%2Fetc` is `/a/../../etc`, so the URL has no `..` piece and the path has two.
5. **Should `file://localhost/c%24/a` be a share on Windows?** Python writes `\\localhost\c$\a` that way. It's read as `/c$/a` on the current drive.
6. **Should a page keep the last dot of its folder or revision?** With `drops_sentence_marks` on, the page of `gh:team/repo//docs.` is read back with the folder `docs`. It's still the same project.

## 2027-01-09, at 60ed084
**No bug was found.**

### What was tried
All of it went through a caller that isn't committed, except for the demo.
- About 350 texts by hand: each form's edges, both path styles, `drops_sentence_marks` on and off, some 30 prefixes, and shorthands with one name, a varying number of names or an IPv6 home.
- About 190,000 generated web addresses, and each character up to U+2FFFF in a host, against Node's `URL`. Where both accept the text, the host is the same, except that `ẞ` becomes `ß` here and `ss` in Node 22. The other parts agree too, apart from escapes and the `\` below.
- About 1,500 logins against `git fetch-pack --diag-url`. In 33 git refused the text or read it another way. The 24 of those that were looked at had a path that begins with `-` or `//`, or whose second character is `~`.
- About 300,000 generated texts, with each spelling and each project's three addresses read back. All gave the same parts, or the same project.
- 12,000 texts with random sets of forms, under all 27 mixes of answers, against the ranks in README.md. No winner or tie differed, no question came twice, and nothing was asked where every mix gave the same verdict.
- Texts of 500,000 and 4,000,000 characters, mostly of one repeated piece. The time grew in step with the size.
- README.md's example in a new project, and the demo on dangling, looping and outward links, and on names with tabs or invalid UTF-8.

### For the owner to decide
These keep to the rules as they're written, but could hurt a user. Worst first. Every form is enabled, there's no such file, and hosts are unsure unless it says otherwise.
1. **Should a copied link with anything else around it go to a search?** Each of these is a search for the whole text, along with any token in it: `"https://a.com/reset?token=abc"`, `(https://example.com/a)`, `<https://a.com/a>)`, `<URL:https://a.com>`, and a link after a no-break space.
2. **Should text with `://` that isn't explicit be guessed at?** `jdbc:postgresql://db/app?password=secret` and `my_app://open?token=abc` are logins to the hosts `jdbc` and `my_app`. Once the caller says that there's no such host, they're searches, secret included. So is `ann:my secret@example.com`, since its password has a space.
3. **Should a pasted path be protected behind an invisible mark or curly quotes?** On Windows, `C:\Users\ann\a.pdf` after U+202A, which a file's Properties dialog can add, is a search. So are `./a` after U+FEFF, and `“/tmp/a”`.
4. **Should a local server's address with a space be a login?** `localhost:3000/api returned 500` and `127.0.0.1:8080/my page` are ssh logins to the files `3000/api returned 500` and `8080/my page`. No answer about hosts can change that, since those hosts count as existing.
5. **Should a `\` in a link's path mean what it does to a browser?** `https://example.com/a\..\b` has the path `/a%5C..%5Cb`, but its spelling keeps the backslashes, and Node's `URL` reads that as `/b`. So the parts and the spelling open different pages. The host is the same.
6. **Should `git+ssh://git@github.com:team/repo.git` be read?** npm takes that shape. It's refused with "the scheme git+ssh: isn't supported here", though the scheme is supported and the host is a home.
7. **Should Windows read these two as a drive?** `file:///C|/a` is the path `/C|/a`, and `file:////C:/a` is a share on a server named `C:`. Neither can be opened, and neither is refused.
8. **Should `.` be a revision?** The page of `gh:team/repo//docs#.` ends in `/tree/./docs`, which a browser takes for the revision `docs`. It stays in the project.
