# Reviews

## 2027-01-09, at 60ed084
**No bug was found.**

### What was tried
All of it went through a caller that isn't committed, except for the demo.
- About 350 texts by hand: each form's edges, both path styles, `drops_sentence_marks` on and off, some 30 prefixes, and shorthands with one name, a varying number of names or an IPv6 home.
- About 190,000 generated web addresses, and each character up to U+2FFFF in a host, against Node's `URL`. Where both accept the text, the host is the same, except that `ẞ` becomes `ß` here and `ss` in Node 22. The other parts agree too, apart from escapes and the `\` below.
- About 1,500 logins against `git fetch-pack --diag-url`. In 33 git refused the text or read it another way. The 24 of those that were looked at had a path that begins with `-` or `//`, or whose second character is `~`.
- About 300,000 generated texts, with each spelling and each project's three addresses read back. All gave the same parts, or the same project.
- 12,000 texts with random sets of forms, under all 27 mixes of answers, against the ranks in README.md. No winner or tie differed, no question came twice, and nothing was asked where every mix gave the same verdict.
- Texts of 500,000 and 4,000,000 characters, mostly of one repeated piece. The time grew in step with the size.
- README.md's example in a new project, and the demo on dangling, looping and outward links, and on names with tabs or invalid UTF-8.

### For the owner to decide
These keep to the rules as they're written, but could hurt a user. Worst first. Every form is enabled, there's no such file, and hosts are unsure unless it says otherwise.
1. **Should a copied link with anything else around it go to a search?** Each of these is a search for the whole text, along with any token in it: `"https://a.com/reset?token=abc"`, `(https://example.com/a)`, `<https://a.com/a>)`, `<URL:https://a.com>`, and a link after a no-break space.
2. **Should text with `://` that isn't explicit be guessed at?** `jdbc:postgresql://db/app?password=secret` and `my_app://open?token=abc` are logins to the hosts `jdbc` and `my_app`. Once the caller says that there's no such host, they're searches, secret included. So is `ann:my secret@example.com`, since its password has a space.
3. **Should a pasted path be protected behind an invisible mark or curly quotes?** On Windows, `C:\Users\ann\a.pdf` after U+202A, which a file's Properties dialog can add, is a search. So are `./a` after U+FEFF, and `“/tmp/a”`.
4. **Should a local server's address with a space be a login?** `localhost:3000/api returned 500` and `127.0.0.1:8080/my page` are ssh logins to the files `3000/api returned 500` and `8080/my page`. No answer about hosts can change that, since those hosts count as existing.
5. **Should a `\` in a link's path mean what it does to a browser?** `https://example.com/a\..\b` has the path `/a%5C..%5Cb`, but its spelling keeps the backslashes, and Node's `URL` reads that as `/b`. So the parts and the spelling open different pages. The host is the same.
6. **Should `git+ssh://git@github.com:team/repo.git` be read?** npm takes that shape. It's refused with "the scheme git+ssh: isn't supported here", though the scheme is supported and the host is a home.
7. **Should Windows read these two as a drive?** `file:///C|/a` is the path `/C|/a`, and `file:////C:/a` is a share on a server named `C:`. Neither can be opened, and neither is refused.
8. **Should `.` be a revision?** The page of `gh:team/repo//docs#.` ends in `/tree/./docs`, which a browser takes for the revision `docs`. It stays in the project.
