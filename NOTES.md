# Notes

## Open questions about the spec
- **Is `search:notes` a search while `notes` may be a file?** Two rules meet here. We let the explicit scheme decide, since a search would otherwise have no spelling that parses only that way.
- **Can text be a local path if the caller hasn't enabled paths?** We say no, so a tool without paths is never asked about files. Text such as `./notes` or `/etc/hosts` is refused there, and isn't searched for.
- **What counts as an explicit scheme?** `notes:8080` has the syntax of one, so syntax isn't enough. We count any name before `://`, and before a lone `:` the built-in names, the caller's own, and a few famous ones such as `mailto`, `data` and `javascript`. So a host named `data` or `ssh` has to be written as in `tcp://data:5432`.

## Rules that must always hold
1. If I type a scheme or a leading `./`, I get that reading or a refusal. It's never taken for something else, and nothing is asked.
2. What may be the name of my file isn't sent to a search until the caller has said that there's no such file.
3. Every reading's spelling gives the same parts when I type it back, whatever exists by then.
4. I never get a form that the tool didn't enable.
5. The caller is only asked what could change the outcome, and is never asked the same thing twice.
6. The best evidence wins, and a tie is shown to me and isn't settled in silence.
7. No host, user, path or project that I type can be taken for an option by the program that it's passed to.
