# Reviews

## 2027-01-07, at d17018a

### What I tried
- About 90 drawings by hand, most of them where ignored names meet roots, comments, spaces, wildcards and moves. Also odd file names, other tools' tree styles, HTML, and a document inside a document.
- 12,000 random projects, changed and then updated, with and without `--move` and `--follow`. A separate reader checked where each comment went, and `git check-ignore` checked the notes of the runs without moves. That found no bug.
- Links, a document cut short, CRLF, odd .gitignore files, a full standard output, a pipe into itself, and eight updates at once. None of those lost anything.
- Large input: 30,000 files, 3,000 drawings, 3,000 ignore rules, 2,000 guessed moves and very long lines. The slowest took 1.3 s.

### Bugs
**1. An ignored and absent name changes which folder a drawing is taken to show, and `update` then rewrites a correct drawing.**

.gitignore has `node_modules/`. The project has `package.json`, `src/b.js`, `web/package.json`, `web/src/a.js` and, as in an npm workspace, a `node_modules/` at the top only. README.md has this in a fence:

```
web/
├── node_modules/  # deps
├── src/
│   └── a.js       # the page
└── package.json
```

- Right: just `note: web/node_modules/ is ignored and absent`, exit 0, and no byte changed. That's what happens if both folders have a `node_modules/`, or neither has. The drawing is correct (SPEC.md, and rule 2 of NOTES.md), and the ticket says that such a name counts as neither missing nor existing in deciding whether a drawing shows some other folder. The root rule in NOTES.md, "whichever holds more of its children", does give the program's answer, but no owner would want it.
- Seen: `check` exits with 1. `update` takes `web/` for a title, reports `missing: src/a.js`, drops that line and `# the page` though `web/src/a.js` exists, adds `b.js`, `web/` and `README.md` under `web/`, saves, and exits with 0.

It goes the other way too. .gitignore has `/dist/`, both the top and `app/` have a README.md, and the title `app/` is over `├── dist/  # built`, `├── README.md` and `└── ...`. That passes while `dist/` exists. On a fresh clone it gives `missing: app/dist/`, and `update` drops the line and its comment, which is what the ticket set out to stop.

**2. A deleted file passes the check if its comment ends in an ignored name.**

.gitignore has `*.log`, the file `deploy` is gone, and the drawing has `├── deploy -> writes deploy.log`.

- Right: `missing: deploy` and exit 1, as with `#`, `<-`, `--` or `—` for the marker, or with `--all`. `deploy` isn't ignored, so it's reported as before (the ticket, and rule 9). NOTES.md says that an ignored reading never takes in what follows a marker.
- Seen: `note: deploy -> writes deploy.log is ignored and absent`, exit 0, and `update` keeps the stale line. So it is with `=>`, `|` and `-`, though `-` may be a fair price for names such as `a - b.mp3`.

### For the owner to decide
These follow the ticket, README.md or NOTES.md, but could hurt.

1. **Should a name that ends as a file's does be shortened to an ignored first word?** With `build/` ignored, a deleted `build notes.md` passes the check as `build`. The next redrawing writes `build  notes.md`, with no message about it, so when the file comes back it gets a second line, without its comment. With `data/*` ignored, `train set.csv` and `Raw Images/` are split in the same way on a fresh clone. So is a tracked `sample data.csv` read as `sample`, though `!data/*.csv` takes it out of the rule.
2. **Should `update` leave alone a titled drawing in which nothing outermost is missing, but nothing is really there?** This is the last open question in NOTES.md, and it reaches ordinary second drawings. Both of these are saved with exit 0:
   - `checkpoints/` over `best.pt` and `last.pt`, with `*.pt` ignored, gains the project's `src/` and `README.md`. So does `~/.config/app/` over `.env` and `app.log`, if those are ignored.
   - An example of the user's own `dataset/`, over `<class>/` (which has `1.png  # image`) and `...`, loses `1.png` and its comment, since `<class>/` matches `src/`.
3. **Should ignored and absent names count against a guessed move?** `src/` draws `a.js`, `b.js` and the ignored `dist/`, `node_modules/` and `.env`, and is renamed to `lib/`. On a fresh clone, `--follow` moves only the two files, and drops the comment on `src/` and the three ignored lines.
4. **Should a .gitignore above the real folder count?** With `_build/` in the project's .gitignore, `update docs/README.md` drops an absent `_build/` and its comment, since the real folder is `docs/`.
5. **Should a gone `[name]/` be missing, if a folder beside it is called `e`?** It's read as a wildcard that matches that one letter, so the check passes, and `e/` isn't reported.
