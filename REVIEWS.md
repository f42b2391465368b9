# Reviews

## 2027-01-07, at d17018a

### What I tried
- About 90 drawings by hand, most of them where ignored names meet roots, comments, spaces, wildcards and moves. Also odd file names, other tools' tree styles, HTML, and a document inside a document.
- 12,000 random projects, changed and then updated, with and without `--move` and `--follow`. A separate reader checked where each comment went, and `git check-ignore` checked the notes of the runs without moves. That found no bug.
- Links, a document cut short, CRLF, odd .gitignore files, a full standard output, a pipe into itself, and eight updates at once. None of those lost anything.
- Large input: 30,000 files, 3,000 drawings, 3,000 ignore rules, 2,000 guessed moves and very long lines. The slowest took 1.3 s.

### Bugs
**1. An ignored and absent name changes which folder a drawing is taken to show, and `update` then rewrites a correct drawing.**

.gitignore has `node_modules/`. The project has `package.json`, `src/b.js`, `web/package.json`, `web/src/a.js` and, as in an npm workspace, a `node_modules/` at the top only. README.md has this in a fence:

```
web/
├── node_modules/  # deps
├── src/
│   └── a.js       # the page
└── package.json
```

- Right: just `note: web/node_modules/ is ignored and absent`, exit 0, and no byte changed. That's what happens if both folders have a `node_modules/`, or neither has. The drawing is correct (SPEC.md, and rule 2 of NOTES.md), and the ticket says that such a name counts as neither missing nor existing in deciding whether a drawing shows some other folder. The root rule in NOTES.md, "whichever holds more of its children", does give the program's answer, but no owner would want it.
- Seen: `check` exits with 1. `update` takes `web/` for a title, reports `missing: src/a.js`, drops that line and `# the page` though `web/src/a.js` exists, adds `b.js`, `web/` and `README.md` under `web/`, saves, and exits with 0.

It goes the other way too. .gitignore has `/dist/`, both the top and `app/` have a README.md, and the title `app/` is over `├── dist/  # built`, `├── README.md` and `└── ...`. That passes while `dist/` exists. On a fresh clone it gives `missing: app/dist/`, and `update` drops the line and its comment, which is what the ticket set out to stop.

**2. A deleted file passes the check if its comment ends in an ignored name.**

.gitignore has `*.log`, the file `deploy` is gone, and the drawing has `├── deploy -> writes deploy.log`.

- Right: `missing: deploy` and exit 1, as with `#`, `<-`, `--` or `—` for the marker, or with `--all`. `deploy` isn't ignored, so it's reported as before (the ticket, and rule 9). NOTES.md says that an ignored reading never takes in what follows a marker.
- Seen: `note: deploy -> writes deploy.log is ignored and absent`, exit 0, and `update` keeps the stale line. So it is with `=>`, `|` and `-`, though `-` may be a fair price for names such as `a - b.mp3`.

### For the owner to decide
These follow the ticket, README.md or NOTES.md, but could hurt.

1. **Should a name that ends as a file's does be shortened to an ignored first word?** With `build/` ignored, a deleted `build notes.md` passes the check as `build`. The next redrawing writes `build  notes.md`, with no message about it, so when the file comes back it gets a second line, without its comment. With `data/*` ignored, `train set.csv` and `Raw Images/` are split in the same way on a fresh clone. So is a tracked `sample data.csv` read as `sample`, though `!data/*.csv` takes it out of the rule.
2. **Should `update` leave alone a titled drawing in which nothing outermost is missing, but nothing is really there?** This is the last open question in NOTES.md, and it reaches ordinary second drawings. Both of these are saved with exit 0:
   - `checkpoints/` over `best.pt` and `last.pt`, with `*.pt` ignored, gains the project's `src/` and `README.md`. So does `~/.config/app/` over `.env` and `app.log`, if those are ignored.
   - An example of the user's own `dataset/`, over `<class>/` (which has `1.png  # image`) and `...`, loses `1.png` and its comment, since `<class>/` matches `src/`.
3. **Should ignored and absent names count against a guessed move?** `src/` draws `a.js`, `b.js` and the ignored `dist/`, `node_modules/` and `.env`, and is renamed to `lib/`. On a fresh clone, `--follow` moves only the two files, and drops the comment on `src/` and the three ignored lines.
4. **Should a .gitignore above the real folder count?** With `_build/` in the project's .gitignore, `update docs/README.md` drops an absent `_build/` and its comment, since the real folder is `docs/`.
5. **Should a gone `[name]/` be missing, if a folder beside it is called `e`?** It's read as a wildcard that matches that one letter, so the check passes, and `e/` isn't reported.

## 2027-01-07, at 830f0c7

### What I tried
The review above looked mostly at ignored names, so I looked elsewhere. The code is the same, and its bugs are still open.
- About 190 drawings by hand: Windows' `tree /F` and other styles, ways to write an omission, stale drawings of subfolders, trees that aren't folders, moves across two drawings, and drawings in HTML, LaTeX, AsciiDoc, reStructuredText and source comments.
- 8,000 random projects, in 16 styles with 10 kinds of comment, some with odd names. Each was checked, changed, updated and tidied twice. No comment was lost unprinted, and nothing panicked. That led to bug 2.
- A name that isn't UTF-8, a linked document, pipes, a 253-byte document name and wrong options. Also the three gaps that README.md names for a correct drawing beside a stale one, control characters, and an ignored folder after a move. Those were fine.
- `**` and `--follow` over 87,000 files, and logs, tables and lists of up to 60,000 lines beside a drawing, in 2.4 s at most. Only absurd input was slow: a line of 120,000 Chinese characters took 14 s, and following a file 1,500 folders down took 31 s.

### Bugs
Each drawing is in README.md, in a plain fence unless I say otherwise. There's no .gitignore.

**1. If a subfolder loses a file that the top also has, its drawing is taken for the whole project.**

The project has `package.json`, `tsconfig.json`, `src/server.ts`, `web/package.json` and `web/src/app.tsx`. `web/tsconfig.json` has just been deleted.

```
web/
├── src/
│   └── app.tsx  # entry
├── package.json
└── tsconfig.json
```

- Right: `missing: web/tsconfig.json`, and `update` removes just that line. Finding this is what SPEC.md is for. The root rule in NOTES.md gives the program's answer, as in the last review's first bug, but here no name is ignored, and no owner would want it.
- Seen: `missing: src/app.tsx`. `update` drops that line and its comment, though `web/src/app.tsx` exists. It keeps `tsconfig.json`, draws `server.ts`, `README.md` and `web/` under `web/`, and exits with 0.

It can also be silent. With `docs/` over `├── README.md  # index` and `└── ...`, where `docs/` has only `a.md` left, `check` prints nothing and exits with 0.

**2. A folder's contents are taken for its comment if they have no branch, and begin at or past that comment.** This is how Windows' `tree /F` draws files. `db/` has `init.sql` and `new.sql`.

```
C:.
│   README.md
│
└───db  # the database
        init.sql
        old.sql
```

- Right: `missing: db/old.sql` and `unmentioned: db/new.sql`, as without the comment, or with one more space before it. `init.sql` really exists, and README.md says that such a name wins.
- Seen: `check` prints nothing and exits with 0. Once `x.py` is added at the top, `update` moves both files to the comments' column, and exits with 0.

It needs no comment if the folder is called `01 - Intro`. It also happens with plain indentation, with `components/  # code` over names that are 11 spaces in.

That name also takes a comment from its path, against rule 3. Under `├── 01 - Intro/`, put `│   │   # about old` above `│   ├── old.md`, which is gone, and `│   └── z.md`. `update` keeps the comment, now as the folder's, and doesn't print it. With `01 Intro/`, it's dropped and printed.

**3. A one-word caption in italics makes `update` rewrite a correct drawing.** The project has `src/a.py`, `src/b.py` and `x.py`. There's no fence.

```
*Layout*
src/
├── a.py
└── b.py
```

- Right: no byte changes, as with `**Layout**` or `*Source layout*` (rule 2, and NOTES.md says that a caption isn't part of a drawing). At worst it's left alone, as README.md says of a word beside the root, and as happens with `_Layout_`.
- Seen: `note: *Layout* matches nothing`. `update` puts `README.md` between the caption and the drawing, puts `x.py` below, and exits with 0.

With `\begin{verbatim}` and `\end{verbatim}` around that drawing, the new names land after `\end{verbatim}`. Jira's `{noformat}` around a drawing of `.` covers every name at the top, so an undrawn `x.py` passes `check` with no note.

**4. Upright dots at the margin of a plainly indented drawing cover nothing, and cut it in two.** The project has `src/a.py`, `tests/t.py` and `x.py`.

```
src/
  a.py
README.md
.
.
.
tests/
  t.py
```

- Right: it passes, as it does with `...`, and as the same dots do if they're indented or among branches (rules 2 and 4).
- Seen: `unmentioned: tests/` and `unmentioned: x.py`. `update` draws both above the dots, so `tests/` is there twice, and exits with 0.

**5. `update` removes a `</pre>` that ends the last line, or draws past it.** There's no fence, and the lines are `<pre>`, `.`, `├── README.md` and `└── x.py</pre>`.

- Right: the tag stays at the drawing's end (rule 5), or the drawing is left alone, as it is while `x.py` exists.
- Seen: once `x.py` is gone, `update` prints `missing: x.py</pre>`, saves the page with its `<pre>` never closed, and exits with 0. If the line is `└── x.py  # entry</pre>`, and `y.py` is new, `└── y.py` goes after the tag.

**6. A tree whose root is a real file is redrawn as the project.** An import graph has `main.py` over `├── config.py  # settings` and `└── db.py`. All three are files at the top, beside `tests/`.

- Right: it's left alone, since it draws no folder. NOTES.md says that a file drawn as a folder is reported as "not a folder".
- Seen: `check` fails. `update` hangs `tests/`, `README.md` and `main.py` itself under `main.py`, and exits with 0. It does so beside a correct drawing of the project too.

**7. Two names on one line are only spared if they have a comma.**

- Right: README.md says that several names on a line are reported as missing, and that `update` leaves the drawing alone while one exists. So it does for `foo.c, foo.h`.
- Seen: with `├── foo.c/h  # parser`, `update` drops the line and its comment though both files exist. With `├── a.py & b.py  # both`, it writes `a.py  & b.py  # both`, and adds a second `b.py`. Both exit with 0.

### For the owner to decide
These follow README.md or NOTES.md, but could hurt.

1. **Should a folder that's really called `{{cookiecutter.slug}}` be a wildcard?** It matches every folder beside it. So a new `tests/` isn't reported, nor is a new file in the template, and its deleted `main.py` passes if `hooks/` has one. Square brackets already give way to a real name.
2. **Should `└── # ...` or `└── // ...` be an omission mark?** It's read as a comment on the line above, so `update` takes its branch, and spells out the files that it stood for.
3. **Should `*.py *.js` and `*.py,*.js` be lists?** Without both the comma and the space, the .js files are unmentioned, and `update` draws each.
4. **Should a command's output be redrawn?** In a `console` fence, `$ ruff check` over `src/`, an indented `a.py` and its errors gains a line for `b.py`, though the document has a real tree too.
