# treecheck
The folder tree that's drawn in a README goes stale as files come and go. treecheck compares such a drawing with the real folder, tells you what differs, and redraws it. It keeps your comments, wildcards and omission marks, and it changes nothing but the document.

## An example
Build the program, and make a small project to try it on:

```sh
stet release -o out/treecheck
mkdir -p tmp/demo/src tmp/demo/tests
touch tmp/demo/src/main.py tmp/demo/src/web.py tmp/demo/tests/test_main.py
```

Save this drawing as tmp/demo/README.md. It's stale, because old.py is gone and web.py is new.

```markdown
demo/
  src/
    main.py  # starts it
    old.py   # parses dates
  tests/
    test_*.py
  README.md
```

`out/treecheck check tmp/demo/README.md` prints each difference with its line number, and exits with 1:

```text
tmp/demo/README.md:4: missing: src/old.py
tmp/demo/README.md:2: unmentioned: src/web.py
```

`out/treecheck update tmp/demo/README.md` prints the same two lines, and then these:

```text
tmp/demo/README.md:4: dropped the comment on src/old.py: # parses dates
tmp/demo/README.md: updated
```

The drawing is now correct, and still has its other comment and its wildcard:

```markdown
demo/
  src/
    main.py  # starts it
    web.py
  tests/
    test_*.py
  README.md
```

A drawing with branches, such as [this project's own](#the-code), works in the same way.

## Everyday use
```sh
out/treecheck check README.md          # report what's missing or unmentioned
out/treecheck update README.md         # redraw what's out of date, in place
out/treecheck update -n README.md      # print the new document, and save nothing
out/treecheck update --tidy README.md  # fix branches and align comments, even if no path changed
```

`update` removes what's missing, prints the comments that go with it, and adds what's unmentioned in your drawing's own style and order. If it doubts that it has understood a drawing, it [leaves it alone](#update-leaves-a-drawing-alone-or-saves-nothing) and says why.

| Option | Meaning |
|-|-|
| `-d`, `--dir DIR` | Compare with this folder, and not with the one that the document is in. |
| `--drawing N` | Use only the Nth drawing, and not all of them. It may be repeated. |
| `-a`, `--all` | Expect hidden and git-ignored names to be drawn too, and ignored ones to exist. |
| `--move OLD=NEW` | Follow a file or folder that moved, with its comments. It may be repeated. |
| `--follow` | Guess the other moves from their names. |
| `--force` | Redraw a drawing even though it's a flat list, it seems to show some other folder, or a line of it is in doubt. |

The exit code is 0 if all is well, 1 if `check` found a difference or `update` left a drawing alone, and 2 for any other trouble.

### What a drawing may have
- It may use branches (`├──`, `|--`, `+---` and the like) or plain indentation, in a code fence or outside one. If yours isn't found, give its fence the language `tree`.
- AsciiDoc's `....` is an unmarked fence if it's unindented and right above a drawing, with another right below. Alone, inside another fence, or with anything else between the two, such as `$ tree`, it's an omission mark.
- A comment follows `#`, `//`, `<-` or a similar marker, or spaces. One space is enough, as in `Makefile builds it`, where the longest name that exists wins. A comment may go on over more lines, or stand above or under its entry.
- A line under a folder that's just a name really in it, with or without a marked comment, is its contents wherever it begins. So are the names level with it, as in Windows' `tree /F`.
- A colon right after a name begins a comment too, as in `src/: the code`, if a space follows it or it ends a line that has a branch. A full-width colon, as in `src/：代码`, needs no space. Such a comment stays against its name in a redrawing.
- One emoji before a name, as in `📂 src`, is an icon. It stays on its line, and is no part of the path. A new line gets none.
- `...` or `…` stands for the rest of its folder. A folder that's drawn without contents may hold anything.
- A range such as `1.png ... 9.png`, `a.py ...` or `a.py, ...` stands for the rest of its folder too. It's a name with an extension, dots, and at most one more name with that extension. It's kept as written, its names aren't checked, and a marked comment may follow. `setup.py ... builds it` is a name with a comment, and so is `src ...`.
- Wildcards are `*`, `?`, `[0-9]`, `{a,b}`, `**` and placeholders such as `<name>`. Several on one line, as in `*.py, *.md`, cover what each would alone. A name in double quotes is literal.
- `<br>`, `<br/>` or `<br />` at a line's end is a line break, and no part of a name or comment. If most of a drawing's lines have one, every redrawn line ends as the first of those does. Otherwise each line keeps its own.
- `</pre>` or `</code></pre>` at the end of a drawing's last line is no part of a name or comment. After a redrawing, it ends the new last line.
- The root line may be `.`, a title such as `my-app/`, or a subfolder such as `src/`.
- A root that names a real subfolder is that subfolder if it holds more than half of the names drawn directly under the root, unless the root's own name is one of them, or the drawing is correct as a title. Otherwise it's whichever of the subfolder and the top holds more of them, and the subfolder wins a tie. In both counts, without `--all`, a name that the top would ignore is held wherever it's ignored, even if it's absent.

NOTES.md has the finer rules.

### Names that git ignores
A fresh clone has no `dist/` or `.env`. So a name that's drawn below the root may be absent, if the .gitignore files would ignore it or a folder above it. It gets a note, which doesn't fail the check:

```
README.md:3: note: dist/ is ignored and absent
```

What's drawn in it isn't reported, and `update` keeps the line, its contents and their comments. One with no slash and no contents may be ignored as a file or as a folder.

- A name that's only hidden is missing if it's absent, and so is an ignored one with `--all`.
- In a folder that's absent and not ignored, everything goes with that folder.
- `--follow` guesses no move for an ignored and absent name or its contents, but you may name one.

### Following what moved
After you rename src/ to lib/, either of these keeps the comments on it and on all that's drawn in it:

```sh
out/treecheck update --move src=lib README.md
out/treecheck update --follow README.md
```

Each move is reported, as in `README.md:3: moved: src/ -> lib/`, and makes `check` exit with 1. In a moved folder, what's missing has its old path, and what's unmentioned has its new one.

**`--move`** is split at its first `=`. Both paths start from the real folder, a last slash is optional, and OLD may be a root line. The run saves nothing and ends with 2 if:
- OLD still exists, or no drawing in use has a line for it.
- NEW doesn't exist, already has a line in that drawing, or is a file where OLD is drawn as a folder.
- Two moves share an OLD or a NEW.

If NEW is outside the subfolder that a drawing shows, OLD is missing there.

**`--follow` is a guess from names.** It doesn't look at what's in a file, or at git, so read what it prints, or try it with `-n`. In each drawing, it pairs drawn paths that are gone with new ones, which are unmentioned or lie in an unmentioned folder. What your wildcards, marks and folders without contents cover isn't new, and nor is anything hidden or ignored, without `--all`. There are two steps, each outermost first:
1. A gone folder fits a new folder that holds at least two, and more than half, of the names drawn directly in it.
2. A gone path fits a new one with the same last name. One that's drawn as a folder fits only a folder.

Two paths are paired only if they fit each other and nothing else. If `update` would leave a drawing alone after the moves that you named, no guess changes that.

A moved line keeps its icon and comments. It's renamed in place if only its last name changes, and otherwise goes where a new name would, but just above an omission mark that ends its folder. Folders on the way are drawn too, and one that had no contents drawn ends with `...` if it holds more.

## What's proved and what's tested
The compiler has proved these for every input:
- `check` and a dry run change no file. `update` changes only the document that you named, and saves it only if its bytes would differ.
- The text before, between and after the drawings is saved byte for byte.
- If no difference is found in any drawing, `update` without `--tidy` changes no bytes. That a correct drawing stays as it is beside a stale one isn't proved.
- `--follow` guesses nothing about a drawing in which no difference is found.
- Without `--force`, a flat list stays byte for byte.
- Removing and adding names keeps every other line, with its icon and comments. Below the root, a wildcard or an omission mark is never itself found missing.
- Nothing that's drawn in an ignored and absent name is found missing, at any depth. After a move, that's only tested.
- Moving lines loses none of them, nor an icon or a comment, though a line may then be found missing and dropped. That each ends up just once, at its printed path, is only tested.
- Of the possible pairs that a step of `--follow` found, it keeps just those whose two paths are in no other.
- The comments of a dropped line are printed before the document is saved. The proof leaves out dry runs, which path is printed with a comment, and any comment or path that has a tab or a control character.
- A name is never found unmentioned if its folder has an omission mark, or a wildcard such as `*.py` that matches it. A wildcard that's drawn as a folder covers only folders. Paths such as `src/**/*.py`, and lines that are drawn in a wildcard folder, are only tested.

Those rules start from what the program has read and found. It isn't proved that a drawing is read as you meant it, or that the differences found are the right ones, so a misread drawing can be redrawn though it was correct.

These are checked on every update, before it saves:
- The new document is read again. Each redrawn tree has to pass the check, and each comment that was kept has to be on the same path as before, or the one that it was moved to. This uses the same reader, so it can't notice a line that was misread both times.
- The old and new lines are also compared as plain text, with just their line breaks taken off by that reader, and their moved names changed. A line that leaves with a word that no message has is printed whole, unless it's just an ASCII name such as `a.py` or `My Notes.txt`.

Everything else is only tested:
- In reading a drawing, tests check where it begins and ends, whether it's a flat list, which folder it shows, and what's a name, an icon, a comment, a wildcard or a mark.
- In comparing it, they check what a wildcard matches, what's hidden or ignored, and that all that's missing or unmentioned is found.
- For moves, they check that a wrong `--move` is refused, that the possible pairs are found, that ignored names are left out of guesses, and that refusals are weighed before guesses.
- They check that `--tidy`, `--force` and `--all` apply just when you give them. They also check the other reasons to leave a drawing alone, how the lines are written out, and the wording of reports and notes.

Those are tried on examples, against models on generated projects, moves, .gitignore rules and wildcards, on jumbled documents, and with headings, fences, rules, commands and prose beside a drawing. Saving is tried under crashes, failing disks and simultaneous runs.

## Limits
Drawings have no grammar, so the text can't always settle how a line reads. A name that really exists wins, such as `a: b.txt` or `📁 x`, and one in double quotes is never misread. Otherwise the limits below apply. Where one of them may apply to your drawing, try `update -n` first.

### A drawing isn't found, or a line is left out of it
- A drawing with a line that has a branch and ends in `|` is taken for a table, unless its fence is marked `tree`.
- A plainly indented drawing isn't found if over a third of its lines read like sentences, as `lib some helpers` does, or if no name has a slash or an extension. A fence marked `tree` mends that.
- A Makefile's `test: build` over its commands looks just like a folder with a comment. So a plainly indented drawing that hangs only from such lines needs some sign: a slash or an icon on that line, a slash or a colon comment on a line under it, a name under it that's really in that folder, or, under a title, two real names that are indented by spaces. A fence marked `tree` needs none.
- Without a branch, a colon at the end of a line begins no comment. An unindented `Layout:` is a caption, and so is `docs: these are:`.
- At the very start or end of a drawing, an unindented line such as `Makefile: builds it`, `Makefile builds it` or `📄 Makefile` could be prose. It counts if the name exists, isn't drawn already, and wouldn't stand beside a title. One with a colon or an icon also counts right next to a plainly indented drawing whose other lines have the same, so set off a `Note: ...` from that by a blank line. Otherwise the line is left as it is, and isn't reported, even if its name is ignored.
- Beside a drawing of just one subfolder, even a real name with a comment one space from it is taken for prose, unless the subfolder's line is written that way too, or the fence is marked `tree`.

### `check` reports a difference that isn't there
- An unindented last line such as `and more...` is prose, and covers nothing.
- Upright dots at the margin of a plainly indented drawing cover nothing, and cut it in two. Write `...` there.
- `# ...` is a comment, and no omission mark. `*.py *.js` and `*.py,*.js` are no lists.
- A second emoji is part of the name, and so is a sign that isn't an emoji, such as a font's own icon.
- In a plainly indented drawing, unmarked words that are indented under a folder as its contents would be are read as its contents.
- If the last line of a folder's wrapped comment is just a name in that folder, it's read as the folder's contents. The folder's other names are then unmentioned.
- A .gitignore above the real folder doesn't count.

### `check` passes, though the drawing is stale
- The `*` that `tree -F` puts after a program is a wildcard, so that line is never missing.
- Names with no branch that begin under their folder's comment are read as more of that comment, if none of them exists. They aren't checked, and a redrawing moves them to the comments' column.
- If `docs old` is gone and `docs` exists, the line reads as `docs` with a comment, unless another line of that folder draws `docs`. Of several lines that could be shortened to one name, only one is: the first that has contents, or else the first. Any number may be shortened to one wildcard.
- `docs/` over `README.md` and `...` can still pass as a title once docs/README.md is gone, since the top has a README.md too.
- A folder that's really called `{{cookiecutter.slug}}` is read as a wildcard unless it's in double quotes. A gone `[name]/` matches a folder called `e`.
- A gone `deploy -> writes deploy.log` passes if `*.log` is ignored, and so it does with `=>`, `|` or `-`. A gone `build notes.md` passes as `build` if that's ignored, and a redrawing splits it.

### A report has too little or too much of a name
- Once a file such as `a: b.txt` or `📁 x` is gone, its line reads as `a` with a comment, or as `x` with an icon. So `update` puts such names in double quotes when it adds them.
- If no reading of `dist the build` exists, its name is the shortest reading that's ignored. In an ignored folder that exists, that's the first word, so an absent `My Notes.txt` reads as `My` with a comment, unless it's in double quotes.
- If no reading of `Makefile builds it` exists or is ignored, all of it is reported as missing. If its folder is gone too, `update` prints the whole line, unless that's two words that end as a path does, such as `My Notes.txt`.
- Other closing tags on a last line, such as `</pre></details>`, are part of its name or comment. So they leave with that line, and a new last line goes after them.

### `update` leaves a drawing alone, or saves nothing
- A flat list of names may be no drawing at all. So `check` reads it, but `update` leaves it alone unless its fence is marked `tree` or you give `--force`.
- If too few of a drawing's outermost names exist, it seems to show some other folder. NOTES.md says how few that is.
- A comment with no space or colon before it, as in `a.py（入口）` or `src/#code`, is read as part of the name. If a missing name seems to be a real one with such a comment, `update` leaves the drawing alone.
- A name in backticks or in a link, several names on one line that aren't all wildcards, and the whole paths of `tree -f` aren't understood. `check` reports them as missing, and while such a path exists, `update` leaves the drawing alone. So it does for a name that's indented too far, under a file.
- Two names that are joined in other ways aren't understood either. `check` reports `foo.c/h` as missing, and reads `a.py & b.py` as `a.py` with a comment. `update` leaves the drawing alone if a line begins with a real file's name that has an extension, and either a slash follows at once, or ` & `, ` + `, ` / ` or ` and ` leads to a name that's unmentioned in that folder. A bare `foo.c/` is only one name, so it just loses its slash, even if a comment follows after a marker or two spaces.
- Text that reads just like a path, such as one word on a line of its own, with or without a `<br>`, is taken for an entry if it touches a drawing or shares its fence, and so is any prose in between. `check` reports it as missing. Unless the fence is marked `tree`, `update` leaves the drawing alone if such words are past a blank line, beside the root or under a file. But it removes a word that touches a drawing with no root, and one with a slash or an extension.
- A `</pre>` that ends the last line's comment is taken for the closing tag, even if no `<pre>` opens it. So it moves from `a.py  # writes </pre>` to a new last line. If a redrawing would make such a line the last, nothing is saved.

### `update` changes something that was right
- A root that doesn't exist is read as a title, even if it's ignored. So a tree of an absent `dist/` whose names all exist at the top is read as the project.
- A drawing that's correct as a title is still read as a subfolder of that name if the count is a tie. So a title `app/` over `src/`, its files and `...` is redrawn as the subfolder, if there's an `app/src/` too.
- A tree whose root is a real file, such as an import graph, is redrawn as the project. So is a command's output that looks like a drawing. `--drawing` leaves them out.
- `<class>/` matches your own folders, so an example of some other folder that has it may be redrawn.
- A one-word caption in italics, `\begin{verbatim}` or `{noformat}` is read as a wildcard if it touches a drawing. A subfolder's drawing may then gain the top's names, and new names may go unreported.
- In a plainly indented drawing, a gone `.github` with no slash leaves its dots behind. They then cover the rest of the folder that it was in.

### A move isn't followed as you'd expect
- A first or last line that counts only while its name exists ([see above](#a-drawing-isnt-found-or-a-line-is-left-out-of-it)) is prose once that has moved, so neither option follows it.
- A wildcard that stays behind stops covering what moved away. If `app/` has `**/*.md`, and `app/src/` moves to the top, the .md files there may become unmentioned, and `update` then draws them.
- Hidden and ignored names are left out only of what's new. A drawn `.env` still counts among its gone folder's names, and a new folder that has one holds it. So if many of a gone folder's names are ignored and absent, `--follow` may not find where that folder went.
- `--move src=lib` doesn't change a drawing that has `src/api/` but no line for `src/`. Add `--move src/api=lib/api` for that.

## The code
These are the main modules, roughly in the order that an update uses them. `out/treecheck check README.md` checks this drawing, and `stet test` runs the tests.

```
treecheck/
├── src/
│   ├── main.stet         # the command, and the only save
│   ├── documents.stet    # finds the drawings in a document
│   ├── markup.stet       # fences, headings and tags
│   ├── drawings.stet     # reads one drawing as a tree
│   ├── planning.stet     # checks the moves, and compares each drawing
│   ├── comparing.stet    # the passes of a comparison
│   ├── walks.stet        # one pass, which finds what's missing or unmentioned
│   ├── roots.stet        # which folder a drawing shows
│   ├── lookups.stet      # which real name a line draws
│   ├── comparisons.stet  # the result, and what's proved of it
│   ├── updating.stet     # splices in each redrawing, and reads it back
│   ├── refusals.stet     # the reasons to leave a drawing alone
│   ├── redrawing.stet    # branches and comment columns
│   ├── topics/           # tests of the whole program, by topic
│   └── ...
├── proofs/               # saved by the prover
├── test/                 # scripts that run the built program
├── *.jsonl               # the owner's cases
├── *.md
└── package.stet
```
