# treecheck
Compares the folder trees that are drawn in a document with the real folder, and redraws them. Your comments, wildcards and omission marks are kept.

## Running it
Build it with `stet release -o out/treecheck`, and then:

```sh
out/treecheck check README.md          # report what's missing or unmentioned
out/treecheck update README.md         # redraw what's out of date, in place
out/treecheck update -n README.md      # print the new document, and save nothing
out/treecheck update --tidy README.md  # fix branches and align comments, even if no path changed
```

Those work on this project's own tree:

```
treecheck/
├── src/
│   ├── comparing.stet  # what's missing, and what's unmentioned
│   ├── documents.stet  # finds the drawings in a document
│   ├── drawings.stet   # reads one as a tree
│   ├── main.stet       # the command, and the only save
│   ├── redrawing.stet  # branches and comment columns
│   ├── updating.stet   # decides what to redraw, and reads it back
│   └── ...
├── test/               # scripts that run the built program
├── *.md
└── package.stet
```

If you renamed main.stet to cli.stet and added a LICENSE, `check` would print this. The dots cover cli.stet.

```
README.md:22: missing: src/main.stet
README.md:17: unmentioned: LICENSE
```

| Option | Meaning |
|-|-|
| `-d`, `--dir DIR` | The real folder. By default it's the one that the document is in. |
| `--drawing N` | Use only the Nth drawing, and not all of them. It may be repeated. |
| `-a`, `--all` | Expect hidden and git-ignored names to be drawn too. |
| `--force` | Redraw a tree even though it seems to show some other folder. |

The exit code is 0 if all is well, 1 if `check` found a difference or `update` left a drawing alone, and 2 for any other trouble.

## How a drawing is read
- It may use branches (`├──`, `|--`, `+---` and the like) or plain indentation, in a code fence or outside one. If yours isn't found, give its fence the language `tree`.
- A comment follows `#`, `//`, `<-` or a similar marker, or spaces. One space is enough, as in `Makefile builds it`, where the longest name that exists wins. A comment may go on over more lines, or stand above its entry.
- A colon right after a name begins a comment too, as in `src/: the code`, if a space follows it or it ends a line that has a branch. Such a comment stays against its name in a redrawing.
- One emoji before a name, as in `📂 src`, is an icon. It stays on its line, and is no part of the path. A new line gets none.
- `...` or `…` stands for the rest of its folder. A folder that's drawn without contents may hold anything.
- Wildcards are `*`, `?`, `[0-9]`, `{a,b}`, `**` and placeholders such as `<name>`. A name in double quotes is literal.
- The root line may be `.`, a title such as `my-app/`, or a subfolder such as `src/`.

The text can't always settle how a line reads. A name that really exists wins, such as `a: b.txt` or `📁 x`. Otherwise these limits apply:
- Once such a file is gone, its line reads as `a` with a comment, or as `x` with an icon. A name in double quotes is never misread, so `update` quotes these when it adds them.
- A second emoji is part of the name, and so is a sign that isn't an emoji, such as a font's own icon.
- Without a branch, a colon at the end of a line begins no comment. An unindented `Layout:` is a caption, and so is `docs: these are:`.
- If `docs old` is gone and `docs` exists, the line reads as `docs` with a comment, unless another line of that folder draws `docs`. Of several lines that could be shortened to one name, only one is: the first that has contents, or else the first.
- If no reading of `Makefile builds it` exists, all of it is reported as missing. If its folder is gone too, `update` prints the whole line, unless that's two words that end as a path does, such as `My Notes.txt`.
- At the very start or end of a drawing, an unindented line such as `Makefile: builds it`, `Makefile builds it` or `📄 Makefile` could be prose. It counts if the name exists, isn't drawn already, and wouldn't stand beside a title. One with a colon or an icon also counts right next to a plainly indented drawing whose other lines have the same, so set off a `Note: ...` from that by a blank line. Otherwise the line is left as it is, and isn't reported.
- Beside a drawing of just one subfolder, even a real name with a comment one space from it is taken for prose, unless the subfolder's line is written that way too, or the fence is marked `tree`.
- A plainly indented drawing isn't found if over a third of its lines read like sentences, as `lib some helpers` does, or if no name has a slash or an extension. A fence marked `tree` mends that.

`update` removes what's missing, prints the comments that go with it, and adds what's unmentioned in your drawing's own style and order. NOTES.md has the finer rules.

## What's proved and what's tested
**Proved:**
- `check` and a dry run change no file. `update` changes files only by saving the document that you named, and only with bytes that differ from those it read.
- If the comparison finds nothing missing or unmentioned, an update without `--tidy` gives back the same bytes.
- When the list of entries is revised, each one stays, with its icon and its comments, unless it or the folder that it's drawn in is gone. Telling a name from its icon and its comment is only tested.
- Of a folder's names, just those that weren't recorded as covered are picked as unmentioned. Working out what's covered, what's hidden or ignored, and which folders to look in is only tested.

**Checked on every update, before it saves:** the new document is read again. Each redrawn tree has to pass the check, and each comment that was kept has to be on the same path as before.

**Only tested:** finding and reading drawings, matching names and wildcards, the layout, leaving the text around a drawing as it was, and printing dropped comments. Those are tried on examples and against a model on generated projects. Saving is tried under crashes, failing disks and simultaneous runs.
