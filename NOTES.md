# Notes

## Rules that must always hold
1. My folder is never altered. Only `update` writes, and only to the document that I named, which may lie in that folder.
2. Updating a drawing that's already correct changes no bytes, even with `--move` or `--follow`, unless I give `--tidy`.
3. Each comment stays with the path that it described, which changes only by a printed move of its line or of a folder above it. Every comment is either in the new drawing exactly once, or shown as dropped.
4. What I omitted stays omitted. My wildcards and marks are kept, and a file that one covers is never reported as unmentioned. Nothing that they or my folders without contents cover is guessed as a move's end, or spelled out, except for a move's own path.
5. The text around a drawing is never changed.
6. After an update, the drawing passes a plain `check`. If a redrawn tree wouldn't read back the same, or the document changed meanwhile, nothing is saved and the exit code is 2.
7. A guess pairs two paths only if they fit each other and nothing else, and it never lifts a refusal.
8. Without `--all`, an ignored name is never reported as missing from a folder that exists. That changes what's reported of no other name, except through the dots under it and the count that decides a root.

## Other rules
### Finding a drawing
- A plainly indented drawing is only looked for outside fences, and in those that are unmarked or marked as text or shell. A flat list counts only in a fence, and only if the document has no tree. A fence marked `tree` lifts these limits.
- A caption, even a bold one, an underlined heading, a `$ tree` line or a "3 directories, 5 files" line isn't part of the drawing, and is never updated. Drawings in block quotes aren't understood.
- Unless the fence is marked `tree`, a Makefile's rule isn't part of a drawing, and nor is a first or last line that's a command such as `./run.sh`, or that ends with a real path, such as `See README.md`.
- Prose ends a drawing if it follows the last corner and a blank line, unless the fence is marked `tree`. A note under the last branch is left out if a blank line comes first, or it begins left of the name.
- Tildes under a one-line heading open no fence, if they're just as long as it or a blank line follows. A fence may open on a list item's line, and a shorter one inside it is never part of a drawing.
- Four dots open no fence if they go on with a drawing: under a line with a branch or an indented path, or between `.` or a folder's line and its contents. Between two branches, they close none.
- A line that ends in `</pre>` is a drawing's last if that closes a `<pre>` on a line above, unless the next line has a branch or a bar. On any line but the last, the tag is part of the name or comment.

### Names and comments
- Names are compared byte for byte, and a document has to be UTF-8.
- Links aren't followed. One may be drawn as a file or a folder, and what's drawn in it gets a note and isn't checked.
- `.git` is never unmentioned, even with `--all`.
- A file that's drawn as a folder is reported as "not a folder". It keeps its comment, and loses its slash and contents.
- A name such as `a/b/c` mentions `a` and `a/b`, without claiming to show what else is in them. `docs/*.md` mentions a folder `docs` even if it matches nothing, but not a file. An ignored and absent `web/dist/` doesn't mention `web/`.
- An icon is one grapheme that Unicode counts as an emoji, with all the spaces after it. An emoji that's alone, or followed just by a slash, a colon or a marked comment, is a name.
- A comment that has a branch, such as `├── #1 intro.md`, is a name if that name would otherwise be unmentioned.
- A comment on its own line belongs to the entry above if it's under that entry's comment, or further in than the next name. Otherwise it belongs to the next entry. After a colon, only being further in counts.
- Words with no branch that name nothing, right under an entry, are a comment on it if it's a file, if they're under its side comment and further in than both four columns and the drawing's indent, or if all that's really in a folder is drawn with a branch. A redrawing moves them to the comments' column.
- Where a real name stands under its folder's comment, the contents begin at the first name that's level with it. Words above that, such as `and its seeds`, stay in the comment, unless they begin with a real name, end as a path does, or have a marked comment. One word alone is a name.

### Wildcards and marks
- A wildcard that matches nothing is the author's omission: it's kept, and gets a note that doesn't fail the check. A line of several gets it only if none matches.
- A star also matches hidden names, and dots in a path, as in `src/.../A.java`, mean `**`. Square brackets are a wildcard only if nothing has that very name, and such a name is missing if it matches nothing. In another wildcard, such as `[id].*`, they count both ways. Braces may hold paths, and one that ends in a slash covers no file.
- A name that's drawn in a wildcard folder has to exist in at least one match. Nothing in those folders is unmentioned, unless one is also drawn by name.
- A wildcard that's malformed, or whose braces give more than 1,000 alternatives, ends the run with 2.
- Where the longest name that exists wins, as in `a - b.mp3`, a wildcard exists if it matches something.
- A phrase that begins or ends with dots is an omission mark, and is never shortened. So is one in brackets, or with a space before its dots, if it names nothing. `[...slug]` is a name.
- In a range, a comma may follow the dots, the last name has no more words than the first, and a colon counts as a comment's marker. `.github ...` is no range, since the dot only hides the name, and nor is `a.py  ...` with two spaces. A range of paths, such as `img/1.png ... img/9.png`, means `img/*`.
- Dots with no branch that hang under a file stand for more files beside it. Under an ignored and absent name they're its contents, unless it has an extension and is ignored as a file.

### Roots
- Where README.md has a count decide what a root is, a wildcard such as `<project>/` is a title, unless one subfolder holds more. In both counts, a wildcard under the root is a name, held where it matches, and an omission mark is none. The own name of `packages/web/` is `web`, and a line such as `web/a.js` draws it.
- With moves, a drawing also counts as correct as a title if the named moves make it so. A root moves if NEW holds at least as many of its children as the top does, even if it passed a plain `check` as a title. Otherwise it moves only if that check fails, and either no other line draws OLD, or NEW holds more than half of them and the root's own name isn't one.

### Names that are ignored and absent
- In a path such as `old/debug.log`, the first name that's absent has to be ignored. In a wildcard folder, a name has to be ignored in at least one match. `..` is never ignored.
- The shortest reading that's ignored has to be one that no other line draws. It never takes in an icon, or what's plainly a comment: words after a name with an extension or a last slash, a colon, two spaces, or a marker such as `#`. A wildcard, a mark or a comment under an entry has no such reading.
- An ignored name with no slash, contents or extension is sorted as a file or as a folder, whichever fits the author's order.

### Redrawing
- A drawing with the right paths is "already correct" even if its layout is ragged, and a plain `update` says in a note that `--tidy` would straighten it.
- A new folder is drawn without its contents. New names go last if the author's order isn't a usual one, and are quoted, as JSON strings, if they'd be misread.
- Comments stay in the column that most of them had, or move right until each is two spaces from its name. One that follows a colon takes no part in that, and is printed without the colon if it's dropped.
- If most of a drawing's lines end in two spaces, as Markdown needs outside a fence, so do the redrawn ones.
- A line that leaves with words that nothing else shows is printed as `dropped the line: …`, even if it was only a name such as `日本.md`. One such as `Makefile builds it` whose whole folder is gone is printed as `dropped with its folder: old/Makefile builds it`.

### Leaving a drawing alone
- A drawing that would end up empty is left alone, even with `--force`.
- A drawing seems to show some other folder in the cases below. A wildcard that matches something counts as a name that exists, and a name that's ignored and absent counts as neither missing nor existing. `.` is no title, and the real folder's name plays no part.
  - None of its outermost names exists, and either one is missing, or it's stale and has a title.
  - It has a title, one of those names is missing, and fewer exist than are missing and unmentioned together.
  - Several drawings are being updated, and more of those names are missing than exist.
- A flat list is only refused if it would have changed, even just by `--tidy`.
- A missing name seems to be a real one with a comment if it has no extension, and begins with a real name that isn't drawn, followed at once by a sign or by another script.
- A line that may be text counts even if it's ignored, unless it's one word that would get no branch.

### Moves
- A drawing is read as if what moved were still in its old place. So `--move Makefile=tools/Makefile` finds the line `Makefile builds it`, and `--move app=core` moves an `app/` that's under the title `app/`.
- A named move also ends the run with 2 if it has no `=`, if either path is behind a link or is the real folder itself, or if another named move takes a line to NEW.
- A moved line keeps its slash, or its lack of one, and the blank lines above it. A root is always renamed in place, even to `pkg/lib/`.
- A folder on a moved line's way goes above a last omission mark, as the line would. A mark that's repeated on several lines counts as one.
- A line such as `src/a.py` or `src/*.py` that's beside a moved `src/` goes with it. A list of wildcards does if they all begin with `src/`.
- In a moved folder, a note or "not a folder" has the old path, but a name is ignored or not by its new one.
- A path that I moved out of a drawing's subfolder isn't guessed about. If it's ignored, it gets the note there, and stays.
- Each step of `--follow` pairs folders before files, and goes on until it finds no more pairs. A folder that's only on the way to a NEW is still new. A name that has moved on its own still counts among those drawn in its gone folder.
- A guess is taken back if a later one's folder draws or covers its NEW. A line that a guessed folder would take to a named NEW is gone.
- A guess takes the longest reading of a line that's new, so `Makefile builds it` follows `Makefile`. What ends as a path does, such as `test data.csv`, isn't shortened. If a guess gives `src the code` another last name, `update` prints `dropped with its old name: src the code`.
- With `--follow` and a gone path, a new folder that can't be read ends the run with 2.
