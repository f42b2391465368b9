# Notes

## Open questions
- **The document usually lies in the folder that it draws.** "The real directory is never altered" is taken to mean that nothing is written but the document, and only by `update`.
- **Should a comment follow a file that moved?** The spec says that it stays with the *path*, and a move can only be guessed, so it doesn't follow. It leaves with the missing path, and `update` prints it.
- **Is a drawing "already correct" if its paths are right but its layout is ragged?** It's taken to be, so `update` changes no bytes. `update --tidy` redraws it anyway.
- **Is a wildcard that matches nothing "missing"?** It's taken as the author's omission: it's kept, and gets a note that doesn't fail the check.

## Rules that must always hold
1. My folder is never altered. Only `update` writes, and only to the document that I named.
2. Updating a drawing that's already correct changes no bytes.
3. Each comment stays with the path that it described. If the path is gone, I'm shown the comment.
4. A file that a wildcard or an omission mark covers is never reported as unmentioned, and my wildcards and marks are kept.
5. The text around a drawing is never changed.
6. After an update, the drawing passes the check.
