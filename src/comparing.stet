// Compares a drawing with the real folder. Some lines can only be read once others have been found,
// so that may take several walks. Each function here adds one thing to the one above it.
import ./comparisons { Checked, Comparison }
import ./drawings { Drawing }
import ./folders { Tree }
import ./names { Label }
import ./rereading
import ./roots { Root }
import ./walks

// No line is shortened to a path that another draws, as "docs old" would be to docs once it's gone.
// That other line may come later, or be shortened itself, so a first comparison has to find it.
fn compare_settling_owners(edit tree: Tree, drawing: Drawing, known: Root?) -> Comparison {
  draft = walks.compare_rows(edit tree, drawing, Map(), known)
  is_shortened = List.filled_by(drawing.entries.size, at => {
    draft.checked[at].entry.label.comment.size > drawing.entries[at].label.comment.size
  })

  if not is_shortened.has(true) { return draft }

  // A path goes to a line that draws it in full, or else one with contents, or else the first.
  // Folders are settled first, since what's under a line that doesn't get its path draws nothing.
  var ranked = List<Size>.filled_by(drawing.entries.size, at => at)
  ranked.sort_by(at => {
    (
      draft.checked[at].path.count("/"),
      is_shortened[at],
      not drawings.has_children(drawing.entries, at),
    )
  })

  var owners = Map<Text, Size?>(), settled = Map<Size?, Label>()
  var is_cut_off = List.filled(drawing.entries.size, false)
  for at in ranked {
    if is_cut_off[at] { continue }
    Checked { entry, path, .. } = draft.checked[at]
    owner = owners.get_or_insert(path, entry.row)
    if not is_shortened[at] { continue }
    if owner == entry.row or entry.label.name.kind is :wildcard {
      settled[entry.row] = entry.label
      continue
    }

    for below in at + 1..drawing.entries.size {
      if drawing.entries[below].depth <= drawing.entries[at].depth { break }
      is_cut_off[below] = true
    }
  }

  // The rows are read again, since those below a shortened line may go on with its comment.
  walks.compare_rows(edit tree, Drawing.read(drawing.rows, settled), owners, known)
}

// Reads the rows again until no folder's contents are taken for its comment. Each round may bring
// out more folders. Returns the last reading with its comparison.
fn compare_uncovering_contents(
  edit tree: Tree,
  take drawing: Drawing,
  known: Root?,
) -> (Drawing, Comparison) {
  loop {
    draft = compare_settling_owners(edit tree, drawing, known)
    drawn = rereading.with_contents(edit tree, drawing, draft) else return (drawing, draft)
    drawing = Drawing.read(drawn)
  }
}

// Reads the rows again if some that name nothing are really marks or comments, or some comments are
// names. A root that isn't `known` is left to the count alone.
pub fn compare_correcting_roles(edit tree: Tree, drawing: Drawing, known: Root?) -> Comparison {
  (reread, draft) = compare_uncovering_contents(edit tree, drawing, known)
  drawn = rereading.with_roles(reread, draft)
  if drawn == reread.rows { return draft }
  compare_uncovering_contents(edit tree, Drawing.read(drawn), known).1
}

// Applies the rest of the root rule, unless the root is `known`.
pub fn compare(edit tree: Tree, drawing: Drawing, known: Root? = none) -> Comparison {
  if known is not none { return compare_correcting_roles(edit tree, drawing, known) }
  roots.settle(edit tree, drawing, compare_correcting_roles)
}
