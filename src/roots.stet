// Settles which folder a drawing's root stands for. It may be a title for the top folder, as
// my-app/ is, or a subfolder, as src/ is, or both, as my-app/src/ is. This is the whole rule:
//
// 1. The count (`find`). The root is whichever folder holds the most of its children. A subfolder
//    wins a tie, unless the root is a placeholder such as <project>/.
// 2. The majority (`settle`). If that makes it a title, it's still a subfolder that holds over half
//    of its children, unless its own name is one of them, or the drawing is correct as a title.
// 3. Named moves (`settle_before_moves`). The same rules apply to the folder as it was before the
//    moves, and a drawing also counts as correct as a title if they make it so.
// 4. A move that no drawing has a line for (`title_as_moved`). A stale drawing's title is that
//    line.
//
// The count is part of each comparison. The other rules judge whole comparisons, so they're given
// the function that makes one.
import ./comparisons { Comparison }
import ./drawings { Drawing, Entry }
import ./folders { Item, Tree }
import ./lookups
import ./moves { Moves }
import ./names { Label }
import ./rows { Row }

// What's been settled about a drawing's root. Where this is optional, none leaves it to the count.
pub type Root =
  | absent
  | drawn(title_size: Size)  // that many of its segments are only a title

// Returns how a comparison read the root.
pub fn Root.of(comparison: Comparison) -> Root {
  if not comparison.has_root { return :absent }
  root = comparison.checked[0]
  name = root.entry.label.name
  for size in 0..=name.segments.size {
    if name.skipping(size).segments.join("/") == root.path { return :drawn(size) }
  }

  panic("a root's path is the end of its name")
}

fn named_children(entries: [Entry], parent: Size?) -> List<Size> {
  drawings.children(entries, parent).filter(at => entries[at].label.name.kind is not :omission)
}

// Unless that's `known`, a drawing has a root if all of it hangs from its first entry.
pub fn has_root(entries: [Entry], known: Root?) -> Bool {
  if known is some(root) { return root is :drawn(_) }
  entries.first() is some(first)
    and drawings.has_children(entries, 0)
    and first.label.name.kind is not :omission
    and (first.label.name.segments.is_empty() or named_children(entries, none).size == 1)
}

// One way to read a root's line, with the real folders that it then stands for.
pub data FoundRoot { label: Label, path: Text, items: List<Item> }

// Returns what a root stands for, if it reads as `label`.
pub fn find_as(edit tree: Tree, label: Label, title_size: Size) -> FoundRoot {
  claim tree.keeps(old tree)

  FoundRoot.of(label, title_size, tree.find([""], label.name.skipping(title_size)))
}

fn FoundRoot.of(label: Label, title_size: Size, matches: [Item]) -> FoundRoot {
  path = label.name.skipping(title_size).segments.join("/")
  FoundRoot { label, path, items: matches.filter(item => item.kind is not :file) }
}

// Reads the root's line, as if this many of its segments were only a title.
fn look_up(edit tree: Tree, drawing: Drawing, title_size: Size) -> FoundRoot {
  claim tree.keeps(old tree)

  root = drawing.entries[0]
  (label, matches) =
    lookups.look_up(edit tree, [""], drawing.row_of(root), root.label, _ => true, title_size)

  FoundRoot.of(label, title_size, matches)
}

// Says whether a row draws a name that's ignored and absent in these folders, and that the top
// would ignore too. Without that, a subfolder that's ignored would hold every name.
fn draws_ignored(edit tree: Tree, scope: [Text], row: Row, has_children: Bool) -> Bool {
  claim tree.keeps(old tree)

  for reading in row.unsettled_readings() {
    name = reading.name
    may_be_file = not (name.has_slash() or has_children)
    if lookups.is_ignored(edit tree, scope, name, has_children)
        and (tree.ignores_at_top(name, is_folder: true)
          or (may_be_file and tree.ignores_at_top(name, is_folder: false))) {
      return true
    }
  }

  false
}

// Returns how many of the root's children these folders hold.
fn count_held(edit tree: Tree, scope: [Text], entries: [Entry], drawing: Drawing) -> Int {
  claim tree.keeps(old tree)

  var count = 0
  for at in named_children(entries, 0) {
    child = entries[at]
    row = drawing.row_of(child)
    if not lookups.look_up(edit tree, scope, row, child.label, _ => true).1.is_empty()
        or draws_ignored(edit tree, scope, row, drawings.has_children(entries, at)) {
      count += 1
    }
  }

  count
}

// <project>/ matches every subfolder, so one of them has to hold more than the top does. Returns
// how many that one holds.
fn count_for_placeholder(edit tree: Tree, subfolders: [Text], drawing: Drawing) -> Int? {
  claim tree.keeps(old tree)

  var most = 0
  for folder in subfolders {
    most = max(most, count_held(edit tree, [folder], drawing.entries, drawing))
  }

  if most > count_held(edit tree, [""], drawing.entries, drawing) { most } else { none }
}

// Rule 1. Returns the reading that holds the most of the root's children, unless one is `known`.
// Of those that tie, it's the one with the shortest title.
pub fn find(edit tree: Tree, drawing: Drawing, known: Root?) -> FoundRoot {
  claim tree.keeps(old tree)

  if known is some(root) {
    :drawn(size) = root else panic("a root is only looked for if there is one")
    return find_as(edit tree, look_up(edit tree, drawing, size).label, size)
  }

  label = drawing.entries[0].label
  var best = FoundRoot { label, path: "", items: [] }, best_count = -1
  for title_size in 0..=label.name.segments.size {
    found = look_up(edit tree, drawing, title_size)
    if found.items.is_empty() { continue }
    scope = lookups.folder_paths(found.items)
    name = found.label.name
    count = if title_size == 0 and name.kind is :wildcard and name.segments.size == 1 {
      count_for_placeholder(edit tree, scope, drawing) else continue
    } else {
      count_held(edit tree, scope, drawing.entries, drawing)
    }

    if count > best_count { (best, best_count) = (found, count) }
  }

  best
}

// A subfolder that loses a name may hold fewer than the top does by chance. Returns the root as a
// subfolder, if `counted` took that for a title, though it holds over half of its children.
fn majority_subfolder(edit tree: Tree, drawing: Drawing, counted: Comparison) -> Root? {
  :drawn(counted_size) = Root.of(counted) else return none
  for title_size in 0..counted_size {
    found = look_up(edit tree, drawing, title_size)
    if lookups.folder_paths(found.items) != [found.path] { continue }

    // A project often has a package of its own name.
    own_name = found.label.name.skipping(title_size).segments.last()
    entries = counted.checked.map(item => item.entry)
    children = named_children(entries, 0)
    if children.any(at => entries[at].label.name.segments.first() == own_name) { break }
    if count_held(edit tree, [found.path], entries, drawing) * 2 > children.size {
      return :drawn(title_size)
    }
  }

  none
}

// Rule 2. Returns how a drawing compares once its root is settled.
pub fn settle<E>(
  edit tree: Tree,
  drawing: Drawing,
  compare: fn(edit Tree, Drawing, Root?) -> Comparison fails E,
) -> Comparison {
  counted = compare(edit tree, drawing, none)
  if counted.is_correct() { return counted }
  subfolder = majority_subfolder(edit tree, drawing, counted) else return counted
  compare(edit tree, drawing, subfolder)
}

// The count in the `view` may show that a root is a subfolder, if that exists or has moved.
// Otherwise the root reads as it does without the moves, whose old paths may belong to some other
// drawing.
fn count_before_moves<E>(
  edit tree: Tree,
  edit view: Tree,
  drawing: Drawing,
  made: Moves,
  compare: fn(edit Tree, Drawing, Root?) -> Comparison fails E,
) -> Comparison {
  earlier = compare(edit view, drawing, none)
  root = earlier.checked[0].path
  if not earlier.has_root or made.targets.has(root) or (not root.is_empty() and tree.has(root)) {
    return earlier
  }

  compare(edit view, drawing, Root.of(compare(edit tree, drawing, none)))
}

// Rule 3. Returns how a drawing compares with the `view` from before some moves, once its root is
// settled. The view has both the old names and the new ones, so it can't tell whether the drawing
// is correct as a title. The `tree` tells that without the moves, and `is_mended` with them.
pub fn settle_before_moves<E>(
  edit tree: Tree,
  edit view: Tree,
  drawing: Drawing,
  made: Moves,
  compare: fn(edit Tree, Drawing, Root?) -> Comparison fails E,
  is_mended: fn(edit Tree, Comparison) -> Bool fails E,
) -> Comparison {
  counted = count_before_moves(edit tree, edit view, drawing, made, compare)
  subfolder = majority_subfolder(edit view, drawing, counted) else return counted
  plain = settle(edit tree, drawing, compare)
  if plain.is_correct() { return compare(edit view, drawing, Root.of(plain)) }
  if is_mended(edit tree, counted) { counted } else { compare(edit view, drawing, subfolder) }
}

// Rule 4. Returns the root as one of these old paths, if `plain` is stale and took it for a title.
pub fn title_as_moved(plain: Comparison, sources: [Text]) -> Root? {
  if not plain.has_title() or plain.is_correct() { return none }
  segments = plain.checked[0].entry.label.name.segments
  for size in 0..segments.size {
    if sources.has(segments[size..].join("/")) { return :drawn(size) }
  }

  none
}
