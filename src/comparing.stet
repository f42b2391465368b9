// Compares a drawing with the real folder.
import ./comparisons { Checked, Comparison, Reading, Status }
import ./coverage { Coverage }
import ./drawings { Drawing, Entry }
import ./folders { Item, Tree }
import ./lookups
import ./names { Label, Name }
import ./rereading
import ./rows { Row }

pub fn has_labels(known: Reading?) -> Bool { known is some(reading) and reading.has_labels }

// Where the children of an entry are looked for.
type Scope =
  | within(List<Text>)  // these real folders
  | nowhere             // the entry is missing, or is a file
  | ignored             // it's ignored and absent
  | unknown             // it's a link, an omission or a wildcard that matches nothing

data Parent { position: Size?, path: Text, scope: Scope }

fn named_children(entries: [Entry], parent: Size?) -> List<Size> {
  drawings.children(entries, parent).filter(at => entries[at].label.name.kind is not :omission)
}

// A drawing has a root if all of it hangs from its first entry.
fn has_root(entries: [Entry]) -> Bool {
  entries.first() is some(first)
    and drawings.has_children(entries, 0)
    and first.label.name.kind is not :omission
    and (first.label.name.segments.is_empty() or named_children(entries, none).size == 1)
}

// Says whether a row draws a name that's ignored and absent in these folders, and that the top
// would ignore too. Without that, a subfolder that's ignored would hold every name.
fn draws_ignored(edit tree: Tree, scope: [Text], row: Row, has_children: Bool) -> Bool {
  claim tree.keeps(old tree)

  for reading in row.unsettled_readings() {
    name = reading.name
    may_be_file = not (name.has_slash() or has_children)
    if lookups.is_ignored(edit tree, scope, name, has_children)
        and (tree.ignores_at_top(name, is_folder: true)
          or (may_be_file and tree.ignores_at_top(name, is_folder: false))) {
      return true
    }
  }

  false
}

// Returns how many of the root's children these folders hold.
fn count_held(edit tree: Tree, scope: [Text], entries: [Entry], drawing: Drawing) -> Int {
  claim tree.keeps(old tree)

  var count = 0
  for at in named_children(entries, 0) {
    child = entries[at]
    row = drawing.row_of(child)
    if not lookups.look_up(edit tree, scope, row, child.label, _ => true).1.is_empty()
        or draws_ignored(edit tree, scope, row, drawings.has_children(entries, at)) {
      count += 1
    }
  }

  count
}

// A root may be a subfolder, as src/ is, or a title for the top folder, as my-app/ is, or both, as
// my-app/src/ is. Unless that's `known`, it's whichever holds the most of its children.
fn find_root(
  edit tree: Tree,
  edit entries: List<Entry>,
  drawing: Drawing,
  known: Reading?,
) -> (Text, List<Item>) {
  claim tree.keeps(old tree)
  claim entries.size == (old entries).size
  claim every at in 0..entries.size {
    entries[at].depth == (old entries)[at].depth
      and (at == 0 or entries[at].label == (old entries)[at].label)
  }

  claim if has_labels(known) { entries == old entries }

  root = drawing.entries[0]
  if known is some(reading) {
    size = reading.title_size else panic("a root is only looked for if there is one")
    if not reading.has_labels {
      label = lookups.look_up(edit tree, [""], drawing.row_of(root), root.label, _ => true, size).0
      entries[0].relabel(label)
    }

    name = entries[0].label.name.skipping(size)
    return (name.segments.join("/"), tree.find([""], name).filter(item => item.kind is not :file))
  }

  var best: (Label, Text, List<Item>) = (root.label, "", []), best_count = -1
  for skipped in 0..=root.label.name.segments.size {
    (label, items) =
      lookups.look_up(edit tree, [""], drawing.row_of(root), root.label, _ => true, skipped)
    found = items.filter(item => item.kind is not :file)
    if found.is_empty() { continue }
    scope = lookups.folder_paths(found)
    var count = -1
    if skipped == 0 and label.name.kind is :wildcard and label.name.segments.size == 1 {
      // <project>/ matches every subfolder, so one of them has to hold more than the top does.
      for folder in scope {
        count = max(count, count_held(edit tree, [folder], entries, drawing))
      }

      if count <= count_held(edit tree, [""], entries, drawing) { continue }
    } else {
      count = count_held(edit tree, scope, entries, drawing)
    }

    if count > best_count {
      (best, best_count) = ((label, label.name.skipping(skipped).segments.join("/"), found), count)
    }
  }

  entries[0].relabel(best.0)
  (best.1, best.2)
}

// Returns the status of an entry, given what its name matches.
fn status_of(name: Name, found: [Item], has_children: Bool) -> Status {
  // Neither a wildcard nor a name that matched something is ever called missing.
  claim (result is :missing) == (found.is_empty() and name.kind is not :wildcard)

  if found.is_empty() {
    return if name.kind is :wildcard { :unmatched } else { :missing }
  }

  if found.any(item => item.kind is :folder) { return :present }
  if found.any(item => item.kind is :link) {
    return if has_children { :behind_link } else { :present }
  }

  if name.has_slash() or has_children { :not_folder } else { :present }
}

fn scope_below(status: Status, found: [Item]) -> Scope {
  match status {
    :present => :within(lookups.folder_paths(found))
    :missing | :not_folder | :in_missing => :nowhere
    :ignored | :in_ignored => :ignored
    :behind_link | :unmatched | :unchecked => :unknown
  }
}

fn drawn_path(parent: Parent, label: Label) -> Text {
  name = label.name
  folders.join(
    parent.path,
    if name.kind is :omission { name.written } else { name.segments.join("/") },
  )
}

// Dots with no branch that hang under a file mean more files beside it, so they're moved out to its
// level. `found` is what the entry at `at` matches.
fn lift_marks(edit entries: List<Entry>, at: Size, found: [Item], drawing: Drawing) {
  claim entries.size == (old entries).size
  claim every other in 0..entries.size {
    entries[other].label == (old entries)[other].label
      and (other > at or entries[other].depth == (old entries)[other].depth)
  }

  name = entries[at].label.name
  is_file = if found.is_empty() {
    names.has_extension(name.written)
  } else {
    not name.has_slash() and found.all(item => item.kind is :file)
  }

  marks = drawings.children(entries, at)
  are_loose_marks = marks.all(mark => {
    entries[mark].label.name.kind is :omission
      and not drawing.row_of(entries[mark]).has_branch()
      and not drawings.has_children(entries, mark)
  })

  if is_file and are_loose_marks {
    for mark in marks { entries[mark].depth = entries[at].depth }
  }
}

spec fn is_drawn_as_folder(entries: [Entry], at: Int) -> Bool {
  0 <= at < entries.size
    and (entries[at].label.name.has_slash()
      or (at + 1 < entries.size and entries[at + 1].depth > entries[at].depth))
}

// Looks for the entry at `at`, and settles what only the real folder can tell about how it reads.
fn find_entry(
  edit tree: Tree,
  scope: [Text],
  edit entries: List<Entry>,
  at: Size,
  drawing: Drawing,
  has_label: Bool,
  may_shorten: fn(Label) -> Bool,
) -> List<Item> {
  proved require at < entries.size == drawing.entries.size
  proved require entries[at].label == drawing.entries[at].label
  claim tree.keeps(old tree)
  claim entries.size == (old entries).size
  claim every other in 0..entries.size {
    (other == at or entries[other].label == (old entries)[other].label)
      and (other > at or entries[other].depth == (old entries)[other].depth)
  }

  claim if succeeds {
    at < entries.size
      and at < drawing.entries.size
      and (entries[at].label.name.kind is not :omission
        or drawing.entries[at].label.name.kind is :omission)
  }

  claim if succeeds
      and at < entries.size
      and entries[at].label.name.lone_wildcard() is some(segment) {
    every folder in scope {
      tree.has_matches(folder, segment, result, takes_files: not is_drawn_as_folder(entries, at))
    }
  }

  claim if has_label { entries == old entries }

  entry = drawing.entries[at]
  (label, matches) = if has_label {
    (entry.label, tree.find(scope, entry.label.name))
  } else {
    lookups.look_up(edit tree, scope, drawing.row_of(entry), entry.label, may_shorten)
  }

  var found = matches
  if not has_label {
    ignored = if found.is_empty() {
      lookups.ignored_reading(edit tree, scope, drawing, at, may_shorten)
    } else {
      none
    }

    entries[at].relabel(ignored else label)

    // A name such as .venv seems to have an extension, but may be ignored just as a folder.
    if ignored is not some(absent) or tree.may_lack(scope, absent.name, is_folder: false) {
      lift_marks(edit entries, at, found, drawing)
    }
  }

  // A wildcard that's drawn as a folder covers no files.
  name = entries[at].label.name
  if name.kind is :wildcard and (name.has_slash() or drawings.has_children(entries, at)) {
    found.retain(item => item.kind is not :file)
  }

  found
}

// Looks for the entry at `at` in its parent, and records what it covers. Returns it with what it
// matches. A line may be shortened to a wildcard, or to any path but one that `owners` gives to
// another row.
fn check_entry(
  edit tree: Tree,
  edit entries: List<Entry>,
  edit coverage: Coverage,
  at: Size,
  parent: Parent,
  is_root: Bool,
  drawing: Drawing,
  owners: Map<Text, Size?>,
  known: Reading?,
) -> (Checked, List<Item>) {
  proved require at < entries.size == drawing.entries.size
  proved require entries[at].label == drawing.entries[at].label and (at == 0 or not is_root)
  claim tree.keeps(old tree) and coverage.keeps(old coverage)
  claim identical(coverage.listed, (old coverage).listed)
  claim entries.size == (old entries).size
  claim every other in 0..entries.size {
    (other == at or entries[other].label == (old entries)[other].label)
      and (other > at or entries[other].depth == (old entries)[other].depth)
  }

  claim if succeeds {
    result.0.entry == entries[at] and result.0.parent == parent.position
  }

  claim if succeeds and not is_root and result.0.status is :missing {
    result.0.entry.label.name.kind is :literal
  }

  claim if succeeds {
    (result.0.status is :in_ignored) == (parent.scope is :ignored)
  }

  claim if succeeds and result.0.is_folder {
    result.0.status is :present and lookups.folder_paths(result.1).has(result.0.path)
  }

  claim if succeeds and not is_root and parent.scope is :within(scope) {
    every folder in scope {
      coverage.accounts_for(
        tree,
        folder,
        entries[at].label.name,
        not is_drawn_as_folder(entries, at),
      )
    }
  }

  claim if has_labels(known) { entries == old entries }

  var path = drawn_path(parent, entries[at].label), found = List<Item>()
  var status: Status = match parent.scope {
    :nowhere => :in_missing
    :ignored => :in_ignored
    :unknown => :unchecked
    :within(scope) if entries[at].label.name.kind is :omission => {
      coverage.omitted.extend(scope)
      :unchecked
    }
    :within(_) if entries[at].has_left and entries[at].label.name.kind is :literal => :missing
    :within(scope) => {
      if is_root {
        (path, found) = find_root(edit tree, edit entries, drawing, known)
      } else {
        has_label = has_labels(known)
        found = find_entry(edit tree, scope, edit entries, at, drawing, has_label, shorter => {
          shorter.name.kind is :wildcard
            or owners.get(drawn_path(parent, shorter)) is not some(row)
            or row == drawing.entries[at].row
        })

        path = drawn_path(parent, entries[at].label)
      }

      name = entries[at].label.name
      if name.kind is :wildcard {
        coverage.mention(lookups.find_before_wildcard(edit tree, scope, name))
      }

      coverage.mention(found)
      status_of(name, found, drawings.has_children(entries, at))
    }
  }

  if status is :missing
      and parent.scope is :within(scope)
      and lookups.is_ignored(
        edit tree,
        scope,
        entries[at].label.name,
        drawings.has_children(entries, at),
      ) {
    status = :ignored
  }

  is_folder = found is [item] and item.kind is :folder and item.path == path
  (Checked { entry: entries[at], parent: parent.position, path, status, is_folder }, found)
}

spec fn is_recorded(
  coverage: Coverage,
  tree: Tree,
  checked: [Checked],
  entries: [Entry],
  at: Int,
) -> Bool {
  0 <= at < checked.size
    and (comparisons.folder_at(checked, checked[at].parent) is not some(folder)
      or coverage.accounts_for(
        tree,
        folder,
        checked[at].entry.label.name,
        not is_drawn_as_folder(entries, at),
      ))
}

fn compare_with(
  edit tree: Tree,
  drawing: Drawing,
  owners: Map<Text, Size?>,
  known: Reading?,
) -> Comparison {
  claim if succeeds { result.honors_covers() }
  claim if succeeds { result.has_right_parents() }
  claim if succeeds { result.misses_only_names() }
  claim if succeeds { result.spares_ignored() }

  claim if succeeds and has_labels(known) {
    result.checked.size == drawing.entries.size
      and every at, item in result.checked { item.entry == drawing.entries[at] }
  }

  var entries = copy drawing.entries, checked = List<Checked>(), coverage = Coverage {}
  var parents: List<Parent> = [Parent { position: none, path: "", scope: :within([""]) }]
  is_rooted = if known is some(reading) {
    reading.title_size is not none
  } else {
    has_root(entries)
  }

  if not is_rooted { coverage.listed[""] = none }
  for at in 0..drawing.entries.size {
    invariant checked.size == at and entries.size == drawing.entries.size
    invariant if has_labels(known) { entries == drawing.entries }
    invariant if has_labels(known) {
      every done in 0..at { checked[done].entry == entries[done] }
    }

    invariant every later in at..entries.size {
      entries[later].label == drawing.entries[later].label
    }

    invariant every done in 0..at {
      checked[done].entry.label == entries[done].label
        and checked[done].entry.depth == entries[done].depth
    }

    invariant every depth, open in parents {
      comparisons.hangs_from(checked, at, depth, open.position)
    }

    invariant every done, item in checked {
      comparisons.hangs_from(checked, done, item.entry.depth, item.parent)
    }

    invariant every open in parents {
      comparisons.folder_at(checked, open.position) is not some(folder)
        or (open.scope is :within(scope) and scope.has(folder))
    }

    invariant every open in parents {
      (open.scope is :ignored) == comparisons.is_ignored_at(checked, open.position)
    }

    invariant every folder, position in coverage.listed {
      comparisons.folder_at(checked, position) == some(folder)
    }

    invariant every done in 0..at {
      (is_rooted and done == 0) or is_recorded(coverage, tree, checked, entries, done)
    }

    parents.truncate(entries[at].depth + 1)
    parent = parents[entries[at].depth]
    (item, found) = check_entry(
      edit tree,
      edit entries,
      edit coverage,
      at,
      parent,
      is_rooted and at == 0,
      drawing,
      owners,
      known,
    )

    // A folder that's drawn without contents doesn't claim to show them, and nor does a wildcard.
    if item.is_folder and (item.entry.had_contents or drawings.has_children(entries, at)) {
      _ = coverage.listed.get_or_insert(item.path, at)
    }

    parents.push(Parent { position: at, path: item.path, scope: scope_below(item.status, found) })
    checked.push(item)
  }

  unmentioned = coverage.unmentioned(edit tree)

  // All that each line covers was recorded, and nothing that was recorded is unmentioned.
  prove every done in 0..checked.size {
    (is_rooted and done == 0) or is_recorded(coverage, tree, checked, entries, done)
  }

  // What was recorded went by `entries`, and the result has the same lines drawn as folders.
  prove every done in 0..checked.size {
    is_drawn_as_folder(entries, done)
      == (checked[done].entry.label.name.has_slash()
        or (done + 1 < checked.size and checked[done + 1].entry.depth > checked[done].entry.depth))
  }

  Comparison { checked, unmentioned, has_root: is_rooted }
}

// No line is shortened to a path that another draws, as "docs old" would be to docs once it's gone.
// That other line may come later, or be shortened itself, so a first comparison has to find it.
fn compare_as_read(edit tree: Tree, drawing: Drawing, known: Reading?) -> Comparison {
  claim if succeeds {
    result.honors_covers() and result.has_right_parents() and result.misses_only_names()
  }

  claim if succeeds { result.spares_ignored() }

  draft = compare_with(edit tree, drawing, Map(), known)
  is_shortened = List.filled_by(drawing.entries.size, at => {
    draft.checked[at].entry.label.comment.size > drawing.entries[at].label.comment.size
  })

  if not is_shortened.has(true) { return draft }

  // A path goes to a line that draws it in full, or else one with contents, or else the first.
  // Folders are settled first, since what's under a line that doesn't get its path draws nothing.
  var ranked = List<Size>.filled_by(drawing.entries.size, at => at)
  ranked.sort_by(at => {
    (
      draft.checked[at].path.count("/"),
      is_shortened[at],
      not drawings.has_children(drawing.entries, at),
    )
  })

  var owners = Map<Text, Size?>(), settled = Map<Size?, Label>()
  var is_cut_off = List.filled(drawing.entries.size, false)
  for at in ranked {
    if is_cut_off[at] { continue }
    Checked { entry, path, .. } = draft.checked[at]
    owner = owners.get_or_insert(path, entry.row)
    if not is_shortened[at] { continue }
    if owner == entry.row or entry.label.name.kind is :wildcard {
      settled[entry.row] = entry.label
      continue
    }

    for below in at + 1..drawing.entries.size {
      if drawing.entries[below].depth <= drawing.entries[at].depth { break }
      is_cut_off[below] = true
    }
  }

  // The rows are read again, since those below a shortened line may go on with its comment.
  compare_with(edit tree, Drawing.read(drawing.rows, settled), owners, known)
}

// Reads the rows again until no folder's contents are taken for its comment. Each round may bring
// out more folders. Returns the last reading with its comparison.
fn compare_contents(
  edit tree: Tree,
  take drawing: Drawing,
  known: Reading?,
) -> (Drawing, Comparison) {
  claim if succeeds {
    result.1.honors_covers() and result.1.has_right_parents() and result.1.misses_only_names()
  }

  claim if succeeds { result.1.spares_ignored() }

  loop {
    draft = compare_as_read(edit tree, drawing, known)
    drawn = rereading.with_contents(edit tree, drawing, draft) else return (drawing, draft)
    drawing = Drawing.read(drawn)
  }
}

// Compares without asking whether a root that seems to be a title is a `likelier_subfolder`.
pub fn compare_by_count(edit tree: Tree, drawing: Drawing, known: Reading? = none) -> Comparison {
  claim if succeeds {
    result.honors_covers() and result.has_right_parents() and result.misses_only_names()
  }

  claim if succeeds { result.spares_ignored() }

  (reread, draft) = compare_contents(edit tree, drawing, known)
  drawn = rereading.with_roles(reread, draft)
  if drawn == reread.rows { return draft }
  compare_contents(edit tree, Drawing.read(drawn), known).1
}

// A subfolder that loses a name may hold fewer than the top does by chance. Returns the reading in
// which what `counted` took for a title is a subfolder, if that holds over half of its children.
pub fn likelier_subfolder(edit tree: Tree, drawing: Drawing, counted: Comparison) -> Reading? {
  title_size = try counted.reading().title_size
  root = drawing.entries[0]
  for skipped in 0..title_size {
    (label, found) =
      lookups.look_up(edit tree, [""], drawing.row_of(root), root.label, _ => true, skipped)
    segments = label.name.skipping(skipped).segments
    if lookups.folder_paths(found) != [segments.join("/")] { continue }

    // A project often has a package of its own name.
    entries = counted.checked.map(item => item.entry)
    children = named_children(entries, 0)
    if children.any(at => entries[at].label.name.segments.first() == segments.last()) { break }
    if count_held(edit tree, lookups.folder_paths(found), entries, drawing) * 2 > children.size {
      return Reading { title_size: skipped }
    }
  }

  none
}

pub fn compare(edit tree: Tree, drawing: Drawing, known: Reading? = none) -> Comparison {
  claim if succeeds {
    result.honors_covers() and result.has_right_parents() and result.misses_only_names()
  }

  claim if succeeds { result.spares_ignored() }

  claim if succeeds and has_labels(known) {
    result.checked.size == drawing.entries.size
      and every at, item in result.checked { item.entry == drawing.entries[at] }
  }

  if has_labels(known) { return compare_with(edit tree, drawing, Map(), known) }

  counted = compare_by_count(edit tree, drawing, known)
  if known is not none or counted.is_correct() { return counted }
  subfolder = likelier_subfolder(edit tree, drawing, counted) else return counted
  compare_by_count(edit tree, drawing, subfolder)
}
