// Compares a drawing with the real folder.
import ./drawings { Drawing, Entry }
import ./folders { Item, Tree }
import ./names { Label, Name }
import ./rows { Row }
import ./wildcards

pub type Status =
  | present
  | missing
  | not_folder   // it's drawn as a folder, but it's a file
  | in_missing   // what it's drawn in is missing, or is a file
  | behind_link  // it's a link, so what's drawn in it isn't checked
  | unmatched    // it's a wildcard that matches nothing
  | unchecked

pub data Checked {
  entry: Entry,
  path: Text,  // as it's drawn, from the top of the real folder
  status: Status,
  is_folder: Bool = false,
}

pub data Unmentioned {
  parent: Size?,  // the position of the entry that it belongs in, or none at the top level
  path: Text,
  name: Text,
  is_folder: Bool,
}

pub data Comparison { checked: List<Checked>, unmentioned: List<Unmentioned>, has_root: Bool }

pub fn Checked.is_stale(self) -> Bool { @status is :missing | :not_folder | :in_missing }

pub fn Comparison.is_correct(self) -> Bool {
  claim result
    == (@unmentioned.is_empty() and every item in @checked {
      item.status is :present | :behind_link | :unmatched | :unchecked
    })

  @unmentioned.is_empty() and not @checked.any(item => item.is_stale())
}

// Returns the entries that say which folder is drawn: the top level, and what's directly in a root.
// A root that's only a title says nothing.
pub fn Comparison.outermost(self) -> List<Checked> {
  depth = if @has_root { 1 } else { 0 }
  @checked.filter(item => item.entry.depth <= depth and not item.path.is_empty())
}

// Where the children of an entry are looked for.
type Scope =
  | within(List<Text>)  // these real folders
  | nowhere             // the entry is missing, or is a file
  | unknown             // it's a link, an omission or a wildcard that matches nothing

data Parent { path: Text, scope: Scope }

// What the entries that have been read so far account for.
data Coverage {
  mentioned: Set<Text> = Set(),
  omitted: Set<Text> = Set(),        // the folders that have an omission mark
  listed: Map<Text, Size?> = Map(),  // those whose contents are drawn, and the entries that do it
}

// To mention a/b/c is to mention a/b and a.
fn Coverage.mention(edit self, items: [Item]) {
  for item in items {
    var rest = item.path[..]
    while not @mentioned.has(rest) {
      @mentioned.add(rest)
      (folder, some(_)) = rest.cut_last('/') else break
      rest = folder
    }
  }
}

fn Coverage.unmentioned_in(
  self,
  folder: Str,
  parent: Size?,
  listing: [(Text, folders.Kind)],
) -> List<Unmentioned> {
  // Nothing that's covered is reported, and all else is.
  claim if @omitted.has(folder) { result.is_empty() }
  claim every item in result {
    item.path == folders.join(folder, item.name) and not @mentioned.has(item.path)
  }

  claim every listed in listing {
    @omitted.has(folder)
      or @mentioned.has(folders.join(folder, listed.0))
      or result.any(item => item.name == listed.0)
  }

  var unmentioned = List<Unmentioned>()
  if @omitted.has(folder) { return unmentioned }
  for (name, kind) in listing {
    path = folders.join(folder, name)
    if not @mentioned.has(path) {
      unmentioned.push(Unmentioned { parent, path, name, is_folder: kind is :folder })
    }
  }

  unmentioned
}

// Returns what a name stands for, though the text doesn't suggest it and it may be no name at all.
fn find_guess(edit tree: Tree, scope: [Text], name: Name) -> List<Item> {
  if name.segments.is_empty() { return [] }
  tree.find(scope, name) catch wildcards.Unreadable(_) { [] }
}

// Returns what has this name, which takes in a seeming icon or comment. It has to be there as
// it's written, so a star is just a star, and nothing counts that's behind a link.
fn find_longer(edit tree: Tree, scope: [Text], name: Name) -> List<Item> {
  found = find_guess(edit tree, scope, Name { ..name, is_quoted: name.kind is :wildcard })
  found.filter(item => {
    item.kind is not :link or (name.segments.last() is some(last) and item.path.ends_with(last))
  })
}

// Returns the longest reading of a row that names something real, and what it names. If there's
// none, the row reads as `label`, which is what its text suggests. `skipped` is the number of
// segments that are only a title.
fn look_up(
  edit tree: Tree,
  scope: [Text],
  row: Row,
  label: Label,
  may_shorten: fn(Label) -> Bool,
  skipped: Size = 0,
) -> (Label, List<Item>) {
  if label.name.is_quoted or label.name.segments.size == skipped {
    return (label, tree.find(scope, label.name.skipping(skipped)))
  }

  suggested = label.span()
  for span in names.possible_spans(row.text, has_branch: row.branch is not none) {
    reading = Label.cut(row.text, span)
    if span.end < suggested.end and not may_shorten(reading) { continue }
    name = reading.name.skipping(skipped)
    found = if span == suggested {
      tree.find(scope, name)
    } else if span.start < suggested.start or span.end > suggested.end {
      find_longer(edit tree, scope, name)
    } else {
      find_guess(edit tree, scope, name)
    }

    if not found.is_empty() { return (reading, found) }
  }

  (label, [])
}

fn folder_paths(items: [Item]) -> List<Text> {
  items.filter(item => item.kind is :folder).map(item => item.path)
}

fn named_children(entries: [Entry], parent: Size?) -> List<Size> {
  drawings.children(entries, parent).filter(at => entries[at].label.name.kind is not :omission)
}

// A drawing has a root if all of it hangs from its first entry.
fn has_root(entries: [Entry]) -> Bool {
  entries.first() is some(first)
    and drawings.has_children(entries, 0)
    and first.label.name.kind is not :omission
    and (first.label.name.segments.is_empty() or named_children(entries, none).size == 1)
}

// A root may be a subfolder, as src/ is, or a title for the top folder, as my-app/ is, or both, as
// my-app/src/ is. It's taken as whichever holds the most of its children.
fn find_root(edit tree: Tree, edit entries: List<Entry>, drawing: Drawing) -> (Text, List<Item>) {
  root = drawing.entries[0]
  var best: (Label, Text, List<Item>) = (root.label, "", []), best_count = -1
  for skipped in 0..=root.label.name.segments.size {
    (label, items) = look_up(edit tree, [""], drawing.row_of(root), root.label, _ => true, skipped)
    found = items.filter(item => item.kind is not :file)
    if found.is_empty() { continue }
    scope = folder_paths(found)
    var count = 0
    for at in named_children(entries, 0) {
      child = entries[at]
      matches = look_up(edit tree, scope, drawing.row_of(child), child.label, _ => true).1
      if not matches.is_empty() { count += 1 }
    }

    if count > best_count {
      (best, best_count) = ((label, label.name.skipping(skipped).segments.join("/"), found), count)
    }
  }

  entries[0].relabel(best.0)
  (best.1, best.2)
}

// Returns the status of an entry, given what its name matches.
fn status_of(name: Name, found: [Item], has_children: Bool) -> Status {
  // Neither a wildcard nor a name that matched something is ever called missing.
  claim (result is :missing) == (found.is_empty() and name.kind is not :wildcard)

  if found.is_empty() {
    return if name.kind is :wildcard { :unmatched } else { :missing }
  }

  if found.any(item => item.kind is :folder) { return :present }
  if found.any(item => item.kind is :link) {
    return if has_children { :behind_link } else { :present }
  }

  if name.has_slash() or has_children { :not_folder } else { :present }
}

fn scope_below(status: Status, found: [Item]) -> Scope {
  match status {
    :present => :within(folder_paths(found))
    :missing | :not_folder | :in_missing => :nowhere
    :behind_link | :unmatched | :unchecked => :unknown
  }
}

fn drawn_path(parent: Parent, label: Label) -> Text {
  name = label.name
  folders.join(
    parent.path,
    if name.kind is :omission { name.written } else { name.segments.join("/") },
  )
}

// Dots with no branch that hang under a file mean more files beside it, so they're moved out to its
// level. `found` is what the entry at `at` matches.
fn lift_marks(edit entries: List<Entry>, at: Size, found: [Item], drawing: Drawing) {
  name = entries[at].label.name
  is_file = if found.is_empty() {
    names.has_extension(name.written)
  } else {
    not name.has_slash() and found.all(item => item.kind is :file)
  }

  marks = drawings.children(entries, at)
  are_loose_marks = marks.all(mark => {
    entries[mark].label.name.kind is :omission
      and drawing.row_of(entries[mark]).branch is none
      and not drawings.has_children(entries, mark)
  })

  if is_file and are_loose_marks {
    for mark in marks { entries[mark].depth = entries[at].depth }
  }
}

// Even if docs/*.md matches nothing, it mentions docs.
fn find_before_wildcard(edit tree: Tree, scope: [Text], name: Name) -> List<Item> {
  size = name.segments.find_where(segment => names.is_wildcard(segment))
    else panic("a wildcard name has a wildcard segment")

  tree.find(scope, Name { ..name, segments: name.segments[..size] })
    .filter(item => item.kind is not :file)
}

// Looks for the entry at `at`, and settles what only the real folder can tell about how it reads.
fn find_entry(
  edit tree: Tree,
  scope: [Text],
  edit entries: List<Entry>,
  at: Size,
  drawing: Drawing,
  may_shorten: fn(Label) -> Bool,
) -> List<Item> {
  entry = drawing.entries[at]
  (label, matches) = look_up(edit tree, scope, drawing.row_of(entry), entry.label, may_shorten)
  entries[at].relabel(label)
  var found = matches
  lift_marks(edit entries, at, found, drawing)

  // A wildcard that's drawn as a folder covers no files.
  name = entries[at].label.name
  if name.kind is :wildcard and (name.has_slash() or drawings.has_children(entries, at)) {
    found.retain(item => item.kind is not :file)
  }

  found
}

// A line may be shortened to a wildcard, or to any path but one that `owners` gives to another row.
fn compare_with(edit tree: Tree, drawing: Drawing, owners: Map<Text, Size?>) -> Comparison {
  var entries = copy drawing.entries, checked = List<Checked>(), coverage = Coverage {}
  var parents: List<Parent> = [Parent { path: "", scope: :within([""]) }]
  is_rooted = has_root(entries)
  if not is_rooted { coverage.listed[""] = none }
  for at in 0..entries.size {
    parents.truncate(entries[at].depth + 1)
    parent = parents[entries[at].depth]
    var path = drawn_path(parent, entries[at].label), found = List<Item>()
    status: Status = match parent.scope {
      :nowhere => :in_missing
      :unknown => :unchecked
      :within(scope) if entries[at].label.name.kind is :omission => {
        coverage.omitted.extend(scope)
        :unchecked
      }
      :within(scope) => {
        if is_rooted and at == 0 {
          (path, found) = find_root(edit tree, edit entries, drawing)
        } else {
          found = find_entry(edit tree, scope, edit entries, at, drawing, shorter => {
            shorter.name.kind is :wildcard
              or owners.get(drawn_path(parent, shorter)) is not some(row)
              or row == drawing.entries[at].row
          })

          path = drawn_path(parent, entries[at].label)
        }

        name = entries[at].label.name
        if name.kind is :wildcard {
          coverage.mention(find_before_wildcard(edit tree, scope, name))
        }

        coverage.mention(found)
        status_of(name, found, drawings.has_children(entries, at))
      }
    }

    // A folder that's drawn without contents doesn't claim to show them, and nor does a wildcard.
    is_folder = found is [item] and item.kind is :folder and item.path == path
    if is_folder and drawings.has_children(entries, at) {
      _ = coverage.listed.get_or_insert(path, at)
    }

    parents.push(Parent { path, scope: scope_below(status, found) })
    checked.push(Checked { entry: entries[at], path, status, is_folder })
  }

  var unmentioned = List<Unmentioned>()
  for folder, parent in coverage.listed {
    unmentioned.append(coverage.unmentioned_in(folder, parent, tree.names_to_draw(folder)))
  }

  Comparison { checked, unmentioned, has_root: is_rooted }
}

// No line is shortened to a path that another draws, as "docs old" would be to docs once it's gone.
// That other line may come later, or be shortened itself, so a first comparison has to find it.
pub fn compare(edit tree: Tree, drawing: Drawing) -> Comparison {
  draft = compare_with(edit tree, drawing, Map())
  is_shortened = List.filled_by(drawing.entries.size, at => {
    draft.checked[at].entry.label.comment.size > drawing.entries[at].label.comment.size
  })

  if not is_shortened.has(true) { return draft }

  // A path goes to a line that draws it in full, or else one with contents, or else the first.
  // Folders are settled first, since what's under a line that doesn't get its path draws nothing.
  var ranked = List<Size>.filled_by(drawing.entries.size, at => at)
  ranked.sort_by(at => {
    (
      draft.checked[at].path.count("/"),
      is_shortened[at],
      not drawings.has_children(drawing.entries, at),
    )
  })

  var owners = Map<Text, Size?>(), settled = Map<Size?, Label>()
  var is_cut_off = List.filled(drawing.entries.size, false)
  for at in ranked {
    if is_cut_off[at] { continue }
    Checked { entry, path, .. } = draft.checked[at]
    owner = owners.get_or_insert(path, entry.row)
    if not is_shortened[at] { continue }
    if owner == entry.row or entry.label.name.kind is :wildcard {
      settled[entry.row] = entry.label
      continue
    }

    for below in at + 1..drawing.entries.size {
      if drawing.entries[below].depth <= drawing.entries[at].depth { break }
      is_cut_off[below] = true
    }
  }

  // The rows are read again, since those below a shortened line may go on with its comment.
  compare_with(edit tree, Drawing.read(drawing.rows, settled), owners)
}
