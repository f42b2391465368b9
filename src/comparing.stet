// Compares a drawing with the real folder.
import ./drawings { Drawing, Entry }
import ./folders { Item, Tree }
import ./names { Label, Name }

pub type Status =
  | present
  | missing
  | not_folder   // it's drawn as a folder, but it's a file
  | in_missing   // what it's drawn in is missing, or is a file
  | behind_link  // it's a link, so what's drawn in it isn't checked
  | unmatched    // it's a wildcard that matches nothing
  | unchecked

pub data Checked {
  entry: Entry,
  path: Text,  // as it's drawn, from the top of the real folder
  status: Status,
  is_folder: Bool = false,
}

pub data Unmentioned {
  parent: Size?,  // the position of the entry that it belongs in, or none at the top level
  path: Text,
  name: Text,
  is_folder: Bool,
}

pub data Comparison { checked: List<Checked>, unmentioned: List<Unmentioned> }

pub fn Checked.is_stale(self) -> Bool { @status is :missing | :not_folder | :in_missing }

pub fn Comparison.is_correct(self) -> Bool {
  @unmentioned.is_empty() and not @checked.any(item => item.is_stale())
}

// Where the children of an entry are looked for.
type Scope =
  | within(List<Text>)  // these real folders
  | nowhere             // the entry is missing, or is a file
  | unknown             // it's a link, an omission or a wildcard that matches nothing

data Parent { path: Text, scope: Scope }

// What the entries that have been read so far account for.
data Coverage {
  mentioned: Set<Text> = Set(),
  omitted: Set<Text> = Set(),        // the folders that have an omission mark
  listed: Map<Text, Size?> = Map(),  // those whose contents are drawn, and the entries that do it
}

// To mention a/b/c is to mention a/b and a.
fn Coverage.mention(edit self, path: Str) {
  var rest = path
  while not @mentioned.has(rest) {
    @mentioned.add(rest)
    (folder, some(_)) = rest.cut_last('/') else break
    rest = folder
  }
}

fn Coverage.unmentioned_in(
  self,
  folder: Str,
  parent: Size?,
  listing: [(Text, folders.Kind)],
) -> List<Unmentioned> {
  var unmentioned = List<Unmentioned>()
  if @omitted.has(folder) { return unmentioned }
  for (name, kind) in listing {
    path = folders.join(folder, name)
    if not @mentioned.has(path) {
      unmentioned.push(Unmentioned { parent, path, name, is_folder: kind is :folder })
    }
  }

  unmentioned
}

// Returns the longest reading of a label that names something real, and what it names.
fn look_up(edit tree: Tree, scope: [Text], label: Label) -> (Label, List<Item>) {
  var best = (label, tree.find(scope, label.name)), reading = label
  while reading.lengthened() is some(longer) {
    reading = longer
    if reading.name.kind is not :literal { break }
    found = tree.find(scope, reading.name)
    if not found.is_empty() { best = (reading, found) }
  }

  best
}

fn folder_paths(items: [Item]) -> List<Text> {
  items.filter(item => item.kind is :folder).map(item => item.path)
}

// Returns the entries that are directly in the one at `parent`, or at the top level.
pub fn children(entries: [Entry], parent: Size?) -> List<Size> {
  (first, depth) = if parent is some(at) { (at + 1, entries[at].depth + 1) } else { (0, 0) }
  var found = List<Size>()
  for at in first..entries.size {
    if entries[at].depth < depth { break }
    if entries[at].depth == depth { found.push(at) }
  }

  found
}

fn named_children(entries: [Entry], parent: Size?) -> List<Size> {
  children(entries, parent).filter(at => entries[at].label.name.kind is not :omission)
}

// A drawing has a root if all of it hangs from its first entry.
fn has_root(entries: [Entry]) -> Bool {
  entries.first() is some(first)
    and drawings.has_children(entries, 0)
    and first.label.name.kind is not :omission
    and (first.label.name.segments.is_empty() or named_children(entries, none).size == 1)
}

// A root may be a subfolder, as src/ is, or a title for the top folder, as my-app/ is, or both, as
// my-app/src/ is. It's taken as whichever holds the most of its children.
fn find_root(edit tree: Tree, entries: [Entry]) -> (Text, List<Item>) {
  root = entries[0].label.name
  var best: (Text, List<Item>) = ("", []), best_count = -1
  for skipped in 0..=root.segments.size {
    name = Name { ..root, segments: root.segments[skipped..] }
    found = tree.find([""], name).filter(item => item.kind is not :file)
    if found.is_empty() { continue }
    scope = folder_paths(found)
    var count = 0
    for at in named_children(entries, 0) {
      if not look_up(edit tree, scope, entries[at].label).1.is_empty() { count += 1 }
    }

    if count > best_count {
      (best, best_count) = ((name.segments.join("/"), found), count)
    }
  }

  best
}

// Returns the status of an entry, given what its name matches.
fn status_of(name: Name, found: [Item], has_children: Bool) -> Status {
  if found.is_empty() {
    return if name.kind is :wildcard { :unmatched } else { :missing }
  }

  if found.any(item => item.kind is :folder) { return :present }
  if found.any(item => item.kind is :link) {
    return if has_children { :behind_link } else { :present }
  }

  if name.has_slash() or has_children { :not_folder } else { :present }
}

fn scope_below(status: Status, found: [Item]) -> Scope {
  match status {
    :present => :within(folder_paths(found))
    :missing | :not_folder | :in_missing => :nowhere
    :behind_link | :unmatched | :unchecked => :unknown
  }
}

fn drawn_path(parent: Parent, label: Label) -> Text {
  name = label.name
  folders.join(
    parent.path,
    if name.kind is :omission { name.written } else { name.segments.join("/") },
  )
}

pub fn compare(edit tree: Tree, drawing: Drawing) -> Comparison {
  entries = drawing.entries
  is_rooted = has_root(entries)
  var checked = List<Checked>(), coverage = Coverage {}
  var parents: List<Parent> = [Parent { path: "", scope: :within([""]) }]
  if not is_rooted { coverage.listed[""] = none }
  for at, drawn in entries {
    var entry = drawn
    parents.truncate(entry.depth + 1)
    parent = parents[entry.depth]
    has_children = drawings.has_children(entries, at)
    var path = drawn_path(parent, entry.label), found = List<Item>()
    status: Status = match parent.scope {
      :nowhere => :in_missing
      :unknown => :unchecked
      :within(scope) if entry.label.name.kind is :omission => {
        coverage.omitted.extend(scope)
        :unchecked
      }
      :within(scope) => {
        if is_rooted and at == 0 {
          (path, found) = find_root(edit tree, entries)
        } else {
          (entry.label, found) = look_up(edit tree, scope, drawn.label)
          path = drawn_path(parent, entry.label)
        }

        // A wildcard that's drawn as a folder covers no files.
        name = entry.label.name
        if name.kind is :wildcard and (name.has_slash() or has_children) {
          found.retain(item => item.kind is not :file)
        }

        status_of(name, found, has_children)
      }
    }

    for item in found { coverage.mention(item.path) }

    // A folder that's drawn without contents doesn't claim to show them.
    is_folder = found.any(item => item.kind is :folder)
    if has_children and found is [item] and is_folder and item.path == path {
      _ = coverage.listed.get_or_insert(path, at)
    }

    parents.push(Parent { path, scope: scope_below(status, found) })
    checked.push(Checked { entry, path, status, is_folder })
  }

  var unmentioned = List<Unmentioned>()
  for folder, parent in coverage.listed {
    unmentioned.append(coverage.unmentioned_in(folder, parent, tree.list(folder)))
  }

  Comparison { checked, unmentioned }
}
