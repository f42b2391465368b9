// Goes once down a drawing's entries, and gives each its path and its status.
import ./comparisons { Checked, Comparison, Status }
import ./coverage { Coverage }
import ./drawings { Drawing, Entry }
import ./folders { Item, Tree }
import ./lookups
import ./names { Label, Name }
import ./roots { Root }

// Where the children of an entry are looked for.
type Scope =
  | within(List<Text>)  // these real folders
  | nowhere             // the entry is missing, or is a file
  | ignored             // it's ignored and absent
  | unknown             // it's a link, an omission or a wildcard that matches nothing

data Parent { position: Size?, path: Text, scope: Scope }

// Returns the real folders in which one of this parent's entries has to be looked for, if any.
fn Parent.scope_for(self, entry: Entry) -> [Text]? {
  from self

  kind = entry.label.name.kind
  if kind is :omission or (entry.has_left and kind is :literal) { return none }
  if @scope is :within(scope) { scope[..] } else { none }
}

fn drawn_path(parent: Parent, label: Label) -> Text {
  name = label.name
  folders.join(
    parent.path,
    if name.kind is :omission { name.written } else { name.segments.join("/") },
  )
}

fn scope_below(status: Status, found: [Item]) -> Scope {
  match status {
    :present => :within(lookups.folder_paths(found))
    :missing | :not_folder | :in_missing => :nowhere
    :ignored | :in_ignored => :ignored
    :behind_link | :unmatched | :unchecked => :unknown
  }
}

// Returns the status of an entry, given what its name matches.
fn status_of(name: Name, found: [Item], has_children: Bool) -> Status {
  // Neither a wildcard nor a name that matched something is ever called missing.
  claim (result is :missing) == (found.is_empty() and name.kind is not :wildcard)

  if found.is_empty() {
    return if name.kind is :wildcard { :unmatched } else { :missing }
  }

  if found.any(item => item.kind is :folder) { return :present }
  if found.any(item => item.kind is :link) {
    return if has_children { :behind_link } else { :present }
  }

  if name.has_slash() or has_children { :not_folder } else { :present }
}

// Returns the status of a name that's drawn in the real folders `scope`, and records what it
// covers. `found` is what it matches.
fn check_name(
  edit tree: Tree,
  edit covered: Coverage,
  scope: [Text],
  name: Name,
  found: [Item],
  has_children: Bool,
) -> Status {
  claim tree.keeps(old tree) and covered.keeps(old covered)
  claim identical(covered.listed, (old covered).listed)
  claim if succeeds {
    result is not :in_ignored
      and (result is not :missing or name.kind is :literal)
      and (result is :present
        or name.kind is :omission
        or found.all(item => item.kind is not :folder))
  }

  claim if succeeds {
    (name.kind is not :omission or every folder in scope { covered.omitted.has(folder) })
      and (name.kind is :omission or every item in found { covered.mentioned.has(item.path) })
  }

  if name.kind is :omission {
    covered.omitted.extend(scope)
    return :unchecked
  }

  if name.kind is :wildcard {
    covered.mention(lookups.find_before_wildcard(edit tree, scope, name))
  }

  covered.mention(found)
  status = status_of(name, found, has_children)
  if status is :missing and lookups.is_ignored(edit tree, scope, name, has_children) {
    return :ignored
  }

  status
}

spec fn is_drawn_as_folder(entries: [Entry], at: Int) -> Bool {
  0 <= at < entries.size
    and (entries[at].label.name.has_slash()
      or (at + 1 < entries.size and entries[at + 1].depth > entries[at].depth))
}

// Looks at the entry at `at`, which matches `found`, and records what it covers.
fn check_entry(
  edit tree: Tree,
  edit covered: Coverage,
  entries: [Entry],
  at: Size,
  parent: Parent,
  take path: Text,
  edit found: List<Item>,
) -> Checked {
  proved require at < entries.size
  claim tree.keeps(old tree) and covered.keeps(old covered)
  claim identical(covered.listed, (old covered).listed)
  claim if succeeds {
    result.entry == entries[at] and result.parent == parent.position
  }

  claim if succeeds and result.status is :missing { result.entry.label.name.kind is :literal }
  claim if succeeds { (result.status is :in_ignored) == (parent.scope is :ignored) }
  claim if succeeds and result.is_folder {
    result.status is :present and lookups.folder_paths(found).has(result.path)
  }

  claim if succeeds
      and parent.scope is :within(scope)
      and lookups.has_matches(old tree, scope, entries[at].label.name, old found) {
    every folder in scope {
      covered.accounts_for(
        tree,
        folder,
        entries[at].label.name,
        not is_drawn_as_folder(entries, at),
      )
    }
  }

  name = entries[at].label.name
  has_children = drawings.has_children(entries, at)

  // A wildcard that's drawn as a folder covers no files.
  if name.kind is :wildcard and (name.has_slash() or has_children) {
    found.retain(item => item.kind is not :file)
  }

  status: Status = match parent.scope {
    :nowhere => :in_missing
    :ignored => :in_ignored
    :unknown => :unchecked
    :within(scope) => check_name(edit tree, edit covered, scope, name, found, has_children)
  }

  is_folder = status is :present and found is [item] and item.kind is :folder and item.path == path
  Checked { entry: entries[at], parent: parent.position, path, status, is_folder }
}

// One pass down a drawing's entries, part of the way through.
data Walk {
  has_root: Bool,
  checked: List<Checked> = [],
  parents: List<Parent> = [Parent { position: none, path: "", scope: :within([""]) }],  // by depth
  covered: Coverage = Coverage {},
}

fn Walk.new(has_root: Bool) -> Walk {
  var walk = Walk { has_root }
  if not has_root { walk.covered.listed[""] = none }
  walk
}

fn Walk.is_at_root(self) -> Bool { @has_root and @checked.is_empty() }

spec fn is_recorded(
  coverage: Coverage,
  tree: Tree,
  checked: [Checked],
  entries: [Entry],
  at: Int,
) -> Bool {
  0 <= at < checked.size
    and (comparisons.folder_at(checked, checked[at].parent) is not some(folder)
      or coverage.accounts_for(
        tree,
        folder,
        checked[at].entry.label.name,
        not is_drawn_as_folder(entries, at),
      ))
}

// Says whether all is in order with the `entries` that have been passed.
spec fn Walk.is_sound(self, tree: Tree, entries: [Entry]) -> Bool {
  @checked.size <= entries.size
    and (every at, item in @checked {
      item.entry.label == entries[at].label
        and item.entry.depth == entries[at].depth
        and comparisons.hangs_from(@checked, at, item.entry.depth, item.parent)
        and (item.status is not :missing or item.entry.label.name.kind is :literal)
        and (item.status is :in_ignored) == comparisons.is_ignored_at(@checked, item.parent)
    })
    and (every depth, open in @parents {
      comparisons.hangs_from(@checked, @checked.size, depth, open.position)
        and (comparisons.folder_at(@checked, open.position) is not some(folder)
          or (open.scope is :within(scope) and scope.has(folder)))
        and (open.scope is :ignored) == comparisons.is_ignored_at(@checked, open.position)
    })
    and (every folder, position in @covered.listed {
      comparisons.folder_at(@checked, position) == some(folder)
    })
    and every at in 0..@checked.size {
      (@has_root and at == 0) or is_recorded(@covered, tree, @checked, entries, at)
    }
}

// Passes the next of `entries`, whose name is settled, and matches `found`. Only a root has a path
// that its name doesn't give.
fn Walk.pass(
  edit self,
  edit tree: Tree,
  entries: [Entry],
  take found: List<Item>,
  root_path: Text?,
) {
  proved require @checked.size < entries.size and @is_sound(tree, entries)
  proved require @is_at_root()
    or @parents.get(entries[@checked.size].depth)?.scope is not some(:within(scope))
    or lookups.has_matches(tree, scope, entries[@checked.size].label.name, found)

  claim @has_root == old @has_root
  claim if succeeds {
    @checked.size == (old @checked).size + 1
      and @checked[..@checked.size - 1] == old @checked
      and @checked[@checked.size - 1].entry == entries[@checked.size - 1]
  }

  claim if succeeds { @is_sound(tree, entries) }

  at = @checked.size
  @parents.truncate(entries[at].depth + 1)
  parent = @parents[entries[at].depth]
  path = root_path else drawn_path(parent, entries[at].label)
  item = check_entry(edit tree, edit @covered, entries, at, parent, path, edit found)

  // A folder that's drawn without contents doesn't claim to show them, and nor does a wildcard.
  if item.is_folder and (item.entry.had_contents or drawings.has_children(entries, at)) {
    _ = @covered.listed.get_or_insert(item.path, at)
  }

  @parents.push(Parent { position: at, path: item.path, scope: scope_below(item.status, found) })
  @checked.push(item)
}

fn Walk.finish(take self, edit tree: Tree, entries: [Entry]) -> Comparison {
  proved require @checked.size == entries.size and @is_sound(tree, entries)
  claim if succeeds { result.checked == old @checked }

  unmentioned = @covered.unmentioned(edit tree)

  // All that each line covers was recorded, and nothing that was recorded is unmentioned.
  prove every at in 0..@checked.size {
    (@has_root and at == 0) or is_recorded(@covered, tree, @checked, entries, at)
  }

  // What was recorded went by `entries`, and the result has the same lines drawn as folders.
  prove every at in 0..@checked.size {
    is_drawn_as_folder(entries, at)
      == (@checked[at].entry.label.name.has_slash()
        or (at + 1 < @checked.size and @checked[at + 1].entry.depth > @checked[at].entry.depth))
  }

  Comparison(take @checked, unmentioned, @has_root)
}

// Compares entries whose names are settled, such as those that moves have rearranged.
pub fn compare_entries(edit tree: Tree, entries: [Entry], known: Root) -> Comparison {
  claim if succeeds {
    result.checked.size == entries.size
      and every at, item in result.checked { item.entry == entries[at] }
  }

  var walk = Walk(has_root: known is :drawn(_))
  for at, entry in entries {
    invariant walk.checked.size == at and walk.is_sound(tree, entries)

    var found = List<Item>(), root_path: Text? = none
    if walk.parents[entry.depth].scope_for(entry) is some(scope) {
      if at == 0 and known is :drawn(size) {
        root = roots.find_as(edit tree, entry.label, size)
        (root_path, found) = (root.path, root.items)
      } else {
        found = tree.find(scope, entry.label.name)
      }
    }

    walk.pass(edit tree, entries, found, root_path)
  }

  walk.finish(edit tree, entries)
}

// Compares a drawing, and reads each name from its row as it goes. A line may be shortened to a
// wildcard, or to any path but one that `owners` gives to another row.
pub fn compare_rows(
  edit tree: Tree,
  drawing: Drawing,
  owners: Map<Text, Size?>,
  known: Root?,
) -> Comparison {
  var entries = copy drawing.entries
  var walk = Walk(roots.has_root(entries, known))
  for at in 0..drawing.entries.size {
    invariant walk.checked.size == at and entries.size == drawing.entries.size
    invariant walk.is_sound(tree, entries)

    var found = List<Item>(), root_path: Text? = none
    parent = walk.parents[entries[at].depth]
    if parent.scope_for(entries[at]) is some(scope) {
      if walk.is_at_root() {
        root = roots.find(edit tree, drawing, known)
        entries[at].relabel(root.label)
        (root_path, found) = (root.path, root.items)
      } else {
        found = lookups.settle_entry(edit tree, scope, edit entries, at, drawing, shorter => {
          shorter.name.kind is :wildcard
            or owners.get(drawn_path(parent, shorter)) is not some(row)
            or row == drawing.entries[at].row
        })
      }
    }

    walk.pass(edit tree, entries, found, root_path)
  }

  walk.finish(edit tree, entries)
}
