// Asks the real folder what a row names. The text can't always tell where a name ends and its
// comment begins, so each reading of the row is tried.
import ./comparisons { Checked }
import ./drawings { Drawing, Entry }
import ./folders { Item, Tree }
import ./names { Label, Name }
import ./rows { Row }
import ./wildcards

// If `name` is a wildcard of one segment, says whether `found` has all that it stands for.
pub spec fn has_matches(tree: Tree, scope: [Text], name: Name, found: [Item]) -> Bool {
  if name.lone_wildcard() is some(segment) {
    every folder in scope { tree.has_matches(folder, segment, found, takes_files: true) }
  } else {
    true
  }
}

// Returns what a name stands for, though the text doesn't suggest it and it may be no name at all.
fn find_guess(edit tree: Tree, scope: [Text], name: Name) -> List<Item> {
  claim tree.keeps(old tree)
  claim if succeeds and not result.is_empty() {
    not name.segments.is_empty() and has_matches(tree, scope, name, result)
  }

  if name.segments.is_empty() { return [] }
  tree.find(scope, name) catch wildcards.Unreadable(_) { [] }
}

// Returns what has this name, which takes in a seeming icon or comment. Nothing counts that's
// behind a link.
fn find_longer(edit tree: Tree, scope: [Text], name: Name) -> List<Item> {
  claim tree.keeps(old tree)

  find_guess(edit tree, scope, name).filter(item => {
    item.kind is not :link or (name.segments.last() is some(last) and item.path.ends_with(last))
  })
}

// Returns the longest reading of a row that names something real, and what it names. If there's
// none, the row reads as `label`, which is what its text suggests. `skipped` is the number of
// segments that are only a title.
pub fn look_up(
  edit tree: Tree,
  scope: [Text],
  row: Row,
  label: Label,
  may_shorten: fn(Label) -> Bool,
  skipped: Size = 0,
) -> (Label, List<Item>) {
  claim tree.keeps(old tree)
  claim if succeeds and result.0.name.kind is :omission { label.name.kind is :omission }
  claim if succeeds and skipped == 0 { has_matches(tree, scope, result.0.name, result.1) }

  if label.name.is_verbatim or label.name.segments.size == skipped {
    return (label, tree.find(scope, label.name.skipping(skipped)))
  }

  suggested = label.span()
  var doubtful: Label? = none
  for span in row.possible_spans() {
    invariant doubtful is not some(list) or list.name.kind is :wildcard

    var reading = if span == suggested { label } else { Label.cut(row.text, span) }
    if span.end < suggested.end and not may_shorten(reading) { continue }
    is_longer = span.start < suggested.start or span.end > suggested.end
    if is_longer and reading.name.kind is not :literal { reading.name = reading.name.as_written() }
    name = reading.name.skipping(skipped)
    if name.kind is :wildcard and name.listed() is [first, .., last] {
      real = reading.name.as_written()
      named = find_longer(edit tree, scope, real.skipping(skipped))
      if not named.is_empty() { return (Label { ..reading, name: real }, named) }

      // A seeming list may end in a comment, as "a*, b* the tests" does, or be one, as in
      // "src has *.py, *.md". So the shorter readings come first, unless both its ends match.
      if name.written.ends_with(",") or find_guess(edit tree, scope, last).is_empty() { continue }
      if find_guess(edit tree, scope, first).is_empty() {
        doubtful = doubtful else reading
        continue
      }
    }

    found = if span == suggested {
      tree.find(scope, name)
    } else if is_longer {
      find_longer(edit tree, scope, name)
    } else {
      find_guess(edit tree, scope, name)
    }

    if not found.is_empty() { return (reading, found) }
  }

  // The suggested reading isn't among those if it has spaces in quotes, as "a  b"*.txt has.
  settled = doubtful else label
  (settled, tree.find(scope, settled.name.skipping(skipped)))
}

pub fn folder_paths(items: [Item]) -> List<Text> {
  items.filter(item => item.kind is :folder).map(item => item.path)
}

// Returns the real folders that the entry at `position` draws. The top level draws the top folder.
pub fn real_folders(edit tree: Tree, checked: [Checked], position: Size?) -> List<Text> {
  item = checked[position else return [""]]
  if item.is_folder { return [item.path] }
  if item.status is not :present { return [] }
  scope = real_folders(edit tree, checked, item.parent)
  folder_paths(tree.find(scope, item.entry.label.name))
}

// Even if docs/*.md matches nothing, it mentions docs.
pub fn find_before_wildcard(edit tree: Tree, scope: [Text], name: Name) -> List<Item> {
  claim tree.keeps(old tree)

  var found = List<Item>()
  for wildcard in name.listed() {
    size = wildcard.segments.find_where(segment => names.is_wildcard(segment)) else continue
    found.append(tree.find(scope, Name { ..wildcard, segments: wildcard.segments[..size] }))
  }

  found.filter(item => item.kind is not :file)
}

// Says whether a name is ignored and absent. Unless it's drawn as a folder, it may be a file too.
pub fn is_ignored(edit tree: Tree, scope: [Text], name: Name, has_children: Bool) -> Bool {
  claim tree.keeps(old tree)

  tree.may_lack(scope, name, is_folder: true)
    or (not (name.has_slash() or has_children) and tree.may_lack(scope, name, is_folder: false))
}

// Returns the shortest reading that's ignored, of a line that names nothing real.
fn ignored_reading(
  edit tree: Tree,
  scope: [Text],
  drawing: Drawing,
  at: Size,
  may_shorten: fn(Label) -> Bool,
) -> Label? {
  claim tree.keeps(old tree)
  claim if succeeds and result is some(label) { label.name.kind is :literal }

  name = drawing.entries[at].label.name
  has_children = drawings.has_children(drawing.entries, at)
  if name.written.starts_with("\"") { return none }

  // In an ignored folder, every first word is ignored, but "Take *.mp3" is still a wildcard.
  if name.kind is :wildcard and is_ignored(edit tree, scope, name, has_children) { return none }
  row = drawing.row_of(drawing.entries[at])
  for reading in row.unsettled_readings() {
    if (reading.name == name or may_shorten(reading))
        and is_ignored(edit tree, scope, reading.name, has_children) {
      return reading
    }
  }

  none
}

// Returns the readings of a row that name something in one of these folders.
pub fn real_readings(edit tree: Tree, scope: [Text], row: Row) -> List<Label> {
  if row.is_remark() { return [] }
  row.possible_spans().map(span => Label.cut(row.text, span)).filter(label => {
    path = label.name.segments.join("/")
    not path.is_empty() and scope.any(folder => tree.has(folders.join(folder, path)))
  })
}

// Says whether a row is just a name in one of these folders, apart from a marked comment.
pub fn is_real_name(edit tree: Tree, scope: [Text], row: Row) -> Bool {
  real_readings(edit tree, scope, row).any(label => label.is_bare_or_marked())
}

// Dots with no branch that hang under a file mean more files beside it, so they're moved out to its
// level. `found` is what the entry at `at` matches.
fn lift_marks(edit entries: List<Entry>, at: Size, found: [Item], drawing: Drawing) {
  claim entries.size == (old entries).size
  claim every other in 0..entries.size {
    entries[other].label == (old entries)[other].label
      and (other > at or entries[other].depth == (old entries)[other].depth)
  }

  name = entries[at].label.name
  is_file = if found.is_empty() {
    names.has_extension(name.written)
  } else {
    not name.has_slash() and found.all(item => item.kind is :file)
  }

  marks = drawings.children(entries, at)
  are_loose_marks = marks.all(mark => {
    entries[mark].label.name.kind is :omission
      and not drawing.row_of(entries[mark]).has_branch()
      and not drawings.has_children(entries, mark)
  })

  if is_file and are_loose_marks {
    for mark in marks { entries[mark].depth = entries[at].depth }
  }
}

// Looks for the entry at `at`, and settles what only the real folder can tell about how it reads.
pub fn settle_entry(
  edit tree: Tree,
  scope: [Text],
  edit entries: List<Entry>,
  at: Size,
  drawing: Drawing,
  may_shorten: fn(Label) -> Bool,
) -> List<Item> {
  proved require at < entries.size == drawing.entries.size
  claim tree.keeps(old tree)
  claim entries.size == (old entries).size
  claim every other in 0..entries.size {
    (other == at or entries[other].label == (old entries)[other].label)
      and (other > at or entries[other].depth == (old entries)[other].depth)
  }

  claim if succeeds { has_matches(tree, scope, entries[at].label.name, result) }

  entry = drawing.entries[at]
  (label, found) = look_up(edit tree, scope, drawing.row_of(entry), entry.label, may_shorten)
  ignored = if found.is_empty() {
    ignored_reading(edit tree, scope, drawing, at, may_shorten)
  } else {
    none
  }

  entries[at].relabel(ignored else label)

  // A name such as .venv seems to have an extension, but may be ignored just as a folder.
  if ignored is not some(absent) or tree.may_lack(scope, absent.name, is_folder: false) {
    lift_marks(edit entries, at, found, drawing)
  }

  found
}
