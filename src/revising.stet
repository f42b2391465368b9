// Takes the missing entries out of a tree, and puts the unmentioned ones in.
import unicode
import ./comparisons { Checked, Comparison, Unmentioned }
import ./drawings { Entry }
import ./names { Label, Name }
import ./prose
import ./rows { Row }

// The ways that people sort a folder, in the order that they're tried.
table Order           | folder_rank: Int | ignores_case: Bool {
  folders_first       | -1               | true
  alphabetical        | 0                | true
  folders_first_bytes | -1               | false
  bytes               | 0                | false
  files_first         | 1                | true
}

fn Order.key(self, name: Str, is_folder: Bool) -> (Int, Text) {
  (if is_folder { @folder_rank } else { 0 }, if @ignores_case { unicode.lower(name) } else { name })
}

// Only the drawing can tell whether a name that's ignored and absent is a folder. If it doesn't,
// `are_words_folders` decides for one with no extension, such as build.
fn Order.key_of(
  self,
  checked: [Checked],
  at: Size,
  are_words_folders: Bool = false,
) -> (Int, Text) {
  item = checked[at]
  path = item.entry.label.name.segments.join("/")
  seems_folder = item.status is :ignored
    and (comparisons.draws_folder(checked, at)
      or (are_words_folders and not names.has_extension(path)))

  @key(path, item.is_folder or seems_folder)
}

fn Order.keys(self, checked: [Checked], siblings: [Size]) -> List<(Int, Text)> {
  keys = siblings.map(at => @key_of(checked, at, are_words_folders: true))
  if keys.is_sorted() { keys } else { siblings.map(at => @key_of(checked, at)) }
}

// Says whether a name would be read back as itself, wherever in a drawing it stood.
fn is_safe_unquoted(written: Str, path: Str) -> Bool {
  row = Row.read(written)
  name = Label.read(written).name
  row.text == written
    and not row.is_remark()
    and name.kind is :literal
    and name.written == written
    and name.segments.join("/") == path
    and prose.reads_as_path(written)
    and not ["`", "~", "\"", "+-"].any(start => written.starts_with(start))
    and not written.chars.any(c => c.is_unsafe_to_print() or c is '|' | '─'..='╿')
}

pub fn name_for(path: Str, has_slash: Bool) -> Name {
  slash = if has_slash { "/" } else { "" }
  written = "{path}{slash}"
  Name.read(if is_safe_unquoted(written, path) { written } else { names.quoted(path) + slash })
}

// A new folder gets a slash, unless the author draws folders and never gives them one.
pub fn uses_slashes(checked: [Checked]) -> Bool {
  folders = checked.filter(item => item.is_folder and not item.path.is_empty())
  folders.is_empty() or folders.any(item => item.entry.label.name.has_slash())
}

pub fn is_kept(item: Checked) -> Bool { item.status is not :missing | :in_missing }

fn kept_entry(item: Checked) -> Entry {
  name = item.entry.label.name
  if item.status is not :not_folder or not name.has_slash() { return item.entry }
  label = Label { ..item.entry.label, name: name_for(name.segments.join("/"), has_slash: false) }
  Entry { ..item.entry, label }
}

pub fn new_entry(take name: Name, depth: Size) -> Entry {
  Entry { label: Label { name, gap: "", comment: "" }, depth }
}

// New names go where the author's order puts them. If no order fits, they go last, among the lines
// that moves have brought.
data Sorting {
  order: Order,
  skipped: Size,            // how many of a folder's entries come before any new name
  keys: List<(Int, Text)>,  // of the rest
}

fn Sorting.of(checked: [Checked], siblings: [Size]) -> Sorting {
  usual = Order.all.first_where(order => order.keys(checked, siblings).is_sorted())
  order: Order = usual else :folders_first
  skipped = if usual is none { siblings.count(at => not checked[at].entry.has_arrived) } else { 0 }
  Sorting { order, skipped, keys: order.keys(checked, siblings[skipped..]) }
}

fn Sorting.rank(self, key: (Int, Text)) -> Int {
  @skipped + @keys.partition_point(other => other <= key)
}

// Returns the new entries of one folder, each with the position of the entry that it goes before.
fn place(
  checked: [Checked],
  entries: [Entry],
  group: [Unmentioned],
  has_slashes: Bool,
) -> List<(Size, Entry)> {
  parent = group[0].parent
  (first, depth) = if parent is some(at) { (at + 1, entries[at].depth + 1) } else { (0, 0) }
  end = first
    + (entries[first..].find_where(entry => entry.depth < depth) else entries.size - first)
  siblings = drawings.children(entries, parent).filter(at => is_kept(checked[at]))
  sorting = Sorting.of(checked, siblings)
  group.sorted_by(item => sorting.order.key(item.name, item.is_folder)).map(item => {
    rank = sorting.rank(sorting.order.key(item.name, item.is_folder))
    name = name_for(item.name, has_slash: item.is_folder and has_slashes)
    (siblings.get(rank) else end, new_entry(name, depth))
  })
}

// Returns how many of a folder's entries come before the omission mark that it ends with, if any.
// That may be repeated, as the dot of an upright ellipsis is.
fn count_before_last_mark(checked: [Checked], siblings: [Size]) -> Int {
  mark = checked[siblings.last() else return 0].entry.label.name
  if mark.kind is not :omission { return siblings.size }
  (siblings.find_last_where(at => checked[at].entry.label.name != mark) else return 0) + 1
}

// Returns those of one folder's entries that moves have brought, in order, each with the entry that
// it goes before.
pub fn place_arrivals(checked: [Checked], inside: [Size]) -> List<(Size, Size?)> {
  arrivals = inside.filter(at => checked[at].entry.has_arrived)
  if arrivals.is_empty() { return [] }
  siblings = inside.filter(at => is_kept(checked[at]) and not checked[at].entry.has_arrived)
  sorting = Sorting.of(checked, siblings)
  last_rank = count_before_last_mark(checked, siblings)
  arrivals.sorted_by(at => sorting.order.key_of(checked, at)).map(at => {
    next: Size? = siblings.get(min(sorting.rank(sorting.order.key_of(checked, at)), last_rank))
    (at, next)
  })
}

// Returns the new entries that go before each drawn one, and then those that go at the end.
fn additions(comparison: Comparison) -> List<List<Entry>> {
  checked = comparison.checked
  entries = checked.map(item => item.entry)
  has_slashes = uses_slashes(checked)
  var before = List.filled_by(checked.size + 1, _ => List<Entry>())
  for group in comparison.unmentioned.chunks_by(item => item.parent) {
    for (at, entry) in place(checked, entries, group, has_slashes) { before[at].push(entry) }
  }

  // Where folders end at the same line, the innermost has to be finished first.
  for edit added in before { added.sort_by(entry => -entry.depth) }
  before
}

// Says whether two entries are the same line, and it has kept its depth and its gap too. A move may
// change the depth, so moves claim only `is_same_line`.
spec fn is_same_line_in_place(a: Entry, b: Entry) -> Bool {
  a.is_same_line(b) and a.depth == b.depth and a.label.gap == b.label.gap
}

pub fn revise(comparison: Comparison) -> List<Entry> {
  // Unless it or its folder is missing, an entry stays, and has the comments that it had.
  claim every item in comparison.checked {
    item.status is :missing | :in_missing
      or result.any(entry => is_same_line_in_place(entry, item.entry))
  }

  // Only the name of a folder that became a file is rewritten, to lose its slash.
  claim every item in comparison.checked {
    item.status is :missing | :in_missing | :not_folder or result.has(item.entry)
  }

  added = additions(comparison)
  var revised = List<Entry>()
  for at, item in comparison.checked {
    revised.extend(added[at])
    if is_kept(item) { revised.push(kept_entry(item)) }
  }

  revised.extend(added[comparison.checked.size])
  revised
}
