// Carries out moves in a drawing: renames its lines, or takes them to other folders.
import ./comparisons { Checked, Comparison }
import ./drawings { Entry }
import ./folders { Item, Tree }
import ./moves { Moves }
import ./names { Name }
import ./revising
import ./roots { Root }
import ./walks

// A line of the new drawing. A list of these begins with the author's, in their old order.
data Line {
  entry: Entry,
  parent: Size?,
  slot: (Int, Int),  // what the lines of one folder are sorted by
  path: Text,        // after the moves
}

// Says, for each entry, whether it draws just one path, with no wildcard or link above it.
pub fn exact_flags(checked: [Checked]) -> List<Bool> {
  var flags = List<Bool>()
  for item in checked {
    is_in_one_folder = item.parent is not some(at)
      or checked[at].path.is_empty()
      or (flags[at] and (checked[at].is_folder or checked[at].is_stale()))

    flags.push(is_in_one_folder and item.entry.label.name.kind is :literal)
  }

  flags
}

// Writes `path` with the slashes that `name` begins and ends with.
fn renamed(name: Name, path: Str) -> Name {
  if name.segments.join("/") == path { return name }
  plain = revising.name_for(path, name.has_slash())
  start = ["./", "/"].first_where(one => name.written.starts_with(one)) else ""
  if plain.has_quotes() { plain } else { Name { ..plain, written: "{start}{plain.written}" } }
}

// Returns the folder that a drawing shows once the moves are made.
pub fn shown_folder(comparison: Comparison, made: Moves) -> Text {
  if comparison.has_root { made.destination(comparison.as_drawn()[0].path) } else { "" }
}

type Fate =
  | stays(Name)                  // it's under the same line as before
  | arrives(Name, folder: Text)  // it goes where a new name would
  | leaves                       // it's missing, whatever has its path

// `above` is the line that `item` is drawn in, unless that has left.
fn fate_of_moved(item: Checked, above: Text?, shown: Str, made: Moves) -> Fate {
  name = item.entry.label.name
  path = made.destination(item.path)
  if folders.below(shown, path) is none { return :leaves }
  folder = folders.parent_of(path)
  if folder == made.destination(folders.parent_of(item.path))
      and above is some(start)
      and folders.below(start, path) is some(rest) {
    return :stays(renamed(name, rest))
  }

  :arrives(renamed(name, folders.name_of(path)), folder)
}

// Returns `name` with the folder `now` in place of `was`, which it begins with. A wildcard can't be
// quoted, and a list of them may have other folders too.
fn with_folder(name: Name, was: Str, now: Str) -> Name? {
  segments = names.segments_of(now) + name.skipping(names.segments_of(was).size).segments
  if name.kind is :literal { return renamed(name, segments.join("/")) }
  plain = name.written.trim_prefix("./").trim_prefix("/")
  if not names.split_list(plain).all(wildcard => wildcard.starts_with("{was}/")) { return none }
  if not now.is_empty() and revising.name_for(now, has_slash: true).has_quotes() { return none }
  respelled = " {plain}".replace(" {was}/", " " + folders.join(now, ""))
  reread = Name.read(respelled[1..])
  if reread.kind is :wildcard { return reread }

  // It's a range, which is a plain mark once it has no folder.
  if segments.size == 1 { return Name { ..reread, kind: :omission, segments: [] } }
  Name { ..reread, kind: :wildcard, segments }
}

// A line goes along with its folder. Its own name may begin with that, as src/a.py does.
fn fate_of_carried(item: Checked, was_above: Str, above: Text?, shown: Str, made: Moves) -> Fate {
  name = item.entry.label.name
  if made.source_of(item.path) is some(source)
      and name.kind is not :omission
      and was_above.size < source.size < item.path.size
      and folders.below(was_above, source) is some(was) {
    folder = made.target_of(source).path
    if folders.below(shown, folder) is none { return :leaves }
    if above is some(start)
        and folders.below(start, folder) is some(now)
        and with_folder(name, was, now) is some(whole) {
      return :stays(whole)
    }

    if with_folder(name, was, "") is some(rest) { return :arrives(rest, folder) }
  }

  if above is none { :leaves } else { :stays(name) }
}

data Layout {
  lines: List<Line> = [],
  moved: Map<Size, Item> = Map(),     // where each line that has a move of its own went
  arrivals: List<(Size, Text)> = [],  // the lines that have yet to be put in these folders
  homes: Map<Text, Size> = Map(),     // the line under which each folder's new names go
}

// Says whether lines have only been added or put elsewhere since `earlier`.
spec fn Layout.keeps(self, earlier: Layout) -> Bool {
  @lines.size >= earlier.lines.size
    and every at, line in earlier.lines { @lines[at].entry == line.entry }
}

// Gives each line of `earlier` its new name.
fn Layout.of(earlier: Comparison, made: Moves) -> Layout {
  claim result.lines.size == earlier.checked.size
  claim every at, item in earlier.checked { result.lines[at].entry.is_same_line(item.entry) }

  checked = earlier.checked
  is_exact = exact_flags(checked)
  shown = shown_folder(earlier, made)
  taken = made.new_paths()
  var layout = Layout {}
  for at, item in checked {
    name = item.entry.label.name
    path = made.destination(item.path)
    has_move = is_exact[at] and made.targets.has(item.path)
    above: Text? = match item.parent {
      none => ""
      some(parent) if layout.lines[parent].entry.has_left => none
      some(parent) => layout.lines[parent].path
    }

    fate: Fate = if has_move and at == 0 and Root.of(earlier) is :drawn(size) {
      :stays(renamed(name, folders.join(name.segments[..size].join("/"), path)))
    } else if has_move {
      fate_of_moved(item, above, shown, made)
    } else if is_exact[at] and taken.has(path) {
      :leaves
    } else {
      was_above = if item.parent is some(parent) { checked[parent].path[..] } else { "" }
      fate_of_carried(item, was_above, above, shown, made)
    }

    var entry = Entry { ..item.entry, had_contents: drawings.has_children(checked, at) }
    match fate {
      :stays(now) => entry.label.name = now
      :arrives(now, folder) => {
        (entry.label.name, entry.has_arrived) = (now, true)
        layout.arrivals.push((at, folder))
      }
      :leaves => entry.has_left = true
    }

    if has_move and not entry.has_left { layout.moved[at] = made.target_of(item.path) }
    if (is_exact[at] or path.is_empty()) and not entry.has_left {
      edit home = layout.homes.get_or_insert(path, at)
      if entry.had_contents and not drawings.has_children(checked, home) { home = at }
    }

    layout.lines.push(Line { entry, parent: item.parent, slot: (at, 0), path })
  }

  layout
}

fn Layout.add(edit self, take name: Name, parent: Size?, path: Str) -> Size {
  at = @lines.size
  entry = Entry { ..revising.new_entry(name, depth: 0), has_arrived: true }
  @lines.push(Line { entry, parent, slot: (at, 0), path })
  at
}

// Returns the line of a folder, or none for the top level. It adds any that's needed on the way.
fn Layout.home_of(edit self, folder: Str, has_slashes: Bool) -> Size? {
  claim @keeps(old self)

  if @homes.get(folder) is some(at) { return at }
  if folder.is_empty() { return none }
  parent = @home_of(folders.parent_of(folder), has_slashes)
  added = @add(revising.name_for(folders.name_of(folder), has_slashes), parent, folder)
  @homes[folder] = added
  added
}

// Returns the slots of the folders above a line, from the outermost, and then its own.
fn slots_down_to(lines: [Line], at: Size) -> List<(Int, Int)> {
  var slots = List<(Int, Int)>(), next: Size? = at
  while next is some(line) {
    slots.push(lines[line].slot)
    next = lines[line].parent
  }

  slots.reversed()
}

// Puts the lines in order and compares them. Also returns which line each entry came from.
fn compare_lines(edit tree: Tree, lines: [Line], known: Root) -> (Comparison, List<Size>) {
  claim if succeeds {
    every line in lines {
      any item in result.0.checked { item.entry.is_same_line(line.entry) }
    }
  }

  slots = List.filled_by(lines.size, at => slots_down_to(lines, at))
  var order = List<Size>.filled_by(lines.size, at => at)
  order.sort_with((a, b) => slots[a] < slots[b])
  entries = order.map(at => Entry { ..lines[at].entry, depth: slots[at].size - 1 })
  (walks.compare_entries(edit tree, entries, known), order)
}

// Sorts what has arrived in each folder among the lines that are kept there. A folder that had no
// contents ends with dots, if it holds more.
fn Layout.settle(edit self, edit tree: Tree, known: Root) {
  claim @keeps(old self)

  (draft, order) = compare_lines(edit tree, @lines, known)
  var contents = Map<Size?, List<Size>>()
  for at, item in draft.checked { contents.get_or_insert(item.parent, []).push(at) }
  for _, inside in contents {
    places = revising.place_arrivals(draft.checked, inside)
    for number, (at, next) in places {
      slot = if next is some(line) { order[line] } else { order.size }
      @lines[order[at]].slot = (slot, number - places.size)
    }
  }

  for group in draft.unmentioned.chunks_by(item => item.parent) {
    parent = group[0].parent else continue
    folder = draft.checked[parent]
    if not folder.entry.had_contents { _ = @add(Name.read("..."), order[parent], folder.path) }
  }
}

// Says whether a folder that's on the way gets a slash, going by the folders that really exist.
fn uses_slashes(edit tree: Tree, checked: [Checked], made: Moves) -> Bool {
  var real = List<Checked>()
  for item in checked {
    if item.is_folder and tree.kind_of(made.destination(item.path)) == :folder { real.push(item) }
  }

  revising.uses_slashes(real)
}

// Returns how a drawing compares once the moves are made. `earlier` is how it compares with the
// view from before them, and has a line for each.
pub fn rearrange(edit tree: Tree, earlier: Comparison, made: Moves) -> Comparison {
  // No move loses a line, or changes its icon or its comments.
  claim if succeeds {
    every was in earlier.checked {
      any item in result.checked { item.entry.is_same_line(was.entry) }
    }
  }

  var layout = Layout.of(earlier, made)
  has_slashes = uses_slashes(edit tree, earlier.checked, made)
  for (at, folder) in replace(edit layout.arrivals, []) {
    home = layout.home_of(folder, has_slashes)
    layout.lines[at].parent = home
  }

  layout.settle(edit tree, Root.of(earlier))
  (now, order) = compare_lines(edit tree, layout.lines, Root.of(earlier))
  var unmoved = copy earlier.checked
  for at, line in order {
    if line < unmoved.size { unmoved[line].status = now.checked[at].status }
  }

  now.with_moves(unmoved, layout.moved)
}
