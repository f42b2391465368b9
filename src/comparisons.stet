// What comparing a drawing with the real folder finds, and what's always true of that.
import ./drawings { Drawing, Entry }
import ./folders { Item }
import ./names { Label }
import ./wildcards

pub type Status =
  | present
  | missing
  | not_folder   // it's drawn as a folder, but it's a file
  | in_missing   // what it's drawn in is missing, or is a file
  | ignored      // it's absent, but git would ignore it
  | in_ignored   // what it's drawn in is ignored and absent
  | behind_link  // it's a link, so what's drawn in it isn't checked
  | unmatched    // it's a wildcard that matches nothing
  | unchecked

pub data Checked {
  entry: Entry,
  parent: Size?,  // the position of the entry that it's drawn in, or none at the top level
  path: Text,     // as it's drawn, from the top of the real folder
  status: Status,
  is_folder: Bool = false,
}

pub Checked is drawings.Nested {
  fn nesting(self) -> Size { @entry.depth }
}

pub data Unmentioned {
  parent: Size?,  // the position of the entry that it belongs in, or none at the top level
  path: Text,
  name: Text,
  is_folder: Bool,
}

pub type Comparison {
  pub readonly checked: List<Checked>,  // after any moves
  pub readonly unmentioned: List<Unmentioned>,
  pub readonly has_root: Bool,
  unmoved: List<Checked> = [],                  // if there were moves, what `as_drawn` returns
  pub readonly moved: Map<Size, Item> = Map(),  // where those that have a move of their own went
}
  claim honors_covers(@checked, @unmentioned, @has_root)
  claim has_right_parents(@checked)
  claim misses_only_names(@checked, @has_root)
  claim spares_ignored(@checked)

pub fn Comparison.new(
  take checked: List<Checked>,
  take unmentioned: List<Unmentioned>,
  has_root: Bool,
) -> Comparison {
  proved require honors_covers(checked, unmentioned, has_root)
  proved require has_right_parents(checked)
  proved require misses_only_names(checked, has_root)
  proved require spares_ignored(checked)

  Comparison { checked, unmentioned, has_root }
}

// Records that these entries are what some moves made of the `unmoved` ones.
pub fn Comparison.with_moves(
  take self,
  take unmoved: List<Checked>,
  take moved: Map<Size, Item>,
) -> Comparison {
  Comparison { ..self, unmoved, moved }
}

// Returns the author's own entries, with their old paths and in their old order.
pub fn Comparison.as_drawn(self) -> [Checked] {
  if @unmoved.is_empty() { @checked } else { @unmoved }
}

pub fn draws_folder(checked: [Checked], at: Size) -> Bool {
  checked[at].entry.label.name.has_slash() or drawings.has_children(checked, at)
}

// Returns the entry that `item` was before any moves. It has to be one of the author's.
pub fn Comparison.origin_of(self, item: Checked) -> read Checked {
  row = item.entry.row_index()
  drawn = @as_drawn()
  drawn[drawn.partition_point(other => other.entry.row is some(earlier) and earlier < row)]
}

pub fn Checked.is_stale(self) -> Bool { @status is :missing | :not_folder | :in_missing }

pub fn Checked.is_ignored(self) -> Bool { @status is :ignored | :in_ignored }

// An ignored name is the shortest reading of words that may be no name at all. This has them all.
pub fn Checked.uncut_label(self, drawing: Drawing) -> Label {
  if @status is :ignored { drawing.row_of(@entry).label() } else { @entry.label }
}

// Says whether any moves are all that's wrong with the drawing.
pub fn Comparison.is_correct_once_moved(self) -> Bool {
  @unmentioned.is_empty() and not @checked.any(item => item.is_stale())
}

pub fn Comparison.is_correct(self) -> Bool {
  claim result
    == (@unmentioned.is_empty() and @moved.is_empty() and every item in @checked {
      item.status is :present | :ignored | :in_ignored | :behind_link | :unmatched | :unchecked
    })

  @moved.is_empty() and @is_correct_once_moved()
}

// Says whether the root is a name that was taken to stand for the top folder.
pub fn Comparison.has_title(self) -> Bool {
  @has_root
    and @checked.first() is some(root)
    and root.path.is_empty()
    and not root.entry.label.name.segments.is_empty()
}

// Returns the entries that say which folder is drawn: the top level, and what's directly in a root.
// A root that's only a title says nothing.
pub fn Comparison.outermost(self) -> List<Checked> {
  depth = if @has_root { 1 } else { 0 }
  @checked.filter(item => item.entry.depth <= depth and not item.path.is_empty())
}

// Returns the real folder that the entry at `parent` draws, if it's just one. The top level draws
// the top folder.
pub spec fn folder_at(checked: [Checked], parent: Size?) -> Text? {
  at = parent else return ""
  if at < checked.size and checked[at].is_folder { checked[at].path } else { none }
}

// Says whether the entry at `at` is dots, or a wildcard of one segment that stands for this name.
// One that's drawn as a folder only stands for folders.
pub spec fn covers(checked: [Checked], at: Int, real: Str, is_folder: Bool) -> Bool {
  if not (0 <= at < checked.size) { return false }
  entry = checked[at].entry
  has_contents = at + 1 < checked.size and checked[at + 1].entry.depth > entry.depth
  entry.label.name.kind is :omission
    or (entry.label.name.lone_wildcard() is some(segment)
      and wildcards.stands_for(segment, real)
      and (is_folder or not (entry.label.name.has_slash() or has_contents)))
}

// Says whether no unmentioned name is covered by a line of its folder, wherever that's drawn. A
// root is no such line, since it may be a title such as <project>/.
pub spec fn honors_covers(checked: [Checked], unmentioned: [Unmentioned], has_root: Bool) -> Bool {
  every real in unmentioned {
    folder_at(checked, real.parent) is some(folder)
      and real.path.bytes == folders.joined(folder, real.name)
      and every at, item in checked {
        if folder_at(checked, item.parent) == some(folder) and not (has_root and at == 0) {
          not covers(checked, at, real.name, real.is_folder)
        }
      }
  }
}

// Says whether the entry at `at` is `depth` deep in `parent`, with nothing less deep between them.
pub spec fn hangs_from(checked: [Checked], at: Int, depth: Int, parent: Size?) -> Bool {
  above = parent else return depth == 0
  above < at <= checked.size
    and checked[above].entry.depth == depth - 1
    and every other in above + 1..at { checked[other].entry.depth >= depth }
}

pub spec fn has_right_parents(checked: [Checked]) -> Bool {
  every at, item in checked { hangs_from(checked, at, item.entry.depth, item.parent) }
}

// Says whether no wildcard or dots are called missing, which would take them out of the drawing.
pub spec fn misses_only_names(checked: [Checked], has_root: Bool) -> Bool {
  every at, item in checked {
    item.status is not :missing or item.entry.label.name.kind is :literal or (has_root and at == 0)
  }
}

// Says whether all that's drawn in an ignored and absent name goes unreported, and nothing else is
// let off for that reason.
pub spec fn spares_ignored(checked: [Checked]) -> Bool {
  every item in checked {
    (item.status is :in_ignored) == is_ignored_at(checked, item.parent)
  }
}

pub spec fn is_ignored_at(checked: [Checked], position: Size?) -> Bool {
  position is some(at) and at < checked.size and checked[at].status is :ignored | :in_ignored
}
