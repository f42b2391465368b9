// Reads the rows of one drawing as a tree of entries.
import ./dots
import ./names { Label }
import ./rows { Row }

// No drawing indents by more than this, so text that's further in continues a comment.
pub const max_indent = 8

// A line that continues a side comment.
pub data Continuation {
  offset: Size,  // how far right of the comment's first line it begins
  text: Text,
}

// A drawn name with all that the author wrote about it. A tree is a list of these from top to
// bottom, in which an entry's parent is the nearest one before it that's less deep.
pub data Entry {
  label: Label,
  depth: Size,
  row: Size? = none,       // its position among the drawing's rows, or none if it's being added
  above: List<Text> = [],  // the remarks before it, with an empty one for each spacer
  below: List<Continuation> = [],
  had_contents: Bool = false,  // some were drawn, though moves may have taken them all
  has_arrived: Bool = false,   // a move has brought it to this folder
  has_left: Bool = false,      // a move shows that it isn't what has its path now
}

// Returns the position of the row that this entry was read from. It has to be one of the author's.
pub fn Entry.row_index(self) -> Size {
  @row else panic("only an entry that's being added has no row")
}

// Returns every line of the author's comments on this entry.
pub fn Entry.comments(self) -> List<Text> {
  claim @label.comment.is_empty() or result.has(@label.comment)
  claim every remark in @above { remark.is_empty() or result.has(remark) }
  claim every line in @below { line.text.is_empty() or result.has(line.text) }

  lines = @above + [@label.comment] + @below.map(line => line.text)
  lines.filter(line => not line.is_empty())
}

// Says whether two entries are the same line of a drawing, with the same icon and comments.
pub spec fn Entry.is_same_line(self, other: Entry) -> Bool {
  @row == other.row
    and @above == other.above
    and @label.icon == other.label.icon
    and @label.comment == other.label.comment
    and @below == other.below
}

// Takes another reading of the same text, in which the comment may begin further right.
pub fn Entry.relabel(edit self, take label: Label) {
  shift = rows.width(label.before_comment()) - rows.width(@label.before_comment())
  for edit line in @below { line.offset = max(line.offset - shift, 0) }
  @label = label
}

// An entry, or a record that stands for one in a list of a tree's lines.
pub trait Nested { nesting(self) -> Size }

pub Entry is Nested {
  fn nesting(self) -> Size { @depth }
}

pub fn has_children<T: Nested>(lines: [T], at: Size) -> Bool {
  lines.get(at + 1) is some(next) and next.nesting() > lines[at].nesting()
}

// Returns the entries that are directly in the one at `parent`, or at the top level.
pub fn children(entries: [Entry], parent: Size?) -> List<Size> {
  claim if parent is some(at) {
    every child in result { child > at }
  }

  (first, depth) = if parent is some(at) { (at + 1, entries[at].depth + 1) } else { (0, 0) }
  var found = List<Size>()
  for at in first..entries.size {
    if entries[at].depth < depth { break }
    if entries[at].depth == depth { found.push(at) }
  }

  found
}

pub fn comment_column(row: Row, label: Label) -> Int {
  rows.width(" ".repeat(row.text_column) + label.before_comment())
}

// A row that later rows may be nested in.
data Level {
  column: Int,
  has_branch: Bool,
  has_more: Bool,    // its branch promises another below it
  is_heading: Bool,  // branches may hang right under its first letter
}

fn Level.contains(self, row: Level) -> Bool {
  // Branches that are one column apart were meant to line up.
  if row.has_branch and @has_branch { return row.column >= @column + 2 }
  if row.has_branch and @is_heading { return row.column >= @column }
  row.column > @column
}

fn level_of(row: Row, is_mark: Bool, open: [Level], next: read Row?) -> Level {
  // Dots that are drawn in place of a branch belong with the branches above or below them.
  replaces_branch = is_mark
    and (open.any(level => level.has_more and level.column == row.column)
      or (next is some(below) and below.has_branch() and below.column == row.column))

  Level {
    column: row.column,
    has_branch: row.has_branch() or replaces_branch,
    has_more: if row.branch is some(branch) { not branch.is_corner() } else { replaces_branch },
    is_heading: row.is_bare() and not is_mark,
  }
}

// Returns, for each row, the next one below it that has a name.
fn next_named_rows(drawn: [Row]) -> List<Size?> {
  var nexts = List<Size?>.filled(drawn.size, none), next: Size? = none
  for at, row in reverse drawn {
    nexts[at] = next
    if not row.is_spacer() and not row.is_remark() { next = at }
  }

  nexts
}

// Returns `row` as more of the comment on the entry just above it, if that's what it is.
fn continuation(row: Row, owner: Row, label: Label, next: read Row?) -> Continuation? {
  if row.role.is_entry() { return none }
  has_comment = not label.comment.is_empty()
  offset = row.text_column - comment_column(owner, label)
  is_under_comment = has_comment and offset >= 0
  continues = if row.role is :comment {
    true
  } else if row.is_remark() {
    // After a colon, a comment may be no further in than the next name, and that name's remarks.
    (is_under_comment and not label.has_colon())
      or next is not some(below)
      or row.text_column > below.text_column
  } else if row.has_branch() or not has_comment {
    false
  } else {
    row.text_column > owner.text_column + max_indent
      or (is_under_comment and owner.has_branch() and not dots.is_ellipsis(row.text))
  }

  if not continues { return none }
  Continuation { offset: if is_under_comment { offset } else { 0 }, text: row.text }
}

pub data Drawing {
  rows: List<Row>,  // ending with the last one that belongs to an entry
  entries: List<Entry>,
}

// Returns the row that an entry of this drawing was read from.
pub fn Drawing.row_of(self, entry: Entry) -> read Row { @rows[entry.row_index()] }

pub fn Drawing.has_branches(self) -> Bool { @entries.any(entry => @row_of(entry).has_branch()) }

// Says whether the only entry is written as a root is, with nothing drawn in it.
pub fn Drawing.is_just_root(self) -> Bool {
  @entries is [only] and (only.label.name.has_slash() or only.label.name.written == ".")
}

// `settled` has the labels that only the real folder could show to have a comment, by row.
pub fn Drawing.read(drawn: [Row], settled: Map<Size?, Label> = Map()) -> Drawing {
  var entries = List<Entry>(), open = List<Level>(), above = List<Text>(), used = 0
  nexts = next_named_rows(drawn)
  for at, row in drawn {
    next = if nexts[at] is some(index) { drawn.get(index) } else { none }
    if row.is_spacer() {
      above.push("")
      continue
    }

    if above.is_empty() and edit entries.last() is some(owner) and owner.row is some(index) {
      if continuation(row, drawn[index], owner.label, next) is some(line) {
        owner.below.push(line)
        used = at + 1
        continue
      }
    }

    if row.is_remark() {
      above.push(row.text)
      continue
    }

    // Anywhere but at the top, a single dot is part of an upright ellipsis.
    var label = settled.get(at) else row.label()
    if entries.is_empty() and label.name.written is "." | "./" { label.name.kind = :literal }

    level = level_of(row, label.name.kind is :omission, open, next)
    while open.last() is some(parent) and not parent.contains(level) { _ = open.pop() }
    entries.push(Entry { label, depth: open.size, row: at, above: replace(edit above, []) })
    open.push(level)
    used = at + 1
  }

  Drawing { rows: copy drawn[..used], entries }
}
