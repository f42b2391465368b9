// Looks again at the lines that a comparison found nothing for, since some names are really
// comments or marks, and some comments are names. A line that draws something real stays as it is,
// unless that's the first name of a range.
import ./comparisons { Checked, Comparison }
import ./dots
import ./drawings { Drawing, Entry }
import ./folders { Tree }
import ./lookups
import ./names { Label, Span }
import ./prose
import ./rows { Row }

// Few drawings indent by more than this, though many comments begin further in.
const usual_indent = 4

// How a drawing shows what's really in its folders.
data Nesting {
  has_branches: Bool,  // all of it has a branch
  indent: Int,         // the least that any of it is further in than its folder
}

fn Nesting.of(drawing: Drawing, checked: [Checked]) -> Nesting {
  var has_branches = drawing.has_branches(), indents = List<Int>()
  for item in checked {
    parent = item.parent else continue
    if item.status is not :present { continue }
    row = drawing.row_of(item.entry)
    if not row.has_branch() { has_branches = false }
    indents.push(row.text_column - drawing.row_of(checked[parent].entry).text_column)
  }

  Nesting { has_branches, indent: indents.min() else usual_indent }
}

fn is_prose(label: Label) -> Bool {
  label.name.reads_as_words(goes_on: label.gap == " ") and not names.is_comment(label.comment)
}

fn is_unreal(item: Checked) -> Bool { item.is_stale() or item.is_ignored() }

fn is_file(item: Checked) -> Bool {
  name = item.entry.label.name
  not name.has_slash()
    and (item.status is :not_folder or (is_unreal(item) and names.has_extension(name.written)))
}

// Says whether `first`, which is on the line under `owner`, reads as a comment on it. A file has no
// contents. A folder's would have a branch if all others' have, and wouldn't begin under its
// comment.
fn begins_comment(drawing: Drawing, owner: Checked, first: Checked, nesting: Nesting) -> Bool {
  (above, row) = (drawing.row_of(owner.entry), drawing.row_of(first.entry))
  label = first.uncut_label(drawing)
  is_under_comment = not owner.entry.label.comment.is_empty()
    and row.text_column >= drawings.comment_column(above, owner.entry.label)
    and row.text_column > above.text_column + max(nesting.indent, usual_indent)

  is_word = not names.is_path_like(label.name.written) and label.comment.is_empty()
  is_unreal(first)
    and if is_file(owner) {
      is_prose(label) or (is_under_comment and is_word)
    } else {
      is_prose(label) and (is_under_comment or nesting.has_branches)
    }
}

// Says whether a line could be part of a comment, though it may have a ? or end in dots.
fn names_nothing(item: Checked) -> Bool {
  name = item.entry.label.name
  item.status is :missing | :in_missing | :ignored | :in_ignored | :unmatched | :unchecked
    and (name.kind is :literal or name.written.has(' '))
}

// Returns how many of the entries under the one at `at` are really lines of its comment.
fn comment_size(drawing: Drawing, checked: [Checked], at: Size, nesting: Nesting) -> Size {
  owner = checked[at]
  under = checked[at + 1..]
  first = under.first() else return 0
  if first.parent != at or not begins_comment(drawing, owner, first, nesting) { return 0 }
  column = drawing.row_of(first.entry).column
  for size, item in under {
    row = drawing.row_of(item.entry)
    if item.entry.depth <= owner.entry.depth or row.has_branch() { return size }
    if row.column < column or not item.entry.above.is_empty() { return size }

    // What's in line with a real name is one of the folder's contents.
    if not names_nothing(item) {
      return if row.column == column and not is_file(owner) { 0 } else { size }
    }
  }

  under.size
}

// Returns where the omission mark lies, if a missing name is one. Dots that were read as its
// comment are part of it, unless they may stand for the contents of a folder that's gone.
pub fn mark_span(label: Label) -> Span? {
  name = label.name
  if name.is_verbatim or names.is_path_like(name.written) { return none }
  if dots.may_mark(name.written) { return label.span() }
  word = try label.comment.words().first()
  is_phrase = name.written.has(' ') or name.written.trim_chars(ascii_set("([.")) is "etc" | "more"
  if not (is_phrase and label.gap == " " and dots.may_mark("{name.written} {word}")) { return none }
  Span { start: label.span().start, end: label.before_comment().size + word.size }
}

// Returns the label of a line that's really an omission mark.
fn as_mark(drawing: Drawing, item: Checked) -> Label? {
  row = drawing.row_of(item.entry)
  label = item.uncut_label(drawing)
  if label.range() is some(range) {
    span = Span { start: label.icon.size, end: label.icon.size + range.size }
    path = label.name.segments
    return Label.mark(row.text, span, folder: path[..path.size - 1])
  }

  if item.status is not :missing | :ignored | :in_ignored { return none }
  Label.mark(row.text, try mark_span(label))
}

// Says whether a remark that has a branch, such as "#1 intro.md", draws one of these names.
fn draws_name(row: Row, unmentioned: Set<Text>) -> Bool {
  row.has_branch() and row.is_remark() and row.possible_spans().any(span => {
    unmentioned.has(row.text[span.start..span.end].trim_suffix("/"))
  })
}

// Returns the drawing's rows, with a role for each that `draft` shows to have been misread.
pub fn with_roles(drawing: Drawing, draft: Comparison) -> List<Row> {
  checked = draft.checked
  nesting = Nesting.of(drawing, checked)
  var drawn = copy drawing.rows, at = 0
  while at < checked.size {
    own = checked[at].entry.row_index()
    if as_mark(drawing, checked[at]) is some(label) {
      drawn[own].role = :labeled(Frozen.of(label))
      for edit row in drawn[own + 1..own + 1 + checked[at].entry.below.size] { row.role = :comment }
    }

    size = comment_size(drawing, checked, at, nesting)
    for item in checked[at + 1..at + 1 + size] {
      first = item.entry.row_index()
      for edit row in drawn[first..first + 1 + item.entry.below.size] { row.role = :comment }
    }

    at += 1 + size
  }

  unmentioned = Set.of(draft.unmentioned.map(item => item.name))
  for edit row in drawn {
    if draws_name(row, unmentioned) { row.role = :name }
  }

  drawn
}

// Says whether a row that's level with a real name is a name too, and not some words of a comment.
fn may_be_name(edit tree: Tree, scope: [Text], row: Row) -> Bool {
  label = row.label()
  not row.is_remark()
    and (prose.reads_as_path(label.name.written)
      or names.is_comment(label.comment)
      or not lookups.real_readings(edit tree, scope, row).is_empty())
}

// Returns the columns in which real names with no branch were found in each entry.
fn real_columns(drawing: Drawing, checked: [Checked]) -> Set<(Size?, Int)> {
  var columns = Set<(Size?, Int)>()
  for item in checked {
    row = drawing.row_of(item.entry)
    if item.status is :present and item.entry.label.name.kind is :literal and not row.has_branch() {
      columns.add((item.parent, row.column))
    }
  }

  columns
}

// Returns the drawing's rows with new roles, if what `draft` took for some folder's comment is
// really the end of its name, or its contents.
pub fn with_contents(edit tree: Tree, drawing: Drawing, draft: Comparison) -> List<Row>? {
  checked = draft.checked
  if checked.all(item => item.entry.below.is_empty()) { return none }
  var drawn = copy drawing.rows, columns = real_columns(drawing, checked)
  for at, item in checked {
    Entry { label, below, .. } = item.entry
    if below.is_empty() { continue }
    own = item.entry.row_index()
    may_be_title = drawing.is_just_root() and item.status is :missing | :ignored
    scope = lookups.real_folders(edit tree, checked, if may_be_title { none } else { at })
    is_folder = label.name.has_slash() or not scope.is_empty()
    if is_folder and label.comment.size < drawn[own].label().comment.size {
      drawn[own].role = :labeled(Frozen.of(label))
      continue
    }

    if scope.is_empty() { continue }
    edit under = drawn[own + 1..own + 1 + below.size]
    for row in under {
      if lookups.is_real_name(edit tree, scope, row) { columns.add((at, row.column)) }
    }

    // From the first name on, the rows read as they would if the folder had no comment.
    first = under.find_where(row => {
      columns.has((at, row.column)) and may_be_name(edit tree, scope, row)
    }) else continue

    for edit row in under[first..] { row.role = :as_written }
    under[first].role = :name
  }

  if drawn == drawing.rows { none } else { drawn }
}
