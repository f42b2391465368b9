// Learns from a drawing how its author draws, so that a redrawing changes as little as it can.
import unicode
import ./drawings { Drawing, Entry }
import ./names
import ./rows { Branch, Row }

pub data Branches {
  tee: Branch,
  corner: Branch,
  bar: Char,
  past_tee: Text,     // what's drawn under a tee, up to the branches of its children
  past_corner: Text,  // the same under a corner
  at_top_level: Bool,
}

pub data Style {
  margin: Text,
  indent: Text,  // from a name that has no branch to its children
  branches: Branches?,
  comment_column: Int,
  has_breaks: Bool,  // between its lines
  has_last_break: Bool,
  tags: List<Text>,  // each row's <br>, or an empty text
  usual_tag: Text?,  // the first of those, if most rows have one
}

// Returns any <br> for the line that's `offset` rows below an entry's name.
pub fn Style.tag_at(self, entry: Entry, offset: Int) -> Text {
  if @usual_tag is some(tag) { return tag }
  if entry.row is some(row) { @tags[row + offset] } else { "" }
}

// Each family's tee, corner and bar. An ASCII drawing may use its tee for the last branch too.
const families: List<(Char, Char, Char)> = [
  ('├', '└', '│'),
  ('├', '╰', '│'),
  ('┣', '┗', '┃'),
  ('╠', '╚', '║'),
  ('│', '└', '│'),
  ('|', '|', '|'),
  ('|', '`', '|'),
  ('|', '\'', '|'),
  ('+', '+', '|'),
  ('+', '\\', '|'),
]

// Returns the first row of a child for which `is_wanted(parent, child)`, with its parent's.
fn first_nesting(drawing: Drawing, is_wanted: fn(Row, Row) -> Bool) -> (Row, Row)? {
  for at, entry in drawing.entries {
    if not drawings.has_children(drawing.entries, at) { continue }
    parent = drawing.row_of(entry)
    child = drawing.row_of(drawing.entries[at + 1])
    if is_wanted(parent, child) { return (parent, child) }
  }

  none
}

// The tree command puts no-break spaces after a bar, and those are kept.
fn learn_past_tee(drawing: Drawing, bar: Char, step: Int) -> Text {
  unbreakable = "{bar}\u{a0}\u{a0} "
  if step == 4 and drawing.rows.any(row => row.indent.contains(unbreakable)) { return unbreakable }
  "{bar}" + " ".repeat(step - 1)
}

fn learn_branches(drawing: Drawing) -> Branches? {
  drawn = drawing.entries.filter_map(entry => drawing.row_of(entry).branch)
  first = try drawn.first()
  (family_tee, family_corner, bar) = families.first_where(((tee, corner, _)) => {
    first.head == tee or first.head == corner
  }) else panic("every branch is of some family")

  (dashes, spaces) = unicode.split_suffix_where(first.tail, names.is_space)
  tail = if spaces.is_empty() { dashes } else { "{dashes} " }
  nesting =
    first_nesting(drawing, (parent, child) => { parent.has_branch() and child.has_branch() })

  step = if nesting is some((parent, child)) {
    child.column - parent.column
  } else {
    max(1 + rows.width(tail), 2)
  }

  Branches {
    tee: Branch {
      head: drawn.first_where(branch => not branch.is_corner())?.head else family_tee,
      tail,
    },
    corner: Branch {
      head: drawn.first_where(branch => branch.is_corner())?.head else family_corner,
      tail,
    },
    bar,
    past_tee: learn_past_tee(drawing, bar, step),
    past_corner: " ".repeat(step),
    at_top_level: drawing.entries.any(entry => {
      entry.depth == 0 and drawing.row_of(entry).has_branch()
    }),
  }
}

fn learn_indent(drawing: Drawing, has_branches: Bool) -> Text {
  nesting = first_nesting(drawing, (parent, child) => {
    parent.is_bare() and child.has_branch() == has_branches
  })

  (parent, child) = nesting else return if has_branches { "" } else { "  " }
  if child.indent == "{parent.indent}\t" { return "\t" }
  " ".repeat(min(child.column - parent.column, drawings.max_indent))
}

// Returns the column at which most side comments begin, or the leftmost of those that tie.
fn usual_comment_column(drawing: Drawing) -> Int {
  var counts = Map<Int, Int>()
  for entry in drawing.entries {
    if entry.label.comment.is_empty() or entry.label.has_colon() { continue }
    counts.increment(drawings.comment_column(drawing.row_of(entry), entry.label))
  }

  counts.entry_list().max_by(count => (count.value, -count.key))?.key else 0
}

pub fn Style.of(drawing: Drawing) -> Style {
  leftmost = drawing.entries.min_by(entry => drawing.row_of(entry).column)
    else panic("a drawing has an entry")

  branches = learn_branches(drawing)
  last = drawing.rows.last() else panic("a drawing has a row")
  above = drawing.rows[..drawing.rows.size - 1].filter(row => not row.is_spacer())
  has_breaks = above.count(row => row.has_break) * 2 > above.size
  tagged = drawing.rows.filter(row => not row.tag.is_empty())
  Style {
    margin: names.split_spaces(drawing.row_of(leftmost).indent).0,
    indent: learn_indent(drawing, has_branches: branches is not none),
    branches,
    comment_column: usual_comment_column(drawing),
    has_breaks,
    has_last_break: has_breaks and last.has_break,
    tags: drawing.rows.map(row => row.tag),
    usual_tag: if tagged.size * 2 > drawing.rows.size { tagged[0].tag } else { none },
  }
}
