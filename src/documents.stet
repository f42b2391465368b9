// Finds the drawings in a document, and tells them from its prose, tables and code.
import ./drawings { Drawing, Entry }
import ./folders { Tree }
import ./lookups
import ./markup { Block, Fence, Page }
import ./names { Label }
import ./prose
import ./rows { Row }

pub data Found {
  drawing: Drawing,
  likeness: Likeness,
  first_line: Int,  // counted from 1
  start: Size,      // the offset of its first byte in the document
  end: Size,        // the offset of its last line's ending, or of a closing tag before that
  line_ending: Text,
}

// A command, a caption or a lone dot ends whatever was drawn above it in the same block.
fn begins_part(row: Row, previous: Row, margin: Int) -> Bool {
  if not row.is_bare() or row.column > margin or row.is_remark() { return false }
  label = Label.read(row.text)
  if label.name.written is "." | "./" {
    return previous.is_bare() and previous.column <= margin and previous.text != "."
  }

  is_sentence =
    label.comment.is_empty() or (label.has_colon() and not prose.reads_as_path(row.text))
  row.text.starts_with("$ ") or (is_sentence and names.ends_with_colon(row.text))
}

// Says whether the row at `at` begins some prose, after a tree's last corner and a blank line.
fn follows_tree(drawn: [Row], at: Size, top: Set<Text>) -> Bool {
  row = drawn[at]
  drawn[at - 1].is_blank()
    and is_prose(row, top)
    and not (drawn.get(at + 1) is some(next) and is_drawn_after(row, next, top))
    and drawn[..at].last_where(above => not above.is_spacer()) is some(last)
    and last.branch is some(branch)
    and branch.is_corner()
    and not last.has_bars()
}

fn is_prose(row: Row, top: Set<Text>) -> Bool {
  row.is_bare()
    and not (row.is_spacer()
      or row.is_remark()
      or prose.is_path_row(row)
      or prose.resembles_entry(row))
    and real_name(row, top) is none
}

fn is_drawn_after(row: Row, next: Row, top: Set<Text>) -> Bool {
  row.has_child(next)
    or real_name(next, top) is not none
    or (prose.is_path_row(next) and not next.label().name.written.has(' '))
}

// Returns how many rows a Makefile's rule takes, if `drawn` begins with one, or else 0. A tab is a
// sign of that only if something else in the block is drawn without tabs.
fn rule_size(drawn: [Row], is_tab_odd: Bool) -> Size {
  target = drawn[0]
  if not target.is_bare() or not target.text.has(':') or target.is_remark() { return 0 }
  size = drawn[1..].find_where(row => row.column <= target.column) else drawn.size - 1
  recipe = drawn[1..size + 1]
  is_rule = recipe.first() is some(first)
    and (prose.is_command(first) or (is_tab_odd and first.indent == "\t"))
    and not (recipe.get(1) is some(second) and first.has_child(second))
    and not Label.read(target.text, has_branch: true).name.has_slash()
    and recipe.all(row => {
      row.is_bare() and not row.has_colon() and not row.label().name.has_slash()
    })

  if is_rule { size + 1 } else { 0 }
}

// Returns the parts of a block that may each hold a drawing, which leaves out any underlined
// heading, any rule and any shorter fence.
fn split_parts(block: Block, page: Page, top: Set<Text>) -> List<Block> {
  drawn = page.rows
  inside = drawn[block.first..block.end]
  margin = inside.first_where(row => not row.is_spacer())?.column else 0
  is_tab_odd = inside.any(row => row.has_branch() or row.indent.starts_with(" "))
  var parts = List<Block>(), first = page.below_heading(block)
  for at in block.first..block.end {
    if at < first { continue }
    may_be_text = drawn[at].column <= margin and block.fence is not :tree
    skipped = if markup.is_inner_fence(drawn[at]) {
      1
    } else if may_be_text {
      rule_size(drawn[at..block.end], is_tab_odd)
    } else {
      0
    }

    is_new_part = at > first
      and (begins_part(drawn[at], drawn[at - 1], margin)
        or page.follows_pre(at)
        or (may_be_text and follows_tree(drawn[..block.end], at, top)))

    if skipped > 0 or is_new_part {
      parts.push(Block { ..block, first, end: at })
      first = at + skipped
    }
  }

  parts.push(Block { ..block, first })
  parts
}

// Words such as "My Project" are a name after all if something hangs from them.
fn is_parent(row: Row, next: Row) -> Bool {
  row.has_child(next) and not row.is_spacer() and not prose.is_code_row(row)
}

// Returns the name at the top of the real folder that a row begins with, unless it's a caption.
fn real_name(row: Row, top: Set<Text>) -> Text? {
  if row.is_remark() or names.ends_with_colon(row.text) { return none }
  for span in names.possible_spans(row.text, has_branch: false) {
    name = Label.cut(row.text, span).name
    if name.segments.first() is some(first) and top.has(first) { return first }
  }

  none
}

// "See README.md" ends as a path does, and so does "./run.sh", but neither draws one.
fn only_mentions_path(row: Row, top: Set<Text>) -> Bool {
  name = row.label().name
  if not row.is_bare() or name.has_quotes() or name.kind is :omission { return false }
  if name.listed() is [first, _, ..] and not first.written.has(' ') { return false }
  (_, some(last_word)) = name.written.cut_last(' ') else return prose.is_command(row)
  top.has(last_word.cut('/').0) and real_name(row, top) is none
}

// Says whether the row at `at` is a path, or is a likely name that something hangs from.
fn is_sure(drawn: [Row], at: Size, fence: Fence, top: Set<Text>) -> Bool {
  row = drawn[at]
  if drawn.get(at + 1) is not some(next) or not row.has_child(next) {
    return prose.is_path_row(row) and (fence is :tree or not only_mentions_path(row, top))
  }

  if prose.is_path_row(row) or real_name(row, top) is not none { return true }
  prose.resembles_entry(row)
    and (prose.is_path_row(next) or prose.resembles_entry(next))
    and (fence is not :absent or row.has_icon() or next.has_colon())
}

// Returns the first and the last of a part's rows that are surely in a drawing.
fn sure_span(drawn: [Row], fence: Fence, top: Set<Text>) -> (Size, Size)? {
  positions = List<Size>.filled_by(drawn.size, at => at)
  if positions.find_where(at => is_sure(drawn, at, fence, top)) is some(first) {
    return (first, try positions.find_last_where(at => is_sure(drawn, at, fence, top)))
  }

  if fence is not :tree { return none }
  first_real = try drawn.find_where(row => real_name(row, top) is not none)
  (first_real, try drawn.find_last_where(row => real_name(row, top) is not none))
}

// Returns how many of the rows that lead `away` from one end of `drawing` are more of it, though
// they could be prose. Such a row is written like the lines beside it, or draws a real name.
fn reach(away: [Row], drawing: [Row], fence: Fence, top: Set<Text>) -> Size {
  if away.is_empty() { return 0 }
  named = drawing.filter(row => not row.is_spacer() and not row.is_remark())
  margin = named.map(row => row.column).min() else panic("a drawing begins with a name")
  outer = named.filter(row => row.column == margin and row.is_bare())
  is_plain = named.all(row => not row.has_branch())
  samples = [
    named.first_where(row => row.has_colon()),
    named.first_where(row => row.has_icon()),
  ].filter_map(row => row)
  var size = 0, is_adjacent = true, beside = copy outer
  var taken = Set.of(outer.filter_map(row => real_name(row, top)))
  for at, row in away {
    if row.is_spacer() { is_adjacent = false }
    if row.is_spacer() or row.is_remark() or row.column > margin { continue }
    if row.column < margin { break }
    is_alike = is_plain and is_written_like(row, samples, outer, top)
    name = real_name(row, top)
    draws_more =
      name is some(real) and not taken.has(real) and stands_beside(row, drawing, beside, fence, top)

    if not (is_alike and is_adjacent) and not draws_more { break }
    if name is some(real) { taken.add(real) }
    (size, is_adjacent) = (at + 1, true)
    beside.push(row)
  }

  size
}

fn are_alike(row: Row, other: Row) -> Bool {
  (row.has_colon() and other.has_colon()) or (row.has_icon() and other.has_icon())
}

// Says whether `row` is written like one of a drawing's `samples`. If that has just one `outer`
// row, it has to be like that one, which mustn't seem to be a title.
fn is_written_like(row: Row, samples: [Row], outer: [Row], top: Set<Text>) -> Bool {
  if not prose.resembles_entry(row) { return false }
  [root] = outer else return samples.any(other => are_alike(row, other))
  are_alike(row, root) and (real_name(root, top) is not none or real_name(row, top) is not none)
}

// Says whether `row`, which draws a real name, can stand beside a drawing's `outer` rows. If
// there's just one, it may be the root. Nothing stands beside a title, and beside a subfolder it
// takes some sign that the row isn't a sentence about the drawing.
fn stands_beside(row: Row, drawing: [Row], outer: [Row], fence: Fence, top: Set<Text>) -> Bool {
  [root] = outer else return not outer.is_empty()
  name = real_name(row, top)
  (row.has_colon() or row.has_icon() or fence is :tree or not prose.is_path_row(root))
    and real_name(root, top) is not none
    and drawing.all(other => real_name(other, top) != name)
}

// Returns how many of these rows, which begin with a drawing's last sure one, may belong to it.
// Under a branch, a comment begins on the next line, and no further left than the name.
fn size_before_note(drawn: [Row]) -> Size {
  last = drawn[0]
  if not last.has_branch() { return drawn.size }
  for at in 1..drawn.size {
    row = drawn[at]
    if row.is_spacer() or row.is_remark() { continue }
    if drawn[at - 1].is_spacer() or row.column < last.text_column { return at }
  }

  drawn.size
}

// Leaves out the prose at each end, such as a caption or "3 directories, 5 files".
fn trimmed(part: Block, drawn: [Row], top: Set<Text>) -> Block? {
  inside = drawn[part.first..part.end]
  (first_sure, last_sure) = try sure_span(inside, part.fence, top)
  sure = inside[first_sure..last_sure + 1]
  var first =
    part.first + first_sure - reach(inside[..first_sure].reversed(), sure, part.fence, top)
  last = part.first + last_sure + reach(inside[last_sure + 1..], sure, part.fence, top)
  is_fenced = part.fence is not :absent
  if is_fenced and first > part.first and is_parent(drawn[first - 1], drawn[first]) { first -= 1 }
  margin = drawn[first].column
  further_in = drawn[last..last + size_before_note(drawn[last..part.end])].find_last_where(row => {
    not row.is_spacer() and row.text_column > margin
  })

  end = last + (further_in else 0) + 1

  // Outside a fence, a line that begins with # is a heading.
  while is_fenced and first > part.first and drawn[first - 1].is_remark() { first -= 1 }

  Block { ..part, first, end }
}

// Tables and box diagrams are drawn with the same characters, but close on the right.
fn is_box_edge(row: Row) -> Bool {
  row.text.chars.first() is some('|' | '─'..='╿')
    or row.text == "+"
    or row.text.starts_with("+-")
    or row.text.chars.last() is some('|' | '│' | '┐' | '┘' | '┤')
}

pub type Likeness =
  | none_at_all
  | flat_list
  | tree
  | marked  // its fence has the language `tree`

fn likeness(edit tree: Tree, drawing: Drawing, fence: Fence, top: Set<Text>) -> Likeness {
  if fence is :tree { return :marked }
  branches = drawing.rows.filter(row => row.has_branch())
  if not branches.is_empty() {
    is_tree = fence is not :diff
      and (fence is not :absent or drawing.entries.size >= 2)
      and branches.any(row => prose.has_substance(row.text))
      and not branches.any(is_box_edge)

    return if is_tree { :tree } else { :none_at_all }
  }

  if fence is :diff | :code { return :none_at_all }
  if drawing.rows.any(row => row.has_bars()) { return :none_at_all }
  plain_likeness(edit tree, drawing, is_fenced: fence is not :absent, top)
}

// An assignment or a continued shell line looks like a name with a comment.
fn is_odd(label: Label) -> Bool {
  not label.names().all(name => prose.reads_as_path(name))
    or label.comment.starts_with("= ")
    or label.comment == `\`
}

// Says whether the entry at `at` is a folder, and the lines under it are its contents. "test:
// build" over a command looks just the same, and so does a sentence that begins with a real name.
// So those need some further sign, from the lines under them or from the real folder.
fn heads_contents(edit tree: Tree, drawing: Drawing, at: Size, top: Set<Text>) -> Bool {
  row = drawing.row_of(drawing.entries[at])
  label = drawing.entries[at].label
  is_like_rule = label.has_colon() or label.comment.starts_with(":")
  if row.has_icon()
      or label.name.has_slash()
      or (prose.reads_as_path(row.text) and not is_like_rule) {
    return true
  }

  folder = real_name(row, top)
  var at_top_count = 0
  for child in drawings.children(drawing.entries, at) {
    inner = drawing.entries[child].label
    inner_row = drawing.row_of(drawing.entries[child])
    if prose.is_command(inner_row) { continue }
    is_alike = if is_like_rule {
      inner.has_colon()
    } else {
      folder is none or prose.has_close_words(inner)
    }

    if is_alike or inner.name.has_slash() { return true }
    if inner.name.segments is not [name] { continue }
    if folder is some(path) and tree.has("{path}/{name}") { return true }
    if top.has(name) and not inner_row.indent.has('\t') { at_top_count += 1 }
  }

  at_top_count > 1  // Then it's a title.
}

// Says whether a line that was read as a comment on a root or an outer folder is really its
// contents.
fn hides_contents(edit tree: Tree, drawing: Drawing, entry: Entry, top: Set<Text>) -> Bool {
  if entry.below.is_empty() { return false }
  folder = real_name(drawing.row_of(entry), top)
    else if drawing.is_just_root() { "" } else { return false }

  own = entry.row_index()
  under = drawing.rows[own + 1..own + 1 + entry.below.size]
  under.any(row => lookups.is_real_name(edit tree, [folder], row))
}

// Returns the names on a line that can't be the words of a sentence.
fn sure_names(label: Label) -> List<Text> {
  spaces = label.range()?.last.count(" ") else 0
  label.names().filter(name => name.count(" ") == spaces)
}

// Much else is indented, so here most lines have to read as a path. In a fence, words such as
// "Makefile builds it" do if they begin with a real name.
fn plain_likeness(edit tree: Tree, drawing: Drawing, is_fenced: Bool, top: Set<Text>) -> Likeness {
  entries = drawing.entries
  odd_count = entries.count(entry => {
    row = drawing.row_of(entry)
    is_odd(entry.label)
      and (not is_fenced or prose.is_code(row.text) or real_name(row, top) is none)
  })

  if odd_count * 3 > entries.size { return :none_at_all }
  if entries.any(entry => hides_contents(edit tree, drawing, entry, top)) { return :tree }
  words = entries.flat_map(entry => sure_names(entry.label))
  if not words.any(name => names.is_path_like(name)) { return :none_at_all }

  var is_list = is_fenced and entries.size >= 2 and odd_count == 0
  for at, entry in entries {
    if prose.is_command(drawing.row_of(entry)) { is_list = false }
    if not drawings.has_children(entries, at) { continue }
    has_contents = heads_contents(edit tree, drawing, at, top)
    if has_contents and not names.has_extension(entry.label.name.written) { return :tree }
    if not has_contents and entries[at + 1].label.name.kind is not :omission { is_list = false }
  }

  if is_list { :flat_list } else { :none_at_all }
}

fn drawings_in(edit tree: Tree, page: Page, whole: Block, top: Set<Text>) -> List<Found> {
  var all = List<Found>()
  for part in split_parts(whole, page, top) {
    block = trimmed(part, page.rows, top) else continue
    drawing = page.drawing_in(block)
    last = block.first + drawing.rows.size - 1
    kind = likeness(edit tree, drawing, block.fence, top)
    if kind is :none_at_all { continue }
    all.push(Found {
      drawing,
      likeness: kind,
      first_line: block.first + 1,
      start: page.start_of(block.first),
      end: page.end_of(last),
      line_ending: page.line_ending(block.first),
    })
  }

  all
}

// A flat list of paths might be a .gitignore, so it only counts in a document that has no tree.
// The real folder's names tell some entries from prose.
pub fn find_drawings(edit tree: Tree, document: Str) -> List<Found> {
  top = tree.top_names()
  page = Page.read(document)
  blocks = page.blocks(block => {
    drawings_in(edit tree, page, block, top) is [found]
      and found.drawing.rows.size == block.end - block.first
  })

  var trees = List<Found>(), lists = List<Found>()
  for block in blocks {
    in_block = drawings_in(edit tree, page, block, top)
    for found in take in_block {
      if found.likeness is :flat_list { lists.push(found) } else { trees.push(found) }
    }
  }

  if trees.is_empty() { lists } else { trees }
}
