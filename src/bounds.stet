// Works out where each drawing in a block begins and ends.
part of documents

// A command, a caption or a lone dot ends whatever was drawn above it in the same block.
fn begins_part(row: Row, previous: Row, margin: Int) -> Bool {
  if not row.is_bare() or row.column > margin or row.is_remark() { return false }
  label = Label.read(row.text)
  if label.name.written is "." | "./" {
    return previous.is_bare() and previous.column <= margin and previous.text != "."
  }

  is_sentence =
    label.comment.is_empty() or (label.has_colon() and not prose.reads_as_path(row.text))
  row.text.starts_with("$ ") or (is_sentence and names.ends_with_colon(row.text))
}

fn Clues.is_prose(self, row: Row) -> Bool {
  row.is_bare()
    and not (row.is_spacer()
      or row.is_remark()
      or prose.is_path_row(row)
      or prose.resembles_entry(row))
    and @real_name(row) is none
}

fn Clues.is_drawn_after(self, row: Row, next: Row) -> Bool {
  row.has_child(next)
    or @real_name(next) is not none
    or (prose.is_path_row(next) and not next.label().name.written.has(' '))
}

// Says whether the row at `at` begins some prose, after a tree's last corner and a blank line.
fn Clues.follows_tree(self, drawn: [Row], at: Size) -> Bool {
  row = drawn[at]
  drawn[at - 1].is_blank()
    and @is_prose(row)
    and not (drawn.get(at + 1) is some(next) and @is_drawn_after(row, next))
    and drawn[..at].last_where(above => not above.is_spacer()) is some(last)
    and last.branch is some(branch)
    and branch.is_corner()
    and not last.has_bars()
}

// Returns how many rows a Makefile's rule takes, if `drawn` begins with one, or else 0. A tab is a
// sign of that only if something else in the block is drawn without tabs.
fn rule_size(drawn: [Row], is_tab_odd: Bool) -> Size {
  target = drawn[0]
  if not target.is_bare() or not target.text.has(':') or target.is_remark() { return 0 }
  size = drawn[1..].find_where(row => row.column <= target.column) else drawn.size - 1
  recipe = drawn[1..size + 1]
  is_rule = recipe.first() is some(first)
    and (prose.is_command(first) or (is_tab_odd and first.indent == "\t"))
    and not (recipe.get(1) is some(second) and first.has_child(second))
    and not Label.read(target.text, has_branch: true).name.has_slash()
    and recipe.all(row => {
      row.is_bare() and not row.has_colon() and not row.label().name.has_slash()
    })

  if is_rule { size + 1 } else { 0 }
}

// Returns the parts of a block that may each hold a drawing, which leaves out any underlined
// heading, any rule and any shorter fence.
fn Clues.split_parts(self, block: Block, page: Page) -> List<Block> {
  drawn = page.rows
  inside = drawn[block.first..block.end]
  margin = inside.first_where(row => not row.is_spacer())?.column else 0
  is_tab_odd = inside.any(row => row.has_branch() or row.indent.starts_with(" "))
  var parts = List<Block>(), first = page.below_heading(block)
  for at in block.first..block.end {
    if at < first { continue }
    may_be_text = drawn[at].column <= margin and @fence is not :tree
    skipped = if markup.is_inner_fence(drawn[at]) {
      1
    } else if may_be_text {
      rule_size(drawn[at..block.end], is_tab_odd)
    } else {
      0
    }

    is_new_part = at > first
      and (begins_part(drawn[at], drawn[at - 1], margin)
        or page.follows_pre(at)
        or (may_be_text and @follows_tree(drawn[..block.end], at)))

    if skipped > 0 or is_new_part {
      parts.push(Block { ..block, first, end: at })
      first = at + skipped
    }
  }

  parts.push(Block { ..block, first })
  parts
}

// "See README.md" ends as a path does, and so does "./run.sh", but neither draws one.
fn Clues.only_mentions_path(self, row: Row) -> Bool {
  name = row.label().name
  if not row.is_bare() or name.has_quotes() or name.kind is :omission { return false }
  if name.listed() is [first, _, ..] and not first.written.has(' ') { return false }
  (_, some(last_word)) = name.written.cut_last(' ') else return prose.is_command(row)
  @top.has(last_word.cut('/').0) and @real_name(row) is none
}

// Says whether the row at `at` is a path, or is a likely name that something hangs from.
fn Clues.is_sure(self, drawn: [Row], at: Size) -> Bool {
  row = drawn[at]
  if drawn.get(at + 1) is not some(next) or not row.has_child(next) {
    return prose.is_path_row(row) and (@fence is :tree or not @only_mentions_path(row))
  }

  if prose.is_path_row(row) or @real_name(row) is not none { return true }
  prose.resembles_entry(row)
    and (prose.is_path_row(next) or prose.resembles_entry(next))
    and (@is_fenced() or row.has_icon() or next.has_colon())
}

// Returns the first and the last of a part's rows that are surely in a drawing.
fn Clues.sure_span(self, drawn: [Row]) -> (Size, Size)? {
  positions = List<Size>.filled_by(drawn.size, at => at)
  if positions.find_where(at => @is_sure(drawn, at)) is some(first) {
    return (first, try positions.find_last_where(at => @is_sure(drawn, at)))
  }

  if @fence is not :tree { return none }
  first_real = try drawn.find_where(row => @real_name(row) is not none)
  (first_real, try drawn.find_last_where(row => @real_name(row) is not none))
}

fn are_alike(row: Row, other: Row) -> Bool {
  (row.has_colon() and other.has_colon()) or (row.has_icon() and other.has_icon())
}

// Says whether `row` is written like one of a drawing's `samples`. If that has just one `outer`
// row, it has to be like that one, which mustn't seem to be a title.
fn Clues.is_written_like(self, row: Row, samples: [Row], outer: [Row]) -> Bool {
  if not prose.resembles_entry(row) { return false }
  [root] = outer else return samples.any(other => are_alike(row, other))
  are_alike(row, root) and (@real_name(root) is not none or @real_name(row) is not none)
}

// Says whether `row`, which draws a real name, can stand beside a drawing's `outer` rows. If
// there's just one, it may be the root. Nothing stands beside a title, and beside a subfolder it
// takes some sign that the row isn't a sentence about the drawing.
fn Clues.stands_beside(self, row: Row, drawing: [Row], outer: [Row]) -> Bool {
  [root] = outer else return not outer.is_empty()
  name = @real_name(row)
  (row.has_colon() or row.has_icon() or @fence is :tree or not prose.is_path_row(root))
    and @real_name(root) is not none
    and drawing.all(other => @real_name(other) != name)
}

// Returns how many of the rows that lead `away` from one end of `drawing` are more of it, though
// they could be prose. Such a row is written like the lines beside it, or draws a real name.
fn Clues.reach(self, away: [Row], drawing: [Row]) -> Size {
  if away.is_empty() { return 0 }
  named = drawing.filter(row => not row.is_spacer() and not row.is_remark())
  margin = named.map(row => row.column).min() else panic("a drawing begins with a name")
  outer = named.filter(row => row.column == margin and row.is_bare())
  is_plain = named.all(row => not row.has_branch())
  samples = [
    named.first_where(row => row.has_colon()),
    named.first_where(row => row.has_icon()),
  ].filter_map(row => row)
  var size = 0, is_adjacent = true, beside = copy outer
  var taken = Set.of(outer.filter_map(row => @real_name(row)))
  for at, row in away {
    if row.is_spacer() { is_adjacent = false }
    if row.is_spacer() or row.is_remark() or row.column > margin { continue }
    if row.column < margin { break }
    is_alike = is_plain and @is_written_like(row, samples, outer)
    name = @real_name(row)
    draws_more = name is some(real) and not taken.has(real) and @stands_beside(row, drawing, beside)

    if not (is_alike and is_adjacent) and not draws_more { break }
    if name is some(real) { taken.add(real) }
    (size, is_adjacent) = (at + 1, true)
    beside.push(row)
  }

  size
}

// Words such as "My Project" are a name after all if something hangs from them.
fn is_parent(row: Row, next: Row) -> Bool {
  row.has_child(next) and not row.is_spacer() and not prose.is_code_row(row)
}

// Returns how many of these rows, which begin with a drawing's last sure one, may belong to it.
// Under a branch, a comment begins on the next line, and no further left than the name.
fn size_before_note(drawn: [Row]) -> Size {
  last = drawn[0]
  if not last.has_branch() { return drawn.size }
  for at in 1..drawn.size {
    row = drawn[at]
    if row.is_spacer() or row.is_remark() { continue }
    if drawn[at - 1].is_spacer() or row.column < last.text_column { return at }
  }

  drawn.size
}

// Leaves out the prose at each end, such as a caption or "3 directories, 5 files".
fn Clues.trimmed(self, part: Block, drawn: [Row]) -> Block? {
  inside = drawn[part.first..part.end]
  (first_sure, last_sure) = try @sure_span(inside)
  sure = inside[first_sure..last_sure + 1]
  var first = part.first + first_sure - @reach(inside[..first_sure].reversed(), sure)
  last = part.first + last_sure + @reach(inside[last_sure + 1..], sure)
  if @is_fenced() and first > part.first and is_parent(drawn[first - 1], drawn[first]) {
    first -= 1
  }

  margin = drawn[first].column
  further_in = drawn[last..last + size_before_note(drawn[last..part.end])].find_last_where(row => {
    not row.is_spacer() and row.text_column > margin
  })

  end = last + (further_in else 0) + 1

  // Outside a fence, a line that begins with # is a heading.
  while @is_fenced() and first > part.first and drawn[first - 1].is_remark() { first -= 1 }

  Block { ..part, first, end }
}
