// Judges whether some lines are a drawing at all, and not a table, a diagram or code.
part of documents

pub type Likeness =
  | none_at_all
  | flat_list
  | tree
  | marked  // its fence has the language `tree`

// Tables and box diagrams are drawn with the same characters, but close on the right.
fn is_box_edge(row: Row) -> Bool {
  row.text.chars.first() is some('|' | '─'..='╿')
    or row.text == "+"
    or row.text.starts_with("+-")
    or row.text.chars.last() is some('|' | '│' | '┐' | '┘' | '┤')
}

fn Clues.likeness(self, edit tree: Tree, drawing: Drawing) -> Likeness {
  if @fence is :tree { return :marked }
  branches = drawing.rows.filter(row => row.has_branch())
  if not branches.is_empty() {
    is_tree = @fence is not :diff
      and (@is_fenced() or drawing.entries.size >= 2)
      and branches.any(row => prose.has_substance(row.text))
      and not branches.any(is_box_edge)

    return if is_tree { :tree } else { :none_at_all }
  }

  if @fence is :diff | :code { return :none_at_all }
  if drawing.rows.any(row => row.has_bars()) { return :none_at_all }
  @plain_likeness(edit tree, drawing)
}

// An assignment or a continued shell line looks like a name with a comment.
fn is_odd(label: Label) -> Bool {
  not label.names().all(name => prose.reads_as_path(name))
    or label.comment.starts_with("= ")
    or label.comment == `\`
}

// Says whether the entry at `at` is a folder, and the lines under it are its contents. "test:
// build" over a command looks just the same, and so does a sentence that begins with a real name.
// So those need some further sign, from the lines under them or from the real folder.
fn Clues.heads_contents(self, edit tree: Tree, drawing: Drawing, at: Size) -> Bool {
  row = drawing.row_of(drawing.entries[at])
  label = drawing.entries[at].label
  is_like_rule = label.has_colon() or label.comment.starts_with(":")
  if row.has_icon()
      or label.name.has_slash()
      or (prose.reads_as_path(row.text) and not is_like_rule) {
    return true
  }

  folder = @real_name(row)
  var at_top_count = 0
  for child in drawings.children(drawing.entries, at) {
    inner = drawing.entries[child].label
    inner_row = drawing.row_of(drawing.entries[child])
    if prose.is_command(inner_row) { continue }
    is_alike = if is_like_rule {
      inner.has_colon()
    } else {
      folder is none or prose.has_close_words(inner)
    }

    if is_alike or inner.name.has_slash() { return true }
    if inner.name.segments is not [name] { continue }
    if folder is some(path) and tree.has("{path}/{name}") { return true }
    if @top.has(name) and not inner_row.indent.has('\t') { at_top_count += 1 }
  }

  at_top_count > 1  // Then it's a title.
}

// Says whether a line that was read as a comment on a root or an outer folder is really its
// contents.
fn Clues.hides_contents(self, edit tree: Tree, drawing: Drawing, entry: Entry) -> Bool {
  if entry.below.is_empty() { return false }
  folder = @real_name(drawing.row_of(entry))
    else if drawing.is_just_root() { "" } else { return false }

  own = entry.row_index()
  under = drawing.rows[own + 1..own + 1 + entry.below.size]
  under.any(row => lookups.is_real_name(edit tree, [folder], row))
}

// Returns the names on a line that can't be the words of a sentence.
fn sure_names(label: Label) -> List<Text> {
  spaces = label.range()?.last.count(" ") else 0
  label.names().filter(name => name.count(" ") == spaces)
}

// Much else is indented, so here most lines have to read as a path. In a fence, words such as
// "Makefile builds it" do if they begin with a real name.
fn Clues.plain_likeness(self, edit tree: Tree, drawing: Drawing) -> Likeness {
  entries = drawing.entries
  odd_count = entries.count(entry => {
    row = drawing.row_of(entry)
    is_odd(entry.label) and (not @is_fenced() or prose.is_code(row.text) or @real_name(row) is none)
  })

  if odd_count * 3 > entries.size { return :none_at_all }
  if entries.any(entry => @hides_contents(edit tree, drawing, entry)) { return :tree }
  words = entries.flat_map(entry => sure_names(entry.label))
  if not words.any(name => names.is_path_like(name)) { return :none_at_all }

  var is_list = @is_fenced() and entries.size >= 2 and odd_count == 0
  for at, entry in entries {
    if prose.is_command(drawing.row_of(entry)) { is_list = false }
    if not drawings.has_children(entries, at) { continue }
    has_contents = @heads_contents(edit tree, drawing, at)
    if has_contents and not names.has_extension(entry.label.name.written) { return :tree }
    if not has_contents and entries[at + 1].label.name.kind is not :omission { is_list = false }
  }

  if is_list { :flat_list } else { :none_at_all }
}
