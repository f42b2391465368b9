// Takes one line of a drawing apart, into its indent, its branch and its text.
import unicode
import ./names { Label, Span }

const tab_width = 8
const break_tags: List<Text> = ["<br>", "<br/>", "<br />"]

// The mark before a name, as in "├── ".
pub data Branch {
  head: Char,
  tail: Text,  // the dashes, and the spaces after them
}

// What the real folder has shown a row to be, against what its text suggests. The label is
// behind a pointer, to keep every row small.
pub type Role =
  | as_written
  | comment
  | name
  | labeled(Frozen<Label>)  // an omission mark, or a folder whose name seemed to end in a comment

pub fn Role.is_entry(self) -> Bool { self is :name | :labeled(_) }

pub data Row {
  indent: Text,  // spaces and upright bars
  branch: Branch?,
  text: Text,
  column: Int,  // where the branch begins, or the text if there's none
  text_column: Int,
  has_break: Bool,  // it ends in two spaces, without which Markdown joins it to the next line
  tag: Text,        // any <br> that it ends in, with the spaces before that
  role: Role = :as_written,
}

// Returns the column that a line has reached after `text`.
pub fn width(text: Str) -> Int {
  var column = 0, is_first = true
  for part in text.split('\t') {
    if not is_first { column = (column / tab_width + 1) * tab_width }
    column += unicode.display_width(part)
    is_first = false
  }

  column
}

pub fn is_bar(c: Char) -> Bool { c is '│' | '┃' | '║' | '|' }

// A corner begins the last branch of a folder.
pub fn Branch.is_corner(self) -> Bool { @head is '└' | '╰' | '┗' | '╚' | '`' | '\'' | '\\' }

// Returns the branch that `text` begins with, and the rest.
fn split_branch(text: Str) -> (Branch, Str)? {
  var rest = text
  head = try rest.next_char()
  dash = rest.chars.first() else ' '
  (dashes, after) =
    unicode.split_prefix_where(rest, c => { c == dash and c is '─' | '━' | '═' | '-' | '_' })

  (spaces, label) = names.split_spaces(after)
  if not is_branch(head, dashes, is_spaced: not spaces.is_empty()) { return none }
  (Branch { head, tail: "{dashes}{spaces}" }, label)
}

// ASCII marks have other uses, as in `--force` or |__init__.py, so they need more to count.
fn is_branch(head: Char, dashes: Str, is_spaced: Bool) -> Bool {
  match head {
    '├' | '┣' | '╠' | '└' | '╰' | '┗' | '╚' => is_spaced or not dashes.has('_')
    '|' | '│' if is_spaced => not dashes.is_empty()
    _ if dashes.has('_') => false
    '`' | '\'' | '+' | '\\' if is_spaced => not dashes.is_empty()
    '|' | '│' | '+' | '\\' => dashes.size >= 2
    else => false
  }
}

fn trim_end(text: Str) -> Str { unicode.split_suffix_where(text, names.is_space).0 }

// Returns a line without the spaces and line breaks that it ends in.
pub fn without_break(line: Str) -> Str {
  var rest = trim_end(line)
  while break_tags.first_where(one => rest.ends_with(one)) is some(tag) {
    rest = trim_end(rest.trim_suffix(tag))
  }

  rest
}

// Returns a line without any </pre> or </code></pre> that it ends in, and the spaces before that.
pub fn without_closing(line: Str) -> Str {
  rest = without_break(line).strip_suffix("</pre>") else return line
  trim_end(trim_end(rest).trim_suffix("</code>"))
}

pub fn Row.read(line: Str) -> Row {
  trimmed = without_break(line)
  var rest = trimmed
  while split_branch(rest) is none and rest.chars.first() is some(c) {
    if not (names.is_space(c) or is_bar(c)) { break }
    _ = rest.next_char()
  }

  indent = trimmed[..trimmed.size - rest.size]
  found = split_branch(rest)
  text = found?.1 else rest
  Row {
    indent,
    branch: found?.0,
    text,
    column: width(indent),
    text_column: width(trimmed[..trimmed.size - text.size]),
    has_break: line.ends_with("  "),
    tag: trim_end(line[trimmed.size..]),
  }
}

pub fn Row.has_branch(self) -> Bool { @branch is not none }

pub fn Row.label(self) -> Label {
  if @role is :labeled(label) { label } else { Label.read(@text, @has_branch()) }
}

pub fn Row.has_icon(self) -> Bool { not @label().icon.is_empty() }

pub fn Row.has_colon(self) -> Bool { @label().has_colon() }

// Returns each place where the row's name could lie, from the longest to the shortest.
pub fn Row.possible_spans(self) -> List<Span> { names.possible_spans(@text, @has_branch()) }

// Returns the paths that the row could name if none exists, from the shortest to the longest.
pub fn Row.unsettled_readings(self) -> List<Label> {
  names.unsettled_readings(@text, @has_branch())
}

pub fn Row.has_bars(self) -> Bool { @indent.chars.any(is_bar) }

// A bare row has nothing but spaces before its text.
pub fn Row.is_bare(self) -> Bool { not @has_branch() and not @has_bars() }

// A spacer has no text, though it may have bars.
pub fn Row.is_spacer(self) -> Bool { @text.is_empty() }

pub fn Row.is_blank(self) -> Bool { @is_spacer() and @is_bare() }

// A remark is a comment on a line of its own. After a branch, #draft# is still a name.
pub fn Row.is_remark(self) -> Bool {
  not @role.is_entry() and names.is_comment(@text) and (not @has_branch() or @text.has(' '))
}

// Says whether the `next` row hangs from this one.
pub fn Row.has_child(self, next: Row) -> Bool {
  next.column > @column or (next.column == @column and not next.is_bare())
}
