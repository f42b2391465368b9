// Splits a document into blocks by its markup: fences, headings, <pre> and AsciiDoc's four dots.
import ./drawings { Drawing }
import ./names
import ./prose
import ./rows { Row }

const byte_order_mark = "\u{feff}"
const digits = ascii_set("0123456789")

const plain_languages: List<Text> = [
  "", "text", "txt", "plain", "plaintext", "none", "sh", "bash", "shell", "console",
]

// What a block's fence says that it holds.
pub type Fence =
  | absent  // it's a paragraph
  | plain   // text or a shell's output, or it doesn't say
  | tree
  | diff
  | code  // any other language

fn Fence.of(language: Str) -> Fence {
  match language {
    "tree" => :tree
    "diff" => :diff
    else => if plain_languages.has(language) { :plain } else { :code }
  }
}

// The lines of a code fence or a paragraph, or some of them.
pub data Block { first: Size, end: Size, fence: Fence }

data Line {
  text: Str,
  start: Size,
  ending: Str,
  closes_pre: Bool,  // it ends in a </pre> whose <pre> is on a line above
}

// Returns what a drawing would have of this line, if it ended there.
fn Line.as_last(self) -> Str {
  is_markup = ["<pre", "</"].any(start => @text.trim().starts_with(start))
  if is_markup and not @closes_pre { @text } else { rows.without_closing(@text) }
}

// A sentence that mentions the tag opens nothing.
fn opens_pre(line: Str) -> Bool {
  (line.contains("<pre>") or line.contains("<pre "))
    and (line.trim().starts_with("<") or line.trim().ends_with(">"))
}

// A document's lines, and each of them read as if it were the last row of a drawing.
pub type Page { lines: List<Line>, pub readonly rows: List<Row> }

pub fn Page.read(document: Str) -> Page {
  body = document.trim_prefix(byte_order_mark)
  var lines = List<Line>(), start = document.size - body.size, is_in_pre = false
  for whole in body.split_inclusive('\n') {
    text = whole.trim_suffix("\n").trim_suffix("\r")
    closes_pre = is_in_pre and rows.without_closing(text) != text
    lines.push(Line { text, start, ending: whole[text.size..], closes_pre })
    is_in_pre = (is_in_pre or opens_pre(text)) and not text.contains("</pre>")
    start += whole.size
  }

  drawn = lines.map(line => Row.read(line.as_last()))
  Page { lines, rows: drawn }
}

// Returns the offset of a line's first byte.
pub fn Page.start_of(self, at: Size) -> Size { @lines[at].start }

// Returns the offset of a line's ending, or of a closing tag before that.
pub fn Page.end_of(self, at: Size) -> Size { @lines[at].start + @lines[at].as_last().size }

pub fn Page.line_ending(self, at: Size) -> Text {
  if @lines[at].ending == "\r\n" { "\r\n" } else { "\n" }
}

// Says whether the line at `at` is text that comes right after the end of a <pre>.
pub fn Page.follows_pre(self, at: Size) -> Bool {
  @lines[at - 1].closes_pre and @rows[at].is_bare()
}

// Reads a block as a drawing. Above its last line, a closing tag is the drawing's own.
pub fn Page.drawing_in(self, block: Block) -> Drawing {
  drawing = Drawing.read(@rows[block.first..block.end])
  last = block.first + drawing.rows.size - 1
  above = @lines[block.first..last]
  if above.all(line => line.as_last() == line.text) { return drawing }
  Drawing.read(above.map(line => Row.read(line.text)) + [@rows[last]])
}

// Returns the run of backticks or tildes that makes this line a fence, and the rest of it.
fn split_fence(line: Str) -> (Str, Str)? {
  text = line.trim()
  rest = if text.starts_with("~") { text.trim_start_chars("~") } else { text.trim_start_chars("`") }
  fence = text[..text.size - rest.size]
  if fence.size < 3 or rest.has('`') { return none }
  (fence, rest.trim())
}

// Says whether a row inside a block is a shorter fence.
pub fn is_inner_fence(row: Row) -> Bool { row.is_bare() and split_fence(row.text) is not none }

fn without_list_marker(line: Str) -> Str {
  (marker, some(rest)) = line.trim().cut(' ') else return line
  is_marker = marker is "-" | "*" | "+" or marker.trim_start_chars(digits) is "." | ")"
  if is_marker { rest } else { line }
}

fn opening_fence(line: Line) -> (Str, Str)? { split_fence(without_list_marker(line.text)) }

fn Page.fenced_block(self, opening: Size) -> Block? {
  (fence, info) = try opening_fence(@lines[opening])
  first = opening + 1
  size = @lines[first..].find_where(line => {
    split_fence(line.text) is some((closing, "")) and closing.starts_with(fence)
  })

  language = (info.words().first() else "").lower_ascii()
  Block { first, end: first + (size else @lines.size - first), fence: Fence.of(language) }
}

// Says whether `drawn` begins with a heading of reStructuredText, whose tildes open no fence.
fn has_tilde_heading(drawn: [Row]) -> Bool {
  [title, underline, ..] = drawn else return false
  split_fence(underline.text) is some((tildes, ""))
    and tildes.starts_with("~")
    and not (title.is_remark() or names.ends_with_colon(title.text))
    and (tildes.size == rows.width(title.text) or drawn.get(2) is not some(next) or next.is_blank())
}

fn is_underline(row: Row) -> Bool {
  row.is_bare() and row.text.size >= 3 and row.text.trim_chars(ascii_set("-=")).is_empty()
}

// Returns where a block's text begins, which is below any underlined heading.
pub fn Page.below_heading(self, block: Block) -> Size {
  has_heading = block.fence is :absent
    and @rows[block.first..block.end] is [_, second, ..]
    and is_underline(second)

  block.first + if has_heading { 2 } else { 0 }
}

fn is_four_dots(line: Line) -> Bool { line.text.trim_end() == "...." }

// Says whether the dots at `at` go on with a drawing, under an entry or between a root and its
// contents.
fn continues_drawing(drawn: [Row], at: Size) -> Bool {
  above = drawn.get(at - 1) else return false
  if not above.is_bare() { return true }
  if not prose.is_path_row(above) { return false }
  name = above.label().name
  is_root = name.has_slash() or name.written == "."
  above.column > 0 or (is_root and drawn.get(at + 1) is some(below) and above.has_child(below))
}

// Returns the lines between the four dots at `opening` and the next that could close them.
fn Page.between_dots(self, opening: Size) -> Block? {
  if not is_four_dots(@lines[opening]) or continues_drawing(@rows, opening) { return none }
  for at in opening + 1..@lines.size {
    if opening_fence(@lines[at]) is not none { break }
    is_among_branches =
      not @rows[at - 1].is_bare() and @rows.get(at + 1) is some(below) and below.has_branch()

    if is_four_dots(@lines[at]) and not is_among_branches {
      return Block { first: opening + 1, end: at, fence: :plain }
    }
  }

  none
}

// A paragraph ends at a blank line, unless its branches go on below that. `dotted` has AsciiDoc's
// fences, by the line that opens each.
fn Page.paragraph(self, first: Size, dotted: Map<Int, Block>) -> Block {
  var end = first + 1
  for at in first + 1..@lines.size {
    if opening_fence(@lines[at]) is not none or dotted.has(at) { break }
    if @rows[at].is_blank() { continue }
    if at > end and (@rows[end - 1].is_bare() or @rows[at].is_bare()) { break }
    end = at + 1
  }

  Block { first, end, fence: :absent }
}

// Four dots may also be an omission mark, so they're only a fence if what's between them
// `is_one_drawing`.
pub fn Page.blocks<E>(self, is_one_drawing: fn(Block) -> Bool fails E) -> List<Block> {
  var dotted = Map<Int, Block>()
  for opening in 0..@lines.size {
    if @between_dots(opening) is some(block) and is_one_drawing(block) { dotted[opening] = block }
  }

  var blocks = List<Block>(), at = 0
  while at < @lines.size {
    if (@fenced_block(at) else dotted.get(at)) is some(block) {
      at = block.end + 1
      blocks.push(block)
    } else if @rows[at].is_blank() {
      at += 1
    } else if has_tilde_heading(@rows[at..]) {
      at += 2
    } else {
      block = @paragraph(at, dotted)
      at = block.end
      blocks.push(block)
    }
  }

  blocks
}
