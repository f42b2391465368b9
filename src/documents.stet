// Finds the drawings in a document, and tells them from its prose, tables and code. The markup
// gives the blocks, `bounds` finds what may be a drawing in each, and `likeness` judges that.
import ./drawings { Drawing, Entry }
import ./folders { Tree }
import ./lookups
import ./markup { Block, Fence, Page }
import ./names { Label }
import ./prose
import ./rows { Row }

part bounds, likeness

pub data Found {
  drawing: Drawing,
  likeness: Likeness,
  first_line: Int,  // counted from 1
  start: Size,      // the offset of its first byte in the document
  end: Size,        // the offset of its last line's ending, or of a closing tag before that
  line_ending: Text,
}

// What helps to tell a block's entries from its prose, apart from their own text.
data Clues {
  fence: Fence,
  top: read Set<Text>,  // the names at the top of the real folder
}

fn Clues.is_fenced(self) -> Bool { @fence is not :absent }

// Returns the name at the top of the real folder that a row begins with, unless it's a caption.
fn Clues.real_name(self, row: Row) -> Text? {
  if row.is_remark() or names.ends_with_colon(row.text) { return none }
  for span in names.possible_spans(row.text, has_branch: false) {
    name = Label.cut(row.text, span).name
    if name.segments.first() is some(first) and @top.has(first) { return first }
  }

  none
}

fn drawings_in(edit tree: Tree, page: Page, whole: Block, top: Set<Text>) -> List<Found> {
  clues = Clues { fence: whole.fence, top }
  var all = List<Found>()
  for part in clues.split_parts(whole, page) {
    block = clues.trimmed(part, page.rows) else continue
    drawing = page.drawing_in(block)
    last = block.first + drawing.rows.size - 1
    kind = clues.likeness(edit tree, drawing)
    if kind is :none_at_all { continue }
    all.push(Found {
      drawing,
      likeness: kind,
      first_line: block.first + 1,
      start: page.start_of(block.first),
      end: page.end_of(last),
      line_ending: page.line_ending(block.first),
    })
  }

  all
}

// A flat list of paths might be a .gitignore, so it only counts in a document that has no tree.
// The real folder's names tell some entries from prose.
pub fn find_drawings(edit tree: Tree, document: Str) -> List<Found> {
  top = tree.top_names()
  page = Page.read(document)
  blocks = page.blocks(block => {
    drawings_in(edit tree, page, block, top) is [found]
      and found.drawing.rows.size == block.end - block.first
  })

  var trees = List<Found>(), lists = List<Found>()
  for block in blocks {
    in_block = drawings_in(edit tree, page, block, top)
    for found in take in_block {
      if found.likeness is :flat_list { lists.push(found) } else { trees.push(found) }
    }
  }

  if trees.is_empty() { lists } else { trees }
}
