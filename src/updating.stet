// Decides what to do with each drawing of a document, and works out the document's new text.
import ./comparing { Checked, Comparison }
import ./documents { Found }
import ./drawings { Drawing }
import ./folders { Tree }
import ./redrawing
import ./reports { Message }
import ./revising
import ./rows { Row }
import ./styles { Style }

pub data Compared { found: Found, comparison: Comparison }

// It takes the real folder to settle where each comment begins.
fn Compared.style(self) -> Style {
  Style.of(Drawing {
    rows: @found.drawing.rows,
    entries: @comparison.checked.map(item => item.entry),
  })
}

pub data Options { tidy: Bool = false, force: Bool = false }

pub data Update {
  text: Text,
  messages: List<Message>,
  is_complete: Bool,  // false if a drawing that needed work was left alone
}

const ragged_note = "note: the paths are right, but --tidy would straighten the layout"

table Refusal   | reason: Str {
  other_folder  | "it seems to show some other folder (see --dir, --drawing and --force)"
  nothing_left  | "nothing would be left of it"
  reads_wrongly | "once redrawn, it wouldn't read as it was meant to"
}

// Redrawing the wrong folder would wipe out the author's work. More evidence is asked for when
// there are several drawings, since the user may have had only one of them in mind.
fn shows_other_folder(comparison: Comparison, is_alone: Bool) -> Bool {
  outermost = comparison.outermost()
  missing = outermost.count(item => item.status is :missing)
  found = outermost.count(item => item.status is :present | :not_folder | :behind_link)
  missing > 0 and if is_alone { found == 0 } else { found < missing }
}

fn comments_by_path(checked: [Checked]) -> List<(Text, List<Text>)> {
  commented =
    checked.filter(item => revising.is_kept(item) and not item.entry.comments().is_empty())
  commented.map(item => (item.path, item.entry.comments()))
}

// Drawings have no grammar, so the new one is read again to be sure that it says what was meant.
fn reads_back(edit tree: Tree, lines: [Text], comparison: Comparison) -> Bool {
  again = comparing.compare(edit tree, Drawing.read(lines.map(line => Row.read(line))))
  again.is_correct() and comments_by_path(again.checked) == comments_by_path(comparison.checked)
}

fn redraw(edit tree: Tree, compared: Compared, is_alone: Bool, options: Options) -> Text {
  Compared { found, comparison } = compared
  if not options.force and shows_other_folder(comparison, is_alone) { fail Refusal.other_folder }
  entries = revising.revise(comparison)
  if entries.size <= (if comparison.has_root { 1 } else { 0 }) { fail Refusal.nothing_left }
  lines = redrawing.draw(entries, compared.style())
  if not reads_back(edit tree, lines, comparison) { fail Refusal.reads_wrongly }
  lines.join(found.line_ending)
}

fn is_tidy(document: Str, compared: Compared) -> Bool {
  Compared { found, comparison } = compared
  lines = redrawing.draw(revising.revise(comparison), compared.style())
  lines.join(found.line_ending) == document[found.start..found.end]
}

// `chosen` are some of those in `document`, in order.
pub fn update(edit tree: Tree, document: Str, chosen: [Compared], options: Options) -> Update {
  var text = "", copied: Size = 0, messages = List<Message>(), is_complete = true
  for compared in chosen {
    Compared { found, comparison } = compared
    messages.append(reports.differences(found, comparison))
    if comparison.is_correct() and not options.tidy {
      if not is_tidy(document, compared) {
        messages.push(Message { line: found.first_line, text: ragged_note })
      }

      continue
    }

    redrawn = redraw(edit tree, compared, chosen.size == 1, options) catch Refusal(refusal) {
      messages.push(Message { line: found.first_line, text: "left alone: {refusal.reason}" })
      is_complete = false
      continue
    }

    messages.append(reports.dropped_comments(found, comparison))
    text.add(document[copied..found.start])
    text.add(redrawn)
    copied = found.end
  }

  text.add(document[copied..])
  Update { text, messages, is_complete }
}
