// Draws a tree of entries, with the right branches and with its comments in one column.
import unicode
import ./drawings { Entry }
import ./names
import ./rows { Branch, Row }
import ./styles { Style }

const comment_gap = 2

// What's drawn to the left of each of an entry's lines.
data Leads { above: Text, name: Text, below: Text }

// Says, for each entry, whether it's the last in its folder.
fn last_flags(entries: [Entry]) -> List<Bool> {
  var flags = List.filled(entries.size, false), has_later = List<Bool>()
  for at, entry in reverse entries {
    has_later.grow_to(entry.depth + 1, false)
    has_later.truncate(entry.depth + 1)
    flags[at] = not has_later[entry.depth]
    has_later[entry.depth] = true
  }

  flags
}

// A style with no space after its branches needs one before a name such as -x.
fn branch_before(name: Str, branch: Branch) -> Text {
  drawn = "{branch.head}{branch.tail}"
  if Row.read(drawn + name).text == name { drawn } else { "{drawn} " }
}

fn all_leads(entries: [Entry], style: Style) -> List<Leads> {
  var leads = List<Leads>(), guides: List<Text> = [style.margin]
  is_last = last_flags(entries)
  for at, entry in entries {
    guides.truncate(entry.depth + 1)
    guide = guides[entry.depth]
    var lead = Leads { above: guide, name: guide, below: guide + style.indent }
    if style.branches is some(branches) and (entry.depth > 0 or branches.at_top_level) {
      branch = if is_last[at] { branches.corner } else { branches.tee }
      lead = Leads {
        above: "{guide}{branches.bar}",
        name: guide + branch_before(entry.label.icon_and_name(), branch),
        below: guide + if is_last[at] { branches.past_corner } else { branches.past_tee },
      }
    }

    guides.push(lead.below)
    if style.branches is some(branches) and drawings.has_children(entries, at) {
      lead.below.push_char(branches.bar)
    }

    leads.push(lead)
  }

  leads
}

// Comments stay in the author's column if they fit. They also have to be far enough to the right
// that `drawings` reads each line of them back as it was meant.
fn comment_column(entries: [Entry], leads: [Leads], style: Style) -> Int {
  var column = style.comment_column
  for at, entry in entries {
    if entry.label.comment.is_empty() and entry.below.is_empty() { continue }
    if entry.label.has_colon() { continue }
    column = max(column, rows.width(leads[at].name + entry.label.icon_and_name()) + comment_gap)
    if entry.below.any(line => not names.is_comment(line.text)) {
      column = max(column, rows.width(leads[at].name) + drawings.max_indent + 1)
    }

    if entries.get(at + 1) is some(next)
        and not (entry.below.is_empty() and next.above.is_empty()) {
      column = max(column, rows.width(leads[at + 1].name) + 1)
    }
  }

  column
}

// Returns `lead`, and then `text` at `column` if there is any.
fn line_with(lead: Str, column: Int, text: Str) -> Text {
  trimmed = unicode.split_suffix_where(lead, names.is_space).0
  if text.is_empty() { return trimmed }
  start = if rows.width(lead) <= column { lead } else { trimmed }
  start + " ".repeat(column - rows.width(start)) + text
}

pub fn draw(entries: [Entry], style: Style) -> List<Text> {
  leads = all_leads(entries, style)
  column = comment_column(entries, leads, style)
  var lines = List<Text>()
  for at, entry in entries {
    lead = leads[at]
    for number, remark in entry.above {
      is_leading_spacer = remark.is_empty() and lines.is_empty()
      if not is_leading_spacer {
        tag = style.tag_at(entry, number - entry.above.size)
        lines.push(line_with(lead.above, rows.width(lead.name), remark) + tag)
      }
    }

    label = entry.label
    var own = List<Text>()
    if label.has_colon() {
      start = lead.name + label.before_comment()
      own.push(start + label.comment)

      // Further lines stay under the comment, but have to be further in than the next name.
      least = if leads.get(at + 1) is some(next) { rows.width(next.name) + 1 } else { 0 }
      for line in entry.below {
        own.push(line_with(lead.below, max(rows.width(start) + line.offset, least), line.text))
      }
    } else {
      own.push(line_with(lead.name + label.icon_and_name(), column, label.comment))
      for line in entry.below {
        own.push(line_with(lead.below, column + line.offset, line.text))
      }
    }

    for offset, line in own { lines.push(line + style.tag_at(entry, offset)) }
  }

  last = lines.size - 1
  for at, edit line in lines {
    has_break = if at == last { style.has_last_break } else { style.has_breaks }
    if has_break and not line.is_empty() { line.add("  ") }
  }

  lines
}
