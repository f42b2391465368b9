// Words what was found for the user, one line for each thing.
import printf
import unicode
import ./auditing
import ./comparisons { Checked, Comparison }
import ./documents { Found }
import ./drawings { Entry }
import ./folders { Item }
import ./names
import ./revising
import ./rows

pub data Message { line: Int, text: Text }

fn line_of(found: Found, entry: Entry) -> Int { found.first_line + entry.row_index() }

fn shown_path(item: Checked) -> Text {
  if item.entry.label.name.has_slash() { "{item.path}/" } else { item.path }
}

fn describe(item: Checked, target: read Item?) -> Text? {
  if target is some(now) {
    return "moved: {shown_path(item)} -> {now.path}{if now.kind is :folder { "/" } else { "" }}"
  }

  match item.status {
    :missing => "missing: {shown_path(item)}"
    :not_folder => "not a folder: {item.path}"
    :ignored => "note: {shown_path(item)} is ignored and absent"
    :behind_link => "note: {item.path} is a link, so what's drawn in it isn't checked"
    :unmatched => "note: {shown_path(item)} matches nothing"
    :present | :in_missing | :in_ignored | :unchecked => none
  }
}

// An unmentioned path is reported at the line of the folder that it belongs in.
pub fn differences(found: Found, comparison: Comparison) -> List<Message> {
  var messages = List<Message>()
  for at, item in comparison.as_drawn() {
    text = describe(item, comparison.moved.get(at)) else continue
    messages.push(Message { line: line_of(found, item.entry), text })
  }

  for item in comparison.unmentioned {
    folder = if item.parent is some(at) { comparison.checked[at] } else { comparison.as_drawn()[0] }
    line = line_of(found, folder.entry)
    slash = if item.is_folder { "/" } else { "" }
    messages.push(Message { line, text: "unmentioned: {item.path}{slash}" })
  }

  messages
}

// With its folder gone, nothing can tell where the name in "Makefile builds it" ends.
fn may_hide_comment(item: Checked) -> Bool {
  name = item.entry.label.name
  item.status is :in_missing and name.written.chars.any(unicode.is_letter) and name.reads_as_words()
}

pub spec fn shows(messages: [Message], comment: Str) -> Bool {
  comment.is_empty() or any message in messages { message.text.ends_with(comment) }
}

// Says whether each comment that's beside, above or below an entry that's gone ends some message.
pub spec fn shows_dropped(messages: [Message], checked: [Checked]) -> Bool {
  every item in checked {
    if item.status is :missing | :in_missing {
      shows(messages, item.entry.label.comment)
        and (every remark in item.entry.above { shows(messages, remark) })
        and every line in item.entry.below { shows(messages, line.text) }
    }
  }
}

pub fn dropped_comments(found: Found, comparison: Comparison) -> List<Message> {
  claim shows_dropped(result, comparison.checked)

  var messages = List<Message>()
  for item in comparison.checked {
    if revising.is_kept(item) { continue }
    line = line_of(found, item.entry)
    path = shown_path(comparison.origin_of(item))
    if may_hide_comment(item) {
      messages.push(Message { line, text: "dropped with its folder: {path}" })
    }

    for comment in item.entry.comments() {
      messages.push(Message { line, text: "dropped the comment on {path}: {comment}" })
    }
  }

  messages.sorted_by(message => message.line)
}

// If a guess renames "src the code", nothing can tell whether a comment went with the old name.
pub fn dropped_names(found: Found, comparison: Comparison, unguessed: Comparison) -> List<Message> {
  named = Set.of(unguessed.moved.values())
  var messages = List<Message>()
  for at, target in comparison.moved {
    Checked { entry, path, .. } = comparison.as_drawn()[at]
    name = entry.label.name
    is_sure = name.is_verbatim or names.is_path_like(name.written) or not name.written.has(' ')
    if is_sure or named.has(target) or folders.name_of(path) == folders.name_of(target.path) {
      continue
    }

    messages.push(Message {
      line: line_of(found, entry),
      text: "dropped with its old name: {path}",
    })
  }

  messages
}

fn plain_lines(drawing: Str) -> List<Str> { drawing.lines().map(line => rows.without_break(line)) }

// Returns a drawing's old text, with just the names changed that moves have changed.
pub fn with_new_names(found: Found, was: Str, comparison: Comparison) -> Text {
  if comparison.moved.is_empty() { return was }
  var lines: List<Text> = plain_lines(was).map(line => copy line)
  for item in comparison.checked {
    row = item.entry.row else continue
    span = comparison.origin_of(item).entry.label.span()
    line = lines[row]
    start = line.size - found.drawing.rows[row].text.size
    name = item.entry.label.name.written
    lines[row] = "{line[..start + span.start]}{name}{line[start + span.end..]}"
  }

  lines.join("\n")
}

// Shows each line that leaves a drawing with more on it than the other messages have `said`.
pub fn dropped_lines(found: Found, was: Str, now: Str, said: [Message]) -> List<Message> {
  lines = plain_lines(was)
  unshown = auditing.unshown_lines(lines, plain_lines(now), said.map(message => message.text))
  unshown.map(at => {
    Message {
      line: found.first_line + at,
      text: "dropped the line: {auditing.without_layout(lines[at])}",
    }
  })
}

fn printable(text: Str) -> Text {
  claim result == text or text.has('\t') or text.chars.any(c => c.is_unsafe_to_print())

  printf.replace_control_chars(text.replace("\t", " "))
}

pub fn format(document_name: Str, messages: [Message]) -> Text {
  claim every message in messages { result.contains(printable(message.text)) }

  var report = ""
  for message in messages {
    start = "{printable(document_name)}:{message.line}: "
    text = printable(message.text)
    spec earlier = report
    report.add(start)
    report.add(text)
    report.push('\n')
    prove appears_at(report.bytes, text.bytes, earlier.size + start.size)
  }

  report
}

pub fn saved(document_name: Str) -> Text {
  printf.replace_control_chars(document_name) + ": updated\n"
}
