// Decides what to do with each drawing of a document, and works out the document's new text.
import ./auditing
import ./comparing
import ./comparisons { Checked, Comparison }
import ./documents { Found }
import ./drawings { Drawing }
import ./folders { Tree }
import ./lookups
import ./names { Name }
import ./redrawing
import ./reports { Message }
import ./revising
import ./styles { Style }

pub data Compared {
  found: Found,
  comparison: Comparison,
  unguessed: Comparison? = none,  // after just the named moves, if others were guessed
}

fn Compared.before_guesses(self) -> read Comparison { @unguessed else @comparison }

// It takes the real folder to settle where each comment begins.
fn Compared.style(self) -> Style {
  Style.of(Drawing {
    rows: @found.drawing.rows,
    entries: @comparison.as_drawn().map(item => item.entry),
  })
}

pub data Options { tidy: Bool = false, force: Bool = false }

pub data Update {
  text: Text,
  drawings: List<Text>,  // what now stands in place of each chosen drawing
  messages: List<Message>,
  is_complete: Bool,  // false if a drawing that needed work was left alone
}

const ragged_note = "note: the paths are right, but --tidy would straighten the layout"

type Refusal =
  | flat_list
  | other_folder
  | nothing_left
  | misread(drawn: Text, real: Text)
  | disguised(drawn: Text, real: Text)
  | text(drawn: Text)

fn Refusal.reason(self) -> Text {
  match self {
    :flat_list => "it's a flat list (mark its fence as tree, or see --force)"
    :other_folder => "it seems to show some other folder (see --dir, --drawing and --force)"
    :nothing_left => "nothing would be left of it"
    :misread(drawn, real) =>
      "{drawn} may be {real} with a comment (put two spaces between them, or see --force)"
    :disguised(drawn, real) =>
      "{drawn} may stand for {real} (write each name alone and in line, or see --force)"
    :text(drawn) => "{drawn} may be text, and not a name (move or remove it, or see --force)"
  }
}

// Redrawing the wrong folder would wipe out the author's work. A title may be a folder that isn't
// there, such as dist/, so it takes the most evidence. With several drawings, the user may have had
// only one of them in mind.
fn shows_other_folder(comparison: Comparison, is_alone: Bool) -> Bool {
  outermost = comparison.outermost()
  missing = outermost.count(item => item.status is :missing)
  found = outermost.count(item => item.status is :present | :not_folder | :behind_link)
  if comparison.has_title() and found == 0 { return not comparison.is_correct() }
  added = comparison.unmentioned.count(item => item.path == item.name)
  needed = if comparison.has_title() { missing + added } else if is_alone { 1 } else { missing }
  missing > 0 and found < needed
}

fn comments_by_path(checked: [Checked]) -> List<(Text, List<Text>)> {
  commented =
    checked.filter(item => revising.is_kept(item) and not item.entry.comments().is_empty())
  commented.map(item => (item.path, item.entry.comments()))
}

fn folder_of(item: Checked) -> Str {
  item.path.trim_suffix(item.entry.label.name.segments.join("/"))
}

// Returns the other paths that an entry which is gone may have been meant for. It may be indented
// too far, be a whole path, be wrapped in Markdown, or be several names.
fn other_paths(checked: [Checked], item: Checked) -> List<Text> {
  name = item.entry.label.name
  path = name.segments.join("/")
  if item.parent is some(at) and checked[at].status is :not_folder {
    owner = checked[at]
    return if owner.entry.label.name.has_slash() { [] } else { ["{folder_of(owner)}{path}"] }
  }

  folder = folder_of(item)
  if item.status is not :missing or name.is_verbatim { return [] }
  if not folder.is_empty() and path.starts_with(folder) { return [path] }
  if not ["`", ",", "]("].any(sign => path.contains(sign)) { return [] }
  name.written.split_in(ascii_set("`,[]"))
    .map(part => { "{folder}{Name.read(part.trim()).segments.join("/")}" })
}

// A missing name may be a real one that no line draws, in disguise or read with its comment.
// Removing it would take the comment from its path, and a folder's contents with it.
fn refuse_misread(edit tree: Tree, comparison: Comparison) {
  checked = comparison.checked
  drawn = Set.of(checked.map(item => item.path))
  for item in checked {
    name = item.entry.label.name
    for real in other_paths(checked, item) {
      if not drawn.has(real) and tree.has(real) { fail Refusal.disguised(name.written, real) }
    }

    if item.status is not :missing or name.is_verbatim or names.has_extension(name.written) {
      continue
    }

    for start in auditing.starts_before_comments(name.written) {
      real = "{folder_of(item)}{Name.read(start).segments.join("/")}"
      if not drawn.has(real) and tree.has(real) {
        fail Refusal.misread(comparison.origin_of(item).path, real)
      }
    }
  }
}

// Returns the real file that a line such as foo.c/h begins with. A slash with no more after it
// than a comment only draws the file as a folder.
fn file_before_slash(edit tree: Tree, checked: [Checked], item: Checked) -> Text? {
  label = item.entry.label
  if label.name.is_verbatim or item.status is not :missing | :unmatched | :not_folder {
    return none
  }

  goes_on = label.name.has_slash() and label.gap == " " and not label.is_bare_or_marked()
  for at, segment in label.name.segments {
    if not (names.has_extension(segment) and (goes_on or at + 1 < label.name.segments.size)) {
      continue
    }

    start = Name { ..label.name.as_written(), segments: copy label.name.segments[..at + 1] }
    scope = lookups.real_folders(edit tree, checked, item.parent)
    if tree.find(scope, start).first_where(real => real.kind is :file) is some(file) {
      return file.path
    }
  }

  none
}

const joiners: List<Text> = [" & ", " + ", " / ", " and "]

// If a real file's seeming comment is joined to it, as in "a.py & b.py", returns each way in which
// the line could go on to a second name, with that name's path.
fn second_names(item: Checked) -> List<(Text, Text)> {
  label = item.entry.label
  is_file = item.status is :present | :not_folder and not item.is_folder
  if not (is_file and label.name.kind is :literal and names.has_extension(item.path)) { return [] }
  after = label.gap + label.comment
  joiner = joiners.first_where(one => after.starts_with(one)) else return []
  rest = after[joiner.size..]
  names.possible_spans(rest, has_branch: true).flat_map(span => {
    written = rest[span.start..span.end].trim_suffix(",")
    path = Name.read(written).segments.join("/")
    drawn = "{label.name.written}{joiner}{written}"
    [(drawn, "{folder_of(item)}{path}"), (drawn, folders.join(folders.parent_of(item.path), path))]
  })
}

// A line may have two names. A redrawing would drop it, or make the second into a comment.
fn refuse_joined(edit tree: Tree, comparison: Comparison) {
  unmentioned = Set.of(comparison.unmentioned.map(item => item.path))
  for item in comparison.checked {
    if file_before_slash(edit tree, comparison.checked, item) is some(real) {
      fail Refusal.disguised(item.entry.label.name.written, real)
    }

    for (drawn, real) in second_names(item) {
      if unmentioned.has(real) { fail Refusal.disguised(drawn, real) }
    }
  }
}

// Says whether an entry is gone, and has no branch or anything else to show that it was a name. One
// that's ignored stays, but counts if a redrawing could split its words or give it a branch.
fn is_just_words(drawing: Drawing, checked: [Checked], at: Size, has_top_branch: Bool) -> Bool {
  label = checked[at].uncut_label(drawing)
  may_change = checked[at].status is :ignored and (has_top_branch or label.name.written.has(' '))
  has_children = drawings.has_children(checked, at)
  has_wide_gap = not (label.comment.is_empty() or label.gap == " " or label.has_colon())
  (may_change or not revising.is_kept(checked[at]))
    and not drawing.row_of(checked[at].entry).has_branch()
    and not (label.name.is_verbatim or has_wide_gap or names.is_comment(label.comment))
    and label.icon.is_empty()
    and (label.name.written.has(' ')
      or not (has_children or names.is_path_like(label.name.written)))
}

// Such words may be the document's own, if they stand apart from the other entries: past a blank
// line, beside what would be the root, or under a file.
fn refuse_text(drawing: Drawing, checked: [Checked]) {
  has_top_branch =
    checked.any(item => item.parent is none and drawing.row_of(item.entry).has_branch())

  var outer_count = 0
  for at, item in checked {
    is_outer = item.parent is none and drawing.row_of(item.entry).is_bare()
    if is_outer and not is_just_words(drawing, checked, at, has_top_branch) { outer_count += 1 }
  }

  for at, item in checked {
    if not is_just_words(drawing, checked, at, has_top_branch) { continue }
    is_set_off = checked.get(max(at, 1)) is some(lower) and lower.entry.above.has("")
    stands_apart = match item.parent {
      none => is_set_off or outer_count <= 1
      some(_) if item.status is :missing | :ignored =>
        is_set_off and item.uncut_label(drawing).name.written.has(' ')
      some(parent) =>
        checked[parent].status is :not_folder and names.has_extension(checked[parent].path)
    }

    if stands_apart { fail Refusal.text(drawing.row_of(item.entry).text) }
  }
}

fn redraw(edit tree: Tree, compared: Compared, is_alone: Bool, options: Options) -> Text {
  claim if succeeds { options.force or compared.found.likeness is not :flat_list }

  // A guess never lifts a refusal.
  found = compared.found
  comparison = compared.before_guesses()
  if not options.force {
    if found.likeness is :flat_list { fail Refusal.flat_list }
    if shows_other_folder(comparison, is_alone) { fail Refusal.other_folder }
    refuse_misread(edit tree, comparison)
    refuse_joined(edit tree, comparison)
    if found.likeness is not :marked { refuse_text(found.drawing, comparison.as_drawn()) }
  }

  // A guess needs a new path, and with one of those something would be left anyway.
  entries = revising.revise(compared.comparison)
  if entries.size <= (if comparison.has_root { 1 } else { 0 }) { fail Refusal.nothing_left }
  redrawing.draw(entries, compared.style()).join(found.line_ending)
}

// Where a redrawn drawing lies in the new text, and which of the chosen ones it was.
data Redrawn { start: Size, end: Size, position: Size }

pub data ReadsWrongly { line: Int }

// Drawings have no grammar, so the new text is read again to be sure that it says what was meant.
fn confirm(edit tree: Tree, text: Str, all_redrawn: [Redrawn], chosen: [Compared]) {
  all_found = documents.find_drawings(edit tree, text)
  for redrawn in all_redrawn {
    was = chosen[redrawn.position]
    failure = ReadsWrongly { line: was.found.first_line }
    found = all_found.get(all_found.partition_point(other => other.start < redrawn.start))
      else fail failure

    if found.start != redrawn.start or found.end != redrawn.end { fail failure }
    again = comparing.compare(edit tree, found.drawing)
    keeps_comments = comments_by_path(again.checked) == comments_by_path(was.comparison.checked)
    if not (again.is_correct() and keeps_comments) { fail failure }
  }
}

fn is_tidy(was: Str, compared: Compared) -> Bool {
  lines = redrawing.draw(revising.revise(compared.comparison), compared.style())
  lines.join(compared.found.line_ending) == was
}

// What became of one drawing.
data Outcome { redrawn: Text? = none, messages: List<Message>, is_refused: Bool = false }

fn update_one(
  edit tree: Tree,
  was: Str,
  compared: Compared,
  is_alone: Bool,
  options: Options,
) -> Outcome {
  claim if succeeds and not options.tidy and compared.comparison.is_correct() {
    result.redrawn is none and not result.is_refused
  }

  claim if succeeds and result.redrawn is not none {
    reports.shows_dropped(result.messages, compared.comparison.checked)
      and (options.force or compared.found.likeness is not :flat_list)
  }

  Compared { found, comparison, .. } = compared
  var messages = reports.differences(found, comparison)
  if comparison.is_correct() and not options.tidy {
    if not is_tidy(was, compared) {
      messages.push(Message { line: found.first_line, text: ragged_note })
    }

    return Outcome { messages }
  }

  // A flat list is only refused if it would have changed.
  if found.likeness is :flat_list and comparison.is_correct() and is_tidy(was, compared) {
    return Outcome { messages }
  }

  redrawn = redraw(edit tree, compared, is_alone, options) catch Refusal(refusal) {
    messages.push(Message { line: found.first_line, text: "left alone: {refusal.reason()}" })
    return Outcome { messages, is_refused: true }
  }

  messages.append(reports.dropped_comments(found, comparison))
  messages.append(reports.dropped_names(found, comparison, compared.before_guesses()))
  renamed = reports.with_new_names(found, was, comparison)
  messages.append(reports.dropped_lines(found, renamed, redrawn, messages))
  Outcome { redrawn, messages }
}

pub spec fn between(document: [u8], start: Int, end: Int) -> [u8] {
  if 0 <= start <= end <= document.size { document[start..end] } else { [] }
}

// Returns where the last of the first `count` drawings ends.
pub spec fn end_of(chosen: [Compared], count: Int) -> Int {
  if 0 < count <= chosen.size { chosen[count - 1].found.end } else { 0 }
}

// Returns the document up to there, with `drawings` in place of those that it had.
pub spec fn spliced(document: [u8], chosen: [Compared], drawings: [Text]) -> [u8] {
  at = drawings.size - 1
  if not (0 <= at < chosen.size) { return [] }
  spliced(document, chosen, drawings[..at])
    + between(document, end_of(chosen, at), chosen[at].found.start)
    + drawings[at].bytes
}

// `chosen` are some of those in `document`, in order.
pub fn update(edit tree: Tree, document: Str, chosen: [Compared], options: Options) -> Update {
  // Updating drawings that are already correct changes no bytes.
  claim if succeeds and not options.tidy and chosen.all(each => each.comparison.is_correct()) {
    result.text == document and result.is_complete
  }

  // All that's before, between and after the chosen drawings stays as it was.
  claim if succeeds {
    result.drawings.size == chosen.size
      and (every at, each in chosen {
        end_of(chosen, at) <= each.found.start <= each.found.end <= document.size
      })
      and result.text.bytes
        == spliced(document.bytes, chosen, result.drawings)
          + between(document.bytes, end_of(chosen, chosen.size), document.size)
  }

  // A flat list stays as it was, unless the update is forced.
  claim if succeeds and not options.force {
    every at, each in chosen {
      each.found.likeness is not :flat_list
        or result.drawings[at].bytes == between(document.bytes, each.found.start, each.found.end)
    }
  }

  // If a drawing changes, the messages have each comment on what's gone from it.
  claim if succeeds {
    every at, each in chosen {
      result.drawings[at].bytes == between(document.bytes, each.found.start, each.found.end)
        or reports.shows_dropped(result.messages, each.comparison.checked)
    }
  }

  claim if succeeds {
    last confirm(_, read_back, _, _) returned _ and read_back == result.text
  }

  var text = "", copied: Size = 0, messages = List<Message>(), is_complete = true
  var drawings = List<Text>(), all_redrawn = List<Redrawn>()
  for position, compared in chosen {
    invariant drawings.size == position and copied == end_of(chosen, position)

    found = compared.found
    was = document[found.start..found.end]
    outcome = update_one(edit tree, was, compared, chosen.size == 1, options)
    drawing: Text = outcome.redrawn else was
    text.add(document[copied..found.start])
    if outcome.redrawn is not none {
      all_redrawn.push(Redrawn { start: text.size, end: text.size + drawing.size, position })
    }

    text.add(drawing)
    drawings.push(drawing)
    messages.extend(outcome.messages)
    if outcome.is_refused { is_complete = false }
    copied = found.end
  }

  text.add(document[copied..])
  confirm(edit tree, text, all_redrawn, chosen)
  Update { text, drawings, messages, is_complete }
}
