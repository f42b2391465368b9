// The reasons to leave a drawing alone. Each is a sign that it was misread, or shows something
// else, so that redrawing it would wipe out the author's work.
import ./auditing
import ./comparisons { Checked, Comparison }
import ./documents { Found }
import ./drawings { Drawing, Entry }
import ./folders { Tree }
import ./lookups
import ./names { Name }
import ./revising

pub type Refusal =
  | flat_list
  | other_folder
  | disguised(drawn: Text, real: Text)  // a missing name may be another way to write a real one
  | misread(drawn: Text, real: Text)    // it may be a real one with a comment
  | joined(drawn: Text, real: Text)     // a line may have two names
  | text(drawn: Text)                   // a line may be the document's own words
  | nothing_left

pub fn Refusal.reason(self) -> Text {
  match self {
    :flat_list => "it's a flat list (mark its fence as tree, or see --force)"
    :other_folder => "it seems to show some other folder (see --dir, --drawing and --force)"
    :disguised(drawn, real) | :joined(drawn, real) =>
      "{drawn} may stand for {real} (write each name alone and in line, or see --force)"
    :misread(drawn, real) =>
      "{drawn} may be {real} with a comment (put two spaces between them, or see --force)"
    :text(drawn) => "{drawn} may be text, and not a name (move or remove it, or see --force)"
    :nothing_left => "nothing would be left of it"
  }
}

// Fails with the first reason that --force would overrule. `is_alone` says that no other drawing
// is being updated.
pub fn refuse_doubtful(edit tree: Tree, found: Found, comparison: Comparison, is_alone: Bool) {
  claim if succeeds { found.likeness is not :flat_list }

  if found.likeness is :flat_list { fail Refusal.flat_list }
  if shows_other_folder(comparison, is_alone) { fail Refusal.other_folder }

  // A missing name may be a real one that no line draws. Removing it would take the comment from
  // its path, and a folder's contents with it.
  drawn = Set.of(comparison.checked.map(item => item.path))
  for item in comparison.checked {
    refuse_disguised(edit tree, comparison, item, drawn)
    refuse_misread(edit tree, comparison, item, drawn)
  }

  refuse_joined(edit tree, comparison)
  if found.likeness is not :marked { refuse_text(found.drawing, comparison.as_drawn()) }
}

// Fails if a redrawing would have no more than a root. Not even --force overrules this.
pub fn refuse_empty(revised: [Entry], has_root: Bool) {
  if revised.size <= (if has_root { 1 } else { 0 }) { fail Refusal.nothing_left }
}

// Weighs the outermost names that exist against those that don't.
fn shows_other_folder(comparison: Comparison, is_alone: Bool) -> Bool {
  outermost = comparison.outermost()
  missing = outermost.count(item => item.status is :missing)
  found = outermost.count(item => item.status is :present | :not_folder | :behind_link)

  // With several drawings, the user may have had only one of them in mind.
  if not comparison.has_title() {
    return missing > 0 and found < (if is_alone { 1 } else { missing })
  }

  // A title may be a folder that isn't there, such as dist/, so it takes the most evidence. Its
  // names may all be ignored, or be wildcards, and then none is missing. So if none exists, any
  // difference counts, or the drawing would gain the project's names.
  if found == 0 { return not comparison.is_correct() }
  added = comparison.unmentioned.count(item => item.path == item.name)
  missing > 0 and found < missing + added
}

fn folder_of(item: Checked) -> Str {
  item.path.trim_suffix(item.entry.label.name.segments.join("/"))
}

// Returns the other paths that an entry which is gone may have been meant for. It may be indented
// too far, be a whole path, be wrapped in Markdown, or be several names.
fn other_paths(checked: [Checked], item: Checked) -> List<Text> {
  name = item.entry.label.name
  path = name.segments.join("/")
  if item.parent is some(at) and checked[at].status is :not_folder {
    owner = checked[at]
    return if owner.entry.label.name.has_slash() { [] } else { ["{folder_of(owner)}{path}"] }
  }

  folder = folder_of(item)
  if item.status is not :missing or name.is_verbatim { return [] }
  if not folder.is_empty() and path.starts_with(folder) { return [path] }
  if not ["`", ",", "]("].any(sign => path.contains(sign)) { return [] }
  name.written.split_in(ascii_set("`,[]"))
    .map(part => { "{folder}{Name.read(part.trim()).segments.join("/")}" })
}

// `drawn` has the path of each line.
fn refuse_disguised(edit tree: Tree, comparison: Comparison, item: Checked, drawn: Set<Text>) {
  for real in other_paths(comparison.checked, item) {
    if not drawn.has(real) and tree.has(real) {
      fail Refusal.disguised(item.entry.label.name.written, real)
    }
  }
}

// A comment with no space before it, as in src/#code, is read as part of the name.
fn refuse_misread(edit tree: Tree, comparison: Comparison, item: Checked, drawn: Set<Text>) {
  name = item.entry.label.name
  if item.status is not :missing or name.is_verbatim or names.has_extension(name.written) { return }
  for start in auditing.starts_before_comments(name.written) {
    real = "{folder_of(item)}{Name.read(start).segments.join("/")}"
    if not drawn.has(real) and tree.has(real) {
      fail Refusal.misread(comparison.origin_of(item).path, real)
    }
  }
}

// Returns the real file that a line such as foo.c/h begins with. A slash with no more after it
// than a comment only draws the file as a folder.
fn file_before_slash(edit tree: Tree, checked: [Checked], item: Checked) -> Text? {
  label = item.entry.label
  if label.name.is_verbatim or item.status is not :missing | :unmatched | :not_folder {
    return none
  }

  goes_on = label.name.has_slash() and label.gap == " " and not label.is_bare_or_marked()
  for at, segment in label.name.segments {
    if not (names.has_extension(segment) and (goes_on or at + 1 < label.name.segments.size)) {
      continue
    }

    start = Name { ..label.name.as_written(), segments: copy label.name.segments[..at + 1] }
    scope = lookups.real_folders(edit tree, checked, item.parent)
    if tree.find(scope, start).first_where(real => real.kind is :file) is some(file) {
      return file.path
    }
  }

  none
}

const joiners: List<Text> = [" & ", " + ", " / ", " and "]

// If a real file's seeming comment is joined to it, as in "a.py & b.py", returns each way in which
// the line could go on to a second name, with that name's path.
fn second_names(item: Checked) -> List<(Text, Text)> {
  label = item.entry.label
  is_file = item.status is :present | :not_folder and not item.is_folder
  if not (is_file and label.name.kind is :literal and names.has_extension(item.path)) { return [] }
  after = label.gap + label.comment
  joiner = joiners.first_where(one => after.starts_with(one)) else return []
  rest = after[joiner.size..]
  names.possible_spans(rest, has_branch: true).flat_map(span => {
    written = rest[span.start..span.end].trim_suffix(",")
    path = Name.read(written).segments.join("/")
    drawn = "{label.name.written}{joiner}{written}"
    [(drawn, "{folder_of(item)}{path}"), (drawn, folders.join(folders.parent_of(item.path), path))]
  })
}

// A line may have two names. A redrawing would drop it, or make the second into a comment.
fn refuse_joined(edit tree: Tree, comparison: Comparison) {
  unmentioned = Set.of(comparison.unmentioned.map(item => item.path))
  for item in comparison.checked {
    if file_before_slash(edit tree, comparison.checked, item) is some(real) {
      fail Refusal.joined(item.entry.label.name.written, real)
    }

    for (drawn, real) in second_names(item) {
      if unmentioned.has(real) { fail Refusal.joined(drawn, real) }
    }
  }
}

// Says whether an entry is gone, and has no branch or anything else to show that it was a name. One
// that's ignored stays, but counts if a redrawing could split its words or give it a branch.
fn is_just_words(drawing: Drawing, checked: [Checked], at: Size, has_top_branch: Bool) -> Bool {
  label = checked[at].uncut_label(drawing)
  may_change = checked[at].status is :ignored and (has_top_branch or label.name.written.has(' '))
  has_children = drawings.has_children(checked, at)
  has_wide_gap = not (label.comment.is_empty() or label.gap == " " or label.has_colon())
  (may_change or not revising.is_kept(checked[at]))
    and not drawing.row_of(checked[at].entry).has_branch()
    and not (label.name.is_verbatim or has_wide_gap or names.is_comment(label.comment))
    and label.icon.is_empty()
    and (label.name.written.has(' ')
      or not (has_children or names.is_path_like(label.name.written)))
}

// Such words may be the document's own, if they stand apart from the other entries: past a blank
// line, beside what would be the root, or under a file.
fn refuse_text(drawing: Drawing, checked: [Checked]) {
  has_top_branch =
    checked.any(item => item.parent is none and drawing.row_of(item.entry).has_branch())

  var outer_count = 0
  for at, item in checked {
    is_outer = item.parent is none and drawing.row_of(item.entry).is_bare()
    if is_outer and not is_just_words(drawing, checked, at, has_top_branch) { outer_count += 1 }
  }

  for at, item in checked {
    if not is_just_words(drawing, checked, at, has_top_branch) { continue }
    is_set_off = checked.get(max(at, 1)) is some(lower) and lower.entry.above.has("")
    stands_apart = match item.parent {
      none => is_set_off or outer_count <= 1
      some(_) if item.status is :missing | :ignored =>
        is_set_off and item.uncut_label(drawing).name.written.has(' ')
      some(parent) =>
        checked[parent].status is :not_folder and names.has_extension(checked[parent].path)
    }

    if stands_apart { fail Refusal.text(drawing.row_of(item.entry).text) }
  }
}
