// Generated projects, and a model that works on plain paths and has its own simple way of drawing
// and reading a tree.
import unicode
import ./documents
import ./folders { Tree }
import ./helpers { tree_of }
import ./planning { Compared }
import ./refusals { Refusal }
import ./updating { Options, Update }

pub table Folder | path: Str {
  top            | ""
  src            | "src/"
  deep           | "src/deep/"
  docs           | "docs/"
}

pub table Leaf | text: Str {
  script       | "a.py"
  other        | "b.py"
  notes        | "My Notes.md"
  license      | "LICENSE"
  wildcard     | "*.py"
  dots         | "..."
}

pub table Look | tee: Str | corner: Str | bar: Str {
  unicode      | "├── "   | "└── "      | "│   "
  ascii        | "|-- "   | "`-- "      | "|   "
  plain        | "    "   | "    "      | "    "
}

pub type Place = drawn | real | both

pub data Thing { folder: Folder, leaf: Leaf, place: Place }

pub fn parent_of(path: Str) -> Text {
  (folder, name) = path.trim_suffix("/").cut_last('/')
  if name is none { "" } else { "{folder}/" }
}

pub fn is_cover(path: Str) -> Bool { path.ends_with("*.py") or path.ends_with("...") }

// Adds the folders above these paths, which end in a slash.
pub fn with_parents(paths: [Text]) -> List<Text> {
  var all = List<Text>()
  for start in paths {
    var path = copy start
    while not path.is_empty() {
      all.push_unique(path)
      path = parent_of(path)
    }
  }

  all
}

// Returns the paths that are drawn or real, and the folders above them.
pub fn paths_in(things: [Thing], place: Place) -> List<Text> {
  var paths: List<Text> = ["README.md"]
  for thing in things {
    path = "{thing.folder.path}{thing.leaf.text}"
    if thing.place != place and thing.place != :both { continue }
    paths.push(if place == :real and is_cover(path) { parent_of(path) } else { path })
  }

  with_parents(paths)
}

// Returns each path from top to bottom, with what's drawn to the left of it.
pub fn model_leads(paths: [Text], folder: Str, guide: Str, look: Look) -> List<(Text, Text)> {
  var leads = List<(Text, Text)>()
  inside = paths.filter(path => parent_of(path) == folder)
  for at, path in inside {
    (branch, bar) = if at == inside.size - 1 { (look.corner, "    ") } else { (look.tee, look.bar) }
    leads.push((path, guide + branch))
    if path.ends_with("/") { leads.append(model_leads(paths, path, guide + bar, look)) }
  }

  leads
}

pub fn name_of(path: Str) -> Text { path[parent_of(path).size..] }

// Each line's comment names the path that it's about.
pub fn model_draw(paths: [Text], look: Look) -> Text {
  leads = model_leads(paths, "", "", look)
  leads.map(((path, lead)) => "{lead}{name_of(path)} # on {path}\n").join("")
}

// Returns each line's path, and the path that its comment names. `name_on` finds the name in what
// follows a line's branch.
pub fn model_read(text: Str, name_on: fn(Str) -> Text) -> List<(Text, Text?)> {
  var open = List<Text>(), lines = List<(Text, Text?)>()
  for line in text.lines() {
    (lead, rest) = unicode.split_prefix_where(line, c => " │├└─|`-".char_list().has(c))
    open.truncate(lead.char_count() / 4 - 1)
    open.push(name_on(rest))
    lines.push((open.join(""), rest.cut_text("# on ").1))
  }

  lines
}

pub fn model_gone(drawn: [Text], real: [Text]) -> List<Text> {
  drawn
    .filter(path => not real.has(if is_cover(path) { parent_of(path) } else { path }))
    .filter(path => not (is_cover(path) and parent_of(path) == ""))
}

pub fn model_unmentioned(drawn: [Text], real: [Text]) -> List<Text> {
  real.filter(path => {
    folder = parent_of(path)
    is_covered = drawn.has("{folder}...") or (path.ends_with(".py") and drawn.has("{folder}*.py"))
    drawn.any(other => parent_of(other) == folder) and not drawn.has(path) and not is_covered
  })
}

// A generated project, with what the model finds in it.
pub data Project { drawn: List<Text>, real: List<Text>, gone: List<Text>, unmentioned: List<Text> }

pub fn Project.of(things: [Thing]) -> Project {
  (drawn, real) = (paths_in(things, :drawn), paths_in(things, :real))
  Project {
    drawn,
    real,
    gone: model_gone(drawn, real),
    unmentioned: model_unmentioned(drawn, real),
  }
}

pub fn Project.kept(self) -> List<Text> { @drawn.filter(path => not @gone.has(path)) }

pub fn all_compared(
  edit tree: Tree,
  document: Str,
  asked: [Text] = [],
  follows: Bool = false,
) -> List<Compared> {
  found = documents.find_drawings(edit tree, document)
  planning.compare_all(edit tree, found, asked, follows)
}

pub fn updated(document: Str, real: [Text], options: Options, gitignore: Str = "") -> Update {
  var tree = tree_of(real, gitignore)
  chosen = all_compared(edit tree, document)
  updating.update(edit tree, document, chosen, options)
}

pub fn reported(result: Update, kind: Str) -> List<Text> {
  paths: List<Text> =
    result.messages.filter_map(message => copy try message.text.strip_prefix(kind))
  paths.sorted()
}

// What's gone with its folder isn't reported as missing.
pub fn expect_differences(result: Update, project: Project) {
  missing = project.gone.filter(path => not project.gone.has(parent_of(path)))
  expect reported(result, "missing: ") == missing.sorted()
  expect reported(result, "unmentioned: ") == project.unmentioned.sorted()
}

// Expects the comments that `model_draw` gave these paths to be shown as dropped, and no others.
pub fn expect_dropped(result: Update, gone: [Text]) {
  expect reported(result, "dropped the comment on ")
    == gone.map(path => "{path}: # on {path}").sorted()
}

pub fn expect_unchanged_if_correct(result: Update, project: Project, document: Str, tidy: Bool) {
  if project.gone.is_empty() and project.unmentioned.is_empty() and not tidy {
    expect result.text == document
  }
}

// Forces the update just where the model says that too little fits, once it has been refused.
pub fn updated_under_title(document: Str, project: Project, tidy: Bool) -> Update {
  Project { drawn, real, unmentioned, .. } = project
  outermost = drawn.filter(path => parent_of(path) == "" and not is_cover(path))
  gone = outermost.count(path => not real.has(path))
  has_match =
    drawn.has("*.py") and real.any(path => parent_of(path) == "" and path.ends_with(".py"))
  right = outermost.size - gone + if has_match { 1 } else { 0 }
  new = unmentioned.count(path => parent_of(path) == "")
  result = updated(document, real, Options { tidy })
  if gone == 0 or right >= gone + new { return result }
  expect result.text == document and not result.is_complete
  expect reported(result, "left alone: ") == [Refusal.other_folder.reason()]
  updated(document, real, Options { tidy, force: true })
}

pub const before = "Some *prose*.  \n\n```\nproject/\n"

pub const after = "```\n\tMore prose."

// Reads the new drawing of a document that has `model_draw`'s between `before` and `after`.
pub fn read_back(result: Update) -> List<(Text, Text?)> {
  drawing = result.text[before.size..result.text.size - after.size]
  model_read(drawing, rest => copy rest.cut_text("# on ").0.trim())
}

pub table Icon | text: Str {
  nothing      | ""
  spaced       | "📂 "
  close        | "📜"
  selected     | "⚙\u{fe0f}  "
  joined       | "👩🏽\u{200d}💻 "
  flag         | "🇯🇵"
  keycap       | "#\u{fe0f}\u{20e3} "
}

// A redrawing may change the width of a gap, but not that of one after a colon.
pub fn squeezed(text: Str) -> Text {
  if text.has(':') or text.contains("：") { text } else { text.words().list().join(" ") }
}

// How a comment of three lines is laid out.
pub type Wrapping = no_comment | marked | unmarked | under_name

pub type Wrappings = List<Wrapping> where it.size > 0

// Returns the drawing, and the lines of each path's comment.
pub fn model_wrap(
  paths: [Text],
  look: Look,
  wrappings: Wrappings,
) -> (Text, List<(Text, List<Text>)>) {
  var text = "", comments = List<(Text, List<Text>)>()
  for at, (path, lead) in model_leads(paths, "", "", look) {
    start = lead + name_of(path)
    lines: List<Text> = ["Number {at} is here,", "and number {at} ends", "at{at}x"]
    guide = lead.replace(look.tee, look.bar).replace(look.corner, "    ")
    wrapping = wrappings[at % wrappings.size]

    // In a plain drawing, what's under a name that could be a folder's looks like its contents.
    if wrapping is :no_comment
        or is_cover(path)
        or (wrapping is :under_name and look is :plain and not path.has('.')) {
      text.add("{start}\n")
      continue
    }

    marker = if wrapping is :marked { "<- " } else { "" }
    indent = if wrapping is :under_name { 2 } else { name_of(path).size + 2 + marker.size }
    under = guide + " ".repeat(indent)
    text.add(if wrapping is :under_name { "{start}\n{under}" } else { "{start}  {marker}" })
    text.add(lines.join("\n{under}") + "\n")
    comments.push((path, lines))
  }

  (text, comments)
}

pub table Ending | text: Str {
  nothing        | ""
  hash           | " # the rest"
  slashes        | "  // the rest"
  dash           | " - the rest"
  colon          | ": the rest"
}

table Goal | path: Str {
  top      | ""
  src      | "src/"
  docs     | "docs/"
  fresh    | "pkg/"
  far      | "src/pkg/sub/"
}

// Moves one of a project's paths to another folder, or gives it another name, or both.
data Shift { which: u8, goal: Goal?, is_renamed: Bool, is_named: Bool }

pub type Shifts = List<Shift> where it.size <= 4

pub fn is_at_or_in(path: Str, outer: Str) -> Bool {
  path == outer or (outer.ends_with("/") and path.starts_with(outer))
}

pub fn model_destination(path: Str, made: [(Text, Text)]) -> Text {
  taking = made.filter(one => is_at_or_in(path, one.0))
  (from, to) = taking.max_by(one => one.0.size) else return path
  to + path[from.size..]
}

// Returns the moves that shifts make in a project, and those of them that the user names.
pub fn model_moves(
  drawn: [Text],
  real: [Text],
  shifts: Shifts,
) -> (List<(Text, Text)>, List<Text>) {
  movable = drawn.filter(path => real.has(path))
  var made = List<(Text, Text)>(), asked = List<Text>()
  for at, shift in shifts {
    from = movable[Int(shift.which) % movable.size]
    goal: Text = shift.goal?.path else parent_of(from)
    prefix = if shift.is_renamed { "new{at}" } else { "" }
    to = "{model_destination(goal, made)}{prefix}{name_of(from)}"
    is_taken = (drawn + real).any(path => path == to or model_destination(path, made) == to)
    is_tangled = is_at_or_in(to, from)
      or made.any(one => one.0 == from or is_at_or_in(one.1, from) or is_at_or_in(to, one.0))

    if is_taken or is_tangled { continue }
    made.push((from, to))
    if shift.is_named { asked.push("{from}={to}") }
  }

  (made, asked)
}

// Returns the lines that would go along to where another has moved.
pub fn model_displaced(drawn: [Text], made: [(Text, Text)]) -> List<Text> {
  drawn.filter(
    path => made.any(((from, to)) => from != path and to == model_destination(path, made))
  )
}

pub fn updated_with_moves(
  document: Str,
  real: [Text],
  asked: [Text],
  follows: Bool,
  gitignore: Str = "",
) -> Update {
  var tree = tree_of(real, gitignore)
  chosen = all_compared(edit tree, document, asked, follows)
  updating.update(edit tree, document, chosen, Options { force: true })
}
