// Tries the whole of a check and an update on generated projects, against a model that works on
// plain paths and has its own simple way of drawing and reading a tree.
import system { FakeDisk }
import unicode
import ./helpers { tree_of }

with Fs, Disk, FileInfo, FileControl = FakeDisk.new()

table Folder | path: Str {
  top        | ""
  src        | "src/"
  deep       | "src/deep/"
  docs       | "docs/"
}

table Leaf | text: Str {
  script   | "a.py"
  other    | "b.py"
  notes    | "My Notes.md"
  license  | "LICENSE"
  wildcard | "*.py"
  dots     | "..."
}

table Look | tee: Str | corner: Str | bar: Str {
  unicode  | "├── "   | "└── "      | "│   "
  ascii    | "|-- "   | "`-- "      | "|   "
  plain    | "    "   | "    "      | "    "
}

type Place = drawn | real | both

data Thing { folder: Folder, leaf: Leaf, place: Place }

fn parent_of(path: Str) -> Text {
  (folder, name) = path.trim_suffix("/").cut_last('/')
  if name is none { "" } else { "{folder}/" }
}

fn is_cover(path: Str) -> Bool { path.ends_with("*.py") or path.ends_with("...") }

// Adds the folders above these paths, which end in a slash.
fn with_parents(paths: [Text]) -> List<Text> {
  var all = List<Text>()
  for start in paths {
    var path = copy start
    while not path.is_empty() {
      all.push_unique(path)
      path = parent_of(path)
    }
  }

  all
}

// Returns the paths that are drawn or real, and the folders above them.
fn paths_in(things: [Thing], place: Place) -> List<Text> {
  var paths: List<Text> = ["README.md"]
  for thing in things {
    path = "{thing.folder.path}{thing.leaf.text}"
    if thing.place != place and thing.place != :both { continue }
    paths.push(if place == :real and is_cover(path) { parent_of(path) } else { path })
  }

  with_parents(paths)
}

// Returns each path from top to bottom, with what's drawn to the left of it.
fn model_leads(paths: [Text], folder: Str, guide: Str, look: Look) -> List<(Text, Text)> {
  var leads = List<(Text, Text)>()
  inside = paths.filter(path => parent_of(path) == folder)
  for at, path in inside {
    (branch, bar) = if at == inside.size - 1 { (look.corner, "    ") } else { (look.tee, look.bar) }
    leads.push((path, guide + branch))
    if path.ends_with("/") { leads.append(model_leads(paths, path, guide + bar, look)) }
  }

  leads
}

fn name_of(path: Str) -> Text { path[parent_of(path).size..] }

// Each line's comment names the path that it's about.
fn model_draw(paths: [Text], look: Look) -> Text {
  leads = model_leads(paths, "", "", look)
  leads.map(((path, lead)) => "{lead}{name_of(path)} # on {path}\n").join("")
}

// Returns each line's path, and the path that its comment names. `name_on` finds the name in what
// follows a line's branch.
fn model_read(text: Str, name_on: fn(Str) -> Text) -> List<(Text, Text?)> {
  var open = List<Text>(), lines = List<(Text, Text?)>()
  for line in text.lines() {
    (lead, rest) = unicode.split_prefix_where(line, c => " │├└─|`-".char_list().has(c))
    open.truncate(lead.char_count() / 4 - 1)
    open.push(name_on(rest))
    lines.push((open.join(""), rest.cut_text("# on ").1))
  }

  lines
}

fn model_gone(drawn: [Text], real: [Text]) -> List<Text> {
  drawn
    .filter(path => not real.has(if is_cover(path) { parent_of(path) } else { path }))
    .filter(path => not (is_cover(path) and parent_of(path) == ""))
}

fn model_unmentioned(drawn: [Text], real: [Text]) -> List<Text> {
  real.filter(path => {
    folder = parent_of(path)
    is_covered = drawn.has("{folder}...") or (path.ends_with(".py") and drawn.has("{folder}*.py"))
    drawn.any(other => parent_of(other) == folder) and not drawn.has(path) and not is_covered
  })
}

// A generated project, with what the model finds in it.
data Project { drawn: List<Text>, real: List<Text>, gone: List<Text>, unmentioned: List<Text> }

fn Project.of(things: [Thing]) -> Project {
  (drawn, real) = (paths_in(things, :drawn), paths_in(things, :real))
  Project {
    drawn,
    real,
    gone: model_gone(drawn, real),
    unmentioned: model_unmentioned(drawn, real),
  }
}

fn Project.kept(self) -> List<Text> { @drawn.filter(path => not @gone.has(path)) }

fn all_compared(
  edit tree: Tree,
  document: Str,
  asked: [Text] = [],
  follows: Bool = false,
) -> List<Compared> {
  found = documents.find_drawings(edit tree, document)
  planning.compare_all(edit tree, found, asked, follows)
}

fn updated(document: Str, real: [Text], options: Options, gitignore: Str = "") -> Update {
  var tree = tree_of(real, gitignore)
  chosen = all_compared(edit tree, document)
  update(edit tree, document, chosen, options)
}

fn reported(result: Update, kind: Str) -> List<Text> {
  paths: List<Text> =
    result.messages.filter_map(message => copy try message.text.strip_prefix(kind))
  paths.sorted()
}

// What's gone with its folder isn't reported as missing.
fn expect_differences(result: Update, project: Project) {
  missing = project.gone.filter(path => not project.gone.has(parent_of(path)))
  expect reported(result, "missing: ") == missing.sorted()
  expect reported(result, "unmentioned: ") == project.unmentioned.sorted()
}

// Expects the comments that `model_draw` gave these paths to be shown as dropped, and no others.
fn expect_dropped(result: Update, gone: [Text]) {
  expect reported(result, "dropped the comment on ")
    == gone.map(path => "{path}: # on {path}").sorted()
}

fn expect_unchanged_if_correct(result: Update, project: Project, document: Str, tidy: Bool) {
  if project.gone.is_empty() and project.unmentioned.is_empty() and not tidy {
    expect result.text == document
  }
}

// Forces the update just where the model says that too little fits, once it has been refused.
fn updated_under_title(document: Str, project: Project, tidy: Bool) -> Update {
  Project { drawn, real, unmentioned, .. } = project
  outermost = drawn.filter(path => parent_of(path) == "" and not is_cover(path))
  gone = outermost.count(path => not real.has(path))
  has_match =
    drawn.has("*.py") and real.any(path => parent_of(path) == "" and path.ends_with(".py"))
  right = outermost.size - gone + if has_match { 1 } else { 0 }
  new = unmentioned.count(path => parent_of(path) == "")
  result = updated(document, real, Options { tidy })
  if gone == 0 or right >= gone + new { return result }
  expect result.text == document and not result.is_complete
  expect reported(result, "left alone: ") == [Refusal.other_folder.reason()]
  updated(document, real, Options { tidy, force: true })
}

const before = "Some *prose*.  \n\n```\nproject/\n"
const after = "```\n\tMore prose."

// Reads the new drawing of a document that has `model_draw`'s between `before` and `after`.
fn read_back(result: Update) -> List<(Text, Text?)> {
  drawing = result.text[before.size..result.text.size - after.size]
  model_read(drawing, rest => copy rest.cut_text("# on ").0.trim())
}

test "a check and an update agree with the model" (things: List<Thing>, look: Look, tidy: Bool) {
  project = Project.of(things)
  document = before + model_draw(project.drawn, look) + after
  result = updated_under_title(document, project, tidy)
  expect result.is_complete
  expect_differences(result, project)
  expect_dropped(result, project.gone)
  expect_unchanged_if_correct(result, project, document, tidy)

  expect result.text.starts_with(before) and result.text.ends_with(after)
  lines = read_back(result)
  kept = project.kept()
  expect lines.map(line => line.0).sorted() == (kept + project.unmentioned).sorted()
  for (path, about) in lines {
    expect about == if kept.has(path) { path } else { none }
  }

  again = updated(result.text, project.real, Options { tidy })
  expect again.text == result.text
  expect reported(again, "missing: ").is_empty() and reported(again, "unmentioned: ").is_empty()
}

// What may come between a name and its comment.
table Divider | text: Str {
  marker      | " # "
  dash        | " - "
  wide        | "   "
  colon       | ": "
  wide_colon  | ":   "
  full_width  | "："
  close       | " "
}

table Icon | text: Str {
  nothing  | ""
  spaced   | "📂 "
  close    | "📜"
  selected | "⚙\u{fe0f}  "
  joined   | "👩🏽\u{200d}💻 "
  flag     | "🇯🇵"
  keycap   | "#\u{fe0f}\u{20e3} "
}

data Manner { icon: Icon, divider: Divider, has_slash: Bool }

type Manners = List<Manner> where it.size > 0

// `text` is all of the line but its `lead`.
data Written { path: Text, lead: Text, text: Text, comment: Text }

fn model_write(paths: [Text], look: Look, manners: Manners) -> List<Written> {
  var lines = List<Written>()
  for at, (path, lead) in model_leads(paths, "", "", look) {
    manner = manners[at % manners.size]
    name = if manner.has_slash { name_of(path) } else { name_of(path).trim_suffix("/") }
    comment = "is number {at} here"
    text = "{manner.icon.text}{name}{manner.divider.text}{comment}"
    lines.push(Written { path, lead, text, comment })
  }

  lines
}

// A redrawing may change the width of a gap, but not that of one after a colon.
fn squeezed(text: Str) -> Text {
  if text.has(':') or text.contains("：") { text } else { text.words().list().join(" ") }
}

fn without_slashes(paths: [Text]) -> List<Text> {
  trimmed: List<Text> = paths.map(path => copy path.trim_suffix("/"))
  trimmed.sorted()
}

test "a drawing means the same however its lines are written" (
  things: List<Thing>,
  look: Look,
  manners: Manners,
  tidy: Bool,
) {
  project = Project.of(things)
  written = model_write(project.drawn, look, manners)
  top = "```tree\nproject/\n"
  document = top + written.map(line => "{line.lead}{line.text}\n").join("") + after
  result = updated_under_title(document, project, tidy)
  expect result.is_complete
  expect reported(result, "unmentioned: ") == project.unmentioned.sorted()
  expect_unchanged_if_correct(result, project, document, tidy)

  // A line stays, with its comment, unless its path is gone, and then the comment is shown.
  for at, line in written {
    said = result.messages.filter(message => message.line == at + 3).map(message => message.text)
    is_gone = project.gone.has(line.path)
    expect said.any(text => text.starts_with("missing: "))
      == (is_gone and not project.gone.has(parent_of(line.path)))
    expect said.any(text => text.contains(line.comment)) == is_gone
    expect result.text.contains(line.comment) == not is_gone
  }

  // Each line of the redrawing is either as it was written or a bare name.
  lines = model_read(result.text[top.size..result.text.size - after.size], rest => {
    was = written.first_where(line => squeezed(line.text) == squeezed(rest)) else return copy rest
    name_of(was.path)
  })

  kept = project.kept()
  expect without_slashes(lines.map(line => line.0)) == without_slashes(kept + project.unmentioned)
  expect updated(result.text, project.real, Options { tidy }).text == result.text
}

test "a correct drawing with no root is read from its first line to its last" (
  things: List<Thing>,
  manners: Manners,
) {
  real = paths_in(things, :real) + ["Makefile", "setup.py"]
  written = model_write(real.sorted(), :plain, manners)
  document = "```tree\n" + written.map(line => "{line.lead}{line.text}\n").join("") + after
  expect updated(document, real, Options {}).text == document
  expect reported(updated(document, real + ["new"], Options {}), "unmentioned: ") == ["new"]
}

table Lead | text: Str {
  flush    | ""
  two      | "  "
  tab      | "\t"
  bar      | "│   "
  tee      | "├── "
  corner   | "└─"
  ascii    | "|-- "
  nested   | "│   └── "
  far      | "                    "
}

table Words | text: Str {
  nothing   | ""
  folder    | "src/"
  bare      | "src"
  file      | "a.py"
  gone      | "gone.py"
  path      | "src/a.py"
  star      | "*"
  stars     | "**/*.md"
  dots      | "..."
  dot       | "."
  prose     | "some words"
  caption   | "Layout:"
  fence     | "```"
  icon      | "📂 src"
  colon     | "src/:"
  close     | "src the code"
}

// Each "remark" is given the number of its line.
table Aside | text: Str {
  nothing   | ""
  marked    | " # remark"
  spaced    | "   remark"
  close     | " remark"
  slashes   | " // remark"
  colon     | ": # remark"
  unmarked  | ": remark"
  wide      | "：remark"
  glued     | "#remark"
  brackets  | "（remark）"
  windows   | "\r"
}

const jumbled_real: List<Text> = ["a.py", "b.md", "src/a.py", "src/c.md"]

fn jumbled(lines: [(Lead, Words, Aside)]) -> Text {
  var text = ""
  for at, (lead, words, aside) in lines {
    text.add("{lead.text}{words.text}{aside.text.replace("remark", "remark{at}x")}\n")
  }

  text
}

fn expect_no_remark_lost(lines: [(Lead, Words, Aside)], document: Str, result: Update) {
  shown = result.messages.filter(message => message.text.starts_with("dropped the comment"))
  expect result.text.count("# remark") + shown.sum(message => message.text.count("# remark"))
    == document.count("# remark")

  for at, (_, words, aside) in lines {
    if words is :nothing and aside is :spaced | :close { continue }  // One word alone is a name.
    remark = "remark{at}x"
    is_shown = result.messages.any(message => message.text.contains(remark))
    kept_count = result.text.count(remark)
    expect kept_count == document.count(remark) or (kept_count == 0 and is_shown)
  }
}

// This test lets a redrawing be refused as reading wrongly. With no order in its margins, what's
// left of a drawing may really read as another tree, or as none.
test "however a document is jumbled, no remark vanishes unreported" (
  lines: List<(Lead, Words, Aside)>,
  options: Options,
) {
  document = jumbled(lines)
  var tree = tree_of(jumbled_real)
  chosen = all_compared(edit tree, document)
  result = update(edit tree, document, chosen, options) catch ReadsWrongly(wrong) {
    expect chosen.first_where(one => one.found.first_line == wrong.line) is some(blamed)
      and (options.tidy or not blamed.comparison.is_correct())
    return
  }

  expect_no_remark_lost(lines, document, result)

  // A drawing is whole lines, and never holds a fence.
  for found in chosen.map(one => one.found) {
    expect document[..found.start].count("\n") == found.first_line - 1
    expect found.start == 0 or document[found.start - 1] == '\n'
    expect document[found.end] is '\r' | '\n'
    expect document[found.start..found.end].lines().all(line => line != "```")
  }
}

type BranchLead = Lead where it is :tee | :corner | :ascii | :nested

test "with a branch on each line, a jumbled drawing is always redrawn" (
  branched: List<(BranchLead, Words, Aside)>,
  tidy: Bool,
) {
  lines: List<(Lead, Words, Aside)> = branched.map(line => (line.0, line.1, line.2))
  document = "```tree\n.\n{jumbled(lines)}└── b.md\n{after}"
  result = updated(document, jumbled_real, Options { tidy, force: true })
  expect result.is_complete
  expect result.text.starts_with("```tree\n.\n") and result.text.ends_with(after)
  expect_no_remark_lost(lines, document, result)

  again = updated(result.text, jumbled_real, Options {})
  expect again.is_complete and again.text == result.text
}

test "a comment stays in line after a name that looks as if it had one" {
  document = "├── a - b.mp3    # a song\n│                # to sing\n└── c\n"
  expect updated(document, ["a - b.mp3", "c"], Options { tidy: true }).text == document
}

test "a comment that's one space from a bare name may go on below" {
  document = "├── Makefile builds it\n│            and tests it\n└── a\n"
  expect updated(document, ["Makefile", "a"], Options {}).text == document
  expect updated(document, ["Makefile", "a"], Options { tidy: true }).text
    == "├── Makefile  builds it\n│             and tests it\n└── a\n"
}

// Other things that a README holds. Most of them mention real names, or begin with one.
table Neighbor   | text: Str {
  rule           | "src: docs\n\t./a.py"
  spaced_rule    | "src: docs\n    ./a.py --all\n    ./b.py"
  bare_rule      | "docs:\n\ta.py\n\tb.py"
  rule_with_tool | "src: docs\n\tpython a.py"
  file_rule      | "a.py: b.py\n\t./b.py"
  command        | "./a.py"
  prompt         | "$ ls src/"
  settings       | "name: demo\nentry = a.py"
  caption        | "Layout:"
  wide_caption   | "目录结构："
  sentence       | "The code is all in src."
  wide_sentence  | "代码都在这里。"
  pointer        | "See README.md"
  deep_pointer   | "It starts in src/a.py"
  cheer          | "Enjoy!"
  count          | "3 directories, 5 files"
}

// What comes between a drawing and the text before it, and the text after it.
table Setting | opening: Str | above: Str     | below: Str   | closing: Str {
  own_fences  | "```\n"      | "\n```\n```\n" | "```\n```\n" | "\n```\n"
  prose       | ""           | "\n```\n"      | "```\n"      | "\n"
  same_fence  | "```\n"      | "\n\n"         | "\n"         | "\n```\n"
  touching    | "```\n"      | "\n"           | ""           | "\n```\n"
  paragraphs  | "\u{feff}"   | "\n\n"         | "\n"         | ""
  no_gaps     | ""           | "\n"           | ""           | "\n"
}

test "whatever stands beside a drawing, just the drawing changes" {
  neighbor = each(Neighbor.all).text
  setting = each(Setting.all)
  look = each(Look.all)
  ending = each("\n", "\r\n")
  real: List<Text> = ["LICENSE", "README.md", "a.py", "docs/", "src/a.py"]
  was = model_draw(["LICENSE", "README.md", "gone.py", "src/", "src/a.py"], look)
  alone = updated("```\nproject/\n{was}```\n", real, Options {}).text
  now = alone.trim_prefix("```\n").trim_suffix("```\n")
  expect now.contains("docs/") and not now.contains("gone.py")

  above = setting.opening + neighbor + setting.above
  below = setting.below + neighbor + setting.closing
  result = updated("{above}project/\n{was}{below}".replace("\n", ending), real, Options {})
  expect result.is_complete
  expect result.text == "{above}{now}{below}".replace("\n", ending)
}

test "a heading right above a drawing isn't part of it" {
  heading = each("# Layout\n", "Layout\n------\n", "Layout\n======\n")
  expect updated("{heading}src/\n├── a\n└── b\n", ["src/a"], Options {}).text
    == "{heading}src/\n└── a\n"
}

test "each kind of wildcard and mark is kept through an update, whether or not it matches" {
  cover = each("*.py", "?.py", `*.{py,md}`, "<name>.py", "*.rs", "**/*.py", ".../*.py", "...", "…")
  comment = each("", "  # the rest", ": the rest", "：the rest")
  document = ".\n├── gone\n├── src/\n│   ├── old\n│   └── {cover}{comment}\n└── z\n"
  result = updated(document, ["src/a.py", "z"], Options {})
  added = if cover == "*.rs" {
    "│   ├── {cover}{comment}\n│   └── a.py"
  } else {
    "│   └── {cover}{comment}"
  }

  expect result.text == ".\n├── src/\n{added}\n└── z\n"
}

test "the check before saving refuses each kind of wrong redrawing" {
  was = ".\n├── a  # one\n├── b\n└── gone"
  var tree = tree_of(["a", "b"])
  chosen = all_compared(edit tree, was)
  right = ".\n├── a  # one\n└── b"
  confirm(edit tree, right, [Redrawn { start: 0, end: right.size, position: 0 }], chosen)

  wrong = each(
    ".\n├── a\n└── b  # one",
    ".\n├── a\n└── b",
    ".\n├── a  # two\n└── b",
    ".\n└── a  # one",
    was,
    "{right}\n\nMore.",
    "Nothing.",
  )

  redrawn = Redrawn { start: 0, end: wrong.size, position: 0 }
  expect confirm(edit tree, wrong, [redrawn], chosen) fails ReadsWrongly { line: 1 }
}

// The blocks that documents are made of. Some read just like a path.
table Passage   | text: Str {
  prose         | "The code is small.\nRead it first."
  word          | "MIT"
  path          | "src/a.py"
  heading       | "## Usage"
  dashed        | "Usage\n-----"
  tildes        | "Usage\n~~~~~"
  short_tildes  | "How to use it\n~~~~"
  close_tildes  | "Usage\n~~~~~\nJust run it."
  overlined     | "~~~~~\nUsage\n~~~~~"
  code          | "```sh\nmake\n```"
  tilde_code    | "Run this:\n~~~\nmake\n~~~"
  long_tildes   | "Try\n~~~~~~~~\nmake\n~~~~~~~~"
  bullet_code   | "- ```\n  make\n  ```"
  numbered_code | "1. ```sh\n   make\n   ```"
  dotted_code   | "....\nmake\n...."
  lone_dots     | "...."
  nested_code   | "````md\n```\nmake\n```\n````"
}

table Frame | opening: Str                   | margin: Str | closing: Str {
  paragraph | ""                             | ""          | ""
  literal   | "::\n\n"                       | "    "      | ""
  fence     | "```\n"                        | ""          | "```\n"
  text      | "```text\n"                    | ""          | "```\n"
  tildes    | "~~~\n"                        | ""          | "~~~\n"
  bullet    | "- ```\n"                      | "  "        | "  ```\n"
  dots      | "....\n"                       | ""          | "....\n"
  titled    | ".Layout\n[literal]\n....\n"   | ""          | "....\nMIT\n"
  second    | "....\nls\n....\n.Out\n....\n" | ""          | "....\n"
  nested    | "````\nMIT\n```\n"             | ""          | "```\nMIT\n````\n"
}

fn Frame.around(self, drawing: Str) -> Text {
  @opening + drawing.lines().map(line => "{@margin}{line}\n").join("") + @closing
}

test "whatever blocks a document has, just its drawing changes" (
  above: List<Passage>,
  frame: Frame,
  below: List<Passage>,
) {
  start = above.map(passage => "{passage.text}\n\n").join("")
  end = below.map(passage => "\n{passage.text}\n").join("")
  was = frame.around("app/\n├── gone.py\n└── src/")
  now = frame.around("app/\n└── src/")
  expect updated(start + was + end, ["src/a.py"], Options {}).text == start + now + end
}

table Saying | text: Str {
  blank      | ""
  word       | "Output"
  words      | "Other things"
  sentence   | "That is all there is."
  pointer    | "as is said in src/a.py"
  count      | "2 directories, 3 files"
}

type Sayings = List<Saying> where it.size <= 4

test "no text that shares a fence with a drawing is changed" (
  above: Sayings,
  below: Sayings,
  root: Folder,
  look: Look,
) {
  title = if root is :top { "project/" } else { root.path }
  start = "```\n" + above.map(saying => "{saying.text}\n").join("")
  end = below.map(saying => "{saying.text}\n").join("") + "```\n"
  was = "{start}{title}\n{look.tee}a.py\n{look.corner}gone.py\n{end}"
  now = "{start}{title}\n{look.corner}a.py\n{end}"
  result = updated(was, ["{root.path}a.py", "{root.path}.keep"], Options {})

  // These two could be files that are gone.
  is_unclear = (above + below).any(saying => saying is :word | :pointer)

  // With enough sentences up to such a line, a plain drawing isn't found, as README.md says.
  is_refused = not result.is_complete or (look is :plain and result.drawings.is_empty())
  expect result.text == now or (is_unclear and result.text == was and is_refused)
}

type Few = Int where 0 <= it <= 5

fn numbered(stem: Str, count: Int) -> List<Text> { List.filled_by(count, at => "{stem}{at}.py") }

// A flat list has nothing but its names to show that it's a drawing.
test "a flat list changes only if it's marked or forced" (right: Few, gone: Few, new: Few) {
  options = Options { tidy: each(false, true), force: each(false, true) }
  language = each("", "text", "tree")
  gap = each("  ", " ")
  listed = numbered("a", right + 1) + numbered("b", gone) + ["*.log{gap}# logs"]
  document = "```{language}\n{listed.join("\n")}\n```\n"
  result = updated(document, numbered("a", right + 1) + numbered("c", new), options)
  needs_work = gone > 0 or new > 0 or (options.tidy and gap == " ")
  is_refused = needs_work and language != "tree" and not options.force
  expect (result.text != document) == (needs_work and not is_refused)
  expect result.is_complete == not is_refused
  expect reported(result, "left alone: it's a flat list").size == if is_refused { 1 } else { 0 }
}

test "a tree under an unknown name loses lines just if it's mostly right, alone or not" (
  right: Few,
  gone: Few,
  new: Few,
) {
  lines = (numbered("a", right) + numbered("b", gone) + ["*.log"]).map(name => "├── {name}\n")
  other = each("", ".\n└── ...\n\n")
  title = each("out/", "app/out/", "<project>/", "top/")  // The last is the real folder's name.
  document = "{other}{title}\n{lines.join("")}"
  real = numbered("a", right) + numbered("c", new)
  result = updated(document, real, Options {})
  expect result.is_complete == ((gone == 0 and right > 0) or right >= gone + new)
  expect result.is_complete or result.text == document
  expect updated(document, real, Options { force: true }).is_complete
}

test "a lone tree with no title needs just one name that fits" (right: Few, gone: Few, new: Few) {
  lines = (numbered("a", right) + numbered("b", gone) + ["*.log"]).map(name => "├── {name}\n")
  document = each(".\n", "./\n", "") + lines.join("")
  result = updated(document, numbered("a", right) + numbered("c", new), Options {})
  expect result.is_complete == (gone == 0 or right > 0)
}

// How a comment of three lines is laid out.
type Wrapping = no_comment | marked | unmarked | under_name

type Wrappings = List<Wrapping> where it.size > 0

// Returns the drawing, and the lines of each path's comment.
fn model_wrap(paths: [Text], look: Look, wrappings: Wrappings) -> (Text, List<(Text, List<Text>)>) {
  var text = "", comments = List<(Text, List<Text>)>()
  for at, (path, lead) in model_leads(paths, "", "", look) {
    start = lead + name_of(path)
    lines: List<Text> = ["Number {at} is here,", "and number {at} ends", "at{at}x"]
    guide = lead.replace(look.tee, look.bar).replace(look.corner, "    ")
    wrapping = wrappings[at % wrappings.size]

    // In a plain drawing, what's under a name that could be a folder's looks like its contents.
    if wrapping is :no_comment
        or is_cover(path)
        or (wrapping is :under_name and look is :plain and not path.has('.')) {
      text.add("{start}\n")
      continue
    }

    marker = if wrapping is :marked { "<- " } else { "" }
    indent = if wrapping is :under_name { 2 } else { name_of(path).size + 2 + marker.size }
    under = guide + " ".repeat(indent)
    text.add(if wrapping is :under_name { "{start}\n{under}" } else { "{start}  {marker}" })
    text.add(lines.join("\n{under}") + "\n")
    comments.push((path, lines))
  }

  (text, comments)
}

test "a comment of several lines stays with its path, however it's laid out" (
  things: List<Thing>,
  look: Look,
  wrappings: Wrappings,
  tidy: Bool,
) {
  project = Project.of(things)
  (drawing, comments) = model_wrap(project.drawn, look, wrappings)
  document = "```tree\nproject/\n{drawing}{after}"
  result = updated_under_title(document, project, tidy)
  expect result.is_complete
  expect_differences(result, project)
  expect_unchanged_if_correct(result, project, document, tidy)

  new_lines = result.text.lines()
  for (path, lines) in comments {
    if project.gone.has(path) {
      shown = reported(result, "dropped the comment on {path}: ")
      expect shown.map(line => copy line.trim_prefix("<- ")).sorted() == lines.sorted()
      continue
    }

    at = new_lines.find_where(line => line.ends_with(lines[0])) else panic("the comment is gone")
    expect new_lines[at].contains(name_of(path)) or new_lines[at - 1].ends_with(name_of(path))
    expect new_lines[at + 1].ends_with(lines[1]) and new_lines[at + 2].ends_with(lines[2])
  }
}

test "dots are a mark whatever words and brackets they have" {
  dots = each("...", "…", "⋯", "···")
  words = each("more", "5 more files")
  gap = each("", " ")
  phrase = each(dots, dots + gap + words, words + gap + dots)
  (open, close) = each(("", ""), ("(", ")"), ("[", "]"))
  mark = open + phrase + close
  if mark == "[{dots}more]" { return }  // Next.js names folders so.
  comment = each("", "  # the rest")
  document = ".\n├── a\n├── gone\n└── {mark}{comment}\n"
  expect updated(document, ["a", "b"], Options {}).text == ".\n├── a\n└── {mark}{comment}\n"
}

test "dots after a name with no extension aren't a mark, if it exists or is one word" {
  name = each("src", "My Docs", "gone/", "gone")
  result = updated(".\n├── a\n└── {name} ...\n", ["a", "b", "src/", "My Docs/"], Options {})
  expect reported(result, "unmentioned: ").has("b")
}

// Ways to write src/a.py that aren't understood, under a line for src/b.py.
table Disguise | text: Str {
  backticks    | "    `a.py`"
  link         | "    [a.py](src/a.py)"
  first_of_two | "    a.py, c.py"
  last_of_two  | "    c.py, a.py"
  whole_path   | "    src/a.py"
  from_dot     | "    ./src/a.py"
  too_far_in   | "     a.py"
}

test "however a name is disguised, its comment isn't dropped while it exists" {
  comment = each("  # start", " <- start", ": start")
  document = "```tree\n.\n  src/\n    b.py\n{each(Disguise.all).text}{comment}\n```\n"
  result = updated(document, ["src/a.py", "src/b.py"], Options {})
  expect result.text == document and not result.is_complete

  result_if_gone = updated(document, ["src/b.py"], Options {})
  expect result_if_gone.text == "```tree\n.\n  src/\n    b.py\n```\n"
}

table Series | first: Str    | last: Str {
  frames     | "1.png"       | " 9.png"
  commas     | "1.png"       | ", 9.png"
  endless    | "a.py"        | ""
  archives   | "a.tar.gz"    | " z.tar.gz"
  tracks     | "Track 1.mp3" | " Track 9.mp3"
}

table Dots | text: Str {
  three    | "..."
  four     | "...."
  joined   | "…"
  raised   | "⋯"
  middle   | "···"
}

table Ending | text: Str {
  nothing    | ""
  hash       | " # the rest"
  slashes    | "  // the rest"
  dash       | " - the rest"
  colon      | ": the rest"
}

data Omission { series: Series, has_comma: Bool, dots: Dots }

fn Omission.text(self) -> Text {
  "{@series.first}{if @has_comma { "," } else { "" }} {@dots.text}{@series.last}"
}

test "a range covers just its folder and is kept, whether or not its names exist" (
  omission: Omission,
  ending: Ending,
  look: Look,
  exists: Bool,
) {
  line = look.bar + look.corner + omission.text()
  document = "{before}{look.tee}src/\n{line}{ending.text}\n{look.corner}z\n{after}"
  name = if exists { omission.series.first } else { "else" }
  result = updated(document, ["src/{name}", "src/other", "new", "z"], Options {})
  expect result.messages.map(message => message.text) == ["unmentioned: new"]
  expect result.text.contains(line) and result.text.contains("{ending.text}\n{look.tee}new\n")
}

test "a range may be the first or the last line of a plain drawing" (omission: Omission) {
  mark = omission.text()
  drawing = each("{mark}\nsrc/\n  b\nz", "src/\n  b\nz\n{mark}", "src\n  {mark}")
  document = "```\n{drawing}\n```\n"
  result = updated(document, ["src/b", "other", "z"], Options {})
  expect result.drawings == [drawing] and result.messages.is_empty()
}

test "a real name wins over a range" (omission: Omission, ending: Ending) {
  document = ".\n├── {omission.text()}{ending.text}\n└── z\n"
  result = updated(document, [omission.text(), "new", "z"], Options {})
  expect result.messages.map(message => message.text) == ["unmentioned: new"]
}

test "what only resembles a range is a name with a comment" {
  line = each(
    "a.py ... builds it",
    "a.py ... builds z.py",
    "a.py ... z.md",
    "a.py ... y.py z.py",
    "a.py ...  the rest",
    "a.py  ...",
    "a.py: ...",
    "a.py .. z.py",
    "\"a.py\" ...",
    ".github ...",
    "src holds a.py, ...",
  )

  document = ".\n├── {line}\n└── z\n"
  result = updated(document, ["a.py", ".github/", "src/", "new", "z"], Options {})
  expect reported(result, "unmentioned: ").has("new") and reported(result, "missing: ").is_empty()
}

test "a phrase that begins with dots isn't a range" {
  mark = each("... and a.py ...", "... and a.py, …")
  expect updated(".\n├── z\n└── {mark}\n", ["b", "z"], Options {}).text.contains(mark)
}

test "a range of paths covers the folder that they're in" {
  document = ".\n├── img/1.png ... img/9.png\n└── img/\n    └── a\n"
  result = updated(document, ["img/2.png", "img/a", "new"], Options {})
  expect result.messages.map(message => message.text) == ["unmentioned: new"]
  expect result.text.contains("├── img/1.png ... img/9.png\n")
}

test "words under a range's dots stay a comment" {
  document = ".\n├── gone\n├── a.py ...\n│        and so on\n└── z\n"
  expect updated(document, ["b.py", "z"], Options {}).text
    == ".\n├── a.py ...\n│             and so on\n└── z\n"
}

test "a line of wildcards is kept, and gets the note just if none matches" {
  look = each(Look.all)
  line = each("*.py, *.md", "*.md, *.py", "a*, b*", "*.py, */", `*.{rs, py}, docs/*.md`)
  name = each("a.py", ".keep")
  kept = "{look.corner}src/\n    {look.corner}{line}{each("", "  # the rest")}\n"
  result = updated("{before}{look.tee}gone\n{kept}{after}", ["src/{name}"], Options {})
  expect result.text == before + kept + after
  expect reported(result, "note: ").join("")
    == if name == ".keep" { "src/{line} matches nothing" } else { "" }
}

test "a line of wildcards may be the first or the last of a plain drawing" {
  line = each("*.py, *.md", "a*, b*", "*.py, src/*.md")
  drawing = each("{line}\nsrc/\n  b.md", "src/\n  b.md\n{line}", "src\n  *.py, *.md")
  result = updated("```\n{drawing}\n```\n", ["a.py", "src/b.md"], Options {})
  expect result.drawings == [drawing] and result.messages.is_empty()
}

table Tag | text: Str {
  plain   | "<br>"
  closed  | "<br/>"
  spaced  | "<br />"
  apart   | "  <br>"
}

type Tags = List<Tag?> where it.size > 0

test "line breaks change nothing about an update but how its lines end" (
  things: List<Thing>,
  look: Look,
  wrappings: Wrappings,
  tags: Tags,
) {
  real = paths_in(things, :real)
  lines = "project/\n{model_wrap(paths_in(things, :drawn), look, wrappings).0}".lines()
  endings = List<Text>.filled_by(lines.size, at => tags[at % tags.size]?.text else "")
  broken = List.filled_by(lines.size, at => lines[at] + endings[at])
  options = Options { tidy: true, force: true }
  plain = updated("```tree\n{lines.join("\n")}\n{after}", real, options)
  result = updated("```tree\n{broken.join("\n")}\n{after}", real, options)
  expect result.messages == plain.messages

  used = endings.filter(ending => not ending.is_empty())
  expected = plain.drawings[0].lines()
  redrawn = result.drawings[0].lines()
  expect redrawn.map(line => line.cut_text("<br").0.trim_end()) == expected
  if used.size * 2 > lines.size {
    expect result.drawings[0] == expected.map(line => line + used[0]).join("\n")
  }
}

test "where few lines have a break, each keeps its own" {
  lines: List<Text> = [
    "project/", "├── a  # one", "│      # two", "│", "│   # three", "├── c:", "├── gone", "└── z",
  ]

  var broken = copy lines
  broken[each(0..lines.size)].add(each(Tag.all).text)
  ending = each("\n", "\r\n")
  result = updated(broken.join(ending), ["a", "c", "d", "z"], Options {})
  broken[6] = "├── d"
  expect result.text == broken.join(ending)
  expect result.messages.map(message => message.text) == ["missing: gone", "unmentioned: d"]
}

test "a drawing between four dots is updated as one between backticks is" (
  things: List<Thing>,
  look: Look,
  options: Options,
) {
  real = paths_in(things, :real)
  drawing = each("project/\n", ".\n") + model_draw(paths_in(things, :drawn), look)
  expected = updated("Layout\n```\n{drawing}```\nMIT\n", real, options)
  result = updated("Layout\n....\n{drawing}....\nMIT\n", real, options)
  expect result == Update { ..expected, text: expected.text.replace("```", "....") }
}

test "four dots that don't fence a drawing are still a mark" {
  document = each(
    ".\n├── a\n....\n",
    "....\n├── a\n└── b\n",
    ".\n....\n├── a\n├── b\n....\n",
    ".\n├── a\n....\n├── b\n....\n",
    "....\n├── a\n....\n└── b\n",
    "....\n.\n├── a\n....\n└── b\n....\n",
    "```\n....\n├── a\n├── b\n....\n```\n",
    " ....\n ├── a\n ├── b\n ....\n",
    ".....\n├── a\n├── b\n.....\n",
    "....\n├── a\n└── b\n\nThat is all.\n\nMIT\n\n.\n├── a\n....\n",
  )

  result = updated(document, ["a", "b", "c"], Options {})
  expect not result.drawings.is_empty() and result.is_complete and result.text == document
}

table Goal | path: Str {
  top      | ""
  src      | "src/"
  docs     | "docs/"
  fresh    | "pkg/"
  far      | "src/pkg/sub/"
}

// Moves one of a project's paths to another folder, or gives it another name, or both.
data Shift { which: u8, goal: Goal?, is_renamed: Bool, is_named: Bool }

type Shifts = List<Shift> where it.size <= 4

fn is_at_or_in(path: Str, outer: Str) -> Bool {
  path == outer or (outer.ends_with("/") and path.starts_with(outer))
}

fn model_destination(path: Str, made: [(Text, Text)]) -> Text {
  taking = made.filter(one => is_at_or_in(path, one.0))
  (from, to) = taking.max_by(one => one.0.size) else return path
  to + path[from.size..]
}

// Returns the moves that shifts make in a project, and those of them that the user names.
fn model_moves(drawn: [Text], real: [Text], shifts: Shifts) -> (List<(Text, Text)>, List<Text>) {
  movable = drawn.filter(path => real.has(path))
  var made = List<(Text, Text)>(), asked = List<Text>()
  for at, shift in shifts {
    from = movable[Int(shift.which) % movable.size]
    goal: Text = shift.goal?.path else parent_of(from)
    prefix = if shift.is_renamed { "new{at}" } else { "" }
    to = "{model_destination(goal, made)}{prefix}{name_of(from)}"
    is_taken = (drawn + real).any(path => path == to or model_destination(path, made) == to)
    is_tangled = is_at_or_in(to, from)
      or made.any(one => one.0 == from or is_at_or_in(one.1, from) or is_at_or_in(to, one.0))

    if is_taken or is_tangled { continue }
    made.push((from, to))
    if shift.is_named { asked.push("{from}={to}") }
  }

  (made, asked)
}

// Returns the lines that would go along to where another has moved.
fn model_displaced(drawn: [Text], made: [(Text, Text)]) -> List<Text> {
  drawn.filter(
    path => made.any(((from, to)) => from != path and to == model_destination(path, made))
  )
}

fn updated_with_moves(
  document: Str,
  real: [Text],
  asked: [Text],
  follows: Bool,
  gitignore: Str = "",
) -> Update {
  var tree = tree_of(real, gitignore)
  chosen = all_compared(edit tree, document, asked, follows)
  update(edit tree, document, chosen, Options { force: true })
}

test "an update does just what its printed moves say" (
  things: List<Thing>,
  shifts: Shifts,
  look: Look,
  follows: Bool,
) {
  drawn = paths_in(things, :drawn)
  (made, asked) = model_moves(drawn, paths_in(things, :real), shifts)
  real = with_parents(paths_in(things, :real).map(path => model_destination(path, made)))
  document = before + model_draw(drawn, look) + after
  named = made.filter(((from, to)) => asked.has("{from}={to}"))
  if not model_displaced(drawn, named).is_empty() {
    expect updated_with_moves(document, real, asked, follows) fails planning.BadMove {
      problem: :already_drawn,
      ..,
    }

    return
  }

  result = updated_with_moves(document, real, asked, follows)
  printed: List<(Text, Text)> = reported(result, "moved: ").map(line => {
    (from, some(to)) = line.cut_text(" -> ") else panic("a move has two paths")
    (copy from, copy to)
  })

  expect asked.all(one => printed.any(((from, to)) => one == "{from}={to}"))
  expect follows or printed.size == asked.size
  expect printed.all(((from, to)) => drawn.has(from) and not real.has(from) and real.has(to))

  displaced = model_displaced(drawn, printed)
  gone = drawn.filter(path => {
    is_displaced = displaced.any(outer => {
      is_at_or_in(path, outer)
        and not printed.any(one => is_at_or_in(path, one.0) and is_at_or_in(one.0, outer))
    })

    is_displaced or not model_gone([model_destination(path, printed)], real).is_empty()
  })

  expect_dropped(result, gone)

  // New names are spelled out only in folders whose contents the author drew.
  kept = drawn.filter(path => not gone.has(path))
  placed = with_parents(kept.map(path => model_destination(path, printed)))
  listed = drawn.map(path => parent_of(path)).filter(folder => not gone.has(folder))
  stand_ins = listed.map(folder => model_destination(folder, printed) + "?")
  var spelled = List<Text>(), dots = List<Text>()
  for path in model_unmentioned(placed + stand_ins, real) {
    folder = parent_of(path)
    if stand_ins.has("{folder}?") { spelled.push(path) } else { dots.push_unique("{folder}...") }
  }

  expect reported(result, "unmentioned: ") == spelled.sorted()
  lines = read_back(result)
  expect lines.map(line => line.0).sorted() == (placed + spelled + dots).sorted()
  for (path, about) in lines {
    expect about == kept.first_where(was => model_destination(was, printed) == path)
  }

  again = updated_with_moves(result.text, real, [], follows)
  expect again.text == result.text and again.messages.all(one => one.text.starts_with("note: "))
}

test "a comment that's one space from an ignored name may go on below" {
  document = "├── dist the build\n│        output\n└── a\n"
  expect updated(document, ["a"], Options { tidy: true }, "dist/").text
    == "├── dist     the build\n│            output\n└── a\n"
}

test "text that happens to be ignored isn't redrawn" {
  drawing = each(
    ".\n├── a\n└── gone\nbuild it with make.sh",
    "├── a\n└── gone\n\nbuild",
    ".\n  a\n  gone.py\n\n  build it with make.sh",
  )

  result = updated("```\n{drawing}\n```\n", ["a"], Options {}, "build/")
  expect result.drawings == [drawing]
  expect reported(result, "left alone: ") is [reason] and reason.contains("may be text")
}

test "an ignored word that a redrawing leaves as it is doesn't stop an update" {
  document = "```\nsrc/\n  a.py\n  gone.py\n\nbuild\n```\n"
  expect updated(document, ["src/a.py"], Options {}, "build/").text
    == document.replace("  gone.py\n", "")
}

// Each line of a .gitignore, with how the paths that it matches end.
table Rule     | text: Str   | ending: Str {
  any_deep     | "deep/"     | "/deep/"
  top_src      | "/src"      | "^/src/"
  any_docs     | "docs"      | "/docs/"
  top_deep     | "/deep"     | "^/deep/"
  fresh        | "pkg/"      | "/pkg/"
  script       | "a.py"      | "/a.py"
  inner_script | "src/b.py"  | "^/src/b.py"
  not_script   | "!/a.py"    | "^/a.py"
  not_deep     | "!deep/"    | "/deep/"
  notes        | "*Notes.md" | "Notes.md"
  license      | "LICENSE/"  | "/LICENSE/"
}

type Rules = List<Rule> where it.size <= 4

fn gitignore_of(rules: Rules) -> Text { rules.map(rule => "{rule.text}\n").join("") }

fn model_ignores(rules: Rules, path: Str) -> Bool {
  with_parents([copy path]).any(part => {
    rules.last_where(rule => "^/{part}".ends_with(rule.ending)) is some(last)
      and not last.text.starts_with("!")
  })
}

// Says whether a drawn path is ignored and absent, in a folder that exists. With no slash, it may
// be a folder too.
fn model_is_noted(rules: Rules, real: [Text], path: Str) -> Bool {
  not (is_cover(path) or real.has(path))
    and (parent_of(path) == "" or real.has(parent_of(path)))
    and (model_ignores(rules, path) or model_ignores(rules, "{path.trim_suffix("/")}/"))
}

test "ignored names are noted and kept, and all others are reported as before" (
  things: List<Thing>,
  rules: Rules,
  look: Look,
  tidy: Bool,
) {
  drawn = paths_in(things, :drawn)
  real = paths_in(things, :real)
  noted = drawn.filter(path => model_is_noted(rules, real, path))
  gone = model_gone(drawn, real).filter(path => not noted.any(outer => is_at_or_in(path, outer)))
  unmentioned = model_unmentioned(drawn, real).filter(path => not model_ignores(rules, path))
  project = Project { drawn, real, gone, unmentioned }

  document = before + model_draw(drawn, look) + after
  result = updated(document, real, Options { tidy, force: true }, gitignore_of(rules))
  expect_differences(result, project)
  expect_dropped(result, gone)

  // In an ignored folder, the shortest reading is the first word.
  notes = noted.map(path => {
    name = if model_ignores(rules, parent_of(path)) { path.cut(' ').0 } else { path[..] }
    "{name} is ignored and absent"
  })

  expect reported(result, "note: ").filter(note => note.ends_with("absent")) == notes.sorted()
  expect_unchanged_if_correct(result, project, document, tidy)

  lines = read_back(result)
  kept = project.kept()
  expect lines.map(line => squeezed(line.0)).sorted() == (kept + unmentioned).sorted()
  expect lines.all(((path, about)) => about == kept.first_where(was => was == squeezed(path)))
}

test "with moves, no ignored name is missing from a real folder, or is guessed about" (
  things: List<Thing>,
  shifts: Shifts,
  rules: Rules,
  follows: Bool,
) {
  drawn = paths_in(things, :drawn)
  (made, asked) = model_moves(drawn, paths_in(things, :real), shifts)
  real = with_parents(paths_in(things, :real).map(path => model_destination(path, made)))
  named = made.filter(((from, to)) => asked.has("{from}={to}"))
  if not model_displaced(drawn, named).is_empty() { return }  // An earlier test has that refusal.

  document = before + model_draw(drawn, :unicode) + after
  result = updated_with_moves(document, real, asked, follows, gitignore_of(rules))
  noted = drawn.filter(path => model_is_noted(rules, real, path))
  for path in drawn {
    if not noted.any(outer => is_at_or_in(path, outer)) { continue }
    if named.any(one => is_at_or_in(path, one.0)) { continue }
    expect not reported(result, "moved: ").any(line => line.starts_with("{path} -> "))
    expect not reported(result, "missing: ").has(path)
    expect result.text.count("# on {path}\n") == 1
  }

  // If all that's drawn has gone to where it's ignored, there's nothing to draw.
  if not result.is_complete {
    expect reported(result, "left alone: ") == [Refusal.nothing_left.reason()]
    expect noted.is_empty() and real.all(path => model_ignores(rules, path))
    return
  }

  again = updated(result.text, real, Options {}, gitignore_of(rules))
  expect again.text == result.text and again.messages.all(one => one.text.starts_with("note: "))
}

// Where a name is ignored.
table Reach  | prefix: Str {
  nowhere    | "#"
  everywhere | ""
  top        | "/"
  subfolder  | "/web/"
}

// A name that's drawn under the root web/, and may really be at the top too.
data Twin { is_at_top: Bool, is_in_subfolder: Bool, ignored: Reach }

type Twins = List<Twin> where 1 <= it.size <= 5

// Returns the lines that draw these names, the real paths, and the .gitignore.
fn model_twins(twins: Twins) -> (Text, List<Text>, Text) {
  var lines = "", real: List<Text> = ["web/"], gitignore = ""
  for at, twin in twins {
    name = "n{at}"
    lines.add("├── {name}  # on {name}\n")
    gitignore.add("{twin.ignored.prefix}{name}\n")
    if twin.is_at_top { real.push(name) }
    if twin.is_in_subfolder { real.push("web/{name}") }
  }

  (lines, real, gitignore)
}

test "a root is a subfolder or a title just as the rules say" (
  twins: Twins,
  has_own_name: Bool,
  has_dots: Bool,
  has_new: Bool,
) {
  (lines, real, gitignore) = model_twins(twins)
  own = if has_own_name { "├── web the package\n" } else { "" }
  drawn_count = twins.size + own.count("\n")
  top_count =
    twins.count(twin => twin.is_at_top or twin.ignored is :everywhere | :top) + own.count("\n")

  inner_count = twins.count(twin => twin.is_in_subfolder or twin.ignored is :everywhere)
  is_right_title = top_count == drawn_count and (has_dots or (has_own_name and not has_new))
  is_subfolder = inner_count >= top_count
    or (inner_count * 2 > drawn_count and not has_own_name and not is_right_title)

  var tree = tree_of(if has_new { real + ["new"] } else { real }, gitignore)
  document = "web/\n{lines}{own}{if has_dots { "└── (more...)\n" } else { "" }}"
  expect all_compared(edit tree, document)[0].comparison.has_title() == not is_subfolder
}

test "what's at the top makes no difference to a subfolder's drawing that's mostly right" (
  twins: Twins,
  options: Options,
) {
  (lines, real, gitignore) = model_twins(twins)
  if twins.count(twin => twin.is_in_subfolder) * 2 <= twins.size { return }
  document = each("web/", "app/web/", "📂 web the pages") + "\n{lines}"
  result = updated(document, real, options, gitignore)
  expect result == updated(document, real.filter(path => path.has('/')), options, gitignore)
  for at, twin in twins {
    if twin.is_in_subfolder { expect result.text.contains("n{at}  # on n{at}\n") }
  }
}

// Draws files with no branch, `step` columns further in than their folder's name. Folders have
// branches, as on Windows, or none. `aside` follows each folder's name, and each second file's.
fn model_unbranched(paths: [Text], branch: Str, step: Int, aside: Str) -> Text {
  var text = "project/\n"
  for at, (path, _) in model_leads(paths.sorted_by(path => path.ends_with("/")), "", "", :plain) {
    depth = parent_of(path).count("/")
    is_folder = path.ends_with("/")
    lead = " ".repeat(depth * step + 4 - if is_folder { branch.char_count() } else { 0 })
    comment = if is_folder or at % 2 == 0 { aside } else { "" }
    text.add("{lead}{if is_folder { branch } else { "" }}{name_of(path)}{comment}\n")
  }

  text
}

type Step = Int where 4 <= it <= 14

test "what's drawn in a folder is checked wherever it begins, if any of it exists" (
  things: List<Thing>,
  step: Step,
  has_branches: Bool,
) {
  // Each folder ends with a name that exists.
  sure = things.map(thing => Thing { ..thing, leaf: :license, place: :both })
  project = Project.of(things + sure)
  aside = each("", "  # about it", " - about it", ": about it")
  drawing = model_unbranched(project.drawn, if has_branches { "└───" } else { "" }, step, aside)
  result = updated("```\n{drawing}```\n", project.real, Options { tidy: true, force: true })
  expect_differences(result, project)
  expect result.text.count("about it") + reported(result, "dropped the comment on ").size
    == drawing.count("about it")
}

// Names that seem to end in a comment.
table Seeming | text: Str {
  dash        | "01 - Intro"
  brackets    | "01 (Intro)"
  colon       | "01: Intro"
  hash        | "01 #Intro"
  extension   | "01.x Intro"
}

test "a folder reads the same whatever its real name seems to hold" (
  things: List<Thing>,
  seeming: Seeming,
  look: Look,
  has_branches: Bool,
) {
  sure = things.map(thing => Thing { ..thing, leaf: :license, place: :both })
  drawn = paths_in(things + sure, :drawn)
  var drawing = model_unbranched(drawn, "└───", 4, "")
  if has_branches {
    drawing = "project/\n"
    for (path, lead) in model_leads(drawn, "", "", look) {
      guide = lead.replace(look.tee, look.bar).replace(look.corner, look.bar)
      drawing.add("{guide}# above {path}\n{lead}{name_of(path)}\n")
    }
  }

  var outcomes = List<Text>()
  for name in ["01 Intro", seeming.text] {
    renamed = ([drawing] + paths_in(things + sure, :real)).map(text => {
      text.replace("src/", "{name}/").replace("deep/", "{name}/")
    })

    result =
      updated("```tree\n{renamed[0]}```\n", renamed[1..], Options { tidy: true, force: true })
    lines = result.messages.map(message => message.text) + [result.text]
    outcomes.push(lines.join("\n").replace(name, "01 Intro"))
  }

  expect outcomes[0] == outcomes[1]
}

table Joiner | text: Str {
  comma      | ", "
  slash      | "/"
  ampersand  | " & "
  plus       | " + "
  spaced     | " / "
  word       | " and "
}

type Count = Int where 2 <= it <= 4

test "however real names are joined on a line, an update doesn't part them from their comment" (
  count: Count,
  joiner: Joiner,
  folder: Folder,
  look: Look,
  icon: Icon,
  ending: Ending,
) {
  joined = numbered("a", count)
  line = icon.text + joined.join(joiner.text) + ending.text
  root = if folder is :top { "." } else { folder.path }
  document = "```tree\n{root}\n{look.tee}{line}\n{look.corner}z.py\n```\n"
  real = (joined + ["z.py"]).map(name => folder.path + name)
  result = updated(document, real, Options {})
  expect result.text == document and not result.is_complete
  expect updated(document, real, Options { force: true }).is_complete
}

test "two names stop an update wherever the first one's slash or joiner is" {
  line = each(
    "src/a.py/h",
    "src/a.py/*",
    "src/a.py/ h",
    "*/\n    └── a.py/h",
    "src/\n    ├── a.py\n    └── a.py/h",
    "src/a.py & b.py\n└── src/\n    └── gone",
    "src/\n    └── a.py & b.py, c.py",
  )

  document = ".\n├── z\n└── {line}\n"
  result = updated(document, ["src/a.py", "src/b.py", "z"], Options {})
  expect result.text == document
  expect reported(result, "left alone: ") is [reason] and reason.contains("may stand for src/")
}

test "what only resembles two names doesn't stop an update" {
  line = each(
    "gone.py/h",
    "LICENSE/h",
    "v1.x/gone",
    "a.py/  # was a folder",
    "\"a.py/h\"",
    "a.py and its tests",
    "a.py & z",
    "a.py  & b.py",
    "a.py  # x & b.py",
    "LICENSE & b.py",
    "v1.x & b.py",
  )

  real: List<Text> = ["LICENSE", "a.py", "b.py", "v1.x/", "z"]
  expect updated(".\n├── {line}\n└── z\n", real, Options {}).is_complete
}

// Lines that name nothing real, in a project that has a.py and src/, and ignores *.pt and out/.
table Absent | text: Str {
  missing    | "gone.py"
  ignored    | "best.pt  # the best"
  folder     | "out/\n│   └── a.py"
  wildcard   | "*.rs"
  deep       | "src/*.rs"
}

type Absents = List<Absent> where 1 <= it.size <= 4

test "a titled drawing gains the project's names only if something that it draws is there" (
  absents: Absents,
  tidy: Bool,
) {
  title = each("checkpoints/", "~/.config/app/", "<run>/")
  document = "{title}\n" + absents.map(absent => "├── {absent.text}\n").join("")
  real: List<Text> = ["a.py", "src/b.py"]
  gitignore = "*.pt\nout/"
  result = updated(document, real, Options { tidy }, gitignore)
  expect result.text == document
  expect reported(result, "left alone: ") == [Refusal.other_folder.reason()]
  expect updated(document, real, Options { tidy, force: true }, gitignore).text.contains("a.py\n")
  if absents.has(:missing) { return }

  // It's no longer stale, no longer titled, or has something that's there.
  other = each(
    "{document}└── ...\n",
    document.replace(title, "."),
    "{document}└── a.py\n",
    "{document}└── *.py\n",
  )

  expect updated(other, real, Options { tidy }, gitignore).is_complete
}

table Closing | opening: Str          | text: Str {
  plain       | "<pre>"               | "</pre>"
  code        | "<pre><code>"         | "</code></pre>"
  spaced      | "<pre class=\"dir\">" | "  </code> </pre>  "
  indented    | "<div><pre>"          | "\n      </pre>"
}

// What may come right under the closing tag.
table Sequel | text: Str {
  nothing    | ""
  prose      | "\n\nText.\n"
  word       | "\nMIT\n"
  markup     | "\n        <p>The end</p>\n"
}

test "a drawing in <pre> is updated as one in a fence is, and keeps its closing tag" (
  things: List<Thing>,
  look: Look,
  wrappings: Wrappings,
  closing: Closing,
  sequel: Sequel,
  options: Options,
) {
  ending = each("\n", "\r\n")
  all = things + [Thing { folder: :src, leaf: :script, place: :both }]
  real = paths_in(all, :real)
  lines = model_wrap(paths_in(all, :drawn), look, wrappings).0
  drawing = "project/\n{lines.trim_end()}".replace("\n", ending)
  (start, end) = ("{closing.opening}{ending}", (closing.text + sequel.text).replace("\n", ending))

  // What's left of a plain drawing may have too many sentences to be found, as README.md says.
  expected = updated("```\n{drawing}{ending}```\n", real, options) catch ReadsWrongly(_) {
    expect look is :plain and wrappings.has(:under_name)
    expect updated(start + drawing + end, real, options) fails ReadsWrongly { line: 2 }
    return
  }

  result = updated(start + drawing + end, real, options)
  expect result.messages == expected.messages
  expect result.text == start + (expected.drawings.first() else drawing) + end
}

test "a closing tag ends whatever kind of line is last" {
  (was, now) = each(
    ("src/\n  a.py\nz.py", "src/\n  a.py\nb.py\nz.py"),
    ("src/\n  a.py\nz.py\ngone.py", "src/\n  a.py\nb.py\nz.py"),
    ("├── src/\n├── gone\n└── ...", "├── src/\n└── ..."),
    ("├── src/<br>\n├── b.py<br>\n└── gone", "├── src/<br>\n├── b.py<br>\n└── z.py<br>"),
  )

  (start, end) = each(("<pre>\n", "</pre>\n"), ("```\n", "</code></pre>\n```\n"))
  expect updated(start + was + end, ["src/a.py", "b.py", "z.py"], Options {}).text
    == start + now + end
}

test "a closing tag on any other line is part of its comment" {
  (tee, corner) = each(("├── ", "└── "), ("  ", "  "))
  kept = "It writes `<pre>` tags.\n\n.\n{tee}a.py  # writes </pre>\n"
  expect updated("{kept}{tee}b.py\n{corner}gone.py\n", ["a.py", "b.py"], Options {}).text
    == "{kept}{corner}b.py\n"
}

test "each of two drawings in <pre> keeps its own tags" {
  block = "<pre>\nsrc/\n├── a.py\n└── gone.py{each("", "\n")}</pre>\n"
  expect updated(block + block, ["src/a.py"], Options {}).text
    == (block + block).replace("├── a.py\n└── gone.py", "└── a.py")
}

test "a root's contents may all begin under its comment" {
  (root, folder) = each((".", ""), ("my-app/", ""), ("src/", "src/"), ("src", "src/"))
  kept = "```\n{root}  # the code\n{" ".repeat(11)}a.py\n"
  result = updated("{kept}{" ".repeat(11)}gone.py\n```\n", ["{folder}a.py"], Options {})
  expect result.messages.map(message => message.text) == ["missing: {folder}gone.py"]
  expect result.text == "```\n{root}  # the code\n{" ".repeat(8)}a.py\n```\n"
}
