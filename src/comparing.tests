import file_details
import system { FakeDisk }
import ./helpers { drawing_of, tree_of }

with Fs, Disk, FileInfo, FileControl = FakeDisk.new()

pub fn differences(text: Str, paths: [Text]) -> List<Text> {
  differences_from(tree_of(paths), text)
}

fn differences_from(take tree: Tree, text: Str) -> List<Text> {
  comparison = compare(edit tree, drawing_of(text))
  remarkable = comparison.checked.filter(item => item.status is not :present | :unchecked)
  remarkable.map(item => "{item.status.name} {item.path}")
    + comparison.unmentioned.map(item => "unmentioned {item.path}")
}

test "missing and unmentioned paths are found at every level" {
  expect differences(".\n  a\n  src/\n    b\n    c", ["d", "src/b", "src/e/f"])
    == ["missing a", "missing src/c", "unmentioned d", "unmentioned src/e"]
  expect differences("a\nold/\n  b", ["a"]) == ["missing old", "in_missing old/b"]
}

test "a folder that's drawn without contents may hold anything" {
  expect differences("src/\ndocs", ["src/a", "docs/b"]) == []
}

test "a file can't be drawn as a folder" {
  expect differences("a/\nb\n  c", ["a", "b"]) == ["not_folder a", "not_folder b", "in_missing b/c"]
}

test "an omission mark covers its own folder, and not one that's drawn in full beside it" {
  expect differences(".\n  src/\n    a\n  ...", ["b", "c/d", "src/a", "src/e"])
    == ["unmentioned src/e"]
}

test "what's drawn under an omission mark isn't checked" {
  expect differences(".\n  ...\n    deep.py", ["a"]) == []
}

test "a root is a title for the top folder, or a subfolder" {
  paths: List<Text> = ["setup.py", "app/main.py"]
  expect differences("my-project/\n  setup.py\n  app/", paths) == []
  expect differences("app/\n  setup.py\n  app/", paths) == []
  expect differences("app/\n  main.py", paths) == []
  expect differences("my-project/app/\n  main.py\n  gone.py", paths) == ["missing app/gone.py"]
}

test "a path of several names doesn't claim to show the folders on its way" {
  expect differences("a/b/\n  c\nd/e", ["a/x", "a/b/c", "a/b/y", "d/z"])
    == ["missing d/e", "unmentioned d", "unmentioned a/b/y"]
}

test "a folder may be drawn in two places" {
  expect differences("a/\n  b\na/\n  c", ["a/b", "a/c", "a/d"]) == ["unmentioned a/d"]
}

test "the real folder decides whether words are a name or a comment" {
  expect differences("a - b.mp3\nc - a song\nd (1).txt", ["a - b.mp3", "c", "d (1).txt"]) == []
}

test "a drawing can't reach above the folder" {
  Fs.files["secret"] = []
  expect differences("a\n../secret", ["a"]) == ["missing ../secret"]
}

test "a link isn't followed" {
  tree = tree_of(["real/a"])
  file_details.make_symlink("real", "top/link")
  expect differences_from(tree, "real/\nlink/\n  gone") == ["behind_link link"]
  expect differences_from(Tree.open("top"), "real/\nlink -> real") == []
}

test "a wildcard covers what it matches in its own folder" {
  expect differences("*.py\nsrc/\n  a.md", ["a.py", "b.txt", "src/a.md", "src/c.py"])
    == ["unmentioned b.txt", "unmentioned src/c.py"]
  expect differences("*/\nLICENSE", ["a/b", "c", "LICENSE"]) == ["unmentioned c"]
}

test "a wildcard that matches nothing doesn't make the drawing stale" {
  var tree = tree_of(["a"])
  comparison = compare(edit tree, drawing_of("a\n*.log\n<plugin>/\n  main.py"))
  expect comparison.checked.map(item => item.status)
    == [:present, :unmatched, :unmatched, :unchecked]
  expect comparison.is_correct()
}

test "what's drawn in a wildcard folder has to be in one of its matches" {
  expect differences(".\n  */\n    a\n    b", ["x/a", "x/other", "y/other"]) == ["missing */b"]
  expect differences(".\n  */\n    ...\n  x/\n    a", ["x/a", "x/other"]) == []
}

test "two stars or dots in a path stand for any folders" {
  name = each("src/**/*.py", "src/.../*.py", "src/**", "src/...")
  expect differences("{name}\nsrc/\n  a.md", ["src/a.md", "src/b.py", "src/c/d/e.py"]) == []
}

test "square brackets are a wildcard only if nothing has that name" {
  expect differences("[id].js\nlog[0-9]", ["[id].js", "i.js", "log1", "log2"])
    == ["unmentioned i.js"]
  expect differences("[id].js\na", ["a"]) == ["missing [id].js"]
}

test "a quoted name is never a wildcard" {
  expect differences("\"*.py\"\n\"...\"", ["*.py", "...", "a.py"]) == ["unmentioned a.py"]
}

test "a wildcard that matches nothing still mentions the folders before it" {
  expect differences("a\ndocs/*.md", ["a", "docs/b.txt"]) == ["unmatched docs/*.md"]
  expect differences("a\ndocs/*.md", ["a", "docs"]) == ["unmatched docs/*.md", "unmentioned docs"]
}

test "dots that hang under a file cover the files beside it" {
  drawn = ".\n├── 1.png\n│   ...\n└── 9.png"
  expect differences(drawn, ["1.png", "5.png", "9.png"]) == []
  expect differences(drawn, ["5.png", "9.png"]) == ["missing 1.png"]
  expect differences(".\n├── a\n│   ...\n└── b", ["a/x", "b", "c"]) == ["unmentioned c"]
}

test "a real name wins over a comment after a colon" {
  name = each("a: b.txt", "a:", "a: why?", "a - b: c")
  comment = each("", ": about it", "  # about it")
  expect differences(".\n├── a\n└── {name}{comment}", ["a", name]) == []
  expect differences("{name}{comment}\n└── x", ["{name}/x", "y"]) == []
}

test "a comment isn't taken for a wildcard, or for a path behind a link" {
  expect differences("a: see [[:alpha:]] or [[:odd:]]\nb: *", ["a", "b", "b: c"])
    == ["unmentioned b: c"]
  tree = tree_of(["real/a"])
  file_details.make_symlink("real", "top/link")
  expect differences_from(tree, "real/\nlink/: the same\n  a") == ["behind_link link"]
}

test "the longest name that exists wins, though the text suggests a longer one" {
  comment = each("builds it", "builds main.c", "builds a/b and *.o", "or not?", "builds it: fast")
  expect differences("Makefile {comment}\nb", ["Makefile", "b"]) == []
  expect differences("a b c d\nb", ["a", "a b", "b"]) == ["unmentioned a"]
  expect differences("test_* the tests\nb", ["test_a", "b"]) == []
  expect differences("src the code\n└── a", ["src/a", "src/c", "b"]) == ["unmentioned src/c"]
  expect differences("gone for good\nb", ["b"]) == ["missing gone for good"]
}

test "a line isn't shortened to a name that another line of its folder draws" {
  docs = each("docs", "docs/", "docs # new", "docs: new", "\"docs\"", "docs the manual\n  a")
  drawn = each("b\n{docs}\ndocs old", "b\ndocs old\n{docs}")
  expect differences(drawn, ["b", "docs/a"]) == ["missing docs old"]
}

test "the lines of a folder are those that are drawn in it, wherever that is" {
  expect differences("a/\n  b old\na/\n  b", ["a/b"]) == ["missing a/b old"]
  expect differences("a/\n  b is here\nb", ["a/b", "b"]) == []
  expect differences("a the code\na/b\n*", ["a/b"]) == []
  expect differences("a first\na second", ["a"]) == ["missing a second"]
}

test "a root that's a title and a subfolder may have a comment after one space" {
  expect differences("app/src the code\n└── a", ["src/a", "src/c", "b"]) == ["unmentioned src/c"]
  expect differences("src and the rest\n├── src\n└── b", ["src/a", "b"]) == []
}

test "a real name wins over an icon" {
  name = each("📁 x", "📁x", "📁 x?", "📁")
  comment = each("", ": about it", " about it", "  about it")
  expect differences(".\n├── x\n└── {name}{comment}", ["x", name]) == []
  expect differences("{name}{comment}\n└── a", ["{name}/a", "x/a"]) == []
  expect differences(".\n└── 📂 {name}{comment}", [name]) == []
}

test "what's under a line that isn't shortened takes no name from another line" {
  drawn = "docs\n  README the intro\ndocs old\n  README"
  expect differences(drawn, ["docs/README"]) == ["missing docs old", "in_missing docs old/README"]
  expect differences("src/\n  * all of it\nsrc the code\n  *: all of it", ["src/a"])
    == ["missing src the code", "in_missing src the code/*"]
}

test "a line is shortened to a wildcard even if another line has it too" {
  expect differences("*/\n* the files", ["a/b", "c"]) == []
}

// The rest of this file checks what generated wildcards and dots cover, against a model that has
// its own way of matching.
table Piece   | text: Str | chars: Str {
  letter      | "a"       | "a"
  digit       | "1"       | "1"
  question    | "?"       | "ab1"
  digits      | "[0-9]"   | "1"
  braces      | `{a,b}`   | "ab"
  star        | "*"       | ""
  placeholder | "<name>"  | ""
}

type Pieces = List<Piece> where 1 <= it.size <= 3
type Segment = pieces(Pieces) | two_stars | dots
type Segments = List<Segment> where 1 <= it.size <= 3
type Level = Int where 0 <= it <= 2

data Cover { level: Level, segments: Segments, has_slash: Bool, has_comment: Bool }

type Covers = List<Cover> where it.size <= 4

// These folders are drawn, each in the one before. They hold the same files, and an undrawn folder.
const levels: List<Text> = ["", "a/", "a/a/"]
const leaves: List<Text> = ["1", "11", "a1", "aa", "b", "b1a", "ba/", "ba/a", "ba/1/", "ba/1/b"]

const real_paths: List<Text> =
  levels[1..] + levels.flat_map(level => leaves.map(leaf => level + leaf))

fn Segment.text(self) -> Text {
  match self {
    :pieces(pieces) => pieces.map(piece => piece.text).join("")
    :two_stars => "**"
    :dots => "..."
  }
}

fn Segment.is_wild(self) -> Bool {
  self is not :pieces(pieces) or pieces.any(piece => piece is not :letter | :digit | :digits)
}

fn Cover.text(self) -> Text {
  name = @segments.map(segment => segment.text()).join("/") + if @has_slash { "/" } else { "" }
  if @has_comment { "{name} the rest" } else { name }
}

fn pieces_match(pieces: [Piece], name: Str) -> Bool {
  piece = pieces.first() else return name.is_empty()
  if not piece.chars.is_empty() {
    return name.get(0) is some(byte)
      and piece.chars.bytes.has(byte)
      and pieces_match(pieces[1..], name[1..])
  }

  for at in 0..=name.size {
    if pieces_match(pieces[1..], name[at..]) { return true }
  }

  false
}

// Says whether `segments` stand for `path`, which ends in a slash if it's a folder's.
fn path_matches(segments: [Segment], path: Str) -> Bool {
  segment = segments.first() else return path.is_empty()
  (name, below) = path.cut('/')
  if segment is :pieces(pieces) and segment.text() != "**" {
    return not name.is_empty()
      and pieces_match(pieces, name)
      and if below is some(rest) { path_matches(segments[1..], rest) } else { segments.size == 1 }
  }

  segments.size == 1
    or path_matches(segments[1..], path)
    or (below is some(rest) and path_matches(segments, rest))
}

fn model_covers(cover: Cover, path: Str) -> Bool {
  folder = levels[cover.level]
  inside = path.strip_prefix(folder) else return false
  if cover.segments is [:dots] { return not inside.trim_suffix("/").has('/') }
  first_wild = cover.segments.find_where(segment => segment.is_wild())
  real_paths.any(other => {
    below = other.strip_prefix(folder) else return false
    is_wanted = other.ends_with("/") or not cover.has_slash or first_wild is none
    is_named = (is_wanted and path_matches(cover.segments, below))
      or (first_wild is some(size)
        and other.ends_with("/")
        and path_matches(cover.segments[..size], below))

    is_named and (other == path or (path.ends_with("/") and other.starts_with(path)))
  })
}

test "just what no wildcard or dots cover is unmentioned" (covers: Covers) {
  var text = ".\n", expected = List<Text>()
  for level, folder in levels {
    indent = "  ".repeat(level + 1)
    text.add("{indent}b\n")
    for cover in covers.filter(cover => cover.level == level) {
      text.add("{indent}{cover.text()}\n")
    }

    if level + 1 < levels.size { text.add("{indent}a/\n") }
    for name in ["1", "11", "a1", "aa", "b1a", "ba/"] {
      if not covers.any(cover => model_covers(cover, folder + name)) {
        expected.push(folder + name.trim_suffix("/"))
      }
    }
  }

  var tree = tree_of(real_paths)
  comparison = compare(edit tree, drawing_of(text))
  expect comparison.unmentioned.map(item => item.path) == expected
}

table Part | text: Str {
  word     | "page"
  route    | "[id]"
  rest     | "[...slug]"
  optional | "[[...lang]]"
  group    | "(auth)"
  dot      | "."
  sign     | "+"
}

type Parts = List<Part> where 1 <= it.size <= 3

test "a wildcard covers the name that it was made from" (parts: Parts) {
  stem = parts.map(part => part.text).join("")
  ending = each(".*", ".j?", `.{js,ts}`, ".<type>")
  expect differences("a{stem}{ending}\nb", ["a{stem}.js", "b", "c"]) == ["unmentioned c"]
}

// Paths in a/, of which the last two are gone.
const alternatives: List<Text> = ["1", "a/1", "a/a?", "ba/1/b", "*/b", "**/11", "x", "x/y"]

fn unmentioned_beside(lines: Str) -> List<Text> {
  var tree = tree_of(real_paths)
  comparison = compare(edit tree, drawing_of("a/\n  b\n  a/\n    b\n{lines}"))
  comparison.unmentioned.map(item => item.path)
}

test "braces cover what their alternatives would, on lines of their own" {
  first = each(alternatives)
  second = each(alternatives)
  expect unmentioned_beside("a/\{{first},{second}}") == unmentioned_beside("a/{first}\na/{second}")
}

const listable: List<Text> = [
  "1*",
  "?a",
  "*/",
  "a/*1",
  "ba/*.x",
  "**/11",
  ".../11",
  "**",
  `{aa, a1}`,
  "a[0-9]",
  "x*",
  "x *.y",
]

test "wildcards on one line cover what they would on lines of their own" {
  listed: List<Text> = [each(listable), each(listable)]
  comment = each("", " the rest", "  # a*, b*")
  expect unmentioned_beside("  {listed.join(each(", ", ", z*, "))}{comment}")
    == unmentioned_beside("  {listed.join("\n  ")}")
}

test "a real name wins over a line of wildcards" {
  expect differences("*.py, *.md\nb", ["*.py, *.md", "a.py", "b"]) == ["unmentioned a.py"]
  expect differences("a/x?, y?\nb", ["a/x?, y?", "b", "yz"]) == ["unmentioned yz"]
  expect differences("src has *.py, *.md\nb", ["src/", "a.md", "b"]) == ["unmentioned a.md"]
}

table Scrap | text: Str {
  word      | "a"
  file      | "b.txt"
  space     | " "
  hash      | "#"
  dashes    | "--"
  colon     | ":"
  arrow     | "←"
  icon      | "📁"
  brackets  | "(1)"
}

type Scraps = List<Scrap> where it.size <= 6

test "a name that exists is read whole after a branch, whatever it holds" (scraps: Scraps) {
  name = (scraps.map(scrap => scrap.text).join("") + "x").trim()
  comment = each("", "  # about it")
  expect differences(".\n├── {name}{comment}\n└── z", [name, "z"]) == []
  expect differences(".\n├── z\n└── {name}/{comment}\n    └── y", ["{name}/y", "z"]) == []
}

table Common | path: Str {
  readme     | "README.md"
  source     | "src/a"
  license    | "LICENSE"
}

type Commons = List<Common> where it.size <= 3

test "a placeholder is a title, unless one subfolder fits better than the top" (
  top: Commons,
  first: Commons,
  second: Commons,
) {
  title = each("<project>/", `{{name}}/`)
  paths: List<Text> = ["one/x", "two/x"]
    + top.map(common => copy common.path)
    + first.map(common => "one/{common.path}")
    + second.map(common => "two/{common.path}")

  var tree = tree_of(paths)
  comparison = compare(edit tree, drawing_of("{title}\n  README.md\n  src/\n  LICENSE"))
  expect comparison.has_title()
    == (Set.of(top).size >= max(Set.of(first).size, Set.of(second).size))
}

test "a line that's indented as contents are isn't a comment, however wide the indent" {
  step = each("  ", "    ", "        ", "\t")
  drawn = ".\n{step}a\n{step}src/ the code\n{step}{step}Makefile builds it"
  expect differences(drawn, ["a", "src/"]) == ["missing src/Makefile builds it"]
}

test "comparing a drawing again, with what was found out, changes nothing" {
  var tree = tree_of(["src/Makefile", "src/b", "c"])
  root = each(".", "app/", "src the code", "app/src/", "<app>/", "c\nsrc/")
  drawing = drawing_of("{root}\n  Makefile builds it\n  gone.py\n    ...")
  first = compare(edit tree, drawing)
  expect compare(edit tree, drawing, Root.of(first)) == first

  settled = first.checked.map(item => item.entry)
  expect walks.compare_entries(edit tree, settled, Root.of(first)) == first
}

test "a known title stays one, though a subfolder holds more" {
  var tree = tree_of(["app/a"])
  expect compare(edit tree, drawing_of("app/\n  a"), :drawn(1)).has_title()
}

test "a folder that was emptied still shows its contents, and what has left is missing" {
  var tree = tree_of(["src/a", "b"]), drawing = drawing_of("src/\nb")
  drawing.entries[0].had_contents = true
  drawing.entries[1].has_left = true
  comparison = walks.compare_entries(edit tree, drawing.entries, :absent)
  expect comparison.checked[1].status == :missing
  expect comparison.unmentioned.map(item => item.path) == ["b", "src/a"]
}

fn ignoring(gitignore: Str, text: Str, paths: [Text]) -> Text {
  differences_from(tree_of(paths, gitignore), text).join(", ")
}

test "an absent name is ignored as what it's drawn as, or else as a file or a folder" {
  drawing = "a\nb/\nc\n  d"
  expect ignoring(each("*", "*/"), drawing, []) == "ignored a, ignored b, ignored c, in_ignored c/d"
  expect ignoring("*\n!*/", drawing, []) == "ignored a, missing b, missing c, in_missing c/d"
}

test "the first name that's absent on a path has to be ignored" {
  rules = "dist/\n*.log\n!keep.js"
  expect ignoring(rules, "dist/a/keep.js\nold/a.log\nfile/a.log\nsrc/a.log\n...", ["file", "src/"])
    == "ignored dist/a/keep.js, missing old/a.log, missing file/a.log, ignored src/a.log"
  expect ignoring(rules, "web/dist/", ["web/a"]) == "ignored web/dist, unmentioned web"
  expect ignoring(".*", "../a", []) == "missing ../a"
}

test "in a wildcard folder, a name has to be ignored in one match" {
  expect ignoring("/q/dist", ".\n  */\n    dist/\n    out/", ["p/", "q/"])
    == "ignored */dist, missing */out"
}

test "a root, a wildcard and a mark aren't ignored names" {
  expect ignoring("dist/", "dist/\n  a", []) == "missing a"
  expect ignoring("*.log", "*.log", []) == "unmatched *.log"
  mark = each("(more...)", "5 more files ...", "1.png ... 9.png", "Take 1.mp3 ... Take 9.mp3")
  expect ignoring("*\n!*.py", "a.py\n{mark}", ["a.py", "b.py"]) == ""
}

test "words under an entry are its comment, even if it or they are ignored" {
  expect ignoring(".env", ".env\n  your own secrets\na", ["a"]) == "ignored .env"
  drawing = ".\n├── dist/\n│     build output goes here\n└── a"
  expect ignoring("dist/", drawing, ["a"]) == "ignored dist"
  expect ignoring(each("dist/", "build"), drawing, ["a", "dist/b"]) == ""
}

test "if no reading exists, the name is the shortest that's ignored" {
  line = each("dist the build", "📂 dist the build", "dist holds app.js", "dist has *.js files")
  expect ignoring("dist/", line, []) == "ignored dist"
  expect ignoring("dist*", "dist the build", []) == "ignored dist"
  expect ignoring("dist/", "dist the build", ["dist the"]) == ""
  expect ignoring("My Build/", "My Build is big", []) == "ignored My Build"
  expect ignoring("*.mp3", "a - b.mp3  # a song", []) == "ignored a - b.mp3"
  expect ignoring("*", "📄 My Notes.txt\n\"Our Notes.txt\"\nTake *.mp3", [])
    == "ignored My, ignored Our Notes.txt, unmatched Take *.mp3"
}

test "an ignored name in a comment doesn't excuse its line" {
  start = each("old # see", "old  writes", "old: writes", "old.py writes", "old/ - has", "a - b //")
  drawing = "{start} debug.log"
  expect [ignoring("*.log", drawing, [])] == differences(drawing, [])
}

test "a line isn't shortened to an ignored name that another draws" {
  expect ignoring("dist", "dist old\ndist/", []) == "missing dist old, ignored dist"
  expect ignoring("dist", "dist old\ndist/", ["dist/"]) == "missing dist old"
  expect ignoring("*", "a b\na c", []) == "ignored a, ignored a c"
}

test "dots under an ignored name are its contents, unless it may be a file" {
  expect ignoring(".venv/", ".venv\n  ...\na", ["a", "b"])
    == "ignored .venv, in_ignored .venv/..., unmentioned b"
  expect ignoring("*.log", "1.log\n  ...\na", ["a", "b"]) == "ignored 1.log"
}

// Returns the differences in a drawing of db/, whose comment is over these lines.
fn under_comment(lines: [Text], paths: [Text]) -> Text {
  drawn = lines.map(line => "\n        {line}").join("")
  differences(".\n└───db  # the database{drawn}", paths).join(", ")
}

test "a real name under a folder's comment is its contents, and so are the names level with it" {
  real = each("a", "a  # first", "a: first", "a - first", "📄 a", "\"a\"")
  gone = each("old", "old.sql", "My Old Notes.txt")
  lines: List<Text> = each([real, gone], [gone, real], [gone, "", real], ["and seeds", gone, real])
  expect under_comment(lines, ["db/a", "db/b"]) == "missing db/{gone}, unmentioned db/b"
}

test "other lines under a folder's comment are more of it" {
  line = each("old.sql", "a comes first", "a  comes first", "# a", "*", "see a")
  expect under_comment([line], ["db/a", "db/b"]) == ""
  expect under_comment(["  old.sql", "a"], ["db/a"]) == ""
  expect under_comment(["a  # then", "     b"], ["db/a", "db/b"]) == "unmentioned db/b"
}

test "a real name is contents in a wildcard folder, and further in than a comment" {
  expect differences(".\n└───*/  # each\n        a\n        old", ["p/a"]) == ["missing */old"]
  expect differences(".\n└── db/\n      the schema\n        a", ["db/a", "db/b"])
    == ["unmentioned db/b"]
}
