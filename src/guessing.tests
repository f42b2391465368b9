import system { FakeDisk }
import ./helpers { drawing_of, moves_of, tree_of }
import ./planning { Plan }

with Fs, Disk, FileInfo, FileControl = FakeDisk.new()

// Returns each move as old=new, each missing path after a minus, and each new one after a plus.
fn followed(text: Str, paths: Str, asked: Str = "") -> Text {
  var tree = tree_of(paths.words().map(path => copy path))
  (drawing, made) = (drawing_of(text), moves_of(edit tree, asked))
  start = Plan { made }.compare(edit tree, drawing)
  comparison = follow(edit tree, drawing, made, start)
  var said = List<Text>()
  for at, item in comparison.as_drawn() {
    if comparison.moved.get(at) is some(target) { said.push("{item.path}={target.path}") }
    if item.status is :missing { said.push("-{item.path}") }
  }

  (said + comparison.unmentioned.map(item => "+{item.path}")).join(" ")
}

test "wildcards and marks aren't among a folder's names" {
  others = "    *.md\n    ...\n    (more...)\n    1.png ... 9.png"
  expect followed(".\n  s/\n    a\n    b\n    c\n{others}", "t/a t/b") == "s=t -s/c"
  expect followed(".\n  s/\n    a\n{others}", "t/a t/x.md t/1.png") == "-s s/a=t/a"
}

test "a name that didn't go with its folder may move on its own" {
  expect followed(".\n  s/\n    a\n    b\n    c", "t/a t/b u/c") == "s=t s/c=u/c"
  expect followed(".\n  s/\n    a\n    b\n    d/\n      x\n      y", "t/a t/b t/e/x t/e/y")
    == "s=t s/d=t/e"
}

test "what goes along is neither gone nor new" {
  expect followed("s/\n  a\n  b\na", "t/a t/b u/a") == "s=t a=u/a"
  expect followed("a\ns/\n  a", "p/s/a u/a") == "a=u/a s=p/s"
}

test "what's covered is never new, even once its cover has moved" {
  cover = each("...", "*.py")
  expect followed("x.py\ns/\n  {cover}", "s/x.py") == "-x.py"
  expect followed("x.py\ns/\n  a\n  b\n  {cover}", "t/a t/b t/x.py") == "-x.py s=t"
  expect followed("x.py\ns/\n  {cover}", "t/x.py", "s=t") == "-x.py s=t"
  expect followed("x.py\nd/\n  s/", "d/ p/s/x.py") == "-x.py d/s=p/s"
}

test "a folder on the way is new just if it was before" {
  expect followed("a\nb", "p/q/z p/b", "a=p/q/z") == "a=p/q/z b=p/b"
  expect followed("a\nb\n{each("p/", "...", "*/")}", "p/z p/b", "a=p/z") == "a=p/z -b"
  expect followed(".\n  s/\n    a\n    b\n    c", "t/a t/b t/z", "s/c=t/z") == "s=t s/c=t/z"
  expect followed(".\n  s/\n    a\n    b", "t/u/z t/u/b", "s=t s/a=t/u/z")
    == "s=t s/a=t/u/z s/b=t/u/b"
}

test "a guess is taken back just if a later one's folder draws or covers its path" {
  drawing = ".\n  s/\n    d/\n      a\n      b"
  expect followed(drawing, "p/s/d/a p/s/d/b") == "s=p/s"
  expect followed(drawing, "p/s/e/a p/s/e/b") == "s=p/s s/d=p/s/e"
  expect followed("s/\nd/\n  a\n  b", "p/s/e/a p/s/e/b") == "s=p/s -d"
}

test "a named move outranks a guess" {
  expect followed("x\ns/\n  a\n  b\n  c", "t/a t/b t/c", "x=t/c") == "x=t/c s=t -s/c"
  expect followed("s/\n  a\n  b", "s/b s/u/a z", "s/a=z") == "-s/a +s/u"
  expect followed("s/\n  d/\n    a\n  b", "s/b s/u/a z/a", "s/d=z") == "-s/d +s/u"
}

test "nothing is guessed about a root, a wildcard's contents, or what's hidden or outside" {
  expect followed("s/\n  a\n  b", "t/a t/b") == "a=t/a b=t/b"
  expect followed("z\np*/\n  a", "z p1/ t/a") == "-p*/a +t"
  expect followed("a\n.env", ".t/a t/.env") == "-a -.env +t"
  expect followed("s/\n  a\n  b", "s/b t/a") == "-s/a"
}

test "the longest name that's new wins" {
  expect followed("z\nMakefile builds it", "z t/Makefile") == "Makefile=t/Makefile"
  expect followed("z\ns/\n  Makefile builds it\n  bin the tools", "z t/Makefile t/bin/") == "s=t"
  expect followed("z\ns the code\n  a\n  b", "z p/s/a p/s/b") == "s=p/s"
  expect followed("z\ntest data.csv", "z t/test") == "-test data.csv +t"
  expect followed("z\ndocs\ndocs old", "z t/docs") == "docs=t/docs -docs old"
  expect followed("z\n📁x", "z t/📁x u/x") == "📁x=t/📁x +u"
  expect followed("z\na.py  # see docs/b.md", "z t/b.md") == "-a.py +t"
}

test "a name that has moved is still one of those drawn in its folder" {
  drawing = ".\n  s/\n    a\n    b\n    c\n    d/\n      x\n      y"
  expect followed(drawing, "t/a t/b u/x u/y", each("", "s/d=u")) == "-s s/a=t/a s/b=t/b s/d=u"
}
