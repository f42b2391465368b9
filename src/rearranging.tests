import system { FakeDisk }
import ./helpers { drawing_of, moves_of, tree_of }
import ./comparing

with Fs, Disk, FileInfo, FileControl = FakeDisk.new()

// Returns the revised lines in order, with a > for each level of depth.
fn rearranged(text: Str, asked: Str, paths: [Text]) -> Text {
  var tree = tree_of(paths)
  made = moves_of(edit tree, asked)
  var view = tree.before(made)
  comparison = rearrange(edit tree, comparing.compare(edit view, drawing_of(text)), made)
  expect not comparison.is_correct()
  revising.revise(comparison)
    .map(entry => ">".repeat(entry.depth) + entry.label.before_comment() + entry.label.comment)
    .join(" ")
}

test "a line whose last name changes is renamed in place, and keeps its slashes" {
  expect rearranged("a # one\nb", "a=z", ["z/", "b"]) == "z # one b"
  expect rearranged("./a/\nb", "a=z", ["z/", "b"]) == "./z/ b"
  expect rearranged("s/a\nb", "s/a=s/z", ["s/z", "s/y", "b"]) == "s/z b"
  expect rearranged("s/\n  a\n  b\nc", "s=t s/a=t/z", ["t/z", "t/b", "c"]) == "t/ >z >b c"
  expect rearranged("a\nb", "a=*", ["*", "b"]) == `"*" b`
}

test "a root is renamed in place, and keeps its title" {
  expect rearranged("src/\n  a", "src=pkg/lib", ["pkg/lib/a", "pkg/b"]) == "pkg/lib/ >a"
  expect rearranged("app/src/\n  a", "src=lib", ["lib/a", "b"]) == "app/lib/ >a"
}

test "what's drawn in a moved folder goes along, and is read as it was before" {
  drawing = "s the code\n  Makefile builds it\n  gone.py\n  (more...)\nz"
  expect rearranged(drawing, "s=p/t", ["p/t/Makefile", "p/t/b", "z"])
    == "p >t the code >>Makefile builds it >>(more...) z"
}

test "a line goes where a new name would, even if it's covered there" {
  paths: List<Text> = ["s/a", "s/b", "s/c", "s/d", "s/m", "s/z"]
  expect rearranged("x\ns/\n  a\n  m\n  z", "x=s/c", paths) == "s/ >a >b >c >d >m >z"
  expect rearranged("x\ns/\n  m\n  a\n  z", "x=s/c", paths) == "s/ >m >a >z >b >c >d"
  expect rearranged("x\ny\ns/\n  *", "x=s/c y=s/a", paths) == "s/ >* >a >c"
}

test "a line goes just above a mark that ends its folder" {
  paths: List<Text> = ["s/a", "s/c", "s/p/c", "s/z"]
  mark = each("...", "… # the rest", "(more...)", "1.png ... 9.png")
  expect rearranged("x\ns/\n  a\n  z\n  {mark}", "x=s/c", paths) == "s/ >a >z >c >{mark}"
  expect rearranged("x\ny\ns/\n  {mark}\n  gone", "x=s/c y=s/a", paths) == "s/ >a >c >{mark}"
  expect rearranged("x\ns/\n  a\n  {mark}", "x=s/p/c", paths) == "s/ >a >p/ >>c >{mark}"
  expect rearranged("x\ns/\n  a\n  {mark}\n  z", "x=s/c", paths) == "s/ >a >{mark} >z >c"
}

test "a line doesn't split a mark of several lines" {
  paths: List<Text> = ["s/a", "s/c"]
  expect rearranged("x\ns/\n  a\n  .\n  .\n  .", "x=s/c", paths) == "s/ >a >c >. >. >."
  expect rearranged("x\ns/\n  a.py ...\n  ...", "x=s/c", paths) == "s/ >a.py ... >c >..."
}

test "a folder on the way ends with dots just if it had no contents and holds more" {
  expect rearranged("a\nz", "a=p/q/r/a", ["p/b", "p/q/.c", "p/q/r/a", "p/q/r/d", "z"])
    == "p/ >q/ >>r/ >>>a >>>... >... z"
  expect rearranged("p\na", "a=p/q/a", ["p/b", "p/q/a"]) == "p >q >>a >..."
  expect rearranged("o/\na", "o=p a=p/a", ["p/a", "p/b"]) == "p/ >a >..."
  expect rearranged("p/\np/\n  b\na", "a=p/a", ["p/a", "p/b", "p/c"]) == "p/ p/ >a >b >c"
}

test "a folder that moves leave empty, or alone at the top, still gets its new names" {
  expect rearranged("s/\n  a\nz", "s/a=a", ["s/b", "a", "z"]) == "s/ >b a z"
  expect rearranged("s/\n  a\nz", "z=s/z", ["s/a", "s/z", "new"]) == "s/ >a >z new"
}

test "a folder can trade places with one that was in it" {
  expect rearranged(".\n  a/\n    b/\n      c", "a=b/a a/b=b", ["b/a/", "b/c"]) == ". >b/ >>a/ >>c"
}

test "what leaves the drawing's subfolder is missing, even if its name is taken" {
  expect rearranged("s/\n  a # one\n  b", "s=t s/a=a", ["t/a", "t/b", "a"]) == "t/ >a >b"
  expect rearranged("s/\n  d/\n    a # one\n  b", "s/d=d s/d/a=s/a", ["s/a", "s/b", "d/"])
    == "s/ >a # one >b"
}

test "a line that begins with a moved folder goes with it" {
  line = each("s/a.py", "s/*.py", "s/*.py, s/*.md", "s/a.py ... s/z.py", "s/**")
  expect rearranged("s/\n{line}  # one", "s=t", ["t/a.py"])
    == "t/ {line.replace("s/", "t/")}  # one"

  // It can't stay under p, or have quotes around a part of it.
  inside = ">{line.replace("s/", "")}  # one"
  expect rearranged("b\np/\n  s/\n  {line}  # one", "p/s=t", ["b", "p/", "t/a.py"])
    == "b p/ t/ {inside}"
  expect rearranged("s/\ns/*.py", "s=#t", ["#t/a.py"]) == `"#t"/ >*.py`
}

test "a list of wildcards in several folders stays as it is" {
  expect rearranged("s/\ns/*.py, *.md", "s=t", ["t/a.py", "b.md"]) == "t/ s/*.py, *.md"
}
