import file_details
import io
import system { FakeDisk }
import ./helpers { tree_of }
import ./reports

with Fs, Disk, FileInfo, FileControl = FakeDisk.new()

// Returns what's reported about each drawing.
fn reported(document: Str, asked: [Text], take tree: Tree) -> List<Text> {
  chosen = documents.find_drawings(edit tree, document)
  var all = List<Text>()
  for at, one in plan(edit tree, chosen, asked) {
    comparison = one.compare(edit tree, chosen[at].drawing)
    all.push(reports.differences(chosen[at], comparison).map(message => message.text).join(", "))
  }

  all
}

test "a move out of a drawing's subfolder is missing there, and moved in the others" {
  document = ".\n├── s/\n│   ├── a\n│   └── b\n└── ...\n\ns/\n├── a\n└── b\n\ns/\n└── b"
  expect reported(document, ["s/a=s2/a"], tree_of(["s/b", "s2/a"]))
    == ["moved: s/a -> s2/a", "missing: s/a", ""]
}

test "what's drawn as a folder can't move to a file" {
  document = each(".\n└── s/", ".\n└── s\n    └── a", "s/\n└── a")
  expect reported(document, ["s=t"], tree_of(["t"])) fails BadMove {
    written: "s=t",
    problem: :not_folder,
  }
}

test "a line that goes along with its folder is a line for its new path" {
  document = ".\n├── s/\n│   └── a\n└── b"
  expect reported(document, ["s=t", "b=t/a"], tree_of(["t/a"])) fails BadMove {
    written: "b=t/a",
    problem: :already_drawn,
  }

  expect reported(document, ["s=t", "b=t/a", "s/a=c"], tree_of(["t/a", "c"]))
    == ["moved: s/ -> t/, moved: s/a -> c, moved: b -> t/a"]
}

test "a title stays one when a folder of that name moves" {
  document = "app/\n├── app/\n│   └── a\n└── b\n\napp/\n├── b\n└── ..."
  expect reported(document, ["app=core"], tree_of(["core/a", "b"])) == ["moved: app/ -> core/", ""]
}

test "the paths under a root that's gone begin with it only if it moves" {
  document = "s/\n├── a\n└── b"
  expect reported(document, ["s/a=t/c", "s=t"], tree_of(["t/b", "t/c"]))
    == ["moved: s/ -> t/, moved: s/a -> t/c"]
  expect reported(document, ["s/a=t/c"], tree_of(["t/b", "t/c"])) fails BadMove {
    problem: :not_drawn,
    ..,
  }
}

test "a wildcard, what's drawn in one, and a correct drawing's title can't move" {
  asked = each("*.py=d/b", "*/a=d/b", "app=d")
  document = "app/\n├── *.py\n├── */\n│   └── b\n└── c"
  expect reported(document, [asked], tree_of(["d/b", "c"])) fails BadMove {
    problem: :not_drawn,
    ..,
  }
}

test "a root moves if it only passed as a title by chance" {
  document = "docs/\n├── README.md\n└── ..."
  expect reported(document, ["docs=manual"], tree_of(["README.md", "manual/README.md"]))
    == ["moved: docs/ -> manual/"]
}

test "a move can lead to a link, but not through one" {
  _ = tree_of(["real/a"])
  file_details.make_symlink("real", "top/link")
  document = ".\n├── s/\n└── ..."
  expect reported(document, ["s=link"], Tree.open("top")) == ["moved: s/ -> link"]
  expect reported(document, ["s=link/a"], Tree.open("top")) fails BadMove { problem: :not_real, .. }
}

test "a move at the top doesn't make a subfolder's root into a title" {
  document = ".\n├── a.py\n└── ...\n\nsrc/\n├── a.py\n└── *.md"
  expect reported(document, ["a.py=b.py"], tree_of(["b.py", "README.md", "src/a.py"]))
    == ["moved: a.py -> b.py", "note: src/*.md matches nothing"]
}

test "an ignored line is read the same with a move as without" {
  document = ".\n├── a\n├── dist the build\n└── s/\n    └── out the rest"
  expect reported(document, ["a=b"], tree_of(["b", "s/"], "dist/\nout"))
    == ["moved: a -> b, note: dist is ignored and absent, note: s/out is ignored and absent"]
}

test "in a moved folder, a name is ignored or not by its new path" {
  _ = tree_of(["p/t/a"], "/s/old\n/p/t/new")
  io.save("top/p/.gitignore", "outer")
  io.save("top/p/t/.gitignore", "/own")
  name = each("new", "outer", "own")
  document = ".\n└── s/\n    ├── a\n    ├── old one\n    └── {name} two"
  expect reported(document, ["s=p/t"], Tree.open("top"))
    == ["moved: s/ -> p/t/, missing: s/old one, note: s/{name} is ignored and absent"]
}

test "an ignored name that moves out of a drawing's subfolder isn't missing there" {
  expect reported("s/\n├── a.log\n└── b", ["s/a.log=a.log"], tree_of(["s/b", "a.log"], "*.log"))
    == ["note: s/a.log is ignored and absent"]
}

// The top holds all five of the names that are drawn here, and web/ holds three.
const alike: List<Text> = ["a", "b", "c", "d", "e", "web/a", "web/b", "web/c", ".hidden"]
const web_drawing = "web/\n├── a\n├── b\n├── c\n├── d\n├── e"

// Renames a path, and returns what's reported when that move is named.
fn renaming(document: Str, from: Str, to: Str) -> List<Text> {
  real = alike.map(path => if path.starts_with(from) { to + path[from.size..] } else { copy path })
  reported(document, ["{from}={to}"], tree_of(real))
}

test "a subfolder that holds most of its names is still one after a move" {
  missing = "missing: web/d, missing: web/e"
  expect renaming(web_drawing, "web/a", "web/z") == ["moved: web/a -> web/z, {missing}"]
  expect renaming(web_drawing, "web", "site") == ["moved: web/ -> site/, {missing}"]
  expect renaming("{web_drawing}\n\n.\n├── a\n└── ...", "a", "z") == [missing, "moved: a -> z"]
}

test "a title that's correct with a move, or without it, is still one" {
  expect renaming("{web_drawing}\n└── */", "d", "z") == ["moved: d -> z"]
  expect renaming("{web_drawing}\n└── */\n\n.\n├── web/a\n└── ...", "web/a", "web/z")
    == ["", "moved: web/a -> web/z"]
}
