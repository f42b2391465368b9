import system { FakeDisk }
import ./helpers { tree_of }

with Fs, Disk, FileInfo, FileControl = FakeDisk.new()

fn found_in(document: Str, real: [Text] = []) -> List<Found> {
  var tree = tree_of(real)
  find_drawings(edit tree, document)
}

fn texts_found(document: Str, real: [Text] = []) -> List<Text> {
  found_in(document, real).map(found => copy document[found.start..found.end])
}

const branched = "app/\n├── src/\n│   └── a.py  # starts it\n└── b.md"
const indented = "app/\n  src/\n    a.py  # starts it\n  b.md"

test "a drawing is found whatever surrounds it" {
  drawing = each(branched, indented)
  (before, after) = each(
    ("", ""),
    ("\u{feff}", "\n"),
    ("# Title\n\n```\n", "\n```\nThe end.\n"),
    ("~~~~text\n", "\n~~~~\n"),
    ("```console\n$ tree app\n", "\n\n2 directories, 2 files\n```\n"),
    ("```\n", "\n"),
    ("The layout:\n", "\nThat is all.\n"),
    ("# Layout\n", "\n\nREADME.md\n"),
    ("<pre>\n", "\n</pre>\n"),
  )

  expect texts_found("{before}{drawing}{after}") == [drawing]
}

test "an indented block is found with its margin" {
  expect texts_found("Layout::\n\n    src/\n      a.py\n\nMore.\n") == ["    src/\n      a.py"]
}

test "blank lines don't end a fenced drawing, or one whose branches go on" {
  groups = "# Code\nsrc/\n  a.py\n\nLICENSE"
  expect texts_found("```\n{groups}\n```\n") == [groups]
  expect texts_found(".\n├── a\n\n└── b\n\nc\n") == [".\n├── a\n\n└── b"]
}

test "a document or a fence may hold several drawings" {
  document = "```\nBefore:\n{branched}\n\nAfter:\n{indented}\n```\n\n{branched}\n"
  expect texts_found(document) == [branched, indented, branched]
  expect found_in(document).map(found => found.first_line) == [3, 9, 15]
}

test "prose, tables, diagrams and code aren't drawings" {
  document = each(
    "",
    "Run it with\n`--force` to skip a.txt\n",
    "- docs/\n  - a.md\n",
    "src/\n    the source code lives here\n",
    "| file | use |\n|---|---|\n| a.py | b |\n",
    "+------+\n| a.py |\n+------+\n",
    "```\n┌──────┐\n│ a.py │\n├──────┤\n└──────┘\n```\n",
    "```\ndef main():\n    x = a.b\n    print(x)\n```\n",
    "```\nsteps:\n  run: a.sh\n  with: b.sh\n```\n",
    "```sh\n./configure \\\n  --prefix=out/ \\\n  a.txt\n```\n",
    "```sh\ngrep  \\\n  -n  \\\n  a.txt\n```\n",
    "[realm]\n    example.com = EXAMPLE\n",
    "+------+\n| top  |\n| ...  |\n",
    "* Use the old client with\n  \\--use-http1\n",
    "\\__ \\/a\n\\__ \\/b\n",
    "```python\nvalue\n  a.b\n```\n",
    "```diff\n+-- a comment in SQL\n```\n",
  )

  expect texts_found(document) == []
}

test "a flat list counts if there's no tree, or if its fence says tree" {
  list = "src/  # code\nb.md"
  expect texts_found("```\n{list}\n```\n") == [list]
  expect texts_found("```\n{list}\n```\n{branched}") == [branched]
  expect texts_found("```tree\n{list}\n```\n{branched}") == [list, branched]
}

test "a drawing keeps its line ending" {
  expect found_in("a/\r\n└── b\r\n").map(found => (found.end, found.line_ending))
    == [("a/\r\n└── b".size, "\r\n")]
}

test "in a fence, words that a tree hangs from are part of it" {
  drawing = each("My Project\n└── a.py\nb.md", "My Project\n  src/\n    a.py", "a.py\nb.md")
  expect texts_found("```\n{drawing}\n```") == [drawing]
}

test "a caption or a note with a colon isn't part of a drawing" {
  drawing = each(branched, indented, "app/\n  src/: the code\n    a.py: starts it")
  caption = each("Layout:", "Note: the layout is:", "Note: it's big.", "See a.md: it has more")
  fence = each("", "```\n")
  expect texts_found("{fence}{caption}\n{drawing}\n{caption}\n{fence}") == [drawing]
}

test "settings with colons aren't drawings" {
  code = each("name: app\nmain: src/a.py", "app: \{\n  a.b\n}", "\"a.py\": 1,\n\"b.py\": 2")
  expect texts_found("```\n{code}\n```\n") == []
}

test "an outermost line with a colon is drawn if its neighbors have colons too" {
  drawing = each(
    "LICENSE: the terms\nsrc/: the code\n  a.py\nMakefile: builds it",
    "src: the code\n  lib: helpers\n    a.py\nMakefile: builds it",
    "src/: the code\nMakefile: builds it",
    "src/\n  a.py: starts it\nb.md\nMakefile: builds it",
  )

  expect texts_found("```\n{drawing}\n\nNote: there is more\n```", ["src"]) == [drawing]
}

test "an outermost line with a colon is drawn if it has a real name" {
  drawing = each(
    "LICENSE: the terms.\nsrc/\n  a.py\nb.md\nMakefile: builds it",
    "src: the code\n└── a.py\nMakefile: builds it",
    "src/\n  a.py\na: b.txt",
  )

  top: List<Text> = ["LICENSE", "Makefile", "a: b.txt", "b.md", "src"]
  expect texts_found("Note: see below\n{drawing}\nNote: there is more\n", top) == [drawing]
  expect texts_found("```tree\nsrc: the code\nold: gone\n```", top) == ["src: the code\nold: gone"]
}

test "a note is left out if its name is drawn already, or the drawing has a title" {
  drawing =
    each(branched, indented, "src/\n  a.py\nb.md", "My App\n  src/: the code\n  b.md: notes")
  note = each("src: start here", "Note: it's big")
  expect texts_found("```\n{drawing}\n{note}\n```", ["app", "b.md", "src"]) == [drawing]
  expect texts_found("```\n{branched}\nMakefile: run it\n```", ["Makefile"]) == [branched]
}

test "an outermost line that reads like a sentence is drawn if it has a real name" {
  top: List<Text> = ["Makefile", "b.md", "setup.py", "src"]
  drawing = "setup.py packs it\nsrc/\n  a.py\nb.md\n\nMakefile builds it"
  expect texts_found("```\n{drawing}\nb.md says more\n```", top) == [drawing]
  expect texts_found("src the code\n└── a.py\n", top) == ["src the code\n└── a.py"]
  expect texts_found("src/\n└── a.py\nb.md says more\n", top) == ["src/\n└── a.py"]
  expect texts_found("```sh\n./setup.py\nMakefile all\n```", top) == []
}

test "a note doesn't stand beside a title that has a colon too" {
  drawing = "app/: my project\n  a.py: starts it"
  expect texts_found("```\n{drawing}\nNote: it's small\n```", ["a.py"]) == [drawing]
}

test "in a fence, words that begin with real names make a plainly indented drawing" {
  drawing = each(
    "app/\n  src the code\n    a.py starts it\n  Makefile builds it",
    "src the code\n  a.py starts it\nMakefile builds it",
    "a.py\nb.md\nMakefile builds it",
  )

  expect texts_found("```\n{drawing}\n```", ["Makefile", "src"]) == [drawing]
  expect texts_found("src is all in\n  a.py\n", ["src"]) == []
}

test "a plainly indented drawing may have icons" {
  drawing =
    each("📦 app\n  📂 src\n    📄 a.py\n  📄 LICENSE", "📂 docs\n📂 src\n  📄 a.py\n📄 LICENSE")
  fence = each("", "```\n")
  expect texts_found("{fence}{drawing}\n{fence}", ["src"]) == [drawing]
}

test "a caption or a note with an emoji isn't part of a drawing" {
  drawing = each(branched, indented, "📦 app\n└── 📄 a.py", "📦 app\n  📄 a.py")
  caption = each("📁 Layout", "📁 Layout:", "🎉 That is all")
  expect texts_found("```\n{caption}\n{drawing}\n{caption}\n```") == [drawing]
}

test "a traceback isn't a drawing" {
  fence = each("", "```\n")
  traceback = "Traceback (most recent call last):\n  ...\nnet.Timeout: no reply"
  expect texts_found("{fence}{traceback}\n{fence}") == []
}

test "outside a fence, a title with a colon is a root if the line under it has one too" {
  drawing = "app: my project\n  a.py: starts it"
  expect texts_found(drawing) == [drawing]
  expect texts_found("Note: see below\n  src/\n    a.py") == ["  src/\n    a.py"]
}

test "a name that's drawn in the only subfolder may be drawn beside it too" {
  drawing = "LICENSE: ours\nMakefile: builds it\nsrc/\n  LICENSE"
  expect texts_found("```\n{drawing}\n```", ["LICENSE", "Makefile", "src"]) == [drawing]
}

test "a note that goes on over two lines isn't a folder" {
  expect texts_found("```\nNote: this is\n  the whole tree\n\n{branched}\n```") == [branched]
}

test "a Makefile's rule isn't a drawing, even if a folder has its target's name" {
  rule = each("test: build", "check: build", "test : build", "test docs: a.c", "a.o: a.c", "test:")
  recipe = each("./run.sh", "run.sh", "@./run.sh", "bin/run.sh", "run.sh all", "./run.sh\n\t./b.sh")
  fence = each("", "```\n", "```sh\n")
  real: List<Text> = ["b.sh", "bin/run.sh", "docs/a.md", "run.sh", "test/a.py"]
  expect texts_found("{fence}{rule}\n\t{recipe}\n", real) == []
}

test "a rule isn't a drawing if its tab became spaces, or its command is in that folder" {
  indent = each("\t", "  ", "    ")
  real = each("run_tests.sh", "test/run_tests.sh")
  expect texts_found("```\ntest: build\n{indent}./run_tests.sh\n```", ["test/", real]) == []
}

test "a sentence over a command isn't a drawing, and nor is a list of commands" {
  text = each("test it with\n    run.sh", "Run these\n  ./run.sh\n  ./b.sh", "./run.sh\n./b.sh")
  expect texts_found("```\n{text}\n```", ["run.sh", "test/a.py"]) == []
}

test "a line that looks like a rule is a folder if there's some sign of that" {
  drawing = each(
    "test: the tests\n\ta.py\n\tgone.py",
    "test the tests\n  a.py",
    "test/: the tests\n\tgone.py",
    "test: the tests\n\tgone.py: was here",
    "test: the tests\n\tgone/",
    "📂 test: the tests\n\tgone.py",
    "app: my project\n  run.sh\n  test",
  )

  expect texts_found("```\n{drawing}\n```", ["run.sh", "test/a.py"]) == [drawing]
  expect texts_found("```tree\ntest: all\n\tgone.py\n```", ["test/"]) == ["test: all\n\tgone.py"]
}

test "a caption over a drawing that begins with ./ isn't a rule" {
  expect texts_found("```\nLayout:\n  ./src\n    a.py\n```") == ["  ./src\n    a.py"]
}

test "a plain drawing is a tree even if its contents begin under their folder's comment" {
  document = "```\ncomponents/  # code\n           a.js\n{each("", "b.js\n")}```\n"
  expect found_in(document, ["components/a.js"]).map(found => found.likeness) == [:tree]
}
