import ./helpers { drawing_of }

fn redrawn(text: Str) -> Text {
  drawing = drawing_of(text)
  draw(drawing.entries, Style.of(drawing)).join("\n")
}

test "a tidy drawing comes back the same, in any style" {
  lines = each(
    "app/\n├── src/      # code\n│   └── a.py  # start\n└── b.md",
    "app/\n├── src/\n│\u{a0}\u{a0} └── a.py\n└── b.md",
    "  app/\n   ├─src/\n   │  ╰─a.py\n   ╰─b.md",
    "app/\n ┣ src/\n ┃ ┗ a.py\n ┗ b.md",
    "|-- src/\n|   `-- a.py\n`-- b.md",
    "|-- src/\n|   |-- a.py\n|-- b.md",
    "+---src/\n|   \\---a.py\n\\--- -b.md",
    "src/\n└── a.py\n\ntest/\n└── b.py",
    "app/\n    src/          # code\n        a.py\n\n    # Notes\n    b.md          # notes",
    "\tapp/\n\t\tsrc/\n\t\t\ta.py",
  )

  text = lines.replace("\n", each("\n", "  \n")).replace("\n  \n", "\n\n")
  expect redrawn(text) == text
}

test "branches are corrected" {
  expect redrawn("app/\n└── src/\n    ├── a.py\n    ...\n├── b/\n│   ├── c")
    == "app/\n├── src/\n│   ├── a.py\n│   └── ...\n└── b/\n    └── c"
}

test "comments line up in their usual column, or further right if a name needs it" {
  expect redrawn("a      # 1\nb # 2\nc      # 3") == "a      # 1\nb      # 2\nc      # 3"
  expect redrawn("a  # 1\nlonger # 2\nthe-longest") == "a       # 1\nlonger  # 2\nthe-longest"
  expect redrawn("日本 # 1\na\t# 2") == "日本  # 1\na     # 2"
}

test "a comment's further lines move with it, and the bars beside them are corrected" {
  before = """
    ├── data/ <- What goes in,
                 and what comes out.
        └── raw/ <- Never edited.

        # Code
    └── a.py
    """

  after = """
    ├── data/     <- What goes in,
    │   │            and what comes out.
    │   └── raw/  <- Never edited.
    │
    │   # Code
    └── a.py
    """

  expect redrawn(before) == after and redrawn(after) == after
}

test "a comment after a colon stays against its name, and doesn't move the others" {
  text = each(
    "├── src/:\n│   └── a-long-name.py:   starts it\n├── b  # one\n└── c  # two",
    "├── a: one\n├── b: two\n└── c      # three",
    "├── a.py: starts it,\n│         and stops it\n└── b        # other",
    "src/: the code\n      # all of it\n    # Entry\n    a.py          # starts it",
    "a/: the code\n    # Entry\n    a.py  # starts it",
  )

  expect redrawn(text) == text
}
