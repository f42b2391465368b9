// Describes each entry by its depth, its name and its comments.
fn outline(text: Str) -> List<Text> {
  Drawing.read(text.lines().map(line => Row.read(line))).entries.map(entry => {
    (["{entry.depth} {entry.label.name.written}"] + entry.comments()).join(" ")
  })
}

test "every style gives the same tree" {
  text = each(
    "app/\n├── src/\n│   └── a.py\n└── b.md",
    "app/\n  ├─src/\n  │ └─a.py\n  └─b.md",
    "app/\n|-- src/\n|   `-- a.py\n`-- b.md",
    "app/\n  src/\n    a.py\n  b.md",
    "app/\n\tsrc/\n\t\ta.py\n\tb.md",
    "app/\n+---src/\n|       a.py\n\\---b.md",
    "app/\n└── src/\n    ├── a.py\n ├── b.md",
  )

  expect outline(text) == ["0 app/", "1 src/", "2 a.py", "1 b.md"]
}

test "a comment may go on for several lines" {
  text = """
    ├── data/      <- What goes in,
    │   │             and what comes out.
    │   └── raw/   # never edited
    │              # by hand
    └── a.py
          # starts it
    """

  expect outline(text) == [
    "0 data/ <- What goes in, and what comes out.",
    "1 raw/ # never edited # by hand",
    "0 a.py # starts it",
  ]
}

test "a remark that lines up with the next name belongs to it" {
  expect outline("├── a  # first\n│\n│   # second\n└── b") == ["0 a # first", "0 b # second"]
  expect outline("src/  # code\n  # entry\n  a.py") == ["0 src/ # code", "1 a.py # entry"]
}

test "a child that's indented as far as its parent's comment is still a child" {
  expect outline("a/  # code\n    b.py") == ["0 a/ # code", "1 b.py"]
}

test "dots in place of a branch belong with the branches beside them" {
  expect outline(".\n├── a\n...\n└── z") == ["0 .", "1 a", "1 ...", "1 z"]
  expect outline(".\n...\n└── z") == ["0 .", "1 ...", "1 z"]
  expect outline(".\n├── a\n.\n.") == ["0 .", "1 a", "1 .", "1 ."]
  expect outline("src/\n└── a\n...") == ["0 src/", "1 a", "0 ..."]
  expect outline("├── src/\n│   ...\n└── z") == ["0 src/", "1 ...", "0 z"]
}

test "rows after the last entry aren't part of the drawing" {
  drawn = ["a/", "  b", "", "# the end"].map(line => Row.read(line))
  expect Drawing.read(drawn).rows.size == 2
}
