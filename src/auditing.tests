test "a line that only moved, or got another branch or gap, hasn't left" {
  was: List<Str> = ["├── a.py   # one", "│          two", "└── \"./b c\"/ # three\r"]
  now: List<Str> = ["|-- new", "|-- b c  # three", "`-- a.py # one", "         two"]
  expect unshown_lines(was, now, []) == []
}

test "a line that leaves has to be shown, unless it's just a name" {
  name = each("a.py", "src/", "src/:", "📄 a.py", "📜a.py", "*.py", "...", "My Notes.txt", "")
  expect unshown_lines(["└── {name}"], [], []) == []

  line = each(
    "a.py（入口）",
    "a.py入口",
    "a.py✅",
    "a.py#start",
    "a:b",
    "# note",
    "：note",
    "←note",
    "docs old",
    "a b c.d",
  )
  expect unshown_lines(["x", "│   └── {line}"], ["x"], ["missing: x"]) == [1]
  expect unshown_lines(["x", "│   └── {line}"], ["x"], ["missing: old/{line}"]) == []
}

test "each copy of a line counts" {
  expect unshown_lines(["a # b", "  a # b"], ["a # b"], []) == [1]
}

test starts_before_comments {
  "a.py（入口）" => ["a.py", "a.py（入口"]
  "a.py入口"     => ["a.py"]
  "src/代码"     => ["src/"]
  "a//b"         => ["a"]
  "café"         => []
  "#a-b_c d.e"   => []
}
