fn split(text: Str) -> (Text, Text) {
  label = Label.read(text)
  (label.name.written, label.comment)
}

test "a comment follows a marker, a wide gap or a plain path" {
  comment = each("# the code", "// the code", "<- the code", "← the code", "- the code", "(old)")
  expect split("src {comment}") == ("src", comment)
  expect split("src  the code") == ("src", "the code")
  expect split("src\tthe code") == ("src", "the code")
  expect split("src/ the code") == ("src/", "the code")
  expect split("main.py starts it") == ("main.py", "starts it")
}

test "a name may hold spaces and markers" {
  name = each("My Notes.txt", "My Music/", "C#", "a--b", "(auth)/", "#draft#")
  expect split(name) == (name, "")
  expect split("{name}  # kept") == (name, "# kept")
}

test "dots are an omission mark" {
  mark = each("...", "…", "⋮", ". . .", "[...]", "(...)", ".../", "... and more", "etc...")
  expect Label.read(mark).name.kind == :omission
  expect split("{mark} # the rest") == (mark, "# the rest")
}

expect Label.read("... more in src/ and lib/").name.kind == :omission

test "wildcards are told from literal names" {
  expect Name.read(each("*.py", "v?", `*.{js,ts}`, "<name>/", "a/.../b", "a/...")).kind == :wildcard
  expect Name.read(each("[id].tsx", "[...slug]", ".env", "a..b")).kind == :literal
}

expect Name.read("./src//main/").segments == ["src", "main"]

test "a quoted name is literal, whatever it holds" (name: Text, is_folder: Bool) {
  written = quoted(name) + if is_folder { "/" } else { "" }
  label = Label.read("{written} # kept")
  expect label.name.kind == :literal and label.name.segments == segments_of(name)
  expect label.comment == "# kept"
}

test "a name is lengthened only across single spaces" {
  once = Label.read("a - b.mp3  # song").lengthened() else panic("it has a longer reading")
  twice = once.lengthened() else panic("it has a longer reading")
  expect twice.name.written == "a - b.mp3" and twice.comment == "# song"
  expect twice.lengthened() is none
}

test "a label loses none of its text" (text: Text) {
  label = Label.read(text)
  expect "{label.name.written}{label.gap}{label.comment}" == text
}
