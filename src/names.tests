fn split(text: Str) -> (Text, Text) {
  label = Label.read(text)
  (label.name.written, label.comment)
}

test "a comment follows a marker, a wide gap or a plain path" {
  comment = each("# the code", "// the code", "<- the code", "← the code", "- the code", "(old)")
  expect split("src {comment}") == ("src", comment)
  expect split("src  the code") == ("src", "the code")
  expect split("src\tthe code") == ("src", "the code")
  expect split("src/ the code") == ("src/", "the code")
  expect split("main.py starts it") == ("main.py", "starts it")
}

test "a name may hold spaces and markers" {
  name = each("My Notes.txt", "My Music/", "C#", "a--b", "(auth)/", "#draft#")
  expect split(name) == (name, "")
  expect split("{name}  # kept") == (name, "# kept")
}

test "dots are an omission mark" {
  mark = each("...", "…", "⋮", ". . .", "[...]", "(...)", ".../", "... and more", "etc...")
  expect Label.read(mark).name.kind == :omission
  expect split("{mark} # the rest") == (mark, "# the rest")
}

expect Label.read("... more in src/ and lib/").name.kind == :omission

test "wildcards are told from literal names" {
  expect Name.read(each("*.py", "v?", `*.{js,ts}`, "<name>/", "a/.../b", "a/...")).kind == :wildcard
  expect Name.read(each("[id].tsx", "[...slug]", ".env", "a..b")).kind == :literal
}

expect Name.read("./src//main/").segments == ["src", "main"]

test "a quoted name is literal, whatever it holds" (name: Text, is_folder: Bool) {
  written = quoted(name) + if is_folder { "/" } else { "" }
  label = Label.read("{written} # kept")
  expect label.name.kind == :literal and label.name.segments == segments_of(name)
  expect label.comment == "# kept"
}

test "a colon right after a name begins a comment" {
  name = each("src", "src/", "My Notes.txt", "*.py", "...", "\"a: b\"", "a:b")
  expect split("{name}: the code: all of it") == (name, "the code: all of it")
  expect Label.read("{name}:", has_branch: true).name.written == name
}

expect split("Layout:") == ("Layout:", "")
expect split("src : the code") == ("src", ": the code")
expect split("src # note: old") == ("src", "# note: old")

fn possible_names(text: Str) -> List<Text> {
  possible_spans(text, has_branch: false).map(span => Label.cut(text, span).name.written)
}

test "a name is lengthened across colons and spaces" {
  expect possible_names("a - b.mp3  #song") == ["a - b.mp3  #song", "a - b.mp3", "a -", "a"]
  expect possible_names("a: b:  c") == ["a: b:  c", "a: b:", "a: b", "a:", "a"]
  expect Label.cut("a - b.mp3  # song", Span { start: 0, end: 9 }).comment == "# song"
}

test "one emoji before a name is an icon" {
  icon = each("📂 ", "📜", "🗂 ", "⚙\u{fe0f}  ", "👩🏽\u{200d}💻 ", "🇯🇵 ", "1\u{fe0f}\u{20e3} ")
  name = each("src", "(auth)/", "*.py", "...", ".env", "\"a  b\"", "📁 x")
  label = Label.read("{icon}{name}  # kept")
  expect (label.icon, label.name.written, label.comment) == (icon, name, "# kept")
}

test "digits, other signs and an emoji with no name after it aren't icons" {
  text = each("1 a.txt", "*.py", "日 a.txt", "€ a.txt", "📁", "📁/", "📁  # kept", "📁: kept")
  expect Label.read(text).icon == ""
}

expect Label.read(quoted("\u{20e3}")).name.segments == ["\u{20e3}"]
expect possible_names("📁 x y") == ["📁 x y", "x y", "📁 x", "x", "📁"]

test "a label loses none of its text" (text: Text) {
  label = Label.read(text)
  expect "{label.icon}{label.name.written}{label.gap}{label.comment}" == text
}

test "a full-width colon begins a comment, with or without a space after it" {
  name = each("src", "src/", "文档", "My Notes.txt", "*.py", "...", "\"a：b\"")
  expect split("{name}：{each("", " ")}代码：全部") == (name, "代码：全部")
  expect split("{name} ：代码") == (name, "：代码")
}

expect split("目录结构：") == ("目录结构：", "")
expect possible_names("a：b.txt：说明") == ["a：b.txt：说明", "a：b.txt", "a"]
