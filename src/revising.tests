import system { FakeDisk }
import ./helpers { drawing_of, tree_of }
import ./comparing

with Fs, Disk, FileInfo, FileControl = FakeDisk.new()

// Returns the revised names in order, with a > for each level of depth.
fn revised(text: Str, paths: [Text], gitignore: Str = "") -> Text {
  var tree = tree_of(paths, gitignore)
  entries = revise(comparing.compare(edit tree, drawing_of(text)))
  entries.map(entry => ">".repeat(entry.depth) + entry.label.name.written).join(" ")
}

test "a missing folder leaves with all that's in it, and a new one isn't opened" {
  expect revised("a\nold/\n  b\n  ...", ["a", "new/c"]) == "new/ a"
}

test "a folder that became a file loses its slash and its contents" {
  expect revised("a/\n  b\nc", ["a", "c"]) == "a c"
}

test "new names follow the author's order" {
  expect revised("z/\na\nm", ["z/", "a", "m", "K", "y/"]) == "y/ z/ a K m"
  expect revised("a\nm/\nz", ["a", "m/", "z", "K", "y/"]) == "a K m/ y/ z"
  expect revised("Z\na", ["Z", "a", "K", "b"]) == "K Z a b"
  expect revised("m\nz\na/", ["m", "z", "a/", "n", "b/"]) == "m n z a/ b/"
}

test "an ignored name keeps its place in the author's order" {
  paths: List<Text> = ["src/", "a", "b", "z"]
  expect revised("out/\nsrc/\na\nz", paths, "out") == "out/ src/ a b z"
  expect revised("out\nsrc\na\nz", paths, "out") == "out src a b z"
  expect revised("src/\na\nout\nz", paths, "out") == "src/ a b out z"
  expect revised("src/\ntest.log\nz", paths, "*.log") == "src/ a b test.log z"
}

test "new names go last if the author's order is their own" {
  expect revised("m\na\nz", ["m", "a", "z", "b", "y/"]) == "m a z y/ b"
}

test "new names land in their own folder when several end together" {
  expect revised(".\n  a/\n    b/\n      c", ["a/b/c", "a/b/d", "a/e", "f"])
    == ". >a/ >>b/ >>>c >>>d >>e >f"
}

test "folders get no slash if the author gives them none" {
  expect revised("app/\n  src\n    a", ["src/a", "test/b"]) == "app/ >src >>a >test"
}

test "a name is quoted only if it would be misread" {
  plain = each("a.py", "LICENSE", "My Notes.txt", "[id].tsx", "+page.svelte", "日本.md", "-x")
  expect name_for(plain, has_slash: false).written == plain

  odd = each("*.py", "...", "a # b", "a  b", " a", "#a", "├── a", "```", "a\nb", "\"a\"", "a:")
  expect name_for(odd, has_slash: false).written == names.quoted(odd)
}

test "any name is read back as itself" (name: Text, has_slash: Bool, branch: Bool) {
  if name is "" | "." or name.has('/') { return }  // No folder can hold these.
  row = Row.read((if branch { "└── " } else { "" }) + name_for(name, has_slash).written)
  label = Label.read(row.text)
  expect not row.is_remark() and label.comment == ""
  expect label.name.kind == :literal and label.name.segments == [name]
}

test "icons take no part in the order, and a new name that seems to have one is quoted" {
  expect revised("📜 a\n📄 c\n📂 e", ["a", "b", "c", "d", "e"]) == "a b c d e"
  expect revised("a\nc", ["a", "b: x.txt", "c", "📁 x.txt"]) == `a "b: x.txt" c "📁 x.txt"`
}
