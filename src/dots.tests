import system { FakeDisk }
import ./comparing { differences }

with Fs, Disk, FileInfo, FileControl = FakeDisk.new()

// How each spelling of dots reads in each place: as a mark, or else as a name.
table Spelling | text: Str | alone: Bool | in_range: Bool | against_word: Bool | in_path: Bool {
  periods      | "..."     | true        | true           | true               | true
  ellipsis     | "…"       | true        | true           | true               | true
  raised       | "⋯"       | true        | true           | true               | true
  upright      | "⋮"       | true        | true           | false              | true
  middle       | "···"     | true        | true           | true               | false
  two_middle   | "··"      | false       | false          | false              | false
}

test "each spelling of dots counts just where it should" {
  dots = each(Spelling.all)
  (line, covers) = each(
    (copy dots.text, dots.alone),
    ("a.py {dots.text} z.py", dots.in_range),
    ("more{dots.text}", dots.against_word),
    ("{dots.text}/*.md", dots.in_path),
  )

  expect differences(".\n├── a.py\n└── {line}", ["a.py", "b.md"]).has("unmentioned b.md")
    == not covers
}

test "only the two usual spellings of dots win over a real name" {
  dots = each(Spelling.all)
  found = differences(".\n└── more{dots.text}", ["more{dots.text}", "b.md"])
  expect found.is_empty() == (dots is :periods | :ellipsis)
}
