test "each kind of wildcard matches what it should, and not more" {
  (segment, name, other) = each(
    ("*.py", ".a.py", "a.pyc"),
    ("v?", "v1", "v10"),
    ("log[0-9]", "log7", "logs"),
    (`*.{js, ts}`, "a.ts", "a.rs"),
    ("<name>.md", "a.md", "a.txt"),
    (`ch{01..12}.md`, "ch03.md", "a.md"),
    (`{{ name }}.py`, "a.py", "a.md"),
    (`{a,b}`, `{a,b}`, "c"),
  )

  expect Wildcard.read(segment).matches(name) and not Wildcard.read(segment).matches(other)
}

expect Wildcard.read(`{a,b}`.repeat(11)) fails Unreadable { .. }
expect Wildcard.read("*[[:odd:]]").matches("a") fails Unreadable { .. }
