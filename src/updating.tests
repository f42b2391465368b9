// Tries a whole check and update against the model in projects.tests, and the check before saving.
// The tests of each topic are in topics/.
import system { FakeDisk }
import ./helpers { tree_of }
import ./projects {
  Look, Project, Thing, after, all_compared, before, expect_differences, expect_dropped,
  expect_unchanged_if_correct, model_draw, read_back, reported, updated, updated_under_title,
}

with Fs, Disk, FileInfo, FileControl = FakeDisk.new()

test "a check and an update agree with the model" (things: List<Thing>, look: Look, tidy: Bool) {
  project = Project.of(things)
  document = before + model_draw(project.drawn, look) + after
  result = updated_under_title(document, project, tidy)
  expect result.is_complete
  expect_differences(result, project)
  expect_dropped(result, project.gone)
  expect_unchanged_if_correct(result, project, document, tidy)

  expect result.text.starts_with(before) and result.text.ends_with(after)
  lines = read_back(result)
  kept = project.kept()
  expect lines.map(line => line.0).sorted() == (kept + project.unmentioned).sorted()
  for (path, about) in lines {
    expect about == if kept.has(path) { path } else { none }
  }

  again = updated(result.text, project.real, Options { tidy })
  expect again.text == result.text
  expect reported(again, "missing: ").is_empty() and reported(again, "unmentioned: ").is_empty()
}

test "the check before saving refuses each kind of wrong redrawing" {
  was = ".\n├── a  # one\n├── b\n└── gone"
  var tree = tree_of(["a", "b"])
  chosen = all_compared(edit tree, was)
  right = ".\n├── a  # one\n└── b"
  confirm(edit tree, right, [Redrawn { start: 0, end: right.size, position: 0 }], chosen)

  wrong = each(
    ".\n├── a\n└── b  # one",
    ".\n├── a\n└── b",
    ".\n├── a  # two\n└── b",
    ".\n└── a  # one",
    was,
    "{right}\n\nMore.",
    "Nothing.",
  )

  redrawn = Redrawn { start: 0, end: wrong.size, position: 0 }
  expect confirm(edit tree, wrong, [redrawn], chosen) fails ReadsWrongly { line: 1 }
}
