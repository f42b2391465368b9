// When `update` leaves a drawing alone, and what only resembles such a case.
import server/scenarios { read_file, run_command, write_file }
import ../main {
  expect_forced, expect_refused, expect_updated, fenced, other_folder_refusal, with_project,
}
import ../projects { Ending, Folder, Icon, Look, reported, updated }
import ../refusals { Refusal }
import ../updating { Options }

// Expects `update` to leave the document as it is, for this reason, unless it's forced.
fn expect_left_alone(document: Str, paths: [Text], reason: Str) {
  with_project(document, paths, () => {
    result = run_command("update demo/README.md")
    expect result.exit_code == 1 and result.stdout.contains("left alone: {reason}")
    expect read_file("demo/README.md") == document
    expect_forced()
  })
}

const flat_list_refusal = "it's a flat list (mark its fence as tree, or see --force)"

type Few = Int where 0 <= it <= 5

fn numbered(stem: Str, count: Int) -> List<Text> { List.filled_by(count, at => "{stem}{at}.py") }

// Ways to write src/a.py that aren't understood, under a line for src/b.py.
table Disguise | text: Str {
  backticks    | "    `a.py`"
  link         | "    [a.py](src/a.py)"
  first_of_two | "    a.py, c.py"
  last_of_two  | "    c.py, a.py"
  whole_path   | "    src/a.py"
  from_dot     | "    ./src/a.py"
  too_far_in   | "     a.py"
}

table Joiner | text: Str {
  comma      | ", "
  slash      | "/"
  ampersand  | " & "
  plus       | " + "
  spaced     | " / "
  word       | " and "
}

type Count = Int where 2 <= it <= 4

// Lines that name nothing real, in a project that has a.py and src/, and ignores *.pt and out/.
table Absent | text: Str {
  missing    | "gone.py"
  ignored    | "best.pt  # the best"
  folder     | "out/\n│   └── a.py"
  wildcard   | "*.rs"
  deep       | "src/*.rs"
}

type Absents = List<Absent> where 1 <= it.size <= 4

test "each drawing that's left alone is given its own reason" with scenarios {
  document = fenced("a/\n├── x.py（入口）\n└── y.py")
    + fenced("b/\n├── `x.py`  # start\n└── y.py")
    + fenced("Output\nc/\n└── x.py")
    + fenced("d/\n└── gone.py")

  report: List<Text> = [
    "3: missing: a/x.py（入口）",
    "2: unmentioned: a/x.py",
    "2: left alone: a/x.py（入口） may be a/x.py with a comment"
      + " (put two spaces between them, or see --force)",
    "8: missing: b/`x.py`",
    "7: unmentioned: b/x.py",
    "7: left alone: `x.py` may stand for b/x.py (write each name alone and in line, or see --force)",
    "12: missing: Output",
    "12: unmentioned: README.md",
    "12: unmentioned: a/",
    "12: unmentioned: b/",
    "12: unmentioned: d/",
    "12: left alone: Output may be text, and not a name (move or remove it, or see --force)",
    "18: missing: d/gone.py",
    "17: left alone: nothing would be left of it",
  ]

  with_project(document, ["a/x.py", "a/y.py", "b/x.py", "b/y.py", "c/x.py", "d/.keep"], () => {
    expect_refused(report)
  })
}

test "a drawing is never wiped out" with scenarios {
  with_project("src/\n└── gone\n", ["src/.keep"], () => {
    result = run_command("update demo/README.md --force")
    expect result.exit_code == 1 and result.stdout.ends_with("nothing would be left of it\n")
  })
}

test "a sample .gitignore isn't made into a list of the folder" with scenarios {
  sample = fenced(each("dist/\n*.log\n.env", ".toolrc.json\n.toolrc.yml\npackage.json"))
  paths: List<Text> = ["a.log", "dist/a", "package.json", "src/a.py"]
  expect_left_alone(sample, paths, flat_list_refusal)
}

test "a list of files to copy isn't made into a list of the folder" with scenarios {
  caption = "Copy these to the server:\n\n"
  document = caption + fenced("app.py\nconfig.yml\nrequirements.txt")
  with_project(document, ["app.py", "config.yml", "requirements.txt", "test/t.py"], () => {
    report: List<Text> = [
      "4: unmentioned: README.md",
      "4: unmentioned: test/",
      "4: left alone: {flat_list_refusal}",
    ]

    expect_refused(report)

    forced = run_command("update -n --force demo/README.md")
    expect forced.exit_code == 0 and forced.stderr.contains("unmentioned: test/")
    expect forced.stdout
      == caption + fenced("test/\napp.py\nconfig.yml\nREADME.md\nrequirements.txt")
  })
}

// A flat list has nothing but its names to show that it's a drawing.
test "a flat list changes only if it's marked or forced" (right: Few, gone: Few, new: Few)
    with projects {
  options = Options { tidy: each(false, true), force: each(false, true) }
  language = each("", "text", "tree")
  gap = each("  ", " ")
  listed = numbered("a", right + 1) + numbered("b", gone) + ["*.log{gap}# logs"]
  document = "```{language}\n{listed.join("\n")}\n```\n"
  result = updated(document, numbered("a", right + 1) + numbered("c", new), options)
  needs_work = gone > 0 or new > 0 or (options.tidy and gap == " ")
  is_refused = needs_work and language != "tree" and not options.force
  expect (result.text != document) == (needs_work and not is_refused)
  expect result.is_complete == not is_refused
  expect reported(result, "left alone: it's a flat list").size == if is_refused { 1 } else { 0 }
}

test "a drawing of some other folder is left alone, unless it's forced" with scenarios {
  with_project("app/\n└── b  # precious\n", [], () => {
    expect_refused([
      "2: missing: b",
      "1: unmentioned: README.md",
      "1: left alone: {other_folder_refusal}",
    ])
    expect_forced()
    expect read_file("demo/README.md") == "app/\n└── README.md\n"
  })
}

test "among several drawings, one that shares a name by chance is left alone" with scenarios {
  template = "new-app/\n├── README.md\n├── b\n└── c\n"
  with_project("{template}\n.\n└── README.md\n", ["z"], () => {
    expect run_command("update demo/README.md").exit_code == 1
    expect read_file("demo/README.md") == "{template}\n.\n├── README.md\n└── z\n"
  })
}

test "a drawing of a folder that hasn't been built is left alone" with scenarios {
  project = fenced(".\n├── index.html\n├── README.md\n└── src/")
  built = fenced("dist/\n├── index.html  # the built page\n└── assets/")
  expect_left_alone(project + built, ["index.html", "src/a.js"], "it seems to show some other")
}

test "the comments of a folder that's gone don't pass to the project's files" with scenarios {
  document = fenced("docs/\n├── README.md  # how the docs are built\n└── guide.md   # the guide")
  with_project(document, ["src/a.py", "setup.py"], () => {
    report: List<Text> = [
      "4: missing: guide.md",
      "2: unmentioned: setup.py",
      "2: unmentioned: src/",
      "2: left alone: {other_folder_refusal}",
    ]

    expect_refused(report)
  })
}

test "an absent folder's drawing doesn't gain the project's names" with scenarios {
  document = fenced("checkpoints/\n├── best.pt\n└── last.pt")
  report: List<Text> = [
    "3: note: best.pt is ignored and absent",
    "4: note: last.pt is ignored and absent",
    "2: unmentioned: README.md",
    "2: unmentioned: src/",
    "2: left alone: {other_folder_refusal}",
  ]

  with_project(document, ["src/a.py"], () => {
    write_file("demo/.gitignore", "*.pt\n")
    expect_refused(report)
  })
}

test "a tree under an unknown name loses lines just if it's mostly right, alone or not" (
  right: Few,
  gone: Few,
  new: Few,
) with projects {
  lines = (numbered("a", right) + numbered("b", gone) + ["*.log"]).map(name => "├── {name}\n")
  other = each("", ".\n└── ...\n\n")
  title = each("out/", "app/out/", "<project>/", "top/")  // The last is the real folder's name.
  document = "{other}{title}\n{lines.join("")}"
  real = numbered("a", right) + numbered("c", new)
  result = updated(document, real, Options {})
  expect result.is_complete == ((gone == 0 and right > 0) or right >= gone + new)
  expect result.is_complete or result.text == document
  expect updated(document, real, Options { force: true }).is_complete
}

test "a lone tree with no title needs just one name that fits" (right: Few, gone: Few, new: Few)
    with projects {
  lines = (numbered("a", right) + numbered("b", gone) + ["*.log"]).map(name => "├── {name}\n")
  document = each(".\n", "./\n", "") + lines.join("")
  result = updated(document, numbered("a", right) + numbered("c", new), Options {})
  expect result.is_complete == (gone == 0 or right > 0)
}

test "a titled drawing gains the project's names only if something that it draws is there" (
  absents: Absents,
  tidy: Bool,
) with projects {
  title = each("checkpoints/", "~/.config/app/", "<run>/")
  document = "{title}\n" + absents.map(absent => "├── {absent.text}\n").join("")
  real: List<Text> = ["a.py", "src/b.py"]
  gitignore = "*.pt\nout/"
  result = updated(document, real, Options { tidy }, gitignore)
  expect result.text == document
  expect reported(result, "left alone: ") == [Refusal.other_folder.reason()]
  expect updated(document, real, Options { tidy, force: true }, gitignore).text.contains("a.py\n")
  if absents.has(:missing) { return }

  // It's no longer stale, no longer titled, or has something that's there.
  other = each(
    "{document}└── ...\n",
    document.replace(title, "."),
    "{document}└── a.py\n",
    "{document}└── *.py\n",
  )

  expect updated(other, real, Options { tidy }, gitignore).is_complete
}

test "a drawing is left alone if a missing name may be a real one with a comment" with scenarios {
  (line, reason) = each(
    ("src/（代码）\n│   └── a.py", "src/（代码） may be src"),
    ("src/#code\n│   └── a.py", "src/#code may be src"),
    ("src/\n│   └── a.py入口", "src/a.py入口 may be src/a.py"),
    ("src/\n│   ├── ...\n│   └── a.py//start", "src/a.py/start may be src/a.py"),
  )

  expect_left_alone(".\n├── {line}\n└── README.md\n", ["src/a.py"], "{reason} with a comment")
}

test "a name that only begins like another is removed as usual" with scenarios {
  gone = each("a-old", "a.py", "a(1).txt", "b(1)", "\"a#1\"")
  was = ".\n├── {gone}\n├── b\n└── README.md\n"
  expect_updated(was, ["a", "b"], ".\n├── a\n├── b\n└── README.md\n")
}

test "a drawing is left alone if a line that would go may stand for a real path" with scenarios {
  (lines, drawn) = each(
    ("└── `src/`  # code\n    └── a.py  # start", "`src/`"),
    ("└── src/\n    └── a.h, a.py  # start", "a.h, a.py"),
    ("└── ./src\n    └── ./src/a.py  # start", "./src/a.py"),
  )

  paths: List<Text> = ["src/a.h", "src/a.py"]
  expect_left_alone(".\n├── README.md\n{lines}\n", paths, "{drawn} may stand for src")
}

test "however a name is disguised, its comment isn't dropped while it exists" with projects {
  comment = each("  # start", " <- start", ": start")
  document = "```tree\n.\n  src/\n    b.py\n{each(Disguise.all).text}{comment}\n```\n"
  result = updated(document, ["src/a.py", "src/b.py"], Options {})
  expect result.text == document and not result.is_complete

  result_if_gone = updated(document, ["src/b.py"], Options {})
  expect result_if_gone.text == "```tree\n.\n  src/\n    b.py\n```\n"
}

test "a drawing is left alone if a line has two names" with scenarios {
  (line, reason) = each(
    ("foo.c/h  # parser", "foo.c/h may stand for src/foo.c"),
    ("a.py & b.py  # both", "a.py & b.py may stand for src/b.py"),
  )

  paths: List<Text> = ["src/foo.c", "src/foo.h", "src/a.py", "src/b.py", "src/main.c"]
  expect_left_alone(fenced("src/\n├── {line}\n└── main.c"), paths, reason)
}

test "however real names are joined on a line, an update doesn't part them from their comment" (
  count: Count,
  joiner: Joiner,
  folder: Folder,
  look: Look,
  icon: Icon,
  ending: Ending,
) with projects {
  joined = numbered("a", count)
  line = icon.text + joined.join(joiner.text) + ending.text
  root = if folder is :top { "." } else { folder.path }
  document = "```tree\n{root}\n{look.tee}{line}\n{look.corner}z.py\n```\n"
  real = (joined + ["z.py"]).map(name => folder.path + name)
  result = updated(document, real, Options {})
  expect result.text == document and not result.is_complete
  expect updated(document, real, Options { force: true }).is_complete
}

test "two names stop an update wherever the first one's slash or joiner is" with projects {
  line = each(
    "src/a.py/h",
    "src/a.py/*",
    "src/a.py/ h",
    "*/\n    └── a.py/h",
    "src/\n    ├── a.py\n    └── a.py/h",
    "src/a.py & b.py\n└── src/\n    └── gone",
    "src/\n    └── a.py & b.py, c.py",
  )

  document = ".\n├── z\n└── {line}\n"
  result = updated(document, ["src/a.py", "src/b.py", "z"], Options {})
  expect result.text == document
  expect reported(result, "left alone: ") is [reason] and reason.contains("may stand for src/")
}

test "what only resembles two names doesn't stop an update" with projects {
  line = each(
    "gone.py/h",
    "LICENSE/h",
    "v1.x/gone",
    "a.py/  # was a folder",
    "\"a.py/h\"",
    "a.py and its tests",
    "a.py & z",
    "a.py  & b.py",
    "a.py  # x & b.py",
    "LICENSE & b.py",
    "v1.x & b.py",
  )

  real: List<Text> = ["LICENSE", "a.py", "b.py", "v1.x/", "z"]
  expect updated(".\n├── {line}\n└── z\n", real, Options {}).is_complete
}

test "a drawing is left alone if a missing name may be a word beside it" with scenarios {
  document = each("Output\nsrc/\n└── a.py\n", fenced(".\n├── README.md\n└── src/\n\nOutput"))
  expect_left_alone(document, ["src/a.py"], "Output may be text")
}

test "a word that stands among the other entries is removed as usual" with scenarios {
  gone = each("LICENSE", "Makefile builds it", "old\n  b.py", "\nold.py", "\nLICENSE  # terms")
  kept = "src/\n  a.py"
  expect_updated(fenced("README.md\n{gone}\n{kept}"), ["src/a.py"], fenced("README.md\n{kept}"))
}
