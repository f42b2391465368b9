// These tests run the real main on a simulated machine.
import server/scenarios {
  CommandResult, check_all_or_nothing, check_concurrent, read_file, run_command, start_command,
  write_file,
}

const readme = """
  # Demo

  ```
  demo/
  ├── src/
  │   ├── main.py  # starts it
  │   └── old.py   # parses dates
  └── README.md
  ```

  """

// Runs a scene on a machine that has demo/README.md, and these other files in demo/.
fn with_project(document: Str, paths: [Text], scene: fn()) {
  scenarios.run(main, autostart: false, files: [("demo/README.md", document.bytes)], () => {
    for path in paths { write_file("demo/{path}", "") }
    scene()
  })
}

fn trouble(message: Str) -> CommandResult {
  CommandResult { exit_code: 2, stderr: "treecheck: {message}\n" }
}

fn no_drawing_in(document: Str) -> CommandResult {
  trouble("{document}: {Trouble.no_drawing.message()}")
}

test "check is silent about a correct drawing" with scenarios {
  with_project(readme, ["src/main.py", "src/old.py"], () => {
    expect run_command("check demo/README.md") == CommandResult {}
  })
}

test "check reports each difference at its line" with scenarios {
  with_project(readme, ["src/main.py", "src/new.py", "docs/a.md"], () => {
    stdout =
      report_of(["7: missing: src/old.py", "4: unmentioned: docs/", "5: unmentioned: src/new.py"])

    expect run_command("check demo/README.md") == CommandResult { exit_code: 1, stdout }
  })
}

test "another folder and one drawing can be chosen" with scenarios {
  with_project(".\n└── README.md\n\n.\n└── a\n", ["other/a"], () => {
    expect run_command("check demo/README.md --dir demo/other --drawing 2") == CommandResult {}
    expect run_command("check demo/README.md --dir demo/other").exit_code == 1
    expect run_command("check demo/README.md --drawing 3")
      == trouble("demo/README.md: there's no drawing 3: it has 2 drawings")
  })
}

test "what can't be read is trouble, and never a pass" with scenarios {
  with_project(readme, ["empty.md"], () => {
    write_file("latin.md", [0xe9])
    expect run_command("check nothing.md") == trouble("nothing.md: no such file or folder")
    expect run_command("check demo/README.md -d nowhere")
      == trouble("nowhere: no such file or folder")
    expect run_command("check latin.md").exit_code == 2
    expect run_command("check demo/empty.md") == no_drawing_in("demo/empty.md")
  })
}

test "a name can't send control characters to the terminal" with scenarios {
  with_project(".\n└── README.md", ["a\u{1b}[2J"], () => {
    expect run_command("check demo/README.md").stdout == report_of(["1: unmentioned: a\u{fffd}[2J"])
  })
}

test "hidden and ignored names needn't be drawn, unless --all is given" with scenarios {
  paths: List<Text> = [".env", ".git/HEAD", "out/a", "src/main.py", "src/old.py", "src/main.pyc"]
  with_project(readme, paths, () => {
    write_file("demo/.gitignore", "out/\n")
    write_file("demo/src/.gitignore", "*.pyc\n")
    expect run_command("check demo/README.md") == CommandResult {}
    expect run_command("check demo/README.md --all").stdout
        .lines()
        .map(line => line.cut_last(' ').1)
      == [".env", ".gitignore", "out/", "src/.gitignore", "src/main.pyc"]
  })
}

test "a drawn name that exists may be hidden or ignored, and a hidden one can be missing"
    with scenarios {
  with_project(".\n├── .env\n├── .gone\n└── out/\n", ["out/a"], () => {
    write_file("demo/.env", "")
    write_file("demo/.gitignore", "out/\nREADME.md\n")
    expect run_command("check demo/README.md").stdout == report_of(["3: missing: .gone"])
  })
}

const stale_paths: List<Text> = ["src/main.py", "src/dates/parse.py"]

const updated_readme = """
  # Demo

  ```
  demo/
  ├── src/
  │   ├── dates/
  │   └── main.py  # starts it
  └── README.md
  ```

  """

const stale_report = report_of([
  "7: missing: src/old.py",
  "5: unmentioned: src/dates/",
  "7: dropped the comment on src/old.py: # parses dates",
])

test "update redraws the tree, and shows the comments that it drops" with scenarios {
  with_project(readme, stale_paths, () => {
    expect run_command("update demo/README.md")
      == CommandResult { stdout: stale_report + saved_line }
    expect read_file("demo/README.md") == updated_readme
    expect run_command("check demo/README.md") == CommandResult {}
    expect run_command("update demo/README.md --tidy") == CommandResult {}
  })
}

test "a dry run prints the new document and saves nothing" with scenarios {
  with_project(readme, stale_paths, () => {
    expect run_command("update -n demo/README.md")
      == CommandResult { stdout: updated_readme, stderr: stale_report }
    expect read_file("demo/README.md") == readme
  })
}

test "a ragged drawing with the right paths changes only with --tidy" with scenarios {
  ragged = "\u{feff}.  \r\n└── a # one\r\n├── README.md    # two"
  with_project(ragged, ["a"], () => {
    note = report_of(["1: note: the paths are right, but --tidy would straighten the layout"])
    expect run_command("update demo/README.md") == CommandResult { stdout: note }
    expect read_file("demo/README.md") == ragged
    expect run_command("update demo/README.md --tidy").exit_code == 0
    expect read_file("demo/README.md")
      == "\u{feff}.\r\n├── a          # one\r\n└── README.md  # two"
  })
}

test "a drawing of some other folder is left alone, unless it's forced" with scenarios {
  with_project("app/\n└── b  # precious\n", [], () => {
    expect_refused([
      "2: missing: b",
      "1: unmentioned: README.md",
      "1: left alone: {other_folder_refusal}",
    ])
    expect_forced()
    expect read_file("demo/README.md") == "app/\n└── README.md\n"
  })
}

test "among several drawings, one that shares a name by chance is left alone" with scenarios {
  template = "new-app/\n├── README.md\n├── b\n└── c\n"
  with_project("{template}\n.\n└── README.md\n", ["z"], () => {
    expect run_command("update demo/README.md").exit_code == 1
    expect read_file("demo/README.md") == "{template}\n.\n├── README.md\n└── z\n"
  })
}

test "a drawing is never wiped out" with scenarios {
  with_project("src/\n└── gone\n", ["src/.keep"], () => {
    result = run_command("update demo/README.md --force")
    expect result.exit_code == 1 and result.stdout.ends_with("nothing would be left of it\n")
  })
}

test "update doesn't create a document" with scenarios {
  with_project(readme, [], () => {
    expect run_command("update nothing.md") == trouble("nothing.md: no such file or folder")
  })
}

// An update that finds nothing to do doesn't touch the disk, even to sync it. So after a failed
// sync, a power cut may still bring back the old document, whole, which the next check reports.
test "whatever fails, the document is the old one or the new one" with scenarios {
  with_project(readme, stale_paths, () => {
    check_all_or_nothing("update demo/README.md", second_run_lasts: false)
  })
}

table Concurrent | arguments: Str {
  check          | "check demo/README.md --all"
  update         | "update demo/README.md"
  update_all     | "update demo/README.md --all"
}

test "two commands at once act as if one ran after the other" with scenarios {
  first = each(Concurrent.all)
  second = each(Concurrent.all)
  with_project(readme, stale_paths + [".env"], () => {
    check_concurrent(first.arguments, second.arguments, busy: ["changed"])
  })
}

test "nothing is saved if the dropped comments can't be shown" with scenarios {
  with_project(readme, stale_paths, () => {
    process = start_command("update demo/README.md")
    process.close_output()
    expect process.wait_for_exit(1m) == 2
    expect read_file("demo/README.md") == readme
  })
}

test "a wildcard that can't be read is trouble" with scenarios {
  with_project(".\n└── *[[:odd:]]\n", [], () => {
    expect run_command("update demo/README.md")
      == trouble("demo/README.md: can't read the wildcard *[[:odd:]]")
  })
}

test "nothing is saved if the new drawing couldn't be found again" with scenarios {
  document = "README.md\nold/\n  a.py\n"
  with_project(document, [], () => {
    expect run_command("update demo/README.md") == trouble("demo/README.md:1: {reads_wrongly}")
    expect read_file("demo/README.md") == document
    write_file("demo/README.md", "```tree\n{document}```\n")
    expect run_command("update demo/README.md").exit_code == 0
    expect read_file("demo/README.md") == "```tree\nREADME.md\n```\n"
  })
}

fn fenced(drawing: Str) -> Text { "```\n{drawing}\n```\n" }

// Expects `check` to be silent, and `update` to change no bytes.
fn expect_correct(document: Str, paths: [Text]) {
  with_project(document, paths, () => {
    expect run_command("check demo/README.md") == CommandResult {}
    expect run_command("update demo/README.md").exit_code == 0
    expect read_file("demo/README.md") == document
  })
}

const with_colons = """
  .
  ├── src/: the code
  │   ├── main.py: starts the server
  │   └── util.py: shared helpers
  ├── README.md
  └── setup.py
  """

test "a drawing with comments after colons is correct" with scenarios {
  expect_correct(fenced(with_colons), ["src/main.py", "src/util.py", "setup.py"])
}

test "a comment after a colon stays against its name, or is shown without it" with scenarios {
  with_project(fenced(with_colons), ["src/main.py", "src/web.py", "setup.py"], () => {
    stdout = report_of([
      "5: missing: src/util.py",
      "3: unmentioned: src/web.py",
      "5: dropped the comment on src/util.py: shared helpers",
    ]) + saved_line

    expect run_command("update demo/README.md") == CommandResult { stdout }
    expect run_command("update -n --tidy demo/README.md")
      == CommandResult { stdout: fenced(with_colons.replace("util.py: shared helpers", "web.py")) }
  })
}

test "a plainly indented drawing may have comments after colons" with scenarios {
  drawing = """
    project/
      src/: the code
        main.py: starts the server
      README.md
      setup.py: packaging
    """

  with_project(fenced(drawing), ["src/main.py", "src/web.py", "setup.py"], () => {
    expect run_command("check demo/README.md")
      == CommandResult { exit_code: 1, stdout: report_of(["3: unmentioned: src/web.py"]) }
  })
}

const with_close_comments = """
  .
  ├── docs
  ├── docs old
  ├── src the code
  │   └── main.py starts the server
  ├── Makefile builds it
  └── README.md
  """

const close_paths: List<Text> = ["docs/a.md", "src/main.py", "Makefile"]

test "a drawing with comments one space from their names is correct" with scenarios {
  expect_correct(fenced(with_close_comments), close_paths + ["docs old/a.md"])
}

test "a line isn't shortened to a name that another line draws" with scenarios {
  with_project(fenced(with_close_comments), close_paths, () => {
    expect run_command("check demo/README.md")
      == CommandResult { exit_code: 1, stdout: report_of(["4: missing: docs old"]) }
  })
}

test "a line that may hold a comment is shown when it leaves with its folder" with scenarios {
  drawing = ".\n├── old/\n│   ├── Makefile builds it\n│   └── My Notes.txt\n└── README.md"
  with_project(drawing, [], () => {
    stdout = report_of(["2: missing: old/", "3: dropped with its folder: old/Makefile builds it"])
      + saved_line

    expect run_command("update demo/README.md") == CommandResult { stdout }
  })
}

const with_icons = """
  📦 project
  ├── 📂 src
  │   ├── 📄 a.py   # A
  │   ├── 📄 c.py   # C
  │   └── 📜d.py    # D
  └── README.md
  """

test "a drawing with icons is correct" with scenarios {
  expect_correct(fenced(with_icons), ["src/a.py", "src/c.py", "src/d.py"])
}

test "an icon stays on its line, and is no part of its path" with scenarios {
  with_project(fenced(with_icons), ["src/a.py", "src/b.py", "src/d.py"], () => {
    stderr = report_of([
      "5: missing: src/c.py",
      "3: unmentioned: src/b.py",
      "5: dropped the comment on src/c.py: # C",
    ])

    expect run_command("update -n demo/README.md")
      == CommandResult { stdout: fenced(with_icons.replace("📄 c.py   # C", "b.py")), stderr }
  })
}

test "a real name wins over a colon or an icon" with scenarios {
  expect_correct(fenced(".\n├── a: b.txt\n├── README.md\n└── 📁 x"), ["a: b.txt", "📁 x"])
}

test "a Makefile's rule beside a drawing is left as it is" with scenarios {
  rule = fenced("test: build\n\t./run_tests.sh")
  paths: List<Text> = ["run_tests.sh", "test/a.py"]
  with_project(rule + fenced(".\n├── README.md\n└── test/"), paths, () => {
    expect run_command("update demo/README.md").exit_code == 0
    expect read_file("demo/README.md")
      == rule + fenced(".\n├── README.md\n├── run_tests.sh\n└── test/")
    write_file("demo/README.md", rule)
    expect run_command("update demo/README.md") == no_drawing_in("demo/README.md")
  })
}

const with_wide_colons = ".\n├── src/：代码\n│   └── a.py：入口\n└── README.md"

test "a drawing with comments after full-width colons is correct" with scenarios {
  expect_correct(fenced(with_wide_colons), ["src/a.py"])
}

test "a comment after a full-width colon stays against its name, or is shown" with scenarios {
  with_project(fenced(with_wide_colons), ["src/b：c.py"], () => {
    stderr = report_of([
      "4: missing: src/a.py",
      "3: unmentioned: src/b：c.py",
      "4: dropped the comment on src/a.py: 入口",
    ])

    stdout = fenced(with_wide_colons.replace("a.py：入口", "\"b：c.py\""))
    expect run_command("update -n demo/README.md") == CommandResult { stdout, stderr }
  })
}

test "a real name wins over a full-width colon" with scenarios {
  expect_correct(fenced(".\n├── a\n├── a：b.txt：说明\n└── README.md"), ["a", "a：b.txt"])
}

test "a line that leaves with its folder is shown even if it's misread as all name" with scenarios {
  drawing = ".\n├── old/\n│   ├── a.py（入口）\n│   ├── b.py#start\n│   └── c.py\n└── README.md"
  with_project(drawing, [], () => {
    stdout = report_of([
      "2: missing: old/",
      "3: dropped the line: a.py（入口）",
      "4: dropped the line: b.py#start",
    ]) + saved_line

    expect run_command("update demo/README.md") == CommandResult { stdout }
  })
}

test "a drawing is left alone if a missing name may be a real one with a comment" with scenarios {
  (line, reason) = each(
    ("src/（代码）\n│   └── a.py", "src/（代码） may be src"),
    ("src/#code\n│   └── a.py", "src/#code may be src"),
    ("src/\n│   └── a.py入口", "src/a.py入口 may be src/a.py"),
    ("src/\n│   ├── ...\n│   └── a.py//start", "src/a.py/start may be src/a.py"),
  )

  expect_left_alone(".\n├── {line}\n└── README.md\n", ["src/a.py"], "{reason} with a comment")
}

test "a name that only begins like another is removed as usual" with scenarios {
  gone = each("a-old", "a.py", "a(1).txt", "b(1)", "\"a#1\"")
  was = ".\n├── {gone}\n├── b\n└── README.md\n"
  expect_updated(was, ["a", "b"], ".\n├── a\n├── b\n└── README.md\n")
}

// Expects `update` to succeed, and to leave the document as `expected`.
fn expect_updated(document: Str, paths: [Text], expected: Str) {
  with_project(document, paths, () => {
    expect run_command("update demo/README.md").exit_code == 0
    expect read_file("demo/README.md") == expected
    expect run_command("check demo/README.md") == CommandResult {}
  })
}

test "a heading that's underlined with tildes doesn't open a fence" with scenarios {
  document = """
    Layout
    ~~~~~~

    ::

        .
        ├── README.md
        └── a.py

    The code is small.

    License
    ~~~~~~~

    MIT
    """

  expect_correct(document, ["a.py"])
}

test "a fence may open on a list item's line, or lie in a longer fence" with scenarios {
  drawing = "```text\napp/\n└── README.md\n```\n"
  expect_correct(
    each("1. ```sh\n   make\n   ```\n\nUsage\n\n{drawing}", "````md\n{drawing}\nMIT\n````\n"),
    [],
  )
}

test "a sentence after a finished tree isn't part of it" with scenarios {
  tree = ".\n├── README.md\n└── src/"
  document = each(
    fenced("{tree}\n\nRun it as usual, which is described\nin src/usage.md"),
    fenced("{tree}\n\nThe code looks like this.\n\nsrc/\n└── a.py"),
    fenced("{tree}\n\n  2 directories, 2 files"),
    "{tree}\n  The code is generated, so don't edit it.\n",
    "**Layout**\nsrc/\n└── a.py\n",
  )

  expect_correct(document, ["src/a.py"])
}

// In a scene, expects `update` to print just `report`, and to leave the document as it is.
fn expect_refused(report: [Text], command: Str = "update") {
  document = read_file("demo/README.md")
  expect run_command("{command} demo/README.md")
    == CommandResult { exit_code: 1, stdout: report_of(report) }
  expect read_file("demo/README.md") == document
}

// In a scene, expects --force to make the drawing correct.
fn expect_forced(command: Str = "update") {
  expect run_command("{command} --force demo/README.md").exit_code == 0
  expect run_command("check demo/README.md") == CommandResult {}
}

// Expects `update` to leave the document as it is, for this reason, unless it's forced.
fn expect_left_alone(document: Str, paths: [Text], reason: Str) {
  with_project(document, paths, () => {
    result = run_command("update demo/README.md")
    expect result.exit_code == 1 and result.stdout.contains("left alone: {reason}")
    expect read_file("demo/README.md") == document
    expect_forced()
  })
}

test "a word that stands among the other entries is removed as usual" with scenarios {
  gone = each("LICENSE", "Makefile builds it", "old\n  b.py", "\nold.py", "\nLICENSE  # terms")
  kept = "src/\n  a.py"
  expect_updated(fenced("README.md\n{gone}\n{kept}"), ["src/a.py"], fenced("README.md\n{kept}"))
}

test "a drawing is left alone if a missing name may be a word beside it" with scenarios {
  document = each("Output\nsrc/\n└── a.py\n", fenced(".\n├── README.md\n└── src/\n\nOutput"))
  expect_left_alone(document, ["src/a.py"], "Output may be text")
}

test "a sample .gitignore isn't made into a list of the folder" with scenarios {
  sample = fenced(each("dist/\n*.log\n.env", ".toolrc.json\n.toolrc.yml\npackage.json"))
  paths: List<Text> = ["a.log", "dist/a", "package.json", "src/a.py"]
  expect_left_alone(sample, paths, flat_list_refusal)
}

test "a drawing of a folder that hasn't been built is left alone" with scenarios {
  project = fenced(".\n├── index.html\n├── README.md\n└── src/")
  built = fenced("dist/\n├── index.html  # the built page\n└── assets/")
  expect_left_alone(project + built, ["index.html", "src/a.js"], "it seems to show some other")
}

test "a comment may wrap after a short name, in a plainly indented drawing" with scenarios {
  drawing = """
    app/
      src/    The source code, which
              is not large
      cli.py  Parses the options and
              starts
      README.md
      setup.py
      test/
    """

  expect_correct(fenced(drawing), ["src/a.py", "cli.py", "setup.py", "test/a.py"])
}

test "where files are drawn without branches, one that's gone isn't a comment" with scenarios {
  drawing = ".\n│   README.md\n└───music\n        My Old Song.mp3\n"
  with_project(drawing, ["music/.keep"], () => {
    expect run_command("check demo/README.md").stdout
      == report_of(["4: missing: music/My Old Song.mp3"])
  })
}

test "a comment may stand under its name" with scenarios {
  drawing = """
    .
    ├── src/
    │     The source code
    ├── README.md
    └── setup.py
          Builds it, as it says in
          README.md
    """

  expect_correct(fenced(drawing), ["src/a.py", "setup.py"])
}

test "a phrase with dots covers the rest of its folder, and is kept" with scenarios {
  mark = each("other files ...", "(... 5 more)", "[more files...]", "etc ...", "···")
  expect_correct(fenced(".\n├── README.md\n└── {mark}"), ["a.py"])
}

test "a wildcard covers names that have square brackets, as its own has" with scenarios {
  drawing = ".\n├── README.md\n├── [id].\{js,css}\n└── [slug].*"
  expect_correct(fenced(drawing), ["[id].js", "[id].css", "[slug].tsx"])
}

test "braces may hold paths" with scenarios {
  expect_correct(fenced(".\n├── README.md\n└── \{src/a.py,setup.py}"), ["src/a.py", "setup.py"])
}

test "a real name wins over two spaces, or a marker that it begins with" with scenarios {
  name = each("Intro  (live).mp3", "#1 intro.md")
  expect_correct(fenced(".\n├── {name}\n└── README.md"), [name])
}

test "a drawing is left alone if a line that would go may stand for a real path" with scenarios {
  (lines, drawn) = each(
    ("└── `src/`  # code\n    └── a.py  # start", "`src/`"),
    ("└── src/\n    └── a.h, a.py  # start", "a.h, a.py"),
    ("└── ./src\n    └── ./src/a.py  # start", "./src/a.py"),
  )

  paths: List<Text> = ["src/a.h", "src/a.py"]
  expect_left_alone(".\n├── README.md\n{lines}\n", paths, "{drawn} may stand for src")
}

test "a placeholder as the title isn't taken for a subfolder that looks alike" with scenarios {
  drawing = "<project>/\n├── README.md\n├── src/\n│   └── a.py  # starts it\n└── ..."
  expect_correct(fenced(drawing), ["src/a.py", "web/README.md", "web/src/b.js"])
}

test "a drawing outside a fence keeps the spaces that break its lines" with scenarios {
  expect_updated(".  \n└── README.md\n", ["z"], ".  \n├── README.md  \n└── z\n")
}

const flat_list_refusal = "it's a flat list (mark its fence as tree, or see --force)"

const other_folder_refusal = "it seems to show some other folder (see --dir, --drawing and --force)"

test "a list of files to copy isn't made into a list of the folder" with scenarios {
  caption = "Copy these to the server:\n\n"
  document = caption + fenced("app.py\nconfig.yml\nrequirements.txt")
  with_project(document, ["app.py", "config.yml", "requirements.txt", "test/t.py"], () => {
    report: List<Text> = [
      "4: unmentioned: README.md",
      "4: unmentioned: test/",
      "4: left alone: {flat_list_refusal}",
    ]

    expect_refused(report)

    forced = run_command("update -n --force demo/README.md")
    expect forced.exit_code == 0 and forced.stderr.contains("unmentioned: test/")
    expect forced.stdout
      == caption + fenced("test/\napp.py\nconfig.yml\nREADME.md\nrequirements.txt")
  })
}

test "the comments of a folder that's gone don't pass to the project's files" with scenarios {
  document = fenced("docs/\n├── README.md  # how the docs are built\n└── guide.md   # the guide")
  with_project(document, ["src/a.py", "setup.py"], () => {
    report: List<Text> = [
      "4: missing: guide.md",
      "2: unmentioned: setup.py",
      "2: unmentioned: src/",
      "2: left alone: {other_folder_refusal}",
    ]

    expect_refused(report)
  })
}

const with_omissions = """
  .
  ├── img/
  │   └── 1.png ... 9.png  # frames
  ├── lib/
  │   └── a.py, ...
  ├── src/
  │   └── *.py, *.md       # code and notes
  ├── test/
  │   └── a.py ...
  └── README.md
  """

const omitted_paths: List<Text> = [
  "img/1.png", "img/2.png", "img/8.png", "lib/a.py", "lib/b.py", "test/a.py", "test/b.py",
]

test "a name with dots after it covers its folder" with scenarios {
  expect_correct(fenced(with_omissions.replace(", *.md", "")), omitted_paths + ["src/a.py"])
}

test "wildcards on one line each cover what they match" with scenarios {
  paths = omitted_paths + ["src/a.py", "src/b.md", "src/c.txt"]
  with_project(fenced(with_omissions), paths, () => {
    expect run_command("check demo/README.md")
      == CommandResult { exit_code: 1, stdout: report_of(["7: unmentioned: src/c.txt"]) }
  })
}

test "dots after a folder, or before other words, are still a comment" with scenarios {
  drawing = ".\n├── src ...\n├── README.md\n└── setup.py ... builds it"
  with_project(fenced(drawing), ["src/a.py", "setup.py", "x.py"], () => {
    expect run_command("check demo/README.md")
      == CommandResult { exit_code: 1, stdout: report_of(["2: unmentioned: x.py"]) }
  })
}

const with_breaks = """
  Layout

  project/<br>
  ├── src/<br>
  │   ├── a.py  # A<br>
  │   ├── b.py  # B<br>
  │   └── gone.py<br>
  ├── README.md<br>
  └── setup.py<br>

  """

test "a line that ends in <br> can be missing, and a new line gets one" with scenarios {
  with_project(with_breaks, ["src/a.py", "src/c.py", "setup.py"], () => {
    report =
      report_of(["6: missing: src/b.py", "7: missing: src/gone.py", "4: unmentioned: src/c.py"])

    expect run_command("check demo/README.md") == CommandResult { exit_code: 1, stdout: report }

    stdout = with_breaks.replace("│   ├── b.py  # B<br>\n", "").replace("gone.py", "c.py")
    stderr = report + report_of(["6: dropped the comment on src/b.py: # B"])
    expect run_command("update -n demo/README.md") == CommandResult { stdout, stderr }
  })
}

test "AsciiDoc's four dots around a drawing aren't omission marks" with scenarios {
  start = "= T\n\n....\n{each("project/", ".")}\n├── src/\n│   └── a.py  # A\n"
  end = "....\n\nText.\n"
  expect_updated(
    "{start}└── README.md\n{end}",
    ["src/a.py", "setup.py"],
    "{start}├── README.md\n└── setup.py\n{end}",
  )
}

const before_named_moves = """
  .
  ├── 📂 src
  │   ├── 📄 db.py    # storage
  │   └── 📄 main.py  # entry point
  ├── 📂 tools        # for maintainers
  ├── 📄 deploy.sh    # ships it
  └── 📄 README.md
  """

const after_named_moves: List<Text> = ["src/db.py", "src/cli.py", "tools/ship.sh", "tools/lint.sh"]

// Each line is a message, after its line number.
fn report_of(lines: [Text]) -> Text { lines.map(line => "demo/README.md:{line}\n").join("") }

const saved_line = "demo/README.md: updated\n"

// Expects `check` to print `report`, apart from what's dropped, and `update` to draw `now`.
fn expect_moved(options: Str, was: Str, paths: [Text], report: [Text], now: Str) {
  with_project(fenced(was), paths, () => {
    stdout = report_of(report.filter(line => not line.contains(": dropped ")))
    expect run_command("check {options} demo/README.md") == CommandResult { exit_code: 1, stdout }
    expect run_command("update -n {options} demo/README.md")
      == CommandResult { stdout: fenced(now), stderr: report_of(report) }
    expect run_command("update {options} demo/README.md").exit_code == 0
    expect read_file("demo/README.md") == fenced(now)
    expect run_command("check demo/README.md") == CommandResult {}
  })
}

test "named moves keep a line's icon and comment" with scenarios {
  now = """
    .
    ├── 📂 src
    │   ├── 📄 db.py    # storage
    │   └── 📄 cli.py   # entry point
    ├── 📂 tools        # for maintainers
    │   ├── 📄 ship.sh  # ships it
    │   └── ...
    └── 📄 README.md
    """

  expect_moved(
    "--move src/main.py=src/cli.py --move deploy.sh=tools/ship.sh",
    before_named_moves,
    after_named_moves,
    ["5: moved: src/main.py -> src/cli.py", "7: moved: deploy.sh -> tools/ship.sh"],
    now,
  )
}

test "a move that can't be right is named, and nothing is saved" with scenarios {
  (asked, problem) = each(
    ("deploy.sh", planning.Problem.malformed),
    ("src/db.py=src/cli.py", planning.Problem.still_exists),
    (".=tools", planning.Problem.still_exists),
    ("main.py=src/cli.py", planning.Problem.not_drawn),
    ("deploy.sh=ship.sh", planning.Problem.not_real),
    ("deploy.sh=../demo/tools/ship.sh", planning.Problem.not_real),
    ("deploy.sh=", planning.Problem.not_real),
    ("src/main.py=src/db.py", planning.Problem.already_drawn),
    ("deploy.sh=tools/ship.sh --move ./deploy.sh=tools/lint.sh", planning.Problem.same_old),
    ("deploy.sh=src/cli.py --move src/main.py=src/cli.py/", planning.Problem.same_new),
  )

  command = each("check", "update")
  with_project(fenced(before_named_moves), after_named_moves, () => {
    last = asked.cut_last(' ').1 else asked
    expect run_command("{command} --move {asked} demo/README.md")
      == trouble("demo/README.md: --move {last}: {problem.reason}")
    expect read_file("demo/README.md") == fenced(before_named_moves)
  })
}

test "a root line can move" with scenarios {
  was = "src/: the code\n  main.py: starts the server\n  util.py: shared helpers"
  paths: List<Text> = ["lib/main.py", "lib/util.py", "setup.py"]
  expect_moved("--move src/=lib", was, paths, ["2: moved: src/ -> lib/"], was.replace("src", "lib"))
}

test "the report keeps the old lines' order and paths, wherever they go" with scenarios {
  was = "README.md\nold.py  # one\nsrc/  # code<br>\n  a.py\n  b.py  # two"
  report: List<Text> = [
    "3: missing: old.py",
    "4: moved: src/ -> app/k=v/",
    "6: missing: src/b.py",
    "2: unmentioned: z.py",
    "4: unmentioned: app/k=v/c.py",
    "3: dropped the comment on old.py: # one",
    "6: dropped the comment on src/b.py: # two",
  ]

  now = "app/\n  \"k=v\"/  # code<br>\n    a.py\n    c.py\nREADME.md\nz.py"
  expect_moved("--move src=app/k=v", was, ["app/k=v/a.py", "app/k=v/c.py", "z.py"], report, now)
}

test "a refusal is weighed after the named moves" with scenarios {
  with_project(fenced("app/\n├── src/\n└── README.md"), ["lib/a.py"], () => {
    expect run_command("update -n demo/README.md").stderr.contains("some other folder")
    expect run_command("update -n --move src=lib demo/README.md").exit_code == 0

    write_file("demo/README.md", fenced("app/\n├── src/\n├── x.py\n└── y.py"))
    wrong = run_command("update -n --move src=lib demo/README.md")
    expect wrong.exit_code == 1 and wrong.stderr.contains("some other folder")
  })
}

test "a word that's set off from a line that moves may still be text" with scenarios {
  document = fenced("MIT\n\na.py\nREADME.md\nsrc/\n  b.py")
  with_project(document, ["src/a.py", "src/b.py"], () => {
    expect run_command("update --move a.py=src/a.py demo/README.md").stdout.contains("may be text")
    expect read_file("demo/README.md") == document
  })
}

test "a renamed folder is followed by what it holds" with scenarios {
  was = """
    shop/
    ├── src/               # the code
    │   ├── api/           # HTTP layer
    │   │   ├── auth.py    # tokens
    │   │   └── routes.py  # URL table
    │   ├── *.sql          # migrations
    │   ├── db.py          # storage
    │   └── old.py         # unused
    ├── README.md
    └── setup.py           # packaging
    """

  now = """
    shop/
    ├── lib/               # the code
    │   ├── api/           # HTTP layer
    │   │   ├── auth.py    # tokens
    │   │   └── routes.py  # URL table
    │   ├── *.sql          # migrations
    │   ├── db.py          # storage
    │   └── web.py
    ├── README.md
    └── setup.py           # packaging
    """

  paths: List<Text> = [
    "lib/api/auth.py", "lib/api/routes.py", "lib/1.sql", "lib/db.py", "lib/web.py", "setup.py",
  ]
  report: List<Text> = [
    "3: moved: src/ -> lib/",
    "9: missing: src/old.py",
    "3: unmentioned: lib/web.py",
    "9: dropped the comment on src/old.py: # unused",
  ]

  expect_moved("--follow", was, paths, report, now)
}

test "files are followed into new folders by their names" with scenarios {
  was = """
    .
    ├── src/
    │   ├── db.py    # storage
    │   │            # and its cache
    │   └── main.py  # entry point
    ├── deploy.sh    # ships it
    └── README.md
    """

  now = """
    .
    ├── scripts/
    │   └── deploy.sh  # ships it
    ├── src/
    │   ├── util/
    │   │   ├── db.py  # storage
    │   │   │          # and its cache
    │   │   └── ...
    │   └── main.py    # entry point
    └── README.md
    """

  paths: List<Text> = ["src/util/db.py", "src/util/x.py", "src/main.py", "scripts/deploy.sh"]
  report: List<Text> = [
    "4: moved: src/db.py -> src/util/db.py",
    "7: moved: deploy.sh -> scripts/deploy.sh",
  ]
  expect_moved("--follow", was, paths, report, now)
}

test "a name isn't followed if it's in two places, covered or hidden" with scenarios {
  drawing = """
    .
    ├── tests/
    │   └── ...
    ├── conf.py   # settings
    ├── notes.md  # to do
    ├── README.md
    ├── run.sh    # starts it
    └── util.py   # helpers
    """

  paths: List<Text> = ["tests/util.py", "a/conf.py", "b/conf.py", "b/notes.md", "a/.cache/run.sh"]
  with_project(fenced(drawing), paths, () => {
    stdout = report_of([
      "5: missing: conf.py",
      "6: moved: notes.md -> b/notes.md",
      "8: missing: run.sh",
      "9: missing: util.py",
      "2: unmentioned: a/",
    ])

    expect run_command("check --follow demo/README.md") == CommandResult { exit_code: 1, stdout }
    expect run_command("check --follow --all demo/README.md").stdout.contains("-> a/.cache/run.sh")

    write_file("demo/a/.gitignore", "conf.py\n")
    expect run_command("check --follow demo/README.md").stdout.contains("conf.py -> b/conf.py")
  })
}

test "a guess lifts no refusal, though --force does" with scenarios {
  document = fenced("docs/\n├── README.md  # how the docs are built\n└── guide.md   # the guide")
  with_project(document, ["src/a.py", "src/guide.md", "setup.py"], () => {
    report: List<Text> = [
      "4: moved: guide.md -> src/guide.md",
      "2: unmentioned: setup.py",
      "2: left alone: {other_folder_refusal}",
    ]

    expect_refused(report, "update --follow")
    expect_forced("update --follow")
  })
}

test "words that a guess can't tell from the old name are shown as dropped" with scenarios {
  was = ".\n├── src the code\n│   ├── a\n│   └── b\n└── README.md"
  report: List<Text> = [
    "3: moved: src the code -> lib/",
    "3: dropped with its old name: src the code",
  ]
  expect_moved("--follow", was, ["lib/a", "lib/b"], report, was.replace("src the code", "lib"))
}

test "a moved line goes above its new folder's dots" with scenarios {
  was = """
    .
    ├── lib/
    │   ├── db.py  # storage
    │   └── ...
    ├── io.py      # reads input
    └── README.md
    """

  now = """
    .
    ├── lib/
    │   ├── db.py  # storage
    │   ├── io.py  # reads input
    │   └── ...
    └── README.md
    """

  paths: List<Text> = ["lib/db.py", "lib/io.py", "lib/x.py"]
  expect_moved("--move io.py=lib/io.py", was, paths, ["6: moved: io.py -> lib/io.py"], now)
}

const with_ignored = """
  .
  ├── dist/          # the build
  │   └── app.js     # the bundle
  ├── node_modules/  # dependencies
  ├── src/
  │   └── a.js       # entry point
  ├── .env           # your secrets
  └── README.md
  """

const ignored_notes: List<Text> = [
  "3: note: dist/ is ignored and absent",
  "5: note: node_modules/ is ignored and absent",
  "8: note: .env is ignored and absent",
]

fn with_fresh_clone(drawing: Str, paths: [Text], scene: fn()) {
  with_project(fenced(drawing), paths, () => {
    write_file("demo/.gitignore", "dist/\nnode_modules/\n.env\n")
    scene()
  })
}

test "an ignored name may be absent, unless --all is given" with scenarios {
  with_fresh_clone(with_ignored, ["src/a.js"], () => {
    noted = CommandResult { stdout: report_of(ignored_notes) }
    expect run_command("check demo/README.md") == noted
    expect run_command("update demo/README.md") == noted
    expect read_file("demo/README.md") == fenced(with_ignored)

    stdout = report_of([
      "3: missing: dist/",
      "5: missing: node_modules/",
      "8: missing: .env",
      "2: unmentioned: .gitignore",
    ])

    expect run_command("check --all demo/README.md") == CommandResult { exit_code: 1, stdout }
  })
}

test "update keeps an ignored name, its contents and their comments" with scenarios {
  with_fresh_clone(with_ignored, ["src/a.js", "src/b.js"], () => {
    now = with_ignored.replace("└── a.js", "├── a.js").replace("point\n", "point\n│   └── b.js\n")
    stderr = report_of(ignored_notes + ["6: unmentioned: src/b.js"])
    expect run_command("update -n demo/README.md") == CommandResult { stdout: fenced(now), stderr }
  })
}

test "each .gitignore counts as it does in git, and a hidden name is still missing" with scenarios {
  drawing = """
    .
    ├── web/
    │   ├── cache/
    │   ├── out/
    │   └── index.js
    ├── cache/
    ├── out/
    ├── .editorconfig
    ├── debug.log
    ├── keep.log
    └── README.md
    """

  with_project(fenced(drawing), ["web/index.js"], () => {
    write_file("demo/.gitignore", "/out/\n*.log\n!keep.log\n")
    write_file("demo/web/.gitignore", "cache/\n")
    stdout = report_of([
      "4: note: web/cache/ is ignored and absent",
      "5: missing: web/out/",
      "7: missing: cache/",
      "8: note: out/ is ignored and absent",
      "9: missing: .editorconfig",
      "10: note: debug.log is ignored and absent",
      "11: missing: keep.log",
    ])

    expect run_command("check demo/README.md") == CommandResult { exit_code: 1, stdout }
  })
}

test "a name is ignored with its folder, and goes with one that's missing" with scenarios {
  drawing = """
    .
    ├── build
    ├── dist
    │   ├── app.js
    │   └── app.css
    ├── old
    │   └── debug.log
    └── README.md
    """

  with_project(fenced(drawing), ["dist/app.js"], () => {
    write_file("demo/.gitignore", "build/\ndist/\n*.log\n")
    stdout = report_of([
      "3: note: build is ignored and absent",
      "6: note: dist/app.css is ignored and absent",
      "7: missing: old",
    ])

    expect run_command("check demo/README.md") == CommandResult { exit_code: 1, stdout }
  })
}

test "ignored names say nothing about which folder a drawing shows" with scenarios {
  drawing = """
    shop/
    ├── dist/          # the build
    ├── node_modules/  # dependencies
    ├── src/           # the code
    ├── .env           # your secrets
    ├── old.js         # legacy
    └── README.md
    """

  with_fresh_clone(drawing, ["src/a.js"], () => {
    report = report_of([
      "3: note: dist/ is ignored and absent",
      "4: note: node_modules/ is ignored and absent",
      "6: note: .env is ignored and absent",
      "7: missing: old.js",
      "7: dropped the comment on old.js: # legacy",
    ])

    expect run_command("update demo/README.md") == CommandResult { stdout: report + saved_line }

    write_file("demo/README.md", fenced(".\n├── dist/\n├── .env\n└── old.js"))
    expect run_command("update demo/README.md").stdout.contains("some other folder")
  })
}

test "no move is guessed for an ignored name's contents" with scenarios {
  with_fresh_clone(with_ignored, ["src/a.js", "src/app.js"], () => {
    stdout = report_of(ignored_notes + ["6: unmentioned: src/app.js"])
    expect run_command("check --follow demo/README.md") == CommandResult { exit_code: 1, stdout }
  })
}

test "I may name a move for an ignored name, or for what's drawn in it" with scenarios {
  was = """
    .
    ├── dist/       # the build
    │   ├── app.js  # the bundle
    │   └── My Notes.txt
    ├── .env        # your secrets
    └── README.md
    """

  now = """
    .
    ├── dist/       # the build
    │   └── My Notes.txt
    ├── app.js      # the bundle
    ├── env         # your secrets
    └── README.md
    """

  with_fresh_clone(was, ["app.js", "env"], () => {
    stderr = report_of([
      "3: note: dist/ is ignored and absent",
      "4: moved: dist/app.js -> app.js",
      "6: moved: .env -> env",
    ])

    expect run_command("update -n --move dist/app.js=app.js --move .env=env demo/README.md")
      == CommandResult { stdout: fenced(now), stderr }
  })
}

test "an ignored name goes along with a folder whose move is guessed" with scenarios {
  was = """
    .
    ├── web/
    │   ├── dist  the build
    │   ├── a.js
    │   └── b.js
    └── README.md
    """

  with_fresh_clone(was.replace("dist  ", "dist "), ["app/a.js", "app/b.js", "app/dist.js"], () => {
    stderr = report_of([
      "3: moved: web/ -> app/",
      "4: note: web/dist is ignored and absent",
      "3: unmentioned: app/dist.js",
    ])

    now = was.replace("web/", "app/").replace("└── b.js", "├── b.js\n│   └── dist.js")
    expect run_command("update -n --follow demo/README.md")
      == CommandResult { stdout: fenced(now), stderr }
  })
}

fn expect_checked(drawing: Str, paths: [Text], gitignore: Str, exit_code: u8, report: [Text]) {
  with_project(fenced(drawing), paths, () => {
    write_file("demo/.gitignore", gitignore)
    expect run_command("check demo/README.md")
      == CommandResult { exit_code, stdout: report_of(report) }
  })
}

const web_drawing = """
  web/
  ├── node_modules/  # deps
  ├── src/
  │   └── app.tsx    # entry
  ├── package.json
  └── tsconfig.json
  """

const workspace: List<Text> = [
  "package.json",
  "tsconfig.json",
  "src/server.ts",
  "node_modules/x.js",
  "web/package.json",
  "web/src/app.tsx",
]

test "a subfolder that loses a name which the top has is still that subfolder" with scenarios {
  report: List<Text> = [
    "3: note: web/node_modules/ is ignored and absent",
    "7: missing: web/tsconfig.json",
  ]

  expect_checked(web_drawing, workspace, "node_modules/\n", 1, report)
}

test "an ignored name that's only at the top doesn't make a root into a title" with scenarios {
  report: List<Text> = ["3: note: web/node_modules/ is ignored and absent"]
  expect_checked(web_drawing, workspace + ["web/tsconfig.json"], "node_modules/\n", 0, report)
}

test "an absent name that only the top ignores counts for the top" with scenarios {
  drawing = "app/\n├── dist/  # built\n├── README.md\n└── ..."
  report: List<Text> = ["3: note: dist/ is ignored and absent"]
  expect_checked(drawing, ["app/README.md", "x.py"], "/dist/\n", 0, report)
}

test "a title may be over a package of the same name" with scenarios {
  drawing = "shop/\n├── shop/   # the package\n├── tests/\n└── README.md"
  paths: List<Text> = ["shop/README.md", "shop/tests/t.py", "tests/t.py", "setup.py"]
  expect_checked(drawing, paths, "", 1, ["2: unmentioned: setup.py"])
}

test "files that have no branch aren't taken for their folder's comment" with scenarios {
  drawing = """
    C:.
    │   README.md
    │
    └───db  # the database
            init.sql
            old.sql
    """

  report: List<Text> = ["7: missing: db/old.sql", "5: unmentioned: db/new.sql"]
  expect_checked(drawing, ["db/init.sql", "db/new.sql"], "", 1, report)
}

test "a folder whose name seems to have a comment doesn't take its first entry's" with scenarios {
  was = """
    .
    ├── 01 - Intro/
    │   │   # about old
    │   ├── old.md
    │   └── z.md
    └── README.md
    """

  now = """
    .
    ├── 01 - Intro/
    │   └── z.md
    └── README.md
    """

  stderr = report_of([
    "5: missing: 01 - Intro/old.md",
    "5: dropped the comment on 01 - Intro/old.md: # about old",
  ])

  with_project(fenced(was), ["01 - Intro/z.md"], () => {
    expect run_command("update -n demo/README.md") == CommandResult { stdout: fenced(now), stderr }
  })
}

test "a drawing is left alone if a line has two names" with scenarios {
  (line, reason) = each(
    ("foo.c/h  # parser", "foo.c/h may stand for src/foo.c"),
    ("a.py & b.py  # both", "a.py & b.py may stand for src/b.py"),
  )

  paths: List<Text> = ["src/foo.c", "src/foo.h", "src/a.py", "src/b.py", "src/main.c"]
  expect_left_alone(fenced("src/\n├── {line}\n└── main.c"), paths, reason)
}

test "an absent folder's drawing doesn't gain the project's names" with scenarios {
  document = fenced("checkpoints/\n├── best.pt\n└── last.pt")
  report: List<Text> = [
    "3: note: best.pt is ignored and absent",
    "4: note: last.pt is ignored and absent",
    "2: unmentioned: README.md",
    "2: unmentioned: src/",
    "2: left alone: {other_folder_refusal}",
  ]

  with_project(document, ["src/a.py"], () => {
    write_file("demo/.gitignore", "*.pt\n")
    expect_refused(report)
  })
}

test "a page's closing tags end the new last line" with scenarios {
  was = "<pre><code>\n.\n├── README.md\n├── a.py  # entry\n└── x.py  # old</code></pre>\n\nText.\n"
  stderr =
    report_of(["5: missing: x.py", "2: unmentioned: b.py", "5: dropped the comment on x.py: # old"])

  with_project(was, ["a.py", "b.py"], () => {
    expect run_command("update -n demo/README.md")
      == CommandResult { stdout: was.replace("x.py  # old", "b.py"), stderr }
  })
}

test "one drawing of another folder may have each kind of wildcard" with scenarios {
  drawing = """
    .
    ├── config/          # settings
    ├── docs/
    ├── src/**/*.py      # the code
    ├── *.\{toml,lock}
    ├── test_<name>.sh
    └── *.log
    """

  paths: List<Text> = [
    "config", "src/a/b.py", "Cargo.toml", "Cargo.lock", "test_one.sh", "notes.txt",
  ]

  with_project("", paths.map(path => "p/{path}"), () => {
    write_file("demo/p/docs/LAYOUT.md", fenced("other/\n└── x.txt") + "\n" + fenced(drawing))
    stdout = """
      demo/p/docs/LAYOUT.md:8: not a folder: config
      demo/p/docs/LAYOUT.md:13: note: *.log matches nothing
      demo/p/docs/LAYOUT.md:7: unmentioned: notes.txt

      """

    expect run_command("check --dir demo/p --drawing 2 demo/p/docs/LAYOUT.md")
      == CommandResult { exit_code: 1, stdout }
  })
}

test "--tidy keeps a drawing's margin, its kind of branch and its line endings" with scenarios {
  ragged = """
    Layout

        app/
        |-- src/ # code
        |   |-- a.py   # start
        |   `-- b.py
        |-- README.md # this

    Text.

    """

  tidy = """
    Layout

        app/
        |-- src/       # code
        |   |-- a.py   # start
        |   `-- b.py
        `-- README.md  # this

    Text.

    """

  with_project(ragged.replace("\n", "\r\n"), ["src/a.py", "src/b.py"], () => {
    stdout = report_of(["3: note: the paths are right, but --tidy would straighten the layout"])
    expect run_command("update demo/README.md") == CommandResult { stdout }
    expect run_command("update -n --tidy demo/README.md")
      == CommandResult { stdout: tidy.replace("\n", "\r\n") }
  })
}

test "a comment on its own line goes with the entry below it" with scenarios {
  was = """
    .
    ├── a.py       <- Starts the server,
    │                 and stops it.
    ├── lib/
    │   # Not used.
    ├── old.py
    │   # Read this first.
    └── README.md
    """

  now = """
    .
    ├── a.py       <- Starts the server,
    │                 and stops it.
    ├── "b # c.txt"
    ├── lib/
    ├── man/
    │   # Read this first.
    └── README.md
    """

  stderr = report_of([
    "7: missing: old.py",
    "2: unmentioned: b # c.txt",
    "2: unmentioned: man/",
    "7: dropped the comment on old.py: # Not used.",
  ])

  with_project(fenced(was), ["a.py", "b # c.txt", "lib/x.py", "man/x.1"], () => {
    expect run_command("update -n demo/README.md") == CommandResult { stdout: fenced(now), stderr }
  })
}

test "each way to write dots covers its folder, but a route's name doesn't" with scenarios {
  drawing = """
    .
    ├── a/
    │   └── (... 5 more)
    ├── b/
    │   └── ···
    ├── c/
    │   └── ⋮
    ├── d/
    │   └── 1.png ⋯ 9.png
    ├── e/
    │   └── other files …
    ├── f/
    │   └── [...slug]
    └── README.md
    """

  paths = ["a", "b", "c", "d", "e", "f"].map(folder => "{folder}/x.py") + ["f/[...slug]/page.js"]
  expect_checked(drawing, paths, "", 1, ["13: unmentioned: f/x.py"])
}

test "each drawing that's left alone is given its own reason" with scenarios {
  document = fenced("a/\n├── x.py（入口）\n└── y.py")
    + fenced("b/\n├── `x.py`  # start\n└── y.py")
    + fenced("Output\nc/\n└── x.py")
    + fenced("d/\n└── gone.py")

  report: List<Text> = [
    "3: missing: a/x.py（入口）",
    "2: unmentioned: a/x.py",
    "2: left alone: a/x.py（入口） may be a/x.py with a comment"
      + " (put two spaces between them, or see --force)",
    "8: missing: b/`x.py`",
    "7: unmentioned: b/x.py",
    "7: left alone: `x.py` may stand for b/x.py (write each name alone and in line, or see --force)",
    "12: missing: Output",
    "12: unmentioned: README.md",
    "12: unmentioned: a/",
    "12: unmentioned: b/",
    "12: unmentioned: d/",
    "12: left alone: Output may be text, and not a name (move or remove it, or see --force)",
    "18: missing: d/gone.py",
    "17: left alone: nothing would be left of it",
  ]

  with_project(document, ["a/x.py", "a/y.py", "b/x.py", "b/y.py", "c/x.py", "d/.keep"], () => {
    expect_refused(report)
  })
}

test "a move renames a root that's a subfolder, but not a title of the same name" with scenarios {
  titled = "app/\n├── app/\n│   ├── a.py  # start\n│   └── b.py\n└── README.md"
  contents = "\n├── a.py\n└── b.py"
  was = fenced(titled) + fenced("app/{contents}") + fenced("shop/app/{contents}")
  now = fenced(titled.replace("├── app/", "├── core/"))
    + fenced("core/{contents}")
    + fenced("shop/core/{contents}")

  stderr = report_of([3, 9, 14].map(line => "{line}: moved: app/ -> core/"))
  with_project(was, ["core/a.py", "core/b.py"], () => {
    expect run_command("update -n --move app=core demo/README.md")
      == CommandResult { stdout: now, stderr }
  })
}

test "a table and a Makefile's rule are no drawings" with scenarios {
  document = "| file | use |\n|---|---|\n| a.py | starts it |\n\n" + fenced("test: build\n\t./a.py")
  with_project(document, ["a.py", "test/t.py"], () => {
    expect run_command("check demo/README.md") == no_drawing_in("demo/README.md")
  })
}
