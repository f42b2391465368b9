// These tests run the real main on a simulated machine, and try the command as a whole: its
// options, its exit codes and its saving. The tests in topics/ use the pub helpers here.
import server/scenarios {
  CommandResult, check_all_or_nothing, check_concurrent, read_file, run_command, start_command,
  write_file,
}

// Runs a scene on a machine that has demo/README.md, and these other files in demo/.
pub fn with_project(document: Str, paths: [Text], scene: fn()) {
  scenarios.run(main, autostart: false, files: [("demo/README.md", document.bytes)], () => {
    for path in paths { write_file("demo/{path}", "") }
    scene()
  })
}

pub fn fenced(drawing: Str) -> Text { "```\n{drawing}\n```\n" }

// Each line is a message, after its line number.
pub fn report_of(lines: [Text]) -> Text { lines.map(line => "demo/README.md:{line}\n").join("") }

pub const saved_line = "demo/README.md: updated\n"

pub fn trouble(message: Str) -> CommandResult {
  CommandResult { exit_code: 2, stderr: "treecheck: {message}\n" }
}

pub fn no_drawing_in(document: Str) -> CommandResult {
  trouble("{document}: {Trouble.no_drawing.message()}")
}

pub const readme = """
  # Demo

  ```
  demo/
  ├── src/
  │   ├── main.py  # starts it
  │   └── old.py   # parses dates
  └── README.md
  ```

  """

// Expects `check` to be silent, and `update` to change no bytes.
pub fn expect_correct(document: Str, paths: [Text]) {
  with_project(document, paths, () => {
    expect run_command("check demo/README.md") == CommandResult {}
    expect run_command("update demo/README.md").exit_code == 0
    expect read_file("demo/README.md") == document
  })
}

// Expects `update` to succeed, and to leave the document as `expected`.
pub fn expect_updated(document: Str, paths: [Text], expected: Str) {
  with_project(document, paths, () => {
    expect run_command("update demo/README.md").exit_code == 0
    expect read_file("demo/README.md") == expected
    expect run_command("check demo/README.md") == CommandResult {}
  })
}

// In a scene, expects `update` to print just `report`, and to leave the document as it is.
pub fn expect_refused(report: [Text], command: Str = "update") {
  document = read_file("demo/README.md")
  expect run_command("{command} demo/README.md")
    == CommandResult { exit_code: 1, stdout: report_of(report) }
  expect read_file("demo/README.md") == document
}

// In a scene, expects --force to make the drawing correct.
pub fn expect_forced(command: Str = "update") {
  expect run_command("{command} --force demo/README.md").exit_code == 0
  expect run_command("check demo/README.md") == CommandResult {}
}

pub const other_folder_refusal =
  "it seems to show some other folder (see --dir, --drawing and --force)"

pub fn expect_checked(drawing: Str, paths: [Text], gitignore: Str, exit_code: u8, report: [Text]) {
  with_project(fenced(drawing), paths, () => {
    write_file("demo/.gitignore", gitignore)
    expect run_command("check demo/README.md")
      == CommandResult { exit_code, stdout: report_of(report) }
  })
}

const stale_paths: List<Text> = ["src/main.py", "src/dates/parse.py"]

const updated_readme = """
  # Demo

  ```
  demo/
  ├── src/
  │   ├── dates/
  │   └── main.py  # starts it
  └── README.md
  ```

  """

const stale_report = report_of([
  "7: missing: src/old.py",
  "5: unmentioned: src/dates/",
  "7: dropped the comment on src/old.py: # parses dates",
])

table Concurrent | arguments: Str {
  check          | "check demo/README.md --all"
  update         | "update demo/README.md"
  update_all     | "update demo/README.md --all"
}

test "check is silent about a correct drawing" with scenarios {
  with_project(readme, ["src/main.py", "src/old.py"], () => {
    expect run_command("check demo/README.md") == CommandResult {}
  })
}

test "check reports each difference at its line" with scenarios {
  with_project(readme, ["src/main.py", "src/new.py", "docs/a.md"], () => {
    stdout =
      report_of(["7: missing: src/old.py", "4: unmentioned: docs/", "5: unmentioned: src/new.py"])

    expect run_command("check demo/README.md") == CommandResult { exit_code: 1, stdout }
  })
}

test "another folder and one drawing can be chosen" with scenarios {
  with_project(".\n└── README.md\n\n.\n└── a\n", ["other/a"], () => {
    expect run_command("check demo/README.md --dir demo/other --drawing 2") == CommandResult {}
    expect run_command("check demo/README.md --dir demo/other").exit_code == 1
    expect run_command("check demo/README.md --drawing 3")
      == trouble("demo/README.md: there's no drawing 3: it has 2 drawings")
  })
}

test "what can't be read is trouble, and never a pass" with scenarios {
  with_project(readme, ["empty.md"], () => {
    write_file("latin.md", [0xe9])
    expect run_command("check nothing.md") == trouble("nothing.md: no such file or folder")
    expect run_command("check demo/README.md -d nowhere")
      == trouble("nowhere: no such file or folder")
    expect run_command("check latin.md").exit_code == 2
    expect run_command("check demo/empty.md") == no_drawing_in("demo/empty.md")
  })
}

test "a name can't send control characters to the terminal" with scenarios {
  with_project(".\n└── README.md", ["a\u{1b}[2J"], () => {
    expect run_command("check demo/README.md").stdout == report_of(["1: unmentioned: a\u{fffd}[2J"])
  })
}

test "update redraws the tree, and shows the comments that it drops" with scenarios {
  with_project(readme, stale_paths, () => {
    expect run_command("update demo/README.md")
      == CommandResult { stdout: stale_report + saved_line }
    expect read_file("demo/README.md") == updated_readme
    expect run_command("check demo/README.md") == CommandResult {}
    expect run_command("update demo/README.md --tidy") == CommandResult {}
  })
}

test "a dry run prints the new document and saves nothing" with scenarios {
  with_project(readme, stale_paths, () => {
    expect run_command("update -n demo/README.md")
      == CommandResult { stdout: updated_readme, stderr: stale_report }
    expect read_file("demo/README.md") == readme
  })
}

test "a ragged drawing with the right paths changes only with --tidy" with scenarios {
  ragged = "\u{feff}.  \r\n└── a # one\r\n├── README.md    # two"
  with_project(ragged, ["a"], () => {
    note = report_of(["1: note: the paths are right, but --tidy would straighten the layout"])
    expect run_command("update demo/README.md") == CommandResult { stdout: note }
    expect read_file("demo/README.md") == ragged
    expect run_command("update demo/README.md --tidy").exit_code == 0
    expect read_file("demo/README.md")
      == "\u{feff}.\r\n├── a          # one\r\n└── README.md  # two"
  })
}

test "update doesn't create a document" with scenarios {
  with_project(readme, [], () => {
    expect run_command("update nothing.md") == trouble("nothing.md: no such file or folder")
  })
}

// An update that finds nothing to do doesn't touch the disk, even to sync it. So after a failed
// sync, a power cut may still bring back the old document, whole, which the next check reports.
test "whatever fails, the document is the old one or the new one" with scenarios {
  with_project(readme, stale_paths, () => {
    check_all_or_nothing("update demo/README.md", second_run_lasts: false)
  })
}

test "two commands at once act as if one ran after the other" with scenarios {
  first = each(Concurrent.all)
  second = each(Concurrent.all)
  with_project(readme, stale_paths + [".env"], () => {
    check_concurrent(first.arguments, second.arguments, busy: ["changed"])
  })
}

test "nothing is saved if the dropped comments can't be shown" with scenarios {
  with_project(readme, stale_paths, () => {
    process = start_command("update demo/README.md")
    process.close_output()
    expect process.wait_for_exit(1m) == 2
    expect read_file("demo/README.md") == readme
  })
}

test "a wildcard that can't be read is trouble" with scenarios {
  with_project(".\n└── *[[:odd:]]\n", [], () => {
    expect run_command("update demo/README.md")
      == trouble("demo/README.md: can't read the wildcard *[[:odd:]]")
  })
}

test "nothing is saved if the new drawing couldn't be found again" with scenarios {
  document = "README.md\nold/\n  a.py\n"
  with_project(document, [], () => {
    expect run_command("update demo/README.md") == trouble("demo/README.md:1: {reads_wrongly}")
    expect read_file("demo/README.md") == document
    write_file("demo/README.md", "```tree\n{document}```\n")
    expect run_command("update demo/README.md").exit_code == 0
    expect read_file("demo/README.md") == "```tree\nREADME.md\n```\n"
  })
}

test "--tidy keeps a drawing's margin, its kind of branch and its line endings" with scenarios {
  ragged = """
    Layout

        app/
        |-- src/ # code
        |   |-- a.py   # start
        |   `-- b.py
        |-- README.md # this

    Text.

    """

  tidy = """
    Layout

        app/
        |-- src/       # code
        |   |-- a.py   # start
        |   `-- b.py
        `-- README.md  # this

    Text.

    """

  with_project(ragged.replace("\n", "\r\n"), ["src/a.py", "src/b.py"], () => {
    stdout = report_of(["3: note: the paths are right, but --tidy would straighten the layout"])
    expect run_command("update demo/README.md") == CommandResult { stdout }
    expect run_command("update -n --tidy demo/README.md")
      == CommandResult { stdout: tidy.replace("\n", "\r\n") }
  })
}
