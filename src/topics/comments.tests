// Comments that go on over several lines, and what's shown when a comment is dropped.
import server/scenarios { CommandResult, run_command }
import ../helpers { tree_of }
import ../main { expect_correct, fenced, report_of, saved_line, with_project }
import ../projects {
  Look, Project, Thing, Wrappings, after, all_compared, expect_differences,
  expect_unchanged_if_correct, model_wrap, name_of, reported, updated, updated_under_title,
}
import ../updating { Options, ReadsWrongly, Update }

table Lead | text: Str {
  flush    | ""
  two      | "  "
  tab      | "\t"
  bar      | "│   "
  tee      | "├── "
  corner   | "└─"
  ascii    | "|-- "
  nested   | "│   └── "
  far      | "                    "
}

table Words | text: Str {
  nothing   | ""
  folder    | "src/"
  bare      | "src"
  file      | "a.py"
  gone      | "gone.py"
  path      | "src/a.py"
  star      | "*"
  stars     | "**/*.md"
  dots      | "..."
  dot       | "."
  prose     | "some words"
  caption   | "Layout:"
  fence     | "```"
  icon      | "📂 src"
  colon     | "src/:"
  close     | "src the code"
}

// Each "remark" is given the number of its line.
table Aside | text: Str {
  nothing   | ""
  marked    | " # remark"
  spaced    | "   remark"
  close     | " remark"
  slashes   | " // remark"
  colon     | ": # remark"
  unmarked  | ": remark"
  wide      | "：remark"
  glued     | "#remark"
  brackets  | "（remark）"
  windows   | "\r"
}

const jumbled_real: List<Text> = ["a.py", "b.md", "src/a.py", "src/c.md"]

fn jumbled(lines: [(Lead, Words, Aside)]) -> Text {
  var text = ""
  for at, (lead, words, aside) in lines {
    text.add("{lead.text}{words.text}{aside.text.replace("remark", "remark{at}x")}\n")
  }

  text
}

fn expect_no_remark_lost(lines: [(Lead, Words, Aside)], document: Str, result: Update) {
  shown = result.messages.filter(message => message.text.starts_with("dropped the comment"))
  expect result.text.count("# remark") + shown.sum(message => message.text.count("# remark"))
    == document.count("# remark")

  for at, (_, words, aside) in lines {
    if words is :nothing and aside is :spaced | :close { continue }  // One word alone is a name.
    remark = "remark{at}x"
    is_shown = result.messages.any(message => message.text.contains(remark))
    kept_count = result.text.count(remark)
    expect kept_count == document.count(remark) or (kept_count == 0 and is_shown)
  }
}

type BranchLead = Lead where it is :tee | :corner | :ascii | :nested

test "a comment may wrap after a short name, in a plainly indented drawing" with scenarios {
  drawing = """
    app/
      src/    The source code, which
              is not large
      cli.py  Parses the options and
              starts
      README.md
      setup.py
      test/
    """

  expect_correct(fenced(drawing), ["src/a.py", "cli.py", "setup.py", "test/a.py"])
}

test "a comment may stand under its name" with scenarios {
  drawing = """
    .
    ├── src/
    │     The source code
    ├── README.md
    └── setup.py
          Builds it, as it says in
          README.md
    """

  expect_correct(fenced(drawing), ["src/a.py", "setup.py"])
}

test "a comment on its own line goes with the entry below it" with scenarios {
  was = """
    .
    ├── a.py       <- Starts the server,
    │                 and stops it.
    ├── lib/
    │   # Not used.
    ├── old.py
    │   # Read this first.
    └── README.md
    """

  now = """
    .
    ├── a.py       <- Starts the server,
    │                 and stops it.
    ├── "b # c.txt"
    ├── lib/
    ├── man/
    │   # Read this first.
    └── README.md
    """

  stderr = report_of([
    "7: missing: old.py",
    "2: unmentioned: b # c.txt",
    "2: unmentioned: man/",
    "7: dropped the comment on old.py: # Not used.",
  ])

  with_project(fenced(was), ["a.py", "b # c.txt", "lib/x.py", "man/x.1"], () => {
    expect run_command("update -n demo/README.md") == CommandResult { stdout: fenced(now), stderr }
  })
}

test "a line that may hold a comment is shown when it leaves with its folder" with scenarios {
  drawing = ".\n├── old/\n│   ├── Makefile builds it\n│   └── My Notes.txt\n└── README.md"
  with_project(drawing, [], () => {
    stdout = report_of(["2: missing: old/", "3: dropped with its folder: old/Makefile builds it"])
      + saved_line

    expect run_command("update demo/README.md") == CommandResult { stdout }
  })
}

test "a line that leaves with its folder is shown even if it's misread as all name" with scenarios {
  drawing = ".\n├── old/\n│   ├── a.py（入口）\n│   ├── b.py#start\n│   └── c.py\n└── README.md"
  with_project(drawing, [], () => {
    stdout = report_of([
      "2: missing: old/",
      "3: dropped the line: a.py（入口）",
      "4: dropped the line: b.py#start",
    ]) + saved_line

    expect run_command("update demo/README.md") == CommandResult { stdout }
  })
}

test "a comment stays in line after a name that looks as if it had one" with projects {
  document = "├── a - b.mp3    # a song\n│                # to sing\n└── c\n"
  expect updated(document, ["a - b.mp3", "c"], Options { tidy: true }).text == document
}

test "a comment that's one space from a bare name may go on below" with projects {
  document = "├── Makefile builds it\n│            and tests it\n└── a\n"
  expect updated(document, ["Makefile", "a"], Options {}).text == document
  expect updated(document, ["Makefile", "a"], Options { tidy: true }).text
    == "├── Makefile  builds it\n│             and tests it\n└── a\n"
}

test "a comment of several lines stays with its path, however it's laid out" (
  things: List<Thing>,
  look: Look,
  wrappings: Wrappings,
  tidy: Bool,
) with projects {
  project = Project.of(things)
  (drawing, comments) = model_wrap(project.drawn, look, wrappings)
  document = "```tree\nproject/\n{drawing}{after}"
  result = updated_under_title(document, project, tidy)
  expect result.is_complete
  expect_differences(result, project)
  expect_unchanged_if_correct(result, project, document, tidy)

  new_lines = result.text.lines()
  for (path, lines) in comments {
    if project.gone.has(path) {
      shown = reported(result, "dropped the comment on {path}: ")
      expect shown.map(line => copy line.trim_prefix("<- ")).sorted() == lines.sorted()
      continue
    }

    at = new_lines.find_where(line => line.ends_with(lines[0])) else panic("the comment is gone")
    expect new_lines[at].contains(name_of(path)) or new_lines[at - 1].ends_with(name_of(path))
    expect new_lines[at + 1].ends_with(lines[1]) and new_lines[at + 2].ends_with(lines[2])
  }
}

// This test lets a redrawing be refused as reading wrongly. With no order in its margins, what's
// left of a drawing may really read as another tree, or as none.
test "however a document is jumbled, no remark vanishes unreported" (
  lines: List<(Lead, Words, Aside)>,
  options: Options,
) with projects {
  document = jumbled(lines)
  var tree = tree_of(jumbled_real)
  chosen = all_compared(edit tree, document)
  result = updating.update(edit tree, document, chosen, options) catch ReadsWrongly(wrong) {
    expect chosen.first_where(one => one.found.first_line == wrong.line) is some(blamed)
      and (options.tidy or not blamed.comparison.is_correct())
    return
  }

  expect_no_remark_lost(lines, document, result)

  // A drawing is whole lines, and never holds a fence.
  for found in chosen.map(one => one.found) {
    expect document[..found.start].count("\n") == found.first_line - 1
    expect found.start == 0 or document[found.start - 1] == '\n'
    expect document[found.end] is '\r' | '\n'
    expect document[found.start..found.end].lines().all(line => line != "```")
  }
}

test "with a branch on each line, a jumbled drawing is always redrawn" (
  branched: List<(BranchLead, Words, Aside)>,
  tidy: Bool,
) with projects {
  lines: List<(Lead, Words, Aside)> = branched.map(line => (line.0, line.1, line.2))
  document = "```tree\n.\n{jumbled(lines)}└── b.md\n{after}"
  result = updated(document, jumbled_real, Options { tidy, force: true })
  expect result.is_complete
  expect result.text.starts_with("```tree\n.\n") and result.text.ends_with(after)
  expect_no_remark_lost(lines, document, result)

  again = updated(result.text, jumbled_real, Options {})
  expect again.is_complete and again.text == result.text
}
