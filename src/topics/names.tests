// Where a name begins and ends: icons, and comments that follow a colon or just one space.
import server/scenarios { CommandResult, run_command }
import ../main { expect_correct, fenced, report_of, saved_line, with_project }
import ../projects {
  Icon, Look, Project, Thing, after, expect_unchanged_if_correct, model_leads, model_read, name_of,
  parent_of, paths_in, reported, squeezed, updated, updated_under_title,
}
import ../updating { Options }

const with_colons = """
  .
  ├── src/: the code
  │   ├── main.py: starts the server
  │   └── util.py: shared helpers
  ├── README.md
  └── setup.py
  """

const with_close_comments = """
  .
  ├── docs
  ├── docs old
  ├── src the code
  │   └── main.py starts the server
  ├── Makefile builds it
  └── README.md
  """

const close_paths: List<Text> = ["docs/a.md", "src/main.py", "Makefile"]

const with_icons = """
  📦 project
  ├── 📂 src
  │   ├── 📄 a.py   # A
  │   ├── 📄 c.py   # C
  │   └── 📜d.py    # D
  └── README.md
  """

const with_wide_colons = ".\n├── src/：代码\n│   └── a.py：入口\n└── README.md"

// What may come between a name and its comment.
table Divider | text: Str {
  marker      | " # "
  dash        | " - "
  wide        | "   "
  colon       | ": "
  wide_colon  | ":   "
  full_width  | "："
  close       | " "
}

data Manner { icon: Icon, divider: Divider, has_slash: Bool }

type Manners = List<Manner> where it.size > 0

// `text` is all of the line but its `lead`.
data Written { path: Text, lead: Text, text: Text, comment: Text }

fn model_write(paths: [Text], look: Look, manners: Manners) -> List<Written> {
  var lines = List<Written>()
  for at, (path, lead) in model_leads(paths, "", "", look) {
    manner = manners[at % manners.size]
    name = if manner.has_slash { name_of(path) } else { name_of(path).trim_suffix("/") }
    comment = "is number {at} here"
    text = "{manner.icon.text}{name}{manner.divider.text}{comment}"
    lines.push(Written { path, lead, text, comment })
  }

  lines
}

fn without_slashes(paths: [Text]) -> List<Text> {
  trimmed: List<Text> = paths.map(path => copy path.trim_suffix("/"))
  trimmed.sorted()
}

test "a drawing with comments after colons is correct" with scenarios {
  expect_correct(fenced(with_colons), ["src/main.py", "src/util.py", "setup.py"])
}

test "a comment after a colon stays against its name, or is shown without it" with scenarios {
  with_project(fenced(with_colons), ["src/main.py", "src/web.py", "setup.py"], () => {
    stdout = report_of([
      "5: missing: src/util.py",
      "3: unmentioned: src/web.py",
      "5: dropped the comment on src/util.py: shared helpers",
    ]) + saved_line

    expect run_command("update demo/README.md") == CommandResult { stdout }
    expect run_command("update -n --tidy demo/README.md")
      == CommandResult { stdout: fenced(with_colons.replace("util.py: shared helpers", "web.py")) }
  })
}

test "a plainly indented drawing may have comments after colons" with scenarios {
  drawing = """
    project/
      src/: the code
        main.py: starts the server
      README.md
      setup.py: packaging
    """

  with_project(fenced(drawing), ["src/main.py", "src/web.py", "setup.py"], () => {
    expect run_command("check demo/README.md")
      == CommandResult { exit_code: 1, stdout: report_of(["3: unmentioned: src/web.py"]) }
  })
}

test "a drawing with comments after full-width colons is correct" with scenarios {
  expect_correct(fenced(with_wide_colons), ["src/a.py"])
}

test "a comment after a full-width colon stays against its name, or is shown" with scenarios {
  with_project(fenced(with_wide_colons), ["src/b：c.py"], () => {
    stderr = report_of([
      "4: missing: src/a.py",
      "3: unmentioned: src/b：c.py",
      "4: dropped the comment on src/a.py: 入口",
    ])

    stdout = fenced(with_wide_colons.replace("a.py：入口", "\"b：c.py\""))
    expect run_command("update -n demo/README.md") == CommandResult { stdout, stderr }
  })
}

test "a real name wins over a full-width colon" with scenarios {
  expect_correct(fenced(".\n├── a\n├── a：b.txt：说明\n└── README.md"), ["a", "a：b.txt"])
}

test "a drawing with comments one space from their names is correct" with scenarios {
  expect_correct(fenced(with_close_comments), close_paths + ["docs old/a.md"])
}

test "a line isn't shortened to a name that another line draws" with scenarios {
  with_project(fenced(with_close_comments), close_paths, () => {
    expect run_command("check demo/README.md")
      == CommandResult { exit_code: 1, stdout: report_of(["4: missing: docs old"]) }
  })
}

test "a drawing with icons is correct" with scenarios {
  expect_correct(fenced(with_icons), ["src/a.py", "src/c.py", "src/d.py"])
}

test "an icon stays on its line, and is no part of its path" with scenarios {
  with_project(fenced(with_icons), ["src/a.py", "src/b.py", "src/d.py"], () => {
    stderr = report_of([
      "5: missing: src/c.py",
      "3: unmentioned: src/b.py",
      "5: dropped the comment on src/c.py: # C",
    ])

    expect run_command("update -n demo/README.md")
      == CommandResult { stdout: fenced(with_icons.replace("📄 c.py   # C", "b.py")), stderr }
  })
}

test "a real name wins over a colon or an icon" with scenarios {
  expect_correct(fenced(".\n├── a: b.txt\n├── README.md\n└── 📁 x"), ["a: b.txt", "📁 x"])
}

test "a real name wins over two spaces, or a marker that it begins with" with scenarios {
  name = each("Intro  (live).mp3", "#1 intro.md")
  expect_correct(fenced(".\n├── {name}\n└── README.md"), [name])
}

test "a drawing means the same however its lines are written" (
  things: List<Thing>,
  look: Look,
  manners: Manners,
  tidy: Bool,
) with projects {
  project = Project.of(things)
  written = model_write(project.drawn, look, manners)
  top = "```tree\nproject/\n"
  document = top + written.map(line => "{line.lead}{line.text}\n").join("") + after
  result = updated_under_title(document, project, tidy)
  expect result.is_complete
  expect reported(result, "unmentioned: ") == project.unmentioned.sorted()
  expect_unchanged_if_correct(result, project, document, tidy)

  // A line stays, with its comment, unless its path is gone, and then the comment is shown.
  for at, line in written {
    said = result.messages.filter(message => message.line == at + 3).map(message => message.text)
    is_gone = project.gone.has(line.path)
    expect said.any(text => text.starts_with("missing: "))
      == (is_gone and not project.gone.has(parent_of(line.path)))
    expect said.any(text => text.contains(line.comment)) == is_gone
    expect result.text.contains(line.comment) == not is_gone
  }

  // Each line of the redrawing is either as it was written or a bare name.
  lines = model_read(result.text[top.size..result.text.size - after.size], rest => {
    was = written.first_where(line => squeezed(line.text) == squeezed(rest)) else return copy rest
    name_of(was.path)
  })

  kept = project.kept()
  expect without_slashes(lines.map(line => line.0)) == without_slashes(kept + project.unmentioned)
  expect updated(result.text, project.real, Options { tidy }).text == result.text
}

test "a correct drawing with no root is read from its first line to its last" (
  things: List<Thing>,
  manners: Manners,
) with projects {
  real = paths_in(things, :real) + ["Makefile", "setup.py"]
  written = model_write(real.sorted(), :plain, manners)
  document = "```tree\n" + written.map(line => "{line.lead}{line.text}\n").join("") + after
  expect updated(document, real, Options {}).text == document
  expect reported(updated(document, real + ["new"], Options {}), "unmentioned: ") == ["new"]
}
