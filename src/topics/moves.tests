// Following files and folders that moved, by --move and by --follow.
import server/scenarios { CommandResult, read_file, run_command, write_file }
import ../main {
  expect_forced, expect_refused, fenced, other_folder_refusal, report_of, trouble, with_project,
}
import ../planning
import ../projects {
  Look, Shifts, Thing, after, before, expect_dropped, is_at_or_in, model_destination,
  model_displaced, model_draw, model_gone, model_moves, model_unmentioned, parent_of, paths_in,
  read_back, reported, updated_with_moves, with_parents,
}

const before_named_moves = """
  .
  ├── 📂 src
  │   ├── 📄 db.py    # storage
  │   └── 📄 main.py  # entry point
  ├── 📂 tools        # for maintainers
  ├── 📄 deploy.sh    # ships it
  └── 📄 README.md
  """

const after_named_moves: List<Text> = ["src/db.py", "src/cli.py", "tools/ship.sh", "tools/lint.sh"]

// Expects `check` to print `report`, apart from what's dropped, and `update` to draw `now`.
fn expect_moved(options: Str, was: Str, paths: [Text], report: [Text], now: Str) {
  with_project(fenced(was), paths, () => {
    stdout = report_of(report.filter(line => not line.contains(": dropped ")))
    expect run_command("check {options} demo/README.md") == CommandResult { exit_code: 1, stdout }
    expect run_command("update -n {options} demo/README.md")
      == CommandResult { stdout: fenced(now), stderr: report_of(report) }
    expect run_command("update {options} demo/README.md").exit_code == 0
    expect read_file("demo/README.md") == fenced(now)
    expect run_command("check demo/README.md") == CommandResult {}
  })
}

test "named moves keep a line's icon and comment" with scenarios {
  now = """
    .
    ├── 📂 src
    │   ├── 📄 db.py    # storage
    │   └── 📄 cli.py   # entry point
    ├── 📂 tools        # for maintainers
    │   ├── 📄 ship.sh  # ships it
    │   └── ...
    └── 📄 README.md
    """

  expect_moved(
    "--move src/main.py=src/cli.py --move deploy.sh=tools/ship.sh",
    before_named_moves,
    after_named_moves,
    ["5: moved: src/main.py -> src/cli.py", "7: moved: deploy.sh -> tools/ship.sh"],
    now,
  )
}

test "a move that can't be right is named, and nothing is saved" with scenarios {
  (asked, problem) = each(
    ("deploy.sh", planning.Problem.malformed),
    ("src/db.py=src/cli.py", planning.Problem.still_exists),
    (".=tools", planning.Problem.still_exists),
    ("main.py=src/cli.py", planning.Problem.not_drawn),
    ("deploy.sh=ship.sh", planning.Problem.not_real),
    ("deploy.sh=../demo/tools/ship.sh", planning.Problem.not_real),
    ("deploy.sh=", planning.Problem.not_real),
    ("src/main.py=src/db.py", planning.Problem.already_drawn),
    ("deploy.sh=tools/ship.sh --move ./deploy.sh=tools/lint.sh", planning.Problem.same_old),
    ("deploy.sh=src/cli.py --move src/main.py=src/cli.py/", planning.Problem.same_new),
  )

  command = each("check", "update")
  with_project(fenced(before_named_moves), after_named_moves, () => {
    last = asked.cut_last(' ').1 else asked
    expect run_command("{command} --move {asked} demo/README.md")
      == trouble("demo/README.md: --move {last}: {problem.reason}")
    expect read_file("demo/README.md") == fenced(before_named_moves)
  })
}

test "a root line can move" with scenarios {
  was = "src/: the code\n  main.py: starts the server\n  util.py: shared helpers"
  paths: List<Text> = ["lib/main.py", "lib/util.py", "setup.py"]
  expect_moved("--move src/=lib", was, paths, ["2: moved: src/ -> lib/"], was.replace("src", "lib"))
}

test "the report keeps the old lines' order and paths, wherever they go" with scenarios {
  was = "README.md\nold.py  # one\nsrc/  # code<br>\n  a.py\n  b.py  # two"
  report: List<Text> = [
    "3: missing: old.py",
    "4: moved: src/ -> app/k=v/",
    "6: missing: src/b.py",
    "2: unmentioned: z.py",
    "4: unmentioned: app/k=v/c.py",
    "3: dropped the comment on old.py: # one",
    "6: dropped the comment on src/b.py: # two",
  ]

  now = "app/\n  \"k=v\"/  # code<br>\n    a.py\n    c.py\nREADME.md\nz.py"
  expect_moved("--move src=app/k=v", was, ["app/k=v/a.py", "app/k=v/c.py", "z.py"], report, now)
}

test "a refusal is weighed after the named moves" with scenarios {
  with_project(fenced("app/\n├── src/\n└── README.md"), ["lib/a.py"], () => {
    expect run_command("update -n demo/README.md").stderr.contains("some other folder")
    expect run_command("update -n --move src=lib demo/README.md").exit_code == 0

    write_file("demo/README.md", fenced("app/\n├── src/\n├── x.py\n└── y.py"))
    wrong = run_command("update -n --move src=lib demo/README.md")
    expect wrong.exit_code == 1 and wrong.stderr.contains("some other folder")
  })
}

test "a word that's set off from a line that moves may still be text" with scenarios {
  document = fenced("MIT\n\na.py\nREADME.md\nsrc/\n  b.py")
  with_project(document, ["src/a.py", "src/b.py"], () => {
    expect run_command("update --move a.py=src/a.py demo/README.md").stdout.contains("may be text")
    expect read_file("demo/README.md") == document
  })
}

test "a moved line goes above its new folder's dots" with scenarios {
  was = """
    .
    ├── lib/
    │   ├── db.py  # storage
    │   └── ...
    ├── io.py      # reads input
    └── README.md
    """

  now = """
    .
    ├── lib/
    │   ├── db.py  # storage
    │   ├── io.py  # reads input
    │   └── ...
    └── README.md
    """

  paths: List<Text> = ["lib/db.py", "lib/io.py", "lib/x.py"]
  expect_moved("--move io.py=lib/io.py", was, paths, ["6: moved: io.py -> lib/io.py"], now)
}

test "a renamed folder is followed by what it holds" with scenarios {
  was = """
    shop/
    ├── src/               # the code
    │   ├── api/           # HTTP layer
    │   │   ├── auth.py    # tokens
    │   │   └── routes.py  # URL table
    │   ├── *.sql          # migrations
    │   ├── db.py          # storage
    │   └── old.py         # unused
    ├── README.md
    └── setup.py           # packaging
    """

  now = """
    shop/
    ├── lib/               # the code
    │   ├── api/           # HTTP layer
    │   │   ├── auth.py    # tokens
    │   │   └── routes.py  # URL table
    │   ├── *.sql          # migrations
    │   ├── db.py          # storage
    │   └── web.py
    ├── README.md
    └── setup.py           # packaging
    """

  paths: List<Text> = [
    "lib/api/auth.py", "lib/api/routes.py", "lib/1.sql", "lib/db.py", "lib/web.py", "setup.py",
  ]
  report: List<Text> = [
    "3: moved: src/ -> lib/",
    "9: missing: src/old.py",
    "3: unmentioned: lib/web.py",
    "9: dropped the comment on src/old.py: # unused",
  ]

  expect_moved("--follow", was, paths, report, now)
}

test "files are followed into new folders by their names" with scenarios {
  was = """
    .
    ├── src/
    │   ├── db.py    # storage
    │   │            # and its cache
    │   └── main.py  # entry point
    ├── deploy.sh    # ships it
    └── README.md
    """

  now = """
    .
    ├── scripts/
    │   └── deploy.sh  # ships it
    ├── src/
    │   ├── util/
    │   │   ├── db.py  # storage
    │   │   │          # and its cache
    │   │   └── ...
    │   └── main.py    # entry point
    └── README.md
    """

  paths: List<Text> = ["src/util/db.py", "src/util/x.py", "src/main.py", "scripts/deploy.sh"]
  report: List<Text> = [
    "4: moved: src/db.py -> src/util/db.py",
    "7: moved: deploy.sh -> scripts/deploy.sh",
  ]
  expect_moved("--follow", was, paths, report, now)
}

test "a name isn't followed if it's in two places, covered or hidden" with scenarios {
  drawing = """
    .
    ├── tests/
    │   └── ...
    ├── conf.py   # settings
    ├── notes.md  # to do
    ├── README.md
    ├── run.sh    # starts it
    └── util.py   # helpers
    """

  paths: List<Text> = ["tests/util.py", "a/conf.py", "b/conf.py", "b/notes.md", "a/.cache/run.sh"]
  with_project(fenced(drawing), paths, () => {
    stdout = report_of([
      "5: missing: conf.py",
      "6: moved: notes.md -> b/notes.md",
      "8: missing: run.sh",
      "9: missing: util.py",
      "2: unmentioned: a/",
    ])

    expect run_command("check --follow demo/README.md") == CommandResult { exit_code: 1, stdout }
    expect run_command("check --follow --all demo/README.md").stdout.contains("-> a/.cache/run.sh")

    write_file("demo/a/.gitignore", "conf.py\n")
    expect run_command("check --follow demo/README.md").stdout.contains("conf.py -> b/conf.py")
  })
}

test "a guess lifts no refusal, though --force does" with scenarios {
  document = fenced("docs/\n├── README.md  # how the docs are built\n└── guide.md   # the guide")
  with_project(document, ["src/a.py", "src/guide.md", "setup.py"], () => {
    report: List<Text> = [
      "4: moved: guide.md -> src/guide.md",
      "2: unmentioned: setup.py",
      "2: left alone: {other_folder_refusal}",
    ]

    expect_refused(report, "update --follow")
    expect_forced("update --follow")
  })
}

test "words that a guess can't tell from the old name are shown as dropped" with scenarios {
  was = ".\n├── src the code\n│   ├── a\n│   └── b\n└── README.md"
  report: List<Text> = [
    "3: moved: src the code -> lib/",
    "3: dropped with its old name: src the code",
  ]
  expect_moved("--follow", was, ["lib/a", "lib/b"], report, was.replace("src the code", "lib"))
}

test "an update does just what its printed moves say" (
  things: List<Thing>,
  shifts: Shifts,
  look: Look,
  follows: Bool,
) with projects {
  drawn = paths_in(things, :drawn)
  (made, asked) = model_moves(drawn, paths_in(things, :real), shifts)
  real = with_parents(paths_in(things, :real).map(path => model_destination(path, made)))
  document = before + model_draw(drawn, look) + after
  named = made.filter(((from, to)) => asked.has("{from}={to}"))
  if not model_displaced(drawn, named).is_empty() {
    expect updated_with_moves(document, real, asked, follows) fails planning.BadMove {
      problem: :already_drawn,
      ..,
    }

    return
  }

  result = updated_with_moves(document, real, asked, follows)
  printed: List<(Text, Text)> = reported(result, "moved: ").map(line => {
    (from, some(to)) = line.cut_text(" -> ") else panic("a move has two paths")
    (copy from, copy to)
  })

  expect asked.all(one => printed.any(((from, to)) => one == "{from}={to}"))
  expect follows or printed.size == asked.size
  expect printed.all(((from, to)) => drawn.has(from) and not real.has(from) and real.has(to))

  displaced = model_displaced(drawn, printed)
  gone = drawn.filter(path => {
    is_displaced = displaced.any(outer => {
      is_at_or_in(path, outer)
        and not printed.any(one => is_at_or_in(path, one.0) and is_at_or_in(one.0, outer))
    })

    is_displaced or not model_gone([model_destination(path, printed)], real).is_empty()
  })

  expect_dropped(result, gone)

  // New names are spelled out only in folders whose contents the author drew.
  kept = drawn.filter(path => not gone.has(path))
  placed = with_parents(kept.map(path => model_destination(path, printed)))
  listed = drawn.map(path => parent_of(path)).filter(folder => not gone.has(folder))
  stand_ins = listed.map(folder => model_destination(folder, printed) + "?")
  var spelled = List<Text>(), dots = List<Text>()
  for path in model_unmentioned(placed + stand_ins, real) {
    folder = parent_of(path)
    if stand_ins.has("{folder}?") { spelled.push(path) } else { dots.push_unique("{folder}...") }
  }

  expect reported(result, "unmentioned: ") == spelled.sorted()
  lines = read_back(result)
  expect lines.map(line => line.0).sorted() == (placed + spelled + dots).sorted()
  for (path, about) in lines {
    expect about == kept.first_where(was => model_destination(was, printed) == path)
  }

  again = updated_with_moves(result.text, real, [], follows)
  expect again.text == result.text and again.messages.all(one => one.text.starts_with("note: "))
}
