// Hidden names, and names that git ignores, which may be absent.
import server/scenarios { CommandResult, read_file, run_command, write_file }
import ../main { fenced, readme, report_of, saved_line, with_project }
import ../projects {
  Look, Project, Shifts, Thing, after, before, expect_differences, expect_dropped,
  expect_unchanged_if_correct, is_at_or_in, is_cover, model_destination, model_displaced,
  model_draw, model_gone, model_moves, model_unmentioned, parent_of, paths_in, read_back, reported,
  squeezed, updated, updated_with_moves, with_parents,
}
import ../refusals { Refusal }
import ../updating { Options }

const with_ignored = """
  .
  ├── dist/          # the build
  │   └── app.js     # the bundle
  ├── node_modules/  # dependencies
  ├── src/
  │   └── a.js       # entry point
  ├── .env           # your secrets
  └── README.md
  """

const ignored_notes: List<Text> = [
  "3: note: dist/ is ignored and absent",
  "5: note: node_modules/ is ignored and absent",
  "8: note: .env is ignored and absent",
]

fn with_fresh_clone(drawing: Str, paths: [Text], scene: fn()) {
  with_project(fenced(drawing), paths, () => {
    write_file("demo/.gitignore", "dist/\nnode_modules/\n.env\n")
    scene()
  })
}

// Each line of a .gitignore, with how the paths that it matches end.
table Rule     | text: Str   | ending: Str {
  any_deep     | "deep/"     | "/deep/"
  top_src      | "/src"      | "^/src/"
  any_docs     | "docs"      | "/docs/"
  top_deep     | "/deep"     | "^/deep/"
  fresh        | "pkg/"      | "/pkg/"
  script       | "a.py"      | "/a.py"
  inner_script | "src/b.py"  | "^/src/b.py"
  not_script   | "!/a.py"    | "^/a.py"
  not_deep     | "!deep/"    | "/deep/"
  notes        | "*Notes.md" | "Notes.md"
  license      | "LICENSE/"  | "/LICENSE/"
}

type Rules = List<Rule> where it.size <= 4

fn gitignore_of(rules: Rules) -> Text { rules.map(rule => "{rule.text}\n").join("") }

fn model_ignores(rules: Rules, path: Str) -> Bool {
  with_parents([copy path]).any(part => {
    rules.last_where(rule => "^/{part}".ends_with(rule.ending)) is some(last)
      and not last.text.starts_with("!")
  })
}

// Says whether a drawn path is ignored and absent, in a folder that exists. With no slash, it may
// be a folder too.
fn model_is_noted(rules: Rules, real: [Text], path: Str) -> Bool {
  not (is_cover(path) or real.has(path))
    and (parent_of(path) == "" or real.has(parent_of(path)))
    and (model_ignores(rules, path) or model_ignores(rules, "{path.trim_suffix("/")}/"))
}

test "hidden and ignored names needn't be drawn, unless --all is given" with scenarios {
  paths: List<Text> = [".env", ".git/HEAD", "out/a", "src/main.py", "src/old.py", "src/main.pyc"]
  with_project(readme, paths, () => {
    write_file("demo/.gitignore", "out/\n")
    write_file("demo/src/.gitignore", "*.pyc\n")
    expect run_command("check demo/README.md") == CommandResult {}
    expect run_command("check demo/README.md --all").stdout
        .lines()
        .map(line => line.cut_last(' ').1)
      == [".env", ".gitignore", "out/", "src/.gitignore", "src/main.pyc"]
  })
}

test "a drawn name that exists may be hidden or ignored, and a hidden one can be missing"
    with scenarios {
  with_project(".\n├── .env\n├── .gone\n└── out/\n", ["out/a"], () => {
    write_file("demo/.env", "")
    write_file("demo/.gitignore", "out/\nREADME.md\n")
    expect run_command("check demo/README.md").stdout == report_of(["3: missing: .gone"])
  })
}

test "an ignored name may be absent, unless --all is given" with scenarios {
  with_fresh_clone(with_ignored, ["src/a.js"], () => {
    noted = CommandResult { stdout: report_of(ignored_notes) }
    expect run_command("check demo/README.md") == noted
    expect run_command("update demo/README.md") == noted
    expect read_file("demo/README.md") == fenced(with_ignored)

    stdout = report_of([
      "3: missing: dist/",
      "5: missing: node_modules/",
      "8: missing: .env",
      "2: unmentioned: .gitignore",
    ])

    expect run_command("check --all demo/README.md") == CommandResult { exit_code: 1, stdout }
  })
}

test "update keeps an ignored name, its contents and their comments" with scenarios {
  with_fresh_clone(with_ignored, ["src/a.js", "src/b.js"], () => {
    now = with_ignored.replace("└── a.js", "├── a.js").replace("point\n", "point\n│   └── b.js\n")
    stderr = report_of(ignored_notes + ["6: unmentioned: src/b.js"])
    expect run_command("update -n demo/README.md") == CommandResult { stdout: fenced(now), stderr }
  })
}

test "each .gitignore counts as it does in git, and a hidden name is still missing" with scenarios {
  drawing = """
    .
    ├── web/
    │   ├── cache/
    │   ├── out/
    │   └── index.js
    ├── cache/
    ├── out/
    ├── .editorconfig
    ├── debug.log
    ├── keep.log
    └── README.md
    """

  with_project(fenced(drawing), ["web/index.js"], () => {
    write_file("demo/.gitignore", "/out/\n*.log\n!keep.log\n")
    write_file("demo/web/.gitignore", "cache/\n")
    stdout = report_of([
      "4: note: web/cache/ is ignored and absent",
      "5: missing: web/out/",
      "7: missing: cache/",
      "8: note: out/ is ignored and absent",
      "9: missing: .editorconfig",
      "10: note: debug.log is ignored and absent",
      "11: missing: keep.log",
    ])

    expect run_command("check demo/README.md") == CommandResult { exit_code: 1, stdout }
  })
}

test "a name is ignored with its folder, and goes with one that's missing" with scenarios {
  drawing = """
    .
    ├── build
    ├── dist
    │   ├── app.js
    │   └── app.css
    ├── old
    │   └── debug.log
    └── README.md
    """

  with_project(fenced(drawing), ["dist/app.js"], () => {
    write_file("demo/.gitignore", "build/\ndist/\n*.log\n")
    stdout = report_of([
      "3: note: build is ignored and absent",
      "6: note: dist/app.css is ignored and absent",
      "7: missing: old",
    ])

    expect run_command("check demo/README.md") == CommandResult { exit_code: 1, stdout }
  })
}

test "ignored names say nothing about which folder a drawing shows" with scenarios {
  drawing = """
    shop/
    ├── dist/          # the build
    ├── node_modules/  # dependencies
    ├── src/           # the code
    ├── .env           # your secrets
    ├── old.js         # legacy
    └── README.md
    """

  with_fresh_clone(drawing, ["src/a.js"], () => {
    report = report_of([
      "3: note: dist/ is ignored and absent",
      "4: note: node_modules/ is ignored and absent",
      "6: note: .env is ignored and absent",
      "7: missing: old.js",
      "7: dropped the comment on old.js: # legacy",
    ])

    expect run_command("update demo/README.md") == CommandResult { stdout: report + saved_line }

    write_file("demo/README.md", fenced(".\n├── dist/\n├── .env\n└── old.js"))
    expect run_command("update demo/README.md").stdout.contains("some other folder")
  })
}

test "no move is guessed for an ignored name's contents" with scenarios {
  with_fresh_clone(with_ignored, ["src/a.js", "src/app.js"], () => {
    stdout = report_of(ignored_notes + ["6: unmentioned: src/app.js"])
    expect run_command("check --follow demo/README.md") == CommandResult { exit_code: 1, stdout }
  })
}

test "I may name a move for an ignored name, or for what's drawn in it" with scenarios {
  was = """
    .
    ├── dist/       # the build
    │   ├── app.js  # the bundle
    │   └── My Notes.txt
    ├── .env        # your secrets
    └── README.md
    """

  now = """
    .
    ├── dist/       # the build
    │   └── My Notes.txt
    ├── app.js      # the bundle
    ├── env         # your secrets
    └── README.md
    """

  with_fresh_clone(was, ["app.js", "env"], () => {
    stderr = report_of([
      "3: note: dist/ is ignored and absent",
      "4: moved: dist/app.js -> app.js",
      "6: moved: .env -> env",
    ])

    expect run_command("update -n --move dist/app.js=app.js --move .env=env demo/README.md")
      == CommandResult { stdout: fenced(now), stderr }
  })
}

test "an ignored name goes along with a folder whose move is guessed" with scenarios {
  was = """
    .
    ├── web/
    │   ├── dist  the build
    │   ├── a.js
    │   └── b.js
    └── README.md
    """

  with_fresh_clone(was.replace("dist  ", "dist "), ["app/a.js", "app/b.js", "app/dist.js"], () => {
    stderr = report_of([
      "3: moved: web/ -> app/",
      "4: note: web/dist is ignored and absent",
      "3: unmentioned: app/dist.js",
    ])

    now = was.replace("web/", "app/").replace("└── b.js", "├── b.js\n│   └── dist.js")
    expect run_command("update -n --follow demo/README.md")
      == CommandResult { stdout: fenced(now), stderr }
  })
}

test "a comment that's one space from an ignored name may go on below" with projects {
  document = "├── dist the build\n│        output\n└── a\n"
  expect updated(document, ["a"], Options { tidy: true }, "dist/").text
    == "├── dist     the build\n│            output\n└── a\n"
}

test "text that happens to be ignored isn't redrawn" with projects {
  drawing = each(
    ".\n├── a\n└── gone\nbuild it with make.sh",
    "├── a\n└── gone\n\nbuild",
    ".\n  a\n  gone.py\n\n  build it with make.sh",
  )

  result = updated("```\n{drawing}\n```\n", ["a"], Options {}, "build/")
  expect result.drawings == [drawing]
  expect reported(result, "left alone: ") is [reason] and reason.contains("may be text")
}

test "an ignored word that a redrawing leaves as it is doesn't stop an update" with projects {
  document = "```\nsrc/\n  a.py\n  gone.py\n\nbuild\n```\n"
  expect updated(document, ["src/a.py"], Options {}, "build/").text
    == document.replace("  gone.py\n", "")
}

test "ignored names are noted and kept, and all others are reported as before" (
  things: List<Thing>,
  rules: Rules,
  look: Look,
  tidy: Bool,
) with projects {
  drawn = paths_in(things, :drawn)
  real = paths_in(things, :real)
  noted = drawn.filter(path => model_is_noted(rules, real, path))
  gone = model_gone(drawn, real).filter(path => not noted.any(outer => is_at_or_in(path, outer)))
  unmentioned = model_unmentioned(drawn, real).filter(path => not model_ignores(rules, path))
  project = Project { drawn, real, gone, unmentioned }

  document = before + model_draw(drawn, look) + after
  result = updated(document, real, Options { tidy, force: true }, gitignore_of(rules))
  expect_differences(result, project)
  expect_dropped(result, gone)

  // In an ignored folder, the shortest reading is the first word.
  notes = noted.map(path => {
    name = if model_ignores(rules, parent_of(path)) { path.cut(' ').0 } else { path[..] }
    "{name} is ignored and absent"
  })

  expect reported(result, "note: ").filter(note => note.ends_with("absent")) == notes.sorted()
  expect_unchanged_if_correct(result, project, document, tidy)

  lines = read_back(result)
  kept = project.kept()
  expect lines.map(line => squeezed(line.0)).sorted() == (kept + unmentioned).sorted()
  expect lines.all(((path, about)) => about == kept.first_where(was => was == squeezed(path)))
}

test "with moves, no ignored name is missing from a real folder, or is guessed about" (
  things: List<Thing>,
  shifts: Shifts,
  rules: Rules,
  follows: Bool,
) with projects {
  drawn = paths_in(things, :drawn)
  (made, asked) = model_moves(drawn, paths_in(things, :real), shifts)
  real = with_parents(paths_in(things, :real).map(path => model_destination(path, made)))
  named = made.filter(((from, to)) => asked.has("{from}={to}"))
  if not model_displaced(drawn, named).is_empty() { return }  // An earlier test has that refusal.

  document = before + model_draw(drawn, :unicode) + after
  result = updated_with_moves(document, real, asked, follows, gitignore_of(rules))
  noted = drawn.filter(path => model_is_noted(rules, real, path))
  for path in drawn {
    if not noted.any(outer => is_at_or_in(path, outer)) { continue }
    if named.any(one => is_at_or_in(path, one.0)) { continue }
    expect not reported(result, "moved: ").any(line => line.starts_with("{path} -> "))
    expect not reported(result, "missing: ").has(path)
    expect result.text.count("# on {path}\n") == 1
  }

  // If all that's drawn has gone to where it's ignored, there's nothing to draw.
  if not result.is_complete {
    expect reported(result, "left alone: ") == [Refusal.nothing_left.reason()]
    expect noted.is_empty() and real.all(path => model_ignores(rules, path))
    return
  }

  again = updated(result.text, real, Options {}, gitignore_of(rules))
  expect again.text == result.text and again.messages.all(one => one.text.starts_with("note: "))
}
