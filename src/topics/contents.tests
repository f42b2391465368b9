// Telling a folder's contents from its comment, when they have no branch.
import server/scenarios { CommandResult, run_command }
import ../main { expect_checked, fenced, report_of, with_project }
import ../projects {
  Look, Project, Thing, expect_differences, model_leads, name_of, parent_of, paths_in, reported,
  updated,
}
import ../updating { Options }

// Draws files with no branch, `step` columns further in than their folder's name. Folders have
// branches, as on Windows, or none. `aside` follows each folder's name, and each second file's.
fn model_unbranched(paths: [Text], branch: Str, step: Int, aside: Str) -> Text {
  var text = "project/\n"
  for at, (path, _) in model_leads(paths.sorted_by(path => path.ends_with("/")), "", "", :plain) {
    depth = parent_of(path).count("/")
    is_folder = path.ends_with("/")
    lead = " ".repeat(depth * step + 4 - if is_folder { branch.char_count() } else { 0 })
    comment = if is_folder or at % 2 == 0 { aside } else { "" }
    text.add("{lead}{if is_folder { branch } else { "" }}{name_of(path)}{comment}\n")
  }

  text
}

type Step = Int where 4 <= it <= 14

// Names that seem to end in a comment.
table Seeming | text: Str {
  dash        | "01 - Intro"
  brackets    | "01 (Intro)"
  colon       | "01: Intro"
  hash        | "01 #Intro"
  extension   | "01.x Intro"
}

test "where files are drawn without branches, one that's gone isn't a comment" with scenarios {
  drawing = ".\n│   README.md\n└───music\n        My Old Song.mp3\n"
  with_project(drawing, ["music/.keep"], () => {
    expect run_command("check demo/README.md").stdout
      == report_of(["4: missing: music/My Old Song.mp3"])
  })
}

test "files that have no branch aren't taken for their folder's comment" with scenarios {
  drawing = """
    C:.
    │   README.md
    │
    └───db  # the database
            init.sql
            old.sql
    """

  report: List<Text> = ["7: missing: db/old.sql", "5: unmentioned: db/new.sql"]
  expect_checked(drawing, ["db/init.sql", "db/new.sql"], "", 1, report)
}

test "a folder whose name seems to have a comment doesn't take its first entry's" with scenarios {
  was = """
    .
    ├── 01 - Intro/
    │   │   # about old
    │   ├── old.md
    │   └── z.md
    └── README.md
    """

  now = """
    .
    ├── 01 - Intro/
    │   └── z.md
    └── README.md
    """

  stderr = report_of([
    "5: missing: 01 - Intro/old.md",
    "5: dropped the comment on 01 - Intro/old.md: # about old",
  ])

  with_project(fenced(was), ["01 - Intro/z.md"], () => {
    expect run_command("update -n demo/README.md") == CommandResult { stdout: fenced(now), stderr }
  })
}

test "what's drawn in a folder is checked wherever it begins, if any of it exists" (
  things: List<Thing>,
  step: Step,
  has_branches: Bool,
) with projects {
  // Each folder ends with a name that exists.
  sure = things.map(thing => Thing { ..thing, leaf: :license, place: :both })
  project = Project.of(things + sure)
  aside = each("", "  # about it", " - about it", ": about it")
  drawing = model_unbranched(project.drawn, if has_branches { "└───" } else { "" }, step, aside)
  result = updated("```\n{drawing}```\n", project.real, Options { tidy: true, force: true })
  expect_differences(result, project)
  expect result.text.count("about it") + reported(result, "dropped the comment on ").size
    == drawing.count("about it")
}

test "a folder reads the same whatever its real name seems to hold" (
  things: List<Thing>,
  seeming: Seeming,
  look: Look,
  has_branches: Bool,
) with projects {
  sure = things.map(thing => Thing { ..thing, leaf: :license, place: :both })
  drawn = paths_in(things + sure, :drawn)
  var drawing = model_unbranched(drawn, "└───", 4, "")
  if has_branches {
    drawing = "project/\n"
    for (path, lead) in model_leads(drawn, "", "", look) {
      guide = lead.replace(look.tee, look.bar).replace(look.corner, look.bar)
      drawing.add("{guide}# above {path}\n{lead}{name_of(path)}\n")
    }
  }

  var outcomes = List<Text>()
  for name in ["01 Intro", seeming.text] {
    renamed = ([drawing] + paths_in(things + sure, :real)).map(text => {
      text.replace("src/", "{name}/").replace("deep/", "{name}/")
    })

    result =
      updated("```tree\n{renamed[0]}```\n", renamed[1..], Options { tidy: true, force: true })
    lines = result.messages.map(message => message.text) + [result.text]
    outcomes.push(lines.join("\n").replace(name, "01 Intro"))
  }

  expect outcomes[0] == outcomes[1]
}

test "a root's contents may all begin under its comment" with projects {
  (root, folder) = each((".", ""), ("my-app/", ""), ("src/", "src/"), ("src", "src/"))
  kept = "```\n{root}  # the code\n{" ".repeat(11)}a.py\n"
  result = updated("{kept}{" ".repeat(11)}gone.py\n```\n", ["{folder}a.py"], Options {})
  expect result.messages.map(message => message.text) == ["missing: {folder}gone.py"]
  expect result.text == "```\n{root}  # the code\n{" ".repeat(8)}a.py\n```\n"
}
