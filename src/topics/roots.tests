// Whether a root is a title or a subfolder.
import server/scenarios { CommandResult, run_command }
import ../helpers { tree_of }
import ../main { expect_checked, expect_correct, fenced, report_of, with_project }
import ../projects { all_compared, updated }
import ../updating { Options }

const web_drawing = """
  web/
  ├── node_modules/  # deps
  ├── src/
  │   └── app.tsx    # entry
  ├── package.json
  └── tsconfig.json
  """

const workspace: List<Text> = [
  "package.json",
  "tsconfig.json",
  "src/server.ts",
  "node_modules/x.js",
  "web/package.json",
  "web/src/app.tsx",
]

// Where a name is ignored.
table Reach  | prefix: Str {
  nowhere    | "#"
  everywhere | ""
  top        | "/"
  subfolder  | "/web/"
}

// A name that's drawn under the root web/, and may really be at the top too.
data Twin { is_at_top: Bool, is_in_subfolder: Bool, ignored: Reach }

type Twins = List<Twin> where 1 <= it.size <= 5

// Returns the lines that draw these names, the real paths, and the .gitignore.
fn model_twins(twins: Twins) -> (Text, List<Text>, Text) {
  var lines = "", real: List<Text> = ["web/"], gitignore = ""
  for at, twin in twins {
    name = "n{at}"
    lines.add("├── {name}  # on {name}\n")
    gitignore.add("{twin.ignored.prefix}{name}\n")
    if twin.is_at_top { real.push(name) }
    if twin.is_in_subfolder { real.push("web/{name}") }
  }

  (lines, real, gitignore)
}

test "a placeholder as the title isn't taken for a subfolder that looks alike" with scenarios {
  drawing = "<project>/\n├── README.md\n├── src/\n│   └── a.py  # starts it\n└── ..."
  expect_correct(fenced(drawing), ["src/a.py", "web/README.md", "web/src/b.js"])
}

test "a subfolder that loses a name which the top has is still that subfolder" with scenarios {
  report: List<Text> = [
    "3: note: web/node_modules/ is ignored and absent",
    "7: missing: web/tsconfig.json",
  ]

  expect_checked(web_drawing, workspace, "node_modules/\n", 1, report)
}

test "an ignored name that's only at the top doesn't make a root into a title" with scenarios {
  report: List<Text> = ["3: note: web/node_modules/ is ignored and absent"]
  expect_checked(web_drawing, workspace + ["web/tsconfig.json"], "node_modules/\n", 0, report)
}

test "an absent name that only the top ignores counts for the top" with scenarios {
  drawing = "app/\n├── dist/  # built\n├── README.md\n└── ..."
  report: List<Text> = ["3: note: dist/ is ignored and absent"]
  expect_checked(drawing, ["app/README.md", "x.py"], "/dist/\n", 0, report)
}

test "a title may be over a package of the same name" with scenarios {
  drawing = "shop/\n├── shop/   # the package\n├── tests/\n└── README.md"
  paths: List<Text> = ["shop/README.md", "shop/tests/t.py", "tests/t.py", "setup.py"]
  expect_checked(drawing, paths, "", 1, ["2: unmentioned: setup.py"])
}

test "a move renames a root that's a subfolder, but not a title of the same name" with scenarios {
  titled = "app/\n├── app/\n│   ├── a.py  # start\n│   └── b.py\n└── README.md"
  contents = "\n├── a.py\n└── b.py"
  was = fenced(titled) + fenced("app/{contents}") + fenced("shop/app/{contents}")
  now = fenced(titled.replace("├── app/", "├── core/"))
    + fenced("core/{contents}")
    + fenced("shop/core/{contents}")

  stderr = report_of([3, 9, 14].map(line => "{line}: moved: app/ -> core/"))
  with_project(was, ["core/a.py", "core/b.py"], () => {
    expect run_command("update -n --move app=core demo/README.md")
      == CommandResult { stdout: now, stderr }
  })
}

test "a root is a subfolder or a title just as the rules say" (
  twins: Twins,
  has_own_name: Bool,
  has_dots: Bool,
  has_new: Bool,
) with projects {
  (lines, real, gitignore) = model_twins(twins)
  own = if has_own_name { "├── web the package\n" } else { "" }
  drawn_count = twins.size + own.count("\n")
  top_count =
    twins.count(twin => twin.is_at_top or twin.ignored is :everywhere | :top) + own.count("\n")

  inner_count = twins.count(twin => twin.is_in_subfolder or twin.ignored is :everywhere)
  is_right_title = top_count == drawn_count and (has_dots or (has_own_name and not has_new))
  is_subfolder = inner_count >= top_count
    or (inner_count * 2 > drawn_count and not has_own_name and not is_right_title)

  var tree = tree_of(if has_new { real + ["new"] } else { real }, gitignore)
  document = "web/\n{lines}{own}{if has_dots { "└── (more...)\n" } else { "" }}"
  expect all_compared(edit tree, document)[0].comparison.has_title() == not is_subfolder
}

test "what's at the top makes no difference to a subfolder's drawing that's mostly right" (
  twins: Twins,
  options: Options,
) with projects {
  (lines, real, gitignore) = model_twins(twins)
  if twins.count(twin => twin.is_in_subfolder) * 2 <= twins.size { return }
  document = each("web/", "app/web/", "📂 web the pages") + "\n{lines}"
  result = updated(document, real, options, gitignore)
  expect result == updated(document, real.filter(path => path.has('/')), options, gitignore)
  for at, twin in twins {
    if twin.is_in_subfolder { expect result.text.contains("n{at}  # on n{at}\n") }
  }
}
