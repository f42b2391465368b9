// Wildcards, omission marks and ranges: what they cover, and that they're kept.
import server/scenarios { CommandResult, run_command, write_file }
import ../main { expect_checked, expect_correct, fenced, report_of, with_project }
import ../projects { Ending, Look, after, before, reported, updated }
import ../updating { Options }

const with_omissions = """
  .
  ├── img/
  │   └── 1.png ... 9.png  # frames
  ├── lib/
  │   └── a.py, ...
  ├── src/
  │   └── *.py, *.md       # code and notes
  ├── test/
  │   └── a.py ...
  └── README.md
  """

const omitted_paths: List<Text> = [
  "img/1.png", "img/2.png", "img/8.png", "lib/a.py", "lib/b.py", "test/a.py", "test/b.py",
]

table Series | first: Str    | last: Str {
  frames     | "1.png"       | " 9.png"
  commas     | "1.png"       | ", 9.png"
  endless    | "a.py"        | ""
  archives   | "a.tar.gz"    | " z.tar.gz"
  tracks     | "Track 1.mp3" | " Track 9.mp3"
}

table Dots | text: Str {
  three    | "..."
  four     | "...."
  joined   | "…"
  raised   | "⋯"
  middle   | "···"
}

data Omission { series: Series, has_comma: Bool, dots: Dots }

fn Omission.text(self) -> Text {
  "{@series.first}{if @has_comma { "," } else { "" }} {@dots.text}{@series.last}"
}

test "one drawing of another folder may have each kind of wildcard" with scenarios {
  drawing = """
    .
    ├── config/          # settings
    ├── docs/
    ├── src/**/*.py      # the code
    ├── *.\{toml,lock}
    ├── test_<name>.sh
    └── *.log
    """

  paths: List<Text> = [
    "config", "src/a/b.py", "Cargo.toml", "Cargo.lock", "test_one.sh", "notes.txt",
  ]

  with_project("", paths.map(path => "p/{path}"), () => {
    write_file("demo/p/docs/LAYOUT.md", fenced("other/\n└── x.txt") + "\n" + fenced(drawing))
    stdout = """
      demo/p/docs/LAYOUT.md:8: not a folder: config
      demo/p/docs/LAYOUT.md:13: note: *.log matches nothing
      demo/p/docs/LAYOUT.md:7: unmentioned: notes.txt

      """

    expect run_command("check --dir demo/p --drawing 2 demo/p/docs/LAYOUT.md")
      == CommandResult { exit_code: 1, stdout }
  })
}

test "a wildcard covers names that have square brackets, as its own has" with scenarios {
  drawing = ".\n├── README.md\n├── [id].\{js,css}\n└── [slug].*"
  expect_correct(fenced(drawing), ["[id].js", "[id].css", "[slug].tsx"])
}

test "braces may hold paths" with scenarios {
  expect_correct(fenced(".\n├── README.md\n└── \{src/a.py,setup.py}"), ["src/a.py", "setup.py"])
}

test "wildcards on one line each cover what they match" with scenarios {
  paths = omitted_paths + ["src/a.py", "src/b.md", "src/c.txt"]
  with_project(fenced(with_omissions), paths, () => {
    expect run_command("check demo/README.md")
      == CommandResult { exit_code: 1, stdout: report_of(["7: unmentioned: src/c.txt"]) }
  })
}

test "a phrase with dots covers the rest of its folder, and is kept" with scenarios {
  mark = each("other files ...", "(... 5 more)", "[more files...]", "etc ...", "···")
  expect_correct(fenced(".\n├── README.md\n└── {mark}"), ["a.py"])
}

test "each way to write dots covers its folder, but a route's name doesn't" with scenarios {
  drawing = """
    .
    ├── a/
    │   └── (... 5 more)
    ├── b/
    │   └── ···
    ├── c/
    │   └── ⋮
    ├── d/
    │   └── 1.png ⋯ 9.png
    ├── e/
    │   └── other files …
    ├── f/
    │   └── [...slug]
    └── README.md
    """

  paths = ["a", "b", "c", "d", "e", "f"].map(folder => "{folder}/x.py") + ["f/[...slug]/page.js"]
  expect_checked(drawing, paths, "", 1, ["13: unmentioned: f/x.py"])
}

test "a name with dots after it covers its folder" with scenarios {
  expect_correct(fenced(with_omissions.replace(", *.md", "")), omitted_paths + ["src/a.py"])
}

test "dots after a folder, or before other words, are still a comment" with scenarios {
  drawing = ".\n├── src ...\n├── README.md\n└── setup.py ... builds it"
  with_project(fenced(drawing), ["src/a.py", "setup.py", "x.py"], () => {
    expect run_command("check demo/README.md")
      == CommandResult { exit_code: 1, stdout: report_of(["2: unmentioned: x.py"]) }
  })
}

test "each kind of wildcard and mark is kept through an update, whether or not it matches"
    with projects {
  cover = each("*.py", "?.py", `*.{py,md}`, "<name>.py", "*.rs", "**/*.py", ".../*.py", "...", "…")
  comment = each("", "  # the rest", ": the rest", "：the rest")
  document = ".\n├── gone\n├── src/\n│   ├── old\n│   └── {cover}{comment}\n└── z\n"
  result = updated(document, ["src/a.py", "z"], Options {})
  added = if cover == "*.rs" {
    "│   ├── {cover}{comment}\n│   └── a.py"
  } else {
    "│   └── {cover}{comment}"
  }

  expect result.text == ".\n├── src/\n{added}\n└── z\n"
}

test "a line of wildcards is kept, and gets the note just if none matches" with projects {
  look = each(Look.all)
  line = each("*.py, *.md", "*.md, *.py", "a*, b*", "*.py, */", `*.{rs, py}, docs/*.md`)
  name = each("a.py", ".keep")
  kept = "{look.corner}src/\n    {look.corner}{line}{each("", "  # the rest")}\n"
  result = updated("{before}{look.tee}gone\n{kept}{after}", ["src/{name}"], Options {})
  expect result.text == before + kept + after
  expect reported(result, "note: ").join("")
    == if name == ".keep" { "src/{line} matches nothing" } else { "" }
}

test "a line of wildcards may be the first or the last of a plain drawing" with projects {
  line = each("*.py, *.md", "a*, b*", "*.py, src/*.md")
  drawing = each("{line}\nsrc/\n  b.md", "src/\n  b.md\n{line}", "src\n  *.py, *.md")
  result = updated("```\n{drawing}\n```\n", ["a.py", "src/b.md"], Options {})
  expect result.drawings == [drawing] and result.messages.is_empty()
}

test "dots are a mark whatever words and brackets they have" with projects {
  dots = each("...", "…", "⋯", "···")
  words = each("more", "5 more files")
  gap = each("", " ")
  phrase = each(dots, dots + gap + words, words + gap + dots)
  (open, close) = each(("", ""), ("(", ")"), ("[", "]"))
  mark = open + phrase + close
  if mark == "[{dots}more]" { return }  // Next.js names folders so.
  comment = each("", "  # the rest")
  document = ".\n├── a\n├── gone\n└── {mark}{comment}\n"
  expect updated(document, ["a", "b"], Options {}).text == ".\n├── a\n└── {mark}{comment}\n"
}

test "dots after a name with no extension aren't a mark, if it exists or is one word"
    with projects {
  name = each("src", "My Docs", "gone/", "gone")
  result = updated(".\n├── a\n└── {name} ...\n", ["a", "b", "src/", "My Docs/"], Options {})
  expect reported(result, "unmentioned: ").has("b")
}

test "a range covers just its folder and is kept, whether or not its names exist" (
  omission: Omission,
  ending: Ending,
  look: Look,
  exists: Bool,
) with projects {
  line = look.bar + look.corner + omission.text()
  document = "{before}{look.tee}src/\n{line}{ending.text}\n{look.corner}z\n{after}"
  name = if exists { omission.series.first } else { "else" }
  result = updated(document, ["src/{name}", "src/other", "new", "z"], Options {})
  expect result.messages.map(message => message.text) == ["unmentioned: new"]
  expect result.text.contains(line) and result.text.contains("{ending.text}\n{look.tee}new\n")
}

test "a range may be the first or the last line of a plain drawing" (omission: Omission)
    with projects {
  mark = omission.text()
  drawing = each("{mark}\nsrc/\n  b\nz", "src/\n  b\nz\n{mark}", "src\n  {mark}")
  document = "```\n{drawing}\n```\n"
  result = updated(document, ["src/b", "other", "z"], Options {})
  expect result.drawings == [drawing] and result.messages.is_empty()
}

test "a real name wins over a range" (omission: Omission, ending: Ending) with projects {
  document = ".\n├── {omission.text()}{ending.text}\n└── z\n"
  result = updated(document, [omission.text(), "new", "z"], Options {})
  expect result.messages.map(message => message.text) == ["unmentioned: new"]
}

test "what only resembles a range is a name with a comment" with projects {
  line = each(
    "a.py ... builds it",
    "a.py ... builds z.py",
    "a.py ... z.md",
    "a.py ... y.py z.py",
    "a.py ...  the rest",
    "a.py  ...",
    "a.py: ...",
    "a.py .. z.py",
    "\"a.py\" ...",
    ".github ...",
    "src holds a.py, ...",
  )

  document = ".\n├── {line}\n└── z\n"
  result = updated(document, ["a.py", ".github/", "src/", "new", "z"], Options {})
  expect reported(result, "unmentioned: ").has("new") and reported(result, "missing: ").is_empty()
}

test "a phrase that begins with dots isn't a range" with projects {
  mark = each("... and a.py ...", "... and a.py, …")
  expect updated(".\n├── z\n└── {mark}\n", ["b", "z"], Options {}).text.contains(mark)
}

test "a range of paths covers the folder that they're in" with projects {
  document = ".\n├── img/1.png ... img/9.png\n└── img/\n    └── a\n"
  result = updated(document, ["img/2.png", "img/a", "new"], Options {})
  expect result.messages.map(message => message.text) == ["unmentioned: new"]
  expect result.text.contains("├── img/1.png ... img/9.png\n")
}

test "words under a range's dots stay a comment" with projects {
  document = ".\n├── gone\n├── a.py ...\n│        and so on\n└── z\n"
  expect updated(document, ["b.py", "z"], Options {}).text
    == ".\n├── a.py ...\n│             and so on\n└── z\n"
}
