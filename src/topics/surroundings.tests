// Prose, commands and Makefiles beside a drawing, which are no part of it.
import server/scenarios { read_file, run_command, write_file }
import ../main { expect_correct, fenced, no_drawing_in, with_project }
import ../projects { Folder, Look, model_draw, updated }
import ../updating { Options }

// Other things that a README holds. Most of them mention real names, or begin with one.
table Neighbor   | text: Str {
  rule           | "src: docs\n\t./a.py"
  spaced_rule    | "src: docs\n    ./a.py --all\n    ./b.py"
  bare_rule      | "docs:\n\ta.py\n\tb.py"
  rule_with_tool | "src: docs\n\tpython a.py"
  file_rule      | "a.py: b.py\n\t./b.py"
  command        | "./a.py"
  prompt         | "$ ls src/"
  settings       | "name: demo\nentry = a.py"
  caption        | "Layout:"
  wide_caption   | "目录结构："
  sentence       | "The code is all in src."
  wide_sentence  | "代码都在这里。"
  pointer        | "See README.md"
  deep_pointer   | "It starts in src/a.py"
  cheer          | "Enjoy!"
  count          | "3 directories, 5 files"
}

// What comes between a drawing and the text before it, and the text after it.
table Setting | opening: Str | above: Str     | below: Str   | closing: Str {
  own_fences  | "```\n"      | "\n```\n```\n" | "```\n```\n" | "\n```\n"
  prose       | ""           | "\n```\n"      | "```\n"      | "\n"
  same_fence  | "```\n"      | "\n\n"         | "\n"         | "\n```\n"
  touching    | "```\n"      | "\n"           | ""           | "\n```\n"
  paragraphs  | "\u{feff}"   | "\n\n"         | "\n"         | ""
  no_gaps     | ""           | "\n"           | ""           | "\n"
}

table Saying | text: Str {
  blank      | ""
  word       | "Output"
  words      | "Other things"
  sentence   | "That is all there is."
  pointer    | "as is said in src/a.py"
  count      | "2 directories, 3 files"
}

type Sayings = List<Saying> where it.size <= 4

test "a Makefile's rule beside a drawing is left as it is" with scenarios {
  rule = fenced("test: build\n\t./run_tests.sh")
  paths: List<Text> = ["run_tests.sh", "test/a.py"]
  with_project(rule + fenced(".\n├── README.md\n└── test/"), paths, () => {
    expect run_command("update demo/README.md").exit_code == 0
    expect read_file("demo/README.md")
      == rule + fenced(".\n├── README.md\n├── run_tests.sh\n└── test/")
    write_file("demo/README.md", rule)
    expect run_command("update demo/README.md") == no_drawing_in("demo/README.md")
  })
}

test "a table and a Makefile's rule are no drawings" with scenarios {
  document = "| file | use |\n|---|---|\n| a.py | starts it |\n\n" + fenced("test: build\n\t./a.py")
  with_project(document, ["a.py", "test/t.py"], () => {
    expect run_command("check demo/README.md") == no_drawing_in("demo/README.md")
  })
}

test "a sentence after a finished tree isn't part of it" with scenarios {
  tree = ".\n├── README.md\n└── src/"
  document = each(
    fenced("{tree}\n\nRun it as usual, which is described\nin src/usage.md"),
    fenced("{tree}\n\nThe code looks like this.\n\nsrc/\n└── a.py"),
    fenced("{tree}\n\n  2 directories, 2 files"),
    "{tree}\n  The code is generated, so don't edit it.\n",
    "**Layout**\nsrc/\n└── a.py\n",
  )

  expect_correct(document, ["src/a.py"])
}

test "whatever stands beside a drawing, just the drawing changes" with projects {
  neighbor = each(Neighbor.all).text
  setting = each(Setting.all)
  look = each(Look.all)
  ending = each("\n", "\r\n")
  real: List<Text> = ["LICENSE", "README.md", "a.py", "docs/", "src/a.py"]
  was = model_draw(["LICENSE", "README.md", "gone.py", "src/", "src/a.py"], look)
  alone = updated("```\nproject/\n{was}```\n", real, Options {}).text
  now = alone.trim_prefix("```\n").trim_suffix("```\n")
  expect now.contains("docs/") and not now.contains("gone.py")

  above = setting.opening + neighbor + setting.above
  below = setting.below + neighbor + setting.closing
  result = updated("{above}project/\n{was}{below}".replace("\n", ending), real, Options {})
  expect result.is_complete
  expect result.text == "{above}{now}{below}".replace("\n", ending)
}

test "no text that shares a fence with a drawing is changed" (
  above: Sayings,
  below: Sayings,
  root: Folder,
  look: Look,
) with projects {
  title = if root is :top { "project/" } else { root.path }
  start = "```\n" + above.map(saying => "{saying.text}\n").join("")
  end = below.map(saying => "{saying.text}\n").join("") + "```\n"
  was = "{start}{title}\n{look.tee}a.py\n{look.corner}gone.py\n{end}"
  now = "{start}{title}\n{look.corner}a.py\n{end}"
  result = updated(was, ["{root.path}a.py", "{root.path}.keep"], Options {})

  // These two could be files that are gone.
  is_unclear = (above + below).any(saying => saying is :word | :pointer)

  // With enough sentences up to such a line, a plain drawing isn't found, as README.md says.
  is_refused = not result.is_complete or (look is :plain and result.drawings.is_empty())
  expect result.text == now or (is_unclear and result.text == was and is_refused)
}
