// Fences, headings, line breaks, AsciiDoc's four dots and <pre>.
import server/scenarios { CommandResult, run_command }
import ../main { expect_correct, expect_updated, report_of, with_project }
import ../projects { Look, Thing, Wrappings, after, model_draw, model_wrap, paths_in, updated }
import ../updating { Options, ReadsWrongly, Update }

const with_breaks = """
  Layout

  project/<br>
  ├── src/<br>
  │   ├── a.py  # A<br>
  │   ├── b.py  # B<br>
  │   └── gone.py<br>
  ├── README.md<br>
  └── setup.py<br>

  """

// The blocks that documents are made of. Some read just like a path.
table Passage   | text: Str {
  prose         | "The code is small.\nRead it first."
  word          | "MIT"
  path          | "src/a.py"
  heading       | "## Usage"
  dashed        | "Usage\n-----"
  tildes        | "Usage\n~~~~~"
  short_tildes  | "How to use it\n~~~~"
  close_tildes  | "Usage\n~~~~~\nJust run it."
  overlined     | "~~~~~\nUsage\n~~~~~"
  code          | "```sh\nmake\n```"
  tilde_code    | "Run this:\n~~~\nmake\n~~~"
  long_tildes   | "Try\n~~~~~~~~\nmake\n~~~~~~~~"
  bullet_code   | "- ```\n  make\n  ```"
  numbered_code | "1. ```sh\n   make\n   ```"
  dotted_code   | "....\nmake\n...."
  lone_dots     | "...."
  nested_code   | "````md\n```\nmake\n```\n````"
}

table Frame | opening: Str                   | margin: Str | closing: Str {
  paragraph | ""                             | ""          | ""
  literal   | "::\n\n"                       | "    "      | ""
  fence     | "```\n"                        | ""          | "```\n"
  text      | "```text\n"                    | ""          | "```\n"
  tildes    | "~~~\n"                        | ""          | "~~~\n"
  bullet    | "- ```\n"                      | "  "        | "  ```\n"
  dots      | "....\n"                       | ""          | "....\n"
  titled    | ".Layout\n[literal]\n....\n"   | ""          | "....\nMIT\n"
  second    | "....\nls\n....\n.Out\n....\n" | ""          | "....\n"
  nested    | "````\nMIT\n```\n"             | ""          | "```\nMIT\n````\n"
}

fn Frame.around(self, drawing: Str) -> Text {
  @opening + drawing.lines().map(line => "{@margin}{line}\n").join("") + @closing
}

table Tag | text: Str {
  plain   | "<br>"
  closed  | "<br/>"
  spaced  | "<br />"
  apart   | "  <br>"
}

type Tags = List<Tag?> where it.size > 0

table Closing | opening: Str          | text: Str {
  plain       | "<pre>"               | "</pre>"
  code        | "<pre><code>"         | "</code></pre>"
  spaced      | "<pre class=\"dir\">" | "  </code> </pre>  "
  indented    | "<div><pre>"          | "\n      </pre>"
}

// What may come right under the closing tag.
table Sequel | text: Str {
  nothing    | ""
  prose      | "\n\nText.\n"
  word       | "\nMIT\n"
  markup     | "\n        <p>The end</p>\n"
}

test "a heading that's underlined with tildes doesn't open a fence" with scenarios {
  document = """
    Layout
    ~~~~~~

    ::

        .
        ├── README.md
        └── a.py

    The code is small.

    License
    ~~~~~~~

    MIT
    """

  expect_correct(document, ["a.py"])
}

test "a fence may open on a list item's line, or lie in a longer fence" with scenarios {
  drawing = "```text\napp/\n└── README.md\n```\n"
  expect_correct(
    each("1. ```sh\n   make\n   ```\n\nUsage\n\n{drawing}", "````md\n{drawing}\nMIT\n````\n"),
    [],
  )
}

test "a heading right above a drawing isn't part of it" with projects {
  heading = each("# Layout\n", "Layout\n------\n", "Layout\n======\n")
  expect updated("{heading}src/\n├── a\n└── b\n", ["src/a"], Options {}).text
    == "{heading}src/\n└── a\n"
}

test "whatever blocks a document has, just its drawing changes" (
  above: List<Passage>,
  frame: Frame,
  below: List<Passage>,
) with projects {
  start = above.map(passage => "{passage.text}\n\n").join("")
  end = below.map(passage => "\n{passage.text}\n").join("")
  was = frame.around("app/\n├── gone.py\n└── src/")
  now = frame.around("app/\n└── src/")
  expect updated(start + was + end, ["src/a.py"], Options {}).text == start + now + end
}

test "a drawing outside a fence keeps the spaces that break its lines" with scenarios {
  expect_updated(".  \n└── README.md\n", ["z"], ".  \n├── README.md  \n└── z\n")
}

test "a line that ends in <br> can be missing, and a new line gets one" with scenarios {
  with_project(with_breaks, ["src/a.py", "src/c.py", "setup.py"], () => {
    report =
      report_of(["6: missing: src/b.py", "7: missing: src/gone.py", "4: unmentioned: src/c.py"])

    expect run_command("check demo/README.md") == CommandResult { exit_code: 1, stdout: report }

    stdout = with_breaks.replace("│   ├── b.py  # B<br>\n", "").replace("gone.py", "c.py")
    stderr = report + report_of(["6: dropped the comment on src/b.py: # B"])
    expect run_command("update -n demo/README.md") == CommandResult { stdout, stderr }
  })
}

test "line breaks change nothing about an update but how its lines end" (
  things: List<Thing>,
  look: Look,
  wrappings: Wrappings,
  tags: Tags,
) with projects {
  real = paths_in(things, :real)
  lines = "project/\n{model_wrap(paths_in(things, :drawn), look, wrappings).0}".lines()
  endings = List<Text>.filled_by(lines.size, at => tags[at % tags.size]?.text else "")
  broken = List.filled_by(lines.size, at => lines[at] + endings[at])
  options = Options { tidy: true, force: true }
  plain = updated("```tree\n{lines.join("\n")}\n{after}", real, options)
  result = updated("```tree\n{broken.join("\n")}\n{after}", real, options)
  expect result.messages == plain.messages

  used = endings.filter(ending => not ending.is_empty())
  expected = plain.drawings[0].lines()
  redrawn = result.drawings[0].lines()
  expect redrawn.map(line => line.cut_text("<br").0.trim_end()) == expected
  if used.size * 2 > lines.size {
    expect result.drawings[0] == expected.map(line => line + used[0]).join("\n")
  }
}

test "where few lines have a break, each keeps its own" with projects {
  lines: List<Text> = [
    "project/", "├── a  # one", "│      # two", "│", "│   # three", "├── c:", "├── gone", "└── z",
  ]

  var broken = copy lines
  broken[each(0..lines.size)].add(each(Tag.all).text)
  ending = each("\n", "\r\n")
  result = updated(broken.join(ending), ["a", "c", "d", "z"], Options {})
  broken[6] = "├── d"
  expect result.text == broken.join(ending)
  expect result.messages.map(message => message.text) == ["missing: gone", "unmentioned: d"]
}

test "AsciiDoc's four dots around a drawing aren't omission marks" with scenarios {
  start = "= T\n\n....\n{each("project/", ".")}\n├── src/\n│   └── a.py  # A\n"
  end = "....\n\nText.\n"
  expect_updated(
    "{start}└── README.md\n{end}",
    ["src/a.py", "setup.py"],
    "{start}├── README.md\n└── setup.py\n{end}",
  )
}

test "a drawing between four dots is updated as one between backticks is" (
  things: List<Thing>,
  look: Look,
  options: Options,
) with projects {
  real = paths_in(things, :real)
  drawing = each("project/\n", ".\n") + model_draw(paths_in(things, :drawn), look)
  expected = updated("Layout\n```\n{drawing}```\nMIT\n", real, options)
  result = updated("Layout\n....\n{drawing}....\nMIT\n", real, options)
  expect result == Update { ..expected, text: expected.text.replace("```", "....") }
}

test "four dots that don't fence a drawing are still a mark" with projects {
  document = each(
    ".\n├── a\n....\n",
    "....\n├── a\n└── b\n",
    ".\n....\n├── a\n├── b\n....\n",
    ".\n├── a\n....\n├── b\n....\n",
    "....\n├── a\n....\n└── b\n",
    "....\n.\n├── a\n....\n└── b\n....\n",
    "```\n....\n├── a\n├── b\n....\n```\n",
    " ....\n ├── a\n ├── b\n ....\n",
    ".....\n├── a\n├── b\n.....\n",
    "....\n├── a\n└── b\n\nThat is all.\n\nMIT\n\n.\n├── a\n....\n",
  )

  result = updated(document, ["a", "b", "c"], Options {})
  expect not result.drawings.is_empty() and result.is_complete and result.text == document
}

test "a page's closing tags end the new last line" with scenarios {
  was = "<pre><code>\n.\n├── README.md\n├── a.py  # entry\n└── x.py  # old</code></pre>\n\nText.\n"
  stderr =
    report_of(["5: missing: x.py", "2: unmentioned: b.py", "5: dropped the comment on x.py: # old"])

  with_project(was, ["a.py", "b.py"], () => {
    expect run_command("update -n demo/README.md")
      == CommandResult { stdout: was.replace("x.py  # old", "b.py"), stderr }
  })
}

test "a drawing in <pre> is updated as one in a fence is, and keeps its closing tag" (
  things: List<Thing>,
  look: Look,
  wrappings: Wrappings,
  closing: Closing,
  sequel: Sequel,
  options: Options,
) with projects {
  ending = each("\n", "\r\n")
  all = things + [Thing { folder: :src, leaf: :script, place: :both }]
  real = paths_in(all, :real)
  lines = model_wrap(paths_in(all, :drawn), look, wrappings).0
  drawing = "project/\n{lines.trim_end()}".replace("\n", ending)
  (start, end) = ("{closing.opening}{ending}", (closing.text + sequel.text).replace("\n", ending))

  // What's left of a plain drawing may have too many sentences to be found, as README.md says.
  expected = updated("```\n{drawing}{ending}```\n", real, options) catch ReadsWrongly(_) {
    expect look is :plain and wrappings.has(:under_name)
    expect updated(start + drawing + end, real, options) fails ReadsWrongly { line: 2 }
    return
  }

  result = updated(start + drawing + end, real, options)
  expect result.messages == expected.messages
  expect result.text == start + (expected.drawings.first() else drawing) + end
}

test "a closing tag ends whatever kind of line is last" with projects {
  (was, now) = each(
    ("src/\n  a.py\nz.py", "src/\n  a.py\nb.py\nz.py"),
    ("src/\n  a.py\nz.py\ngone.py", "src/\n  a.py\nb.py\nz.py"),
    ("├── src/\n├── gone\n└── ...", "├── src/\n└── ..."),
    ("├── src/<br>\n├── b.py<br>\n└── gone", "├── src/<br>\n├── b.py<br>\n└── z.py<br>"),
  )

  (start, end) = each(("<pre>\n", "</pre>\n"), ("```\n", "</code></pre>\n```\n"))
  expect updated(start + was + end, ["src/a.py", "b.py", "z.py"], Options {}).text
    == start + now + end
}

test "a closing tag on any other line is part of its comment" with projects {
  (tee, corner) = each(("├── ", "└── "), ("  ", "  "))
  kept = "It writes `<pre>` tags.\n\n.\n{tee}a.py  # writes </pre>\n"
  expect updated("{kept}{tee}b.py\n{corner}gone.py\n", ["a.py", "b.py"], Options {}).text
    == "{kept}{corner}b.py\n"
}

test "each of two drawings in <pre> keeps its own tags" with projects {
  block = "<pre>\nsrc/\n├── a.py\n└── gone.py{each("", "\n")}</pre>\n"
  expect updated(block + block, ["src/a.py"], Options {}).text
    == (block + block).replace("├── a.py\n└── gone.py", "└── a.py")
}
