test "each kind of branch is recognized" {
  branch = each("├── ", "└─", "╰── ", "┣ ", "|-- ", "`-- ", "+---", `\---`, "|- ", "|__ ", "|── ")
  row = Row.read("│   {branch}a.txt  ")
  expect row.indent == "│   " and row.text == "a.txt" and row.column == 4
  expect row.branch is some(found) and "{found.head}{found.tail}" == branch
}

test "text that only resembles a branch is left whole" {
  text = each("`--force` skips it", "+page.svelte", "+-x", "'-v'", "- item")
  expect Row.read(text).branch is none and Row.read(text).text == text
}

expect Row.read("|-- -x").text == "-x"
expect Row.read("├──__init__.py").text == "__init__.py"
expect Row.read("│\u{a0}\u{a0} └── a").text_column == 8
expect Row.read("│   │").is_spacer()
expect Row.read("│   #tests").is_remark() and not Row.read("├── #draft#").is_remark()
expect width("a\tb") == 9 and width("日本") == 4
