import cli
import io
import system
import ./comparing
import ./documents { Found }
import ./folders { Tree }
import ./reports { Message }
import ./wildcards

// Compares the folder trees that are drawn in a document with the real folder.
type Command =
  | check(document: cli.File, Choices)  // report what's missing or unmentioned

type Ordinal = Int where it >= 1

data Choices {
  dir: cli.File?,          // the real folder, if it isn't the one that the document is in
  drawing: List<Ordinal>,  // use only the Nth drawing (may be repeated)
  all: Bool,               // expect hidden and git-ignored names to be drawn too
}

Command is cli.Cli

Choices is cli.Cli {
  dir as "-d --dir DIR", drawing as "--drawing N", all as "-a --all"
}

const exit_correct: u8 = 0
const exit_stale: u8 = 1
const exit_trouble: u8 = 2

type Trouble = no_drawing | no_such_drawing(number: Int, count: Int)

fn Trouble.message(self) -> Text {
  match self {
    :no_drawing =>
      "no drawing of a folder was found (to point one out, begin its fence with ```tree)"
    :no_such_drawing(number, count) => {
      "there's no drawing {number}: it has {count.with_noun("drawing", "drawings")}"
    }
  }
}

fn chosen_drawings(text: Str, numbers: [Ordinal]) -> List<Found> {
  all = documents.find_drawings(text)
  if all.is_empty() { fail Trouble.no_drawing }
  if numbers.max() is some(number) and number > all.size {
    fail Trouble.no_such_drawing(number, all.size)
  }

  var chosen = List<Found>()
  for at, found in take all {
    if numbers.is_empty() or numbers.any(number => number == at + 1) { chosen.push(found) }
  }

  chosen
}

fn open_tree(document: cli.File, choices: Choices) -> Tree {
  beside: Path = "{document.setting().parent_folder()}"
  Tree.open(choices.dir?.path() else beside, shows_all: choices.all)
}

fn check(document: cli.File, choices: Choices) -> u8 {
  chosen = chosen_drawings(io.read_text(document.path()), choices.drawing)
  var tree = open_tree(document, choices), messages = List<Message>(), is_correct = true
  for found in chosen {
    comparison = comparing.compare(edit tree, found.drawing)
    messages.append(reports.differences(found, comparison))
    is_correct = is_correct and comparison.is_correct()
  }

  io.write_stdout(reports.format(document.text(), messages))
  if is_correct { exit_correct } else { exit_stale }
}

fn main() -> u8 {
  command = cli.read<Command>("treecheck") catch e { return cli.report(e) }
  :check(document, choices) = command
  check(document, choices) catch e {
    message = match e {
      Trouble(trouble) => "{document.text()}: {trouble.message()}"
      wildcards.Unreadable(wildcard) =>
        "{document.text()}: can't read the wildcard {wildcard.segment}"
      io.Error(error) => error.unquoted()
    }

    io.report(exit_trouble, "treecheck: {system.unquoted_line(message)}")
  }
}
