import cli
import file_changes
import io
import system
import ./documents { Found }
import ./folders { Tree }
import ./planning
import ./reports
import ./updating
import ./wildcards

// The one save in `update` is the only way in which this program can change a file.
claim never uses files except [files.read, file_changes.Snapshot.replace_if_unchanged]

// Compares the folder trees that are drawn in a document with the real folder.
type Command =
  | check(document: cli.File, Choices)                  // report what's missing or unmentioned
  | update(document: cli.File, Choices, UpdateChoices)  // redraw what's out of date, in place

type Ordinal = Int where it >= 1

data Choices {
  dir: cli.File?,          // the real folder, if it isn't the one that the document is in
  drawing: List<Ordinal>,  // use only the Nth drawing
  all: Bool,               // expect hidden and git-ignored names to be drawn too
  move: List<Text>,        // follow a file or folder that moved from OLD to NEW
  follow: Bool,            // guess the other moves from their names
}

data UpdateChoices {
  tidy: Bool,     // correct branches and align comments even if no path has changed
  force: Bool,    // redraw even a flat list, a tree of some other folder, or a line that's in doubt
  dry_run: Bool,  // print the new document, and don't save it
}

Command is cli.Cli
UpdateChoices is cli.Cli { dry_run as "-n --dry-run" }

Choices is cli.Cli {
  dir as "-d --dir DIR", drawing as "--drawing N", all as "-a --all", move as "--move OLD=NEW"
}

const exit_correct: u8 = 0
const exit_stale: u8 = 1
const exit_trouble: u8 = 2

const reads_wrongly = "once redrawn, this wouldn't read back as the same tree, so nothing was saved"
  + " (it may help to begin its fence with ```tree)"

type Trouble = no_drawing | no_such_drawing(number: Int, count: Int)

fn Trouble.message(self) -> Text {
  match self {
    :no_drawing =>
      "no drawing of a folder was found (to point one out, begin its fence with ```tree)"
    :no_such_drawing(number, count) => {
      "there's no drawing {number}: it has {count.with_noun("drawing", "drawings")}"
    }
  }
}

fn chosen_drawings(edit tree: Tree, text: Str, numbers: [Ordinal]) -> List<Found> {
  claim if succeeds {
    any documents.find_drawings(_, searched) returned all_found {
      searched == text and every found in result { all_found.has(found) }
    }
  }

  all = documents.find_drawings(edit tree, text)
  if all.is_empty() { fail Trouble.no_drawing }
  if numbers.max() is some(number) and number > all.size {
    fail Trouble.no_such_drawing(number, all.size)
  }

  var chosen = List<Found>()
  for at, found in take all {
    if numbers.is_empty() or numbers.any(number => number == at + 1) { chosen.push(found) }
  }

  chosen
}

fn open_tree(document: cli.File, choices: Choices) -> Tree {
  beside: Path = "{document.setting().parent_folder()}"
  Tree.open(choices.dir?.path() else beside, shows_all: choices.all)
}

fn check(document: cli.File, choices: Choices) -> u8 {
  claim never uses files except [files.read]

  text = io.read_text(document.path())
  var tree = open_tree(document, choices)
  chosen = chosen_drawings(edit tree, text, choices.drawing)
  all = planning.compare_all(edit tree, chosen, choices.move, choices.follow)
  messages = all.flat_map(compared => reports.differences(compared.found, compared.comparison))
  io.write_stdout(reports.format(document.text(), messages))
  if all.all(compared => compared.comparison.is_correct()) { exit_correct } else { exit_stale }
}

fn update(document: cli.File, choices: Choices, how: UpdateChoices) -> u8 {
  claim if how.dry_run { file_changes.Snapshot.replace_if_unchanged never called }
  claim before file_changes.Snapshot.replace_if_unchanged(old_file, saved_path, saved, _) {
    saved_path.bytes == document.path().bytes
      and old_file.bytes is some(old_bytes)
      and old_bytes != saved
      and any updating.update(_, given, _, _) returned outcome {
        given.bytes == old_bytes and outcome.text.bytes == saved
      }
  }

  // The messages have the comments that are being dropped, so they have to get out first.
  claim before file_changes.Snapshot.replace_if_unchanged(_, _, saved, _) {
    any updating.update(_, _, _, _) returned outcome {
      outcome.text.bytes == saved and any reports.format(_, messages) returned report {
        messages == outcome.messages
          and any io.write_stdout(printed) returned _ { printed == report.bytes }
      }
    }
  }

  // What's redrawn is what was found to be a drawing, in that same text.
  claim before updating.update(_, given, all_given, _) {
    any chosen_drawings(_, searched, _) returned all_found {
      searched == given
        and all_given.size == all_found.size
        and every at, each in all_given { identical(each.found, all_found[at]) }
    }
  }

  path = document.path()
  seen = file_changes.snapshot(path)
  bytes = seen.bytes else fail io.error(path, :missing)
  text = bytes.utf8() else fail io.error(path, :not_utf8)
  var tree = open_tree(document, choices)
  chosen = chosen_drawings(edit tree, text, choices.drawing)
  all = planning.compare_all(edit tree, chosen, choices.move, choices.follow)
  updated =
    updating.update(edit tree, text, all, updating.Options { tidy: how.tidy, force: how.force })
  report = reports.format(document.text(), updated.messages)
  if how.dry_run {
    if not report.is_empty() { io.print_error(report.trim_suffix("\n")) }
    io.write_stdout(updated.text)
  } else {
    io.write_stdout(report)
    if updated.text != text {
      seen.replace_if_unchanged(path, updated.text)
      io.write_stdout(reports.saved(document.text()))
    }
  }

  if updated.is_complete { exit_correct } else { exit_stale }
}

fn run(command: Command) -> u8 {
  match command {
    :check(document, choices) => check(document, choices)
    :update(document, choices, how) => update(document, choices, how)
  }
}

fn main() -> u8 {
  command = cli.read<Command>("treecheck") catch e { return cli.report(e) }
  (:check(document, _) | :update(document, _, _)) = command
  run(command) catch e {
    message = match e {
      Trouble(trouble) => "{document.text()}: {trouble.message()}"
      wildcards.Unreadable(wildcard) =>
        "{document.text()}: can't read the wildcard {wildcard.segment}"
      planning.BadMove(bad) => "{document.text()}: --move {bad.written}: {bad.problem.reason}"
      updating.ReadsWrongly(wrong) => "{document.text()}:{wrong.line}: {reads_wrongly}"
      io.Error(error) => error.unquoted()
    }

    io.report(exit_trouble, "treecheck: {system.unquoted_line(message)}")
  }
}
