// Shared by the tests that need a real folder.
import io
import ./drawings { Drawing }
import ./folders { Tree }
import ./rows { Row }

pub fn drawing_of(text: Str) -> Drawing { Drawing.read(text.lines().map(line => Row.read(line))) }

// Makes the folder "top" hold just these paths. One that ends in a slash is an empty folder.
pub fn tree_of(paths: [Text]) -> Tree {
  io.remove_tree("top", durable: false)
  top = io.Folder.open_or_create("top")
  for path in paths {
    (folder, name) = path.cut_last('/')
    if name is not none { top.make_folders(folder, durable: false) }
    if name != "" { top.save(path, "", durable: false) }
  }

  Tree.open("top")
}
