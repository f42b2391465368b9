// Shared by the tests that need a real folder.
import io
import ./drawings { Drawing }
import ./folders { Item, Tree }
import ./moves { Moves }
import ./rows { Row }

pub fn drawing_of(text: Str) -> Drawing { Drawing.read(text.lines().map(line => Row.read(line))) }

// Makes the folder "top" hold just these paths. One that ends in a slash is an empty folder.
pub fn tree_of(paths: [Text], gitignore: Str = "") -> Tree {
  io.remove_tree("top", durable: false)
  top = io.Folder.open_or_create("top")
  for path in paths {
    (folder, name) = path.cut_last('/')
    if name is not none { top.make_folders(folder, durable: false) }
    if name != "" { top.save(path, "", durable: false) }
  }

  if not gitignore.is_empty() { top.save(".gitignore", gitignore, durable: false) }
  Tree.open("top")
}

// Reads moves such as "src=lib a=b/c".
pub fn moves_of(edit tree: Tree, text: Str) -> Moves {
  var all = Moves {}
  for word in text.words() {
    (source, some(path)) = word.cut('=') else panic("a move has two paths")
    all.targets[source] = Item { path, kind: tree.kind_of(path) else panic("its target exists") }
  }

  all
}
