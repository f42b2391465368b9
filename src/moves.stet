// Where files and folders have gone.
import ./folders { Item }

// What each old path is now. No old path exists, and each new one does.
pub data Moves { targets: Map<Text, Item> = Map() }

// Returns the old path of the move that takes `path`: its own, or else the nearest folder's.
pub fn Moves.source_of(self, path: Str) -> Text? {
  var rest = path
  while not rest.is_empty() {
    if @targets.has(rest) { return rest }
    rest = folders.parent_of(rest)
  }

  none
}

// Returns where the moves take a path, though nothing may be there.
pub fn Moves.destination(self, path: Str) -> Text {
  source = @source_of(path) else return path
  target = @targets.get(source) else panic("a source has a target")
  "{target.path}{path[source.size..]}"
}
