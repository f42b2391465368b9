// Where files and folders have gone.
import ./folders { Item }

// What each old path is now. No old path exists, and each new one does.
pub data Moves { targets: Map<Text, Item> = Map() }

pub fn Moves.new_paths(self) -> Set<Text> { Set.of(@targets.map((_, target) => target.path)) }

pub fn Moves.target_of(self, source: Str) -> read Item {
  @targets.get(source) else panic("only what has moved has a target")
}

// Returns the old path of the move that takes `path`: its own, or else the nearest folder's.
pub fn Moves.source_of(self, path: Str) -> Text? {
  var rest = path
  while not rest.is_empty() {
    if @targets.has(rest) { return rest }
    rest = folders.parent_of(rest)
  }

  none
}

// Returns where the moves take a path, though nothing may be there.
pub fn Moves.destination(self, path: Str) -> Text {
  source = @source_of(path) else return path
  "{@target_of(source).path}{path[source.size..]}"
}
