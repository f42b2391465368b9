// The real folder. It's only ever read, and only as deep as a drawing goes.
import io
import ./names { Name }

// A link is never followed, so it may be drawn as a file or as a folder.
pub type Kind = file | folder | link

// Paths are relative to the top folder, whose own path is empty.
pub data Item { path: Text, kind: Kind }

pub type Tree { top: io.Folder, listings: Map<Text, Map<Text, Kind>> }

pub fn Tree.open(path: Path) -> Tree { Tree { top: io.Folder.open_to_read(path), listings: Map() } }

pub fn join(folder: Str, name: Str) -> Text {
  if folder.is_empty() { name } else { "{folder}/{name}" }
}

// Each folder is listed once, so all that's said about it comes from the same moment.
fn Tree.load(edit self, folder: Str) {
  if @listings.has(folder) { return }
  var listing = Map<Text, Kind>()
  for entry in @top.list(folder) {
    listing[entry.name] = match entry.stat.kind {
      :folder => :folder
      :link => :link
      else => :file
    }
  }

  @listings[folder] = listing
}

fn Tree.loaded(self, folder: Str) -> read Map<Text, Kind> {
  @listings.get(folder) else panic("a folder is loaded before it's read")
}

// Returns the names in a folder, sorted.
pub fn Tree.list(edit self, folder: Str) -> List<(Text, Kind)> {
  @load(folder)
  @loaded(folder).map((name, kind) => (name, kind))
}

fn Tree.matches_in(edit self, folder: Str, segment: Str) -> List<Item> {
  @load(folder)
  kind = @loaded(folder).get(segment) else return []
  [Item { path: join(folder, segment), kind }]
}

// Returns what a drawn name stands for in any of these folders. A path that leads through a link
// ends at the link.
pub fn Tree.find(edit self, folders: [Text], name: Name) -> List<Item> {
  var found = folders.map(path => Item { path, kind: :folder })
  for segment in name.segments {
    var next = List<Item>()
    for item in found {
      match item.kind {
        :folder => next.append(@matches_in(item.path, segment))
        :link => next.push(item)
        :file => {}
      }
    }

    found = next
  }

  found
}
