// The real folder. It's only ever read, and only as deep as a drawing or a guess goes.
import file_trees
import glob
import io
import ./moves { Moves }
import ./names { Name }
import ./wildcards { Wildcard }

// A link is never followed, so it may be drawn as a file or as a folder.
pub type Kind = file | folder | link

// Paths are relative to the top folder, whose own path is empty.
pub data Item { path: Text, kind: Kind }

pub type Tree {
  path: Path,
  top: io.Folder,
  shows_all: Bool,  // whether hidden and ignored names have to be drawn too
  listings: Map<Text, Map<Text, Kind>> = Map(),
  ignored: glob.GitignoreTree = glob.GitignoreTree.new(),
  undone: Moves = Moves {},     // what seems to be in its old place still
  imagined: Set<Text> = Set(),  // the folders that only seem to exist, on the way to those places
}

pub fn Tree.open(path: Path, shows_all: Bool = false) -> Tree {
  Tree { path, top: io.Folder.open_to_read(path), shows_all }
}

pub spec fn joined(folder: Str, name: Str) -> [u8] {
  if folder.is_empty() { name.bytes } else { folder.bytes + ['/'] + name.bytes }
}

pub fn join(folder: Str, name: Str) -> Text {
  claim result.bytes == joined(folder, name)

  if folder.is_empty() { name } else { "{folder}/{name}" }
}

pub fn parent_of(path: Str) -> Str { path[..path.find_last('/') else 0] }

pub fn name_of(path: Str) -> Str { path.cut_last('/').1 else path }

// Returns the rest of `path`, if it's below `folder`.
pub fn below(folder: Str, path: Str) -> Text? {
  if folder.is_empty() { path } else { copy try path.strip_prefix("{folder}/") }
}

// Says whether each folder that the `earlier` tree had listed still has the same listing.
pub spec fn Tree.keeps(self, earlier: Tree) -> Bool {
  every folder: Text {
    not earlier.listings.has(folder)
      or identical(@listings.get(folder), earlier.listings.get(folder))
  }
}

pub spec fn Tree.is_listed(self, folder: Str) -> Bool { @listings.has(folder) }

pub spec fn Tree.holds(self, folder: Str, name: Str, kind: Kind) -> Bool {
  @listings.get(folder) is some(listing) and listing.get(name) == kind
}

pub spec fn has_item(items: [Item], folder: Str, name: Str, kind: Kind) -> Bool {
  any item in items {
    item.path.bytes == joined(folder, name) and item.kind == kind
  }
}

// Says whether `found` has all that the wildcard `segment` stands for in a folder.
pub spec fn Tree.has_matches(
  self,
  folder: Str,
  segment: Str,
  found: [Item],
  takes_files: Bool,
) -> Bool {
  @listings.get(folder) is some(listing) and every name, kind in listing {
    if (takes_files or kind is not :file) and wildcards.stands_for(segment, name) {
      has_item(found, folder, name, kind)
    }
  }
}

spec fn Tree.has_contents(self, folder: Str, found: [Item]) -> Bool {
  @listings.get(folder) is some(listing)
    and every name, kind in listing { has_item(found, folder, name, kind) }
}

// Each folder is listed once, so all that's said about it comes from the same moment.
fn Tree.load(edit self, folder: Str) {
  claim @keeps(old self)
  claim if succeeds { @is_listed(folder) }

  if @listings.has(folder) { return }
  real = @undone.destination(folder)
  var listing = Map<Text, Kind>()
  for entry in @top.list(real) {
    listing[entry.name] = match entry.stat.kind {
      :folder => :folder
      :link => :link
      else => :file
    }
  }

  if not @shows_all and listing.get(".gitignore") is some(:file) {
    rules = @top.read(join(real, ".gitignore")).utf8_lossy()
    @ignored.add(real, glob.parse_gitignore(rules))
  }

  @listings[folder] = listing
}

fn Tree.loaded(self, folder: Str) -> read Map<Text, Kind> {
  @listings.get(folder) else panic("a folder is loaded before it's read")
}

// Loads each real folder on the way from these `folders` to a path, and so its .gitignore.
fn Tree.load_along(edit self, folders: [Text], segments: [Text]) {
  claim @keeps(old self)

  name = segments.first() else return
  var next = List<Text>()
  for folder in folders {
    @load(folder)
    if @loaded(folder).get(name) is some(:folder) { next.push(join(folder, name)) }
  }

  if not next.is_empty() { @load_along(next, segments[1..]) }
}

pub fn Tree.top_names(edit self) -> Set<Text> {
  @load("")
  Set.of(@loaded("").keys())
}

// Returns the kind of what has just this path, unless it's behind a link.
pub fn Tree.kind_of(edit self, path: Str) -> Kind? {
  var folder = "", kind: Kind = :folder
  for name in path.split('/') {
    if kind is not :folder { return none }
    @load(folder)
    kind = try @loaded(folder).get(name)
    folder = join(folder, name)
  }

  kind
}

pub fn Tree.has(edit self, path: Str) -> Bool { @kind_of(path) is not none }

// Returns a view in which all that moved is in its old place too. How a line reads depends on which
// names exist, so this is what a drawing has to be read against. Its absent names are ignored or
// not by their new paths.
pub fn Tree.before(edit self, undone: Moves) -> Tree {
  var view = Tree { ..Tree.open(@path, @shows_all), listings: @listings, ignored: @ignored, undone }
  for source, _ in undone.targets {
    var path = source[..]
    while not path.is_empty() {
      folder = parent_of(path)
      is_real = folder.is_empty() or @kind_of(undone.destination(folder)) == :folder
      if is_real { view.load(folder) } else { view.imagined.add(folder) }
      kind: Kind = undone.targets.get(path)?.kind else :folder
      view.listings.get_or_insert(folder, Map())[name_of(path)] = kind
      path = folder
    }
  }

  view
}

// A view from before some moves hides nothing, since a name may be hidden at just one of its paths.
pub fn Tree.is_worth_drawing(self, folder: Str, name: Str, kind: Kind) -> Bool {
  if @shows_all or not @undone.targets.is_empty() {
    return name != ".git" and not file_trees.is_unfinished(name)
  }

  not name.starts_with(".") and not @ignored.ignores(join(folder, name), kind is :folder)
}

// Says whether the first name that's absent, on a path from `folder`, would be ignored. The folders
// on the way have to be loaded.
fn Tree.lacks_ignored(self, folder: Str, segments: [Text], is_folder: Bool) -> Bool {
  name = segments.first() else return false
  path = join(folder, name)
  match @loaded(folder).get(name) {
    none if segments.has("..") or @imagined.has(folder) => false
    none => @ignored.ignores(@undone.destination(path), is_folder or segments.size > 1)
    some(kind) => kind is :folder and @lacks_ignored(path, segments[1..], is_folder)
  }
}

// Says whether a name is ignored and absent in any of these folders.
pub fn Tree.may_lack(edit self, folders: [Text], name: Name, is_folder: Bool) -> Bool {
  claim @keeps(old self)

  @load_along(folders, name.segments)
  folders.any(folder => @lacks_ignored(folder, name.segments, is_folder))
}

// Says whether a name would be ignored in the top folder, whether or not it's there.
pub fn Tree.ignores_at_top(edit self, name: Name, is_folder: Bool) -> Bool {
  claim @keeps(old self)

  @load_along([""], name.segments)
  @ignored.ignores(@undone.destination(name.segments.join("/")), is_folder)
}

// Returns the names in a folder that a full drawing of it would show, sorted.
pub fn Tree.names_to_draw(edit self, folder: Str) -> List<(Text, Kind)> {
  claim @keeps(old self)
  claim if succeeds {
    every listed in result { @holds(folder, listed.0, listed.1) }
  }

  @load(folder)
  all: List<(Text, Kind)> = @loaded(folder).map((name, kind) => (name, kind))
  all.filter(((name, kind)) => @is_worth_drawing(folder, name, kind))
}

pub fn Tree.items_in(edit self, folder: Str) -> List<Item> {
  claim @keeps(old self)
  claim if succeeds { @has_contents(folder, result) }

  @load(folder)
  @loaded(folder).map((name, kind) => Item { path: join(folder, name), kind })
}

// Returns all that's below a folder, at any depth.
fn Tree.descendants(edit self, folder: Str) -> List<Item> {
  claim @keeps(old self)
  claim if succeeds { @has_contents(folder, result) }

  var found = @items_in(folder), at = 0
  while at < found.size {
    if found[at].kind is :folder { found.append(@items_in(found[at].path)) }
    at += 1
  }

  found
}

fn Tree.matches_in(edit self, folder: Str, segment: Str, is_verbatim: Bool) -> List<Item> {
  claim @keeps(old self)
  claim if succeeds and not is_verbatim and names.is_wildcard(segment) {
    @has_matches(folder, segment, result, takes_files: true)
  }

  if not is_verbatim and wildcards.spans_folders(segment) {
    return [Item { path: folder, kind: :folder }] + @descendants(folder)
  }

  @load(folder)
  if is_verbatim or not names.is_wildcard(segment) {
    if @loaded(folder).get(segment) is some(kind) {
      return [Item { path: join(folder, segment), kind }]
    }

    // Square brackets are a wildcard only if nothing has that very name.
    if is_verbatim or not segment.has('[') { return [] }
  }

  wildcard = Wildcard.read(segment)
  var found = List<Item>()
  for name, kind in @loaded(folder) {
    if wildcard.matches(name) { found.push(Item { path: join(folder, name), kind }) }
  }

  found
}

// Returns what the paths in a segment's braces or list lead to, if it has any.
fn Tree.matches_below(edit self, folder: Str, segment: Str) -> List<Item> {
  claim @keeps(old self)

  var found = List<Item>()
  is_list = segment.has(',') and names.split_list(segment).size > 1
  if not segment.has('/') and not is_list { return found }
  for path in Wildcard.read(segment).paths() {
    var items: List<Item> = [Item { path: folder, kind: :folder }]
    for part in names.segments_of(path) {
      var next = Set<Item>()
      for item in items {
        if item.kind is :folder {
          next.extend(@matches_in(item.path, part, is_verbatim: false))
        }
      }

      items = next.keys()
    }

    if path.ends_with("/") { items.retain(item => item.kind is not :file) }
    found.append(items)
  }

  found
}

// Returns what one segment of `name` leads to from these items.
fn Tree.follow(edit self, items: [Item], segment: Str, name: Name) -> List<Item> {
  claim @keeps(old self)
  claim if succeeds and not name.is_verbatim and names.is_wildcard(segment) {
    every item in items {
      if item.kind is :folder { @has_matches(item.path, segment, result, takes_files: true) }
    }
  }

  var next = Set<Item>()
  for at, item in items {
    invariant @keeps(old self)
    invariant if not name.is_verbatim and names.is_wildcard(segment) {
      every done in items[..at] {
        if done.kind is :folder {
          @has_matches(done.path, segment, next.keys(), takes_files: true)
        }
      }
    }

    match item.kind {
      :folder => {
        if not name.is_verbatim { next.extend(@matches_below(item.path, segment)) }
        next.extend(@matches_in(item.path, segment, name.is_verbatim))
      }
      :link if name.kind is :literal => next.add(item)
      :link | :file => {}
    }
  }

  next.keys()
}

// Returns what a drawn name stands for in any of these folders. A literal path that leads through a
// link ends at the link.
pub fn Tree.find(edit self, folders: [Text], name: Name) -> List<Item> {
  claim @keeps(old self)
  claim if succeeds and name.lone_wildcard() is some(segment) {
    every folder in folders { @has_matches(folder, segment, result, takes_files: true) }
  }

  var found = folders.map(path => Item { path, kind: :folder })
  for at, segment in name.segments {
    invariant if at == 0 {
      every folder in folders { found.has(Item { path: folder, kind: :folder }) }
    }

    invariant if at > 0 and name.lone_wildcard() is some(wildcard) {
      every folder in folders { @has_matches(folder, wildcard, found, takes_files: true) }
    }

    found = @follow(found, segment, name)
  }

  found
}
