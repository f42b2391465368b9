// Records what a drawing's entries account for, and works out which real names that leaves.
import ./comparisons { Unmentioned }
import ./folders { Item, Tree }
import ./names { Name }
import ./wildcards

// What the entries that have been read so far account for.
pub data Coverage {
  mentioned: Set<Text> = Set(),
  omitted: Set<Text> = Set(),        // the folders that have an omission mark
  listed: Map<Text, Size?> = Map(),  // those whose contents are drawn, and the entries that do it
}

// To mention a/b/c is to mention a/b and a.
pub fn Coverage.mention(edit self, items: [Item]) {
  claim every item in items { @mentioned.has(item.path) }
  claim every path in (old self).mentioned { @mentioned.has(path) }
  claim identical(@omitted, old @omitted) and identical(@listed, old @listed)

  for item in items {
    var rest = item.path[..]
    while not @mentioned.has(rest) {
      @mentioned.add(rest)
      (folder, some(_)) = rest.cut_last('/') else break
      rest = folder
    }
  }
}

fn Coverage.unmentioned_in(
  self,
  folder: Str,
  parent: Size?,
  listing: [(Text, folders.Kind)],
) -> List<Unmentioned> {
  // Nothing that's covered is reported, and all else is.
  claim if @omitted.has(folder) { result.is_empty() }
  claim every item in result {
    item.path == folders.join(folder, item.name) and not @mentioned.has(item.path)
  }

  claim every item in result {
    item.parent == parent
      and item.path.bytes == folders.joined(folder, item.name)
      and listing.any(listed => listed.0 == item.name and item.is_folder == (listed.1 is :folder))
  }

  claim every listed in listing {
    @omitted.has(folder)
      or @mentioned.has(folders.join(folder, listed.0))
      or result.any(item => item.name == listed.0)
  }

  var unmentioned = List<Unmentioned>()
  if @omitted.has(folder) { return unmentioned }
  for (name, kind) in listing {
    path = folders.join(folder, name)
    if not @mentioned.has(path) {
      unmentioned.push(Unmentioned { parent, path, name, is_folder: kind is :folder })
    }
  }

  unmentioned
}

// Says whether `real` is in `folder`, and nothing that was recorded accounts for it.
pub spec fn Coverage.misses(self, tree: Tree, folder: Text, real: Unmentioned) -> Bool {
  real.path.bytes == folders.joined(folder, real.name)
    and not @omitted.has(folder)
    and not @mentioned.has(real.path)
    and any kind: folders.Kind {
      tree.holds(folder, real.name, kind) and real.is_folder == (kind is :folder)
    }
}

pub fn Coverage.unmentioned(self, edit tree: Tree) -> List<Unmentioned> {
  claim tree.keeps(old tree)
  claim if succeeds {
    every real in result {
      any folder, parent in @listed { real.parent == parent and @misses(tree, folder, real) }
    }
  }

  var unmentioned = List<Unmentioned>()
  for folder, parent in @listed {
    unmentioned.append(@unmentioned_in(folder, parent, tree.names_to_draw(folder)))
  }

  unmentioned
}

// Says whether, if `name` is dots or a wildcard of one segment, all that it stands for in a folder
// has been recorded.
pub spec fn Coverage.accounts_for(
  self,
  tree: Tree,
  folder: Str,
  name: Name,
  takes_files: Bool,
) -> Bool {
  (name.kind is not :omission or @omitted.has(folder))
    and (name.lone_wildcard() is not some(segment)
      or (tree.is_listed(folder) and every real: Text {
        every kind: folders.Kind {
          if tree.holds(folder, real, kind)
              and (takes_files or kind is not :file)
              and wildcards.stands_for(segment, real) {
            any path in @mentioned { path.bytes == folders.joined(folder, real) }
          }
        }
      }))
}

pub spec fn Coverage.keeps(self, earlier: Coverage) -> Bool {
  (every path in earlier.mentioned { @mentioned.has(path) })
    and every folder in earlier.omitted { @omitted.has(folder) }
}
