// Pairs gone paths with new ones, going by their names alone.
import ./folders { Item, Tree }
import ./names { Name }
import ./wildcards

// The paths that one line could draw, longest first. Only what exists can tell where the name in
// "Makefile builds it" ends.
pub type Spellings = List<Text>

pub data Gone {
  path: Text,
  spellings: Spellings,
  is_folder: Bool = false,         // it's drawn as one
  contents: List<Spellings> = [],  // the names that are drawn directly in it
}

pub data Pair { source: Text, target: Item }

// The positions of a gone path and of a new one that it fits.
data Fit { gone: Size, new: Size }

// Returns the fits whose paths fit nothing else.
fn sole_fits(fits: [Fit]) -> List<Fit> {
  claim every fit: Fit {
    result.has(fit)
      == (fits.has(fit)
        and fits.count(other => other.gone == fit.gone) == 1
        and fits.count(other => other.new == fit.new) == 1)
  }

  var by_gone = Map<Size, Int>(), by_new = Map<Size, Int>()
  for at, fit in fits {
    invariant every path: Size {
      (by_gone.get(path) else 0) == fits[..at].count(other => other.gone == path)
        and (by_new.get(path) else 0) == fits[..at].count(other => other.new == path)
    }

    by_gone.get_or_insert(fit.gone, 0) += 1
    by_new.get_or_insert(fit.new, 0) += 1
  }

  fits.filter(fit => by_gone.get(fit.gone) == 1 and by_new.get(fit.new) == 1)
}

// Square brackets are a wildcard where they match something, and nothing has that very name.
fn is_wildcard_in(edit tree: Tree, folder: Str, path: Str) -> Bool {
  if not path.has('[') { return false }
  found = tree.find([copy folder], Name.read(path)) catch wildcards.Unreadable(_) { return false }
  not found.is_empty()
}

// Says whether a folder holds at least two, and more than half, of these names.
fn holds_most(edit tree: Tree, folder: Str, contents: [Spellings]) -> Bool {
  var held = Set<Text>(), lacked = Set<Spellings>()
  for spellings in contents {
    if spellings.first_where(path => tree.has(folders.join(folder, path))) is some(path) {
      held.add(path)
    } else if not spellings.any(path => is_wildcard_in(edit tree, folder, path)) {
      lacked.add(spellings)
    }
  }

  held.size >= 2 and held.size > lacked.size
}

// Returns, for each name, the positions of the new folders that hold it.
fn index_contents(edit tree: Tree, new: [Item]) -> Map<Text, List<Size>> {
  var holders = Map<Text, List<Size>>()
  for at, folder in new {
    if folder.kind is not :folder { continue }
    for item in tree.items_in(folder.path) {
      holders.get_or_insert(folders.name_of(item.path), []).push(at)
    }
  }

  holders
}

// A folder that holds most of some names holds one of the rarest, so just these have to be looked
// up. Otherwise each folder with an __init__.py would be tried for every other.
fn rarest_names(contents: [Spellings], holders: Map<Text, List<Size>>) -> List<Text> {
  distinct = Set.of(contents).keys()
  needed = max(2, distinct.count(spellings => spellings.all(path => not path.has('['))) / 2 + 1)
  var firsts: List<Spellings> = distinct.map(paths => paths.map(path => copy path.cut('/').0))
  firsts.sort_by(paths => paths.sum(name => holders.get(name)?.size else 0))
  firsts.first_items(max(firsts.size - needed + 1, 0)).flat_map(paths => copy paths)
}

// The first step: pairs folders by what they hold.
pub fn by_contents(edit tree: Tree, all_gone: [Gone], new: [Item]) -> List<Pair> {
  holders = index_contents(edit tree, new)
  var fits = List<Fit>(), fit_counts = List.filled(new.size, 0)
  var tried_for = List.filled(new.size, -1)
  for at, gone in all_gone {
    start = fits.size
    for name in rarest_names(gone.contents, holders) {
      candidates = holders.get(name) else continue
      for other in candidates {
        // Once both have two fits, one more changes nothing.
        if tried_for[other] == at or (fits.size - start >= 2 and fit_counts[other] >= 2) {
          continue
        }

        tried_for[other] = at
        if not holds_most(edit tree, new[other].path, gone.contents) { continue }
        fits.push(Fit { gone: at, new: other })
        fit_counts[other] += 1
      }
    }
  }

  sole_fits(fits).map(fit => {
    (gone, target) = (all_gone[fit.gone], new[fit.new])
    alike =
      gone.spellings.first_where(path => folders.name_of(path) == folders.name_of(target.path))
    Pair { source: alike else gone.path, target }
  })
}

// The second step: pairs paths that have the same last name.
pub fn by_name(all_gone: [Gone], new: [Item]) -> List<Pair> {
  // What a gone path fits, by its last name and whether it's drawn as a folder.
  var fitting = Map<(Text, Bool), List<Size>>()
  for at, item in new {
    fitting.get_or_insert(name_key(item.path, false), []).push(at)
    if item.kind is :folder {
      fitting.get_or_insert(name_key(item.path, true), []).push(at)
    }
  }

  var fits = List<Fit>(), sources = Set<Text>(), seen = Map<(Text, Bool), Int>()
  for gone in all_gone {
    source =
      gone.spellings.first_where(path => fitting.has(name_key(path, gone.is_folder))) else continue

    // Two gone paths that are alike rule out all that a third would.
    key = name_key(source, gone.is_folder)
    if sources.has(source) or seen.get(key) == 2 { continue }
    seen.increment(key)
    candidates = fitting.get(key) else panic("that's why this spelling was chosen")
    for other in candidates { fits.push(Fit { gone: sources.size, new: other }) }
    sources.add(source)
  }

  paths = sources.keys()
  sole_fits(fits).map(fit => Pair { source: paths[fit.gone], target: new[fit.new] })
}

fn name_key(path: Str, is_folder: Bool) -> (Text, Bool) { (folders.name_of(path), is_folder) }
