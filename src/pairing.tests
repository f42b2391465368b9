import system { FakeDisk }
import ./helpers { tree_of }

with Fs, Disk, FileInfo, FileControl = FakeDisk.new()

type Letter = a | b | c | d | e
type Folders = List<List<Letter>> where it.size <= 6

// Tries every gone path against every new one.
fn model_pairs(gone_count: Int, new_count: Int, fits: fn(Int, Int) -> Bool) -> List<(Int, Int)> {
  var all = List<(Int, Int)>()
  for gone in 0..gone_count {
    for new in 0..new_count {
      if fits(gone, new) { all.push((gone, new)) }
    }
  }

  all.filter(one => all.count(other => other.0 == one.0 or other.1 == one.1) == 1)
}

fn gone_folder(path: Str, contents: [Text]) -> Gone {
  Gone { path, spellings: [path], is_folder: true, contents: contents.map(name => [copy name]) }
}

test "folders are paired by their contents as the model pairs them" (
  drawn: Folders,
  real: Folders,
) {
  var paths = List<Text>()
  for at, letters in real {
    paths.append(["n{at}/"] + letters.map(one => "n{at}/{one.name}"))
  }

  var tree = tree_of(paths)
  gone = List.filled_by(drawn.size, at => gone_folder("g{at}", drawn[at].map(one => copy one.name)))
  new = List.filled_by(real.size, at => Item { path: "n{at}", kind: :folder })
  expected = model_pairs(drawn.size, real.size, (from, to) => {
    held = Letter.all.count(one => drawn[from].has(one) and real[to].has(one))
    held >= 2 and held * 2 > Letter.all.count(one => drawn[from].has(one))
  })

  expect by_contents(edit tree, gone, new)
    == expected.map(((from, to)) => Pair { source: "g{from}", target: new[to] })
}

test "paths are paired by name as the model pairs them" (
  drawn: List<(Letter, Bool)>,
  real: List<(Letter, folders.Kind)>,
) {
  gone = List.filled_by(drawn.size, at => {
    Gone { ..gone_folder("g{at}/{drawn[at].0.name}", []), is_folder: drawn[at].1 }
  })

  new = List.filled_by(real.size, at => Item { path: "n{at}/{real[at].0.name}", kind: real[at].1 })
  expected = model_pairs(drawn.size, real.size, (from, to) => {
    drawn[from].0 == real[to].0 and (not drawn[from].1 or real[to].1 is :folder)
  })

  expect by_name(gone, new)
    == expected.map(((from, to)) => Pair { source: gone[from].path, target: new[to] })
}

test "square brackets count as a name unless they match as a wildcard" {
  var tree = tree_of(["n/a", "n/[id]", "n/1.png", "n/1.gif", "n/deep/b"])
  expect holds_most(edit tree, "n", [["a"], ["[id]"], ["[0-9].png"], ["[0-9].gif"]])
  expect not holds_most(edit tree, "n", [["a"], ["[0-9].png"]])
  expect not holds_most(edit tree, "n", [["a"], ["deep/b"], ["[x]"], ["[y]"]])
}
