import system { FakeDisk }
import ./helpers { moves_of, tree_of }

with Fs, Disk, FileInfo, FileControl = FakeDisk.new()

test "a path goes with the nearest folder that moved, unless it moved itself" {
  var tree = tree_of(["lib/a", "b"])
  all = moves_of(edit tree, "src=lib src/api=b")
  paths: List<Text> = ["src", "src/x/y", "src/api", "src/api/z", "src2/a", ""]
  expect paths.map(path => all.destination(path)) == ["lib", "lib/x/y", "b", "b/z", "src2/a", ""]
}

test "the view from before has each old path, even in a folder that's gone" {
  var tree = tree_of(["lib/deep/a", "b", "c"])
  all = moves_of(edit tree, "src=lib src/deep/x=b gone/far/y=c")
  var view = tree.before(all)
  path = each("src/deep/a", "src/deep/x", "gone/far/y")
  expect view.kind_of(path) == :file
  expect not tree.has(path) and not tree.has("lib/deep/x")
}
