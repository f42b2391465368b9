// Guesses the moves that the user didn't name.
import ./comparing
import ./comparisons { Checked, Comparison }
import ./drawings { Drawing }
import ./folders { Item, Tree }
import ./moves { Moves }
import ./names { Label }
import ./pairing { Gone, Pair, Spellings }
import ./rearranging
import ./rereading
import ./roots { Root }

// A drawing after some moves.
data Stage {
  made: Moves,
  comparison: Comparison,
  unmentioned_before: Set<Text>,  // before any folders were drawn on the way
}

fn Stage.after(edit tree: Tree, drawing: Drawing, known: Root, made: Moves) -> Stage {
  var view = tree.before(made)
  earlier = comparing.compare(edit view, drawing, known)
  Stage {
    made,
    comparison: rearranging.rearrange(edit tree, earlier, made),
    unmentioned_before: Set.of(earlier.unmentioned.map(item => made.destination(item.path))),
  }
}

// A name isn't shortened if it ends as a path does, or to what another line draws.
fn spellings_of(item: Checked, drawing: Drawing, above: Str, drawn: Set<Text>) -> Spellings {
  label = item.entry.label
  if label.name.is_verbatim { return [item.path] }
  row = drawing.row_of(item.entry)
  var longer = List<Text>(), shorter = List<Text>()
  for span in row.possible_spans() {
    path = folders.join(above, Label.cut(row.text, span).name.as_written().segments.join("/"))
    if drawn.has(path) { continue }
    if span.end >= label.span().end {
      longer.push(path)
    } else if not names.is_path_like(label.name.written) {
      shorter.push(path)
    }
  }

  // A slash in a comment, as in "a.py  # see docs/b.md", doesn't make b.md the last name.
  (longer + [item.path] + shorter).filter(
    path => folders.parent_of(path) == folders.parent_of(item.path)
  )
}

fn Stage.gone_paths(self, edit tree: Tree, drawing: Drawing) -> List<Gone> {
  checked = @comparison.as_drawn()
  is_exact = rearranging.exact_flags(checked)
  shown = rearranging.shown_folder(@comparison, @made)
  drawn = Set.of(checked.map(item => item.path))
  var all = Map<Text, Gone>(), inner_names = List<(Text, Spellings)>()
  for at, item in checked {
    has_moved = @comparison.moved.has(at)
    if not (is_exact[at] and (has_moved or item.status is :missing | :in_missing)) { continue }

    // In a gone folder, a mark such as (more...) is still read as a name.
    if rereading.mark_span(item.entry.label) is not none { continue }
    above = if item.parent is some(parent) { checked[parent].path[..] } else { "" }
    spellings = spellings_of(item, drawing, above, drawn)
    inner_names.push((item.path, spellings))

    now = @made.destination(item.path)
    if has_moved or (folders.below(shown, now) is none and tree.has(now)) { continue }
    edit gone = all.get_or_insert(item.path, Gone { path: item.path, spellings })
    if comparisons.draws_folder(checked, at) { gone.is_folder = true }
  }

  for (inner, spellings) in inner_names {
    var folder = folders.parent_of(inner)
    while not (folder.is_empty() or drawn.has(folder)) { folder = folders.parent_of(folder) }
    if edit all.get(folder) is some(outer) {
      outer.contents.push(spellings.filter_map(path => folders.below(folder, path)))
    }
  }

  all.values()
}

// A folder that's drawn just because it's on the way is still new, and its dots cover nothing.
// `at_first` has what was unmentioned before any move.
fn Stage.new_paths(self, edit tree: Tree, at_first: Set<Text>) -> List<Item> {
  on_way = @comparison.checked.filter(item => {
    item.entry.row is none and (at_first.has(item.path) or @unmentioned_before.has(item.path))
  })

  var new = List<Item>(), seen = @made.new_paths()
  var paths = @comparison.unmentioned.map(item => item.path) + on_way.map(item => item.path)
  while paths.pop() is some(path) {
    kind = tree.kind_of(path) else panic("it came from a listing")
    if seen.has(path)
        or not tree.is_worth_drawing(folders.parent_of(path), folders.name_of(path), kind) {
      continue
    }

    seen.add(path)
    if kind is :folder { paths.append(tree.items_in(path).map(item => item.path)) }
    new.push(Item { path, kind })
  }

  new
}

fn is_in_any(path: Str, outer: Set<Text>) -> Bool {
  var folder = folders.parent_of(path)
  while not (folder.is_empty() or outer.has(folder)) { folder = folders.parent_of(folder) }
  not folder.is_empty()
}

// A folder's move changes what's gone and what's new, so the outermost folders go first.
fn outermost(pairs: [Pair]) -> List<Pair> {
  of_folders = pairs.filter(pair => pair.target.kind is :folder)
  depth = of_folders.map(pair => pair.source.count("/")).min() else return copy pairs
  level = of_folders.filter(pair => pair.source.count("/") == depth)
  targets = Set.of(level.map(pair => pair.target.path))
  level.filter(pair => not is_in_any(pair.target.path, targets))
}

// Adds `pairs` to the moves. The folders that they bring may draw or cover what earlier guesses led
// to, so it takes those guesses back, and returns them.
fn add_guesses(edit made: Moves, pairs: [Pair], named: Moves) -> List<Pair> {
  targets = Set.of(pairs.map(pair => pair.target.path))
  var kept = Moves {}, taken_back = List<Pair>()
  for source, target in made.targets {
    if named.targets.has(source) or not is_in_any(target.path, targets) {
      kept.targets[source] = target
    } else {
      taken_back.push(Pair { source, target })
    }
  }

  for pair in pairs { kept.targets[pair.source] = pair.target }
  made = kept
  taken_back
}

fn still_open(pairs: [Pair], gone: [Gone], new: [Item]) -> List<Pair> {
  if pairs.is_empty() { return [] }
  (sources, targets) = (Set.of(gone.map(one => one.path)), Set.of(new))
  pairs.filter(pair => sources.has(pair.source) and targets.has(pair.target))
}

type Step = by_contents | by_name

// Returns how a drawing compares after the guessed moves. `start` is how it compares after just the
// `named` ones.
pub fn follow(edit tree: Tree, drawing: Drawing, named: Moves, start: Comparison) -> Comparison {
  // Nothing is guessed about a correct drawing.
  claim if start.is_correct() { succeeds and identical(result, start) }

  if not start.checked.any(item => item.is_stale()) { return start }
  at_first = Set.of(comparing.compare(edit tree, drawing).unmentioned.map(item => item.path))
  var stage = if named.targets.is_empty() {
    Stage { made: named, comparison: start, unmentioned_before: Set() }
  } else {
    Stage.after(edit tree, drawing, Root.of(start), named)
  }

  // This ends, since a guess is only taken back for one whose new path is further out.
  var taken_back = Set<Pair>()
  for step in Step.all {
    loop {
      gone = stage.gone_paths(edit tree, drawing)
      if gone.is_empty() { break }
      new = stage.new_paths(edit tree, at_first)
      var pairs = still_open(taken_back.keys(), gone, new)
      if pairs.is_empty() {
        taken_back = Set()
        pairs = match step {
          :by_contents => pairing.by_contents(edit tree, gone, new)
          :by_name => pairing.by_name(gone, new)
        }
      }

      pairs.retain(pair => not stage.made.targets.has(pair.source))
      if pairs.is_empty() { break }
      var made = copy stage.made
      taken_back.extend(add_guesses(edit made, outermost(pairs), named))
      stage = Stage.after(edit tree, drawing, Root.of(start), made)
    }
  }

  stage.comparison
}
