// Checks the moves that the user named, and works out which of them each drawing takes part in.
import ./comparing
import ./comparisons { Comparison, Reading }
import ./documents { Found }
import ./drawings { Drawing }
import ./folders { Item, Tree }
import ./moves { Moves }
import ./names { Name }
import ./rearranging

pub table Problem | reason: Str {
  malformed       | "it has to be written as OLD=NEW"
  still_exists    | "the old path still exists"
  not_drawn       | "no drawing in use has a line for the old path"
  not_real        | "the new path isn't in the real folder"
  already_drawn   | "the new path already has a line"
  not_folder      | "the new path is a file, and the old one is drawn as a folder"
  same_old        | "another move has the same old path"
  same_new        | "another move has the same new path"
}

pub data BadMove { written: Text, problem: Problem }

// The moves that a drawing has lines for, and how its root reads with them.
pub data Plan { made: Moves = Moves {}, known: Reading? = none }

pub fn Plan.compare(self, edit tree: Tree, drawing: Drawing) -> Comparison {
  if @made.targets.is_empty() { return comparing.compare(edit tree, drawing) }
  var view = tree.before(@made)
  rearranging.rearrange(edit tree, comparing.compare(edit view, drawing, @known), @made)
}

// All the named moves, and how each was written, by its old path.
data Named { made: Moves = Moves {}, written: Map<Text, Text> = Map() }

fn Named.bad(self, source: Str, problem: Problem) -> BadMove {
  BadMove { written: @written.get(source) else panic("the move was named"), problem }
}

fn Named.read(edit tree: Tree, asked: [Text]) -> Named {
  var named = Named {}, taken = Set<Text>()
  for written in asked {
    (left, some(right)) = written.cut('=') else fail BadMove { written, problem: :malformed }
    (source, path) = (names.segments_of(left).join("/"), names.segments_of(right).join("/"))
    if not tree.find([""], Name.read(left).as_written()).is_empty() {
      fail BadMove { written, problem: :still_exists }
    }

    if path.is_empty() { fail BadMove { written, problem: :not_real } }
    kind = tree.kind_of(path) else fail BadMove { written, problem: :not_real }
    if named.written.has(source) { fail BadMove { written, problem: :same_old } }
    if taken.has(path) { fail BadMove { written, problem: :same_new } }
    taken.add(path)
    named.written[source] = written
    named.made.targets[source] = Item { path, kind }
  }

  named
}

// `earlier` is how a drawing compares with the view from before the moves.
fn Named.plan_for(self, earlier: Comparison) -> Plan {
  is_exact = rearranging.exact_flags(earlier.checked)
  var made = Moves {}, sources = Map<Text, Text>()
  for at, item in earlier.checked {
    if not is_exact[at] { continue }
    target = @made.targets.get(item.path) else continue
    if target.kind is :file and comparisons.draws_folder(earlier.checked, at) {
      fail @bad(item.path, :not_folder)
    }

    made.targets[item.path] = target
    sources[target.path] = item.path
  }

  for at, item in earlier.checked {
    source = sources.get(made.destination(item.path)) else continue
    if is_exact[at] and source != item.path { fail @bad(source, :already_drawn) }
  }

  Plan { made, known: earlier.reading() }
}

// The view may show that a root is a subfolder, if that exists or has moved. Otherwise the root
// reads as it does without the moves, whose old paths may belong to some other drawing.
fn Named.read_drawing(self, edit tree: Tree, edit view: Tree, drawing: Drawing) -> Comparison {
  earlier = comparing.compare_by_count(edit view, drawing)
  root = earlier.checked[0].path
  if not earlier.has_root or @written.has(root) or (not root.is_empty() and tree.has(root)) {
    return earlier
  }

  comparing.compare(edit view, drawing, comparing.compare_by_count(edit tree, drawing).reading())
}

// Says whether the moves are all that's wrong with a drawing, if it's read as it is in `earlier`.
fn Named.mends(self, edit tree: Tree, earlier: Comparison) -> Bool {
  made = @plan_for(earlier).made catch BadMove(_) { return false }
  rearranging.rearrange(edit tree, earlier, made).is_correct_once_moved()
}

// A title gives way to a likelier subfolder, unless the drawing is correct without the moves, or
// with them. The view can't tell that, since it has both the old names and the new ones.
fn Named.plan_drawing(self, edit tree: Tree, edit view: Tree, drawing: Drawing) -> Plan {
  counted = @read_drawing(edit tree, edit view, drawing)
  subfolder =
    comparing.likelier_subfolder(edit view, drawing, counted) else return @plan_for(counted)

  plain = comparing.compare(edit tree, drawing)
  if not plain.is_correct() and @mends(edit tree, counted) { return @plan_for(counted) }
  known = if plain.is_correct() { plain.reading() } else { subfolder }
  @plan_for(comparing.compare(edit view, drawing, known))
}

// Returns the reading in which a stale drawing's title is one of these folders after all.
fn as_subfolder(edit tree: Tree, drawing: Drawing, sources: [Text]) -> Reading? {
  plain = comparing.compare(edit tree, drawing)
  if not plain.has_title() or plain.is_correct() { return none }
  segments = plain.checked[0].entry.label.name.segments
  for size in 0..segments.size {
    if sources.has(segments[size..].join("/")) { return Reading { title_size: size } }
  }

  none
}

fn Named.undrawn(self, plans: [Plan]) -> List<Text> {
  @written.keys().filter(source => not plans.any(one => one.made.targets.has(source)))
}

// Returns a plan for each drawing.
pub fn plan(edit tree: Tree, chosen: [Found], asked: [Text]) -> List<Plan> {
  var plans = chosen.map(_ => Plan {})
  if asked.is_empty() { return plans }
  named = Named.read(edit tree, asked)
  var view = tree.before(named.made)
  for at, found in chosen {
    plans[at] = named.plan_drawing(edit tree, edit view, found.drawing)
  }

  undrawn = named.undrawn(plans)
  if undrawn.is_empty() { return plans }
  for at, found in chosen {
    known = as_subfolder(edit tree, found.drawing, undrawn) else continue
    plans[at] = named.plan_for(comparing.compare(edit view, found.drawing, known))
  }

  if named.undrawn(plans).first() is some(source) { fail named.bad(source, :not_drawn) }
  plans
}
