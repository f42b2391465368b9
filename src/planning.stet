// Checks the moves that the user named, works out which of them each drawing takes part in, and
// compares each drawing accordingly.
import ./comparing
import ./comparisons { Comparison }
import ./documents { Found }
import ./drawings { Drawing }
import ./folders { Item, Tree }
import ./guessing
import ./moves { Moves }
import ./names { Name }
import ./rearranging
import ./roots { Root }

pub table Problem | reason: Str {
  malformed       | "it has to be written as OLD=NEW"
  still_exists    | "the old path still exists"
  not_drawn       | "no drawing in use has a line for the old path"
  not_real        | "the new path isn't in the real folder"
  already_drawn   | "the new path already has a line"
  not_folder      | "the new path is a file, and the old one is drawn as a folder"
  same_old        | "another move has the same old path"
  same_new        | "another move has the same new path"
}

pub data BadMove { written: Text, problem: Problem }

// The moves that a drawing has lines for, and how its root reads with them.
pub data Plan { made: Moves = Moves {}, known: Root? = none }

pub fn Plan.compare(self, edit tree: Tree, drawing: Drawing) -> Comparison {
  if @made.targets.is_empty() { return comparing.compare(edit tree, drawing) }
  var view = tree.before(@made)
  rearranging.rearrange(edit tree, comparing.compare(edit view, drawing, @known), @made)
}

// All the named moves, and how each was written, by its old path.
data Named { made: Moves = Moves {}, written: Map<Text, Text> = Map() }

fn Named.bad(self, source: Str, problem: Problem) -> BadMove {
  BadMove { written: @written.get(source) else panic("the move was named"), problem }
}

fn Named.read(edit tree: Tree, asked: [Text]) -> Named {
  var named = Named {}, taken = Set<Text>()
  for written in asked {
    (left, some(right)) = written.cut('=') else fail BadMove { written, problem: :malformed }
    (source, path) = (names.segments_of(left).join("/"), names.segments_of(right).join("/"))
    if not tree.find([""], Name.read(left).as_written()).is_empty() {
      fail BadMove { written, problem: :still_exists }
    }

    if path.is_empty() { fail BadMove { written, problem: :not_real } }
    kind = tree.kind_of(path) else fail BadMove { written, problem: :not_real }
    if named.written.has(source) { fail BadMove { written, problem: :same_old } }
    if taken.has(path) { fail BadMove { written, problem: :same_new } }
    taken.add(path)
    named.written[source] = written
    named.made.targets[source] = Item { path, kind }
  }

  named
}

// `earlier` is how a drawing compares with the view from before the moves.
fn Named.plan_for(self, earlier: Comparison) -> Plan {
  is_exact = rearranging.exact_flags(earlier.checked)
  var made = Moves {}, sources = Map<Text, Text>()
  for at, item in earlier.checked {
    if not is_exact[at] { continue }
    target = @made.targets.get(item.path) else continue
    if target.kind is :file and comparisons.draws_folder(earlier.checked, at) {
      fail @bad(item.path, :not_folder)
    }

    made.targets[item.path] = target
    sources[target.path] = item.path
  }

  for at, item in earlier.checked {
    source = sources.get(made.destination(item.path)) else continue
    if is_exact[at] and source != item.path { fail @bad(source, :already_drawn) }
  }

  Plan { made, known: Root.of(earlier) }
}

// Says whether the moves are all that's wrong with a drawing, if it's read as it is in `earlier`.
fn Named.mends(self, edit tree: Tree, earlier: Comparison) -> Bool {
  made = @plan_for(earlier).made catch BadMove(_) { return false }
  rearranging.rearrange(edit tree, earlier, made).is_correct_once_moved()
}

fn Named.plan_drawing(self, edit tree: Tree, edit view: Tree, drawing: Drawing) -> Plan {
  earlier = roots.settle_before_moves(
    edit tree,
    edit view,
    drawing,
    @made,
    comparing.compare_correcting_roles,
    (edit now, counted) => @mends(edit now, counted),
  )

  @plan_for(earlier)
}

fn Named.undrawn(self, plans: [Plan]) -> List<Text> {
  @written.keys().filter(source => not plans.any(one => one.made.targets.has(source)))
}

// Returns a plan for each drawing.
fn plan(edit tree: Tree, chosen: [Found], asked: [Text]) -> List<Plan> {
  var plans = chosen.map(_ => Plan {})
  if asked.is_empty() { return plans }
  named = Named.read(edit tree, asked)
  var view = tree.before(named.made)
  for at, found in chosen {
    plans[at] = named.plan_drawing(edit tree, edit view, found.drawing)
  }

  undrawn = named.undrawn(plans)
  if undrawn.is_empty() { return plans }
  for at, found in chosen {
    plain = comparing.compare(edit tree, found.drawing)
    known = roots.title_as_moved(plain, undrawn) else continue
    plans[at] = named.plan_for(comparing.compare(edit view, found.drawing, known))
  }

  if named.undrawn(plans).first() is some(source) { fail named.bad(source, :not_drawn) }
  plans
}

pub data Compared {
  found: Found,
  comparison: Comparison,
  unguessed: Comparison? = none,  // after just the named moves, if others were guessed
}

pub fn Compared.before_guesses(self) -> read Comparison { @unguessed else @comparison }

// Compares each drawing after the moves that were `asked` for, and guesses others if it `follows`.
pub fn compare_all(
  edit tree: Tree,
  take chosen: List<Found>,
  asked: [Text],
  follows: Bool,
) -> List<Compared> {
  claim if succeeds {
    result.size == (old chosen).size
      and every at, each in result { identical(each.found, (old chosen)[at]) }
  }

  plans = plan(edit tree, chosen, asked)
  var all = List<Compared>()
  for at, found in take chosen {
    comparison = plans[at].compare(edit tree, found.drawing)
    if follows {
      guessed = guessing.follow(edit tree, found.drawing, plans[at].made, comparison)
      all.push(Compared { found, comparison: guessed, unguessed: comparison })
    } else {
      all.push(Compared { found, comparison })
    }
  }

  all
}
