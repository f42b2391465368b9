// Decides what to do with each drawing of a document, and works out the document's new text.
import ./comparing
import ./comparisons { Checked }
import ./documents
import ./drawings { Drawing }
import ./folders { Tree }
import ./planning { Compared }
import ./redrawing
import ./refusals { Refusal }
import ./reports { Message }
import ./revising
import ./styles { Style }

// It takes the real folder to settle where each comment begins.
fn style_of(compared: Compared) -> Style {
  Style.of(Drawing {
    rows: compared.found.drawing.rows,
    entries: compared.comparison.as_drawn().map(item => item.entry),
  })
}

pub data Options { tidy: Bool = false, force: Bool = false }

pub data Update {
  text: Text,
  drawings: List<Text>,  // what now stands in place of each chosen drawing
  messages: List<Message>,
  is_complete: Bool,  // false if a drawing that needed work was left alone
}

const ragged_note = "note: the paths are right, but --tidy would straighten the layout"

fn redraw(edit tree: Tree, compared: Compared, is_alone: Bool, options: Options) -> Text {
  claim if succeeds { options.force or compared.found.likeness is not :flat_list }

  // A guess never lifts a refusal.
  found = compared.found
  comparison = compared.before_guesses()
  if not options.force {
    refusals.refuse_doubtful(edit tree, found, comparison, is_alone)
  }

  // A guess needs a new path, and with one of those something would be left anyway.
  entries = revising.revise(compared.comparison)
  refusals.refuse_empty(entries, comparison.has_root)
  redrawing.draw(entries, style_of(compared)).join(found.line_ending)
}

// Where a redrawn drawing lies in the new text, and which of the chosen ones it was.
data Redrawn { start: Size, end: Size, position: Size }

pub data ReadsWrongly { line: Int }

fn comments_by_path(checked: [Checked]) -> List<(Text, List<Text>)> {
  commented =
    checked.filter(item => revising.is_kept(item) and not item.entry.comments().is_empty())
  commented.map(item => (item.path, item.entry.comments()))
}

// Drawings have no grammar, so the new text is read again to be sure that it says what was meant.
fn confirm(edit tree: Tree, text: Str, all_redrawn: [Redrawn], chosen: [Compared]) {
  all_found = documents.find_drawings(edit tree, text)
  for redrawn in all_redrawn {
    was = chosen[redrawn.position]
    failure = ReadsWrongly { line: was.found.first_line }
    found = all_found.get(all_found.partition_point(other => other.start < redrawn.start))
      else fail failure

    if found.start != redrawn.start or found.end != redrawn.end { fail failure }
    again = comparing.compare(edit tree, found.drawing)
    keeps_comments = comments_by_path(again.checked) == comments_by_path(was.comparison.checked)
    if not (again.is_correct() and keeps_comments) { fail failure }
  }
}

fn is_tidy(was: Str, compared: Compared) -> Bool {
  lines = redrawing.draw(revising.revise(compared.comparison), style_of(compared))
  lines.join(compared.found.line_ending) == was
}

// What became of one drawing.
data Outcome { redrawn: Text? = none, messages: List<Message>, is_refused: Bool = false }

fn update_one(
  edit tree: Tree,
  was: Str,
  compared: Compared,
  is_alone: Bool,
  options: Options,
) -> Outcome {
  claim if succeeds and not options.tidy and compared.comparison.is_correct() {
    result.redrawn is none and not result.is_refused
  }

  claim if succeeds and result.redrawn is not none {
    reports.shows_dropped(result.messages, compared.comparison.checked)
      and (options.force or compared.found.likeness is not :flat_list)
  }

  Compared { found, comparison, .. } = compared
  var messages = reports.differences(found, comparison)
  if comparison.is_correct() and not options.tidy {
    if not is_tidy(was, compared) {
      messages.push(Message { line: found.first_line, text: ragged_note })
    }

    return Outcome { messages }
  }

  // A flat list is only refused if it would have changed.
  if found.likeness is :flat_list and comparison.is_correct() and is_tidy(was, compared) {
    return Outcome { messages }
  }

  redrawn = redraw(edit tree, compared, is_alone, options) catch Refusal(refusal) {
    messages.push(Message { line: found.first_line, text: "left alone: {refusal.reason()}" })
    return Outcome { messages, is_refused: true }
  }

  messages.append(reports.dropped_comments(found, comparison))
  messages.append(reports.dropped_names(found, comparison, compared.before_guesses()))
  renamed = reports.with_new_names(found, was, comparison)
  messages.append(reports.dropped_lines(found, renamed, redrawn, messages))
  Outcome { redrawn, messages }
}

pub spec fn between(document: [u8], start: Int, end: Int) -> [u8] {
  if 0 <= start <= end <= document.size { document[start..end] } else { [] }
}

// Returns where the last of the first `count` drawings ends.
pub spec fn end_of(chosen: [Compared], count: Int) -> Int {
  if 0 < count <= chosen.size { chosen[count - 1].found.end } else { 0 }
}

// Returns the document up to there, with `drawings` in place of those that it had.
pub spec fn spliced(document: [u8], chosen: [Compared], drawings: [Text]) -> [u8] {
  at = drawings.size - 1
  if not (0 <= at < chosen.size) { return [] }
  spliced(document, chosen, drawings[..at])
    + between(document, end_of(chosen, at), chosen[at].found.start)
    + drawings[at].bytes
}

// `chosen` are some of those in `document`, in order.
pub fn update(edit tree: Tree, document: Str, chosen: [Compared], options: Options) -> Update {
  // Updating drawings that are already correct changes no bytes.
  claim if succeeds and not options.tidy and chosen.all(each => each.comparison.is_correct()) {
    result.text == document and result.is_complete
  }

  // All that's before, between and after the chosen drawings stays as it was.
  claim if succeeds {
    result.drawings.size == chosen.size
      and (every at, each in chosen {
        end_of(chosen, at) <= each.found.start <= each.found.end <= document.size
      })
      and result.text.bytes
        == spliced(document.bytes, chosen, result.drawings)
          + between(document.bytes, end_of(chosen, chosen.size), document.size)
  }

  // A flat list stays as it was, unless the update is forced.
  claim if succeeds and not options.force {
    every at, each in chosen {
      each.found.likeness is not :flat_list
        or result.drawings[at].bytes == between(document.bytes, each.found.start, each.found.end)
    }
  }

  // If a drawing changes, the messages have each comment on what's gone from it.
  claim if succeeds {
    every at, each in chosen {
      result.drawings[at].bytes == between(document.bytes, each.found.start, each.found.end)
        or reports.shows_dropped(result.messages, each.comparison.checked)
    }
  }

  claim if succeeds {
    last confirm(_, read_back, _, _) returned _ and read_back == result.text
  }

  var text = "", copied: Size = 0, messages = List<Message>(), is_complete = true
  var drawings = List<Text>(), all_redrawn = List<Redrawn>()
  for position, compared in chosen {
    invariant drawings.size == position and copied == end_of(chosen, position)

    found = compared.found
    was = document[found.start..found.end]
    outcome = update_one(edit tree, was, compared, chosen.size == 1, options)
    drawing: Text = outcome.redrawn else was
    text.add(document[copied..found.start])
    if outcome.redrawn is not none {
      all_redrawn.push(Redrawn { start: text.size, end: text.size + drawing.size, position })
    }

    text.add(drawing)
    drawings.push(drawing)
    messages.extend(outcome.messages)
    if outcome.is_refused { is_complete = false }
    copied = found.end
  }

  text.add(document[copied..])
  confirm(edit tree, text, all_redrawn, chosen)
  Update { text, drawings, messages, is_complete }
}
