// Takes a second look at a redrawing. Nothing here uses the code that reads drawings, so it catches
// what a misreading would lose.
import unicode

fn is_word_char(c: Char) -> Bool { unicode.is_letter(c) or c.is_digit() }

// Branches are drawn with these.
fn is_layout(c: Char) -> Bool {
  c.is_space() or c is '\u{a0}' | '\u{3000}' | '─'..='╿' | '|' | '`' | '\'' | '+' | '\\' | '-' | '_'
}

// Returns what a redrawing can't change about a line. It may rewrite "./a/" as a.
fn essence(line: Str) -> Text {
  var kept = ""
  for c in line.chars {
    if not is_layout(c) and c is not '/' | '.' | '"' { kept.push_char(c) }
  }

  kept
}

// Returns the positions of the lines that `was` has more of than `now`.
fn departed(was: [Text], now: [Text]) -> List<Size> {
  claim every at, line in was {
    result.has(at) == (was[..at + 1].count_of(line) > now.count_of(line))
  }

  var spare = Map<Text, Int>(), positions = List<Size>()
  for at, line in now {
    invariant every other: Text { (spare.get(other) else 0) == now[..at].count_of(other) }

    spare.get_or_insert(line, 0) += 1
  }

  for at, line in was {
    invariant every other: Text {
      (spare.get(other) else 0) == now.count_of(other) - was[..at].count_of(other)
    }

    invariant every position in positions { position < at }
    invariant every done in 0..at {
      positions.has(done) == (was[..done + 1].count_of(was[done]) > now.count_of(was[done]))
    }

    edit count = spare.get_or_insert(line, 0)
    count -= 1
    if count < 0 { positions.push(at) }
  }

  positions
}

fn is_name_char(c: Char) -> Bool {
  c is 'a'..='z' | 'A'..='Z' | '0'..='9' | '.' | '/' | '-' | '_' | '+' | '@' | '$' | '~' | '*' | '?'
    | '[' | ']'
}

// These are the blocks that emoji are in, and the marks that join them.
fn is_picture(c: Char) -> Bool {
  Int(c) is 0x2300..=0x2bff | 0x1f000..=0x1faff | 0x200d | 0xfe0f
}

// Says whether a line has no room for a comment. After its branch and any icon, it has one word of
// ASCII, or two that end as a path does, such as "My Notes.txt".
fn is_just_name(line: Str) -> Bool {
  rest = unicode.split_prefix_where(line, c => is_layout(c) or is_picture(c)).1
  name = rest.trim().trim_suffix(":")
  (first, second) = name.cut(' ')
  first.chars.all(is_name_char)
    and (second is not some(last)
      or (last.chars.all(is_name_char) and (last.has('.') or last.has('/'))))
}

fn words_of(text: Str) -> List<Text> {
  var spaced = ""
  for c in text.chars {
    spaced.push_char(if is_word_char(c) { c } else { ' ' })
  }

  spaced.words().map(word => copy word)
}

pub fn without_layout(line: Str) -> Str { unicode.split_prefix_where(line, is_layout).1.trim() }

// Returns the positions of the lines that leave a drawing with words that aren't in what's `shown`.
pub fn unshown_lines(was: [Str], now: [Str], shown: [Text]) -> List<Size> {
  shown_words = Set.of(shown.flat_map(text => words_of(text)))
  departed(was.map(line => essence(line)), now.map(line => essence(line))).filter(at => {
    not is_just_name(was[at]) and not words_of(was[at]).all(word => shown_words.has(word))
  })
}

// Returns each start of a name that a comment could follow with no space, as in "a.py（入口）",
// "a.py#start" or "src/代码".
pub fn starts_before_comments(name: Str) -> List<Str> {
  var starts = List<Str>(), at = 0
  for c in name.chars {
    start = name[..at]
    may_begin_comment = if is_word_char(c) {
      not is_name_char(c)
        and start.chars.last() is some(last)
        and (last == '/' or (start.has('.') and is_name_char(last)))
    } else {
      (c != ' ' and not is_name_char(c)) or name[at..].starts_with("//")
    }

    if at > 0 and may_begin_comment { starts.push(start) }
    at += c.utf8_size()
  }

  starts
}
