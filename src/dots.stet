// The ways to write the dots that stand for something left out. The likelier a spelling is to be
// part of a real name, the fewer places it counts in.
//
// - ... and … are the usual ones. They count alone, in a path, in a range and against a word.
// - ⋯ counts there too, but against a word it gives way to a real name.
// - ⋮ stands for lines, so it doesn't count against a word.
// - Names often have a middle dot, so it takes three. They count in a range, and never in a path.
//   Alone or against a word, they give way to a real name.
import unicode

const three_middle_dots = "···"
const usual: List<Text> = ["...", "…"]
const usual_or_rare: List<Text> = usual + ["⋯", three_middle_dots]

fn is_dot(c: Char) -> Bool { c is '.' | '…' | '⋮' | '⋯' }

// Says whether `text` is just dots. Two periods aren't enough, since they name the folder above.
pub fn is_ellipsis(text: Str) -> Bool { text.chars.all(is_dot) and text is not "" | "." | ".." }

// Says whether `text` is just dots and spaces. One period is enough, since a line of an upright
// ellipsis has no more.
pub fn fills(text: Str) -> Bool {
  not text.is_empty() and text.chars.all(c => is_dot(c) or c == ' ')
}

// Returns the dots that `text` begins with, if they could be a range's.
pub fn leading(text: Str) -> Str? {
  run = unicode.split_prefix_where(text, c => is_dot(c) or c == '·').0
  if is_ellipsis(run) or run == three_middle_dots { run } else { none }
}

// Says whether dots are against either end of `text`, and make it a mark whatever really exists.
pub fn surely_mark(text: Str) -> Bool {
  usual.any(dots => text.starts_with(dots) or text.ends_with(dots))
}

// Says whether dots are against either end of `text`, inside any brackets, and make it a mark if
// nothing has that name. Next.js has folders such as [...slug] and (...)photo.
pub fn may_mark(text: Str) -> Bool {
  inner = text.strip_prefix("(")?.strip_suffix(")")
    else text.strip_prefix("[")?.strip_suffix("]")
    else text

  is_route = text.starts_with("[") and not text.has(' ')
  usual_or_rare.any(dots => inner.ends_with(dots) or (inner.starts_with(dots) and not is_route))
}
