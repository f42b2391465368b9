// Tells paths from prose and code, going by the text of one line alone.
import unicode
import ./names { Label, Name }
import ./rows { Row }

pub fn is_code(name: Str) -> Bool {
  name.has('=')
    or name.contains("://")
    or name.starts_with("$ ")
    or (name.size > 4 and name.starts_with("**") and name.ends_with("**") and not name.has('/'))
    or [":", ";", ",", ".", `\`, ")", ">", "\{", "\""].any(end => name.ends_with(end))
    or name.chars.last() is some('!' | '！' | '？' | '。' | '，' | '：' | '；')
}

// Says whether a text with no branch before it would be taken for a path, and not for prose or
// code.
pub fn reads_as_path(text: Str) -> Bool {
  label = Label.read(text)
  name = label.name.written

  // Prose, settings and errors have colons too, as in "Note: it's big" and "net.Timeout: no reply".
  if label.has_colon() and label.name.kind is not :omission {
    is_type = name.cut_last('.').1 is some(ending) and ending != ending.lower_ascii()
    return names.is_path_like(name) and not (name.has(' ') or is_code(name) or is_type)
  }

  if label.name.has_quotes() or lists_paths(label.name) { return true }

  // A phrase that ends in dots may well be prose.
  if label.range() is some(range) {
    return range.first.count(" ") == range.last.count(" ") and not is_code(range.first)
  }

  if label.name.kind is :omission { return not name.has(' ') or not starts_with_letter(name) }
  is_prose =
    (label.icon_and_name().has(' ') and not names.is_path_like(name)) or has_close_words(label)

  has_substance(name) and not is_code(name) and not is_prose
}

fn lists_paths(name: Name) -> Bool {
  listed = name.listed()
  listed.size > 1 and listed.all(wildcard => reads_as_path(wildcard.written))
}

fn starts_with_letter(text: Str) -> Bool { text.chars.first() is some(c) and unicode.is_letter(c) }

pub fn has_close_words(label: Label) -> Bool {
  label.gap == " " and starts_with_letter(label.comment)
}

pub fn has_substance(text: Str) -> Bool {
  text.chars.any(c => unicode.is_letter(c) or c.is_digit() or c is '*' | '.' | '…' | '/')
}

pub fn is_path_row(row: Row) -> Bool {
  not row.is_spacer() and not row.is_remark() and (not row.is_bare() or reads_as_path(row.text))
}

pub fn is_code_row(row: Row) -> Bool {
  label = row.label()
  is_code(if label.has_colon() { row.text } else { label.name.written })
}

// People run ./build.sh, but they draw build.sh.
pub fn is_command(row: Row) -> Bool {
  row.text.starts_with("./") and not row.label().name.has_slash()
}

// "Makefile: builds it" and "📂 src" have the form of an entry, but so have "Note: it's big" and
// "🎉 Enjoy".
pub fn resembles_entry(row: Row) -> Bool {
  (row.has_colon() or row.has_icon())
    and reads_as_path(row.label().name.written)
    and not is_code_row(row)
}
