// What a name in a drawing means, and where it ends and its side comment begins.
import json
import unicode
import ./dots

pub type Kind =
  | literal   // one path
  | wildcard  // any number of paths, as in *.py
  | omission  // dots, which stand for the rest of a folder

pub data Name {
  written: Text,  // as it's drawn, with any quotes and slashes
  kind: Kind,
  segments: List<Text>,  // its parts between slashes, so "." has none

  // It's matched just as it's spelled, and no part of it is a comment. Either it's in quotes, or
  // it's a spelling that was looked for among the real names.
  is_verbatim: Bool = false,
}

pub data Label {
  icon: Text = "",  // an emoji before the name, with the spaces after it
  name: Name,
  gap: Text,      // the spaces between the two, and any colon that's right after the name
  comment: Text,  // with its marker, or empty
}

// Chinese and Japanese are written with this colon, and with no space after it.
const wide_colon = "："

pub fn ends_with_colon(text: Str) -> Bool { text.ends_with(":") or text.ends_with(wide_colon) }

pub fn Label.has_colon(self) -> Bool { @gap.starts_with(":") or @gap.starts_with(wide_colon) }

pub fn Label.icon_and_name(self) -> Text { @icon + @name.written }

pub fn Label.before_comment(self) -> Text { @icon_and_name() + @gap }

// What a comment begins with, even on a line of its own.
const comment_markers: List<Text> = ["#", "//", "/* ", "<-", "<!--", "←", "-- ", "— "]

// These begin a comment only when they follow a name.
const side_markers: List<Text> = [
  "- ",
  ": ",
  "; ",
  "| ",
  "–",
  "—",
  "->",
  "=>",
  "→",
  "(",
  "..",
  wide_colon,
]

pub fn is_space(c: Char) -> Bool { c is ' ' | '\t' | '\u{a0}' | '\u{3000}' }

pub fn is_comment(text: Str) -> Bool {
  comment_markers.any(marker => text.starts_with(marker))
    and not is_emoji(unicode.first_graphemes(text, 1))
}

fn is_omission(written: Str) -> Bool {
  text = written.trim_suffix("/")
  if dots.fills(text.trim_chars(ascii_set("[]() "))) { return true }

  // This is a phrase, such as "... and more" or "etc...".
  if text.cut(' ') is (first_word, some(_)) and dots.is_ellipsis(first_word) { return true }
  not text.has('/') and dots.surely_mark(text)
}

fn encloses(text: Str, open: Ascii, close: Ascii) -> Bool {
  text.cut(open).1 is some(rest) and rest.has(close)
}

// Square brackets alone don't count, since names such as [id].tsx are common.
pub fn is_wildcard(segment: Str) -> Bool {
  segment.has('*')
    or segment.has('?')
    or dots.is_ellipsis(segment)
    or encloses(segment, '{', '}')
    or encloses(segment, '<', '>')
}

pub fn segments_of(path: Str) -> List<Text> {
  var segments = List<Text>()
  for part in path.split('/') {
    if part is not "" | "." { segments.push(part) }
  }

  segments
}

// A slash between braces, as in {src/a.py,b.py}, doesn't end a segment.
fn unquoted_segments(path: Str) -> List<Text> {
  if not (path.has(',') and encloses(path, '{', '}')) { return segments_of(path) }
  var segments = List<Text>()
  for part in segments_of(path) {
    if edit segments.last() is some(last) and last.count("\{") > last.count("}") {
      last.add("/{part}")
    } else {
      segments.push(part)
    }
  }

  segments
}

// Returns the size of the quoted name that `text` begins with, including a slash after it.
fn quoted_size(text: Str) -> Int? {
  if not text.starts_with("\"") { return none }
  var at = 1
  while try text.get(at) != '"' {
    at += if text[at] == '\\' { 2 } else { 1 }
  }

  if text.get(at + 1) == '/' { at + 2 } else { at + 1 }
}

fn unquoted(written: Str) -> Text? {
  if quoted_size(written) != written.size { return none }
  json.try_decode<Text>(written.trim_suffix("/"))
}

pub fn quoted(name: Str) -> Text { json.encode<Text>(name) }

fn may_be_listed(name: Str) -> Bool {
  not is_omission(name)
    and (encloses(name, '[', ']') or unquoted_segments(name).any(segment => is_wildcard(segment)))
}

// Returns the wildcards of a list such as "*.py, *.md", or else just `text`.
pub fn split_list(text: Str) -> List<Text> {
  if not text.contains(", ") { return [text] }
  var listed = List<Text>(), open_braces = 0
  for part in text.trim_suffix(",").split_text(", ") {
    if open_braces > 0 and edit listed.last() is some(last) {
      last.add(", {part}")
    } else {
      listed.push(part)
    }

    open_braces += part.count("\{") - part.count("}")
  }

  if listed.size > 1 and listed.all(name => may_be_listed(name)) { listed } else { [text] }
}

pub fn Name.read(written: Str) -> Name {
  if unquoted(written) is some(path) {
    return Name { written, kind: :literal, segments: segments_of(path), is_verbatim: true }
  }

  if is_omission(written) { return Name { written, kind: :omission, segments: [] } }

  // A list is one segment, as braces are. Its last slash stays in that, unless each has one.
  listed = split_list(written)
  if listed.size > 1 {
    are_folders = listed.all(name => name.ends_with("/"))
    segment = if are_folders { written.trim_suffix("/") } else { written }
    return Name { written, kind: :wildcard, segments: [segment] }
  }

  segments = unquoted_segments(written)
  kind: Kind = if segments.any(segment => is_wildcard(segment)) { :wildcard } else { :literal }
  Name { written, kind, segments }
}

// Returns the name without its first `count` segments, or with none if it has fewer.
pub fn Name.skipping(self, count: Size) -> Name {
  Name { ..self, segments: @segments[min(count, @segments.size)..] }
}

// Returns the one path that's spelled as this name is, in which a star is just a star.
pub fn Name.as_written(self) -> Name {
  claim result.kind is :literal

  Name { written: @written, kind: :literal, segments: segments_of(@written), is_verbatim: true }
}

pub fn Name.has_quotes(self) -> Bool { @is_verbatim and @written.starts_with("\"") }

// Returns the wildcard that this name is, unless it has several segments.
pub spec fn Name.lone_wildcard(self) -> Text? {
  if @kind is :wildcard and not @is_verbatim and @segments is [segment] and is_wildcard(segment) {
    segment
  } else {
    none
  }
}

// Returns the wildcards that this name lists, or else just itself.
pub fn Name.listed(self) -> List<Name> {
  if @kind is not :wildcard or @segments.size != 1 { return [self] }
  listed = split_list(@written)
  if listed.size > 1 { listed.map(written => Name.read(written)) } else { [self] }
}

pub fn Name.has_slash(self) -> Bool {
  @written.ends_with("/") and not (@segments is [list] and list.ends_with("/"))
}

pub fn has_extension(name: Str) -> Bool {
  extension = name.cut_last('.').1 else return false
  extension.bytes.any(byte => byte.is_letter())
    and extension.bytes.all(byte => byte.is_letter() or byte.is_digit())
}

// Says whether a name is plainly a file's or a folder's, and not just a word.
pub fn is_path_like(name: Str) -> Bool { name.ends_with("/") or has_extension(name) }

// Says whether a name that doesn't exist has too many spaces to be all name. Two words that end as
// a path does, such as "My Notes.txt", are taken to be one, unless the line `goes_on` with more.
pub fn Name.reads_as_words(self, goes_on: Bool = false) -> Bool {
  most_spaces = if is_path_like(@written) and not goes_on { 1 } else { 0 }
  not @is_verbatim and @written.count(" ") > most_spaces
}

fn has_marker(comment: Str) -> Bool {
  is_comment(comment) or side_markers.any(marker => comment.starts_with(marker))
}

// Says whether any comment follows a marker or a colon, and not just spaces.
pub fn Label.is_bare_or_marked(self) -> Bool {
  @comment.is_empty() or @has_colon() or has_marker(@comment)
}

fn begins_comment(before: Str, gap: Str, after: Str) -> Bool {
  if gap != " " { return true }

  // The dots in "*.md, .../*.py" are no marker.
  if before.ends_with(",") and after.starts_with(".../") and may_be_listed(before) { return false }
  is_path_like(before) or has_marker(after) or Range.read(before, after) is not none
}

// Splits `text` into the spaces that it begins with, and the rest.
pub fn split_spaces(text: Str) -> (Str, Str) { unicode.split_prefix_where(text, is_space) }

// The first and last code point of each range, in order.
const emoji_ranges: List<Int> = unicode.property_ranges("Emoji") else panic("it's a property")

// Digits, # and * have the Emoji property too, but only make one in a keycap.
fn is_emoji(grapheme: Str) -> Bool {
  first = Int(grapheme.chars.first() else return false)
  (first >= 0x80 or grapheme.ends_with("\u{20e3}"))
    and emoji_ranges.chunks(2).any(range => range[0] <= first <= range[1])
}

// Returns the size of the icon that `text` begins with, or 0. An emoji that has no name after it is
// a name itself.
fn icon_size(text: Str) -> Size {
  emoji = unicode.first_graphemes(text, 1)
  if not is_emoji(emoji) { return 0 }
  after = text[emoji.size..]
  rest = split_spaces(after).1
  is_name = rest.is_empty()
    or after.chars.first() is some(':' | '：' | '/')
    or (is_comment(rest) and rest.has(' '))
  if is_name { 0 } else { text.size - rest.size }
}

// Where a name lies in the text of its line.
pub data Span { start: Size, end: Size }

pub fn Label.span(self) -> Span {
  Span { start: @icon.size, end: @icon.size + @name.written.size }
}

pub fn Label.cut(text: Str, span: Span) -> Label {
  rest = text[span.end..]
  comment = split_spaces(rest.strip_prefix(":") else rest.trim_prefix(wide_colon)).1
  Label {
    icon: text[..span.start],
    name: Name.read(text[span.start..span.end]),
    gap: rest[..rest.size - comment.size],
    comment,
  }
}

fn word_end(text: Str, from: Size) -> Size {
  from + unicode.split_prefix_where(text[from..], c => not is_space(c)).0.size
}

// Returns where each colon that can begin a comment lies in the word from `start` to `end`. It has
// to be right after a name. At the end of a line that has no branch, a colon makes a caption.
fn colons_in(text: Str, start: Size, end: Size, has_branch: Bool) -> List<Size> {
  var colons = List<Size>(), at = start
  for c in text[start..end].chars {
    next = at + c.utf8_size()
    if (c == '：' or (c == ':' and next == end))
        and (next < text.size or has_branch)
        and text[..at].chars.last() is some(previous)
        and not is_space(previous) {
      colons.push(at)
    }

    at = next
  }

  colons
}

// Reads the text of a line, which has no spaces around it, as well as the text alone allows.
pub fn Label.read(text: Str, has_branch: Bool = false) -> Label {
  start = icon_size(text)
  var end = start + (quoted_size(text[start..]) else 0)
  loop {
    word_start = end
    end = word_end(text, end)
    if colons_in(text, word_start, end, has_branch).first() is some(colon) {
      return Label.cut(text, Span { start, end: colon })
    }

    (gap, after) = split_spaces(text[end..])
    written = text[start..end]
    if after.is_empty() or written.ends_with("\"") or begins_comment(written, gap, after) {
      return Label.cut(text, Span { start, end })
    }

    end += gap.size
  }
}

// A name may go on past colons and spaces, so only the real folder can tell what
// "Artist - Song.mp3" is.
fn spans_from(text: Str, start: Size, has_branch: Bool) -> List<Span> {
  var spans = List<Span>(), end = start
  loop {
    word_start = end
    end = word_end(text, end)
    for colon in colons_in(text, word_start, end, has_branch) {
      spans.push(Span { start, end: colon })
    }

    spans.push(Span { start, end })
    (gap, after) = split_spaces(text[end..])
    if after.is_empty() { return spans }
    end += gap.size
  }
}

// Returns each place where the name in `text` could lie, from the longest to the shortest. An icon
// could be part of it.
pub fn possible_spans(text: Str, has_branch: Bool) -> List<Span> {
  var spans = spans_from(text, 0, has_branch)
  start = icon_size(text)
  if start > 0 { spans.append(spans_from(text, start, has_branch)) }
  spans.sort_by(span => (-span.end, span.start))
  spans
}

// Returns the paths that `text` could name if none of them exists, from the shortest to the
// longest. None has an icon in it, or what's plainly a comment, as in "a.py  # writes debug.log".
pub fn unsettled_readings(text: Str, has_branch: Bool) -> List<Label> {
  claim every label in result { label.name.kind is :literal }

  var readings = List<Label>()
  for span in spans_from(text, icon_size(text), has_branch) {
    label = Label.cut(text, span)
    if label.name.kind is :literal { readings.push(label) }
    if label.gap != " " or is_path_like(label.name.written) or is_comment(label.comment) { break }
  }

  readings
}

// An omission mark such as "1.png ... 9.png" or "a.py, ...". It's first read as a name with a
// comment, since a real name may be longer or shorter.
pub data Range {
  first: Text,
  last: Text,  // or empty
  size: Size,  // of all of it
}

// Reads the range that's made of `name`, a space and the start of `rest`.
fn Range.read(name: Str, rest: Str) -> Range? {
  mark = try dots.leading(rest)
  first = name.trim_suffix(",")
  (stem, some(extension)) = first.cut_last('.') else return none
  is_just_hidden = stem.is_empty() or stem.ends_with("/")
  if is_just_hidden or not has_extension(first) or first.contains(", ") or is_omission(first) {
    return none
  }

  for span in spans_from(rest, 0, has_branch: true) {
    last = rest[mark.size..span.end].trim_prefix(",").trim_prefix(" ")

    // More words than that are a comment, as in "setup.py ... builds main.py".
    if last.count(" ") > first.count(" ") { break }
    tail = Label.cut(rest, span)
    if (last.is_empty() or last.ends_with(".{extension}")) and tail.is_bare_or_marked() {
      return Range { first, last, size: name.size + 1 + span.end }
    }
  }

  none
}

pub fn Label.range(self) -> Range? {
  if @gap == " " { Range.read(@name.written, @comment) } else { none }
}

// Returns what a line begins by naming, without any commas.
pub fn Label.names(self) -> List<Text> {
  if @range() is some(range) { [range.first] } else { @name.listed().map(name => name.written) }
}

// Reads `span` as an omission mark. One for another `folder` than the line's own means folder/*.
pub fn Label.mark(text: Str, span: Span, folder: [Text] = []) -> Label {
  label = Label.cut(text, span)
  written = label.name.written
  name = if folder.is_empty() {
    Name { written, kind: :omission, segments: [] }
  } else {
    Name { written, kind: :wildcard, segments: folder + ["*"] }
  }

  Label { ..label, name }
}
