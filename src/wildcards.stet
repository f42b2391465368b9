// Matches one segment of a drawn name against the names in a folder.
import glob
import system
import ./dots
import ./names

// Braces multiply, so a short line could otherwise use up the memory.
const max_alternatives = 1000

const options = glob.Options { max_pattern_bytes: system.no_limit }

pub data Unreadable { segment: Text }

pub type Wildcard { segment: Text, listed: List<Text>, alternatives: List<Text> }

// ** and dots stand for any number of folders, as in src/**/*.py and src/.../Main.java.
pub fn spans_folders(segment: Str) -> Bool { segment == "**" or dots.is_ellipsis(segment) }

// Turns each placeholder, such as <name>, {name} or {1..9}, into a star.
fn with_stars(segment: Str) -> Text {
  var pattern = "", rest = segment
  while rest.find_in(ascii_set("<\{")) is some(open) {
    after = rest[open + 1..]
    (inside, closed) = if rest[open] == '<' { after.cut('>') } else { after.cut('}') }
    if closed is some(tail) and not inside.has(',') {
      pattern.add("{rest[..open]}*")
      rest = if inside.starts_with("\{") { tail.trim_prefix("}") } else { tail }
    } else {
      pattern.add(rest[..open + 1])
      rest = after
    }
  }

  pattern + rest
}

pub fn Wildcard.read(segment: Str) -> Wildcard {
  listed = names.split_list(segment)
  var expanded = List<Text>()
  for written in listed {
    pattern = with_stars(written).replace(", ", ",")
    expanded.append(glob.expand_braces(pattern, max_alternatives) else fail Unreadable { segment })
  }

  // Square brackets may also be part of a name, as in [id].*.
  literal = expanded.filter(text => text.has('[')).map(text => text.replace("[", `\[`))
  Wildcard { segment, listed, alternatives: expanded + literal }
}

// Returns the alternatives that lead below their folder, as one of {src/a.py,b.py} does.
pub fn Wildcard.paths(self) -> List<Text> {
  @alternatives.filter(text => text.has('/')) + @listed.filter(text => spans_folders(text))
}

// Unlike a shell's, a star here also matches a hidden name.
pub fn Wildcard.matches(self, name: Str) -> Bool {
  if name == @segment or @listed.has(name) { return true }
  for pattern in @alternatives {
    is_match = glob.fnmatch(pattern, name, options) catch _ {
      fail Unreadable { segment: @segment }
    }

    if is_match { return true }
  }

  false
}

// Says whether the wildcard `segment` stands for `name`.
pub spec fn stands_for(segment: Str, name: Str) -> Bool {
  spans_folders(segment)
    or (Wildcard.read(segment) returns wildcard and wildcard.matches(name) returns true)
}
