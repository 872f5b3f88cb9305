// The patterns of --ignore, and the paths and names that they hide.
import io
import system
import ./lookup

pub type Pattern = Text
  where not it.is_empty() and not it.has('/'), "has to be one name, with no slash"

pub type Patterns {
  all: Set<Text> = Set(),
  exempt: List<system.Stat> = [],  // the project's folder, and those above it
}

pub fn Patterns.empty() -> Patterns { Patterns {} }

// `project` is the real path of the project's folder.
pub fn Patterns.new(take all: Set<Text>, project: Str) -> Patterns {
  names = project.split('/').list()
  exempt =
    List.filled_by(names.size, at => stat("{names[..at + 1].join("/")}/")).filter_map(it => it)
  Patterns { all, exempt }
}

pub fn Patterns.is_empty(self) -> Bool { @all.is_empty() }

fn Patterns.match_name(self, name: Str) -> Bool {
  name is not "" | "." | ".." and @all.any(pattern => matches(pattern, name))
}

pub fn Patterns.hide(self, path: Str) -> Bool {
  if @is_empty() { return false }
  names = path.split('/').list()
  at = @last_match(names) else return false
  for end in at + 1..=names.size {
    if @is_exempt(names[..end].join("/")) { return false }
  }

  true
}

// Returns true if the name is no part of the folder's listing.
pub fn Patterns.hide_name(self, folder: Str, name: Str) -> Bool {
  @match_name(name) and not @is_exempt("{folder}/{name}")
}

// A name doesn't count if `..` leaves it again, as in build/../src/a.h.
fn Patterns.last_match(self, names: [Str]) -> Size? {
  var ups = 0
  for at, name in reverse names {
    if name is "" | "." { continue }
    if name == ".." {
      ups += 1
    } else if ups > 0 {
      ups -= 1
    } else if @match_name(name) {
      return at
    }
  }

  none
}

// This asks the disk, since the project's folder may be reached through a link, or by `..`.
fn Patterns.is_exempt(self, path: Str) -> Bool {
  stat(path) is some(found) and @exempt.any(folder => folder.is_same_file(found))
}

fn stat(path: Str) -> system.Stat? {
  io.stat(lookup.on_disk(path)) catch _ { none }
}

fn matches(pattern: Str, name: Str) -> Bool {
  (start, some(others)) = pattern.cut('*') else return name == pattern
  var parts = others.split('*').list()
  end = parts.pop() else panic("a split has a part")
  var rest = name.strip_prefix(start)?.strip_suffix(end) else return false
  for part in parts {
    if not part.is_empty() { rest = rest.cut_text(part).1 else return false }
  }

  true
}
