// Work on the text of a path, which asks the disk nothing.
import ./glance

// Leaves out empty names and `.`, which lead nowhere.
fn names_in(path: Str) -> List<Text> {
  path.split('/').filter(name => name != "" and name != ".").map(name => copy name)
}

// This is the order in which a walk pops them.
pub fn names_last_first(path: Str) -> List<Text> { names_in(path).reversed() }

pub fn of_names(names: [Text], is_absolute: Bool) -> Text {
  if is_absolute { return "/{names.join("/")}" }
  if names.is_empty() { "." } else { names.join("/") }
}

// Returns the path as far as that many names, or none if it has fewer.
pub fn first_names(path: Str, count: Size) -> Text? {
  names = names_in(path)
  if names.size < count { none } else { of_names(names[..count], path.starts_with("/")) }
}

pub fn base_name(path: Str) -> Str { path.cut_last('/').1 else path }

// Going up again and again ends at `/` or `.`, each of which is its own parent.
pub fn parent(path: Str) -> Str {
  (folder, some(_)) = path.cut_last('/') else return "."
  if folder.is_empty() { "/" } else { folder }
}

pub fn join(folder: Str, name: Str) -> Text { "{folder.trim_suffix("/")}/{name}" }

// Returns the rest of a path that's in this folder, from its slash on, or "" for the folder itself.
pub fn below(path: Str, folder: Str) -> Str? {
  rest = try path.strip_prefix(folder)
  if rest.is_empty() or rest.starts_with("/") { rest } else { none }
}

// Returns true if an absolute path is one of these, or is anywhere below one.
pub fn is_within(path: Str, tops: Set<Text>) -> Bool {
  var above = path
  while above != "/" {
    if tops.has(above) { return true }
    above = parent(above)
  }

  false
}

// Returns the absolute path that one of a test's inputs names, whether or not that's a glance.
pub fn long_form(input: Str, project: Str) -> Text {
  path = glance.bare(input)
  var long: Text = if path.starts_with("/") { "/" } else { project }
  for name in path.split('/') {
    if name is not "" | "." { long = join(long, name) }
  }

  long
}

// Makes an absolute path relative, if it's in the project.
pub fn short_form(path: Str, project: Str) -> Text {
  rest = below(path, project) else return path
  if rest.is_empty() { "." } else { rest.trim_prefix("/") }
}
