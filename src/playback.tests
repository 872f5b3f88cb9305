// Plays calls to a trace, in a small project, and spells out the paths that it learns from them.
import file_details
import system { FakeDisk }
import tasks
import ./glance
import ./ignore { Patterns }
import ./lessons { Lessons }
import ./printed
import ./report { Report }
import ./trace { Trace }

pub fn project() -> FakeDisk {
  var disk = FakeDisk.new()
  for path in ["data", "pkg/data", "pkg/deep/x"] { disk.files[path] = [] }
  disk
}

pub fn link(target: Str, path: Path) { file_details.make_symlink(system.any_path(target), path) }

pub fn begin(patterns: List<Text> = [], earlier: Lessons = Lessons {}) -> Trace {
  _ = tasks.sleep(5s)
  Trace.new("/here", Patterns.new(Set.of(patterns), "/here"), earlier)
}

// A line is the first process's unless it begins with a pid, and a result may be just an error.
pub fn play(edit trace: Trace, lines: [Str]) {
  for line in lines {
    pid = if line[0].is_digit() { "" } else { "1 " }
    result = if line.contains(" = ") { "" } else { " = 0" }
    trace.add("{pid}{printed.in_hex(line.replace(" = E", " = -1 E"))}{result}\n")
  }
}

pub fn traced(lines: [Str], patterns: List<Text> = []) -> Trace {
  var trace = begin(patterns)
  play(edit trace, lines)
  play(edit trace, ["exit_group(0) = ?"])
  trace.close()
  trace
}

// A listing has a slash after it, and a missing path has a minus before it.
pub fn spell(paths: Report) -> Text {
  found =
    paths.found.map(path => if glance.is_one(path) { "{glance.bare(path)}" } else { "{path}/" })
  (found.sorted() + paths.missing.map(path => "-{glance.bare(path)}").sorted()).join(" ")
}

pub fn paths(lines: [Str], patterns: List<Text> = []) -> Text {
  trace = traced(lines, patterns)
  if trace.is_whole() { spell(trace.footprint.report()) } else { "not whole" }
}
