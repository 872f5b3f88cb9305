// What a test command says about its run: a line `read PATH` for each file that it read, and
// `missing PATH` for each that it looked for without finding.
import system

pub data Report {
  found: Set<Text> = Set(),
  missing: Set<Text> = Set(),
  // The first line that wasn't understood. The others are still used, since a command that's
  // killed may leave half a line.
  bad_line: Int? = none,
}

// If there's a NUL anywhere, it ends the lines, so that a path can have a newline in it.
pub fn parse(contents: [u8]) -> Report {
  line_end: u8 = if contents.has(0) { 0 } else { '\n' }
  var report = Report {}, line_number = 0
  for line in contents.split(line_end) {
    line_number += 1
    if line.is_empty() { continue }
    if path_after("read ", line) is some(path) {
      report.found.add(path)
    } else if path_after("missing ", line) is some(path) {
      report.missing.add(path)
    } else if report.bad_line is none {
      report.bad_line = line_number
    }
  }

  report
}

fn path_after(prefix: Str, line: [u8]) -> Text? {
  path = try line.strip_prefix(prefix)
  if path.is_empty() { none } else { system.decode_file_name(path) }
}
