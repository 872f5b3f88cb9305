// What a test command says about its run: a line `read PATH` for each file that it read, and
// `missing PATH` for each that it looked for without finding.
import io
import system

const max_tail_bytes = 4096

pub data Report {
  found: Set<Text> = Set(),
  missing: Set<Text> = Set(),
  // The first line that wasn't understood. The others are still used, since a command that's
  // killed may leave half a line.
  bad_line: Int? = none,
}

// If there's a NUL anywhere, it ends the lines, so that a path can have a newline in it.
fn line_end(contents: [u8]) -> u8 {
  if contents.has(0) { 0 } else { '\n' }
}

pub fn parse(contents: [u8]) -> Report {
  var report = Report {}, line_number = 0
  for line in contents.split(line_end(contents)) {
    line_number += 1
    if line.is_empty() { continue }
    if path_after("read ", line) is some(path) {
      report.found.add(path)
    } else if path_after("missing ", line) is some(path) {
      report.missing.add(path)
    } else if report.bad_line is none {
      report.bad_line = line_number
    }
  }

  report
}

fn path_after(prefix: Str, line: [u8]) -> Text? {
  path = try line.strip_prefix(prefix)
  if path.is_empty() { none } else { system.decode_file_name(path) }
}

// How far a report that's still being written has been read. An endless loop may write without end,
// so it can't be read whole each time.
pub type Bookmark {
  tail: List<u8> = [],  // the end of what has been read, to tell if the report was begun again
  tail_at: Size = 0,
}

pub fn Bookmark.new() -> Bookmark { Bookmark {} }

// Returns the paths of the whole `read` lines that have been added.
pub fn Bookmark.read_on(edit self, file: io.File) -> Set<Text> {
  var contents = List<u8>()
  file.read_with(at: @tail_at, f: chunk => contents.extend(chunk))
  separator = line_end(contents)
  if @tail.last() is some(last) and (last != separator or not contents.starts_with(@tail)) {
    self = Bookmark {}
    return @read_on(file)
  }

  end = 1 + (contents.find_last(separator) else return Set())
  added = parse(contents[@tail.size..end])
  @tail = copy contents[..end].last_items(max_tail_bytes)
  @tail_at += end - @tail.size
  added.found
}
