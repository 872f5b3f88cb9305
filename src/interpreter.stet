// The kernel opens a program's interpreter itself, so no trace shows it.
import file_details
import io
import system
import ./lookup

// Linux reads no more of a script, and follows no longer a chain of them.
const header_bytes = 256
pub const max_depth = 6

const line_ends = ascii_set(" \t\n\0")
const interpreter_segment = 3  // PT_INTERP
const max_path_bytes = 4096

// Returns the path on a script's #! line, or a binary's dynamic loader.
pub fn of(program: Str) -> Text? {
  name = read(file_details.open_regular_file(lookup.on_disk(program))) catch _ { none }
  if name is some(bytes) and not bytes.is_empty() { system.decode_file_name(bytes) } else { none }
}

fn read(file: io.File) -> List<u8>? {
  var header = List.filled(header_bytes, u8(0))
  _ = file.read_at(0, edit header)
  if header.starts_with("\u{7f}ELF") { return read_loader(file, header) }
  line = try header.strip_prefix("#!")
  name = line[line.skip(0, ascii_set(" \t"))..]
  name[..name.find_in(line_ends) else name.size]
}

fn read_loader(file: io.File, header: [u8]) -> List<u8>? {
  word = if header[4] == 2 { 8 } else { 4 }
  is_big_endian = header[5] == 2
  table_at = try number(header[24 + word..][..word], is_big_endian)
  entry_size = try number(header[30 + 3 * word..][..2], is_big_endian)
  entries = try number(header[32 + 3 * word..][..2], is_big_endian)
  for index in 0..entries {
    entry = try file.read_exact(table_at + index * entry_size, 5 * word)
    if number(entry[..4], is_big_endian) != interpreter_segment { continue }
    at = try number(entry[word..][..word], is_big_endian)
    size = try number(entry[4 * word..], is_big_endian)
    name = try file.read_exact(at, min(size, max_path_bytes))
    return name.cut(0).0
  }

  none
}

// Returns none if it's too large to be a place in any program.
fn number(bytes: [u8], is_big_endian: Bool) -> Size? {
  var value = 0
  for byte in if is_big_endian { copy bytes } else { bytes.reversed() } {
    if value >= 1 << 32 { return none }
    value = value * 256 + byte
  }

  value
}
