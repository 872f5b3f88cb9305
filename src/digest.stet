// Sums up what a file's size and times can't tell: its bytes, mode, owner and extended attributes.
import file_details
import system
import unix
import xxh

const max_bytes = 16 << 20

// Returns none unless it's a regular file that's small enough, and can be read.
pub fn of(path: Path) -> u64? {
  read(path) catch _ { none }
}

fn read(path: Path) -> u64? {
  file = file_details.open_regular_file(path)
  details = file_details.metadata_of(file)
  if details.size > max_bytes { return none }

  var hash = xxh.Xxh64.new()
  hash.add("{details.mode} {details.user} {details.group}\n")
  names = file_details.attributes(file) catch _ { [] }  // Not every disk has them.
  for name in names.sorted() {
    hash.add(name)
    if FileInfo.get_attribute(file.handle, system.decode_file_name(name)) is :ok(value) {
      hash.add(concat([" {value.size}\n", value]))
    }
  }

  file.read_with(chunk => hash.add(chunk))
  hash.digest()
}
