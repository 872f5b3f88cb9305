// Sums up what a size and times can't tell: a file's bytes or a folder's names, and its mode, owner
// and extended attributes.
import file_details
import io
import system
import unix
import xxh
import ./ignore { Patterns }
import ./lookup

const max_bytes = 16 << 20

// Returns none unless it's a regular file that's small enough, and can be read.
pub fn of(path: Path) -> u64? {
  read(path) catch _ { none }
}

fn read(path: Path) -> u64? {
  file = file_details.open_regular_file(path)
  details = file_details.metadata_of(file)
  if details.size > max_bytes { return none }

  var hash = hash_metadata(file.handle, details)
  file.read_with(chunk => hash.add(chunk))
  hash.digest()
}

// Returns none unless it's a folder that can be listed.
pub fn of_folder(path: Str, patterns: Patterns) -> u64? {
  list(path, patterns) catch _ { none }
}

fn list(path: Str, patterns: Patterns) -> u64? {
  folder = io.Folder.open_to_read(lookup.on_disk(path))
  var hash = hash_metadata(folder.handle, file_details.metadata_of(folder))
  for name in folder.list_names() {
    if patterns.hide_name(path, name) { continue }
    hash.add("/{name}")

    // With patterns the folder's time doesn't count, so it can't show that a name was replaced.
    if not patterns.is_empty() and lookup.metadata_at("{path}/{name}") is some(entry) {
      hash.add("/{entry.kind} {entry.inode}")
    }
  }

  hash.digest()
}

fn hash_metadata(file: system.OpenFile, details: unix.Metadata) -> xxh.Xxh64 {
  var hash = xxh.Xxh64.new()
  hash.add("{details.mode} {details.user} {details.group}\n")
  names = file_details.attributes(file) catch _ { [] }  // Not every disk has them.
  for name in names.sorted() {
    hash.add(name)
    if FileInfo.get_attribute(file, system.decode_file_name(name)) is :ok(value) {
      hash.add(concat([" {value.size}\n", value]))
    }
  }

  hash
}
