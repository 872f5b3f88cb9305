// Sums up what a size and times can't tell: a file's bytes or a folder's names, and the mode, owner
// and extended attributes of either.
import file_details
import io
import system
import unix
import xxh
import ./ignore { Patterns }
import ./lookup

const max_bytes = 16 << 20

// Returns none unless it's a regular file that's small enough, and can be read.
pub fn of(path: Path) -> u64? {
  read(path) catch _ { none }
}

fn read(path: Path) -> u64? {
  file = file_details.open_regular_file(path)
  details = file_details.metadata_of(file)
  if details.size > max_bytes { return none }

  var hash = hash_metadata(file.handle, details)
  file.read_with(chunk => hash.add(chunk))
  hash.digest()
}

// This leaves out its names. It has when the folder was made, since a new one often gets the inode
// of the one that it replaces. Returns none unless it can be opened.
pub fn of_folder(path: Str) -> u64? {
  folder = io.Folder.open_to_read(lookup.on_disk(path)) catch _ { return none }
  details = file_details.metadata_of(folder) catch _ { return none }
  var hash = hash_metadata(folder.handle, details)
  if FileInfo.id_of(folder.handle) is :ok(identity) { hash.add("/{identity.created else 0}") }
  hash.digest()
}

pub type Kind = file | folder | link | other
pub type Names = Frozen<Map<Text, Kind>>

// Returns none unless the folder can be listed.
pub fn names_in(path: Str, patterns: Patterns) -> Names? {
  folder = io.Folder.open_to_read(lookup.on_disk(path)) catch _ { return none }
  :ok(entries) = FileInfo.read_folder(folder.handle) else return none
  var names = Map<Text, Kind>()
  for entry in entries {
    name = system.decode_file_name(entry.name)
    if patterns.hide_name(path, name) { continue }

    // Not every disk lists the kinds.
    kind = if entry.kind is :unknown {
      lookup.metadata_at("{path}/{name}")?.kind
    } else {
      entry.kind
    }

    names[name] = Kind.from_name((kind else :unknown).name) else :other
  }

  Frozen.of(names)
}

// Sums up a folder's names and their kinds.
pub fn of_names(names: Names) -> u64 {
  var entries = names.map((name, kind) => (system.raw_name_bytes(name), "/{name}/{kind.name}"))
  entries.sort_by(entry => entry.0[..])
  var hash = xxh.Xxh64.new()
  for (_, entry) in entries { hash.add(entry) }
  hash.digest()
}

fn hash_metadata(file: system.OpenFile, details: unix.Metadata) -> xxh.Xxh64 {
  var hash = xxh.Xxh64.new()
  hash.add("{details.mode} {details.user} {details.group}\n")
  names = file_details.attributes(file) catch _ { [] }  // Not every disk has them.
  for name in names.sorted() {
    hash.add(name)
    if FileInfo.get_attribute(file, system.decode_file_name(name)) is :ok(value) {
      hash.add(concat([" {value.size}\n", value]))
    }
  }

  hash
}
