// Follows a path as the kernel does, a name at a time, and watches each name on the way. A path can
// come to mean something else through any of them: a folder is renamed, a link is repointed, or a
// missing name is created.
import file_details
import system { FileTime }
import unix
import ./digest { Names }
import ./folder_times { Times }
import ./glance
import ./ignore { Patterns }
import ./path_text { names_last_first }

// The folder that holds our own files, which change with every run.
pub const own_path: Path = ".rerun"

pub const max_links = 40  // Linux follows no more.

// The kernel takes a file's times from a clock that may only tick this often.
pub const longest_tick = 10ms

// So they may be too early by one tick. This allows for a second, in case that one came late.
pub const max_time_lag = longest_tick * 2

// What a path leads to. Any change to a file, or to the names in a folder, gives it a new stamp.
pub type Stamp =
  | absent
  | stored(Version)
  | special  // a device, a pipe or a socket, which has no contents to compare
  | unreachable
  | ignored
  | folder(Folder)  // all that counts about one at a glance

pub data Folder { device: Int, inode: Int, mode: Int, user: Int, group: Int }

pub data Version {
  device: Int,
  inode: Int,
  size: Int,
  modified: FileTime,
  changed: FileTime,
  digest: u64? = none,
  names: u64? = none,  // a digest of those in a listing
}

// The part of a stamp that counts. A change time also moves for a new link, or a chmod that changes
// nothing, so it only counts if there's no digest to go by.
pub fn Stamp.essence(self) -> Stamp {
  :stored(version) = self else return self
  if version.digest is none { return self }
  :stored(Version { ..version, changed: FileTime.from_seconds(0) })
}

pub fn Stamp.without_digest(self) -> Stamp {
  :stored(version) = self else return self
  :stored(Version { ..version, digest: none, names: none })
}

pub fn Stamp.without_names(self) -> Stamp {
  if self is :stored(version) { :stored(Version { ..version, names: none }) } else { self }
}

pub fn Stamp.with_names(self, names: Names) -> Stamp {
  :stored(version) = self else return self
  :stored(Version { ..version, names: digest.of_names(names) })
}

pub fn Stamp.changed_at(self, changed: FileTime) -> Stamp {
  if self is :stored(version) { :stored(Version { ..version, changed }) } else { self }
}

pub fn Stamp.has_names(self) -> Bool { self is :stored(version) and version.names is not none }

// Returns true if this is a listing, and nothing but its names can tell it from `later`.
pub fn Stamp.is_same_folder(self, later: Stamp) -> Bool {
  claim if self is :stored(was) and was.digest is not none and later is :stored(now) {
    result
      == (was.names is not none
        and (now.device, now.inode, now.digest) == (was.device, was.inode, was.digest)
        and (now.size, now.modified) == (was.size, was.modified))
  }

  @has_names() and @without_names().essence() == later.without_names().essence()
}

pub fn Stamp.has_digest(self) -> Bool { self is :stored(version) and version.digest is not none }

// A name in a watched folder. The empty name is the watched file or folder itself.
pub data Spot { watch: Int, name: Text }

pub data Lookup {
  stamp: Stamp = :absent,
  spots: List<Spot> = [],
  is_fully_watched: Bool = true,
  is_listing: Bool = false,
  modified: FileTime? = none,  // even if the stamp leaves it out
  // The latest that the file, or the way to it, can have changed, going by the disk's own times.
  last_change: Moment = Moment.epoch(),
}

// What a look has found in a listed folder. It's empty for any other path.
pub data Reading {
  names: Names? = none,  // if they were read
  // The folder's times just before that, and just after.
  times_before: Times? = none,
  times_after: Times? = none,
}

// Returns true if there would be an event even for a write through a brand new hard link.
pub fn Lookup.hears_every_write(self) -> Bool { @is_fully_watched and @has_own_watch() }

pub fn Lookup.has_own_watch(self) -> Bool { @spots.last()?.name == "" }

// Each watch is set before the look that it covers, so no change can fall between the two. A file
// isn't read if it still has the `known` stamp.
pub fn look_up(
  watcher: unix.Watcher,
  path: Str,
  known: Stamp = :absent,
  wants_file_watch: Bool = false,
  patterns: Patterns = Patterns.empty(),
  reads_names: Bool = true,
) -> (Lookup, Reading) {
  var lookup = Lookup {}, reading = Reading {}
  end = lookup.walk(watcher, path, wants_file_watch)
  lookup.stamp = if end.is_ignored() { :ignored } else { stamp_of(path) }
  lookup.is_listing = lookup.is_listing and lookup.stamp is :stored(_)
  if lookup.stamp is :folder(_) and metadata_at(path) is some(it) { lookup.note_time(it.changed) }
  :stored(version) = copy lookup.stamp else return (lookup, reading)
  lookup.note_time(version.changed)
  if lookup.is_listing { reading.times_before = folder_times.at(path) }
  lookup.modified = if lookup.is_listing {
    reading.times_before?.modified
  } else {
    version.modified
  }

  is_whole = if lookup.is_listing { known.has_names() } else { known.has_digest() }
  if is_whole and known.without_digest() == lookup.stamp {
    lookup.stamp = known
  } else {
    if lookup.is_listing {
      reading.names = lookup.read_listing(version, path, patterns, reads_names)
    } else {
      lookup.stamp = :stored(Version { ..version, digest: digest_of(path) })
    }

    // The digest may be of bytes that were written just now.
    if stamp_of(path) is :stored(later) { lookup.note_time(later.changed) }
  }

  if lookup.is_listing { reading.times_after = folder_times.at(path) }
  (lookup, reading)
}

// Returns the folder's names, if it `reads_names` and can.
fn Lookup.read_listing(
  edit self,
  version: Version,
  path: Str,
  patterns: Patterns,
  reads_names: Bool,
) -> Names? {
  names = if reads_names { some(try digest.names_in(path, patterns)) } else { none }
  sum = names.map(it => digest.of_names(it))
  @stamp = :stored(Version { ..version, digest: digest.of_folder(path), names: sum })
  names
}

// This has no digest.
pub fn stamp_of(path: Str) -> Stamp {
  found = file_details.metadata(on_disk(path), not glance.is_one(path)) catch _ {
    return :unreachable
  }

  some(file) = found else return :absent
  if file.kind is not :file | :folder | :link { return :special }
  if file.kind is :folder and glance.is_one(path) {
    unix.Metadata { device, inode, mode, user, group, .. } = file
    return :folder(Folder { device, inode, mode, user, group })
  }

  // A folder's size and time also move for a name that's ignored, or that's put back.
  is_loose = file.kind is :folder
  :stored(Version {
    device: file.device,
    inode: file.inode,
    size: if is_loose { 0 } else { file.size },
    modified: if is_loose { FileTime.from_seconds(0) } else { file.modified },
    changed: file.changed,
  })
}

pub fn digest_of(path: Str) -> u64? {
  if glance.is_one(path) and metadata_at(path)?.kind == :link {
    none
  } else {
    digest.of(on_disk(path))
  }
}

// A test may read any file on the machine.
pub fn on_disk(path: Str) -> Path { system.any_path(glance.bare(path)) }

// Returns the last position that the path uses as a folder. It stops at a failure, which `stamp_of`
// then meets too.
fn Lookup.walk(edit self, watcher: unix.Watcher, path: Str, wants_file_watch: Bool) -> Position {
  var position = Position { is_absolute: glance.bare(path).starts_with("/") }
  var ahead = names_last_first(glance.bare(path))
  var links = 0
  while ahead.pop() is some(name) {
    if name == ".." {
      position.go_up()
      continue
    }

    folder = position.text()
    is_folder_ignored = position.is_ignored()
    @watch(watcher, folder, name)
    position.names.push(name)
    entry = metadata_at(position.text()) else {
      // If something was removed from here, that touched the folder.
      if not is_folder_ignored and metadata_at(folder) is some(it) { @note_time(it.changed) }
      return position.last_folder(ahead)
    }

    if not is_folder_ignored { @note_time(latest_arrival(entry, folder)) }
    match entry.kind {
      :folder => {}
      :link => {
        if glance.is_one(path) and ahead.is_empty() { return position.last_folder(ahead) }
        links += 1
        if links > max_links { return position }
        stored = file_details.link_target(on_disk(position.text())) catch _ { return position }
        target = system.decode_file_name(stored)
        if target.starts_with("/") {
          position = Position { is_absolute: true }
        } else {
          position.go_up()
        }

        ahead.append(names_last_first(target))
      }
      else => {
        // A write through another hard link isn't reported to this folder's watch.
        if entry.kind is :file and entry.links > 1 {
          @watch(watcher, position.text(), "")
        } else if entry.kind is :file and wants_file_watch {
          _ = @try_watch(watcher, position.text(), "")
        }

        return position.last_folder(ahead)
      }
    }
  }

  // The path names a folder. For a glance, a watch on the folder above it hears all that counts.
  @is_listing = not glance.is_one(path)
  if @is_listing or @spots.is_empty() { @watch(watcher, position.text(), "") }
  position
}

// Putting something in a folder touches them both. Either may have been touched again since, as by
// a file that was saved there, so the earlier time is the closer bound.
fn latest_arrival(entry: unix.Metadata, folder: Str) -> FileTime {
  if entry.kind is :file | :link { return entry.changed }
  min(entry.changed, metadata_at(folder)?.changed else entry.changed)
}

pub fn metadata_at(path: Str) -> unix.Metadata? {
  file_details.metadata(on_disk(path), false) catch _ { none }
}

fn Lookup.watch(edit self, watcher: unix.Watcher, path: Str, name: Str) {
  if not @try_watch(watcher, path, name) { @is_fully_watched = false }
}

fn Lookup.try_watch(edit self, watcher: unix.Watcher, path: Str, name: Str) -> Bool {
  :ok(watch) = Watch.add(watcher, on_disk(path)) else return false
  @spots.push(Spot { watch, name })
  true
}

// Some disks round a file's times down by as much as two seconds.
fn Lookup.note_time(edit self, time: FileTime) {
  rounding = if time.subsecond_nanos == 0 { 2s } else { 0s }
  @last_change = max(@last_change, time.moment() + rounding + max_time_lag)
}

// How far a walk has got. There are no links before its last name, so `..` can be worked out from
// its text.
data Position { is_absolute: Bool, names: List<Text> = [] }

fn Position.text(self) -> Text { path_text.of_names(@names, @is_absolute) }

fn Position.go_up(edit self) {
  if @names.last() is some(name) and name != ".." {
    _ = @names.pop()
  } else if not @is_absolute {
    @names.push("..")
  }
}

// There's no folder at this position, but a path with more names ahead takes it for one.
fn Position.last_folder(take self, ahead: [Text]) -> Position {
  if ahead.is_empty() { @go_up() }
  self
}

// The kernel's own files differ for each process that looks, and their times mean nothing.
fn Position.is_ignored(self) -> Bool {
  @names.has(own_path.display()) or (@is_absolute and @names.first() is some("proc" | "sys"))
}
