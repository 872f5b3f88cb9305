// What a folder's times show about the while since we listed it. The kernel doesn't say who lists a
// folder, and it reports a new time just as it does a chmod. But both move the access time, and a
// name that comes or goes doesn't.
import file_details
import system { FileTime }
import ./lookup

pub data Times { accessed: FileTime, modified: FileTime, changed: FileTime }

pub fn at(path: Str) -> Times? {
  folder = try (file_details.metadata(lookup.on_disk(path), true) catch _ { none })
  Times { accessed: folder.accessed, modified: folder.modified, changed: folder.changed }
}

// Most disks only move the access time for the first listing after each change. Returns true if
// ours was that one, so that no other will move it until the names move again. A disk that keeps no
// access times gives itself away here, since our own listing didn't move it either.
pub fn Times.is_armed(self) -> Bool { @changed < @accessed }

// Returns true if nobody has listed the folder since its names began to move, or they haven't yet.
pub fn Times.rule_out_listing(self, now: Times) -> Bool {
  @is_armed()
    and (now.changed == @changed or (now.accessed == @accessed and @accessed < now.modified))
}

// The folder's metadata was heard being set. Returns true unless its modification time is the same,
// or it looks like the work of names that `have_moved`, or that are moving just now.
pub fn Times.suggest_new_time(self, now: Times, have_moved: Bool) -> Bool {
  is_explained = now.accessed == @accessed
    and @modified < now.modified <= now.changed
    and (have_moved or now.modified == now.changed)
  now.modified != @modified and not is_explained
}
