// What a folder's times show about the while since we listed it. The kernel doesn't say who lists a
// folder, and it reports a new time just as it does a chmod. But both move the access time, and a
// name that comes or goes doesn't.
import file_details
import system { FileTime }
import ./lookup

pub data Times { accessed: FileTime, modified: FileTime, changed: FileTime }

pub fn at(path: Str) -> Times? {
  folder = try (file_details.metadata(lookup.on_disk(path), true) catch _ { none })
  Times { accessed: folder.accessed, modified: folder.modified, changed: folder.changed }
}

// Returns true if nobody has listed the folder since its names began to move. Most disks move the
// access time for the first listing after each change. One that doesn't gives itself away, since
// our own listing didn't move it either.
pub fn Times.rule_out_listing(self, now: Times) -> Bool {
  now.accessed == @accessed and @changed < @accessed < now.modified
}

// The folder's metadata was heard being set. Returns true unless its modification time is the same,
// or it looks like the work of names that `have_moved`, or that are moving just now.
pub fn Times.suggest_new_time(self, now: Times, have_moved: Bool) -> Bool {
  is_explained = now.accessed == @accessed
    and @modified < now.modified <= now.changed
    and (have_moved or now.modified == now.changed)
  now.modified != @modified and not is_explained
}
