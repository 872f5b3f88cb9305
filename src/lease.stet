// The sole use of our own folder. Two watchers would overwrite each other's reports.
import io
import ./lookup

pub type Lease { folder: io.Folder, _lock: io.Lock }

pub type Taken {}

Taken is Shown {
  fn text(self) -> LogLine { "this folder is already being watched" }
}

pub fn Lease.acquire() -> Lease {
  folder = io.Folder.open_or_create(lookup.own_path)
  lock = folder.lock(0s) catch io.Error { reason: :busy, .. } { fail Taken {} }
  folder.save(".gitignore", "*\n", durable: false)
  Lease { folder, _lock: lock }
}

// The lock goes with the folder if that's removed, as by `git clean`, so this takes the new one.
pub fn Lease.renew(edit self) {
  {
    if not @is_current() { self = Lease.acquire() }
  } catch io.Error(_) {}  // The cleaning may not be over. The next call tries again.
}

fn Lease.is_current(self) -> Bool {
  io.stat(lookup.own_path) is some(found) and found.is_same_file(@folder.stat() else return false)
}
