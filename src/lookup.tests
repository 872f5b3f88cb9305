import io
import system { Disks, FakeDisk }
import tasks
import unix { FakeWatch }

with Fs, Disk, Disks, FileInfo, FileControl = FakeDisk.new(), Watch = FakeWatch.new()

fn look(path: Str) -> Lookup {
  :ok(watcher) = Watch.open() else panic("the fake has a watcher")
  look_up(watcher, path).0
}

fn watched(path: Str) -> List<Text> { look(path).spots.map(spot => spot.name) }

test "every name on the way is watched, as far as the first that's missing" {
  Fs.files["a/b/c"] = []
  expect watched("./a//b/../b/c") == ["a", "b", "b", "c"] and look("a/b/c").stamp is :stored(_)
  expect watched("../here/a/b/c") == ["here", "a", "b", "c"]
  expect watched("/here/a/x/y") == ["here", "a", "x"] and look("/here/a/x/y").stamp == :absent
  expect watched("a/b/c/d") == ["a", "b", "c"] and look("a/b/c/d").stamp == :absent
}

test "a link is watched along with its target, and .. goes up from the target" {
  Fs.files["a/b/c"] = []
  file_details.make_symlink(each("a/b", "/here/a/b"), "link")
  expect watched("link/../x").first() == "link"
  expect watched("link/../x").last_items(3) == ["a", "b", "x"]
  :ok(watcher) = Watch.open() else panic("the fake has a watcher")
  expect look_up(watcher, "link/../x").0.spots.last() == look_up(watcher, "a/x").0.spots.last()
}

test "a loop of links ends" {
  file_details.make_symlink("loop", "loop")
  expect look("loop").stamp == :unreachable
}

test "a folder, or a file with two names, is itself watched" {
  Fs.files["a/b"] = []
  expect watched("a") == ["a", ""] and watched("a/b") == ["a", "b"]
  file_details.make_hard_link("a/b", "c")
  expect watched("a/b") == ["a", "b", ""]
}

test "the kernel's files and our own are ignored, by where they really are" {
  for path in [".rerun/a.log", "/proc/mounts", "proc/a"] { Fs.files[path] = [] }
  file_details.make_symlink("/proc/mounts", "mtab")
  for path in [".rerun/a.log", "/proc/mounts", "mtab"] { expect look(path).stamp == :ignored }
  for path in ["proc/a", ".rerun/../proc/a"] { expect look(path).stamp is :stored(_) }
  expect look("/dev/null").stamp == :special
}

test "a folder that's moved into place is a change, and a save beside the file isn't" {
  for path in ["top/new/a", "top/src/b"] { Fs.files[path] = [] }
  before = look("top/src/b").last_change
  Fs.time += 60_000_000_000
  io.save("top/src/c", "")
  expect look("top/src/b").last_change < before + 30s
  io.rename("top/new", "top/moved")
  expect look("top/moved/a").last_change > before + 30s
}

test "running out of watches is noted" {
  Fs.files["a/b"] = []
  Fs.max_watches = 1
  lookup = look("a/b")
  expect lookup.stamp is :stored(_) and not lookup.is_fully_watched
}

test "a link that's repointed is a change, though both of its targets are old" {
  (path, first, second) = each(("link", "v1/a", "v2/a"), ("link/a", "v1", "v2"))
  for old_file in ["v1/a", "v2/a"] { Fs.files[old_file] = [] }
  file_details.make_symlink(system.any_path(first), "link")
  _ = tasks.sleep(1m)
  began = Clock.now()
  expect look(path).last_change < began
  file_details.make_symlink(system.any_path(second), "next")
  io.rename("next", "link")
  expect look(path).last_change >= began
}

// How finely a disk keeps times. The finest still takes them from the kernel's clock, which can be
// a tick of 10 ms behind.
table Precision | step_ms: Int {
  ext4          | 1
  exfat         | 10
  ext3          | 1000
  fat           | 2000
}

test "a change is never dated before it happened, however the disk rounds its time" {
  step_ms = each(Precision.all).step_ms
  for real_ms in 10_000..14_000 {
    kept_ms = (real_ms - 10) / step_ms * step_ms
    var lookup = Lookup {}
    lookup.note_time(FileTime {
      seconds: kept_ms / 1000,
      subsecond_nanos: kept_ms % 1000 * 1_000_000,
    })

    expect lookup.last_change >= Moment.from_ms(real_ms)

    // Nor is it dated much later, which would cost a run for a save from before the run.
    expect lookup.last_change
      <= Moment.from_ms(real_ms + if kept_ms % 1000 == 0 { 2020 } else { 20 })
  }
}
