// The tests of listed folders and of loans are beside those parts, and use the helpers here.
import file_details
import io
import sim
import system { Disks, FakeDisk }
import tasks
import unix { FakeWatch }
import ./glance

fn project() -> FakeDisk {
  var disk = FakeDisk.new()
  for path in ["src/a", "src/b", "other/a"] { disk.files[path] = [] }
  disk
}

with Fs, Disk, Disks, FileInfo, FileControl = project(), Watch = FakeWatch.new()

// It's tried both as in a large project, and as in a small one, whose files are watched themselves.
fn tracking(paths: [Str], patterns: [Text] = []) -> Tracker {
  var tracker = Tracker.open(Patterns.new(Set.of(patterns), "/here"))
  if each(true, false) { tracker.spare_watches = 0 }
  for path in paths { expect not tracker.check(path) }
  tracker
}

type Finder = events | sweep | lost_events

fn Tracker.found_by(edit self, finder: Finder) -> List<Text> {
  events = @catch_up()
  changed = match finder {
    :events => @apply(events)
    :sweep => @sweep(@entries.size)
    :lost_events => @apply([events_lost()])
  }

  changed.union(@judge_all()).keys().sorted()
}

fn Tracker.judge_all(edit self) -> Set<Text> {
  var changed = @list(@listings.stirred.keys())
  for path in @listings.stirred.keys() {
    changed.add_all(@judge(path, lasting: @stir_of(path)?.odd else Set()))
  }

  changed
}

// Returns what has changed once the burst is over.
fn Tracker.changes(edit self) -> List<Text> { @found_by(:events) }

fn pause() { _ = tasks.sleep(1m) }

test "a save changes its own path, a new name changes a listing, and nothing else changes" {
  var tracker = tracking(["src/a", "src/b", "src", "other/a"])
  io.save("src/a", "new")
  expect tracker.changes() == ["src/a"]
  io.save("src/c", "new")
  expect tracker.changes() == ["src"]
  io.open_to_write("src/b").add("more")
  expect tracker.changes() == ["src/b"]
  _ = io.open_to_write("src/b")
  expect tracker.changes().is_empty()
}

test "a change counts even within one tick of the disk's clock, when the stamp stays the same" {
  sim.set_max_delay(0ms)
  io.save("src/a", "old")
  for path in ["src/a", "src"] { file_details.chmod(system.any_path(path), 0o750) }
  var tracker = tracking(["src/a", "src/b", "src"])
  stamps = ["src/a", "src"].map(path => tracker.stamp(path).without_digest())
  io.open_to_write("src/a").write_at(0, "new")
  expect tracker.changes() == ["src/a"]
  file_details.chmod("src/a", 0o755)
  expect tracker.changes() == ["src/a"]
  file_details.chmod("src", 0o700)
  expect tracker.changes() == ["src"]
  expect ["src/a", "src"].map(path => tracker.stamp(path).without_digest()) == stamps
}

test "a missing path changes when it's created, and not when its folders are" {
  var tracker = tracking(["x/y/z"])
  io.make_folders("x/y")
  expect tracker.changes().is_empty()
  io.save("x/y/z", "")
  if each(false, true) { io.remove("x/y/z") }
  expect tracker.changes() == ["x/y/z"]
}

test "a folder that's swapped is followed, and one that's put back still counts" {
  var tracker = tracking(["src/a"])
  io.rename("src", "old")
  io.rename("old", "src")
  expect tracker.changes() == ["src/a"]
  io.rename("src", "old")
  io.rename("other", "src")
  expect tracker.changes() == ["src/a"]
  io.save("old/a", "new")
  expect tracker.changes().is_empty()
  io.save("src/a", "new")
  expect tracker.changes() == ["src/a"]
}

test "a link changes with its target, and when it's repointed" {
  file_details.make_symlink("src/a", "link")
  var tracker = tracking(["link"])
  io.save("src/a", "new")
  expect tracker.changes() == ["link"]
  io.remove("link")
  file_details.make_symlink("other/a", "link")
  expect tracker.changes() == ["link"]
  io.save("src/a", "newer")
  expect tracker.changes().is_empty()
}

test "after events are lost, only what really changed is reported" {
  var tracker = tracking(["src/a", "src/b"])
  io.save("src/a", "new")
  expect tracker.apply([events_lost()]) == Set.of(["src/a"])
}

test "the sweep gets to every path, with no watches at all" {
  Fs.max_watches = 0
  var tracker = tracking(["src/a", "src/b", "src/c"])
  for path in ["src/a", "src/c"] { io.save(system.any_path(path), "new") }
  expect tracker.unwatched.size == 3
  expect tracker.sweep(2).union(tracker.sweep(2)) == Set.of(["src/a", "src/c"])
}

test "a forgotten path gives back the watches that only it needed" {
  var tracker = tracking(["src/../src/a", "other/a"])
  tracker.forget("src/../src/a")
  per_file = min(tracker.spare_watches, 1)
  expect tracker.paths_by_spot.size == 2 + per_file and Watch.remove.calls.size == 1 + per_file
  io.save("other/a", "new")
  expect tracker.changes() == ["other/a"]
}

test "a path that wasn't tracked when the run began is judged by its times" {
  pause()
  start = Start.now()
  io.save("src/a", "new")
  io.remove("src/b")
  pause()
  tracker = tracking(["src/a", "src/b", "other/a"])
  expect tracker.may_have_missed("src/a", start, was_found: true)
  expect tracker.may_have_missed("src/b", start, was_found: true)
  expect tracker.may_have_missed("other/a", start, was_found: false)
  expect not tracker.may_have_missed("other/a", start, was_found: true)
  expect not tracker.may_have_missed("src/b", start, was_found: false)
}

test "a folder that was swapped and put back while events were lost is judged by its times" {
  var tracker = tracking(["src/a"])
  pause()
  start = Start.now()
  io.rename("src", "old")
  io.rename("other", "src")
  io.rename("src", "other")  // By now the run may have read the other folder's file.
  io.rename("old", "src")
  _ = tracker.catch_up()
  expect tracker.apply([events_lost()]).is_empty()
  expect tracker.may_have_missed("src/a", start, was_found: true)
  pause()
  expect not tracker.may_have_missed("src/a", Start.now(), was_found: true)
}

test "a file that came and went with its folder may have been read" {
  var tracker = tracking(["new/a"])
  pause()
  start = Start.now()
  io.rename("other", "new")
  io.rename("new", "other")
  expect tracker.changes().is_empty()
  expect tracker.may_have_missed("new/a", start, was_found: true)
}

test "a save counts even if the clock was set back after the run began" {
  pause()
  start = Start { wall: Clock.now() + 1h, monotonic: Clock.monotonic() }
  io.save("src/a", "new")
  pause()
  tracker = tracking(["src/a", "other/a"])
  expect tracker.may_have_missed("src/a", start, was_found: true)
  expect not tracker.may_have_missed("other/a", start, was_found: true)
}

test "a file that's dated in the future is trusted once it's tracked" {
  Fs.time += 24h.micros() * 1000
  io.save("src/a", "new")
  first = Start.now()
  tracker = tracking(["src/a"])
  expect tracker.may_have_missed("src/a", first, was_found: true)
  pause()
  expect not tracker.may_have_missed("src/a", Start.now(), was_found: true)
}

test "catching up still works after our own folder has been removed" {
  var tracker = tracking(["src/a"])
  io.remove_tree(".rerun")
  io.save("src/a", "new")
  expect tracker.catch_up().all(event => event.kind is not :events_lost)
}

// Plays another program, which renames something just before one of the watches is set.
type Rival { from: Text, to: Text, watches_to_let_by: Int }

Rival is Watch {
  forward open, add_tree, remove, read, close

  fn add(edit self, watcher: unix.Watcher, path: Path) -> Watch.add {
    if @watches_to_let_by == 0 {
      _ = Fs.rename(:path(system.any_path(@from)), :path(system.any_path(@to)))
    }

    @watches_to_let_by -= 1
    Watch.add(watcher, path)
  }
}

test "an edit that races with a lookup is never lost, and leaves the right names watched" {
  (path, from, to, watches_to_let_by) = each(
    ("src/a", "other/a", "src/a", 0),
    ("src/a", "other/a", "src/a", 1),
    ("src/c", "other/a", "src/c", 1),
    ("new/a", "other", "new", 0),
  )
  var tracker = Tracker.open()
  with Watch = Rival { from, to, watches_to_let_by } { _ = tracker.check(path) }
  _ = tracker.changes()
  expect tracker.stamp(path).without_digest() == lookup.stamp_of(path)
    and not io.exists(system.any_path(from))
  io.open_to_write(system.any_path(path)).add("more")
  expect tracker.changes() == [copy path]
}

type Mishap = read_fails | read_stalls | mark_is_refused | others_come_first

test "catching up finds a save, whatever goes wrong on the way" {
  var tracker = tracking(["src/a", "src/b"])
  io.open_to_write("src/a").add("more")
  match each(Mishap.all) {
    :read_fails => {
      Watch.read.answer_next(:failed(:busy))
      expect tracker.apply(tracker.wait()) == Set.of(["src/a"])
      return
    }
    :read_stalls => Watch.read.answer_next(:timed_out)
    :mark_is_refused => Watch.add.answer_next(:failed(:full))
    :others_come_first => Watch.read.answer_next(:ok([unix.Change { id: 999, kind: :written }]))
  }

  expect tracker.changes() == ["src/a"]
}

test "when a folder's watch ends, as at an unmount, its paths are looked at again" {
  var tracker = tracking(["src/a", "src/b"])
  Fs.files["src/a"] = ['x']  // This sends no event.
  watch = tracker.entry("src/a").lookup.spots[1].watch
  expect tracker.apply([unix.Change { id: watch, kind: :watch_ended }]) == Set.of(["src/a"])
}

test "the sweep sees a file grow within one tick of the disk's clock" {
  sim.set_max_delay(0ms)
  io.open_to_write("src/a").add("one")
  var tracker = tracking(["src/a"])
  io.open_to_write("src/a").add("two")
  expect tracker.sweep(1) == Set.of(["src/a"])
}

test "a device or a pipe that was missing has been created" {
  pause()
  start = Start.now()
  tracker = tracking(["/dev/null"])
  expect tracker.may_have_missed("/dev/null", start, was_found: false)
  expect not tracker.may_have_missed("/dev/null", start, was_found: true)
}

test "saves nearby leave no doubt about a path that's being watched" {
  var tracker = tracking(["src/a"])
  pause()
  start = Start.now()
  for path in ["top", "src/b"] { io.save(system.any_path(path), "new") }
  file_details.chmod("src", 0o750)
  expect tracker.changes().is_empty()
    and not tracker.may_have_missed("src/a", start, was_found: true)
}

// Only the time limit can fail this. Going through each path for each event is 200 million steps.
test "a flood of events doesn't multiply the work for the paths that go through one name" {
  kind = each(unix.ChangeKind.all)
  name = each("src", "missing")
  var tracker = Tracker.open()
  for number in 0..1000 { _ = tracker.check("{name}/file{number}") }
  id = tracker.entry("{name}/file0").lookup.spots[0].watch
  events = List.filled_by(200_000, move_id => {
    unix.Change { id, kind, is_folder: true, move_id, name: copy name.bytes }
  })

  expect tracker.apply(events).is_empty()
}

test "a folder's mode changes the paths that it bars, and they're watched again once it's open" {
  Fs.files["src/deep/c"] = []
  var tracker = tracking(["src/deep/c", "src/deep/missing"])
  for mode in [0, 0o755] {
    file_details.chmod("src", mode)
    expect tracker.changes() == ["src/deep/c", "src/deep/missing"]
  }

  io.save("src/deep/c", "new")
  expect tracker.changes() == ["src/deep/c"]
}

test "a file that's masked by a link to /dev/null during its first run has changed" {
  pause()
  start = Start.now()
  io.remove("src/a")
  file_details.make_symlink("/dev/null", "src/a")
  expect tracking(["src/a"]).may_have_missed("src/a", start, was_found: true)
}

type Thing = file | folder | pipe | device_link | proc_link | own_link

fn make(thing: Thing, path: Path) {
  match thing {
    :file => io.save(path, "new")
    :folder => io.make_folders(path)
    :pipe => file_details.make_pipe(path, 0o600)
    :device_link => file_details.make_symlink("/dev/null", path)
    :proc_link => file_details.make_symlink("/proc/self/status", path)
    :own_link => file_details.make_symlink("../.rerun/a.log", path)
  }
}

test "whatever a run read, it's out of date exactly if that was removed or replaced" {
  path = "src/c"
  make(each(Thing.all), system.any_path(path))
  io.make_folders("/proc")
  var tracker = tracking([])
  pause()
  start = Start.now()

  // These change all the time, and aren't to count.
  file_details.make_symlink("1", "/proc/self")
  io.save(".rerun/a.log", "")

  is_removed = each(false, true)
  if is_removed {
    io.remove(system.any_path(path))
    if each(false, true) { make(each(Thing.all), system.any_path(path)) }
  }

  _ = tracker.check(path)
  expect tracker.may_have_missed(path, start, was_found: true) == is_removed
}

test "a file that's called .rerun isn't taken for our own folder" {
  Fs.files["src/.rerun"] = []
  var tracker = tracking(["src/.rerun"])
  io.save("src/.rerun", "new")
  expect tracker.changes() == ["src/.rerun"]
}

test "a file is followed from its creation to its removal, however like an ignored path it looks" {
  folder = each(".", "proc", "src/sys", ".rerun2")
  path = "{folder}/{each("proc", "sys", "a.rerun", ".rerun")}"
  if path == "./.rerun" { return }  // That one is ours.
  io.make_folders(system.any_path(folder))
  var tracker = tracking([path])
  has_events = each(true, false)
  for contents in [some("one"), "three", none] {
    file = system.any_path(path)
    if contents is some(text) { io.save(file, text) } else { io.remove(file) }
    changed = if has_events { tracker.changes() } else { tracker.sweep(1).keys() }
    expect changed == [copy path]
  }
}

type Touch =
  | chmod(Bool)
  | chown(Bool)
  | chgrp(Bool)
  | set_time(Bool)
  | set_attribute(Bool)
  | backdated_write(Bool)  // through a link that's only there for the write
  | write_same_bytes
  | link
  | unlink
  | open_to_write

// All that counts about the file src/a. Each part has two values, so that it's often set to its
// own.
data Model {
  mode: Bool = false,
  user: Bool = false,
  group: Bool = false,
  attribute: Bool? = none,
  contents: Bool = false,
  modified: system.FileTime = system.FileTime.from_seconds(0),
}

fn bit(is_set: Bool) -> u8 {
  if is_set { 1 } else { 0 }
}

fn Model.touch(edit self, touch: Touch) {
  match touch {
    :chmod(value) => {
      file_details.chmod("src/a", 0o644 + Int(bit(value)))
      @mode = value
    }
    :chown(value) => {
      file_details.chown("src/a", Int(bit(value)), none)
      @user = value
    }
    :chgrp(value) => {
      file_details.chown("src/a", none, Int(bit(value)))
      @group = value
    }
    :set_time(value) => {
      @modified = system.FileTime.from_seconds(bit(value))
      file_details.set_times("src/a", @modified, @modified)
    }
    :set_attribute(value) => {
      expect FileControl.set_attribute(io.open_to_write("src/a").handle, "user.a", [bit(value)])
        is :done
      @attribute = value
    }
    :backdated_write(value) => {
      file_details.make_hard_link("src/a", "other/brief")
      io.open_to_write("other/brief").write_at(0, [bit(value)])
      file_details.set_times("other/brief", @modified, @modified)
      io.remove("other/brief")
      @contents = value
    }
    :write_same_bytes => {
      io.open_to_write("src/a").write_at(0, [bit(@contents)])
      @modified = io.open("src/a").stat().modified
    }
    :link => if not io.exists("other/held") { file_details.make_hard_link("src/a", "other/held") }
    :unlink => io.remove("other/held")
    :open_to_write => _ = io.open_to_write("src/a")
  }
}

fn Model.new() -> Model {
  var model = Model {}
  for touch in [Touch.chmod(false), :backdated_write(false)] { model.touch(touch) }
  model
}

test "a file changes exactly if it's written, or its mode, owner, time or attributes differ" (
  steps: List<(Touch, Finder)>,
) {
  var model = Model.new(), tracker = tracking(["src/a"])
  for (touch, finder) in steps {
    before = copy model
    pause()
    model.touch(
      if touch is :backdated_write(_) { :backdated_write(not model.contents) } else { touch }
    )
    expect tracker.found_by(finder).has("src/a") == (model != before)
  }
}

test "a write through a new link counts against a run, even if it's undone and backdated" {
  var model = Model.new(), tracker = tracking(["src/a"])
  pause()
  start = Start.now()
  for value in [true, false] { model.touch(:backdated_write(value)) }
  is_noticed = tracker.check("src/a") or tracker.changes() == ["src/a"]
  expect is_noticed or tracker.may_have_missed("src/a", start, was_found: true)
}

test "a link or a chmod leaves no doubt once the file itself is watched, even after a save" {
  var model = Model.new(), tracker = tracking(["src/a"])
  expect tracker.watch_files(Set.of(["src/a"])).is_empty()
  io.save("src/a", "new")
  expect tracker.changes() == ["src/a"]
  pause()
  start = Start.now()
  for touch in [Touch.chmod(false), :link, :unlink] {
    pause()
    model.touch(touch)
    expect not tracker.check("src/a") and tracker.changes().is_empty()
    expect not tracker.may_have_missed("src/a", start, was_found: true)
  }
}

test "any chmod is a change to a file over 16 MB, which isn't read" {
  extra = each(0, 1)
  var model = Model.new()
  io.open_to_write("src/a").resize(16 * 1024 * 1024 + extra)
  var tracker = tracking(["src/a"])
  model.touch(:chmod(false))
  expect tracker.changes().size == extra
}

test "closing a file changes it exactly if its bytes differ, though its times don't" (
  writes: List<(u8, Bool, Bool)>,
) {
  var bytes = List.filled(256, u8(0))
  io.save("src/a", bytes)
  file_details.make_symlink("src/a", "link")
  var tracker = tracking(["link", "src", "src/a", "src/b"])
  stamp = lookup.stamp_of("src/a")
  for (at, value, are_events_lost) in writes {
    pause()
    expected: List<Text> = if bytes[at] == bit(value) { [] } else { ["link", "src/a"] }
    bytes[at] = bit(value)
    file = io.open_to_write("src/a")
    Fs.files["src/a"] = bytes  // Like a write through a mapping, this sends no event.
    file.close()
    events = tracker.catch_up()
    changed = tracker.apply(if are_events_lost { [events_lost()] } else { events })
    expect lookup.stamp_of("src/a") == stamp and changed.keys().sorted() == expected
  }
}

test "the sweep reads the files that didn't fit in a round" {
  for path in ["src/a", "src/b"] { io.open_to_write(system.any_path(path)).resize(16 << 20) }
  io.save("other/a", "1")
  var tracker = tracking(["src/a", "src/b", "other/a"])
  Fs.files["other/a"] = ['2']
  expect tracker.read_again(["src/a", "src/b", "other/a"]).is_empty()
  expect tracker.sweep(0).is_empty() and tracker.sweep(0) == Set.of(["other/a"])
  expect tracker.unread.is_empty()
}

test "a glance at a folder changes with its mode or owner, and not with its names or times" {
  folder = each("src", ".")
  path = system.any_path(if folder == "." { "/here" } else { folder })
  var tracker = tracking([glance.at(folder)])
  finder = each(Finder.all)
  io.save("{path}/notes", "")
  file_details.set_times(path, system.FileTime.from_seconds(1), system.FileTime.from_seconds(1))
  expect tracker.found_by(finder).is_empty()
  if each(true, false) {
    file_details.chmod(path, 0o711)
  } else {
    file_details.chown(path, none, 7)
  }

  expect tracker.found_by(finder) == [glance.at(folder)]
}

test "a glance at a folder changes when it's removed or replaced" {
  var tracker = tracking([glance.at("src")])
  io.rename("src", "old")
  if each(true, false) { io.rename("other", "src") }
  expect tracker.found_by(each(Finder.all)) == [glance.at("src")]
}

test "a glance at a link changes with the link, wherever it leads" {
  var tracker = tracking([glance.at("link"), glance.at("src/a")])
  finder = each(Finder.all)
  for target in ["nowhere", "src/a"] {
    file_details.make_symlink(system.any_path(target), "next")
    io.rename("next", "link")
    expect tracker.found_by(finder) == [glance.at("link")] and tracker.exists(glance.at("link"))
  }

  io.save("src/a", "new")
  expect tracker.found_by(finder) == [glance.at("src/a")]
}
