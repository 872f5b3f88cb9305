import file_details
import sim
import system { Disks, FileTime }
import unix { FakeWatch }

with Fs, Disk, Disks, FileInfo, FileControl = project(), Watch = FakeWatch.new()

test "a listed folder changes with its mode, time or names, but not with a chmod to its own mode" {
  file_details.chmod("src", 0o750)
  var tracker = tracking(["src"])
  finder = each(Finder.all)
  for (mode, changes) in [(0o750, 0), (0o755, 1), (0o755, 0)] {
    pause()
    file_details.chmod("src", mode)
    expect tracker.found_by(finder).size == changes
  }

  // Its time only counts if it's heard being set.
  time = system.FileTime.from_seconds(1)
  for has_new_name in [false, true] {
    pause()
    if has_new_name { io.rename("src/a", "src/c") }
    file_details.set_times("src", time, time)
    expect tracker.found_by(finder).has("src") == (has_new_name or finder is :events)
  }
}

fn Thing.kind(self) -> Thing {
  if self is :file | :folder | :pipe { self } else { :device_link }
}

test "a listing looks the same exactly if each name is of the same kind" {
  (first, second) = (each(Thing.all), each(Thing.all))
  make(first, "src/c")
  var tracker = tracking(["src"])
  pause()
  io.remove("src/c")
  make(second, "src/c")
  expect tracker.found_by(each(Finder.all)).has("src") == (first.kind() != second.kind())
}

type Churn = save_ignored | remove_ignored | save | rename | chmod(Bool)

test "a listing changes with every new name but those that are ignored" (
  steps: List<(Churn, Finder)>,
) {
  file_details.chmod("src", 0o750)
  var tracker = tracking(["src"], ["*.swp"]), mode = false
  for index, (churn, finder) in steps {
    pause()
    match churn {
      :save_ignored => _ = io.open_to_write("src/.a.swp")
      :remove_ignored => io.remove("src/.a.swp")
      :save | :rename => {
        _ = io.open_to_write("src/.b.swp")
        io.rename("src/.b.swp", if churn is :save { "src/b" } else { "src/{index}" })
      }
      :chmod(value) => file_details.chmod("src", 0o750 + Int(bit(value)))
    }

    has_new_mode = churn is :chmod(value) and replace(edit mode, value) != value
    expect tracker.found_by(finder).has("src") == (has_new_mode or churn is :rename)
  }
}

test "a pattern hides neither a folder's new time, nor a change to a link's target" {
  file_details.make_symlink("src", "link")
  var tracker = tracking(["link", "link/a"], ["src"])
  time = system.FileTime.from_seconds(1)
  file_details.set_times("src", time, time)
  expect tracker.changes() == ["link"]
  io.rename("src", "old")
  io.rename("old", "src")
  expect tracker.changes() == ["link", "link/a"]
}

test "it says which names came or went in a listing, and whether it heard them all" {
  var tracker = tracking(["src"])
  _ = tasks.sleep(1s)
  start = Start.now()
  io.make_folders("src/new")
  io.remove("src/a")
  expect tracker.changes() == ["src"] and tracker.has_heard_every_name("src", start)
  expect tracker.names_changed("src", start.monotonic, Clock.monotonic()) == ["new", "a"]

  _ = tasks.sleep(1s)
  tracker.forget_names(before: Clock.monotonic())
  expect tracker.names_changed("src", start.monotonic, Clock.monotonic()).is_empty()
  if each(true, false) {
    _ = tracker.apply([events_lost()])
  } else {
    io.rename("src", "old")
    io.rename("other", "src")
    _ = tracker.changes()
  }

  expect not tracker.has_heard_every_name("src", start)
}

test "a listing is only judged when its burst is over, however often it's looked at before" {
  var tracker = tracking(["src"])
  stamp = tracker.stamp("src")
  pause()
  io.rename("src/a", "src/a~")
  if each(true, false) { expect not tracker.check("src") }
  expect tracker.apply(tracker.catch_up()).is_empty() and tracker.sweep(1).is_empty()
  expect tracker.list(["src"]).is_empty() and tracker.judge("src", lasting: Set()).is_empty()
  expect tracker.listings.stirred.has("src") and tracker.stamp("src") == stamp

  is_put_back = each(true, false)
  io.rename("src/a~", if is_put_back { "src/a" } else { "src/c" })
  expect tracker.changes().is_empty() == is_put_back and tracker.listings.stirred.is_empty()
}

test "a stirred folder still changes at once with its mode or time, or when it's replaced" {
  var tracker = tracking(["src"])
  pause()
  io.save("src/a", "new")
  expect tracker.apply(tracker.catch_up()).is_empty()
  match each(0..3) {
    0 => file_details.chmod("src", 0o700)
    1 => file_details.set_times("src", FileTime.of(Clock.now()), FileTime.of(Clock.now()))
    else => {
      io.save("other/b", "")
      io.rename("src", "old")
      io.rename("other", "src")
    }
  }

  expect tracker.apply(tracker.catch_up()) == Set.of(["src"])
}

test "beside a save by rename, a folder's new time counts and a needless chmod doesn't" {
  file_details.chmod("src", 0o750)
  var tracker = tracking(["src"]), changed = Set<Text>()
  is_touch = each(true, false)
  is_save_first = each(true, false)
  between = each(0..3)
  for is_save in [is_save_first, not is_save_first] {
    pause()
    if is_save {
      io.save("src/a", "new")
    } else if is_touch {
      file_details.set_times("src", FileTime.of(Clock.now()), FileTime.of(Clock.now()))
    } else {
      file_details.chmod("src", 0o750)
    }

    // A look, as by the sweep, may come before the events are read.
    if between == 1 and tracker.check("src") { changed.add("src") }
    if between == 2 { changed.add_all(tracker.apply(tracker.catch_up())) }
  }

  expect (changed.has("src") or tracker.changes() == ["src"]) == is_touch
}

test "on a disk that keeps no access times, a run may have seen any save, but no ignored name" {
  var tracker = tracking(["src"], ["*.swp"])
  start = Start.now()
  pause()
  _ = io.open_to_write("src/.a.swp")
  expect tracker.changes().is_empty() and tracker.listings_seen_in_passing(start).is_empty()
  io.save("src/a", "new")
  expect tracker.changes().is_empty() and tracker.listings_seen_in_passing(start) == Set.of(["src"])
  pause()
  expect tracker.listings_seen_in_passing(Start.now()).is_empty()
}

test "a name that has just been judged to last isn't held against a run that starts then" {
  sim.set_max_delay(0ms)
  var tracker = tracking(["src"])
  io.save("src/c", "new")
  expect tracker.apply(tracker.catch_up()).is_empty() and tracker.list(["src"]).is_empty()
  pause()
  expect tracker.changes() == ["src"] and tracker.listings_seen_in_passing(Start.now()).is_empty()
}

test "a save that's halfway done has no lasting names, unless it stays that way" {
  var tracker = tracking(["src"])
  is_moved_aside = each(true, false)
  if is_moved_aside { io.rename("src/a", "src/a~") } else { _ = io.open_to_write("src/a~") }
  expect tracker.apply(tracker.catch_up()).is_empty()
  expect tracker.lasting_names("src", Clock.monotonic()).is_empty()
  pause()
  expect tracker.lasting_names("src", Clock.monotonic()).size == if is_moved_aside { 2 } else { 1 }
}

test "a folder that's forgotten isn't judged, but a run is still told what it may have seen there" {
  var tracker = tracking(["src"])
  start = Start.now()
  io.save("src/c", "new")
  expect tracker.apply(tracker.catch_up()).is_empty()
  tracker.forget("src")
  expect tracker.listings.stirred.is_empty() and tracker.next_arming() is none
  expect tracker.listings_seen_in_passing(start) == Set.of(["src"])

  pause()
  expect tracker.changes().is_empty()
  tracker.forget_names(before: Clock.monotonic())
  expect tracker.listings.get("src") is none
}
