import file_details
import system { Disks, FileTime }
import unix { FakeWatch }

with Fs, Disk, Disks, FileInfo, FileControl = project(), Watch = FakeWatch.new()

type Meddling = nothing | write | replace | add_name | create_missing | chmod | touch_folder

test "a borrowed folder's paths change with what's done to them meanwhile, and not with its moves" {
  var tracker = tracking(["src", "src/a", "src/b", "src/c"]), changed = Set<Text>()
  meddling = each(Meddling.all)
  pause()
  io.rename("src", "keep")
  io.rename("other", "src")
  expect tracker.apply(tracker.catch_up(), may_lend: true).is_empty()
  expect tracker.sweep(9).is_empty() and tracker.is_on_loan("src/c")
  io.save("src/a", "a fixture")
  match meddling {
    :nothing => {}
    :write => io.open_to_write("keep/a").add("more")
    :replace => io.save("keep/a", "new")
    :add_name => io.save("keep/d", "new")
    :create_missing => io.save("keep/c", "new")
    :chmod => file_details.chmod("keep/a", 0o700)
    :touch_folder =>
      file_details.set_times("keep", FileTime.of(Clock.now()), FileTime.of(Clock.now()))
  }

  io.rename("src", "other")
  io.rename("keep", "src")
  changed.add_all(tracker.apply(tracker.catch_up(), may_lend: true))
  [spot] = tracker.loans.keys() else panic("one name is on loan")
  expect tracker.loans[spot].moves == 4 and tracker.loans[spot].homes == Set.of(["src"])
  was_borrowed = each(true, false)
  changed.add_all(tracker.end_loan(spot, was_borrowed))
  changed.extend(tracker.changes())
  var expected = Set<Text>()
  if not was_borrowed { expected.extend(["src", "src/a", "src/b"]) }
  if meddling is :write | :replace | :chmod { expected.add("src/a") }
  if meddling is :add_name | :create_missing | :touch_folder { expected.add("src") }
  if meddling is :create_missing { expected.add("src/c") }
  expect changed == expected and not tracker.is_on_loan("src/c")
}

test "a path that's on loan changes if events are lost" {
  var tracker = tracking(["src/a", "src/b"])
  io.rename("src/a", "keep")
  io.rename("keep", "src/a")
  expect tracker.apply(tracker.catch_up(), may_lend: true).is_empty()
  expect tracker.apply([events_lost()]) == Set.of(["src/a"]) and tracker.loans.is_empty()
}

test "a sweep that gets to a path before its event doesn't take a loan for a change" {
  var tracker = tracking(["src/a", "src/b"])
  io.rename("src/a", "keep")
  io.save("src/b", "new")
  expect tracker.sweep(9, may_lend: true) == Set.of(["src/b"]) and tracker.is_on_loan("src/a")
}
