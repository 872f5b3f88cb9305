import codec
import system { FakeDisk }
import tasks

with Fs, Disk, FileInfo, FileControl = FakeDisk.new()

fn sample() -> Memory {
  Memory {
    command: "./check",
    project: "/here",
    outcome: :passed,
    stamps: Map.of_pairs([("a", Stamp.special), ("b", Stamp.absent)]),
    unfound: Set.of(["b"]),
    changed: Set(),
    saved_under_rule_7: true,
  }
}

test "a result is only loaded whole, and for the same command and project" {
  expect load("unit", "./check", "/here", Mode {}) is none
  io.make_folders(runs.folder())
  save("unit", sample())
  expect load("unit", "./check", "/here", Mode {}) == sample()
    and load("unit", "./check -v", "/here", Mode {}) is none
  expect load("unit", "./check", "/copy", Mode {}) is none

  saved = io.read(runs.file_of("unit", "result"))
  for size in 0..saved.size {
    io.save(runs.file_of("unit", "result"), saved[..size])
    expect load("unit", "./check", "/here", Mode {}) is none
  }
}

test "a result is current only if it was when it was saved, and nothing has changed since" {
  var memory = sample(), stamps = sample().stamps
  record = memory.restore(stamps)
  expect record.status() == :passing and record.unfound == Set.of(["b"])
  if each(true, false) { stamps["b"] = :special } else { memory.changed.add("a") }
  expect memory.restore(stamps).status() == :out_of_date
}

test "an older release's pass only comes back if its own report called each absent path missing" {
  (text, is_later, is_sound) = each<(Str?, Bool, Bool)>(
    (some("read a\nmissing b\n"), false, true),
    (some("read a\nread b\nmissing b\n"), false, true),
    (some("read a\nread b\n"), false, false),
    (some("read a\nmissing b\n"), true, false),
    (none, false, false),
  )
  var memory = Memory { ..sample(), saved_under_rule_7: false }
  if not is_sound and each(false, true) { memory.unfound.clear() }
  io.make_folders(runs.folder())
  save("unit", memory)
  _ = tasks.sleep(1s)
  if text is some(lines) { io.save(runs.file_of("unit", "report"), lines) }
  if not is_later { save("unit", memory) }

  saved = load("unit", "./check", "/here", Mode {}) else panic("it was saved")
  record = saved.restore(memory.stamps)
  expect (record.status() is :passing) == is_sound and record.unfound == memory.unfound
}

test "a result only comes back under the same set of patterns" {
  io.make_folders(runs.folder())
  save("unit", Memory { ..sample(), mode: Mode { patterns: Set.of(["b", "c"]) } })
  patterns = each<List<Text>>(["c", "b", "c"], [], ["b"], ["a", "b", "c", "d"])
  loaded = load("unit", "./check", "/here", Mode { patterns: Set.of(patterns) })
  expect (loaded is not none) == (patterns.size == 3)
}

test "a result only comes back under the same setting of --trace" {
  (was_traced, is_traced) = (each(false, true), each(false, true))
  io.make_folders(runs.folder())
  save("unit", Memory { ..sample(), mode: Mode { is_traced: was_traced } })
  loaded = load("unit", "./check", "/here", Mode { is_traced })
  expect (loaded is not none) == (was_traced == is_traced)
}

test "an older release's traced pass runs again, and keeps the paths that it once missed" {
  (is_traced, saved_under_rule_15) = (each(false, true), each(false, true))
  io.make_folders(runs.folder())
  save("unit", Memory { ..sample(), mode: Mode { is_traced }, saved_under_rule_15 })
  saved = load("unit", "./check", "/here", Mode { is_traced }) else panic("it was saved")
  record = saved.restore(saved.stamps)
  expect (record.status() is :passing) == (saved_under_rule_15 or not is_traced)
  expect record.unfound == Set.of(["b"])
}

// The bytes are from the first release that had rule 15.
test "a traced pass that's already on disk comes back" {
  time = system.FileTime.from_seconds(9)
  listing = lookup.Version { device: 1, inode: 2, size: 0, modified: time, changed: time }
  var stamps = sample().stamps
  stamps["src"] = :stored(lookup.Version { ..listing, digest: 3, names: 4 })
  stamps["\0src"] = :folder(lookup.Folder { device: 1, inode: 2, mode: 0o755, user: 5, group: 6 })
  mode = Mode { patterns: Set.of(["*.swp"]), is_traced: true }
  hex = "897c0c601572269b3903760881b2aeebd9c3fc82a71fa76c61452a2e7377700101684161c0700c4162c0"
    + "2ee743737263c1b3938705076a9783a6f9acb2ae77defcfa02040103620900620900004400737263c1b3"
    + "6c8505077c0c8a3e354183a60219ed0105060101452f68657265c0a5e660472e2f636865636b614162"
  io.make_folders(runs.folder())
  io.save(runs.file_of("unit", "result"), codec.from_hex(hex.bytes) else panic("it's hex"))
  saved = load("unit", "./check", "/here", mode) else panic("it was saved")
  expect saved.stamps == stamps and saved.restore(stamps).status() == :passing
}
