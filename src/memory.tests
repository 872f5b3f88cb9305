import system { FakeDisk }

with Fs, Disk, FileInfo, FileControl = FakeDisk.new()

fn sample() -> Memory {
  Memory {
    command: "./check",
    project: "/here",
    outcome: :passed,
    stamps: Map.of_pairs([("a", Stamp.special), ("b", Stamp.absent)]),
    unfound: Set.of(["b"]),
    changed: Set(),
  }
}

test "a result is only loaded whole, and for the same command and project" {
  expect load("unit", "./check", "/here") is none
  io.make_folders(runs.folder())
  save("unit", sample())
  expect load("unit", "./check", "/here") == sample()
    and load("unit", "./check -v", "/here") is none
  expect load("unit", "./check", "/copy") is none

  saved = io.read(runs.file_of("unit", "result"))
  for size in 0..saved.size {
    io.save(runs.file_of("unit", "result"), saved[..size])
    expect load("unit", "./check", "/here") is none
  }
}

test "a result is current only if it was when it was saved, and nothing has changed since" {
  var memory = sample(), stamps = sample().stamps
  record = memory.restore(stamps)
  expect record.status() == :passing and record.unfound == Set.of(["b"])
  if each(true, false) { stamps["b"] = :special } else { memory.changed.add("a") }
  expect memory.restore(stamps).status() == :out_of_date
}
