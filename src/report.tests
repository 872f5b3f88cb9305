import system { FakeDisk }

with Fs, Disk, FileInfo, FileControl = FakeDisk.new()

test "each path is listed once, exactly as it was written" {
  report = parse("read a b \nmissing ../c\n\nread a b \nread /d")
  expect report == Report { found: Set.of(["a b ", "/d"]), missing: Set.of(["../c"]) }
}

test "a bad line is noted, and the rest are kept" {
  report = parse("read a\n{each("rea", "read ", "wrote b", " read b")}\nmissing c\n?")
  expect report == Report { found: Set.of(["a"]), missing: Set.of(["c"]), bad_line: 2 }
}

test "with NULs, a path can have any other bytes" (name: List<u8>) {
  path = concat(["a\n", name.filter(byte => byte != 0)])
  report = parse(concat(["read ", path, [0]]))
  expect report == Report { found: Set.of([system.decode_file_name(path)]) }
}

expect parse("") == Report {}

fn Bookmark.after_saving(edit self, contents: [u8]) -> List<Text> {
  io.save("report", contents, durable: false)
  @read_on(io.open("report")).keys()
}

test "a growing report gives each path once, as soon as its line is whole" (steps: List<u16>) {
  end = each("\n", "\u{0}")
  paths = List.filled_by(200, n => n.zero_pad(994))  // so that each line has 1,000 bytes
  whole = paths.map(path => "read {path}{end}").join("")
  var bookmark = Bookmark.new(), size = 0, seen = List<Text>()
  for step in steps {
    size = min(size + step, whole.size)
    seen.append(bookmark.after_saving(whole.bytes[..size]))
    expect seen == paths[..size / 1000]
  }
}

test "a report is read from its start if it's begun again, or turns out to have NULs" {
  var bookmark = Bookmark.new()
  expect bookmark.after_saving("read a\nread b\n") == ["a", "b"]
  expect bookmark.after_saving("read c\nread b\n") == ["c", "b"]
  expect bookmark.after_saving("read d\n") == ["d"]
  expect bookmark.after_saving("read d\ne\u{0}") == ["d\ne"]
}
