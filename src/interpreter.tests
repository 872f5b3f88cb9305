import system { Disks, FakeDisk }

with Fs, Disk, Disks, FileInfo, FileControl = FakeDisk.new()

fn of_bytes(contents: [u8]) -> Text? {
  Fs.files["program"] = contents
  of("program")
}

test "a script's interpreter is the first word of its #! line" {
  expect of_bytes(each("#!./sh", "#!./sh\ntrue", "#! \t./sh -e\n")) == "./sh"
  expect of_bytes("#!./sh\r\n") == "./sh\r"
  expect of_bytes(each("", "#!\n./sh", " #!./sh")) is none and of("absent") is none
}

// The start of a 64-bit binary with two segments, whose second names its loader.
fn binary() -> List<u8> {
  var bytes = concat(["\u{7f}ELF\u{2}\u{1}", List.filled(194, u8(0)), "/lib/ld.so\0"])
  for (at, value) in [(32, 64), (54, 56), (56, 2), (64, 6), (120, 3), (128, 200), (152, 11)] {
    bytes[at] = u8(value)
  }

  bytes
}

test "a binary's interpreter is its loader" {
  var bytes = binary()
  expect of_bytes(bytes) == "/lib/ld.so"
  bytes[56] = 1
  expect of_bytes(bytes) is none
}

test "a damaged binary does no harm" (damage: List<(u8, u8)>, size: u8) {
  var bytes = binary()
  for (at, value) in damage { bytes[Int(at) % bytes.size] = value }
  expect of_bytes(bytes.first_items(size))?.is_empty() != true
}
