test "each path is listed once, exactly as it was written" {
  report = parse("read a b \nmissing ../c\n\nread a b \nread /d")
  expect report == Report { found: Set.of(["a b ", "/d"]), missing: Set.of(["../c"]) }
}

test "a bad line is noted, and the rest are kept" {
  report = parse("read a\n{each("rea", "read ", "wrote b", " read b")}\nmissing c\n?")
  expect report == Report { found: Set.of(["a"]), missing: Set.of(["c"]), bad_line: 2 }
}

test "with NULs, a path can have any other bytes" (name: List<u8>) {
  path = concat(["a\n", name.filter(byte => byte != 0)])
  report = parse(concat(["read ", path, [0]]))
  expect report == Report { found: Set.of([system.decode_file_name(path)]) }
}

expect parse("") == Report {}
