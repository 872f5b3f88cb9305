test "a path is cut at its last slash, whether or not it's absolute" {
  (path, folder, name) = each(
    ("/a/b", "/a", "b"),
    ("/a", "/", "a"),
    ("/", "/", ""),
    ("a/b", "a", "b"),
    ("a", ".", "a"),
    (".", ".", "."),
  )
  expect parent(path) == folder and base_name(path) == name
}

test "empty names and dots aren't counted, and .. is" {
  expect names_last_first("./a//../b/") == ["b", "..", "a"]
  expect first_names("./a//b/c", 2) == "a/b" and first_names("/a/b", 1) == "/a"
  expect first_names("a/.", 2) is none
}

test "a folder has what's below it, and not what only begins with its name" {
  expect below("/a/b", "/a") == "/b" and below("/a", "/a") == "" and below("/ab", "/a") is none
  expect is_within("/a/b/c", Set.of(["/a"])) and not is_within("/ab", Set.of(["/a"]))
}

test "an input and a glance at it have the same long form" {
  (short, long) = each(("src/a", "/here/src/a"), (".", "/here"), ("/here2/a", "/here2/a"))
  expect long_form(short, "/here") == long and long_form(glance.at(short), "/here") == long
  expect short_form(long, "/here") == short
}
