import file_details
import system { Disks, FakeDisk }

with Fs, Disk, Disks, FileInfo, FileControl = FakeDisk.new()

fn patterns(all: [Text]) -> Patterns { Patterns.new(Set.of(all), "/here") }

table Letter | text: Str {
  a          | "a"
  accent     | "é"
  dot        | "."
  star       | "*"
  question   | "?"
}

type Word = List<Letter> where it.size <= 6

fn matches_slowly(pattern: [Letter], name: [Letter]) -> Bool {
  first = pattern.first() else return name.is_empty()
  if first is not :star {
    return name.first() == first and matches_slowly(pattern[1..], name[1..])
  }

  matches_slowly(pattern[1..], name) or (not name.is_empty() and matches_slowly(pattern, name[1..]))
}

fn spell(word: [Letter]) -> Text { word.map(letter => letter.text).join("") }

test "a star stands for any run of characters, and nothing else is special" (
  pattern: Word,
  other: Word,
) {
  filled = pattern.flat_map(letter => if letter is :star { copy other[..] } else { [letter] })
  for name in [other[..], filled[..], filled.last_items(3), filled.first_items(3)] {
    expect matches(spell(pattern), spell(name)) == matches_slowly(pattern, name)
  }
}

expect matches("*.swp", ".a.swp") and matches("[a]", "[a]") and not matches("a*a", "a")

test "a path is hidden by any whole name in it" {
  ignored = patterns(["cache", "*.swp"])
  for path in ["cache", "cache/", "a/cache/n", "/tmp/cache/n", "a/.b.swp", "cache/a/./../n"] {
    expect ignored.hide(path)
  }

  for path in ["cached", "a/Cache", "a.swp2", "a/cache/../b", "a/cache//./.."] {
    expect not ignored.hide(path)
  }
}

test "the project's folder, dots and a link's target never match" {
  Fs.files["a/here/b"] = []
  file_details.make_symlink("a/here", "link")
  file_details.make_symlink("/here", "/.alias")
  ignored = patterns(["here", ".*"])
  for path in [".", "..", "./a", "/here", "/here/a", "../here/a", "link/b", "/.alias/a"] {
    expect not ignored.hide(path)
  }

  expect ignored.hide("/here/a/here/b") and ignored.hide("/.alias/.git")
}
