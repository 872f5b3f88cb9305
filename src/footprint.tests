import io
import system { Disks }
import tasks
import ./playback { begin, link, paths, play, spell, traced }

with Fs, Disk, Disks, FileInfo, FileControl = playback.project()

test "each read is handed over once while the run goes on" {
  var trace = begin()
  play(edit trace, ["stat('pkg', 0x1)", "stat('opt', 0x1) = ENOENT"])
  expect spell(Report { found: trace.new_reads() }) == "pkg" and trace.new_reads().is_empty()
  play(edit trace, ["getdents64(3</here/pkg>, 0x1, 9) = 48"])
  expect trace.new_reads().has("pkg")
}

fn opens(path: Str, flags: Str) -> Text { "open('{path}', {flags}) = 3</here/{path}>" }

test "a file that's created or emptied before it's read is the run's own, even if it asked first" {
  asks = each("stat('data', 0x1)", "stat('data', 0x1) = ENOENT", "chmod('data', 0600)")
  makes = each(
    opens("data", "O_RDWR|O_CREAT|O_TRUNC"),
    opens("data", "O_RDWR|O_CREAT|O_EXCL"),
    "ftruncate(3</here/data>, 0)",
    "mknod('data', S_IFIFO|0666)",
  )
  expect paths([asks, makes, opens("data", "O_RDONLY")]) == ""
}

test "a file that's read first, or only appended to, isn't" {
  reads = opens("data", "O_RDONLY")
  expect paths([reads, opens("data", "O_WRONLY|O_TRUNC"), "unlink('data')"]) == "data"
  expect paths([opens("data", "O_WRONLY|O_CREAT|O_APPEND"), reads]) == "data"
  expect paths(["stat('data', 0x1)", "unlink('data')", "stat('data', 0x1) = ENOENT"]) == "data"
}

test "appending creates a file that was missed or removed" {
  clears = each("stat('data', 0x1) = ENOENT", "unlink('data')")
  expect paths([clears, opens("data", "O_WRONLY|O_CREAT|O_APPEND"), opens("data", "O_RDONLY")])
    == ""
}

test "a folder that it makes is its own, with what it makes or misses there" {
  lines: List<Str> = [
    "getdents64(3</here/pkg/deep>, 0x1, 9) = 48",
    "unlink('pkg/deep/x')",
    "stat('pkg/deep/y', 0x1) = ENOENT",
    "rmdir('pkg/deep')",
    "mkdir('pkg/deep', 0777)",
    "chdir('pkg/deep')",
    "stat('z', 0x1) = ENOENT",
    "open('new', O_RDWR|O_CREAT) = 3</here/pkg/deep/new>",
    "getdents64(3</here/pkg/deep>, 0x1, 9) = 48",
  ]
  expect paths(lines) == ""
  expect paths(lines + ["stat('../data', 0x1)"]) == "pkg/data"
}

test "what somebody else puts in its folder counts, for as long as it's there" {
  expect paths(["mkdir('pkg', 0777)", "stat('pkg/data', 0x1)", "stat('pkg/gone', 0x1)"])
    == "pkg/data"
}

test "a link of its own is followed, though it has gone by the time that we look" {
  expect paths(["symlink('../data', 'pkg/l')", "stat('pkg/l', 0x1)", "unlink('pkg/l')"])
    == "data pkg"
}

test "a file is its own by any path, but a link that leads to it counts" {
  link("pkg", "cur")
  writes = "open('cur/data', O_WRONLY|O_TRUNC) = 3</here/pkg/data>"
  expect paths([writes, "stat('pkg/data', 0x1)"]) == ""
  expect paths([writes, "stat('cur/data', 0x1)"]) == "cur"
}

test "a lock that it missed, made and removed stays missing" {
  misses = "stat('lock', 0x1) = ENOENT"
  takes = each(opens("lock", "O_WRONLY|O_CREAT"), "mkdir('lock', 0777)")
  expect paths([misses, takes, "unlink('lock')"]) == "-lock"
  expect paths([misses, takes]) == "" and paths(["mkdir('lock', 0777)", "rmdir('lock')"]) == ""
  expect paths([misses, "mkdir('lock', 0777)", "mkdir('lock/a', 0777)", "rmdir('lock')"]) == ""
}

test "a file that it renames into place is its own, and so is a folder" {
  expect paths([
    "stat('data', 0x1)",
    opens("tmp", "O_RDWR|O_CREAT|O_EXCL"),
    "rename('tmp', 'data')",
    opens("data", "O_RDONLY"),
    "mkdir('a', 0777)",
    "chdir('a')",
    "symlink('/here/pkg/data', 'l')",
    "rename('/here/a', '/here/b')",
    "stat('l', 0x1)",
    "stat('/here/b/none', 0x1) = ENOENT",
  ]) == "pkg/data"
}

test "a file that it renames or links, and reads by its new name, is read under its old one" {
  moves = each("rename('data', 'new')", "link('data', 'new')")
  replaces = opens("data", "O_WRONLY|O_CREAT|O_TRUNC")
  expect paths([moves]) == "data" and paths([moves, replaces]) == ""
  expect paths([moves, replaces, opens("new", "O_RDONLY")]) == "data"
  expect paths(["rename('pkg', 'new')", opens("new/deep/x", "O_RDONLY")]) == "pkg pkg/deep/x"
}

test "moving a file away and back doesn't make it the run's own, and nor does swapping it" {
  expect paths(["rename('data', 'aside')", "rename('aside', 'data')"]) == "data"
  swaps = "renameat2(AT_FDCWD, 'tmp', AT_FDCWD, 'data', RENAME_EXCHANGE)"
  expect paths([opens("tmp", "O_RDWR|O_TRUNC"), swaps, opens("data", "O_RDONLY")]) == ""
  expect paths([opens("tmp", "O_RDWR|O_TRUNC"), swaps, opens("tmp", "O_RDONLY")]) == "data"
}

test "what it takes from an ignored place, or from no place, is its own" {
  expect paths(["rename('pkg', 'new')", opens("new/data", "O_RDONLY")], ["pkg"]) == ""
  names = "linkat(AT_FDCWD, '/proc/self/fd/3', AT_FDCWD, 'data', AT_SYMLINK_FOLLOW)"
  expect paths([names, opens("data", "O_RDONLY")]) == ""
}

// Returns the paths of a second run, which has what the first one showed.
fn paths_after(first: [Str], second: [Str]) -> Text {
  var trace = begin(earlier: traced(first).footprint.lessons())
  play(edit trace, second)
  spell(trace.footprint.report())
}

test "it may clear away what its own last run left" {
  clears: List<Str> = ["stat('data', 0x1)", "unlink('data')"]
  expect paths_after([opens("data", "O_WRONLY|O_TRUNC")], clears) == ""
  expect paths_after([opens("other", "O_WRONLY|O_TRUNC")], clears) == "data"
  expect paths_after([opens("data", "O_WRONLY|O_TRUNC")], clears[..1]) == "data"
  expect paths_after([opens("data", "O_WRONLY|O_TRUNC")], [opens("data", "O_RDONLY"), clears[1]])
    == "data"
}

test "a file that it appends to, reads and removes is its own from the second time" {
  appends = opens("gone", "O_WRONLY|O_CREAT|O_APPEND")
  reads = opens("gone", "O_RDONLY")
  lines: List<Str> = [appends, reads, "unlink('gone')"]
  expect paths(lines) == "gone" and paths_after(lines, lines) == ""
  expect paths([appends, "unlink('gone')"]) == "" and paths_after(lines, lines[1..]) == "gone"
}

test "a file that it opens and then empties is its own once a run is seen to take no bytes first" {
  opening = opens("data", "O_RDWR")
  reads =
    each("read(3</here/data>, ''..., 9) = 4", "ioctl(4</here/a>, BTRFS_IOC_CLONE or FICLONE, 3)")
  lines: List<Str> = [opening, "ftruncate(3</here/data>, 0)", "read(3</here/data>, ''..., 9) = 4"]
  expect paths(lines[..2]) == "data" and paths_after(lines[..2], lines) == ""
  expect paths_after(lines[..2], [opening, reads, lines[1]]) == "data"
  expect paths_after(lines[..2], [opening]) == "data"
  expect not traced([opening]).footprint.lessons().traces_reads
}

test "a file's bytes can be read after it has been replaced" {
  opening = opens("data", "O_RDONLY")
  lines: List<Str> = [opening, "unlink('data')", "mknod('data', S_IFREG)"]
  expect paths_after(lines, lines + ["read(3</here/data>(deleted), ''..., 9) = 4"]) == "data"
}

test "a link that was aside when it was looked up is followed by the next run, unless it's repointed" {
  link("../data", "pkg/l")
  lines: List<Str> = ["stat('pkg/l', 0x1)", "rename('pkg', 'keep')", "rename('keep', 'pkg')"]
  var earlier = Lessons {}
  for expected in [none, some("data pkg pkg/l"), none, "pkg pkg/deep pkg/l"] {
    var trace = begin(earlier: earlier)
    io.rename("pkg", "keep")
    play(edit trace, lines)
    io.rename("keep", "pkg")
    is_sound = trace.footprint.misread_links().is_empty()
    expect expected == if is_sound { some(spell(trace.footprint.report())) } else { none }
    earlier = trace.footprint.lessons()
    if is_sound {
      io.remove("pkg/l")
      link("deep", "pkg/l")
    }
  }
}

test "a link that has only been moved aside and back is followed at once" {
  link("data", "l")
  var trace = begin()
  _ = tasks.sleep(1s)
  io.rename("l", "keep")
  io.rename("keep", "l")
  play(edit trace, ["stat('l', 0x1)", "rename('l', 'keep')", "rename('keep', 'l')"])
  expect spell(trace.footprint.report()) == "data l" and trace.footprint.misread_links().is_empty()
}

// Two of these are there when the run begins.
table Name | path: Str {
  data     | "data"
  inner    | "pkg/data"
  new      | "new"
  other    | "pkg/new"
}

type Step =
  | ask(Name)
  | read(Name)
  | write(Name)
  | remove(Name)
  | rename(Name, Name)
  | link(Name, Name)

// A plain model of the disk. Each name leads to the file that was first at some name, or to none if
// the run has made it.
type Model {
  files: Map<Name, Name?> =
    Map.of_pairs([(Name.data, some(Name.data)), (Name.inner, some(Name.inner))]),
  read: Set<Name> = Set(),
  asked: Set<Name> = Set(),
  made: Set<Name> = Set(),
}

// Returns the call as strace would print it, or none if it would fail in a way that isn't modeled.
fn Model.apply(edit self, step: Step) -> Text? {
  match step {
    :ask(name) => {
      origin = copy @files.get(name) else return "stat('{name.path}', 0x1) = ENOENT"
      if origin is some(it) { @asked.add(it) }
      "stat('{name.path}', 0x1)"
    }
    :read(name) => {
      if try copy @files.get(name) is some(origin) { @read.add(origin) }
      opens(name.path, "O_RDONLY")
    }
    :write(name) => {
      @put(name, none)
      opens(name.path, "O_WRONLY|O_CREAT|O_TRUNC")
    }
    :remove(name) => {
      _ = try @files.swap_remove(name)
      "unlink('{name.path}')"
    }
    :rename(from, to) => {
      origin = try @files.swap_remove(from)
      if from == to { @files[to] = origin } else { @put(to, origin) }
      "rename('{from.path}', '{to.path}')"
    }
    :link(from, to) => {
      if @files.has(to) { return none }
      @put(to, try copy @files.get(from))
      "link('{from.path}', '{to.path}')"
    }
  }
}

fn Model.put(edit self, name: Name, origin: Name?) {
  @files[name] = origin
  if origin == name { @made.swap_remove(name) } else { @made.add(name) }
}

test "whatever a run does, it depends on each file that it read, and on none that it made" (
  steps: List<Step>,
) {
  var model = Model {}, trace = begin()
  for step in steps {
    line = model.apply(step) else continue
    play(edit trace, [line])
  }

  report = trace.footprint.report()
  for name in Name.all {
    is_found = report.found.has(glance.at(name.path))
    if model.read.has(name) {
      expect is_found
    } else if model.made.has(name) {
      expect not is_found
    } else if model.asked.has(name) {
      expect is_found
    }

    if model.files.has(name) and model.made.has(name) {
      expect not report.missing.has(glance.at(name.path))
    }
  }
}

// What a run can do in a folder that's laid out like pkg.
type Visit = ask | read | list | miss | lock | follow_link

fn Visit.lines(self, folder: Str) -> List<Text> {
  match self {
    :ask => ["stat('{folder}/deep/x', 0x1)"]
    :read => [opens("{folder}/data", "O_RDONLY")]
    :follow_link => [
      "symlink('/here/data', '{folder}/l')",
      "stat('{folder}/l', 0x1)",
      "unlink('{folder}/l')",
    ]
    :list => ["getdents64(3</here/{folder}>, 0x1, 9) = 48"]
    :miss => ["stat('{folder}/none', 0x1) = ENOENT"]
    :lock => [
      "stat('{folder}/lock', 0x1) = ENOENT",
      "mkdir('{folder}/lock', 0777)",
      "rmdir('{folder}/lock')",
    ]
  }
}

type Episode =
  | visit(Visit)
  | borrow_file(has_fixture: Bool)
  | borrow_folder(aside: List<Visit>, fixture: List<Visit>?)

// If it isn't `for_real`, it only asks about what it would move, and uses that where it is.
fn Episode.lines(self, keep: Str, for_real: Bool) -> List<Text> {
  match self {
    :visit(visit) => visit.lines("pkg")
    :borrow_file(has_fixture) => {
      if not for_real { return ["stat('pkg/data', 0x1)"] }
      var lines: List<Text> = ["rename('pkg/data', '{keep}')"]
      if has_fixture { lines.push(opens("pkg/data", "O_RDWR|O_CREAT|O_TRUNC")) }
      lines + ["rename('{keep}', 'pkg/data')"]
    }
    :borrow_folder(aside, fixture) => {
      var lines = aside.flat_map(visit => visit.lines(if for_real { keep } else { "pkg" }))
      if not for_real { return lines + ["stat('pkg', 0x1)"] }
      lines.insert(0, "rename('pkg', '{keep}')")
      if fixture is some(visits) {
        made = ["pkg", "pkg/data", "pkg/deep", "pkg/deep/x"]
        lines += made.map(path => "mkdir('{path}', 0777)")
        lines += visits
          .filter(visit => visit is not :follow_link)
          .flat_map(visit => visit.lines("pkg"))
        lines += made.reversed().map(path => "rmdir('{path}')")
      }

      lines + ["rename('{keep}', 'pkg')"]
    }
  }
}

fn paths_of(episodes: [Episode], keep: Str, patterns: List<Text>, for_real: Bool) -> Text {
  lines = episodes.flat_map(episode => episode.lines(keep, for_real))
  paths(lines.map(line => line[..]), patterns)
}

test "a run that moves things aside and back has the paths that it would have had without that" (
  episodes: List<Episode>,
) {
  // A pattern may match the name that things are moved to, or a name inside them.
  keep = each("keep", "pkg.bak", "cache.bak/keep")
  patterns = each<List<Text>>([], ["*.bak"], ["*.bak", "deep", "none"])
  expect paths_of(episodes, keep, patterns, for_real: true)
    == paths_of(episodes, keep, patterns, for_real: false)
}
