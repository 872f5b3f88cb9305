import system { Disks }
import tasks
import ./playback { begin, link, paths, play, spell }

with Fs, Disk, Disks, FileInfo, FileControl = playback.project()

test "opening to read, running and asking count, and writing doesn't" {
  expect paths(["open('data', {each("O_RDONLY", "O_RDWR", "O_PATH")}) = 3</here/data>"]) == "data"
  expect paths(["execve('./data', 0x1, 0x2)", "stat('/here/pkg//data', 0x1)"]) == "data pkg/data"
  expect paths(["open('data', O_WRONLY|O_APPEND) = 3</here/data>", "chmod('pkg', 0700)"]) == ""
  expect paths(["access('opt/a', F_OK) = ENOENT", "stat('data/a', 0x1) = ENOTDIR"])
    == "-data/a -opt/a"
}

test "a folder's names only count if it's listed" {
  opens = "open('pkg', O_RDONLY|O_DIRECTORY) = 3</here/pkg>"
  expect paths([opens]) == "pkg"
  expect paths([opens, "getdents64(3</here/pkg>, 0x1, 9) = 48"]) == "pkg pkg/"
  expect paths(["getdents64(3</here>, 0x1, 9) = 48"]) == "./ /here"
}

test "a result that makes no sense doesn't say whether the path was there" {
  expect paths(["access('data', F_OK) = 231", "open('none', O_RDONLY) = 231"]) == "data none -none"
}

test "each link on the way counts, and so does a folder that .. leaves" {
  link("pkg/deep", "cur")
  link("/here/cur/x", "last")
  expect paths(["stat('last', 0x1)"]) == "cur last pkg/deep/x"
  expect paths(["lstat('last', 0x1)"]) == "last"
  expect paths(["lstat('cur/', 0x1)"]) == "cur pkg/deep"
  expect paths(["chdir('cur')", "stat('../data', 0x1)"]) == "cur pkg/data pkg/deep"
  expect paths(["stat('none/../data', 0x1) = ENOENT"]) == "-none"
}

test "a link that leads nowhere, or in a circle, is found" {
  link("none", "broken")
  link("circle", "circle")
  expect paths(["stat('broken', 0x1) = ENOENT"]) == "broken -none"
  expect paths(["stat('circle', 0x1) = ELOOP"]) == "circle"
}

test "a link that's newer than the run isn't trusted to say what the run found" {
  var trace = begin()
  _ = tasks.sleep(5s)
  link("data", "new")
  play(edit trace, ["open('new', O_RDONLY) = 3</here/pkg/data>"])
  expect spell(trace.footprint.report()) == "new pkg/data"
}

test "a call that fails depends on what stopped it" {
  expect paths(["open('data', O_WRONLY) = EACCES", "mkdir('pkg', 0777) = EEXIST"]) == "data pkg"
  expect paths(["open('out/a', O_WRONLY|O_CREAT) = ENOENT"]) == "-out"
  expect paths(["rename('data', 'out/a') = ENOENT"]) == "data -out"
  expect paths(["readlink('gone', 0x1, 9) = EINVAL"]) == "gone -gone"
}

test "the kernel's files and our own are left out, but not a file that's opened through them" {
  expect paths(["stat('/sys/a', 0x1)", "stat('.rerun/a', 0x1)", "stat('/dev/pts/1', 0x1)"]) == ""
  expect paths(["open('/proc/self/cwd/data', O_RDONLY) = 3</here/data>"]) == "data"
}

test "a pattern hides a path by any name in it, even that of the folder that it starts from" {
  lines = each<List<Str>>(
    ["stat('pkg/data', 0x1)", "stat('/here/pkg/none', 0x1) = ENOENT"],
    ["chdir('pkg')", "chdir('deep')", "stat('x', 0x1)"],
    ["open('pkg', O_RDONLY) = 3</here/pkg>", "getdents64(3</here/pkg>, 0x1, 9) = 48"],
  )
  expect paths(lines + ["stat('/here/data', 0x1)"], ["pkg", "here"]) == "data"
}

test "a pattern goes by a link's name, and not by its target's" {
  link("pkg/deep", "cur")
  expect paths(["stat('cur/x', 0x1)"], ["deep"]) == "cur pkg/deep/x"
  expect paths(["chdir('cur')", "stat('x', 0x1)"], ["deep"]) == "cur pkg/deep pkg/deep/x"
  expect paths(["chdir('cur')", "stat('x', 0x1)"], ["cur"]) == ""
}

test "a folder that's also reached by a hidden path isn't hidden" {
  link("pkg/deep", "cur")
  var lines: List<Str> = ["fork() = 2", "chdir('cur')", "2 chdir('pkg/deep')"]
  if each(true, false) { lines.swap(1, 2) }
  expect paths(lines + ["stat('x', 0x1)"], ["deep"]).ends_with("deep/x")
  expect paths(lines + ["2 stat('x', 0x1)"], ["cur"]).ends_with("deep/x")
}
