import system { Disks }
import ./playback { paths }

with Fs, Disk, Disks, FileInfo, FileControl = playback.project()

test "a process has its own working folder, and its threads share it" {
  (start, expected) =
    each(("fork() = 2", "data pkg"), ("clone(flags=CLONE_FS|CLONE_THREAD) = 2", "pkg pkg/data"))
  expect paths([start, "2 chdir('pkg')", "stat('data', 0x1)"]) == expected
  expect paths([start, "2 unshare(CLONE_FS)", "2 chdir('pkg')", "stat('data', 0x1)"]) == "data pkg"
  expect paths(["fchdir(3</here/pkg>)", start, "2 stat('data', 0x1)"]) == "pkg pkg/data"
  expect paths(["chdir('none') = ENOENT", "stat('data', 0x1)"]) == "data -none"
}

test "a process that nobody started spoils a trace, unless a parent died in a fork" {
  asks = "9 stat('data', 0x1)"
  expect paths(["fork() = 2", "chdir('.')", asks]) == "not whole"
  dies = "2 fork() = {each("?", "231", "-1 (errno 18446744073709551414)")}"
  expect paths(["fork() = 2", "2 chdir('pkg')", dies, "stat('data', 0x1)", asks])
    == "data pkg pkg/data"
}

test "a process whose folder isn't known can't be traced by relative paths" {
  start: List<Str> = ["fork() = 2", "2 chdir('pkg')", "2 fork() = ?"]
  expect paths(start + ["9 stat('/here/data', 0x1)"]) == "data pkg"
  expect paths(start + ["9 stat('data', 0x1)"]) == "not whole"
}

test "a script's interpreters count, from the folder of the process that ran it" {
  Fs.files["script"] = copy "#!./data\n".bytes
  Fs.files["pkg/data"] = copy "#!/here/none\n".bytes
  expect paths(["execve('script', 0x1, 0x2)"]) == "data script"
  expect paths(["chdir('pkg')", "execve('/here/script', 0x1, 0x2) = ENOENT"])
    == "pkg pkg/data script -none"
}
