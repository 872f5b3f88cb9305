import ./printed

fn call(line: Str) -> Call {
  (start, result) = printed.in_hex(line).cut_text(") = ")
  (name, arguments) = start.cut('(')
  Call { pid: 1, name, arguments: arguments else "", result: result else "" }
}

fn decoded(line: Str) -> Access? {
  var folder: Text? = "/cwd"
  decode(call(line), edit folder)
}

test "a path starts from the working folder, or from the one that the call names" {
  (line, folder, path) = each(
    ("access('a, b)', F_OK) = 0", "/cwd", "a, b)"),
    ("newfstatat(AT_FDCWD</other>, 'é', 0x1, 0) = 0", "/other", "é"),
    ("newfstatat(AT_FDCWD, 'a', 0x1, 0) = 0", "/cwd", "a"),
    ("newfstatat(AT_FDCWD</cwd (deleted)>, '.', 0x1, 0) = 0", "/cwd", "."),
    ("statx(3</open>, 'a', 0, STATX_ALL, 0x1) = 0", "/open", "a"),
    ("newfstatat(99, '/a', 0x1, 0) = 0", "/", "/a"),
    ("getdents64(3</open>, 0x1, 32768) = 48", "/open", ""),
    ("bind(3<socket:[1]>, \{sa_family=AF_UNIX, sun_path='a'}, 4) = 0", "/cwd", "a"),
  )
  expect decoded(line)?.operand == Operand { folder, path }
}

test "a name may hold any bytes" (name: List<u8>) {
  hex = name.map(byte => "\\x{Int(byte).hex(2)}").join("")
  expect system.encode_file_name(quoted("\"{hex}\"")) == name
}

test "an open has its flags, and its error or the file that it gave" {
  found = decoded("openat2(AT_FDCWD, 'a', \{flags=O_RDWR|O_NOFOLLOW, resolve=0}, 24) = 3</b>")
  expect found is some(it) and it.has("O_RDWR") and not it.follows and it.opened == "/b"
  missed = decoded("open('a', O_RDONLY) = -1 ENOENT (No such file or directory)")
  expect missed is some(it) and it.error == "ENOENT" and it.follows and it.opened is none
}

test "a call may have a second path" {
  renamed = decoded("renameat(3</a>, 'b', 4</c>, 'd') = 0")
  expect renamed?.new_name == Operand { folder: "/c", path: "d" }
  linked = decoded("symlinkat('../a', 3</b>, 'c') = 0")
  expect linked?.target == "../a" and linked?.operand == Operand { folder: "/b", path: "c" }
}

expect decoded("ftruncate(3</a>, 0) = 0")?.verb == :empty
expect decoded("ftruncate(3</a>, 10) = 0")?.verb == :write

test "some calls look at no path" {
  line = each(
    "newfstatat(1</log>, '', 0x1, AT_EMPTY_PATH) = 0",
    "utimensat(1</log>, NULL, NULL, 0) = 0",
    "access('', F_OK) = -1 ENOENT (No such file or directory)",
    "access('long'..., F_OK) = -1 ENAMETOOLONG (File name too long)",
    "access(0x1, F_OK) = -1 EFAULT (Bad address)",
    "open('fifo', O_RDONLY) = ? ERESTARTSYS (To be restarted if SA_RESTART is set)",
    "bind(3<socket:[1]>, \{sa_family=AF_UNIX, sun_path=@'a'}, 4) = 0",
    "openat(3<pipe:[1]>, 'a', O_RDONLY) = -1 ENOTDIR (Not a directory)",
    "mmap(NULL, 8192, PROT_READ, MAP_PRIVATE|MAP_ANONYMOUS, -1, 0) = 0x1",
    "chroot('a') = -1 EPERM (Operation not permitted)",
    "syscall_0x1ce(0x1, 0x2) = 0",
  )
  expect decoded(line) is none
}

test "a call that may have used a path that we can't tell isn't understood" {
  line = each(
    "access(0x7ffd78b95ee0, F_OK) = 0",
    "access(\"abcd\", F_OK) = 0",
    "openat(3, 'a', O_RDONLY) = 4",
    "openat(3</a>) = 4",
    "chroot('a') = 0",
    "syscall_0x1d0(0x1, 0x2) = 0",
  )
  expect decoded(line) fails Unreadable {}
}
