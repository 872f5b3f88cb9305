// The system calls that are traced, and what each one does to a path.
import codec
import system
import ./strace { Call, Unreadable }

pub type Verb =
  | ask
  | open
  | run
  | enter
  | list
  | read
  | write  // It changes a file's bytes or its metadata, and learns nothing.
  | empty
  | make_file
  | make_folder
  | make_link
  | remove
  | rename
  | link
  | escape  // After this, paths no longer mean to the run what they do to us.

// `layout` has a letter for each argument: p for a path, d for the folder that the next path starts
// from, f for an open file, t for a link's target, s for a socket's address, and - for any other.
// `follows` says whether a link at the path's end is followed, unless the flags say otherwise.
table Syscall       | verb: Verb   | layout: Str | follows: Bool {
  stat              | :ask         | "p"         | true
  stat64            | :ask         | "p"         | true
  lstat             | :ask         | "p"         | false
  lstat64           | :ask         | "p"         | false
  newfstatat        | :ask         | "dp"        | true
  fstatat64         | :ask         | "dp"        | true
  statx             | :ask         | "dp"        | true
  statfs            | :ask         | "p"         | true
  statfs64          | :ask         | "p"         | true
  access            | :ask         | "p"         | true
  faccessat         | :ask         | "dp"        | true
  faccessat2        | :ask         | "dp"        | true
  readlink          | :ask         | "p"         | false
  readlinkat        | :ask         | "dp"        | false
  getxattr          | :ask         | "p"         | true
  lgetxattr         | :ask         | "p"         | false
  listxattr         | :ask         | "p"         | true
  llistxattr        | :ask         | "p"         | false
  inotify_add_watch | :ask         | "-p"        | true
  name_to_handle_at | :ask         | "dp"        | false
  open              | :open        | "p"         | true
  openat            | :open        | "dp"        | true
  openat2           | :open        | "dp"        | true
  creat             | :empty       | "p"         | true
  execve            | :run         | "p"         | true
  execveat          | :run         | "dp"        | true
  chdir             | :enter       | "p"         | true
  fchdir            | :enter       | "f"         | true
  getdents          | :list        | "f"         | true
  getdents64        | :list        | "f"         | true
  read              | :read        | "f"         | true
  pread64           | :read        | "f"         | true
  readv             | :read        | "f"         | true
  preadv            | :read        | "f"         | true
  preadv2           | :read        | "f"         | true
  mmap              | :read        | "----f"     | true
  mmap2             | :read        | "----f"     | true
  sendfile          | :read        | "-f"        | true
  sendfile64        | :read        | "-f"        | true
  splice            | :read        | "f"         | true
  copy_file_range   | :read        | "f"         | true
  chmod             | :write       | "p"         | true
  fchmodat          | :write       | "dp"        | true
  chown             | :write       | "p"         | true
  lchown            | :write       | "p"         | false
  fchownat          | :write       | "dp"        | true
  utimensat         | :write       | "dp"        | true
  truncate          | :empty       | "p"         | true
  truncate64        | :empty       | "p"         | true
  ftruncate         | :empty       | "f"         | true
  ftruncate64       | :empty       | "f"         | true
  mknod             | :make_file   | "p"         | false
  mknodat           | :make_file   | "dp"        | false
  bind              | :make_file   | "-s"        | false
  mkdir             | :make_folder | "p"         | false
  mkdirat           | :make_folder | "dp"        | false
  symlink           | :make_link   | "tp"        | false
  symlinkat         | :make_link   | "tdp"       | false
  unlink            | :remove      | "p"         | false
  unlinkat          | :remove      | "dp"        | false
  rmdir             | :remove      | "p"         | false
  rename            | :rename      | "pp"        | false
  renameat          | :rename      | "dpdp"      | false
  renameat2         | :rename      | "dpdp"      | false
  link              | :link        | "pp"        | false
  linkat            | :link        | "dpdp"      | false
  chroot            | :escape      | ""          | false
  pivot_root        | :escape      | ""          | false
  mount             | :escape      | ""          | false
  move_mount        | :escape      | ""          | false
  setns             | :escape      | ""          | false
  open_by_handle_at | :escape      | ""          | false
  io_uring_setup    | :escape      | ""          | false
}

pub fn names(with_reads: Bool) -> List<Text> {
  Syscall.all
    .filter(syscall => with_reads or syscall.verb is not :read)
    .map(syscall => copy syscall.name)
}

// `folder` is the real path that `path` starts from. If `path` is empty, it's the open file itself.
pub data Operand { folder: Text, path: Text, is_removed: Bool = false }

pub data Access {
  verb: Verb,
  operand: Operand,
  follows: Bool = true,
  flags: List<Text> = [],
  error: Text? = none,   // such as ENOENT
  opened: Text? = none,  // the real path of what an `open` gave
  target: Text = "",     // of a new link
  new_name: Operand? = none,
}

pub fn Access.has(self, flag: Str) -> Bool { @flags.any(it => it == flag) }

// Returns none if the call did nothing with a path. `working_folder` is the caller's, as far as
// it's known, and is put right if strace shows it.
pub fn decode(call: Call, edit working_folder: Text?) -> Access? {
  if call.result.starts_with("?") { return none }  // It was interrupted, or its caller was killed.
  error = copy call.result.strip_prefix("-1 ")?.cut(' ').0
  if error is some("EFAULT" | "EBADF" | "ENOSYS") { return none }
  syscall = Syscall.from_name(call.name) else {
    if is_harmless(call.name) { return none }
    fail Unreadable {}
  }

  if syscall.verb is :escape and error is none { fail Unreadable {} }
  arguments = call.arguments.split_text(", ").list()
  if arguments.size < syscall.layout.size { fail Unreadable {} }
  var operands = List<Operand>(), target = ""
  for at, letter in syscall.layout.bytes {
    argument = arguments[at]
    if argument is "NULL" | "-1" or (error is not none and argument.ends_with("\"...")) {
      return none
    }

    match letter {
      'p' => {
        folder = if at > 0 and syscall.layout[at - 1] == 'd' { arguments[at - 1] } else { "" }
        operands.push(operand(folder, quoted(argument), edit working_folder))
      }
      'f' => operands.push(operand(argument, "", edit working_folder))
      't' => target = quoted(argument)
      's' => {
        address = try call.arguments.cut_text("sun_path=\"").1
        operands.push(operand("", unhex(address.cut('"').0), edit working_folder))
      }
      else => {}
    }
  }

  // A descriptor may be of a pipe, a socket or the like.
  if operands.any(it => not it.folder.starts_with("/")) { return none }
  first = try operands.first()
  if first.path.is_empty() and (error is not none or syscall.verb is :ask | :write) { return none }
  flags = arguments[syscall.layout.size..].flat_map(
    argument => argument.trim_prefix("\{flags=").split('|').map(flag => copy flag)
  )
  is_resized = syscall.verb is :empty and syscall is not :creat and flags.first() != "0"
  Access {
    verb: if is_resized { :write } else { syscall.verb },
    operand: first,
    follows: follows(syscall, flags),
    flags,
    error: if error is none and not is_success(syscall, call.result) { "unknown" } else { error },
    opened: if syscall.verb is :open { opened_path(call.result) } else { none },
    target,
    new_name: operands.get(1),
  }
}

// strace prints the calls that are newer than it is by their numbers. These read no path.
fn is_harmless(name: Str) -> Bool {
  number = name.strip_prefix("syscall_0x")?.parse_digits(16)
  number is some(335 | 336 | 441..=463 | 466 | 469)
}

// If a caller is killed as its call ends, strace may print some other call's result.
fn is_success(syscall: Syscall, result: Str) -> Bool {
  result == "0"
    or syscall.verb is :list | :read
    or (syscall.verb is :open | :empty and result.has('<'))
    or syscall is :readlink | :readlinkat | :inotify_add_watch
    or syscall.name.ends_with("xattr")
}

fn follows(syscall: Syscall, flags: [Text]) -> Bool {
  if flags.any(flag => flag is "AT_SYMLINK_FOLLOW") { return true }
  syscall.follows and not flags.any(flag => {
    flag is "AT_SYMLINK_NOFOLLOW" | "O_NOFOLLOW" | "O_EXCL" | "IN_DONT_FOLLOW"
  })
}

// `descriptor` is empty if the call takes none.
fn operand(descriptor: Str, path: Str, edit working_folder: Text?) -> Operand {
  shown = shown_path(descriptor)
  is_working_folder = descriptor.is_empty() or descriptor.starts_with("AT_FDCWD")
  if is_working_folder and shown is some(folder) {
    if folder != "{working_folder else ""} (deleted)" { working_folder = folder }
  }

  if path.starts_with("/") { return Operand { folder: "/", path } }
  folder = if is_working_folder { working_folder } else { shown }
  Operand {
    folder: folder else fail Unreadable {},
    path,
    is_removed: descriptor.ends_with("(deleted)"),
  }
}

fn opened_path(result: Str) -> Text? {
  if result.ends_with("(deleted)") { return none }
  path = try shown_path(result)
  if path.starts_with("/") { path } else { none }
}

// A descriptor is printed as 3<PATH>.
fn shown_path(descriptor: Str) -> Text? {
  rest = try descriptor.cut('<').1
  unhex(rest.cut('>').0)
}

// If strace can't read the caller's memory, it prints an address.
fn quoted(argument: Str) -> Text {
  unhex(argument.strip_prefix("\"")?.strip_suffix("\"") else fail Unreadable {})
}

fn unhex(text: Str) -> Text {
  bytes = codec.from_hex(text.replace("\\x", "").bytes) else fail Unreadable {}
  if text.size != 4 * bytes.size { fail Unreadable {} }
  system.decode_file_name(bytes)
}
