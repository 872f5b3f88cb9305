// Follows one traced run: which folder each of its processes is in, and which paths they use.
import io
import ./calls
import ./footprint { Footprint }
import ./ignore { Patterns }
import ./lessons { Lessons }
import ./lookup
import ./path_text
import ./strace { Call, Event, Reader, Unreadable }

pub type Trace {
  pub readonly reader: Reader = Reader.new(),
  pub readonly footprint: Footprint,
  first_folder: Text?,  // until the first process takes it
  // The folders of the processes whose last call was a fork. If one was killed just then, strace
  // names no child for it, or the wrong one.
  last_forks: Map<Int, Text?> = Map(),
  processes: Map<Int, Process> = Map(),
  families: Int = 0,
  is_understood: Bool = true,
  pub readonly is_abandoned: Bool = false,
}

// The processes of a family share one working folder, as threads do.
data Process { family: Int, folder: Text? }

// strace may swallow the first call that it traces after a thread has run a program. Each runtime
// makes one of these before it looks at any path but /etc/ld.so.preload, which the shell did too.
const first_calls: List<Text> = ["set_tid_address", "sched_getaffinity"]

// strace's arguments. The trace comes on standard error, and all the command's output on standard
// output.
pub fn arguments(command: Str, with_reads: Bool) -> List<Text> {
  var names = calls.names(with_reads)
  names += ["fork", "vfork", "clone", "clone3", "unshare", "exit", "exit_group"] + first_calls
  if with_reads { names += ["ioctl", "io_submit"] }
  [
    // The command stays our own child, so its signals and its end are as they'd be untraced.
    "--daemonize=pgroup",
    "--interruptible=never_tstp",
    "--follow-forks",
    "--seccomp-bpf",  // The calls that aren't traced then cost nothing.
    "--trace={names.map(name => "?{name}").join(",")}",
    "--inject=io_uring_setup:error=ENOSYS",  // What's opened through a ring can't be seen.
    "--output=/dev/stderr",
    "--quiet=attach,personality",
    "--decode-fds=path",
    "--strings-in-hex=all",
    "--string-limit=0",  // Paths are always whole.
    "--verbose=clone3,openat2,bind",
    "sh",
    "-c",
    "exec sh -c \"$1\" 2>&1",
    "sh",
    copy command,
  ]
}

pub fn Trace.new(
  project: Str,
  patterns: Patterns = Patterns.empty(),
  take earlier: Lessons = Lessons {},
  take earlier_reads: Set<Text> = Set(),
) -> Trace {
  Trace {
    footprint: Footprint.new(project, patterns, earlier, earlier_reads, Clock.now()),
    first_folder: project,
  }
}

pub fn Trace.is_whole(self) -> Bool { @reader.is_whole() and @is_understood }

pub fn Trace.add(edit self, bytes: [u8]) {
  @reader.add(bytes)
  @take_events()
}

pub fn Trace.close(edit self) {
  @reader.close()
  @take_events()
}

// Returns true, once, if strace has left the command running. Each call that it traced then fails,
// even `exit`, so the command may never end.
pub fn Trace.check_abandoned(edit self) -> Bool {
  if @is_abandoned { return false }
  root = @reader.root else return false
  status = io.read(lookup.on_disk("/proc/{root}/status")) catch _ { [] }
  has_ended = status.contains("\nState:\tZ") or status.contains("\nState:\tX")
  @is_abandoned = @reader.has_given_up or (status.contains("\nTracerPid:\t0\n") and not has_ended)
  @is_abandoned
}

pub fn Trace.new_reads(edit self) -> Set<Text> { @footprint.new_reads() }

fn Trace.take_events(edit self) {
  while @reader.next() is some(event) {
    @apply(event) catch _ { @is_understood = false }
  }
}

fn Trace.apply(edit self, event: Event) {
  match event {
    :forked(fork) => {
      var process = @process(fork.parent)
      if not fork.shares_folder { process.family = @new_family() }
      @last_forks[fork.parent] = process.folder
      @processes[fork.child else return] = process
    }
    :called(call) => @apply_call(call)
    :gone(pid) => _ = @processes.swap_remove(pid)
  }
}

fn Trace.apply_call(edit self, call: Call) {
  Process { family, folder } = @process(call.pid)
  @last_forks.swap_remove(call.pid)
  if call.name is "exit" | "exit_group" or first_calls.has(call.name) { return }
  if call.name is "ioctl" | "io_submit" {
    is_read = call.name == "io_submit" or call.arguments.contains("FICLONE")
    if is_read and not call.result.starts_with("-1") { @footprint.note_unseen_read() }
    return
  }

  if call.name == "unshare" {
    if leaves_family(call) {
      @processes.put(call.pid, Process { family: @new_family(), folder })
    }

    return
  }

  var shown = copy folder
  decoded = calls.decode(call, edit shown)
  if shown != folder { @move(family, shown) }
  access = decoded else return
  (path, new_path) = @footprint.note(access)
  if access.verb is :rename and new_path is some(it) { @follow_rename(path, it) }
  if access.verb is :run { @footprint.note_interpreters(path, shown) }
  if access.verb is :enter and access.error is none { @move(family, path) }
}

fn leaves_family(call: Call) -> Bool {
  call.result == "0"
    and call.arguments.split('|').any(flag => flag is "CLONE_FS" | "CLONE_NEWNS" | "CLONE_NEWUSER")
}

fn Trace.process(edit self, pid: Int) -> Process {
  if not @processes.has(pid) {
    folder = if @first_folder.take() is some(first) { some(first) } else { @orphans_folder() }
    @processes[pid] = Process { family: @new_family(), folder }
  }

  @processes[pid]
}

// Returns none if its parent may have been in several.
fn Trace.orphans_folder(self) -> Text? {
  folders = @last_forks.values()
  first = folders.first() else fail Unreadable {}
  if folders.all(folder => folder == first) { first } else { none }
}

fn Trace.new_family(edit self) -> Int {
  @families += 1
  @families
}

fn Trace.move(edit self, family: Int, folder: Text?) {
  for _, edit process in @processes {
    if process.family == family { process.folder = folder }
  }
}

fn Trace.follow_rename(edit self, from: Str, to: Str) {
  for _, edit process in @processes {
    rest = path_text.below(process.folder else continue, from) else continue
    process.folder = "{to}{rest}"
  }
}
