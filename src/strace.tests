// Returns each event in short, and whether the trace was whole.
fn read(lines: [Str], chunk_size: Size = 4096) -> (List<Text>, Bool) {
  var reader = Reader.new(), events = List<Text>()
  for chunk in lines.join("\n").bytes.chunks(chunk_size) {
    reader.add(chunk)
    while reader.next() is some(event) { events.push(describe(event)) }
  }

  reader.close()
  while reader.next() is some(event) { events.push(describe(event)) }
  (events, reader.is_whole())
}

fn describe(event: Event) -> Text {
  match event {
    :called(call) => "{call.pid} {call.name} {call.arguments} {call.result}"
    :forked(fork) => "{fork.parent} forks {fork.child else 0}"
    :gone(pid) => "{pid} gone"
  }
}

const sample = """
  1  fork() = 2
  1  vfork( <unfinished ...>
  2  vfork( <unfinished ...>
  4  access(a,  <unfinished ...>
  3  chdir(b) = 0
  4  <... access resumed>F_OK) = 0
  2  <... vfork resumed>) = 3
  1  <... vfork resumed>) = 4
  4  +++ killed by SIGKILL +++
  1  --- SIGCHLD \{si_signo=SIGCHLD} ---
  1  exit_group(0)     = ?
  2  acce
  """

test "a fork comes before its child's calls, however the output is split" {
  (events, is_whole) = read(sample.lines(), each(1..40))
  expect is_whole
    and events == [
      "1 forks 2", "1 forks 4", "2 forks 3", "3 chdir b 0", "4 access a, F_OK 0", "4 gone",
      "1 exit_group 0 ?",
    ]
}

test "a trace that stops before the command's end isn't whole" {
  end = sample.size - "2  acce".size
  for size in 0..end { expect not read([sample.first_bytes(size)]).1 }
  expect not read(["1 fork() = 2", "2 exit_group(0) = ?", "2 +++ exited with 0 +++", ""]).1
}

test "one line that makes no sense spoils a trace" {
  var lines = sample.lines()
  bad = each(
    "strace: out of memory",
    "1 nonsense",
    "2 access(a, F_OK <detached ...>",
    "1 +++ what +++",
    "1 <... stat resumed>) = 0",
    "1 clone(flags=CLONE_UNTRACED) = 9",
  )
  lines.insert(each(1..lines.size), bad)
  expect not read(lines).1
}

test "any thread can end the command, but the end of one thread doesn't" {
  thread = "1 clone(flags=CLONE_FS|CLONE_THREAD"
  expect read(["{thread} <unfinished ...>", "2 exit_group(0) = ?", ""]).1
  expect not read(["{thread}) = 2", "1 exit(0) = ?", ""]).1
  expect read(["{thread}) = 2", "1 exit(0) = ?", "2 exit(0) = ?", ""]).1
}

test "a thread that runs a program takes over its process" {
  (events, is_whole) = read([
    "1 clone(flags=CLONE_FS|CLONE_THREAD) = 2",
    "2 execve(a <{each("pid changed to 1", "unfinished")} ...>",
    "1 +++ superseded by execve in pid 2 +++",
    "1 <... execve resumed>) = -1 (errno 18446744073709551595)",
    "1 exit_group(0) = ?",
    "",
  ])
  expect is_whole and events[1..] == ["2 execve a 0", "2 forks 1", "2 gone", "1 exit_group 0 ?"]
}

test "strace's warning after that is no harm, even in the middle of a line" {
  start: List<Str> = [
    "1 clone(flags=CLONE_FS|CLONE_THREAD) = 2",
    "2 execve(a <unfinished ...>",
    "1 +++ superseded by execve in pid 2 +++",
  ]
  warning = "strace: pid 1: exiting, ptrace_syscall_info.op == 1"
  end: List<Str> = ["1 exit_group(0) = ?", ""]
  resumed = "1 <... execve resumed>) = 12"
  expect read(start + ["3 access(a{warning}", ") = 0", resumed] + end).1
  expect not read(start + [resumed, warning] + end).1
}
