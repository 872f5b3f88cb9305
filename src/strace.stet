// Reads strace's output as it arrives, and says whether it covers the whole run.

// Every string in a call is in hex, so its commas and brackets are all strace's own.
pub data Call { pid: Int, name: Text, arguments: Text, result: Text }

pub data Fork { parent: Int, child: Int?, shares_folder: Bool, is_thread: Bool }

pub type Event = called(Call) | forked(Fork) | gone(Int)

pub data Unreadable {}

pub type Reader {
  partial: List<u8> = [],          // a line that hasn't ended yet
  pub readonly root: Int? = none,  // the command's own process
  live: Set<Int> = Set(),
  unfinished: Map<Int, Text> = Map(),  // the first halves of calls, by pid
  // A child's calls may be printed before the fork says who it is, so the events after a fork wait
  // here until that's known.
  events: Deque<Event> = Deque(),
  events_taken: Int = 0,
  open_forks: Map<Int, Int> = Map(),  // the number of each one's event, by its parent
  has_lost_parent: Bool = false,      // One was killed in the middle of a fork.
  threads: Set<Int> = Set(),          // of the root
  has_ended: Bool = false,
  is_garbled: Bool = false,
  pub readonly has_given_up: Bool = false,  // strace has lost hold of a process, and is quitting.
  was_signaled: Bool = false,               // the root, by anything but a child's end
  pub readonly complaint: Text? = none,     // the last thing that strace said before it began
}

pub fn Reader.new() -> Reader { Reader {} }

// strace prints each call before it lets the caller go on. So once it has shown the command's end,
// it has shown all that the command's result can depend on.
pub fn Reader.is_whole(self) -> Bool { @has_ended and not @is_garbled }

// Returns true if the trace stops with the command alive and well.
pub fn Reader.is_cut_off(self) -> Bool { not @has_ended and not @was_signaled }

pub fn Reader.add(edit self, bytes: [u8]) {
  var rest = bytes
  while rest.cut('\n') is (end, some(after)) {
    @partial.extend(end)
    line = replace(edit @partial, []).utf8_lossy()
    if line.cut_text("strace: pid ") is (start, some(warning)) and @is_expected(warning) {
      @partial.extend(start)  // A warning may land in the middle of a line.
    } else {
      @read_line(line) catch _ { @is_garbled = true }
    }

    rest = after
  }

  @partial.extend(rest)
}

// When a thread runs a program, strace takes the next call's start for the end of that one.
fn Reader.is_expected(self, warning: Str) -> Bool {
  pid = warning.strip_suffix(": exiting, ptrace_syscall_info.op == 1")?.to_int() else return false
  @unfinished.get(pid) == "???("
}

// strace is killed with whatever the command left running, so its last line may be cut short.
pub fn Reader.close(edit self) {
  if @partial.first() is some(byte) and not byte.is_digit() { @is_garbled = true }
  @open_forks.clear()
}

pub fn Reader.next(edit self) -> Event? {
  if @open_forks.any((_, number) => number == @events_taken) { return none }
  event = try @events.pop_front()
  @events_taken += 1
  @look_for_end(event)
  event
}

fn Reader.look_for_end(edit self, event: Event) {
  match event {
    :forked(fork) => if fork.is_thread and @threads.has(fork.parent) {
      @threads.add(fork.child else return)
    }
    :called(call) => if call.name is "exit" | "exit_group" and @threads.swap_remove(call.pid) {
      if call.name == "exit_group" or @threads.is_empty() { @has_ended = true }
    }
    :gone(pid) => {
      @threads.swap_remove(pid)
      if pid == @root { @has_ended = true }
    }
  }
}

fn Reader.read_line(edit self, line: Str) {
  if @root is not none and line.contains("strace: ptrace(") { @has_given_up = true }
  (digits, rest) = line.cut(' ')
  pid = digits.to_int() else {
    if @root is not none { fail Unreadable {} }
    @complaint = line
    return
  }

  @meet(pid)
  text = (rest else "").trim_start()
  if text.strip_prefix("--- ") is some(signal) {
    if @threads.has(pid) and not signal.starts_with("SIGCHLD") { @was_signaled = true }
    return
  }

  if text.strip_prefix("+++ ") is some(news) { return @read_end(pid, news) }
  if text.starts_with("<... ") {
    start = @unfinished.swap_remove(pid) else fail Unreadable {}
    end = text.cut_text(" resumed>").1 else fail Unreadable {}
    return @end_call(pid, "{start}{end}")
  }

  @begin_call(pid, text)
  if text.ends_with(" <unfinished ...>") or text.contains(" <pid changed to ") {
    @unfinished[pid] = text.cut_last_text(" <").0
  } else {
    @end_call(pid, text)
  }
}

fn Reader.meet(edit self, pid: Int) {
  if not @live.add(pid) { return }
  if @root is none {
    @root = pid
    @threads.add(pid)
  } else if not @has_lost_parent and @open_forks.keys() is [parent] {
    @close_fork(parent, pid)
  }
}

fn Reader.read_end(edit self, pid: Int, news: Str) {
  var gone = pid
  if news.strip_prefix("superseded by execve in pid ") is some(rest) {
    // A thread has run a program, which takes over the pid. The call's result will be nonsense.
    gone = rest.cut(' ').0.to_int() else fail Unreadable {}
    start = @unfinished.swap_remove(gone) else fail Unreadable {}
    @end_call(gone, "{start}) = 0")
    @events.push_back(:forked(Fork {
      parent: gone,
      child: pid,
      shares_folder: true,
      is_thread: true,
    }))

    @drop_call(pid)
    @unfinished[pid] = "???("
  } else if not news.starts_with("exited with ") and not news.starts_with("killed by ") {
    fail Unreadable {}
  }

  @drop_call(gone)
  @live.swap_remove(gone)
  @events.push_back(:gone(gone))
}

fn Reader.drop_call(edit self, pid: Int) {
  @unfinished.swap_remove(pid)
  if @open_forks.swap_remove(pid) is not none { @has_lost_parent = true }
}

fn Reader.begin_call(edit self, pid: Int, text: Str) {
  if @unfinished.has(pid) { fail Unreadable {} }
  if not is_fork(text.cut('(').0) { return }
  if text.contains("CLONE_UNTRACED") { fail Unreadable {} }
  @open_forks[pid] = @events_taken + @events.size
  shares_folder = text.contains("CLONE_FS")
  is_thread = text.contains("CLONE_THREAD")
  @events.push_back(:forked(Fork { parent: pid, child: none, shares_folder, is_thread }))
}

fn Reader.end_call(edit self, pid: Int, text: Str) {
  (start, some(result)) = text.cut_last_text(" = ") else fail Unreadable {}
  (name, some(rest)) = start.cut('(') else fail Unreadable {}
  arguments = rest.trim_end().strip_suffix(")") else fail Unreadable {}
  if name == "???" { return }  // Its caller was killed before strace could look.
  if not is_fork(name) {
    return @events.push_back(:called(Call { pid, name, arguments, result }))
  }

  if result.starts_with("?") and not result.contains("ERESTART") { return @drop_call(pid) }
  child = result.to_int()
  if child is some(it) { @live.add(it) }
  @close_fork(pid, child)
}

fn Reader.close_fork(edit self, parent: Int, child: Int?) {
  number = @open_forks.swap_remove(parent) else return
  if edit @events[number - @events_taken] is :forked(fork) { fork.child = child }
}

fn is_fork(name: Str) -> Bool { name is "fork" | "vfork" | "clone" | "clone3" }
