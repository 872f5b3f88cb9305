// The test commands that are running, and the files that they write.
import children
import error
import exec
import file_details
import fnv
import io
import system
import tasks
import ./footprint { Footprint }
import ./ignore { Patterns }
import ./lessons { Lessons }
import ./litter { Litter }
import ./lookup
import ./record { Failure, Outcome }
import ./report { Bookmark, Report }
import ./trace { Trace }

// How long a command has to clean up, between SIGTERM and SIGKILL.
pub const grace = 2s

// A command may have handed its output to a server, which holds the pipe open after it has ended.
const read_after = 200ms

// Most disks allow a file's name 255 bytes, and an encrypted home folder may allow only 143.
const max_stem_bytes = 100

pub type Runs {
  commands: children.Children<Text>,
  time_limit: Duration,
  patterns: Patterns,
  is_traced: Bool,
  logs: Map<Text, io.File> = Map(),
  bookmarks: Map<Text, Bookmark> = Map(),
  traces: Map<Text, Trace> = Map(),
  lessons: Map<Text, Lessons> = Map(),  // from each test's last traced run
  bygone: Map<Text, Bygone> = Map(),    // the same
  // The commands that have been started, until `next_ended` returns them. Some may be stopping.
  pub readonly alive: ProofOnly<SpecSet<Text>> = proof_only(SpecSet<Text>()),
}

data Bygone { litter: Litter, ended: MonotonicTime }

pub const untraced = "it couldn't be traced"

// A traced run's `report` has the paths from its trace as well as those that it `reported`.
pub data Ended {
  name: Text,
  outcome: Outcome,
  report: Report,
  has_lost_trace: Bool = false,
  footprint: Footprint? = none,
  reported: Set<Text> = Set(),
}

// This is a subfolder so that a test's output doesn't wake the watch on our own folder.
pub fn folder() -> Path { "{lookup.own_path}/tests" }

pub fn file_of(name: Str, extension: Str) -> Path { "{folder()}/{file_name(name, extension)}" }

// A hash tells names apart if they're cut short, or if the disk may ignore their case.
fn file_name(name: Str, extension: Str) -> Text {
  stem = name.percent_encode()
  if stem.size <= max_stem_bytes and name == name.lower_ascii() { return "{stem}.{extension}" }
  "{stem.first_bytes(max_stem_bytes)}+{fnv.hash_64(name.bytes).hex(16)}.{extension}"
}

// If our folder is cleaned during a run, the command's next line may begin a new report, which
// lacks the earlier ones. Only the start of a run makes this file, so its absence gives that away.
fn marker_of(name: Str) -> Path { file_of(name, "started") }

// Returns enough of a test's output to fill a screen, or else why it can't be read.
pub fn end_of_output(name: Str) -> Text {
  read_end(file_of(name, "log"), 16 << 10).utf8_lossy() catch e { "{e}" }
}

fn read_end(path: Path, max_bytes: Size) -> List<u8> {
  file = io.open(path)
  var end = List.filled(max_bytes, u8(0))
  size = file.read_at(max(file.size() - max_bytes, 0), edit end)
  end.truncate(size)
  end
}

pub fn Runs.new(
  time_limit: Duration,
  take patterns: Patterns = Patterns.empty(),
  is_traced: Bool = false,
) -> Runs {
  Runs { commands: children.Children<Text>.new(0), time_limit, patterns, is_traced }
}

// Traces a command that does nothing, and fails unless that works.
pub fn check_tracing() {
  result = exec.run(
    traced(":", with_reads: false),
    exec.Start { group: :tree(0s) },
    timeout: 30s,
  ) catch e {
    e.result
  }

  var seen = Trace.new("/")
  seen.add(result.error)
  seen.close()
  if result.status is :exited(0) and seen.is_whole() { return }
  reason = match result.status {
    :not_runnable | :failed(:missing) => "strace isn't on the PATH, or can't be run"
    :exited(0) => "strace gave no sound trace"
    else => "strace failed: {problem_with(result.status) else ""}"
  }

  fail error.other("can't trace tests: {system.unquoted_line(seen.reader.complaint else reason)}")
}

fn traced(command: Str, with_reads: Bool) -> Command {
  exec.any_program("strace", trace.arguments(command, with_reads))
}

// If the command can't be started, that's reported as its failure. A trace needs `earlier_reads`,
// which are the test's inputs that are there now.
pub fn Runs.start(edit self, name: Str, command: Str, earlier_reads: Set<Text> = Set()) {
  proved require not @alive.has(name)

  @alive = proof_only(@alive.with_key(name))
  started: exec.StartResult = @start_command(name, command, earlier_reads) catch e {
    :failed(e.reason)
  }

  if not @commands.add(name, started, @time_limit, exec.StopOptions { grace, read_after }) {
    panic("the schedule never starts a test that's running")
  }
}

fn Runs.start_command(
  edit self,
  name: Str,
  command: Str,
  earlier_reads: Set<Text>,
) -> exec.StartResult {
  report_file = file_of(name, "report")
  io.make_folders(folder(), durable: false)
  io.remove(report_file, durable: false)
  io.save(marker_of(name), "", durable: false)
  log = io.open_to_write(file_of(name, "log"), durable: false)
  log.resize(0)
  @logs[name] = log

  // The report's path is absolute, since the command may move to another folder.
  report_path = "{io.real_path(folder())}/{file_name(name, "report")}"
  options = exec.Start {
    // Given the log itself, a command would empty it by opening /dev/stderr.
    output: :pipe,
    error: if @is_traced { :pipe } else { :same_as_output },
    // Nothing that the command started outlives it, to go on reading files after the report.
    group: :tree(0s),
    env: [exec.Variable { name: "RERUN_REPORT", value: report_path }],
  }

  if not @is_traced {
    return exec.start(exec.any_program("sh", ["-c", command]), options)
  }

  earlier = @lessons.swap_remove(name) else Lessons {}
  @traces[name] = Trace.new(io.real_path("."), @patterns, earlier, earlier_reads)
  exec.start(traced(command, earlier.traces_reads), options)
}

// Returns the paths that a running command has reported as read since this was last asked. Anything
// that's wrong with its report is left until it ends.
pub fn Runs.new_reads(edit self, name: Str) -> Set<Text> {
  edit bookmark = @bookmarks.get_or_insert(name, Bookmark.new())
  paths = bookmark.read_on(file_details.open_regular_file(file_of(name, "report"))) catch _ {
    Set<Text>()
  }

  reported = paths.filter(path => not @patterns.hide(path))
  if edit @traces.get(name) is some(seen) { reported.union(seen.new_reads()) } else { reported }
}

// Returns what a running command's trace has shown so far.
pub fn Runs.footprint(self, name: Str) -> read Footprint? { @traces.get(name)?.footprint }

pub fn Runs.last_litter(self, name: Str) -> read Litter? { @bygone.get(name)?.litter }

// Returns the litter of the runs that are going, and of each test's last one if that ended `since`.
pub fn Runs.litter(self, since: MonotonicTime, except: Str? = none) -> List<read Litter> {
  var all = List<read Litter>()
  for name, seen in @traces {
    if name != except { all.push(seen.footprint.litter()) }
  }

  for name, run in @bygone {
    if name != except and run.ended >= since { all.push(run.litter) }
  }

  all
}

// Waits until a command ends, or there's more of its output or trace. It loses nothing if it's
// canceled.
pub fn Runs.wait(edit self) { @commands.wait() }

// The command still ends through `next_ended`.
pub fn Runs.stop(edit self, name: Str) { @commands.stop(name) }

pub fn Runs.stop_abandoned(edit self) {
  for name, edit seen in @traces {
    if seen.check_abandoned() { @commands.stop(name) }
  }
}

// What the commands print as they clean up still goes in their logs.
pub fn Runs.stop_all(edit self) {
  for name, _ in @logs { @commands.stop(name) }
  deadline = Clock.monotonic() + grace
  as_cleanup(
    () => while not @commands.is_empty() and Clock.monotonic() < deadline {
      tasks.limit_waits(max(deadline - Clock.monotonic(), 0s), () => @commands.wait())
      while @commands.next() is some(event) {
        if event is :output(name, bytes) { @log(name, bytes) }
      }
    }
  )

  @commands.stop_all()
}

// A full disk mustn't hold the command up or fail it. It shows when the result can't be saved.
fn Runs.log(self, name: Str, bytes: [u8]) {
  @logs[name].add(bytes) catch _ {}
}

pub fn Runs.next_ended(edit self) -> Ended? {
  claim every name: Text {
    @alive.has(name) == ((old @alive).has(name) and result?.name != name)
  }

  while @commands.next() is some(event) {
    if event is :output(name, bytes) { @log(name, bytes) }
    if event is :error(name, bytes) { @traces[name].add(bytes) }
    if event is :exited(name, result) {
      @alive = proof_only(@alive.without(name))
      _ = @logs.swap_remove(name)
      @bookmarks.swap_remove(name)
      var seen = @traces.swap_remove(name) else return collect(name, result.status, @patterns)
      seen.close()
      @lessons[name] = seen.footprint.lessons()
      @bygone[name] = Bygone { litter: seen.footprint.litter(), ended: Clock.monotonic() }
      return collect_traced(name, result.status, @patterns, seen)
    }
  }

  none
}

fn collect_traced(name: Str, status: exec.ExitStatus, patterns: Patterns, seen: Trace) -> Ended {
  claim result.name == name and result.has_lost_trace == not seen.is_whole()
  claim if result.outcome is :passed { status is :exited(0) and result.report.bad_line is none }

  var ended = collect(name, status, patterns, needs_report: false)
  ended.reported = ended.report.found
  paths = seen.footprint.report()
  ended.report.found.add_all(paths.found)
  ended.report.missing.add_all(paths.missing)
  ended.has_lost_trace = not seen.is_whole()
  ended.footprint = seen.footprint

  // Once strace has gone, each call that it traced fails, even `exit`, and so the command crashes.
  has_crashed = status is :killed(signal) and signal != 9 and seen.reader.is_cut_off()
  if has_crashed or (status is :canceled and seen.is_abandoned) { ended.outcome = failed(untraced) }

  ended
}

// A command that succeeds without a sound report fails, since no save would ever run it again.
fn collect(
  name: Str,
  status: exec.ExitStatus,
  patterns: Patterns,
  needs_report: Bool = true,
) -> Ended {
  claim result.name == name
  claim if result.outcome is :passed {
    status is :exited(0)
      and result.report.bad_line is none
      and if needs_report { io.read returned _ }
  }

  var problem = problem_with(status)
  contents = io.read(file_of(name, "report")) catch e {
    unread = if e.reason is :missing { "wrote no report" } else { "its report: {e.reason}" }
    if needs_report or e.reason is not :missing { problem = problem else unread }
    []
  }

  is_whole = io.exists(marker_of(name)) catch _ { false }
  if not is_whole { problem = problem else "its report was removed while it ran" }

  var paths = report.parse(contents)
  paths.found.retain(path => not patterns.hide(path))
  paths.missing.retain(path => not patterns.hide(path))
  if paths.bad_line is some(number) {
    problem = problem else "line {number} of its report isn't `read PATH` or `missing PATH`"
  }

  outcome = if problem is some(reason) { failed(reason) } else { Outcome.passed }
  Ended { name, outcome, report: paths }
}

pub fn failed(reason: Str) -> Outcome { :failed(Failure { reason, time: Clock.now() }) }

fn problem_with(status: exec.ExitStatus) -> Text? {
  match status {
    :exited(0) => none
    :exited(code) => "exit code {code}"
    :killed(signal) => "killed by signal {signal}"
    :timed_out => "took too long"
    :needs_terminal => "needed the terminal"
    :too_large | :canceled => "was stopped"
    :not_runnable => "couldn't start: sh can't be run"
    :failed(cause) => "couldn't start: {cause}"
  }
}
