// rerun [FILE] [--jobs N] [--timeout DURATION] [--trace] [--ignore PATTERN]...
import cli
import io
import sockets
import tasks
import terminal
import unix
import ./ignore { Pattern }
import ./lease { Lease }
import ./mode { Mode }
import ./plain
import ./runs
import ./schedule { Jobs }
import ./screen
import ./session { Limits, Session }
import ./suite

// Runs a project's tests, and then reruns those that each save could affect. A test appends `read
// PATH` or `missing PATH` to the file that $RERUN_REPORT names, for each path that it looks at.
data Options {
  list: cli.File?,  // has a line `NAME: COMMAND` for each test (default: tests.txt)
  jobs: Jobs = 4,  // how many tests to run at once
  timeout: Timeout?,  // fail a test that takes longer than this
  trace: Bool,  // learn each test's paths by watching it with strace, so it needs no report
  ignore: List<Pattern>,  // leave out each path that has such a name in it, as in '*.swp'
}

Options is cli.Cli {
  list as "FILE", jobs as "-j --jobs", timeout as "--timeout DURATION", ignore as "--ignore PATTERN"
}

type Timeout = Duration where it > 0s

// Returns the signal that ended it, if one did.
fn watch(options: Options) -> unix.SignalKind? {
  claim before Session.open(_, limits, _) {
    limits.max_running == options.jobs and limits.time_limit == (options.timeout else forever)
  }

  list = options.list?.path() else "tests.txt"
  _ = suite.read(list)  // If this is the wrong folder, leave nothing in it.
  if options.trace { runs.check_tracing() }
  var lease = Lease.acquire()
  limits = Limits { max_running: options.jobs, time_limit: options.timeout else forever }
  patterns = Set.of(options.ignore.map(pattern => copy pattern[..]))
  mode = Mode { patterns, is_traced: options.trace }
  var session = Session.open(list, limits, mode)
  grace = runs.grace * 2  // The commands need time to stop.
  (_, received) = if has_screen() {
    terminal.full_screen(grace, window => show(edit session, edit lease, window))
  } else {
    sockets.until_signal([:int, :term, :hup], grace, () => show(edit session, edit lease, none))
  }

  received
}

fn has_screen() -> Bool {
  Terminal.is_terminal(:input) and Terminal.is_terminal(:output) and Env.get("TERM") != "dumb"
}

fn show(edit session: Session, edit lease: Lease, window: terminal.Screen?) {
  {
    if window is some(it) {
      screen.run(edit session, edit lease, it)
    } else {
      plain.run(edit session, edit lease)
    }
  } catch e {
    // A signal also makes writes fail, which isn't worth reporting.
    if not tasks.is_canceled() {
      session.close()
      fail e
    }
  }

  session.close()
}

fn main() -> u8 {
  options = cli.read<Options>("rerun") catch e { return cli.report(e) }
  received = watch(options) catch e { return io.report(1, "rerun: {e}") }
  if received is some(signal) { Signals.exit_with_signal(signal) }
  0
}
