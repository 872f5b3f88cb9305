// Ties the parts together: changes put results out of date, those tests are scheduled, and each run
// that ends says which paths to track.
part session_finish, session_listings, session_loans, session_traced, session_turns

import io
import tasks
import unix
import ./board { Board, Test }
import ./footprint { Footprint }
import ./glance
import ./ignore { Patterns }
import ./litter { Litter, TracedMoves }
import ./lookup { Spot, Stamp }
import ./memory { Memory }
import ./mode { Mode }
import ./path_text
import ./record { Outcome, Record }
import ./report { Report }
import ./runs { Ended, Runs }
import ./schedule { Jobs }
import ./stir { Stir }
import ./suite
import ./summary { Row }
import ./tracker { Start, Tracker }
import ./turns { Runner, Threat, Turns }

// The sweep takes about a hundredth of a core at this rate.
const sweep_interval = 500ms
const paths_per_sweep = 2500

// An editor may empty the list of tests before it writes the new one.
const reload_delay = 100ms

pub data Limits { max_running: Jobs, time_limit: Duration }

pub type Session {
  project: Text,  // the real path of its folder
  mode: Mode,
  list: Path,
  reload_at: MonotonicTime? = none,
  list_problem: Text? = none,
  board: Board,
  order: List<Text> = [],  // the tests' names, as the list has them
  tracker: Tracker,
  runs: Runs,
  turns: Turns = Turns.new(),
  events: List<unix.Change> = [],
  woke_at: MonotonicTime,  // The traces have been read as far as this.
  next_sweep: MonotonicTime,
  last_review: MonotonicTime,
  suspects: Map<Text, Set<Text>> = Map(),  // each traced run's unexplained changes, as of then
  shown_stirred: List<Text> = [],          // the stirred listings, as of the last summary
  shown_loans: List<Spot> = [],
  // For each run, how many of its moves of each name have been matched with events.
  moves_heard: Map<Text, Map<Text, Int>> = Map(),
  save_problem: Text? = none,
  has_news: Bool = true,
}
  // Every path that a result depends on is being tracked.
  claim every _, test in @board.tests {
    every path in test.record.inputs { @tracker.tracks(path) }
  }
  // Every command that's alive holds one of the schedule's places, even while it's stopping.
  claim every name: Text {
    if @runs.alive.has(name) { @board.schedule.running.has(name) }
  }
  // And every place is held by a command that's alive, whose end will free it.
  claim every method except [finish] {
    if (old self).has_no_idle_place() { @has_no_idle_place() }
  }
  claim every method {
    @board.schedule.max_running == old @board.schedule.max_running
  }

spec fn Session.has_no_idle_place(self) -> Bool {
  every name in @board.schedule.running { @runs.alive.has(name) }
}

pub fn Session.open(list: Path, limits: Limits, mode: Mode = Mode {}) -> Session {
  claim if succeeds {
    result.board.schedule.max_running == limits.max_running and result.has_no_idle_place()
  }

  project = io.real_path(".")
  patterns = Patterns.new(mode.patterns, project)
  var session = Session {
    project,
    mode,
    list,
    board: Board.new(limits.max_running),
    tracker: Tracker.open(patterns),
    runs: Runs.new(limits.time_limit, patterns, mode.is_traced),
    woke_at: Clock.monotonic(),
    next_sweep: Clock.monotonic(),
    last_review: Clock.monotonic(),
  }

  _ = session.tracker.check(list.display())

  // Every shell asks about its folder, where our own was just made. That would leave runs in doubt.
  if mode.is_traced { _ = session.tracker.check(glance.at(project)) }
  session.set_tests(suite.read(list))
  session
}

pub fn Session.close(edit self) { @runs.stop_all() }

// Waits until there may be something for `advance` to do. It loses nothing if it's canceled.
pub fn Session.wait(edit self) {
  var deadline = @next_sweep
  for time in [@burst_deadline(), @reload_at, @next_review(), @next_loan_due(), @next_arming()] {
    deadline = min(deadline, time else deadline)
  }

  (_, events, _) = tasks.race(
    () => @runs.wait(),
    () => @tracker.wait(),
    () => tasks.sleep(max(deadline - Clock.monotonic(), 0s)),
  )
  @events.append(events)
}

// Deals with all that has happened. Returns true if the summary may have changed.
pub fn Session.advance(edit self) -> Bool {
  @woke_at = Clock.monotonic()
  @note_changes(@tracker.apply(replace(edit @events, []), @may_lend()))
  while @runs.next_ended() is some(ended) { @finish(ended) }
  if Clock.monotonic() >= @next_sweep {
    for name in @board.schedule.running.keys() { @follow_report(name) }
    @note_changes(@tracker.sweep(paths_per_sweep, @may_lend()))
    @runs.stop_abandoned()
    @tracker.forget_names(before: @earliest_start() - schedule.longest_burst)
    @next_sweep = Clock.monotonic() + sweep_interval
  }

  @judge_due_loans(@woke_at)
  if @reload_at is some(time) and Clock.monotonic() >= time { @reload() }
  if not @mode.is_traced { @stop_spoiled_runs() }
  if @next_review() is some(time) and Clock.monotonic() >= time { @review_traced_runs() }
  if @has_news or @last_review >= @woke_at { @unpark_tests() }
  @start_runs()
  @arm_listings()
  replace(edit @has_news, false)
    or @tracker.listings.stirred.keys() != @shown_stirred
    or @tracker.loans.keys() != @shown_loans
}

pub fn Session.rerun_failures(edit self) { @board.rerun_failures(Clock.monotonic()) }

// Returns the summary as of this moment. Events may be queued, as they are after Ctrl-Z, so it
// deals with those first.
pub fn Session.rows(edit self) -> List<Row> {
  @catch_up()
  @shown_stirred = @tracker.listings.stirred.keys()
  @shown_loans = @tracker.loans.keys()
  @order.map(name => {
    record = @test(name).record
    if @is_held_by_scratch(name) { return summary.row_before_repeat(name, record) }
    summary.row(
      name,
      record,
      stirred: @shown_stirred,
      on_loan: @on_loan_among(record.inputs).keys(),
    )
  })
}

// Returns what the developer should know about, apart from the tests.
pub fn Session.warnings(self) -> List<Text> {
  var warnings = List<Text>()
  if not @tracker.unwatched.is_empty() {
    warnings.push("some paths can't be watched, so their changes are noticed late")
  }

  if @list_problem is some(problem) { warnings.push("keeping the old list of tests: {problem}") }
  if @save_problem is some(problem) { warnings.push("results aren't being saved: {problem}") }
  warnings
}

fn Session.test(self, name: Str) -> read Test {
  @board.tests.get(name) else panic("the test is on the list")
}

fn Session.earliest_start(self) -> MonotonicTime {
  @board.tests.filter_map((_, test) => copy test.start?.monotonic).min() else Clock.monotonic()
}

fn Session.reload(edit self) {
  @reload_at = none
  @list_problem = none
  @has_news = true
  commands = suite.read(@list) catch e {
    @list_problem = "{e}"
    return
  }

  @set_tests(commands)
}

// A test whose command has changed counts as a new test.
fn Session.set_tests(edit self, commands: Map<Text, Text>) {
  var unneeded = Set<Text>()
  for name in @board.tests.keys() {
    test = @test(name)
    if commands.get(name) == test.command { continue }
    unneeded.add_all(test.record.inputs)
    if test.start is not none { @runs.stop(name) }
    @board.remove(name)
    @turns.leave(name)
  }

  for name, command in commands {
    if not @board.tests.has(name) { @add_test(name, command) }
  }

  @order = commands.keys()
  @release(unneeded)
}

fn Session.add_test(edit self, name: Str, command: Str) {
  var record = Record.new(), has_new_stamps = false
  if memory.load(name, command, @project, @mode) is some(saved) {
    paths = Set.of(saved.stamps.keys())
    @look_at(paths, saved.stamps)
    stamps = @stamps(paths)
    record = saved.restore(stamps)
    has_new_stamps = stamps != saved.stamps
    prove every path in record.inputs { paths.has(path) and @tracker.tracks(path) }
    if saved.changed.is_empty() { @remember_change(name, record.first_change()) }
  }

  prove every path in record.inputs { @tracker.tracks(path) }
  @board.add(name, command, record, Clock.monotonic())

  // Otherwise every restart would have to read those files again.
  if has_new_stamps and @test(name).record.status() is :passing { @remember(name) }
}

fn Session.remember(edit self, name: Str) {
  Test { command, record, .. } = @test(name)
  saved = Memory.of(command, @project, @mode, record, @stamps(record.inputs))
  @save_problem = none
  memory.save(name, saved) catch e { @save_problem = "{e.reason}" }
}

fn Session.remember_change(edit self, name: Str, path: Text?) {
  memory.note_change(name, path else return) catch e { @save_problem = "{e.reason}" }
}

fn Session.stamps(self, paths: Set<Text>) -> Map<Text, Stamp> {
  Map.of(paths.keys(), path => (copy path, @tracker.stamp_to_save(path)))
}

fn Session.note_changes(edit self, paths: Set<Text>, saved_at: MonotonicTime? = none) {
  claim identical(@tracker, old @tracker)
  claim every name, test in @board.tests {
    (old @board.tests).get(name) is some(was) and board.has_noted(test.record, was.record, paths)
  }

  if paths.is_empty() { return }
  if paths.has(@list.display()) {
    @reload_at = @reload_at else Clock.monotonic() + reload_delay
  }

  @turns.hurry(name => {
    test = @board.tests.get(name) else return false
    test.start is none and paths.any(path => {
      test.record.inputs.has(path) and not is_in_passing(path, test.record, @tracker)
    })
  })

  for name in @board.note_changes(paths, saved_at else Clock.monotonic()) {
    @remember_change(name, @test(name).record.first_change())
    @has_news = true
  }
}

fn Session.long_form(self, path: Str) -> Text { path_text.long_form(path, @project) }

fn Session.start_runs(edit self) {
  loop {
    invariant if (old self).has_no_idle_place() { @has_no_idle_place() }

    // Both go by one time, or the burst could end between them.
    var now = Start.now()
    if @judge_due_listings(now.monotonic) { now = Start.now() }
    @park_tests(now.monotonic)
    name = @board.start_next(now, path => @tracker.exists(path)) else return
    Test { command, record, .. } = @board.tests[name]
    reads = if @mode.is_traced {
      record.inputs.filter(path => @tracker.exists(path))
    } else {
      Set<Text>()
    }

    @runs.start(name, command, reads)
    @has_news = true
  }
}

// Tracks what a running test has read so far, so that a save can stop it even if it never ends.
fn Session.follow_report(edit self, name: Str) {
  start = copy @board.tests.get(name)?.start else return
  paths = @runs.new_reads(name).difference(@test(name).record.inputs)
  if paths.is_empty() { return }
  @look_at(paths)
  var missed = paths.filter(path => @tracker.may_have_missed(path, start, was_found: true))
  @note_changes(@tracker.watch_files(missed))

  // Each run may get further than the last, and meet new doubts there. So a mere doubt doesn't stop
  // two runs in a row. It still counts when the run ends. Nor does it stop a traced run, whose own
  // files leave the folders around them in doubt.
  if @mode.is_traced or @test(name).was_last_run_stopped() {
    missed = missed.filter(path => @tracker.was_modified_since(path, start))
  }

  @board.note_reads(name, paths)
  @board.spoil_run(name, missed)
}

fn Session.stop_spoiled_runs(edit self) {
  for name in @board.schedule.running.keys() { @stop_if_spoiled(name, excused: Set()) }
}

fn Session.stop_if_spoiled(edit self, name: Str, excused: Set<Text>) {
  start = copy @board.tests.get(name)?.start else return
  if not @board.abandon_if_spoiled(name, Clock.monotonic(), excused) { return }
  @note_loss(name, start, saved: @test(name).record.changed.difference(excused))
  @runs.stop(name)
  @has_news = true
}

// Notes every change that has happened so far, including those whose events are still queued.
fn Session.catch_up(edit self) { @look_at(Set()) }

// Tracks these paths, and notes every change that has happened so far.
fn Session.look_at(edit self, paths: Set<Text>, saved: Map<Text, Stamp> = Map()) {
  claim every path: Text {
    @tracker.tracks(path) == (paths.has(path) or (old @tracker).tracks(path))
  }

  // A result only stays current if each of its paths still looks the same.
  claim every _, test in @board.tests {
    test.record.status() is :out_of_date or every path in test.record.inputs {
      @tracker.last_seen(path) == (old @tracker).last_seen(path)
    }
  }

  var changed = Set<Text>()
  for path in paths {
    invariant every seen: Text {
      changed.has(seen)
        or not (old @tracker).tracks(seen)
        or @tracker.last_seen(seen) == (old @tracker).last_seen(seen)
    }

    if @tracker.check(path, saved.get(path) else :absent) { changed.add(path) }
  }

  events = @tracker.catch_up()
  changed.add_all(@tracker.apply(events, @may_lend()))
  @note_changes(changed)
}

// Stops tracking those of the paths that no test depends on.
fn Session.release(edit self, paths: Set<Text>) {
  claim every _, test in @board.tests {
    every path in test.record.inputs { @tracker.last_seen(path) == (old @tracker).last_seen(path) }
  }

  for path in paths {
    if path == @list.display() { continue }
    if not @board.tests.any((_, test) => test.record.inputs.has(path)) { @tracker.forget(path) }
  }
}
