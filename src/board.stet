// Every test's record, along with the schedule, so that the two can only change together. It knows
// nothing about files or processes, so its rules can be proved.
import ./record { Outcome, Record }
import ./report { Report }
import ./schedule { Jobs, Schedule }
import ./tracker { Start }

// A run that's already out of date is stopped once it has taken this long. The time doubles with
// each stop in a row, so that a test that spoils its own runs still gets to the end of one.
const first_patience = 2s

pub type Test {
  pub readonly command: Text,
  pub readonly record: Record,
  pub readonly start: Start? = none,  // of a run whose result is still wanted
  patience: Duration = first_patience,
}

pub type Board { pub readonly tests: Map<Text, Test> = Map(), pub readonly schedule: Schedule }

pub fn Board.new(max_running: Jobs) -> Board { Board { schedule: Schedule.new(max_running) } }

// A failure from an earlier session runs again, in case its cause wasn't in a file.
pub fn Board.add(edit self, name: Str, command: Str, take record: Record, now: MonotonicTime) {
  require not @tests.has(name) and not record.is_running

  if record.status() is not :passing { request_run(edit @schedule, name, record, now) }
  @tests[name] = Test { command, record }
}

// If it's running, its command keeps its place until `finish_stopped`.
pub fn Board.remove(edit self, name: Str) {
  @tests.swap_remove(name)
  @schedule.withdraw(name)
}

pub fn Board.rerun_failures(edit self, now: MonotonicTime) {
  for name, test in @tests {
    if test.record.status() is :failing { request_run(edit @schedule, name, test.record, now) }
  }
}

// Returns the tests whose results were current until now.
pub fn Board.note_changes(edit self, paths: Set<Text>, now: MonotonicTime) -> List<Text> {
  var outdated = List<Text>()
  for name in @tests.keys() {
    if @note_changes_for(name, paths, now) { outdated.push(name) }
  }

  outdated
}

fn Board.note_changes_for(edit self, name: Str, paths: Set<Text>, now: MonotonicTime) -> Bool {
  edit record = @tests[name].record
  was_current = record.status() is not :out_of_date
  is_affected = record.note_changes(paths)
  if is_affected { request_run(edit @schedule, name, record, now) }
  is_affected and was_current
}

// Returns a test whose command is to be started.
pub fn Board.start_next(edit self, now: Start) -> Text? {
  @schedule.end_burst_if_due(now.monotonic)
  name = try @schedule.start_next()
  edit test = @tests[name]
  test.record.begin_run()
  test.start = now
  name
}

// Returns true if the test's command is to be stopped. Otherwise a test that one save sent into an
// endless loop would never see the save that mends it.
pub fn Board.abandon_if_spoiled(edit self, name: Str, now: MonotonicTime) -> Bool {
  edit test = @tests.get(name) else return false
  start = test.start else return false
  if now - start.monotonic < test.patience or not test.record.is_run_spoiled() { return false }
  test.record.abandon_run()
  test.start = none
  test.patience = test.patience * 2
  true
}

// `missed` has the paths that may have changed during the run, without that being noted.
pub fn Board.finish(
  edit self,
  name: Str,
  take outcome: Outcome,
  report: Report,
  missed: Set<Text>,
  now: MonotonicTime,
) {
  require @tests.get(name)?.start is not none

  @schedule.finish(name)
  edit test = @tests[name]
  _ = test.record.note_changes(missed)
  test.record.finish_run(outcome, report)
  test.start = none
  test.patience = first_patience
  if test.record.status() is :out_of_date { request_run(edit @schedule, name, test.record, now) }
}

// Frees the place of a command that was stopped, now that it has gone.
pub fn Board.finish_stopped(edit self, name: Str, now: MonotonicTime) {
  require @tests.get(name)?.start is none

  @schedule.finish(name)
  if @tests.get(name) is some(test) and test.record.status() is not :passing {
    request_run(edit @schedule, name, test.record, now)
  }
}

fn request_run(edit schedule: Schedule, name: Str, record: Record, now: MonotonicTime) {
  // A run may still be stopping. If so, `finish_stopped` asks again.
  if not schedule.running.has(name) { schedule.add(name, record.failure()?.time, now) }
}
