// Every test's record, along with the schedule, so that the two can only change together. It knows
// nothing about files or processes, so its rules can be proved.
import ./record { Outcome, Record, Status }
import ./report { Report }
import ./schedule { Jobs, Schedule }
import ./tracker { Start }

// A run that's already out of date is stopped once it has taken this long. The time doubles with
// each stop in a row, so that a test that spoils its own runs still gets to the end of one.
const first_patience = 2s

pub type Test {
  pub readonly command: Text,
  pub readonly record: Record,
  pub readonly start: Start? = none,  // of a run whose result is still wanted
  patience: Duration = first_patience,
}

pub fn Test.was_last_run_stopped(self) -> Bool { @patience > first_patience }

pub type Board {
  pub readonly tests: Map<Text, Test> = Map(),
  pub readonly schedule: Schedule,
  pub readonly parked: Set<Text> = Set(),  // They've stepped out of the queue, to take turns.
}
  // A test that's out of date is never forgotten: it's waiting or parked, or its command is running
  // or stopping. So whatever deals with a command's end has to ask for it again.
  claim every name, test in @tests {
    if test.record.status() is :out_of_date {
      @schedule.is_waiting(name) or @schedule.running.has(name) or @parked.has(name)
    }
  }
  // A test that's passing is never asked for, and the others are ranked by their own last failures.
  claim every request in @schedule.waiting {
    @tests.get(request.name) is some(test)
      and test.record.status() is not :passing
      and request.failed_at == test.record.failure()?.time
  }
  claim every name, test in @tests {
    test.record.is_running == (test.start is not none)
      and if test.record.is_running { @schedule.running.has(name) }
  }
  // A waiting test keeps its place until it starts, is parked or leaves the list. Once its burst
  // has ended, nothing sets it back.
  claim every method {
    every request in old @schedule.waiting {
      @schedule.waiting.has(request)
        or @schedule.running.has(request.name)
        or @parked.has(request.name)
        or not @tests.has(request.name)
    }
  }
  claim every method {
    every request in @schedule.waiting {
      if request.burst < old @schedule.bursts_ended {
        @schedule.turns_left(request.burst) <= (old @schedule).turns_left(request.burst)
      }
    }
  }

pub fn Board.new(max_running: Jobs) -> Board { Board { schedule: Schedule.new(max_running) } }

// A failure from an earlier session runs again, in case its cause wasn't in a file.
pub fn Board.add(edit self, name: Str, command: Str, take record: Record, now: MonotonicTime) {
  require not @tests.has(name) and not record.is_running

  claim @tests.get(name) is some(test)
    and test.command == command
    and identical(test.record, record)
  claim every other: Text {
    other == name or identical(@tests.get(other), (old @tests).get(other))
  }

  if record.status() is not :passing { request_run(edit @schedule, name, record, now) }
  @tests[name] = Test { command, record }
}

// If it's running, its command keeps its place until `finish_stopped`.
pub fn Board.remove(edit self, name: Str) {
  @tests.swap_remove(name)
  @schedule.withdraw(name)
  @parked.swap_remove(name)
}

// Returns the test that `start_next` would.
pub fn Board.up_next(self, now: MonotonicTime) -> Text? {
  if @schedule.running.size >= @schedule.max_running { return none }
  var ahead = copy @schedule
  ahead.end_burst_if_due(now)
  ahead.start_next()
}

pub fn Board.park(edit self, name: Str) {
  @parked.add(name)
  @schedule.withdraw(name)
}

pub fn Board.unpark(edit self, name: Str, now: MonotonicTime) {
  claim not @parked.has(name)

  if @tests.get(name) is some(test) and test.record.status() is not :passing {
    request_run(edit @schedule, name, test.record, now)
  }

  @parked.swap_remove(name)
}

pub fn Board.rerun_failures(edit self, now: MonotonicTime) {
  for name, test in @tests {
    if test.record.status() is :failing { request_run(edit @schedule, name, test.record, now) }
  }
}

// Returns true if a change to this path would ask for a run right away.
pub fn Board.would_rerun(self, path: Str) -> Bool {
  @tests.any((_, test) => not test.record.is_running and test.record.inputs.has(path))
}

pub fn Board.note_save(edit self, time: MonotonicTime) { @schedule.note_save(time) }

// Returns the tests whose results were current until now.
pub fn Board.note_changes(edit self, paths: Set<Text>, now: MonotonicTime) -> List<Text> {
  // Exactly the tests that depend on one of the paths are put out of date.
  claim every name, was in old @tests {
    @tests.get(name) is some(test) and has_noted(test.record, was.record, paths)
  }

  // Creating a file that a test once failed to find reruns that test.
  claim every name, test in old @tests {
    if any path in paths { test.record.unfound.has(path) } {
      @schedule.is_waiting(name) or @schedule.running.has(name)
    }
  }

  var outdated = List<Text>()
  names = @tests.keys()
  for at, name in names {
    invariant every i in 0..at {
      @tests.get(names[i]) is some(test)
        and has_noted(test.record, (old @tests)[names[i]].record, paths)
    }

    invariant every i in at..names.size {
      identical(@tests.get(names[i]), (old @tests).get(names[i]))
    }

    invariant every i in 0..at {
      is_asked_for(@schedule, names[i], (old @tests)[names[i]].record, paths)
    }

    invariant keeps_places(@schedule, old @schedule)

    if @note_changes_for(name, paths, now) { outdated.push(name) }
  }

  outdated
}

spec fn keeps_places(schedule: Schedule, was: Schedule) -> Bool {
  schedule.bursts_ended == was.bursts_ended
    and (every request in was.waiting { schedule.waiting.has(request) })
    and every burst: Int {
      if burst < was.bursts_ended { schedule.turns_left(burst) == was.turns_left(burst) }
    }
}

// A change calls a test back to the queue, even if it's parked.
spec fn is_asked_for(schedule: Schedule, name: Str, was: Record, paths: Set<Text>) -> Bool {
  schedule.is_waiting(name)
    or schedule.running.has(name)
    or every path in paths { not was.inputs.has(path) }
}

// A test that's running notes every path, since it may turn out to have read any of them.
pub spec fn has_noted(record: Record, was: Record, paths: Set<Text>) -> Bool {
  is_affected = any path in paths { was.inputs.has(path) }
  record.status() == (if is_affected { Status.out_of_date } else { was.status() })
    and identical(record.inputs, was.inputs)
    and if was.is_running {
      every path in paths { record.changed.has(path) }
    }
}

fn Board.note_changes_for(edit self, name: Str, paths: Set<Text>, now: MonotonicTime) -> Bool {
  claim @tests.get(name) is some(test) and has_noted(test.record, (old @tests)[name].record, paths)
  claim keeps_places(@schedule, old @schedule)
  claim is_asked_for(@schedule, name, (old @tests)[name].record, paths)
  claim every other: Text {
    other == name or identical(@tests.get(other), (old @tests).get(other))
  }

  edit record = @tests[name].record
  was_current = record.status() is not :out_of_date
  is_affected = record.note_changes(paths)
  if is_affected { request_run(edit @schedule, name, record, now) }
  is_affected and was_current
}

// Returns a test whose command is to be started.
pub fn Board.start_next(edit self, now: Start, exists: fn(Str) -> Bool) -> Text? {
  // It never starts a test that's passing, or one whose command is still alive.
  claim if result is some(name) {
    (old @tests).get(name) is some(test)
      and test.record.status() is not :passing
      and not (old @schedule.running).has(name)
      and @tests.get(name)?.start == now
  }

  // A path that was once missing is only let go of if it's there when a run begins.
  claim every name, was in old @tests {
    @tests.get(name) is some(test) and every path in was.record.unfound {
      test.record.unfound.has(path) or (result == name and exists(path))
    }
  }

  // If there's room and no burst is being gathered, no test that's out of date is left waiting,
  // unless it's parked.
  claim if result is none and @schedule.running.size < @schedule.max_running {
    @schedule.burst is not none or every name, test in @tests {
      test.record.status() is not :out_of_date or @schedule.running.has(name) or @parked.has(name)
    }
  }

  claim if @schedule.burst is some(burst) { now.monotonic < burst.first_save + 1s }

  @schedule.end_burst_if_due(now.monotonic)
  name = try @schedule.start_next()
  edit test = @tests[name]
  test.record.begin_run(created: test.record.unfound.filter(path => exists(path)))
  test.start = now
  @parked.swap_remove(name)
  name
}

// A running test has reported that it read these paths.
pub fn Board.note_reads(edit self, name: Str, paths: Set<Text>) {
  require @tests.get(name)?.start is not none

  claim every path: Text {
    @tests[name].record.inputs.has(path)
      == (paths.has(path) or (old @tests)[name].record.inputs.has(path))
  }

  claim identical(@schedule, old @schedule)
  claim every other: Text {
    other == name or identical(@tests.get(other), (old @tests).get(other))
  }

  @tests[name].record.note_reads(paths)
}

// These paths count as changed for this one run, which can't rest on them. No other test is told.
pub fn Board.spoil_run(edit self, name: Str, paths: Set<Text>) {
  require @tests.get(name)?.start is not none

  claim every path in paths { @tests[name].record.changed.has(path) }
  claim identical(@tests[name].record.inputs, (old @tests)[name].record.inputs)
  claim identical(@schedule, old @schedule)
  claim every other: Text {
    other == name or identical(@tests.get(other), (old @tests).get(other))
  }

  _ = @tests[name].record.note_changes(paths)
}

// A traced run has made the paths in `own` its own, and it was what changed those in `overlooked`.
pub fn Board.set_aside(edit self, name: Str, own: Set<Text>, overlooked: Set<Text>) {
  require @tests.get(name)?.start is not none

  // No other change is forgotten, and no other path.
  claim @tests.get(name) is some(test)
    and (old @tests).get(name) is some(was)
    and every path: Text {
      test.record.changed.has(path) == (was.record.changed.has(path) and not overlooked.has(path))
        and test.record.inputs.has(path) == (was.record.inputs.has(path) and not own.has(path))
        and test.record.unfound.has(path) == (was.record.unfound.has(path) and not own.has(path))
    }

  claim identical(@schedule, old @schedule) and @tests[name].start == (old @tests)[name].start
  claim every other: Text {
    other == name or identical(@tests.get(other), (old @tests).get(other))
  }

  edit record = @tests[name].record
  record.drop_inputs(own)
  record.overlook(overlooked)
}

// Returns true if the test's command is to be stopped. Otherwise a test that one save sent into an
// endless loop would never see the save that mends it. The `excused` paths don't stop it.
pub fn Board.abandon_if_spoiled(
  edit self,
  name: Str,
  now: MonotonicTime,
  excused: Set<Text> = Set(),
) -> Bool {
  edit test = @tests.get(name) else return false
  start = test.start else return false
  if now - start.monotonic < test.patience or not test.record.is_run_spoiled(excused) {
    return false
  }

  test.record.abandon_run()
  test.start = none
  test.patience = test.patience * 2
  true
}

// `missed` has the paths that may have changed during the run, without that being noted.
pub fn Board.finish(
  edit self,
  name: Str,
  take outcome: Outcome,
  report: Report,
  missed: Set<Text>,
  now: MonotonicTime,
) {
  require @tests.get(name)?.start is not none

  // It only passes if no path that it reported has changed, or may have, since the run began.
  claim if @tests[name].record.status() is :passing {
    outcome is :passed and every path: Text {
      if report.found.has(path) or report.missing.has(path) {
        not missed.has(path) and not (old @tests)[name].record.changed.has(path)
      }
    }
  }

  // From now on it depends on all that it reported, and on no new path besides.
  claim every path in report.found { @tests[name].record.inputs.has(path) }
  claim every path: Text {
    @tests[name].record.unfound.has(path)
      == (report.missing.has(path) or (old @tests)[name].record.unfound.has(path))
  }

  claim every path in @tests[name].record.inputs {
    report.found.has(path) or report.missing.has(path) or (old @tests)[name].record.inputs.has(path)
  }

  claim @tests[name].record.outcome == outcome
  claim every other: Text {
    other == name or identical(@tests.get(other), (old @tests).get(other))
  }

  claim every other: Text {
    @schedule.running.has(other) == (other != name and (old @schedule.running).has(other))
  }

  @schedule.finish(name)
  edit test = @tests[name]
  _ = test.record.note_changes(missed)
  test.record.finish_run(outcome, report)
  test.start = none
  test.patience = first_patience
  if test.record.status() is :out_of_date { request_run(edit @schedule, name, test.record, now) }
}

// Frees the place of a command that was stopped, now that it has gone.
pub fn Board.finish_stopped(edit self, name: Str, now: MonotonicTime) {
  require @tests.get(name)?.start is none

  @schedule.finish(name)
  if @tests.get(name) is some(test) and test.record.status() is not :passing {
    request_run(edit @schedule, name, test.record, now)
  }
}

fn request_run(edit schedule: Schedule, name: Str, record: Record, now: MonotonicTime) {
  // A run may still be stopping. If so, `finish_stopped` asks again.
  if not schedule.running.has(name) { schedule.add(name, record.failure()?.time, now) }
}
