// What's known about one test: how its last run ended, which paths that depended on, and which of
// them have changed. It knows nothing about files or processes, so its rules can be proved.
import ./report { Report }

pub type Outcome = passed | failed(Failure)
pub data Failure { reason: Text, time: Moment }

pub table Status | label: Str {
  failing        | "failing"
  out_of_date    | "out of date"
  passing        | "passing"
}

pub type Record {
  pub readonly outcome: Outcome? = none,
  pub readonly is_running: Bool = false,
  // The paths that the outcome depends on, whether or not they exist, and those that an unfinished
  // run has said that it read.
  pub readonly inputs: Set<Text> = Set(),
  // The inputs that any run has failed to find, until a run begins while they're there.
  pub readonly unfound: Set<Text> = Set(),
  // The inputs that have changed since the latest run began. During a run it has every path that
  // has changed, since the run may turn out to have read any of them.
  pub readonly changed: Set<Text> = Set(),
  // Every change that has been noted since the latest run began.
  history: ProofOnly<List<Text>> = proof_only([]),
}
  // A test never shows as passing if a path that it depends on has changed since that run began.
  claim if @status() is :passing {
    every path in @history { not @inputs.has(path) }
  }
  claim every path in @history {
    if @is_running or @inputs.has(path) { @changed.has(path) }
  }
  // Nothing else puts a result out of date.
  claim every path in @changed { @history.has(path) and (@is_running or @inputs.has(path)) }
  claim every path in @unfound { @inputs.has(path) }

pub fn Record.new() -> Record { Record {} }

pub fn Record.status(self) -> Status {
  if @is_running or not @changed.is_empty() { return :out_of_date }
  match @outcome {
    none => :out_of_date
    some(:passed) => :passing
    some(:failed(_)) => :failing
  }
}

// Returns how the last run to finish failed, even if that's now out of date.
pub fn Record.failure(self) -> Failure? {
  if @outcome is some(:failed(failure)) { failure } else { none }
}

pub fn Record.first_change(self) -> Text? {
  for path in @changed { return path }
  none
}

// Returns true if the test should run again. For a test that's running, that's decided at its end.
pub fn Record.note_change(edit self, path: Str) -> Bool {
  claim @history == old @history + [copy path]
  claim result == (not @is_running and @inputs.has(path))
  claim @status() == if result { Status.out_of_date } else { (old self).status() }
  claim identical(@inputs, old @inputs) and identical(@unfound, old @unfound)

  // Creating a file that the test once failed to find calls for another run.
  claim if @unfound.has(path) { @status() is :out_of_date }

  @history = proof_only(@history + [copy path])
  is_input = @inputs.has(path)
  if @is_running or is_input { @changed.add(path) }
  is_input and not @is_running
}

pub fn Record.note_changes(edit self, paths: Set<Text>) -> Bool {
  claim result == (not @is_running and any path in paths { @inputs.has(path) })
  claim every path: Text {
    @changed.has(path)
      == ((old @changed).has(path) or (paths.has(path) and (@is_running or @inputs.has(path))))
  }

  claim identical(@inputs, old @inputs) and identical(@unfound, old @unfound)
  claim @outcome == old @outcome and @is_running == old @is_running

  var is_affected = false
  for path in paths {
    if @note_change(path) { is_affected = true }
  }

  is_affected
}

// `created` has the paths that were missing and are there now. A change alone doesn't show that,
// since it may have been a false alarm.
pub fn Record.begin_run(edit self, created: Set<Text> = Set()) {
  claim @is_running and @history.is_empty() and identical(@inputs, old @inputs)
  claim every path in old @unfound { @unfound.has(path) == not created.has(path) }

  @unfound = @unfound.difference(created)
  @changed.clear()
  @history = proof_only([])
  @is_running = true
}

// The run has reported these so far, so a change to one of them spoils it.
pub fn Record.note_reads(edit self, paths: Set<Text>) {
  require @is_running

  @inputs.add_all(paths)
}

// A traced run has made these its own, so what earlier runs said of them no longer holds.
pub fn Record.drop_inputs(edit self, paths: Set<Text>) {
  require @is_running

  claim every path: Text {
    @inputs.has(path) == ((old @inputs).has(path) and not paths.has(path))
      and @unfound.has(path) == ((old @unfound).has(path) and not paths.has(path))
  }

  @unfound = @unfound.difference(paths)
  @inputs = @inputs.difference(paths)
}

// The changes to these paths were the traced run's own doing.
pub fn Record.overlook(edit self, paths: Set<Text>) {
  require @is_running

  claim every path: Text {
    @changed.has(path) == ((old @changed).has(path) and not paths.has(path))
  }

  @history = proof_only(@history.filter(path => not paths.has(path)))
  @changed = @changed.difference(paths)
}

pub fn Record.finish_run(edit self, take outcome: Outcome, report: Report) {
  require @is_running

  claim not @is_running and @outcome == outcome and @history == old @history
  claim every path: Text {
    @unfound.has(path) == (report.missing.has(path) or (old @unfound).has(path))
  }

  claim every path: Text {
    @inputs.has(path)
      == (report.found.has(path)
        or @unfound.has(path)
        or (outcome is :failed(_) and (old @inputs).has(path)))
  }

  // The outcome shows exactly if none of those paths changed during the run.
  claim (@status() is :out_of_date) == any path in @history { @inputs.has(path) }
  claim if @status() is :passing { outcome is :passed }

  // A run that failed may have died before it reported the very file that broke it.
  if outcome is :passed { @inputs.clear() }
  @unfound.add_all(report.missing)
  @inputs.add_all(report.found)
  @inputs.add_all(@unfound)
  @changed = @changed.intersection(@inputs)
  @outcome = outcome
  @is_running = false
}

// Returns true if the test is running, and something that it's known to depend on has changed.
pub fn Record.is_run_spoiled(self, excused: Set<Text> = Set()) -> Bool {
  @is_running and @changed.any(path => @inputs.has(path) and not excused.has(path))
}

pub fn Record.abandon_run(edit self) {
  proved require @is_run_spoiled()

  claim not @is_running and @status() is :out_of_date and @history == old @history
  claim identical(@inputs, old @inputs) and identical(@unfound, old @unfound)

  @changed = @changed.intersection(@inputs)
  @is_running = false
}
