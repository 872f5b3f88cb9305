// Has traced tests take turns, once they've lost runs to each other's scratch files or borrowing.
// It knows nothing about files or processes, so its rules can be proved.

// How likely a test is to disturb a path. A repeat gets warier with each run that it has lost, so
// that a test that hangs holds it up only as a last resort.
pub table Threat | feared_after: Int? {
  harmless       | none
  present        | 1  // Its run has a scratch name there now, or has it aside.
  likely         | 2  // Its run has had, or its last one did.
  possible       | 3  // The same, but its run has gone quiet. Or it hasn't finished a run yet.
}

pub type Losses = Int where it >= 1

// A test's place in the line.
pub data Turn {
  paths: Set<Text>,  // where its last run was disturbed
  losses: Losses,    // in a row
  // A save has affected it too, so its next run is no mere repeat, and takes no turn.
  is_urgent: Bool,
}

// A repeat that `is_wary` fears a likely threat too, however few runs it has lost.
fn Turn.fears(self, test: Str, is_wary: Bool, threat: fn(Str, Str) -> Threat) -> Bool {
  not @is_urgent and @paths.any(path => {
    level = threat(test, path)
    (level.feared_after is some(it) and it <= @losses) or (is_wary and level is :likely)
  })
}

// `is_spoiled` says that a run's result won't count, so it will soon be over.
pub data Runner { name: Text, is_spoiled: Bool }

pub type Turns { line: Map<Text, Turn> = Map() }

pub fn Turns.new() -> Turns { Turns {} }

pub fn Turns.is_empty(self) -> Bool { @line.is_empty() }

// A run was lost to what other tests did to these paths. Its test goes to the back of the line.
pub fn Turns.note_loss(edit self, name: Str, take paths: Set<Text>, is_urgent: Bool) {
  losses = 1 + (@line.get(name)?.losses else 0)
  @leave(name)
  @line[name] = Turn { paths, losses, is_urgent }
}

pub fn Turns.leave(edit self, name: Str) { @line.retain((other, _) => other != name) }

pub fn Turns.hurry(edit self, is_affected: fn(Str) -> Bool) {
  for name, edit turn in @line {
    if is_affected(name) { turn.is_urgent = true }
  }
}

// Returns the paths that a test's repeat is being made for, if there's no other reason for it.
pub fn Turns.paths_of(self, name: Str) -> read Set<Text>? {
  turn = try @line.get(name)
  if turn.is_urgent { none } else { turn.paths }
}

// Returns true if the test shouldn't start yet. `threat` is of a test to a path.
pub fn Turns.must_wait(self, name: Str, running: [Runner], threat: fn(Str, Str) -> Threat) -> Bool {
  // A test that has lost no run, and that disturbs nothing, never waits.
  claim if not @line.has(name) and every path: Text { threat(name, path) is :harmless } {
    not result
  }

  // A repeat doesn't start while what spoiled its last run is still there.
  claim if @line.get(name) is some(turn) and not turn.is_urgent {
    every runner in running {
      every path in turn.paths { result or threat(runner.name, path) is not :present }
    }
  }

  // Tests can't all wait for each other: the first in line goes once nothing is running.
  claim if running.is_empty() and @line.position(name) == 0 and @is_repeat(name) { not result }

  if running.any(runner => @clashes(name, runner, threat)) { return true }

  // Under constant saving there might never be a gap for a repeat, so the spoiled runs that it's
  // waiting for aren't followed by others. But nobody queues behind a run that may hang.
  for other, turn in @line {
    if other == name and not turn.is_urgent { return false }
    if running.any(runner => runner.name == other) { continue }

    // This test isn't running, so nothing of its is present. Only a wary repeat would hold it back.
    if not turn.fears(name, is_wary: true, threat) { continue }
    if running.all(runner => runner.is_spoiled or not @clashes(other, runner, threat)) {
      return true
    }
  }

  false
}

fn Turns.is_repeat(self, name: Str) -> Bool { @line.get(name)?.is_urgent == false }

fn Turns.clashes(self, name: Str, runner: Runner, threat: fn(Str, Str) -> Threat) -> Bool {
  // Two repeats that could spoil each other never run together.
  are_repeats = @is_repeat(name) and @is_repeat(runner.name)
  if @line.get(name) is some(own) and own.fears(runner.name, are_repeats, threat) { return true }
  not runner.is_spoiled
    and @line.get(runner.name) is some(its)
    and its.fears(name, are_repeats, threat)
}
