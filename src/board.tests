import ./record { Failure }

fn after(time: Duration) -> MonotonicTime { MonotonicTime.distant_past() + time }

fn result_of(outcome: Outcome) -> Record {
  var record = Record.new()
  record.begin_run()
  record.finish_run(outcome, Report {})
  record
}

fn failure_at(second: Int) -> Record {
  result_of(:failed(Failure { reason: "exit code 1", time: Moment.from_seconds(second) }))
}

fn Board.start_at(edit self, time: Duration) -> Text? {
  @start_next(Start { wall: Moment.epoch(), monotonic: after(time) }, _ => false)
}

test "a pass that's brought back doesn't run for the sake of the test that it replaces" {
  var board = Board.new(1)
  board.add("a", "edited", Record.new(), after(0s))
  was_running = each(false, true)
  if was_running { expect board.start_at(1s) == "a" }
  board.remove("a")
  board.add("a", "as it was", result_of(:passed), after(2s))
  if was_running { board.finish_stopped("a", after(3s)) }
  expect board.start_at(4s) is none
}

test "a spoiled run gets 2 s, twice that after each stop, and 2 s again after a run has ended" {
  var board = Board.new(1), now = 0s
  board.add("a", "check", Record.new(), after(now))
  for patience in [none, some(2s), 4s, 8s, none, 2s] {
    now += 1s
    expect board.start_at(now) == "a"
    _ = board.note_changes(Set.of(["input"]), after(now))
    if patience is some(time) {
      now += time
      expect not board.abandon_if_spoiled("a", after(now - 1ms))
      expect board.abandon_if_spoiled("a", after(now))
      board.finish_stopped("a", after(now))
    } else {
      board.finish("a", :passed, Report { found: Set.of(["input"]) }, Set(), after(now))
    }
  }
}

test "a new command doesn't go first for the failure of the one that it replaces" {
  var board = Board.new(1)
  board.add("a", "old", failure_at(9), after(0s))
  board.add("b", "same", failure_at(5), after(0s))
  board.remove("a")
  board.add("a", "new", Record.new(), after(0s))
  expect board.start_at(1s) == "b"
}
