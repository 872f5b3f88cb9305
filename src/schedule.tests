fn after(time: Duration) -> MonotonicTime { MonotonicTime.distant_past() + time }

// Adds a whole burst. Each test comes with the second at which it failed, if it did.
fn Schedule.add_burst(edit self, tests: [(Str, Int?)]) {
  for (name, second) in tests {
    @add(name, second.map(n => Moment.from_seconds(n)), after(0s))
  }

  @end_burst_if_due(after(1s))
}

fn Schedule.run_all(edit self) -> Text {
  var order = ""
  while @start_next() is some(name) {
    order.add(name)
    @finish(name)
  }

  order
}

test "a burst runs each of its tests once, after the saves pause" {
  var schedule = Schedule.new(1)
  schedule.add("a", none, after(0ms))
  schedule.add("b", none, after(50ms))
  schedule.add("a", none, after(90ms))
  schedule.end_burst_if_due(after(189ms))
  expect schedule.run_all() == ""
  schedule.end_burst_if_due(after(190ms))
  expect schedule.run_all() == "ab" and schedule.burst_deadline() is none
}

test "a burst ends after a second, even if the saves don't pause" {
  var schedule = Schedule.new(1)
  for tick in 0..=100 {
    schedule.add("a", none, after(10ms * tick))
    schedule.end_burst_if_due(after(10ms * tick))
    expect schedule.run_all() == if tick == 100 { "a" } else { "" }
  }
}

test "the latest failures start first, and ties keep their order" {
  var schedule = Schedule.new(1)
  schedule.add_burst([("a", none), ("b", 5), ("c", none), ("d", 7), ("e", 5)])
  expect schedule.run_all() == "dbeac"
}

test "a new save takes turns with a backlog" {
  var schedule = Schedule.new(1)
  schedule.add_burst([("a", none), ("b", none), ("c", none)])
  schedule.add_burst([("x", none), ("y", 1)])
  expect schedule.run_all() == "yaxbc"
}

test "only so many tests run at once" {
  var schedule = Schedule.new(2)
  schedule.add_burst([("a", none), ("b", none), ("c", none)])
  expect schedule.start_next() == "a" and schedule.start_next() == "b"
  expect schedule.start_next() is none
  schedule.finish("a")
  expect schedule.start_next() == "c"
}

type Busy = x | y | z

test "three waiting tests have run within six starts, whatever else is saved" (
  bursts: [List<(Busy, u8?)>; 6],
) {
  var schedule = Schedule.new(1), started = Set<Text>()
  schedule.add_burst([("a", none), ("b", none), ("c", none)])
  for burst in bursts {
    schedule.add_burst(burst.map(((test, second)) => (test.name, second.map(n => Int(n)))))
    if schedule.start_next() is some(name) {
      started.add(name)
      schedule.finish(name)
    }
  }

  expect ["a", "b", "c"].all(name => started.has(name))
}
