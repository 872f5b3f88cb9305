const crashed = Outcome.failed(Failure { reason: "exit code 1", time: Moment.epoch() })

fn Record.run(
  edit self,
  outcome: Outcome,
  found: [Text],
  missing: [Text] = [],
  created: [Text] = [],
) {
  @begin_run(Set.of(created))
  @finish_run(outcome, Report { found: Set.of(found), missing: Set.of(missing) })
}

test "a result lasts until one of its paths changes" {
  var record = Record.new()
  expect record.status() == :out_of_date
  record.run(:passed, ["a"], ["b"])
  expect not record.note_change("c") and record.status() == :passing
  expect record.note_change(each("a", "b")) and record.status() == :out_of_date
}

test "a change during the first run counts, though the path is only reported afterward" {
  changed = each("a", "b")
  var record = Record.new()
  record.begin_run()
  expect not record.note_change(changed)
  record.finish_run(:passed, Report { found: Set.of(["a"]) })
  expect record.status() == if changed == "a" { Status.out_of_date } else { Status.passing }
}

test "a pass forgets the files that it no longer reads, and a failure doesn't" {
  var record = Record.new()
  record.run(:passed, ["a", "b"])
  record.run(:passed, ["a"])
  record.run(crashed, [])
  expect record.status() == :failing and record.inputs == Set.of(["a"])
}

test "a path that was once missing is remembered until it's created" {
  var record = Record.new()
  record.run(:passed, ["a"], ["b"])
  record.run(:passed, ["a"])
  expect record.note_change("b")
  record.run(:passed, ["a"])  // That was a false alarm.
  expect record.note_change("b")
  record.run(:passed, ["a"], created: ["b"])
  expect not record.note_change("b")
}
