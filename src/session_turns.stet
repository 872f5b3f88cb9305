// Tells `Turns` which runs were lost to other tests, and what each test disturbs.
part of session

// A run that has made and removed nothing for this long may have hung, so repeats try not to wait.
const quiet_time = 2s

// A run that began at `start` is over. If other tests disturbed the paths that put it out of date,
// its repeat takes turns with them. The `saved` paths are those that it has heard of a change to.
fn Session.note_loss(edit self, name: Str, start: Start, saved: Set<Text>) {
  claim identical(self, Session { ..old self, turns: @turns })

  changed = @test(name).record.changed
  if changed.is_empty() { return @turns.leave(name) }
  rivals = @runs.litter(since: start.monotonic, except: name)
  disturbed = changed.filter(path => rivals.any(it => @disturbs(it, path)))
  if disturbed.is_empty() { return @turns.leave(name) }
  is_urgent = saved.any(path => {
    changed.has(path)
      and not rivals.any(it => it.has_moved(@long_form(path)))
      and not is_in_passing(path, @test(name).record, @tracker)
  })

  @turns.note_loss(name, disturbed, is_urgent)
}

fn Session.must_wait(self, name: Str) -> Bool {
  running = @board.schedule.running.map(runner => Runner {
    name: runner,
    is_spoiled: @board.tests.get(runner)?.start is none
      or @suspects.get(runner)?.is_empty() == false,
  })

  now = Clock.monotonic()
  @turns.must_wait(name, running, (test, path) => @threat(test, path, now))
}

// Parks the tests at the head of the queue, until there's one that may start.
fn Session.park_tests(edit self, now: MonotonicTime) {
  claim identical(@runs, old @runs)
  claim identical(@board.schedule.running, old @board.schedule.running)

  if @turns.is_empty() { return }
  while @board.up_next(now) is some(next) and @must_wait(next) { @board.park(next) }
}

fn Session.unpark_tests(edit self) {
  for name in @board.parked.keys() {
    if not @must_wait(name) { @board.unpark(name, Clock.monotonic()) }
  }
}

fn Session.threat(self, test: Str, path: Str, now: MonotonicTime) -> Threat {
  var is_quiet = false, has_disturbed = false
  if @runs.footprint(test) is some(run) {
    if run.has_aside(path) or not @scratch_names(run, path).is_empty() { return :present }
    is_quiet = now - run.litter().last_move >= quiet_time
    has_disturbed = @disturbs(run.litter(), path)
  }

  if not has_disturbed {
    last = @runs.last_litter(test) else return :possible
    if not @disturbs(last, path) { return :harmless }
  }

  if is_quiet { :possible } else { :likely }
}

fn Session.disturbs(self, litter: Litter, path: Str) -> Bool {
  long = @long_form(path)
  litter.has_moved(long) or (not glance.is_one(path) and litter.has_names_in(long))
}

// Returns true if a test is only out of date for names that another's run still has in its folders.
fn Session.is_held_by_scratch(self, name: Str) -> Bool {
  paths = @turns.paths_of(name) else return false
  record = @test(name).record
  not @board.schedule.running.has(name)
    and record.changed.all(path => paths.has(path) or is_in_passing(path, record, @tracker))
    and paths.any(path => @tracker.stir_of(path)?.odd.any(it => @is_scratch(path, it)) == true)
}
