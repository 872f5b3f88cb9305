// Decides which test starts next.
//
// Tests are gathered until the burst of saves that affected them is over. The most urgent then goes
// first. It may jump ahead of tests from an earlier burst, but if it does, the next turn is theirs.

// A burst ends when the saves pause. It also ends if they never do, or nothing would ever run.
pub const pause = 100ms
pub const longest_burst = 1s

pub type Jobs = Int where it >= 1

pub data Waiting { name: Text, burst: Int, failed_at: Moment? }
pub data Burst { first_save: MonotonicTime, last_save: MonotonicTime }

// Returns `burst` with one more save in it, or a new one.
pub fn with_save(burst: Burst?, time: MonotonicTime) -> Burst {
  Burst {
    first_save: burst?.first_save else time,
    last_save: max(burst?.last_save else time, time),
  }
}

pub fn Burst.deadline(self) -> MonotonicTime {
  min(@last_save + pause, @first_save + longest_burst)
}

pub type Schedule {
  pub readonly max_running: Jobs,
  pub readonly running: Set<Text> = Set(),
  pub readonly waiting: List<Waiting> = [],
  // Bursts are numbered from 0, so this is also the number of the one that's being gathered.
  pub readonly bursts_ended: Int = 0,
  pub readonly burst: Burst? = none,
  // Whether the last test to start went ahead of one from an earlier burst.
  has_jumped: Bool = false,
}
  claim @running.size <= @max_running
  claim every test in @waiting { not @running.has(test.name) }
  claim every j in 0..@waiting.size {
    every i in 0..j {
      @waiting[i].name != @waiting[j].name and @waiting[i].burst <= @waiting[j].burst
    }
  }
  claim every test in @waiting {
    test.burst < @bursts_ended or (test.burst == @bursts_ended and @burst is not none)
  }

// The most starts that there can be before every test of this burst has had its turn. Each start
// lowers it, and once the burst has ended nothing raises it, so no test is starved.
pub spec fn Schedule.turns_left(self, burst: Int) -> Int {
  2 * @waiting.count(test => test.burst <= burst) - if @has_jumped { 1 } else { 0 }
}

pub spec fn Schedule.is_waiting(self, name: Str) -> Bool { @waiting.any(test => test.name == name) }

pub fn Schedule.new(max_running: Jobs) -> Schedule { Schedule { max_running } }

// Asks for a test to be run. If it's already waiting, it keeps its place.
pub fn Schedule.add(edit self, name: Str, failed_at: Moment?, now: MonotonicTime) {
  require not @running.has(name)

  claim @waiting.any(test => test.name == name)
  claim every test in old @waiting { @waiting.has(test) }
  claim every burst: Int {
    if burst < @bursts_ended { @turns_left(burst) == (old self).turns_left(burst) }
  }

  // More saves can't put off the end of a burst for good.
  claim @bursts_ended == old @bursts_ended
  claim @burst is some(burst) and burst.first_save == ((old @burst)?.first_save else now)

  @note_save(now)
  if @waiting.any(test => test.name == name) { return }
  @waiting.push(Waiting { name, burst: @bursts_ended, failed_at })
}

// Keeps the burst going, for a save that may yet call for a run.
pub fn Schedule.note_save(edit self, time: MonotonicTime) {
  claim identical(self, Schedule { ..old self, burst: @burst })
  claim @burst is some(burst) and burst.first_save == ((old @burst)?.first_save else time)

  @burst = with_save(@burst, time)
}

// Takes back the request for a test, if it's waiting.
pub fn Schedule.withdraw(edit self, name: Str) {
  claim @waiting == (old @waiting).filter(test => test.name != name)
  claim every burst: Int { @turns_left(burst) <= (old self).turns_left(burst) }

  @waiting.retain(test => test.name != name)
}

pub fn Schedule.burst_deadline(self) -> MonotonicTime? { @burst.map(burst => burst.deadline()) }

pub fn Schedule.end_burst_if_due(edit self, now: MonotonicTime) {
  claim @waiting == old @waiting and @has_jumped == old @has_jumped
  claim if old @burst is some(burst) and now >= burst.first_save + 1s {
    every test in @waiting { test.burst < @bursts_ended }
  }

  if @burst_deadline() is some(deadline) and deadline <= now {
    @burst = none
    @bursts_ended += 1
  }
}

// Returns a test to start, which then counts as running.
pub fn Schedule.start_next(edit self) -> Text? {
  claim (result is not none)
    == old (@running.size < @max_running and @waiting.any(test => test.burst < @bursts_ended))
  claim if result is some(name) { not (old @running).has(name) and @running.has(name) }
  claim every name in old @running { @running.has(name) }
  claim every test in old @waiting { result == test.name or @waiting.has(test) }
  claim if result is none { identical(self, old self) }

  // Every test that's passed over gets closer to its turn.
  claim if result is not none {
    every test in @waiting { @turns_left(test.burst) < (old self).turns_left(test.burst) }
  }

  // No test starts before one of the same burst that failed more recently.
  claim every started in old @waiting {
    every test in @waiting {
      if result == started.name and test.burst == started.burst and test.failed_at is some(time) {
        started.failed_at is some(own_time) and own_time >= time
      }
    }
  }

  if @running.size >= @max_running { return none }
  oldest = (try @waiting.first()).burst
  if oldest == @bursts_ended { return none }
  latest_allowed = if @has_jumped { oldest } else { @bursts_ended - 1 }
  next = @waiting.remove(find_most_urgent(@waiting, latest_allowed))
  @has_jumped = next.burst > oldest
  @running.add(next.name)
  next.name
}

fn find_most_urgent(tests: [Waiting], latest_burst: Int) -> Int {
  require not tests.is_empty() and tests[0].burst <= latest_burst

  claim 0 <= result < tests.size and tests[result].burst <= latest_burst
  claim every test in tests {
    test.burst > latest_burst or not is_more_urgent(test, tests[result])
  }

  var best = 0
  for index, test in tests {
    if test.burst <= latest_burst and is_more_urgent(test, tests[best]) { best = index }
  }

  best
}

// Failures come first, from the latest back. Then come the tests that the latest saves affected,
// since those are what the developer is waiting for.
fn is_more_urgent(test: Waiting, other: Waiting) -> Bool {
  match (test.failed_at, other.failed_at) {
    (some(time), some(other_time)) => time > other_time
    (some(_), none) => true
    (none, some(_)) => false
    (none, none) => test.burst > other.burst
  }
}

pub fn Schedule.finish(edit self, name: Str) {
  claim @waiting == old @waiting and @has_jumped == old @has_jumped
  claim every other: Text {
    @running.has(other) == (other != name and (old @running).has(other))
  }

  @running.swap_remove(name)
}
