// Checks the rules in NOTES.md from outside a session, under drawn edits, failures, stopped runs,
// lost events and restarts. It plays the test commands too, so it knows what each run really saw.
import exec { FakeExec, FakeStreams, Script, Scripts }
import io
import sim
import system { Disks, FakeDisk }
import tasks
import unix { FakeWatch }
import ./project { Edit, Item, Project }
import ./runs
import ./session { Limits, Session }
import ./summary { Row }

// Whatever happens is reported only as an overflow of the kernel's queue.
type Overflow {}

Overflow is Watch {
  forward open, add, add_tree, remove, close

  fn read(self, watcher: unix.Watcher) -> Watch.read {
    events = Watch.read(watcher)
    if events is :ok(_) { :ok([unix.Change { id: -1, kind: :events_lost }]) } else { events }
  }
}

with Fs, Disk, Disks, FileInfo, FileControl = FakeDisk.new(),
  Watch = FakeWatch.new(),
  Exec, Scripts = FakeExec.new(),
  Net = FakeStreams.new()

// Picky also looks for extra, but only if it finds its first item.
table Player | duration: Duration | items: List<Item> {
  quick      | 30ms               | [:lib_a]
  slow       | 700ms              | [:lib_a, :lib_b, :deep]
  picky      | 200ms              | [:linked]
  lister     | 120ms              | [:listing, :spare_a]
}

// How a command behaves. One that dawdles takes long enough to be stopped, and ignores SIGTERM.
table Mood | exit_code: Int | delay: Duration {
  passes   | 0              | 0s
  fails    | 1              | 0s
  crashes  | 2              | 0s  // before it has reported anything
  dawdles  | 0              | 4500ms
}

type Jobs = Int where 1 <= it <= 5

data Sighting { item: Item, version: Int? }

data Run {
  mood: Mood,
  ends: MonotonicTime,
  project: Project,  // as it was when the run began
  seen: List<Sighting> = [],
  state: RunState = :running,
  // These decide whether the session can be sure that nothing changed under it.
  began_just_after_edit: Bool,
  met_edit: Bool = false,
  was_unwatched: Bool = false,
  // Names came or went in lib while it ran, or it began on new ones whose burst wasn't over. This
  // disk keeps no access times, which would show that it didn't list them halfway through a save.
  met_stir: Bool,
}

type RunState = running | stopped | finished

fn Run.stop(edit self) {
  @state = :stopped
  @ends = min(@ends, Clock.monotonic() + if @mood is :dawdles { 2s } else { 0s })
}

// What's known of one test.
data History {
  mood: Mood = :passes,
  latest: Run? = none,
  last_finished: Run? = none,
  changed: Set<Item> = Set(),  // since its latest run began
  once_missing: Set<Item> = Set(),
  depends_on: Set<Item> = Set(),
  ever_seen: Set<Item> = Set(),
  failed_at: MonotonicTime? = none,
  met_stale_watch: Bool = false,
  may_retry: Bool = false,  // if it failed
  waiting_since: MonotonicTime? = none,
}

type World {
  project: Project,
  jobs: Jobs,
  session: Session,
  histories: Map<Player, History>,
  started: List<Player> = [],
  rows: List<Row> = [],
  loses_events: Bool = false,
  has_unseen_move: Bool = false,
  last_edit: MonotonicTime = MonotonicTime.distant_past(),
  last_new_listing: MonotonicTime = MonotonicTime.distant_past(),
}

fn World.new(jobs: Jobs) -> World {
  sim.set_max_delay(0ms)  // A run's exact length is what tells whether it finished or was stopped.
  Fs.time += 1  // A time that's a whole second would be doubted for two, as if it were rounded.
  project = Project.new()
  write_list(none)
  _ = tasks.sleep(1m)
  histories = Map.of(Player.all, player => (player, History {}))
  var world = World { project, jobs, session: open_session(jobs), histories }
  for player in Player.all { world.set_mood(player, :passes) }
  world
}

fn write_list(dropped: Player?) {
  lines = Player.all.filter(it => it != dropped).map(it => "{it.name}: {it.name}\n")
  io.save("tests.txt", lines.join(""), durable: false)
}

fn open_session(jobs: Jobs) -> Session {
  Session.open("tests.txt", Limits { max_running: jobs, time_limit: forever })
}

fn World.set_mood(edit self, player: Player, mood: Mood) {
  @histories[player].mood = mood
  steps: List<exec.ScriptStep> = [:sleep(player.duration + mood.delay)]
  script = Script { steps, code: mood.exit_code, ignores_signals: mood is :dawdles }
  Exec.register("sh", script, [player.name])
}

fn World.edit_project(edit self, change: Edit) {
  before = io.stat("lib")
  changed = @project.apply(change)
  is_stir = io.stat("lib") != before
  @last_edit = Clock.monotonic()
  if changed.has(:listing) { @last_new_listing = @last_edit }
  for _, edit history in @histories {
    history.changed.add_all(changed)
    if @has_unseen_move { history.met_stale_watch = true }
    if edit history.latest is some(run) and run.state is :running {
      run.met_edit = true
      if is_stir { run.met_stir = true }
    }
  }

  if change is :swap_folders | :repoint_link { @has_unseen_move = true }
}

fn World.rerun_failures(edit self) {
  for _, edit history in @histories { history.may_retry = true }
  @session.rerun_failures()
}

fn World.restart(edit self) {
  for _, edit history in @histories {
    history.waiting_since = none
    history.may_retry = true
    if edit history.latest is some(run) and run.state is :running { run.stop() }
  }

  @session.close()
  @session = open_session(@jobs)
}

// Has a running command look at its items, and report them.
fn World.look(edit self, player: Player) {
  edit run = @histories[player].latest else return
  if run.state is not :running or run.mood is :crashes { return }
  var items = copy player.items
  if player is :picky and @project.version(:linked) is not none { items.push(:extra) }
  for item in items {
    run.seen.push(Sighting { item, version: @project.version(item) })
  }

  lines =
    run.seen.map(it => "{if it.version is none { "missing" } else { "read" }} {it.item.path}\n")
  io.save(runs.file_of(player.name, "report"), lines.join(""), durable: false)
}

fn History.has_reason_to_run(self) -> Bool {
  run = @latest else return true
  if run.state is :stopped or (@may_retry and @failed_at is not none) { return true }

  // Until the session hears that a path leads elsewhere, it's still watching the old folder.
  if @met_stale_watch { return true }

  // An edit of anything may leave doubt about a path that wasn't being watched.
  has_doubt = run.began_just_after_edit or (run.met_edit and run.was_unwatched)
  has_doubt or (run.met_stir and @ever_seen.has(:listing)) or @changed.has_any(@ever_seen)
}

fn World.note_start(edit self, player: Player) {
  expect @commands_alive() < @jobs and not @is_alive(player)  // Rule 6
  expect @histories[player].has_reason_to_run()               // Rule 4

  edit history = @histories[player]
  history.once_missing = history.once_missing.filter(item => @project.version(item) is none)
  history.changed.clear()
  history.may_retry = false
  history.met_stale_watch = false
  history.waiting_since = none
  ends = Clock.monotonic() + player.duration + history.mood.delay
  history.latest = Run {
    mood: history.mood,
    ends,
    project: @project,
    began_just_after_edit: Clock.monotonic() - @last_edit <= 20ms,
    met_stir: Clock.monotonic() - @last_new_listing <= 1s,
  }

  @started.push(player)
  @look(player)
}

fn World.note_progress(edit self, player: Player) {
  edit history = @histories[player]
  is_listed = @rows.any(row => row.name == player.name)
  if not is_listed { history.may_retry = true }
  edit run = history.latest else return
  if run.state is not :running { return }
  if @loses_events { run.was_unwatched = true }
  if Clock.monotonic() >= run.ends {
    run.state = :finished
    if run.seen.any(it => not history.depends_on.has(it.item)) { run.was_unwatched = true }
    history.note_result(copy run)
  } else if not @rows.any(row => row.name == player.name and row.is_running) {
    run.stop()
    for it in run.seen {
      if it.version is not none { history.ever_seen.add(it.item) }
    }
  }
}

fn History.note_result(edit self, run: Run) {
  has_passed = run.mood.exit_code == 0
  @failed_at = if has_passed { none } else { Clock.monotonic() }
  if has_passed { @depends_on.clear() }
  for sighting in run.seen {
    @depends_on.add(sighting.item)
    @ever_seen.add(sighting.item)
    if sighting.version is none { @once_missing.add(sighting.item) }
  }

  @depends_on.add_all(@once_missing)
  @last_finished = run
}

fn player_called(name: Str) -> Player { Player.from_name(name) else panic("it's a player's name") }

// This includes a command that has been told to stop, and hasn't yet.
fn World.is_alive(self, player: Player) -> Bool {
  @histories[player].latest is some(run) and Clock.monotonic() < run.ends
}

fn World.commands_alive(self) -> Int { Player.all.count(player => @is_alive(player)) }

fn World.wait(edit self) {
  if @loses_events {
    with Watch = Overflow {} { @session.wait() }
  } else {
    @session.wait()
  }
}

// Lets the session work for a while, and checks every summary that it shows.
fn World.pass(edit self, time: Duration) {
  end = Clock.monotonic() + time
  while Clock.monotonic() < end {
    tasks.limit_waits(max(end - Clock.monotonic(), 1ms), () => @wait())
    tasks.limit_waits(0s, () => @wait())  // A command may have ended at that very moment.
    if @session.advance() { @rows = @session.rows() }
    @has_unseen_move = false
    for player in Player.all { @note_progress(player) }
    for call in copy Exec.calls[@started.size..] { @note_start(player_called(call[2])) }
    for player in Player.all { @check_wait(player) }
    for row in @rows { @check_result(row) }
  }
}

// Rule 3: a test that's out of date isn't left waiting while there's room for it, apart from the
// second that a burst may last.
fn World.check_wait(edit self, player: Player) {
  could_start = @commands_alive() < @jobs and not @is_alive(player)
  is_needed = @rows.any(row => row.name == player.name and row.status is :out_of_date)
  edit since = @histories[player].waiting_since
  since = if could_start and is_needed { since else Clock.monotonic() } else { none }
  if since is some(time) { expect Clock.monotonic() - time <= 1s }
}

fn World.check_result(self, row: Row) {
  if row.status is :out_of_date { return }
  history = @histories[player_called(row.name)]
  run = history.last_finished else panic("a test with a result has finished a run")
  expect (row.status is :passing) == (run.mood.exit_code == 0)

  // A failure may show again after a later run was stopped, but never a pass.
  if row.status is :passing { expect history.latest?.state == :finished }

  // Rule 1
  for sighting in run.seen {
    expect @project.version(sighting.item) == sighting.version
    if sighting.version is not none {
      expect run.project.version(sighting.item) == sighting.version
    }
  }

  // Rule 2
  for item in history.once_missing { expect @project.version(item) is none }
}

// Waits until every test has a result.
fn World.come_to_rest(edit self) {
  deadline = Clock.monotonic() + 1m
  loop {
    @pass(500ms)
    if @rows.all(row => row.status is not :out_of_date) { return }
    expect Clock.monotonic() < deadline
  }
}

type Step =
  | change(Edit)
  | mood(Player, Mood)
  | look_again
  | look_between(Edit, Edit)  // The commands look between two edits, and the session doesn't.
  | rerun_failures
  | list_without(Player?)
  | lose_events(Bool)
  | restart

// How long the session gets to work after a step. With none, it meets two steps at once.
table Gap | time: Duration {
  no_time | 0s
  instant | 5ms
  short   | 110ms
  medium  | 400ms
  long    | 2500ms
}

fn World.take_step(edit self, step: Step) {
  match step {
    :change(change) => {
      // Without its event, nothing can tell an edit from the one before it in the disk's same tick.
      _ = tasks.sleep(10ms)
      @edit_project(change)
    }
    :mood(player, mood) => @set_mood(player, mood)
    :look_again => for player in Player.all { @look(player) }
    :look_between(first, second) => {
      for part in [Step.change(first), :look_again, :change(second)] { @take_step(part) }
    }
    :rerun_failures => @rerun_failures()
    :list_without(dropped) => write_list(dropped)
    :lose_events(is_on) => @loses_events = is_on
    :restart => @restart()
  }
}

// Each step comes with an edit, since most of what can go wrong needs one.
test "the rules hold at every summary" (
  jobs: Jobs,
  moods: [Mood; 4],
  steps: List<(Step, Gap, Edit, Gap)>,
) {
  var world = World.new(jobs)
  for player in Player.all { world.set_mood(player, moods[Int(player)]) }
  for (step, first_gap, change, second_gap) in steps {
    world.take_step(step)
    world.pass(first_gap.time)
    world.take_step(:change(change))
    world.pass(second_gap.time)
  }

  world.come_to_rest()
}

// What sets tests off, when all of them have results.
type Burst = edits(Edits) | rerun_failures | restart
type Edits = List<Edit> where it.size <= 8

// The edits are closer together than a pause, and take less than a second in all.
fn World.make_burst(edit self, burst: Burst) {
  match burst {
    :edits(edits) => for change in edits {
      before = copy @project
      @edit_project(change)
      is_felt = @histories.any((_, history) => {
        history.depends_on.any(item => @project.version(item) != before.version(item))
      })

      @pass(if is_felt { 60ms } else { 1ms })
    }
    :rerun_failures => @rerun_failures()
    :restart => @restart()
  }
}

test "a burst reruns exactly the tests that it affects, once each, and the latest failures first" (
  jobs: Jobs,
  bursts: List<(Burst, [Mood; 4])>,
) {
  var world = World.new(jobs)
  world.come_to_rest()
  for (burst, moods) in bursts {
    for player in Player.all { world.set_mood(player, moods[Int(player)]) }
    earlier_starts = world.started.size
    listing = world.project.version(:listing)
    world.make_burst(burst)
    var histories = copy world.histories

    // Rules 13 and 14: only the names that it ends up with count, unless it was itself replaced.
    was_swapped = burst is :edits(edits) and edits.has(:swap_folders)
    if world.project.version(:listing) == listing and not was_swapped {
      histories[:lister].changed.swap_remove(:listing)
    }

    world.come_to_rest()
    started = world.started[earlier_starts..]

    // Rules 2 and 4
    for player, history in histories {
      is_affected = match burst {
        :edits(_) => history.changed.has_any(history.depends_on)
        :rerun_failures | :restart => history.failed_at is not none
      }

      expect started.count(it => it == player) == if is_affected { 1 } else { 0 }
    }

    // Rule 5
    failures = started.map(player => histories[player].failed_at else MonotonicTime.distant_past())
    expect failures.reversed().is_sorted()
  }
}
