// Checks the rules in NOTES.md from outside a session, under drawn edits, failures, stopped runs,
// lost events and restarts. It plays the test commands too, so it knows what each run really saw.
import exec { FakeExec, FakeStreams, Script, Scripts }
import io
import sim
import system { Disks, FakeDisk }
import tasks
import unix { FakeWatch }
import ./project { Edit, Item, Project }
import ./runs
import ./session { Limits, Session }
import ./summary { Row }

// Whatever happens is reported only as an overflow of the kernel's queue.
type Overflow {}

Overflow is Watch {
  forward open, add, add_tree, remove, close

  fn read(self, watcher: unix.Watcher) -> Watch.read {
    events = Watch.read(watcher)
    if events is :ok(_) { :ok([unix.Change { id: -1, kind: :events_lost }]) } else { events }
  }
}

with Fs, Disk, Disks, FileInfo, FileControl = FakeDisk.new(),
  Watch = FakeWatch.new(),
  Exec, Scripts = FakeExec.new(),
  Net = FakeStreams.new()

// Picky also looks for extra, but only if it finds its first item.
table Player | duration: Duration | items: List<Item> {
  quick      | 30ms               | [:lib_a]
  slow       | 700ms              | [:lib_a, :lib_b, :deep]
  picky      | 200ms              | [:linked]
  lister     | 120ms              | [:listing, :spare_a]
}

// How a command behaves. One that dawdles takes long enough to be stopped, and ignores SIGTERM.
table Mood | exit_code: Int | delay: Duration {
  passes   | 0              | 0s
  fails    | 1              | 0s
  crashes  | 2              | 0s  // before it has reported anything
  dawdles  | 0              | 4500ms
}

type Jobs = Int where 1 <= it <= 5

data Sighting { item: Item, version: Int? }

data Run {
  mood: Mood,
  ends: MonotonicTime,
  project: Project,  // as it was when the run began
  seen: List<Sighting> = [],
  state: RunState = :running,
}

type RunState = running | stopped | finished

fn Run.stop(edit self) {
  @state = :stopped
  @ends = min(@ends, Clock.monotonic() + if @mood is :dawdles { 2s } else { 0s })
}

// What's known of one test.
data History {
  mood: Mood = :passes,
  latest: Run? = none,
  last_finished: Run? = none,
  changed: Set<Item> = Set(),  // since its latest run began
  once_missing: Set<Item> = Set(),
  waiting_since: MonotonicTime? = none,
}

type World {
  project: Project,
  jobs: Jobs,
  session: Session,
  histories: Map<Player, History>,
  started: List<Player> = [],
  rows: List<Row> = [],
  loses_events: Bool = false,
}

fn World.new(jobs: Jobs) -> World {
  sim.set_max_delay(0ms)  // A run's exact length is what tells whether it finished or was stopped.
  project = Project.new()
  write_list(none)
  _ = tasks.sleep(1m)
  histories = Map.of(Player.all, player => (player, History {}))
  var world = World { project, jobs, session: open_session(jobs), histories }
  for player in Player.all { world.set_mood(player, :passes) }
  world
}

fn write_list(dropped: Player?) {
  lines = Player.all.filter(it => it != dropped).map(it => "{it.name}: {it.name}\n")
  io.save("tests.txt", lines.join(""), durable: false)
}

fn open_session(jobs: Jobs) -> Session {
  Session.open("tests.txt", Limits { max_running: jobs, time_limit: forever })
}

fn World.set_mood(edit self, player: Player, mood: Mood) {
  @histories[player].mood = mood
  steps: List<exec.ScriptStep> = [:sleep(player.duration + mood.delay)]
  script = Script { steps, code: mood.exit_code, ignores_signals: mood is :dawdles }
  Exec.register("sh", script, [player.name])
}

fn World.edit_project(edit self, change: Edit) {
  _ = tasks.sleep(1ms)  // No two edits get the same time.
  changed = @project.apply(change)
  for _, edit history in @histories { history.changed.add_all(changed) }
}

fn World.restart(edit self) {
  for _, edit history in @histories {
    history.waiting_since = none
    if edit history.latest is some(run) and run.state is :running { run.stop() }
  }

  @session.close()
  @session = open_session(@jobs)
}

// Has a running command look at its items, and report them.
fn World.look(edit self, player: Player) {
  edit run = @histories[player].latest else return
  if run.state is not :running or run.mood is :crashes { return }
  var items = copy player.items
  if player is :picky and @project.version(:linked) is not none { items.push(:extra) }
  for item in items {
    run.seen.push(Sighting { item, version: @project.version(item) })
  }

  lines =
    run.seen.map(it => "{if it.version is none { "missing" } else { "read" }} {it.item.path}\n")
  io.save(runs.file_of(player.name, "report"), lines.join(""), durable: false)
}

fn World.note_start(edit self, player: Player) {
  expect @commands_alive() < @jobs and not @is_alive(player)  // Rule 6

  edit history = @histories[player]
  history.once_missing = history.once_missing.difference(history.changed)
  history.changed.clear()
  history.waiting_since = none
  ends = Clock.monotonic() + player.duration + history.mood.delay
  history.latest = Run { mood: history.mood, ends, project: @project }
  @started.push(player)
  @look(player)
}

fn World.note_end(edit self, player: Player) {
  edit history = @histories[player]
  edit run = history.latest else return
  if run.state is not :running { return }
  if Clock.monotonic() >= run.ends {
    run.state = :finished
    history.last_finished = run
    history.once_missing.extend(run.seen.filter(it => it.version is none).map(it => it.item))
  } else if not @rows.any(row => row.name == player.name and row.is_running) {
    run.stop()
  }
}

fn player_called(name: Str) -> Player { Player.from_name(name) else panic("it's a player's name") }

// This includes a command that has been told to stop, and hasn't yet.
fn World.is_alive(self, player: Player) -> Bool {
  @histories[player].latest is some(run) and Clock.monotonic() < run.ends
}

fn World.commands_alive(self) -> Int { Player.all.count(player => @is_alive(player)) }

fn World.wait(edit self) {
  if @loses_events {
    with Watch = Overflow {} { @session.wait() }
  } else {
    @session.wait()
  }
}

// Lets the session work for a while, and checks every summary that it shows.
fn World.pass(edit self, time: Duration) {
  end = Clock.monotonic() + time
  while Clock.monotonic() < end {
    tasks.limit_waits(max(end - Clock.monotonic(), 1ms), () => @wait())
    if @session.advance() { @rows = @session.rows() }
    for player in Player.all { @note_end(player) }
    while @started.size < Exec.calls.size {
      @note_start(player_called(Exec.calls[@started.size][2]))
    }

    for player in Player.all { @check_wait(player) }
    for row in @rows { @check_result(row) }
  }
}

// Rule 3: a test that's out of date isn't left waiting while there's room for it, apart from the
// second that a burst may last.
fn World.check_wait(edit self, player: Player) {
  could_start = @commands_alive() < @jobs and not @is_alive(player)
  is_needed = @rows.any(row => row.name == player.name and row.status is :out_of_date)
  edit since = @histories[player].waiting_since
  since = if could_start and is_needed { since else Clock.monotonic() } else { none }
  if since is some(time) { expect Clock.monotonic() - time <= 1s }
}

fn World.check_result(self, row: Row) {
  if row.status is :out_of_date { return }
  history = @histories[player_called(row.name)]
  run = history.last_finished else panic("a test with a result has finished a run")
  expect (row.status is :passing) == (run.mood.exit_code == 0)

  // A failure may show again after a later run was stopped, but never a pass.
  if row.status is :passing { expect history.latest?.state == :finished }

  // Rule 1
  for sighting in run.seen {
    expect @project.version(sighting.item) == sighting.version
    if sighting.version is not none {
      expect run.project.version(sighting.item) == sighting.version
    }
  }

  // Rule 2
  for item in history.once_missing { expect @project.version(item) is none }
}

// Waits until every test has a result.
fn World.settle(edit self) {
  deadline = Clock.monotonic() + 1m
  loop {
    @pass(500ms)
    if @rows.all(row => row.status is not :out_of_date) { return }
    expect Clock.monotonic() < deadline
  }
}

type Step =
  | change(Edit)
  | mood(Player, Mood)
  | look_again
  | glimpse(Edit, Edit)  // The commands look between two edits, and the session doesn't.
  | rerun_failures
  | list_without(Player?)
  | lose_events(Bool)
  | restart

// How long the session gets to work after a step. With none, it meets two steps at once.
table Gap | time: Duration {
  no_time | 0s
  instant | 5ms
  short   | 110ms
  medium  | 400ms
  long    | 2500ms
}

fn World.take_step(edit self, step: Step) {
  match step {
    :change(change) => @edit_project(change)
    :mood(player, mood) => @set_mood(player, mood)
    :look_again => for player in Player.all { @look(player) }
    :glimpse(first, second) => {
      for part in [Step.change(first), :look_again, :change(second)] { @take_step(part) }
    }
    :rerun_failures => @session.rerun_failures()
    :list_without(dropped) => write_list(dropped)
    :lose_events(is_on) => @loses_events = is_on
    :restart => @restart()
  }
}

// Each step comes with an edit, since most of what can go wrong needs one.
test "the rules hold at every summary" (
  jobs: Jobs,
  moods: [Mood; 4],
  steps: List<(Step, Gap, Edit, Gap)>,
) {
  var world = World.new(jobs)
  for player in Player.all { world.set_mood(player, moods[Int(player)]) }
  for (step, first_gap, change, second_gap) in steps {
    world.take_step(step)
    world.pass(first_gap.time)
    world.edit_project(change)
    world.pass(second_gap.time)
  }

  world.settle()
}
