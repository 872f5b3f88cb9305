// These tests play both the developer and the test commands, and compare the summary with a plain
// count of each file's changes.
import exec { FakeExec, FakeStreams, Script, Scripts }
import file_details
import io
import sim
import system { Disks, FakeDisk }
import unix { FakeWatch }

with Fs, Disk, Disks, FileInfo, FileControl = FakeDisk.new(),
  Watch = FakeWatch.new(),
  Exec, Scripts = FakeExec.new(),
  Net = FakeStreams.new()

table File    | path: Str {
  shared_file | "lib/shared"
  own         | "lib/deep/own"
  extra       | "extra"
}

table Player | duration: Duration | always_reads: List<File> {
  quick      | 30ms               | [:shared_file]
  slow       | 700ms              | [:shared_file, :own]
  picky      | 200ms              | [:own]
}

// What a run saw of a file: how often it had changed, and whether it was there.
data Sighting { file: File, changes: Int, was_there: Bool }

type World {
  session: Session,
  changes: Map<File, Int> = Map(),
  seen: Map<Text, List<Sighting>> = Map(),  // by each test's latest run
  started: List<Text> = [],
}

fn World.new(max_running: Jobs) -> World {
  for player in Player.all {
    Exec.register("sh", Script { steps: [:sleep(player.duration)] }, [player.name])
  }

  write_list(Player.all)
  World { session: open_session(max_running) }
}

fn write_list(players: [Player]) {
  lines = players.map(player => "{player.name}: {player.name}\n")
  io.save("tests.txt", lines.join(""), durable: false)
}

fn open_session(max_running: Jobs) -> Session {
  Session.open("tests.txt", Limits { max_running, time_limit: forever })
}

fn File.on_disk(self) -> Path { system.any_path(@path) }

fn World.save(edit self, file: File) {
  io.make_folders("lib/deep")
  io.save(file.on_disk(), "saved", durable: false)
  @changes.increment(file)
}

fn World.remove(edit self, file: File) {
  if io.exists(file.on_disk()) { @changes.increment(file) }
  io.remove(file.on_disk(), durable: false)
}

// Does what a command that has just started would do. Picky's paths depend on what it finds.
fn World.play(edit self, name: Str) {
  player = Player.from_name(name) else panic("the command is a player's name")
  var files = copy player.always_reads
  if player is :picky and io.exists(File.own.on_disk()) { files.push(:extra) }
  seen = files.map(file => {
    Sighting { file, changes: @changes.get(file) else 0, was_there: io.exists(file.on_disk()) }
  })

  lines = seen.map(it => "{if it.was_there { "read" } else { "missing" }} {it.file.path}\n")
  io.save(runs.file_of(name, "report"), lines.join(""), durable: false)
  @seen[name] = seen
  @started.push(copy name)
}

// Lets the session work for a while, and checks every summary that it shows.
fn World.pass(edit self, time: Duration) {
  end = Clock.monotonic() + time
  while Clock.monotonic() < end {
    tasks.limit_waits(max(end - Clock.monotonic(), 1ms), () => @session.wait())
    _ = @session.advance()
    while @started.size < Exec.calls.size { @play(copy Exec.calls[@started.size][2]) }
    expect @session.board.tests.count((_, test) => test.start is not none)
      <= @session.board.schedule.max_running
    for row in @session.rows() {
      if row.status is :passing {
        expect @seen[row.name].all(sighting => @still_holds(sighting))
      }
    }
  }
}

fn World.still_holds(self, sighting: Sighting) -> Bool {
  if not sighting.was_there { return not io.exists(sighting.file.on_disk()) }
  sighting.changes == (@changes.get(sighting.file) else 0)
}

fn World.has_all_passing(edit self) -> Bool { @session.rows().all(row => row.status is :passing) }

fn World.tracked(self) -> List<Text> {
  ["extra", "lib/deep/own", "lib/shared", "tests.txt"]
    .filter(path => @session.tracker.tracks(path))
    .map(path => copy path)
}

type Step = save(File) | remove(File) | list_without(Player?) | lose_events | restart | pass(u8)

test "no summary shows a stale pass, and every test catches up" (steps: List<Step>, is_busy: Bool) {
  var world = World.new(if is_busy { 1 } else { 3 })
  for step in steps {
    match step {
      :save(file) => world.save(file)
      :remove(file) => world.remove(file)
      :list_without(dropped) => write_list(Player.all.filter(player => player != dropped))
      :lose_events => {
        _ = world.session.tracker.catch_up()
        world.session.events = [unix.Change { id: -1, kind: :events_lost }]
      }
      :restart => world.session = open_session(world.session.board.schedule.max_running)
      :pass(ticks) => world.pass(5ms * Int(ticks))
    }
  }

  world.pass(5s)
  expect world.has_all_passing()
}

test "a burst of saves reruns just the tests that it affects, once each" {
  var world = World.new(2)
  world.pass(5s)
  for _ in 0..10 {
    world.save(:shared_file)
    world.pass(20ms)
  }

  world.pass(5s)
  expect world.started[3..] == ["quick", "slow"] and world.has_all_passing()
}

test "constant saving doesn't hold up a test elsewhere" {
  var world = World.new(1)
  world.save(:own)
  world.pass(5s)
  for tick in 0..200 {
    world.save(:shared_file)
    if tick == 100 { world.save(:extra) }
    world.pass(30ms)
  }

  expect world.started[3..].count(name => name == "picky") == 1
  expect world.session.rows()[2].status == :passing
}

test "a result that can't be saved is still shown, with a warning" {
  io.make_folders(runs.file_of("slow", "result"))
  var world = World.new(3)
  world.pass(5s)
  expect world.has_all_passing() and world.session.warnings().size == 1
}

test "a restart remembers that a result was out of date, even if the change is undone" {
  var world = World.new(3)
  world.pass(5s)
  world.save(:own)
  world.pass(200ms)
  world.remove(:own)
  world.session = open_session(3)
  expect world.session.rows().map(row => row.status) == [:passing, :out_of_date, :out_of_date]
}

test "a restart remembers a path that only an earlier run failed to find" {
  var world = World.new(3)
  world.save(:own)
  world.pass(5s)  // Picky looks for extra, but only while own is there.
  world.remove(:own)
  world.pass(5s)

  // It has to outlast the restart, and then another run that doesn't look for it.
  world.session = open_session(3)
  world.save(:own)
  world.remove(:own)
  world.pass(5s)
  before = world.started.size
  world.save(:extra)
  world.pass(5s)
  expect world.started[before..] == ["picky"]
}

test "a false alarm doesn't make a test forget a path that it once failed to find" {
  var world = World.new(3)
  world.pass(300ms)
  file_details.append(runs.file_of("slow", "report"), "missing conf/conf\n", 0o666)
  world.pass(5s)
  io.make_folders("conf")  // This has the file's name, so it's taken for the file.
  world.pass(5s)
  before = world.started.size
  io.save("conf/conf", "")
  world.pass(5s)
  expect world.started[before..] == ["slow"]
}

test "an edit of the list runs only new commands, and stops the run of an old one" {
  var world = World.new(3)
  world.pass(500ms)
  io.save("tests.txt", "slow: quick\npicky: picky\n")
  world.pass(5s)
  expect world.started[3..] == ["quick"] and Exec.signals.has(:term)
  expect world.session.rows().map(row => copy row.name) == ["slow", "picky"]
}

test "a broken list is reported, and the old one is kept until it's mended" {
  var world = World.new(3)
  io.save("tests.txt", "oops")
  world.pass(5s)
  expect world.session.rows().size == 3 and world.has_all_passing()
  expect world.session.warnings()
    == ["keeping the old list of tests: line 1 of the list: expected NAME: COMMAND"]
  write_list([:picky])
  world.pass(5s)
  expect world.session.rows().size == 1 and world.session.warnings().is_empty()
}

test "a summary takes in a save whose event hasn't been read yet" {
  var world = World.new(3)
  world.pass(5s)
  world.save(:shared_file)
  expect world.session.rows().map(row => row.status) == [:out_of_date, :out_of_date, :passing]
}

test "a test that hangs is started again by the next save that affects it" {
  var world = World.new(3)
  world.pass(5s)
  Exec.register_once("sh", Script { steps: [:sleep(24h)] }, ["quick"])
  world.save(:shared_file)
  world.pass(1m)
  world.save(:own)
  world.pass(1m)
  expect world.session.rows()[0].is_running
  world.save(:shared_file)
  world.pass(2s)
  expect world.has_all_passing()
}

test "a long test whose every run is spoiled still gets to the end of one" {
  var world = World.new(3)
  world.pass(5s)
  Exec.register("sh", Script { steps: [:sleep(7s)], code: 1 }, ["quick"])
  for _ in 0..20 {
    world.save(:shared_file)
    world.pass(1s)
  }

  expect world.session.test("quick").record.failure()?.reason == "exit code 1"
}

test "a save's result shows as soon as the saves have paused and the test has run" {
  sim.set_max_delay(0ms)
  var world = World.new(3)
  world.pass(5s + 70ms * each(0..7))  // It mustn't depend on when the next sweep is due.
  world.save(:shared_file)
  world.pass(140ms)
  expect world.session.rows()[0].status == :passing and world.started[3..] == ["quick", "slow"]
}

test "with no watches to be had, the sweep finds a save, and there's a warning" {
  Fs.max_watches = 1  // The tracker takes this one for itself.
  var world = World.new(3)
  world.pass(5s)
  world.save(:shared_file)
  _ = tasks.sleep(500ms)
  _ = world.session.advance()
  expect world.session.rows().map(row => row.status) == [:out_of_date, :out_of_date, :passing]
  expect world.session.warnings()
    == ["some paths can't be watched, so their changes are noticed late"]
}

test "a change that a restart found is remembered by the next, even if it's undone" {
  var world = World.new(3)
  world.pass(5s)
  world.save(:own)
  world.session = open_session(3)
  world.remove(:own)
  world.session = open_session(3)
  expect world.session.rows().map(row => row.status) == [:passing, :out_of_date, :out_of_date]
}

test "a path stops being tracked with the last test that needs it, unless it's the list" {
  var world = World.new(3)
  world.save(:own)
  world.save(:extra)
  world.pass(300ms)
  file_details.append(runs.file_of("slow", "report"), "read tests.txt\n", 0o666)
  world.pass(5s)
  expect world.session.test("slow").record.inputs.has("tests.txt")
  world.remove(:own)  // Picky then leaves extra alone, and slow's next report leaves out the list.
  world.pass(5s)
  expect world.tracked() == ["lib/deep/own", "lib/shared", "tests.txt"]
  write_list([:quick])
  world.pass(5s)
  expect world.tracked() == ["lib/shared", "tests.txt"]
}

test "constant saving of the list doesn't put off a new test" {
  var world = World.new(3)
  write_list([:quick])
  world.pass(5s)
  for _ in 0..20 {
    write_list([:quick, :picky])
    world.pass(50ms)
  }

  expect world.session.rows().size == 2 and world.has_all_passing()
}

test "a run doesn't pass on half of its report, when .rerun is removed under it" {
  var world = World.new(3)
  world.save(:own)
  world.pass(300ms)
  io.remove_tree(".rerun")  // as `git clean -xfd` does
  world.save(:shared_file)  // Quick's next run makes the folder again.
  world.pass(300ms)
  file_details.append(runs.file_of("slow", "report"), "missing extra\n", 0o666)
  world.pass(5s)
  world.save(:own)
  expect world.session.rows()[1].status is not :passing
}
