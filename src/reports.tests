// Checks what a session makes of drawn reports, which needn't be truthful. It plays one command.
import exec { FakeExec, FakeStreams, Script, Scripts }
import file_details
import io
import system { Disks, FakeDisk }
import tasks
import unix { FakeWatch }
import ./memory
import ./mode { Mode }
import ./runs
import ./session { Limits, Session }
import ./summary { Row }

with Fs, Disk, Disks, FileInfo, FileControl = FakeDisk.new(),
  Watch = FakeWatch.new(),
  Exec, Scripts = FakeExec.new(),
  Net = FakeStreams.new()

table Item     | path: Str      | is_absent: Bool {
  file         | "src/a"        | false
  other_file   | "src/ab"       | false
  folder       | "docs"         | false
  device       | "/dev/null"    | false
  kernel_file  | "/proc/gone"   | false  // These two are ignored.
  own_file     | ".rerun/gone"  | false
  misspelled   | "src/a\r"      | true
  in_no_folder | "gone/a"       | true
  below_a_file | "docs/guide/a" | true
  broken_link  | "link"         | true
}

type Verb = read | missing
data Line { verb: Verb, item: Item }

type World { session: Session, report: Text, starts: Int = 0, has_passed: Bool = false }

fn World.new(duration: Duration, report: Str) -> World {
  Fs.time += 1  // A time that's a whole second would be doubted for two, as if it were rounded.
  for path in ["src/a", "src/ab", "docs/guide", "/proc/mounts"] { Fs.files[path] = [] }
  file_details.make_symlink("nowhere", "link")
  io.save("tests.txt", "unit: ./check\n")
  Exec.register("sh", Script { steps: [:sleep(duration)] })
  _ = tasks.sleep(1m)
  World { session: open_session(), report }
}

fn open_session() -> Session {
  Session.open("tests.txt", Limits { max_running: 1, time_limit: forever })
}

fn text_of(lines: [Line]) -> Text {
  lines.map(line => "{line.verb.name} {line.item.path}\n").join("")
}

fn World.row(edit self) -> Row { @session.rows()[0] }

// Lets the session work for a while. Each run writes the report as it begins.
fn World.pass(edit self, time: Duration) {
  end = Clock.monotonic() + time
  while Clock.monotonic() < end {
    tasks.limit_waits(max(end - Clock.monotonic(), 1ms), () => @session.wait())
    _ = @session.advance()
    if @starts < Exec.calls.size { io.save(runs.file_of("unit", "report"), @report) }
    @starts = Exec.calls.size
    if @row().status is :passing { @has_passed = true }
  }
}

test "a run passes exactly if all that it read is there, or is also called missing" (
  lines: List<Line>,
) {
  var world = World.new(each(50ms, 3s), text_of(lines))
  world.pass(10s)
  wrong = lines.first_where(line => {
    line.item.is_absent and not lines.has(Line { verb: :missing, item: line.item })
  })

  expect world.has_passed == (wrong is none) and world.starts <= 2
  if wrong is some(line) {
    expect world.row().status == :failing
    expect world.row().detail == "it read {line.item.path}, which isn't there"
  }

  world.session = open_session()
  expect (world.row().status is :passing) == (wrong is none)
}

test "a file that's removed during a run puts it out of date, and only the next run fails" {
  var world = World.new(1s, "read src/a\n")
  if each(false, true) {
    world.pass(5s)
    io.save("src/a", "new")
  }

  world.pass(300ms)
  io.remove("src/a")
  world.pass(850ms)
  expect world.row().detail == "src/a changed"
  expect memory.load("unit", "./check", "/here", Mode {})?.outcome is some(:passed)
  world.pass(5s)
  expect world.row().detail == "it read src/a, which isn't there"
}

// The report is cut off after any number of bytes, as if the rest were still in a buffer.
test "a change stops a hung run exactly if it has reported that it read that path" (
  lines: List<Line>,
  unwritten: u8,
  ticks: u8,
  is_first_run: Bool,
  has_nuls: Bool,
  is_removal: Bool,
) {
  var world = World.new(if is_first_run { 24h } else { 50ms }, "read docs/guide\n")
  if not is_first_run {
    world.pass(1s)
    Exec.register("sh", Script { steps: [:sleep(24h)] })
    io.save("docs/guide", "new")
  }

  end = if has_nuls { "\u{0}" } else { "\n" }

  // Once the save has touched its folder, this can't be told from a file that was just removed.
  others = lines.filter(line => line != Line { verb: :read, item: :misspelled })
  whole = (text_of(others) + "read src/a\nread src/ab\n").replace("\n", end)
  world.report = whole.first_bytes(max(whole.size - Int(unwritten) % 30, 0))
  world.pass(200ms + 20ms * Int(ticks))
  before = world.starts
  expect Exec.signals.is_empty()

  if is_removal { io.remove("src/a") } else { io.save("src/a", "mended") }
  world.pass(3s)
  expect world.starts - before == if world.report.contains("read src/a{end}") { 1 } else { 0 }
}

test "doubts about new paths don't stop two runs in a row, and a save does" {
  var world = World.new(24h, "read src/gone\n")
  world.pass(200ms)
  io.save("src/scratch", "")
  world.report = "read docs/gone\nread docs/guide\n"
  while world.starts == 1 { world.pass(10ms) }
  is_saved = each(false, true)
  if is_saved { io.save("docs/guide", "mended") } else { io.save("docs/scratch", "") }
  world.pass(1m)
  expect world.starts == if is_saved { 3 } else { 2 }
}

test "a pass outlasts a new link or an upgrade, and is saved again with its new stamps" {
  var world = World.new(50ms, "read src/a\n")
  world.pass(5s)
  var before = memory.load("unit", "./check", "/here", Mode {}) else panic("it has run")
  if each(false, true) {
    file_details.make_hard_link("src/a", "held")
  } else {
    before.stamps["src/a"] = before.stamps["src/a"].without_digest()
    memory.save("unit", before)
  }

  world.session = open_session()
  expect world.row().status == :passing
  expect memory.load("unit", "./check", "/here", Mode {}) is some(after)
    and after.stamps != before.stamps
}

type MappingStep = write(Bool) | save_another | close

test "once a mapped file is closed, a pass is from a run that read the bytes that it has now" {
  var world = World.new(50ms, "read src/a\nread src/ab\n")
  Fs.files["src/a"] = [0]
  world.pass(1s)
  var last_read = copy Fs.files["src/a"]
  choices = [MappingStep.write(false), :write(true), :save_another, :close]
  for step in [each(choices), each(choices), each(choices), :close] {
    match step {
      :write(value) => Fs.files["src/a"] = [if value { 1 } else { 0 }]
      :save_another => io.save("src/ab", "new")
      :close => _ = io.open_to_write("src/a")
    }

    before = world.starts
    world.pass(1s)
    if world.starts > before { last_read = Fs.files["src/a"] }
  }

  expect world.row().status == :passing and last_read == Fs.files["src/a"]
}
