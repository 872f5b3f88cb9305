// Keeps each test's last result on disk, so that a restart needn't run the whole suite again.
import bytes { Bytes }
import file_details
import io
import ./lookup { Stamp }
import ./mode { Mode }
import ./record { Outcome, Record }
import ./report { Report }
import ./runs

pub data Memory {
  command: Text,
  // Where the command ran. In a copy of the project it would read the copy's files, though the
  // absolute paths here still name the original's.
  project: Text = "",
  outcome: Outcome,
  stamps: Map<Text, Stamp>,  // for each input
  unfound: Set<Text>,
  changed: Set<Text>,
  mode: Mode = Mode {},
  // Whether the release that saved it had these rules of NOTES.md. See `doubt_older_release`.
  saved_under_rule_7: Bool = false,
  saved_under_rule_15: Bool = false,
}

Memory is Bytes {
  is_saved = true
  saved_under_rule_7 as "were_reads_checked"
  saved_under_rule_15 as "has_borrowed_paths"
}

// `stamps` has how the record's inputs look.
pub fn Memory.of(
  command: Str,
  project: Str,
  mode: Mode,
  record: Record,
  take stamps: Map<Text, Stamp>,
) -> Memory {
  outcome = record.outcome else panic("the test has run")
  Memory {
    command,
    project,
    outcome,
    stamps,
    unfound: record.unfound,
    changed: record.changed,
    mode,
    saved_under_rule_7: true,
    saved_under_rule_15: true,
  }
}

// It isn't synced, since losing it costs only a run.
pub fn save(name: Str, memory: Memory) {
  io.save(runs.file_of(name, "result"), bytes.encode(memory), durable: false)
}

// Adds the path that first put the result out of date. Stamps alone would miss a change that's
// undone before the restart. One save may affect every test, so this has to be much quicker than
// writing the result again.
pub fn note_change(name: Str, path: Str) {
  file_details.append(runs.file_of(name, "result"), path, 0o666)
}

// Returns none unless there's a sound result for this very command, project and mode. The test then
// just runs.
pub fn load(name: Str, command: Str, project: Str, mode: Mode) -> Memory? {
  claim if result is some(saved) {
    saved.command == command
      and saved.project == project
      and saved.mode == mode
      and every path in saved.unfound { saved.stamps.has(path) }
  }

  contents = io.read(runs.file_of(name, "result")) catch _ { return none }
  var end = 0
  var memory = try bytes.try_decode_at<Memory>(contents, edit end)
  if end < contents.size { memory.changed.add(try contents[end..].utf8()) }
  memory.doubt_older_release(name)
  is_sound = memory.unfound.union(memory.changed).all(path => memory.stamps.has(path))
  is_same = memory.command == command and memory.project == project and memory.mode == mode
  if is_sound and is_same { memory } else { none }
}

// An older release may have saved a result that this one wouldn't have given. The paths in doubt
// count as changed, so the test runs once more, and still keeps those that it once missed.
fn Memory.doubt_older_release(edit self, name: Str) {
  // Before rule 7, a run could pass though it said that it read a path that wasn't there.
  if @outcome is :passed and not @saved_under_rule_7 {
    missing = reported_missing(name) catch _ { Set<Text>() }
    for path, stamp in @stamps {
      if stamp == :absent and not missing.has(path) { @changed.add(path) }
    }
  }

  // Before rule 15, a trace left out what the run moved aside and back.
  if @mode.is_traced and not @saved_under_rule_15 { @changed.extend(@stamps.keys()) }
}

// Returns the paths that the saved run itself called missing, where `unfound` has earlier runs'
// too. Its report stays on disk until another run begins.
fn reported_missing(name: Str) -> Set<Text> {
  file = file_details.open_regular_file(runs.file_of(name, "report"))
  saved_at = io.open(runs.file_of(name, "result")).stat().modified
  if file.stat().modified > saved_at { fail file.error(:changed) }
  report.parse(file.read_all()).missing
}

// A stamp that an older release saved has no digest, so its change time decides.
fn looks_same(saved: Stamp, now: Stamp?) -> Bool {
  claim if now == saved { result }
  claim if result and saved is not :stored(_) { now == saved }

  // Nothing that moved a file's change time is overlooked, unless its digest is the same.
  claim if result and saved is :stored(was) {
    now is some(:stored(version))
      and (version.device, version.inode, version.size) == (was.device, was.inode, was.size)
      and version.modified == was.modified
      and (version.changed == was.changed
        or (was.digest is not none and version.digest == was.digest))
  }

  // A listed folder has the same names, whatever its times say.
  claim if result and saved is :stored(was) and was.names is not none {
    now is some(:stored(version)) and version.names == was.names
  }

  now is some(stamp) and (stamp.essence() == saved.essence() or stamp.without_digest() == saved)
}

// Replays the run, along with what has changed since. `stamps` has how the inputs look now.
pub fn Memory.restore(self, stamps: Map<Text, Stamp>) -> Record {
  claim if result.status() is :passing {
    @outcome is :passed and every path, stamp in @stamps {
      looks_same(stamp, stamps.get(path)) and not @changed.has(path)
    }
  }

  // Nothing else puts it out of date.
  claim every path in result.changed {
    @stamps.has(path) and (not looks_same(@stamps[path], stamps.get(path)) or @changed.has(path))
  }

  claim result.outcome == @outcome and not result.is_running
  claim every path: Text { result.unfound.has(path) == @unfound.has(path) }
  claim every path: Text {
    result.inputs.has(path) == (@stamps.has(path) or @unfound.has(path))
  }

  var record = Record.new()
  record.begin_run()
  for path, stamp in @stamps {
    invariant every done, was in @stamps {
      _rest.has(done)
        or record.changed.has(done)
        or (looks_same(was, stamps.get(done)) and not @changed.has(done))
    }

    invariant every done in record.changed {
      @stamps.has(done) and (not looks_same(@stamps[done], stamps.get(done)) or @changed.has(done))
    }

    if not looks_same(stamp, stamps.get(path)) or @changed.has(path) {
      _ = record.note_change(path)
    }
  }

  record.finish_run(@outcome, Report { found: Set.of(@stamps.keys()), missing: @unfound })
  record
}

// What a restart makes of a record, whose inputs looked like `before` and now look like `after`.
pub proof fn restart(record: Record, before: Map<Text, Stamp>, after: Map<Text, Stamp>) {
  require record.outcome is not none and not record.is_running
  require every path: Text { before.has(path) == record.inputs.has(path) }

  // It forgets no path, not even one that only an earlier run failed to find.
  claim if Memory.of("", "", Mode {}, record, before).restore(after) returns restored {
    every path: Text {
      restored.inputs.has(path) == record.inputs.has(path)
        and restored.unfound.has(path) == record.unfound.has(path)
    }
  }

  // A pass comes back exactly if it was current, and its paths look the same.
  claim if Memory.of("", "", Mode {}, record, before).restore(after) returns restored {
    (restored.status() is :passing)
      == (record.status() is :passing
        and every path, stamp in before { looks_same(stamp, after.get(path)) })
  }
}
