// Keeps each test's last result on disk, so that a restart needn't run the whole suite again.
import bytes { Bytes }
import file_details
import io
import ./lookup { Stamp }
import ./record { Outcome, Record }
import ./report { Report }
import ./runs

pub data Memory {
  command: Text,
  outcome: Outcome,
  stamps: Map<Text, Stamp>,  // for each input
  unfound: Set<Text>,
  changed: Set<Text>,
}

Memory is Bytes { is_saved = true }

// It isn't synced, since losing it costs only a run.
pub fn save(name: Str, memory: Memory) {
  io.save(runs.file_of(name, "result"), bytes.encode(memory), durable: false)
}

// Adds the path that first put the result out of date. Stamps alone would miss a change that's
// undone before the restart. One save may affect every test, so this has to be much quicker than
// writing the result again.
pub fn note_change(name: Str, path: Str) {
  file_details.append(runs.file_of(name, "result"), path, 0o666)
}

// Returns none unless there's a sound result for this very command. The test then just runs.
pub fn load(name: Str, command: Str) -> Memory? {
  contents = io.read(runs.file_of(name, "result")) catch _ { return none }
  var end = 0
  var memory = try bytes.try_decode_at<Memory>(contents, edit end)
  if end < contents.size { memory.changed.add(try contents[end..].utf8()) }
  is_sound = memory.unfound.union(memory.changed).all(path => memory.stamps.has(path))
  if is_sound and memory.command == command { memory } else { none }
}

// Replays the run, along with what has changed since. `stamps` has how the inputs look now.
pub fn Memory.restore(self, stamps: Map<Text, Stamp>) -> Record {
  claim if result.status() is :passing {
    @outcome is :passed
      and every path, stamp in @stamps { stamps.get(path) == stamp and not @changed.has(path) }
  }

  var record = Record.new()
  record.begin_run()
  for path, stamp in @stamps {
    invariant every done, was in @stamps {
      _rest.has(done)
        or record.changed.has(done)
        or (stamps.get(done) == was and not @changed.has(done))
    }

    if stamps.get(path) != stamp or @changed.has(path) { _ = record.note_change(path) }
  }

  record.finish_run(@outcome, Report { found: Set.of(@stamps.keys()), missing: @unfound })
  record
}
