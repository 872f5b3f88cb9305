// Says which of the paths that tests depend on have changed. Only what's on the way to those paths
// is watched, so a huge build folder costs nothing.
part tracker_listings, tracker_loans

import error
import io
import system
import tasks
import unix
import ./folder_times
import ./glance
import ./ignore { Patterns }
import ./listing { Listing }
import ./listings { Listings }
import ./loan { Loan }
import ./lookup { Lookup, Reading, Spot, Stamp }
import ./path_text
import ./stir { Stir }

// A round of reading files again takes a few milliseconds, however many of them are due.
const bytes_per_round = 16 << 20
const bytes_per_open = 16 << 10

pub type Tracker {
  watcher: unix.Watcher,
  patterns: Patterns,  // for the names in listings
  // Watches are scarce. After this many paths, a file is only watched itself if it has other links,
  // or once it has left a run in doubt.
  spare_watches: Size = 1000,
  entries: Map<Text, Entry> = Map(),
  // The paths that go through each spot, by its watch and then by its name.
  paths_by_spot: Map<Int, Map<Text, Set<Text>>> = Map(),
  // The paths that only the sweep looks after, because a watch was refused.
  pub readonly unwatched: Set<Text> = Set(),
  unswept: List<Text> = [],
  unread: Set<Text> = Set(),  // the files that `read_again` has left for the sweep
  bytes_read: Int = 0,        // in this round
  marks_made: Int = 0,
  pub readonly listings: Listings = Listings.new(),
  pub readonly loans: Map<Spot, Loan> = Map(),
  deferred: Map<Text, DeferredLook> = Map(),  // for each path of those loans
}

// Every change after `since` is reported. For earlier ones, there's only the lookup's
// `last_change`. `heard_since` goes back further, to when the path's last watch was set.
data Entry {
  lookup: Lookup,
  since: MonotonicTime,
  heard_since: MonotonicTime,
  wants_file_watch: Bool,
  // The change time that a loan left on a file with no digest, which its stamp doesn't have.
  returned_at: system.FileTime? = none,
}

pub fn Tracker.tracks(self, path: Str) -> Bool { @entries.has(path) }

// How a path looked when it was last looked at, or none if it isn't tracked.
pub spec fn Tracker.last_seen(self, path: Str) -> Stamp? {
  @entries.get(path)?.lookup.stamp.essence()
}

// The same paths are tracked, and each one that now looks different is in `changed`.
pub spec fn Tracker.accounts_for(self, was: Tracker, changed: Set<Text>) -> Bool {
  every path: Text {
    @tracks(path) == was.tracks(path)
      and (changed.has(path) or @last_seen(path) == was.last_seen(path))
  }
}

// When a run began, by both clocks.
pub data Start { wall: Moment, monotonic: MonotonicTime }

pub fn Start.now() -> Start { Start { wall: Clock.now(), monotonic: Clock.monotonic() } }

// If the clock has been set back since, files now get earlier times than they would have.
fn Start.earliest_file_time(self) -> Moment {
  min(@wall, Clock.now() - (Clock.monotonic() - @monotonic))
}

pub fn Tracker.open(take patterns: Patterns = Patterns.empty()) -> Tracker {
  var tracker = match Watch.open() {
    :ok(watcher) => Tracker { watcher, patterns }
    :failed(cause) => fail error.other("can't watch files: {cause}")
  }

  _ = tracker.catch_up()  // This takes the watch that it needs, before they can run out.
  tracker
}

// Starts to track a path, or looks again at one that's tracked. Returns true if it has changed.
// `saved` is a stamp from before a restart, which may spare reading the file. A folder is listed
// anyway, since a name may have come in the same tick as the last look, just before we quit.
pub fn Tracker.check(edit self, path: Str, saved: Stamp = :absent) -> Bool {
  claim @tracks(path) and every other: Text {
    other == path or @last_seen(other) == (old self).last_seen(other)
  }

  claim result == ((old self).tracks(path) and @last_seen(path) != (old self).last_seen(path))

  if @tracks(path) { return @has_new_stamp(path) and @refresh(path) }
  @start_afresh(path, saved)
  false
}

// This takes one system call, where following the path takes a few for each name.
fn Tracker.has_new_stamp(self, path: Str) -> Bool {
  stamp = @stamp_to_save(path)
  stamp != :ignored and lookup.stamp_of(path) != stamp.without_digest()
}

pub fn Tracker.forget(edit self, path: Str) {
  if @entries.swap_remove(path) is some(entry) { @unlink(path, entry.lookup.spots) }
  @unwatched.swap_remove(path)
  if @listings.get(path) is not none { @listings.update(path, it => it.stop_tracking()) }
  for spot in @deferred.swap_remove(path)?.spots else Set<Spot>() {
    @loans[spot].paths.swap_remove(path)
  }
}

pub fn Tracker.stamp(self, path: Str) -> Stamp { @entry(path).lookup.stamp }

// This has the change time that a loan left, since a restart can't know to overlook it.
pub fn Tracker.stamp_to_save(self, path: Str) -> Stamp {
  if @entry(path).returned_at is some(time) { @stamp(path).changed_at(time) } else { @stamp(path) }
}

pub fn Tracker.exists(self, path: Str) -> Bool {
  @stamp(path) is :stored(_) | :folder(_) | :special
}

// A run's paths are only known from its report, so some weren't tracked when it began. Returns
// true if this one may have changed in that gap. A false alarm costs just one more run, since by
// then the path is tracked.
pub fn Tracker.may_have_missed(self, path: Str, start: Start, was_found: Bool) -> Bool {
  entry = @entry(path)
  if entry.since < start.monotonic { return false }

  // Even if its contents don't count, it may have taken the place of a file whose contents did.
  is_recent = entry.lookup.last_change >= start.earliest_file_time()
  match entry.lookup.stamp {
    :stored(_) | :folder(_) | :special => not was_found or is_recent
    :absent => was_found and is_recent
    :unreachable => was_found
    :ignored => is_recent
  }
}

pub fn Tracker.was_modified_since(self, path: Str, start: Start) -> Bool {
  @entry(path).lookup.modified is some(time) and time.moment() >= start.earliest_file_time()
}

// Watches these files themselves, so that a link or a chmod leaves no doubt in their next run.
// Returns those that have changed.
pub fn Tracker.watch_files(edit self, paths: Set<Text>) -> Set<Text> {
  claim @accounts_for(old self, result)

  var changed = Set<Text>()
  for path in paths {
    if @entry(path).wants_file_watch { continue }
    @entries[path].wants_file_watch = true
    if @stamp(path).has_digest() and @refresh(path) { changed.add(path) }
  }

  changed
}

// Waits for events. It loses none if it's canceled.
pub fn Tracker.wait(self) -> List<unix.Change> {
  match Watch.read(@watcher) {
    :ok(events) => events
    :timed_out | :canceled => []
    :failed(_) | :malformed => [events_lost()]
  }
}

// Returns the events for everything that has happened so far. They arrive in order, so it makes one
// of its own and reads as far as that.
pub fn Tracker.catch_up(edit self) -> List<unix.Change> {
  @marks_made += 1
  mark = "mark-{@marks_made}"
  watch = @make_mark(mark) else return [events_lost()]
  var events = List<unix.Change>()
  loop {
    more = tasks.limit_waits(5s, () => @wait())
    if more.is_empty() { return events + [events_lost()] }
    is_done = more.any(event => {
      event.kind is :events_lost or (event.id == watch and event.name == mark.bytes)
    })

    events.append(more)
    if is_done { return events }
  }
}

// Returns the watch that will report the mark.
fn Tracker.make_mark(self, name: Str) -> Int? {
  path: Path = "{lookup.own_path}/{name}"
  io.make_folders(path, durable: false) catch _ { return none }
  added = Watch.add(@watcher, lookup.own_path)
  io.remove(path, durable: false) catch _ { return none }
  if added is :ok(watch) { watch } else { none }
}

// This is always safe to report, since every path is then looked at again.
fn events_lost() -> unix.Change { unix.Change { id: -1, kind: :events_lost } }

// Returns the paths that these events changed. A name that comes or goes only stirs a listing.
// If it `may_lend`, one that's renamed away changes nothing until its loan is ended.
pub fn Tracker.apply(edit self, events: [unix.Change], may_lend: Bool = false) -> Set<Text> {
  claim @accounts_for(old self, result)

  Work { changed: sure, to_follow, to_check, to_read, with_names_heard } = @hear(events, may_lend)
  var changed = sure
  if events.any(event => event.kind is :events_lost) {
    changed.add_all(@start_over())
    changed.add_all(@read_again(@entries.keys()))
  }

  for path in to_follow {
    // Names that a pattern hides stir nothing, but they too may be a save that's under way.
    reads_names = not with_names_heard.has(path) and @stir_of(path) is none
    if @follow_again(path, must_read: to_read.has(path), reads_names) { changed.add(path) }
  }

  for path in to_check {
    must_read = to_read.has(path)
    if (must_read or @has_new_stamp(path)) and @refresh(path, must_read) { changed.add(path) }
  }

  changed
}

// Returns the paths that all the events so far have changed.
fn Tracker.apply_all(edit self, may_lend: Bool) -> Set<Text> {
  claim @accounts_for(old self, result)

  events = @catch_up()
  @apply(events, may_lend)
}

// The paths that some events have surely changed, and those to look at again.
data Work {
  changed: Set<Text>,
  to_follow: Set<Text>,
  to_check: Set<Text>,
  to_read: Set<Text>,
  with_names_heard: Set<Text>,
}

fn Tracker.hear(edit self, events: [unix.Change], may_lend: Bool) -> Work {
  claim identical(@entries, old @entries)

  // Constant saving repeats the same few events, and thousands of paths may go through one name.
  var distinct = Map<unix.Change, Int>()
  for event in events.map(it => unix.Change { ..it, move_id: 0 }) { distinct.increment(event) }
  var to_follow = Set<Text>(), to_check = Set<Text>(), to_read = Set<Text>()
  var changed = Set<Text>(), to_stir = Map<Text, Map<Text, Bool>>()
  arrivals = Map.of(events.filter(event => changes_listing(event)), event => {
    (spot_of(event), event.kind is :created | :moved_here)
  })

  for event, times in distinct {
    for path in @paths_touched_by(event) {
      if @put_on_loan(path, event, may_lend) { continue }
      if @listed_name(event, path) is some(name) {
        if not @entry(path).lookup.is_listing { continue }
        edit heard = to_stir.get_or_insert(path, Map())
        if not @patterns.hide_name(path, name) { heard[name] = arrivals[spot_of(event)] }
      } else if is_sure_change(event, path, @stamp(path)) {
        changed.add(path)
      }

      if may_change_digest(event) { to_read.add(path) }
      if @keeps_its_watches(path, event) { to_check.add(path) } else { to_follow.add(path) }
    }

    if edit @loans.get(spot_of(event)) is some(loan) {
      loan.note_event(if changes_listing(event) { times } else { 0 }, Clock.monotonic())
    }
  }

  for path, heard in to_stir { @note_names(path, heard) }
  for path in to_read {
    if @is_on_loan(path) { continue }  // That's left until it's back.
    is_overtaken = @listings.overtaken.has(path)
    if @has_new_time(path, to_follow.has(path), is_overtaken) { changed.add(path) }
  }

  if not events.is_empty() { @end_overtaking() }
  Work { changed, to_follow, to_check, to_read, with_names_heard: Set.of(to_stir.keys()) }
}

// Looks at the next few paths, and returns those that have changed. The kernel doesn't report a
// write through a mapping, a new mount, or a change that another machine makes to a shared disk.
pub fn Tracker.sweep(edit self, max_paths: Size, may_lend: Bool = false) -> Set<Text> {
  claim @accounts_for(old self, result)

  if @unswept.is_empty() { @unswept = @entries.keys() }
  var due = @unswept.split_off(max(@unswept.size - max_paths, 0))
  due.retain(path => @tracks(path) and not @is_on_loan(path) and @has_new_stamp(path))

  // A run may have moved one of those aside since the last events were read.
  var changed = if may_lend and not due.is_empty() { @apply_all(may_lend) } else { Set<Text>() }
  for path in due {
    invariant @accounts_for(old self, changed)

    if @tracks(path) and @check(path) { changed.add(path) }
  }

  // The sweep has a round of its own, and the runs that end before the next sweep share one.
  @bytes_read = 0
  changed.add_all(@read_again(replace(edit @unread, Set()).keys()))
  @bytes_read = 0
  changed
}

// Returns the tracked files among these whose bytes have changed, as they can through a mapping
// with no change of times. Those that don't fit in one round are left for the sweep.
pub fn Tracker.read_again(edit self, paths: [Text]) -> Set<Text> {
  claim @accounts_for(old self, result)

  var changed = Set<Text>()
  for path in paths {
    some(:stored(version)) = copy @entries.get(path)?.lookup.stamp else continue
    if version.digest is none or @entry(path).lookup.is_listing { continue }
    if @bytes_read >= bytes_per_round {
      @unread.add(path)
      continue
    }

    @bytes_read += bytes_per_open + version.size
    if lookup.digest_of(path) != version.digest and @refresh(path, must_read: true) {
      changed.add(path)
    }
  }

  changed
}

fn Tracker.paths_touched_by(self, event: unix.Change) -> List<Text> {
  paths_by_name = @paths_by_spot.get(event.id) else return []
  var names: List<Text> = [system.decode_file_name(event.name)]
  if event.kind is :watch_ended { names = paths_by_name.keys() }
  if changes_listing(event) { names.push("") }
  names.flat_map(name => paths_by_name.get(name)?.keys() else [])
}

// Returns the name that came or went, if it's in the path's own folder, and not on the way to it.
fn Tracker.listed_name(self, event: unix.Change, path: Str) -> Text? {
  if not changes_listing(event) { return none }
  name = system.decode_file_name(event.name)
  if @entry(path).lookup.spots.has(Spot { watch: event.id, name }) { none } else { name }
}

// A folder's new mode or times can't make a path lead elsewhere. But they may let us watch further
// along one that was barred.
fn Tracker.keeps_its_watches(self, path: Str, event: unix.Change) -> Bool {
  was_barred = @unwatched.has(path) or @stamp(path) == :unreachable
  event.kind is :metadata_changed and event.is_folder and not was_barred
}

fn changes_listing(event: unix.Change) -> Bool {
  event.kind is :created | :removed | :moved_away | :moved_here
}

// A folder's mode or times are no part of the paths that only go through it. A path that lists it
// hears of them from the folder's own watch, with no name.
fn changes_own_metadata(event: unix.Change) -> Bool {
  event.kind is :metadata_changed and (not event.is_folder or event.name.is_empty())
}

// These call for reading a file even if its times are the same, as they are within one tick. A file
// that was mapped is only reported as closed once it has been unmapped too.
fn may_change_digest(event: unix.Change) -> Bool {
  event.kind is :written | :closed_after_write or changes_own_metadata(event)
}

// Some events count even if the stamp is the same afterward, since a change may have been undone,
// or made within one tick of the disk's clock.
fn is_sure_change(event: unix.Change, path: Str, stamp: Stamp) -> Bool {
  match stamp {
    :stored(_) => changes_listing(event)
      or event.kind is :written
      or (changes_own_metadata(event) and not stamp.has_digest())
    :folder(_) => changes_listing(event)
    :absent =>
      changes_listing(event) and "/{path}".ends_with("/{system.decode_file_name(event.name)}")
    :special | :unreachable | :ignored => false
  }
}

// Follows the path again, and returns true if it has changed. A stirred listing's names aren't
// read, since that would spend the access time that shows whether a run has seen them.
fn Tracker.refresh(edit self, path: Str, must_read: Bool = false) -> Bool {
  claim (old self).tracks(path) and @tracks(path) and every other: Text {
    other == path or @last_seen(other) == (old self).last_seen(other)
  }

  claim result == (@last_seen(path) != (old self).last_seen(path))

  @follow_again(path, must_read, reads_names: @stir_of(path) is none)
}

// Unless it `must_read`, what still has the same size and times is taken to be the same. If it
// `reads_names`, any other names in a listing stir it.
fn Tracker.follow_again(edit self, path: Str, must_read: Bool, reads_names: Bool) -> Bool {
  claim (old self).tracks(path) and @tracks(path) and every other: Text {
    other == path or @last_seen(other) == (old self).last_seen(other)
  }

  claim result == (@last_seen(path) != (old self).last_seen(path))

  // Names alone never change a listing before it's judged.
  claim if result { not (old self).stamp(path).is_same_folder(@stamp(path)) }

  before = copy @entry(path)
  if @defer_look(path, must_read) { return false }
  known: Stamp = if must_read { :absent } else { before.lookup.stamp }
  (found, reading) = @new_entry(path, known, reads_names)
  var after = found
  after.overlook_return(before)
  is_in_doubt = may_hide_change(before.lookup, after.lookup)
  @update_listing(path, before.lookup, edit after.lookup, reading, reads_names)
  has_changed = after.lookup.stamp.essence() != before.lookup.stamp.essence()
  after.carry_on_from(before, is_unbroken: not has_changed and not is_in_doubt)
  @store(path, after)
  has_changed
}

// A new look doesn't undo what's been vouched for, if nothing can have happened since the last.
fn Entry.carry_on_from(edit self, before: Entry, is_unbroken: Bool) {
  if is_unbroken {
    @since = before.since
    @lookup.last_change = before.lookup.last_change
  }

  if @lookup.spots.last() == before.lookup.spots.last() { @heard_since = before.heard_since }
}

// A missing file may have come and gone with its folder. And a new change time may be all that's
// left of a write that we didn't hear, and that was undone. A run may have seen either.
fn may_hide_change(before: Lookup, after: Lookup) -> Bool {
  was_heard = before.hears_every_write() and after.hears_every_write()
  after.stamp == :absent or (after.stamp != before.stamp and not was_heard)
}

// After events were lost, every path is as good as newly tracked.
fn Tracker.start_over(edit self) -> Set<Text> {
  claim @accounts_for(old self, result)

  var changed = Set.of(@deferred.keys())
  @deferred.clear()
  @loans.clear()
  for path in @entries.keys() {
    before = @stamp(path)
    @start_afresh(path, before)
    if @stamp(path).essence() != before.essence() {
      changed.add(path)
      if @stir_of(path) is not none { @listings.update(path, it => it.end_stir()) }
    }
  }

  changed
}

// Takes the path as it's found now, with all of a folder's names. A file that still has the `known`
// stamp isn't read.
fn Tracker.start_afresh(edit self, path: Str, known: Stamp) {
  claim @tracks(path) and every other: Text {
    other == path or @last_seen(other) == (old self).last_seen(other)
  }

  (entry, reading) = @new_entry(path, known.without_names(), reads_names: true)
  if @is_or_was_listing(path, entry.lookup) { @listings.update(path, it => it.start_from(reading)) }
  @store(path, entry)
}

fn Tracker.entry(self, path: Str) -> read Entry {
  @entries.get(path) else panic("the path is tracked")
}

fn Tracker.new_entry(self, path: Str, known: Stamp, reads_names: Bool) -> (Entry, Reading) {
  wants_file_watch = @entries.get(path)?.wants_file_watch else (@entries.size < @spare_watches)
  (found, reading) = lookup.look_up(@watcher, path, known, wants_file_watch, @patterns, reads_names)
  now = Clock.monotonic()
  (Entry { lookup: found, since: now, heard_since: now, wants_file_watch }, reading)
}

// The new spots are linked first, so that a watch that's still needed is never removed.
fn Tracker.store(edit self, path: Str, take entry: Entry) {
  claim identical(@entries.get(path), some(entry))
  claim every other: Text {
    other == path or identical(@entries.get(other), (old @entries).get(other))
  }

  for spot in entry.lookup.spots {
    @paths_by_spot.get_or_insert(spot.watch, Map()).get_or_insert(spot.name, Set()).add(path)
  }

  if @entries.get(path) is some(before) {
    @unlink(path, before.lookup.spots.filter(spot => not entry.lookup.spots.has(spot)))
  }

  if entry.lookup.is_fully_watched { @unwatched.swap_remove(path) } else { @unwatched.add(path) }
  @entries[path] = entry
}

fn Tracker.unlink(edit self, path: Str, spots: [Spot]) {
  for spot in spots {
    // A path such as a/../a/b passes a spot twice, so it may be gone already.
    edit paths_by_name = @paths_by_spot.get(spot.watch) else continue
    edit paths = paths_by_name.get(spot.name) else continue
    paths.swap_remove(path)
    if paths.is_empty() { paths_by_name.swap_remove(spot.name) }
    if paths_by_name.is_empty() {
      @paths_by_spot.swap_remove(spot.watch)
      _ = Watch.remove(@watcher, spot.watch)  // It has already ended if its folder was removed.
    }
  }
}
