// Looks at listed folders on disk, tells each one's `Listing` what it finds, and keeps its stamp in
// step with the names that count. listing.stet says how the steps fit together.
part of tracker

fn Tracker.listing(self, path: Str) -> read Listing {
  @listings.get(path) else panic("it's a listed folder")
}

// Returns none unless the listing waits to be judged.
pub fn Tracker.stir_of(self, path: Str) -> read Stir? { @listings.get(path)?.stir }

// Says whether a listing's stamp has this name.
pub fn Tracker.has_name(self, path: Str, name: Str) -> Bool {
  @listings.get(path)?.counted?.has(name) == true
}

// Most paths aren't listings, and never were.
fn Tracker.is_or_was_listing(self, path: Str, found: Lookup) -> Bool {
  found.is_listing or @listings.get(path) is not none
}

// `heard` says whether each name that counts is there now.
fn Tracker.note_names(edit self, path: Str, heard: Map<Text, Bool>) {
  may_have_been_listed = not heard.is_empty() and @may_have_been_listed(path)
  @listings.update(path, it => it.note_events(heard, may_have_been_listed, Clock.monotonic()))
}

// The events that a look may have got ahead of have all been heard.
fn Tracker.end_overtaking(edit self) {
  for path in @listings.overtaken.keys() { @listings.update(path, it => it.set_overtaken(false)) }
}

// Returns true if the next events may be older than the last look at their folder.
pub fn Tracker.has_overtaken(self) -> Bool { not @listings.overtaken.is_empty() }

// A path has been followed again, and may be a listed folder, or have been one.
fn Tracker.update_listing(
  edit self,
  path: Str,
  before: Lookup,
  edit after: Lookup,
  take reading: Reading,
  reads_names: Bool,
) {
  claim identical(@entries, old @entries)
  claim after.stamp.essence() == before.stamp.essence()
    or not before.stamp.is_same_folder(after.stamp)

  if before.stamp.is_same_folder(after.stamp) {
    @compare_names(path, before, edit after, reading)
  } else if @is_or_was_listing(path, after) {
    is_unread = after.is_listing and not reads_names
    @listings.update(path, it => it.note_replaced(reading, is_unread, Clock.monotonic()))
  }
}

// A listed folder has been looked at again, and is the same one. Any other names that it has don't
// count yet, so `after` is left with the stamp of `before`.
fn Tracker.compare_names(
  edit self,
  path: Str,
  before: Lookup,
  edit after: Lookup,
  take reading: Reading,
) {
  claim identical(@entries, old @entries) and after.stamp.essence() == before.stamp.essence()

  // A folder that has been both modified and accessed since the last look may have had its time
  // set, or been listed halfway through a save. So may one that was modified while we listed it.
  is_overtaken = (@listing(path).was_accessed_before(reading) and after.modified != before.modified)
    or (after.stamp.has_names() and reading.times_after?.modified != after.modified)
  has_other_names = after.stamp.essence() != before.stamp.essence()
  if has_other_names { after.stamp = before.stamp }
  @listings.update(path, it => {
    if is_overtaken { it.set_overtaken(true) }
    it.note_reading(reading, has_other_names, Clock.monotonic())
  })
}

// Lists these folders again, to see which names are odd. Returns those that have changed otherwise.
pub fn Tracker.list(edit self, paths: [Text]) -> Set<Text> {
  claim @accounts_for(old self, result)

  var changed = Set<Text>()
  for path in paths {
    if @follow_again(path, must_read: true, reads_names: true) { changed.add(path) }
  }

  changed
}

pub fn Tracker.next_arming(self) -> MonotonicTime? {
  @listings.unarmed.filter_map(path => @listing(path).arming?.next_try).min()
}

// Returns the folders to `list` now, since a save in them has just ended. A run that lists one
// before the next save then leaves its access time alone, and so can be told from one that lists it
// during that save.
pub fn Tracker.take_unarmed(edit self, now: MonotonicTime) -> List<Text> {
  claim identical(@entries, old @entries)

  due = @listings.unarmed.keys()
    .filter(path => @listing(path).arming is some(it) and it.next_try <= now)
  for path in due { @listings.update(path, it => it.note_try(now)) }

  // If its time has moved since the last events, the next save has begun.
  due.filter(path => {
    @listings.get(path)?.counted is not none
      and folder_times.at(path)?.modified == @entry(path).lookup.modified
  })
}

// Returns those of a stirred listing's odd names that aren't just part of a save.
pub fn Tracker.lasting_names(self, path: Str, now: MonotonicTime) -> Set<Text> {
  @listings.get(path)?.lasting_names(now) else Set()
}

// Judges a stirred listing that has just been listed. Of its odd names, the `lasting` ones are a
// change, and any others keep it stirred. Returns it if it has changed.
pub fn Tracker.judge(edit self, path: Str, lasting: Set<Text>) -> Set<Text> {
  claim @accounts_for(old self, result)

  if @is_on_loan(path) or @stir_of(path) is none { return Set() }
  @listings.update(path, it => it.judge(lasting, Clock.monotonic()))
  if lasting.is_empty() { return Set() }
  @stamp_names(path)
  Set.of([copy path])
}

pub fn Tracker.postpone(edit self, path: Str, until: MonotonicTime) {
  @listings.update(path, it => it.postpone(until))
}

// Takes these names out of a listing's stamp, so that they're odd if they're there. Returns it if
// it had any.
pub fn Tracker.discount(edit self, path: Str, names: [Text]) -> Set<Text> {
  claim @accounts_for(old self, result)

  unsure = names.filter(name => @has_name(path, name))
  if unsure.is_empty() or @is_on_loan(path) { return Set() }
  @listings.update(path, it => it.discount(unsure))
  @stamp_names(path)
  _ = @list([copy path])
  Set.of([copy path])
}

// Gives a listing the stamp of the names that now count.
fn Tracker.stamp_names(edit self, path: Str) {
  claim @accounts_for(old self, Set.of([copy path]))

  stamp = @stamp(path).with_names(@listing(path).counted else panic("it has names"))
  @entries[path].lookup.stamp = stamp
}

// The path's metadata was heard being set. Returns true if it's a listing whose time may have been.
fn Tracker.has_new_time(self, path: Str, are_names_moving: Bool, is_overtaken: Bool) -> Bool {
  listing = @listings.get(path) else return false
  if not listing.has_times() { return false }
  now = folder_times.at(path) else return false
  is_overtaken or listing.suggests_new_time(now, are_names_moving)
}

// Returns true unless it's sure that nobody has listed this folder since it was stirred.
pub fn Tracker.may_have_been_listed(self, path: Str) -> Bool {
  @listings.get(path)?.may_have_been_listed(folder_times.at(path)) else true
}

// Returns the listings that a run may have seen in the middle of a save. It can't rest on those,
// whatever names they end up with.
pub fn Tracker.listings_seen_in_passing(self, start: Start) -> Set<Text> {
  candidates = @listings.with_history.union(@listings.stirred)
  candidates.filter(path => not @names_seen_in_passing(path, start).is_empty())
}

fn Tracker.names_seen_in_passing(self, path: Str, start: Start) -> List<Text> {
  listing = @listings.get(path) else return []
  may_have_been_listed = listing.stir is not none and @may_have_been_listed(path)
  listing.names_seen_in_passing(start.monotonic, may_have_been_listed)
}

// Returns the names that have put a run's listing out of date, whether or not they've lasted.
pub fn Tracker.names_against(self, path: Str, start: Start) -> List<Text> {
  history = @listings.get(path)?.history else return []
  counted = history.counted.filter((_, time) => time >= start.monotonic).keys()
  counted + @names_seen_in_passing(path, start)
}

// Returns the names that were heard to come or go in a listing between these times.
pub fn Tracker.names_changed(
  self,
  path: Str,
  from: MonotonicTime,
  to: MonotonicTime,
) -> List<Text> {
  history = @listings.get(path)?.history else return []
  history.heard.filter((_, time) => from <= time <= to).keys()
}

pub fn Tracker.has_heard_every_name(self, path: Str, start: Start) -> Bool {
  entry = @entry(path)
  entry.lookup.is_listing and entry.lookup.has_own_watch() and entry.heard_since < start.monotonic
}

// Returns true if this is a listing whose names were first read after that time.
pub fn Tracker.was_first_listed_since(self, path: Str, time: MonotonicTime) -> Bool {
  @entry(path).lookup.is_listing and @entry(path).since >= time
}

// Says whether a traced path is at or below a name that one of these listings doesn't have.
// Whatever lasts there would change that listing too.
pub fn Tracker.is_unlisted(self, path: Str, listings: Set<Text>) -> Bool {
  var rest = glance.bare(path)
  loop {
    (folder, name) = (path_text.parent(rest), path_text.base_name(rest))
    if name is "" | "." { return false }
    if listings.has(folder) and @listings.get(folder)?.counted?.has(name) == false {
      return not @patterns.hide_name(folder, name)
    }

    rest = folder
  }
}

pub fn Tracker.forget_names(edit self, before: MonotonicTime) {
  for path in @listings.with_history.keys() {
    @listings.update(path, it => it.forget_history(before))
  }
}
