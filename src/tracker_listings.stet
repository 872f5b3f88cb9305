// The names in listed folders: which have come or gone, and who may have seen them meanwhile.
part of tracker

// A listing in the same tick of the disk's clock as a change may arm nothing, so there's a second
// try once that tick is sure to be over.
data Tries { next: MonotonicTime, last: MonotonicTime }

// `heard` says whether each name that counts is there now.
fn Tracker.stir(edit self, path: Str, heard: Map<Text, Bool>, is_overtaken: Bool) {
  claim identical(@entries, old @entries)

  now = Clock.monotonic()
  last = now + lookup.longest_tick
  if heard.is_empty() {
    // An ignored name may be a save's temporary file, so that gets time to end.
    _ = @unarmed.get_or_insert(path, Tries { next: last, last })
    return
  }

  @unarmed[path] = Tries { next: now, last }
  is_seen = is_overtaken or @may_have_been_listed(path)
  for name, _ in heard {
    @names_heard.get_or_insert(path, Map())[name] = now
    if is_seen or @stirred.get(path)?.exposed.has(name) == true { @note_seen(path, name) }
  }

  @stirred.get_or_insert(path, Stir.new(now)).note_events(heard, @entries[path].lookup.names, now)
}

// Notes which names are odd, if `after` has read them. Those don't count yet, so it's left with the
// names of `before`.
fn Tracker.compare_names(edit self, path: Str, before: Lookup, edit after: Lookup) {
  claim identical(@entries, old @entries) and after.stamp.essence() == before.stamp.essence()

  found = replace(edit after.names, before.names)
  if after.stamp.essence() != before.stamp.essence() {
    after.stamp = before.stamp
    if found is not none {
      _ = @stirred.get_or_insert(path, Stir.new(Clock.monotonic()))
    }
  }

  (some(names), some(counted)) = (found, before.names) else {
    after.listed = before.listed
    return
  }

  if after.listed?.is_armed() == true { @unarmed.swap_remove(path) }
  edit stir = @stirred.get(path) else return
  exposed = copy stir.exposed
  stir.note_listing(names, counted, Clock.monotonic())
  for name in exposed.difference(stir.exposed) { @note_seen(path, name) }
}

// Lists these folders again, to see which names are odd. Returns those that have changed otherwise.
pub fn Tracker.list(edit self, paths: [Text]) -> Set<Text> {
  claim @accounts_for(old self, result)

  var changed = Set<Text>()
  for path in paths {
    if @refresh(path, must_read: true, reads_names: true) { changed.add(path) }
  }

  changed
}

// Judges a stirred listing that has just been listed. Of its odd names, the `lasting` ones are a
// change, and any others keep it stirred. Returns it if it has changed.
pub fn Tracker.judge(edit self, path: Str, lasting: Set<Text>) -> Set<Text> {
  claim @accounts_for(old self, result)

  if @is_on_loan(path) or not @stirred.has(path) { return Set() }
  if not lasting.is_empty() {
    counted = copy @entry(path).lookup.names else panic("it has odd names")
    @set_names(path, @stirred[path].count(lasting, counted))
    for name in lasting {
      @counted_at.get_or_insert(path, Map())[name] = Clock.monotonic()
    }
  }

  if @stirred[path].odd.is_empty() { @stirred.swap_remove(path) }
  if lasting.is_empty() { Set() } else { Set.of([copy path]) }
}

// Takes these names out of a listing's stamp, so that they're odd if they're there. Returns it if
// it had any.
pub fn Tracker.discount(edit self, path: Str, names: [Text]) -> Set<Text> {
  claim @accounts_for(old self, result)

  unsure = names.filter(name => @has_name(path, name))
  if unsure.is_empty() or @is_on_loan(path) { return Set() }
  var kept = copy (@entry(path).lookup.names else panic("it has names")).value
  for name in unsure { kept.swap_remove(name) }
  @set_names(path, Frozen.of(kept))
  _ = @list([copy path])
  Set.of([copy path])
}

fn Tracker.set_names(edit self, path: Str, take names: Names) {
  claim @accounts_for(old self, Set.of([copy path]))

  edit found = @entries[path].lookup
  found.stamp = found.stamp.with_names(names)
  found.names = names
}

pub fn Tracker.postpone(edit self, path: Str, until: MonotonicTime) {
  @stirred[path].postpone(until)
}

// The path's metadata was heard being set. Returns true if it's a listing whose time may have been.
fn Tracker.has_new_time(self, path: Str, have_names_moved: Bool, is_overtaken: Bool) -> Bool {
  listed = @entry(path).lookup.listed else return false
  now = folder_times.at(path) else return false
  have_moved = have_names_moved or @stirred.has(path) or @unarmed.has(path)
  is_overtaken or listed.suggest_new_time(now, have_moved)
}

// Returns those of a stirred listing's odd names that aren't just part of a save.
pub fn Tracker.lasting_names(self, path: Str, now: MonotonicTime) -> Set<Text> {
  stir = @stirred.get(path) else return Set()
  stir.lasting(@entry(path).lookup.names, now)
}

// Says whether a listing's stamp has this name.
pub fn Tracker.has_name(self, path: Str, name: Str) -> Bool {
  @entries.get(path)?.lookup.names?.has(name) == true
}

// Says whether a traced path is at or below a name that one of these listings doesn't have.
// Whatever lasts there would change that listing too.
pub fn Tracker.is_unlisted(self, path: Str, listings: Set<Text>) -> Bool {
  var rest = glance.bare(path)
  loop {
    (folder, name) = (path_text.parent(rest), path_text.base_name(rest))
    if name is "" | "." { return false }
    if listings.has(folder) and @entries.get(folder)?.lookup.names?.has(name) == false {
      return not @patterns.hide_name(folder, name)
    }

    rest = folder
  }
}

// Returns true if this is a listing whose names were first read after that time.
pub fn Tracker.was_first_listed_since(self, path: Str, time: MonotonicTime) -> Bool {
  @entry(path).lookup.is_listing and @entry(path).since >= time
}

// Returns the names that were heard to come or go in a listing between these times.
pub fn Tracker.names_changed(
  self,
  path: Str,
  from: MonotonicTime,
  to: MonotonicTime,
) -> List<Text> {
  heard = @names_heard.get(path) else return []
  heard.filter((_, time) => from <= time <= to).keys()
}

pub fn Tracker.has_heard_every_name(self, path: Str, start: Start) -> Bool {
  entry = @entry(path)
  entry.lookup.is_listing and entry.lookup.has_own_watch() and entry.heard_since < start.monotonic
}

pub fn Tracker.forget_names(edit self, before: MonotonicTime) {
  forget_times(edit @names_heard, before)
  forget_times(edit @seen_at, before)
  forget_times(edit @counted_at, before)
}

fn forget_times(edit listings: Map<Text, Map<Text, MonotonicTime>>, before: MonotonicTime) {
  for _, edit times in listings { times.retain((_, time) => time >= before) }
  listings.retain((_, times) => not times.is_empty())
}

// Returns the listings that a run may have seen in the middle of a save. It can't rest on those,
// whatever names they end up with.
pub fn Tracker.listings_seen_in_passing(self, start: Start) -> Set<Text> {
  listings = Set.of(@seen_at.keys() + @stirred.keys())
  listings.filter(path => not @names_seen_in_passing(path, start).is_empty())
}

// Returns the names that a run may have seen in a listing, and that it no longer has or may not
// keep.
fn Tracker.names_seen_in_passing(self, path: Str, start: Start) -> List<Text> {
  gone = @seen_at.get(path)?.filter((_, time) => time >= start.monotonic).keys() else []
  stir = @stirred.get(path) else return gone
  gone + if @may_have_been_listed(path) { stir.odd.keys() } else { stir.exposed.keys() }
}

// Returns the names that have put a run's listing out of date, whether or not they've lasted.
pub fn Tracker.names_against(self, path: Str, start: Start) -> List<Text> {
  counted = @counted_at.get(path)?.filter((_, time) => time >= start.monotonic).keys() else []
  counted + @names_seen_in_passing(path, start)
}

fn Tracker.note_seen(edit self, path: Str, name: Str) {
  @seen_at.get_or_insert(path, Map())[name] = Clock.monotonic()
}

// Returns true unless it's sure that nobody has listed this folder since it was stirred.
pub fn Tracker.may_have_been_listed(self, path: Str) -> Bool {
  (some(listed), some(now)) = (@entry(path).lookup.listed, folder_times.at(path)) else return true
  not listed.rule_out_listing(now)
}

pub fn Tracker.next_arming(self) -> MonotonicTime? { @unarmed.map((_, tries) => tries.next).min() }

// Returns the folders to `list` now, since a save in them has just ended. A run that lists one
// before the next save then leaves its access time alone, and so can be told from one that lists it
// during that save.
pub fn Tracker.take_unarmed(edit self, now: MonotonicTime) -> List<Text> {
  claim identical(@entries, old @entries)

  due = @unarmed.filter((_, tries) => tries.next <= now).keys()
  for path in due {
    last = @unarmed[path].last
    if last <= now { @unarmed.swap_remove(path) } else { @unarmed[path].next = last }
  }

  // If its time has moved since the last events, the next save has begun.
  due.filter(path => {
    found = @entry(path).lookup
    found.names is not none and folder_times.at(path)?.modified == found.modified
  })
}

// Returns true if the next events may be older than the last look at their folder.
pub fn Tracker.has_overtaken(self) -> Bool { not @overtaken.is_empty() }

// A folder that has been both modified and accessed since the last look may have had its time set,
// or been listed halfway through a save. So may one that was modified while we listed it.
fn may_overtake_events(before: Lookup, after: Lookup) -> Bool {
  was_accessed = after.found?.accessed != before.listed?.accessed
  (was_accessed and after.modified != before.modified)
    or (after.stamp.has_names() and after.listed?.modified != after.modified)
}
