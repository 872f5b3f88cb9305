// The paths that go through a name that's on loan.
part of tracker

// A path isn't looked at until the loans at all these spots have ended. `must_read` says that
// something was heard meanwhile that calls for reading it then.
data DeferredLook { spots: Set<Spot> = Set(), must_read: Bool = false }

pub fn Tracker.is_on_loan(self, path: Str) -> Bool { @deferred.has(path) }

// Returns true if the event is about a name on the path's way that's on loan, or that is from now.
fn Tracker.put_on_loan(edit self, path: Str, event: unix.Change, may_lend: Bool) -> Bool {
  claim identical(@entries, old @entries)

  spot = spot_of(event)
  if @deferred.get(path)?.spots.has(spot) == true { return true }
  if not may_lend or event.kind is not :moved_away or @listed_name(event, path) is not none {
    return false
  }

  is_moved = is_sure_change(event, path, @stamp(path))
  edit loan = @loans.get_or_insert(spot, Loan.new(Clock.monotonic()))
  loan.add(path, @entries[path].lookup, spot, is_moved)
  @deferred.get_or_insert(path, DeferredLook {}).spots.add(spot)
  true
}

// Returns true if the path is on loan, and so isn't to be looked at yet.
fn Tracker.defer_look(edit self, path: Str, must_read: Bool) -> Bool {
  edit look = @deferred.get(path) else return false
  if must_read { look.must_read = true }
  true
}

pub fn Tracker.extend_loan(edit self, spot: Spot, until: MonotonicTime) { @loans[spot].due = until }

// Looks at a loan's paths again, and returns those that have changed. If it `was_borrowed` by a
// run, the moves themselves are no change.
pub fn Tracker.end_loan(edit self, spot: Spot, was_borrowed: Bool) -> Set<Text> {
  claim @accounts_for(old self, result)

  ended = @loans.swap_remove(spot) else panic("it's on loan")
  var changed = if was_borrowed { Set<Text>() } else { ended.moved.intersection(ended.paths) }
  for path in ended.paths {
    @deferred[path].spots.swap_remove(spot)
    if not @deferred[path].spots.is_empty() { continue }
    must_read = @deferred.swap_remove(path)?.must_read == true
    if must_read and @has_new_time(path, are_names_moving: false, is_overtaken: false) {
      changed.add(path)
    }

    if was_borrowed { @note_return(path) }
    if @refresh(path, must_read) { changed.add(path) }
  }

  changed
}

// A rename moves a file's change time, which is all there is to go by if it has no digest. That can
// be overlooked if any write would have been heard, or if it's a link, which can't be written.
fn Tracker.note_return(edit self, path: Str) {
  claim every other: Text { @last_seen(other) == (old self).last_seen(other) }

  if @stamp(path) is not :stored(_) or @stamp(path).has_digest() { return }
  found = lookup.metadata_at(path) else return
  if found.kind is :link or @entry(path).lookup.hears_every_write() {
    @entries[path].returned_at = found.changed
  }
}

// Keeps the stamp of `before`, if all that differs is the change time that `note_return` excused.
fn Entry.overlook_return(edit self, before: Entry) {
  time = before.returned_at else return
  if @lookup.stamp != before.lookup.stamp.changed_at(time) { return }
  @lookup.stamp = before.lookup.stamp
  @returned_at = time
}

fn spot_of(event: unix.Change) -> Spot {
  Spot { watch: event.id, name: system.decode_file_name(event.name) }
}
