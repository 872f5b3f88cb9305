// When a stirred listing is judged, and which of its names count.
part of session

fn Session.stir(self, path: Str) -> read Stir {
  @tracker.stir_of(path) else panic("the listing is stirred")
}

fn Session.burst_deadline(self) -> MonotonicTime? {
  @board.schedule.burst_deadline()
    else @tracker.listings.stirred.map(path => @stir(path).deadline()).min()
}

// Judges the stirred listings if the burst is over, so that their tests are part of it. One that
// only running tests depend on doesn't hold the burst up, since their own files may stir it without
// end. Returns true if it judged any.
fn Session.judge_due_listings(edit self, now: MonotonicTime) -> Bool {
  claim identical(@runs, old @runs)
  claim identical(@board.schedule.running, old @board.schedule.running)

  var due = List<Text>(), calm = List<Text>()
  for path in @tracker.listings.stirred {
    stir = @tracker.stir_of(path) else panic("the listing is stirred")
    if stir.postponed_until is some(time) and now < time { continue }
    is_in_burst = @board.would_rerun(path)
    if is_in_burst { @board.note_save(stir.burst.last_save) }
    if is_in_burst or stir.deadline() <= now { due.push(path) }

    // If saves never pause, a burst may always end during one. Results still get to show.
    if stir.odd.is_empty() and now >= stir.burst.first_save + schedule.longest_burst {
      calm.push(path)
    }
  }

  burst = copy @board.schedule.burst
  if burst is some(it) and now < it.deadline() { due = calm }
  for path in due {
    @note_changes(@judge_listing(path, now), saved_at: burst?.last_save)
  }

  not due.is_empty()
}

// Returns the listing if it has changed. It isn't listed for names that can't count yet, since that
// would leave the running tests in doubt.
fn Session.judge_listing(edit self, path: Str, now: MonotonicTime) -> Set<Text> {
  var changed = Set<Text>()
  if @stir(path).odd.is_empty() or not @lasting_names(path, now).is_empty() {
    changed = @tracker.list([copy path])
    changed.add_all(@tracker.judge(path, @lasting_names(path, now)))
  }

  @tracker.postpone(path, until: now + schedule.pause)  // in case any names are still odd
  changed
}

// Returns the odd names of a stirred listing that count by now. A run's own don't until it has
// ended, and nor does one that was heard too late for the traces to show whose it is.
fn Session.lasting_names(self, path: Str, now: MonotonicTime) -> Set<Text> {
  // However long this wake-up takes, the names that it has heard stay young until the next.
  as_of = if @may_lend() { min(now, stir.young_until(@woke_at)) } else { now }
  @tracker.lasting_names(path, as_of).filter(name => not @is_scratch(path, name))
}

fn Session.is_scratch(self, path: Str, name: Str) -> Bool {
  was_there = @tracker.has_name(path, name)
  @board.schedule.running.any(
    test => @runs.footprint(test)?.has_scratch(path, name, was_there) == true
  )
}

// The names that a run leaves behind count at once, while they can be set aside for its own test.
fn Session.judge_names_left_by(edit self, footprint: Footprint) {
  claim identical(@runs, old @runs)
  claim identical(@board.schedule.running, old @board.schedule.running)

  for path in @tracker.listings.stirred.keys() {
    if @scratch_names(footprint, path).is_empty() { continue }
    @note_changes(@tracker.list([copy path]))
    @note_changes(@tracker.judge(path, lasting: @scratch_names(footprint, path)))
  }
}

// Returns the odd names of a stirred listing that are this run's, whether or not it has ended.
fn Session.scratch_names(self, footprint: Footprint, path: Str) -> Set<Text> {
  stir = @tracker.stir_of(path) else return Set()
  stir.odd.filter(name => footprint.has_scratch(path, name, @tracker.has_name(path, name)))
}

// A folder may have had other runs' scratch files in it when it was first listed.
fn Session.discount_scratch(edit self, paths: Set<Text>) {
  claim identical(@runs, old @runs)
  claim identical(@board.schedule.running, old @board.schedule.running)
  claim every path: Text { @tracker.tracks(path) == (old @tracker).tracks(path) }

  for test in @board.schedule.running.keys() {
    began = @runs.footprint(test)?.litter().began else continue
    for path in paths {
      if not @tracker.was_first_listed_since(path, began) { continue }
      names = @runs.footprint(test)?.new_names(path) else []
      @note_changes(@tracker.discount(path, names))
    }
  }
}

// A run that has ended can't wait for the burst to end too, if it may have listed a stirred folder.
// That's listed now, to see whether it has its old names back.
fn Session.judge_listings_of(edit self, ended: Ended) {
  claim identical(@runs, old @runs)
  claim identical(@board.schedule.running, old @board.schedule.running)
  claim every path: Text { @tracker.tracks(path) == (old @tracker).tracks(path) }

  inputs = @test(ended.name).record.inputs
  stirred = @tracker.listings.stirred.keys()
    .filter(path => inputs.has(path) or ended.report.found.has(path))
  if stirred.is_empty() { return }
  listed = stirred.filter(path => @tracker.may_have_been_listed(path))
  @note_changes(@tracker.list(listed))
  for path in listed { @note_changes(@tracker.judge(path, lasting: Set())) }
  @catch_up()  // That listing may have got ahead of some events.
}

fn Session.next_arming(self) -> MonotonicTime? {
  if @board.schedule.running.is_empty() { none } else { @tracker.next_arming() }
}

// Lists the folders that have their names back after a save, for the sake of the running tests.
fn Session.arm_listings(edit self) {
  if @next_arming() is none { return }
  due = @tracker.take_unarmed(Clock.monotonic())
  calm = due.filter(path => @is_between_saves(path))
  @note_changes(@tracker.list(calm))

  // Otherwise the next save would be taken for one that this listing had got ahead of.
  if not calm.is_empty() and @tracker.has_overtaken() { @catch_up() }
}

// Our own listing would leave any scratch names exposed, so it's only worth that if somebody has
// been saving there.
fn Session.is_between_saves(self, path: Str) -> Bool {
  stir = @tracker.stir_of(path) else return true
  if stir.odd.is_empty() { return true }
  if not stir.odd.all(name => @is_scratch(path, name)) { return false }
  (folder, now) = (@long_form(path), Clock.monotonic())
  litter = @runs.litter(since: now - schedule.longest_burst)
  @tracker.names_changed(path, now - schedule.longest_burst, now)
    .any(name => not litter.any(it => it.has_name_at(path_text.join(folder, name))))
}
