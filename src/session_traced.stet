// Tells the changes that a traced run has made itself from those that put it out of date. While it
// runs, that decides whether it's stopped. At its end, it decides whether its result counts.
part of session

// A change may be heard before the trace shows that the run made it, so it has to go unexplained
// for this long before it stops a traced run.
const review_interval = 100ms

fn Session.next_review(self) -> MonotonicTime? {
  is_needed = @mode.is_traced and not @board.schedule.running.is_empty()
  if is_needed { @last_review + review_interval } else { none }
}

// Stops each traced run that has had the same unexplained change for two reviews in a row.
fn Session.review_traced_runs(edit self) {
  earlier = replace(edit @suspects, Map())
  for name in @board.schedule.running.keys() {
    suspects = @unexplained_changes(name) else continue
    confirmed = suspects.filter(path => earlier.get(name)?.has(path) == true)
    @stop_if_spoiled(name, excused: @test(name).record.changed.difference(confirmed))
    @suspects[name] = suspects
  }

  @last_review = Clock.monotonic()
}

// Returns none unless the test has a traced run whose result is still wanted.
fn Session.unexplained_changes(self, name: Str) -> Set<Text>? {
  test = try @board.tests.get(name)
  start = try test.start
  footprint = try @runs.footprint(name)
  test.record.changed.filter(path => {
    if not test.record.inputs.has(path) or footprint.may_own(path) { return false }

    // Stopping the run for what it has borrowed would leave something aside.
    if footprint.litter().has_moved(@long_form(path)) and not footprint.litter().aside.is_empty() {
      return false
    }

    if is_in_passing(path, test.record, @tracker) { return false }
    not footprint.explains(path, @tracker.names_changed(path, start.monotonic, @last_review))
  })
}

// Takes what a run has made its own off its test's list, and forgets the changes that were its own
// doing. Returns the paths of those changes.
fn Session.set_aside_own_paths(edit self, ended: Ended, start: Start) -> Set<Text> {
  claim identical(@runs, old @runs) and identical(@tracker, old @tracker)
  claim identical(@board.schedule, old @board.schedule)

  record = @test(ended.name).record
  (own, overlooked) = own_paths(ended, @tracker, record.inputs, start)
  passing = record.inputs.filter(path => {
    not ended.report.found.has(path) and is_in_passing(path, record, @tracker)
  })

  @board.set_aside(ended.name, own.union(passing), overlooked)
  overlooked
}

// Returns the `inputs` that a traced run has made its own, and the paths that it depends on though
// it has changed them itself. Those are its locks, and the listings in which only its own files
// have counted. Whatever else happens to such a folder shows in the glance at it.
fn own_paths(
  ended: Ended,
  tracker: Tracker,
  inputs: Set<Text>,
  start: Start,
) -> (Set<Text>, Set<Text>) {
  claim if ended.footprint is none { result.0.is_empty() and result.1.is_empty() }

  footprint = ended.footprint else return (Set(), Set())
  locks = footprint.locks().filter(path => not tracker.exists(path))
  listings = inputs.filter(path => {
    names = tracker.names_changed(path, start.monotonic, Clock.monotonic())
    names.any(name => footprint.explains(path, [copy name]))
      and not ended.reported.has(path)
      and tracker.has_heard_every_name(path, start)
      and footprint.explains(path, tracker.names_against(path, start))
  })

  (inputs.filter(path => footprint.may_own(path)), locks.union(listings))
}

// A traced run may list a scratch name, and so ask about it, as `ls -l` does. The listing says all
// that matters about such a path, unless a run has missed it.
fn is_in_passing(path: Str, record: Record, tracker: Tracker) -> Bool {
  record.inputs.has(glance.at(glance.bare(path)))
    and not record.unfound.has(path)
    and tracker.is_unlisted(path, record.inputs)
}
