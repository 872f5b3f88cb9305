// What happens when a command has ended.
part of session

// The test counts as running until every change so far has been noted, so its outcome can't show
// even for a moment if it's already out of date.
fn Session.finish(edit self, ended: Ended) {
  proved require not @runs.alive.has(ended.name)

  claim @runs.alive == old @runs.alive
  claim every name: Text {
    @board.schedule.running.has(name)
      == (name != ended.name and (old @board.schedule.running).has(name))
  }

  // A run never passes if it read something that isn't there, unless it also called that missing.
  claim if (old @board.tests).get(ended.name)?.start is not none {
    @board.tests[ended.name].record.status() is not :passing or every path in ended.report.found {
      @tracker.last_seen(path) != Stamp.absent or ended.report.missing.has(path)
    }
  }

  // Nor does it pass if any of its trace was lost.
  claim if (old @board.tests).get(ended.name)?.start is not none and ended.has_lost_trace {
    @board.tests[ended.name].record.outcome is some(:failed(_))
  }

  // This is done even for a run that was stopped, since other tests are waiting to hear.
  Ended { name, report, .. } = ended
  if ended.footprint is some(footprint) { @judge_what_it_left(name, footprint) }
  start =
    copy @board.tests.get(name)?.start else return @board.finish_stopped(name, Clock.monotonic())

  // A path can only be doubted once it's tracked. The run's own doings are set aside after both of
  // those steps, since either may note more of them as changes.
  @look_at_paths_of(ended)
  doubts = @paths_in_doubt(ended, start)
  earlier_inputs = copy @test(name).record.inputs
  overlooked = @set_aside_own_paths(ended, start)
  missed = doubts.difference(overlooked)

  // Finishing mixes the doubts with the changes that were heard, and only those can be saves.
  heard = copy @test(name).record.changed
  verdict = verdict_on(ended, @tracker, changed: missed.union(heard))
  @board.finish(name, verdict, report, missed, Clock.monotonic())
  @note_loss(name, start, saved: heard)
  prove @board.tests[name].record.status() is not :passing or every path in report.found {
    @tracker.last_seen(path) != Stamp.absent or report.missing.has(path)
  }

  @remember(name)
  @release(earlier_inputs.difference(@test(name).record.inputs))
  @has_news = true
}

// Judges the loans and the names that were waiting for a traced run to end. All of its events have
// to be heard first. The loans come next, since a listing isn't judged while it's on loan.
fn Session.judge_what_it_left(edit self, name: Str, footprint: Footprint) {
  claim identical(@runs, old @runs)
  claim identical(@board.schedule.running, old @board.schedule.running)

  @catch_up()
  @end_loans_to(name, footprint)
  @judge_names_left_by(footprint)
}

// Tracks every path of a run, and brings what's known of each up to date.
fn Session.look_at_paths_of(edit self, ended: Ended) {
  claim identical(@runs, old @runs)
  claim identical(@board.schedule.running, old @board.schedule.running)
  claim every path: Text {
    if ended.report.found.has(path) or ended.report.missing.has(path) { @tracker.tracks(path) }
  }

  // A close is judged by a file's digest, so that has to be of the bytes that this run read. This
  // comes first so that the files that are new to the tracker aren't read twice.
  report = ended.report
  @note_changes(@tracker.read_again(report.found.keys()))
  @look_at(report.found.union(report.missing))

  // Discounting a name stirs its listing, so that's done before those are judged.
  @discount_scratch(report.found)
  @judge_listings_of(ended)
}

// Returns the paths that a run can't rest on, though no change to them may have been heard.
fn Session.paths_in_doubt(edit self, ended: Ended, start: Start) -> Set<Text> {
  claim identical(@runs, old @runs)
  claim identical(@board.schedule.running, old @board.schedule.running)
  claim every path: Text { @tracker.tracks(path) == (old @tracker).tracks(path) }

  // These may have changed before they were tracked. A watch of their own spares the next run that.
  report = ended.report
  var doubts = report.found.filter(path => @tracker.may_have_missed(path, start, was_found: true))
  for path in report.missing {
    if @tracker.may_have_missed(path, start, was_found: false) { doubts.add(path) }
  }

  @note_changes(@tracker.watch_files(doubts))

  // It may have listed a save that was half done, or looked up a link while that was aside. And
  // what's still on loan can't be looked at yet.
  doubts.add_all(@tracker.listings_seen_in_passing(start))
  if ended.footprint is some(it) { doubts.add_all(it.misread_links()) }
  doubts.add_all(@on_loan_among(report.found.union(report.missing)))
  doubts
}

fn verdict_on(ended: Ended, tracker: Tracker, changed: Set<Text>) -> Outcome {
  claim if result is :passed {
    ended.outcome is :passed and not ended.has_lost_trace and every path in ended.report.found {
      tracker.last_seen(path) != Stamp.absent or ended.report.missing.has(path) or changed.has(path)
    }
  }

  if ended.outcome is not :passed { return ended.outcome }
  if problem_with(ended.report, tracker, changed) is some(reason) { return runs.failed(reason) }
  if ended.has_lost_trace { runs.failed(runs.untraced) } else { :passed }
}

// Returns why a pass can't rest on this report. The paths that `changed` during the run may have
// been there when they were read, so they're left for the next run to decide.
fn problem_with(report: Report, tracker: Tracker, changed: Set<Text>) -> Text? {
  claim if result is none {
    every path in report.found {
      tracker.last_seen(path) != Stamp.absent or report.missing.has(path) or changed.has(path)
    }
  }

  for path in report.found {
    if tracker.stamp(path) == :unreachable {
      return "it read {glance.bare(path)}, which can't be looked at"
    }
  }

  for path in report.found {
    if report.missing.has(path) or changed.has(path) { continue }
    if tracker.stamp(path) == :absent { return "it read {glance.bare(path)}, which isn't there" }
  }

  none
}
