// When a loan is judged, and whether its moves were a run's.
part of session

fn Session.may_lend(self) -> Bool { @mode.is_traced and not @board.schedule.running.is_empty() }

fn Session.on_loan_among(self, paths: Set<Text>) -> Set<Text> {
  if @tracker.loans.is_empty() { Set() } else { paths.filter(path => @tracker.is_on_loan(path)) }
}

fn Session.next_loan_due(self) -> MonotonicTime? { @tracker.loans.map((_, loan) => loan.due).min() }

// A loan that no run is behind is a save like any other, so it's part of the burst.
fn Session.judge_due_loans(edit self, now: MonotonicTime) {
  for spot in @tracker.loans.keys() {
    (due, last_save) = (@tracker.loans[spot].due, @tracker.loans[spot].burst.last_save)
    if now < due {
      if @board.schedule.burst is not none { @board.note_save(last_save) }
      continue
    }

    // Until its moves pause, a run may be further on than its trace.
    borrowers = @borrowers(spot)
    if borrowers.any((_, it) => it.is_aside or now < last_save + schedule.pause) {
      @tracker.extend_loan(spot, until: now + review_interval)
    } else {
      @end_loan(spot, borrowers)
    }
  }
}

fn Session.borrowers(self, spot: Spot) -> Map<Text, TracedMoves> {
  homes = @tracker.loans[spot].homes
  Map.of_pairs(@board.schedule.running.filter_map(name => {
    (copy name, try @runs.footprint(name)?.traced_moves(homes))
  }))
}

// What a run has renamed is judged when it ends, if not before. That includes its own files, whose
// changes can only be set aside then.
fn Session.end_loans_to(edit self, name: Str, footprint: Footprint) {
  claim identical(@runs, old @runs)
  claim identical(@board.schedule.running, old @board.schedule.running)

  for spot in @tracker.loans.keys() {
    homes = @tracker.loans[spot].homes
    if not homes.any(home => footprint.litter().has_name_at(@long_form(home))) { continue }
    var borrowers = @borrowers(spot)
    if footprint.traced_moves(homes) is some(it) { borrowers[name] = it }
    @end_loan(spot, borrowers)
  }

  @moves_heard.swap_remove(name)
}

// If runs made all the moves that were heard, the paths only change if they now look different. But
// any other run that was going may have found them gone.
fn Session.end_loan(edit self, spot: Spot, borrowers: Map<Text, TracedMoves>) {
  claim identical(@runs, old @runs)
  claim identical(@board.schedule.running, old @board.schedule.running)

  loan = copy @tracker.loans[spot]
  var moves = 0
  for name, it in borrowers {
    moves += it.count - (@moves_heard.get_or_insert(name, Map()).put(it.home, it.count) else 0)
  }

  changed = @tracker.end_loan(spot, was_borrowed: loan.moves <= moves)
  @note_changes(changed, saved_at: loan.burst.last_save)
  for name in @board.schedule.running.keys() {
    start = copy @board.tests.get(name)?.start else continue
    if start.monotonic <= loan.burst.last_save and borrowers.keys() != [copy name] {
      @board.spoil_run(name, loan.paths)
    }
  }
}
