// A name that was renamed away while a traced run was going. The run may only be borrowing it, and
// the event doesn't say who moved it. So the paths that go through it keep their stamps, and their
// watches, which follow the file or folder to wherever it is, until the loan is judged.
//
// A loan is only what was heard. The runs' own side of it is their `TracedMoves`, and it's judged
// by whether those account for all the moves here.
import ./glance
import ./lookup { Lookup, Spot }
import ./path_text
import ./schedule { Burst }

pub data Loan {
  paths: Set<Text> = Set(),
  // Those that the move itself has changed, unless it turns out to be a run's.
  moved: Set<Text> = Set(),
  homes: Set<Text> = Set(),  // the name's own path, as those spell it
  moves: Int = 0,            // how often something has been heard to come or go there
  burst: Burst,
  due: MonotonicTime,  // when it's next to be judged
}

pub fn Loan.new(now: MonotonicTime) -> Loan {
  burst = schedule.with_save(none, now)
  Loan { burst, due: burst.deadline() }
}

pub fn Loan.add(edit self, path: Str, way: Lookup, spot: Spot, is_moved: Bool) {
  @paths.add(path)
  if is_moved { @moved.add(path) }

  // Each name has a spot, so they only fail to line up if the path has a link or `..` in it.
  at = way.spots.find(spot) else return
  home = path_text.first_names(glance.bare(path), at + 1) else return
  if path_text.base_name(home) == spot.name { @homes.add(home) }
}

pub fn Loan.note_event(edit self, moves: Int, now: MonotonicTime) {
  @moves += moves
  @burst = schedule.with_save(@burst, now)
  @due = @burst.deadline()
}
