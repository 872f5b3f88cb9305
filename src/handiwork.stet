// What a traced run has made, moved and removed. This is the one place that says whether something
// is the run's doing. It doesn't know what the run has read, which Footprint adds.
//
// A name's home is the path that it would have if the run had moved none of the folders above it.
// A name in a folder of the run's own has none.
import ./calls { Operand }
import ./lessons { Lessons }
import ./litter { Litter }
import ./overlay { Change, Overlay, Route }
import ./path_text

pub type Handiwork {
  earlier: Lessons,
  // What's at each path now. Paths are followed through this, so it can't also say what has been
  // there and gone, as the rest do.
  pub readonly disk: Overlay,
  // Each path where it has created, emptied or replaced something, as that was called then, even in
  // a folder of its own. The next run will find its leftovers by these.
  made: Set<Text> = Set(),
  // The homes of those, since tests depend on homes. One is given up again if the run puts back
  // what was there, which is how a borrowed file stays the developer's.
  taken: Set<Text> = Set(),
  // The files that it may have created, as by appending. They're kept apart because the developer
  // may have created them, so a mistake here mustn't hide one that the run has read.
  maybe_made: Set<Text> = Set(),
  // How often anything came or went at each home, removals included, as other tests would see it.
  // It's the only part that outlives the run.
  pub readonly litter: Litter,
  // What it has found in a place that it had emptied, and so is somebody else's.
  pub readonly strangers: Set<Text> = Set(),
}

pub fn Handiwork.new(take earlier: Lessons, began: Moment) -> Handiwork {
  disk = Overlay.new(began, earlier.links)
  Handiwork { earlier, disk, litter: Litter.new(Clock.monotonic()) }
}

pub fn Handiwork.walk(edit self, operand: Operand, follows: Bool, failed: Bool) -> Route {
  @disk.walk(operand, follows, failed)
}

pub fn Handiwork.make(edit self, path: Str, take change: Change) {
  if @disk.home(path) is some(home) {
    @litter.note_move(home)
    if change == :moved(home) {
      @taken.swap_remove(home)
      @litter.note_return(home)
    } else {
      @taken.add(home)
    }
  }

  @put(path, change)
}

fn Handiwork.put(edit self, path: Str, take change: Change) {
  is_put_back = change is :moved(origin) and origin == path
  if not is_put_back and change is not :gone { @made.add(path) }
  @disk.put(path, change)
  @strangers.swap_remove(path)
}

pub fn Handiwork.vacate(edit self, path: Str) {
  if @disk.home(path) is some(home) { @litter.note_move(home) }
  @disk.put(path, :gone)
}

// `moved` is what was at `from`. If the two were exchanged, `swapped` is what was at `to`.
pub fn Handiwork.rename(edit self, from: Str, to: Str, take moved: Change, take swapped: Change?) {
  @note_departure(from)
  if swapped is not none { @note_departure(to) }
  (moved_below, swapped_below) = (@disk.take_below(from), @disk.take_below(to))
  @vacate(from)
  if swapped is some(it) {
    @vacate(to)
    @move_in(from, it, swapped_below)
  }

  @move_in(to, moved, moved_below)
}

fn Handiwork.note_departure(edit self, path: Str) {
  home = @disk.home(path) else return
  if @disk.source(path) == :foreign(home) { @litter.note_departure(home) }
}

fn Handiwork.move_in(edit self, path: Str, take change: Change, below: [(Text, Change)]) {
  @make(path, change)
  for (rest, inner) in below { @put("{path}/{rest}", inner) }
}

// The run has opened a file in a way that may create it, and only the disk can tell whether that
// did. Returns true if it surely did. `origin` is what the path was called when the run began.
pub fn Handiwork.note_possible_creation(edit self, path: Str, origin: Str) -> Bool {
  is_new = @disk.is_new(path)
  if is_new != false { @maybe_made.add(path) }
  if is_new is none { @litter.note_move(origin) }
  is_new == true
}

pub fn Handiwork.note_stranger(edit self, path: Str) { @strangers.add(path) }

// These say whose a path is. A wrong yes would hide a change, so they're the strictest.

// Returns true if what's at the path, or its absence, is now the run's doing and not the
// developer's.
pub fn Handiwork.has_taken_over(self, path: Str) -> Bool {
  @has_cleared(path) or (path_text.is_within(path, @taken) and not @disk.is_in_place(path))
}

// Removing a file only makes the path the run's own if the file may have been its test's.
fn Handiwork.has_cleared(self, path: Str) -> Bool {
  (@maybe_made.has(path) or @earlier.leftovers.has(path)) and @disk.is_gone(path)
}

pub fn Handiwork.may_have_created(self, path: Str) -> Bool { @maybe_made.has(path) }

// A file that it appended to and then removed may have been the developer's. But once one run has
// removed it, the next makes its own.
pub fn Handiwork.has_remade_and_removed(self, path: Str) -> Bool {
  @earlier.removes_appended and @maybe_made.has(path) and @disk.is_gone(path)
}

// Returns true if it has made something here and removed it again, with nothing ever inside.
pub fn Handiwork.has_held_as_lock(self, path: Str) -> Bool {
  @taken.has(path) and @disk.is_gone(path) and not @disk.was_filled(path)
}

// These say who moved a name in a listed folder. They go by that very name, and not by the folders
// above it, and they give the run the benefit of the doubt.

// Returns true if the run has ever made this name come or go. Unlike `has_taken_over`, that
// includes what it has put back, since those moves were heard too.
pub fn Handiwork.has_stirred(self, path: Str) -> Bool {
  @has_put_at(path) or @made.has(path) or @litter.borrowed.has(path) or @has_cleared(path)
}

// Returns true if the run has added this name, and it's still there. If the run has removed it, a
// name that's there now is somebody else's.
pub fn Handiwork.has_added(self, path: Str) -> Bool {
  @has_put_at(path) and not @disk.is_gone(path)
}

// Returns the names that the run has added to a folder, even if it has removed them since, and that
// may not have been there before. With no earlier listing to compare with, only the disk can tell.
pub fn Handiwork.new_names_in(self, folder: Str) -> List<Text> {
  @litter.names_in(folder).filter(name => {
    path = path_text.join(folder, name)
    @has_put_at(path)
      and not @litter.aside.has(path)
      and (@disk.is_moved_here(path) or @disk.is_new(path) != false)
  })
}

fn Handiwork.has_put_at(self, path: Str) -> Bool { @taken.has(path) or @maybe_made.has(path) }

// The disk is ahead of the trace, so a link may have been aside when it was looked up. Returns the
// paths that weren't followed as they should have been.
pub fn Handiwork.misread_links(self) -> List<Text> {
  links = @disk.links_within(@litter.borrowed.union(Set.of(@earlier.links.keys())))
  links.filter(((_, taken_for, target)) => taken_for != target).map(((path, _, _)) => copy path)
}

pub fn Handiwork.lessons(self, traces_reads: Bool) -> Lessons {
  Lessons {
    leftovers: @made.union(@maybe_made).filter(path => {
      not @disk.is_gone(path) and (@maybe_made.has(path) or not @disk.is_in_place(path))
    }),
    removes_appended: @earlier.removes_appended or @maybe_made.any(path => @disk.is_gone(path)),
    traces_reads,
    links: Map.of_pairs(
      @disk.links_within(@litter.borrowed)
        .filter_map(((path, _, target)) => (copy path, copy try target))
    ),
  }
}
