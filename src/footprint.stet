// The paths that a traced run depends on, and those that are its own. This file answers the
// session's questions, from what footprint_calls has made of the run's calls.
part footprint_calls

import ./calls { Access, Operand }
import ./glance
import ./handiwork { Handiwork }
import ./ignore { Patterns }
import ./interpreter
import ./lessons { Lessons }
import ./litter { Litter, TracedMoves }
import ./lookup
import ./overlay { Change, Source }
import ./path_text
import ./report { Report }
import ./strace { Unreadable }

pub type Footprint {
  project: Text,  // the real path of its folder
  patterns: Patterns,
  traces_reads: Bool,                  // If not, a file that it opens for reading counts as read.
  earlier_reads: Set<Text>,            // the test's inputs that were there when the run began
  spellings: Map<Text, Text> = Map(),  // how it got to each folder that it has opened or entered
  work: Handiwork,
  // Each of these goes by the path that a thing had when the run began.
  found: Set<Text> = Set(),
  read: Set<Text> = Set(),    // those of which it may have taken bytes
  opened: Set<Text> = Set(),  // for reading
  listed: Set<Text> = Set(),
  missed: Set<Text> = Set(),
  fresh: Set<Text> = Set(),  // those that `new_reads` hasn't returned
}

pub fn Footprint.new(
  project: Str,
  take patterns: Patterns,
  take earlier: Lessons,
  take earlier_reads: Set<Text>,
  began: Moment,
) -> Footprint {
  traces_reads = earlier.traces_reads
  Footprint { project, patterns, traces_reads, earlier_reads, work: Handiwork.new(earlier, began) }
}

// Returns true if the path is the run's own, so that it doesn't depend on it. A file that it read
// before it took the path over still counts, but a folder that it opened to list had no bytes.
fn Footprint.is_own(self, path: Str) -> Bool {
  is_read_file = @read.has(path) and not @listed.has(path)
  if is_read_file { @work.has_remade_and_removed(path) } else { @work.has_taken_over(path) }
}

// Says whether one of a test's inputs is now the run's own, or may turn out to be. This is for an
// earlier run's inputs, so it can say yes in doubt: if this run needs one, its report has it.
pub fn Footprint.may_own(self, input: Str) -> Bool {
  path = @long_form(input)
  @is_own(path) or @work.may_have_created(path)
}

// Says whether it was the run that made all these names come or go in a listed folder. With no
// names to go by, it says whether the run has changed anything there.
pub fn Footprint.explains(self, listing: Str, names: [Text]) -> Bool {
  if glance.is_one(listing) { return false }
  folder = @long_form(listing)
  if names.is_empty() { return @work.disk.was_filled(folder) }
  names.all(name => @work.has_stirred(path_text.join(folder, name)))
}

// Says whether it's the run that has added this name to a listed folder, or else that has taken
// away or replaced one that `was_there`. Unlike `explains`, it's about how the name is now.
pub fn Footprint.has_scratch(self, listing: Str, name: Str, was_there: Bool) -> Bool {
  path = path_text.join(@long_form(listing), name)
  if was_there { @work.has_stirred(path) } else { @work.has_added(path) }
}

// Returns the names that may have been the run's scratch when a folder was first listed.
pub fn Footprint.new_names(self, listing: Str) -> List<Text> {
  @work.new_names_in(@long_form(listing))
}

pub fn Footprint.litter(self) -> read Litter { @work.litter }

// Says whether the run has moved one of a test's inputs aside, and not put it back yet.
pub fn Footprint.has_aside(self, input: Str) -> Bool {
  aside = @work.litter.aside
  not aside.is_empty() and path_text.is_within(@long_form(input), aside)
}

// Returns none unless the run has borrowed what one of these paths names.
pub fn Footprint.traced_moves(self, spellings: Set<Text>) -> TracedMoves? {
  spellings.filter_map(path => @work.litter.traced_moves(@long_form(path))).first()
}

// Returns the links that the run can't rest on, since they were aside when they were looked up.
pub fn Footprint.misread_links(self) -> Set<Text> {
  Set.of(@work.misread_links().filter_map(path => @glance_at(path)))
}

// Returns the paths that the run missed, made and removed. A folder that it filled is no lock, and
// nor is anything in a folder of its own.
pub fn Footprint.locks(self) -> Set<Text> {
  locks =
    @missed.filter(path => @work.has_held_as_lock(path) and not @is_own(path_text.parent(path)))
  Set.of(locks.filter_map(path => @glance_at(path)))
}

// Returns the paths that the run has read since this was last asked. Those that it has moved aside
// wait until they're back, since a look would find something else there.
pub fn Footprint.new_reads(edit self) -> Set<Text> {
  waiting = @fresh.filter(path => path_text.is_within(path, @work.litter.aside))
  ready = replace(edit @fresh, waiting).difference(@fresh)
  @inputs_at(ready.filter(path => not @is_own(path)).keys())
}

pub fn Footprint.report(self) -> Report {
  found = @found.keys().filter(path => not @is_own(path))
  strangers = @work.strangers.keys().filter(path => lookup.metadata_at(path) is not none)
  missing = @missed.filter(path => not @is_own(path)).filter_map(path => @glance_at(path))
  Report { found: @inputs_at(found + strangers), missing: Set.of(missing).union(@locks()) }
}

pub fn Footprint.lessons(self) -> Lessons {
  @work.lessons(traces_reads: @opened.any(path => @needs_reads_traced(path)))
}

// Returns true if the run has opened a file and then taken it over, and it isn't known whether it
// took any bytes first.
fn Footprint.needs_reads_traced(self, path: Str) -> Bool {
  is_sure = @listed.has(path) or @work.may_have_created(path) or (@traces_reads and @read.has(path))
  not is_sure and @work.has_taken_over(path)
}

fn Footprint.inputs_at(self, paths: [Text]) -> Set<Text> {
  var inputs = Set<Text>()
  for path in paths {
    inputs.add(@glance_at(path) else continue)
    if @listed.has(path) { inputs.add(@short_form(path)) }
  }

  inputs
}

// Returns none if the path is ignored. The project's own folder keeps its whole path, so that
// moving it is a change to a test that named it.
fn Footprint.glance_at(self, path: Str) -> Text? {
  short = if path == @project { copy path } else { @short_form(path) }
  is_ours = path != @project and short.split('/').has(lookup.own_path.display())
  if is_ours or overlay.is_the_kernels(path) { none } else { glance.at(short) }
}

fn Footprint.short_form(self, path: Str) -> Text { path_text.short_form(path, @project) }

fn Footprint.long_form(self, path: Str) -> Text { path_text.long_form(path, @project) }
