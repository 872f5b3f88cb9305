// The paths that a traced run depends on, and those that are its own, worked out from its calls.
import ./calls { Access, Operand }
import ./glance
import ./handiwork { Handiwork }
import ./ignore { Patterns }
import ./interpreter
import ./lessons { Lessons }
import ./litter { TracedMoves, Litter }
import ./lookup
import ./overlay { Change, Source }
import ./path_text
import ./report { Report }
import ./strace { Unreadable }

pub type Footprint {
  project: Text,  // the real path of its folder
  patterns: Patterns,
  traces_reads: Bool,                  // If not, a file that it opens for reading counts as read.
  earlier_reads: Set<Text>,            // the test's inputs that were there when the run began
  spellings: Map<Text, Text> = Map(),  // how it got to each folder that it has opened or entered
  work: Handiwork,
  // Each of these goes by the path that a thing had when the run began.
  found: Set<Text> = Set(),
  read: Set<Text> = Set(),    // those of which it may have taken bytes
  opened: Set<Text> = Set(),  // for reading
  listed: Set<Text> = Set(),
  missed: Set<Text> = Set(),
  fresh: Set<Text> = Set(),  // those that `new_reads` hasn't returned
}

// A path that the run has only asked about may still become its own.
type Use = asked | opened | read

// Where a call's path led.
data Destination { path: Text, is_hidden: Bool }

pub fn Footprint.new(
  project: Str,
  take patterns: Patterns,
  take earlier: Lessons,
  take earlier_reads: Set<Text>,
  began: Moment,
) -> Footprint {
  traces_reads = earlier.traces_reads
  Footprint { project, patterns, traces_reads, earlier_reads, work: Handiwork.new(earlier, began) }
}

// Returns the real path of what the call used, and of the new name that it gave it.
pub fn Footprint.note(edit self, access: Access) -> (Text, Text?) {
  if access.verb is :read {
    if access.error is none { @note_read(access.operand) }
    return (access.operand.folder, none)
  }

  if access.error is some(error) { return (@note_failure(access, error), none) }
  use = use_of(access)
  var end = @follow(access.operand, access.follows, counts_way: use is not none)

  // strace knows better, if the path went through /proc or the disk has changed since.
  if access.opened is some(real) and real != end.path {
    if use is not none { @probe(end) }
    end.path = real
  }

  if access.verb is :open | :enter { @note_spelling(end, access.operand) }
  if not access.operand.is_removed {
    if @change_by(access, end.path) is some(change) { @work.make(end.path, change) }
    if use is some(it) { @find(end, it) }
    if access.verb is :list { @list(end) }
    if access.verb is :remove { @work.vacate(end.path) }
  }

  operand = access.new_name else return (end.path, none)
  new_end = @follow(operand, follows: false, counts_way: false)
  if new_end.path != end.path { @note_new_name(access, end, new_end) }
  (end.path, new_end.path)
}

fn Footprint.note_read(edit self, file: Operand) {
  source: Source = if file.is_removed {
    :foreign(file.folder)
  } else {
    @work.disk.source(file.folder)
  }

  if source is :foreign(origin) and @opened.has(origin) { @read.add(origin) }
}

// The run has taken bytes from one of its open files, and the trace doesn't say which.
pub fn Footprint.note_unseen_read(edit self) { @read.add_all(@opened) }

fn Footprint.note_new_name(edit self, access: Access, from: Destination, to: Destination) {
  is_unnamed = access.operand.is_removed or overlay.is_the_kernels(from.path)
  moved = if is_unnamed { Change.file } else { @work.disk.contents(from.path, from.is_hidden) }
  if access.verb is :link { return @work.make(to.path, moved) }

  is_exchange = access.has("RENAME_EXCHANGE")
  swapped = if is_exchange { some(@work.disk.contents(to.path, to.is_hidden)) } else { none }
  @work.rename(from.path, to.path, moved, swapped)
}

// Returns none if the call only writes.
fn use_of(access: Access) -> Use? {
  match access.verb {
    :open if access.has("O_WRONLY") or access.has("O_TMPFILE") => none
    :open if access.has("O_PATH") or access.has("O_DIRECTORY") => :asked
    :open => :opened
    :run | :read => :read
    :ask | :enter | :list | :remove | :rename | :link => :asked
    :write | :empty | :make_file | :make_folder | :make_link | :escape => none
  }
}

// Returns what the call has put at its path, if anything.
fn Footprint.change_by(edit self, access: Access, path: Str) -> Change? {
  match access.verb {
    :open if access.has("O_PATH") => none
    :open if access.has("O_TRUNC") => :file
    :open if access.has("O_CREAT") and (access.has("O_EXCL") or @was_created(path)) => :file
    :empty | :make_file => :file
    :make_folder => :folder
    :make_link => :link(access.target)
    else => none
  }
}

// The trace doesn't say whether an open that may create its file, as `>>` does, really did.
fn Footprint.was_created(edit self, path: Str) -> Bool {
  match @work.disk.source(path) {
    :own => false
    :vacant => not @work.strangers.has(path)
    :foreign(origin) => {
      if @found.has(origin) { return false }
      if @missed.has(origin) { return true }
      not @was_read_earlier(origin) and @work.note_possible_creation(path, origin)
    }
  }
}

// Such a file can only be new because a save has replaced it.
fn Footprint.was_read_earlier(self, path: Str) -> Bool {
  @glance_at(path) is some(input) and @earlier_reads.has(input)
}

// The run has tried to run this program, from a process that was in `working_folder`.
pub fn Footprint.note_interpreters(edit self, program: Str, working_folder: Text?) {
  var path: Text = program
  for _ in 0..interpreter.max_depth {
    name = interpreter.of(path) else return
    folder = if name.starts_with("/") { "/" } else { working_folder else fail Unreadable {} }
    end = @follow(Operand { folder, path: name }, follows: true, failed: true)
    @probe(end)
    path = end.path
  }
}

// Whatever a call was for, its failure tells the run something about its paths.
fn Footprint.note_failure(edit self, access: Access, error: Str) -> Text {
  end = @follow(access.operand, access.follows, failed: true)
  is_missing = error is "ENOENT" | "ENOTDIR"
  if access.new_name is some(operand) {
    new_end = @follow(operand, false, failed: true)
    @probe(end)
    @probe(if is_missing { new_end.parent() } else { new_end })
  } else if is_missing and is_a_making(access) {
    @probe(end.parent())
  } else if error == "ENOENT" and access.verb is not :run {
    @miss(end)
  } else {
    @probe(end)

    // It may have been removed since, and if so that's a change.
    if not is_missing and lookup.stamp_of(glance.at(end.path)) is :absent { @find(end) }
  }

  end.path
}

fn Destination.parent(self) -> Destination { Destination { ..self, path: path_text.parent(@path) } }

fn is_a_making(access: Access) -> Bool {
  access.verb is :make_file | :make_folder | :make_link or access.has("O_CREAT")
}

// Patterns go by the path as the run spelled it, so the names in a link's target never match. Nor
// does a name that the run has only just given to something that counts.
fn Footprint.follow(
  edit self,
  operand: Operand,
  follows: Bool,
  failed: Bool = false,
  counts_way: Bool = true,
) -> Destination {
  route = @work.walk(operand, follows, failed)
  is_hidden = not @patterns.is_empty()
    and @patterns.hide(@spelling(operand))
    and not @counts_by_old_name(route.end)
    and not route.way.any(path => @counts_by_old_name(path))
  if counts_way {
    for path in route.way { @find(Destination { path, is_hidden }) }
  }

  Destination { path: route.end, is_hidden }
}

fn Footprint.counts_by_old_name(self, path: Str) -> Bool {
  @work.disk.below_moved(path) is some(rest) and not @patterns.hide(rest.trim_prefix("/"))
}

fn Footprint.spelling(self, operand: Operand) -> Text {
  if operand.path.starts_with("/") { return operand.path }
  "{@spellings.get(operand.folder) else @short_form(operand.folder)}/{operand.path}"
}

// If a folder is reached in two ways, and one of them isn't hidden, that's the one that counts.
fn Footprint.note_spelling(edit self, end: Destination, operand: Operand) {
  if @patterns.is_empty() or end.path == @project { return }
  if @spellings.get(end.path) is some(known) and (end.is_hidden or not @patterns.hide(known)) {
    return
  }

  @spellings.put(end.path, @spelling(operand))
}

// For when the trace doesn't say whether anything was there. A path that we're refused too counts
// as missing, which fails no test.
fn Footprint.probe(edit self, end: Destination) {
  if lookup.metadata_at(end.path) is none { @miss(end) } else { @find(end) }
}

fn Footprint.find(edit self, end: Destination, use: Use = :asked) {
  if end.is_hidden { return }
  match @work.disk.source(end.path) {
    :foreign(origin) => {
      if @found.add(origin) { @fresh.add(origin) }
      if use is :opened { @opened.add(origin) }
      if use is :read or (use is :opened and not @traces_reads) { @read.add(origin) }
    }
    :vacant => @work.note_stranger(end.path)
    :own => {}
  }
}

fn Footprint.list(edit self, end: Destination) {
  if end.is_hidden { return }
  match @work.disk.source(end.path) {
    :foreign(origin) => if @listed.add(origin) { @fresh.add(origin) }
    :vacant => @listed.add(end.path)
    :own => {}
  }
}

fn Footprint.miss(edit self, end: Destination) {
  if not end.is_hidden and @work.disk.source(end.path) is :foreign(origin) { @missed.add(origin) }
}

// Returns true if the run doesn't depend on this path, since it's the run's own. A file that it
// read before it took the path over still counts. A folder that it opened to list had no bytes to
// read.
fn Footprint.is_own(self, path: Str) -> Bool {
  is_read_file = @read.has(path) and not @listed.has(path)
  if is_read_file { @work.has_remade_and_removed(path) } else { @work.has_taken_over(path) }
}

// Says whether one of a test's inputs is now the run's own, or may turn out to be. This is for an
// earlier run's inputs, so it can say yes in doubt: if this run needs one, its report has it.
pub fn Footprint.may_own(self, input: Str) -> Bool {
  path = @long_form(input)
  @is_own(path) or @work.may_have_created(path)
}

// Says whether it was the run that made all these names come or go in a listed folder. With no
// names to go by, it says whether the run has changed anything there.
pub fn Footprint.explains(self, listing: Str, names: [Text]) -> Bool {
  if glance.is_one(listing) { return false }
  folder = @long_form(listing)
  if names.is_empty() { return @work.disk.was_filled(folder) }
  names.all(name => @work.has_stirred(path_text.join(folder, name)))
}

// Says whether it's the run that has added this name to a listed folder, or else that has taken
// away or replaced one that `was_there`. Unlike `explains`, it's about how the name is now.
pub fn Footprint.has_scratch(self, listing: Str, name: Str, was_there: Bool) -> Bool {
  path = path_text.join(@long_form(listing), name)
  if was_there { @work.has_stirred(path) } else { @work.has_added(path) }
}

// Returns the names that may have been the run's scratch when a folder was first listed.
pub fn Footprint.new_names(self, listing: Str) -> List<Text> {
  @work.new_names_in(@long_form(listing))
}

pub fn Footprint.litter(self) -> read Litter { @work.litter }

// Says whether the run has moved one of a test's inputs aside, and not put it back yet.
pub fn Footprint.has_aside(self, input: Str) -> Bool {
  aside = @work.litter.aside
  not aside.is_empty() and path_text.is_within(@long_form(input), aside)
}

// Returns none unless the run has borrowed what one of these paths names.
pub fn Footprint.traced_moves(self, spellings: Set<Text>) -> TracedMoves? {
  spellings.filter_map(path => @work.litter.traced_moves(@long_form(path))).first()
}

// Returns the links that the run can't rest on, since they were aside when they were looked up.
pub fn Footprint.misread_links(self) -> Set<Text> {
  Set.of(@work.misread_links().filter_map(path => @glance_at(path)))
}

// Returns the paths that the run missed, made and removed. A folder that it filled is no lock, and
// nor is anything in a folder of its own.
pub fn Footprint.locks(self) -> Set<Text> {
  locks =
    @missed.filter(path => @work.has_held_as_lock(path) and not @is_own(path_text.parent(path)))
  Set.of(locks.filter_map(path => @glance_at(path)))
}

// Returns the paths that the run has read since this was last asked. Those that it has moved aside
// wait until they're back, since a look would find something else there.
pub fn Footprint.new_reads(edit self) -> Set<Text> {
  waiting = @fresh.filter(path => path_text.is_within(path, @work.litter.aside))
  ready = replace(edit @fresh, waiting).difference(@fresh)
  @inputs_at(ready.filter(path => not @is_own(path)).keys())
}

pub fn Footprint.report(self) -> Report {
  found = @found.keys().filter(path => not @is_own(path))
  strangers = @work.strangers.keys().filter(path => lookup.metadata_at(path) is not none)
  missing = @missed.filter(path => not @is_own(path)).filter_map(path => @glance_at(path))
  Report { found: @inputs_at(found + strangers), missing: Set.of(missing).union(@locks()) }
}

pub fn Footprint.lessons(self) -> Lessons {
  @work.lessons(traces_reads: @opened.any(path => @needs_reads_traced(path)))
}

// Returns true if the run has opened a file and then taken it over, and it isn't known whether it
// took any bytes first.
fn Footprint.needs_reads_traced(self, path: Str) -> Bool {
  is_sure = @listed.has(path) or @work.may_have_created(path) or (@traces_reads and @read.has(path))
  not is_sure and @work.has_taken_over(path)
}

fn Footprint.inputs_at(self, paths: [Text]) -> Set<Text> {
  var inputs = Set<Text>()
  for path in paths {
    inputs.add(@glance_at(path) else continue)
    if @listed.has(path) { inputs.add(@short_form(path)) }
  }

  inputs
}

// Returns none if the path is ignored. The project's own folder keeps its whole path, so that
// moving it is a change to a test that named it.
fn Footprint.glance_at(self, path: Str) -> Text? {
  short = if path == @project { copy path } else { @short_form(path) }
  is_ours = path != @project and short.split('/').has(lookup.own_path.display())
  if is_ours or overlay.is_the_kernels(path) { none } else { glance.at(short) }
}

fn Footprint.short_form(self, path: Str) -> Text { path_text.short_form(path, @project) }

fn Footprint.long_form(self, path: Str) -> Text { path_text.long_form(path, @project) }
