// The paths that a traced run depends on, worked out from its calls.
import ./calls { Access, Operand }
import ./glance
import ./interpreter
import ./lookup
import ./overlay { Overlay }
import ./report { Report }
import ./strace { Unreadable }

pub type Footprint {
  project: Text,  // the real path of its folder
  disk: Overlay,
  found: Set<Text> = Set(),
  listed: Set<Text> = Set(),
  missed: Set<Text> = Set(),
  fresh: Set<Text> = Set(),  // those that `new_reads` hasn't returned
}

pub fn Footprint.new(project: Str, began: Moment) -> Footprint {
  Footprint { project, disk: Overlay.new(began) }
}

// Returns the real path of what the call used.
pub fn Footprint.note(edit self, access: Access) -> Text {
  if access.error is some(error) { return @note_failure(access, error) }
  if not is_a_look(access) { return "" }
  path = @follow(access.operand, access.follows)

  // strace knows better, if the path went through /proc or the disk has changed since.
  real = access.opened else path
  if real != path { @probe(path) }
  @find(real)
  if access.verb is :list and @listed.add(real) { @fresh.add(real) }
  real
}

// The run has tried to run this program, from a process that was in `working_folder`.
pub fn Footprint.note_interpreters(edit self, program: Str, working_folder: Text?) {
  var path: Text = program
  for _ in 0..interpreter.max_depth {
    name = interpreter.of(path) else return
    folder = if name.starts_with("/") { "/" } else { working_folder else fail Unreadable {} }
    path = @follow(Operand { folder, path: name }, follows: true, failed: true)
    @probe(path)
  }
}

fn is_a_look(access: Access) -> Bool {
  match access.verb {
    :open => not access.has("O_WRONLY") and not access.has("O_TMPFILE")
    :ask | :run | :enter | :list | :remove | :rename | :link => true
    :write | :empty | :make_file | :make_folder | :make_link | :escape => false
  }
}

// Whatever a call was for, its failure tells the run something about its paths.
fn Footprint.note_failure(edit self, access: Access, error: Str) -> Text {
  path = @follow(access.operand, access.follows, failed: true)
  is_missing = error is "ENOENT" | "ENOTDIR"
  if access.new_name is some(operand) {
    new_path = @follow(operand, false, failed: true)
    @probe(path)
    @probe(if is_missing { overlay.parent(new_path) } else { new_path })
  } else if is_missing and is_a_making(access) {
    @probe(overlay.parent(path))
  } else if error == "ENOENT" and access.verb is not :run {
    @missed.add(path)
  } else {
    @probe(path)

    // It may have been removed since, and if so that's a change.
    if not is_missing and lookup.stamp_of(glance.at(path)) is :absent { @find(path) }
  }

  path
}

fn is_a_making(access: Access) -> Bool {
  access.verb is :make_file | :make_folder | :make_link or access.has("O_CREAT")
}

fn Footprint.follow(edit self, operand: Operand, follows: Bool, failed: Bool = false) -> Text {
  route = @disk.walk(operand, follows, failed)
  for path in route.way { @find(path) }
  route.end
}

// For when the trace doesn't say whether anything was there. A path that we're refused too counts
// as missing, which fails no test.
fn Footprint.probe(edit self, path: Str) {
  if lookup.metadata_at(path) is none { @missed.add(path) } else { @find(path) }
}

fn Footprint.find(edit self, path: Str) {
  if @found.add(path) { @fresh.add(path) }
}

// Returns the paths that the run has read since this was last asked.
pub fn Footprint.new_reads(edit self) -> Set<Text> { @reads_among(replace(edit @fresh, Set())) }

pub fn Footprint.report(self) -> Report {
  missing = @missed.filter_map(path => @glance_at(path))
  Report { found: @reads_among(@found), missing: Set.of(missing) }
}

fn Footprint.reads_among(self, paths: Set<Text>) -> Set<Text> {
  var reads = Set<Text>()
  for path in paths {
    reads.add(@glance_at(path) else continue)
    if @listed.has(path) { reads.add(@short_form(path)) }
  }

  reads
}

// Returns none if the path is ignored. The project's own folder keeps its whole path, so that
// moving it is a change to a test that named it.
fn Footprint.glance_at(self, path: Str) -> Text? {
  short = if path == @project { copy path } else { @short_form(path) }
  is_ours = path != @project and short.split('/').has(lookup.own_path.display())
  if is_ours or overlay.is_the_kernels(path) { none } else { glance.at(short) }
}

fn Footprint.short_form(self, path: Str) -> Text {
  rest = overlay.below(path, @project) else return path
  if rest.is_empty() { "." } else { rest.trim_prefix("/") }
}
