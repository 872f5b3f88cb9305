// The paths that a traced run depends on, worked out from its calls.
import ./calls { Access, Operand }
import ./glance
import ./ignore { Patterns }
import ./interpreter
import ./lookup
import ./overlay { Overlay }
import ./report { Report }
import ./strace { Unreadable }

pub type Footprint {
  project: Text,  // the real path of its folder
  patterns: Patterns,
  spellings: Map<Text, Text> = Map(),  // how it got to each folder that it has opened or entered
  disk: Overlay,
  found: Set<Text> = Set(),
  listed: Set<Text> = Set(),
  missed: Set<Text> = Set(),
  fresh: Set<Text> = Set(),  // those that `new_reads` hasn't returned
}

// Where a call's path led.
data Place { path: Text, is_hidden: Bool }

pub fn Footprint.new(project: Str, take patterns: Patterns, began: Moment) -> Footprint {
  Footprint { project, patterns, disk: Overlay.new(began) }
}

// Returns the real path of what the call used.
pub fn Footprint.note(edit self, access: Access) -> Text {
  if access.error is some(error) { return @note_failure(access, error) }
  if not is_a_look(access) { return "" }
  var place = @follow(access.operand, access.follows)

  // strace knows better, if the path went through /proc or the disk has changed since.
  if access.opened is some(real) and real != place.path {
    @probe(place)
    place.path = real
  }

  if access.verb is :open | :enter { @note_spelling(place, access.operand) }
  @find(place)
  if access.verb is :list and not place.is_hidden and @listed.add(place.path) {
    @fresh.add(place.path)
  }

  place.path
}

// The run has tried to run this program, from a process that was in `working_folder`.
pub fn Footprint.note_interpreters(edit self, program: Str, working_folder: Text?) {
  var path: Text = program
  for _ in 0..interpreter.max_depth {
    name = interpreter.of(path) else return
    folder = if name.starts_with("/") { "/" } else { working_folder else fail Unreadable {} }
    place = @follow(Operand { folder, path: name }, follows: true, failed: true)
    @probe(place)
    path = place.path
  }
}

fn is_a_look(access: Access) -> Bool {
  match access.verb {
    :open => not access.has("O_WRONLY") and not access.has("O_TMPFILE")
    :ask | :run | :enter | :list | :remove | :rename | :link => true
    :write | :empty | :make_file | :make_folder | :make_link | :escape => false
  }
}

// Whatever a call was for, its failure tells the run something about its paths.
fn Footprint.note_failure(edit self, access: Access, error: Str) -> Text {
  place = @follow(access.operand, access.follows, failed: true)
  is_missing = error is "ENOENT" | "ENOTDIR"
  if access.new_name is some(operand) {
    new_place = @follow(operand, false, failed: true)
    @probe(place)
    @probe(if is_missing { new_place.parent() } else { new_place })
  } else if is_missing and is_a_making(access) {
    @probe(place.parent())
  } else if error == "ENOENT" and access.verb is not :run {
    @miss(place)
  } else {
    @probe(place)

    // It may have been removed since, and if so that's a change.
    if not is_missing and lookup.stamp_of(glance.at(place.path)) is :absent { @find(place) }
  }

  place.path
}

fn Place.parent(self) -> Place { Place { ..self, path: overlay.parent(@path) } }

fn is_a_making(access: Access) -> Bool {
  access.verb is :make_file | :make_folder | :make_link or access.has("O_CREAT")
}

// Patterns go by the path as the run spelled it, so the names in a link's target never match.
fn Footprint.follow(edit self, operand: Operand, follows: Bool, failed: Bool = false) -> Place {
  is_hidden = not @patterns.is_empty() and @patterns.hide(@spelling(operand))
  route = @disk.walk(operand, follows, failed)
  for path in route.way { @find(Place { path, is_hidden }) }
  Place { path: route.end, is_hidden }
}

fn Footprint.spelling(self, operand: Operand) -> Text {
  if operand.path.starts_with("/") { return operand.path }
  "{@spellings.get(operand.folder) else @short_form(operand.folder)}/{operand.path}"
}

// If a folder is reached in two ways, and one of them isn't hidden, that's the one that counts.
fn Footprint.note_spelling(edit self, place: Place, operand: Operand) {
  if @patterns.is_empty() or place.path == @project { return }
  if @spellings.get(place.path) is some(known) and (place.is_hidden or not @patterns.hide(known)) {
    return
  }

  @spellings.put(place.path, @spelling(operand))
}

// For when the trace doesn't say whether anything was there. A path that we're refused too counts
// as missing, which fails no test.
fn Footprint.probe(edit self, place: Place) {
  if lookup.metadata_at(place.path) is none { @miss(place) } else { @find(place) }
}

fn Footprint.find(edit self, place: Place) {
  if not place.is_hidden and @found.add(place.path) { @fresh.add(place.path) }
}

fn Footprint.miss(edit self, place: Place) {
  if not place.is_hidden { @missed.add(place.path) }
}

// Returns the paths that the run has read since this was last asked.
pub fn Footprint.new_reads(edit self) -> Set<Text> { @reads_among(replace(edit @fresh, Set())) }

pub fn Footprint.report(self) -> Report {
  missing = @missed.filter_map(path => @glance_at(path))
  Report { found: @reads_among(@found), missing: Set.of(missing) }
}

fn Footprint.reads_among(self, paths: Set<Text>) -> Set<Text> {
  var reads = Set<Text>()
  for path in paths {
    reads.add(@glance_at(path) else continue)
    if @listed.has(path) { reads.add(@short_form(path)) }
  }

  reads
}

// Returns none if the path is ignored. The project's own folder keeps its whole path, so that
// moving it is a change to a test that named it.
fn Footprint.glance_at(self, path: Str) -> Text? {
  short = if path == @project { copy path } else { @short_form(path) }
  is_ours = path != @project and short.split('/').has(lookup.own_path.display())
  if is_ours or overlay.is_the_kernels(path) { none } else { glance.at(short) }
}

fn Footprint.short_form(self, path: Str) -> Text {
  rest = overlay.below(path, @project) else return path
  if rest.is_empty() { "." } else { rest.trim_prefix("/") }
}
