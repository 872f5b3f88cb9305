// Works out what each of a run's calls has found, missed or changed.
part of footprint

// A path that the run has only asked about may still become its own.
type Use = asked | opened | read

// Where a call's path led.
data Destination { path: Text, is_hidden: Bool }

// Returns the real path of what the call used, and of the new name that it gave it.
pub fn Footprint.note(edit self, access: Access) -> (Text, Text?) {
  if access.verb is :read {
    if access.error is none { @note_read(access.operand) }
    return (access.operand.folder, none)
  }

  if access.error is some(error) { return (@note_failure(access, error), none) }
  use = use_of(access)
  var end = @follow(access.operand, access.follows, counts_way: use is not none)

  // strace knows better, if the path went through /proc or the disk has changed since.
  if access.opened is some(real) and real != end.path {
    if use is not none { @probe(end) }
    end.path = real
  }

  if access.verb is :open | :enter { @note_spelling(end, access.operand) }
  if not access.operand.is_removed {
    if @change_by(access, end.path) is some(change) { @work.make(end.path, change) }
    if use is some(it) { @find(end, it) }
    if access.verb is :list { @list(end) }
    if access.verb is :remove { @work.vacate(end.path) }
  }

  operand = access.new_name else return (end.path, none)
  new_end = @follow(operand, follows: false, counts_way: false)
  if new_end.path != end.path { @note_new_name(access, end, new_end) }
  (end.path, new_end.path)
}

fn Footprint.note_read(edit self, file: Operand) {
  source: Source = if file.is_removed {
    :foreign(file.folder)
  } else {
    @work.disk.source(file.folder)
  }

  if source is :foreign(origin) and @opened.has(origin) { @read.add(origin) }
}

// The run has taken bytes from one of its open files, and the trace doesn't say which.
pub fn Footprint.note_unseen_read(edit self) { @read.add_all(@opened) }

fn Footprint.note_new_name(edit self, access: Access, from: Destination, to: Destination) {
  is_unnamed = access.operand.is_removed or overlay.is_the_kernels(from.path)
  moved = if is_unnamed { Change.file } else { @work.disk.contents(from.path, from.is_hidden) }
  if access.verb is :link { return @work.make(to.path, moved) }

  is_exchange = access.has("RENAME_EXCHANGE")
  swapped = if is_exchange { some(@work.disk.contents(to.path, to.is_hidden)) } else { none }
  @work.rename(from.path, to.path, moved, swapped)
}

// Returns none if the call only writes.
fn use_of(access: Access) -> Use? {
  match access.verb {
    :open if access.has("O_WRONLY") or access.has("O_TMPFILE") => none
    :open if access.has("O_PATH") or access.has("O_DIRECTORY") => :asked
    :open => :opened
    :run | :read => :read
    :ask | :enter | :list | :remove | :rename | :link => :asked
    :write | :empty | :make_file | :make_folder | :make_link | :escape => none
  }
}

// Returns what the call has put at its path, if anything.
fn Footprint.change_by(edit self, access: Access, path: Str) -> Change? {
  match access.verb {
    :open if access.has("O_PATH") => none
    :open if access.has("O_TRUNC") => :file
    :open if access.has("O_CREAT") and (access.has("O_EXCL") or @was_created(path)) => :file
    :empty | :make_file => :file
    :make_folder => :folder
    :make_link => :link(access.target)
    else => none
  }
}

// The trace doesn't say whether an open that may create its file, as `>>` does, really did.
fn Footprint.was_created(edit self, path: Str) -> Bool {
  match @work.disk.source(path) {
    :own => false
    :vacant => not @work.strangers.has(path)
    :foreign(origin) => {
      if @found.has(origin) { return false }
      if @missed.has(origin) { return true }
      not @was_read_earlier(origin) and @work.note_possible_creation(path, origin)
    }
  }
}

// Such a file can only be new because a save has replaced it.
fn Footprint.was_read_earlier(self, path: Str) -> Bool {
  @glance_at(path) is some(input) and @earlier_reads.has(input)
}

// The run has tried to run this program, from a process that was in `working_folder`.
pub fn Footprint.note_interpreters(edit self, program: Str, working_folder: Text?) {
  var path: Text = program
  for _ in 0..interpreter.max_depth {
    name = interpreter.of(path) else return
    folder = if name.starts_with("/") { "/" } else { working_folder else fail Unreadable {} }
    end = @follow(Operand { folder, path: name }, follows: true, failed: true)
    @probe(end)
    path = end.path
  }
}

// Whatever a call was for, its failure tells the run something about its paths.
fn Footprint.note_failure(edit self, access: Access, error: Str) -> Text {
  end = @follow(access.operand, access.follows, failed: true)
  is_missing = error is "ENOENT" | "ENOTDIR"
  if access.new_name is some(operand) {
    new_end = @follow(operand, false, failed: true)
    @probe(end)
    @probe(if is_missing { new_end.parent() } else { new_end })
  } else if is_missing and is_a_making(access) {
    @probe(end.parent())
  } else if error == "ENOENT" and access.verb is not :run {
    @miss(end)
  } else {
    @probe(end)

    // It may have been removed since, and if so that's a change.
    if not is_missing and lookup.stamp_of(glance.at(end.path)) is :absent { @find(end) }
  }

  end.path
}

fn Destination.parent(self) -> Destination { Destination { ..self, path: path_text.parent(@path) } }

fn is_a_making(access: Access) -> Bool {
  access.verb is :make_file | :make_folder | :make_link or access.has("O_CREAT")
}

// Patterns go by the path as the run spelled it, so the names in a link's target never match. Nor
// does a name that the run has only just given to something that counts.
fn Footprint.follow(
  edit self,
  operand: Operand,
  follows: Bool,
  failed: Bool = false,
  counts_way: Bool = true,
) -> Destination {
  route = @work.walk(operand, follows, failed)
  is_hidden = not @patterns.is_empty()
    and @patterns.hide(@spelling(operand))
    and not @counts_by_old_name(route.end)
    and not route.way.any(path => @counts_by_old_name(path))
  if counts_way {
    for path in route.way { @find(Destination { path, is_hidden }) }
  }

  Destination { path: route.end, is_hidden }
}

fn Footprint.counts_by_old_name(self, path: Str) -> Bool {
  @work.disk.below_moved(path) is some(rest) and not @patterns.hide(rest.trim_prefix("/"))
}

fn Footprint.spelling(self, operand: Operand) -> Text {
  if operand.path.starts_with("/") { return operand.path }
  "{@spellings.get(operand.folder) else @short_form(operand.folder)}/{operand.path}"
}

// If a folder is reached in two ways, and one of them isn't hidden, that's the one that counts.
fn Footprint.note_spelling(edit self, end: Destination, operand: Operand) {
  if @patterns.is_empty() or end.path == @project { return }
  if @spellings.get(end.path) is some(known) and (end.is_hidden or not @patterns.hide(known)) {
    return
  }

  @spellings.put(end.path, @spelling(operand))
}

// For when the trace doesn't say whether anything was there. A path that we're refused too counts
// as missing, which fails no test.
fn Footprint.probe(edit self, end: Destination) {
  if lookup.metadata_at(end.path) is none { @miss(end) } else { @find(end) }
}

fn Footprint.find(edit self, end: Destination, use: Use = :asked) {
  if end.is_hidden { return }
  match @work.disk.source(end.path) {
    :foreign(origin) => {
      if @found.add(origin) { @fresh.add(origin) }
      if use is :opened { @opened.add(origin) }
      if use is :read or (use is :opened and not @traces_reads) { @read.add(origin) }
    }
    :vacant => @work.note_stranger(end.path)
    :own => {}
  }
}

fn Footprint.list(edit self, end: Destination) {
  if end.is_hidden { return }
  match @work.disk.source(end.path) {
    :foreign(origin) => if @listed.add(origin) { @fresh.add(origin) }
    :vacant => @listed.add(end.path)
    :own => {}
  }
}

fn Footprint.miss(edit self, end: Destination) {
  if not end.is_hidden and @work.disk.source(end.path) is :foreign(origin) { @missed.add(origin) }
}
