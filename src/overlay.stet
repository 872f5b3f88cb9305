// The disk as a traced run sees it: what was there before, under what the run has made and removed.
// Every path here is absolute, with no link before its last name.
import file_details
import system
import ./calls { Operand }
import ./lookup
import ./path_text { base_name, below, is_within, join, names_last_first, parent }

pub type Overlay {
  began: Moment,
  changes: Map<Text, Change> = Map(),
  filled: Set<Text> = Set(),       // the folders that have had changes anywhere below them
  seen: Map<Text, Entry> = Map(),  // Each name is only looked up once in a run.
}

// What the run has left at a path.
pub type Change =
  | file
  | folder
  | link(Text)
  | moved(Text)  // what was at this other path when the run began, and all that's in it
  | tree  // something that it has moved from a place that doesn't count, and all that's in it
  | gone

// Where the thing at a path came from.
pub type Source =
  | foreign(Text)  // It's whatever was at this path when the run began.
  | own
  | vacant  // The run has emptied this place, so only somebody else can have put anything there.

type Entry = folder | link(Text) | new_link | other

// `way` has the links that were followed, and the folders that `..` left again.
pub data Route { end: Text, way: List<Text> = [] }

// `links` has the targets of those that the disk can't be asked about, since the run may move them.
pub fn Overlay.new(began: Moment, links: Map<Text, Text>) -> Overlay {
  Overlay {
    began,
    seen: Map.of_pairs(links.map((path, target) => (copy path, Entry.link(target)))),
  }
}

pub fn Overlay.put(edit self, path: Str, take change: Change) {
  @changes[path] = change
  var above = parent(path)
  while @filled.add(above) { above = parent(above) }
}

pub fn Overlay.was_filled(self, folder: Str) -> Bool { @filled.has(folder) }

// Returns what would be at this path's new name, if it were renamed or linked.
pub fn Overlay.contents(self, path: Str, is_hidden: Bool) -> Change {
  match @source(path) {
    :foreign(origin) => if is_hidden { :tree } else { :moved(origin) }
    :own => @changes.get(path) else :tree
    :vacant => :tree
  }
}

// Returns the changes below a folder that's being renamed or replaced, by the rest of their paths.
pub fn Overlay.take_below(edit self, folder: Str) -> List<(Text, Change)> {
  if not @filled.has(folder) { return [] }
  start = "{folder}/"
  taken = @changes.filter_map((path, change) => (copy try path.strip_prefix(start), copy change))
  for (rest, _) in taken { @changes.swap_remove("{start}{rest}") }
  taken
}

pub fn Overlay.is_gone(self, path: Str) -> Bool { @source(path) is :vacant }

// Returns true if the path leads to whatever it did when the run began.
pub fn Overlay.is_in_place(self, path: Str) -> Bool { @source(path) == :foreign(path) }

pub fn Overlay.is_moved_here(self, path: Str) -> Bool {
  @changes.get(path) is some(:moved(_) | :tree)
}

// Returns what this name would be called if the run had moved none of the folders above it, or none
// if it's in a folder of the run's own.
pub fn Overlay.home(self, path: Str) -> Text? {
  :foreign(folder) = @source(parent(path)) else return none
  join(folder, base_name(path))
}

// If the path is in something that the run has moved from elsewhere, returns the rest of it.
pub fn Overlay.below_moved(self, path: Str) -> Text? {
  var above = path
  while above != "/" {
    if @changes.get(above) is some(:moved(origin)) and origin != above { return path[above.size..] }
    above = parent(above)
  }

  none
}

pub fn Overlay.source(self, path: Str) -> Source {
  var above = path
  while above != "/" {
    if @changes.get(above) is some(change) {
      return match change {
        :moved(origin) => :foreign("{origin}{path[above.size..]}")
        :tree => :own
        :file | :folder | :link(_) => if above == path { :own } else { :vacant }
        :gone => :vacant
      }
    }

    above = parent(above)
  }

  :foreign(path)
}

// Says whether this file was created since the run began. Returns none if it has gone already, or
// its disk keeps no such times, or it's too close to tell.
pub fn Overlay.is_new(self, path: Str) -> Bool? {
  file = file_details.open_regular_file(lookup.on_disk(path)) catch _ { return none }
  :ok(identity) = FileInfo.id_of(file.handle) else return none
  nanos = try identity.created
  created = Moment.from_ms(nanos / 1_000_000)
  if @began - lookup.max_time_lag < created <= @began { none } else { @is_during_run(created) }
}

fn Overlay.is_during_run(self, time: Moment) -> Bool { @began < time <= Clock.now() }

// Follows a path as the kernel did. If the call `failed`, it may not have got to the path's end.
pub fn Overlay.walk(edit self, operand: Operand, follows: Bool, failed: Bool = false) -> Route {
  var route = Route { end: operand.folder }, links = 0
  var ahead = names_last_first(operand.path)
  follows_last = follows or operand.path.ends_with("/") or operand.path.ends_with("/.")
  while ahead.pop() is some(name) {
    if name == ".." {
      if failed and @entry(route.end) is not :folder { break }
      route.way.push(copy route.end)
      route.end = copy parent(route.end)
      continue
    }

    route.end = join(route.end, name)
    if ahead.is_empty() and not follows_last { break }
    match @entry(route.end) {
      :link(target) => {
        links += 1
        if links > lookup.max_links { break }
        route.way.push(copy route.end)
        route.end = if target.starts_with("/") { "/" } else { copy parent(route.end) }
        ahead.append(names_last_first(target))
      }
      :new_link => route.way.push(copy route.end)
      :folder | :other => {}
    }
  }

  route
}

fn Overlay.entry(edit self, path: Str) -> Entry {
  :foreign(origin) = @source(path) else {
    return match @changes.get(path) {
      some(:folder | :tree) => :folder
      some(:link(target)) => :link(target)
      else => :other
    }
  }

  if not @seen.has(origin) { @seen.put(origin, @entry_on_disk(path)) }
  @seen[origin]
}

// The disk is a little ahead of the trace, so a link that's newer than the run may not have been
// there for the call. It isn't followed, but it counts, and so puts the run out of date. One that
// has only been renamed is followed, since the run may have borrowed it.
fn Overlay.entry_on_disk(self, path: Str) -> Entry {
  found = lookup.metadata_at(path) else return :other
  if found.kind is :folder { return :folder }
  if found.kind is not :link or is_the_kernels(path) { return :other }
  if @is_during_run(found.modified.moment()) { return :new_link }
  :link(target_of(path) else return :new_link)
}

fn target_of(path: Str) -> Text? {
  target = file_details.link_target(lookup.on_disk(path)) catch _ { return none }
  system.decode_file_name(target)
}

// Returns what each name that was looked up within these `tops` was taken to lead to, if it was
// taken for a link, and what it leads to now.
pub fn Overlay.links_within(self, tops: Set<Text>) -> List<(Text, Text?, Text?)> {
  if tops.is_empty() { return [] }
  @seen.filter_map((path, entry) => {
    if not is_within(path, tops) or not @is_in_place(path) { return none }
    (copy path, if entry is :link(target) { some(copy target) } else { none }, target_of(path))
  })
}

// These differ for each process that looks. A terminal in /dev/pts is only there while it's open.
pub fn is_the_kernels(path: Str) -> Bool {
  below(path, "/proc") is not none
    or below(path, "/sys") is not none
    or below(path, "/dev/pts") is not none
}
