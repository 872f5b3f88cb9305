// All that's known about the names in one listed folder. It asks the disk nothing, and its methods
// are in the order of a folder's life:
//
// 1. The folder is first read, and the names that it has then are the ones that count.
// 2. A name is heard to come or go. That's no change yet, since it may be part of a save. It stirs
//    the listing, and the name is odd for as long as it isn't as it was counted.
// 3. We list the folder again, to be sure which names are odd, and to arm its access time, which
//    then shows whether a run lists it during the next save (see folder_times).
// 4. The listing is judged, when session_listings says so. The odd names that have lasted now
//    count, and that's a change. The stir ends once none is odd.
// 5. A run that ends asks the history whether it may have seen a name in passing.
import ./digest { Names }
import ./folder_times { Times }
import ./lookup { Reading }
import ./stir { Stir }

pub type Listing {
  pub readonly counted: Names? = none,  // those that its stamp stands for, if they've been read
  times: Times? = none,                 // as our own last listing left them
  pub readonly stir: Stir? = none,      // until it's judged
  pub readonly arming: Arming? = none,  // if its names have moved since its access time was armed
  // Its times can't vouch for the next events, since a look may have got there first.
  pub readonly is_overtaken: Bool = false,
  pub readonly history: History = History {},
}

// When to list the folder so as to arm it. A listing in the same tick of the disk's clock as a
// change may arm nothing, so there's a last try once that tick is sure to be over.
pub data Arming { next_try: MonotonicTime, last_try: MonotonicTime }

// The last time that each of these happened to each name.
pub data History {
  heard: Map<Text, MonotonicTime> = Map(),    // It was heard to come or go.
  seen: Map<Text, MonotonicTime> = Map(),     // A run may have seen it in passing.
  counted: Map<Text, MonotonicTime> = Map(),  // It was judged to be a change.
}

pub fn History.is_empty(self) -> Bool {
  @heard.is_empty() and @seen.is_empty() and @counted.is_empty()
}

pub fn Listing.new() -> Listing { Listing {} }

// Takes the names as they were read, without comparing them with any earlier ones.
pub fn Listing.start_from(edit self, take reading: Reading) {
  @counted = reading.names
  @times = reading.times_after
}

// The path now leads to something else, which is a change in itself. If that's a folder whose names
// weren't read, it `is_unread`, and is stirred so that they're read when it's judged.
pub fn Listing.note_replaced(
  edit self,
  take reading: Reading,
  is_unread: Bool,
  now: MonotonicTime,
) {
  if not is_unread {
    @stir = none
  } else if @counted is not none or @stir is none {
    @stir = Stir.new(now)
  }

  @start_from(reading)
}

// `heard` says whether each name is there now, and leaves out those that a pattern hides.
pub fn Listing.note_events(
  edit self,
  heard: Map<Text, Bool>,
  may_have_been_listed: Bool,
  now: MonotonicTime,
) {
  last_try = now + lookup.longest_tick
  if heard.is_empty() {
    // An ignored name may be a save's temporary file, so that gets time to end.
    if @arming is none { @arming = Arming { next_try: last_try, last_try } }
    return
  }

  @arming = Arming { next_try: now, last_try }
  if @stir is none { @stir = Stir.new(now) }
  edit stir = @stir else panic("it was just stirred")
  for name, _ in heard {
    @history.heard[name] = now
    if @is_overtaken or may_have_been_listed or stir.exposed.has(name) { @history.seen[name] = now }
  }

  stir.note_events(heard, @counted, now)
}

// The same folder has been looked at again. If its names were read, this notes which are odd, and
// `has_other_names` says whether any is.
pub fn Listing.note_reading(
  edit self,
  take reading: Reading,
  has_other_names: Bool,
  now: MonotonicTime,
) {
  names = reading.names else return
  if has_other_names and @stir is none { @stir = Stir.new(now) }
  counted = @counted else return
  @times = reading.times_after
  if @times?.is_armed() == true { @arming = none }
  edit stir = @stir else return
  exposed = copy stir.exposed
  stir.note_listing(names, counted, now)
  for name in exposed.difference(stir.exposed) { @history.seen[name] = now }
}

// Says whether anybody has listed the folder, or set its times, between our last listing and this
// reading.
pub fn Listing.was_accessed_before(self, reading: Reading) -> Bool {
  reading.times_before?.accessed != @times?.accessed
}

pub fn Listing.set_overtaken(edit self, is_overtaken: Bool) { @is_overtaken = is_overtaken }

// A try that was due is being made.
pub fn Listing.note_try(edit self, now: MonotonicTime) {
  edit arming = @arming else return
  if arming.last_try <= now { @arming = none } else { arming.next_try = arming.last_try }
}

// Returns those of the odd names that aren't just part of a save.
pub fn Listing.lasting_names(self, now: MonotonicTime) -> Set<Text> {
  @stir?.lasting(@counted, now) else Set()
}

// The folder has just been read. Its `lasting` names now count, and any other odd ones keep it
// stirred.
pub fn Listing.judge(edit self, lasting: Set<Text>, now: MonotonicTime) {
  edit stir = @stir else return
  if not lasting.is_empty() {
    @counted = stir.count(lasting, @counted else panic("it has odd names"))
    for name in lasting { @history.counted[name] = now }
  }

  if stir.odd.is_empty() { @stir = none }
}

pub fn Listing.postpone(edit self, until: MonotonicTime) {
  if edit @stir is some(stir) { stir.postpone(until) }
}

// The folder has changed in a way that leaves nothing to judge.
pub fn Listing.end_stir(edit self) { @stir = none }

// These names no longer count, so they're odd if the next reading finds them.
pub fn Listing.discount(edit self, names: [Text]) {
  var kept = copy (@counted else panic("it has names")).value
  for name in names { kept.swap_remove(name) }
  @counted = Frozen.of(kept)
}

// Returns true unless the folder's times `now` show that nobody has listed it since it was stirred.
pub fn Listing.may_have_been_listed(self, now: Times?) -> Bool {
  (some(listed), some(latest)) = (@times, now) else return true
  not listed.rule_out_listing(latest)
}

pub fn Listing.has_times(self) -> Bool { @times is not none }

// The folder's metadata was heard being set. Returns true if its modification time may have been.
pub fn Listing.suggests_new_time(self, now: Times, are_names_moving: Bool) -> Bool {
  have_moved = are_names_moving or @stir is not none or @arming is not none
  @times?.suggest_new_time(now, have_moved) == true
}

// Returns the names that a run that began then may have seen, and that the folder no longer has or
// may not keep.
pub fn Listing.names_seen_in_passing(
  self,
  since: MonotonicTime,
  may_have_been_listed: Bool,
) -> List<Text> {
  gone = @history.seen.filter((_, time) => time >= since).keys()
  stir = @stir else return gone
  gone + if may_have_been_listed { stir.odd.keys() } else { stir.exposed.keys() }
}

// No result depends on the folder now, so there's nothing to judge or to arm. But a run that's
// going may yet report it, and has to be told what happened there. So the history stays until it's
// too old for any run, and the folder stays overtaken until the next events have been read.
pub fn Listing.stop_tracking(edit self) {
  self = Listing { is_overtaken: @is_overtaken, history: @history }
}

pub fn Listing.forget_history(edit self, before: MonotonicTime) {
  @history.heard.retain((_, time) => time >= before)
  @history.seen.retain((_, time) => time >= before)
  @history.counted.retain((_, time) => time >= before)
}

// Returns true if it's as good as new.
pub fn Listing.is_blank(self) -> Bool {
  @counted is none
    and @times is none
    and @stir is none
    and @arming is none
    and not @is_overtaken
    and @history.is_empty()
}
