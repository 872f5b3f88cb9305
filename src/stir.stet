// A listed folder in which names have come or gone, until it's judged.
import ./digest { Names }
import ./schedule { Burst }

pub type Stir {
  pub readonly burst: Burst,
  // The names that aren't as the listing's stamp has them.
  pub readonly odd: Set<Text> = Set(),
  // Those that were odd when we last listed the folder. That spent its access time, so there's no
  // telling who else has seen them.
  pub readonly exposed: Set<Text> = Set(),
  listed_names: Names? = none,  // all that it had then
  odd_since: Map<Text, MonotonicTime> = Map(),
  away_since: Map<Text, MonotonicTime> = Map(),  // for those that have a time, and aren't odd now
  pub readonly postponed_until: MonotonicTime? = none,
}

pub fn Stir.new(now: MonotonicTime) -> Stir { Stir { burst: schedule.with_save(none, now) } }

pub fn Stir.deadline(self) -> MonotonicTime { @postponed_until else @burst.deadline() }

// It's to be judged then, or as usual if there's another event first.
pub fn Stir.postpone(edit self, until: MonotonicTime) { @postponed_until = until }

// `heard` says whether each of these names is there now, and `counted` has the stamp's names.
pub fn Stir.note_events(edit self, heard: Map<Text, Bool>, counted: Names?, now: MonotonicTime) {
  @burst = schedule.with_save(@burst, now)
  @postponed_until = none
  names = counted else return
  for name, is_there in heard {
    if is_there == names.has(name) {
      @odd.swap_remove(name)
      @exposed.swap_remove(name)
      if @odd_since.has(name) { _ = @away_since.get_or_insert(name, now) }
    } else {
      @add_odd(name, now)
    }
  }

  @forget_times(now)
}

pub fn Stir.note_listing(edit self, take listed: Names, counted: Names, now: MonotonicTime) {
  @odd.clear()
  for name, kind in listed.value {
    if counted.get(name) != kind { @add_odd(name, now) }
  }

  for name, _ in counted.value {
    if not listed.has(name) { @add_odd(name, now) }
  }

  @exposed = @odd
  @listed_names = listed
  @forget_times(now)
}

// A name doesn't age while it's away. Otherwise the name that each save moves a new file aside to
// could come of age first, and the file itself would then be new after every save.
fn Stir.add_odd(edit self, name: Str, now: MonotonicTime) {
  @odd.add(name)
  edit since = @odd_since.get_or_insert(name, now)
  if @away_since.swap_remove(name) is some(time) { since += now - time }
}

// A new name isn't new again for having been moved aside during a save.
fn Stir.forget_times(edit self, now: MonotonicTime) {
  if @odd_since.size == @odd.size or @odd.any(name => @is_young(name, now)) { return }
  @odd_since.retain((name, _) => @odd.has(name))
  @away_since.clear()
}

// A name is young until it has been odd for as long as the pause that ends a burst.
fn Stir.is_young(self, name: Str, now: MonotonicTime) -> Bool {
  now < @odd_since[name] + schedule.pause
}

// Returns the last moment at which a name that became odd at this time is still young.
pub fn young_until(time: MonotonicTime) -> MonotonicTime { time + schedule.pause - 1ms }

// Returns the odd names that aren't just part of a save, which a burst that never pauses may be
// ended halfway through. A name that has only just been added may be that save's temporary file.
// While there's one, a name that has only just gone may have been moved aside to it.
pub fn Stir.lasting(self, counted: Names?, now: MonotonicTime) -> Set<Text> {
  is_mid_save = @odd.any(name => @is_young(name, now) and counted?.has(name) == false)
  @odd.filter(name => not (is_mid_save and @is_young(name, now)))
}

// Returns the stamp's names once these odd ones count, as they were last listed.
pub fn Stir.count(edit self, lasting: Set<Text>, counted: Names) -> Names {
  listed = @listed_names else panic("it has been listed")
  @odd.remove_all(lasting)
  @exposed.remove_all(lasting)
  @odd_since.retain((name, _) => not lasting.has(name))
  if @odd.is_empty() { return listed }

  var names = copy counted.value
  for name in lasting {
    if listed.get(name) is some(kind) { names[name] = kind } else { names.swap_remove(name) }
  }

  Frozen.of(names)
}
