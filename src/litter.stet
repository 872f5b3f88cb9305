// What a traced run has done in folders that aren't its own, where other tests may see it. Each
// name goes by its home, as in Handiwork.
import ./path_text

pub type Litter {
  pub readonly began: MonotonicTime,
  pub readonly last_move: MonotonicTime,  // or when it began
  // By folder, how often the run may have made something come or go at each name.
  moves: Map<Text, Map<Text, Int>> = Map(),
  pub readonly borrowed: Set<Text> = Set(),  // what it has renamed that wasn't its own
  pub readonly aside: Set<Text> = Set(),     // those that it hasn't put back
}

// How often a run's trace has shown it moving something to or from a name that it borrowed.
pub data TracedMoves { home: Text, count: Int, is_aside: Bool }

pub fn Litter.new(began: MonotonicTime) -> Litter { Litter { began, last_move: began } }

pub fn Litter.note_move(edit self, home: Str) {
  @last_move = Clock.monotonic()
  @moves.get_or_insert(path_text.parent(home), Map()).increment(path_text.base_name(home))
}

pub fn Litter.note_departure(edit self, home: Str) {
  @borrowed.add(home)
  @aside.add(home)
}

pub fn Litter.note_return(edit self, home: Str) { @aside.swap_remove(home) }

pub fn Litter.names_in(self, folder: Str) -> List<Text> { @moves.get(folder)?.keys() else [] }

pub fn Litter.has_moved(self, path: Str) -> Bool { path_text.is_within(path, @borrowed) }

pub fn Litter.has_names_in(self, folder: Str) -> Bool { @moves.has(folder) }

pub fn Litter.has_name_at(self, home: Str) -> Bool {
  @moves.get(path_text.parent(home))?.has(path_text.base_name(home)) == true
}

// Returns none unless the run has borrowed what was there.
pub fn Litter.traced_moves(self, home: Str) -> TracedMoves? {
  if not @borrowed.has(home) { return none }
  count = @moves[path_text.parent(home)][path_text.base_name(home)]
  TracedMoves { home, count, is_aside: @aside.has(home) }
}
