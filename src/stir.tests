fn at(ms: Int) -> MonotonicTime { MonotonicTime.distant_past() + 1ms * ms }

fn Stir.hear(edit self, ms: Int, heard: [(Text, Bool)]) {
  @note_events(Map.of_pairs(heard), Frozen.of(Map()), at(ms))
}

test "a new name comes to last, however often it's saved by moving it aside" {
  (first_save, period) = (each(1, 40, 99, 150), each(10, 50, 99, 150))
  var stir = Stir.new(at(0))

  // The first save may be under way before anything is heard.
  stir.hear(0, [(each("notes", "notes~"), true)])
  stir.hear(0, [("notes", true), ("notes~", false)])
  for ms in first_save..1000 by period {
    stir.hear(ms, [("notes", false), ("notes~", true)])
    stir.hear(ms, [("notes", true), ("notes~", false)])
  }

  expect stir.lasting(Frozen.of(Map()), at(1000)) == Set.of(["notes"])

  // The name that it's moved aside to never does.
  stir.hear(1000, [("notes", false), ("notes~", true)])
  expect stir.lasting(Frozen.of(Map()), at(1000)).is_empty()
}
