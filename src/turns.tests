// Tests a and b keep scratch files in src, c is harmless, and d is new. Nothing is there just now.
fn threat_of(test: Str, path: Str) -> Threat {
  match (test, path) {
    ("a" | "b", "src") => :likely
    ("d", _) => :possible
    else => :harmless
  }
}

fn after_losses(losers: [Str]) -> Turns {
  var turns = Turns.new()
  for name in losers { turns.note_loss(name, Set.of(["src"]), is_urgent: false) }
  turns
}

fn Turns.waits(self, name: Str, runner: Str, is_spoiled: Bool = false) -> Bool {
  @must_wait(name, [Runner { name: runner, is_spoiled }], threat_of)
}

test "a repeat waits for more tests with each run that it loses, but never for a harmless one" {
  (losses, feared) = each((0, ""), (1, ""), (2, "b"), (3, "bd"), (9, "bd"))
  turns = after_losses(List.filled(losses, "a"))
  expect ["b", "c", "d"].filter(runner => turns.waits("a", runner)).join("") == feared
  expect ["b", "c", "d"].filter(name => turns.waits(name, "a")).join("") == feared
  expect turns.must_wait("a", [Runner { name: "c", is_spoiled: false }], (_, _) => :present)
    == (losses > 0)
}

test "even first repeats take turns with each other" {
  turns = after_losses(["a", "b", "c"])
  expect turns.waits("a", "b") and turns.waits("a", "c") and turns.waits("c", "a")
}

test "a save ends a test's wait, and frees those that were waiting for its run" {
  var turns = after_losses(["a", "a"])
  expect not turns.waits("b", "a", is_spoiled: true)
  turns.hurry(name => name == "a")
  expect not turns.waits("a", "b") and not turns.waits("b", "a")
}

test "a test queues behind a repeat that's only waiting for spoiled runs" {
  turns = after_losses(["c", "c"])
  expect turns.waits("a", "b", is_spoiled: true) and not turns.waits("a", "b")
}

test "whatever has been lost, some test can start when nothing is running" (
  losses: List<(u8, Bool)>,
) {
  names = ["a", "b", "c", "d"]
  var turns = Turns.new()
  for (at, is_urgent) in losses { turns.note_loss(names[at % 4], Set.of(["src"]), is_urgent) }
  expect turns.is_empty() or turns.line.any((name, _) => not turns.must_wait(name, [], threat_of))
}
