#!/usr/bin/env python3
"""500 tests list a folder of 20,000 files, and saves by rename there rerun and hold up no other."""
import time
from harness import save_by_rename, shell_project, starts, until, watching, write

TESTS = 500
listers = {f"t{n}": "echo read src >> R" for n in range(TESTS)}
files = {f"src/file{n}": "good" for n in range(20_000)}
shell_project({**listers, "u": "echo read src/file7 >> R; grep good src/file7"}, files)

with watching("-j", "4") as watcher:
    until(watcher.is_up_to_date, lambda: watcher.lines[-5:], seconds=120)
    watcher.rest()
    began = time.monotonic()
    save_by_rename("src/file7", "evil")
    until(lambda: "failing: u (exit code 1)" in watcher.lines, lambda: watcher.lines[-5:])
    print(f"one save to its result: {time.monotonic() - began:.3f} s")
    assert watcher.rest() == ["u"], watcher.lines[-5:]

    # Constant saving can't put off judging a name that stays.
    def save_and_look():
        save_by_rename("src/file8")
        return len(starts()) > watcher.starts_seen

    write("src/new")
    until(save_and_look, lambda: watcher.lines[-5:], seconds=10)
    until(watcher.is_up_to_date, lambda: watcher.lines[-5:], seconds=120)
    assert set(watcher.rest()) == set(listers)
