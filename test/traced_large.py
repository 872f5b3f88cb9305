#!/usr/bin/env python3
"""One traced test reads and copies 10,000 files, and another floods its trace without end."""
from harness import shell_project, timed, until, watching, write

FILES = 10_000


def many_files():
    files = {f"src/part{n % 100}/file{n}": "good" for n in range(FILES)}
    shell_project({"t": "rm -rf copy; cp -r src copy; ! grep -r evil copy"}, files)
    with watching("--trace") as watcher:
        timed("first run", lambda: "passing: t" in watcher.lines)
        assert len(watcher.rest()) <= 3, watcher.lines
        write("src/part7/file7", "evil")
        timed("one save to its result", lambda: "failing: t (exit code 1)" in watcher.lines)
        assert watcher.rest() == ["t"], watcher.lines


def a_flood_holds_up_no_other_test():
    shell_project({"t": "while :; do [ -e none ]; done", "u": "grep good data"}, {"data": "good"})
    with watching("--trace") as watcher:
        until(lambda: "passing: u" in watcher.lines, lambda: watcher.lines)
        write("data", "evil")
        until(lambda: "failing: u (exit code 1)" in watcher.lines, lambda: watcher.lines, seconds=10)


many_files()
a_flood_holds_up_no_other_test()
