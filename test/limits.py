#!/usr/bin/env python3
"""Counts the commands that are really alive, including those that were told to stop."""
import os
import pathlib
import time
from harness import new_project, starts, until, watching, write

# `sh linger NAME` logs its name and those of the other commands that are alive, and runs while
# there's a file called hold. After SIGTERM, it takes a second to go.
LINGER = """
trap 'sleep 1; exit 1' TERM
echo "read input" > "$RERUN_REPORT"
echo "$1" > logs/alive/$$
names=$(cd logs/alive; for pid in *; do kill -0 $pid 2> /dev/null && cat $pid; done)
echo $names >> logs/crowds
echo "$1" >> logs/starts
sleep 0.2
while [ -e hold ]; do sleep 0.02; done
"""


def lingering_project(names):
    new_project({}, ["input"])
    os.mkdir("logs/alive")
    write("linger", LINGER)
    write("tests.txt", "".join(f"{name}: exec sh linger {name}\n" for name in names))
    time.sleep(0.1)  # A file that was only just made would cause a second run.


def crowds():
    return [line.split() for line in pathlib.Path("logs/crowds").read_text().splitlines()]


def stopped_runs_keep_their_places(names, jobs):
    lingering_project(names)
    with watching("--jobs", str(jobs)) as watcher:
        def wait_for_starts(count):
            until(lambda: len(starts()) >= count, lambda: (starts(), watcher.lines))

        wait_for_starts(len(names))
        until(watcher.is_up_to_date, lambda: watcher.lines)

        # Every place is taken by a run that hangs, and then a save has those runs stopped.
        busy = min(jobs, len(names))
        write("hold")
        write("input")
        wait_for_starts(len(names) + busy)
        write("input")
        wait_for_starts(len(names) + 2 * busy)
        os.remove("hold")
        until(watcher.is_up_to_date, lambda: watcher.lines)

    assert max(len(crowd) for crowd in crowds()) == busy, crowds()
    assert all(len(set(crowd)) == len(crowd) for crowd in crowds()), crowds()


def a_hung_test_times_out():
    lingering_project("a")
    write("hold")
    with watching("--timeout", "1s") as watcher:
        until(lambda: "failing: a (took too long)" in watcher.lines, lambda: watcher.lines)
        for pid in os.listdir("logs/alive"):
            assert not os.path.exists(f"/proc/{pid}"), f"{pid} is still running"


stopped_runs_keep_their_places("abcde", jobs=2)
stopped_runs_keep_their_places("ab", jobs=4)
a_hung_test_times_out()
