#!/usr/bin/env python3
"""However a file is constantly saved, a run that lists its folder between saves gives a result, and
one that lists it during a save doesn't pass on that."""
import fcntl
import itertools
import os
import time
from harness import constantly, save_by_rename, shell_project, skip_unless_access_times_are_kept, starts, until, watching, write

numbers = itertools.count()


def slowly(path):
    write(f"{path}.tmp")
    time.sleep(0.02)
    os.rename(f"{path}.tmp", path)


def by_a_new_name_each_time(path):
    temporary = f"{path}.{next(numbers)}"
    write(temporary)
    os.rename(temporary, path)


def by_moving_it_aside(path):
    os.rename(path, f"{path}~")
    write(path)
    os.remove(f"{path}~")


STYLES = [save_by_rename, slowly, by_a_new_name_each_time, by_moving_it_aside]

# The saver holds this lock during each save, and for a moment after.
LIST = "flock logs/lock ls src"
COMMANDS = {
    "early": f"{LIST}; sleep 1.2",
    "late": f"sleep 1.2; {LIST}",
    "often": f"for n in 1 2 3; do {LIST}; sleep .4; done",
}


def saving(style):
    def save():
        with open("logs/lock") as lock:
            fcntl.flock(lock, fcntl.LOCK_EX)
            style("src/notes")
            time.sleep(0.01)

    return constantly(save)


def start_project(commands):
    """There's also a test called idle, which only lists the folder."""
    reports = "echo read src >> R; echo read code >> R"
    tests = {name: f"{reports}; {command}; grep good code" for name, command in commands.items()}
    shell_project({**tests, "idle": "echo read src >> R"}, {"src/notes": "", "code": "good", "logs/lock": ""})


def listing_between_saves(style, options):
    start_project(COMMANDS)
    with watching(*options) as watcher:
        watcher.rest()
        with saving(style):
            write("code", "evil")
            until(lambda: all("failing" in watcher.shown(name) for name in COMMANDS), lambda: watcher.lines, seconds=20)
        assert "idle" not in starts()[watcher.starts_seen:], watcher.lines


def listing_during_a_save(options):
    start_project({"t": "n=0; until ls src | grep tmp; do n=$((n+1)); [ $n -lt 200 ] || exit 1; done"})
    with watching(*options) as watcher:
        watcher.rest()
        with saving(slowly):
            write("code")
            until(lambda: len(starts()) > watcher.starts_seen + 2, lambda: watcher.lines)
        watcher.rest()
        assert "passing" not in watcher.shown("t"), watcher.lines


def a_new_file_that_is_then_constantly_saved(style):
    """The test asks between saves, since it doesn't report the name that it asks about."""
    shell_project({"t": "echo read src >> R; flock logs/lock test ! -e src/notes"}, {"src/a": "", "logs/lock": ""})
    with watching() as watcher:
        watcher.expect_rest("t", "passing")
        write("src/notes")
        with saving(style):
            until(lambda: "failing" in watcher.shown("t"), lambda: watcher.lines, seconds=10)


skip_unless_access_times_are_kept()
for style, options in zip(STYLES, itertools.cycle([["-j", "4"], ["--trace"]])):
    listing_between_saves(style, options)
    a_new_file_that_is_then_constantly_saved(style)
for options in [["-j", "4"], ["--trace"]]:
    listing_during_a_save(options)
