#!/usr/bin/env python3
"""Each way that a real file can change reruns the tests that read it, and no others."""
import mmap
import os
import shutil
import signal
import time
from harness import new_project, starts, until, watching, write


def saves():
    tests = {"a": "src/a src/both", "b": "src/b src/both", "c": "new/deep/c", "list": "data"}
    new_project(tests, ["src/a", "src/b", "src/both", "data/x"])
    with watching() as watcher:
        watcher.expect_runs("a b c list")
        write("src/unread")
        write("data/x")
        os.makedirs("new/deep")
        watcher.expect_runs("")
        write("src/b~", "bad")
        os.rename("src/b~", "src/b")
        watcher.expect_runs("b")
        assert watcher.shown("b")[-1] == "failing"
        write("src/both")
        watcher.expect_runs("b a")
        write("new/deep/c")
        watcher.expect_runs("c")
        os.chmod("src", 0o750)
        os.utime("src")
        watcher.expect_runs("")
        os.chmod("src/a", 0o750)
        watcher.expect_runs("a")
        write("data/y")
        watcher.expect_runs("list")
        shutil.rmtree("new")
        watcher.expect_runs("c")
        write("new/deep/c")
        watcher.expect_runs("c")


def other_names():
    outside = "../outside/file"
    new_project({"link": "current/a", "hard": "hard", "far": outside}, ["v1/a", "v2/a", "x/hard", outside])
    os.symlink("v1", "current")
    os.link("x/hard", "hard")
    with watching() as watcher:
        watcher.expect_runs("link hard far")
        os.symlink(os.path.abspath("v2"), "next")
        os.rename("next", "current")
        watcher.expect_runs("link")
        write("v1/a")
        watcher.expect_runs("")
        write("v2/a")
        watcher.expect_runs("link")
        write("x/hard")
        watcher.expect_runs("hard")
        write(outside)
        watcher.expect_runs("far")


def unreported():
    new_project({"a": "a", "b": "b /proc/self/status /dev/null"}, ["a", "b"])
    with watching() as watcher:
        watcher.expect_runs("a b")
        with open("a", "r+b") as file, mmap.mmap(file.fileno(), 0) as mapping:
            mapping[0] = ord("w")
            watcher.expect_runs("a")

        # The kernel's queue overflows while the watcher is stopped, so it never hears of this save.
        watcher.process.send_signal(signal.SIGSTOP)
        with open("/proc/sys/fs/inotify/max_queued_events") as limit:
            for number in range(min(int(limit.read()), 100_000)):
                os.utime("check" if number % 2 else "logs")
        write("b")
        watcher.process.send_signal(signal.SIGCONT)
        watcher.expect_runs("b")


def out_of_sight():
    """A pass can't be vouched for if the watcher can't look at what was read."""
    new_project({})
    os.symlink("loop", "loop")
    write("tests.txt", 'a: echo read loop > "$RERUN_REPORT"\n')
    with watching() as watcher:
        until(watcher.is_up_to_date, lambda: watcher.lines)
        assert "failing: a (it read loop, which can't be looked at)" in watcher.lines


def during_the_first_run(change):
    """Nothing is watched yet, since the test hasn't said what it reads."""
    new_project({"a": "src/a src/absent link/a"}, ["src/a", "older/a", "v1/a", "hold"])
    os.symlink("v1", "link")
    time.sleep(0.1)  # Files that were only just made would cause a second run by themselves.
    with watching() as watcher:
        until(lambda: os.path.exists("logs/held"), starts)
        change()
        os.remove("hold")
        watcher.expect_runs("a a")
        assert watcher.shown("a").count("passing") == 1, watcher.lines


def backdated_save():
    write("src/a")
    os.utime("src/a", (0, 0))


def swap_folder():
    os.rename("src", "gone")
    os.rename("older", "src")


def repoint_link():
    os.symlink("older", "next")
    os.rename("next", "link")


saves()
other_names()
unreported()
out_of_sight()
for change in [backdated_save, swap_folder, repoint_link,
               lambda: os.remove("src/a"), lambda: write("src/absent")]:
    during_the_first_run(change)
