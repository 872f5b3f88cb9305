#!/usr/bin/env python3
"""What a run moves aside is still watched, even under a name that a pattern matches."""
import os
from harness import shell_project, until, watching, write


def moved_to_an_ignored_name_and_back(*options):
    tests = {
        "t": "mv src/a src/a.bak; [ ! -e src/a ]; mv src/a.bak src/a; grep good src/a",
        "u": "mv conf conf.bak; mv conf.bak conf; grep good conf/a",
    }
    shell_project(tests, {"src/a": "good", "conf/a": "good"})
    with watching("--trace", *options) as watcher:
        watcher.expect_rest("tu", "passing")
        write("src/a", "evil")
        watcher.expect_rest("t", "failing")
        write("conf/a", "evil")
        watcher.expect_rest("u", "failing")


def written_under_its_ignored_name():
    shell_project({"t": "grep good src/a || exit 1; mv src/a src/a.bak; sleep 1; mv src/a.bak src/a"}, {"src/a": "good"})
    with watching("--trace", "--ignore", "*.bak") as watcher:
        until(lambda: os.path.exists("src/a.bak"), lambda: watcher.lines)
        write("src/a.bak", "evil")
        watcher.expect_rest("t", "failing")
        assert "passing" not in watcher.shown("t"), watcher.lines


moved_to_an_ignored_name_and_back("--ignore", "*.bak")
moved_to_an_ignored_name_and_back()
written_under_its_ignored_name()
