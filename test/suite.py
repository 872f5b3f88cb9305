#!/usr/bin/env python3
"""The list of tests can be any file. It's read again and again, so a pipe won't do."""
import os
import subprocess
from harness import PROGRAM, new_project, read, shell_project, until, watching, write


def is_refused(path):
    new_project({})
    ended = subprocess.run([PROGRAM, path], input="a: false\n", capture_output=True, text=True, timeout=20)
    assert ended.returncode == 1 and ended.stdout == "" and path in ended.stderr, ended


def keeps_the_old_list(make):
    new_project({"a": "a"}, ["a"])
    with watching() as watcher:
        watcher.expect_runs("a")
        make("next")
        os.rename("next", "tests.txt")
        until(lambda: any("keeping the old list" in line for line in watcher.lines), lambda: watcher.lines)
        write("a")
        watcher.expect_runs("a")


def a_list_in_another_folder():
    shell_project({"t": "grep good src/a"}, {"src/a": "good"})
    os.renames("tests.txt", "ci/list")
    with watching("ci/list", "--trace") as watcher:
        watcher.expect_rest("t", "passing")
        assert not os.path.exists("ci/.rerun")
        write("ci/list", read("ci/list") + "u: echo u >> logs/starts; false\n")
        watcher.expect_rest("u", "failing")
        lines = len(watcher.lines)
        write("tests.txt", "v: true\n")
        assert watcher.rest() == [] and len(watcher.lines) == lines, watcher.lines


a_list_in_another_folder()
is_refused("/dev/stdin")
is_refused("/dev/null")
keeps_the_old_list(os.mkfifo)
keeps_the_old_list(lambda path: os.symlink("/dev/null", path))
