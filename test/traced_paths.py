#!/usr/bin/env python3
"""With --trace, a save reruns just the tests that used that path."""
import os
import shutil
import sys
from harness import shell_project, watching, write


def relative_paths():
    tests = {"t": "cd pkg; grep good data", "u": "(cd pkg; true); grep good data", "v": "[ ! -e opt ]"}
    shell_project(tests, {"data": "good", "pkg/data": "good"})
    with watching("--trace") as watcher:
        watcher.rest()
        assert [watcher.row(name) for name in "tuv"] == ["passing"] * 3, watcher.lines
        write("pkg/data", "evil")
        watcher.expect_runs("t")
        assert watcher.row("t") == "failing (exit code 1)", watcher.lines
        write("opt")
        watcher.expect_runs("v")
        write("notes")
        write("pkg/notes")
        assert watcher.rest() == [], watcher.lines


def links_and_folders():
    shell_project({"t": "grep good cur/x", "u": "[ -d a ]", "v": "ls -l a"}, {"a/x": "good", "b/x": "good"})
    os.symlink("a", "cur")
    with watching("--trace") as watcher:
        watcher.rest()
        os.symlink("nowhere", "a/new")
        watcher.expect_runs("v")
        assert watcher.row("v") == "passing", watcher.lines
        os.symlink("b", "next")
        os.rename("next", "cur")
        watcher.expect_runs("t")
        os.rename("a", "c")
        assert watcher.rest() == ["u", "v"], watcher.lines
        assert [watcher.shown(name)[-1] for name in "tuv"] == ["passing", "failing", "failing"], watcher.lines


def threads_and_odd_names():
    odd = os.fsdecode(b'a\n"\\, <\xff> = (deleted)')
    script = f"""
import os, threading
thread = threading.Thread(target=lambda: os.chdir({odd!a}))
thread.start()
thread.join()
assert os.access("asked", os.F_OK)
os.close(os.open("../pkg/opened", os.O_RDONLY, dir_fd=os.open(".", os.O_RDONLY)))
open("written", "a").write("x")
"""
    files = [f"{odd}/asked", "pkg/opened", f"{odd}/written", "asked"]
    shell_project({"t": f"{sys.executable} -IS script"}, {"script": script, **dict.fromkeys(files, "good")})
    with watching("--trace") as watcher:
        watcher.rest()
        for path, expected in zip(files, ["t", "t", "", ""]):
            write(path)
            watcher.expect_runs(expected)
        assert watcher.row("t") == "passing", watcher.lines


def interpreters():
    shell_project({"t": "./script"}, {"script": "#!./interp\n(\n"})
    os.chmod("script", 0o755)
    shutil.copy("/bin/sh", "interp")
    with watching("--trace") as watcher:
        watcher.rest()
        assert watcher.row("t") == "failing (exit code 2)", watcher.lines
        write("script", "#!./interp\ntrue\n")
        watcher.expect_runs("t")
        assert watcher.row("t") == "passing", watcher.lines
        os.utime("interp")
        watcher.expect_runs("t")


relative_paths()
interpreters()
links_and_folders()
threads_and_odd_names()
