#!/usr/bin/env python3
"""What else happens in a listed folder: its own times and mode are set, and tests leave files in it."""
import os
from harness import save_by_rename, shell_project, watching, write


def a_save_along_with_a_touch_or_a_chmod():
    shell_project({"t": "ls src"}, {"src/a": "good"})
    with watching("--trace") as watcher:
        watcher.rest()
        save_by_rename("src/a")
        os.utime("src")
        assert watcher.rest() == ["t"], watcher.lines
        save_by_rename("src/a")
        os.chmod("src", os.stat("src").st_mode)
        assert watcher.rest() == [], watcher.lines


def another_tests_scratch_file():
    scratch = "read wait < code; : > src/x; $wait; rm src/x"
    shell_project({"t": "ls src", "u": scratch}, {"src/a": "good", "code": ":\n"})
    with watching("--trace") as watcher:
        watcher.rest()
        write("code", ":\n")
        assert watcher.rest() == ["u"], watcher.lines
        write("code", "sleep 1\n")
        assert watcher.rest() == ["u"] and watcher.row("t") == "passing", watcher.lines


a_save_along_with_a_touch_or_a_chmod()
another_tests_scratch_file()
