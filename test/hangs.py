#!/usr/bin/env python3
"""A save stops a run that has already reported that path, and no other run."""
import time
from harness import shell_project, starts, until, watching, write


def a_first_run_is_stopped():
    tests = {"t": "echo read code >> R; if grep hang code; then sleep 100; fi", "u": ": >> R"}
    shell_project(tests, {"code": "hang"})
    with watching("-j", "1") as watcher:
        time.sleep(3)
        write("code", "fine")
        all_pass = ["total: 0 failing, 0 out of date, 2 passing"]
        until(lambda: watcher.lines[-1:] == all_pass, lambda: watcher.lines, seconds=5)
        assert watcher.rest() == ["t", "t", "u"], watcher.lines


def half_a_line_is_no_error():
    tests = {"t": "printf 'rea' >> R; sleep 3; echo d a >> R; sleep 3", "u": "echo read b >> R"}
    shell_project(tests, {"a": "good", "b": "good"})
    with watching("-j", "4") as watcher:
        until(lambda: "t" in starts(), lambda: watcher.lines)
        time.sleep(4)
        write("b")
        assert watcher.rest() == ["t", "u", "u"], watcher.lines
        assert watcher.shown("t")[-1] == "passing", watcher.lines


a_first_run_is_stopped()
half_a_line_is_no_error()
