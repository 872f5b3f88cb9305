#!/usr/bin/env python3
"""Tests that take turns come to rest, hold up no other, and aren't starved by constant saving."""
import time
from harness import constantly, shell_project, until, watching, write


def scratch(name, seconds=0.3):
    return f"touch {name}.tmp; sleep {seconds}; rm {name}.tmp"


def failures_that_asked_about_each_others_files():
    shell_project({name: f"sleep .1; ({scratch(name)}) & sleep .1; ls -l; wait; exit 1" for name in "abc"}, {})
    with watching("--trace") as watcher:
        watcher.expect_rest("abc", "failing", most=5)


def a_hung_test_holds_up_no_other():
    tests = {"a": f"ls; cat code; {scratch('a')}", "b": f"ls; {scratch('b')}", "u": f"{scratch('u')}; sleep 100", "v": "sleep 100"}
    shell_project(tests, {"code": ""})
    with watching("--trace") as watcher:
        until(lambda: watcher.shown("a")[-1:] == watcher.shown("b")[-1:] == ["passing"], lambda: watcher.lines, seconds=10)


def a_folder_that_is_first_listed_with_a_hung_tests_file_in_it():
    shell_project({"t": "ls; sleep 1.2", "u": f"{scratch('u', 0.9)}; sleep 100"}, {})
    with watching("--trace") as watcher:
        until(lambda: "passing" in watcher.shown("t"), lambda: watcher.lines, seconds=10)


def constant_saving_under_tests_with_scratch_files():
    tests = {name: f"cat hot; {scratch(name, seconds)}" for name, seconds in [("u", 0.7), ("v", 1.1), ("w", 1.3)]}
    shell_project({**tests, "t": "sleep 1; ls; grep good code"}, {"hot": "", "code": "good"})
    with watching("--trace", "-j", "3") as watcher:
        watcher.rest()
        with constantly(lambda: write("hot")):
            time.sleep(1.5)
            write("code", "evil")
            until(lambda: "failing" in watcher.shown("t"), lambda: watcher.lines)
            write("code", "good")
            watcher.expect_result("t", "passing", seconds=30)


failures_that_asked_about_each_others_files()
a_hung_test_holds_up_no_other()
a_folder_that_is_first_listed_with_a_hung_tests_file_in_it()
constant_saving_under_tests_with_scratch_files()
