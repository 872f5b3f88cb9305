#!/usr/bin/env python3
"""Another traced test's scratch file is no change to a listed folder, and hides none that is."""
import os
import time
from harness import read, shell_project, starts, until, watching, write

# u does whatever the file called code says.
TESTS = {"t": "! ls src | grep bad", "u": ". ./code"}


def start_u(watcher, code):
    write("code", code)
    until(lambda: os.path.exists("src/u.tmp"), lambda: watcher.lines)


def a_name_that_goes_again():
    scratch = "read wait < code; : > src/x; $wait; rm src/x"
    shell_project({"t": "ls src", "u": scratch}, {"src/a": "good", "code": ":\n"})
    with watching("--trace") as watcher:
        watcher.rest()
        write("code", ":\n")
        assert watcher.rest() == ["u"], watcher.lines
        write("code", "sleep 1\n")
        assert watcher.rest() == ["u"] and watcher.row("t") == "passing", watcher.lines


def a_name_that_is_left_behind():
    shell_project(TESTS, {"src/a": "", "code": ":"})
    with watching("--trace", "--timeout", "2s") as watcher:
        watcher.rest()
        for code in ["touch src/u.tmp; sleep 1.3", "touch src/u.tmp; sleep 100"]:
            start_u(watcher, code)
            time.sleep(1.1)
            assert starts()[watcher.starts_seen:] == ["u"], watcher.lines
            assert watcher.rest() == ["t", "u"] and watcher.row("t") == "passing", watcher.lines
            write("code", ":")
            os.remove("src/u.tmp")
            watcher.rest()


def a_name_whose_test_leaves_the_list():
    shell_project({"t": "! ls src | grep tmp", "u": ". ./code"}, {"src/a": "good", "code": ":"})
    with watching("--trace") as watcher:
        watcher.expect_rest("tu", "passing")
        start_u(watcher, "touch src/u.tmp; sleep 100")
        time.sleep(2)
        assert watcher.shown("t")[-1] == "out of date" and starts()[watcher.starts_seen:] == ["u"], watcher.lines
        write("tests.txt", read("tests.txt").splitlines()[0])
        assert set(watcher.rest()) == {"t", "u"} and watcher.shown("t")[-1] == "failing", watcher.lines
        os.remove("src/u.tmp")
        watcher.expect_rest("t", "passing")


def a_name_that_i_add_meanwhile():
    shell_project(TESTS, {"src/a": "", "code": ":"})
    with watching("--trace") as watcher:
        watcher.rest()
        start_u(watcher, "touch src/u.tmp; sleep 6; rm src/u.tmp")
        time.sleep(0.3)
        write("src/bad")
        until(lambda: watcher.row("t") == "failing (exit code 1)", lambda: watcher.lines, seconds=3)
        os.remove("src/bad")
        until(lambda: watcher.row("t") == "out of date (waiting for another test)", lambda: watcher.lines, seconds=3)
        assert watcher.rest() == ["t", "t", "t", "u"] and watcher.row("t") == "passing", watcher.lines


def a_test_that_missed_that_very_name():
    shell_project({**TESTS, "v": "ls src; [ ! -e src/u.tmp ]"}, {"src/a": "", "code": ":"})
    with watching("--trace") as watcher:
        watcher.rest()
        start_u(watcher, "touch src/u.tmp; sleep .5; rm src/u.tmp")
        watcher.expect_rest("uv", "passing")


def without_tracing_a_scratch_file_counts():
    shell_project({"t": "echo read src >> R", "u": "echo read code >> R; . ./code"}, {"src/a": "", "code": ":"})
    with watching("-j", "4") as watcher:
        watcher.rest()
        start_u(watcher, "touch src/u.tmp; sleep 1; rm src/u.tmp")
        assert watcher.rest() == ["t", "t", "u"], watcher.lines


a_name_that_goes_again()
a_name_that_is_left_behind()
a_name_whose_test_leaves_the_list()
a_name_that_i_add_meanwhile()
a_test_that_missed_that_very_name()
without_tracing_a_scratch_file_counts()
