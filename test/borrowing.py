#!/usr/bin/env python3
"""What a traced run moves aside and puts back is still the developer's."""
import os
import time
from harness import Gate, shell_project, starts, watching, write

FILES = {"conf/a": "good", "fix/a": "good", "src/a": "good"}
FIXTURE = "mv conf keep; cp -r fix conf; grep good conf/a; s=$?; rm -r conf; mv keep conf; exit $s"


def a_fixture_in_a_listed_folders_place():
    shell_project({"t": f"ls conf | grep bad && exit 1; {FIXTURE}"}, FILES)
    with watching("--trace") as watcher:
        watcher.expect_rest("t", "passing")
        write("conf/bad")
        watcher.expect_rest("t", "failing")
        os.remove("conf/bad")
        watcher.expect_rest("t", "passing")
    write("conf/bad")
    with watching("--trace") as watcher:
        watcher.expect_rest("t", "failing")
        assert "passing" not in watcher.shown("t"), watcher.lines


def paths_that_it_only_asked_about_or_missed():
    tests = {
        "t": "mv conf keep; mkdir conf; rmdir conf; mv keep conf; [ -s conf/a ] && [ ! -e conf/bad ]",
        "u": "mv src/a old; echo x > src/a; mv old src/a; [ -s src/a ]",
    }
    shell_project(tests, FILES)
    with watching("--trace") as watcher:
        watcher.expect_rest("tu", "passing")
        write("conf/bad")
        watcher.expect_rest("t", "failing")
        write("src/a", "")
        watcher.expect_rest("u", "failing")


def a_long_loan_isnt_cut_short():
    shell_project({"t": "ls . conf; mv conf keep; cp -r fix conf; sleep 2.7; rm -r conf; mv keep conf"}, FILES)
    with watching("--trace") as watcher:
        watcher.expect_rest("t", "passing")
    assert not os.path.exists("keep")


def a_save_still_stops_a_run_that_has_put_it_back():
    shell_project({"t": "mv src/a old; mv old src/a; grep good src/a && sleep 100"}, FILES)
    with watching("--trace") as watcher:
        time.sleep(2.7)
        assert starts() == ["t"], watcher.lines
        os.rename("src/a", "src/a~")
        write("src/a", "evil")
        watcher.expect_rest("t", "failing")


def somebody_elses_moves_still_count():
    test = f"cat code; {Gate.WAIT}; grep good src/a; s=$?; {Gate.WAIT}; mv src/a old; mv old src/a; exit $s"
    shell_project({"t": test}, {"src/a": "evil", "fix/a": "good", "code": ""})
    gate = Gate()
    with watching("--trace", "--ignore", "logs") as watcher:
        with gate.held_open():
            watcher.expect_rest("t", "failing")
        gate.arrival_after(lambda: write("code"))
        os.rename("src/a", "mine")
        os.rename("fix/a", "src/a")
        gate.arrival_after(gate.let_through)
        os.rename("mine", "src/a")
        with gate.held_open():
            watcher.expect_rest("t", "failing")
        assert "passing" not in watcher.shown("t"), watcher.lines


def tests_that_borrow_the_same_folder():
    tests = {"t": f"ls conf; {FIXTURE}", "u": f"cat src/a conf/a; {FIXTURE}", "v": f"cat conf/a; {FIXTURE}", "w": "ls conf; cat conf/a"}
    shell_project(tests, FILES)
    with watching("--trace", "-j", "1") as watcher:
        watcher.expect_rest(tests, "passing")
        write("src/a")
        watcher.expect_rest("u", "passing", most=1)


def tests_that_need_what_the_other_borrows():
    borrow = lambda mine, other: f"sleep .1; mv {mine} {mine}.x; sleep .2; grep good {other}/a; s=$?; sleep .1; mv {mine}.x {mine}; exit $s"
    shell_project({"t": borrow("conf", "src"), "u": borrow("src", "conf")}, FILES)
    with watching("--trace") as watcher:
        watcher.expect_rest("tu", "passing", most=5)


def names_that_it_missed_and_then_renamed_away():
    tests = {
        "t": "[ ! -e keep ] && mv conf keep && sleep .05 && mv keep conf; grep good conf/a",
        "u": "[ ! -e lock ] && cp src/a lock && sleep .05 && mv lock out",
    }
    shell_project(tests, FILES)
    with watching("--trace") as watcher:
        watcher.expect_rest("tu", "passing")
        write("lock")
        watcher.expect_rest("u", "failing")


names_that_it_missed_and_then_renamed_away()
tests_that_need_what_the_other_borrows()
a_fixture_in_a_listed_folders_place()
a_long_loan_isnt_cut_short()
a_save_still_stops_a_run_that_has_put_it_back()
somebody_elses_moves_still_count()
tests_that_borrow_the_same_folder()
paths_that_it_only_asked_about_or_missed()
