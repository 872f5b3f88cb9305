#!/usr/bin/env python3
"""A restart runs only failures and what has changed, and no test outlives the watcher."""
import os
import pathlib
import shutil
import signal
from harness import Watcher, backdated_write, new_project, until, watching, write


def results_are_kept():
    new_project({"same": "same", "edited": "edited", "created": "created", "bad": "bad"}, ["same", "edited"])
    write("bad", "bad")
    with watching() as watcher:
        watcher.expect_runs("same edited created bad")

    # It has the same size and modification time afterward.
    backdated_write("edited", "fine")
    write("created")
    with watching() as watcher:
        watcher.expect_runs("bad edited created")
        assert watcher.shown("same") == ["passing"]
        assert watcher.shown("edited")[0] == "out of date"
        write("same")
        watcher.expect_runs("same")


def a_copy_watches_its_own_files():
    new_project({"a": '"$PWD/a"'}, ["a"])
    with watching() as watcher:
        watcher.expect_runs("a")

    os.chdir(shutil.copytree(".", os.getcwd() + "-copy"))
    write("a", "bad")
    with watching() as watcher:
        until(watcher.is_up_to_date, lambda: watcher.lines)
        assert "passing" not in watcher.shown("a"), watcher.lines


def saved_results_agree_with_fresh_ones(relocate):
    def statuses():
        with watching() as watcher:
            until(watcher.is_up_to_date, lambda: watcher.lines)
            return {name: watcher.shown(name)[-1] for name in tests}

    tests = {"inside": "a", "beside": "../b", "full_inside": '"$PWD/a"',
             "full_beside": '"$(realpath ../b)"', "full_missing": '"$PWD/c"', "untouched": "d"}
    new_project(tests, ["a", "../b", "d"])
    assert set(statuses().values()) == {"passing"}

    os.mkdir(os.getcwd() + "-elsewhere")
    os.chdir(relocate(os.getcwd(), os.getcwd() + "-elsewhere/project"))
    for path in ["a", "../b", "c"]:
        write(path, "bad")
    restored = statuses()
    shutil.rmtree(".rerun")
    fresh = statuses()
    assert restored == fresh, (relocate.__name__, sorted(restored.items() - fresh.items()))


def nothing_is_left_running(how):
    new_project({})
    write("tests.txt", "stuck: setsid sleep 60 & echo $! > logs/new; mv logs/new logs/pid; wait\n")
    watcher = Watcher([])
    try:
        until(lambda: os.path.exists("logs/pid"), lambda: watcher.lines)
    finally:
        watcher.process.send_signal(how)
    assert watcher.process.wait(30) == -how
    pid = int(pathlib.Path("logs/pid").read_text())
    until(lambda: not os.path.exists(f"/proc/{pid}"), lambda: f"{pid} is still running")


results_are_kept()
a_copy_watches_its_own_files()
saved_results_agree_with_fresh_ones(shutil.move)
saved_results_agree_with_fresh_ones(shutil.copytree)
nothing_is_left_running(signal.SIGTERM)
nothing_is_left_running(signal.SIGKILL)
