#!/usr/bin/env python3
"""A traced test's own files never keep it rerunning, and don't hide what it really read."""
import os
import time
from harness import Gate, shell_project, starts, until, watching, write


def files_folders_and_locks():
    tests = {
        "t": "rm -f built; cp src built; grep good built",
        "u": "d=$(mktemp -d); cp src $d/x; grep good $d/x; s=$?; rm -r $d; exit $s",
        "v": "[ ! -e lock ] && touch lock && rm lock",
    }
    shell_project(tests, {"src": "good"})
    with watching("--trace") as watcher:
        watcher.expect_rest("tuv", "passing")
    with watching("--trace") as watcher:
        assert watcher.rest() == [], watcher.lines
        write("src", "evil")
        watcher.expect_rest("tu", "failing")
        write("lock")
        watcher.expect_runs("v")
        assert watcher.row("v") == "failing (exit code 1)", watcher.lines
        os.remove("lock")
        watcher.expect_rest("v", "passing")
        write("built")
        assert watcher.rest() == [], watcher.lines


def a_file_that_appending_created():
    shell_project({"t": "cat src >> new; grep good new", "u": ": >> old; grep good old"}, {"src": "good", "old": "good"})
    with watching("--trace") as watcher:
        watcher.expect_rest("tu", "passing")
        write("new", "evil")
        write("old", "evil")
        watcher.expect_rest("u", "failing")


def renames_and_links():
    tests = {
        "t": "cp src t.$$; mv t.$$ t.out; grep good t.out",
        "u": "d=$(mktemp -d); ln -s $PWD/src $d/l; mv $d $d.2; grep good $d.2/l; s=$?; rm -r $d.2; exit $s",
        "v": "rm -rf v.out; mkdir v.out; cp -r lib v.out; ln src v.out/x; grep good v.out/x",
    }
    shell_project(tests, {"src": "good", "lib/a/b": "good"})
    with watching("--trace") as watcher:
        watcher.expect_rest("tuv", "passing")
        write("src", "evil")
        watcher.expect_rest("tuv", "failing")


def scratch_in_a_listed_folder():
    test = f"ls lib; cp src lib/t.$$; mv lib/t.$$ lib/out; {Gate.WAIT}; grep good lib/out"
    shell_project({"t": test}, {"src": "good", "lib/a": "good"})
    gate = Gate()
    gate.let_through(2)
    with watching("--trace") as watcher:
        assert watcher.rest() == ["t", "t"] and watcher.row("t") == "passing", watcher.lines

        # Somebody else's name still counts, even if it goes again in a later burst while the test runs.
        gate.arrival_after(lambda: write("src"))
        write("lib/b")
        time.sleep(0.5)
        os.remove("lib/b")
        gate.let_through(3)
        watcher.expect_runs("t t")
        write("lib/b")
        watcher.expect_runs("t")


def only_a_save_stops_a_long_run():
    test = (
        "ls lib; [ -e lib/out ]; sleep 0.6; n=0; while grep -q hang code; do n=$((n+1)); "
        "echo > lib/out; [ -e lock ] || : > lock; : > lib/t$n; rm lock lib/t$n; done"
    )
    shell_project({"t": test}, {"code": "hang", "lib/out": ""})
    with watching("--trace") as watcher:
        time.sleep(4)
        assert starts() == ["t"], watcher.lines
        write("lib/new")
        until(lambda: starts() == ["t", "t"], lambda: watcher.lines, seconds=5)
        write("code", "fine")
        watcher.expect_rest("t", "passing")


def new_names_each_run():
    tests = {
        "t": "cat src >> t/$$; grep good t/$$; s=$?; rm t/$$; ls t; exit $s",
        "u": "rm -f u/*; cp src u/$$; grep good u/$$",
    }
    shell_project(tests, {"src": "good", "t/a": "", "u/a": ""})
    with watching("--trace") as watcher:
        watcher.expect_rest("tu", "passing")
        write("src", "evil")
        watcher.expect_rest("tu", "failing")


def opened_and_then_emptied():
    shell_project({"t": "exec 3< out; cp src out; grep good out"}, {"src": "good", "out": "old"})
    with watching("--trace") as watcher:
        watcher.expect_rest("t", "passing")
    shell_project({"t": "n=$(cat out); echo $n > out"}, {"out": "0"})
    with watching("--trace") as watcher:
        until(lambda: len(starts()) > 5, lambda: watcher.lines)
        assert "passing" not in watcher.shown("t"), watcher.lines


files_folders_and_locks()
opened_and_then_emptied()
new_names_each_run()
only_a_save_stops_a_long_run()
scratch_in_a_listed_folder()
renames_and_links()
a_file_that_appending_created()
