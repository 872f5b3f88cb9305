#!/usr/bin/env python3
"""A run may keep what it moved aside, or put it back by a rename, from a copy, or as it's stopped."""
import os
import signal
import time
from harness import Watcher, read, shell_project, starts, until, watching, write

FILES = {"conf/a": "good", "src/a": "good", "code": ":"}


def never_put_back():
    shell_project({"t": ". ./code", "u": "grep good conf/a"}, FILES)
    with watching("--trace") as watcher:
        watcher.expect_rest("tu", "passing")
        write("code", "mv conf keep || :")
        watcher.rest()
        assert [watcher.shown(name)[-1] for name in "tu"] == ["passing", "failing"], watcher.lines
        write("code", ":")
        watcher.rest()
        os.rename("keep", "conf")
        watcher.rest()
        assert watcher.row("t") == watcher.row("u") == "passing", watcher.lines


def put_back_over_an_edited_copy():
    test = "sed -i.orig s/good/odd/ src/a; grep odd src/a; s=$?; mv src/a.orig src/a; exit $s"
    shell_project({"t": test}, FILES)
    with watching("--trace") as watcher:
        watcher.expect_rest("t", "passing")
        write("src/a", "evil")
        watcher.expect_rest("t", "failing")
    assert os.listdir("src") == ["a"] and read("src/a") == "evil"


def restored_from_a_copy():
    """That's reading it and then changing it, so the test never comes to rest."""
    shell_project({"t": "cp src/a old; echo x > src/a; cp old src/a; rm old"}, FILES)
    with watching("--trace") as watcher:
        until(lambda: len(starts()) > 8, lambda: watcher.lines)
    rows = {line for line in watcher.lines if not line.startswith("total:")}
    assert rows == {f"out of date: t ({it})" for it in ["not run yet", "running", "src/a changed"]}, rows


def put_back_as_the_watcher_quits():
    test = "grep good conf/a || exit 1; trap 'mv keep conf' EXIT; trap exit TERM; mv conf keep; sleep $(cat nap) & wait"
    shell_project({"t": test}, {**FILES, "nap": "0"})
    watcher = Watcher(["--trace"])
    try:
        watcher.expect_rest("t", "passing")
        write("nap", "100")
        until(lambda: os.path.exists("keep"), lambda: watcher.lines)
        time.sleep(1)
    finally:
        watcher.process.send_signal(signal.SIGTERM)
        watcher.process.wait()
    assert read("conf/a") == "good" and not os.path.exists("keep")
    write("conf/a", "evil")
    with watching("--trace") as watcher:
        watcher.expect_rest("t", "failing")
        assert "passing" not in watcher.shown("t"), watcher.lines


never_put_back()
put_back_over_an_edited_copy()
restored_from_a_copy()
put_back_as_the_watcher_quits()
