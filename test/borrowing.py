#!/usr/bin/env python3
"""What a traced run moves aside and puts back is still the developer's."""
import os
from harness import shell_project, watching, write

FILES = {"conf/a": "good", "fix/a": "good", "src/a": "good"}
FIXTURE = "mv conf keep; cp -r fix conf; grep good conf/a; s=$?; rm -r conf; mv keep conf; exit $s"


def a_fixture_in_a_listed_folders_place():
    shell_project({"t": f"ls conf | grep bad && exit 1; {FIXTURE}"}, FILES)
    with watching("--trace") as watcher:
        watcher.expect_rest("t", "passing")
        write("conf/bad")
        watcher.expect_rest("t", "failing")
        os.remove("conf/bad")
        watcher.expect_rest("t", "passing")
    write("conf/bad")
    with watching("--trace") as watcher:
        watcher.expect_rest("t", "failing")
        assert "passing" not in watcher.shown("t"), watcher.lines


def paths_that_it_only_asked_about_or_missed():
    tests = {
        "t": "mv conf keep; mkdir conf; rmdir conf; mv keep conf; [ -s conf/a ] && [ ! -e conf/bad ]",
        "u": "mv src/a old; echo x > src/a; mv old src/a; [ -s src/a ]",
    }
    shell_project(tests, FILES)
    with watching("--trace") as watcher:
        watcher.expect_rest("tu", "passing")
        write("conf/bad")
        watcher.expect_rest("t", "failing")
        write("src/a", "")
        watcher.expect_rest("u", "failing")


a_fixture_in_a_listed_folders_place()
paths_that_it_only_asked_about_or_missed()
