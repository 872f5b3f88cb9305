#!/usr/bin/env python3
"""Traced tests don't keep each other rerunning by the scratch files in a folder that they list."""
from harness import shell_project, watching, write


def each_with_a_scratch_file(names, jobs):
    tests = {name: f"ls; cat src/{name}; touch {name}.tmp; sleep .3; rm {name}.tmp" for name in names}
    shell_project(tests, {f"src/{name}": "good" for name in names})
    with watching("--trace", "-j", jobs) as watcher:
        watcher.expect_rest(names, "passing", most=5)
        write("src/a")
        watcher.expect_rest("a", "passing", most=1)
        write("new")
        watcher.expect_rest(names, "passing", most=5)


def no_pass_on_a_name_that_goes(seconds):
    tests = {"t": "sleep .5; ls src | grep tmp", "u": f"touch src/u.tmp; sleep {seconds}; rm src/u.tmp"}
    shell_project(tests, {"src/a": "good"})
    with watching("--trace") as watcher:
        assert watcher.rest().count("t") <= 5 and "passing" not in watcher.shown("t"), watcher.lines
        assert [watcher.row(name) for name in "tu"] == ["failing (exit code 1)", "passing"], watcher.lines
        write("tests.txt", open("tests.txt").read().replace(f"; sleep {seconds}; rm src/u.tmp", ""))
        watcher.expect_rest("tu", "passing")


each_with_a_scratch_file("ab", "1")
each_with_a_scratch_file("ab", "4")
each_with_a_scratch_file("abcdefgh", "4")
for seconds in [1, 3]:
    no_pass_on_a_name_that_goes(seconds)
