#!/usr/bin/env python3
"""Constant saving under slow, failing tests, which are always the most urgent, starves nobody."""
import time
from harness import new_project, starts, until, watching, write

new_project({"calm": "calm"}, ["calm"])
write("hot", "bad")
with open("tests.txt", "a") as tests:
    for number in range(4):
        tests.write(f"hot{number}: sh check hot{number} hot; sleep 0.6; false\n")

with watching("--jobs", "1") as watcher:
    watcher.expect_runs("calm hot0 hot1 hot2 hot3")

    def keep_saving_until(condition):
        def save_and_look():
            write("hot", "bad")
            time.sleep(0.01)
            return condition()

        until(save_and_look, lambda: watcher.lines)

    keep_saving_until(lambda: len(starts()) >= 8)
    write("calm")
    before = len(starts())
    keep_saving_until(lambda: watcher.shown("calm").count("passing") == 2)

    # At most five tests are waiting when its burst ends, so it gets one of the next ten turns. Two
    # more may start before that.
    assert starts()[before:].index("calm") < 12, starts()
