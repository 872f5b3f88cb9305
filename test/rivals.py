#!/usr/bin/env python3
"""Only one watcher uses a folder, even after .rerun has been cleaned away."""
import os
import shutil
import signal
from harness import Watcher, new_project, until, write


def one_is_left(clean, is_second_quicker):
    new_project({"a": "a"}, ["a"])
    first = second = Watcher([])
    try:
        until(first.is_up_to_date, lambda: first.lines)
        if is_second_quicker:
            first.process.send_signal(signal.SIGSTOP)
            clean(".rerun")
            second = Watcher([])
            until(second.is_up_to_date, lambda: second.lines)
            first.process.send_signal(signal.SIGCONT)
        else:
            clean(".rerun")
            until(lambda: os.path.exists(".rerun/.gitignore"), lambda: "git would see .rerun")
            second = Watcher([])

        winner, loser = (second, first) if is_second_quicker else (first, second)
        assert loser.process.wait(30) == 1
        write("a", "bad")
        until(lambda: "failing" in winner.shown("a"), lambda: winner.lines)
    finally:
        first.process.kill()
        second.process.kill()


for clean in [shutil.rmtree, lambda folder: os.rename(folder, "aside")]:
    for is_second_quicker in [False, True]:
        one_is_left(clean, is_second_quicker)
