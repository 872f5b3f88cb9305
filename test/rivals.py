#!/usr/bin/env python3
"""Only one watcher uses a folder, even after .rerun has been cleaned away."""
import shutil
from harness import Watcher, new_project, until


def one_is_left():
    new_project({"a": "a"}, ["a"])
    watchers = [Watcher([])]
    try:
        until(watchers[0].is_settled, lambda: watchers[0].lines)
        shutil.rmtree(".rerun")
        watchers.append(Watcher([]))
        codes = lambda: [watcher.process.poll() for watcher in watchers]
        until(lambda: set(codes()) == {None, 1}, codes)
    finally:
        for watcher in watchers:
            watcher.process.kill()


one_is_left()
