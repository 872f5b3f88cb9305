#!/usr/bin/env python3
"""A gigabyte of the largest files that the watcher reads isn't read again for a save or a restart."""
import os
import pathlib
import time
from harness import shell_project, until, watching, write

paths = [f"big{n}" for n in range(64)]
report = "".join(f"read {path}\n" for path in [*paths, "code"])
shell_project({"t": "cat report >> R"}, {"report": report, "code": "good"})
for path in paths:
    write(path)
    os.truncate(path, 16 << 20)


def bytes_read(watcher):
    return int(pathlib.Path(f"/proc/{watcher.process.pid}/io").read_text().split()[1])


def is_quick(label, watcher, passes):
    began, before = time.monotonic(), bytes_read(watcher)
    until(lambda: watcher.shown("t").count("passing") == passes, lambda: watcher.lines)
    print(f"{label}: {time.monotonic() - began:.3f} s")
    assert bytes_read(watcher) - before < 512 << 20


with watching() as watcher:
    watcher.expect_runs("t")
    write("code")
    is_quick("a save to its result", watcher, passes=2)
with watching() as watcher:
    is_quick("restart", watcher, passes=1)
    watcher.expect_runs("")
