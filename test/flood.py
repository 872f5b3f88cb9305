#!/usr/bin/env python3
"""Constant copying into a folder that 20,000 paths go through doesn't starve a test elsewhere."""
import shutil
import time
from harness import new_project, until, watching, write

paths = [f"src/part{n % 500}/file{n}" for n in range(20_000)]
new_project({"calm": "calm"}, ["calm", "generated/out", *paths])
write("report", "".join(f"read {path}\n" for path in paths))
with open("tests.txt", "a") as tests:
    tests.write('wide: cp report "$RERUN_REPORT"\n')

with watching() as watcher:
    def keep_copying_until(condition):
        def copy_and_look():
            # Like `cp -a` and `rsync -a`, this also sets the folder's own mode and times.
            for _ in range(20):
                shutil.copytree("generated", "src", dirs_exist_ok=True)
            return condition()

        until(copy_and_look, lambda: watcher.lines[-5:], seconds=10)

    until(watcher.is_up_to_date, lambda: watcher.lines)
    began = time.monotonic()
    keep_copying_until(lambda: time.monotonic() >= began + 3)  # This lets a backlog build up.
    write("calm", "bad")
    keep_copying_until(lambda: "failing" in watcher.shown("calm"))
    print(f"a save to its result: {time.monotonic() - began - 3:.3f} s")
    assert watcher.shown("wide").count("passing") == 1, watcher.lines
