#!/usr/bin/env python3
"""A write through a mapping counts once the file is closed, and merely opening one never does."""
import mmap
import os
import tempfile
from harness import shell_project, until, watching


def a_dirty_page_is_written_again(data):
    shell_project({"t": f"echo read {data} >> R; grep good {data}"}, {data: "good"})
    with open(data, "r+b") as file:
        mapping = mmap.mmap(file.fileno(), 0)
    mapping[:] = b"good"
    with watching() as watcher:
        assert watcher.rest() == ["t"] and watcher.shown("t")[-1] == "passing", watcher.lines
        mapping[:] = b"evil"
        mapping.close()
        until(lambda: watcher.shown("t")[-1] == "failing", lambda: watcher.lines, seconds=2)
    with watching() as watcher:
        watcher.rest()
        assert "passing" not in watcher.shown("t"), watcher.lines


def a_database_is_opened_for_writing(size):
    command = "echo read db >> R; cat <> db > /dev/null"
    shell_project({"a": command, "b": command}, {"db": "x" * size})
    with watching("-j", "2") as watcher:
        assert watcher.rest() == ["a", "b"], watcher.lines
        assert watcher.lines[-1] == "total: 0 failing, 0 out of date, 2 passing", watcher.lines


a_dirty_page_is_written_again("data")
if os.access("/dev/shm", os.W_OK):
    with tempfile.TemporaryDirectory(dir="/dev/shm") as tmpfs:
        a_dirty_page_is_written_again(f"{tmpfs}/data")
for size in [4, 16 << 20, 17 << 20]:
    a_database_is_opened_for_writing(size)
