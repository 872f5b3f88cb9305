#!/usr/bin/env python3
"""A restart judges a listed folder by the names that it has ended up with."""
import os
import shutil
from harness import save_by_rename, shell_project, watching, write

FILES = {"src/a": "good", "src/b": "good"}


def expect_restart_to_run(names):
    with watching("--trace") as watcher:
        assert watcher.rest() == sorted(names), watcher.lines
        assert watcher.row("t") == watcher.row("u") == "passing", watcher.lines


def saves_between_sessions():
    shell_project({"t": "ls src", "u": "grep good src/a"}, FILES)
    with watching("--trace") as watcher:
        watcher.rest()
    save_by_rename("src/a")
    expect_restart_to_run("u")
    write("src/c")
    expect_restart_to_run("t")
    os.utime("src")
    expect_restart_to_run("")


def a_folder_that_is_made_anew():
    """It's likely to get the old one's inode."""
    shell_project({"t": "echo read src >> R; ls src"}, FILES)
    with watching() as watcher:
        watcher.rest()
    shutil.rmtree("src")
    for path in FILES:
        write(path)
    with watching() as watcher:
        assert watcher.rest() == ["t"], watcher.lines


saves_between_sessions()
a_folder_that_is_made_anew()
