#!/usr/bin/env python3
"""A restart judges a listed folder by the names that it has ended up with."""
import os
import shutil
from harness import save_by_rename, shell_project, until, watching, write

FILES = {"src/a": "good", "src/b": "good"}


def expect_restart_to_run(names):
    with watching("--trace") as watcher:
        assert watcher.rest() == sorted(names), watcher.lines
        assert watcher.row("t") == watcher.row("u") == "passing", watcher.lines


def saves_between_sessions():
    shell_project({"t": "ls src", "u": "grep good src/a"}, FILES)
    with watching("--trace") as watcher:
        watcher.rest()
        save_by_rename("src/b")
    expect_restart_to_run("")
    save_by_rename("src/a")
    expect_restart_to_run("u")
    write("src/c")
    expect_restart_to_run("t")
    os.utime("src")
    expect_restart_to_run("")


def quitting_in_the_middle_of_a_save(is_put_back):
    shell_project({"t": "ls src", "u": "grep good src/a"}, FILES)
    with watching("--trace") as watcher:
        watcher.rest()
        os.rename("src/b", "src/b~")
        until(lambda: watcher.shown("t")[-1] == "out of date", lambda: watcher.lines)
    if is_put_back:
        os.rename("src/b~", "src/b")
    expect_restart_to_run("" if is_put_back else "t")


def a_folder_that_is_made_anew():
    """It's likely to get the old one's inode."""
    shell_project({"t": "echo read src >> R; ls src"}, FILES)
    with watching() as watcher:
        watcher.rest()
    shutil.rmtree("src")
    for path in FILES:
        write(path)
    with watching() as watcher:
        assert watcher.rest() == ["t"], watcher.lines


saves_between_sessions()
quitting_in_the_middle_of_a_save(is_put_back=True)
quitting_in_the_middle_of_a_save(is_put_back=False)
a_folder_that_is_made_anew()
