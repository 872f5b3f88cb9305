#!/usr/bin/env python3
"""A test that listed a folder only reruns if that ends up with other names, or itself changes."""
import os
import shutil
import sys
from harness import save_by_rename, shell_project, watching, write

FILES = {"src/a": "good", "src/b": "good"}


def expect(watcher, runs, **rows):
    assert watcher.rest() == sorted(runs), watcher.lines
    assert {name: watcher.row(name) for name in rows} == rows, watcher.lines


def two_ways_to_save():
    shell_project({"t": "ls src", "u": "grep good src/a", "v": "ls -l src"}, FILES)
    with watching("--trace") as watcher:
        watcher.rest()
        expect(watcher, "", t="passing", u="passing", v="passing")
        save_by_rename("src/a")
        expect(watcher, "uv", t="passing", u="passing")
        os.rename("src/a", "src/a~")
        write("src/a", "evil")
        os.remove("src/a~")
        expect(watcher, "uv", t="passing", u="failing (exit code 1)")


def a_failure_is_kept_too():
    shell_project({"t": "ls src", "w": "ls src | grep c"}, FILES)
    with watching("--trace") as watcher:
        watcher.rest()
        write("src/4913")
        os.remove("src/4913")
        expect(watcher, "", t="passing", w="failing (exit code 1)")
        save_by_rename("src/a")
        write("src/c")
        expect(watcher, "tw", t="passing", w="passing")


def real_changes():
    shell_project({"t": "ls src"}, FILES)
    with watching("--trace") as watcher:
        watcher.rest()
        os.rename("src/b", "src/d")
        expect(watcher, "t")
        os.remove("src/d")
        os.mkdir("src/d")
        expect(watcher, "t")
        os.utime("src")
        expect(watcher, "t")
        os.chmod("src", 0o700)
        expect(watcher, "t")
        shutil.copytree("src", "copy")
        os.rename("src", "old")
        os.rename("copy", "src")
        expect(watcher, "t")


def without_tracing():
    shell_project({"t": "echo read src >> R; ls src", "u": "echo read src/a >> R; grep good src/a"}, FILES)
    with watching("-j", "4") as watcher:
        watcher.rest()
        save_by_rename("src/b")
        expect(watcher, "", t="passing", u="passing")
        save_by_rename("src/a")
        expect(watcher, "u")
        os.remove("src/b")
        expect(watcher, "t")


def an_ignored_name_stays():
    shell_project({"t": "ls src"}, FILES)
    with watching("--trace", "--ignore", "*.swp") as watcher:
        watcher.rest()
        write("src/.a.swp")
        save_by_rename("src/a")
        expect(watcher, "", t="passing")
        os.rename("src/.a.swp", "src/c")
        expect(watcher, "t")


def python_imports():
    tests = {name: f"{sys.executable} -B -c 'import app.m{n}'" for name, n in [("t", 1), ("u", 2)]}
    shell_project(tests, {"app/m1.py": "x = 1", "app/m2.py": "x = 1"})
    with watching("--trace") as watcher:
        watcher.rest()
        save_by_rename("app/m1.py", "x = (")
        expect(watcher, "t", t="failing (exit code 1)", u="passing")
        save_by_rename("app/m1.py", "x = 1")
        expect(watcher, "t", t="passing", u="passing")


two_ways_to_save()
a_failure_is_kept_too()
real_changes()
without_tracing()
an_ignored_name_stays()
python_imports()
