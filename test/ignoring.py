#!/usr/bin/env python3
"""--ignore hides what it matches, and a result only comes back under the options that it had."""
import os
import time
from harness import shell_project, watching, write


def a_project_called_cache():
    test = 'n=$(cat cache/n); echo $((n+1)) > cache/n; ls src; grep good "$PWD/src/cached"'
    shell_project({"t": test}, {"cache/n": "0", "src/a": "good", "src/cached": "good"})
    project = os.getcwd()
    os.mkdir(f"{project}.parent")
    os.rename(project, f"{project}.parent/cache")
    with watching("--trace", "--ignore", "cache", "--ignore", "*.swp") as watcher:
        watcher.rest()
        assert watcher.row("t") == "passing", watcher.lines
        write("src/.a.swp")
        time.sleep(0.2)
        os.remove("src/.a.swp")
        assert watcher.rest() == [], watcher.lines
        for path in ["src/b", "src/cached"]:
            write(path)
            watcher.expect_runs("t")


def changing_the_options():
    shell_project({"t": "echo read a >> R; grep good a && grep good b"}, {"a": "good", "b": "good"})
    with watching() as watcher:
        assert watcher.rest() and watcher.row("t") == "passing", watcher.lines
    write("b", "evil")
    with watching("--trace") as watcher:
        assert watcher.rest() and watcher.shown("t")[-1] == "failing", watcher.lines
        write("b")
        watcher.expect_runs("t")
        assert watcher.row("t") == "passing", watcher.lines
    with watching("--trace", "--ignore", "b", "--ignore", "c") as watcher:
        assert watcher.rest() and watcher.row("t") == "passing", watcher.lines
        write("b", "evil")
        assert watcher.rest() == [], watcher.lines
    with watching("--ignore", "c", "--ignore", "b", "--trace") as watcher:
        assert watcher.rest() == [] and watcher.shown("t") == ["passing"], watcher.lines
    with watching("--trace") as watcher:
        assert watcher.rest() and watcher.shown("t")[-1] == "failing", watcher.lines


a_project_called_cache()
changing_the_options()
