#!/usr/bin/env python3
"""The examples in README.md run as they're shown."""
import pathlib
import re
import subprocess
from harness import new_project, read, watching, write

README = pathlib.Path(__file__).resolve().parent.parent / "README.md"


def an_example(script):
    *setup, command = script.splitlines()
    new_project({})
    subprocess.run(["sh", "-ec", "\n".join(setup)], check=True)
    program, *options = command.split()
    assert program == "rerun", command
    with watching(*options) as watcher:
        watcher.rest()
        assert watcher.row("greets") == watcher.row("tidy") == "passing", watcher.lines
        for path, rerun, other in [("greeting", "greets", "tidy"), ("core", "tidy", "greets")]:
            shown = watcher.shown(other)
            write(path, "bye")
            watcher.rest()
            assert watcher.row(rerun) == "failing (exit code 1)" and watcher.shown(other) == shown, watcher.lines


traced, reported = re.findall(r"```sh\n(.*?)```", read(README), re.DOTALL)
an_example(traced)
an_example(reported)
