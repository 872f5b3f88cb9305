#!/usr/bin/env python3
"""Drawn suites of traced tests, which list two folders and keep things in them, come to rest, and
none of them ever passes on a name that didn't last."""
import random
import sys
from harness import shell_project, watching, write

LISTINGS = ["ls DIR", "ls -l DIR", "find DIR", "echo DIR/*"]
SCRATCH = [
    ("touch DIR/NAME.tmp", "rm DIR/NAME.tmp"),
    ("f=$(mktemp DIR/XXXXXX.tmp)", "rm $f"),
    ("mkdir DIR/NAME.tmp; touch DIR/NAME.tmp/x", "rm -r DIR/NAME.tmp"),
    ("touch DIR/NAME.tmp", "mv DIR/NAME.tmp logs"),
    (":", ":"),
]


def drawn_command(draw, name, looks_for_scratch):
    folder = lambda: draw.choice(["one", "one", "two"])
    pause = lambda: f"sleep {draw.choice([0, 0.05, 0.2])}"
    make, remove = (part.replace("DIR", where) for where in [folder()] for part in draw.choice(SCRATCH))
    look = f"seen=$({draw.choice(LISTINGS).replace('DIR', folder())})"
    steps = [pause(), make, pause(), remove]
    steps.insert(draw.choice([0, 1, 4] if looks_for_scratch else range(5)), look)
    verdict = 'echo "$seen" | grep tmp' if looks_for_scratch else "true"
    return "; ".join(["cat code", *steps, verdict]).replace("NAME", name)


def a_drawn_suite(seed):
    draw = random.Random(seed)
    hopeful = "ab"
    tests = {name: drawn_command(draw, name, name in hopeful) for name in "abcdefg"}
    shell_project(tests, {"one/a": "", "two/a": "", "code": ""})
    with watching("--trace", "-j", draw.choice("2348")) as watcher:
        for change in [None, "code"]:
            if change:
                write(change)
            runs = watcher.rest()
            assert set(runs) == set(tests) and max(map(runs.count, tests)) <= 5, (seed, tests, runs, watcher.lines)
            for name in tests:
                if name in hopeful:
                    assert "passing" not in watcher.shown(name), (seed, name, tests, watcher.lines)
                else:
                    assert watcher.row(name) == "passing", (seed, name, tests, watcher.lines)


for seed in sys.argv[1:] or range(5):
    a_drawn_suite(int(seed))
