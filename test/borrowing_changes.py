#!/usr/bin/env python3
"""Whatever a run borrows, it comes to rest, and no change is hidden from it, even while that's aside."""
import itertools
import os
from harness import backdated_write, save_by_rename, shell_project, until, watching, write

# Each test has a folder of its own, and passes until any of the changes is made there.
CHECK = "grep good conf/a && [ -x conf/a -a -s conf/l -a -s conf/big -a ! -e conf/bad ] && ! ls conf/sub | grep bad"
CHANGES = [
    ("conf/a", lambda path: write(path, "evil")),
    ("conf/a", lambda path: save_by_rename(path, "evil")),
    ("conf/a", lambda path: os.chmod(path, 0o600)),
    ("conf/a", lambda path: backdated_write(path, "evil")),
    ("conf/big", lambda path: os.truncate(path, 0)),
    ("conf/l", lambda path: os.remove(path) or os.symlink("none", path)),
    ("conf/bad", write),
    ("conf/sub/bad", write),
    ("target", lambda path: write(path, "")),
]
BORROWED = ["conf", "conf/a", "conf/big", "conf/l", "conf/sub"]
FIXTURES = [("", ""), ("cp -a ../fix/THING THING;", "rm -r THING;")]
WAIT = "[ -e ../logs/hold ] && : > ../logs/NAME && while [ -e ../logs/hold ]; do sleep .2; done;"


def lay_out(top):
    for path in ["conf/a", "conf/big", "conf/sub/b", "target"]:
        write(f"{top}/{path}")
    os.chmod(f"{top}/conf/a", 0o700)
    os.truncate(f"{top}/conf/big", 17 << 20)  # too large to be hashed
    os.symlink("../target", f"{top}/conf/l")


def every_change(is_aside, keep, *options):
    cases = {}
    for thing, (path, change) in itertools.product(BORROWED, CHANGES):
        if f"{path}/".startswith(f"{thing}/") or (path == "target" and thing in ["conf", "conf/l"]):
            for fixture in FIXTURES:
                cases[f"t{len(cases)}"] = (thing, fixture, path, change)

    def command(name, thing, fixture):
        borrow = f"mv THING {keep}; {fixture[0]} {WAIT} {fixture[1]} mv {keep} THING"
        return f"cat code; cd {name}; {CHECK}; s=$?; {borrow}; exit $s".replace("THING", thing).replace("NAME", name)

    shell_project({name: command(name, *case[:2]) for name, case in cases.items()}, {"code": ""})
    for top in [*cases, "fix"]:
        lay_out(top)
    options = ["--trace", "-j", "40", "--ignore", "logs", *options]
    with watching(*options) as watcher:
        watcher.expect_rest(cases, "passing")
    with watching(*options) as watcher:
        assert watcher.rest() == [], watcher.lines
        if is_aside:
            write("logs/hold")
            write("code")
            until(lambda: all(os.path.exists(f"logs/{name}") for name in cases), lambda: watcher.lines)
        passes = {name: watcher.shown(name).count("passing") for name in cases}
        for name, (thing, _, path, change) in cases.items():
            change(f"{name}/{path.replace(thing, keep, 1) if is_aside else path}")
        if is_aside:
            os.remove("logs/hold")
        watcher.expect_rest(cases, "failing")
        assert passes == {name: watcher.shown(name).count("passing") for name in cases}, watcher.lines


for is_aside in [False, True]:
    every_change(is_aside, "keep")
    every_change(is_aside, "keep.bak", "--ignore", "*.bak")
