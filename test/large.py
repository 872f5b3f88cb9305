#!/usr/bin/env python3
"""A large project: 500 tests that read 20,000 files, with 200 more that they all share."""
from harness import new_project, timed, watching, write

TESTS = 500
shared = [f"lib/part{n % 10}/file{n}" for n in range(200)]
new_project({}, shared)
for test in range(TESTS):
    own = [f"src/test{test}/file{n}" for n in range(40)]
    for path in own:
        write(path)
    lines = [f"read {path}\n" for path in shared + own] + [f"missing src/test{test}/absent\n"]
    write(f"reports/{test}", "".join(lines))
write("tests.txt", "".join(f't{n}: echo t{n} >> logs/starts; cp reports/{n} "$RERUN_REPORT"\n' for n in range(TESTS)))


def all_pass(watcher):
    return watcher.lines[-1:] == [f"total: 0 failing, 0 out of date, {TESTS} passing"]


everything = " ".join(f"t{n}" for n in range(TESTS))
with watching() as watcher:
    timed("first run", lambda: all_pass(watcher))
    watcher.expect_runs(everything)
    write("src/test7/file3")
    timed("one save to its result", lambda: watcher.shown("t7").count("passing") == 2)
    watcher.expect_runs("t7")
    write(shared[0])
    timed("a shared save to out of date", lambda: not watcher.is_up_to_date())
    timed("rerun", lambda: all_pass(watcher))
    watcher.expect_runs(everything)

write("src/test9/absent")
with watching() as watcher:
    timed("restart", lambda: all_pass(watcher))
    watcher.expect_runs("t9")
