#!/usr/bin/env python3
"""A traced command runs, ends and is stopped as any other is, and only passes on a whole trace."""
import os
import re
import signal
import subprocess
import sys
import time
from harness import PROGRAM, read, shell_project, starts, until, watching, write


def is_alive(pid):
    return os.path.exists(f"/proc/{pid}")


def a_save_stops_a_hung_run():
    tests = {
        "t": "if grep hang code; then sleep 100 & echo $! >> logs/pids; wait; fi",
        "u": "sleep 100 & echo $! >> logs/pids; echo read extra >> R",
        "v": "kill -9 $$",
    }
    shell_project(tests, {"code": "hang", "extra": "good"})
    with watching("--trace", "-j", "1") as watcher:
        time.sleep(3)
        write("code", "fine")
        expected = ["passing", "passing", "failing (killed by signal 9)"]
        until(lambda: [watcher.row(name) for name in "tuv"] == expected, lambda: watcher.lines, seconds=5)
        watcher.rest()
        assert not any(map(is_alive, read("logs/pids").split()))
        write("extra")
        watcher.expect_runs("u")


def ends_and_output():
    tests = {
        "code": "echo out; echo error >&2; ls /proc/$$/fd; exit 3",
        "crash": "kill -SEGV $$",
        "group": "kill 0",
        "slow": "trap 'echo cleaned; exit' TERM; sleep 100 & wait",
    }
    shell_project(tests, {})
    with watching("--trace", "--timeout", "2s") as watcher:
        watcher.rest()
        reasons = ["exit code 3", "killed by signal 11", "killed by signal 15", "took too long"]
        assert [watcher.row(name) for name in tests] == [f"failing ({it})" for it in reasons], watcher.lines
        assert read(".rerun/tests/code.log").split() == ["out", "error", "0", "1", "2"]
        assert read(".rerun/tests/slow.log") == "cleaned\n"


def no_tracer():
    shell_project({"t": "true"}, {"broken/strace": "#!/bin/sh\nexit 1\n"})
    os.chmod("broken/strace", 0o755)
    for path in [os.path.abspath("logs"), f"{os.path.abspath('broken')}:{os.environ['PATH']}"]:
        ended = subprocess.run([PROGRAM, "--trace"], env={"PATH": path}, capture_output=True, text=True, timeout=30)
        assert ended.returncode == 1 and "trace" in ended.stderr and starts() == [], ended


def a_killed_tracer(seconds):
    shell_project({"t": f"echo $$ >> logs/pids; sleep {seconds}; grep good data"}, {"data": "good", "logs/pids": ""})
    with watching("--trace") as watcher:
        until(lambda: read("logs/pids"), lambda: watcher.lines)
        time.sleep(1)
        status = read(f"/proc/{read('logs/pids').split()[0]}/status")
        tracer = int(re.search(r"TracerPid:\s*(\d+)", status)[1])
        assert tracer > 0
        os.kill(tracer, signal.SIGKILL)
        watcher.rest()
        assert "passing" not in watcher.shown("t"), watcher.lines
        assert watcher.row("t") == "failing (it couldn't be traced)", watcher.lines


def a_thread_runs_a_program():
    script = """
import os, threading, time
threading.Thread(target=lambda: os.chdir("pkg") or os.execv("/bin/sh", ["sh", "-c", "grep good data"])).start()
time.sleep(10)
"""
    shell_project({"t": f"exec {sys.executable} -IS script"}, {"script": script, "pkg/data": "good"})
    with watching("--trace") as watcher:
        assert watcher.rest() and watcher.row("t") == "passing", watcher.lines
        write("pkg/data")
        watcher.expect_runs("t")


a_save_stops_a_hung_run()
a_thread_runs_a_program()
ends_and_output()
no_tracer()
for seconds in [3, 100]:
    a_killed_tracer(seconds)
