#!/usr/bin/env python3
"""A test's log, and the screen, have all that it printed, in order."""
import fcntl
import os
import pathlib
import pty
import random
import re
import select
import signal
import struct
import subprocess
import sys
import termios
import time
from harness import PROGRAM, Watcher, shell_project, starts, until, watching, write

BY_NAME = "echo one; echo two > /dev/stderr; echo three > /dev/stdout; echo four; exit 1"

# Each of these prints N, or does something to a stream that would only harm a file.
WAYS = [
    *(f"echo N {sign} {name}" for sign in [">", ">>", "1<>"] for name in ["/dev/stdout", "/dev/stderr", "/dev/fd/2"]),
    "echo N",
    "echo N >&2",
    "echo N | tee /dev/stderr",
    "printf N | dd of=/proc/self/fd/1 status=none",
    "seq N 30000",
    "exec 2> /dev/stdout",
    "truncate -s N /dev/stdout 2> /dev/null",
    f"{sys.executable} -IS -c 'import os; os.lseek(1, N, 0)' 2> /dev/null",
]


def log_of(name):
    return pathlib.Path(f".rerun/tests/{name}.log").read_bytes()


def streams_opened_by_name(options):
    shell_project({"t": BY_NAME}, {})
    with watching(*options) as watcher:
        watcher.rest()
        assert watcher.row("t") == "failing (exit code 1)", watcher.lines
        assert log_of("t") == b"one\ntwo\nthree\nfour\n", log_of("t")


def on_a_terminal(options):
    shell_project({"t": BY_NAME}, {})
    ours, theirs = pty.openpty()
    fcntl.ioctl(theirs, termios.TIOCSWINSZ, struct.pack("HHHH", 24, 80, 0, 0))
    watcher = subprocess.Popen([PROGRAM, *options], stdin=theirs, stdout=theirs, env={**os.environ, "TERM": "xterm"})
    drawn = bytearray()

    def shows_the_output():
        while select.select([ours], [], [], 0)[0]:
            drawn.extend(os.read(ours, 4096))
        return re.search(rb"exit code 1.*one.*two.*three.*four", drawn, re.DOTALL)

    try:
        until(shows_the_output, lambda: drawn, seconds=10)
    finally:
        watcher.kill()
        watcher.wait()


def a_log_has_what_a_pipe_would_get(options):
    draw = random.Random(1)
    steps = lambda: [draw.choice(WAYS).replace("N", str(n)) for n in range(8)]
    commands = {f"t{n}": "; ".join(steps() + ["exit 1"]) for n in range(30)}
    shell_project(commands, {})
    with watching(*options) as watcher:
        watcher.rest()
    for name, command in commands.items():
        piped = subprocess.run(command, shell=True, stdout=subprocess.PIPE, stderr=subprocess.STDOUT).stdout
        assert log_of(name) == piped, command


def a_run_can_print_while_the_watcher_quits(options):
    shell_project({"t": "trap 'seq 50000; : > logs/clean; exit' TERM; sleep 100 & : > logs/ready; wait"}, {})
    watcher = Watcher(options)
    try:
        until(lambda: os.path.exists("logs/ready"), lambda: watcher.lines)
    finally:
        watcher.process.send_signal(signal.SIGTERM)
        watcher.process.wait()
    assert os.path.exists("logs/clean") and len(log_of("t").split()) == 50_000, log_of("t")[-20:]


def a_run_ends_though_a_server_holds_its_output(options):
    wait = "until [ -e logs/held ]; do sleep .02; done"
    shell_project({"t": f"echo $$ > logs/pid; {wait}; seq 10000; exit 1"}, {"logs/pid": ""})
    with watching("--ignore", "logs", *options) as watcher:
        until(lambda: os.path.getsize("logs/pid"), lambda: watcher.lines)
        with open(f"/proc/{int(pathlib.Path('logs/pid').read_text())}/fd/1", "a"):
            write("logs/held")
            watcher.rest()
        assert watcher.row("t") == "failing (exit code 1)" and len(log_of("t").split()) == 10_000


def a_run_prints_while_the_watcher_is_suspended(options):
    shell_project({"t": "sleep 1; seq 200000; exit 1"}, {})
    with watching(*options) as watcher:
        until(starts, lambda: watcher.lines)
        watcher.process.send_signal(signal.SIGSTOP)
        time.sleep(2)
        watcher.process.send_signal(signal.SIGCONT)
        watcher.rest()
        assert watcher.row("t") == "failing (exit code 1)", watcher.lines
        assert log_of("t") == b"".join(b"%d\n" % n for n in range(1, 200_001)), log_of("t")[-20:]


for options in [["--trace"], ["-j", "4"]]:
    a_run_ends_though_a_server_holds_its_output(options)
    a_run_can_print_while_the_watcher_quits(options)
    a_run_prints_while_the_watcher_is_suspended(options)
    a_log_has_what_a_pipe_would_get(options)
    streams_opened_by_name(options)
    on_a_terminal(options)
