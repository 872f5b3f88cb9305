#!/usr/bin/env python3
"""A test's log, and the screen, have all that it printed, in order."""
import fcntl
import os
import pathlib
import pty
import re
import select
import struct
import subprocess
import termios
from harness import PROGRAM, shell_project, until, watching

BY_NAME = "echo one; echo two > /dev/stderr; echo three > /dev/stdout; echo four; exit 1"


def log_of(name):
    return pathlib.Path(f".rerun/tests/{name}.log").read_bytes()


def streams_opened_by_name(options):
    shell_project({"t": BY_NAME}, {})
    with watching(*options) as watcher:
        watcher.rest()
        assert watcher.row("t") == "failing (exit code 1)", watcher.lines
        assert log_of("t") == b"one\ntwo\nthree\nfour\n", log_of("t")


def on_a_terminal(options):
    shell_project({"t": BY_NAME}, {})
    ours, theirs = pty.openpty()
    fcntl.ioctl(theirs, termios.TIOCSWINSZ, struct.pack("HHHH", 24, 80, 0, 0))
    watcher = subprocess.Popen([PROGRAM, *options], stdin=theirs, stdout=theirs, env={**os.environ, "TERM": "xterm"})
    drawn = bytearray()

    def shows_the_output():
        while select.select([ours], [], [], 0)[0]:
            drawn.extend(os.read(ours, 4096))
        return re.search(rb"exit code 1.*one.*two.*three.*four", drawn, re.DOTALL)

    try:
        until(shows_the_output, lambda: drawn, seconds=10)
    finally:
        watcher.kill()
        watcher.wait()


for options in [["--trace"], ["-j", "4"]]:
    streams_opened_by_name(options)
    on_a_terminal(options)
