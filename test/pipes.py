#!/usr/bin/env python3
"""The list of tests is read again and again, so a pipe won't do for it."""
import subprocess
from harness import PROGRAM, new_project


def is_refused(path):
    new_project({})
    ended = subprocess.run([PROGRAM, path], input="a: false\n", capture_output=True, text=True, timeout=20)
    assert ended.returncode == 1 and ended.stdout == "" and path in ended.stderr, ended


is_refused("/dev/stdin")
