#!/usr/bin/env python3
"""A run outlasts a save by rename in a folder that it lists, unless it may have seen it half done."""
import os
import time
from harness import keeps_access_times, save_by_rename, shell_project, starts, until, watching, write

# A test says that it has got here, and waits to be let through.
GATE = "echo >> logs/ready; read go < logs/gate"


def open_gate():
    os.mkfifo("logs/gate")
    return os.open("logs/gate", os.O_RDWR)


def wait_at_gate(gate=None):
    """Lets the test through the last gate, if that's given, and waits until it's at the next."""
    write("logs/ready", "")
    if gate is None:
        write("code")
    else:
        os.write(gate, b"\n")
    until(lambda: os.path.getsize("logs/ready"), starts)


def gated_project(command, **others):
    shell_project({"t": f"echo read src >> R; echo read code >> R; {command}", **others}, {"src/a": "good", "code": ""})
    time.sleep(0.1)
    return open_gate()


def rest_with_gate_open(watcher, gate):
    os.write(gate, b"\n" * 20)
    runs = watcher.rest()
    os.read(gate, 100)
    return runs


def a_save_while_it_runs(options):
    gate = gated_project(f"ls src; {GATE}; ls src", u="echo read src >> R")
    expected = ["t"] if keeps_access_times() else ["t", "t"]
    with watching(*options) as watcher:
        rest_with_gate_open(watcher, gate)

        # It ends long after the save, by when a spoiled run would have been stopped.
        wait_at_gate()
        save_by_rename("src/a")
        time.sleep(2.5)
        assert rest_with_gate_open(watcher, gate) == expected, watcher.lines

        # It lists the folder again and ends as soon as the save has been heard, which u shows.
        wait_at_gate()
        shown = watcher.shown("u")
        write("next")
        os.rename("next", "src/a")
        until(lambda: watcher.shown("u") != shown, lambda: watcher.lines)
        assert rest_with_gate_open(watcher, gate) == expected, watcher.lines
        assert watcher.row("t") == "passing", watcher.lines

        wait_at_gate()
        write("src/c")
        assert rest_with_gate_open(watcher, gate) == ["t", "t", "u"], watcher.lines


def a_pass_on_a_name_that_goes_again(options, ends_first):
    last_gate = "echo >> logs/ready" if ends_first else GATE
    gate = gated_project(f"{GATE}; ls src | grep c; s=$?; {last_gate}; exit $s")
    with watching(*options) as watcher:
        rest_with_gate_open(watcher, gate)
        wait_at_gate()
        write("src/c")
        wait_at_gate(gate)
        time.sleep(0.02)
        os.remove("src/c")
        assert rest_with_gate_open(watcher, gate) == ["t", "t"], watcher.lines
        assert "passing" not in watcher.shown("t"), watcher.lines


for options in [["--trace"], ["-j", "1"]]:
    a_save_while_it_runs(options)
    for ends_first in [True, False]:
        a_pass_on_a_name_that_goes_again(options, ends_first)
