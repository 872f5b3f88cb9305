#!/usr/bin/env python3
"""A run outlasts a save by rename in a folder that it lists, unless it may have seen it half done."""
import os
import time
from harness import Gate, keeps_access_times, save_by_rename, shell_project, until, watching, write


def gated_project(command, **others):
    shell_project({"t": f"echo read src >> R; echo read code >> R; {command}", **others}, {"src/a": "good", "code": ""})
    time.sleep(0.1)
    return Gate()


def run_as_far_as(gate):
    gate.arrival_after(lambda: write("code"))


def rest_with_gate_open(watcher, gate):
    with gate.held_open():
        return watcher.rest()


def a_save_while_it_runs(options):
    gate = gated_project(f"ls src; {Gate.WAIT}; ls src", u="echo read src >> R")
    expected = ["t"] if keeps_access_times() else ["t", "t"]
    with watching(*options) as watcher:
        rest_with_gate_open(watcher, gate)

        # It ends long after the save, by when a spoiled run would have been stopped.
        run_as_far_as(gate)
        save_by_rename("src/a")
        time.sleep(2.5)
        assert rest_with_gate_open(watcher, gate) == expected, watcher.lines

        # It lists the folder again and ends as soon as the save has been heard, which u shows.
        run_as_far_as(gate)
        shown = watcher.shown("u")
        write("next")
        os.rename("next", "src/a")
        until(lambda: watcher.shown("u") != shown, lambda: watcher.lines)
        assert rest_with_gate_open(watcher, gate) == expected, watcher.lines
        assert watcher.row("t") == "passing", watcher.lines

        run_as_far_as(gate)
        write("src/c")
        assert rest_with_gate_open(watcher, gate) == ["t", "t", "u"], watcher.lines


def a_pass_on_a_name_that_goes_again(options, ends_first):
    last_gate = Gate.ARRIVE if ends_first else Gate.WAIT
    gate = gated_project(f"{Gate.WAIT}; ls src | grep c; s=$?; {last_gate}; exit $s")
    with watching(*options) as watcher:
        rest_with_gate_open(watcher, gate)
        run_as_far_as(gate)
        write("src/c")
        gate.arrival_after(gate.let_through)
        time.sleep(0.02)
        os.remove("src/c")
        assert rest_with_gate_open(watcher, gate) == ["t", "t"], watcher.lines
        assert "passing" not in watcher.shown("t"), watcher.lines


for options in [["--trace"], ["-j", "1"]]:
    a_save_while_it_runs(options)
    for ends_first in [True, False]:
        a_pass_on_a_name_that_goes_again(options, ends_first)
