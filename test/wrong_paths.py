#!/usr/bin/env python3
"""A test can't pass on a report that says it read something that wasn't there."""
from harness import shell_project, watching, write


def a_path_from_another_folder():
    shell_project({"t": "cd pkg; echo read data >> R; grep good data"}, {"pkg/data": "good"})
    with watching() as watcher:
        assert len(watcher.rest()) <= 2 and "passing" not in watcher.shown("t"), watcher.lines
        assert watcher.lines[-2] == "failing: t (it read data, which isn't there)", watcher.lines
        write("data")
        watcher.expect_runs("t")
        assert watcher.shown("t")[-1] == "passing", watcher.lines


def a_report_with_cr_lf():
    shell_project({"t": r"printf 'read data\r\n' >> R"}, {"data": "good"})
    with watching() as watcher:
        watcher.rest()
        assert watcher.lines[-2] == "failing: t (it read data\ufffd, which isn't there)", watcher.lines


def a_path_reported_before_looking():
    shell_project({"t": "echo read opt >> R; cat opt || echo missing opt >> R"}, {})
    with watching() as watcher:
        watcher.rest()
        assert watcher.shown("t")[-1] == "passing", watcher.lines
    with watching() as watcher:
        assert watcher.rest() == [], watcher.lines
        write("opt")
        watcher.expect_runs("t")
        assert watcher.shown("t")[-1] == "passing", watcher.lines


a_path_from_another_folder()
a_report_with_cr_lf()
a_path_reported_before_looking()
