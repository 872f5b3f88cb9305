#!/usr/bin/env python3
"""A needless chmod or a hard link lets a test come to rest, and hides no real change."""
import os
from harness import backdated_write, save_by_rename, shell_project, watching


def two_tests_chmod_a_script(jobs):
    command = "echo read script >> R; chmod +x script; ./script"
    shell_project({"a": command, "b": command}, {"script": "true"})
    os.chmod("script", 0o644)
    with watching("-j", jobs) as watcher:
        def both_run_and_rest():
            runs = watcher.rest()
            for name in "ab":
                assert 1 <= runs.count(name) <= 3 and watcher.shown(name)[-1] == "passing", watcher.lines

        both_run_and_rest()
        os.utime("script")
        assert watcher.rest() == ["a", "b"], watcher.lines
        os.chmod("script", 0o644)
        both_run_and_rest()
    with watching() as watcher:
        assert watcher.rest() == [], watcher.lines


def a_test_links_its_data(other_paths):
    """With many other paths, the file has no watch of its own at first."""
    others = "".join(f"missing other{n}\n" for n in range(other_paths))
    command = "cat others >> R; echo read data >> R; ln data held; rm held; grep good data"
    shell_project({"t": command}, {"data": "good", "others": others})
    with watching() as watcher:
        assert len(watcher.rest()) <= 3 and watcher.shown("t")[-1] == "passing", watcher.lines

    backdated_write("data", "evil")
    with watching() as watcher:
        assert "t" in watcher.rest() and watcher.shown("t")[-1] == "failing", watcher.lines
        assert "passing" not in watcher.shown("t"), watcher.lines


def a_test_chmods_a_folder_that_it_lists():
    shell_project({"t": "echo read src >> R; chmod 755 src; ls src"}, {"src/a": "good"})
    with watching() as watcher:
        assert len(watcher.rest()) <= 3 and watcher.shown("t")[-1] == "passing", watcher.lines
        os.chmod("src", 0o700)
        assert "t" in watcher.rest(), watcher.lines
    os.chmod("src", 0o755)
    with watching() as watcher:
        assert watcher.rest() == [], watcher.lines


def a_save_along_with_a_touch_or_a_chmod():
    shell_project({"t": "ls src"}, {"src/a": "good"})
    with watching("--trace") as watcher:
        watcher.rest()
        save_by_rename("src/a")
        os.utime("src")
        assert watcher.rest() == ["t"], watcher.lines
        save_by_rename("src/a")
        os.chmod("src", os.stat("src").st_mode)
        assert watcher.rest() == [], watcher.lines


a_test_chmods_a_folder_that_it_lists()
a_save_along_with_a_touch_or_a_chmod()
two_tests_chmod_a_script("1")
two_tests_chmod_a_script("2")
a_test_links_its_data(0)
a_test_links_its_data(2000)
