#!/usr/bin/env python3
"""Constant saving by rename doesn't starve a test that only lists the folder between saves."""
import sys
from harness import constantly, save_by_rename, shell_project, skip_unless_access_times_are_kept, watching, write

IMPORTS = f'{sys.executable} -B -c "import app.m,time; time.sleep(1); assert app.m.x==1"'


def a_python_import(prefix, *options):
    shell_project({"t": prefix + IMPORTS}, {"app/m.py": "x=1", "notes.md": ""})
    with watching(*options) as watcher:
        watcher.expect_rest("t", "passing")
        with constantly(lambda: save_by_rename("notes.md")):
            write("app/m.py", "x=2")
            watcher.expect_result("t", "failing")
            write("app/m.py", "x=1")
            watcher.expect_result("t", "passing")


def a_test_with_a_scratch_file_of_its_own(command):
    shell_project({"t": f"{command}; grep good code"}, {"code": "good", "notes.md": ""})
    with watching("--trace") as watcher:
        watcher.expect_rest("t", "passing")
        with constantly(lambda: save_by_rename("notes.md")):
            write("code", "evil")
            watcher.expect_result("t", "failing")


skip_unless_access_times_are_kept()
a_python_import("", "--trace")
a_python_import(r"printf 'read .\nread app/m.py\n' >> R; ")
a_test_with_a_scratch_file_of_its_own("touch t.tmp; ls; sleep 1.2; ls; rm t.tmp")
a_test_with_a_scratch_file_of_its_own("ls; rm -f out.*; touch out.$$; sleep 1.2")
