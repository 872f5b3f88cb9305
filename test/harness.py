"""Helps the scripts beside it to run the built program in a project of their own."""
import contextlib
import os
import pathlib
import re
import subprocess
import tempfile
import threading
import time

PROGRAM = os.path.abspath(os.environ["PROGRAM"])
TOP = os.getcwd()

# `sh check NAME PATH...` logs its start, reports and reads each path, and fails if one says "bad".
# It then stays running for as long as there's a file called hold.
CHECK = """
echo "$1" >> logs/starts; shift
: > "$RERUN_REPORT"
code=0
for path; do
  if [ -e "$path" ]; then echo "read $path"; else echo "missing $path"; fi >> "$RERUN_REPORT"
  if grep -s bad "$path"; then code=1; fi
done
while [ -e hold ]; do : > logs/held; sleep 0.02; done
exit $code
"""


def read(path):
    return pathlib.Path(path).read_text()


def write(path, text="good"):
    path = pathlib.Path(path)
    path.parent.mkdir(parents=True, exist_ok=True)
    path.write_text(text)


def save_by_rename(path, text="good"):
    write(f"{path}.tmp", text)
    os.rename(f"{path}.tmp", path)


def backdated_write(path, text):
    """Writes the file in place, and puts its times back."""
    was = os.stat(path)
    write(path, text)
    os.utime(path, ns=(was.st_atime_ns, was.st_mtime_ns))


@contextlib.contextmanager
def constantly(save, period=0.05):
    """Calls `save` at that very rate, in the background."""
    stop = threading.Event()

    def keep_saving():
        while not stop.wait(period - time.monotonic() % period):
            save()

    saver = threading.Thread(target=keep_saving)
    saver.start()
    try:
        yield
    finally:
        stop.set()
        saver.join()


def keeps_access_times():
    write("probe/a")
    before = os.stat("probe").st_atime_ns
    time.sleep(0.1)
    os.listdir("probe")
    return os.stat("probe").st_atime_ns != before


def skip_unless_access_times_are_kept():
    if not keeps_access_times():
        write(os.environ["SKIP_FILE"], "this disk keeps no access times")
        raise SystemExit


def write_list(tests):
    write("tests.txt", "".join(f"{name}: sh check {name} {paths}\n" for name, paths in tests.items()))


def new_project(tests, files=()):
    """Moves to a new project. `tests` has the paths that each test looks at."""
    os.chdir(tempfile.mkdtemp(dir=TOP))
    write("check", CHECK)
    write("logs/starts", "")
    write_list(tests)
    for path in files:
        write(path)


def shell_project(commands, files):
    """Moves to a new project whose tests log their starts. `>> R` appends to the report."""
    new_project({})
    for path, text in files.items():
        write(path, text)
    lines = "".join(f"{name}: echo {name} >> logs/starts; {command}\n" for name, command in commands.items())
    write("tests.txt", lines.replace(">> R", '>> "$RERUN_REPORT"'))


def until(condition, why, seconds=30):
    deadline = time.monotonic() + seconds
    while not condition():
        assert time.monotonic() < deadline, f"gave up waiting: {why()}"
        time.sleep(0.005)


def timed(label, condition):
    began = time.monotonic()
    until(condition, lambda: label, seconds=120)
    print(f"{label}: {time.monotonic() - began:.3f} s")


def starts():
    return read("logs/starts").split()


class Gate:
    """Holds a command at each `Gate.WAIT` in it, until it's let through. Make it once the project is there."""

    ARRIVE = "echo >> logs/ready"
    WAIT = f"{ARRIVE}; read go < logs/gate"

    def __init__(self):
        write("logs/ready", "")
        os.mkfifo("logs/gate")
        self.pipe = os.open("logs/gate", os.O_RDWR)

    def let_through(self, times=1):
        os.write(self.pipe, b"\n" * times)

    @contextlib.contextmanager
    def held_open(self):
        self.let_through(20)
        yield
        os.read(self.pipe, 100)

    def arrival_after(self, action):
        """Calls `action`, and waits until a command has next come to the gate."""
        write("logs/ready", "")
        action()
        until(lambda: os.path.getsize("logs/ready"), starts)


class Watcher:
    def __init__(self, arguments):
        self.process = subprocess.Popen([PROGRAM, *arguments], stdout=subprocess.PIPE, text=True)
        self.lines = []
        self.starts_seen = len(starts())
        self.reader = threading.Thread(target=self.read)
        self.reader.start()

    def read(self):
        for line in self.process.stdout:
            self.lines.append(line.rstrip("\n"))

    def shown(self, name):
        """Returns each status that a test has been shown with."""
        matches = (re.match(rf"(passing|failing|out of date): {name}( |$)", line) for line in self.lines)
        return [match[1] for match in matches if match]

    def row(self, name):
        """Returns a test's latest line without its name, as in "failing (exit code 1)"."""
        matches = (re.fullmatch(rf"(passing|failing|out of date): {name}( .*)?", line) for line in self.lines)
        return [match[1] + (match[2] or "") for match in matches if match][-1]

    def is_up_to_date(self):
        totals = [line for line in self.lines if line.startswith("total:")]
        return totals and " 0 out of date" in totals[-1]

    def expect_runs(self, names):
        """Checks that just these tests start, in this order, and waits for their results."""
        expected = names.split()
        new = lambda: starts()[self.starts_seen:]
        until(lambda: len(new()) >= len(expected), lambda: (expected, new(), self.lines))
        time.sleep(0.3)  # Long enough for a run that shouldn't happen to be called for.
        until(self.is_up_to_date, lambda: self.lines)
        assert new() == expected, (expected, new(), self.lines)
        self.starts_seen += len(expected)

    def expect_result(self, name, status, seconds=10):
        """Waits until a test is next shown with this status, even if that's only for a moment."""
        before = self.shown(name).count(status)
        until(lambda: self.shown(name).count(status) > before, lambda: self.lines, seconds)

    def rest(self):
        """Waits for a quiet second, which outlasts a sweep. Returns the tests that started, sorted."""
        def is_quiet():
            count = len(self.lines)
            time.sleep(1)
            return self.is_up_to_date() and len(self.lines) == count

        until(is_quiet, lambda: f"no rest after {len(starts())} runs", seconds=20)
        new = starts()[self.starts_seen:]
        self.starts_seen += len(new)
        return sorted(new)

    def expect_rest(self, names, status, most=3):
        """Checks that just these tests run, no more often than that, and how they end."""
        runs = self.rest()
        assert set(runs) == set(names) and max(map(runs.count, names)) <= most, (runs, self.lines)
        assert all(self.shown(name)[-1] == status for name in names), self.lines


@contextlib.contextmanager
def watching(*arguments):
    watcher = Watcher(arguments or ["--jobs", "1"])
    try:
        yield watcher
        assert watcher.process.poll() is None, "the watcher ended by itself"
    finally:
        watcher.process.kill()
        watcher.process.wait()
        watcher.reader.join()
