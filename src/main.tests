// These run the real main on a simulated machine. The scripts in test/ use a real kernel.
import exec { Script }
import extra/tui
import server/scenarios {
  CommandResult, HostProcess, read_file, run_command, start_command, wait, write_file,
}

test "the summary follows a test from its first run to a save" with scenarios {
  scenarios.run(main, autostart: false, () => {
    Exec.register("sh", Script { steps: [:sleep(2s)] })
    write_file("tests.txt", "unit: ./check\n")
    write_file("a", "one")
    watcher = start_command("")
    wait(1s)
    write_file(".rerun/tests/unit.report", "read a\n")
    wait(5s)
    write_file("a", "two")
    wait(5s)
    expect watcher.stdout().lines() == [
      "out of date: unit (not run yet)",
      "total: 0 failing, 1 out of date, 0 passing",
      "out of date: unit (running)",
      "passing: unit",
      "total: 0 failing, 0 out of date, 1 passing",
      "out of date: unit (a changed)",
      "total: 0 failing, 1 out of date, 0 passing",
      "out of date: unit (running)",
      "failing: unit (wrote no report)",
      "total: 1 failing, 0 out of date, 0 passing",
    ]

    expect run_command("")
      == CommandResult { exit_code: 1, stderr: "rerun: this folder is already being watched\n" }
    watcher.signal(:term)
    expect watcher.wait_for_exit(5s) == 143
  })
}

test "it doesn't start without a sound list of tests" with scenarios {
  scenarios.run(main, autostart: false, () => {
    expect run_command("")
      == CommandResult { exit_code: 1, stderr: "rerun: \"tests.txt\": no such file or folder\n" }
    write_file("list", "a: true\nb\n")
    expect run_command("list") == CommandResult {
      exit_code: 1,
      stderr: "rerun: line 2 of the list: expected NAME: COMMAND\n",
    }

    expect run_command("--jobs 0").exit_code == 2 and read_file(".rerun/.gitignore") is none
  })
}

test "as many commands run at once as were asked for" with scenarios {
  (arguments, jobs) = each(("", 4), ("--jobs 1", 1), ("--jobs 2", 2), ("-j 3", 3), ("-j 7", 7))
  scenarios.run(main, autostart: false, () => {
    Exec.register("sh", Script { steps: [:sleep(10s)] })
    write_file("tests.txt", List.filled_by(20, n => "test{n}: ./check\n").join(""))
    _watcher = start_command(arguments)
    wait(9s)
    expect Exec.calls.size == jobs
    wait(10s)
    expect Exec.calls.size == 2 * jobs
  })
}

test "a command keeps its place until it has really stopped" with scenarios {
  scenarios.run(main, autostart: false, () => {
    Exec.register("sh", Script { steps: [:sleep(1h)], ignores_signals: true })
    write_file("tests.txt", "a: old\nb: old\n")
    _watcher = start_command("--jobs 2")
    wait(1s)
    write_file("tests.txt", each("a: new\nb: old\n", "c: new\nb: old\n"))
    wait(2s)
    expect Exec.signals.has(:term) and not Exec.signals.has(:kill) and Exec.calls.size == 2
    wait(1s)
    expect Exec.signals.has(:kill) and Exec.calls[2..] == [["sh", "-c", "new"]]
  })
}

test "a test fails at its time limit, and has none unless one is given" with scenarios {
  (arguments, limit) = each(("--timeout 3s", 3s), ("--timeout 90s", 90s), ("", 20m))
  scenarios.run(main, autostart: false, () => {
    Exec.register("sh", Script { steps: [:sleep(20m)], code: 7 })
    write_file("tests.txt", "unit: ./check\n")
    watcher = start_command(arguments)
    wait(limit)
    expect watcher.stdout().lines().last() == "out of date: unit (running)"
    wait(1s)
    reason = if arguments == "" { "exit code 7" } else { "took too long" }
    expect watcher.stdout().lines().has("failing: unit ({reason})")
  })
}

fn screen_of(watcher: HostProcess) -> List<Text> {
  var pane = tui.Pane.new(80, 24, 0)
  _ = pane.push(watcher.terminal_output().bytes)
  pane.frame(0).text().lines().map(line => copy line.trim_end())
}

test "a terminal shows a failure and its output, and r runs it again" with scenarios {
  scenarios.run(main, autostart: false, () => {
    Exec.register("sh", Script { code: 1 })
    write_file("tests.txt", "unit: ./check\n")
    watcher = start_command("", has_terminal: true)
    wait(1s)
    write_file(".rerun/tests/unit.log", "{"noise\n".repeat(10_000)}expected 2, got 3\n")
    watcher.type_text("j")
    wait(1s)
    expect screen_of(watcher)[2] == "failing      unit  exit code 1"
    expect screen_of(watcher)[22] == "expected 2, got 3"
    watcher.type_text("r")
    wait(1s)
    expect Exec.calls.size == 2
    watcher.type_text("q")
    expect watcher.wait_for_exit(5s) == 0
  })
}

test "the keys move through a long list of failures, and show each one's output" with scenarios {
  scenarios.run(main, autostart: false, () => {
    for n in 1..=30 {
      Exec.register("sh", Script { steps: [:stdout("out{n}\n")], code: 1 }, ["echo out{n}; exit 1"])
    }

    write_file("tests.txt", List.filled_by(30, n => "t{n + 1}: echo out{n + 1}; exit 1\n").join(""))
    watcher = start_command("", has_terminal: true)
    (page_up, page_down) = ("\u{1b}[5~", "\u{1b}[6~")
    for (keys, chosen) in [("", 1), (page_down, 21), ("k", 20), (page_down, 30), (page_up, 10)] {
      watcher.type_text(keys)
      wait(1s)
      screen = screen_of(watcher)
      expect screen.has("out{chosen}") and screen[23].ends_with("({chosen} of 30)")
    }
  })
}

test "a terminal stops showing a pass at a save, with no key pressed" with scenarios {
  scenarios.run(main, autostart: false, () => {
    Exec.register("sh", Script { steps: [:sleep(2s)] })
    write_file("tests.txt", "unit: ./check\n")
    write_file("a", "one")
    wait(5s)
    watcher = start_command("", has_terminal: true)
    wait(1s)
    write_file(".rerun/tests/unit.report", "read a\n")
    wait(5s)
    expect screen_of(watcher)[2] == "passing      unit"
    write_file("a", "two")
    wait(80ms)
    expect screen_of(watcher)[2] == "out of date  unit  a changed"
  })
}

test "a pattern that's empty or has a slash is refused" with scenarios {
  scenarios.run(main, autostart: false, () => {
    write_file("tests.txt", "unit: ./check\n")
    for bad in ["--ignore a/b", "--ignore=", "--ignore a --ignore /"] {
      expect run_command(bad).exit_code == 2
    }

    expect Exec.calls.is_empty()
  })
}

test "an ignored path neither stops a run nor reruns it, but the list is still watched"
    with scenarios {
  scenarios.run(main, autostart: false, () => {
    Exec.register("sh", Script { steps: [:sleep(5s)] })
    write_file("tests.txt", "unit: ./check\n")
    watcher = start_command("--ignore *.txt")
    wait(1s)
    write_file(".rerun/tests/unit.report", "read a.txt\nmissing b.txt\nread c.txt/d\n")
    for _ in 0..8 {
      for path in ["a.txt", "b.txt"] { write_file(path, "new") }
      wait(1s)
    }

    expect Exec.calls.size == 1 and watcher.stdout().lines().has("passing: unit")
    write_file("tests.txt", "unit: ./other\n")
    wait(1s)
    expect Exec.calls.size == 2
  })
}

const whole_trace = "1 exit_group(0) = ?\n"

test "it doesn't start if it can't trace" with scenarios {
  (script, reason) = each(
    (Script { runnable: false }, "strace isn't on the PATH, or can't be run"),
    (Script { code: 1 }, "strace failed: exit code 1"),
    (Script {}, "strace gave no sound trace"),
    (Script { steps: [:stderr("strace: not permitted\n")], code: 1 }, "strace: not permitted"),
  )
  scenarios.run(main, autostart: false, () => {
    Exec.register("strace", script)
    write_file("tests.txt", "unit: ./check\n")
    expect run_command("--trace")
      == CommandResult { exit_code: 1, stderr: "rerun: can't trace tests: {reason}\n" }
    expect Exec.calls.size <= 1
  })
}

test "a traced run needs a whole trace and no report, and today's reasons come first"
    with scenarios {
  (printed, code, report, row) = each(
    (whole_trace, 0, "", "passing: unit"),
    ("", 0, "", "failing: unit (it couldn't be traced)"),
    ("1 fork() = 2\n2 exit_group(0) = ?\n", 0, "", "failing: unit (it couldn't be traced)"),
    ("1 stat(0x1, 0x2) = 0\n{whole_trace}", 0, "", "failing: unit (it couldn't be traced)"),
    ("", 3, "", "failing: unit (exit code 3)"),
    ("", 0, "read a\n", "failing: unit (it read a, which isn't there)"),
  )
  scenarios.run(main, autostart: false, () => {
    Exec.register("strace", Script { steps: [:stderr(whole_trace)] }, [":"])
    Exec.register("strace", Script { steps: [:sleep(9s), :stderr(printed)], code }, ["./check"])
    write_file("tests.txt", "unit: ./check\n")
    watcher = start_command("--trace")
    for _ in 0..60 {
      wait(1s)
      if not report.is_empty() { write_file(".rerun/tests/unit.report", report) }
    }

    expect watcher.stdout().lines().last_items(2)[0] == row
  })
}

test "a run that strace gives up on is stopped, and fails" with scenarios {
  scenarios.run(main, autostart: false, () => {
    printed = "1 fork() = 2\nstrace: ptrace(PTRACE_LISTEN,pid:2,sig:0): Input/output error\n"
    Exec.register("strace", Script { steps: [:stderr(whole_trace)] }, [":"])
    Exec.register("strace", Script { steps: [:stderr(printed), :sleep(1h)] }, ["./check"])
    write_file("tests.txt", "unit: ./check\n")
    watcher = start_command("--trace")
    wait(5s)
    expect watcher.stdout().lines().has("failing: unit (it couldn't be traced)")
  })
}
