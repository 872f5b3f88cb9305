// These run the real main on a simulated machine. The scripts in test/ use a real kernel.
import exec { Script }
import server/scenarios { CommandResult, read_file, run_command, start_command, wait, write_file }

test "the summary follows a test from its first run to a save" with scenarios {
  scenarios.run(main, autostart: false, () => {
    Exec.register("sh", Script { steps: [:sleep(2s)] })
    write_file("tests.txt", "unit: ./check\n")
    write_file("a", "one")
    watcher = start_command("")
    wait(1s)
    write_file(".rerun/tests/unit.report", "read a\n")
    wait(5s)
    write_file("a", "two")
    wait(5s)
    expect watcher.stdout().lines() == [
      "out of date: unit (not run yet)",
      "total: 0 failing, 1 out of date, 0 passing",
      "out of date: unit (running)",
      "passing: unit",
      "total: 0 failing, 0 out of date, 1 passing",
      "out of date: unit (a changed)",
      "total: 0 failing, 1 out of date, 0 passing",
      "out of date: unit (running)",
      "failing: unit (wrote no report)",
      "total: 1 failing, 0 out of date, 0 passing",
    ]

    expect run_command("")
      == CommandResult { exit_code: 1, stderr: "rerun: this folder is already being watched\n" }
    watcher.signal(:term)
    expect watcher.wait_for_exit(5s) == 143
  })
}

test "it doesn't start without a sound list of tests" with scenarios {
  scenarios.run(main, autostart: false, () => {
    expect run_command("")
      == CommandResult { exit_code: 1, stderr: "rerun: \"tests.txt\": no such file or folder\n" }
    write_file("list", "a: true\nb\n")
    expect run_command("list") == CommandResult {
      exit_code: 1,
      stderr: "rerun: line 2 of the list: expected NAME: COMMAND\n",
    }

    expect run_command("--jobs 0").exit_code == 2 and read_file(".rerun/.gitignore") is none
  })
}
