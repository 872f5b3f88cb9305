import exec { FakeExec, FakeStreams, Script, Scripts }
import system { Disks, FakeDisk }

with Fs, Disk, Disks, FileInfo, FileControl = FakeDisk.new(),
  Exec, Scripts = FakeExec.new(),
  Net = FakeStreams.new()

// Runs a command, and writes its report for it.
fn run(script: Script, report_text: Str?) -> Ended {
  Exec.register_once("sh", script)
  var runs = Runs.new(1m)
  runs.start("unit/a", "./check a")
  if report_text is some(text) { io.save(file_of("unit/a", "report"), text) }
  loop {
    runs.wait()
    if runs.next_ended() is some(ended) { return ended }
  }
}

fn Ended.verdict(self) -> Text {
  if @outcome is :failed(failure) { failure.reason } else { "passed" }
}

test "a command runs in a shell, and is told where to write its report" {
  ended = run(Script {}, "read a\n")
  expect ended
    == Ended { name: "unit/a", outcome: :passed, report: Report { found: Set.of(["a"]) } }
  expect Exec.calls == [["sh", "-c", "./check a"]]
  expect Exec.start_settings[0].env[0].value == "/here/.rerun/tests/unit%2Fa.report"
}

test "a pass needs a sound report from this very run" {
  expect run(Script {}, "").verdict() == "passed"
  expect run(Script {}, none).verdict() == "wrote no report"
  expect run(Script {}, "read a\nred b").verdict().starts_with("line 2 of its report")
}

test "a command's own failure is the reason, and its paths are kept" {
  ended = run(Script { code: 3 }, "read a\nre")
  expect ended.verdict() == "exit code 3" and ended.report.found.has("a")
  expect run(Script { steps: [:sleep(1h)] }, none).verdict() == "took too long"
}

test "a command fails if there's nowhere for its files" {
  Fs.files[".rerun/tests"] = []
  expect run(Script {}, none).verdict().starts_with("couldn't start")
}
