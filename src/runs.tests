import exec { FakeExec, FakeStreams, Script, Scripts }
import file_details
import system { Disks, FakeDisk }

with Fs, Disk, Disks, FileInfo, FileControl = FakeDisk.new(),
  Exec, Scripts = FakeExec.new(),
  Net = FakeStreams.new()

// Runs a command, and writes its report for it.
fn run(script: Script, report_text: Str?) -> Ended {
  Exec.register_once("sh", script)
  var runs = Runs.new(1m)
  runs.start("unit/a", "./check a")
  if report_text is some(text) { io.save(file_of("unit/a", "report"), text) }
  runs.wait_for_end()
}

fn Runs.wait_for_end(edit self) -> Ended {
  loop {
    @wait()
    if @next_ended() is some(ended) { return ended }
  }
}

fn Ended.verdict(self) -> Text {
  if @outcome is :failed(failure) { failure.reason } else { "passed" }
}

test "a command runs in a shell, and is told where to write its report" {
  ended = run(Script {}, "read a\n")
  expect ended
    == Ended { name: "unit/a", outcome: :passed, report: Report { found: Set.of(["a"]) } }
  expect Exec.calls == [["sh", "-c", "./check a"]]
  expect Exec.start_settings[0].env[0].value == "/here/.rerun/tests/unit%2Fa.report"
}

test "a pass needs a sound report from this very run" {
  expect run(Script {}, "").verdict() == "passed"
  expect run(Script {}, none).verdict() == "wrote no report"
  expect run(Script {}, "read a\nred b").verdict().starts_with("line 2 of its report")
}

test "a command's own failure is the reason, and its paths are kept" {
  ended = run(Script { code: 3 }, "read a\nre")
  expect ended.verdict() == "exit code 3" and ended.report.found.has("a")
  expect run(Script { steps: [:sleep(1h)] }, none).verdict() == "took too long"
}

test "a command fails if there's nowhere for its files" {
  Fs.files[".rerun/tests"] = []
  expect run(Script {}, none).verdict().starts_with("couldn't start")
}

type Cleaning = remove_own_folder | rename_own_folder | remove_subfolder | remove_files
type Step = report_path | start_another | clean(Cleaning)

// Returns false if there was nothing to clean.
fn clean(how: Cleaning) -> Bool {
  if not io.exists(folder()) { return false }
  match how {
    :remove_own_folder => io.remove_tree(lookup.own_path)
    :rename_own_folder => {
      io.remove_tree("aside")
      io.rename(lookup.own_path, "aside")
    }
    :remove_subfolder => io.remove_tree(folder())
    :remove_files => for name in io.list_names(folder()) { io.remove("{folder()}/{name}") }
  }

  true
}

test "a pass has every path that its command reported, whatever is cleaned" (steps: List<Step>) {
  Exec.register("sh", Script { steps: [:sleep(1s)] }, ["short"])
  Exec.register("sh", Script { steps: [:sleep(1h)] }, ["long"])
  var runs = Runs.new(forever), reported = Set<Text>(), was_cleaned = false
  runs.start("unit", "short")
  for index, step in [Step.report_path] + steps {
    match step {
      :report_path => {
        reported.add("file{index}")

        // Like `echo` in a shell, it goes on if the folder isn't there.
        file_details.append(file_of("unit", "report"), "read file{index}\n", 0o666) catch _ {}
      }
      :start_another => runs.start("other{index}", "long")
      :clean(how) => if clean(how) { was_cleaned = true }
    }
  }

  ended = runs.wait_for_end()
  expect ended.name == "unit"
  expect if ended.outcome is :passed { ended.report.found == reported } else { was_cleaned }
}

test "a test with a name of thirty Japanese characters runs" {
  Exec.register("sh", Script { code: 3 })
  var runs = Runs.new(1m)
  runs.start("テスト".repeat(10), "./check")
  expect runs.wait_for_end().verdict() == "exit code 3"
}

test "tests with similar names each get their own report" (stem: Text, padding: u8) {
  Fs.ignores_case = each(false, true)
  Exec.register("sh", Script { steps: [:sleep(1s)] })
  names = ["a", "A", "/", "%2F", "a.log"].map(end => "{stem}{"x".repeat(padding)}{end}")
  var runs = Runs.new(1m)
  for index, name in names {
    runs.start(name, "./check")
    told = Exec.start_settings[index].env[0].value
    file_details.append(system.any_path(told), "read file{index}\n", 0o666) catch _ {}
  }

  for _ in names {
    ended = runs.wait_for_end()
    index = names.find(ended.name) else panic("it was started")
    expect ended.verdict() == "passed" and ended.report.found == Set.of(["file{index}"])
  }
}
