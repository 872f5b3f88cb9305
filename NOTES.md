# Notes

## Open questions
- **Should a chmod of a listed folder to its own mode be no change too?** It still is one, since the
  watcher may only read regular files. So a test that lists a folder and chmods it reruns forever.
  The alternative is to have the watcher list those folders.
- **Should every file have a watch of its own?** Only the first 1,000 paths, files with other links
  and files that have left a run in doubt do. For any other, a link or a chmod during a run can't be
  told from a write that was undone, so rule 8 wins and it costs one more run. Watching them all
  would spare that, but could use up the system's watches.
- **Does rule 8 cover bytes that were changed and put back, along with their time?** If no write was
  heard and the test wasn't running, or it was done through a mapping, that looks just like a link
  or a chmod, and now goes unnoticed. The alternative is to count those as changes again.

## Rules that must always hold
1. A test never shows as passing if a file that it read has changed since that run began.
2. Creating a file that a test once failed to find reruns that test.
3. Constant saving in one place never starves tests elsewhere.
4. A save reruns only the tests that it could affect, and a burst of saves reruns each once.
5. Of the tests that a burst affects, those that failed most recently start first.
6. No more tests run at once than I asked for, and no test runs twice at once.
7. A test never shows as passing on a report that says it read something that wasn't there, unless
   it also called that missing.
8. Overlooking a link or a chmod never hides a change to a file's bytes.
9. Merely opening a file never reruns a test.

## Other rules
- A burst ends after 100 ms with no save that affects a test, or 1 s after it began.
- A failure, or a test that was just affected, may go ahead of tests from an earlier burst, but not
  twice in a row. A test stops counting as a recent failure as soon as it passes.
- A once-missing path stays on a test's list until a run begins while it's there, even if later runs
  don't look for it. There's no cap on how many there are.
- A test is out of date while it runs, and so is a failure whose files have changed.
- A run that's known to be out of date is stopped once it has taken 2 s, and the test starts again.
  That time doubles with each stop in a row. A stopped run gives no result, and its command counts
  against the limit until it has gone.
- A run is known to be out of date by the paths of earlier runs, and by the whole `read` lines of
  its own report so far, which is read twice a second. Those paths are kept if it's stopped.
- If a path may have changed before its line was read, that stops the run too. But right after a
  stop, it takes a new modification time, and any other doubt waits until the run ends.
- There's no default time limit, so a run that hangs and that no save affects keeps its place.
- A run that fails keeps the paths of the run before it, since it may have died before it reported
  them. A test that fails without ever reporting a path is only rerun by `r`, a restart or an edit
  of its command.
- A test whose command is edited counts as a new test, with no place in the queue and no failure to
  its name, and a run of its old command is stopped.
- Any write is a change, even of the same bytes, and so is a different mode, owner, modification
  time or extended attribute. Gaining or losing another hard link is no change to a file, and nor is
  setting one of those to what it already is. A test that does that settles within three runs.
- A write through a mapping counts once the file is unmapped and closed, if its bytes then differ.
- A change that can't be ruled out counts as one, and costs a run. An example is a save in a folder
  that has only just been renamed away from a test's path.
- The list of tests has to be a file, and not a pipe or a device. If it's broken or removed while
  it's being watched, the old one is kept.
- A folder's listing changes with any name that's added, removed or renamed in it, even an editor's
  temporary file.
- Paths in /proc, /sys or a folder called .rerun are ignored, and so is what's in a device or a
  pipe. But replacing a file by one of those, or by a link to one, is a change.
- A test fails if it read a path that the watcher can't look at.
- A run that would pass fails with `it read PATH, which isn't there`, for the first path in its
  report where nothing was there during the whole run. Only a `missing` line of the same report and
  spelling excuses it. Being sure may take a second run that gets as far as that line, and a removal
  during a run is a change.
- A pass that was saved before rule 7 only comes back if its report is still in .rerun, and says
  `missing` of each of its paths that wasn't there.
- A test fails if .rerun is removed or emptied while it runs, since its report may have lost paths.
- Whatever a command leaves running is killed when it ends. A stopped command gets SIGTERM, and 2 s.
- Saved results only count in the folder where they were made, so a project that has been copied or
  moved runs every test again.
- Only one watcher can use a folder at a time. If .rerun is removed and another watcher gets in
  first, the old one quits.
