# Notes

## Open questions
None.

## Rules that must always hold
1. A test never shows as passing if a file that it read has changed since that run began.
2. Creating a file that a test once failed to find reruns that test.
3. Constant saving in one place never starves tests elsewhere.
4. A save reruns only the tests that it could affect, and a burst of saves reruns each once.
5. Of the tests that a burst affects, those that failed most recently start first.
6. No more tests run at once than I asked for, and no test runs twice at once.
7. A test never shows as passing on a report that says it read something that wasn't there, unless
   it also called that missing.
8. Overlooking a link or a chmod never hides a change to a file's bytes.
9. Merely opening a file never reruns a test.
10. A traced test never shows as passing unless its whole run was traced.
11. A traced test's own scratch files never keep it rerunning. They aren't files that it read.
12. A pattern never hides a change to a path that it doesn't match.
13. A result is never thrown away just because its test listed the folder in which I saved a file by
    rename, unless it may have listed it during that save.
14. A name that stays added, removed or renamed always reruns the tests that listed its folder.
15. Moving my file or folder aside and back never hides a change to it from the test that did so.
16. Constant saving by rename never starves a test that only lists the folder between saves.
17. Traced tests never keep each other rerunning just by listing a folder that holds each other's
    scratch files, and never pass on a name that didn't last.

## Other rules
README.md explains the words, and gives the rules that aren't here.

### Which test runs when
- A failure, or a test that was just affected, may go ahead of tests from an earlier burst, but not
  twice in a row. A test stops counting as a recent failure as soon as it passes.
- A test is out of date while it runs, and so is a failure whose files have changed.
- A test whose command is edited counts as a new test, with no place in the queue and no failure to
  its name, and a run of its old command is stopped.
- The list of tests has to be a file, and not a pipe or a device. If it's broken or removed while
  it's being watched, the old one is kept.
- Only one watcher can use a folder at a time. If .rerun is removed and another watcher gets in
  first, the old one quits.

### Stopping a run
- A run that's known to be out of date is stopped once it has taken 2 s, and the test starts again.
  That time doubles with each stop in a row. A stopped run gives no result.
- A run is known to be out of date by the paths of earlier runs, and by the whole `read` lines of
  its own report so far. Those paths are kept if it's stopped.
- If a path may have changed before it was known, that stops the run too. But for a traced run, or
  right after a stop, it takes a new modification time, and any other doubt waits until the run
  ends.
- A stopped command gets SIGTERM, and 2 s. Whatever a command leaves running is killed when it ends.

### A test's paths
- A once-missing path stays on a test's list until a run begins while it's there, even if later runs
  don't look for it.
- A run that fails keeps the paths of the run before it, since it may have died before it reported
  them. A test that fails without ever reporting a path is only rerun by `r`, a restart or an edit
  of its command.
- A run that would pass fails with `it read PATH, which isn't there`, for the first path in its
  report where nothing was there during the whole run. Only a `missing` line of the same report and
  spelling excuses it. Being sure may take a second run that gets as far as that line, and a removal
  during a run is a change.
- A test fails if it read a path that the watcher can't look at. A traced run that was refused one
  reruns when that changes.
- A test fails if .rerun is removed or emptied while it runs, since its report may have lost paths.
- Paths in /proc, /sys or a folder called .rerun are ignored, as are a trace's paths in /dev/pts,
  and what's in a device or a pipe. But replacing a file by one of those, or by a link to one, is a
  change.
- A name that leads to the project's folder or one above it never matches a pattern, even if it's a
  link, and nor do the names before it. Nor does a name that `..` leaves again, so `--ignore build`
  doesn't match build/../src/a.h.

### What counts as a change
- Any write is a change, even of the same bytes, and so is a different mode, owner, modification
  time or extended attribute. Gaining or losing another hard link is no change to a file, and nor is
  setting one of those to what it already is. A test that does that comes to rest within three runs.
- Only the first 1,000 paths, files with other links and files that have left a run in doubt have a
  watch of their own. For any other, a link or a chmod during a run costs one more run.
- A change that can't be ruled out counts as one, and costs a run. An example is a save in a folder
  that has only just been renamed away from a test's path.
- A result that an older release saved costs one run if it may not keep today's rules. That's one
  from before rule 13 whose test listed a folder, a traced one from before rule 15, and a pass from
  before rule 7, unless its report is still in .rerun and says `missing` of each of its paths that
  wasn't there. One from before `--trace` and `--ignore` counts as made with neither.

### Listed folders
- A name that comes or goes in a listed folder keeps a burst going, even if it's put back. If a
  burst is ended after 1 s, and a name was added in its last 100 ms, all the names that came or went
  in that time are judged later. After the kernel has lost events, listings are judged at once.
- A run that begins before a burst is over is repeated if that burst changes a folder that it lists.
- A listed folder's new extended attribute is a change. Setting its mode or owner to what it already
  is isn't, unless names came or went just then and somebody listed the folder, since that sounds
  like a new modification time.

## Other rules, with --trace

### A traced run's paths
- Paths are shown with their links resolved, and each link on the way counts as a path of its own.
- A file that a run renames or links, and reads by its new name, is read under its old one, even if
  a pattern matches the new one.
- A call that fails counts as asking about its path, even if it would only have written. If a file
  can't be created for lack of its folder, the folder is missing.
- A run that fails doesn't keep an earlier run's path if it lists the folder, and that has no such
  name. So asking about another's scratch file, as `ls -l` does, doesn't tie a test to it.
- A change takes up to 300 ms longer to stop a run, in case the trace shows it to be the run's own.

### Its own files
- A path that a run makes its own leaves its test's list, even if an earlier run missed it.
- A run's own files don't change a folder that it lists, unless its report names that folder.
- What somebody else puts in a run's own folder counts if the run finds it, and it's still there.
- A folder that a run missed, made and removed is a lock, and stays missing, if it made nothing in
  it. Something that it made without looking for it first, as `mktemp` does, is no lock.
- Removing a file that it asked about puts a run out of date, unless its own last run left it there.
- A file that's opened in a way that may create it, as by `>>`, is a run's own if the disk says that
  it's new. If that can't be told, and it's then read and removed, it counts as read the first time
  that a test does so. After that it's taken for the test's own.
- A file that's appended to, read and kept is a test's own only in the run that creates it. After
  that the test never comes to rest, unless it removes or empties the file, or a pattern matches it.
- A file that's opened for reading, and then emptied or replaced, counts as read. It's the next
  run's own if that takes no bytes from it.
- What a test's last run has shown in those ways is forgotten at a restart, which may cost one run.

### Borrowing, and taking turns
- All that a run reads, lists, asks about or misses in what it has borrowed counts. A test at rest
  that depends on that shows as out of date until it's back, and another run that was going is
  repeated.
- While a traced run is going, a path that's renamed away only counts as changed after a pause. My
  putting anything in the place of what's borrowed counts, and so does my moving it too. No change
  of mine to it stops the run until it's back.
- A name that a run renames away for good, or clears from its last run, counts in a listing when
  that run has ended or been stopped.
- A first repeat waits until the other test's name has gone, or the path is back, and takes turns
  with other repeats. A second does so with every test that has had names or moves there, unless its
  run has had none for 2 s. A third does with those too, and with tests that haven't finished a run
  since the watcher started. A save ends a test's own wait.
