# Notes

## Open questions
None.

## Rules that must always hold
1. A test never shows as passing if a file that it read has changed since that run began.
2. Creating a file that a test once failed to find reruns that test.
3. Constant saving in one place never starves tests elsewhere.
4. A save reruns only the tests that it could affect, and a burst of saves reruns each once.
5. Of the tests that a burst affects, those that failed most recently start first.
6. No more tests run at once than I asked for, and no test runs twice at once.
7. A test never shows as passing on a report that says it read something that wasn't there, unless
   it also called that missing.
8. Overlooking a link or a chmod never hides a change to a file's bytes.
9. Merely opening a file never reruns a test.
10. A traced test never shows as passing unless its whole run was traced.
11. A traced test's own scratch files never keep it rerunning. They aren't files that it read.
12. A pattern never hides a change to a path that it doesn't match.
13. A result is never thrown away just because its test listed the folder in which I saved a file by
    rename, unless it may have listed it during that save.
14. A name that stays added, removed or renamed always reruns the tests that listed its folder.
15. Moving my file or folder aside and back never hides a change to it from the test that did so.
16. Constant saving by rename never starves a test that only lists the folder between saves.
17. Traced tests never keep each other rerunning just by listing a folder that holds each other's
    scratch files, and never pass on a name that didn't last.

## Other rules
- A burst ends after 100 ms with no save that affects a test, or 1 s after it began. A name that
  comes or goes in a folder that a test listed counts as such a save, even if it's put back.
- A failure, or a test that was just affected, may go ahead of tests from an earlier burst, but not
  twice in a row. A test stops counting as a recent failure as soon as it passes.
- A once-missing path stays on a test's list until a run begins while it's there, even if later runs
  don't look for it. There's no cap on how many there are.
- A test is out of date while it runs, and so is a failure whose files have changed.
- A run that's known to be out of date is stopped once it has taken 2 s, and the test starts again.
  That time doubles with each stop in a row. A stopped run gives no result, and its command counts
  against the limit until it has gone.
- A run is known to be out of date by the paths of earlier runs, and by the whole `read` lines of
  its own report so far, which is read twice a second. Those paths are kept if it's stopped.
- If a path may have changed before its line was read, that stops the run too. But right after a
  stop, it takes a new modification time, and any other doubt waits until the run ends.
- There's no default time limit, so a run that hangs and that no save affects keeps its place.
- A run that fails keeps the paths of the run before it, since it may have died before it reported
  them. A test that fails without ever reporting a path is only rerun by `r`, a restart or an edit
  of its command.
- A test whose command is edited counts as a new test, with no place in the queue and no failure to
  its name, and a run of its old command is stopped.
- Any write is a change, even of the same bytes, and so is a different mode, owner, modification
  time or extended attribute. Gaining or losing another hard link is no change to a file, and nor is
  setting one of those to what it already is. A test that does that settles within three runs.
- Only the first 1,000 paths, files with other links and files that have left a run in doubt have a
  watch of their own. For any other, a link or a chmod during a run costs one more run.
- Bytes that are changed and put back, along with their time, go unnoticed if no write was heard and
  either the test wasn't running or it was done through a mapping.
- A write through a mapping counts once the file is unmapped and closed, if its bytes then differ.
- A change that can't be ruled out counts as one, and costs a run. An example is a save in a folder
  that has only just been renamed away from a test's path.
- The list of tests has to be a file, and not a pipe or a device. If it's broken or removed while
  it's being watched, the old one is kept.
- A folder's listing has changed if, when the burst is over or at a restart, it has other names than
  before, or one of another kind (file, folder, link or other). Names that a pattern matches don't
  count, and without `--trace` other tests' scratch files do. Until then, the tests that listed it
  show as out of date.
- Replacing a listed folder is a change, and so is a new mode, owner or extended attribute. Setting
  its mode or owner to what it already is isn't.
- A listed folder's modification time only counts if the watcher hears it being set. A needless
  chmod sounds the same, so it counts too if names came or went just then and somebody listed the
  folder.
- A save by rename costs a running test that lists the folder one more run if anybody may have
  listed it meanwhile, as on a disk that keeps no access times, or if the folder wasn't being
  watched yet. The save lasts until the watcher has heard of its end and listed the folder itself.
- If a burst is ended after 1 s, and a name was added in its last 100 ms, all the names that came or
  went in that time are judged later.
- A run that begins before a burst is over is repeated if that burst changes a folder that it lists.
- After the kernel has lost events, listings are judged at once, and not when the burst is over.
- A result that was saved before rule 13 costs one run if its test listed a folder.
- Paths in /proc, /sys or a folder called .rerun are ignored, and so is what's in a device or a
  pipe. But replacing a file by one of those, or by a link to one, is a change.
- A test fails if it read a path that the watcher can't look at. A traced run that was refused one
  reruns when that changes.
- A run that would pass fails with `it read PATH, which isn't there`, for the first path in its
  report where nothing was there during the whole run. Only a `missing` line of the same report and
  spelling excuses it. Being sure may take a second run that gets as far as that line, and a removal
  during a run is a change.
- A pass that was saved before rule 7 only comes back if its report is still in .rerun, and says
  `missing` of each of its paths that wasn't there.
- A test fails if .rerun is removed or emptied while it runs, since its report may have lost paths.
- A command's output and errors go to one pipe, and its log has all that came through, in order. So
  one that prints more than a pipe holds waits while the watcher is suspended.
- Whatever a command leaves running is killed when it ends. A stopped command gets SIGTERM, and 2 s.
- Saved results only count in the folder where they were made, so a project that has been copied or
  moved runs every test again.
- A saved result only counts under the same `--trace` setting and the same set of patterns. One from
  before those options counts as made with neither.
- Only one watcher can use a folder at a time. If .rerun is removed and another watcher gets in
  first, the old one quits.
- A name that leads to the project's folder or one above it never matches a pattern, even if it's a
  link, and nor do the names before it. Nor does a name that `..` leaves again, so `--ignore build`
  doesn't match build/../src/a.h.

## Other rules, with --trace
- Paths are shown with their links resolved, and each link on the way counts as a path of its own.
- A file that a run renames or links, and reads by its new name, is read under its old one, even if
  a pattern matches the new one.
- What a run renames aside and back is still mine, and all that it read, listed, asked about or
  missed there counts. Those moves are no change to it, nor to a test that wasn't running meanwhile,
  which shows as out of date until it's back. Another run that was going is repeated.
- My change to something while it's aside counts, but doesn't stop the run until that's back. So
  does my putting anything in its place, or moving it too.
- While a traced run is going, a path that's renamed away only counts as changed after a pause.
- A folder that a run missed, made and removed is a lock, and stays missing, if it made nothing in
  it. Something that it made without looking for it first, as `mktemp` does, is no lock.
- A path that a run makes its own leaves its test's list, even if an earlier run missed it.
- What somebody else puts in a run's own folder counts if the run finds it, and it's still there.
- A run's own files don't change a folder that it lists, unless its report names that folder.
- A name that a run makes, and has removed by its end, is no change to a listing for a test that
  wasn't running meanwhile. That shows as out of date until the name goes. A run that may have
  listed the name is repeated, and a test that missed that very name reruns.
- While a repeat is only waiting for another test's scratch name to go, a failure shows, and a pass
  doesn't.
- Tests that spoil each other's runs by scratch files or borrowing take turns, and rest within five
  runs each. A first repeat waits until the name has gone, or the path is back, and takes turns with
  other repeats. A second does so with every test that has had names or moves there, unless its run
  has had none for 2 s. A third does with those too, and with tests that haven't finished a run
  since the watcher started. A save ends a test's own wait.
- A name that a run leaves behind, renames away for good or clears from its last run counts when
  that run has ended or been stopped. One that I add meanwhile counts when its burst is over.
- A call that fails counts as asking about its path, even if it would only have written. If a file
  can't be created for lack of its folder, the folder is missing.
- A binary's dynamic loader counts as its interpreter. Paths in /dev/pts are ignored.
- Removing a file that it asked about puts a run out of date, unless its own last run left it there.
- A file that's opened in a way that may create it, as by `>>`, is a run's own if the disk says that
  it's new. If that can't be told, and it's then read and removed, it counts as read the first time
  that a test does so. After that it's taken for the test's own.
- A file that's appended to, read and kept is a test's own only in the run that creates it. After
  that the test never settles, unless it removes or empties the file, or `--ignore` has the name.
- A file that's opened for reading, and then emptied or replaced, counts as read. The next run has
  its reads traced too, and the file is its own if it took no bytes from it.
- What a test's last run has shown in those ways is forgotten at a restart, which may cost one run.
- A change takes up to 300 ms longer to stop a run, in case the trace shows it to be the run's own.
  If it may have come before its path was known, it takes a new modification time.
- A run that fails doesn't keep an earlier run's path if it lists the folder, and that has no such
  name. So asking about another's scratch file, as `ls -l` does, doesn't tie a test to it.
- A result that was saved before rule 15 costs one run, since it may lack what its test borrowed.
- A traced command is told that the system has no io_uring.
- If strace dies, its run is stopped and fails with `it couldn't be traced`.
- A run that changes its root folder or its mounts couldn't be traced.
