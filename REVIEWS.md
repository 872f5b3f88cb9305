# Reviews

## 2027-01-07, at add12dc
I ran the built program on ext4 and tmpfs, as root, so refused permissions weren't tried. `>> R`
stands for `>> "$RERUN_REPORT"`.

**What I tried.** I traced make with gcc, cargo, go, Python, git, tar and some twenty ways of using
scratch files. I tried links, odd names, one folder under three spellings, patterns with links,
constant saving, 65,000 paths, and terminals from 1×1 up with binary output. I also made 640 random
bursts of saves, renames, links and folder swaps, with and without `--trace`, some during runs or
around a quit, a kill or a suspension. After each, every row agreed with running its command by
hand, except that a report of a looping link fails, as NOTES.md says.

### Bugs, worst first
**1. A traced test that swaps a folder or file out, and puts it back, keeps a stale pass.** With
`--trace`, conf/a and fix/a hold `good`, and the test borrows conf's place for a fixture:

    t: ls conf | grep bad && exit 1; mv conf keep; cp -r fix conf; grep good conf/a; s=$?; rm -r conf; mv keep conf; exit $s

It passes. Then `touch conf/bad`.
- *Right:* t reruns and fails. It listed my conf, and not the one that it made, so rule 14 applies.
- *Seen:* nothing runs, and t shows as passing, even after a restart. With .rerun removed, it fails.

Two more go the same way, against rules 1 and 2:
- `t: mv conf keep; mkdir conf; rmdir conf; mv keep conf; [ -s conf/a ] && [ ! -e conf/bad ]` stays
  passing after `touch conf/bad`, and even after `rm -r conf`.
- `t: mv src/a keep; echo x > src/a; mv keep src/a; [ -s src/a ]` stays passing after `: > src/a`.

**2. Constant saving by rename starves a test that doesn't use the saved file.** With `--trace`,
app/m.py holds `x=1`, and this test passes:

    t: python3 -B -c "import app.m,time; time.sleep(1); assert app.m.x==1"

Every 50 ms, write notes.tmp in the project's folder and rename it to notes.md. While that goes on,
save `x=2` to app/m.py.
- *Right:* t shows as failing within seconds. SPEC.md says that constant saving in one place never
  starves tests elsewhere, and see rule 13. NOTES.md lets a save cost a run, but here there's no
  end to them, though the folder has its usual names for all but a moment of each save.
- *Seen:* t was started 19 times in 40 s, and gave no result until the saving stopped. It's the same
  at 80 ms. At 120 ms, or if notes.md is saved in place, it fails after one run, in about 1.3 s.

**3. Setting only a folder's modification time counts as a change to the files in it, so a test that
unpacks a tar file never settles.** src/a holds `good`. f.tar holds the folder src with only src/gen
in it, which holds `good` too. With `--trace`:

    t: tar xf f.tar; grep good src/gen src/a

- *Right:* t rests as passing within three runs. Nothing touches src/a, and t doesn't list src
  (rules 4 and 11).
- *Seen:* 62 runs in 8 s with no end, and `src/a changed` between them. Without `--trace`, and with
  `read f.tar` and `read src/a` reported, the same loop begins after `touch f.tar`.

The smallest case is `u: echo read src/a >> R; grep good src/a`. `touch -m src` reruns u, where
`touch src` rightly doesn't.

**4. A run that lists a folder with O_NOATIME can pass on a name that didn't last.** Few tests do
that. With `--trace`, src is empty and k exists. This test fails unless it sees a name in src:

    t: cat k; sleep 1; python3 -I -c "import os,time; d=os.open('src',os.O_NOATIME); exit(not any(time.sleep(.005) or os.listdir(d) for _ in range(300)))"

Once it has failed, do `touch k; sleep 2; touch src/c; sleep .03; rm src/c`.
- *Right:* that run is repeated and t fails, as it does without the flag. README.md and NOTES.md say
  that a run that lists a folder in the middle of a save is repeated, and name no such gap.
- *Seen:* t rests as passing, with src empty.

### For the owner to decide
These follow from the rules or from gaps that are written down. I saw each, and each could hurt.
- **Two tests with scratch files can rerun each other forever, even with `-j 1`.** With `--trace`,
  `t: ls; touch t.tmp; sleep .3; rm t.tmp` and the same with u.tmp never rest. Nor do two Python
  tests that each keep a temporary file in the project's folder for 0.3 s. The file outlasts a
  burst, so it counts. README.md and NOTES.md only warn of tests that run together and list the
  folder while the other's file is there, and these do neither. Untraced, one test can do it alone.
- **A snapshot that a test wrote isn't watched.** After the first run of
  `t: [ -e want ] || cp src/a want; cmp src/a want`, writing `evil` to want leaves t passing, even
  after a restart. It's a change to "one of the run's own files".
- **A marker file keeps a traced test rerunning.** `t: cat k; touch done; [ -e done ]` settles at
  first, and after `touch k` ran 63 times in 8 s. NOTES.md only names this for appended files.
- **A slow save by rename still reruns the tests that listed the folder.** With 150 ms between
  writing the temporary file and renaming it, `t: ls src` ran twice.
- **A large change shows late.** After a tracked tree of 65,000 paths was swapped for a copy, the
  old passes showed for 4.9 s. With 21,000 paths it was 1.7 s.
- **A socket that a traced test failed to connect to isn't `missing`.** Creating that path reruns
  nothing.
- **A report that names the wrong file gives a stale pass,** as `cd src; echo read a >> R` does if
  there's an a in both folders. So does a write through a mapping, for as long as that's open.
- **A hung test holds up the rest** if it fills the places, and an untraced test that fails before
  it reports a path isn't rerun by the save that mends it. You've settled both already.

## 2027-01-07, second review, at 987f6fb
The code is the same as above, so those bugs stand, and none is repeated here.

**What I tried.** I traced npm, node, Java, Perl, SQLite, git, venv and multiprocessing. I tried
refused permissions (as root with no capabilities), patterns along with renames and links, pipes and
devices, extreme file times, odd test names, and four signals to a busy watcher, which left no
process behind. 10,000 quick tests took 27 s, and a restart 0.4 s. Four traced busy loops didn't
delay a fifth test. I also made 300 random bursts that mixed saves with edits to the list, a broken
list, a cleaned .rerun, results cut short, an overflowing event queue and restarts. After each,
every row agreed with running its command by hand, leaving aside failures for a lost report.

### Bugs, worst first
**1. A pattern hides changes to a file that it doesn't match, if a test moves that file aside and
back.** With `--trace --ignore '*.bak'`, and `good` in src/a:

    t: mv src/a src/a.bak; [ ! -e src/a ]; mv src/a.bak src/a; grep good src/a

It passes. Then write `evil` to src/a.
- *Right:* t doesn't show as passing. It read my src/a, which it never wrote and which doesn't match
  (rules 1 and 12).
- *Seen:* nothing runs, and t shows as passing, even after a restart. It's the same for a whole
  folder, with `mv src src.bak; mv src.bak src; grep good src/a`. Unlike the first review's bug 1,
  the test reads the file's bytes, and it takes the pattern: without that, t never rests.

**2. `npm test` never settles under `--trace`.** package.json is `{"scripts":{"test":"cat k"}}`, k
exists, and the list is `t: npm test`. npm 10.8 writes a log for each run in ~/.npm/_logs, and
removes the oldest once there are more than ten. Run it by hand 11 times, and start the watcher.
- *Right:* t rests as passing. It never reads those logs (rule 11).
- *Seen:* 53 runs in 20 s with no end, and `…-debug-0.log changed` between them. With a new home
  folder it rests at first, and the loop begins at about the twelfth run. `--ignore _logs` stops it.

Any test that keeps its last few outputs does the same. This one loops from its fourth run on:

    t: mkdir -p runs; echo x > runs/$(date +%s%N); ls runs/* | head -n -3 | xargs rm -f; cat k

NOTES.md only excuses removing what the *last* run left, but rule 11 has no such limit, and
README.md doesn't warn of it.

**3. A test that hard-links a tree with a symbolic link in it never settles.** With `--trace`, src/a
holds `good`, and src/l is a link to a:

    t: cp -al src w; grep good w/a; rm -r w

- *Right:* t rests as passing within three runs, as it does without src/l. NOTES.md says that
  gaining or losing a hard link is no change, and nor is setting an owner to what it already is.
- *Seen:* 58 runs in 8 s with no end, and `src/l changed` between them. It's the same with
  `t: chown -R root src; grep good src/l`, where root owns them already.

**4. A failure's output is lost if the test writes to /dev/stderr by name.** With or without
`--trace`:

    t: echo expected 1, got 2; echo FAILED > /dev/stderr; exit 1

- *Right:* both lines show below the list, as they do when it's run by hand into a pipe. README.md
  says that each test's output is kept.
- *Seen:* only `FAILED`, on the screen and in .rerun/tests/t.log. All that came before it is gone.
  If the test prints more afterward, the log has NULs in the gap.

**5. A file that's opened by `openat(-1, ABSOLUTE_PATH, …)` isn't learned.** Linux allows that, though
few programs do it. With `--trace`, and `good` in src/a:

    t: python3 -I -c "import os; exit(os.read(os.open(os.path.abspath('src/a'),0,dir_fd=-1),4)!=b'good')"

It passes. Then write `evil` to src/a.
- *Right:* t reruns and fails (rule 1). A C program does with `AT_FDCWD` or -9 in place of -1.
- *Seen:* nothing runs, and t shows as passing, even after a restart. So does the C program with -1.

**6. Replacing one pipe, socket or device by another goes unnoticed.** This is rare too. With
`--trace`, x is a named pipe, and `t: [ -p x ]` passes. Then rename a socket or a device over x.
- *Right:* t reruns and fails, since a path that it asked about was replaced. NOTES.md only ignores
  what's *in* a device or a pipe.
- *Seen:* nothing runs, and t shows as passing, even after a restart. So does `[ -w x ]` after
  `chmod 0 x`, and an untraced `read x` after the link x is repointed from /dev/null to /dev/zero.

### For the owner to decide
These follow from the rules or from gaps that are written down. I saw each, with `--trace`.
- **Two tests that use the same scratch name rerun each other forever, even with `-j 1`,** and
  though neither lists a folder. `t: gcc t.c && ./a.out && rm a.out` and the same with u.c made 36
  runs in 8 s. So do `cp src/a out; grep good out; rm out` and its twin. Each takes the name for a
  lock that somebody else has created.
- **Two Java tests that run together rerun each other,** through /tmp/hsperfdata_root. Two empty
  programs took 22 runs to rest after one save.
- **`mkdir -p` hides a folder from then on, if it had to make it.** After the first run of
  `t: mkdir -p plugins; [ ! -e plugins/bad ]`, creating plugins/bad leaves t passing, even after a
  restart. Listing the folder doesn't help. This is an exception to SPEC.md's rule on missing files.
- **A link in an ignored folder hides the source that it leads to.** With `--ignore build`,
  `t: rm -rf build; mkdir build; ln -s ../src/a build/a; grep good build/a` stays passing when src/a
  is broken. The path matches as it's spelled, but rule 12 reads as if src/a were safe.
- **The folder that a test writes in isn't watched.** `t: echo x > out/log` stays passing after
  `rm -r out`. If it failed because out was read-only, `chmod 755 out` doesn't rerun it. And
  `t: ! touch out/log` stays passing after that chmod, even after a restart.
- **Creating a missing file doesn't stop a first run that hangs for lack of it,** as
  `t: [ -e code ] || sleep 100` does, though the trace has shown the miss.
- **Some commands can't be traced without root's capabilities,** and README.md doesn't name them.
  `ssh-agent true`, and a program with mode 111, always fail with `it couldn't be traced`.
