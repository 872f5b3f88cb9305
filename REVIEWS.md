# Reviews

## 2027-01-07, at add12dc
I ran the built program on ext4 and tmpfs, as root, so refused permissions weren't tried. `>> R`
stands for `>> "$RERUN_REPORT"`.

**What I tried.** I traced make with gcc, cargo, go, Python, git, tar and some twenty ways of using
scratch files. I tried links, odd names, one folder under three spellings, patterns with links,
constant saving, 65,000 paths, and terminals from 1×1 up with binary output. I also made 640 random
bursts of saves, renames, links and folder swaps, with and without `--trace`, some during runs or
around a quit, a kill or a suspension. After each, every row agreed with running its command by
hand, except that a report of a looping link fails, as NOTES.md says.

### Bugs, worst first
**1. A traced test that swaps a folder or file out, and puts it back, keeps a stale pass.** With
`--trace`, conf/a and fix/a hold `good`, and the test borrows conf's place for a fixture:

    t: ls conf | grep bad && exit 1; mv conf keep; cp -r fix conf; grep good conf/a; s=$?; rm -r conf; mv keep conf; exit $s

It passes. Then `touch conf/bad`.
- *Right:* t reruns and fails. It listed my conf, and not the one that it made, so rule 14 applies.
- *Seen:* nothing runs, and t shows as passing, even after a restart. With .rerun removed, it fails.

Two more go the same way, against rules 1 and 2:
- `t: mv conf keep; mkdir conf; rmdir conf; mv keep conf; [ -s conf/a ] && [ ! -e conf/bad ]` stays
  passing after `touch conf/bad`, and even after `rm -r conf`.
- `t: mv src/a keep; echo x > src/a; mv keep src/a; [ -s src/a ]` stays passing after `: > src/a`.

**2. Constant saving by rename starves a test that doesn't use the saved file.** With `--trace`,
app/m.py holds `x=1`, and this test passes:

    t: python3 -B -c "import app.m,time; time.sleep(1); assert app.m.x==1"

Every 50 ms, write notes.tmp in the project's folder and rename it to notes.md. While that goes on,
save `x=2` to app/m.py.
- *Right:* t shows as failing within seconds. SPEC.md says that constant saving in one place never
  starves tests elsewhere, and see rule 13. NOTES.md lets a save cost a run, but here there's no
  end to them, though the folder has its usual names for all but a moment of each save.
- *Seen:* t was started 19 times in 40 s, and gave no result until the saving stopped. It's the same
  at 80 ms. At 120 ms, or if notes.md is saved in place, it fails after one run, in about 1.3 s.

**3. Setting only a folder's modification time counts as a change to the files in it, so a test that
unpacks a tar file never settles.** src/a holds `good`. f.tar holds the folder src with only src/gen
in it, which holds `good` too. With `--trace`:

    t: tar xf f.tar; grep good src/gen src/a

- *Right:* t rests as passing within three runs. Nothing touches src/a, and t doesn't list src
  (rules 4 and 11).
- *Seen:* 62 runs in 8 s with no end, and `src/a changed` between them. Without `--trace`, and with
  `read f.tar` and `read src/a` reported, the same loop begins after `touch f.tar`.

The smallest case is `u: echo read src/a >> R; grep good src/a`. `touch -m src` reruns u, where
`touch src` rightly doesn't.

**4. A run that lists a folder with O_NOATIME can pass on a name that didn't last.** Few tests do
that. With `--trace`, src is empty and k exists. This test fails unless it sees a name in src:

    t: cat k; sleep 1; python3 -I -c "import os,time; d=os.open('src',os.O_NOATIME); exit(not any(time.sleep(.005) or os.listdir(d) for _ in range(300)))"

Once it has failed, do `touch k; sleep 2; touch src/c; sleep .03; rm src/c`.
- *Right:* that run is repeated and t fails, as it does without the flag. README.md and NOTES.md say
  that a run that lists a folder in the middle of a save is repeated, and name no such gap.
- *Seen:* t rests as passing, with src empty.

### For the owner to decide
These follow from the rules or from gaps that are written down. I saw each, and each could hurt.
- **Two tests with scratch files can rerun each other forever, even with `-j 1`.** With `--trace`,
  `t: ls; touch t.tmp; sleep .3; rm t.tmp` and the same with u.tmp never rest. Nor do two Python
  tests that each keep a temporary file in the project's folder for 0.3 s. The file outlasts a
  burst, so it counts. README.md and NOTES.md only warn of tests that run together and list the
  folder while the other's file is there, and these do neither. Untraced, one test can do it alone.
- **A snapshot that a test wrote isn't watched.** After the first run of
  `t: [ -e want ] || cp src/a want; cmp src/a want`, writing `evil` to want leaves t passing, even
  after a restart. It's a change to "one of the run's own files".
- **A marker file keeps a traced test rerunning.** `t: cat k; touch done; [ -e done ]` settles at
  first, and after `touch k` ran 63 times in 8 s. NOTES.md only names this for appended files.
- **A slow save by rename still reruns the tests that listed the folder.** With 150 ms between
  writing the temporary file and renaming it, `t: ls src` ran twice.
- **A large change shows late.** After a tracked tree of 65,000 paths was swapped for a copy, the
  old passes showed for 4.9 s. With 21,000 paths it was 1.7 s.
- **A socket that a traced test failed to connect to isn't `missing`.** Creating that path reruns
  nothing.
- **A report that names the wrong file gives a stale pass,** as `cd src; echo read a >> R` does if
  there's an a in both folders. So does a write through a mapping, for as long as that's open.
- **A hung test holds up the rest** if it fills the places, and an untraced test that fails before
  it reports a path isn't rerun by the save that mends it. You've settled both already.
