# Reviews

## 2027-01-08, at 24871c4

I read all the code, and ran the built program on real files. I tried odd options, times and names, a
full output device, very deep folders, pipes, file leases, and replacing the archive under the watcher.
I compared the watcher's map with `report` after 1,500 rounds of random writes, moves and swaps. I cleaned
6,000 random archives that had failovers, drills and lost files, and compared each with the same one
without its drills. And I ran `watch`, `report` and `plan` while segments kept landing, on up to 525,600
files. I didn't try NFS, mounts, or files that can't be read for want of permission.

I found three bugs. Each is a false alarm or a false refusal, and none loses a restorable moment.

### Bugs

**1. On a large, busy archive with no gap, the promise is called broken and `plan --to tip` finds no plan.**
- Input: 525,600 segments of one second each, from 1/0 up to now (about six days), and a backup at the
  start of 1/0. A writer lands the next segment each second, whole and in order, by renaming it from a
  name with a dot. Meanwhile, run `report` and `plan --to tip` with `--keep 2h` and the default `--settle`.
- Right answer: `promise: kept`, and a plan. At every instant, the settled files are an unbroken chain
  from the backup, since each segment settles before the next one does (NOTES.md, rule 9).
- What it did: all four runs of `report` exited with 1, with lines such as these:
  ```text
  promise: BROKEN, no backup leads to the current tip
  branch 1 (current): tip 1/525613 at 2027-01-08T19:24:33Z, NOT recoverable
  missing: segment 1/525611
  unsettled: s525611
  ```
  All four runs of `plan` exited with 1, with "branch 1 can't be restored to its tip", and named segments
  that were there. The watcher, with `--rescan 15s`, went from BROKEN to kept three times in a minute.
  Once the writer had stopped, `report` said `promise: kept`. With 60,000 files, the verdict and the plan
  were right in three runs of each.

**2. While segments land quickly, healthy ones are called missing.**
- Input: an archive of ten segments and two backups, whose promise is kept. Start `watch` with the
  default `--settle`, and land one more segment each second for 30 s, as above.
- Right answer: no `missing` line. Nothing was ever absent, late or damaged, and each segment settled
  2 s after it landed. README.md says that nothing is named without cause, and NOTES.md that bad news
  waits twice `--settle`, which is longer than any of these took to settle.
- What it did: it printed `missing: segment 1/14`, and then 1/19, 1/24, 1/29 and 1/34, which is an alarm
  every 5 s, in the same words as for a real loss. `report` prints such lines too, beside `promise: kept`.
  With a segment every 3 s, there were none.

**3. Cleaning removes a drill's sound segment, which is then called missing.**
- Input: segments 1/0 to 1/9, of an hour each and ending now, with backups at the starts of 1/0 and 1/5.
  A drill has segment 2/3 (`parent=1/2`, from 7 h ago to 6 h ago), and a backup in 2/4 from 2 h ago.
  The test server was shut down before 2/4 was archived. With `--keep 3h --drill 2`, start `watch`, and
  remove what `unneeded` prints.
- Right answer: no alarm, as README.md says that cleaning raises none. The exceptions in NOTES.md don't
  cover this, since the drill had no gap, its tip was recoverable, and no file was landing or damaged.
- What it did: `unneeded` listed 2/3, and once that had gone, the watcher printed `missing: segment 2/3`.
  A fresh `report` names it too.

### For the owner to decide

README.md, NOTES.md or the ticket allows each of these, but they could hurt. I saw each one. Most use
branch 1 from bug 3, with `--keep 3h`.

- **A backup's body isn't checked.** With the body of the backup in 1/5 all zeros, `unneeded` lists the
  older backup, which is then the only good one.
- **A branch that can't be seen doesn't stop cleaning.** Give a failover after 1/2 one segment, which runs
  up to now. If that's in a linked subfolder, or its header has an unknown field, there's just an
  `ignored` line: the promise is called kept on the old branch, and the backup and segments that the new
  one needs are listed. They're also listed if it's landing and has no header yet. Removing them loses
  the new branch for good. Should `unneeded` refuse, as it does for an unreadable file?
- **A real failover that reuses a drill's number is taken for the drill.** That's likelier once cleaning
  has removed the drill's files. With `--drill 2` still given, and a real branch 2 that can't be restored,
  `report` names the missing segment, but says `promise: kept` until `--max-lag` runs out on the old branch.
- **A drill whose segments land out of order can be lost.** With 2/4 in the period and 2/3 yet to land,
  the files that 2/3 will need are listed. After cleaning, `plan --branch 2` fails, even once 2/3 is there.
- **A drill in the period holds up cleaning,** against the ticket's words. With one that began after 1/2,
  only two of the six old files are listed. This is NOTES.md's first question.
- **A fresh look doesn't notice that the newest segments have gone.** Without 1/8 and 1/9, `report` says
  `promise: kept`, since `--max-lag` is the whole period by default.
- **If the archive's path is a link that's pointed elsewhere, the map is stale until `--rescan`.** It went
  on saying `promise: kept` while the new folder had a gap.
- **A program that holds a write lease on one file, and doesn't give it up, stalls everything.** `report`
  and the watcher both waited 45 s, and the map stayed in place meanwhile.
- **A misdated, damaged copy gets a cleaned segment called missing,** as NOTES.md's third question says.

## 2027-01-08, a second review, at 647f6b3

I read all the code, and ran the built program where the first review hadn't. I tried files and folders
that can't be read for want of permission, before and during a watch. I tried an overflow of inotify's
queue, folders renamed to and from a dot, `nohup`, a blocked named pipe, a log kept in the archive, an
archive inside another, a leap second, and the largest numbers. I landed 54,000 segments under one
watcher, whose memory stayed level. I timed 20,000 failovers, 2,000 drills, 50,000 gaps, 100 copies of an
archive, and 43,200 backups in one segment (7 s, and the others under 2 s). And I followed 3,000 random
databases for up to 35 hours each, with failovers, drills, and late, cut and lost files. Those were cleaned
every hour, with a `report` after each single removal. I didn't try NFS or mounts.

I found three more bugs, numbered on from the first review's. Bug 4 loses data.

### Bugs

**4. If two promotions took one branch number, cleaning lists the backup and segments behind a gap, and
the period can't be restored once the missing segment is back.**
- Input: segments of an hour each, ending now. They are 1/5 to 1/7, and after a failover, 2/8 to 2/13
  (`parent=1/7`). There are backups at the starts of 1/5 and 2/13. An earlier drill also took the number 2,
  and left one file, 2/3 (`parent=1/2`, from 11 h ago to 10 h ago). It's cut short, so cleaning has never
  listed it. With `--keep 3h` and no `--drill`, the promise is kept. Now move 2/8 out of the archive, remove
  what `unneeded` prints, and put 2/8 back.
- Right answer: `missing: segment 2/8`, nothing unneeded, and then `promise: kept` again. That's what
  happens without the drill's file. NOTES.md says that the files on the far side of a gap stay, in case the
  missing segment turns up, and it allows for two promotions with one number.
- What it did: `report` said `missing: segments 2/3 to 2/8`, though 2/4 to 2/7 never existed. `unneeded`
  listed the backup in 1/5, and 1/5 to 1/7, which is all that leads to 2/8. With 2/8 back, the promise
  stayed broken, no segment was called missing, and `plan` for 2 h ago exited with 1. Two of the period's
  three hours were gone for good. The same four files are listed if the drill's file is sound.

**5. A map that couldn't be saved goes on saying `promise: kept`, for minutes after it could be.**
- Input: branch 1 from bug 3, and `watch --keep 3h --map DIR/map`, run without root's power to ignore file
  modes. Run `chmod 555 DIR`, remove 1/8, wait 6 s, and run `chmod 755 DIR`. Then leave the archive alone.
- Right answer: once DIR can be written, the map soon says BROKEN, or goes. NOTES.md says that the map is
  removed when it can't be saved, and its rule 6 that a quiet folder's map is what a fresh look would give.
- What it did: it printed the loss, and logged that it could neither save nor remove the map. The file
  still said `promise: kept` for 293 s after DIR was mended, which is until the next `--rescan`.

**6. With no drill and no misdated file, cleaning gets a segment called missing that nothing needs.**
- Input: 1/0 (14 h to 13 h ago) is cut short, and 1/5 (9 h to 8 h ago) has a backup at its start. Branch 2
  (`parent=1/5`) has lost 2/6, and has 2/7 (7 h to 6 h ago). Branch 3 (`parent=2/6`) has 3/7 (7 h to 1 h ago),
  and 3/8 up to now, with a backup at its start. With `--keep 3h`, start `watch`, which rightly names just
  2/6. Remove what `unneeded` prints.
- Right answer: no new alarm. README.md says that cleaning raises none, and its exceptions don't cover
  this. Finding 1/0 would restore nothing in the period.
- What it did: `unneeded` listed 2/7, and once that had gone, the watcher printed `missing: segment 1/0`.
  A fresh `report` names it too.

### For the owner to decide

README.md or NOTES.md allows each of these, or the program couldn't know better, but they could hurt. I saw
each one. They start from branch 1 of bug 3, with `--keep 3h`.

- **`plan` doesn't mention a newer file that it passed over.** If a failover's only segment, 2/8
  (`parent=1/7`), is still open for writing, `plan --to tip` exits with 0 and restores the old branch
  through 1/9, past the branch point. If 1/9 is cut to nothing, it exits with 0 and stops at 1/8. Neither
  has a warning, and only `report` shows the `unsettled` or `ignored` file.
- **Nothing says that two promotions took one number.** Without 1/9, add a drill's 2/9 (`parent=1/8`), and
  a later, real failover's 2/8 (`parent=1/7`). With no `--drill`, the promise is called kept on the drill's
  tip, `plan --to tip` restores the drill, and no line shows that the files disagree.
- **A restorable drill is lost if one of its old files is unsettled just as cleaning looks.** With a drill
  after 1/2 that runs into the period, and 1/1 open for writing but unchanged, `unneeded --drill 2` lists
  the drill's only backup, 1/0 and 1/2. A real branch's files would stay.
- **A branch that was left behind can be cleaned before its last segment lands.** With a failover after 1/2,
  and branch 1 archived only up to 1/5, everything on it after 1/2 is listed. If 1/6 is then fetched from the
  dead server, its moments in the period can't be restored.
