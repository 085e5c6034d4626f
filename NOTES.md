# Notes

## Rules that must always hold
1. A moment is called recoverable only if a complete backup and an unbroken chain of segments lead to it.
2. A segment past a branch point never fills a gap on the other branch.
3. If I remove everything that's listed as unneeded, I can still restore every moment of the promised period that I could restore before.
4. A file that's still being written or is cut short, or a segment that another contradicts, is never relied on, and never listed as unneeded.
5. When coverage is lost I'm told, and told which segment to look for.
6. Once the folder is quiet, the watcher's map is what a fresh look would give, whatever happened on the way.
7. The program never changes or removes anything in the archive.
8. A plan is one complete backup and an unbroken chain of sound segments that leads to my moment, in the history that I asked for.
9. If there is such a chain, I get a plan, from the newest backup that has one, unless the command refuses.
10. A segment that `plan` tells me to look for is in that history, and has no sound file.
11. A drill is never the current branch, and the promise is called kept only if it holds on the highest branch that isn't one.
12. If I clean while my database's history has a gap, and then fill it, I can restore as much of the period as if I hadn't cleaned, whatever another promotion left under its branch number.
13. Segments that land whole and in order never look like a gap, however fast they come. A real gap is still told and named.

## Other rules

### Looks
- The first look waits once, for `--settle`, if any file is unsettled. A look counts a file as settled if it had settled by the time that the look had been through every file once. What lands after that is unsettled, or left for the next look.
- A look finds a file that's moved within the archive meanwhile, under either name or both. One that's moved twice during the same look can be missed.

### Tips and gaps
- A damaged file can be a branch's tip, which then isn't recoverable. A backup that lands before its own segment leaves the tip at the segment before.
- Gaps that the period doesn't depend on aren't named, and nor is anything before the archive's first file, by branch and then by number.
- An unsettled segment is only called missing if a later file of its history has settled, or it's replacing a damaged one. A segment with no file at all is named at once, even if what follows it is unsettled.
- A file with the same branch number but another `parent` is another promotion's, and a gap is named and kept as if it weren't there. If it's a sound segment in the place of one of mine, that place isn't called missing.

### Cleaning
- Cleaning counts the period back from the newest recoverable moment that isn't a drill's or in the future, or from the current tip if that's older. So a stalled archive or a wrong clock doesn't empty it, and nothing is unneeded while nothing but drills is recoverable.
- Each history keeps its newest backup from before the period, and that backup's copies.
- Some files stay just in case:
  - A backup, and any shorter copy of its segment, while that segment is in the period but is still landing or damaged.
  - A file whose number comes straight after a file of the period, however early it's dated.
  - The files on the far side of a gap. If a whole branch is missing, that's all the files of lower branches, except for drills'.
  - Whatever a branch point could be replayed on, on lower branches too, while it's missing, damaged or a misfit, unless it's on the first branch. Nothing shows which promotion wrote it, so this holds even if no number was taken twice. The gap is still named only back to the nearest file with that branch number.
- Nothing stays just in case for a drill's sake. So cleaning can widen a gap in a drill that can't be restored, or open one behind a file of it that's landing or damaged, and that's told as `missing`.

### The watcher
- The map file changes at once. Bad news or a change to the promise is printed twice `--settle` after the first of it, and only if it's still true, so replacing or moving one file gives neither an alarm nor an all-clear. A file that's unsettled just as that wait ends is told as `lost`, and then as `gained`. What both lands and goes during the wait isn't told.
- A gap that has been told is told again if its bounds change.
- An `unneeded` line is about the file that had the name then. If that goes and the name comes back later, there's no `keep` line, so remove files by the `unneeded` command and not by the news.
- If time alone changes the verdict, the watcher looks at every file within a second. What time does to the `unneeded` and `missing` lines waits for the next change or `--rescan`.
- A change that's made through another hard link, even one in the archive, waits for `--rescan`. If a program opens a settled file for writing and changes nothing, the watcher goes on counting it, though `report` doesn't.
- If the archive goes away, the watcher reports it all as lost and keeps trying. If it runs out of inotify watches, it scans every 5 s. If it can't save the map, it goes on printing. Any of those at the start makes it exit with 2.
- The map file is removed when it can't be saved, and while a print has waited more than 5 s for its reader. But if its name has come to be a link or to lead into the archive, it's left alone. A failure is logged unless it's a retry's. After SIGKILL, SIGQUIT or a crash, only the map's `as of` line shows that it's stale.

### Plans
- A history stops at an ancestor that has no settled file, or that began after the point where its child left it, since nothing shows where that came from.
- If two promotions took one branch number, `plan` uses only the files that agree with the branch point that `report` shows, so it can refuse a moment that the map lists under that number. If the tip, or the segment that a later branch began after, is sound and names another branch point, that one is followed.
- A tie between plans goes to the first path in byte order, starting with the backup's.
- A plan for `tip` ends with the tip that `report` shows, even if an earlier file ends at the same time. If that tip can't be restored but its time can, `earlier` is that same time.
- The `passed over` warnings are given whether `plan` exits with 0 or 1. They come after its other lines on standard error, and before its paths.
- With no plan, the `missing` lines run from the history's newest sound backup that's no later than the moment, to the end of the gap that the moment is in. If that backup was taken in the gap, they start at its own segment. None is numbered after the tip, and there are none without such a backup. If the tip is a backup, its own segment can be named.
