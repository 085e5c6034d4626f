# Notes

## Rules that must always hold
1. A moment is called recoverable only if a complete backup and an unbroken chain of segments lead to it.
2. A segment past a branch point never fills a gap on the other branch.
3. If I remove everything that's listed as unneeded, I can still restore every moment of the promised period that I could restore before.
4. A file that's still being written or is cut short, or a segment that another contradicts, is never relied on, and never listed as unneeded.
5. When coverage is lost I'm told, and told which segment to look for.
6. Once the folder is quiet, the watcher's map is what a fresh look would give, whatever happened on the way.
7. The program never changes or removes anything in the archive.
8. A plan is one complete backup and an unbroken chain of sound segments that leads to my moment, in the history that I asked for.
9. If there is such a chain, I get a plan, from the newest backup that has one, unless the command refuses.
10. A segment that `plan` tells me to look for is in that history, and has no sound file.
11. A drill is never the current branch, and the promise is called kept only if it holds on the highest branch that isn't one.
12. If I clean while my database's history has a gap, and then fill it, I can restore as much of the period as if I hadn't cleaned, whatever another promotion left under its branch number.
13. Segments that land whole and in order never look like a gap, however fast they come. A real gap is still told and named.

## Other rules
- Only a file's header and size are checked. Damage inside the body isn't noticed, and nor is a file that was given its full length and then abandoned.
- A branch that a failover left behind keeps its moments for the whole period, but only the current branch's history decides whether the promise is kept.
- An unreadable file breaks the promise even if it's none of this database's, until it's moved or its name starts with a dot.
- The current branch is the highest-numbered one with a settled file that isn't a drill.
- If there are settled files but all are drills', the promise is broken, nothing is unneeded, and `plan` needs `--branch`.
- A drill stays on the map, and its losses and gaps are told like any other branch's.
- If a loss comes from a segment being replaced by one with another header, a `replaced` line names it.
- A damaged file can be a branch's tip, which then isn't recoverable. A backup that lands before its own segment leaves the tip at the segment before.
- Copies of a segment with the same header all count. If their headers differ, none does.
- Cleaning counts the period back from the newest recoverable moment that isn't in the future, or from the current tip if that's older. So a stalled archive or a wrong clock doesn't empty it, and nothing is unneeded while nothing is recoverable. A drill's moments count for none of this.
- A drill's sound files are listed once they end before the period, and a drill keeps no other file, unless a moment of the period can be restored from it. The rules below that keep files just in case don't apply to a drill. So cleaning can widen a gap in a drill that can't be restored, or open one behind a file of it that's landing or damaged, and that's told as `missing`.
- If a real branch began on a drill, the drill's files up to that branch point stay for as long as any other branch's would. That takes some file to show it.
- Each line of history keeps its newest backup from before the period, and that backup's copies.
- A backup stays while its own segment is in the period but is still landing or damaged. So does a shorter copy of that segment.
- A file whose number comes straight after a file of the period stays, however early it's dated.
- The files on the far side of a gap stay, in case the missing segment turns up. If a whole branch is missing, all the files of lower branches stay, except for drills'.
- A file with the same branch number but another `parent` is another promotion's, and a gap is named and kept as if it weren't there. If it's a sound segment in the place of one of mine, that place isn't called missing.
- If the segment that a branch began after is missing, damaged or a misfit, nothing shows which promotion wrote it. So, unless it's on the first branch, whatever it could be replayed on stays, on lower branches too, even if no number was taken twice. The gap is still named only back to the nearest file with that branch number.
- Gaps that the period doesn't depend on aren't named, and nor is anything before the archive's first file, by branch and then by number.
- An `unneeded` line is about the file that had the name then. If that goes and the name comes back later, there's no `keep` line, so remove files by the `unneeded` command and not by the news.
- An unsettled segment is only called missing if a later file of its history has settled, or it's replacing a damaged one. A segment with no file at all is named at once, even if what follows it is unsettled.
- A gap that has been told is told again if its bounds change.
- Files with no valid header, other databases' files, links and pipes are ignored, and never listed as unneeded. Links aren't followed.
- Names that start with a dot, and lost+found, are passed over without a word.
- `unneeded` prints nothing and exits with 2 if anything is unreadable, or if a path has a newline and there's no `--null`.
- `unneeded` doesn't refuse for a file that's landing and has no header yet. If that's the only file of its branch in the period, the older files that it will need can be listed.
- A look finds a file that's moved within the archive meanwhile, under either name or both. One that's moved twice during the same look can be missed.
- If a program opens a settled file for writing and changes nothing, the watcher goes on counting it, though `report` doesn't.
- A look counts a file as settled if it had settled by the time that the look had been through every file once. What lands after that is unsettled, or left for the next look.
- The first look waits once, for `--settle`, if any file is unsettled.
- The map file changes at once. Bad news or a change to the promise is printed after twice `--settle`, and only if it's still true, so replacing or moving one file gives neither an alarm nor an all-clear.
- That wait runs from the first bad news. A file that's unsettled just as it ends is told as `lost`, and then as `gained`. What both lands and goes during the wait isn't told.
- A loss isn't remembered across a restart. If the newest files go while nothing is watching, only `--max-lag` notices.
- If time alone changes the verdict, the watcher looks at every file within a second. What time does to the `unneeded` and `missing` lines waits for the next change or `--rescan`.
- Changes that Linux doesn't report, as on NFS, are noticed at the next `--rescan`. So is a change to a file that's made through another hard link, even one in the archive.
- If the archive goes away, the watcher reports it all as lost and keeps trying. If it runs out of inotify watches, it scans every 5 s. Either of those at the start is an error.
- If the map's name comes to lead into the archive, or to be a link, the watcher logs that, leaves it alone, and goes on printing.
- A map that can't be saved is tried again every 5 s, or once a look that's under way has ended. Only the failures that follow a change are logged. If the very first save fails, the watcher exits with 2.
- The map file is removed when the watcher stops, when it can't be saved, and while a print has waited more than 5 s for its reader. After SIGKILL, SIGQUIT or a crash, only its `as of` line shows that it's stale.
- A branch's history is its own files, then its parent's up to the branch point, and so on back. It stops at an ancestor that has no settled file, or that began after the point where its child left it, since nothing shows where that came from.
- If two promotions took one branch number, `plan` uses only the files that agree with the branch point that `report` shows, so it can refuse a moment that the map lists under that number. If the tip, or the segment that a later branch began after, is sound and names another branch point, that one is followed.
- A plan starts from the newest backup that works, and then has the fewest files. Other ties go to the first path in byte order, starting with the backup's.
- A plan for `tip` ends with the tip that `report` shows, even if an earlier file ends at the same time. If that tip can't be restored but its time can, `earlier` is that same time.
- `plan` warns if `unneeded` would list any of its files. So it doesn't while something is unreadable.
- The `passed over` warnings come after `plan`'s other lines on standard error, and before its paths. They're given whenever it exits with 0 or 1, unless it has both a branch and a time. Another database's file gets one until it has settled.
- With no plan, the `missing` lines run from the history's newest sound backup that's no later than the moment, to the end of the gap that the moment is in, however old they are. If that backup was taken in the gap, they start at its own segment. None is numbered after the tip, and there are none without such a backup. If the tip is a backup, its own segment can be named.
- `plan` prints nothing and exits with 2 for a bad moment, a `--branch` with no settled file, or a newline in one of its paths without `--null`. So it does if anything is unreadable, unless it's given both a branch and a time. Otherwise an archive with no settled file gives 1.
